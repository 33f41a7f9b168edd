# Reviews

## 2027-01-09, after "Let a viewer change a pair's partner" (5b8a9c5)
I found four bugs, all on the page. I found none in the order of claims, in pairs or changes of partner on the server, or in the money.

### What I tried
- **The built server,** for 45 seconds, with six viewers on two connections each and a host on two. They claimed, changed partners, withdrew, released, confirmed and ended the sale, with repeated calls and four kills. After 3,586 changes and 940 sets, each figure was counted once, and the viewers owed just what Takings had as sold.
- **Strangers and edges:** viewers and visitors on the host's queries, the largest and smallest tickets and pages, `test/busy_sale.py 999`, 2,000 ended listings, and marking 100 orders with the longest addresses.
- **Photos:** 37 JPEGs, PNGs and GIFs with text planted in them all lost it and kept their pixels. I didn't try WebP, or data from an earlier release.
- **Scenes:** dialogs that go out of date, reloads, going offline, two hosts editing, oddly typed prices and buyer codes, and the longest names at 320 px.

In the cases below, Forest Friends has Fox at ¥89, Owl at ¥59.50 and Toad at ¥30, with 50 sets in stock for bug 1.

### Bugs, worst first
**1. Orders that the host ticked aren't marked, and she isn't warned.**
- Input: nine sets are confirmed, each with ann's Fox, bo's Owl and cy's Toad, so To pay has 27 orders. The host ticks all 25 on its first page. Another host confirms a tenth such set. Five seconds later, she presses "Mark paid".
- Right: all 25 are marked, or she's refused in words, as she is for "Write off". README.md said "Marking gives each ticked order the stage that the host chose".
- Seen: 23 are marked. Cy's orders for sets 6 and 7, which she ticked, stay in To pay, so he's still asked for ¥60 that he has paid. The only signs are the smaller numbers in "23 ticked" and in the message of success.
- "Mark sent" does the same. With 25 ticked in To send, another host marked one of ann's orders paid. It said "Moved 24 orders", and cy's order for set 8 stayed in To send, where it could be sent twice.
- It also happens with one host and three orders. She searches for ann's buyer code and ticks her order, does the same for bo, and presses "Mark paid". Only bo's is marked, and ann still owes ¥89. Turning the page drops ticks too.

**2. Orders are written off although a ticked one has since been paid.**
- Input: ann, bo and cy each have an order to pay. The host ticks ann's and bo's. Another host marks ann's paid. Five seconds later, she ticks cy's too, and presses "Write off".
- Right: it's refused, as it is without that last tick. NOTES.md says "If an order that the host ticked has since been paid, or has left her list, none of them is written off."
- Seen: bo's and cy's are written off.

**3. A viewer's name can turn the host's questions backwards.** Anyone can join with such a name. I saw these in Chromium.
- Input: a viewer called "ev" followed by U+202E claims Fox with Toad, and the host presses Release on that Fox.
- Right: "Release @ev's claims on both Fox and Toad?" NOTES.md says that the question names both, and commit 751020a mended the same fault on other screens.
- Seen: "Release @ev?daoT dna xoF htob no smialc s'".
- With "ev", U+2069 and U+202E, People shows "ev(moc.elpmaxe@ve)". Once that viewer is disabled, the whole warning before confirming their set is backwards, including their buyer code, and ¥148.50 reads "05.841¥".

**4. In a paused sale, a partner that the viewer is at their limit on can be picked.** This does little harm, since the pause refuses the change.
- Input: Fox is tied to Owl and Toad, with a limit of two. Cy has Fox with Toad, and two Owls behind bo's. The host pauses the sale, and cy presses "Change partner".
- Right: NOTES.md says that Owl is listed as at his limit, and can't be picked.
- Seen: "Owl · set 4 · ¥59.50" is already picked, above "Change, for ¥148.50 in all".

### For the owner to decide
Each of these is allowed by NOTES.md, README.md or a claim, but could hurt someone.
- **A viewer can get round a tie.** With three sets in stock, a limit of three and Fox tied to Toad, ann claimed three Toads, which sold Toad out. She then claimed three Foxes alone, and withdrew the Toads. She has every Fox, and no partner. This works whenever the partners that are left fit within a viewer's limit. Should a viewer's own waiting claims count toward "sold out"?
- **A held partner can't be changed,** which is NOTES.md's open question. Once cy's Toad was held, he could neither switch to a promoted Owl nor withdraw his Fox, though the ticket allows a change until Fox is confirmed.
- **Ending a sale can break up a full set that the host never saw.** She was warned of "1 full set", which was set 2. Another host confirmed that, and set 3 filled. "Release and end" went through, since only the number of full sets is compared.
- **A long notice doesn't name all that was lost.** With seven characters waiting, it said "ended before you got Fox, Owl, Toad, N0 and 3 more", and the rest are shown nowhere.
- **A buyer code that's typed with a space for its hyphen finds an impostor too.** So does half of one. Both found ann and a viewer who had put her code in their name.
