# Reviews

## 2027-01-09, after "Let a viewer change a pair's partner" (5b8a9c5)
I found four bugs, all on the page. I found none in the order of claims, in pairs or changes of partner on the server, or in the money.

### What I tried
- **The built server,** for 45 seconds, with six viewers on two connections each and a host on two. They claimed, changed partners, withdrew, released, confirmed and ended the sale, with repeated calls and four kills. After 3,586 changes and 940 sets, each figure was counted once, and the viewers owed just what Takings had as sold.
- **Strangers and edges:** viewers and visitors on the host's queries, the largest and smallest tickets and pages, `test/busy_sale.py 999`, 2,000 ended listings, and marking 100 orders with the longest addresses.
- **Photos:** 37 JPEGs, PNGs and GIFs with text planted in them all lost it and kept their pixels. I didn't try WebP, or data from an earlier release.
- **Scenes:** dialogs that go out of date, reloads, going offline, two hosts editing, oddly typed prices and buyer codes, and the longest names at 320 px.

In the cases below, Forest Friends has Fox at ¥89, Owl at ¥59.50 and Toad at ¥30, with 50 sets in stock for bug 1.

### Bugs, worst first
**1. Orders that the host ticked aren't marked, and she isn't warned.**
- Input: nine sets are confirmed, each with ann's Fox, bo's Owl and cy's Toad, so To pay has 27 orders. The host ticks all 25 on its first page. Another host confirms a tenth such set. Five seconds later, she presses "Mark paid".
- Right: all 25 are marked, or she's refused in words, as she is for "Write off". README.md said "Marking gives each ticked order the stage that the host chose".
- Seen: 23 are marked. Cy's orders for sets 6 and 7, which she ticked, stay in To pay, so he's still asked for ¥60 that he has paid. The only signs are the smaller numbers in "23 ticked" and in the message of success.
- "Mark sent" does the same. With 25 ticked in To send, another host marked one of ann's orders paid. It said "Moved 24 orders", and cy's order for set 8 stayed in To send, where it could be sent twice.
- It also happens with one host and three orders. She searches for ann's buyer code and ticks her order, does the same for bo, and presses "Mark paid". Only bo's is marked, and ann still owes ¥89. Turning the page drops ticks too.

**2. Orders are written off although a ticked one has since been paid.**
- Input: ann, bo and cy each have an order to pay. The host ticks ann's and bo's. Another host marks ann's paid. Five seconds later, she ticks cy's too, and presses "Write off".
- Right: it's refused, as it is without that last tick. NOTES.md says "If an order that the host ticked has since been paid, or has left her list, none of them is written off."
- Seen: bo's and cy's are written off.

**3. A viewer's name can turn the host's questions backwards.** Anyone can join with such a name. I saw these in Chromium.
- Input: a viewer called "ev" followed by U+202E claims Fox with Toad, and the host presses Release on that Fox.
- Right: "Release @ev's claims on both Fox and Toad?" NOTES.md says that the question names both, and commit 751020a mended the same fault on other screens.
- Seen: "Release @ev?daoT dna xoF htob no smialc s'".
- With "ev", U+2069 and U+202E, People shows "ev(moc.elpmaxe@ve)". Once that viewer is disabled, the whole warning before confirming their set is backwards, including their buyer code, and ¥148.50 reads "05.841¥".

**4. In a paused sale, a partner that the viewer is at their limit on can be picked.** This does little harm, since the pause refuses the change.
- Input: Fox is tied to Owl and Toad, with a limit of two. Cy has Fox with Toad, and two Owls behind bo's. The host pauses the sale, and cy presses "Change partner".
- Right: NOTES.md says that Owl is listed as at his limit, and can't be picked.
- Seen: "Owl · set 4 · ¥59.50" is already picked, above "Change, for ¥148.50 in all".

### For the owner to decide
Each of these is allowed by NOTES.md, README.md or a claim, but could hurt someone.
- **A viewer can get round a tie.** With three sets in stock, a limit of three and Fox tied to Toad, ann claimed three Toads, which sold Toad out. She then claimed three Foxes alone, and withdrew the Toads. She has every Fox, and no partner. This works whenever the partners that are left fit within a viewer's limit. Should a viewer's own waiting claims count toward "sold out"?
- **A held partner can't be changed,** which is NOTES.md's open question. Once cy's Toad was held, he could neither switch to a promoted Owl nor withdraw his Fox, though the ticket allows a change until Fox is confirmed.
- **Ending a sale can break up a full set that the host never saw.** She was warned of "1 full set", which was set 2. Another host confirmed that, and set 3 filled. "Release and end" went through, since only the number of full sets is compared.
- **A long notice doesn't name all that was lost.** With seven characters waiting, it said "ended before you got Fox, Owl, Toad, N0 and 3 more", and the rest are shown nowhere.
- **A buyer code that's typed with a space for its hyphen finds an impostor too.** So does half of one. Both found ann and a viewer who had put her code in their name.

## 2027-01-09, a second look at the same code (25dd9b7)
I looked where the review above didn't. I found one small new bug, and another way into its bug 2. I found no lost data, no panic and no wrong sum. Its four bugs are still open, since the code hasn't changed.

### What I tried
All of this was on the built server, with the page in Chromium.
- **Earlier releases:** I built f52caa7, 8c2701c and 598ec04, ran a sale on each, and started this build on its data with a page still open. Claims, orders, addresses, notices and photos were unchanged, and a pair from 598ec04 could change its partner. Going back, 598ec04 opens a changed pair, and 8c2701c refuses to start, as README.md says.
- **Photos:** 12 lossy, lossless, transparent and animated WebPs kept their pixels, and lost any text that I'd planted. I compared only an animation's first frame. A photo of exactly 2 MB is taken. One byte more, a cut file, an empty one and an SVG are refused in words.
- **Accounts:** joining twice or while invited, a host acting on her equals and an admin, two admins demoting each other at once 60 times, and being disabled or demoted with a screen open. Codes still arrived beside slow and refused mail, and after a kill while the relay was down.
- **The page:** double clicks, Back during a question, a 50-second outage, one address edited on two devices, names with HTML and control characters, calls from another origin, and listing and selling 24 characters at prices from ¥0.01 to ¥99,999.
- **A long history:** with 96,000 orders, the host's table took 0.9 s, a claim 7 ms and a restart 0.7 s. With 5,000 accounts, People took 6 s to open.
- **Damaged data:** the server won't start if its file is altered or missing, or another server is using it. If the file is cut in half after a kill, it starts with what's left, and warns in its log.

I couldn't try the Dockerfile or out/backup, since this toolchain lacks the tool that writes them.

In the cases below, Forest Friends has Fox at ¥89, Owl at ¥59.50 and Toad at ¥30.

### Bugs, worst first
**Bug 2 above also follows a sort, with no further tick.**
- Input: on a phone, the host ticks ann's and bo's orders in To pay. Ann's is marked paid from elsewhere. Three seconds later, the host changes "Sort by", and presses "Write off".
- Right: it's refused, as it is without the sort. NOTES.md says that none of them is written off.
- Seen: bo's is written off.

**5. The editor can't be saved once a draft that's being edited goes on sale.** This does little harm, since it says that nothing was saved.
- Input: a host is editing the draft, and has typed "Red Fox" for Fox and ¥65 for Owl. Another host puts it on sale. She presses "Save".
- Right: the rename is refused, and she can put the name back, or the form does, so that she can save the price. Prices can change during a sale.
- Seen: the name is locked as "Red Fox", which the character isn't called. Every "Save" gets "The characters can't change once the listing has been on sale", and Owl stays on sale at ¥59.50. She has to leave the form or reload it.

### For the owner to decide
Nothing rules these out, but each could hurt someone.
- **Photos from the first release still give away where they were taken.** README.md warns of this, but the studio's screen doesn't say which they are. After the upgrade and the end of the sale, ann downloaded one with its position in it, as "West Lake.jpg". Should old photos be cleaned too?
- **A pair's halves can be paid for and written off separately,** when the tied figure is confirmed first. Cy's Fox was written off, but he couldn't withdraw his Toad, and owed ¥30 once that was confirmed. The dialog for a pair says "You only pay for the partner if you get Fox". The other way round, he paid for Fox and was sent it, and the Toad was written off. The host's table of orders doesn't show that the two are a pair.
- **"Release both" can release just one, and the host isn't told.** She was asked about ann's Toad and Fox, and the Fox's set was confirmed meanwhile. Only the Toad went, as NOTES.md allows, so ann has Fox with no partner. Should she be asked again?
- **Orders can't be searched by their set,** though each shows it. "Forest Friends, set 1" and "set 1" found none of set 1's orders. When a partner had been held, "set 1" found only an order for set 2, which had "Toad (from set 1)". A host who packs a box by that search would miss its orders.
- **Some real phone numbers get only "Enter a phone number."** I tried one in full-width digits, and "13800138000（白天）13900139000", which has 26 characters but is over the limit of 30 bytes. The viewer isn't told what to change.
