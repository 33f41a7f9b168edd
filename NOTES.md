# Notes

## Open questions
None.

## Rules that must always hold
### Who may do what
1. **A visitor** can only join or sign in.
2. **A viewer** sees every listing but the drafts, and the display name of each taker. They claim figures, and only in their own name.
3. **A host** can do that too. Only a host lists sets, changes a listing or a tie, claims for the studio, releases claims, confirms sets and marks orders. Every host looks after every listing, and can see viewers' email addresses, invite viewers and disable them.
4. **An admin** is a host who also gives out the roles.
5. Only I can change my address. No other viewer sees my orders, or learns my address, kept or current, my buyer code, that an order of mine was written off, or that I'm disabled. Hosts can see all of those.

### Claims and sets
6. Claims on a character fill sets in the order that the server received them. Nobody jumps the line, not even the studio.
7. No figure is claimed more times than there are sets in stock.
8. I pay the price that the figure had when I claimed it, which is never more than I was shown. The same goes for the studio, and the price that the host was asked about.
9. Only I or a host can take my claim away, and I'm told in the app if a host does. A withdrawal or a release takes out just the claim that it names, and its other half if both are waiting. I can never withdraw just half of a pair, so once either half is confirmed, only a host can take out the other.
10. When a claim is withdrawn, or a partner is given up for another, each later claim on that character moves forward one set, and no other claim moves.
11. A set is confirmed only when every figure in it has a taker. Each figure goes to whoever is first in its line, and no claim gets two.
12. A confirmed set never changes, even for a host. So nobody withdraws from one or changes a held partner, and it keeps its takers if an order is written off or the studio keeps a partner.
13. Once a listing is on sale, its characters can't be added to, removed or renamed, and it can't be deleted.

### Ties and pairs
14. No character is both tied and a partner.
15. A pair is claimed whole or not at all, and so is a change of partner. A pair never ends up with no partner, or with two.
16. Nobody claims a tied figure alone while their own claim on one of its partners is waiting, whether that's alone or in a pair.
17. Nobody owes for a pair's partner unless its tied figure has been confirmed for them.
18. Only a pair's viewer changes its partner, and a host can't do it for them. That never moves the tied figure, or alters its price.

### Orders
19. An order never gains or loses a figure. Writing one off, or bringing it back, changes nobody else's.
20. Each confirmed figure is counted exactly once, at its claim's price, as sold, written off, held or kept by the studio.
21. While an order is sent, the address that it went to never changes, even if its viewer changes or removes their own.
22. A button moves exactly the orders that the host ticked, or none of them.

### What viewers type
23. Nothing that a viewer types changes how the words and prices around it read.

## Other rules
### Listings
- The screens are in English. Prices are in yuan, and names, notes and addresses can be in any script.
- A listing has from 2 to 24 characters with different names, and up to 999 sets in stock. The stock can't be lowered below the last set that has a claim in it.
- Names that differ only in case or width, such as "Fox" and "ｆｏｘ", are the same name. A draft that was saved with both can't go on sale until one is renamed, but a listing that has already been on sale with both can still be edited and sold.
- A figure can have one photo, of up to 2 MB. It's saved without its file name, its Exif, XMP and text, or anything else that the picture isn't drawn from, such as a phone's HDR layer or video clip. It keeps its pixels, colors, animation and which way up it goes.
- A photo that's cut off, or too damaged to clean, is refused, and the figure keeps the one that it had.

### Running a sale
- A second claim on a character goes into set 2 at once, even while set 1 has gaps. If someone else gets in first, my claim goes into the next set, and I'm told which.
- Each waiting claim names its set when it says what that lacks, as in "Set 2 needs Toad".
- The host says how many waiting claims a viewer may have on one character. Lowering that takes no claim away.
- A promotion has a message and may lower the price. It lasts until the host ends it or ends the sale.
- The studio only takes a figure to fill a gap in a set that has other claims. If a viewer has just filled that gap, it takes nothing.
- If a set's takers change while the host is deciding, it isn't confirmed until she has looked again.
- A paused listing takes no claims from viewers. They can still withdraw, and the host can still fill and confirm sets.
- Ending a sale releases every claim that isn't confirmed. The sale can be opened again, with empty lines.
- Disabling a viewer leaves their claims in line, for a host to release. Hosts see each marked "Disabled", on the studio's board and in the full set. The question before confirming names any such taker, and she may still go ahead. If one is disabled while that question is open, she's asked again.
- No mail is sent about claims or orders.

### Tying characters
- A host can tie a character even in a draft, and several characters can share a partner.
- A tie lasts until she changes or removes it, even if the sale ends. That affects only later claims. A character that's deleted from a draft leaves its ties, and a tie with no partners goes.

### Claiming a tied figure
- A viewer picks one partner that isn't sold out, having seen both prices, the total, both sets, and that neither half can be withdrawn once the other is confirmed.
- Each half joins the back of its own line at its own asking price, and counts toward that character's limit while it waits.
- A pair is refused, in words, if either claim would be, or that partner is no longer offered. That includes one price rising, even if the other has fallen by more.
- If every partner is sold out, the tied figure is claimed alone. Being at their limit on every partner doesn't let a viewer claim it alone.
- If a viewer's own waiting claims stop them from claiming it alone, the listing and the refusal both name those partners. Their confirmed claims don't count, even a held one.
- Partners can be claimed alone, and the studio never needs one.
- My claims and the studio's board show each half's other half, and its set. The viewers' board doesn't show pairs.
- The question before withdrawing or releasing a pair names both halves, and so does a release's notice.

### Changing a partner
- While both halves of a pair wait, its viewer can press "Change partner" beside the tied figure. A figure that was claimed alone has no partner to change.
- They pick from that character's other partners, as it's tied now, that aren't sold out, having seen the new partner's price and set and the pair's new total. With none, there's no button. One that they're at their limit on is listed as such, and can't be picked.
- The old partner leaves its line, and the new one joins the back of its own at its asking price. It's then the pair's other half in every way, and can be changed again. Changing back doesn't bring back the old place or price.
- A change is refused, in words, if a claim on the new partner would be, as in a paused sale, or if that partner is no longer offered. The tied figure's own stock, limit and current price don't matter.
- It's also refused if the pair has changed since it was shown: either half has been confirmed or taken out, or its partner has been changed, even if it was then changed back. Moving forward a set doesn't count.
- If the partner is changed while someone is being asked about withdrawing or releasing the tied figure, that goes with its new partner, and they aren't asked again unless the studio would now keep it. If they were asked about the old partner, nothing goes, and they're told that it has already gone.

### Held partners
- The viewer sees what a held partner is waiting for, and the order that it joins says which set it came from. If the studio keeps it instead, the viewer's notice says so.
- Takings counts a held figure under Held, and later with its order or under Kept by the studio.
- Before confirming, the host is told how many of the set's figures will be held, and their value. What she's told the takers will owe leaves those out, and includes the held partners that join its orders.
- Before a release or ending the sale, she's told how many held figures the studio will keep, and their value, if there are any. She's asked again if either number has grown meanwhile.

### Paying and sending
- A host can move an order back a stage. She can write off one that's to pay, and no other, and from there it can only go back to To pay. Its viewer sees "Written off" and doesn't owe it, and Takings counts it under Written off instead of Sold.
- An order can't be marked as sent until the viewer has given an address, or if that has changed since the host ticked it.
- Marking an order as sent keeps the address that the host ticked. The Sent tab shows it and can be searched by it, and the viewer sees it on their order. Marking the order unsent drops it, and sending it again keeps the one that they have then.
- An order that was sent before addresses were kept says that its address wasn't recorded.
- The host's ticks last through searching, sorting, turning the page and new orders arriving. The count and the total cover them all, and say how many aren't shown. "Clear ticks" clears them, and so does changing tabs or reloading.
- If a ticked order is no longer in that tab when she presses a button, or can't be moved, she's told so and the ticks are cleared. One that left the tab and has come back is moved.
- On every tab, searching for "set", a space and a number finds just the orders that are for that set or have a figure from it, in any listing. Other words narrow that, and the text under a row's figures finds that row. Of several such phrases, all but the last are ignored, even one that's part of a title, so "Gift Set 2, set 1" also finds set 1 of "Gift Set 3".

### Names and buyer codes
- The board puts @ before a viewer's name, so that none passes for "You", "Studio" or "No taker".
- A name, an email address and each line of an address read in their own direction, so on the board a right-to-left name has its @ on the right. Invisible direction controls are saved as they were typed, but never shown or put in the address form, and a line break in a name is shown as a space.
- Display names needn't differ, so each viewer has a buyer code, such as 0D9FAF-31ADE9, which My claims always shows. Searching the orders for a whole code finds only that buyer's, unless a host has put it in a listing's title.
- Hosts see the buyer code with each viewer's name on the studio's board, in the question before a release, and in People. "See it as viewers do" shows no codes and no marks, even to a host, who may have it on the stream.
