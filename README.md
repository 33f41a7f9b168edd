# Boxmates

A shop for a livestream studio that splits boxed sets of figures among its viewers. The host lists a set and prices each character. Viewers claim the ones that they want, and see which numbered set each claim is in and what that set still lacks. The host sees which figures are holding things up, promotes them or has the studio take one, and confirms each full set. She can tie a loved character to unloved partners, so that it's claimed as a pair with one of them. While both halves wait, the viewer can change the partner without losing their place on the loved one. A partner that's confirmed first is held, and isn't owed until its tied figure is confirmed too. She then marks its orders as paid and sent, or writes off one that's never paid. Every screen follows the sale as it happens. NOTES.md has the rules.

    ADMIN_EMAIL=you@example.com ADMIN_PASSWORD=a-long-password stet run --watch

Open http://127.0.0.1:8081, sign in with those, and go to Studio to list a set. Anyone can join as a viewer, with a code that's mailed to them, which `stet run` prints. An admin makes someone a host under People. Admins can demote or disable each other. The server also starts with no settings, but then has no host. `stet run --watch` and `stet test` need Node 22.15 or later.

## What's proved
Each character has a *line* of waiting claims, and the first in it is in the next set to be confirmed. Its *asking price* is its usual one, or a promotion's if that's lower.

`stet prove` shows that no call to the server breaks these, and they're also checked before each save:
- Claims are numbered as they arrive, and a new one gets a later number, or *ticket*, than all before it. A waiting claim is never altered, other than in which partner it has.
- A claim is made at the figure's asking price, in its maker's own name while the sale is open, or by a host for the studio while it's open or paused.
- Only its maker or a host can take a claim out of its line. If a host takes out someone else's, other than by confirming it, that viewer gets a notice that names the character. The page cuts a list of more than five names short.
- Editing a listing that has been on sale, pausing it, opening it again, or changing its photos, promotions or ties moves no claim.
- A promotion lasts until a host stops it or ends the sale. No other change to the listing ends one.
- No change makes a character both tied and a partner. Once a listing has been on sale, no other change to it alters a tie.
- Both halves of a pair join their lines in the same change, for the same viewer. While both wait, neither is withdrawn or released without the other. Once one has left its line, only a host can take out the other.
- The one exception is a change of partner, which only the pair's viewer makes, while both halves wait. The old partner leaves its line in the same change in which one new one joins, and the tied figure keeps its set and its price.
- No viewer claims a tied figure alone while their own claim on one of its partners is waiting. **Two accounts can still get round a tie together:** one sells the partners out, the other claims the tied figure alone, and the first withdraws.
- Only a host confirms a set. It gets the first claim on every figure, and those leave their lines.
- A confirmed set never changes, so nobody withdraws from one. An order's figures follow from its set alone, so it never gains or loses one.
- A pair's partner only goes on an order if its viewer has its tied figure, in that order's set or one that was confirmed before.
- An order moves one stage at a time, so it's only written off from To pay, and only goes back there. It's only marked as sent if its viewer has an address.
- Sending an order keeps its viewer's address as it is then. That never changes while the order is sent, and is dropped when it's marked unsent.
- A listing that has been on sale keeps its characters. Only a host changes its details or its ties, or marks an order, and only its owner changes an address.

These are proved of the server's answer to each call:
- **Claiming** an untied figure goes through exactly when it passes four tests: the sale is open, there's stock, the viewer is under their limit, and the price is no more than the page sent. To claim a tied figure alone, all its partners also have to be sold out, and the viewer can't have a claim waiting on any of them. The claim joins the back of that figure's line, and the viewer is told which set that is.
- **Claiming a pair** goes through exactly when the first figure is tied to the second, and each passes those four tests. Each joins the back of its own line at its own price, and the viewer is told both sets. A pair that's refused changes no line.
- **Changing a partner** goes through exactly when the pair is the viewer's own and is the one that the page sent, both halves are waiting, and the new partner is another that the figure is tied to and passes those four tests. The tied figure keeps its set and its price. Later claims in the old partner's line move forward one set, the new one joins the back of its own at its asking price, and no other claim moves. The viewer is told its set. A change that's refused alters no line.
- **Changing a tie** changes no other character's. That it saves the partners that the host chose is only tested.
- **Withdrawing** a viewer's own waiting claim goes through exactly when it was claimed alone, or its other half is waiting too. It takes out just that claim and its other half. Each later claim in those lines moves forward one set, and no other moves.
- **A release** does the same for any waiting claim, even one whose other half is confirmed. It's only refused if the studio would keep more held figures than the page said, in number or in value. It tells only that claim's viewer, naming each half that went and any partner that's kept.
- **The studio** takes a figure exactly when the set that the host named is that figure's first gap and has another claim, and the price is no more than the page sent.
- **Confirming** goes through exactly when the next set is full, and has the takers that the host saw. A partner in the set is held exactly when its tied figure isn't confirmed, in that set or an earlier one. The set's orders gain just the partners that were being held for its tied figures.
- **Stopping a promotion** ends the one that the host saw, and no other.
- **Ending a sale** breaks up no more full sets than the host was warned of, though they may be different sets. The studio keeps no more held figures than she was told, in number or in value.
- **Marking** gives each order that the page sends the stage that the host chose, and changes no other order, no confirmed set and no listing. An order that's marked as sent keeps the address that she ticked. Confirming, releasing and ending a sale change no order's stage. That the page sends just the orders that she ticked is only tested.
- **Takings** counts each confirmed figure exactly once, at the price of its claim: as kept if the studio took it, as written off if its order is, and otherwise as sold. A partner that its set held counts as held while its tied figure waits, with that figure's order once it's confirmed, and otherwise as kept. Finding a listing's sets, and passing the totals to the host's screen, are only tested.
- **The studio's board and the full set** have each viewer's buyer code, and whether the accounts say that they're disabled. Fetching the accounts is only tested. The viewers' board has neither, and shows no pairs, and the code that comes with a viewer's orders is their own.
- **A viewer is sent** each of their waiting claims and nobody else's, with its set, its price and just the characters that the set lacks. A claim is marked for "Change partner" exactly when it's a tied figure whose partner is waiting, and it has another partner to offer that isn't sold out.
- **The shop** has every listing that's on sale, with its first set that has a gap, what that lacks, where a new claim would fall, and which partners each figure comes with. Each set on the board has its real takers.
- **A viewer owes** the prices at which they claimed their confirmed figures, for the orders that are still to pay. An order leaves out what its set held, and includes what was held for it. They're sent all of their own orders and notices, and no others.

src/privacy.stet proves that what a viewer is sent, including a refusal, doesn't depend on anyone else's address, current or kept, or on whether anyone else's order is paid, sent or written off. A call that names a draft is answered as if there were no such listing. Only one function can read a saved address, and it gives one only to its owner or a host.

On the page, no viewer's name gives the same label as "You", "Studio" or "No taker".

### Where the proofs stop
- They take Stet's store, its sign-in and its routing on trust.
- Apart from that label, they begin with what the page sends, and end at the reply. So "what the host saw" means what her page says that she saw.
- For changing a tie, stopping a promotion, ending a sale, marking orders and fetching orders or a board, they say what happens if the call goes through. That it isn't refused without reason is only tested.
- They're about calls that return. One that panics saves nothing, and isn't ruled out.
- They're about this build's changes, and not rows that another release saved. That matters most to when a withdrawal or a change of partner goes through, which rests on no two waiting claims having the same ticket. Every change is proved to keep that, but nothing checks it at run time.
- The privacy proofs cover the calls that src/privacy.stet lists, so a new one has to be added there. They leave out photos, who is disabled, the account calls other than a viewer's own name, dismissing a notice, and how long a reply takes. For a viewer's own orders, the proofs about other people's orders compare whether the call is refused, and not in what words.

## What's only checked at run time
Each line stays in the order of its tickets and within the stock, a sale that has ended has no claims waiting, and only a host sets someone else's name. A change that would break one of these isn't saved.

## What's only tested
- Everything on screen, and that each button sends the claim, the set or the price that it's beside.
- The order of each list, which sets are on which page of the board, the characters' names on confirmed sets and orders, and the desk's totals for claims that are waiting.
- That editing, pausing and opening a listing save what the host asked for, and that a notice of a sale's end goes to no one who wasn't waiting.
- That a draft can't be saved or put on sale with two names that differ only in case or width.
- That deleting a character from a draft removes its ties, and no others.
- That the listing and the refusal name the partners that stop a viewer from claiming alone.
- Which partners the dialog for a change lists, and its total.
- What's shown of each half's other half, what the host is told will be held, owed or kept, and that the notice of a sale's end names what was kept.
- That a held partner is on only one order, which rests on no claim being confirmed twice.
- That nothing a viewer types reorders the text around it. The test reads each screen, question and message that shows a name or an address, and takes the browser's layout on trust.
- That an address is saved as it was typed, and that the viewer's order and the Sent tab show the one that was kept.
- That the question before confirming names each disabled taker, and that People has the right buyer codes.
- That ticks last through searching, sorting, paging and new orders, with the right count and total, and that a button moves all of them or none.
- That the host's table of orders has every order, with the right buyer, total and address, that searching it for a buyer code finds only that buyer, and that searching it for a set finds just that set's orders.
- That buyer codes differ. Each is a hash, and among 100,000 buyers the chance that any two share one is about 1 in 50,000.
- Who may give roles, invite and disable, that viewers can't learn an email address or who is disabled, or fetch a draft's photo, and that no change copies an address to where others can read it.
- That a new photo loses its metadata and keeps its picture and its turn, in each of the four formats. **Photos that were uploaded before the app did that are still sent as they came, with any location in them.** Upload those again to clean them.
- Races, screens that are out of date, lost replies, crashes and restarts, and that the first release's data opens.

src/promises.tests plays long generated sales, and calls that race, on the real server and on a plain model, and compares what the viewers are sent, and the takings. src/state.tests breaks each rule on purpose, since a rule that had been weakened would still be proved.

`stet test --scripts` also runs a sale of 24 characters through the built server, and another of pairs. Each claim saves all of its listing's waiting claims again, so claiming slows as they pile up. With nobody watching, we measured about 1,400 claims a second for the first thousand, and 100 a second on the way to the most that a listing can hold, 24,000 (`test/busy_sale.py 999`). Pairs made each claim larger, which slowed claiming by about 15% on the way to 6,000 waiting, and not noticeably for the first thousand. With 4,000 partners held, the desk took 12 ms. With 12,000 pairs waiting, changing a partner took under 20 ms.

With 8,000 orders, searching for a set took 14 ms, and marking 5,000 at once 30 ms. One press sends every ticked order, and the server takes up to 2 MB, which held 5,000 ordinary orders, or 1,000 with the longest address. With more than fits, the host is told that the request is too large, and nothing moves.

We also had a script fetch all of a listing screen's queries once a second for each of 2,000 screens, while about ten claims a second came in. With 840 claims waiting and 1,200 orders, a screen took under 1 ms, and a claim 2 ms. With 11,000 waiting and 12,000 orders, 60 for each viewer, the server kept up with 200 screens but not with 2,000, and the host's table of orders took 0.9 s to load. That's because showing an order copies its listing, with all its waiting claims.

## Known limits
REVIEWS.md has the case behind each of these.
- In a paused sale, "Change partner" lets a viewer pick a partner that they're at their limit on. The change is still refused.
- If a draft goes on sale while a host is renaming a character in it, her form can't be saved until she leaves it or reloads.
- Ending a sale can break up a full set that the host never saw, since only the number of full sets is compared.
- A notice names only the first four characters, if more than five were released.
- Half of a buyer code, or one that's typed with a space for its hyphen, also finds a viewer who has put it in their name.
- Photos from the first release still give away their location and file name, and no screen says which they are.
- If a tied figure is confirmed before its partner, the two are on separate orders, and one can be paid for while the other is written off.
- "Release both" releases only one half if the other is confirmed while the host decides, and she isn't told.
- A phone number in full-width digits, or of over 30 bytes, gets only "Enter a phone number."

## The code
- src/queue.stet has the lines of claims, and is the place to start. src/pairs.stet says when a partner is held. src/state.stet and src/rules.stet have what's saved and its rules, and src/access.stet says who may see what. src/promises.stet has the terms that the claims share. share/direction.stet keeps what viewers type from reordering other text. src/metadata.stet cleans photos, since extra/exif wasn't in the toolchain that this was built with. Most other files in src/ export what one screen calls.
- site/ is the page, which starts in site/src/app.stet, and share/ has the types that both sides use.
- After changing a saved type, run `stet accept`, and commit what it writes. Once an order has been written off or has kept an address, the first release can't open the data without a backup. Nor can a release from before ties, once this one has saved to it.

The page uses Stet's look, data table, pagination, dialogs, toasts, tabs, uploads, avatar and icons. The board of sets isn't an extra/data_table, since it's rows of pictures that wrap on a phone and have nothing to sort. The table of orders keeps its ticks in extra/data_table/selection and draws its own checkboxes, since the table's own drop any row that leaves the page. The editor has no extra/sortable, since the order of the characters decides nothing. Partners are picked with checkboxes and radio buttons, and not the combobox's MultiSelect, since there are at most 23 and typing would bring up a phone's keyboard.

## Putting it online
Stet's pages are experimental.

For a hosting service, run `stet release --verify --target x86_64-linux-gnu` and then `stet deploy docker`, which adds a Dockerfile and out/backup. Ship everything in out/, and give it these settings. `stet doc DEPLOY BACKUPS` has the rest.
- HOST=0.0.0.0 serves other machines, and PORT is 8080 by default. HOSTS lists the names that people call it by, separated by commas, such as notes.example.com or a router's nas.lan or nas.fritz.box. The server refuses any other, apart from an address or a local name such as localhost.
- STET_BEHIND_PROXY=https says that a proxy in front of it handles TLS. With no proxy, as on a local network, set it to `none`. Passwords and cookies then travel unencrypted.
- DATA is the folder that it saves in, which has to be on a disk that lasts. After the first start, set DATA_THERE=1, so that it won't start empty if that disk is missing. Back it up with `out/backup --from FOLDER --to NEW_FOLDER`, and never with cp.
- ADMIN_EMAIL and ADMIN_PASSWORD add an admin. Use an address that's yours, since its mail can reset the password. If no admin can sign in, a new address adds another.
- SMTP is the mail relay's HOST:PORT, and SMTP_LOGIN is user:password@HOST if it needs a login. MAIL_FROM is the sender's address, and SITE_URL is where a mail's links lead.
