# Boxmates

Boxmates is a shop for a livestream studio that buys collectible figures in sealed sets, and splits them among its viewers. Each set has one of every character, and most viewers want only one or two.

The host lists a set and prices each character, and viewers *claim* the ones that they want. Each character has a *line* of claims. The first in each line is in set 1, the second is in set 2, and so on. Once every figure in a set has a taker, the host *confirms* it and opens the box. If an unloved figure is holding a set up, she can promote it, or have the studio take one. What a viewer gets from a confirmed set is their *order*. The app takes no money, so it shows what each viewer owes, and the host marks each order as paid and then as sent. Every screen follows the sale as it happens.

The host can also use a loved character to sell the unloved ones.
- A **tie** says that a character is claimed together with a *partner*, from one or more that the host chooses. She might tie Fox to Owl and Toad.
- A **pair** is the two claims that a viewer then makes, such as Fox with Toad. Each half joins its own line, so the two may fall into different sets. While both are waiting, the viewer can change Toad for Owl without losing their place on Fox.
- A **held partner** is one whose set was confirmed before its tied figure's. That Toad is on no order, and isn't owed. It goes on the order for Fox once that's confirmed. If the host releases the claim on Fox instead, or ends the sale, the studio keeps the Toad for good.

NOTES.md has the rest of the rules.

## A first sale
You need Stet, and Node 22.15 or later. Start the server from this folder:

    ADMIN_EMAIL=you@example.com ADMIN_PASSWORD=a-long-password stet run --watch

1. Open http://127.0.0.1:8081, and sign in with that email address and password. You're now an admin, who is a host too.
2. Go to **Studio**, and press **List a set**. Type `Forest Friends` as the title, and `5` as the sealed sets in stock.
3. Give the first three characters the names `Fox`, `Owl` and `Toad`, and the prices `89`, `59.50` and `30`. Remove the other three rows with their × buttons, and press **Save draft**.
4. Press **Put on sale**, and then **Start the sale**.
5. To be a viewer too, open the same address in a private window, and press **Create an account**. Type `ann@example.com`, the name `Ann` and the password `another-password`, and press **Join**. The server prints the mail that it would have sent, so copy the code from your terminal, and press **Join** again.
6. As Ann, open **Forest Friends**, and press **Claim in set 1** under Fox and then under Owl. The page says "Set 1 still needs Toad".
7. As the host, you'll see Toad under "Holding things up". Press **Studio takes one**, and then **Take it**.
8. Set 1 is now full. Press **Confirm set 1**, and then **Confirm and open it**.
9. As Ann, go to **My claims**. It says "You owe ¥148.50", and gives the buyer code that she would quote when she pays.
10. As the host, go to **Orders**, tick Ann's order, and press **Mark paid**. It moves to the To send tab, and Ann sees "Paid, and being packed".

An admin can make someone else a host under **People**, and admins can demote or disable each other. The server also starts with no settings, but then has no host.

## What's proved
`stet prove` shows that these hold for every call to the server.

**Claiming**
- A claim goes through exactly when the sale is open, there's stock, the viewer is under their limit, and the price is no more than they were shown. To claim a tied figure alone, its partners also have to be sold out, and the viewer can't have a claim waiting on any of them.
- Nobody jumps the line. A claim joins the back, in its maker's name and at the asking price, which is the usual one or a promotion's if that's lower. The viewer is told which set it's in.
- A pair is claimed whole or not at all, exactly when its figures are tied and each passes those first four tests.
- Only a pair's viewer changes its partner, while both halves wait, to another that's offered and passes those tests. The tied figure keeps its set and its price, and a change that's refused alters no line.
- The studio takes a figure exactly when that fills its first gap, in a set that has another claim, at no more than the price that the host saw.

**Taking a claim out**
- Only its viewer or a host can take a claim away, and the viewer gets a notice if a host does.
- A withdrawal or a release takes out just that claim, and its other half if that's waiting. Later claims in those lines move forward one set, and no others move.
- A viewer can withdraw any waiting claim of their own, unless its other half has left its line.
- A host can release any waiting claim, unless the studio would then keep more held partners than she was told, in number or in value. Ending a sale never has it keep more either, or breaks up more full sets than she was warned of.

**Listings**
- Only a host changes a listing, and one that has been on sale keeps its characters. Editing, pausing, promoting or tying moves no claim.
- A promotion lasts until a host stops it or ends the sale. Once a listing has been on sale, a tie lasts until a host changes it. No character becomes both tied and a partner.

**Sets, orders and money**
- A host can confirm a set exactly when it's the next one, is full, and has the takers that she saw. It gets the first claim on every figure, and never changes again, so an order never gains or loses a figure.
- A partner is held exactly when its tied figure isn't confirmed, in the same set or an earlier one. It's never on an order before that figure is.
- A viewer owes the prices at which they claimed, for their orders that are still to pay.
- Only a host marks an order. Marking moves just the orders that her page sent, one stage at a time, and only one that's to pay is written off.
- An order is only sent to a viewer who has an address, and keeps the one that the host ticked for as long as it's sent.
- The takings count each figure of a confirmed set exactly once, at its claim's price, as sold, written off, held or kept by the studio.

**What people are sent**
- A viewer is sent all of their own waiting claims, orders and notices, and nobody else's. The shop, the board and each claim have the right sets, takers and gaps.
- Only its owner changes an address, and only they and the hosts can read it. What a viewer is sent doesn't depend on anyone else's address, or on whether anyone else's order is paid, sent or written off. To a viewer, a draft doesn't exist.
- The viewers' board has no buyer codes, and doesn't say who is disabled or which claims are pairs. No viewer's name gets the same label there as "You", "Studio" or "No taker".

The rules in `State.rules` are also checked before each save, and a change that breaks one isn't saved. Three more are only checked in that way: each line stays in order and within the stock, a sale that has ended has no claims waiting, and only a host sets someone else's name.

### Where the proofs stop
- They take Stet's store, its sign-in and its routing on trust.
- Apart from that label on the board, they begin with what the page sends, and end at the reply. So what someone "saw" or "was told" means what their page says that they saw.
- For changing a tie, stopping a promotion, ending a sale, marking orders and fetching orders or a board, they only say what happens if the call goes through.
- They're about calls that return. One that panics saves nothing, and isn't ruled out.
- They're about this build's changes, and not rows that another release saved. That matters most to when a withdrawal or a change of partner goes through, which rests on no two waiting claims having the same number, or *ticket*. Every change is proved to keep that, but nothing checks it at run time.
- The privacy proofs cover the calls that src/privacy.stet lists, so a new one has to be added there. They leave out photos, who is disabled, the account calls other than a viewer's own name, dismissing a notice, and how long a reply takes. For a viewer's own orders, the proofs about other people's orders compare whether the call is refused, and not in what words.

## What's only tested
`stet test` covers the rest.
- **The screens.** Everything on them is only tested, including each refusal's words, what the host is told will be owed, held or kept, and that each button sends what it's beside. So are the order and the paging of each list, the host's ticks, and that nothing a viewer types reorders the text around it.
- **The host's changes.** Tests show that editing, pausing, opening and tying save what she asked for, that her calls aren't refused without reason, and that a sale's end is only announced to those who were waiting. They also cover repeated names in a draft, and the ties of a character that's deleted.
- **Orders.** Tests show that the host's table has every order with the right buyer, total and address, that its search finds the right ones, and that a held partner is on only one order. They also cover finding the sets that the takings count, and the totals for claims that are waiting.
- **Accounts.** Tests cover who may give roles, invite and disable, and that viewers can't learn an email address or who is disabled, or fetch a draft's photo. They show that an address is saved as it was typed, and isn't copied to where others can read it.
- **Buyer codes.** Each is a hash, so that they differ is only tested. Among 100,000 buyers, the chance that any two share one is about 1 in 50,000.
- **Photos.** A new photo loses its metadata and keeps its picture, in each of the four formats.
- **Things going wrong.** Tests cover races, screens that are out of date, lost replies, crashes, restarts, and opening the first release's data.

src/promises.tests plays long generated sales on the real server and on a plain model, and compares the two. src/state.tests breaks each of the store's rules on purpose, since a rule that had been weakened would still be proved. `stet test --scripts` also runs two sales of 24 characters through the built server.

## Speed
These were measured on a machine with eight cores, for a listing of 24 characters and 200 viewers.

Each claim saves all of its listing's waiting claims again, so claiming slows as they pile up. With nobody watching, the server takes about 2,000 claims a second for the first thousand. It averages 200 a second on the way to 24,000, which is the most that a listing can hold (`test/busy_sale.py 999`). With 12,000 pairs waiting, changing a partner takes 15 ms.

With 840 claims waiting and 1,200 orders, all that a viewer's listing screen fetches takes under 1 ms. With 12,000 of each it takes 9 ms, which is enough for hundreds of screens a second but not for thousands, and the host's table of orders takes a second. That's because showing an order copies its listing, with all its waiting claims. Once that sale has ended, her table takes 20 ms, searching it for a set takes 10 ms, and marking 5,000 orders at once takes 30 ms.

## Known limits
- Two accounts can get round a tie together. One claims the partners until they're sold out, the other claims the tied figure alone, and the first then withdraws.
- If a tied figure is confirmed before its partner, the two are on separate orders. A viewer can then pay for the figure that they love and leave the partner to be written off, and the host's table doesn't show that they were a pair.
- If a tied figure is confirmed while the host is being asked about releasing its partner, "Release both" releases only the partner, and she isn't told.
- Before she ends a sale, the host is warned of how many full sets that will break up, but not which. If another host confirms one meanwhile and the next fills, she breaks up a set that she never saw.
- When a sale ends while a viewer is waiting for more than five characters, their notice names only four of them and counts the rest.
- In a paused sale, "Change partner" lets a viewer pick a partner that they're at their limit on. The change is still refused.
- If a draft goes on sale while a host is renaming a character in it, the name is locked as she typed it. She can't save her form until she leaves it or reloads.
- Half of a buyer code, or one that's typed with a space for its hyphen, is searched for like any other word. So it also finds the orders of a viewer who has put that code in their name.
- One press on Orders sends every ticked order, and the server takes up to 2 MB. That's about 5,000 ordinary orders, or 1,000 with the longest address. With more, the host is told that the request is too large, and nothing moves.
- Photos that were uploaded with the app's first release, which didn't clean them, still give away their file names and where they were taken. No screen says which they are, so upload those again.
- A phone number needs seven ordinary digits, and can have up to 30 bytes. One in full-width digits, or that's too long, gets only "Enter a phone number.", which doesn't say what to change.

## The code
- src/queue.stet has the lines of claims, and is the place to start. src/refusals.stet says why a figure can't be claimed, and src/pairs.stet says when a partner is held.
- src/state.stet has what's saved and lists its rules, and src/rules.stet has each rule's test. src/access.stet says who may see what, and src/promises.stet has the terms that the proofs share.
- Most other files in src/ export what one screen calls. src/metadata.stet cleans photos, since extra/exif wasn't in the toolchain that this was built with.
- site/ is the page, which starts in site/src/app.stet. share/ has what both sides use.
- src/scenes.tests has the sales that tests start from, and src/helpers.tests has the calls that they share.
- After changing a saved type, run `stet accept`, and commit what it writes. Once an order has been written off or has kept an address, the first release can't open the data without a backup. Nor can a release from before ties, once this one has saved to it.

The page uses Stet's look, data table, pagination, dialogs, toasts, tabs, uploads, avatar and icons. The board of sets isn't an extra/data_table, since it's rows of pictures that wrap on a phone and have nothing to sort. The table of orders keeps its ticks in extra/data_table/selection and draws its own checkboxes, since the table's own drop any row that leaves the page. The editor has no extra/sortable, since the order of the characters decides nothing. Partners are picked with checkboxes and radio buttons, and not the combobox's MultiSelect, since there are at most 23 and typing would bring up a phone's keyboard.

## Putting it online
Stet's pages are experimental.

For a hosting service, run `stet release --verify --target x86_64-linux-gnu` and then `stet deploy docker`, which adds a Dockerfile and out/backup. Ship everything in out/, and give it these settings. `stet doc DEPLOY BACKUPS` has the rest.
- HOST=0.0.0.0 serves other machines, and PORT is 8080 by default. HOSTS lists the names that people call it by, separated by commas, such as notes.example.com or a router's nas.lan or nas.fritz.box. The server refuses any other, apart from an address or a local name such as localhost.
- STET_BEHIND_PROXY=https says that a proxy in front of it handles TLS. With no proxy, as on a local network, set it to `none`. Passwords and cookies then travel unencrypted.
- DATA is the folder that it saves in, which has to be on a disk that lasts. After the first start, set DATA_THERE=1, so that it won't start empty if that disk is missing. Back it up with `out/backup --from FOLDER --to NEW_FOLDER`, and never with cp.
- ADMIN_EMAIL and ADMIN_PASSWORD add an admin. Use an address that's yours, since its mail can reset the password. If no admin can sign in, a new address adds another.
- SMTP is the mail relay's HOST:PORT, and SMTP_LOGIN is user:password@HOST if it needs a login. MAIL_FROM is the sender's address, and SITE_URL is where a mail's links lead.
