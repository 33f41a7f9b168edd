# Boxmates

A shop for a livestream studio that splits boxed sets of figures among its viewers. The host lists a set and prices each character. Viewers claim the ones that they want, and see which numbered set each claim is in and what that set still lacks. The host sees which figures are holding things up, promotes them or has the studio take one, and confirms each full set. She then marks its orders as paid and sent. Every screen follows the sale as it happens. NOTES.md has the rules, and the open questions.

    ADMIN_EMAIL=you@example.com ADMIN_PASSWORD=a-long-password stet run --watch

Open http://127.0.0.1:8081, sign in with those, and go to Studio to list a set. Anyone can join as a viewer, with a code that's mailed to them, which `stet run` prints. An admin makes someone a host under People. Admins can demote or disable each other. The server also starts with no settings, but then has no host. `stet run --watch` and `stet test` need Node 22.15 or later.

## What's proved
`stet prove` shows that no call to the server breaks these, and they're also checked before each save:
- A new claim gets a later ticket than every claim before it, and a waiting claim is never altered.
- A claim is made in its maker's own name, or by a host for the studio, at the figure's asking price.
- Only its maker or a host can take a claim out of its line.
- Only a host confirms a set. It gets the first claim on every figure, and those leave their lines.
- A confirmed set never changes, so nobody withdraws from one.
- A listing that has been on sale keeps its characters. Only a host changes its details or marks an order, and only its owner changes an address.

These are proved of the functions that decide them:
- A claim joins the back of its line. Taking one out moves each later claim forward one set, and moves no other.
- A set can be confirmed exactly when every figure has a taker, and the figures that it's said to lack are exactly those with none.
- A claim is allowed exactly when the sale is open, there's stock, and the viewer is under their limit. It costs no more than the price that the page sent with it.
- Only one function can read a saved address, and it gives one only to its owner or a host.

That each line stays in the order of its tickets, and within the stock, is checked at every change. The proofs take Stet's store on trust.

## What's only tested
- Everything on screen, including the set numbers, the totals and what a viewer owes.
- That a withdrawal picks the claim that was asked for, that the studio takes only the gap that the host saw, and that a viewer is told of a release.
- That no route shows a viewer a draft, or someone else's orders or addresses.
- Races, screens that are out of date, lost replies, crashes and restarts.

`stet test --scripts` also runs a sale of 24 characters through the built server. Each claim saves all of its listing's waiting claims again, so claiming slows as they pile up. With nobody watching, we measured about 1,400 claims a second for the first thousand, and 100 a second on the way to the most that a listing can hold, 24,000 (`test/busy_sale.py 999`). A large audience of open screens hasn't been measured.

## The code
- src/queue.stet has the lines of claims, and is the place to start. src/state.stet and src/rules.stet have what's saved and its rules, and src/access.stet says who may see what. Most other files in src/ export what one screen calls.
- site/ is the page, which starts in site/src/app.stet, and share/ has the types that both sides use.
- After changing a saved type, run `stet accept`, and commit what it writes.

The page uses Stet's look, data table, pagination, dialogs, toasts, tabs, uploads, avatar and icons. The board of sets isn't an extra/data_table, since it's rows of pictures that wrap on a phone and have nothing to sort. The editor has no extra/sortable, since the order of the characters decides nothing.

## Putting it online
Stet's pages are experimental.

For a hosting service, run `stet release --verify --target x86_64-linux-gnu` and then `stet deploy docker`, which adds a Dockerfile and out/backup. Ship everything in out/, and give it these settings. `stet doc DEPLOY BACKUPS` has the rest.
- HOST=0.0.0.0 serves other machines, and PORT is 8080 by default. HOSTS lists the names that people call it by, separated by commas, such as notes.example.com or a router's nas.lan or nas.fritz.box. The server refuses any other, apart from an address or a local name such as localhost.
- STET_BEHIND_PROXY=https says that a proxy in front of it handles TLS. With no proxy, as on a local network, set it to `none`. Passwords and cookies then travel unencrypted.
- DATA is the folder that it saves in, which has to be on a disk that lasts. After the first start, set DATA_THERE=1, so that it won't start empty if that disk is missing. Back it up with `out/backup --from FOLDER --to NEW_FOLDER`, and never with cp.
- ADMIN_EMAIL and ADMIN_PASSWORD add an admin. Use an address that's yours, since its mail can reset the password. If no admin can sign in, a new address adds another.
- SMTP is the mail relay's HOST:PORT, and SMTP_LOGIN is user:password@HOST if it needs a login. MAIL_FROM is the sender's address, and SITE_URL is where a mail's links lead.
