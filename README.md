# The Last Few Seeds

A seed company's exchange for the varieties that it no longer sells. Customers list their spare packets, and others ask for one, either simply to grow or with a promise to save seed and list new packets by a date. Once a variety is down to the level that the curator has set, its packets go only to people who promise seed and have no overdue promise.

[NOTES.md](NOTES.md) has who may do what, the rules, and the questions that the brief left open.

## Starting it
It needs Stet, and Node 22.15 or later.

    ADMIN_EMAIL=you@example.com ADMIN_PASSWORD=a-long-password stet run --watch

Open http://127.0.0.1:8081, sign in with those, and add a variety. It starts with no settings too, but then has no curator. Anyone can join with a code that's mailed to them, and `stet run` prints each mail in place of sending it. An admin makes curators on the People screen, and can demote or disable any other admin.

    stet test     # runs the tests
    stet prove    # proves the claims

## What's proved, and what's tested
These are proved for every change that the server can make, and are checked again before each is saved. The proofs trust Stet's store, which makes changes one at a time.

- A gift that leaves a variety below its scarce level goes to someone who promises seed and has no overdue promise.
- A gift is made by the owner of the listing, and takes one packet from it.
- A variety's total is the sum of its listings.
- Only a curator changes the catalog or a scarce level.
- Only its owner adds or changes a listing, though a curator can remove one.
- Nobody asks in another's name or for their own packets. Only the asker changes a request or its address, and a request is answered at most once, by its giver.
- A gift for a promise begins that promise, with a date that hasn't passed. The promise is never erased, and its date never moves.
- A promise is marked as kept only when its grower lists home-saved packets of that variety, from the year of the gift or later. Only a curator releases one, and never their own.

Two more things are proved about single functions.

- The one that decides on a gift allows every gift that the rule does, provided that any promised date hasn't passed. That such a gift is then saved is only tested.
- Only one function can read a saved mailing address, and it answers only the asker, or the giver between giving and mailing. That each query passes it the real caller is only tested.

The rest is only tested: who sees whose promises, the limits on a promise's date, which promise a listing keeps and when it's reopened, the history, the emails, and all that the page shows. The tests include givers who act at once, old screens, lost replies, crashes and strangers who call the server directly. Nothing can check that a listed packet exists.

## Finding your way
- **src/** is the server. Start with rows.stet (the data), rules.stet (what every change has to satisfy) and giving.stet (the gift). access.stet says who may see and do what.
- **share/** is used by both sides. scarcity.stet decides on a gift, so the page can warn an asker by the same rule.
- **site/** is the page, with a file for each screen.

The page uses Stet's look, data tables, dialogs, toasts, tabs, combobox, avatars and icons. It leaves out the data table for the catalog and a member's own rows, which are cards and short lists with pictures. The crops and the chart are drawn by hand, since the icons have no tomato or pea, and there's no part for charts.

## Putting it online
Stet's pages are experimental, and `stet doc KNOWN.pages` lists their known bugs.

For a hosting service, run `stet release --verify --target x86_64-linux-gnu` and then `stet deploy docker`, which adds a Dockerfile and out/backup. Ship everything in out/, and give it these settings. `stet doc DEPLOY BACKUPS` has the rest.
- HOST=0.0.0.0 serves other machines, and PORT is 8080 by default. HOSTS lists the names that people call it by, separated by commas, such as seeds.example.com or a router's nas.lan or nas.fritz.box. The server refuses any other, apart from an address or a local name such as localhost.
- STET_BEHIND_PROXY=https says that a proxy in front of it handles TLS. With no proxy, as on a local network, set it to `none`. Passwords and cookies then travel unencrypted.
- DATA is the folder that it saves in, which has to be on a disk that lasts. After the first start, set DATA_THERE=1, so that it won't start empty if that disk is missing. Back it up with `out/backup --from FOLDER --to NEW_FOLDER`, and never with cp.
- ADMIN_EMAIL and ADMIN_PASSWORD add an admin. Use an address that's yours, since its mail can reset the password. If no admin can sign in, a new address adds another.
- SMTP is the mail relay's HOST:PORT, and SMTP_LOGIN is user:password@HOST if it needs a login. MAIL_FROM is the sender's address, and SITE_URL is where a mail's links lead.
