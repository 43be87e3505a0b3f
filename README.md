# The Last Few Seeds

A seed company's exchange for the varieties that it no longer sells. Customers list their spare packets, and others ask for one, either simply to grow or with a promise to save seed and list new packets by a date. Once a variety is down to the level that the curator has set, its packets go only to people who promise seed, have no overdue promise, and have no open promise for that variety. An asker's own packets don't count toward their gift, and a promise takes at least 60 days to keep. A giver can say yes to everyone who's waiting for a listing at once, under the same rules. Each gift is followed to the mailbox, and one that's never sent can be called off, which ends its promise.

**Nobody can check that a listed packet exists, or that two accounts are two people.** Anyone may join. So a false listing can still keep a promise once its 60 days are up. A giver who overstates their own count, or anyone with a second account, can make a scarce variety look plentiful for long enough to make a gift. Every listing stays in the variety's history, and a curator can take it down or disable its owner. Nor can anyone check the mail. If a giver mails a packet and never says so, its asker can call the gift off after 21 days and owe nothing.

**An email gives a member's name only if it's plain.** It has to have at most 40 characters, all of them letters of any alphabet, accents, spaces, hyphens or apostrophes, straight or curly. Otherwise the email says "a member". Screens show every name in full. Plain words can still mislead, as in "Your account is on hold" or "Visit evil dot example", and so can a rare letter or accent that looks like a dot or a digit.

[NOTES.md](NOTES.md) has who may do what, and the rules.

## Starting it
It needs Stet, and Node 22.15 or later.

    ADMIN_EMAIL=you@example.com ADMIN_PASSWORD=a-long-password stet run --watch

Open http://127.0.0.1:8081, sign in with those, and add a variety. It starts with no settings too, but then has no curator. Anyone can join with a code that's mailed to them, and `stet run` prints each mail in place of sending it. An admin makes curators on the People screen, and can demote or disable any other admin.

    stet test     # runs the tests
    stet prove    # proves the claims

## What's proved, checked and tested
The numbers are those of the rules in NOTES.md. Days are calendar days in UTC.

### Proved for every change
Nothing that the server saves can break one of these. Each is also checked before a change is saved.

**Gifts**
- A gift that leaves a variety below its scarce level, not counting the asker's own packets, goes to someone who promises seed, has no overdue promise, and has no open promise for that variety. If the asker has several listings of it, the proof only shows that the largest is left out, and the rest is tested. (1)
- Only a listing's owner gives from it, and each gift takes one packet. (2, 3)
- Gifts that are made at once come from one listing, and go to different members. Each is judged by what the gifts to earlier askers have left. (1, 3)

**Listings and the catalog**
- A variety's total is the sum of its listings. (4)
- Only a curator changes the catalog, a scarce level or someone else's name. (5)
- Only its owner adds or changes a listing, though a curator can take one down. Its variety, source and year never change. (6)
- Nothing in a variety's history is ever edited or erased. (6)
- No change takes a member over 2,000 listings, or over 10 of one variety. (12)

**Requests**
- Nobody asks in another's name or for their own packets. (7)
- Only the asker changes a request or its address, though a curator can withdraw it, and it can be closed when its listing ends. (7)
- A request is answered at most once, by its giver. (3)

**Promises**
- A promise begins with its gift. It's never erased, and its date never moves. (8)
- That date is from 60 days to three years off, both when it's offered and on the day of the gift. (8)
- A promise is kept only when its grower lists home-saved packets of that variety, from the year of the gift or later. It records the day and the number of packets. One listing keeps one promise. (9)
- A promise can't be kept until 60 days after its gift. NOTES.md has the exceptions for those that an earlier release saved. (9)
- For 90 days after it's kept, its number of packets goes down if fewer are listed or given. It never goes up. (9)
- If none is left listed or given in those 90 days, the promise passes to the grower's later listing of such seed, and keeps its day. That listing has to keep no other promise, and be still listed or have had a packet given. If there's none, the promise is open again. Neither happens at any other time. (9)
- Only a curator releases a promise, and never their own. Only its grower can ask for that. (9)

**After a gift**
- Its address changes at most three times, and only while it's unsent. (10)
- Only an unsent gift is marked mailed or called off. A call-off and an arrival are both final. (13)
- Only its asker marks a packet arrived or lost, and lost only from 21 days after it was marked mailed. (13)
- Only its giver or its asker calls off a gift, and never while its promise is kept. The asker has to wait 21 days, unless the giver is disabled. (14)
- A call-off ends an open promise, and leaves a released one as it is. So a called-off gift can't make its asker overdue or bar them. (15)
- A call-off changes no listing, unless its giver puts that one packet back. A listing that had run out then returns as it was, with one packet, and doesn't count as new seed. One that was taken down doesn't return, and no closed request is reopened. (16)

**These proofs have three limits.** They trust Stet's store to make changes one at a time, and to say who is acting, their role, the time and who is disabled. They cover this code's changes, and not what an earlier release saved. And they say what can't happen, so it's only tested that a fair action is accepted.

### Proved about parts of the code
- **The scarce level (1).** Given the right figures, and a promised date that's in range, the code allows exactly the gifts that rule 1 does. A variety is marked scarce exactly when the next gift would be a scarce one, for an asker who has none of it listed.
- **Who is barred (1).** When a gift is decided, the asker's overdue promises, and their open ones for that variety, are found correctly.
- **Giving to everyone (17).** A packet goes only to a request that's still waiting, with the purpose, date and message that the page sent. So confirming twice gives nobody a second packet.
- **Taking down a listing (19).** Unless the page says that it showed the warning, every promise that was kept is still kept afterward. That's checked on every call, and a take-down that fails the check saves nothing. The proof shows that the check misses no promise.
- **Addresses (10).** Only one function can read a mailing address. It answers only the asker, or the giver while the gift is unsent.
- **Who sees a promise (11).** The functions that show someone's promises to other people serve only a curator, or a giver whose answer they're waiting for. A giver can also see the promise that was made for their own gift. The reason for a release, or for asking for one, is shown only to the grower or a curator.

**These stop short of the screen.** It's only tested that the page gets the right figures, including each asker's kept and overdue promises, and that it sends what its confirmation showed. It's also only tested that each query says who is really asking, and reads promises in no other way. Those tests run the server twice, with a different secret each time, and compare all that an outsider is sent.

### Only checked at run time
These aren't proved. A change that broke one would be refused, and nothing would be saved. A new release also checks the last three, and the totals, against the data that it finds.

- A member lists or recounts up to 3,000 times in 24 hours. (12)
- Each gift, and each other change to a listing's count, adds one line to the history, with its size, its owner's name and its time. No other line is added. (6)
- Each line starts from the total that the one before it left, and the last one ends at the variety's total. (6)
- A variety that has been listed is in the catalog.
- Two varieties of one crop don't share a name. Capitals don't matter, but a different apostrophe or a doubled space makes another name.

### Only tested
- That listing seed does keep a promise, and which one, and which of several listings a promise passes to.
- That an earlier release's promise which is due within 60 days of its gift can be kept at any time.
- The cause that each line of the history gives, and that members can page back to every line.
- Closing the requests for a listing that's gone, what disabling a member does, and the limits on how many requests a member makes.
- That a giver has seen a request's latest terms before giving it one packet, and the latest address before marking it mailed.
- That a giver who calls off a gift is warned if that would reopen their own promise, and that the packet goes back only if they chose that.
- That a take-down's confirmation has the warning just when a promise would be reopened, and that the page tells the server truly whether it did. (19)
- That an open form keeps its answers. (18)
- That a name puts no address or digit into an email. Drawn names are tried in each kind of email, and every character of Unicode in one. (20)
- That giving to everyone passes over nobody who could have a packet, and the count and the reasons that the giver is told.
- Which gifts the curator's desk lists, and that each side is told if the other is disabled.
- Signing in, roles, the emails, and all that the page shows.

src/model.tests plays random seasons on the server and on a plain model of the rules, and compares what they accept and show. src/races.tests races a gift against recounts, take-downs and a change of level, a call-off against mailing, arrival, a take-down and another call-off, and giving to everyone against a second tab, another giver and a withdrawal. src/forms.tests and src/take_downs.tests change things under an open form or confirmation. test/flood.mjs has one member reach each limit in rule 12 on the built server and put a packet back, and then disables them. slow/crowd.mjs, which is run by hand, gives 999 packets at once. Other tests have givers who act at once, old screens, lost replies, crashes, and strangers who call the server directly.

`stet test --thorough` reports three things as not tested, and each has another test in its place. A curator who has left has no private ids to try, so a disabled admin tries every route instead. The list of gifts whose other side is disabled is empty in the access tests, so a scene in src/call_offs.tests checks who is sent what. The random search for a bad request never withdraws an invitation, which a scene in src/people.tests does.

## Finding your way
- **src/** is the server. Start with rows.stet (the data), rules.stet (what every change has to satisfy) and giving.stet (the gift). handouts.stet gives to everyone who's waiting. delivery.stet and call_offs.stet have what follows a gift. access.stet says who may see and do what.
- **share/** is used by both sides. scarcity.stet decides on a gift, so the page can warn an asker by the same rule.
- **site/** is the page, with a file for each screen.

The page uses Stet's look, data tables, dialogs, toasts, tabs, combobox, avatars and icons. It leaves out the data table for the catalog and a member's own rows, which are cards and short lists with pictures, and for the askers in a confirmation, whose order is fixed. The crops and the chart are drawn by hand, since the icons have no tomato or pea, and there's no part for charts.

## Putting it online
Stet's pages are experimental, and `stet doc KNOWN.pages` lists their known bugs.

For a hosting service, run `stet release --verify --target x86_64-linux-gnu` and then `stet deploy docker`, which adds a Dockerfile and out/backup. Ship everything in out/, and give it these settings. `stet doc DEPLOY BACKUPS` has the rest.
- HOST=0.0.0.0 serves other machines, and PORT is 8080 by default. HOSTS lists the names that people call it by, separated by commas, such as seeds.example.com or a router's nas.lan or nas.fritz.box. The server refuses any other, apart from an address or a local name such as localhost.
- STET_BEHIND_PROXY=https says that a proxy in front of it handles TLS. With no proxy, as on a local network, set it to `none`. Passwords and cookies then travel unencrypted.
- DATA is the folder that it saves in, which has to be on a disk that lasts. After the first start, set DATA_THERE=1, so that it won't start empty if that disk is missing. Back it up with `out/backup --from FOLDER --to NEW_FOLDER`, and never with cp. Do that before each upgrade, since an earlier release may refuse what a later one has saved.
- ADMIN_EMAIL and ADMIN_PASSWORD add an admin. Use an address that's yours, since its mail can reset the password. If no admin can sign in, a new address adds another.
- SMTP is the mail relay's HOST:PORT, and SMTP_LOGIN is user:password@HOST if it needs a login. MAIL_FROM is the sender's address, and SITE_URL is where a mail's links lead.
