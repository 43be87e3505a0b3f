# The Last Few Seeds

A seed company's exchange for the varieties that it no longer sells. Customers list their spare packets, and others ask for one, either simply to grow or with a promise to save seed and list new packets by a date. Once a variety is down to the level that the curator has set, its packets go only to people who promise seed, have no overdue promise, and have no open promise for that variety. An asker's own packets don't count toward their gift, and a promise takes at least 60 days to keep. A giver can say yes to everyone who's waiting for a listing at once, under the same rules. Each gift is followed to the mailbox, and one that's never sent can be called off, which ends its promise.

**Nobody can check that a listed packet exists, or that two accounts are two people.** Anyone may join. So a false listing can still keep a promise once its 60 days are up, and one under a second account can make a scarce variety look plentiful. Every listing stays in the variety's history, and a curator can take it down or disable its owner. Nor can anyone check the mail. If a giver mails a packet and never says so, its asker can call the gift off after 21 days and owe nothing.

[NOTES.md](NOTES.md) has who may do what, and the rules.

## Starting it
It needs Stet, and Node 22.15 or later.

    ADMIN_EMAIL=you@example.com ADMIN_PASSWORD=a-long-password stet run --watch

Open http://127.0.0.1:8081, sign in with those, and add a variety. It starts with no settings too, but then has no curator. Anyone can join with a code that's mailed to them, and `stet run` prints each mail in place of sending it. An admin makes curators on the People screen, and can demote or disable any other admin.

    stet test     # runs the tests
    stet prove    # proves the claims

## What's proved, checked and tested
The numbers are those of the rules in NOTES.md.

### Proved for every change
No request or job can make a change that breaks one of these. Each is also checked before a change is saved.

- A gift that leaves a variety below its scarce level, not counting the asker's own packets, goes to someone who promises seed, has no overdue promise, and has no open promise for that variety. If several gifts are made at once, each is judged by what the gifts to earlier askers have left. The count of their own packets is proved to be at least that of each of their listings, and is only tested to be their exact sum. (1)
- A gift is made by the owner of the listing, and takes one packet from it. Gifts that are made at once come from one listing, and go to different members. (2, 3)
- A variety's total is the sum of its listings. (4)
- Only a curator changes the catalog, a scarce level or someone else's name. (5)
- Only its owner adds or changes a listing, though a curator can remove one. Its variety, source and year never change. (6)
- Nothing in a history is ever edited or erased. (6)
- Nobody asks in another's name or for their own packets. Only the asker changes a request or its address, though a curator can withdraw one. A request is answered at most once, by its giver. (3, 7)
- A gift for a promise begins that promise. The promise is never erased, and its date never moves. (8)
- A date is at least 60 days and at most three years off, both when it's offered and when its promise begins. (8)
- No new promise is kept less than 60 days after its gift. Nor is a saved one that's open, unless it's due sooner than that. (9)
- A promise is marked as kept only in the change in which its grower lists home-saved packets of that variety, from the year of the gift or later. It records that day and that number of packets, and the listing keeps no other promise. (9)
- When a take-down or a call-off within 90 days leaves a kept promise's listing with no packet that's listed or given, the promise passes to a later listing of such seed that keeps no other, and is still listed or was shared before it ended. It keeps its day, and counts the packets that are listed there or were given, but no more than it did. It's reopened only if there's no such listing. Neither happens at any other time. (9)
- When a listing ends, it's remembered just as it was if a packet was given from it, and otherwise it isn't. (9)
- A recount, a take-down or a call-off in those 90 days lowers a promise's number of packets to those that are still listed or have been given. It never goes up. (9)
- Only a curator releases a promise, and never their own. Only its grower asks for that. (9)
- No listing is added, or returns, that would give a member over 2,000, or over 10 of one variety. (12)
- Once a packet is given, its address changes at most three times, and only while the gift is unsent. (10)
- Only an unsent gift is marked mailed or called off, and nothing follows a call-off or an arrival. So no gift is both called off and mailed or arrived. (13)
- Only its asker marks a packet arrived or lost, and lost only from 21 days after it was marked mailed. (13)
- Only its two sides call off a gift, and never while its promise is kept. The asker does so only while the giver is disabled, or from 21 days after a gift that wasn't saved by an earlier release. (14)
- A call-off ends an open promise, and leaves a released one as it is. No change leaves a called-off gift with a promise that's open or kept, so it can't make its asker overdue or bar them. (15)
- A call-off changes no listing, unless its giver puts the packet back, which adds just that one. A listing returns that way only if its last packet had been given. It's then as it was, with one packet, and doesn't keep an open promise. No closed request is reopened. (16)

These proofs stop in three places. They trust Stet's store, which makes changes one at a time, and says who is making one, their role, the time and who is disabled. They're about this code's changes, and not about rows that an older release saved. And a server that refused everything would keep them too, so it's only tested that a fair request is accepted.

### Proved about single functions
- **Deciding on a gift.** The function that decides allows exactly the gifts that rule 1 does, provided that any promised date is from 60 days to three years off. A variety is marked scarce exactly when the next gift would fall under that rule, for an asker who has none of it listed. That the page is given the right figures for these is only tested.
- **Giving to everyone (17).** That call gives only to requests that are still waiting, with the purpose, date and message that the page sent for them. So sending it again gives none of them a second packet. That the page sends just what its confirmation showed is only tested.
- **Looking things up.** "Has an overdue promise", "has an open promise for this variety", "this listing keeps a promise" and "how many packets have been given from this listing", which the rules share with the code, are proved to mean just that. So are the indexes by which the rules find a member's listings, current or ended, a listing's requests and the promise that it has kept.
- **Addresses (10).** Only one function can read a saved mailing address, and it answers only the asker, or the giver while the gift is unsent.
- **Promises (11).** The functions that show a promise, or say whether someone is overdue or has an open promise for a variety, are called only for that member, a curator, or a giver whose answer they're waiting for. A promise can also be shown to its own giver. The function that shows why a grower asked to be released, or was, is called only for that grower or a curator.

The last two stop short of the replies. It's only tested that each query passes on its real caller, and that none reads a promise's fields or an appeal for itself. Those tests run the server twice, with a different secret each time, and compare all that an outsider is sent.

### Only checked at run time
These aren't proved. A change that broke one would be refused, and nothing would be saved. A new release also checks the last three against the rows that it finds, along with the totals.

- A member lists or recounts up to 3,000 times in 24 hours. (12)
- Each gift, and each other change to a listing's count, adds one movement to the history, of that size, under its owner's name and at that time. No other movement is added. (6)
- Each movement starts from the total that the one before it left, and the last one ends at the variety's total. (6)
- A variety that has been listed is in the catalog.
- Two varieties of one crop don't share a name.

### Only tested
- That listing seed does keep a promise, and which one, and which of several listings a promise passes to.
- That a saved promise which is due within 60 days of its gift can be kept at any time.
- The cause that a movement gives, and that members can page back to every movement.
- Closing the requests for a listing that's gone, what disabling a member does, and the limits on how many requests a member makes.
- That a giver has seen the latest address before marking a gift mailed, and the warning before reopening their own promise. That the choice to put a packet back which is saved is the one that they made.
- That giving to everyone passes over nobody who could have a packet, and the count and the reasons that the giver is told.
- Which gifts the curator's desk lists, and that each side is told if the other is disabled.
- Signing in, roles, the emails, and all that the page shows.

src/model.tests plays random seasons on the server and on a plain model of the rules, and compares what they accept and show. src/races.tests races a gift against recounts, take-downs and a change of level, a call-off against mailing, arrival and another call-off, and giving to everyone against a second tab, another giver and a withdrawal. test/flood.mjs has one member reach each limit in rule 12 on the built server and put a packet back, and then disables them. slow/crowd.mjs, which is run by hand, gives 999 packets at once. Other tests have givers who act at once, old screens, lost replies, crashes, and strangers who call the server directly.

`stet test --thorough` reports two things as not tested, and each has another test in its place. A curator who has left has no private ids to try, so a disabled admin tries every route instead. The list of gifts whose other side is disabled is empty in the access tests, so a scene in src/call_offs.tests checks who is sent what.

## Finding your way
- **src/** is the server. Start with rows.stet (the data), rules.stet (what every change has to satisfy) and giving.stet (the gift). handouts.stet gives to everyone who's waiting. delivery.stet and call_offs.stet have what follows a gift. access.stet says who may see and do what.
- **share/** is used by both sides. scarcity.stet decides on a gift, so the page can warn an asker by the same rule.
- **site/** is the page, with a file for each screen.

The page uses Stet's look, data tables, dialogs, toasts, tabs, combobox, avatars and icons. It leaves out the data table for the catalog and a member's own rows, which are cards and short lists with pictures, and for the askers in a confirmation, whose order is fixed. The crops and the chart are drawn by hand, since the icons have no tomato or pea, and there's no part for charts.

## Putting it online
Stet's pages are experimental, and `stet doc KNOWN.pages` lists their known bugs.

For a hosting service, run `stet release --verify --target x86_64-linux-gnu` and then `stet deploy docker`, which adds a Dockerfile and out/backup. Ship everything in out/, and give it these settings. `stet doc DEPLOY BACKUPS` has the rest.
- HOST=0.0.0.0 serves other machines, and PORT is 8080 by default. HOSTS lists the names that people call it by, separated by commas, such as seeds.example.com or a router's nas.lan or nas.fritz.box. The server refuses any other, apart from an address or a local name such as localhost.
- STET_BEHIND_PROXY=https says that a proxy in front of it handles TLS. With no proxy, as on a local network, set it to `none`. Passwords and cookies then travel unencrypted.
- DATA is the folder that it saves in, which has to be on a disk that lasts. After the first start, set DATA_THERE=1, so that it won't start empty if that disk is missing. Back it up with `out/backup --from FOLDER --to NEW_FOLDER`, and never with cp. Do that before each upgrade, since an earlier release may refuse what a later one has saved.
- ADMIN_EMAIL and ADMIN_PASSWORD add an admin. Use an address that's yours, since its mail can reset the password. If no admin can sign in, a new address adds another.
- SMTP is the mail relay's HOST:PORT, and SMTP_LOGIN is user:password@HOST if it needs a login. MAIL_FROM is the sender's address, and SITE_URL is where a mail's links lead.
