# Notes

## Open questions
The brief is silent on these. Each says what the app does until the owner decides otherwise.

**Decide these before a release.** Each lets someone get scarce packets against the brief's intent, with every rule below still kept.

- **Do an asker's own packets count toward the total?** Yes, since the brief totals all members', and nobody can check that listed packets exist. So an overdue member can list 999 that they don't have, be given the last real packet simply to grow, and take theirs down. The giver sees "Available". It all stays in the variety's history, and a curator can take a listing down. The alternative is to leave the asker's own packets out when deciding their gift, or to count a new listing only after some days.
- **Does a promise that was kept a moment ago lift the bar?** Yes. So an overdue member can list one home-saved packet, be given a scarce one, and take the listing down, which makes them overdue again. A promise can even be kept on the day of its gift, before the packet is mailed. The alternative is to keep the bar until that seed has been shared or listed for 90 days, which would delay honest growers too.
- **May one member hold several promises for one variety?** Yes. So one member can be given every scarce packet in a day, for promises that are three years off. Each giver does see them. The alternative is one open promise for each variety.
- **Who counts as a customer?** Anyone with an email address. So someone who is overdue can start again as bo+2@example.com, and many accounts together can get past the limits in rule 12. To have curators invite everyone, change share/joining.stet.

The rest:

- **Is a variety scarce at its level, or only below it?** At it. With a level of 5, the variety is marked scarce once 5 packets are left, since the next gift would leave 4. So the mark is on exactly when the rule applies.
- **Can an overdue promise be put right?** Yes. Listing the seed late keeps it, and the record says that it was late. A curator can also release someone else's promise, as when a crop fails or a packet is lost in the mail. Otherwise one bad summer would shut a grower out for good.
- **How far off may a promise's date be?** Three years, which is enough for a biennial. With no limit, a promise for the year 9999 would never be overdue.
- **Whose midnight ends a promise's last day?** UTC's. So seed that's listed in California on the evening of its date is kept late. The alternative is the company's time zone, or a day's grace.
- **Does a promise stand if its packet is never mailed?** Yes, even if the giver is disabled. The grower falls overdue unless they ask a curator to release them. The alternative is to begin the promise when the packet is mailed.
- **May two members have the same name?** Yes, and a name can be "Admin" or a web address, and is shown in emails. So a name in a history doesn't always tell a curator whom to disable. The alternative is to refuse a name that's taken.
- **How much may one member list?** See rule 12. The numbers are a guess at more than any collector needs.
- **How many packets has a kept promise returned?** As many as were listed when it was kept, less any that are taken back within 90 days. A packet that's given still counts. A recount upward adds none, so nobody can pad their record on the last of those days.

## Who may see and do what
- **A visitor** can only join, sign in or reset a password.
- **A member** sees every variety, its total, its listings and its history. They list their own packets, ask for other people's, and answer the requests for their own.
- **A giver** is a member who has been asked for a packet. They see the request, and the asker's promises while it waits.
- **A curator** is a member who also keeps the catalog and sets the scarce levels. They see everyone's promises, release promises, take listings down, and invite or disable members.
- **An admin** is a curator who also gives out roles.

## Rules that must always hold
1. A gift that would leave a variety below its scarce level goes only to someone who promises seed and has no overdue promise, even when two givers act at once.
2. Only a packet's owner can give it.
3. Each gift takes exactly one packet from its listing, and no request is answered twice.
4. A variety's total is the sum of the packets that all members have listed.
5. Only a curator can change the catalog or a scarce level.
6. Only its owner can add or change a listing. A curator can only take it down. Its variety, source and year never change. Every change to a total stays in the variety's history, all of which any member can read.
7. Nobody asks in someone else's name, changes someone else's request, or asks for their own packets. A curator can only withdraw a request, which happens when they disable its asker.
8. A promise begins with its gift, just as it was offered, and is never overdue on the day that it begins. Its date is at most three years off. Nobody can move its date or erase it.
9. A promise is kept only by its grower's listing new, home-saved packets of that variety, and records how many were listed. For 90 days that number goes down whenever fewer are listed or given, and it never goes up. One listing keeps one promise. It's open again if that listing is taken down within 90 days, before anyone has had a packet from it, and never otherwise. But if the grower has since listed more such seed, which keeps no other promise, and is still there or has had a packet given from it, the promise passes to that listing. It keeps its day, and counts the packets that are listed there or were given, but never more than it did. Only a curator can release one, and never their own.
10. A mailing address is seen only by the person who wrote it, and by the giver between giving the packet and mailing it.
11. Someone's overdue promises are seen only by them, by curators, and by a giver whose answer they're waiting for. A giver also sees what became of the promise made for their own gift.
12. A member has up to 2,000 listings, and up to 10 of one variety. They list or recount up to 3,000 times in 24 hours, which never holds up a gift or a take-down.

## Other rules
- A request is for one packet from one listing. A member can have one request waiting for each variety.
- Anyone may ask for a scarce variety, and is warned if they can't be given it yet. The rule is applied when the gift is made.
- A request can be changed or withdrawn until it's answered. If its promised date passes while it waits, it can't be given until the asker picks a new one. The same goes for a date that's more than three years off because the server's clock was put back.
- When a listing runs out or is taken down, the requests that were waiting for it are closed.
- Disabling a member takes down their listings and withdraws their waiting requests. Enabling them again doesn't bring those back.
- A member can make 20 requests in 24 hours.
- A scarce level is at least 1, so a variety's last packet always goes to a seed saver.
- Listing home-saved seed keeps the member's open promise for that variety, if it was harvested in the year of the gift or later. If they have several, it keeps the one that's due first.
- A promise passes to the earliest listing that can take it over, whether or not that has ended. When a member is disabled, their promises pass in the order that they're due. A listing that ended before the app remembered ended ones takes over none.
- A grower can ask to be released, which puts their promise at the top of the curators' list. It stands until one agrees. Only they and the curators see the reason.
- A variety's chart shows its latest 200 changes. Its list of changes goes back to the first, a page at a time.
- Two varieties of one crop can't share a name.
- A variety can be removed from the catalog only if nobody has ever listed it.
- A giver is emailed each request, and an asker each answer. A grower is reminded 14 days before their date, and again on the day after it. They're also emailed if a curator's take-down reopens their promise.
