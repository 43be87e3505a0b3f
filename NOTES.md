# Notes

## Who may see and do what
- **A visitor** can only join, sign in or reset a password.
- **A member** sees every variety, its total, its listings and its history. They list their own packets, ask for other people's, and answer the requests for their own.
- **A giver** is a member who has been asked for a packet. They see the request, and the asker's promises while it waits.
- **A curator** is a member who also keeps the catalog and sets the scarce levels. They see everyone's promises, release promises, take listings down, and invite or disable members.
- **An admin** is a curator who also gives out roles.

## Rules that must always hold
1. A gift that would leave a variety below its scarce level, not counting the asker's own packets, is a scarce gift. It goes only to someone who promises seed, has no overdue promise, and has no open promise for that variety, even when two givers act at once.
2. Only a packet's owner can give it.
3. Each gift takes exactly one packet from its listing, and no request is answered twice.
4. A variety's total is the sum of the packets that all members have listed.
5. Only a curator can change the catalog or a scarce level.
6. Only its owner can add or change a listing. A curator can only take it down. Its variety, source and year never change. Every change to a total stays in the variety's history, all of which any member can read.
7. Nobody asks in someone else's name, changes someone else's request, or asks for their own packets. A curator can only withdraw a request, which happens when they disable its asker.
8. A promise begins with its gift, just as it was offered. Its date is at least 60 days and at most three years off, both when it's offered and on the day of the gift. Nobody can move its date or erase it.
9. A promise is kept only by its grower's listing new, home-saved packets of that variety, 60 days or more after the gift, and records how many were listed. For 90 days that number goes down whenever fewer are listed or given, and it never goes up. One listing keeps one promise. It's open again if that listing is taken down within 90 days, before anyone has had a packet from it, and never otherwise. But if the grower has since listed more such seed, which keeps no other promise, and is still there or has had a packet given from it, the promise passes to that listing. It keeps its day, and counts the packets that are listed there or were given, but never more than it did. Only a curator can release one, and never their own. The last section has the exceptions for promises that were saved before the 60 days applied.
10. A mailing address is seen only by the person who wrote it, and by the giver between giving the packet and mailing it.
11. Someone's overdue promises are seen only by them, by curators, and by a giver whose answer they're waiting for. A giver also sees what became of the promise made for their own gift.
12. A member has up to 2,000 listings, and up to 10 of one variety. They list or recount up to 3,000 times in 24 hours, which never holds up a gift or a take-down.

## Other rules
### Members
- Anyone with an email address may join, so someone who is overdue can start again under another address. To have curators invite everyone, change share/joining.stet.
- Two members may have the same name. A name can be "Admin" or a web address, and is shown in emails.
- Disabling a member takes down their listings and withdraws their waiting requests. Enabling them again doesn't bring those back.
- A giver is emailed each request, and an asker each answer. A grower is reminded 14 days before their date, and again on the day after it. They're also emailed if a curator's take-down reopens their promise.

### Varieties
- A variety is marked scarce at its level, and not only below it. With a level of 5, that's once 5 packets are left, since the next gift would leave 4.
- The total, the scarce mark and the history count everyone's packets. So a gift can be scarce, for an asker who has packets of their own, while the variety is marked Available.
- A scarce level is at least 1, so a variety's last packet always goes to a seed saver.
- A variety's chart shows its latest 200 changes. Its list of changes goes back to the first, a page at a time.
- Two varieties of one crop can't share a name.
- A variety can be removed from the catalog only if nobody has ever listed it.

### Requests
- A request is for one packet from one listing. A member can have one request waiting for each variety, and can make 20 in 24 hours.
- Anyone may ask. Rule 1 is applied when the gift is made, and until then the asker is warned, and the giver is told why, if it can't be made. The form suggests a promise when the gift would be scarce.
- A kept or released promise bars no gift, and nor does an open one for another variety, unless it's overdue. No promise bars a gift that isn't scarce.
- A request can be changed or withdrawn until it's answered. If its promised date comes within 60 days while it waits, it can't be given until the asker picks a new one, and both sides' screens say so. The same goes for a date that's more than three years off because the server's clock was put back.
- When a listing runs out or is taken down, the requests that were waiting for it are closed.

### Promises
- A day ends at UTC's midnight. So seed that's listed in California on the evening of its date is kept late.
- A promise stands even if its packet is never mailed, or its giver is disabled.
- Listing home-saved seed keeps the member's open promise for that variety, if it was harvested in the year of the gift or later. If they have several, it keeps the one that's due first among those that it can keep.
- A listing that's made less than 60 days after the gift is accepted, but never keeps that promise. Until the first day that one can, the grower sees that day on their promise, and on the form for listing that variety.
- Seed that's listed late keeps an overdue promise, and lifts the bar at once. The record says that it was late.
- A kept promise has returned as many packets as were listed, less any that are taken back within 90 days. A packet that's given still counts, and a recount upward adds none.
- A promise passes to the earliest listing that can take it over, whether or not that has ended. When a member is disabled, their promises pass in the order that they're due.
- A curator can release someone else's promise, as when a crop fails or a packet is lost in the mail.
- A grower can ask to be released, which puts their promise at the top of the curators' list. It stands until one agrees. Only they and the curators see the reason.

### What earlier releases saved
- A saved promise keeps its date. An open one that's due less than 60 days after its gift can be kept at any time, and any other open one waits its 60 days.
- A promise that was kept within 60 days of its gift stays kept. If its listing is taken down, rule 9 applies as usual, and a later listing can take it over even within those 60 days.
- A listing that ended before the app remembered ended ones takes over no promise.
