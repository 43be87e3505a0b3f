# Notes

## Who may see and do what
- **A visitor** can only join, sign in or reset a password.
- **A member** sees every variety, its total, its listings and its history. They list their own packets, ask for other people's, and answer the requests for their own.
- **A giver** is a member who has been asked for a packet. They see the request, and the asker's promises while it waits.
- **A curator** is a member who also keeps the catalog and sets the scarce levels. They see everyone's promises and the gifts that have stalled, release promises, take listings down, and invite or disable members.
- **An admin** is a curator who also gives out roles.

## Rules that must always hold
1. A gift that would leave a variety below its scarce level, not counting the asker's own packets, is a scarce gift. It goes only to someone who promises seed, has no overdue promise, and has no open promise for that variety, even when two givers act at once. When a giver says yes to several at once, each gift is judged by what the ones before it have left.
2. Only a packet's owner can give it.
3. Each gift takes exactly one packet from its listing, and no request is answered twice.
4. A variety's total is the sum of the packets that all members have listed.
5. Only a curator can change the catalog or a scarce level.
6. Only its owner can add or change a listing. A curator can only take it down. Its variety, source and year never change. Every change to a total stays in the variety's history, all of which any member can read, and each gift has its own line there.
7. Nobody asks in someone else's name, changes someone else's request, or asks for their own packets. A curator can only withdraw a request, which happens when they disable its asker.
8. A promise begins with its gift, just as it was offered. Its date is at least 60 days and at most three years off, both when it's offered and on the day of the gift. Nobody can move its date or erase it.
9. A promise is kept only by its grower's listing new, home-saved packets of that variety, 60 days or more after the gift, and records how many were listed. For 90 days that number goes down whenever fewer are listed or given, and it never goes up. One listing keeps one promise. It's open again if, within 90 days, a take-down or a call-off leaves that listing with no packet that's listed or given, and never otherwise. But if the grower has since listed more such seed, which keeps no other promise, and is still there or has had a packet given from it, the promise passes to that listing. It keeps its day, and counts the packets that are listed there or were given, but never more than it did. Only a curator can release one, and never their own. The last section has the exceptions for promises that were saved before the 60 days applied.
10. A mailing address is seen only by the person who wrote it, and by the giver while the gift is unsent. Once a packet is given, only its asker can correct the address, up to three times, and only while it's unsent.
11. Someone's overdue promises are seen only by them, by curators, and by a giver whose answer they're waiting for. A giver also sees what became of the promise made for their own gift.
12. A member has up to 2,000 listings, and up to 10 of one variety. They list or recount up to 3,000 times in 24 hours, which never holds up a gift, a call-off or a take-down.
13. A gift is *unsent* until it's marked mailed, marked arrived or called off. It's never both called off and mailed or arrived, even when both sides act at once. Only its asker marks it arrived, or lost from 21 days after it was mailed. Arriving and being called off are final.
14. Only its two sides can call off a gift, and the asker only from 21 days after it or while the giver is disabled. Nobody can while its promise is kept.
15. A called-off gift never leaves its asker overdue or barred. An open promise ends as Called off, and a released one stays released.
16. A called-off packet no longer counts as given. It goes back on its listing once at most, only by its giver's choice, and never if the listing was taken down. Otherwise it counts as taken back that day, and no total changes. A listing that returns isn't new seed, and its closed requests stay closed.
17. "Give to everyone waiting" gives only to requests that the giver was shown, just as they were shown. Confirming twice, or in two tabs at once, gives nobody a second packet.
18. An open form never changes one of someone's answers by itself, even one that it suggested.
19. Taking down a listing never reopens a promise unless the confirmation warned of that, whatever has changed since it opened, and whether its owner or a curator confirms. Disabling a member needs no such warning.
20. A member's name never puts a web address, an email address or a digit into an email. README.md has the rule for which names an email gives.

## Other rules
### Members
- Anyone with an email address may join, so someone who is overdue can start again under another address. To have curators invite everyone, change share/joining.stet.
- Two members may have the same name. A name can be "Admin" or a web address, and screens show it in full.
- In the rule for names in emails, an accent is a mark that combines with a letter, as a Hindi vowel sign does, and counts as a character if it's stored apart from its letter. A space can be of any width, but a tab or a line break isn't one.
- Disabling a member takes down their listings and withdraws their waiting requests. Enabling them again doesn't bring those back.
- A giver is emailed each request, and an asker each answer. A grower is reminded 14 days before their date, and again on the day after it. They're also emailed why if a curator's take-down or an asker's call-off reopens their promise.

### Forms
- A choice that stops being offered while its form is open, such as putting back a packet whose listing has filled, is cleared. No other is chosen in its place.
- A form that edits something saved shows a newer saved value in a field that hasn't been touched, so that saving doesn't undo a gift or someone else's edit. What's been typed stays.

### Varieties
- A variety is marked scarce at its level, and not only below it. With a level of 5, that's once 5 packets are left, since the next gift would leave 4.
- The total, the scarce mark and the history count everyone's packets. So a gift can be scarce, for an asker who has packets of their own, while the variety is marked Available.
- A scarce level is at least 1, so a variety's last packet always goes to a seed saver.
- A variety's chart shows its latest 200 changes. Its list of changes goes back to the first, a page at a time.
- Two varieties of one crop can't share a name.
- The search on Varieties finds those whose name or crop has each word that's typed, in any order. "List packets of…" offers just the same ones.
- A variety can be removed from the catalog only if nobody has ever listed it.

### Requests
- A request is for one packet from one listing. A member can have one request waiting for each variety, which its screen tells them, and can make 20 in 24 hours.
- Anyone may ask. Rule 1 is applied when the gift is made, and until then the asker is warned, and the giver is told why, if it can't be made. The form suggests a promise if the gift would be scarce when it opens. Its warning then follows the variety, and its answers don't.
- A kept, released or called-off promise bars no gift, and nor does an open one for another variety, unless it's overdue. No promise bars a gift that isn't scarce.
- A request can be changed or withdrawn until it's answered. If its promised date comes within 60 days while it waits, it can't be given until the asker picks a new one, and both sides' screens say so. The same goes for a date that's more than three years off because the server's clock was put back.
- When a listing runs out or is taken down, the requests that were waiting for it are closed.

### Giving to everyone waiting
- On My packets, a listing has the button while two or more requests are waiting for it, even if some can't be given.
- Its confirmation names them in the order that they asked, with each one's purpose, date, message, and kept and overdue promises, and any reason that they can't be given a packet today. It shows no address. While it's open its requests don't change, but one that's no longer waiting is marked so, in place of its asker's promises.
- Confirming gives them one packet each, in that order, until the listing runs out. All of those gifts are saved or none is, and each is then an ordinary gift.
- A request is passed over if it has been withdrawn, answered or closed since, if its purpose, date or message is no longer what was shown, or if rule 1 or 8 bars it when its turn comes. Those behind it go ahead. A change of address alone doesn't count. A request that came in since isn't given.
- The server takes up to 2 MB in a call, which is about 1,500 requests if each has a message of 300 emoji. A longer confirmation is refused whole, until some are answered singly.
- If the listing runs out, every request that's still waiting for it is closed, including those that were passed over or came in since.
- The giver is then told how many were given, and why each of the others in the confirmation wasn't. That only mentions someone's promises if they were still waiting when the giver confirmed.

### Gifts
- Both sides see each gift's state and its day. While it's unsent, each is told if the other is disabled. The asker's screen keeps it under Requests until it's arrived, lost or called off.
- Each card under To mail gives its listing's year, and whether that's the company's or home-saved, even once the listing has ended.
- The 7 and 21 days are whole days in UTC. So a gift on March 1, at any hour, can be called off by its asker from the start of March 22.
- While a gift is unsent, its giver is reminded at 7 days, and at 21 its asker is emailed if they may call it off.
- The giver is emailed each correction of the address, without the address, and has to have seen the latest to mark the gift mailed. Saving the same address again isn't a correction, and nor is a change while the request waits.
- A call-off is emailed to the other side, and a loss to the giver. An arrival isn't emailed.
- A giver who calls off says whether they still have the packet. It can't go back if its listing would have over 999 packets, or would return past rule 12's 10 or 2,000. They can still call off without it, and are warned first if that would reopen their own promise.
- A listing that ran out returns with one packet, in its old place among its owner's listings. It can do so even if its owner has been disabled and enabled since. The history says that a packet was put back, and doesn't name the asker.
- A lost packet still counts as given, and its promise stands. If it turns up, it can be marked arrived.
- The curator's desk lists the gifts that are 21 days unsent, with or without a promise, and the lost ones whose promise is open, oldest gift first. Gifts that were made at once are in the order that they were asked for.

### Promises
- A day ends at UTC's midnight. So seed that's listed in California on the evening of its date is kept late.
- Until its gift is called off, a promise stands, even if its packet is never mailed or its giver is disabled.
- Listing home-saved seed keeps the member's open promise for that variety, if it was harvested in the year of the gift or later. If they have several, it keeps the one that's due first among those that it can keep.
- A listing that's made less than 60 days after the gift is accepted, but never keeps that promise. Until the first day that one can, the grower sees that day on their promise, and on the form for listing that variety.
- Seed that's listed late keeps an overdue promise, and lifts the bar at once. The record says that it was late.
- A kept promise has returned as many packets as were listed, less any that are taken back within 90 days. A packet that's given still counts, and a recount upward adds none.
- A promise passes to the earliest listing that can take it over, whether or not that has ended. When a member is disabled, their promises pass in the order that they're due.
- A take-down that rule 19 refuses changes nothing, and says why. Pressing "Take down" again shows the warning. One that was warned of and no longer reopens anything goes ahead.
- A curator can release someone else's promise, as when a crop fails or a packet is lost in the mail.
- A grower can ask to be released, which puts their promise at the top of the curators' list. It stands until one agrees. Only they and the curators see the reason.

### What earlier releases saved
- A saved promise keeps its date. An open one that's due less than 60 days after its gift can be kept at any time, and any other open one waits its 60 days.
- A promise that was kept within 60 days of its gift stays kept. If its listing is taken down, rule 9 applies as usual, and a later listing can take it over even within those 60 days.
- A listing that ended before the app remembered ended ones takes over no promise, and the cards under To mail give neither its year nor its source.
- A gift from before gifts could be called off gets neither timed email, and its asker can call it off only while the giver is disabled. The desk lists it like any other. A request that was still waiting then becomes an ordinary gift.
- A listing that had ended by then counts as taken down.
