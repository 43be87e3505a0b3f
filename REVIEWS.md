# Reviews

Since these were written, five of their points have been fixed: the take-down with no warning, the search in "List packets of…", the form that made a promise by itself, links in emails, and which seed to send under To mail. The rest stand.

## January 9, 2027, at 9e48936
**What was tried.** Scenes, and the built server with Chromium: the edges of the scarce level and of a promise's date; two givers and repeated confirmations at once, and then a kill; visitors and members on routes that aren't theirs; dialogs left open while others act; double clicks; a shared browser; odd text and huge ids; and the searches. With 1,000 askers, 2,000 listings and 999 gifts at once, no screen took over about 3 seconds. Nothing lost a packet, gave one twice, leaked an address or panicked. Upgrading an earlier release's data wasn't tried.

### Bugs, worst first
**1. A grower can make themselves overdue from a take-down dialog that gives no warning.**
- *Input.* Bo's promise of Bean is due September 30, 2027. On September 1 he keeps it by listing 2 home-saved packets, and gives one to Cy, which he doesn't mail. On October 5 he presses "Take down" on that listing. The dialog says only "They'll no longer count toward the variety's total." While it's open, Cy calls off the gift. Twenty seconds later Bo presses "Take them down".
- *Right answer.* He's stopped, and warned that his promise will be open again. A dialog that's opened after the call-off does warn him, and "Call off" refuses a screen that didn't. README.md said that a giver has seen "the warning before reopening their own promise".
- *What happened.* The listing was taken down, and his promise went from Kept to Overdue, which bars him from every scarce packet. No message or email said so, and only the count beside My garden changed. The same happens if, in another tab, he calls off the gift without the packet, or takes down the later listing that would have taken the promise over.

**2. My packets says that a variety isn't in the catalog when it is.**
- *Input.* The catalog has Lazy Wife. In "List packets of…", type `Lazy Wife ` with a space at the end, as a phone's keyboard adds.
- *Right answer.* It offers Lazy Wife. The search on Varieties finds it from the same text.
- *What happened.* It offered nothing, and said "That isn't in the catalog. A curator can add it."

**3. The curator's search doesn't find words that its tables show.**
- *Input.* With one variety marked "None left" and others "Available", search the desk's All varieties for either.
- *Right answer.* Those rows, as All promises gives for "Kept late".
- *What happened.* No rows. They're found by "gone" and "plenty", which appear nowhere on the screen. On People, "disabled" likewise misses a row that says "member, disabled".

### For the owner to decide
Each of these was seen. Most are deliberate or already written down, but could hurt someone.

- **A giver can get past the scarce level alone.** Bean's level is 5, and Ann has the last 2. Her gift to Bo, who only wants to grow it, is refused. She recounts to 6, gives, and recounts to 1. Only the history shows it. Bo can do the same to an honest giver by listing 5 under a second account, and got the last real packet that way.
- **An overdue member can lift their bar for a moment.** Bo lists one false packet of what he owes, is given the last Bean, and takes the listing down. He's overdue again, but the gift stands.
- **To mail doesn't say which listing a packet comes from.** Ann gives to everyone from her 2024 company Bean and from her 2026 home-saved Bean. All four cards say just "Bean for" and a name, so she has to remember who gets which seed. The askers' screens don't say either.
- **"Give to everyone waiting" can show an old record.** If Bo falls overdue while the confirmation is open, it still says "0 overdue", though his card behind it says 1. Unless the gift is scarce, he's given a packet.
- **Its confirmation doesn't say who will be barred in their turn.** Bean has 22 at a level of 21, and Ann has 2. Bo promises, Cy asks to grow, and Di promises. Nobody has a warning, but Cy is passed over, Di takes the last packet, and Cy's request is closed. The owner has since decided that this stays.
- **An asker can cancel an overdue promise** if the giver never marked the packet mailed. Bo did so nine months after the gift, and owed nothing. Nobody can tell whether it had come.
- **A slip in a recount stays on the record.** Bo keeps a promise with 40 packets, types 4, and corrects it to 40 at once. His record says 4 from then on.
- **A member who is disabled and enabled again can be overdue without an email.** Disabling Bo took down his seed and reopened his promise. He was enabled an hour later, and was never told.
- **A corrected address can come back.** Bo asks for Bean and then Pea, and corrects the address on the Bean gift. His next request's form is filled in with the old one.
- **One variety can be in the catalog twice.** "Aunt Ruby's German Green" was accepted again with a curly apostrophe, and with a doubled space. Each would have its own total, and neither can be removed once it's listed.

## January 9, 2027, at 8c8f125
**What was tried.** What the review above left out, in scenes and on the built server with Chromium:
- Upgrading the data of three earlier releases (de9f76b, 9eceaa8 and 7d9c6a9) after a kill, and then giving, calling off and disabling. No total, promise, address or line of history was lost. Going back is refused, as README.md warns.
- Mail through an SMTP relay, with odd names and addresses, an outage and a kill. Joining, invitations, and a session that ends under a dialog.
- A lost reply to "Give to everyone waiting", across a restart and with 600 askers. A clock that's put back, a year's downtime, midnight and another time zone.
- A phone's width, 900 lines of history, and 5,000 varieties, with which no screen took over about 3.5 seconds.

Nothing broke the scarce rule, lost a packet or panicked. `stet release` passes. Backups weren't tried, since `stet deploy` needs a tool that wasn't installed. The program hasn't changed, so that review's three bugs still stand.

### Bugs, worst first
**1. The form that asks for a packet can turn "Simply to grow" into a promise by itself.**
- *Input.* Bean has 6 packets at a level of 5. Bo has asked for something before, so "Ask for one" opens complete, with his address and "Simply to grow". He changes nothing. Ann gives a packet to Cy, and a fifth of a second later Bo presses Enter on "Send request".
- *Right answer.* The request is simply to grow, with the warning that Bean is now scarce, as it is if he has clicked that choice himself. Or else he's stopped and told what changed. Only the asker can make a promise, and once its packet is given he can't take it back.
- *What happened.* The form switched to a promise for November 30, 2027, and sent it. He was told only "Your request is with ann." Ann gave, and he owed seed. A click that soon was stopped, but one 3 seconds later was sent, with no notice of the switch. It goes the other way too: when Di listed more Bean, a form that showed a promise was sent as "Simply to grow".

**2. A reader loses their place in a long history whenever the variety's total changes.**
- *Input.* A variety has 901 changes. Bo presses "Show earlier changes" until he has them all, and scrolls to the oldest. Cy then lists 3 packets of it.
- *Right answer.* He stays where he is, with one more line at the top. The history is how members find a false listing, and rule 6 lets them read all of it.
- *What happened.* The list fell back to its newest 400 lines, and he had to page through the rest again. Someone who has buried a listing under recounts can cause this with one more.

**3. The earlier review's bug 2 needs no stray space.** The catalog has Black-Eyed Susan and Aunt Ruby's German Green. For `Black Eyed Susan` or `ruby green`, "List packets of…" says "That isn't in the catalog. A curator can add it." It should offer the variety, as the search on Varieties does for the first.

### For the owner to decide
Each of these was seen, and none is listed above.

- **An overdue member can start again in a minute.** Bo was refused the last Pea. He joined as bo+2@example.com, which most providers deliver to the same mailbox, showed "None so far", and was given it for the same postal address.
- **A grower is overdue before their own day has ended.** At 6 p.m. on November 30 in California, Bo's screen said "Due Nov 30, 2027 · 1 day ago", and barred him. Seed that he listed then was "Kept late". No screen mentions UTC. That one also dated a single gift both March 1 and March 2.
- **A giver isn't told that a lost packet is why someone is overdue.** Bo reported his lost in March, and didn't also ask to be released. In December his record said just "Overdue", and he was barred.
- **Asking to be released can't be taken back.** Bo writes "The packet never came", and then marks it arrived. The desk still shows only his plea. A curator releases him, no email says so, and the 40 packets that he later lists earn nothing. An old plea also comes back if a kept promise is reopened.
- **A stranger can put a link in the company's email.** A member whose name was "The seed company: your account is on hold. Confirm it at https://…" asked for a packet. The giver's email began with those words, and came from The Last Few Seeds.
- **A curator can't tell whom to disable.** If two members are called Ann, a false listing and its history say only "Ann". People has their emails, but not their listings.
- **A change of scarce level leaves no trace that members can see.** A curator was refused a packet to grow, lowered the level, was given it, and put the level back. The history shows an ordinary gift.
- **A giver isn't told when a barred request becomes one that they can give.** Bo changed his to a promise, as his screen advised. Ann got no email then, or in the ten months that it went on waiting.
- **One start with a wrong mail setting discards emails for good.** With SITE_URL missing, the server ran and /healthz passed. A gift's email that was already queued, and a new request's, never came once the setting was back. The log's warning speaks only of joining, invitations and resets.
- **"List packets of…" doesn't prefer an exact name.** Typing `Provider` and Enter opens the form for Early Provider, and only its heading says so.
