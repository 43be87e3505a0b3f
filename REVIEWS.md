# Reviews

## January 9, 2027, at 9e48936
**What was tried.** Scenes, and the built server with Chromium: the edges of the scarce level and of a promise's date; two givers and repeated confirmations at once, and then a kill; visitors and members on routes that aren't theirs; dialogs left open while others act; double clicks; a shared browser; odd text and huge ids; and the searches. With 1,000 askers, 2,000 listings and 999 gifts at once, no screen took over about 3 seconds. Nothing lost a packet, gave one twice, leaked an address or panicked. Upgrading an earlier release's data wasn't tried.

### Bugs, worst first
**1. A grower can make themselves overdue from a take-down dialog that gives no warning.**
- *Input.* Bo's promise of Bean is due September 30, 2027. On September 1 he keeps it by listing 2 home-saved packets, and gives one to Cy, which he doesn't mail. On October 5 he presses "Take down" on that listing. The dialog says only "They'll no longer count toward the variety's total." While it's open, Cy calls off the gift. Twenty seconds later Bo presses "Take them down".
- *Right answer.* He's stopped, and warned that his promise will be open again. A dialog that's opened after the call-off does warn him, and "Call off" refuses a screen that didn't. README.md said that a giver has seen "the warning before reopening their own promise".
- *What happened.* The listing was taken down, and his promise went from Kept to Overdue, which bars him from every scarce packet. No message or email said so, and only the count beside My garden changed. The same happens if, in another tab, he calls off the gift without the packet, or takes down the later listing that would have taken the promise over.

**2. My packets says that a variety isn't in the catalog when it is.**
- *Input.* The catalog has Lazy Wife. In "List packets of…", type `Lazy Wife ` with a space at the end, as a phone's keyboard adds.
- *Right answer.* It offers Lazy Wife. The search on Varieties finds it from the same text.
- *What happened.* It offered nothing, and said "That isn't in the catalog. A curator can add it."

**3. The curator's search doesn't find words that its tables show.**
- *Input.* With one variety marked "None left" and others "Available", search the desk's All varieties for either.
- *Right answer.* Those rows, as All promises gives for "Kept late".
- *What happened.* No rows. They're found by "gone" and "plenty", which appear nowhere on the screen. On People, "disabled" likewise misses a row that says "member, disabled".

### For the owner to decide
Each of these was seen. Most are deliberate or already written down, but could hurt someone.

- **A giver can get past the scarce level alone.** Bean's level is 5, and Ann has the last 2. Her gift to Bo, who only wants to grow it, is refused. She recounts to 6, gives, and recounts to 1. Only the history shows it. Bo can do the same to an honest giver by listing 5 under a second account, and got the last real packet that way.
- **An overdue member can lift their bar for a moment.** Bo lists one false packet of what he owes, is given the last Bean, and takes the listing down. He's overdue again, but the gift stands.
- **To mail doesn't say which listing a packet comes from.** Ann gives to everyone from her 2024 company Bean and from her 2026 home-saved Bean. All four cards say just "Bean for" and a name, so she has to remember who gets which seed. The askers' screens don't say either.
- **"Give to everyone waiting" can show an old record.** If Bo falls overdue while the confirmation is open, it still says "0 overdue", though his card behind it says 1. Unless the gift is scarce, he's given a packet.
- **Its confirmation doesn't say who will be barred in their turn.** Bean has 22 at a level of 21, and Ann has 2. Bo promises, Cy asks to grow, and Di promises. Nobody has a warning, but Cy is passed over, Di takes the last packet, and Cy's request is closed. This is NOTES.md's open question.
- **An asker can cancel an overdue promise** if the giver never marked the packet mailed. Bo did so nine months after the gift, and owed nothing. Nobody can tell whether it had come.
- **A slip in a recount stays on the record.** Bo keeps a promise with 40 packets, types 4, and corrects it to 40 at once. His record says 4 from then on.
- **A member who is disabled and enabled again can be overdue without an email.** Disabling Bo took down his seed and reopened his promise. He was enabled an hour later, and was never told.
- **A corrected address can come back.** Bo asks for Bean and then Pea, and corrects the address on the Bean gift. His next request's form is filled in with the old one.
- **One variety can be in the catalog twice.** "Aunt Ruby's German Green" was accepted again with a curly apostrophe, and with a doubled space. Each would have its own total, and neither can be removed once it's listed.
