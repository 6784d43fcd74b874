# Reviews

## 2027-01-09, at 2f683ff
Four small bugs, of which none loses saved data or shows anyone what isn't theirs. Every move that was saved was right. The examples use the class in TICKET.md.

### Bugs, worst first
1. **A singer can show up as a second "Nino", with no address on either.**
   - Input: on Your account, Beka saves his name as "Nino" followed by U+2800 (a blank braille cell). Dato saves his as U+202E (right-to-left override) followed by "oniN". Anyone who joins can do this.
   - Right: each is shown with an address, as happens with "Nino" followed by U+200B. Rule 10 in NOTES.md says that a teacher never sees two singers under one label, and characters that don't show are meant to be ignored.
   - Seen: in Chromium the roll has three rows that read "Nino", with no address. Round 2 of the running order has Nino on top and Nino in the middle. The teacher could mark the wrong one steady, or write them the other's note.
2. **An invitation can't be sent again under the name that the page shows.**
   - Input: invite "Zaza&nbsp;&nbsp;K", with two spaces, at z@example.com. The page shows "Zaza K". Invite "Zaza K", with one space, at the same address.
   - Right: a new link is sent. NOTES.md says so if the name is the same, and that extra spaces make no different name.
   - Seen: "That address has already been invited as Zaza K. Use that name to send a new link, or withdraw the invitation first." That's what she has just typed, and withdrawing would cost Zaza the standings that he's been given.
3. **Two songs can have the same title and region.**
   - Input: add "Shen Khar", and then "Shen&nbsp;&nbsp;Khar", with two spaces, both with no region. "Suliko" followed by U+200B, as pasted text may be, does the same beside "Suliko".
   - Right: the second is refused, as "suliko " is. NOTES.md only lets two songs share a title if their regions differ.
   - Seen: both are added, and the list has two rows that read "Shen Khar". Each has its own standings, so a learner in one gets no support from those who are steady in the other.
4. **The Move dialog says that a place is empty when there's no such place.**
   - Input: Tamar plans 6 rounds in 3 rooms, presses Move on Dato's slot, and chooses round 6, room 3. Another teacher then plans 4 rounds in 1 room.
   - Right: it says that the place has gone. NOTES.md says that the dialog follows the chosen place.
   - Seen: both selects go blank, it says "That place is empty.", and "Move it" is enabled. If she then chooses round 1, it still says so, though Ana's slot is in that round's only room. The server refuses the move, so nothing changes.

### For the owner to decide
- **With several rooms, most moves between rounds are refused** (the open question in NOTES.md). From 2 rounds in 2 rooms, all four exchanges between the rounds are refused, so Beka can't be brought forward at all. In a full order of 8 rounds in 3 rooms, for 16 singers, about four in five random moves were refused for putting someone in two rooms. The dialog only says so after "Move it". Should it show which places are possible, or let two whole rounds change places?
- **A trio that has finished still blocks its round.** From 2 rounds in 3 rooms, record Ana's Chakrulo, and move Beka's to the empty room of round 1. It's refused with "Nino would be planned into two rooms in round 1.", though Nino and Gio are now free.
- **Two teachers can record one turn twice.** Tamar has Ana's turn dialog open, and Eka records that turn. Tamar's "Held it" saves a second, with no warning, and both count toward "Held the last three".

### What was tried, and was right
- Moving, in scenes: another teacher moving or repairing either place or some other one, before and after it's chosen. Also being offline, a lost reply, a restart during the call, and being disabled with the dialog open.
- On the built server: 1,600 random moves by two teachers on four connections at once, after which no trio was lost and nobody was in two rooms. Also a singer and a visitor calling the teacher's exports, two teachers demoting each other at once, and odd zones, dates, links and ids.
- 100 singers, 50 songs, 2,500 parts being learned and 3,000 turns. Planning 30 rounds in 6 rooms took 0.3 s, and the board took 1.5 s, though it's 18 MB before compression. It was the same after `kill -9`.
- Saying no to each of the four questions that README.md calls proved, a turn that's sent again after a lost reply, and a half-typed note through a reload, an outage and midnight. The note was kept or quoted, and never went to another learner.
