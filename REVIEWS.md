# Reviews

## 2027-01-09, a second look, at 663d028
Three small bugs, of which none loses saved data or shows anyone what isn't theirs. This review looked at accounts, mail, scheduling, the forms and the data folder. The code is the same as in the review below, so its four bugs are still there.

### Bugs, worst first
1. **A canceled rehearsal that no screen lists can block its day.**
   - Input: Tamar schedules March 1 in Asia/Tbilisi by mistake, for a class in New York, and cancels it. At 4 PM in New York that day, she schedules March 1 in America/New_York.
   - Right: it's scheduled, or she's shown the canceled one and can remove it. NOTES.md lets her schedule from today in the chosen zone.
   - Seen: "There's already a rehearsal on March 1." The Rehearsals screen says "No rehearsal is coming up.", and has no Earlier list and nothing to remove. So that evening's class can have no board.
2. **Another teacher's scheduling changes the time and place in an open form.**
   - Input: Tamar opens "Schedule a rehearsal", which offers 10:00 at "Eka's flat" in UTC. She leaves those, and fills in the day and a note. Meanwhile Eka schedules a later day, at 06:00 at "Airport" in Asia/Tbilisi. Tamar presses Schedule.
   - Right: it's saved as 10:00 at "Eka's flat", just as the form keeps its zone. Or else her press is stopped and she's told, as it is when she edits a song.
   - Seen: in Chromium the two fields change with no notice, and her first press saves 06:00 at "Airport" in UTC, which neither of them chose. Fields that she has typed in are kept. In "Rounds and rooms", an untouched Rooms likewise went from 1 to 3 when Eka planned.
3. **Someone can join with a name that shows as nothing.** This is close to bug 1 below, but needs no other singer.
   - Input: join with just U+2800 as the name, say that you're coming, and ask to learn the top of Chakrulo.
   - Right: "Enter a name of up to 60 characters.", as for U+200B. Or else the teacher is shown the address.
   - Seen: the roll's first row has no name or address, and round 1 of the order has a learner with no name. The teacher can't rename them.

### For the owner to decide
- **Disabling a teacher leaves their invitations open.** Eka invites a second address of her own as a teacher, and Tamar then disables her. The link still works, and Eka is a teacher again, who can read every note and disable Tamar. The Singers screen lists the invitation, but not who sent it.
- **Correcting a turn can lose it, or change the learner's progress.** A turn can only be removed and recorded again. If Ana has since been marked steady, the removal works, and the new turn is refused with "Ana isn't learning the top voice of this song." And correcting the first of four held turns to "Not yet" makes it her latest, so she no longer looks ready. Should a result or a note be editable?
- **A stranger who joins can take round 1.** Someone joined as "Aaa", said that they were coming, and asked to learn the middle of Suliko. The next plan put them first, with no step by the teacher. They're also sent each rehearsal's time and place. Should a teacher let people in?
- **"Nobody is left out." can be shown when nobody can sing.** From the four rounds, record round 1, have Nino and Eka drop out, and repair. Beka and Dato are there, with no turn and no slot. They aren't named, since they have no trio card, though "Lacking support" says 4.
- **Disabling an invitee and enabling them again ends their link,** and the teacher isn't told. "Forgot your password?" then sends nothing, though it does for an ordinary invitee. They have to be invited again.

### What was tried, and was right
- Accounts: joining at an address that's invited or taken, odd addresses, and probing for who has an account by joining, signing in and resetting. Also starting with another ADMIN_EMAIL, and demoting a teacher who has seven screens open, each of which dropped what was private.
- A session that ends with a note half typed. The same teacher got it back, and a singer who signed in there didn't. Going back after signing out showed nothing.
- Mail through a relay: a refused address and a stalled one among 40 good ones, and a restart while the relay was down. Every good one arrived. A refused invitation is only logged.
- The data folder: a file cut short, missing or with a bit flipped, a second server, and a missing disk with DATA_THERE were each refused. A linked folder and the data from before zones both worked.
- In Chromium: two teachers editing one song, double clicks and double taps, a zone that's typed but not chosen, all 490 listed zones, and Georgian names, searches and links. Also five browser languages, a 320-pixel screen, nine tabs, and a restart under an open page.
- In scenes: two quick answers with the first delayed, lost replies to an invitation and to new passwords, and up to 1,050 random steps in three tabs.
- 45 singers, 60 songs and 395 trio cards, with an order of 30 rounds in 6 rooms. With the processor slowed four times, the board opened in 1.4 s, and 20 quick corrections to the roll were all saved.
- Not tried: the `--verify` check of a release, `stet deploy docker` and out/backup, which need tools that this machine lacks. The release itself built.

## 2027-01-09, at 2f683ff
Four small bugs, of which none loses saved data or shows anyone what isn't theirs. Every move that was saved was right. The examples use the class in TICKET.md.

### Bugs, worst first
1. **A singer can show up as a second "Nino", with no address on either.**
   - Input: on Your account, Beka saves his name as "Nino" followed by U+2800 (a blank braille cell). Dato saves his as U+202E (right-to-left override) followed by "oniN". Anyone who joins can do this.
   - Right: each is shown with an address, as happens with "Nino" followed by U+200B. Rule 10 in NOTES.md says that a teacher never sees two singers under one label, and characters that don't show are meant to be ignored.
   - Seen: in Chromium the roll has three rows that read "Nino", with no address. Round 2 of the running order has Nino on top and Nino in the middle. The teacher could mark the wrong one steady, or write them the other's note.
2. **An invitation can't be sent again under the name that the page shows.**
   - Input: invite "Zaza&nbsp;&nbsp;K", with two spaces, at z@example.com. The page shows "Zaza K". Invite "Zaza K", with one space, at the same address.
   - Right: a new link is sent. NOTES.md says so if the name is the same, and that extra spaces make no different name.
   - Seen: "That address has already been invited as Zaza K. Use that name to send a new link, or withdraw the invitation first." That's what she has just typed, and withdrawing would cost Zaza the standings that he's been given.
3. **Two songs can have the same title and region.**
   - Input: add "Shen Khar", and then "Shen&nbsp;&nbsp;Khar", with two spaces, both with no region. "Suliko" followed by U+200B, as pasted text may be, does the same beside "Suliko".
   - Right: the second is refused, as "suliko " is. NOTES.md only lets two songs share a title if their regions differ.
   - Seen: both are added, and the list has two rows that read "Shen Khar". Each has its own standings, so a learner in one gets no support from those who are steady in the other.
4. **The Move dialog says that a place is empty when there's no such place.**
   - Input: Tamar plans 6 rounds in 3 rooms, presses Move on Dato's slot, and chooses round 6, room 3. Another teacher then plans 4 rounds in 1 room.
   - Right: it says that the place has gone. NOTES.md says that the dialog follows the chosen place.
   - Seen: both selects go blank, it says "That place is empty.", and "Move it" is enabled. If she then chooses round 1, it still says so, though Ana's slot is in that round's only room. The server refuses the move, so nothing changes.

### For the owner to decide
- **With several rooms, most moves between rounds are refused** (the open question in NOTES.md). From 2 rounds in 2 rooms, all four exchanges between the rounds are refused, so Beka can't be brought forward at all. In a full order of 8 rounds in 3 rooms, for 16 singers, about four in five random moves were refused for putting someone in two rooms. The dialog only says so after "Move it". Should it show which places are possible, or let two whole rounds change places?
- **A trio that has finished still blocks its round.** From 2 rounds in 3 rooms, record Ana's Chakrulo, and move Beka's to the empty room of round 1. It's refused with "Nino would be planned into two rooms in round 1.", though Nino and Gio are now free.
- **Two teachers can record one turn twice.** Tamar has Ana's turn dialog open, and Eka records that turn. Tamar's "Held it" saves a second, with no warning, and both count toward "Held the last three".

### What was tried, and was right
- Moving, in scenes: another teacher moving or repairing either place or some other one, before and after it's chosen. Also being offline, a lost reply, a restart during the call, and being disabled with the dialog open.
- On the built server: 1,600 random moves by two teachers on four connections at once, after which no trio was lost and nobody was in two rooms. Also a singer and a visitor calling the teacher's exports, two teachers demoting each other at once, and odd zones, dates, links and ids.
- 100 singers, 50 songs, 2,500 parts being learned and 3,000 turns. Planning 30 rounds in 6 rooms took 0.3 s, and the board took 1.5 s, though it's 18 MB before compression. It was the same after `kill -9`.
- Saying no to each of the four questions that README.md calls proved, a turn that's sent again after a lost reply, and a half-typed note through a reload, an outage and midnight. The note was kept or quoted, and never went to another learner.
