# Notes

## Open questions
None.

## Rules that always hold
A *part* is one voice of one song: top, middle or bass. In each part, a singer has not started, is learning, or is steady. A *turn* is one learner singing their part in a trio. A *card* is the trio that the board suggests for one part. To *plan* is to make a rehearsal's running order, and a *slot* is one trio, in one room of one round of it.

1. Every trio on a card or in a waiting slot is *sound*. It has three different people, all present. One is learning their voice, and the other two are steady in the other two voices of that song.
2. Each learner who is present is on the board once for each part. They're only said to lack support when no sound trio can be made, and whoever is offered as a supporter is in one.
3. Only a teacher marks someone steady or takes that mark away, changes the songs and the rehearsals, and records or removes a turn.
4. A singer changes only their own requests, their own name, and their own attendance until the rehearsal's day is over. Not even a teacher changes another's name.
5. A turn is only recorded for a trio that's sound at that moment, and never before the rehearsal's day or for a song that's put away. No turn is ever in a rehearsal that's been canceled or removed.
6. A singer can't find out another's email address, standing, attendance, results or notes, or who else is in a slot. The exceptions are that the two who supported them were there and steady, and what they can guess from their own waiting slots alone.
7. A singer has left just when their account is disabled, or their invitation has been withdrawn.
8. A teacher is never shown two current singers under the same label, and a label's address is that person's own.
9. Once a teacher is disabled or made a singer, no invitation that was open then makes anyone a teacher, unless a teacher chooses so afterward.
10. Scheduling a rehearsal never changes when another's day begins or ends.
11. Only a teacher plans, repairs or moves a slot, and only until the rehearsal's day is over, and not while it's canceled. None of those changes a standing, an answer or a turn. Nothing else changes an order, and an order is removed with its rehearsal.
12. Nobody is planned into two slots of one round, and no part has two slots in an order.
13. A move adds no trio to the order and loses none, and a sung slot never moves.
14. Once there's an order, "Left out" has each learner on the board who has no turn tonight as a learner, so "Nobody is left out." is never shown while there's one.

| | A visitor | A singer | A teacher |
|-|-|-|-|
| Songs and rehearsals | nothing | sees them | sees and changes them |
| Standing | nothing | sees their own, asks to learn a part, and withdraws | sees and sets everyone's |
| Attendance | nothing | sees and gives their own answer | sees and sets everyone's |
| Cards, and who lacks support | nothing | nothing | sees them |
| Running order | nothing | sees their own waiting slots, with no names | sees, plans and repairs it, and moves its slots |
| Turns, with results and notes | nothing | sees their own | sees, records and removes everyone's |
| Accounts | joins, signs in | changes their name and password | also invites, disables and gives roles |

## Other rules

### People
- Anyone may join, with an email address that's theirs, and is on the roll at once. Someone who has been invited can be given a standing, and be marked as coming, before they accept.
- Inviting an address again sends a new link if the name is the same, and is refused if it isn't.
- Someone who has left is on no roll, in no trio and in no count of singers, even for an earlier rehearsal. Their standing comes back if they're enabled, and past turns still name them.
- A teacher who has joined is *removed* by being disabled, or by being made a singer, even while disabled. Disabling them a second time doesn't count. Everyone who is invited as a teacher then becomes invited as a singer, whoever invited them and even if their link has ended, and keeps their link and standings. The teacher who did it is told who they are, in a notice that stays until it's dismissed.

### Names
- A name is shown, sorted and compared without the characters that set the direction of text, and without blank ones such as U+2800, a braille cell. Joiners are kept, since they shape the letters. A new name in which nothing shows is refused, and a saved one is shown as "No name".
- No name is refused for being another's. A name is *shared* when someone else who hasn't left has the same one, ignoring capitals, extra spaces and characters that don't show. Teachers and open invitations count. "No name", and any name with an @ in it, is always shared.
- A teacher is shown a *label*, which follows the names as they are now. It's the name alone, or if that's shared, the name and the address, as in "Nino (nino.k@example.com)". That's "Nino (left)" in a past turn of someone who has left, and wherever their address went with a withdrawn invitation.
- Names are plain for a singer who isn't a teacher, in the link to one's own account, and in the Singers screen's list, which has each address under its name.

### Songs
- Two songs may share a title if their regions differ, and are then named with their regions.
- A link to a recording has to be a web address that can be opened, of up to 500 bytes.
- A song is put away, and never deleted. It then gets no trios, turns or new requests from singers, and everyone keeps their standing.

### Rehearsals
- There's at most one rehearsal a day. It can be scheduled from today to a year ahead, and repeated weekly up to 26 times. If one day of a series is taken, none is added.
- A rehearsal's day runs from midnight to midnight in the time zone that the teacher chose for its series, which also says which days are past or too far ahead. An unknown zone is refused. Neither the day nor the zone can be edited.
- The form offers the zone in which any teacher last scheduled, even if that rehearsal has been removed, and today's date there. If none is saved, it offers the device's, or UTC if that names none. Its list has UTC and the zones that are named for places, such as America/New_York.
- Where a rehearsal has a zone that isn't the device's, its starting time is followed by the zone's name, and isn't converted. Zones are compared by name, so a device that says Asia/Calcutta is shown "(Asia/Kolkata)".
- *Present* means marked as coming, so someone who hasn't answered isn't. The latest change counts, whether it's the singer's or a teacher's. A teacher can correct the roll even once a rehearsal is canceled or over, and a singer can't answer then.
- A canceled rehearsal keeps its answers and its order, though it shows nobody the order. Everyone sees the rehearsal until its day is over, and it's then under a teacher's "Earlier", marked as canceled and with no counts. The page can't cancel one, or put it back on, once its day is over.
- A canceled rehearsal keeps its date from being scheduled, and the refusal says so. Removing it frees the date, and removes its answers and its order, so the page asks first.

### Cards and turns
- A learner may be given any of the three voices, and may learn several at once. A teacher sings too, and supports a learner on the same terms as anyone else.
- The cards share the work among the steady singers, and the teacher may pick any other sound trio. One singer can be on several cards, since trios sing one after another.
- After three held turns in a row the app says that the learner looks ready, and the teacher decides.
- A turn can be removed but not edited. It stays if a standing or an answer changes later.
- After the day, a teacher still sees the cards and the order, and can record a turn. Those go by the standings and answers as they are then.

### The running order
- A teacher chooses 1 to 30 rounds and 1 to 6 rooms. Planning again replaces the whole order, moves and all. Plan asks first if there's an order when it's pressed, and is refused if it would replace one unasked.
- It's filled round by round, room by room. A part can be chosen if it has no slot or turn at this rehearsal, its song isn't put away, and it has a sound trio among those still free in that round. If none can, the room stays empty. *Tonight* counts this rehearsal's recorded turns and waiting slots. In 1 and 2, only turns as the learner count, held or not.
  1. The learner has the fewest turns tonight. Next, their last turn at an earlier rehearsal is on the oldest day, with never first. Next, the roll's order.
  2. The part is the one that they last sang on the oldest earlier day, with never first. Next, the board's order.
  3. The supporters are the pair with the fewest supporting turns tonight, added together. Next, the roll's order, for the higher voice first.
- A slot is *sung* if its part has a turn at this rehearsal, however that was recorded, and shows the latest one's result and singers. Otherwise it's *broken* if its trio isn't sound or its song is put away, and gives one reason. Otherwise it's *waiting*, and from the rehearsal's day it opens the turn's dialog with its supporters chosen.
- The first round with a waiting slot is marked "Next". Empty rounds at the end aren't shown.
- "Left out" lists each learner once, in the roll's order, and marks one who has no card in any part as "(lacking support)".
- "Repair" is offered while a slot is broken, and doesn't ask first. It empties all broken slots, and then refills those in order, but never a room that was already empty. Each keeps its part if that can be chosen, with supporters by 3, and is otherwise filled as above, so it may take the part of a later broken slot. No other slot changes, and a sung slot's planned three aren't free in its round.
- Each waiting slot has "Move", which offers every round and room that was planned. The slot goes to an empty place, or changes places with a waiting slot, which is shown first. It keeps its song and singers, and no other slot shifts. Moving it to where it is changes nothing.
- A move is refused, and says why, in these cases:
  - Either place has a sung or broken slot.
  - Either slot would share a singer with another slot of its new round, counting the planned three of a sung or broken one. The reason names one such singer.
  - Either place no longer holds what was shown there, supporters included. The dialog follows its slot and the chosen place as they change, and stops the first press after either has.
- With each rehearsal that's coming up, everyone sees their own waiting slots: the round, room, song, their voice, and whether they're learning or supporting. That includes a teacher, on the Rehearsals screen.

### Forms
- The scheduling form and "Rounds and rooms" keep what they offered when they opened, whatever another teacher does meanwhile.
- A form in a dialog stays open at a tap beside it. Only Cancel or Escape throws away what's typed.
