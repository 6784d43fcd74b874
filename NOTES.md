# Notes

## Open questions
None.

## Rules that always hold
A *part* is one voice of one song: top, middle or bass. In each part, a singer has not started, is learning, or is steady. A *turn* is one learner singing their part in a trio. A *slot* is one trio, in one room of one round of a rehearsal's running order.

1. A suggested trio has three different people, all present. One is learning their voice, and the other two are steady in the other two voices of that song.
2. Each learner who is present is on the board once for each part. They're only said to lack support when no such trio can be made, and whoever is offered as a supporter is in one.
3. Only a teacher marks someone steady, or takes that mark away.
4. A singer changes only their own requests, their own attendance and their own name. Not even a teacher changes another's name.
5. A singer can't change their answer once the rehearsal's day is over.
6. Only a teacher changes the songs and the rehearsals, and records or removes a turn.
7. A turn is only recorded for a trio that meets rule 1 at that moment, and never before the rehearsal's day or for a song that's put away. No turn is ever in a rehearsal that's been canceled or removed.
8. Singers don't see each other's standing. A singer can't find out another's standing, attendance, results or notes, except that the two who supported them were there and steady, and what they can guess from their own waiting slots alone.
9. A singer has left just when their account is disabled, or their invitation has been withdrawn.
10. A teacher is never shown two current singers under the same label, and a label's address is that person's own.
11. A singer can't find out another's email address.
12. Scheduling a rehearsal never changes when another's day begins or ends.
13. Nobody is planned into two slots of one round, and no part has two slots in an order.
14. A slot that's shown as waiting is a sound trio, which is one that meets rule 1. Planning, repairing and moving change no standing, answer or turn.
15. The order never tells a singer who else is in a slot, or how another's turn went.
16. Only a teacher plans, repairs or moves a slot, and only until the rehearsal's day is over, and not while it's canceled. Nothing else changes an order, and an order is removed with its rehearsal.
17. A move adds no trio to the order and loses none, and a sung slot never moves.
18. Once a teacher is disabled or made a singer, no invitation that was open then makes anyone a teacher, unless a teacher chooses so afterward.
19. "Nobody is left out." is never shown while a learner on the board has no turn tonight.

| | A visitor | A singer | A teacher |
|-|-|-|-|
| Songs and rehearsals | nothing | sees them | sees and changes them |
| Standing | nothing | sees their own, asks to learn a part, and withdraws | sees and sets everyone's |
| Attendance | nothing | sees and gives their own answer | sees and sets everyone's |
| Trios, and who lacks support | nothing | nothing | sees them |
| Running order | nothing | sees their own waiting slots, with no names | sees, plans and repairs it, and moves its slots |
| Turns, with results and notes | nothing | sees their own | sees, records and removes everyone's |
| Accounts | joins, signs in | changes their name and password | also invites, disables and gives roles |

## Other rules
- Anyone may join, with an email address that's theirs, and is on the roll at once. To have the teacher invite everyone, change share/joining.stet.
- No name is refused for being another's. A name is *shared* when someone else who hasn't left has the same one, ignoring capitals, extra spaces and characters that don't show. Teachers and open invitations count, and a name with an @ in it is always shared.
- Everyone is shown a name without the characters that set the direction of text, and without blank ones such as U+2800, a braille cell. It's sorted and compared as it's shown, whenever it was saved. Joiners are kept, since they shape the letters.
- A new name in which nothing shows is refused. One that's already saved is shown as "No name", which is always shared.
- A teacher is shown a shared name with its address, as "Nino (nino.k@example.com)", and any other name alone. That's a *label*, and it follows the names as they are now. A singer who isn't a teacher sees plain names.
- In a past turn, someone who has left and whose name is shared is "Nino (left)". Elsewhere they keep their address, unless it went with a withdrawn invitation.
- The Singers screen has each address under its name, and uses labels in its menus and questions. The link to one's own account has a plain name.
- A teacher sings too, and supports a learner on the same terms as anyone else.
- A learner may be given any of the three voices, and may learn several at once. Each part gets a trio of its own.
- The suggestions share the work among the steady singers, and the teacher may pick any other sound trio. One singer can be in several suggestions, since trios sing one after another.
- *Present* means marked as coming, so someone who hasn't answered isn't. The latest change counts, whether it's the singer's or a teacher's.
- Holding a part never makes someone steady. After three held turns in a row the app says that the learner looks ready, and the teacher decides.
- There's at most one rehearsal a day. It can be scheduled from today to a year ahead, and repeated weekly up to 26 times. If one day of a series is taken, none is added.
- A rehearsal's day runs from midnight to midnight in the time zone that the teacher chose for its series. That zone also says which days are past or too far ahead, and can't be edited. An unknown zone is refused.
- The form offers the zone in which any teacher last scheduled, even if that rehearsal has been removed, and today's date there. If none is saved, it offers the device's, or UTC if that names none. A scheduling that's refused saves no zone. The list has UTC and the zones that are named for places, such as America/New_York.
- Where a rehearsal's zone isn't the device's, its starting time is followed by the zone's name, and isn't converted. Zones are compared by name, so a device that says Asia/Calcutta is shown "(Asia/Kolkata)".
- A rehearsal that was saved before there were zones keeps its day, and shows no zone.
- A rehearsal can't be moved to another day, since the answers were about that day. A canceled one keeps its answers, and everyone sees it until its day is over or a teacher removes it. One that has turns can't be canceled, and the page can't cancel one, or put it back on, once its day is over.
- Once its day is over, a canceled rehearsal is under a teacher's "Earlier", marked as canceled and with no counts, and can be removed there. Until it's removed it keeps its date from being scheduled, and the refusal says so.
- After the day, a teacher can still correct the roll and record a turn, which goes by the standings as they are then.
- A singer can't answer for a canceled rehearsal, though a teacher can still correct its roll. Removing a rehearsal removes its answers and its running order, so the page asks first.
- A turn can be removed but not edited. It stays if a standing or an answer changes later.
- Two songs may share a title if their regions differ, and are then named with their regions.
- A song's link to a recording has to be a web address that can be opened, of up to 500 bytes.
- A song is put away, and never deleted. It then gets no trios, turns or new requests from singers, and everyone keeps their standing.
- Someone whose account is disabled is on no roll, in no trio and in no count of singers, even for an earlier rehearsal. Their standing comes back if they're enabled, and past turns still name them.
- Someone who has been invited can be given a standing, and be marked as coming, before they accept. Inviting their address again sends a new link if the name is the same, and is refused if it isn't.
- When a teacher who has joined is disabled or made a singer, everyone who is invited as a teacher becomes invited as a singer, whoever invited them, and even if their link has ended. They keep their links and standings. The teacher who did it is told who they are, in a notice that stays until it's dismissed.
- Making a disabled teacher a singer does that too. Disabling them a second time doesn't, and nor does any change to a singer or to someone who's only invited.
- The scheduling form and "Rounds and rooms" keep what they offered when they opened, whatever another teacher does meanwhile. Whether Plan asks first goes by the order as it is when it's pressed.
- A form in a dialog stays open at a tap beside it. Only Cancel or Escape throws away what's typed.

## The running order
- A teacher chooses 1 to 30 rounds and 1 to 6 rooms. Planning again asks first, and replaces the whole order, moves and all. If another teacher has planned since the screen was drawn, a plan that wasn't asked about is refused.
- It's filled round by round, room by room. A part can be chosen if it has no slot or turn at this rehearsal, its song isn't put away, and it has a sound trio among those still free in that round. If none can, the room stays empty. *Tonight* counts this rehearsal's recorded turns and waiting slots.
  1. The learner has the fewest turns tonight as a learner. Next, their last turn at an earlier rehearsal is on the oldest day, with never first. Next, the roll's order.
  2. The part is the one that they last sang on the oldest earlier day, with never first. Next, the board's order.
  3. The supporters are the pair with the fewest supporting turns tonight, added together. Next, the roll's order, for the higher voice first.
- In 1 and 2, only turns as the learner count, held or not. Having supported someone last week doesn't move anyone down.
- A slot is *sung* if its part has a turn at this rehearsal, however that was recorded, and shows the latest one's result and singers. Otherwise it's *broken* if its trio isn't sound or its song is put away, and gives one reason. Otherwise it's *waiting*, and from the rehearsal's day it opens the turn's dialog with its supporters chosen.
- The first round with a waiting slot is marked "Next". Empty rounds at the end aren't shown.
- Once there's an order, "Left out" has each learner on the board who has no turn tonight as a learner, once, in the roll's order. One who has no trio card in any part is marked "(lacking support)".
- "Repair" empties all broken slots, and then refills those in order. Each keeps its part if that can be chosen, with supporters by 3, and is otherwise filled as above, so it may take the part of a later broken slot. No other slot changes, and a sung slot's planned three still aren't free in its round.
- "Repair" is offered while a slot is broken, and doesn't ask first. It never fills a room that was already empty, even one that a move or an earlier repair emptied.
- Each waiting slot has "Move", which offers every round and room that was planned, including the empty rounds at the end. The slot goes to an empty place, or changes places with a waiting slot, which is shown first. It keeps its song and singers, and no other slot shifts. Moving it to where it is changes nothing.
- A sung or broken slot can't be moved, and nothing can take its place. A move that's refused says why, and changes nothing.
- A move is refused if either slot would share a singer with another slot of its new round, and the reason names one such singer. The planned three of a sung or broken slot count too.
- A move is refused if either place no longer holds what was shown there, which includes the supporters. A change elsewhere in the order doesn't matter. The dialog follows its slot and the chosen place as they change, and stops the first press after either has.
- A canceled rehearsal shows nobody its order until it's put back on. After its day, a teacher still sees the order, which goes by the standings and answers as they are then.
- With each rehearsal that's coming up, everyone sees their own waiting slots: the round, room, song, their voice, and whether they're learning or supporting. That includes a teacher, on the Rehearsals screen.
