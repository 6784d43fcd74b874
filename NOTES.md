# Notes

## Open questions
The brief leaves these open. Each says what the app does for now.

- **Does "present" mean "said they're coming"?** It does, until the teacher corrects it. The teacher may change anyone's answer, for someone who stays away or turns up unannounced.
- **Does holding a part make someone steady?** No. After three held turns in a row the app says that the learner looks ready, and the teacher decides.
- **May singers see each other's standing?** No. A singer only sees the names of the two who sang beside them in their own turns.
- **May anyone join?** Yes, with an email address that's theirs. A newcomer sees the songs, and when and where the rehearsals are. To have the teacher invite everyone, change share/joining.stet.

## Rules that always hold
A *part* is one voice of one song: top, middle or bass. In each part, a singer has not started, is learning, or is steady. A *turn* is one learner singing their part in a trio.

1. A suggested trio has three different people, all present. One is learning their voice, and the other two are steady in the other two voices of that song.
2. A learner is only said to lack support when no such trio can be made.
3. Only a teacher marks someone steady, or takes that mark away.
4. A singer changes only their own requests, their own attendance and their own name.
5. A singer can't change their answer once the rehearsal's day is over.
6. Only a teacher changes the songs and the rehearsals, and records or removes a turn.
7. A turn is only recorded for a trio that meets rule 1 at that moment, and never before the rehearsal's day.
8. A singer can't find out another's standing, attendance, results or notes, except that the two who supported them were there and steady.

| | A visitor | A singer | A teacher |
|-|-|-|-|
| Songs and rehearsals | nothing | sees them | sees and changes them |
| Standing | nothing | sees their own, asks to learn a part, and withdraws | sees and sets everyone's |
| Attendance | nothing | sees and gives their own answer | sees and sets everyone's |
| Trios, and who lacks support | nothing | nothing | sees them |
| Turns, with results and notes | nothing | sees their own | sees, records and removes everyone's |
| Accounts | joins, signs in | changes their name and password | also invites, disables and gives roles |

## Other rules
- A teacher sings too, and supports a learner on the same terms as anyone else.
