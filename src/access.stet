// Who may see what. The songs and rehearsals are everyone's, and an export that takes `Staff` is
// only for teachers. Any other export gets what it knows about a singer from this file.
import time { Date }
import server/backend { User }
import ../share/attendance { Attendance }
import ../share/voices { Part, Standing, Voice }
import ./state { State }

pub fn own_part(user: User, song: Str, voice: Voice) -> Part {
  Part { singer: user.id, song, voice }
}

pub fn own_standing(db: State, user: User, song: Str, voice: Voice) -> Standing {
  db.standing(own_part(user, song, voice))
}

pub fn own_attendance(db: State, user: User, day: Date) -> Attendance {
  db.attendance(day, user.id)
}
