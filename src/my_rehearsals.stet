// The rehearsals that are coming up, and a singer's own answer to each.
import calls
import time { Date }
import server/backend { Tx, Now, User }
import ../share/attendance { Attendance }
import ./access
import ./rehearsals { RehearsalInfo }
import ./state { State }

pub data MyRehearsal { info: RehearsalInfo, attendance: Attendance }

export query list(user: User, db: State, now: Now) -> List<MyRehearsal> {
  rehearsals.coming_up(db, now).map(info => {
    MyRehearsal { info, attendance: access.own_attendance(db, user, info.day) }
  })
}

export mutation answer(edit db: State, edit tx: Tx, day: Date, attendance: Attendance) {
  claim succeeds
    == (db.rehearsals.row(day) is some(saved) and not saved.is_canceled and tx.now < saved.day_ends)
  claim if succeeds { db.attendance(day, tx.user_id) == attendance }

  rehearsals.check_is_open(db, day, tx.now)
  db.set_attendance(day, tx.user_id, attendance)
}
