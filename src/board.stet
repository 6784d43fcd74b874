// The teacher's view of one rehearsal.
import time { Date }
import server/backend { Now, Staff }
import ../share/attendance { Attendance }
import ./plan { Plan }
import ./rehearsals { RehearsalInfo }
import ./roster { RollEntry }
import ./state { State }

pub data Board { rehearsal: RehearsalInfo, roll: List<RollEntry>, plan: Plan }

export query on_day(_: Staff, db: State, now: Now, day: Date) -> Board {
  rehearsal = RehearsalInfo(day, rehearsals.saved_rehearsal(db, day), now)
  Board {
    rehearsal,
    roll: roster.roll(db, day),
    plan: if rehearsal.is_canceled { Plan {} } else { plan.for_day(db, day) },
  }
}

// For someone who stays away after all, or turns up unannounced. It also works once the day is
// over.
export mutation set_attendance(
  _: Staff,
  edit db: State,
  singer: Text,
  day: Date,
  attendance: Attendance,
) {
  _ = (roster.person(db, singer), rehearsals.saved_rehearsal(db, day))
  db.attendances.put((day, singer), attendance)
}
