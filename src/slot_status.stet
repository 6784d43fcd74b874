// Whether a slot of a running order is sung, waiting or broken. That isn't saved, but is worked out
// from the turns, the standings and the answers as they are now.
import time { Date }
import ../share/voices { Part, Trio }
import ./soundness { is_sound }
import ./state { State }

pub fn is_sung(db: State, day: Date, part: Part) -> Bool {
  claim result == db.has_turn_in(day, part)

  db.days_sung(part).has(day)
}

pub fn is_waiting(db: State, day: Date, trio: Trio) -> Bool {
  claim result == waits(db, day, trio)

  not is_sung(db, day, trio.part())
    and is_sound(db, day, trio)
    and db.songs.get(trio.song)?.is_put_away == false
}

pub fn is_broken(db: State, day: Date, trio: Trio) -> Bool {
  claim result == has_broken(db, day, trio)

  not is_sung(db, day, trio.part()) and not is_waiting(db, day, trio)
}

// These two say the same for claims, from the saved turns and not from their index.
pub spec fn waits(db: State, day: Date, trio: Trio) -> Bool {
  not db.has_turn_in(day, trio.part()) and can_sing(db, day, trio)
}

pub spec fn has_broken(db: State, day: Date, trio: Trio) -> Bool {
  not db.has_turn_in(day, trio.part()) and not can_sing(db, day, trio)
}

spec fn can_sing(db: State, day: Date, trio: Trio) -> Bool {
  is_sound(db, day, trio) and db.songs.row(trio.song)?.is_put_away == false
}
