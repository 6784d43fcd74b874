// A teacher plans a rehearsal's running order, repairs it, and moves its slots.
import calls { Seen }
import time { Date }
import server/backend { Staff, Tx, User }
import ../share/voices { Trio }
import ./access
import ./moves { Move }
import ./planner
import ./rehearsals
import ./right_order
import ./state { Order, State, has_no_clash }

pub type Rounds = state.Rounds
pub type Rooms = state.Rooms

// `may_replace` says that the teacher has been asked, and has agreed to lose the order that's
// saved.
export mutation plan(
  staff: Staff,
  edit db: State,
  edit tx: Tx,
  day: Date,
  rounds: Rounds,
  rooms: Rooms,
  may_replace: Bool,
) {
  claim succeeds == (is_open(db, day, tx.now) and (may_replace or (old db).order_on(day) is none))
  claim if succeeds {
    db.order_on(day) is some(saved)
      and saved.rounds == rounds
      and saved.rooms == rooms
      and right_order.is_fresh(saved, old db, day)
      and right_order.is_full(saved, old db, day)
  }

  claim every other: Date {
    other == day or db.order_on(other) == (old db).order_on(other)
  }

  rehearsals.check_is_open(db, day, tx.now)
  if not may_replace and db.order_on(day) is not none {
    fail calls.invalid("A running order has just been planned for this rehearsal.")
  }

  db.set_order(day, planner.new_order(db, day, recorded_trios(db, staff, day), rounds, rooms))
}

export mutation repair(staff: Staff, edit db: State, edit tx: Tx, day: Date) {
  claim succeeds == (is_open(db, day, tx.now) and (old db).order_on(day) is not none)
  claim if succeeds {
    (old db).order_on(day) is some(was)
      and db.order_on(day) is some(saved)
      and right_order.is_repair_of(was.slots, saved.slots, old db, day)
  }

  claim every other: Date {
    other == day or db.order_on(other) == (old db).order_on(other)
  }

  rehearsals.check_is_open(db, day, tx.now)
  order = saved_order(db, day)
  db.set_order(day, planner.repaired(db, day, recorded_trios(db, staff, day), order))
}

export mutation move(_: Staff, edit db: State, edit tx: Tx, day: Date, seen: Seen<Move>) {
  claim if succeeds {
    is_open(db, day, tx.now) and (old db).order_on(day) is not none
  }

  // The rules see to it that no saved order has a clash.
  claim if (old db).order_on(day) is some(was) and has_no_clash(was.slots) {
    succeeds == (is_open(db, day, tx.now) and right_order.can_move(seen.value, was, old db, day))
  }

  claim if succeeds and (old db).order_on(day) is some(was) and has_no_clash(was.slots) {
    db.order_on(day) is some(saved)
      and right_order.is_after_move(saved, was, seen.value)
      and right_order.keeps_trios(saved.slots, was.slots, old db, day)
  }

  claim every other: Date {
    other == day or db.order_on(other) == (old db).order_on(other)
  }

  rehearsals.check_is_open(db, day, tx.now)
  db.set_order(day, moves.moved(db, tx.members, day, saved_order(db, day), seen))
}

spec fn is_open(db: State, day: Date, now: Moment) -> Bool {
  db.rehearsals.row(day) is some(saved) and not saved.is_canceled and now < saved.day_ends
}

fn saved_order(db: State, day: Date) -> Order {
  db.order_on(day) else fail calls.invalid("That rehearsal has no running order.")
}

fn recorded_trios(db: State, staff: Staff, day: Date) -> List<Trio> {
  access.turns_on(db, User.of_staff(staff), day).map(found => found.turn.trio)
}
