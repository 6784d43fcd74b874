// The teacher's view of one rehearsal.
import fields
import json { Json }
import time { Date }
import server/backend { Now, Staff, User }
import server/members { Members }
import ../share/attendance { Attendance }
import ./access
import ./rehearsals { RehearsalInfo }
import ./right_cards
import ./right_order
import ./roles
import ./roster { RollEntry }
import ./running_order { RunningOrder }
import ./singers { saved_singer }
import ./state { State, database }
import ./trio_cards { Cards }
import ./turns { TurnInfo }

pub data Board {
  rehearsal: RehearsalInfo,
  roll: List<RollEntry>,
  cards: Cards,
  order: RunningOrder?,  // none until it's planned, and while the rehearsal is canceled
  turns: List<TurnInfo>,
}

// In a reply the field keeps its old name, since open tabs and scripts go by that.
pub Board is Json { cards as "plan" }

// A query that takes `db` can't read the accounts, so this reads both for itself.
export query on_day(staff: Staff, now: Now, day: Date) -> Board {
  claim if succeeds { board_for(day: day) returned result }

  board_for(User.of_staff(staff), database.state(), database.members(), now, day)
}

fn board_for(teacher: User, db: State, accounts: Members, now: Moment, day: Date) -> Board {
  // Only a teacher is given every turn. `Staff` sees to this, but a query's proof can't tell.
  require roles.is_teacher(teacher.role)

  // This is what the teacher gets. A canceled rehearsal has a roll, but no cards.
  claim if succeeds {
    roster.is_roll(result.roll, db, day)
      and roster.has_right_labels(result.roll, db, accounts)
      and db.rehearsals.row(day) is some(saved)
      and if saved.is_canceled {
        result.cards == Cards {}
      } else {
        right_cards.is_right(result.cards, db, day, result.roll)
      }
  }

  claim if succeeds {
    if db.order_on(day) is some(saved) and db.rehearsals.row(day)?.is_canceled == false {
      result.order is some(shown)
        and right_order.is_shown(shown, saved, db, accounts, day)
        and right_order.are_left_out(shown.left_out, saved, db, day, result.roll)
        and every slot in shown.slots { right_order.is_sound_if_waiting(slot, db, day) }
    } else {
      result.order is none
    }
  }

  rehearsal = RehearsalInfo(day, rehearsals.saved_rehearsal(db, day), now)
  roll = roster.roll(db, accounts, day)
  var cards = if rehearsal.is_canceled { Cards {} } else { trio_cards.for_day(db, day, roll) }
  for edit card in cards.ready { card.progress = turns.progress_in(db, teacher, card.part) }

  recorded = access.turns_on(db, teacher, day)
  saved_order = if rehearsal.is_canceled { none } else { db.order_on(day) }
  order = saved_order.map(it => running_order.show(db, accounts, day, it, recorded, roll, cards))
  Board { rehearsal, roll, cards, order, turns: turns.with_labels(db, accounts, recorded) }
}

pub data EarlierRehearsal { key day: Date, is_canceled: Bool, came: Int, turns: Int }

pub EarlierRehearsal is fields.Fields

// The rehearsals whose day is over, latest first. Nobody came to one that was canceled.
export query earlier(_: Staff, db: State, now: Now) -> List<EarlierRehearsal> {
  // One that's on no list could never be removed, and would keep its day from being scheduled.
  claim if succeeds {
    every day: Date { result.any(it => it.day == day) == is_over(db, day, now) }
  }

  var found = List<EarlierRehearsal>()
  for row in db.rehearsals.all().reversed() {
    (day, rehearsal) = (row.key(), row.value())
    if rehearsals.timing_of(rehearsal, now) is not :past { continue }
    is_canceled = rehearsal.is_canceled
    came = db.singers.all().keys().count(singer => not is_canceled and db.is_present(day, singer))
    found.push(EarlierRehearsal { day, is_canceled, came, turns: db.turn_count(day) })
  }

  found
}

spec fn is_over(db: State, day: Date, now: Moment) -> Bool {
  db.rehearsals.row(day) is some(saved) and saved.day_ends <= now
}

// For someone who stays away after all, or turns up unannounced. It also works once the day is
// over.
export mutation set_attendance(
  _: Staff,
  edit db: State,
  singer: Text,
  day: Date,
  attendance: Attendance,
) {
  claim succeeds == (db.singers.row(singer) is not none and db.rehearsals.row(day) is not none)
  claim if succeeds { db.attendance(day, singer) == attendance }
  claim every other_day: Date, other: Text {
    (other_day == day and other == singer)
      or db.attendance(other_day, other) == (old db).attendance(other_day, other)
  }

  _ = (saved_singer(db, singer), rehearsals.saved_rehearsal(db, day))
  db.set_attendance(day, singer, attendance)
}
