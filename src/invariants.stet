// The rules that are true of all the rows, and not just of how they change. They're checked and
// proved as those in rules.stet are, and a release also tests them on the rows that it starts with.
// Each returns whether it holds, for `State.invariants`, which lists them.
part of state

fn turns_have_rehearsals(before: State, after: State, edit checks: Checks) -> Bool {
  holds = after.turns.all_changes(before.turns, ((day, _), _, new_turn) => {
    new_turn is none or after.rehearsals.get(day)?.is_canceled == false
  })

  kept = checks.keeps_rule("a turn is in a rehearsal that's on", holds)
  proved require kept
  holds
}

fn a_sung_rehearsal_stays_on(before: State, after: State, edit checks: Checks) -> Bool {
  holds = after.rehearsals.all_changes(before.rehearsals, (day, old_rehearsal, new_rehearsal) => {
    is_called_off = old_rehearsal?.is_canceled == false and new_rehearsal?.is_canceled != false
    not is_called_off or after.turns.count_under(day) == 0
  })

  kept = checks.keeps_rule("a rehearsal that has turns isn't canceled or removed", holds)
  proved require kept
  holds
}

// An answer or an order that was left behind would count for a new rehearsal on the same day.
fn answers_have_rehearsals(before: State, after: State, edit checks: Checks) -> Bool {
  holds = after.attendances.all_changes(before.attendances, ((day, _), _, answer) => {
    answer is none or after.rehearsals.has(day)
  })

  kept = checks.keeps_rule("an answer is about a rehearsal", holds)
  proved require kept
  holds
}

fn no_answer_is_left_behind(before: State, after: State, edit checks: Checks) -> Bool {
  holds = after.rehearsals.all_changes(before.rehearsals, (day, _, new_rehearsal) => {
    new_rehearsal is not none or after.attendances.count_under(day) == 0
  })

  kept = checks.keeps_rule("a rehearsal's answers are removed with it", holds)
  proved require kept
  holds
}

fn orders_have_rehearsals(before: State, after: State, edit checks: Checks) -> Bool {
  holds = after.orders.all_changes(before.orders, (day, _, new_order) => {
    new_order is none or after.rehearsals.has(day)
  })

  kept = checks.keeps_rule("an order is for a rehearsal", holds)
  proved require kept
  holds
}

fn no_order_is_left_behind(before: State, after: State, edit checks: Checks) -> Bool {
  holds = after.rehearsals.all_changes(before.rehearsals, (day, _, new_rehearsal) => {
    new_rehearsal is not none or not after.orders.has(day)
  })

  kept = checks.keeps_rule("a rehearsal's order is removed with it", holds)
  proved require kept
  holds
}

// A proof starts from any rows at all, so this lets off an order that already had a clash. The last
// line of `State.invariants` shows that there never is one.
fn no_order_has_a_clash(before: State, after: State, edit checks: Checks) -> Bool {
  holds = after.orders.all_changes(before.orders, (_, old_order, new_order) => {
    order = new_order else return true
    has_no_clash(order.slots) or (old_order is some(was) and not has_no_clash(was.slots))
  })

  kept = checks.keeps_rule(
    "nobody has two slots in a round, no room has two, and no part has two in an order",
    holds,
  )
  proved require kept
  holds
}

pub fn has_no_clash(slots: [Slot]) -> Bool {
  every i in 0..slots.size {
    every j in 0..i { are_apart(slots[i], slots[j]) }
  }
}

pub fn are_apart(one: Slot, other: Slot) -> Bool {
  ByVoice { top, middle, bass } = other.trio.singers
  one.trio.part() != other.trio.part()
    and (one.round != other.round
      or (one.room != other.room
        and not one.trio.has(top)
        and not one.trio.has(middle)
        and not one.trio.has(bass)))
}

// Every turn is in a rehearsal that exists and isn't canceled, and every answer and order is about
// one that exists. No order has a clash.
spec fn State.is_valid(self) -> Bool {
  (every day: Date {
    if @orders.row(day) is some(order) {
      @rehearsals.row(day) is not none and has_no_clash(order.slots)
    }
  })
    and every key: (Date, Text) {
      (@turns.row(key) is none or @rehearsals.row(key.0)?.is_canceled == false)
        and (@attendances.row(key) is none or @rehearsals.row(key.0) is not none)
    }
}

pub proof fn new_state_is_valid() { claim State {}.is_valid() }
