// Moving a slot of a running order to another round or room.
import calls { Seen }
import time { Date }
import server/members { Members }
import ../share/voices { ByVoice, Trio }
import ./labels
import ./right_order
import ./slot_status { is_sung, is_waiting, waits }
import ./state { Order, Slot, State, has_no_clash }

// One room of one round, and the trio that's planned there.
pub data Place { round: Int, room: Int, trio: Trio? }

pub data Move { source: Place, target: Place }

// The order once the two places have exchanged what they hold, or else why they can't.
pub fn moved(db: State, accounts: Members, day: Date, order: Order, seen: Seen<Move>) -> Order {
  claim if has_no_clash(order.slots) {
    succeeds == right_order.can_move(seen.value, order, db, day)
  }

  claim if succeeds and has_no_clash(order.slots) {
    has_no_clash(result.slots)
      and right_order.is_after_move(result, order, seen.value)
      and right_order.keeps_trios(result.slots, order.slots, db, day)
  }

  claim if succeeds {
    every slot in result.slots { order.slots.has(slot) or waits(db, day, slot.trio) }
  }

  Move { source, target } = seen.value
  seen.check_unchanged(
    Move {
      source: open_place(db, day, order, source.round, source.room),
      target: open_place(db, day, order, target.round, target.room),
    },
    message: "The running order has just changed, so nothing was moved.",
  )
  if source.trio is none { fail calls.invalid("There's no slot there to move.") }

  slots = order.slots.map(slot => after_exchange(slot, source, target))
  for round in [target.round, source.round] {
    if singer_in_two(slots, round) is some(singer) {
      name = labels.label(db, accounts, singer)
      fail calls.invalid("{name} would be planned into two rooms in round {round}.")
    }
  }

  prove if has_no_clash(order.slots) {
    every i in 0..slots.size {
      every j in 0..i {
        slots[i].round != slots[j].round or slots[i].room != slots[j].room
      }
    }
  }

  prove if has_no_clash(order.slots) { has_no_clash(slots) }
  Order { ..order, slots: by_place(slots) }
}

fn by_place(slots: [Slot]) -> List<Slot> {
  claim result.size == slots.size and every slot: Slot { result.has(slot) == slots.has(slot) }
  claim if has_no_clash(slots) { has_no_clash(result) }

  slots.sorted_by(it => (it.round, it.room))
}

// A place as it is now. This fails unless it's empty or has a waiting slot.
fn open_place(db: State, day: Date, order: Order, round: Int, room: Int) -> Place {
  claim if succeeds {
    result.round == round
      and result.room == room
      and right_order.is_as_shown(result, order, db, day)
  }

  claim every shown: Place {
    if has_no_clash(order.slots)
        and shown.round == round
        and shown.room == room
        and right_order.is_as_shown(shown, order, db, day) {
      succeeds and result == shown
    }
  }

  if not (1 <= round <= order.rounds and 1 <= room <= order.rooms) {
    fail calls.invalid("This running order has no round {round}, room {room}.")
  }

  trio = order.slots.first_where(it => it.round == round and it.room == room)?.trio
  if trio is some(planned) and not is_waiting(db, day, planned) {
    why = if is_sung(db, day, planned.part()) { "has been sung" } else { "is broken" }
    fail calls.invalid("The slot in round {round}, room {room} {why}, so it stays where it is.")
  }

  Place { round, room, trio }
}

fn after_exchange(slot: Slot, one: Place, other: Place) -> Slot {
  place = Place { round: slot.round, room: slot.room, trio: slot.trio }
  if place == one { return Slot { ..slot, round: other.round, room: other.room } }
  if place == other { return Slot { ..slot, round: one.round, room: one.room } }
  slot
}

// The planned three of a sung or broken slot count too, since it may come to be waiting again.
fn singer_in_two(slots: [Slot], round: Int) -> Text? {
  claim (result is none) == every one in slots {
    every other in slots {
      one.round != round
        or other.round != round
        or one.room == other.room
        or not right_order.overlap(one.trio, other.trio)
    }
  }

  in_round = slots.filter(it => it.round == round)
  for slot in in_round {
    ByVoice { top, middle, bass } = slot.trio.singers
    for singer in [top, middle, bass] {
      if in_round.any(it => it.room != slot.room and it.trio.has(singer)) { return singer }
    }
  }

  none
}
