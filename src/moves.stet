// Moving a slot of a running order to another round or room.
import calls { Seen }
import time { Date }
import server/members { Members }
import ../share/voices { Trio, Voice }
import ./labels
import ./state { Order, Slot, State }

// One room of one round, and the trio that's planned there.
pub data Place { round: Int, room: Int, trio: Trio? }

pub data Move { source: Place, target: Place }

// The order once the two places have exchanged what they hold, or else why they can't.
pub fn moved(db: State, accounts: Members, day: Date, order: Order, seen: Seen<Move>) -> Order {
  Move { source, target } = seen.value
  seen.check_unchanged(
    Move {
      source: open_place(db, day, order, source.round, source.room),
      target: open_place(db, day, order, target.round, target.room),
    },
    message: "The running order has just changed, so nothing was moved.",
  )
  if source.trio is none { fail calls.invalid("There's no slot there to move.") }

  slots = order.slots.map(slot => after_exchange(slot, source, target))
  for round in [target.round, source.round] {
    if singer_in_two(slots, round) is some(singer) {
      name = labels.label(db, accounts, singer)
      fail calls.invalid("{name} would be planned into two rooms in round {round}.")
    }
  }

  Order { ..order, slots: slots.sorted_by(it => (it.round, it.room)) }
}

// A place as it is now. This fails unless it's empty or has a waiting slot.
fn open_place(db: State, day: Date, order: Order, round: Int, room: Int) -> Place {
  if not (1 <= round <= order.rounds and 1 <= room <= order.rooms) {
    fail calls.invalid("This running order has no round {round}, room {room}.")
  }

  trio = order.slots.first_where(it => it.round == round and it.room == room)?.trio
  if trio is some(planned) and not db.is_waiting(day, planned) {
    why = if db.is_sung(day, planned.part()) { "has been sung" } else { "is broken" }
    fail calls.invalid("The slot in round {round}, room {room} {why}, so it stays where it is.")
  }

  Place { round, room, trio }
}

fn after_exchange(slot: Slot, one: Place, other: Place) -> Slot {
  if is_at(slot, one) { return Slot { ..slot, round: other.round, room: other.room } }
  if is_at(slot, other) { return Slot { ..slot, round: one.round, room: one.room } }
  slot
}

fn is_at(slot: Slot, place: Place) -> Bool { slot.round == place.round and slot.room == place.room }

// The planned three of a sung or broken slot count too, since it may come to be waiting again.
fn singer_in_two(slots: [Slot], round: Int) -> Text? {
  for slot in slots {
    if slot.round != round { continue }
    for voice in Voice.all {
      singer = slot.trio.singers.of(voice)
      if slots.any(it => it.round == round and it.room != slot.room and it.trio.has(singer)) {
        return singer
      }
    }
  }

  none
}
