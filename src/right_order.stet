// What it takes for a running order to be planned, changed and shown right. None of this is run.
import time { Date }
import server/members { Members }
import ../share/voices { ByVoice, Part, Trio, Voice }
import ./access { OwnSlot }
import ./labels
import ./moves { Move, Place }
import ./right_cards
import ./roster { RollEntry }
import ./running_order { LeftOut, RunningOrder, ShownSlot }
import ./slot_status { has_broken, waits }
import ./songs { SongName }
import ./soundness { is_sound }
import ./state { Order, Slot, State }

// ## Planning and repairing

// Every slot of a new order is waiting, and within the rounds and rooms that were chosen.
pub spec fn is_fresh(order: Order, db: State, day: Date) -> Bool {
  every slot in order.slots {
    waits(db, day, slot.trio) and 1 <= slot.round <= order.rounds and 1 <= slot.room <= order.rooms
  }
}

// No learner goes without a slot while there's a room, and a trio that's free to sing in it.
pub spec fn is_full(order: Order, db: State, day: Date) -> Bool {
  every round in 1..=order.rounds {
    every room in 1..=order.rooms { is_settled(order.slots, round, room, db, day) }
  }
}

// The room has a slot, or else no part can be chosen for it.
pub spec fn is_settled(slots: [Slot], round: Int, room: Int, db: State, day: Date) -> Bool {
  not is_empty_room(slots, round, room) or every trio: Trio {
    not waits(db, day, trio) or has_slot(slots, trio.part()) or is_busy(slots, round, trio)
  }
}

pub spec fn is_empty_room(slots: [Slot], round: Int, room: Int) -> Bool {
  every slot in slots { slot.round != round or slot.room != room }
}

pub spec fn has_slot(slots: [Slot], part: Part) -> Bool {
  any slot in slots { slot.trio.part() == part }
}

pub spec fn is_busy(slots: [Slot], round: Int, trio: Trio) -> Bool {
  any slot in slots { slot.round == round and overlap(slot.trio, trio) }
}

pub spec fn overlap(one: Trio, other: Trio) -> Bool {
  one.has(other.singers.top) or one.has(other.singers.middle) or one.has(other.singers.bass)
}

// The slots that weren't broken stay, and any other is a waiting one in a broken one's place.
pub spec fn is_repair_of(was: [Slot], slots: [Slot], db: State, day: Date) -> Bool {
  (every slot in was { has_broken(db, day, slot.trio) or slots.has(slot) })
    and every slot in slots { is_kept_or_refilled(slot, was, db, day) }
}

pub spec fn is_kept_or_refilled(slot: Slot, was: [Slot], db: State, day: Date) -> Bool {
  (was.has(slot) and not has_broken(db, day, slot.trio))
    or (waits(db, day, slot.trio) and any gone in was {
      has_broken(db, day, gone.trio) and gone.round == slot.round and gone.room == slot.room
    })
}

// ## Moving

pub spec fn can_move(move: Move, order: Order, db: State, day: Date) -> Bool {
  move.source.trio is not none
    and is_as_shown(move.source, order, db, day)
    and is_as_shown(move.target, order, db, day)
    and every slot in order.slots {
      is_in(slot, move.source)
        or is_in(slot, move.target)
        or (leaves_free(slot, move.source.trio, move.target.round)
          and leaves_free(slot, move.target.trio, move.source.round))
    }
}

// The place was planned, and is still empty or still has the waiting trio that the teacher saw.
pub spec fn is_as_shown(place: Place, order: Order, db: State, day: Date) -> Bool {
  Place { round, room, trio } = place
  1 <= round <= order.rounds
    and 1 <= room <= order.rooms
    and if trio is some(shown) {
      order.slots.has(Slot { round, room, trio: shown }) and waits(db, day, shown)
    } else {
      is_empty_room(order.slots, round, room)
    }
}

pub spec fn is_in(slot: Slot, place: Place) -> Bool {
  slot.round == place.round and slot.room == place.room
}

pub spec fn leaves_free(slot: Slot, arriving: Trio?, round: Int) -> Bool {
  if slot.round == round and arriving is some(trio) { not overlap(slot.trio, trio) } else { true }
}

// Each of the two places has what the other had, and every other place is as it was.
pub spec fn is_after_move(saved: Order, was: Order, move: Move) -> Bool {
  saved.rounds == was.rounds and saved.rooms == was.rooms and every slot: Slot {
    saved.slots.has(slot)
      == if is_in(slot, move.target) {
        move.source.trio == slot.trio
      } else if is_in(slot, move.source) {
        move.target.trio == slot.trio
      } else {
        was.slots.has(slot)
      }
  }
}

// No trio is added or lost, and a slot that's sung or broken is where it was.
pub spec fn keeps_trios(slots: [Slot], was: [Slot], db: State, day: Date) -> Bool {
  slots.size == was.size
    and (every slot in was {
      any kept in slots { kept.trio == slot.trio }
    })
    and (every slot in slots {
      any kept in was { kept.trio == slot.trio }
    })
    and every slot in was { waits(db, day, slot.trio) or slots.has(slot) }
}

// ## What a teacher is shown

pub spec fn is_shown(
  shown: RunningOrder,
  order: Order,
  db: State,
  accounts: Members,
  day: Date,
) -> Bool {
  shown.slots.size == order.slots.size and every i in 0..order.slots.size {
    is_slot_shown(shown.slots[i], order.slots[i], db, accounts, day)
  }
}

pub spec fn is_slot_shown(
  shown: ShownSlot,
  slot: Slot,
  db: State,
  accounts: Members,
  day: Date,
) -> Bool {
  shown.round == slot.round
    and shown.room == slot.room
    and shown.part == slot.trio.part()
    and shown.song.id == slot.trio.song
    and (shown.status is :waiting) == waits(db, day, slot.trio)
    and (shown.status is :sung(_)) == db.has_turn_in(day, slot.trio.part())
    and (shown.status is :sung(_) or every voice: Voice {
      shown.singers.of(voice).id == slot.trio.singers.of(voice)
        and labels.is_label(
          shown.singers.of(voice).label,
          db,
          accounts,
          slot.trio.singers.of(voice),
        )
    })
}

// A teacher is never sent to hear three who can't sing together.
pub spec fn is_sound_if_waiting(shown: ShownSlot, db: State, day: Date) -> Bool {
  ByVoice { top, middle, bass } = shown.singers
  singers = ByVoice { top: top.id, middle: middle.id, bass: bass.id }
  shown.status is not :waiting
    or is_sound(db, day, Trio { song: shown.song.id, learning: shown.part.voice, singers })
}

// Each learner who has no turn is listed once, and nobody else is. So the list is empty only if
// every learner on the board has a turn.
pub spec fn are_left_out(
  listed: [LeftOut],
  order: Order,
  db: State,
  day: Date,
  roll: [RollEntry],
) -> Bool {
  listed.all_distinct(it => it.person.id)
    and (every id: Text {
      listed.any(it => it.person.id == id)
        == (is_on_board(id, db, day) and not has_turn_tonight(id, order, db, day))
    })
    and every entry in listed {
      roster.is_named_as_on(roll, entry.person)
        and entry.lacks_support == not has_a_trio(entry.person.id, db, day)
    }
}

pub spec fn is_on_board(learner: Text, db: State, day: Date) -> Bool {
  any part: Part { part.singer == learner and right_cards.is_due(db, day, part) }
}

pub spec fn has_a_trio(learner: Text, db: State, day: Date) -> Bool {
  any trio: Trio {
    trio.part().singer == learner
      and is_sound(db, day, trio)
      and db.songs.row(trio.song)?.is_put_away == false
  }
}

// It's either been recorded or is in a waiting slot. Supporting someone else doesn't count.
pub spec fn has_turn_tonight(learner: Text, order: Order, db: State, day: Date) -> Bool {
  (any turn: Text { db.learner_in(day, turn) == learner }) or any slot in order.slots {
    slot.trio.part().singer == learner and waits(db, day, slot.trio)
  }
}

// ## What a singer is told

// Nothing here depends on who takes the other two voices, or on which of them is learning.
pub spec fn tells_of(told: OwnSlot, slot: Slot, singer: Text, db: State, day: Date) -> Bool {
  waits(db, day, slot.trio)
    and slot.trio.singers.of(told.voice) == singer
    and told.day == day
    and told.round == slot.round
    and told.room == slot.room
    and db.songs.row(slot.trio.song) is some(song)
    and told.song == SongName(db, slot.trio.song, song)
    and told.is_learning == (told.voice == slot.trio.learning)
}
