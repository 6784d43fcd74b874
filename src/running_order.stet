// A rehearsal's running order as it stands now, for the teacher's board.
import time { Date }
import server/members { Members }
import ../share/progress { Outcome }
import ../share/voices { ByVoice, Part, Trio, Voice, by_voice }
import ./access { FoundTurn }
import ./labels
import ./reasons
import ./right_cards
import ./right_order
import ./roster { Person, RollEntry }
import ./singers { known_singer }
import ./slot_status { is_sung, is_waiting, waits }
import ./songs { SongName }
import ./soundness { is_sound }
import ./state { Order, Slot, State }
import ./trio_cards { Cards }
import ./turns

pub type Status = sung(Outcome) | broken(why: Text) | waiting

// `singers` are the three who were planned, or if it's sung, the three in its latest turn.
pub data ShownSlot {
  round: Int,
  room: Int,
  part: Part,
  song: SongName,
  singers: ByVoice<Person>,
  status: Status,
}

// A learner who has no turn tonight. One who lacks support has no trio in any part, so more rounds
// won't help them.
pub data LeftOut { person: Person, lacks_support: Bool }

// `rounds` and `rooms` are what the teacher chose. The slots go by round and then by room.
pub data RunningOrder {
  rounds: Int,
  rooms: Int,
  slots: List<ShownSlot>,
  next_round: Int?,
  left_out: List<LeftOut>,
}

// `recorded` has this rehearsal's turns, oldest first.
pub fn show(
  db: State,
  accounts: Members,
  day: Date,
  order: Order,
  recorded: [FoundTurn],
  roll: [RollEntry],
  cards: Cards,
) -> RunningOrder {
  proved require roster.is_roll(roll, db, day) and right_cards.is_right(cards, db, day, roll)
  proved require access.has_each_learner(recorded, db, day)
  claim if succeeds {
    right_order.are_left_out(result.left_out, order, db, day, roll)
  }

  claim if succeeds { right_order.is_shown(result, order, db, accounts, day) }
  claim if succeeds {
    every slot in result.slots { right_order.is_sound_if_waiting(slot, db, day) }
  }

  slots = order.slots.map(slot => show_slot(db, accounts, day, slot, recorded))
  RunningOrder {
    rounds: order.rounds,
    rooms: order.rooms,
    slots,
    next_round: slots.first_where(it => it.status is :waiting)?.round,
    left_out: who_is_left_out(db, day, order, recorded, roll, cards),
  }
}

fn who_is_left_out(
  db: State,
  day: Date,
  order: Order,
  recorded: [FoundTurn],
  roll: [RollEntry],
  cards: Cards,
) -> List<LeftOut> {
  proved require roster.is_roll(roll, db, day) and right_cards.is_right(cards, db, day, roll)
  proved require access.has_each_learner(recorded, db, day)
  claim right_order.are_left_out(result, order, db, day, roll)

  with_card = learners_with_cards(db, day, roll, cards)
  on_board = learners_on_board(db, day, roll, cards)
  with_turn = learners_tonight(db, day, order, recorded)
  listed = roll.filter(it => on_board.has(it.person.id) and not with_turn.has(it.person.id))
  prove every id: Text {
    if on_board.has(id) { roll.any(it => it.person.id == id) }
  }

  prove every id: Text {
    listed.any(it => it.person.id == id) == (on_board.has(id) and not with_turn.has(id))
  }

  listed.map(it => LeftOut { person: it.person, lacks_support: not with_card.has(it.person.id) })
}

fn learners_with_cards(db: State, day: Date, roll: [RollEntry], cards: Cards) -> Set<Text> {
  proved require right_cards.is_right(cards, db, day, roll)
  claim every id: Text { result.has(id) == right_order.has_a_trio(id, db, day) }

  prove every trio: Trio {
    if is_sound(db, day, trio) and db.songs.row(trio.song)?.is_put_away == false {
      right_cards.is_due(db, day, trio.part())
        and right_cards.times_listed(cards, trio.part()) == 1
        and not cards.shortages.any(it => it.part == trio.part())
        and cards.ready.any(it => it.part == trio.part())
    }
  }

  Set.of(cards.ready.map(it => it.part.singer))
}

fn learners_on_board(db: State, day: Date, roll: [RollEntry], cards: Cards) -> Set<Text> {
  proved require right_cards.is_right(cards, db, day, roll)
  claim every id: Text { result.has(id) == right_order.is_on_board(id, db, day) }

  parts = cards.ready.map(it => it.part) + cards.shortages.map(it => it.part)
  prove every part: Part { parts.has(part) == right_cards.is_due(db, day, part) }
  Set.of(parts.map(it => it.singer))
}

fn learners_tonight(db: State, day: Date, order: Order, recorded: [FoundTurn]) -> Set<Text> {
  proved require access.has_each_learner(recorded, db, day)
  claim every id: Text {
    result.has(id) == right_order.has_turn_tonight(id, order, db, day)
  }

  waiting = order.slots.filter(it => is_waiting(db, day, it.trio)).map(it => it.trio.part().singer)
  prove every id: Text {
    waiting.has(id)
      == any slot in order.slots { slot.trio.part().singer == id and waits(db, day, slot.trio) }
  }

  Set.of(recorded.map(it => it.learner) + waiting)
}

fn show_slot(
  db: State,
  accounts: Members,
  day: Date,
  slot: Slot,
  recorded: [FoundTurn],
) -> ShownSlot {
  claim if succeeds { right_order.is_slot_shown(result, slot, db, accounts, day) }

  Slot { round, room, trio } = slot
  part = trio.part()
  song = SongName(db, trio.song, songs.saved_song(db, trio.song))
  if is_sung(db, day, part) {
    turn = recorded.last_where(it => it.turn.trio.part() == part)?.turn
      else panic("a teacher is given every turn")
    singers = people_in(turn.trio, id => labels.label_in_turn(db, accounts, id))
    return ShownSlot { round, room, part, song, singers, status: :sung(turn.outcome) }
  }

  singers = people_in(trio, id => labels.label(db, accounts, id))
  status: Status = if is_waiting(db, day, trio) {
    :waiting
  } else {
    :broken(reasons.why_broken(db, accounts, day, trio, song))
  }

  ShownSlot { round, room, part, song, singers, status }
}

fn people_in(trio: Trio, label_of: fn(Str) -> Text) -> ByVoice<Person> {
  by_voice(voice => Person { id: trio.singers.of(voice), label: label_of(trio.singers.of(voice)) })
}
