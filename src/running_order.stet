// A rehearsal's running order as it stands now, for the teacher's board.
import time { Date }
import server/members { Members }
import ../share/progress { Outcome }
import ../share/voices { ByVoice, Part, Trio, Voice, by_voice }
import ./access { FoundTurn }
import ./labels
import ./plan { Plan }
import ./right_order
import ./roster { Person, RollEntry }
import ./songs { SongName }
import ./state { Order, Slot, State }
import ./turns

pub type Status = sung(Outcome) | broken(why: Text) | waiting

// `singers` are the three who were planned, or if it's sung, the three in its latest turn.
pub data ShownSlot {
  round: Int,
  room: Int,
  part: Part,
  song: SongName,
  singers: ByVoice<Person>,
  status: Status,
}

// A learner who has no turn tonight. One who lacks support has no trio in any part, so more rounds
// won't help them.
pub data LeftOut { person: Person, lacks_support: Bool }

// `rounds` and `rooms` are what the teacher chose. The slots go by round and then by room.
pub data RunningOrder {
  rounds: Int,
  rooms: Int,
  slots: List<ShownSlot>,
  next_round: Int?,
  left_out: List<LeftOut>,
}

// `recorded` has this rehearsal's turns, oldest first.
pub fn show(
  db: State,
  accounts: Members,
  day: Date,
  order: Order,
  recorded: [FoundTurn],
  roll: [RollEntry],
  cards: Plan,
) -> RunningOrder {
  claim if succeeds { right_order.is_shown(result, order, db, accounts, day) }
  claim if succeeds {
    every slot in result.slots { right_order.is_sound_if_waiting(slot, db, day) }
  }

  slots = order.slots.map(slot => show_slot(db, accounts, day, slot, recorded))
  waiting = slots.filter(slot => slot.status is :waiting)
  with_card = Set.of(cards.practices.map(it => it.part.singer))
  with_turn =
    Set.of(recorded.map(it => it.turn.trio.part().singer) + waiting.map(it => it.part.singer))

  RunningOrder {
    rounds: order.rounds,
    rooms: order.rooms,
    slots,
    next_round: waiting.first()?.round,
    left_out: roll
      .map(it => it.person)
      .filter(it => with_card.has(it.id) and not with_turn.has(it.id))
      .map(person => LeftOut { person, lacks_support: false }),
  }
}

fn show_slot(
  db: State,
  accounts: Members,
  day: Date,
  slot: Slot,
  recorded: [FoundTurn],
) -> ShownSlot {
  claim if succeeds { right_order.is_slot_shown(result, slot, db, accounts, day) }

  Slot { round, room, trio } = slot
  part = trio.part()
  song = SongName(db, trio.song, songs.saved_song(db, trio.song))
  if db.is_sung(day, part) {
    turn = recorded.last_where(it => it.turn.trio.part() == part)?.turn
      else panic("a teacher is given every turn")
    singers = people_in(turn.trio, id => labels.label_in_turn(db, accounts, id))
    return ShownSlot { round, room, part, song, singers, status: :sung(turn.outcome) }
  }

  singers = people_in(trio, id => labels.label(db, accounts, id))
  status: Status = if db.is_waiting(day, trio) {
    :waiting
  } else {
    :broken(why_broken(db, accounts, day, trio, song))
  }

  ShownSlot { round, room, part, song, singers, status }
}

fn people_in(trio: Trio, label_of: fn(Str) -> Text) -> ByVoice<Person> {
  by_voice(voice => Person { id: trio.singers.of(voice), label: label_of(trio.singers.of(voice)) })
}

fn why_broken(db: State, accounts: Members, day: Date, trio: Trio, song: SongName) -> Text {
  if song.is_put_away { return "{song.label} has been put away." }
  for voice in Voice.all {
    id = trio.singers.of(voice)
    name = labels.label(db, accounts, id)
    if roster.saved_singer(db, id).has_left { return "{name} has left." }
    if db.attendance(day, id) is :away { return "{name} isn't coming." }
  }

  turns.what_is_wrong(db, accounts, day, trio)
}
