import calls { Seen }
import server/saved_state
import ../share/voices { Standing }
import ./helpers/order_model { Evening }
import ./helpers/sample_rows { Member, state_of, today }
import ./moves { Move, Place }
import ./soundness { is_sound }
import ./state { Singer, Song, SongDetails, Turn, empty_state }

// Everyone is coming, and their ids are their names. In both songs, Ana and Beka are learning the
// middle, Eka and Nino are steady on top, and Gio and Luka in the bass.
fn sample_state() -> State {
  var db = empty_state()
  for title in ["Nana", "Suliko"] { db.songs.put(title, Song { details: SongDetails { title } }) }
  for (id, voice) in [
    (Text("Ana"), Voice.middle),
    ("Beka", :middle),
    ("Eka", :top),
    ("Nino", :top),
    ("Gio", :bass),
    ("Luka", :bass),
  ] {
    db.singers.put(id, Singer(id))
    db.set_attendance(today, id, :coming)
    standing: Standing = if voice is :middle { :learning } else { :steady }
    for song in ["Nana", "Suliko"] { db.set_standing(Part { singer: id, song, voice }, standing) }
  }

  db
}

fn trio_of(learner: Str, song: Str, top: Str = "Eka", bass: Str = "Gio") -> Trio {
  Trio { song, learning: :middle, singers: ByVoice { top, middle: learner, bass } }
}

fn sing(edit db: State, day_of_march: Int, trio: Trio) {
  day = Date { ..today, day: day_of_march }
  db.add_turn(day, "{db.turn_count(day)}", Turn { trio, outcome: :held, note: "" })
}

// As in "2.1 Ana/Nana (Eka, Gio)", for round 2 and room 1.
fn lines(order: Order) -> List<Text> {
  order.slots.map(slot => {
    Part { singer, song, .. } = slot.trio.part()
    "{slot.round}.{slot.room} {singer}/{song} ({slot.trio.supporters().join(", ")})"
  })
}

fn first_slot(db: State, recorded: [Trio] = []) -> Text {
  lines(new_order(db, today, recorded, 1, 1))[0]
}

test "learners and supporters take turns, and a room is empty once nobody is free" {
  expect lines(new_order(sample_state(), today, [], 30, 6)) == [
    "1.1 Ana/Nana (Eka, Gio)",
    "1.2 Beka/Nana (Nino, Luka)",
    "2.1 Ana/Suliko (Eka, Gio)",
    "2.2 Beka/Suliko (Nino, Luka)",
  ]
  expect new_order(empty_state(), today, [], 30, 6).slots.is_empty()
}

test "ties go by the names and titles, and not by the ids" {
  var db = sample_state()
  for (id, name) in [(Text("Ana"), "Zoia"), ("Eka", "zaza"), ("Gio", "Vano")] {
    db.singers.put(id, Singer(name))
  }

  db.songs.put("Nana", Song { details: SongDetails { title: "Tsintskaro" } })
  expect first_slot(db) == "1.1 Beka/Suliko (Nino, Luka)"
}

test "it's the last earlier turn that counts, and not the first or one at a later rehearsal" {
  var db = sample_state()
  sing(edit db, 1, trio_of("Ana", "Suliko"))
  sing(edit db, 2, trio_of("Beka", "Nana"))
  sing(edit db, 3, trio_of("Beka", "Suliko"))
  sing(edit db, 4, trio_of("Beka", "Nana"))
  sing(edit db, 8, trio_of("Ana", "Suliko"))
  sing(edit db, 16, trio_of("Beka", "Suliko"))
  expect first_slot(db) == "1.1 Beka/Suliko (Eka, Gio)"
}

test "a turn tonight counts for more than any earlier one, and for its supporters too" {
  var db = sample_state()
  sing(edit db, 14, trio_of("Beka", "Nana"))
  tonight = trio_of("Ana", "Nana", bass: "Luka")
  sing(edit db, 15, tonight)
  expect lines(new_order(db, today, [tonight], 4, 1))
    == ["1.1 Beka/Suliko (Nino, Gio)", "2.1 Ana/Suliko (Eka, Gio)", "3.1 Beka/Nana (Nino, Luka)"]
}

test "a song that's put away, and anyone who is away or has left, gets no slot" {
  var db = sample_state()
  db.songs.put("Nana", Song { details: SongDetails { title: "Nana" }, is_put_away: true })
  db.set_attendance(today, "Ana", each(:away, :unanswered))
  _ = db.singers.update("Gio", gio => { gio.has_left = true })
  expect lines(new_order(db, today, [], 30, 6)) == ["1.1 Beka/Suliko (Eka, Luka)"]
}

test "a repair keeps a part even if another is more due, and counts the slots that are waiting" {
  var db = sample_state()
  slots = [
    Slot { round: 1, room: 1, trio: trio_of("Beka", "Suliko", "Nino", "Luka") },
    Slot { round: 2, room: 1, trio: trio_of("Beka", "Nana") },
  ]
  db.set_attendance(today, "Luka", :away)
  expect lines(repaired(db, today, [], Order { rounds: 3, rooms: 2, slots }))
    == ["1.1 Beka/Suliko (Nino, Gio)", "2.1 Beka/Nana (Eka, Gio)"]
}

test "a broken slot may take the part of a later one, which is then filled afresh" {
  var db = sample_state()
  slots = [
    Slot { round: 1, room: 1, trio: trio_of("Beka", "Nana") },
    Slot { round: 2, room: 1, trio: trio_of("Ana", "Nana") },
  ]
  for id in ["Beka", "Gio"] { db.set_attendance(today, id, :away) }
  expect lines(repaired(db, today, [], Order { rounds: 2, rooms: 1, slots }))
    == ["1.1 Ana/Nana (Eka, Luka)", "2.1 Ana/Suliko (Nino, Luka)"]
}

// ## Against a plain model

type Rank = Int where 0 <= it <= 9
type DayOfMarch = Int where 12 <= it <= 16
type FewRounds = Int where 1 <= it <= 8

// Nine who are all coming, each with the rank of their name and their standings in two songs.
type Drawn = [(Rank, [ByVoice<Standing>; 2]); 9]

// `pick` chooses among the members, or among the sound trios.
type Event =
  | turn(pick: u8, day: DayOfMarch)
  | drop_out(pick: u8)
  | mark(pick: u8, Standing)
  | put_away

fn sound_trios(db: State, ids: [Text]) -> List<Trio> {
  var found = List<Trio>()
  for song in ["0", "1"] {
    if db.songs.get(song)?.is_put_away == true { continue }
    for top in ids {
      for middle in ids {
        for bass in ids {
          singers = ByVoice { top, middle, bass }
          in_each_voice = Voice.all.map(learning => Trio { song, learning, singers })
          found.append(in_each_voice.filter(trio => is_sound(db, today, trio)))
        }
      }
    }
  }

  found
}

fn evening_of(db: State, members: Drawn) -> Evening {
  roll = List.filled_by(9, i => i).sorted_by(i => members[i].0).map(i => "{i}")
  Evening { day: today.day, roll, sound: sound_trios(db, roll), turns: [] }
}

fn happen(events: [Event], edit db: State, edit evening: Evening) {
  for event in events {
    match event {
      :turn(pick, day) => if not evening.sound.is_empty() {
        trio = copy evening.sound[Int(pick) % evening.sound.size]
        sing(edit db, day, trio)
        evening.turns.push((day, trio))
      }
      :drop_out(pick) => db.set_attendance(today, "{pick % 9}", :away)
      :mark(pick, standing) => {
        part = Part {
          singer: "{pick / 6 % 9}",
          song: "{pick % 2}",
          voice: Voice.all[Int(pick % 3)],
        }

        db.set_standing(part, standing)
      }
      :put_away => _ = db.songs.update("0", song => { song.is_put_away = true })
    }
  }

  evening.sound = sound_trios(db, evening.roll)
}

fn recorded_in(evening: Evening) -> List<Trio> {
  evening.turns.filter(it => it.0 == today.day).map(it => it.1)
}

test "planning and repairing agree with the model" (
  members: Drawn,
  history: [(u8, DayOfMarch); 8],
  rounds: FewRounds,
  rooms: Rooms,
  changes: [[Event; 3]; 2],
) {
  set_time_limit(2m)
  var db = state_of(members.map(((rank, songs)) => Member { rank, songs }))
  var evening = evening_of(db, members)
  happen(history.map(((pick, day)) => Event.turn(pick, day)), edit db, edit evening)
  var order = new_order(db, today, recorded_in(evening), rounds, rooms)
  expect order.slots == evening.plan(rounds, rooms)

  for events in changes {
    happen(events, edit db, edit evening)
    expected = evening.repair(order.slots)
    order = repaired(db, today, recorded_in(evening), order)
    expect order.slots == expected and state.has_no_clash(order.slots)
  }
}

// Each move picks a slot, a round and a room.
test "moving agrees with the model, and so does a repair that follows" (
  members: Drawn,
  rounds: FewRounds,
  rooms: Rooms,
  changes: [([Event; 2], [(u8, u8, u8); 8]); 2],
) {
  set_time_limit(2m)
  var db = state_of(members.map(((rank, songs)) => Member { rank, songs }))
  var evening = evening_of(db, members)
  accounts = saved_state.fake_tx("tamar", Moment.epoch(), 0).members
  var order = new_order(db, today, [], rounds, rooms)
  for (events, picks) in changes {
    happen(events, edit db, edit evening)
    for (slot_pick, round_pick, room_pick) in picks {
      if order.slots.is_empty() { return }
      slot = copy order.slots[Int(slot_pick) % order.slots.size]
      (round, room) = (1 + Int(round_pick) % rounds, 1 + Int(room_pick) % rooms)
      there = order.slots.first_where(it => it.round == round and it.room == room)?.trio
      seen = Seen.of(Move {
        source: Place { round: slot.round, room: slot.room, trio: slot.trio },
        target: Place { round, room, trio: there },
      })

      expected = evening.move(order.slots, (rounds, rooms), (slot.round, slot.room), (round, room))
      order = moves.moved(db, accounts, today, order, seen) catch _ {
        expect expected is none
        continue
      }

      expect expected == order.slots and state.has_no_clash(order.slots)
    }

    repair = evening.repair(order.slots)
    order = repaired(db, today, recorded_in(evening), order)
    expect order.slots == repair
  }
}
