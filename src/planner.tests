import ../share/voices { Standing }
import ./state { Singer, Song, SongDetails, Turn, empty_state }

const today = Date { year: 2027, month: 3, day: 15 }

// Everyone is coming, and their ids are their names. In both songs, Ana and Beka are learning the
// middle, Eka and Nino are steady on top, and Gio and Luka in the bass.
fn sample_state() -> State {
  var db = empty_state()
  for title in ["Nana", "Suliko"] { db.songs.put(title, Song { details: SongDetails { title } }) }
  for (id, voice) in [
    (Text("Ana"), Voice.middle),
    ("Beka", :middle),
    ("Eka", :top),
    ("Nino", :top),
    ("Gio", :bass),
    ("Luka", :bass),
  ] {
    db.singers.put(id, Singer { name: id })
    db.set_attendance(today, id, :coming)
    standing: Standing = if voice is :middle { :learning } else { :steady }
    for song in ["Nana", "Suliko"] { db.set_standing(Part { singer: id, song, voice }, standing) }
  }

  db
}

fn trio_of(learner: Str, song: Str, top: Str = "Eka", bass: Str = "Gio") -> Trio {
  Trio { song, learning: :middle, singers: ByVoice { top, middle: learner, bass } }
}

fn sing(edit db: State, day_of_march: Int, trio: Trio) {
  day = Date { ..today, day: day_of_march }
  db.add_turn(day, "{db.turn_count(day)}", Turn { trio, outcome: :held, note: "" })
}

// As in "2.1 Ana/Nana (Eka, Gio)", for round 2 and room 1.
fn lines(order: Order) -> List<Text> {
  order.slots.map(slot => {
    Part { singer, song, .. } = slot.trio.part()
    "{slot.round}.{slot.room} {singer}/{song} ({plan.supporters(slot.trio).join(", ")})"
  })
}

fn first_slot(db: State, recorded: [Trio] = []) -> Text {
  lines(new_order(db, today, recorded, 1, 1))[0]
}

test "learners and supporters take turns, and a room is empty once nobody is free" {
  expect lines(new_order(sample_state(), today, [], 30, 6)) == [
    "1.1 Ana/Nana (Eka, Gio)",
    "1.2 Beka/Nana (Nino, Luka)",
    "2.1 Ana/Suliko (Eka, Gio)",
    "2.2 Beka/Suliko (Nino, Luka)",
  ]
  expect new_order(empty_state(), today, [], 30, 6).slots.is_empty()
}

test "ties go by the names and titles, and not by the ids" {
  var db = sample_state()
  for (id, name) in [(Text("Ana"), "Zoia"), ("Eka", "zaza"), ("Gio", "Vano")] {
    db.singers.put(id, Singer { name })
  }

  db.songs.put("Nana", Song { details: SongDetails { title: "Tsintskaro" } })
  expect first_slot(db) == "1.1 Beka/Suliko (Nino, Luka)"
}

test "it's the last earlier turn that counts, and not the first or one at a later rehearsal" {
  var db = sample_state()
  sing(edit db, 1, trio_of("Ana", "Suliko"))
  sing(edit db, 2, trio_of("Beka", "Nana"))
  sing(edit db, 3, trio_of("Beka", "Suliko"))
  sing(edit db, 4, trio_of("Beka", "Nana"))
  sing(edit db, 8, trio_of("Ana", "Suliko"))
  sing(edit db, 16, trio_of("Beka", "Suliko"))
  expect first_slot(db) == "1.1 Beka/Suliko (Eka, Gio)"
}

test "a turn tonight counts for more than any earlier one, and for its supporters too" {
  var db = sample_state()
  sing(edit db, 14, trio_of("Beka", "Nana"))
  tonight = trio_of("Ana", "Nana", bass: "Luka")
  sing(edit db, 15, tonight)
  expect lines(new_order(db, today, [tonight], 4, 1))
    == ["1.1 Beka/Suliko (Nino, Gio)", "2.1 Ana/Suliko (Eka, Gio)", "3.1 Beka/Nana (Nino, Luka)"]
}

test "a song that's put away, and anyone who is away or has left, gets no slot" {
  var db = sample_state()
  db.songs.put("Nana", Song { details: SongDetails { title: "Nana" }, is_put_away: true })
  db.set_attendance(today, "Ana", each(:away, :unanswered))
  db.singers.put("Gio", Singer { name: "Gio", has_left: true })
  expect lines(new_order(db, today, [], 30, 6)) == ["1.1 Beka/Suliko (Eka, Luka)"]
}

test "a repair keeps a part even if another is more due, and counts the slots that are waiting" {
  var db = sample_state()
  slots = [
    Slot { round: 1, room: 1, trio: trio_of("Beka", "Suliko", "Nino", "Luka") },
    Slot { round: 2, room: 1, trio: trio_of("Beka", "Nana") },
  ]
  db.set_attendance(today, "Luka", :away)
  expect lines(repaired(db, today, [], Order { rounds: 3, rooms: 2, slots }))
    == ["1.1 Beka/Suliko (Nino, Gio)", "2.1 Beka/Nana (Eka, Gio)"]
}

test "a broken slot may take the part of a later one, which is then filled afresh" {
  var db = sample_state()
  slots = [
    Slot { round: 1, room: 1, trio: trio_of("Beka", "Nana") },
    Slot { round: 2, room: 1, trio: trio_of("Ana", "Nana") },
  ]
  for id in ["Beka", "Gio"] { db.set_attendance(today, id, :away) }
  expect lines(repaired(db, today, [], Order { rounds: 2, rooms: 1, slots }))
    == ["1.1 Ana/Nana (Eka, Luka)", "2.1 Ana/Suliko (Nino, Luka)"]
}
