// The choir's singers, as a teacher's screens name them.
import time { Date }
import server/members { Members }
import ../share/attendance { Attendance }
import ./alphabet
import ./labels
import ./singers { saved_singer }
import ./state { Singer, State }

// It has no plain name, so that a screen can't show one by mistake.
pub data Person { key id: Text, label: Text }

pub fn person(db: State, accounts: Members, id: Str) -> Person {
  _ = saved_singer(db, id)
  Person { id, label: labels.label(db, accounts, id) }
}

// Those who haven't left, each with their id, in alphabetical order.
pub fn everyone(db: State) -> List<(Text, Singer)> {
  claim result.all_distinct(it => it.0)
  claim every id: Text { result.any(it => it.0 == id) == is_in_choir(db, id) }

  var staying = db.singers.all().to_list().filter(((_, singer)) => not singer.has_left)
  staying.sort_by(((_, singer)) => alphabet.sort_key(singer.shown_name()))
  staying
}

// `avatar_name` is only for drawing their initials.
pub data RollEntry { person: Person, avatar_name: Text, attendance: Attendance }

pub fn roll(db: State, accounts: Members, day: Date) -> List<RollEntry> {
  claim is_roll(result, db, day) and has_right_labels(result, db, accounts)

  everyone(db).map(((id, singer)) => RollEntry {
    person: Person { id, label: labels.label(db, accounts, id) },
    avatar_name: singer.shown_name(),
    attendance: db.attendance(day, id),
  })
}

// Everyone who hasn't left is on it once, with their own answer.
pub spec fn is_roll(entries: [RollEntry], db: State, day: Date) -> Bool {
  entries.all_distinct(it => it.person.id)
    and (every id: Text { entries.any(it => it.person.id == id) == is_in_choir(db, id) })
    and every entry in entries { entry.attendance == db.attendance(day, entry.person.id) }
}

pub spec fn is_in_choir(db: State, id: Text) -> Bool { db.singers.row(id)?.has_left == false }

pub spec fn has_right_labels(entries: [RollEntry], db: State, accounts: Members) -> Bool {
  every entry in entries {
    labels.is_label(entry.person.label, db, accounts, entry.person.id)
  }
}

// Whether someone is called what the roll calls them.
pub spec fn is_named_as_on(entries: [RollEntry], person: Person) -> Bool {
  entries.any(it => it.person == person)
}
