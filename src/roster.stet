// The choir's singers, as a teacher's screens name them.
import calls
import time { Date }
import ../share/attendance { Attendance }
import ./alphabet
import ./state { State }

pub data Person { key id: Text, name: Text }

pub fn person(db: State, id: Str) -> Person {
  singer = db.singers.get(id) else fail calls.not_found("There's no such singer.")
  Person { id, name: singer.name }
}

// Those who haven't left, in alphabetical order.
pub fn everyone(db: State) -> List<Person> {
  claim result.all_distinct(it => it.id)
  claim every id: Text { result.any(it => it.id == id) == is_in_choir(db, id) }
  claim every person in result { is_named_right(db, person) }

  staying = db.singers.all().to_list().filter(((_, singer)) => not singer.has_left)
  var people = staying.map(((id, singer)) => Person { id, name: singer.name })
  people.sort_by(it => alphabet.sort_key(it.name))
  people
}

pub data RollEntry { person: Person, attendance: Attendance }

pub fn roll(db: State, day: Date) -> List<RollEntry> {
  claim is_roll(result, db, day)

  everyone(db).map(person => RollEntry { person, attendance: db.attendance(day, person.id) })
}

// Everyone who hasn't left is on it once, with their own name and their own answer.
pub spec fn is_roll(entries: [RollEntry], db: State, day: Date) -> Bool {
  entries.all_distinct(it => it.person.id)
    and (every id: Text { entries.any(it => it.person.id == id) == is_in_choir(db, id) })
    and every entry in entries {
      is_named_right(db, entry.person) and entry.attendance == db.attendance(day, entry.person.id)
    }
}

pub spec fn is_in_choir(db: State, id: Text) -> Bool { db.singers.row(id)?.has_left == false }

pub spec fn is_named_right(db: State, person: Person) -> Bool {
  db.singers.row(person.id)?.name == person.name
}
