// The choir's singers, as a teacher's screens name them.
import calls
import time { Date }
import ../share/attendance { Attendance }
import ./alphabet
import ./state { State }

pub data Person { key id: Text, name: Text }

pub fn person(db: State, id: Str) -> Person {
  singer = db.singers.get(id) else fail calls.not_found("There's no such singer.")
  Person { id, name: singer.name }
}

// Those who haven't left, in alphabetical order.
pub fn everyone(db: State) -> List<Person> {
  var people = List<Person>()
  for row in db.singers.all() {
    if not row.value().has_left {
      people.push(Person { id: row.key(), name: row.value().name })
    }
  }

  people.sort_by(it => alphabet.sort_key(it.name))
  people
}

pub data RollEntry { person: Person, attendance: Attendance }

pub fn roll(db: State, day: Date) -> List<RollEntry> {
  everyone(db).map(person => RollEntry { person, attendance: db.attendance(day, person.id) })
}
