// Who may see what. The songs and rehearsals are everyone's, and an export that takes `Staff` is
// only for teachers. Any other export gets what it knows about a singer from this file.
import time { Date }
import server/backend { User }
import server/private_rows { Private }
import ../share/attendance { Attendance }
import ../share/voices { Part, Standing, Voice }
import ./right_order { tells_of }
import ./roles { Role }
import ./slot_status { is_waiting, waits }
import ./songs { SongName }
import ./state { Slot, State, Turn, TurnRow }

pub fn own_part(user: User, song: Str, voice: Voice) -> Part {
  Part { singer: user.id, song, voice }
}

pub fn own_standing(db: State, user: User, song: Str, voice: Voice) -> Standing {
  db.standing(own_part(user, song, voice))
}

pub fn own_attendance(db: State, user: User, day: Date) -> Attendance {
  db.attendance(day, user.id)
}

// This is the only way for a query to look inside a turn (see the claim in main.stet).
pub fn open_turn(user: User, stored: Private<Turn>) -> Turn? {
  claim (result is not none) == (stored.owner == user.id or user.role >= Role.teacher.rank())

  reads_for = if roles.is_teacher(user.role) { stored.owner } else { user.id }
  stored.read(private_rows.read_as(reads_for))
}

pub data FoundTurn { day: Date, id: Text, learner: Text, turn: Turn }

// Oldest first.
pub fn own_turns(db: State, user: User) -> List<FoundTurn> {
  claim every found in result { db.learner_in(found.day, found.id) == user.id }

  turns_of(db, user, user.id)
}

// Those of a learner's turns that the user may see, oldest first.
pub fn turns_of(db: State, user: User, learner: Str) -> List<FoundTurn> {
  open_all(user, db.turns_of(learner))
}

// Those of a rehearsal's turns that the user may see, oldest first.
pub fn turns_on(db: State, user: User, day: Date) -> List<FoundTurn> {
  claim if roles.is_teacher(user.role) { has_each_learner(result, db, day) }

  open_all(user, db.turns_on(day))
}

// The learners in these turns are just those who have had one at that rehearsal.
pub spec fn has_each_learner(found: [FoundTurn], db: State, day: Date) -> Bool {
  every learner: Text {
    found.any(it => it.learner == learner) == any id: Text { db.learner_in(day, id) == learner }
  }
}

fn open_all(user: User, rows: [TurnRow]) -> List<FoundTurn> {
  claim every found in result { rows.any(it => it.0 == (found.day, found.id)) }
  claim if roles.is_teacher(user.role) {
    every learner: Text {
      result.any(it => it.learner == learner) == rows.any(it => it.1.owner == learner)
    }
  }

  rows.filter_map((((day, id), stored)) => FoundTurn {
    day,
    id,
    learner: stored.owner,
    turn: try open_turn(user, stored),
  })
}

// All that a singer is told of a slot. It has no place for a person.
pub data OwnSlot {
  day: Date,
  round: Int,
  room: Int,
  song: SongName,
  voice: Voice,
  is_learning: Bool,
}

// The waiting slots that the user is in, by round. Whether one is waiting depends on the other two
// singers, and the teacher accepts what can be guessed from that.
pub fn own_slots(db: State, user: User, day: Date) -> List<OwnSlot> {
  claim every told in result {
    db.order_on(day) is some(saved)
      and any slot in saved.slots { tells_of(told, slot, user.id, db, day) }
  }

  claim if db.order_on(day) is some(saved) {
    every slot in saved.slots {
      if slot.trio.has(user.id) and waits(db, day, slot.trio) {
        any told in result { tells_of(told, slot, user.id, db, day) }
      }
    }
  }

  order = db.order_on(day) else return []
  order.slots.filter_map(slot => own_slot(db, user, day, slot))
}

fn own_slot(db: State, user: User, day: Date, slot: Slot) -> OwnSlot? {
  Slot { round, room, trio } = slot
  voice = try Voice.all.first_where(it => trio.singers.of(it) == user.id)
  if not is_waiting(db, day, trio) { return none }
  song = db.songs.get(trio.song) else panic("a waiting slot has a song")
  OwnSlot {
    day,
    round,
    room,
    song: SongName(db, trio.song, song),
    voice,
    is_learning: voice == trio.learning,
  }
}
