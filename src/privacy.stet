// Proves that what a singer is sent doesn't depend on another's standing, answers or turns, even if
// it's a refusal. Nothing calls this code. It has the four exports for singers that read a standing
// or an answer. Nothing notices if another is left out, so add any new one here. `my_slots.list` is
// left out on purpose, since a slot waits on other singers. It has claims of its own.
import time { Date }
import server/backend { Now, User }
import ../share/attendance { Attendance }
import ../share/voices { Part, Standing, Voice }
import ./my_parts
import ./my_rehearsals
import ./state { State, Turn }

// A change to what's private to one singer.
pub type Secret =
  | standing(part: Part, standing: Standing)
  | attendance(day: Date, singer: Text, attendance: Attendance)
  | turn(day: Date, id: Text, turn: Turn)

fn Secret.owner(self) -> Text {
  match self {
    :standing(part, _) => part.singer
    :attendance(_, singer, _) => singer
    :turn(_, _, turn) => turn.trio.part().singer
  }
}

fn Secret.save(self, edit db: State) {
  match self {
    :standing(part, standing) => db.set_standing(part, standing)
    :attendance(day, singer, attendance) => db.set_attendance(day, singer, attendance)
    :turn(day, id, turn) => db.add_turn(day, id, turn)
  }
}

type Reply<T, E> = sent(T) | refused(E)

fn reply<T, E>(call: fn() -> T fails E) -> Reply<T, E> {
  :sent(call() catch refusal { return :refused(refusal) })
}

pub fn own_parts_keep(secret: Secret, edit db: State, user: User) -> ProofOnly<Bool> fails nothing {
  claim result

  if secret.owner() == user.id { return proof_only(true) }
  before = reply(() => my_parts.list(user, db))
  secret.save(edit db)
  after = reply(() => my_parts.list(user, db))
  proof_only(identical(before, after))
}

pub fn own_answers_keep(secret: Secret, edit db: State, user: User, now: Now) -> ProofOnly<Bool>
    fails nothing {
  claim result

  if secret.owner() == user.id { return proof_only(true) }
  before = reply(() => my_rehearsals.list(user, db, now))
  secret.save(edit db)
  after = reply(() => my_rehearsals.list(user, db, now))
  proof_only(identical(before, after))
}

pub fn requests_keep(
  secret: Secret,
  edit db: State,
  user: User,
  song: Text,
  voice: Voice,
  is_asking: Bool,
) -> ProofOnly<Bool> fails nothing {
  claim result

  if secret.owner() == user.id { return proof_only(true) }
  before = reply(() => request(copy db, user, song, voice, is_asking))
  secret.save(edit db)
  after = reply(() => request(copy db, user, song, voice, is_asking))
  proof_only(identical(before, after))
}

fn request(take db: State, user: User, song: Text, voice: Voice, is_asking: Bool) {
  // allow(lost-edit): Only the reply is compared.
  if is_asking {
    my_parts.ask(user, edit db, song, voice)
  } else {
    my_parts.withdraw(user, edit db, song, voice)
  }
}
