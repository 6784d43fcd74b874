// A learner's turns in a trio, and whether they held their part.
import calls
import time { Date }
import server/backend { Staff, Tx, User }
import server/members { Members }
import ../share/progress { Outcome, Progress }
import ../share/voices { ByVoice, Part, Trio, Voice, by_voice }
import ./access
import ./account
import ./labels
import ./reasons
import ./rehearsals
import ./roster
import ./singers { known_singer }
import ./songs { SongName }
import ./soundness { is_sound }
import ./state { State, Turn }

pub type Note = state.Note

// `names` are those of the three who sang, or in a teacher's list, their labels.
pub data TurnInfo {
  key id: Text,
  day: Date,
  part: Part,
  song: SongName,
  names: ByVoice<Text>,
  outcome: Outcome,
  note: Text,
}

fn TurnInfo.new(db: State, found: access.FoundTurn, name_of: fn(Str) -> Text) -> TurnInfo {
  Turn { trio, outcome, note } = found.turn
  TurnInfo {
    id: found.id,
    day: found.day,
    part: trio.part(),
    song: SongName(db, trio.song, songs.saved_song(db, trio.song)),
    names: by_voice(voice => name_of(trio.singers.of(voice))),
    outcome,
    note,
  }
}

fn newest_first(
  db: State,
  oldest_first: [access.FoundTurn],
  name_of: fn(Str) -> Text,
) -> List<TurnInfo> {
  oldest_first.reversed().map(found => TurnInfo(db, found, name_of))
}

// For a teacher, newest first.
pub fn with_labels(
  db: State,
  accounts: Members,
  oldest_first: [access.FoundTurn],
) -> List<TurnInfo> {
  newest_first(db, oldest_first, id => labels.label_in_turn(db, accounts, id))
}

pub fn progress_in(db: State, user: User, part: Part) -> Progress {
  in_part = access.turns_of(db, user, part.singer).filter(it => it.turn.trio.part() == part)
  Progress(in_part.map(it => it.turn.outcome))
}

export query mine(user: User, db: State) -> List<TurnInfo> {
  newest_first(db, access.own_turns(db, user), id => known_singer(db, id).shown_name())
}

export mutation record(
  _: Staff,
  edit db: State,
  edit tx: Tx,
  day: Date,
  trio: Trio,
  outcome: Outcome,
  note: Note,
) {
  // The rules keep bad turns out. This says that every other turn gets in.
  claim succeeds
    == (db.rehearsals.row(day) is some(saved)
      and not saved.is_canceled
      and saved.day_begins <= tx.now
      and db.songs.row(trio.song)?.is_put_away == false
      and is_sound(old db, day, trio))
  claim if succeeds { db.turn_count(day) == (old db).turn_count(day) + 1 }
  claim before State.add_turn(day: saved_day, turn: saved_turn) {
    saved_day == day and saved_turn == Turn { trio, outcome, note }
  }

  if tx.now < rehearsals.uncanceled_rehearsal(db, day).day_begins {
    fail calls.invalid("Turns can be recorded from the day of the rehearsal.")
  }

  songs.check_is_in_use(db, trio.song)
  if not is_sound(db, day, trio) {
    fail calls.invalid(reasons.why_unsound(db, tx.members, day, trio))
  }

  db.add_turn(day, tx.new_id(), Turn { trio, outcome, note })
}

// For a turn that was recorded by mistake. A turn is never edited, so its id says what was seen.
export mutation remove(_: Staff, edit db: State, day: Date, id: Text) { db.remove_turn(day, id) }
