// What the server saves. rules.stet has the rules that every change has to follow.
part rules

import time { Date, TimeOfDay }
import unicode
import server/members
import server/private_rows { Private }
import server/saved_state
import server/store
import ../share/attendance { Attendance }
import ../share/progress { Outcome }
import ../share/voices { ByVoice, Part, Standing, Trio, Voice }
import ./roles { Role }

// ## Singers

// A form shows the message that follows each `where`.
pub type UserName = Text
  where not it.is_blank() and it.char_count() <= 60, "Enter a name of up to 60 characters."

// Everyone who has an account is a singer, and that includes the teachers. Someone who has left is
// on no list and in no trio, but keeps their row, since past turns name them.
pub data Singer { name: UserName, has_left: Bool = false }

// ## Songs

pub type Title = Text
  where not it.is_blank() and it.char_count() <= 80, "Enter a title of up to 80 characters."

pub type ShortText = Text where it.char_count() <= 80, "Keep this to 80 characters."
pub type SongNotes = Text where it.char_count() <= 4_000, "Keep this to 4,000 characters."

pub type RecordingLink = Text
  where it.size <= 500 and (it.starts_with("https://") or it.starts_with("http://")),
    "Enter a link that starts with https://"

pub data SongDetails {
  title: Title,
  georgian_title: ShortText = "",
  region: ShortText = "",
  notes: SongNotes = "",
  recording: RecordingLink? = none,
}

// A song is never deleted, so that one which is brought back still has everyone's standing.
pub data Song { details: SongDetails, is_put_away: Bool = false }

// Many regions have a song of their own under the same title, so it takes both to tell songs apart.
pub fn SongDetails.name_key(self) -> (Text, Text) {
  (unicode.name_key(@title), unicode.name_key(@region))
}

pub data SongIndexes { name: store.Index<(Text, Text)>, title: store.Index<Text> }

pub SongIndexes is store.Indexes<Text, Song> {
  fn add_keys(edit self, _id: Text, song: Song) {
    @name.add_unique(song.details.name_key())
    @title.add(song.details.name_key().0)
  }
}

// ## Rehearsals

pub type Note = Text where it.char_count() <= 300, "Keep the note to 300 characters."

pub data RehearsalDetails { starts: TimeOfDay, place: ShortText = "", note: Note = "" }

// Its day runs from midnight to midnight, in the time zone of the teacher who scheduled it.
pub data Rehearsal {
  details: RehearsalDetails,
  day_begins: Moment,
  day_ends: Moment,
  is_canceled: Bool = false,
}

// ## Turns

// The note is the teacher's, for the learner to read.
pub data Turn { trio: Trio, outcome: Outcome, note: Note }

pub data TurnIndexes { learner: store.Index<Text> }

pub TurnIndexes is store.Indexes<(Date, Text), Private<Turn>> {
  fn add_keys(edit self, _key: (Date, Text), turn: Private<Turn>) { @learner.add(turn.owner) }
}

// ## The store

pub type State {
  pub singers: store.Table<Text, Singer> = store.Table(),                           // by account id
  pub songs: store.Table<Text, Song, store.InMemory, SongIndexes> = store.Table(),  // by id

  // By singer, song and the voice's name. A part that hasn't been started has no row.
  pub standings: store.Table<(Text, Text, Text), Standing> = store.Table(),
  pub rehearsals: store.Table<Date, Rehearsal> = store.Table(),
  pub attendances: store.Table<(Date, Text), Attendance> = store.Table(),  // by day and singer

  // By day and id. Each turn's owner is its learner, and only access.stet can look inside one.
  pub turns: store.Table<(Date, Text), Private<Turn>, store.InMemory, TurnIndexes> = store.Table(),
}

pub State is store.Tables

fn key_of(part: Part) -> (Text, Text, Text) { (part.singer, part.song, part.voice.name) }

pub fn State.standing(self, part: Part) -> Standing {
  @standings.get(key_of(part)) else :not_started
}

pub fn State.set_standing(edit self, part: Part, standing: Standing) {
  key = key_of(part)
  if standing is :not_started { @standings.remove(key) } else { @standings.put(key, standing) }
}

pub fn State.attendance(self, day: Date, singer: Str) -> Attendance {
  @attendances.get((day, singer)) else :unanswered
}

pub fn State.is_present(self, day: Date, singer: Str) -> Bool {
  @attendance(day, singer) is :coming and @singers.get(singer) is some(row) and not row.has_left
}

// The brief's rule for a trio: three different people, all present, of whom one is learning their
// voice and the other two are steady in theirs.
pub fn State.is_sound(self, day: Date, trio: Trio) -> Bool {
  ByVoice { top, middle, bass } = trio.singers
  top != middle
    and top != bass
    and middle != bass
    and @can_take(day, trio, :top)
    and @can_take(day, trio, :middle)
    and @can_take(day, trio, :bass)
}

fn State.can_take(self, day: Date, trio: Trio, voice: Voice) -> Bool {
  part = Part { singer: trio.singers.of(voice), song: trio.song, voice }
  needed: Standing = if voice == trio.learning { :learning } else { :steady }
  @is_present(day, part.singer) and @standing(part) == needed
}

pub const database = saved_state.Database<State>.new()

// People sign in with an email address that they've shown is theirs. Their session is in a cookie.
pub const store_options: saved_state.Options = saved_state.Options {
  members: members.Options {
    token_transport: :cookie,
    names: :confirmed_emails,
    top_role: Role.teacher.rank(),  // so that a teacher who leaves can be removed by another
  },
}
