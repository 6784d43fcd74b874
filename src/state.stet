// What the server saves, and the only ways to reach what's private. rules.stet and
// invariants.stet have the rules that every change has to follow.
part rules, invariants

import time { Date, TimeOfDay }
import unicode
import server/members
import server/private_rows { Private }
import server/saved_state { Checks, Tx }
import server/store
import ../share/attendance { Attendance }
import ../share/progress { Outcome }
import ../share/voices { ByVoice, Part, Standing, Trio, Voice }
import ./names { UserName }
import ./roles { Role }
import ./slot_status { is_sung }
import ./soundness { is_sound }

// ## Singers

// Everyone who has an account is a singer, and that includes the teachers. Someone who has left is
// on no list and in no trio, but keeps their row, since past turns name them.
// `name` is as it was typed, and is private so that only `shown_name` can reach a screen.
pub type Singer { name: UserName, pub has_left: Bool = false }

pub Singer is store.Row

pub fn Singer.new(name: UserName) -> Singer { Singer { name } }

pub fn Singer.rename(edit self, name: UserName) { @name = name }

pub fn Singer.shown_name(self) -> Text { names.shown(@name) }

pub fn Singer.name_key(self) -> Text { names.key(@name) }

pub data SingerIndexes { name: store.Index<Text> }

pub SingerIndexes is store.Indexes<Text, Singer> {
  fn add_keys(edit self, _id: Text, singer: Singer) {
    if not singer.has_left { @name.add(singer.name_key()) }
  }
}

// ## Songs

// A form shows the message that follows each `where`.
pub type Title = Text
  where not it.is_blank() and it.char_count() <= 80, "Enter a title of up to 80 characters."

pub type ShortText = Text where it.char_count() <= 80, "Keep this to 80 characters."
pub type SongNotes = Text where it.char_count() <= 4_000, "Keep this to 4,000 characters."

pub type WebLink = Text
  where it.starts_with("https://") or it.starts_with("http://"),
    "Enter a link that starts with https://"

pub type RecordingLink = WebLink
  where it.size <= 500, "That link is too long. Is there a shorter one?"

pub data SongDetails {
  title: Title,
  georgian_title: ShortText = "",
  region: ShortText = "",
  notes: SongNotes = "",
  recording: RecordingLink? = none,
}

// A song is never deleted, so that one which is brought back still has everyone's standing.
pub data Song { details: SongDetails, is_put_away: Bool = false }

// Many regions have a song of their own under the same title, so it takes both to tell songs apart.
pub fn SongDetails.name_key(self) -> (Text, Text) {
  (unicode.name_key(@title), unicode.name_key(@region))
}

pub data SongIndexes { name: store.Index<(Text, Text)>, title: store.Index<Text> }

pub SongIndexes is store.Indexes<Text, Song> {
  fn add_keys(edit self, _id: Text, song: Song) {
    @name.add_unique(song.details.name_key())
    @title.add(song.details.name_key().0)
  }
}

// ## Rehearsals

pub type Note = Text where it.char_count() <= 300, "Keep the note to 300 characters."

pub data RehearsalDetails { starts: TimeOfDay, place: ShortText = "", note: Note = "" }

// Its day runs from midnight to midnight in `zone`, which is a name such as "Asia/Tbilisi". The
// first releases saved only the two moments.
pub data Rehearsal {
  details: RehearsalDetails,
  day_begins: Moment,
  day_ends: Moment,
  zone: Text? = none,
  is_canceled: Bool = false,
}

// ## Turns

// The note is the teacher's, for the learner to read.
pub data Turn { trio: Trio, outcome: Outcome, note: Note }

// `part` lets a singer's query ask whether a slot has been sung, without opening anyone's turn.
pub data TurnIndexes { learner: store.Index<Text>, part: store.Index<(Text, Text, Text)> }

pub TurnIndexes is store.Indexes<(Date, Text), Private<Turn>> {
  fn add_keys(edit self, _key: (Date, Text), turn: Private<Turn>) {
    @learner.add(turn.owner)
    @part.add(key_of(turn.read_for_index(@part).trio.part()))
  }
}

// ## Running orders

pub type Rounds = Int where 1 <= it <= 30, "Choose from 1 to 30 rounds."
pub type Rooms = Int where 1 <= it <= 6, "Choose from 1 to 6 rooms."

// Rounds and rooms are counted from 1.
pub data Slot { round: Int, room: Int, trio: Trio }

// `rounds` and `rooms` are what the teacher chose. The slots go by round and then by room, and an
// empty room has none. Whether one is sung, broken or waiting isn't saved.
pub data Order { rounds: Rounds, rooms: Rooms, slots: List<Slot> }

// ## The tables

// Other modules reach the last four tables only through the methods in this file, and main.stet
// says who may call those that read. `Private` rows wouldn't be enough, since a key alone gives
// away what someone is learning, or that they were there.
pub type State {
  // By account id.
  pub singers: store.Table<Text, Singer, store.InMemory, SingerIndexes> = store.Table(),
  pub songs: store.Table<Text, Song, store.InMemory, SongIndexes> = store.Table(),  // by id
  pub rehearsals: store.Table<Date, Rehearsal> = store.Table(),
  pub last_zone: Text? = none,  // the zone in which any teacher last scheduled

  // By singer, song and the voice's name. A part that hasn't been started has no row.
  standings: store.Table<(Text, Text, Text), Standing> = store.Table(),
  attendances: store.Table<(Date, Text), Attendance> = store.Table(),  // by day and singer

  // By day and id. Each turn's owner is its learner, and only access.stet and the rules look
  // inside.
  turns: store.Table<(Date, Text), Private<Turn>, store.InMemory, TurnIndexes> = store.Table(),
  orders: store.Table<Date, Order> = store.Table(),
}

pub State is store.Tables

// ## Reading what's private
// Give a method that's added here a claim in main.stet, unless it only calls these.

fn key_of(part: Part) -> (Text, Text, Text) { (part.singer, part.song, part.voice.name) }

pub fn State.standing(self, part: Part) -> Standing {
  // Many claims call this and `attendance`, so each is tied to the saved rows.
  claim result == (@standings.row((part.singer, part.song, part.voice.name)) else :not_started)

  @standings.get(key_of(part)) else :not_started
}

// The standing in each part that this singer has started.
pub fn State.standings_of(self, singer: Str) -> List<Standing> {
  @standings.all().under(singer).values()
}

pub fn State.attendance(self, day: Date, singer: Str) -> Attendance {
  claim result == (@attendances.row((day, singer)) else :unanswered)

  @attendances.get((day, singer)) else :unanswered
}

pub fn State.is_present(self, day: Date, singer: Str) -> Bool {
  @attendance(day, singer) is :coming and @singers.get(singer) is some(row) and not row.has_left
}

// Whether someone is present, and has this standing in a voice of a song. It's for claims, and
// reads the saved rows itself, so that it shares no mistake with the code that they check.
pub spec fn State.is_there_as(
  self,
  day: Date,
  singer: Text,
  song: Text,
  voice: Text,
  standing: Standing,
) -> Bool {
  @singers.row(singer)?.has_left == false
    and @attendances.row((day, singer)) == some(:coming)
    and @standings.row((singer, song, voice)) == some(standing)
}

pub type TurnRow = ((Date, Text), Private<Turn>)

// Oldest first.
pub fn State.turns_of(self, learner: Str) -> List<TurnRow> {
  claim every row in result { @learner_in(row.0.0, row.0.1) == learner }

  @turns.all_with_key(it => it.learner, learner).to_list()
}

// Oldest first.
pub fn State.turns_on(self, day: Date) -> List<TurnRow> {
  claim every learner: Text {
    result.any(it => it.1.owner == learner) == any id: Text { @learner_in(day, id) == learner }
  }

  rows = @turns.all().under(day).to_list()
  prove every row in rows { @learner_in(day, row.0.1) == row.1.owner }
  rows
}

// The day of each turn in this part, oldest first.
pub fn State.days_sung(self, part: Part) -> List<Date> {
  claim every day: Date { result.has(day) == @has_turn_in(day, part) }

  keys = @turns.all_with_key(it => it.part, key_of(part)).keys()
  prove every other: Part { (key_of(other) == key_of(part)) == (other == part) }
  prove every key: (Date, Text) {
    keys.has(key)
      == (@turns.row(key) is some(stored)
        and stored.read(private_rows.read_as(stored.owner)) is some(turn)
        and key_of(turn.trio.part()) == key_of(part))
  }

  keys.map(((day, _)) => day)
}

// Whether a saved turn of that day is in this part, for claims.
pub spec fn State.has_turn_in(self, day: Date, part: Part) -> Bool {
  any id: Text {
    @turns.row((day, id)) is some(stored)
      and stored.read(private_rows.read_as(stored.owner))?.trio.part() == part
  }
}

// Whose turn this is, for claims.
pub spec fn State.learner_in(self, day: Date, id: Text) -> Text? { @turns.row((day, id))?.owner }

pub fn State.turn_count(self, day: Date) -> Int { @turns.count_under(day) }

pub fn State.order_on(self, day: Date) -> Order? { @orders.get(day) }

// ## Changing what's private
// These return nothing, so that they give nothing away.

pub fn State.set_standing(edit self, part: Part, standing: Standing) {
  key = key_of(part)
  if standing is :not_started { @standings.remove(key) } else { @standings.put(key, standing) }
}

pub fn State.set_attendance(edit self, day: Date, singer: Str, attendance: Attendance) {
  @attendances.put((day, singer), attendance)
}

pub fn State.remove_attendances(edit self, day: Date) { _ = @attendances.remove_range(:under(day)) }

pub fn State.add_turn(edit self, day: Date, id: Str, turn: Turn) {
  @turns.insert((day, id), Private(turn.trio.part().singer, turn))
}

pub fn State.remove_turn(edit self, day: Date, id: Str) { @turns.remove((day, id)) }

pub fn State.set_order(edit self, day: Date, order: Order) { @orders.put(day, order) }

pub fn State.remove_order(edit self, day: Date) { @orders.remove(day) }

// ## Opening the store

pub const database = saved_state.Database<State>.new()

// People sign in with an email address that they've shown is theirs. Their session is in a cookie.
pub const store_options: saved_state.Options = saved_state.Options {
  members: members.Options {
    token_transport: :cookie,
    names: :confirmed_emails,
    top_role: Role.teacher.rank(),  // so that a teacher who leaves can be removed by another
  },
}
