// These tests break each rule on purpose. The mutations never do, so nothing else would notice if a
// rule were weakened or removed.

import system
import ../share/voices { Voice }

// Ana is learning the middle voice of a song. Nino is steady in its top, and Gio in its bass. All
// three are coming to a rehearsal.
fn sample_state() -> State {
  var sample = State {}
  for id in ["tamar", "ana", "nino", "gio"] { sample.singers.put(id, Singer { name: "Someone" }) }
  sample.songs.put("song", Song { details: SongDetails { title: "Tsintskaro" } })
  sample.set_standing(part_of("nino", :top), :steady)
  sample.set_standing(part_of("ana", :middle), :learning)
  sample.set_standing(part_of("gio", :bass), :steady)
  sample.rehearsals.put(first_day, rehearsal_from(Moment.epoch()))
  for id in ["ana", "nino", "gio"] { sample.attendances.put((first_day, id), :coming) }
  sample
}

const first_day = Date { year: 1970, month: 1, day: 1 }

fn rehearsal_from(day_begins: Moment) -> Rehearsal {
  details = RehearsalDetails { starts: TimeOfDay { hour: 19, minute: 0, second: 0, ms: 0 } }
  Rehearsal { details, day_begins, day_ends: day_begins + 24h }
}

fn part_of(singer: Str, voice: Voice) -> Part { Part { singer, song: "song", voice } }

// Returns the name of the rule that refuses this edit by `user_id`, if one does. Tamar is the
// teacher.
fn broken_rule(
  user_id: Str,
  before: State,
  now: Moment = Moment.epoch(),
  make_edit: fn(edit State),
) -> Text? {
  role: Role = if user_id == "tamar" { :teacher } else { :singer }
  var after = copy before, tx = saved_state.fake_tx(user_id, now, role.rank())
  make_edit(edit after)
  saved_state.run_rules(before, after, edit tx)
  tx.broken_rule.map(rule => "{rule.text()}")
}

// Returns whether the rules let `user_id` make this edit to the sample.
fn is_allowed(user_id: Str, now: Moment = Moment.epoch(), make_edit: fn(edit State)) -> Bool {
  broken_rule(user_id, sample_state(), now, make_edit) is none
}

fn sample_after(make_edit: fn(edit State)) -> State {
  var sample = sample_state()
  make_edit(edit sample)
  sample
}

test "everyone changes only their own name" {
  renamed = Singer { name: "Anano" }
  for id in ["ana", "tamar"] { expect is_allowed(id, db => db.singers.put(id, renamed)) }
  expect not is_allowed(each("gio", "tamar"), db => db.singers.put("ana", renamed))
}

fn set_has_left(edit db: State, id: Str, has_left: Bool) {
  _ = db.singers.update(id, singer => { singer.has_left = has_left })
}

test "a singer can't mark themselves as having left or come back, or remove their own row" {
  rule = "a singer changes only their own name"
  has_left = each(true, false)
  before = sample_after(db => set_has_left(edit db, "ana", not has_left))
  expect broken_rule("ana", before, db => set_has_left(edit db, "ana", has_left)) == rule
  expect broken_rule("ana", before, db => db.singers.remove("ana")) == rule

  newcomer = Singer { name: "Keti", has_left: true }
  expect broken_rule("keti", before, db => db.singers.put("keti", newcomer)) == rule
}

test "even a teacher can't remove a singer's row" {
  expect broken_rule("tamar", sample_state(), db => db.singers.remove("ana"))
    == "a singer's row is never removed"
}

type AccountState = enabled | disabled | gone

test "a singer has left just when their account is disabled or gone" {
  account = each(AccountState.enabled, AccountState.disabled, AccountState.gone)
  (has_left, is_new) = (each(true, false), each(true, false))
  var tx = saved_state.fake_tx("tamar", Moment.epoch(), Role.teacher.rank())
  id = copy members.add_account(edit tx, "keti@example.com", members.no_password(), database).id
  if account is :disabled {
    members.disable(edit tx, id, members.allowed_by_app(), database)
  }

  if account is :gone {
    members.remove_account(edit tx, id, members.allowed_by_app(), database)
  }

  var before = State {}
  if not is_new {
    before.singers.put(id, Singer { name: "Keti", has_left: not has_left })
  }

  var after = copy before
  after.singers.put(id, Singer { name: "Keti", has_left })
  saved_state.run_rules(before, after, edit tx)
  expect (tx.broken_rule is none) == (has_left == (account is not :enabled))
}

// An account with no password counts as invited, and making one takes a store.
fn some_password() -> members.PasswordHash {
  with Fs, Disk, FileInfo, FileControl = system.FakeDisk.new() {
    with saved_state.Store = database.open(store_options) {
      members.hash_password("a-password", database)
    }
  }
}

test "a teacher isn't disabled or made a singer while anyone is invited to be one" {
  (is_disabling, invited_as) = (each(true, false), each(Role.singer, Role.teacher))
  var tx = saved_state.fake_tx("tamar", Moment.epoch(), Role.teacher.rank())
  eka = copy members.add_account(edit tx, "eka@example.com", some_password(), database).id
  mari = copy members.add_account(edit tx, "mari@example.com", members.no_password(), database).id
  members.set_role(edit tx, eka, Role.teacher.rank(), members.allowed_by_app(), database)
  members.set_role(edit tx, mari, invited_as.rank(), members.allowed_by_app(), database)

  var before = State {}
  before.singers.put(eka, Singer { name: "Eka" })
  var after = copy before
  if is_disabling {
    members.disable(edit tx, eka, members.allowed_by_app(), database)
    set_has_left(edit after, eka, true)
  } else {
    members.set_role(edit tx, eka, Role.singer.rank(), members.allowed_by_app(), database)
  }

  saved_state.run_rules(before, after, edit tx)
  expect (tx.broken_rule is none) == (invited_as is :singer)
}

test "a song isn't given a link that can't be opened, though it may keep one" {
  song = Song { details: SongDetails { title: "Chakrulo", recording: "https://a,b" } }
  expect broken_rule("tamar", sample_state(), db => db.songs.put(each("song", "another"), song))
    == "a song's new link is one that can be opened"

  (before, put_away) =
    (sample_after(db => db.songs.put("song", song)), Song { ..song, is_put_away: true })
  expect broken_rule("tamar", before, db => db.songs.put("song", put_away)) is none
}

test "only a teacher changes the songs" {
  song = Song { details: SongDetails { title: "Chakrulo" } }
  id = each("song", "another")
  expect is_allowed("tamar", db => db.songs.put(id, song))
  expect not is_allowed("ana", db => db.songs.put(id, song))
  expect broken_rule("ana", sample_state(), db => db.songs.remove("song"))
    == "only a teacher changes the songs"
}

test "only a teacher changes the rehearsals" {
  var later = rehearsal_from(Moment.epoch())
  later.details.starts.hour = 20
  expect is_allowed("tamar", db => db.rehearsals.put(first_day, later))
  expect not is_allowed("ana", db => db.rehearsals.put(first_day, later))
  expect broken_rule("ana", sample_state(), db => db.rehearsals.remove(first_day))
    == "only a teacher changes the rehearsals"
}

test "only a teacher says who is steady" {
  (anas, gios) = (part_of("ana", each(:middle, :top)), part_of("gio", :bass))
  expect is_allowed("tamar", db => db.set_standing(anas, :steady))
  expect not is_allowed("ana", db => db.set_standing(anas, :steady))

  lower: Standing = each(:learning, :not_started)
  expect is_allowed("tamar", db => db.set_standing(gios, lower))
  expect not is_allowed("gio", db => db.set_standing(gios, lower))
}

test "a singer changes only their own requests" {
  (top, middle) = (part_of("ana", :top), part_of("ana", :middle))
  expect is_allowed(each("ana", "tamar"), db => db.set_standing(top, :learning))
  expect is_allowed("ana", db => db.set_standing(middle, :not_started))
  expect not is_allowed("gio", db => db.set_standing(top, :learning))
  expect not is_allowed("gio", db => db.set_standing(middle, :not_started))
}

test "a singer changes only their own attendance, and only until the day is over" {
  anas = (first_day, "ana")
  expect is_allowed(each("ana", "tamar"), db => db.attendances.put(anas, :away))
  expect not is_allowed("gio", db => db.attendances.put(anas, :away))
  expect not is_allowed("gio", db => db.attendances.remove(anas))

  midnight = Moment.epoch() + 24h
  expect not is_allowed("ana", midnight, db => db.attendances.put(anas, :away))
  expect is_allowed("tamar", midnight, db => db.attendances.put(anas, :away))
}

fn record(edit db: State, top: Str = "nino", bass: Str = "gio", owner: Str = "ana") {
  singers = ByVoice<Text> { top, middle: "ana", bass }
  turn = Turn { trio: Trio { song: "song", learning: :middle, singers }, outcome: :held, note: "" }
  db.turns.put((first_day, "new"), Private(owner, turn))
}

test "only a teacher records or removes a turn" {
  expect is_allowed("tamar", db => record(edit db))
  expect not is_allowed(each("ana", "gio"), db => record(edit db))

  sung = sample_after(db => record(edit db))
  expect broken_rule("tamar", sung, db => db.turns.remove((first_day, "new"))) is none
  expect broken_rule("ana", sung, db => db.turns.remove((first_day, "new")))
    == "only a teacher records or removes a turn"
}

test "a turn is its learner's, in a sound trio, and not before the day" {
  expect not is_allowed("tamar", db => record(edit db, owner: "gio"))
  expect not is_allowed("tamar", db => record(edit db, top: "gio", bass: "nino"))
  expect not is_allowed("tamar", Moment.epoch() - 1s, db => record(edit db))
  expect not is_allowed("tamar", db => {
    db.attendances.put((first_day, each("ana", "nino", "gio")), :away)
    record(edit db)
  })

  expect not is_allowed("tamar", db => {
    db.set_standing(part_of("nino", :bass), :steady)
    record(edit db, bass: "nino")
  })
}

fn put_song_away(edit db: State) {
  _ = db.songs.update("song", song => { song.is_put_away = true })
}

fn cancel(edit db: State) {
  _ = db.rehearsals.update(first_day, rehearsal => { rehearsal.is_canceled = true })
}

fn remove_with_answers(edit db: State) {
  db.rehearsals.remove(first_day)
  _ = db.attendances.remove_range(:under(first_day))
}

test "a song that's put away gets no turns, but keeps those that it has" {
  expect broken_rule("tamar", sample_after(db => put_song_away(edit db)), db => record(edit db))
    == "a song that's put away gets no turns"
  expect broken_rule("tamar", sample_after(db => record(edit db)), db => put_song_away(edit db))
    is none
}

test "a turn is never edited" {
  sung = sample_after(db => {
    db.set_standing(part_of("tamar", :top), :steady)
    db.attendances.put((first_day, "tamar"), :coming)
    record(edit db)
  })

  expect broken_rule("tamar", sung, db => record(edit db, top: "tamar")) == "a turn is never edited"
}

test "a canceled rehearsal gets no turns" {
  expect broken_rule("tamar", sample_after(db => cancel(edit db)), db => record(edit db))
    == "a turn is in a rehearsal that's on"
}

test "a rehearsal can be canceled or removed only while it has no turns" {
  expect is_allowed("tamar", db => cancel(edit db))
  expect is_allowed("tamar", db => remove_with_answers(edit db))

  sung = sample_after(db => record(edit db))
  rule = "a rehearsal that has turns isn't canceled or removed"
  expect broken_rule("tamar", sung, db => cancel(edit db)) == rule
  expect broken_rule("tamar", sung, db => remove_with_answers(edit db)) == rule
}

test "no answer is left without its rehearsal" {
  expect broken_rule("tamar", sample_state(), db => db.rehearsals.remove(first_day))
    == "a rehearsal's answers are removed with it"

  next_day = Date { ..first_day, day: 2 }
  expect broken_rule("tamar", sample_state(), db => db.attendances.put((next_day, "ana"), :coming))
    == "an answer is about a rehearsal"
}

test "a song is never deleted" {
  expect broken_rule("tamar", sample_state(), db => db.songs.remove("song"))
    == "a song is never deleted"
}

test "a rehearsal's day is never moved" {
  var moved = rehearsal_from(Moment.epoch())
  if each(true, false) { moved.day_begins += 1h } else { moved.day_ends += 1h }
  expect broken_rule("tamar", sample_state(), db => db.rehearsals.put(first_day, moved))
    == "a rehearsal's day is never moved"
}

test "a rehearsal's zone is never changed" {
  moved = Rehearsal { ..rehearsal_from(Moment.epoch()), zone: "Europe/London" }
  expect broken_rule("tamar", sample_state(), db => db.rehearsals.put(first_day, moved))
    == "a rehearsal's day is never moved"
}

test "only a teacher changes the offered zone" {
  expect is_allowed("tamar", db => { db.last_zone = "UTC" })
  expect not is_allowed("ana", db => { db.last_zone = "UTC" })
}

test "a new rehearsal has a zone, which is offered next" {
  zones: List<Text?> = [none, "UTC", "Europe/London"]
  (zone, offered) = (zones[each(0..3)], zones[each(0..3)])
  is_saved = is_allowed("tamar", db => {
    rehearsal = Rehearsal { ..rehearsal_from(Moment.epoch() + 24h), zone }
    db.rehearsals.put(Date { ..first_day, day: 2 }, rehearsal)
    db.last_zone = offered
  })

  expect is_saved == (zone is not none and zone == offered)
}

test "a song that's put away gets no requests, though one can be withdrawn or a mark given" {
  (shelved, top) = (sample_after(db => put_song_away(edit db)), part_of("ana", :top))
  expect broken_rule("ana", shelved, db => db.set_standing(top, :learning))
    == "a song that's put away gets no requests"
  expect broken_rule("ana", shelved, db => db.set_standing(part_of("ana", :middle), :not_started))
    is none
  expect broken_rule("tamar", shelved, db => db.set_standing(top, :steady)) is none
}

test "a singer doesn't answer for a canceled rehearsal" {
  canceled = sample_after(db => cancel(edit db))
  anas = (first_day, "ana")
  expect broken_rule("ana", canceled, db => db.attendances.put(anas, :away))
    == "a singer doesn't answer for a canceled rehearsal"
  expect broken_rule("tamar", canceled, db => db.attendances.put(anas, :away)) is none
}

// ## Running orders

fn slot_in(
  round: Int,
  room: Int,
  top: Str = "nino",
  middle: Str = "ana",
  bass: Str = "gio",
) -> Slot {
  singers = ByVoice<Text> { top, middle, bass }
  Slot { round, room, trio: Trio { song: "song", learning: :middle, singers } }
}

fn save_order(edit db: State, slots: [Slot] = [slot_in(1, 1)], day: Date = first_day) {
  db.set_order(day, Order { rounds: 2, rooms: 2, slots })
}

test "only a teacher changes an order" {
  expect is_allowed("tamar", db => save_order(edit db))
  expect broken_rule("ana", sample_state(), db => save_order(edit db))
    == "only a teacher changes an order"
}

test "an order isn't saved late or for a canceled rehearsal, nor removed by itself" {
  rule = "an order only changes while its rehearsal is on and isn't over, and only goes with it"
  midnight = Moment.epoch() + 24h
  expect is_allowed("tamar", midnight - 1ms, db => save_order(edit db))
  expect broken_rule("tamar", sample_state(), midnight, db => save_order(edit db)) == rule
  expect broken_rule("tamar", sample_after(db => cancel(edit db)), db => save_order(edit db))
    == rule
  expect broken_rule(
    "tamar",
    sample_after(db => save_order(edit db)),
    db => db.remove_order(first_day),
  ) == rule
}

test "a new slot is sound, though one that has broken may stay" {
  is_put_away = each(true, false)
  var broken = sample_state()
  if is_put_away {
    put_song_away(edit broken)
  } else {
    broken.set_attendance(first_day, "gio", :away)
  }

  expect broken_rule("tamar", broken, db => save_order(edit db))
    == "a new slot is a sound trio, in a song that's in use"

  save_order(edit broken, [slot_in(1, 1), slot_in(2, 1, middle: "tamar")])
  expect broken_rule("tamar", broken, db => save_order(edit db)) is none
}

test "a sung slot never moves, though it may stay or be dropped" {
  elsewhere = [each(slot_in(2, 1), slot_in(1, 2))]
  var planned = sample_after(db => save_order(edit db))
  expect broken_rule("tamar", planned, db => save_order(edit db, elsewhere)) is none

  record(edit planned)
  expect broken_rule("tamar", planned, db => save_order(edit db, elsewhere))
    == "a sung slot never moves"
  expect broken_rule("tamar", planned, db => save_order(edit db, [])) is none
  expect broken_rule("tamar", planned, db => {
    db.set_order(first_day, Order { rounds: 3, rooms: 1, slots: [slot_in(1, 1)] })
  }) is none
}

test "saving an order changes no standing, answer or turn" {
  expect broken_rule("tamar", sample_state(), db => {
    save_order(edit db)
    match each(0..3) {
      0 => db.set_standing(part_of("tamar", :top), :steady)
      1 => db.set_attendance(first_day, "tamar", :coming)
      else => record(edit db)
    }
  }) == "saving an order changes no standing, answer or turn"
}

test "no order is left without its rehearsal" {
  planned = sample_after(db => save_order(edit db))
  expect broken_rule("tamar", planned, db => remove_with_answers(edit db))
    == "a rehearsal's order is removed with it"
  expect broken_rule("tamar", planned, db => {
    remove_with_answers(edit db)
    db.remove_order(first_day)
  }) is none

  expect broken_rule("tamar", sample_state(), db => save_order(edit db, [], Date {
    ..first_day,
    day: 2,
  })) == "an order is for a rehearsal"
}

test "nobody has two slots in a round, no room has two, and no part has two in an order" {
  // With these, there's a second trio that has none of the first's singers.
  larger = sample_after(db => {
    for (id, voice) in [(Text("eka"), Voice.top), ("dato", :middle), ("luka", :bass)] {
      db.singers.put(id, Singer { name: "Someone" })
      db.set_attendance(first_day, id, :coming)
      db.set_standing(part_of(id, voice), if voice is :middle { :learning } else { :steady })
    }

    for voice in [Voice.top, Voice.bass] { db.set_standing(part_of("ana", voice), :steady) }
  })

  fair = each(slot_in(1, 2, "eka", "dato", "luka"), slot_in(2, 1, middle: "dato"))
  expect broken_rule("tamar", larger, db => save_order(edit db, [slot_in(1, 1), fair])) is none

  clashing = each(
    slot_in(1, 1, "eka", "dato", "luka"),
    slot_in(1, 2, "nino", "dato", "luka"),
    slot_in(1, 2, "eka", "dato", "gio"),
    slot_in(1, 2, "ana", "dato", "luka"),
    slot_in(2, 1, "eka", "ana", "luka"),
  )
  expect broken_rule("tamar", larger, db => save_order(edit db, [slot_in(1, 1), clashing]))
    == "nobody has two slots in a round, no room has two, and no part has two in an order"
}
