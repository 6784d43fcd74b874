// Takes generated steps on the real server and on a plain model of NOTES.md. After each, it
// compares whether the step was accepted, and what the teacher and each singer are shown.
import calls { Seen }
import time { Date }
import server/scenarios { TestClient, kill, start, wait }
import ../share/attendance { Attendance }
import ../share/progress { Outcome }
import ../share/voices { ByVoice, Part, Standing, Trio, Voice, by_voice }
import ./alphabet
import ./board
import ./helpers/accounts { rename, signed_in }
import ./helpers/dates { march }
import ./helpers/order_model { Evening }
import ./helpers/sample_choir { Singer, coming }
import ./helpers/teaching { add_song, schedule_on, seen_move }
import ./main { play }
import ./my_parts
import ./my_rehearsals
import ./my_slots
import ./orders { Rooms, Rounds }
import ./people
import ./rehearsals
import ./running_order
import ./songs
import ./standings { Mark }
import ./state { Slot }
import ./turns

// With so few of each, the steps often meet. Songs are in alphabetical order.
type Who = ana | gio | luka | nino
type Song = nana | suliko
type Day = first | second

// Every step is taken soon after 09:00 UTC, when it's still the day before in Honolulu.
table Zone | iana: Str          | days_behind: Int {
  utc      | "UTC"              | 0
  honolulu | "Pacific/Honolulu" | 1
}

// Names that are the same have the same `reads_as`. The first four are those that they join with.
table Name | typed: Str                | reads_as: Str {
  ana      | "ana"                     | "ana"
  gio      | "gio"                     | "gio"
  luka     | "luka"                    | "luka"
  nino     | "nino"                    | "nino"
  shouted  | " NINO "                  | "nino"
  nino_b   | "Nino B"                  | "nino b"
  spaced   | "nino  b"                 | "nino b"
  forged   | "nino (nino@example.com)" | "nino (nino@example.com)"
  teacher  | "teacher"                 | "teacher"
  padded   | "nino\u{2800}"            | "nino"
  turned   | "\u{202e}onin"            | "onin"
}

fn Name.shown(self) -> Str {
  if self is :padded | :turned { @reads_as } else { @typed }
}

data ModelPart { who: Who, song: Song, voice: Voice }
data ModelTrio { song: Song, learning: Voice, singers: ByVoice<Who> }
data ModelTurn { day: Day, trio: ModelTrio, outcome: Outcome }

// A round and a room. The first ones are where the slots are.
type FirstRounds = Int where 1 <= it <= 4
type FirstRooms = Int where 1 <= it <= 2
type Spot = (FirstRounds, FirstRooms)

type Step =
  | ask(ModelPart)
  | withdraw(ModelPart)
  | mark(ModelPart, Standing)
  | answer(Who, Day, Attendance)
  | correct(Who, Day, Attendance)
  | rename(Who, Name)
  | set_disabled(Who, Bool)
  | set_put_away(Song, Bool)
  | schedule(Day, Zone)
  | set_canceled(Day, Bool)
  | remove_rehearsal(Day)
  | record(ModelTurn)
  | record_sound(day: Day, pick: u8, outcome: Outcome)  // since a drawn trio is seldom sound
  | remove_newest_turn(Day)
  | plan(day: Day, rounds: Rounds, rooms: Rooms, may_replace: Bool)
  | repair(Day)
  | move(day: Day, source: Spot, target: Spot)
  | wait_a_day
  | restart

type Steps = List<Step> where it.size <= 16

// ## The model

data Model {
  standings: Map<ModelPart, Standing> = Map(),
  answers: Map<(Day, Who), Attendance> = Map(),
  is_canceled: Map<Day, Bool> = Map(),  // for the days that have a rehearsal
  zones: List<Zone> = [:utc, :utc],     // by day
  last_zone: Zone = :utc,
  names: List<Name> = [:ana, :gio, :luka, :nino],
  disabled: Set<Who> = Set(),
  put_away: Set<Song> = Set(),
  turns: List<ModelTurn> = [],
  orders: Map<Day, List<Slot>> = Map(),
  order_sizes: Map<Day, (Int, Int)> = Map(),  // rounds and rooms
  today: Int = 0,
}

fn Model.standing(self, part: ModelPart) -> Standing { @standings.get(part) else :not_started }

fn Model.answer(self, day: Day, who: Who) -> Attendance {
  @answers.get((day, who)) else :unanswered
}

fn Model.is_on(self, day: Day) -> Bool { @is_canceled.get(day) == false }

// How many days it is until a rehearsal, by its own clock.
fn Model.days_until(self, day: Day) -> Int { Int(day) - @today + @zones[Int(day)].days_behind }

fn Model.is_there(self, day: Day, who: Who) -> Bool {
  @answer(day, who) is :coming and not @disabled.has(who)
}

fn Model.is_learner(self, day: Day, who: Who) -> Bool {
  @is_there(day, who) and @standings.any((part, standing) => {
    part.who == who and standing is :learning and not @put_away.has(part.song)
  })
}

fn Model.name(self, who: Who) -> Name { @names[Int(who)] }

// The teacher is called "Teacher", and never leaves.
fn Model.is_shared(self, who: Who) -> Bool {
  @name(who) is :forged | :teacher or Who.all.any(other => {
    other != who and not @disabled.has(other) and @name(other).reads_as == @name(who).reads_as
  })
}

fn Model.label(self, who: Who) -> Text {
  shown = @name(who).shown()
  if @is_shared(who) { "{shown} ({who.name}@example.com)" } else { Text(shown) }
}

fn Model.label_in_turn(self, who: Who) -> Text {
  if @is_shared(who) and @disabled.has(who) { "{@name(who).shown()} (left)" } else { @label(who) }
}

// Those who haven't left, as they're listed.
fn Model.in_choir(self) -> List<Who> {
  Who.all
    .filter(who => not @disabled.has(who))
    .sorted_by(who => alphabet.sort_key(@name(who).shown()))
}

fn learners_part(trio: ModelTrio) -> ModelPart {
  ModelPart { who: trio.singers.of(trio.learning), song: trio.song, voice: trio.learning }
}

// Every trio that could sing on that day.
fn Model.trios(self, day: Day) -> List<ModelTrio> {
  var found = List<ModelTrio>()
  if not @is_on(day) { return found }
  there = Who.all.filter(who => @is_there(day, who))
  for top in there {
    for middle in there {
      for bass in there {
        if Set.of([top, middle, bass]).size < 3 { continue }
        singers = ByVoice { top, middle, bass }
        for song in Song.all {
          standings =
            Voice.all.map(voice => @standing(ModelPart { who: singers.of(voice), song, voice }))
          learner_at = standings.find(:learning) else continue
          if standings.count(it => it is :steady) == 2 and not @put_away.has(song) {
            found.push(ModelTrio { song, learning: Voice.all[learner_at], singers })
          }
        }
      }
    }
  }

  found
}

// In an order, the names of the cases stand for the ids.
fn with_ids(trio: ModelTrio) -> Trio {
  singers = by_voice(voice => Text(trio.singers.of(voice).name))
  Trio { song: trio.song.name, learning: trio.learning, singers }
}

fn who_is(id: Str) -> Who { Who.from_name(id) else panic("that's nobody") }

fn without_ids(trio: Trio) -> ModelTrio {
  song = Song.from_name(trio.song) else panic("that's no song")
  ModelTrio {
    song,
    learning: trio.learning,
    singers: by_voice(voice => who_is(trio.singers.of(voice))),
  }
}

fn Model.evening(self, day: Day) -> Evening {
  Evening {
    day: Int(day),
    roll: @in_choir().map(who => Text(who.name)),
    sound: @trios(day).map(with_ids),
    turns: @turns.map(it => (Int(it.day), with_ids(it.trio))),
  }
}

fn Model.moved(self, day: Day, source: Spot, target: Spot) -> List<Slot>? {
  @evening(day).move(try @orders.get(day), try @order_sizes.get(day), source, target)
}

fn Model.allows(self, step: Step) -> Bool {
  match step {
    :ask(part) => @allows_request(part) and not @put_away.has(part.song)
    :withdraw(part) => @allows_request(part)
    :answer(who, day, _) => not @disabled.has(who) and @is_on(day) and @days_until(day) >= 0
    :correct(_, day, _) => @is_canceled.has(day)
    :rename(who, _) => not @disabled.has(who)
    :schedule(day, zone) => not @is_canceled.has(day) and @today - zone.days_behind <= Int(day)
    :set_canceled(day, is_canceled) =>
      @is_canceled.has(day) and not (is_canceled and @turns.any(it => it.day == day))
    :remove_rehearsal(day) => not @is_on(day)
    :record(turn) => @days_until(turn.day) <= 0 and @trios(turn.day).has(turn.trio)
    :plan(day, _, _, may_replace) =>
      @is_on(day) and @days_until(day) >= 0 and (may_replace or not @orders.has(day))
    :repair(day) => @is_on(day) and @days_until(day) >= 0 and @orders.has(day)
    :move(day, source, target) =>
      @is_on(day) and @days_until(day) >= 0 and @moved(day, source, target) is not none
    else => true
  }
}

fn Model.allows_request(self, part: ModelPart) -> Bool {
  not @disabled.has(part.who) and @standing(part) is not :steady
}

fn Model.apply(edit self, step: Step) {
  match step {
    :ask(part) => @standings[part] = :learning
    :withdraw(part) => @standings[part] = :not_started
    :mark(part, standing) => @standings[part] = standing
    :answer(who, day, answer) | :correct(who, day, answer) => @answers[(day, who)] = answer
    :rename(who, name) => @names[Int(who)] = name
    :set_disabled(who, is_disabled) => _ = if is_disabled {
      @disabled.add(who)
    } else {
      @disabled.swap_remove(who)
    }
    :set_put_away(song, is_put_away) => _ = if is_put_away {
      @put_away.add(song)
    } else {
      @put_away.swap_remove(song)
    }
    :schedule(day, zone) => {
      @is_canceled[day] = false
      @zones[Int(day)] = zone
      @last_zone = zone
    }
    :set_canceled(day, is_canceled) => @is_canceled[day] = is_canceled
    :remove_rehearsal(day) => {
      _ = (@is_canceled.swap_remove(day), @orders.swap_remove(day))
      for who in Who.all { @answers[(day, who)] = :unanswered }
    }
    :record(turn) => @turns.push(turn)
    :remove_newest_turn(day) => if @turns.find_last_where(it => it.day == day) is some(at) {
      _ = @turns.remove(at)
    }
    :plan(day, rounds, rooms, _) => {
      @orders[day] = @evening(day).plan(rounds, rooms)
      @order_sizes[day] = (rounds, rooms)
    }
    :move(day, source, target) =>
      @orders[day] = @moved(day, source, target) else panic("it's allowed")
    :repair(day) => @orders[day] = @evening(day).repair(@orders.get(day) else panic("it has one"))
    :wait_a_day => @today += 1
    :record_sound(..) | :restart => {}
  }
}

// ## The server

// The same choir as the model has, on the real server.
data Real { tamar: TestClient, singers: List<Singer>, song_ids: List<Text> }

fn date_of(day: Day) -> Date { march(1 + Int(day)) }
fn Real.id(self, who: Who) -> Text { @singers[Int(who)].id }
fn Real.client(self, who: Who) -> TestClient { @singers[Int(who)].client }
fn Real.song(self, song: Song) -> Text { @song_ids[Int(song)] }

fn Real.part(self, part: ModelPart) -> Part {
  Part { singer: @id(part.who), song: @song(part.song), voice: part.voice }
}

// `model` is as it was before this step.
fn Real.send(edit self, model: Model, step: Step) {
  match step {
    :ask(part) => @client(part.who).send(Server.my_parts.ask(@song(part.song), part.voice))
    :withdraw(part) =>
      @client(part.who).send(Server.my_parts.withdraw(@song(part.song), part.voice))
    :mark(part, standing) => {
      seen = Seen.of(Mark { part: @part(part), standing: model.standing(part) })
      @tamar.send(Server.standings.set(seen, standing))
    }
    :answer(who, day, answer) =>
      @client(who).send(Server.my_rehearsals.answer(date_of(day), answer))
    :correct(who, day, answer) =>
      @tamar.send(Server.board.set_attendance(@id(who), date_of(day), answer))
    :rename(who, name) => rename(@client(who), name.typed)
    :set_disabled(who, is_disabled) => {
      _ = @tamar.send(Server.people.set_disabled(@id(who), is_disabled))
      if model.disabled.has(who) and not is_disabled {
        @singers[Int(who)].client = signed_in(who.name)
      }
    }
    :set_put_away(song, is_put_away) =>
      @tamar.send(Server.songs.set_put_away(@song(song), is_put_away))
    :schedule(day, zone) => _ = schedule_on(@tamar, date_of(day), zone: zone.iana)
    :set_canceled(day, is_canceled) =>
      @tamar.send(Server.rehearsals.set_canceled(date_of(day), is_canceled))
    :remove_rehearsal(day) => @tamar.send(Server.rehearsals.remove(date_of(day)))
    :record(ModelTurn { day, trio, outcome }) => {
      singers = by_voice(voice => @id(trio.singers.of(voice)))
      sent = Trio { song: @song(trio.song), learning: trio.learning, singers }
      @tamar.send(Server.turns.record(date_of(day), sent, outcome, ""))
    }
    :remove_newest_turn(day) => if model.turns.any(it => it.day == day) {
      newest = copy @tamar.send(Server.board.on_day(date_of(day))).turns[0].id
      @tamar.send(Server.turns.remove(date_of(day), newest))
    }
    :plan(day, rounds, rooms, may_replace) =>
      @tamar.send(Server.orders.plan(date_of(day), rounds, rooms, may_replace))
    :repair(day) => @tamar.send(Server.orders.repair(date_of(day)))
    :move(day, source, target) =>
      @tamar.send(Server.orders.move(date_of(day), seen_move(@tamar, date_of(day), source, target)))
    :wait_a_day => wait(24h)
    :restart => {
      kill()
      start([])
    }
    :record_sound(..) => {}
  }
}

// ## Comparing them

fn Real.check_turns(
  self,
  shown: [turns.TurnInfo],
  expected: [ModelTurn],
  name_for: fn(Who) -> Text,
) {
  expect shown.map(it => (it.day, it.part, it.names, it.outcome))
    == expected.sorted_by(it => Int(it.day)).reversed().map(turn => {
      names = by_voice(voice => name_for(turn.trio.singers.of(voice)))
      (date_of(turn.day), @part(learners_part(turn.trio)), names, turn.outcome)
    })
}

// Each rehearsal is on just one of the teacher's two lists.
fn Real.check_lists(self, model: Model) {
  coming_up = @tamar.send(Server.my_rehearsals.list()).map(it => it.info.day)
  earlier = @tamar.send(Server.board.earlier()).map(it => it.day)
  expect (earlier + coming_up).sorted()
    == Day.all.filter(day => model.is_canceled.has(day)).map(date_of)
}

fn Real.check_board(self, model: Model, day: Day) {
  if not model.is_canceled.has(day) {
    expect @tamar.send(Server.board.on_day(date_of(day))) fails e and e.kind is :not_found
    return
  }

  shown = @tamar.send(Server.board.on_day(date_of(day)))
  expect Set.of(shown.roll.map(it => it.person.label)).size == shown.roll.size
  expect shown.roll
      .filter(it => not it.person.label.starts_with("Teacher"))
      .map(it => (it.person.id, it.person.label, it.attendance))
    == model.in_choir().map(who => (@id(who), model.label(who), model.answer(day, who)))
  @check_turns(
    shown.turns,
    model.turns.filter(it => it.day == day),
    who => model.label_in_turn(who),
  )

  possible = model.trios(day)
  var ready = List<(Part, Int, Int, Int)>(), shortages = List<Part>()
  for song in Song.all {
    if model.put_away.has(song) or not model.is_on(day) { continue }
    for who in model.in_choir() {
      for voice in Voice.all {
        part = ModelPart { who, song, voice }
        if model.standing(part) is not :learning or not model.is_there(day, who) { continue }
        trio_count = possible.count(it => learners_part(it) == part)
        sung = model.turns.filter(it => learners_part(it.trio) == part)
        held = sung.count(it => it.outcome is :held)
        if trio_count == 0 {
          shortages.push(@part(part))
        } else {
          ready.push((@part(part), trio_count, held, sung.size))
        }
      }
    }
  }

  expect shown.cards.ready.map(it => (it.part, it.trio_count, it.progress.held, it.progress.total))
    == ready
  expect shown.cards.shortages.map(it => it.part) == shortages
  @check_order(shown.order, model, day)
}

fn Real.check_order(self, shown: running_order.RunningOrder?, model: Model, day: Day) {
  expect (shown is not none) == (model.orders.has(day) and model.is_on(day))
  (some(order), some(slots)) = (shown, model.orders.get(day)) else return
  evening = model.evening(day)
  expect order.next_round
    == slots.filter(it => evening.status(it) is :waiting).map(it => it.round).min()
  learners = Who.all.filter(who => model.is_learner(day, who)).map(who => Text(who.name))
  expect order.left_out.map(it => (it.person.label, it.lacks_support))
    == evening.left_out(slots, learners).map(((id, lacks)) => (model.label(who_is(id)), lacks))
  expect order.slots.size == slots.size
  for i, slot in slots {
    (sent, trio) = (order.slots[i], without_ids(slot.trio))
    expect (sent.round, sent.room, sent.part, sent.song.title)
      == (slot.round, slot.room, @part(learners_part(trio)), Text(trio.song.name))
    labels = by_voice(voice => sent.singers.of(voice).label)
    latest =
      model.turns.last_where(it => it.day == day and learners_part(it.trio) == learners_part(trio))
    if latest is some(turn) {
      expect sent.status == :sung(turn.outcome)
      expect labels == by_voice(voice => model.label_in_turn(turn.trio.singers.of(voice)))
    } else {
      expect if evening.status(slot) is :waiting {
        sent.status is :waiting
      } else {
        sent.status is :broken(_)
      }

      expect labels == by_voice(voice => model.label(trio.singers.of(voice)))
    }
  }
}

fn Real.check_own_slots(self, model: Model, who: Who, coming_up: [Day]) {
  var expected = List<(Date, Int, Int, Text, Voice, Bool)>()
  for day in coming_up.filter(day => model.is_on(day)) {
    for slot in model.orders.get(day) else [] {
      voice = Voice.all.first_where(it => slot.trio.singers.of(it) == who.name) else continue
      if model.evening(day).status(slot) is not :waiting { continue }
      expected.push(
        (date_of(day), slot.round, slot.room, slot.trio.song, voice, voice == slot.trio.learning)
      )
    }
  }

  expect @client(who)
      .send(Server.my_slots.list())
      .map(it => (it.day, it.round, it.room, it.song.title, it.voice, it.is_learning))
    == expected
}

fn Real.check_singer(self, model: Model, who: Who) {
  sung = model.turns.filter(it => learners_part(it.trio).who == who)
  page = @tamar.send(Server.standings.of_singer(@id(who)))
  expect page.singer.label == model.label(who)
  @check_turns(page.turns, sung, other => model.label_in_turn(other))

  singer = @client(who)
  if model.disabled.has(who) {
    expect singer.send(Server.my_parts.list()) fails e and e.kind is :signed_out
    return
  }

  expect singer.send(Server.my_parts.list()).map(it => (it.song.id, it.voices))
    == Song.all.sorted_by(song => model.put_away.has(song)).map(song => {
      (@song(song), by_voice(voice => model.standing(ModelPart { who, song, voice })))
    })

  coming_up = Day.all.filter(day => model.is_canceled.has(day) and model.days_until(day) >= 0)
  expect singer.send(Server.my_rehearsals.list())
      .map(it => (it.info.day, it.info.zone, it.info.is_canceled, it.attendance))
    == coming_up.map(
      day => (
        date_of(day),
        some(Text(model.zones[Int(day)].iana)),
        not model.is_on(day),
        model.answer(day, who),
      )
    )
  @check_turns(singer.send(Server.turns.mine()), sung, other => Text(model.name(other).shown()))
  @check_own_slots(model, who, coming_up)
}

fn take_step(edit real: Real, edit model: Model, drawn: Step) {
  step = if drawn is :record_sound(day, pick, outcome) {
    possible = model.trios(day)
    if possible.is_empty() { return }
    Step.record(ModelTurn { day, trio: possible[Int(pick) % possible.size], outcome })
  } else {
    drawn
  }

  real.send(model, step) catch e {
    expect not model.allows(step)
    expect e.kind is :invalid | :not_found | :signed_out
    return
  }

  expect model.allows(step)
  model.apply(step)
}

// Everyone is coming on both days, and there's a trio for a learner in each of the three voices.
// The first day has a running order.
fn start_server(edit model: Model) -> Real {
  tamar = signed_in("tamar")
  _ = schedule_on(tamar, date_of(:first))
  var real = Real {
    tamar,
    singers: Who.all.map(who => coming(who.name, date_of(:first))),
    song_ids: Song.all.map(song => add_song(tamar, song.name)),
  }

  model.apply(:schedule(:first, :utc))
  take_step(edit real, edit model, :schedule(:second, :utc))
  for who in Who.all {
    model.apply(:answer(who, :first, :coming))
    take_step(edit real, edit model, :answer(who, :second, :coming))
  }

  for (who, song, voice, standing) in first_standings {
    take_step(edit real, edit model, :mark(ModelPart { who, song, voice }, standing))
  }

  take_step(edit real, edit model, :plan(:first, 3, 1, false))
  real
}

const first_standings: List<(Who, Song, Voice, Standing)> = [
  (:ana, :suliko, :middle, :learning),
  (:nino, :suliko, :top, :steady),
  (:gio, :suliko, :bass, :steady),
  (:luka, :suliko, :bass, :steady),
  (:gio, :nana, :top, :learning),
  (:luka, :nana, :bass, :learning),
  (:ana, :nana, :top, :steady),
  (:ana, :nana, :bass, :steady),
  (:nino, :nana, :middle, :steady),
]

fn compare(steps: [Step]) {
  play(() => {
    var model = Model {}
    var real = start_server(edit model)
    for step in steps {
      take_step(edit real, edit model, step)
      expect real.tamar.send(Server.rehearsals.zones()).last == model.last_zone.iana
      real.check_lists(model)
      for day in Day.all { real.check_board(model, day) }
      for who in Who.all { real.check_singer(model, who) }
    }
  })
}

test "the server agrees with the model, whatever steps are taken" (steps: Steps) with scenarios {
  set_time_limit(2m)
  compare(steps)
}

// These take more steps in a row than a draw is likely to.
test "the server agrees with the model over the life of a rehearsal" with scenarios {
  compare([
    :record_sound(:first, 0, :held),
    :record_sound(:second, 0, :held),
    :set_canceled(:first, true),
    :remove_newest_turn(:first),
    :set_canceled(:first, true),
    :remove_rehearsal(:first),
    :schedule(:first, :utc),
    :wait_a_day,
    :answer(:ana, :first, :coming),
    :record_sound(:second, 1, :not_yet),
    :record_sound(:second, 2, :held),
    :set_disabled(:gio, true),
    :set_put_away(:nana, true),
    :restart,
    :set_disabled(:gio, false),
    :set_put_away(:nana, false),
  ])
}

test "the server agrees with the model as names come to be shared, and cease to be" with scenarios {
  set_time_limit(2m)
  compare([
    :record_sound(:first, 0, :held),
    :record_sound(:first, 3, :held),
    :rename(:gio, :shouted),
    :rename(:ana, :forged),
    :set_disabled(:gio, true),
    :set_disabled(:nino, true),
    :set_disabled(:ana, true),
    :rename(:luka, :teacher),
    :set_disabled(:gio, false),
    :rename(:luka, :nino_b),
    :rename(:gio, :spaced),
    :rename(:luka, :turned),
    :set_disabled(:nino, false),
    :rename(:gio, :padded),
    :restart,
  ])
}

test "the server agrees with the model about a rehearsal in another zone" with scenarios {
  compare([
    :schedule(:first, :honolulu),
    :set_canceled(:first, true),
    :remove_rehearsal(:first),
    :wait_a_day,
    :schedule(:first, :utc),
    :schedule(:first, :honolulu),
    :answer(:ana, :first, :coming),
    :restart,
    :wait_a_day,
    :answer(:ana, :first, :away),
    :set_canceled(:first, true),
    :remove_rehearsal(:first),
  ])
}

test "the server agrees with the model over the life of a running order" with scenarios {
  set_time_limit(2m)
  compare([
    :plan(:first, 2, 2, false),
    :plan(:first, 2, 2, true),
    :record_sound(:first, 0, :held),
    :set_put_away(:nana, true),
    :repair(:first),
    :set_disabled(:gio, true),
    :repair(:first),
    :set_put_away(:nana, false),
    :set_disabled(:gio, false),
    :repair(:second),
    :wait_a_day,
    :repair(:first),
    :plan(:second, 30, 6, false),
    :set_canceled(:second, true),
    :remove_rehearsal(:second),
    :schedule(:second, :utc),
  ])
}

test "the server agrees with the model about who is left out" with scenarios {
  set_time_limit(2m)
  compare([
    :plan(:first, 1, 1, true),
    :mark(ModelPart { who: :gio, song: :suliko, voice: :top }, :learning),
    :record_sound(:first, 0, :not_yet),
    :answer(:nino, :first, :away),
    :repair(:first),
    :set_put_away(:suliko, true),
    :set_disabled(:gio, true),
  ])
}

test "the server agrees with the model as slots are moved" with scenarios {
  set_time_limit(2m)
  compare([
    :move(:second, (1, 1), (2, 1)),
    :move(:first, (3, 1), (1, 1)),
    :move(:first, (1, 1), (4, 1)),
    :plan(:first, 4, 2, true),
    :move(:first, (1, 1), (2, 2)),
    :move(:first, (1, 1), (4, 2)),
    :record_sound(:first, 0, :held),
    :move(:first, (4, 2), (2, 1)),
    :move(:first, (4, 2), (3, 1)),
    :set_disabled(:gio, true),
    :repair(:first),
    :restart,
    :wait_a_day,
    :move(:first, (4, 2), (1, 1)),
  ])
}
