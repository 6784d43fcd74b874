// A plain model of the running order, written from NOTES.md. It works everything out afresh for
// each slot, and shares no code with the planner.
import ../../share/voices { Part, Trio, Voice }
import ../state { Slot }

// Days are numbered, and a song's id sorts as its title does.
pub data Evening {
  day: Int,
  roll: List<Text>,
  sound: List<Trio>,         // every sound trio whose song isn't put away
  turns: List<(Int, Trio)>,  // at any rehearsal, each with its day
}

pub type Status = sung | broken | waiting

pub fn Evening.status(self, slot: Slot) -> Status {
  if @recorded().any(it => it.part() == slot.trio.part()) { return :sung }
  if @sound.has(slot.trio) { :waiting } else { :broken }
}

pub fn Evening.plan(self, rounds: Int, rooms: Int) -> List<Slot> {
  var slots = List<Slot>()
  for round in 1..=rounds {
    for room in 1..=rooms {
      trio = @best(@choices(slots, round), slots) else continue
      slots.push(Slot { round, room, trio })
    }
  }

  slots
}

pub fn Evening.repair(self, before: [Slot]) -> List<Slot> {
  var slots = before.filter(it => @status(it) is not :broken)
  for slot in before.filter(it => @status(it) is :broken) {
    choices = @choices(slots, slot.round)
    same_part = choices.filter(it => it.part() == slot.trio.part())
    trio = @best(if same_part.is_empty() { choices } else { same_part }, slots) else continue
    slots.push(Slot { ..slot, trio })
  }

  slots.sorted_by(it => it.round * 10 + it.room)
}

// Each place is a round and a room, and `size` is the last of each. This is none if it's refused.
pub fn Evening.move(
  self,
  before: [Slot],
  size: (Int, Int),
  source: (Int, Int),
  target: (Int, Int),
) -> List<Slot>? {
  at = Map.of(before, it => ((it.round, it.room), it))
  if not (1 <= target.0 <= size.0 and 1 <= target.1 <= size.1) { return none }
  if @status(try at.get(source)) is not :waiting { return none }
  if at.get(target) is some(there) and @status(there) is not :waiting { return none }

  var slots = List<Slot>()
  for round in 1..=size.0 {
    for room in 1..=size.1 {
      here = (round, room)
      was_in = if here == target { source } else if here == source { target } else { here }
      if at.get(was_in) is some(slot) { slots.push(Slot { round, room, trio: slot.trio }) }
    }

    singing = slots.filter(it => it.round == round).flat_map(it => three_in(it.trio))
    if Set.of(singing).size < singing.size { return none }
  }

  slots
}

// `learners` are those on the board. Each who is left out comes with whether they lack support.
pub fn Evening.left_out(self, slots: [Slot], learners: [Text]) -> List<(Text, Bool)> {
  @roll
    .filter(who => learners.has(who) and not @tonight(slots).any(it => it.part().singer == who))
    .map(who => (who, not @sound.any(it => it.part().singer == who)))
}

fn Evening.recorded(self) -> List<Trio> { @turns.filter(it => it.0 == @day).map(it => it.1) }

fn Evening.tonight(self, slots: [Slot]) -> List<Trio> {
  @recorded() + slots.filter(it => @status(it) is :waiting).map(it => it.trio)
}

fn three_in(trio: Trio) -> List<Text> { Voice.all.map(voice => trio.singers.of(voice)) }
fn pair_in(trio: Trio) -> List<Text> { three_in(trio).filter(it => it != trio.part().singer) }

fn Evening.choices(self, slots: [Slot], round: Int) -> List<Trio> {
  taken = (@recorded() + slots.map(it => it.trio)).map(it => it.part())
  busy = slots.filter(it => it.round == round).flat_map(it => three_in(it.trio))
  @sound.filter(trio => not taken.has(trio.part()) and not three_in(trio).any(it => busy.has(it)))
}

// Never is day -1.
fn Evening.last_day(self, counts: fn(Part) -> Bool) -> Int {
  @turns.filter(it => it.0 < @day and counts(it.1.part())).map(it => it.0).max() else -1
}

fn Evening.place(self, who: Text) -> Int { @roll.find(who) else panic("they're on the roll") }

fn Evening.best(self, choices: [Trio], slots: [Slot]) -> Trio? {
  tonight = @tonight(slots)
  learner = try choices.map(it => it.part().singer).min_by(who => {
    (tonight.count(it => it.part().singer == who), @last_day(it => it.singer == who), @place(who))
  })

  part = try choices
    .map(it => it.part())
    .filter(it => it.singer == learner)
    .min_by(own => { (@last_day(it => it == own), copy own.song, Int(own.voice)) })

  choices.filter(it => it.part() == part).min_by(trio => {
    pair = pair_in(trio)
    (pair.sum(who => tonight.count(it => pair_in(it).has(who))), @place(pair[0]), @place(pair[1]))
  })
}
