// Choosing the trio for each slot of a running order. NOTES.md numbers the three rules for that.
import time { Date }
import ../share/voices { ByVoice, Part, Trio, Voice, by_voice }
import ./plan
import ./roster
import ./songs
import ./state { Order, Rooms, Rounds, Slot, State }
import ./trios

// `recorded` has the trio of each turn at this rehearsal.
pub fn new_order(db: State, day: Date, recorded: [Trio], rounds: Rounds, rooms: Rooms) -> Order {
  var planner = Planner(db, day, recorded, [])
  for round in 1..=rounds {
    for room in 1..=rooms { planner.fill(round, room) }
  }

  Order { rounds, rooms, slots: planner.slots }
}

// Empties all the broken slots, and then refills those in order.
pub fn repaired(db: State, day: Date, recorded: [Trio], order: Order) -> Order {
  var planner = Planner(db, day, recorded, order.slots.filter(it => not db.is_broken(day, it.trio)))
  for slot in order.slots {
    if db.is_broken(day, slot.trio) { planner.fill(slot.round, slot.room, slot.trio.part()) }
  }

  Order { ..order, slots: planner.slots.sorted_by(it => (it.round, it.room)) }
}

// A part that someone is learning, and who is there for each of its voices, in the roll's order.
data Card { part: Part, there: ByVoice<List<Text>> }

// The parts that have no turn at this rehearsal, in the order that rules 1 and 2 give them while
// nobody has a turn tonight.
fn unsung_cards(db: State, day: Date) -> List<Card> {
  present = roster.everyone(db).map(((id, _)) => id).filter(id => db.is_present(day, id))
  in_use = songs.all_names(db).filter(song => not song.is_put_away)
  var learners = copy present
  learners.sort_by(id => last_before(day, db.turns_of(id).map((((sung_on, _), _)) => sung_on)))
  learners.flat_map(learner => {
    in_use
      .flat_map(song => plan.learned_by(db, learner, song.id))
      .filter(part => not db.is_sung(day, part))
      .sorted_by(part => last_before(day, db.days_sung(part)))
      .map(part => Card {
        part,
        there: by_voice(
          voice => present.filter(id => trios.is_candidate(db, day, part, voice, id))
        ),
      })
  })
}

// The last of these days that's before `day`. For never it's an empty list, which sorts first.
fn last_before(day: Date, oldest_first: [Date]) -> List<Date> {
  oldest_first.filter(it => it < day).last_items(1)
}

// `cards` has the parts that have no slot or turn. The two maps count each singer's turns tonight.
type Planner {
  slots: List<Slot>,
  cards: List<Card>,
  as_learner: Map<Text, Int> = Map(),
  as_supporter: Map<Text, Int> = Map(),
}

fn Planner.new(db: State, day: Date, recorded: [Trio], slots: [Slot]) -> Planner {
  planned = Set.of(slots.map(it => it.trio.part()))
  var planner = Planner {
    slots,
    cards: unsung_cards(db, day).filter(it => not planned.has(it.part)),
  }

  for trio in recorded { planner.count(trio) }
  for slot in slots {
    if db.is_waiting(day, slot.trio) { planner.count(slot.trio) }
  }

  planner
}

fn Planner.count(edit self, trio: Trio) {
  @as_learner.get_or_insert(trio.part().singer, 0) += 1
  for singer in plan.supporters(trio) { @as_supporter.get_or_insert(singer, 0) += 1 }
}

// The room keeps the part that it `had` if that can be chosen, and stays empty if no part can.
fn Planner.fill(edit self, round: Int, room: Int, had: Part? = none) {
  busy = @slots.filter(it => it.round == round).map(it => it.trio)
  kept = if @cards.first_where(it => it.part == had) is some(card) {
    @trio_for(card, busy)
  } else {
    none
  }

  trio = kept else @next_trio(busy) else return
  part = trio.part()
  @cards.retain(card => card.part != part)
  @count(trio)
  @slots.push(Slot { round, room, trio })
}

// Of the cards that have a trio, this takes the first whose learner has the fewest turns tonight.
fn Planner.next_trio(self, busy: [Trio]) -> Trio? {
  var best: Trio? = none, fewest = 0
  for card in @cards {
    turns = @as_learner.get(card.part.singer) else 0
    if best is not none and turns >= fewest { continue }
    trio = @trio_for(card, busy) else continue
    (best, fewest) = (trio, turns)
  }

  best
}

// Rule 3, among those who aren't in a busy trio.
fn Planner.trio_for(self, card: Card, busy: [Trio]) -> Trio? {
  free = by_voice(voice => card.there.of(voice).filter(id => not busy.any(it => it.has(id))))
  plan.lightest(trios.among(card.part, free), @as_supporter)
}
