// Choosing the trio for each slot of a running order. NOTES.md numbers the three rules for that.
import time { Date }
import ../share/voices { ByVoice, Part, Trio, Voice, by_voice }
import ./plan
import ./right_order { has_slot, is_empty_room, is_settled }
import ./roster
import ./songs { SongName }
import ./state { Order, Rooms, Rounds, Slot, State, has_no_clash }
import ./trios

// `recorded` has the trio of each turn at this rehearsal.
pub fn new_order(db: State, day: Date, recorded: [Trio], rounds: Rounds, rooms: Rooms) -> Order {
  claim result.rounds == rounds and result.rooms == rooms
  claim has_no_clash(result.slots) and right_order.is_fresh(result, db, day)
  claim right_order.is_full(result, db, day)

  var planner = Planner(db, day, recorded, [])
  for round in 1..=rounds {
    invariant planner.misses_none(db, day)
    invariant every earlier in 1..round {
      every room in 1..=rooms { is_settled(planner.slots, earlier, room, db, day) }
    }

    invariant planner.offers_only_waiting(db, day) and has_no_clash(planner.slots)
    invariant every slot in planner.slots {
      db.waits(day, slot.trio) and 1 <= slot.round < round and 1 <= slot.room <= rooms
    }

    for room in 1..=rooms {
      invariant planner.misses_none(db, day)
      invariant every earlier in 1..round {
        every other in 1..=rooms { is_settled(planner.slots, earlier, other, db, day) }
      }

      invariant every other in 1..room { is_settled(planner.slots, round, other, db, day) }
      invariant planner.offers_only_waiting(db, day) and has_no_clash(planner.slots)
      invariant every slot in planner.slots {
        db.waits(day, slot.trio)
          and 1 <= slot.round <= round
          and 1 <= slot.room <= rooms
          and (slot.round < round or slot.room < room)
      }

      planner.fill(round, room)
    }
  }

  Order { rounds, rooms, slots: planner.slots }
}

// Empties all the broken slots, and then refills those in order.
pub fn repaired(db: State, day: Date, recorded: [Trio], order: Order) -> Order {
  claim if has_no_clash(order.slots) { has_no_clash(result.slots) }
  claim right_order.is_repair_of(order.slots, result.slots, db, day)

  var planner = Planner(db, day, recorded, order.slots.filter(it => not db.is_broken(day, it.trio)))
  for done, slot in order.slots {
    invariant planner.offers_only_waiting(db, day)
    invariant right_order.is_repair_of(order.slots, planner.slots, db, day)
    invariant if has_no_clash(order.slots) {
      has_no_clash(planner.slots) and every later in done..order.slots.size {
        if db.has_broken(day, order.slots[later].trio) {
          is_empty_room(planner.slots, order.slots[later].round, order.slots[later].room)
        }
      }
    }

    if db.is_broken(day, slot.trio) { planner.fill(slot.round, slot.room, slot.trio.part()) }
  }

  Order { ..order, slots: planner.slots.sorted_by(it => (it.round, it.room)) }
}

// A part that someone is learning, and who is there for each of its voices, in the roll's order.
type Card { part: Part, there: ByVoice<List<Text>> }
  claim every id in @there.of(@part.voice) { id == @part.singer }

fn Card.new(db: State, day: Date, part: Part, present: [Text]) -> Card {
  claim result.part == part
  claim if every id: Text { present.has(id) == db.is_present(day, id) } {
    every trio: Trio {
      if trio.part() == part and db.is_sound(day, trio) { result.offers(trio) }
    }
  }

  claim every trio: Trio {
    if result.offers(trio) { db.is_sound(day, trio) }
  }

  there = by_voice(voice => present.filter(id => trios.is_candidate(db, day, part, voice, id)))
  Card { part, there }
}

// The parts that have no turn at this rehearsal, in the order that rules 1 and 2 give them while
// nobody has a turn tonight.
fn unsung_cards(db: State, day: Date) -> List<Card> {
  claim every card in result { card.offers_only_waiting(db, day) }
  claim every trio: Trio {
    if db.waits(day, trio) {
      any card in result { card.offers(trio) }
    }
  }

  present = roster.everyone(db).map(((id, _)) => id).filter(id => db.is_present(day, id))
  in_use = songs.all_names(db).filter(song => not song.is_put_away)
  var learners = copy present
  learners.sort_by(id => last_before(day, db.turns_of(id).map((((sung_on, _), _)) => sung_on)))
  var parts = List<Part>()
  for done, learner in learners {
    invariant every part in parts {
      not db.has_turn_in(day, part) and in_use.any(it => it.id == part.song)
    }

    invariant every part: Part {
      if learners[..done].has(part.singer)
          and db.standing(part) is :learning
          and not db.has_turn_in(day, part)
          and in_use.any(it => it.id == part.song) {
        parts.has(part)
      }
    }

    parts.append(unsung_parts(db, day, learner, in_use))
  }

  prove every trio: Trio {
    if db.waits(day, trio) { parts.has(trio.part()) }
  }

  parts.map(part => Card(db, day, part, present))
}

fn unsung_parts(db: State, day: Date, learner: Str, in_use: [SongName]) -> List<Part> {
  claim every part: Part {
    if part.singer == learner
        and db.standing(part) is :learning
        and not db.has_turn_in(day, part)
        and in_use.any(it => it.id == part.song) {
      result.has(part)
    }
  }

  claim every part in result {
    not db.has_turn_in(day, part) and in_use.any(it => it.id == part.song)
  }

  in_use
    .flat_map(song => plan.learned_by(db, learner, song.id))
    .filter(part => not db.is_sung(day, part))
    .sorted_by(part => last_before(day, db.days_sung(part)))
}

// The last of these days that's before `day`. For never it's an empty list, which sorts first.
fn last_before(day: Date, oldest_first: [Date]) -> List<Date> {
  oldest_first.filter(it => it < day).last_items(1)
}

// `cards` has the parts that have no slot or turn. The two maps count each singer's turns tonight.
type Planner {
  slots: List<Slot>,
  cards: List<Card>,
  as_learner: Map<Text, Int> = Map(),
  as_supporter: Map<Text, Int> = Map(),
}
  claim every card in @cards {
    every slot in @slots { slot.trio.part() != card.part }
  }

fn Planner.new(db: State, day: Date, recorded: [Trio], slots: [Slot]) -> Planner {
  claim result.slots == slots and result.offers_only_waiting(db, day)
  claim result.misses_none(db, day)

  planned = Set.of(slots.map(it => it.trio.part()))
  var planner = Planner {
    slots,
    cards: unsung_cards(db, day).filter(it => not planned.has(it.part)),
  }

  for trio in recorded { planner.count(trio) }
  for slot in slots {
    if db.is_waiting(day, slot.trio) { planner.count(slot.trio) }
  }

  planner
}

fn Planner.count(edit self, trio: Trio) {
  claim identical(@slots, old @slots) and identical(@cards, old @cards)

  @as_learner.get_or_insert(trio.part().singer, 0) += 1
  for singer in plan.supporters(trio) { @as_supporter.get_or_insert(singer, 0) += 1 }
}

// The room keeps the part that it `had` if that can be chosen, and stays empty if no part can.
fn Planner.fill(edit self, round: Int, room: Int, had: Part? = none) {
  claim every card in @cards { (old @cards).has(card) }
  claim every card in old @cards { @cards.has(card) or has_slot(@slots, card.part) }
  claim not is_empty_room(@slots, round, room) or every card in @cards {
    every trio: Trio {
      if card.offers(trio) { right_order.is_busy(@slots, round, trio) }
    }
  }

  claim every slot in old @slots { @slots.has(slot) }
  claim every slot in @slots {
    (old @slots).has(slot)
      or (slot.round == round
        and slot.room == room
        and any card in old @cards { card.offers(slot.trio) })
  }

  claim if has_no_clash(old @slots) and is_empty_room(old @slots, round, room) {
    has_no_clash(@slots)
  }

  busy = @slots.filter(it => it.round == round).map(it => it.trio)
  kept = if @cards.first_where(it => it.part == had) is some(card) {
    @trio_for(card, busy)
  } else {
    none
  }

  trio = kept else @next_trio(busy) else return
  part = trio.part()
  @cards.retain(card => card.part != part)
  @count(trio)
  @slots.push(Slot { round, room, trio })
}

// Of the cards that have a trio, this takes the first whose learner has the fewest turns tonight.
fn Planner.next_trio(self, busy: [Trio]) -> Trio? {
  claim if result is none {
    every card in @cards { card.has_no_free_trio(busy) }
  }

  claim if result is some(trio) {
    is_free(trio, busy) and any card in @cards { card.offers(trio) }
  }

  var best: Trio? = none, fewest = 0
  for done, card in @cards {
    invariant if best is none {
      every other in @cards[..done] { other.has_no_free_trio(busy) }
    }

    invariant if best is some(found) {
      is_free(found, busy) and any other in @cards { other.offers(found) }
    }

    turns = @as_learner.get(card.part.singer) else 0
    if best is not none and turns >= fewest { continue }
    trio = @trio_for(card, busy) else continue
    (best, fewest) = (trio, turns)
  }

  best
}

// Rule 3, among those who aren't in a busy trio.
fn Planner.trio_for(self, card: Card, busy: [Trio]) -> Trio? {
  claim if result is none { card.has_no_free_trio(busy) }
  claim if result is some(trio) { card.offers(trio) and is_free(trio, busy) }

  free = by_voice(voice => card.there.of(voice).filter(id => not busy.any(it => it.has(id))))
  plan.lightest(trios.among(card.part, free), @as_supporter)
}

// ## For the proofs

spec fn Card.offers(self, trio: Trio) -> Bool {
  trio.part() == @part and trios.is_among(trio, @part, @there)
}

spec fn Card.offers_only_waiting(self, db: State, day: Date) -> Bool {
  every trio: Trio {
    if @offers(trio) { db.waits(day, trio) }
  }
}

spec fn Planner.offers_only_waiting(self, db: State, day: Date) -> Bool {
  every card in @cards { card.offers_only_waiting(db, day) }
}

spec fn Planner.misses_none(self, db: State, day: Date) -> Bool {
  every trio: Trio {
    if db.waits(day, trio) {
      has_slot(@slots, trio.part()) or any card in @cards { card.offers(trio) }
    }
  }
}

spec fn is_free(trio: Trio, busy: [Trio]) -> Bool {
  every other in busy { not right_order.overlap(other, trio) }
}

spec fn Card.has_no_free_trio(self, busy: [Trio]) -> Bool {
  every trio: Trio { not (@offers(trio) and is_free(trio, busy)) }
}
