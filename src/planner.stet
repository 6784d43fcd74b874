// Choosing the trio for each slot of a running order. NOTES.md numbers the three rules for that.
import time { Date }
import ../share/voices { ByVoice, Part, Trio, Voice, by_voice }
import ./right_order { has_slot, is_empty_room, is_settled }
import ./roster
import ./slot_status { has_broken, is_broken, is_sung, is_waiting, waits }
import ./songs { SongName }
import ./soundness { is_sound }
import ./state { Order, Rooms, Rounds, Slot, State, has_no_clash }
import ./trios

// `recorded` has the trio of each turn at this rehearsal.
pub fn new_order(db: State, day: Date, recorded: [Trio], rounds: Rounds, rooms: Rooms) -> Order {
  claim result.rounds == rounds and result.rooms == rooms
  claim has_no_clash(result.slots) and right_order.is_fresh(result, db, day)
  claim right_order.is_full(result, db, day)

  var planner = Planner(db, day, recorded, [])
  for round in 1..=rounds {
    invariant planner.misses_none(db, day)
    invariant every earlier in 1..round {
      every room in 1..=rooms { is_settled(planner.slots, earlier, room, db, day) }
    }

    invariant planner.offers_only_waiting(db, day) and has_no_clash(planner.slots)
    invariant every slot in planner.slots {
      waits(db, day, slot.trio) and 1 <= slot.round < round and 1 <= slot.room <= rooms
    }

    for room in 1..=rooms {
      invariant planner.misses_none(db, day)
      invariant every earlier in 1..round {
        every other in 1..=rooms { is_settled(planner.slots, earlier, other, db, day) }
      }

      invariant every other in 1..room { is_settled(planner.slots, round, other, db, day) }
      invariant planner.offers_only_waiting(db, day) and has_no_clash(planner.slots)
      invariant every slot in planner.slots {
        waits(db, day, slot.trio)
          and 1 <= slot.round <= round
          and 1 <= slot.room <= rooms
          and (slot.round < round or slot.room < room)
      }

      planner.fill(round, room)
    }
  }

  Order { rounds, rooms, slots: planner.slots }
}

// Empties all the broken slots, and then refills those in order.
pub fn repaired(db: State, day: Date, recorded: [Trio], order: Order) -> Order {
  claim if has_no_clash(order.slots) { has_no_clash(result.slots) }
  claim right_order.is_repair_of(order.slots, result.slots, db, day)

  var planner =
    Planner(db, day, recorded, order.slots.filter(it => not is_broken(db, day, it.trio)))
  for done, slot in order.slots {
    invariant planner.offers_only_waiting(db, day)
    invariant right_order.is_repair_of(order.slots, planner.slots, db, day)
    invariant if has_no_clash(order.slots) {
      has_no_clash(planner.slots) and every later in done..order.slots.size {
        if has_broken(db, day, order.slots[later].trio) {
          is_empty_room(planner.slots, order.slots[later].round, order.slots[later].room)
        }
      }
    }

    if is_broken(db, day, slot.trio) { planner.fill(slot.round, slot.room, slot.trio.part()) }
  }

  Order { ..order, slots: planner.slots.sorted_by(it => (it.round, it.room)) }
}

// A part that could still get a slot, and who is there for each of its voices, in the roll's order.
type OpenPart { part: Part, there: ByVoice<List<Text>> }
  claim every id in @there.of(@part.voice) { id == @part.singer }

fn OpenPart.new(db: State, day: Date, part: Part, present: [Text]) -> OpenPart {
  claim result.part == part
  claim if every id: Text { present.has(id) == db.is_present(day, id) } {
    every trio: Trio {
      if trio.part() == part and is_sound(db, day, trio) { result.offers(trio) }
    }
  }

  claim every trio: Trio {
    if result.offers(trio) { is_sound(db, day, trio) }
  }

  there = by_voice(voice => present.filter(id => trios.is_candidate(db, day, part, voice, id)))
  OpenPart { part, there }
}

// The parts that have no turn at this rehearsal, in the order that rules 1 and 2 give them while
// nobody has a turn tonight.
fn open_parts(db: State, day: Date) -> List<OpenPart> {
  claim every open_part in result { open_part.offers_only_waiting(db, day) }
  claim every trio: Trio {
    if waits(db, day, trio) {
      any open_part in result { open_part.offers(trio) }
    }
  }

  present = roster.everyone(db).map(((id, _)) => id).filter(id => db.is_present(day, id))
  in_use = songs.all_names(db).filter(song => not song.is_put_away)
  var learners = copy present
  learners.sort_by(id => last_before(day, db.turns_of(id).map((((sung_on, _), _)) => sung_on)))
  var parts = List<Part>()
  for done, learner in learners {
    invariant every part in parts {
      not db.has_turn_in(day, part) and in_use.any(it => it.id == part.song)
    }

    invariant every part: Part {
      if learners[..done].has(part.singer)
          and db.standing(part) is :learning
          and not db.has_turn_in(day, part)
          and in_use.any(it => it.id == part.song) {
        parts.has(part)
      }
    }

    parts.append(unsung_parts(db, day, learner, in_use))
  }

  prove every trio: Trio {
    if waits(db, day, trio) { parts.has(trio.part()) }
  }

  parts.map(part => OpenPart(db, day, part, present))
}

fn unsung_parts(db: State, day: Date, learner: Str, in_use: [SongName]) -> List<Part> {
  claim every part: Part {
    if part.singer == learner
        and db.standing(part) is :learning
        and not db.has_turn_in(day, part)
        and in_use.any(it => it.id == part.song) {
      result.has(part)
    }
  }

  claim every part in result {
    not db.has_turn_in(day, part) and in_use.any(it => it.id == part.song)
  }

  in_use
    .flat_map(song => trios.learned_by(db, learner, song.id))
    .filter(part => not is_sung(db, day, part))
    .sorted_by(part => last_before(day, db.days_sung(part)))
}

// The last of these days that's before `day`. For never it's an empty list, which sorts first.
fn last_before(day: Date, oldest_first: [Date]) -> List<Date> {
  oldest_first.filter(it => it < day).last_items(1)
}

// `open` has the parts that have no slot or turn. The two maps count each singer's turns tonight.
type Planner {
  slots: List<Slot>,
  open: List<OpenPart>,
  as_learner: Map<Text, Int> = Map(),
  as_supporter: Map<Text, Int> = Map(),
}
  claim every open_part in @open {
    every slot in @slots { slot.trio.part() != open_part.part }
  }

fn Planner.new(db: State, day: Date, recorded: [Trio], slots: [Slot]) -> Planner {
  claim result.slots == slots and result.offers_only_waiting(db, day)
  claim result.misses_none(db, day)

  planned = Set.of(slots.map(it => it.trio.part()))
  var planner = Planner { slots, open: open_parts(db, day).filter(it => not planned.has(it.part)) }

  for trio in recorded { planner.count(trio) }
  for slot in slots {
    if is_waiting(db, day, slot.trio) { planner.count(slot.trio) }
  }

  planner
}

fn Planner.count(edit self, trio: Trio) {
  claim identical(@slots, old @slots) and identical(@open, old @open)

  @as_learner.get_or_insert(trio.part().singer, 0) += 1
  for singer in trio.supporters() { @as_supporter.get_or_insert(singer, 0) += 1 }
}

// The room keeps the part that it `had` if that can be chosen, and stays empty if no part can.
fn Planner.fill(edit self, round: Int, room: Int, had: Part? = none) {
  claim every open_part in @open { (old @open).has(open_part) }
  claim every open_part in old @open { @open.has(open_part) or has_slot(@slots, open_part.part) }
  claim not is_empty_room(@slots, round, room) or every open_part in @open {
    every trio: Trio {
      if open_part.offers(trio) { right_order.is_busy(@slots, round, trio) }
    }
  }

  claim every slot in old @slots { @slots.has(slot) }
  claim every slot in @slots {
    (old @slots).has(slot)
      or (slot.round == round
        and slot.room == room
        and any open_part in old @open { open_part.offers(slot.trio) })
  }

  claim if has_no_clash(old @slots) and is_empty_room(old @slots, round, room) {
    has_no_clash(@slots)
  }

  busy = @slots.filter(it => it.round == round).map(it => it.trio)
  kept = if @open.first_where(it => it.part == had) is some(open_part) {
    @trio_for(open_part, busy)
  } else {
    none
  }

  trio = kept else @next_trio(busy) else return
  part = trio.part()
  @open.retain(open_part => open_part.part != part)
  @count(trio)
  @slots.push(Slot { round, room, trio })
}

// Of the open parts that have a trio, this takes the first whose learner has the fewest turns
// tonight.
fn Planner.next_trio(self, busy: [Trio]) -> Trio? {
  claim if result is none {
    every open_part in @open { open_part.has_no_free_trio(busy) }
  }

  claim if result is some(trio) {
    is_free(trio, busy) and any open_part in @open { open_part.offers(trio) }
  }

  var best: Trio? = none, fewest = 0
  for done, open_part in @open {
    invariant if best is none {
      every other in @open[..done] { other.has_no_free_trio(busy) }
    }

    invariant if best is some(found) {
      is_free(found, busy) and any other in @open { other.offers(found) }
    }

    turns = @as_learner.get(open_part.part.singer) else 0
    if best is not none and turns >= fewest { continue }
    trio = @trio_for(open_part, busy) else continue
    (best, fewest) = (trio, turns)
  }

  best
}

// Rule 3, among those who aren't in a busy trio.
fn Planner.trio_for(self, open_part: OpenPart, busy: [Trio]) -> Trio? {
  claim if result is none { open_part.has_no_free_trio(busy) }
  claim if result is some(trio) { open_part.offers(trio) and is_free(trio, busy) }

  free = by_voice(voice => open_part.there.of(voice).filter(id => not busy.any(it => it.has(id))))
  trios.lightest(trios.among(open_part.part, free), @as_supporter)
}

// ## For the proofs

spec fn OpenPart.offers(self, trio: Trio) -> Bool {
  trio.part() == @part and trios.is_among(trio, @part, @there)
}

spec fn OpenPart.offers_only_waiting(self, db: State, day: Date) -> Bool {
  every trio: Trio {
    if @offers(trio) { waits(db, day, trio) }
  }
}

spec fn Planner.offers_only_waiting(self, db: State, day: Date) -> Bool {
  every open_part in @open { open_part.offers_only_waiting(db, day) }
}

spec fn Planner.misses_none(self, db: State, day: Date) -> Bool {
  every trio: Trio {
    if waits(db, day, trio) {
      has_slot(@slots, trio.part()) or any open_part in @open { open_part.offers(trio) }
    }
  }
}

spec fn is_free(trio: Trio, busy: [Trio]) -> Bool {
  every other in busy { not right_order.overlap(other, trio) }
}

spec fn OpenPart.has_no_free_trio(self, busy: [Trio]) -> Bool {
  every trio: Trio { not (@offers(trio) and is_free(trio, busy)) }
}
