// The board's cards: a suggested trio for each learner who is there, or else what they lack.
import json { Json }
import time { Date }
import ../share/progress { Progress }
import ../share/voices { ByVoice, Part, Trio, Voice, by_voice }
import ./right_cards { is_due, is_trio_for, is_unsung, names_song_of, times_listed }
import ./roster { Person, RollEntry }
import ./songs { SongName }
import ./state { State }
import ./trios

// A learner who can practice a part. `choices` has everyone who takes each voice in one of their
// possible trios. `progress` comes from private rows, so the board fills it in.
pub data Card {
  part: Part,
  song: SongName,
  suggested: ByVoice<Person>,
  choices: ByVoice<List<Person>>,
  trio_count: Int,
  progress: Progress = Progress {},
}

// A voice in which a learner lacks support, and the steady singers who could give it if they came.
pub data Gap { key voice: Voice, absent: List<RollEntry> }

// A learner who has no trio. `only_supporter` is someone who is the only one there for both of the
// other voices, and can't sing both at once.
pub data Shortage {
  part: Part,
  song: SongName,
  learner: Person,
  gaps: List<Gap>,
  only_supporter: Person?,
}

// Both lists go by song, then by the learner's name, and then from the top voice down.
pub data Cards { ready: List<Card> = [], shortages: List<Shortage> = [] }

// In a reply the field keeps its old name, since open tabs and scripts go by that.
pub Cards is Json { ready as "practices" }

pub fn for_day(db: State, day: Date, roll: [RollEntry]) -> Cards {
  proved require roster.is_roll(roll, db, day)
  claim right_cards.is_right(result, db, day, roll)

  names = songs.all_names(db)
  var cards = Cards {}, loads = Map<Text, Int>()
  for songs_done, song in names {
    invariant every part: Part {
      times_listed(cards, part)
        == Int(is_due(db, day, part) and names[..songs_done].any(it => it.id == part.song))
    }

    if song.is_put_away { continue }
    parts = parts_being_learned(db, day, roll, song.id)
    spec earlier = cards
    for parts_done, part in parts {
      invariant every other: Part {
        times_listed(cards, other)
          == times_listed(earlier, other) + Int(parts[..parts_done].has(other))
      }

      possible = trios.possible(db, day, part)
      if trios.lightest(possible, loads) is some(suggested) {
        for singer in suggested.supporters() { loads.get_or_insert(singer, 0) += 1 }
        cards.ready.push(card_for(db, day, roll, song, suggested, possible))
      } else {
        cards.shortages.push(shortage_for(db, day, roll, song, part))
      }
    }
  }

  cards
}

fn parts_being_learned(db: State, day: Date, roll: [RollEntry], song: Str) -> List<Part> {
  proved require roster.is_roll(roll, db, day)
  claim result.all_distinct(it => it)
  claim every part: Part {
    result.has(part)
      == (part.song == song and db.is_there_as(day, part.singer, song, part.voice.name, :learning))
  }

  var parts = List<Part>()
  for done, entry in roll {
    invariant parts.all_distinct(it => it)
    invariant every part: Part {
      parts.has(part)
        == (part.song == song
          and db.is_there_as(day, part.singer, song, part.voice.name, :learning)
          and roll[..done].any(it => it.person.id == part.singer))
    }

    if entry.attendance is not :coming { continue }
    parts.append(trios.learned_by(db, entry.person.id, song))
  }

  parts
}

fn card_for(
  db: State,
  day: Date,
  roll: [RollEntry],
  song: SongName,
  suggested: Trio,
  possible: [Trio],
) -> Card {
  proved require roster.is_roll(roll, db, day) and names_song_of(suggested.part(), song, db)
  proved require possible.has(suggested)
  proved require every trio: Trio {
    possible.has(trio) == is_trio_for(suggested.part(), trio, db, day)
  }

  claim result.part == suggested.part() and right_cards.is_right_card(result, db, day, roll)

  choices = by_voice(voice => takers(roll, possible, voice))
  prove every voice: Voice {
    right_cards.are_right_choices(choices.of(voice), db, day, roll, suggested.part(), voice)
  } by {
    spec offered = choices.of(voice)
    prove every trio in possible { roster.is_in_choir(db, trio.singers.of(voice)) }
    prove every trio in possible { offered.any(it => it.id == trio.singers.of(voice)) }
    prove every person in offered { possible.any(it => it.singers.of(voice) == person.id) }
  }

  Card {
    part: suggested.part(),
    song,
    suggested: by_voice(voice => person_on(roll, suggested.singers.of(voice))),
    choices,
    trio_count: possible.size,
  }
}

// Those on the roll who take `voice` in any of these trios.
fn takers(roll: [RollEntry], possible: [Trio], voice: Voice) -> List<Person> {
  claim every person in result {
    roll.any(it => it.person == person) and possible.any(it => it.singers.of(voice) == person.id)
  }

  claim every trio in possible {
    if roll.any(it => it.person.id == trio.singers.of(voice)) {
      result.any(it => it.id == trio.singers.of(voice))
    }
  }

  ids = Set.of(possible.map(trio => trio.singers.of(voice)))
  roll.filter(entry => ids.has(entry.person.id)).map(entry => entry.person)
}

fn shortage_for(db: State, day: Date, roll: [RollEntry], song: SongName, part: Part) -> Shortage {
  proved require roster.is_roll(roll, db, day) and names_song_of(part, song, db)
  proved require is_due(db, day, part) and right_cards.has_no_trio(db, day, part)
  claim result.part == part and right_cards.is_right_shortage(result, db, day, roll)

  others = part.voice.others()
  there = by_voice(voice => trios.candidates(db, day, part, voice))
  unsung = others.filter(voice => there.of(voice).is_empty())
  proof right_cards.why_there_is_no_trio(db, day, part, there, others)

  // If each voice has someone and there's still no trio, they're one and the same person.
  only_supporter = if unsung.is_empty() { there.of(others[0]).first() } else { none }
  lacking = if unsung.is_empty() { others } else { unsung }
  gaps = lacking.map(voice => gap(db, day, roll, song.id, voice))
  prove every voice: Voice { gaps.any(it => it.voice == voice) == lacking.has(voice) }
  prove every voice: Voice { unsung.has(voice) == is_unsung(db, day, part, voice) }

  Shortage {
    part,
    song,
    learner: person_on(roll, part.singer),
    gaps,
    only_supporter: only_supporter.map(id => person_on(roll, id)),
  }
}

fn gap(db: State, day: Date, roll: [RollEntry], song: Str, voice: Voice) -> Gap {
  proved require roster.is_roll(roll, db, day)
  claim result.voice == voice and right_cards.says_whom_to_call(result, db, day, roll, song)

  absent = roll.filter(entry => {
    entry.attendance is not :coming
      and db.standing(Part { singer: entry.person.id, song, voice }) is :steady
  })

  Gap { voice, absent }
}

fn person_on(roll: [RollEntry], id: Str) -> Person {
  claim result.id == id and roll.any(it => it.person == result)

  roll.first_where(entry => entry.person.id == id)?.person
    else panic("whoever is present is on the roll")
}
