// What it takes for the cards to be right. The claims on `trio_cards.for_day` and `board.on_day`
// are in these terms, and none of this is ever run.
import time { Date }
import ../share/voices { ByVoice, Part, Trio, Voice, by_voice }
import ./roster { Person, RollEntry }
import ./songs { SongName }
import ./soundness { is_sound }
import ./state { State }
import ./trio_cards { Card, Cards, Gap, Shortage }

pub spec fn is_right(cards: Cards, db: State, day: Date, roll: [RollEntry]) -> Bool {
  lists_each_learner_once(cards, db, day)
    and (every card in cards.ready { is_right_card(card, db, day, roll) })
    and (every shortage in cards.shortages { is_right_shortage(shortage, db, day, roll) })
}

// ## Who is listed

// Each learner who is there is listed once for each part, and nobody else is.
pub spec fn lists_each_learner_once(cards: Cards, db: State, day: Date) -> Bool {
  every part: Part { times_listed(cards, part) == Int(is_due(db, day, part)) }
}

// Whether someone who is there is learning this part, in a song that isn't put away.
pub spec fn is_due(db: State, day: Date, part: Part) -> Bool {
  db.songs.row(part.song)?.is_put_away == false
    and db.is_there_as(day, part.singer, part.song, part.voice.name, :learning)
}

pub spec fn times_listed(cards: Cards, part: Part) -> Int {
  cards.ready.count(it => it.part == part) + cards.shortages.count(it => it.part == part)
}

// ## A learner who has a trio

// The suggested trio is sound, and is this learner's. The teacher picks by name, so those are right
// too.
pub spec fn is_right_card(card: Card, db: State, day: Date, roll: [RollEntry]) -> Bool {
  is_trio_for(card.part, suggested_trio(card), db, day)
    and names_song_of(card.part, card.song, db)
    and every voice: Voice {
      roster.is_named_as_on(roll, card.suggested.of(voice))
        and are_right_choices(card.choices.of(voice), db, day, roll, card.part, voice)
    }
}

// Whoever is offered for a voice takes it in some sound trio, and everyone who does is offered.
pub spec fn are_right_choices(
  offered: [Person],
  db: State,
  day: Date,
  roll: [RollEntry],
  part: Part,
  voice: Voice,
) -> Bool {
  (every person in offered {
    roster.is_named_as_on(roll, person) and any trio: Trio {
      is_trio_for(part, trio, db, day) and trio.singers.of(voice) == person.id
    }
  })
    and every trio: Trio {
      if is_trio_for(part, trio, db, day) { offered.any(it => it.id == trio.singers.of(voice)) }
    }
}

pub spec fn is_trio_for(part: Part, trio: Trio, db: State, day: Date) -> Bool {
  trio.part() == part and is_sound(db, day, trio)
}

spec fn suggested_trio(card: Card) -> Trio {
  ByVoice { top, middle, bass } = card.suggested
  singers = ByVoice { top: top.id, middle: middle.id, bass: bass.id }
  Trio { song: card.part.song, learning: card.part.voice, singers }
}

pub spec fn names_song_of(part: Part, song: SongName, db: State) -> Bool {
  song.id == part.song and songs.is_named_right(db, song)
}

// ## A learner who lacks support

pub spec fn is_right_shortage(shortage: Shortage, db: State, day: Date, roll: [RollEntry]) -> Bool {
  has_no_trio(db, day, shortage.part)
    and names_song_of(shortage.part, shortage.song, db)
    and shortage.learner.id == shortage.part.singer
    and roster.is_named_as_on(roll, shortage.learner)
    and says_what_is_lacking(shortage, db, day, roll)
    and every gap in shortage.gaps { says_whom_to_call(gap, db, day, roll, shortage.part.song) }
}

// The gaps are the voices that nobody is there to support. If there's no such voice, then one
// person is all there is for both, and the gaps are both of them.
spec fn says_what_is_lacking(shortage: Shortage, db: State, day: Date, roll: [RollEntry]) -> Bool {
  part = shortage.part
  if shortage.only_supporter is some(only) {
    roster.is_named_as_on(roll, only)
      and is_only_supporter(db, day, part, only.id)
      and every voice: Voice {
        shortage.gaps.any(it => it.voice == voice) == (voice != part.voice)
      }
  } else {
    not shortage.gaps.is_empty() and every voice: Voice {
      shortage.gaps.any(it => it.voice == voice) == is_unsung(db, day, part, voice)
    }
  }
}

pub spec fn is_unsung(db: State, day: Date, part: Part, voice: Voice) -> Bool {
  voice != part.voice and every singer: Text { not can_support(db, day, part, voice, singer) }
}

pub spec fn is_only_supporter(db: State, day: Date, part: Part, only: Text) -> Bool {
  every voice: Voice, singer: Text {
    if voice != part.voice {
      can_support(db, day, part, voice, singer) == (singer == only)
    }
  }
}

pub spec fn can_support(db: State, day: Date, part: Part, voice: Voice, singer: Text) -> Bool {
  singer != part.singer and db.is_there_as(day, singer, part.song, voice.name, :steady)
}

// Those to call are just the ones in the choir who are steady in that voice and aren't coming.
pub spec fn says_whom_to_call(
  gap: Gap,
  db: State,
  day: Date,
  roll: [RollEntry],
  song: Text,
) -> Bool {
  (every entry in gap.absent {
    roster.is_named_as_on(roll, entry.person)
      and entry.attendance == db.attendance(day, entry.person.id)
  })
    and every singer: Text {
      gap.absent.any(it => it.person.id == singer)
        == (roster.is_in_choir(db, singer)
          and db.attendance(day, singer) is not :coming
          and db.standing(Part { singer, song, voice: gap.voice }) is :steady)
    }
}

pub spec fn has_no_trio(db: State, day: Date, part: Part) -> Bool {
  every trio: Trio { not is_trio_for(part, trio, db, day) }
}

// ## Lemmas

// `there` has the singers who can support each of the `others` voices. If neither is unsung, then
// whoever is there for the first is the only supporter.
pub proof fn why_there_is_no_trio(
  db: State,
  day: Date,
  part: Part,
  there: ByVoice<List<Text>>,
  others: [Voice],
) {
  require is_due(db, day, part) and has_no_trio(db, day, part)
  require others.size == 2 and others[0] != others[1] and not others.has(part.voice)
  require every voice in others {
    every singer: Text {
      there.of(voice).has(singer) == can_support(db, day, part, voice, singer)
    }
  }

  claim every voice: Voice {
    is_unsung(db, day, part, voice) == (others.has(voice) and there.of(voice).is_empty())
  }

  claim if there.of(others[0]).first() is some(first) and not there.of(others[1]).is_empty() {
    is_only_supporter(db, day, part, first)
  }

  prove every voice: Voice {
    voice == part.voice or voice == others[0] or voice == others[1]
  }

  prove every voice in others {
    there.of(voice).is_empty() or can_support(db, day, part, voice, there.of(voice)[0])
  }

  prove every one in there.of(others[0]) {
    every other in there.of(others[1]) { one == other }
  } by {
    two_supporters_make_a_trio(db, day, part, others[0], one, others[1], other)
  }
}

proof fn two_supporters_make_a_trio(
  db: State,
  day: Date,
  part: Part,
  voice: Voice,
  singer: Text,
  other_voice: Voice,
  other: Text,
) {
  require is_due(db, day, part)
    and voice != part.voice
    and other_voice != part.voice
    and voice != other_voice
  require can_support(db, day, part, voice, singer)
    and can_support(db, day, part, other_voice, other)
  claim singer == other or not has_no_trio(db, day, part)

  singers = by_voice(sung => if sung == voice {
    singer
  } else if sung == other_voice {
    other
  } else {
    part.singer
  })

  prove singer == other
    or is_trio_for(part, Trio { song: part.song, learning: part.voice, singers }, db, day)
}
