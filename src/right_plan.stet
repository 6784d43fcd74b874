// What it takes for a plan to be right. The claims on `plan.for_day` and `board.on_day` are in
// these terms, and none of this is ever run.
import time { Date }
import ../share/voices { ByVoice, Part, Trio, Voice }
import ./plan { Plan, Practice, Shortage }
import ./roster { Person }
import ./songs { SongName }
import ./state { State }

pub spec fn is_right(plan: Plan, db: State, day: Date) -> Bool {
  lists_each_learner_once(plan, db, day)
    and (every practice in plan.practices { is_right_practice(practice, db, day) })
    and (every shortage in plan.shortages { is_right_shortage(shortage, db, day) })
}

// ## Who is on it

// Each learner who is there is on the plan once for each part, and nobody else is on it.
pub spec fn lists_each_learner_once(plan: Plan, db: State, day: Date) -> Bool {
  every part: Part { times_listed(plan, part) == Int(is_due(db, day, part)) }
}

// Whether someone who is there is learning this part, in a song that isn't put away.
pub spec fn is_due(db: State, day: Date, part: Part) -> Bool {
  db.songs.row(part.song)?.is_put_away == false
    and db.is_there_as(day, part.singer, part.song, part.voice.name, :learning)
}

pub spec fn times_listed(plan: Plan, part: Part) -> Int {
  plan.practices.count(it => it.part == part) + plan.shortages.count(it => it.part == part)
}

// ## A learner who has a trio

// The suggested trio is sound, and is this learner's. The teacher picks by name, so those are right
// too.
pub spec fn is_right_practice(practice: Practice, db: State, day: Date) -> Bool {
  is_trio_for(practice.part, suggested_trio(practice), db, day)
    and names_song_of(practice.part, practice.song, db)
    and every voice: Voice {
      roster.is_named_right(db, practice.suggested.of(voice))
        and are_right_choices(practice.choices.of(voice), db, day, practice.part, voice)
    }
}

// Whoever is offered for a voice takes it in some sound trio, and everyone who does is offered.
pub spec fn are_right_choices(
  offered: [Person],
  db: State,
  day: Date,
  part: Part,
  voice: Voice,
) -> Bool {
  (every person in offered {
    roster.is_named_right(db, person) and any trio: Trio {
      is_trio_for(part, trio, db, day) and trio.singers.of(voice) == person.id
    }
  })
    and every trio: Trio {
      if is_trio_for(part, trio, db, day) { offered.any(it => it.id == trio.singers.of(voice)) }
    }
}

pub spec fn is_trio_for(part: Part, trio: Trio, db: State, day: Date) -> Bool {
  trio.part() == part and db.is_sound(day, trio)
}

spec fn suggested_trio(practice: Practice) -> Trio {
  ByVoice { top, middle, bass } = practice.suggested
  singers = ByVoice { top: top.id, middle: middle.id, bass: bass.id }
  Trio { song: practice.part.song, learning: practice.part.voice, singers }
}

pub spec fn names_song_of(part: Part, song: SongName, db: State) -> Bool {
  song.id == part.song and songs.is_named_right(db, song)
}

// ## A learner who lacks support

pub spec fn is_right_shortage(shortage: Shortage, db: State, day: Date) -> Bool {
  has_no_trio(db, day, shortage.part)
    and names_song_of(shortage.part, shortage.song, db)
    and shortage.learner.id == shortage.part.singer
    and roster.is_named_right(db, shortage.learner)
}

pub spec fn has_no_trio(db: State, day: Date, part: Part) -> Bool {
  every trio: Trio { not is_trio_for(part, trio, db, day) }
}
