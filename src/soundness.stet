// Whether three singers can sing together. trios.stet finds the trios that can, and is checked
// against this.
import time { Date }
import ../share/voices { ByVoice, Part, Standing, Trio, Voice }
import ./state { State }

// The brief's rule for a trio: three different people, all present, of whom one is learning their
// voice and the other two are steady in theirs.
pub fn is_sound(db: State, day: Date, trio: Trio) -> Bool {
  // The rules, the cards and their claims all call this, so only this would notice a mistake in it.
  spec singers = trio.singers
  claim result
    == (singers.top != singers.middle
      and singers.top != singers.bass
      and singers.middle != singers.bass
      and db.is_there_as(day, singers.top, trio.song, "top", needed_if(trio.learning is :top))
      and db.is_there_as(
        day,
        singers.middle,
        trio.song,
        "middle",
        needed_if(trio.learning is :middle),
      )
      and db.is_there_as(day, singers.bass, trio.song, "bass", needed_if(trio.learning is :bass)))

  ByVoice { top, middle, bass } = trio.singers
  top != middle
    and top != bass
    and middle != bass
    and can_take(db, day, trio, :top)
    and can_take(db, day, trio, :middle)
    and can_take(db, day, trio, :bass)
}

fn can_take(db: State, day: Date, trio: Trio, voice: Voice) -> Bool {
  part = Part { singer: trio.singers.of(voice), song: trio.song, voice }
  needed: Standing = if voice == trio.learning { :learning } else { :steady }
  db.is_present(day, part.singer) and db.standing(part) == needed
}

spec fn needed_if(is_learner: Bool) -> Standing {
  if is_learner { :learning } else { :steady }
}
