// Telling a teacher why a trio can't sing. soundness.stet and slot_status.stet decide whether it
// can.
import time { Date }
import server/members { Members }
import ../share/voices { Part, Trio, Voice }
import ./labels
import ./roster
import ./singers { known_singer }
import ./songs { SongName }
import ./state { State }

// For a turn that's refused, usually because something has changed since its trio was suggested.
// This gives the first fault from the top voice down. The trio is the caller's, so it fails if one
// of the three doesn't exist.
pub fn why_unsound(db: State, accounts: Members, day: Date, trio: Trio) -> Text {
  for voice in Voice.all {
    part = Part { singer: trio.singers.of(voice), song: trio.song, voice }
    name = roster.person(db, accounts, part.singer).label
    if not db.is_present(day, part.singer) { return "{name} isn't marked as coming." }
    if voice == trio.learning and db.standing(part) is not :learning {
      return "{name} isn't learning the {voice.name} voice of this song."
    }

    if voice != trio.learning and db.standing(part) is not :steady {
      return "{name} isn't steady in the {voice.name} voice of this song."
    }
  }

  "A trio takes three different people."
}

// For a broken slot. Its song being put away comes first, and then anyone who is known to be gone.
pub fn why_broken(db: State, accounts: Members, day: Date, trio: Trio, song: SongName) -> Text {
  if song.is_put_away { return "{song.label} has been put away." }
  for voice in Voice.all {
    id = trio.singers.of(voice)
    name = labels.label(db, accounts, id)
    if known_singer(db, id).has_left { return "{name} has left." }
    if db.attendance(day, id) is :away { return "{name} isn't coming." }
  }

  why_unsound(db, accounts, day, trio)
}
