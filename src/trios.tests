import ../share/attendance { Attendance }
import ../share/voices { by_voice }
import ./state { Singer, Song, SongDetails, empty_state }

pub const day = Date { year: 2027, month: 3, day: 4 }

// One singer in a choir that sings one song.
pub data Member {
  voices: ByVoice<Standing>,
  attendance: Attendance = :coming,
  has_left: Bool = false,
}

// Each singer's id is their place in the list.
pub fn choir_of(members: [Member]) -> State {
  var db = empty_state()
  db.songs.put("song", Song { details: SongDetails { title: "Suliko" } })
  for i, member in members {
    singer: Text = "{i}"
    var row = Singer("Singer {i}")
    row.has_left = member.has_left
    db.singers.put(singer, row)
    db.set_attendance(day, singer, member.attendance)
    for voice in Voice.all {
      db.set_standing(Part { singer, song: "song", voice }, member.voices.of(voice))
    }
  }

  db
}

pub fn steady_in(voices: [Voice]) -> Member {
  Member {
    voices: by_voice(voice => if voices.has(voice) {
      Standing.steady
    } else {
      Standing.not_started
    }),
  }
}

pub const learner = Member {
  voices: ByVoice { top: :not_started, middle: :learning, bass: :not_started },
}

// The trios for the first member's middle voice. "1 0 2" has 1 on top and 2 in the bass.
fn trios_of(members: [Member]) -> List<Text> {
  trios = possible(choir_of(members), day, Part { singer: "0", song: "song", voice: :middle })
  trios.map(trio => "{trio.singers.top} {trio.singers.middle} {trio.singers.bass}")
}

test "every pair of steady singers makes a trio, once" {
  (top, bass, both) = (steady_in([:top]), steady_in([:bass]), steady_in([:top, :bass]))
  expect trios_of([learner, top, bass, bass]) == ["1 0 2", "1 0 3"]
  expect trios_of([learner, both, both]) == ["1 0 2", "2 0 1"]
}

test "nobody sings two voices at once, even the learner" {
  expect trios_of([learner, steady_in([:top, :bass])]).is_empty()
  versatile = Member { voices: ByVoice { top: :steady, middle: :learning, bass: :steady } }
  expect trios_of([versatile, steady_in([:bass])]).is_empty()
}

test "a supporter has to be there, and steady in that very voice" {
  (top, bass) = (steady_in([:top]), steady_in([:bass]))
  no_help = each(
    Member { ..bass, attendance: :away },
    Member { ..bass, attendance: :unanswered },
    Member { ..bass, has_left: true },
    Member { voices: ByVoice { top: :steady, middle: :steady, bass: :learning } },
  )
  expect trios_of([learner, top, no_help]).is_empty()
}

test "the learner has to be there, and learning" {
  not_practicing =
    each(Member { ..learner, attendance: :away }, steady_in([:middle]), steady_in([]))
  expect trios_of([not_practicing, steady_in([:top]), steady_in([:bass])]).is_empty()
}
