// A choir that's built straight into the tables, for the tests that need no server.
import time { Date }
import ../../share/attendance { Attendance }
import ../../share/voices { ByVoice, Part, Standing, Voice, by_voice }
import ../state { Singer, Song, SongDetails, State, empty_state }

pub const today = Date { year: 2027, month: 3, day: 15 }

// `songs` has their standings in each song. Names sort by `rank`, or else by the list's order.
pub data Member {
  songs: List<ByVoice<Standing>>,
  attendance: Attendance = :coming,
  has_left: Bool = false,
  rank: Int? = none,
}

// A singer's id is their place in the list, and a song's is its place in `songs`.
pub fn state_of(members: [Member]) -> State {
  var db = empty_state()
  for i, member in members {
    var singer = Singer("Singer {member.rank else i}")
    singer.has_left = member.has_left
    db.singers.put("{i}", singer)
    db.set_attendance(today, "{i}", member.attendance)
    for song, voices in member.songs {
      db.songs.put("{song}", Song { details: SongDetails { title: "Song {song}" } })
      for voice in Voice.all {
        db.set_standing(Part { singer: "{i}", song: "{song}", voice }, voices.of(voice))
      }
    }
  }

  db
}

// These two are members of a choir that sings one song.
pub const learner = Member {
  songs: [ByVoice { top: :not_started, middle: :learning, bass: :not_started }],
}

pub fn steady_in(voices: [Voice]) -> Member {
  standings =
    by_voice(voice => if voices.has(voice) { Standing.steady } else { Standing.not_started })
  Member { songs: [standings] }
}
