// A teacher's calls that take more than a line to make.
import calls { Seen }
import time { Date }
import server/scenarios { TestClient }
import ../../share/voices { Part, Standing, Trio, Voice, by_voice }
import ../board
import ../moves { Move, Place }
import ../rehearsals { RehearsalDetails, Weeks }
import ../songs { SongDetails }
import ../standings { Mark }

// Returns the new song's id.
pub fn add_song(teacher: TestClient, title: Str, region: Str = "") -> Text {
  teacher.send(Server.songs.add(SongDetails { title, region }))
}

pub fn schedule_on(teacher: TestClient, day: Date, weeks: Weeks = 1, zone: Str = "UTC") -> Date {
  starts = time.TimeOfDay { hour: 19, minute: 30, second: 0, ms: 0 }
  details = RehearsalDetails { starts, place: "St Nino's hall" }
  teacher.send(Server.rehearsals.schedule(zone, day, weeks, details))
  day
}

// Sets a standing, whatever it was.
pub fn mark(
  teacher: TestClient,
  singer: Str,
  song: Str,
  voice: Voice,
  standing: Standing = :steady,
) {
  rows = teacher.send(Server.standings.in_song(song))
  row = rows.first_where(it => it.singer.id == singer) else panic("there's no such singer")
  seen = Mark { part: Part { singer, song, voice }, standing: row.voices.of(voice) }
  teacher.send(Server.standings.set(Seen.of(seen), standing))
}

// Each pair is a round and a room. This has what the teacher's board shows there now.
pub fn seen_move(
  teacher: TestClient,
  day: Date,
  source: (Int, Int),
  target: (Int, Int),
) -> Seen<Move> {
  slots = teacher.send(Server.board.on_day(day)).order?.slots else []
  places = [source, target].map(((round, room)) => {
    trio = slots.first_where(it => it.round == round and it.room == room).map(slot => Trio {
      song: slot.part.song,
      learning: slot.part.voice,
      singers: by_voice(voice => slot.singers.of(voice).id),
    })

    Place { round, room, trio }
  })

  Seen.of(Move { source: places[0], target: places[1] })
}
