// The teacher's record of who can hold each part.
import calls { Seen }
import fields
import server/backend { Staff, User }
import ../share/voices { ByVoice, Cover, Part, Standing, by_voice }
import ./access
import ./roster { Person }
import ./singers { saved_singer }
import ./songs { SongRow }
import ./state { State, database }
import ./turns { TurnInfo }

// One singer's standing in the three voices of a song.
pub data SingerStanding { singer: Person, voices: ByVoice<Standing> }

pub SingerStanding is fields.Fields

export query in_song(_: Staff, song_id: Text) -> List<SingerStanding> {
  (db, accounts) = (database.state(), database.members())
  _ = songs.saved_song(db, song_id)
  roster.everyone(db).map(((singer, _)) => SingerStanding {
    singer: roster.person(db, accounts, singer),
    voices: by_voice(voice => db.standing(Part { singer, song: song_id, voice })),
  })
}

pub data SingerPage { singer: Person, songs: List<SongRow<Standing>>, turns: List<TurnInfo> }

export query of_singer(staff: Staff, singer: Text) -> SingerPage {
  (db, accounts) = (database.state(), database.members())
  SingerPage {
    singer: roster.person(db, accounts, singer),
    songs: songs.rows(db, (song, voice) => db.standing(Part { singer, song, voice })),
    turns: turns.with_labels(db, accounts, access.turns_of(db, User.of_staff(staff), singer)),
  }
}

export query repertoire(_: Staff, db: State) -> List<SongRow<Cover>> {
  everyone = roster.everyone(db)
  songs.rows(db, (song, voice) => {
    Cover(everyone.map(((singer, _)) => db.standing(Part { singer, song, voice })))
  })
}

// A part, and the standing that a teacher saw it have.
pub data Mark { part: Part, standing: Standing }

export mutation set(_: Staff, edit db: State, seen: Seen<Mark>, standing: Standing) {
  // A teacher whose screen is up to date is never refused, and sets just the one part.
  claim if db.singers.row(seen.value.part.singer) is not none
      and db.songs.row(seen.value.part.song) is not none
      and (old db).standing(seen.value.part) == seen.value.standing {
    succeeds
  }

  claim if succeeds { db.standing(seen.value.part) == standing }
  claim every other: Part {
    other == seen.value.part or db.standing(other) == (old db).standing(other)
  }

  part = seen.value.part
  _ = (saved_singer(db, part.singer), songs.saved_song(db, part.song))
  if db.standing(part) == standing { return }
  seen.check_unchanged(Mark { part, standing: db.standing(part) })
  db.set_standing(part, standing)
}
