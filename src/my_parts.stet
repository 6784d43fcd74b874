// A singer's own standing in each song, and their requests to learn a voice.
import calls
import server/backend { User }
import ../share/voices { Part, Standing, Voice }
import ./access
import ./songs { SongRow }
import ./state { State }

export query list(user: User, db: State) -> List<SongRow<Standing>> {
  // A singer is sent every song, with their own standing in each of its voices.
  claim if succeeds {
    every id: Text {
      result.any(it => it.song.id == id) == (db.songs.row(id) is not none)
    }
  }

  claim if succeeds {
    every row in result {
      every voice: Voice {
        row.voices.of(voice) == db.standing(Part { singer: user.id, song: row.song.id, voice })
      }
    }
  }

  songs.rows(db, (song_id, voice) => access.own_standing(db, user, song_id, voice))
}

export mutation ask(user: User, edit db: State, song_id: Text, voice: Voice) {
  spec part = Part { singer: user.id, song: song_id, voice }
  claim succeeds
    == (db.songs.row(song_id)?.is_put_away == false and (old db).standing(part) is not :steady)
  claim if succeeds { db.standing(part) is :learning }

  songs.check_is_in_use(db, song_id)
  change_request(user, edit db, song_id, voice, :learning)
}

export mutation withdraw(user: User, edit db: State, song_id: Text, voice: Voice) {
  spec part = Part { singer: user.id, song: song_id, voice }
  claim succeeds == (db.songs.row(song_id) is not none and (old db).standing(part) is not :steady)
  claim if succeeds { db.standing(part) is :not_started }

  _ = songs.saved_song(db, song_id)
  change_request(user, edit db, song_id, voice, :not_started)
}

fn change_request(user: User, edit db: State, song_id: Str, voice: Voice, standing: Standing) {
  if access.own_standing(db, user, song_id, voice) is :steady {
    fail calls.invalid(
      "Your teacher has marked you steady in that voice, and only they can change that."
    )
  }

  db.set_standing(access.own_part(user, song_id, voice), standing)
}
