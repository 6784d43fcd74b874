// A singer's own standing in each song, and their requests to learn a voice.
import calls
import fields
import server/backend { User }
import ../share/voices { ByVoice, Standing, Voice, by_voice }
import ./access
import ./songs { SongName }
import ./state { State }

// One singer's standing in the three voices of a song.
pub data SongStanding { song: SongName, voices: ByVoice<Standing> }

pub SongStanding is fields.Fields

export query list(user: User, db: State) -> List<SongStanding> {
  songs.all_names(db).map(song => SongStanding {
    song,
    voices: by_voice(voice => access.own_standing(db, user, song.id, voice)),
  })
}

export mutation ask(user: User, edit db: State, song_id: Text, voice: Voice) {
  if songs.saved_song(db, song_id).is_put_away {
    fail calls.invalid("That song has been put away for now.")
  }

  change_request(user, edit db, song_id, voice, :learning)
}

export mutation withdraw(user: User, edit db: State, song_id: Text, voice: Voice) {
  _ = songs.saved_song(db, song_id)
  change_request(user, edit db, song_id, voice, :not_started)
}

fn change_request(user: User, edit db: State, song_id: Str, voice: Voice, standing: Standing) {
  if access.own_standing(db, user, song_id, voice) is :steady {
    fail calls.invalid(
      "Your teacher has marked you steady in that voice, and only they can change that."
    )
  }

  db.set_standing(access.own_part(user, song_id, voice), standing)
}
