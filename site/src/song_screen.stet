// One song.
import icons { Icon }
import ../../share/voices { Standing, Voice }
import ../../src/account
import ../../src/my_parts
import ../../src/songs { SongPage, SongRow }
import ../../src/standings
import ../../src/turns { TurnInfo }
import ./layout { Shell }
import ./my_part { MyPart }
import ./song_forms { EditSongDialog }
import ./song_singers { SongSingers }
import ./turn_parts { TurnList }
import ./voice_parts { VoiceCard }

view SongScreen(id: Text) at "/songs/{id}" in Shell {
  live me = await Server.account.me()
  live song = await Server.songs.one(id)
  live my_songs = await Server.my_parts.list()
  live my_turns = await Server.turns.mine()
  live details = @song.details

  <title>{@details.title}</title>
  <header>
    <hgroup>
      <h1>"{@details.title} " <span lang="ka">{@details.georgian_title}</span></h1>
      if not @details.region.is_blank() { <p>"From {@details.region}"</p> }
    </hgroup>
    if @details.recording is some(recording) and safe_href(recording) is some(link) {
      <a class="button" href={link} target="_blank" rel="noreferrer">
        <Icon name={icons.headphones}/>"Listen"
      </a>
    }
    if @me.is_teacher { <TeacherButtons song={@song}/> }
  </header>
  if @song.is_put_away {
    <p class="alert">
      "This song has been put away for now. It gets no trios or new requests, and everyone's standing is kept."
    </p>
  }
  if @me.is_teacher {
    <SongSingers song_id={id}/>
  } else if @my_songs.first_where(row => row.song.id == id) is some(mine) {
    <MyVoices mine={mine}/>
  }
  if @my_turns.any(turn => turn.song.id == id) {
    if @me.is_teacher {
      <TeachersTurns teacher={@me.id} song={id}/>
    } else {
      <MyTurns turns={@my_turns} song={id}/>
    }
  }
  if not @details.notes.is_blank() {
    <section>
      <h2>"Words and notes"</h2>
      <p class="song-notes">{@details.notes}</p>
    </section>
  }
}

view MyVoices(mine: SongRow<Standing>) {
  <div class="voice-cards">
    for voice in Voice.all {
      <VoiceCard voice={voice}>
        <MyPart song={mine.song} voice={voice} standing={mine.voices.of(voice)}/>
      </VoiceCard>
    }
  </div>
}

view MyTurns(turns: List<TurnInfo>, song: Str) {
  <section>
    <h2>"Your turns"</h2>
    <TurnList turns={turns.filter(turn => turn.song.id == song)}/>
  </section>
}

// `turns.mine` has only plain names, so a teacher's own turns come from their page as a singer.
view TeachersTurns(teacher: Text, song: Str) {
  live loaded = Server.standings.of_singer(teacher)

  if @loaded is some(page) { <MyTurns turns={page.turns} song={song}/> }
}

view TeacherButtons(song: SongPage) {
  var is_editing = false

  <button on.click={@is_editing = true}><Icon name={icons.pencil}/>"Edit"</button>
  <button class="ghost" on.click={await Server.songs.set_put_away(song.id, not song.is_put_away)}>
    <Icon name={icons.archive}/>
    if song.is_put_away { "Bring back" } else { "Put away" }
  </button>
  if @is_editing {
    <EditSongDialog song={song} on.close={@is_editing = false}/>
  }
}
