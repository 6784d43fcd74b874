// Every song. A singer sees their own standing in each, and a teacher sees the whole choir's.
import icons { Icon }
import ../../src/account
import ../../src/my_parts
import ../../src/standings
import ./layout { Shell }
import ./my_part { MyPart }
import ./song_forms { NewSongDialog }
import ./song_table { SongTable }
import ./voice_parts { CoverBadges }

view SongsScreen() at "/songs" in Shell {
  live me = await Server.account.me()
  live my_songs = await Server.my_parts.list()

  <title>"Songs"</title>
  if @me.is_teacher {
    <Repertoire/>
  } else {
    <header>
      <hgroup>
        <h1>"Songs"</h1>
        <p>
          "Where you stand in each. Ask to learn any voice, and your teacher will find you a trio."
        </p>
      </hgroup>
    </header>
    <SongTable rows={@my_songs} empty="Your teacher hasn't added any songs yet.">
      view part(song, voice, standing) {
        <MyPart song={song} voice={voice} standing={standing}/>
      }
    </SongTable>
  }
}

view Repertoire() {
  live rows = Server.standings.repertoire()
  var is_adding = false

  <header>
    <hgroup>
      <h1>"Songs"</h1>
      <p>"How many can hold each voice. Open a song to say who."</p>
    </hgroup>
    <button class="primary" on.click={@is_adding = true}>
      <Icon name={icons.plus}/>"Add a song"
    </button>
  </header>
  <SongTable rows={@rows} empty="Add your first song, and then mark who is steady in it.">
    view part(_song, _voice, cover) { <CoverBadges cover={cover}/> }
  </SongTable>
  if @is_adding { <NewSongDialog on.close={@is_adding = false}/> }
}
