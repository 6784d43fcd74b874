// The list of songs.
import icons { Icon }
import ../../src/account
import ../../src/my_parts
import ./layout { Shell }
import ./my_part { MyPart }
import ./song_forms { NewSongDialog }
import ./standing_table { StandingTable }

view SongsScreen() at "/" in Shell {
  live me = await Server.account.me()
  live rows = await Server.my_parts.list()
  var is_adding = false

  <title>"Songs"</title>
  <header>
    <h1>"Songs"</h1>
    if @me.is_teacher {
      <button class="primary" on.click={@is_adding = true}>
        <Icon name={icons.plus}/>"Add a song"
      </button>
    }
  </header>
  <StandingTable rows={@rows}>
    view part(song, voice, standing) {
      <MyPart song={song} voice={voice} standing={standing}/>
    }
  </StandingTable>
  if @is_adding { <NewSongDialog on.close={@is_adding = false}/> }
}
