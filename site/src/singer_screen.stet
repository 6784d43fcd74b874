// One singer, as a teacher sees them.
import ../../share/voices { Part }
import ../../src/standings
import ./layout { Shell }
import ./song_table { SongTable }
import ./standing_menu { StandingMenu }
import ./turn_parts { TurnList }

view SingerScreen(id: Text) at "/singers/{id}" in Shell {
  live page = await Server.standings.of_singer(id)

  <title>{@page.singer.label}</title>
  <header>
    <hgroup>
      <h1>{@page.singer.label}</h1>
      <p>"Their standing in every song. Press one to change it."</p>
    </hgroup>
  </header>
  <SongTable rows={@page.songs}>
    view part(song, voice, standing) {
      <StandingMenu
        part={Part { singer: id, song: song.id, voice }}
        standing={standing}
        name="{song.label}, {voice.name}"
      />
    }
  </SongTable>
  <section>
    <h2>"Their turns"</h2>
    <TurnList turns={@page.turns} is_teacher={true} empty="They haven't had a turn yet."/>
  </section>
}
