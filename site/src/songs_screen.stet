// The list of songs.
import icons { Icon }
import ../../src/account
import ../../src/songs
import ./layout { Shell }
import ./song_forms { NewSongDialog }

view SongsScreen() at "/" in Shell {
  live me = await Server.account.me()
  live names = await Server.songs.list()
  var is_adding = false

  <title>"Songs"</title>
  <header>
    <h1>"Songs"</h1>
    if @me.is_teacher {
      <button class="primary" on.click={@is_adding = true}>
        <Icon name={icons.plus}/>"Add a song"
      </button>
    }
  </header>
  if @names.is_empty() { <p class="empty">"There are no songs yet."</p> }
  <ul class="list">
    for song in @names {
      <li><div><a href="/songs/{song.id}">{song.title}</a> <small>{song.region}</small></div></li>
    }
  </ul>
  if @is_adding { <NewSongDialog on.close={@is_adding = false}/> }
}
