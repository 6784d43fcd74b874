// The choir's songs. Everyone may read them, and a teacher keeps them.
import calls
import unicode
import extra/text_order
import server/backend { Staff, Tx, User }
import ./state { State }

pub type SongDetails = state.SongDetails

// What a list shows of a song.
pub data SongName { key id: Text, title: Text, georgian_title: Text, region: Text }

fn SongName.new(id: Str, song: state.Song) -> SongName {
  SongDetails { title, georgian_title, region, .. } = song.details
  SongName { id, title, georgian_title, region }
}

export query list(_: User, db: State) -> List<SongName> {
  var names = db.songs.all().map(row => SongName(row.key(), row.value()))
  names.sort_by(name => (sort_key(name.title), sort_key(name.region)))
  names
}

fn sort_key(text: Str) -> Text { text_order.sort_key(unicode.name_key(text)) }

// Returns the new song's id.
export mutation add(_: Staff, edit db: State, edit tx: Tx, details: SongDetails) -> Text {
  id = tx.new_id()
  check_name_is_free(db, id, details)
  db.songs.insert(id, state.Song { details })
  id
}

fn check_name_is_free(db: State, id: Str, details: SongDetails) {
  if db.songs.find(it => it.name, details.name_key()) is some((other_id, _)) and other_id != id {
    fail calls.invalid("There's already a song with this title and region.", field: "title")
  }
}
