// The choir's songs. Everyone may read them, and a teacher keeps them.
import calls { Edit }
import fields
import server/backend { Staff, Tx, User }
import ../share/voices { ByVoice, Voice, by_voice }
import ./alphabet { sort_key }
import ./state { State }

pub type SongDetails = state.SongDetails

// What a list shows of a song. `label` is its title, with its region if another song has that
// title.
pub data SongName {
  key id: Text,
  label: Text,
  title: Text,
  georgian_title: Text,
  region: Text,
  is_put_away: Bool,
}

pub fn SongName.new(db: State, id: Str, song: state.Song) -> SongName {
  SongDetails { title, georgian_title, region, .. } = song.details
  is_shared = db.songs.count_by(it => it.title, song.details.name_key().0) > 1
  label: Text = if is_shared and not region.is_blank() { "{title} ({region})" } else { title }
  SongName { id, label, title, georgian_title, region, is_put_away: song.is_put_away }
}

// In alphabetical order, with those that have been put away last.
pub fn all_names(db: State) -> List<SongName> {
  claim result.all_distinct(it => it.id)
  claim every id: Text {
    result.any(it => it.id == id) == (db.songs.row(id) is not none)
  }

  claim every name in result { is_named_right(db, name) }

  var names = db.songs.all().to_list().map(((id, song)) => SongName(db, id, song))
  names.sort_by(name => (name.is_put_away, sort_key(name.title), sort_key(name.region)))
  names
}

pub spec fn is_named_right(db: State, name: SongName) -> Bool {
  db.songs.row(name.id) is some(song)
    and name.title == song.details.title
    and name.is_put_away == song.is_put_away
}

// A song, and something about each of its voices.
pub data SongRow<T> { song: SongName, voices: ByVoice<T> }

pub SongRow<T: fields.Fields> is fields.Fields

// `value_for` is given a song's id and a voice.
pub fn rows<T: Owned>(db: State, value_for: fn(Str, Voice) -> T) -> List<SongRow<T>> {
  all_names(db).map(song => SongRow { song, voices: by_voice(voice => value_for(song.id, voice)) })
}

pub fn saved_song(db: State, id: Str) -> state.Song {
  db.songs.get(id) else fail calls.not_found("There's no such song.")
}

pub fn check_is_in_use(db: State, id: Str) {
  if saved_song(db, id).is_put_away { fail calls.invalid("That song has been put away for now.") }
}

pub data SongPage { id: Text, details: SongDetails, is_put_away: Bool }

export query one(_: User, db: State, id: Text) -> SongPage {
  song = saved_song(db, id)
  SongPage { id, details: song.details, is_put_away: song.is_put_away }
}

// Returns the new song's id.
export mutation add(_: Staff, edit db: State, edit tx: Tx, details: SongDetails) -> Text {
  id = tx.new_id()
  check_name_is_free(db, id, details)
  check_link_opens(details)
  db.songs.insert(id, state.Song { details })
  id
}

export mutation update(
  _: Staff,
  edit db: State,
  id: Text,
  change: Edit<SongDetails>,
) -> SongDetails {
  var song = saved_song(db, id)
  song.details = change.over(song.details)
  check_name_is_free(db, id, song.details)
  check_link_opens(song.details)
  db.songs.put(id, song)
  song.details
}

export mutation set_put_away(_: Staff, edit db: State, id: Text, is_put_away: Bool) {
  db.songs.put(id, state.Song { ..saved_song(db, id), is_put_away })
}

fn check_name_is_free(db: State, id: Str, details: SongDetails) {
  if db.songs.find(it => it.name, details.name_key()) is some((other_id, _)) and other_id != id {
    fail calls.invalid("There's already a song with this title and region.", field: "title")
  }
}

fn check_link_opens(details: SongDetails) {
  if details.recording is some(link) and safe_href(link) is none {
    fail calls.invalid(
      "That link can't be opened. Check it for a typing mistake.",
      field: "recording",
    )
  }
}
