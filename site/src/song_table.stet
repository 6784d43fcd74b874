// A table with a row for each song, and a column for each voice.
import fields
import extra/data_table
import ../../share/voices { Voice }
import ../../src/songs { SongName, SongRow }
import ./table_parts { Pages, voice_columns, voice_of_column }

// `part` draws one voice of one song.
pub view SongTable<T: fields.Fields + Owned + Copy>(
  rows: List<SongRow<T>>?,
  empty: Str = "There are no songs yet.",
  part: view(SongName, Voice, T),
) {
  live columns = [
    data_table.column("song.title", "Song", cell_class: "wrap", also_shows: [
      "song.georgian_title",
    ]),
    data_table.column("song.region", "Region", cell_class: "wide-only"),
  ] + voice_columns(sortable: false)
  live table = data_table.table(rows, row => row.song.id, @columns)

  <data_table.Search table={@table}/>
  <data_table.Table table={@table} label="Songs" empty={empty} class="voice-table">
    // A build refuses a Table whose own `cell` draws `part`, so this draws the rows itself.
    view body() {
      for index, shown in @table.page key shown.id {
        <data_table.TableRow table={@table} index={index} row={shown}>
          view cell(row, field) {
            if voice_of_column(field) is some(voice) {
              part(row.song, voice, row.voices.of(voice))
            } else if field == "song.title" {
              <SongLink song={row.song}/>
            } else {
              {row.song.region}
            }
          }
        </data_table.TableRow>
      }
    }
  </data_table.Table>
  <Pages table={@table}/>
}

view SongLink(song: SongName) {
  <span class="song-link">
    <a href="/songs/{song.id}">{song.label}</a>
    if song.is_put_away {
      <small>"Put away"</small>
    } else if not song.georgian_title.is_blank() {
      <small lang="ka">{song.georgian_title}</small>
    }
  </span>
}
