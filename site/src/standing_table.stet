// A table of one singer's standing in each voice of every song.
import icons { Icon }
import extra/data_table
import ../../share/voices { Standing, Voice }
import ../../src/my_parts { SongStanding }
import ../../src/songs { SongName }
import ./table_parts { Pages, voice_columns, voice_of_column }

// `part` draws one voice of one song.
pub view StandingTable(rows: List<SongStanding>?, part: view(SongName, Voice, Standing)) {
  live columns = [
    data_table.column("song.title", "Song", cell_class: "wrap", also_shows: [
      "song.georgian_title",
    ]),
    data_table.column("song.region", "Region", cell_class: "wide-only"),
  ] + voice_columns()
  live table = data_table.table(rows, row => row.song.id, @columns)

  <data_table.Search table={@table}/>
  <data_table.Table
    table={@table}
    label="Songs"
    empty="There are no songs yet."
    class="voice-table"
  >
    view cell(row, field) {
      if voice_of_column(field) is some(voice) {
        part(row.song, voice, row.voices.of(voice))
      } else if field == "song.title" {
        <SongLink song={row.song}/>
      } else {
        {row.song.region}
      }
    }
  </data_table.Table>
  <Pages table={@table}/>
}

pub view SongLink(song: SongName) {
  <span class="song-link">
    <a href="/songs/{song.id}">{song.title}</a>
    if song.is_put_away {
      <small>"Put away"</small>
    } else if not song.georgian_title.is_blank() {
      <small lang="ka">{song.georgian_title}</small>
    }
  </span>
}

pub view StandingBadge(standing: Standing) {
  <span class="standing" data-standing={standing.name}>
    match standing {
      :steady => <Icon name={icons.anchor}/>
      :learning => <Icon name={icons.sprout}/>
      :not_started => {}
    }
    {standing.label}
  </span>
}
