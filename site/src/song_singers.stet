// The teacher's half of a song's screen: who can hold each of its voices.
import extra/data_table
import ../../share/voices { Cover, Part, Voice }
import ../../src/standings
import ./standing_menu { StandingMenu }
import ./table_parts { Pages, voice_columns, voice_of_column }
import ./voice_parts { CoverBadges, VoiceCard }

pub view SongSingers(song_id: Text) {
  live rows = Server.standings.in_song(song_id)
  live columns = [data_table.column("singer.label", "Singer", cell_class: "wrap")] + voice_columns()
  live table = data_table.table(@rows, row => row.singer.id, @columns)

  <div class="voice-cards">
    for voice in Voice.all {
      <VoiceCard voice={voice}>
        if @rows is some(rows) {
          <CoverBadges cover={Cover(rows.map(row => row.voices.of(voice)))}/>
        }
      </VoiceCard>
    }
  </div>
  <section>
    <header>
      <hgroup><h2>"Who can hold it"</h2><p>"Press a standing to change it."</p></hgroup>
      <data_table.Search table={@table}/>
    </header>
    <data_table.Table table={@table} label="Singers" class="voice-table">
      view cell(row, field) {
        if voice_of_column(field) is some(voice) {
          <StandingMenu
            part={Part { singer: row.singer.id, song: song_id, voice }}
            standing={row.voices.of(voice)}
            name="{row.singer.label}, {voice.name}"
          />
        } else {
          <a class="singer-link" href="/singers/{row.singer.id}">{row.singer.label}</a>
        }
      }
    </data_table.Table>
    <Pages table={@table}/>
  </section>
}
