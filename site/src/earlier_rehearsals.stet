// The teacher's list of the rehearsals that have been held.
import locale
import extra/data_table
import ../../src/board
import ./table_parts { Pages }

pub view EarlierRehearsals() {
  live rows = Server.board.earlier()
  live columns = [
    data_table.column("day", "Day"),
    data_table.column("came", "Singers"),
    data_table.column("turns", "Turns"),
  ]
  live table = data_table.table(@rows, row => "{row.day}", @columns)

  if (@table.total else 0) > 0 {
    <section>
      <h2>"Earlier"</h2>
      <data_table.Table table={@table} label="Earlier rehearsals" cards={false}>
        view cell(row, field) {
          if field == "day" {
            <a class="row-link" href="/rehearsals/{row.day}">{locale.date(row.day, :full)}</a>
          } else {
            "{@table.cell_text(row, field)}"
          }
        }
      </data_table.Table>
      <Pages table={@table}/>
    </section>
  }
}
