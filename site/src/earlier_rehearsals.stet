// The teacher's list of the rehearsals whose day is over.
import locale
import extra/data_table
import ../../src/board { EarlierRehearsal }
import ./rehearsal_forms
import ./table_parts { Pages }

pub view EarlierRehearsals() {
  live rows = Server.board.earlier()
  live columns = [
    data_table.column("day", "Day"),
    data_table.column("came", "Singers"),
    data_table.column("turns", "Turns"),
  ]
  live table = data_table.table(@rows, row => "{row.day}", @columns)

  if (@table.total else 0) > 0 {
    <section>
      <h2>"Earlier"</h2>
      <data_table.Table table={@table} label="Earlier rehearsals" cards={false}>
        view cell(row, field) {
          if field == "day" {
            <DayCell rehearsal={row}/>
          } else if not row.is_canceled {
            "{@table.cell_text(row, field)}"
          }
        }
      </data_table.Table>
      <Pages table={@table}/>
    </section>
  }
}

// The button has no column of its own, which a phone would have no room for.
view DayCell(rehearsal: EarlierRehearsal) {
  name = locale.date(rehearsal.day, :full)

  <div class="row">
    <a class="row-link" href="/rehearsals/{rehearsal.day}">{name}</a>
    if rehearsal.is_canceled {
      <span class="badge danger">"Canceled"</span>
      <button
        class="small"
        aria-label="Remove {name}"
        on.click={rehearsal_forms.remove(rehearsal.day)}
      >
        "Remove"
      </button>
    }
  </div>
}
