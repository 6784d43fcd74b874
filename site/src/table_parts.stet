// What the tables share.
import fields
import extra/data_table { Column }
import ../../share/voices { Voice }

// The buttons for paging, which a short table does without if it's all on one page.
pub view Pages<T: fields.Fields + Owned + Copy>(table: data_table.table<T>) {
  if table.page_count > 1 or (table.total else 0) > 25 { <data_table.Footer table={table}/> }
}

// A column for each voice, in a table whose rows have the field `voices`.
pub fn voice_columns(sortable: Bool = true) -> List<Column> {
  Voice.all.map(voice => {
    data_table.column("voices.{voice.name}", voice.label, searchable: false, has_data: sortable)
  })
}

// Returns none for any other column.
pub fn voice_of_column(field: Str) -> Voice? { Voice.from_name(try field.strip_prefix("voices.")) }
