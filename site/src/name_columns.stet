// A table's column for a field that holds a NameCell. data_table knows a column by what it sorts
// by, which here is the cell's key.
import extra/data_table { Column }

const key = ".sort_key"

pub fn column(field: Str, label: Str, is_searched: Bool = false) -> Column {
  also_shows: List<Text> = if is_searched { ["{field}.text"] } else { [] }
  data_table.column("{field}{key}", label, cell_class: "name-cell", also_shows: also_shows)
}

// The field that a table's `cell` should draw, for any kind of column.
pub fn field_of(column_name: Str) -> Str { column_name.strip_suffix(key) else column_name }
