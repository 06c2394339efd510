// A grid lays a paste over its rows by position, and never reads a cell that it can't edit. So a
// row that's pasted with its year or rent day could land on another's.
import fields
import extra/data_table
import extra/data_table/clipboard_text
import extra/data_table/grid

// Says why a paste is refused, if it starts to the left of `first_editable`, and one of its rows
// doesn't begin with any of the `names` of the row that it would land on.
pub fn refusal<T: fields.Fields + Owned + Copy>(
  pasted: Str,
  table: data_table.table<T>,
  cursor: grid.cursor<T>,
  first_editable: Str,
  names: fn(T) -> List<Text>,
) -> Text? {
  block = try cursor.block
  if table.visible_columns[..=block.left].any(it => it.field == first_editable) { return none }
  problem = try misplaced(
    first_cells(clipboard_text.read(pasted), block.bottom - block.top + 1),
    table.matching_rows()[block.top..].map(it => names(it)),
  )

  "Nothing was changed. {problem} Each row has to begin with the "
    + "{table.visible_columns[0].label.lower_ascii()} that it lands on. The rows here {order(table)}."
}

fn order<T: fields.Fields + Owned + Copy>(table: data_table.table<T>) -> Text {
  sort = table.sort else panic("both grids have a default order")
  if sort.field == table.visible_columns[0].field {
    return "run {if sort.is_descending { "newest" } else { "oldest" }} first"
  }

  column = table.column_for(sort.field) else panic("only a column can be sorted")
  "are sorted by {column.label}, {if sort.is_descending { "highest" } else { "lowest" }} first"
}

// What each row that's pasted over would begin with. A single value fills all of the selected rows.
fn first_cells(pasted: [List<Text>], selected_rows: Size) -> List<Text> {
  if pasted is [[only]] { return List.filled(selected_rows, only.trim()) }
  pasted.map(row => (row.first() else "").trim())
}

// Says where the first row that doesn't begin with its own name would land.
fn misplaced(beginnings: [Text], names: [List<Text>]) -> Text? {
  claim (result is none)
    == (beginnings.size <= names.size and every at, it in beginnings { names[at].has(it) })

  for at, beginning in beginnings {
    if at < names.size and names[at].has(beginning) { continue }
    found = if beginning.is_empty() { "a blank" } else { "“{beginning.first_bytes(40)}”" }
    place = if at < names.size { "on {names[at][0]}" } else { "below the last row" }
    return "Row {at + 1} of the paste begins with {found}, but would land {place}."
  }

  none
}
