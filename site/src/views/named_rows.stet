// A grid lays a paste over its rows by position, and never reads a cell that it can't edit.
import browser
import fields
import extra/data_table
import extra/data_table/clipboard_text
import extra/data_table/grid
import widgets/toasts

// Goes round a grid whose first column dates its rows. It refuses a paste that starts to the left
// of `first_editable`, unless each pasted row begins with one of the `names` of the row that it
// lands on.
pub view NamedRows<T: fields.Fields + Owned + Copy>(
  table: data_table.table<T>,
  cursor: grid.cursor<T>,
  first_editable: Str,
  names: fn(T) -> List<Text>,
  children: view(),
) {
  fn check_paste(event: ClipboardEvent) {
    text = event.clipboard_data?.get_data("text/plain") else ""
    block = cursor.block else return
    if text.is_empty() or cursor.editing is not none { return }
    if table.visible_columns[..=block.left].any(it => it.field == first_editable) { return }

    problem = misplaced(
      first_cells(clipboard_text.read(text), block.bottom - block.top + 1),
      table.matching_rows()[block.top..].map(it => names(it)),
    ) else return
    event.stop_propagation()
    event.prevent_default()
    toasts.show(
      "Nothing was changed. {problem} Each row has to begin with the "
        + "{table.visible_columns[0].label.lower_ascii()} that it lands on. The rows here {order()}.",
      kind: :error,
      duration: 15s,
    )
  }

  fn order() -> Text {
    sort = table.sort else panic("both grids have a default order")
    if sort.field == table.visible_columns[0].field {
      return "run {if sort.is_descending { "newest" } else { "oldest" }} first"
    }

    column = table.column_for(sort.field) else panic("only a column can be sorted")
    "are sorted by {column.label}, {if sort.is_descending { "highest" } else { "lowest" }} first"
  }

  <div on.mount={element.on_paste(it => check_paste(it), capture: true)}>children()</div>
}

// What each row that's pasted over would begin with. A single value fills all of the selected rows.
fn first_cells(pasted: [List<Text>], selected_rows: Size) -> List<Text> {
  if pasted is [[only]] { return List.filled(selected_rows, only.trim()) }
  pasted.map(row => (row.first() else "").trim())
}

// Says where the first row that doesn't begin with its own name would land.
fn misplaced(beginnings: [Text], names: [List<Text>]) -> Text? {
  claim (result is none)
    == (beginnings.size <= names.size and every at, it in beginnings { names[at].has(it) })

  for at, beginning in beginnings {
    if at < names.size and names[at].has(beginning) { continue }
    found = if beginning.is_empty() { "a blank" } else { "“{beginning.first_bytes(40)}”" }
    place = if at < names.size { "on {names[at][0]}" } else { "below the last row" }
    return "Row {at + 1} of the paste begins with {found}, but would land {place}."
  }

  none
}
