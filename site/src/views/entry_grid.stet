// The grid in which payments and index figures are entered.
import browser
import fields
import extra/data_table
import extra/data_table/grid
import widgets/toasts
import ./named_rows

// Stet's grid, for rows that their first column dates. Unlike that, it holds still as it's clicked,
// and refuses pasted rows that don't begin with one of the `names` of the row that they land on.
// The grid reads each entry as `as_typed` or `as_pasted` spells it.
pub view EntryGrid<T: fields.Fields + Owned + Copy>(
  table: data_table.table<T>,
  cursor: grid.cursor<T>,
  label: Str,
  first_editable: Str,
  names: fn(T) -> List<Text>,
  as_typed: fn(T, Str) -> Text,
  as_pasted: fn(Str) -> Text,
  cell: view(T, Text),
  ...div,
) {
  fn take_typing() {
    editing = cursor.editing else return
    text = as_typed(editing.record, editing.text)
    if text != editing.text { cursor.set_text(text) }
  }

  // This takes a paste before the grid can hear it. It's checked as it came, and then handed on.
  fn take_paste(event: ClipboardEvent) {
    text = event.clipboard_data?.get_data("text/plain") else ""
    if text.is_empty() or cursor.editing is not none { return }
    event.stop_propagation()
    event.prevent_default()
    if named_rows.refusal(text, table, cursor, first_editable, row => names(row)) is some(why) {
      toasts.show(why, kind: :error, duration: 15s)
    } else {
      cursor.paste(TextEvent { text: as_pasted(text) })
    }
  }

  <div on.mount={hold_still(element)}>
    <grid.Grid
      table={table}
      cursor={cursor}
      label={label}
      cell={cell}
      class="pin-first"
      on.input={take_typing()}
      on.mount={element.on_paste(it => take_paste(it), capture: true)}
      ...
    />
  </div>
}

// A grid scrolls itself into view as it takes the focus, so the second half of a double click could
// land on another row. This gives it the focus first, without scrolling.
fn hold_still(wrapper: HTMLElement) {
  wrapper.on_pointerdown(_ => focus_grid(wrapper), capture: true)
}

fn focus_grid(wrapper: HTMLElement) {
  if wrapper.contains(document.active_element) { return }
  if wrapper.query_selector("[role=grid]") is some(found) { found.focus(prevent_scroll: true) }
}
