// One price index, with a row of figures for each year.
import icons { Icon }
import locale
import router
import time { YearMonth }
import extra/data_table
import extra/data_table/grid
import ../rules/portfolio { PriceIndex }
import ../rules/units { Figure }
import ../state
import ../words/show
import ./entry_grid { EntryGrid }
import ./import_dialog { ImportDialog }
import ./year_rows { YearRow, Years }

pub view IndexScreen(index: PriceIndex) {
  var is_importing = false
  live followers = state.accounts.filter(it => it.index.id == index.id)
  live needed = Set.of(@followers.flat_map(it => it.months_needed()))

  fn delete() {
    state.make(:delete_index(index.id))
    router.replace("/")
  }

  <title>"{index.name} · Rent Reviews"</title>
  <header>
    <hgroup>
      <h1>{index.name}</h1>
      <p>
        if @followers.is_empty() {
          "No lease follows this index."
        } else {
          "Followed by {locale.list(@followers.map(it => "“{it.lease.name}”"))}"
        }
      </p>
    </hgroup>
    <div class="row">
      if @followers.is_empty() { <button on.click={delete()}>"Delete index"</button> }
      <button class="primary" on.click={@is_importing = true}>
        <Icon name={icons.clipboard_paste}/>"Import figures"
      </button>
    </div>
  </header>
  if @is_importing {
    <ImportDialog index={index} on.close={@is_importing = false}/>
  }
  <div class="card stack">
    <p>
      "Double-click a month and enter the index’s level, such as 131.5, and not the rate of "
      "inflation. Only the marked months are needed. The others fill in the chart."
    </p>
    <FigureGrid index={index} needed={@needed}/>
    <div class="row">
      <span class="figure used">"Used by a review"</span>
      <span class="figure missing">"Needed, and missing"</span>
    </div>
  </div>
}

view FigureGrid(index: PriceIndex, needed: Set<YearMonth>) {
  var years_shown = Years { first: state.today.year - 1, last: state.today.year }
  live years = @years_shown.widened(index.figures, needed, state.today.year)
  live columns = [data_table.column("year", "Year", width: 76)] + List.filled_by(12, month_column)
  live table = data_table.table(
    @years.rows(index.figures),
    row => "{row.year}",
    @columns,
    default_sort: "-year",
    is_paged: false,
  )
  live cursor = grid.cursor(
    @table,
    can_edit: (_, field) => field != "year",
    on.edit: state.make(:set_figures(index.id, value.flat_map(edited_figures))),
  )

  // If a year's row went with its last figure, the cursor would move to another year's.
  task keep_rows {
    restart on @years

    @years_shown = @years
  }

  <EntryGrid
    table={@table}
    cursor={@cursor}
    label="Index figures"
    first_editable="jan"
    names={row => ["{row.year}"]}
    as_typed={(_, text) => text}
    as_pasted={text => text}
    style.max-height="60vh"
  >
    view cell(row, field) {
      if row.cell(field) is some((month, figure)) {
        <FigureCell figure={figure} is_needed={needed.has(month)}/>
      } else {
        <strong>"{row.year}"</strong>
      }
    }
  </EntryGrid>
}

view FigureCell(figure: Figure?, is_needed: Bool) {
  if figure is some(level) {
    <span class="figure" class.used={is_needed}>{show.figure(level)}</span>
  } else if is_needed {
    <span class="figure missing">"Enter"</span>
  } else {
    <span class="figure muted">"–"</span>
  }
}

fn month_column(at: Int) -> data_table.Column {
  data_table.column(
    year_rows.field_for(at + 1),
    show.short_month_name(at + 1),
    sortable: false,
    width: 68,
    cell_class: "snug",
  )
}

fn edited_figures(change: grid.Edit<YearRow>) -> List<(YearMonth, Figure?)> {
  change.fields.filter_map(field => change.after.cell(field))
}
