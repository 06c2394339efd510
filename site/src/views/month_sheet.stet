// What's behind the payments grid: its rows, its cursor, and what an edit changes.
import fields
import time { Date, YearMonth }
import extra/data_table
import extra/data_table/cells { Cell }
import extra/data_table/grid
import ../rules/account { Account }
import ../rules/ledger { Line }
import ../rules/units { Pounds }
import ../state
import ./paid_cell { PaidCell }

pub data MonthRow {
  date: Date,
  due: Pounds,
  paid: PaidCell,
  difference: Pounds,
  balance: Pounds,
  is_outside: Bool,
}

pub MonthRow is fields.Fields

fn MonthRow.of(line: Line) -> MonthRow {
  Line { date, due, paid, difference, balance, is_outside } = line
  MonthRow { date, due, paid: :shown(paid), difference, balance, is_outside }
}

pub helper month_sheet(account: Account) {
  var outside_before: List<YearMonth> = []

  live outside =
    account.ledger.months_in_balance.filter(it => it.is_outside).map(it => it.date.year_month())

  live columns = [
    data_table.column("date", "Rent day", width: 116),
    data_table.column("due", "Due", width: 100),
    data_table.column("paid", "Paid", width: 140, numeric: true, cell_class: "editable"),
    data_table.column("difference", "Difference"),
    data_table.column("balance", "Balance"),
  ]

  pub live table = data_table.table(
    account.ledger.months_in_balance.map(MonthRow.of),
    line => "{line.date}",
    @columns,
    default_sort: "-date",
    is_paged: false,
  )

  pub live cursor =
    grid.cursor(@table, can_edit: (_, field) => field == "paid", on.edit: record(value))

  // A month outside the tenancy loses its row when it's cleared, which would leave the cursor on
  // what was paid in another. It goes to the rent day, where the next key can't change anything.
  task leave_paid_when_a_row_goes {
    restart on @outside

    is_one_cleared = @outside_before.any(it => not account.lease.payments.one_off.has(it))
    if is_one_cleared and @cursor.cell is some(cell) { @cursor.go_to(Cell { ..cell, column: 0 }) }
    @outside_before = @outside
  }

  fn record(edits: [grid.Edit<MonthRow>]) {
    state.make(
      :set_paid(
        account.lease.id,
        edits.map(it => (it.after.date.year_month(), it.after.paid.amount())),
      )
    )
  }
}
