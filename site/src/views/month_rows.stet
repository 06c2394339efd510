// A ledger's lines as the rows of a grid.
import fields
import time { Date }
import ../rules/ledger { Line }
import ../rules/units { Pounds }
import ./paid_cell { PaidCell }

pub data MonthRow {
  date: Date,
  due: Pounds,
  paid: PaidCell,
  difference: Pounds,
  balance: Pounds,
  is_outside: Bool,
}

pub MonthRow is fields.Fields

pub fn MonthRow.of(line: Line) -> MonthRow {
  Line { date, due, paid, difference, balance, is_outside } = line
  MonthRow { date, due, paid: :shown(paid), difference, balance, is_outside }
}
