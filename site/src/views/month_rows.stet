// A ledger's lines as the rows of a grid.
import fields
import format { Levels, Reader, Writer }
import time { Date }
import ../rules/ledger { Line }
import ../rules/units { Payment, Pounds, Rent }
import ../words/amounts

pub data MonthRow { date: Date, due: Rent, paid: PaidCell, difference: Pounds, balance: Pounds }
pub MonthRow is fields.Fields

pub fn MonthRow.of(line: Line) -> MonthRow {
  Line { date, due, paid, difference, balance } = line
  MonthRow { date, due, paid: PaidCell { amount: paid }, difference, balance }
}

pub data PaidCell { amount: Payment }

const misfit = "Enter from £0 to £100,000,000, written like £1,125.00."

// It's written as a number, for the grid to sort and copy, and read as a person would type it.
pub PaidCell is fields.Fields {
  fn put_to(self, edit out: fields.Out, _depth: Levels) { out.put_units(@amount.units, 2) }

  fn get_from<I: Reader of fields.In>(edit input: I, _depth: Levels) -> PaidCell? {
    PaidCell { amount: try input.read_or_unfit(amounts.read(try input.text()), misfit) }
  }
}
