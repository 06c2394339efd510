// A ledger's lines as the rows of a grid.
import fields
import format { Levels, Reader, Writer }
import time { Date }
import ../rules/ledger { Line }
import ../rules/units { Payment, Pounds }
import ../words/amounts

pub data MonthRow {
  date: Date,
  due: Pounds,
  paid: PaidCell,
  difference: Pounds,
  balance: Pounds,
  is_outside: Bool,
}

pub MonthRow is fields.Fields

pub fn MonthRow.of(line: Line) -> MonthRow {
  Line { date, due, paid, difference, balance, is_outside } = line
  MonthRow { date, due, paid: :shown(paid), difference, balance, is_outside }
}

// The grid leaves out an edit whose cell is written as it was before, but a month that's entered at
// its regular amount still counts. So what's entered is never written as what's shown.
pub type PaidCell = shown(Payment) | entered(Payment) | cleared

pub fn PaidCell.amount(self) -> Payment? {
  if self is :shown(paid) | :entered(paid) { paid } else { none }
}

const misfit = "Enter from £0 to £100,000,000, written like £1,125.00."

// It's shown as a number, for the grid to sort and copy, and read as a person would type it.
pub PaidCell is fields.Fields {
  fn put_to(self, edit out: fields.Out, _depth: Levels) {
    match self {
      :shown(paid) => out.put_units(paid.units, 2)
      :entered(paid) => out.put_text("£{paid}")
      :cleared => out.put_text("")
    }
  }

  fn get_from<I: Reader of fields.In>(edit input: I, _depth: Levels) -> PaidCell? {
    typed = try input.text()
    if typed.is_blank() { return :cleared }
    :entered(try input.read_or_unfit(amounts.read(typed), misfit))
  }
}

// The grid also skips an entry that's the same text as its cell, which never has a pound sign.
pub fn with_pound_sign(typed: Str) -> Text {
  if Pounds.read(typed.trim()) is none { typed } else { "£{typed.trim()}" }
}
