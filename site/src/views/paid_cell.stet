// What was paid in one month, as the grid holds it.
//
// Entering the amount that a month already shows still counts, and makes that month a one-off. The
// grid would drop such an entry twice over: if its text is the cell's own, and if the cell would
// then be written as it was before. A cell that's only shown is written with no pound sign, so
// giving one to whatever is entered gets it past both.
import fields
import format { Levels, Reader, Writer }
import extra/data_table/clipboard_text
import ../rules/units { Payment, Pounds }
import ../words/amounts

pub type PaidCell = shown(Payment) | entered(Payment) | cleared

pub fn PaidCell.amount(self) -> Payment? {
  if self is :shown(paid) | :entered(paid) { paid } else { none }
}

const misfit = "Enter from £0 to £100,000,000, written like £1,125.00."

// It's shown as a number, for the grid to sort and copy, and read as a person would type it.
pub PaidCell is fields.Fields {
  fn put_to(self, edit out: fields.Out, _depth: Levels) {
    match self {
      :shown(paid) => out.put_units(paid.units, 2)
      :entered(paid) => out.put_text("£{paid}")
      :cleared => out.put_text("")
    }
  }

  fn get_from<I: Reader of fields.In>(edit input: I, _depth: Levels) -> PaidCell? {
    typed = try input.text()
    if typed.is_blank() { return :cleared }
    :entered(try input.read_or_unfit(amounts.read(typed), misfit))
  }
}

// The sign is only added once it's needed, so that any other amount stays as it's typed. Opening a
// cell and leaving it types nothing, and so enters nothing.
pub fn PaidCell.as_typed(self, text: Str) -> Text {
  if self is :shown(paid) and text.trim() == "{paid}" { with_pound_sign(text) } else { text }
}

pub fn as_pasted(text: Str) -> Text {
  clipboard_text.write(clipboard_text.read(text).map(row => row.map(it => with_pound_sign(it))))
}

fn with_pound_sign(typed: Str) -> Text {
  if Pounds.read(typed.trim()) is none { typed } else { "£{typed.trim()}" }
}
