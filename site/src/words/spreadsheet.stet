// A lease's ledger as a CSV file.
import csv
import ../rules/account { Account }
import ../rules/ledger { Line }

pub fn of(account: Account) -> Text {
  var sheet = csv.Writer.for_people(',')
  sheet.write_row(["Rent day", "Due", "Paid", "Difference", "Balance", "Note"])
  for line in account.ledger.months_in_balance {
    sheet.write_row([
      "{line.date}",
      "{line.due}",
      "{line.paid}",
      "{line.difference}",
      "{line.balance}",
      note(account, line),
    ])
  }

  sheet.take_text()
}

fn note(account: Account, line: Line) -> Text {
  if account.is_provisional(line.date) { return "Provisional" }
  if line.is_outside { "Outside the tenancy" } else { "" }
}
