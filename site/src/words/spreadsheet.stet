// A lease's ledger as a CSV file.
import csv
import ../rules/account { Account }

pub fn of(account: Account) -> Text {
  var sheet = csv.Writer.for_people(',')
  sheet.write_row(["Rent day", "Due", "Paid", "Difference", "Balance", "Note"])
  for line in account.ledger.lines {
    note = if line.is_outside {
      "Outside the tenancy"
    } else if account.is_provisional(line.date) {
      "Provisional"
    } else {
      ""
    }

    sheet.write_row([
      "{line.date}",
      "{line.due}",
      "{line.paid}",
      "{line.difference}",
      "{line.balance}",
      note,
    ])
  }

  sheet.take_text()
}
