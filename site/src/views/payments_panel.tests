import csv
import random
import test_tabs { BrowserTab, css, open_tab }
import ../helpers { day, month, paid_up_flat }
import ../rules/account
import ../rules/calendar
import ../rules/units { Pounds }
import ../words/show
import ./actions { add_regular_payment, edit_lease, open_payments, paste_at, type_paid }
import ./reading { headlines, paid_on, saved_in }

with test_tabs

fn open_example_payments(lease: Int) -> BrowserTab {
  tab = open_tab("/?lease={lease}")
  tab.click("Payments")
  tab
}

// The months run back in time from `date`.
fn paste_paid(tab: BrowserTab, date: Str, texts: [Text]) { paste_at(tab, date, 3, texts) }

test "each month has its difference, and they add up to the balance" {
  tab = open_example_payments(1)
  expect tab.texts(css("tr:has(.editable) > *"))[..10] == [
    "1 Mar 2027", "£1,154.71", "£1,099.73", "+£54.98", "+£479.49",
    "1 Feb 2027", "£1,154.71", "£1,099.73", "+£54.98", "+£424.51",
  ]

  // 12 × (£950 + £997.50 + £1,047.37 + £1,099.73) + 6 × £1,154.71 was due.
  expect tab.texts(css(".total")) == ["£56,063.46 due − £55,583.97 paid = £479.49 underpaid"]
}

test "one month's payment is corrected in place" {
  tab = open_example_payments(2)
  tab.double_click(paid_on("1 Feb 2027"))
  tab.type(css("td input"), "-5")
  tab.press("enter")
  expect headlines(tab)[3] == "£450.00 overpaid"
  tab.type(css("td input"), "0")
  tab.press("enter")
  expect headlines(tab)[3] == "£927.63 underpaid"
  expect tab.texts(paid_on("1 Feb 2027")) == ["one-off £0.00"]
}

test "a pasted column is one change" {
  tab = open_example_payments(2)
  tab.click(paid_on("1 Mar 2027"))
  tab.paste(css("[role=grid]"), "1177.63\n1127.63")
  expect headlines(tab)[3] == "Nothing owed"
  tab.click("Undo")
  expect headlines(tab)[3] == "£450.00 overpaid"
}

test "a month that was pasted at the regular amount keeps it, until it's cleared" {
  var saved = paid_up_flat()
  saved.leases[0].payments.set_regular(month("2026-10"), none)
  tab = open_payments(saved)
  paste_paid(tab, "1 Mar 2027", ["1125", "1125", "1081.60", "1125", "1125", "1125"])
  expect headlines(tab)[2] == "£43.40 underpaid"
  add_regular_payment(tab, "October 2026 (£1,125.00 due)", "1125")
  tab.reload()
  tab.click("Payments")
  expect headlines(tab)[2] == "£43.40 underpaid"
  expect tab.texts(paid_on("1 Jan 2027")) == ["one-off £1,081.60"]
  tab.click(paid_on("1 Jan 2027"))
  tab.press("delete")
  expect tab.texts(paid_on("1 Jan 2027")) == ["£1,125.00"] and headlines(tab)[2] == "Nothing owed"
  type_paid(tab, "1 Jan 2027", "0")
  expect headlines(tab)[2] == "£1,125.00 underpaid"
}

type Way = typed | typed_over | pasted | pasted_in_editor | filled

// "1125.00" is the grid's own text for the cell, which it would take for no change.
test "the regular amount is kept, however it's spelled and however it's entered" {
  set_time_limit(120s)
  var expected = paid_up_flat()
  tab = open_payments(expected)
  way = Way.all[each(0..Way.all.size)]
  for at, text in ["1125.00", " 1125.00 ", "1125", "£1,125.00"] {
    date = calendar.rent_day(day("2027-03-01"), -at)
    cell = paid_on(show.short_date(date))
    tab.click(cell)
    match way {
      :typed => for key in text.trim().chars { tab.press("{key}") }
      :typed_over => {
        tab.press("f2")
        tab.type(css("td input"), text)
      }
      :pasted => tab.paste(css("[role=grid]"), text)
      :pasted_in_editor => {
        tab.press("f2")
        tab.press("ctrl+a")
        tab.paste(css("td input"), text)
      }
      :filled => {
        tab.press("shift+down")
        tab.paste(css("[role=grid]"), "{text}\r\n")
        expected.leases[0].payments.one_off[calendar.months_before(date, 1)] = 1125
      }
    }

    if way is not :pasted | :filled { tab.press("enter") }
    expected.leases[0].payments.one_off[date.year_month()] = 1125
    expect saved_in(tab) == expected
  }
}

test "a month that's opened and left, with nothing typed, isn't entered" {
  tab = open_payments(paid_up_flat())
  for key in ["enter", "tab", "escape"] {
    tab.double_click(paid_on("1 Feb 2027"))
    expect tab.value(css("td input")) == "1125.00"
    tab.press(key)
  }

  tab.double_click(paid_on("1 Feb 2027"))
  tab.click(css("h1"))
  expect saved_in(tab) == paid_up_flat() and tab.is_disabled("Undo")
}

test "a blank entry clears a month, but a paste with no text in it doesn't" {
  tab = open_payments(paid_up_flat())
  paste_paid(tab, "1 Mar 2027", ["900", "900", "900"])
  paste_paid(tab, "1 Mar 2027", [])
  expect headlines(tab)[2] == "£675.00 underpaid"
  paste_paid(tab, "1 Mar 2027", ["900", "", "900"])
  expect headlines(tab)[2] == "£450.00 underpaid"
  type_paid(tab, "1 Mar 2027", "")
  expect saved_in(tab).leases[0].payments.one_off.keys() == [month("2027-01")]
}

test "a month that's copied and pasted back with the keys outlasts a new starting rent" {
  var saved = paid_up_flat()
  saved.leases[0].payments.regular = Map()
  tab = open_payments(saved)

  // In a test tab, only a field's copy reaches the clipboard that the keys paste from.
  tab.double_click(paid_on("1 Mar 2027"))
  for key in ["ctrl+a", "ctrl+c", "escape", "ctrl+v"] { tab.press(key) }
  edit_lease(tab, "Starting rent (£ a month)", "950")
  expect tab.texts(css("td.editable"))[..2] == ["one-off £1,000.00", "£950.00"]
}

test "the grid takes a pound sign and commas between thousands, and no other comma" {
  tab = open_payments(paid_up_flat())
  paste_paid(tab, "1 Mar 2027", ["£1,100.00", "1,100"])
  expect headlines(tab)[2] == "£50.00 underpaid"
  before = saved_in(tab)
  for text in ["11,25", "1.125,00"] {
    type_paid(tab, "1 Jan 2027", text)
    expect tab.attribute(css("td input"), "aria-invalid") == "true"
    tab.press("escape")
    paste_paid(tab, "1 Feb 2027", ["900", text])
    expect tab.screen().contains("Nothing was changed.")
    expect headlines(tab)[2] == "£50.00 underpaid" and saved_in(tab) == before
  }

  type_paid(tab, "1 Jan 2027", "£1,175")
  expect headlines(tab)[2] == "Nothing owed"
}

test "an amount of any size is taken as the page shows it, with or without its sign and pence" {
  var dice = random.new(1), amounts: List<Pounds> = [0, 100_000_000]
  for digits in 1..=10 {
    for _ in 0..3 { amounts.push(Pounds.units(dice.below(10.pow(digits)))) }
    amounts.push(Pounds.units(dice.below(10.pow(digits)) / 100 * 100))
  }

  (sign, pence) = (each("£", ""), each(".00", ""))
  tab = open_payments(paid_up_flat())
  texts = amounts.map(it => show.money(it).replace("£", sign).replace(".00", pence))
  paste_paid(tab, "1 Mar 2027", texts)
  shown = account.all_in(saved_in(tab), day("2027-03-01"))[0]
  expect shown.ledger.months_in_balance.reversed().map(it => it.paid.units)
    == amounts.map(it => it.units)
}

test "what was paid sorts by its amount, and is copied as a plain number" {
  tab = open_payments(paid_up_flat())
  type_paid(tab, "1 Feb 2027", "997.5")
  tab.click(paid_on("1 Mar 2027"))
  tab.press("shift+down")
  tab.press("ctrl+c")
  expect (tab.copied() else "").lines() == ["1125.00", "997.50"]
  tab.click(css("th button", text: "Paid"))
  expect tab.texts(css("td.editable"))[..2] == ["one-off £997.50", "£1,000.00"]
}

test "a regular payment counts from its month on, until it's removed" {
  tab = open_example_payments(1)
  tab.type("New amount (£)", "1154.71")
  tab.click("Add regular payment")
  expect tab.count(css(".field-error")) == 1
  tab.type("Payment changed in", "October 2026 (£1,154.71 due)")
  tab.click("Add regular payment")
  expect headlines(tab)[2] == "£149.61 underpaid" and tab.value("New amount (£)") == ""
  tab.click("Remove the payment from October 2026")
  expect headlines(tab)[2] == "£479.49 underpaid"
}

test "the CSV has every month, and marks those that are provisional" {
  tab = open_example_payments(3)
  expect tab.is_visible("1 Jan 2027 *") and tab.is_visible("1 Dec 2026")
  tab.click("Download CSV")
  rows = tab.downloads()[0].text().lines()
  expect rows.size == 1 + 39
  expect rows[36..38]
    == ["2026-12-01,769.57,769.57,0.00,0.00,", "2027-01-01,769.57,769.57,0.00,0.00,Provisional"]
}

test "an overpayment is a plain negative number in the CSV" {
  tab = open_example_payments(2)
  tab.click("Download CSV")
  expect csv.rows(tab.downloads()[0].text(), ',')[14]
    == ["2024-12-01", "1337.50", "1375.00", "-37.50", "-75.00", ""]
}

test "a one-off's badge shares a line with its amount, and neither is cut off" {
  (width, last_column) = each((1280, "Balance"), (390, "Paid"))
  var saved = paid_up_flat()
  saved.leases[0].payments.one_off[month("2027-02")] = 12_345.67
  tab = open_payments(saved)
  tab.resize(width, 800)
  (marked, plain) = (paid_on("1 Feb 2027"), paid_on("1 Jan 2027"))
  expect tab.texts(marked) == ["one-off £12,345.67"] and not tab.overflows_horizontally(marked)
  (cell, badge) = (tab.bounding_box(marked), tab.bounding_box(css("td .badge")))
  expect cell.height == tab.bounding_box(plain).height and badge.x >= cell.x
  expect (badge.y + badge.height / 2.0 - (cell.y + cell.height / 2.0)).abs() < 3.0
  (heading, card) = (
    tab.bounding_box(css("th", text: last_column)),
    tab.bounding_box(css(".payments > :first-child")),
  )
  expect heading.x + heading.width <= card.x + card.width
}
