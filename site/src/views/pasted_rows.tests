// Rows that are pasted into Flat 4's two grids, with their years or rent days, on 1 March 2027.
import random
import test_tabs { BrowserTab, css, in_row }
import ../helpers { day, month, whole_pound_flat }
import ../rules/calendar
import ../rules/units { Points, Pounds }
import ../words/show
import ./actions { add_regular_payment, open_payments, open_saved, paste_at }
import ./reading { headlines, saved_in }

with test_tabs

fn open_grid(link: Str) -> BrowserTab {
  tab = open_saved(whole_pound_flat())
  tab.click(link)
  tab
}

fn augusts(figures: [(Int, Str)]) -> List<Text> {
  figures.map(((year, figure)) => "{year}{"\t".repeat(8)}{figure}")
}

// Reads the refusals that are showing, and dismisses them.
fn refusals(tab: BrowserTab) -> List<Text> {
  shown = tab.texts(css("[data-kind=error]")).map(it => it.replace(" ×", ""))
  if not shown.is_empty() { tab.click(css("[data-kind=error] button")) }
  shown
}

test "figures that are pasted oldest first are refused, and newest first they go in" {
  tab = open_grid("CPI")
  paste_at(tab, "2026", 1, augusts([
    (2023, "100"), (2024, "103.2"), (2025, "106.4"), (2026, "108.7"),
  ]))
  expect saved_in(tab) == whole_pound_flat()
  expect refusals(tab) == [
    "Nothing was changed. Row 1 of the paste begins with “2023”, but would land on 2026. Each row "
      + "has to begin with the year that it lands on. The rows here run newest first.",
  ]

  paste_at(tab, "2026", 1, augusts([
    (2026, "110"), (2025, "106.4"), (2024, "103.2"), (2023, "100"),
  ]))
  expect refusals(tab).is_empty()
  tab.click("Flat 4")
  expect headlines(tab) == ["£952.00", "None", "£1,530.00 underpaid"]
}

test "one row with the wrong year keeps all of them out" {
  tab = open_grid("CPI")
  paste_at(tab, "2026", 1, augusts([
    (2026, "110"), (2025, "106.4"), (2024, "103.2"), (2022, "100"),
  ]))
  expect saved_in(tab) == whole_pound_flat()
  expect refusals(tab)[0].contains("Row 4 of the paste begins with “2022”, but would land on 2023.")
}

test "payments that are dated for other months are refused, at the rent day or at Due" {
  tab = open_grid("Payments")
  if each(true, false) {
    paste_at(tab, "1 Mar 2027", 1, ["2024-10-01\t893.00\t500", "2024-11-01\t893.00\t600"])
  } else {
    paste_at(tab, "1 Mar 2027", 2, ["2024-10-01\t500", "2024-11-01\t600"])
  }

  expect headlines(tab)[2] == "£1,464.00 underpaid" and saved_in(tab) == whole_pound_flat()
  expect refusals(tab) == [
    "Nothing was changed. Row 1 of the paste begins with “2024-10-01”, but would land on 1 Mar 2027. "
      + "Each row has to begin with the rent day that it lands on. The rows here run newest first.",
  ]
}

test "payments go in with their own rent days, or as a bare column" {
  tab = open_grid("Payments")
  if each(true, false) {
    paste_at(tab, "1 Mar 2027", 1, ["2027-03-01\t941.00\t500", "1 Feb 2027\t941.00\t600"])
  } else {
    paste_at(tab, "1 Mar 2027", 3, ["500", "600"])
  }

  expect headlines(tab)[2] == "£2,094.00 underpaid" and refusals(tab).is_empty()
}

test "a dated row at the regular amount is a one-off too, and outlasts a new regular payment" {
  tab = open_grid("Payments")
  paste_at(tab, "1 Mar 2027", 1, ["2027-03-01\t941.00\t865.00", "1 Feb 2027\t941.00\t£1,000"])
  expect tab.texts(css("td.editable"))[..3] == ["one-off £865.00", "one-off £1,000.00", "£865.00"]
  expect headlines(tab)[2] == "£1,329.00 underpaid"
  add_regular_payment(tab, "October 2026 (£941.00 due)", "941")
  expect headlines(tab)[2] == "£1,025.00 underpaid"
  for _ in 0..2 { tab.click("Undo") }
  expect headlines(tab)[2] == "£1,464.00 underpaid" and saved_in(tab) == whole_pound_flat()
}

test "one dated row with a bad amount keeps all of them out" {
  tab = open_grid("Payments")
  paste_at(tab, "1 Mar 2027", 1, ["2027-03-01\t941.00\t865.00", "1 Feb 2027\t941.00\t11,25"])
  expect tab.screen().contains("Nothing was changed.") and saved_in(tab) == whole_pound_flat()
}

test "a paste with the keys is checked too" {
  tab = open_grid("Payments")

  // In a test tab, only a field's copy reaches the clipboard that the keys paste from.
  tab.paste("New amount (£)", "2027-02-01\t941.00\t500")
  for key in ["ctrl+a", "ctrl+c"] { tab.press(key) }
  tab.click(in_row("1 Mar 2027", css("td:first-child")))
  tab.press("ctrl+v")
  expect saved_in(tab) == whole_pound_flat()
  tab.press("down")
  tab.press("ctrl+v")
  expect tab.texts(css("td.editable"))[..2] == ["£865.00", "one-off £500.00"]
  expect refusals(tab).size == 1
}

test "a provisional month's rent day can be pasted with its star" {
  tab = open_payments(whole_pound_flat(levels: [100, 103.2, 106.4, none]))
  paste_at(tab, "1 Mar 2027 *", 1, ["1 Mar 2027 *\t921.00\t500", "1 Feb 2027\t921.00\t600"])
  expect tab.texts(css("td.editable"))[..2] == ["one-off £500.00", "one-off £600.00"]
}

test "a refusal says how the rows run once they've been sorted" {
  (link, heading, row, order) = each(
    ("CPI", "Year", "2023", "run oldest first."),
    ("Payments", "Rent day", "1 Oct 2023", "run oldest first."),
    ("Payments", "Balance", "1 Oct 2023", "are sorted by Balance, lowest first."),
  )
  tab = open_grid(link)
  tab.click(css("th button", text: heading))
  paste_at(tab, row, 1, ["2026\t100\t100"])
  expect saved_in(tab) == whole_pound_flat() and refusals(tab)[0].ends_with("The rows here {order}")
}

// The seed is fixed, since a page test with parameters may get as few as four.
test "a pasted amount goes in the month that its row names, or nothing changes" {
  set_time_limit(120s)
  (is_index, is_oldest_first) = (each(true, false), each(true, false))
  tab = open_grid(if is_index { "CPI" } else { "Payments" })
  if is_oldest_first { tab.click(css("th:first-child button")) }

  // The dates of the grid's first five rows, and the ways in which each can be written.
  first = day(if is_oldest_first { "2023-10-01" } else { "2027-03-01" })
  step = (if is_oldest_first { 1 } else { -1 }) * (if is_index { 12 } else { 1 })
  dates = List.filled_by(5, line => calendar.rent_day(first, step * line))
  names = dates.map(it => if is_index {
    ["{it.year}", " {it.year} "]
  } else {
    [show.short_date(it), "{it}"]
  })

  var dice = random.new(1), expected = whole_pound_flat(), accepted = 0
  for round in 1..=24 {
    (top, size, left) =
      (dice.below(3), dice.between(1, 3), if is_index { 0 } else { dice.below(2) })
    var lines = List<Text>(), pasted = copy expected, is_named = true
    for line in top..top + size {
      named = if dice.below(4) > 0 { line } else { dice.below(6) }
      name = if named < 5 { names[named][dice.below(2)] } else { "" }
      amount = 100 + 5 * round + line
      lines.push("{name}{"\t".repeat(2 - left)}{amount}")
      is_named = is_named and named == line
      if is_index {
        pasted.indexes[0].figures[month("{dates[line].year}-02")] = Points(amount)
      } else {
        pasted.leases[0].payments.one_off[dates[line].year_month()] = Pounds(amount)
      }
    }

    // A paste starts at the corner of the selected block, wherever the cursor is in it.
    tab.click(in_row(names[top][0], css("td:nth-child({left + 1})")))
    for _ in 0..dice.below(3) { tab.press("shift+right") }
    for _ in 0..dice.below(2) { tab.press("shift+down") }
    tab.paste(css("[role=grid]"), lines.join("\r\n") + "\r\n".repeat(dice.below(2)))
    if is_named { (expected, accepted) = (pasted, accepted + 1) }
    expect saved_in(tab) == expected and refusals(tab).is_empty() == is_named
  }

  expect 6 <= accepted <= 18
}

test "a year that would fill a block is refused if the block has another year's row" {
  tab = open_grid("CPI")
  tab.click(in_row("2026", css("td:first-child")))
  for key in ["shift+down", "shift+right"] { tab.press(key) }
  tab.paste(css("[role=grid]"), "2026")
  expect saved_in(tab) == whole_pound_flat() and refusals(tab).size == 1
}

test "rows that run off the end of the grid are told which way it runs" {
  tab = open_grid("CPI")
  paste_at(tab, "2023", 1, augusts([(2023, "99"), (2024, "103.2")]))
  expect saved_in(tab) == whole_pound_flat()
  refusal = refusals(tab)[0]
  expect refusal.contains("begins with “2024”, but would land below the last row.")
  expect refusal.ends_with("The rows here run newest first.")
}

test "figures that are pasted at a month go in by their position" {
  tab = open_grid("CPI")
  paste_at(tab, "2026", 9, ["110", "106.4"])
  tab.click("Flat 4")
  expect headlines(tab)[0] == "£952.00"
}
