import test_tabs { BrowserTab, css }
import ../helpers { month, paid_up_flat }
import ./actions { open_saved }
import ./reading { headlines }

with test_tabs

fn rate_warning(month_name: Str, figure: Str) -> Text {
  "The CPI figure for {month_name} is {figure}, which looks like a rate of inflation. "
    + "The index’s level is wanted, such as 131.5."
}

fn warnings(tab: BrowserTab) -> List<Text> { tab.texts(css(".like-a-rate")) }

test "a figure under 20 is used, but its card and the overview say that it looks like a rate" {
  (figure, rent, is_doubted) = each(
    ("4.0", "£1,092.42", true),
    ("19.9", "£1,092.42", true),
    ("20", "£1,092.42", false),
    ("112.5", "£1,125.00", false),
  )
  var saved = paid_up_flat()
  _ = saved.indexes[0].figures.swap_remove(month("2026-08"))
  tab = open_saved(saved)
  tab.type("CPI for August 2026", figure)
  tab.click("Save figure")
  expected: List<Text> = if is_doubted { [rate_warning("August 2026", figure)] } else { [] }
  expect headlines(tab)[0] == rent and warnings(tab) == expected
  tab.click("All leases")
  expect warnings(tab) == expected
}

test "both reviews that use such a figure warn about its month" {
  var saved = paid_up_flat()
  saved.indexes[0].figures[month("2025-08")] = 4
  tab = open_saved(saved)
  expected = [rate_warning("August 2025", "4.0"), rate_warning("August 2025", "4.0")]
  expect warnings(tab) == expected
  tab.click("All leases")
  expect warnings(tab) == expected
  for year in [2025, 2026] { expect tab.is_visible("Flat 1, review of 1 October {year}") }
}

test "each low figure of a review is named, and the warning leads to where it's corrected" {
  var saved = paid_up_flat()
  saved.indexes[0].figures[month("2023-08")] = 6.7
  saved.indexes[0].figures[month("2024-08")] = 2.2
  tab = open_saved(saved)
  (first, second) = (rate_warning("August 2023", "6.7"), rate_warning("August 2024", "2.2"))
  expect warnings(tab) == [second, first, second]
  tab.click(css(".review:nth-child(2) .alert a"))
  expect tab.texts(css("h1")) == ["CPI"]
}
