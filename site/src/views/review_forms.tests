import test_tabs { css, open_tab }
import ./reading { headlines }

with test_tabs

test "serving notice today schedules the missed rise, and nothing is owed for the delay" {
  tab = open_tab("/?lease=2")
  tab.double_click("Record notice")
  tab.reload()
  expect tab.texts(css(".review .badge"))[1] == "Scheduled"
  expect headlines(tab) == ["£1,377.63", "£1,436.87", "1 May 2027", "£450.00 overpaid"]
}

test "a notice that was served earlier makes the rise due since it ran out" {
  tab = open_tab("/?lease=2")
  tab.type("Notice served on", "2026-10-15")
  tab.click("Record notice")

  // January to March is 3 × £59.24, which comes off the £450.
  expect headlines(tab) == ["£1,436.87", "1 Nov 2027", "£272.28 overpaid"]
  tab.click("Remove notice")
  expect headlines(tab)[3] == "£450.00 overpaid"
}

test "a notice date that's blank, in the future or before the lease is refused" {
  tab = open_tab("/?lease=2")
  tab.type("Notice served on", each("", "2027-03-02", "2023-10-31"))
  tab.click("Record notice")
  expect tab.count(css(".field-error")) == 1 and tab.is_disabled("Undo")
}

test "entering the missing figure lets the review go on" {
  tab = open_tab("/?lease=3")
  tab.type("Example CPI for November 2026", each("", "0", "about 135"))
  tab.click("Save figure")
  expect tab.count(css(".field-error")) == 1 and headlines(tab)[1] == "Not known"
  tab.type("Example CPI for November 2026", "135.6")
  tab.click("Save figure")

  // £769.57 × 135.6 ÷ 131.2 is £795.38.
  expect headlines(tab) == ["£769.57", "£795.38", "1 Apr 2027", "Nothing owed"]
}
