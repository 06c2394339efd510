// The worked example in README.md, step by step.
import test_tabs { css, open_blank_tab, wait }
import ./actions { add_regular_payment }
import ./reading { badges, headlines }

with test_tabs

test "the worked example has the same amounts on any day, and its date follows the day" {
  set_time_limit(120s)
  (days_later, today, first_payable) = each(
    (0, "2027-03-01", "1 Apr 2027"),
    (1, "2027-03-02", "1 May 2027"),
    (4000, "2038-02-11", "1 Apr 2038"),
  )
  tab = open_blank_tab()
  wait(24h * days_later)
  tab.visit("/")
  tab.click("Add lease")
  tab.type("Property", "Mill Cottage")
  tab.type("Starting rent (£ a month)", "1000")
  tab.type("Start date", "2023-10-01")
  tab.type("Price index", "Practice CPI")
  tab.type("Minimum rise (%) Leave blank if the rent can fall.", "1")
  tab.type("Maximum rise (%) Leave blank if there’s no cap.", "5")

  for _ in 0..2 { tab.click("Add one date") }
  tab.type("Review 1", "2024-10-01")
  tab.type("Notice 1 served", "2024-09-01")
  tab.type("Rent in notice 1 (£)", "1040")
  tab.type("Review 2", "2025-10-01")
  tab.click("Save lease")

  for years, figure in ["100", "104", "110.24"] {
    tab.type("Practice CPI for August {2023 + years}", figure)
    tab.click(css("form:nth-of-type(1) button", text: "Save figure"))
  }

  tab.click("Payments")
  add_regular_payment(tab, "January 2025 (£1,040.00 due)", "1040")
  expect headlines(tab) == ["£1,040.00", "£1,092.00", first_payable, "£120.00 underpaid"]

  tab.click("Write the notice")
  tab.click("Close")
  tab.click("Reviews")
  expect tab.value("Notice served on") == today
  tab.click("Record notice")
  expect badges(tab) == ["Scheduled", "Applied"] and tab.is_visible("Write a statement")
}
