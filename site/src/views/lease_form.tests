import test_tabs { BrowserTab, css, open_tab, role }
import ../helpers { missed_review_flat, whole_pound_flat }
import ./actions { edit_lease, open_card, open_saved }
import ./reading { badges, headlines, saved_in }

with test_tabs

const minimum = "Minimum rise (%) Leave blank if the rent can fall."
const maximum = "Maximum rise (%) Leave blank if there’s no cap."

const missed =
  "If a review is missed If it counts, later rents are worked out as though it had taken place."

const rounding = "New rents Rounding never takes a rent over the maximum."

fn begin_lease() -> BrowserTab {
  tab = open_tab("/")
  tab.click("Add lease")
  tab.type("Property", " Mill Cottage ")
  tab.type("Starting rent (£ a month)", "1,000")
  tab.type("Start date", "2024-12-15")
  tab.type(maximum, "4")
  tab.click("Add yearly reviews")
  tab
}

test "a lease is entered from nothing, and asks for each figure that it needs" {
  tab = begin_lease()
  tab.click("Any excess over the maximum carries forward to the next review")
  tab.type("Notice", "6")
  tab.type("Counted in", "weeks")
  tab.type("Notice 1 served", "2025-11-04")
  tab.click("Save lease")
  expect tab.texts(css("h1")) == ["Mill Cottage"]
  expect badges(tab) == ["Upcoming", "Waiting", "Stopped"]
  for (year, figure) in [(2024, "200"), (2025, "212"), (2026, "214.12")] {
    tab.type("CPI for October {year}", figure)
    tab.press("enter")
  }

  // The first rise is 6% capped at 4%. Its notice ends a day after the review, so it has been due
  // for 14 months. The second is 1%, and the 2% that was carried.
  expect headlines(tab) == ["£1,040.00", "£1,071.20", "15 Apr 2027", "£560.00 underpaid"]
}

test "terms that contradict each other are explained, and nothing is saved" {
  set_time_limit(120s)
  (field, typed, message) = each(
    (minimum, "4.01", "The minimum rise can’t be more than the maximum."),
    ("Review 1", "2024-12-15", "Each review has to come after the tenancy starts."),
    ("Review 1", "2027-12-15", "Two reviews have the same date."),
    ("Last day (optional)", "2024-12-14", "The tenancy can’t end before it starts."),
    ("Last day (optional)", "2027-12-14", "Remove the reviews that come after the tenancy ends."),
    (
      "Notice 3 served",
      "2027-03-02",
      "A notice has to be dated between the start of the tenancy and today.",
    ),
    ("Rent in notice 1 (£)", "1040", "A notice’s rent needs the date on which it was served."),
    ("Price index", " ", "Name the index that the rent follows."),
  )
  tab = begin_lease()
  tab.type(field, typed)
  tab.click("Save lease")
  expect tab.is_visible(message) and tab.stored(:local, "portfolio") is none
}

test "a field that's blank or out of range is marked" {
  (field, typed) = each(
    ("Property", " "),
    ("Starting rent (£ a month)", "0"),
    ("Review 2", ""),
    (maximum, "five"),
    ("Start date", "0024-12-15"),
  )
  tab = begin_lease()
  tab.type(field, typed)
  tab.click("Save lease")
  expect tab.count(css(".field-error")) == 1 and tab.stored(:local, "portfolio") is none
}

test "editing the clause reworks every review, and keeps the payments" {
  tab = open_tab("/?lease=2")
  edit_lease(tab, maximum, "10")

  // The first rise was right after all, and 17 months have been £1,416.25 − £1,377.63 short.
  expect headlines(tab) == ["£1,416.25", "£1,477.15", "1 May 2027", "£656.54 underpaid"]
}

test "an edit that's cancelled leaves no trace" {
  tab = open_tab("/?lease=2")
  tab.click("Edit lease")
  tab.type(maximum, "10")
  tab.click("Remove review 1")
  tab.click("Cancel")
  tab.click("Edit lease")
  expect tab.value("Review 1") == "2024-11-01"
  tab.click("Save lease")
  expect tab.count(role(:dialog)) == 0 and tab.is_disabled("Undo")
}

test "a deleted lease can be brought back" {
  tab = open_tab("/?lease=2")
  tab.click("Delete lease")
  tab.click("Delete")
  expect headlines(tab) == ["£1,924.28", "£479.49", "£0.00"]
  tab.click("Undo")
  expect headlines(tab) == ["£3,301.91", "£479.49", "£450.00"]
}

test "a tenancy that has ended has a final rent, and its missed review lapses" {
  tab = open_tab("/?lease=2")
  tab.click("Edit lease")
  tab.type("Last day (optional)", "2026-12-31")
  tab.click("Remove review 4")
  tab.click("Add yearly reviews")
  tab.click("Save lease")
  expect tab.is_visible("Final rent") and tab.is_visible("over 38 months")
  expect badges(tab) == ["Lapsed", "Applied", "Applied"]
}

test "a tenancy that hasn't begun owes nothing" {
  tab = begin_lease()
  for _ in 0..3 { tab.click("Remove review 1") }
  tab.type("Start date", "2027-06-01")
  tab.click("Save lease")
  expect tab.is_visible("Starting rent") and headlines(tab) == ["£1,000.00", "None", "Nothing owed"]
  expect tab.is_visible("This lease has no review dates. Edit it to add them.")
  tab.click("Payments")
  expect tab.is_visible("No rent is due until 1 June 2027.")
}

test "a notice that's recorded in another tab survives a form that was already open" {
  editing = open_tab("/?lease=2")
  editing.click("Edit lease")
  editing.type("Tenant (optional)", "Tom and Ada")
  open_tab("/?lease=2").click("Record notice")

  // The first press only points out the other tab's change.
  editing.click("Save lease")
  editing.click("Save lease")
  expect editing.is_visible("Let to Tom and Ada") and editing.is_visible("Scheduled")
}

test "an error doesn't push the next field out of its place" {
  tab = open_tab("/")
  tab.click("Add lease")
  tab.click("Save lease")
  expect tab.is_visible("Enter a name.")
  expect tab.bounding_box("Property").y == tab.bounding_box("Tenant (optional)").y
}

test "one Escape too many at the list of indexes doesn't lose the lease" {
  tab = begin_lease()
  tab.type("Price index", "R")
  tab.press("escape")
  tab.press("escape")
  expect tab.count(css(".review-row")) == 3
}

test "a new lease's missed reviews lapse, unless it's said that they count" {
  counts = each(false, true)
  tab = begin_lease()
  if counts { tab.type(missed, "It still counts") }
  tab.click("Save lease")
  tab.reload()
  expect saved_in(tab).leases.map(it => it.terms.missed_reviews is :count)
    == [false, false, false, counts]
  expect tab.has_text(css(".clause"), "A missed review still counts") == counts
}

test "letting missed reviews lapse reworks them, until that's undone" {
  tab = open_saved(missed_review_flat())
  tab.click("Edit lease")
  expect tab.value(missed) == "count"
  tab.type(missed, "It lapses")
  tab.click("Save lease")
  expect badges(tab) == ["Missed", "Lapsed", "Lapsed"]
  expect headlines(tab)[1] == "£1,050.00"
  tab.click("Undo")
  expect headlines(tab)[1] == "£1,124.76" and saved_in(tab) == missed_review_flat()
}

test "a new lease's rents are to the penny, unless it's said that they're in whole pounds" {
  is_in_pounds = each(false, true)
  tab = begin_lease()
  if is_in_pounds { tab.type(rounding, "In whole pounds") }
  tab.click("Save lease")
  tab.reload()
  expect saved_in(tab).leases.map(it => it.terms.clause.rounding is :pound)
    == [false, false, false, is_in_pounds]
  expect tab.has_text(css(".clause"), "New rents are rounded to whole pounds.") == is_in_pounds
}

test "putting a lease's rents back to the penny reworks them, until that's undone" {
  tab = open_saved(whole_pound_flat())
  for number in 1..=3 { _ = open_card(tab, number) }
  expect tab.count(css(".workings dt", text: "To the penny")) == 3
  tab.click("Edit lease")
  expect tab.value(rounding) == "pound"
  tab.type(rounding, "To the penny")
  tab.click("Save lease")
  expect tab.texts(css(".change strong")) == ["£940.60", "£920.35", "£892.68"]
  expect headlines(tab) == ["£940.60", "None", "£1,449.96 underpaid"]
  calculations = tab.texts(css(".workings"))
  expect calculations.size == 3
  expect not calculations.any(it => it.contains("pound") or it.contains("To the penny"))
  tab.click("Undo")
  expect headlines(tab)[0] == "£941.00" and saved_in(tab) == whole_pound_flat()
}
