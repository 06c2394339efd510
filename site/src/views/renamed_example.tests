// 2B Wharf House, as it's edited into a real lease on 1 March 2027.
import test_tabs { BrowserTab, css, open_tab }
import ../helpers { whole_pound_flat }
import ./actions { edit_lease, open_saved }
import ./reading { badges, headlines, saved_in }

with test_tabs

fn begin_mill_cottage() -> BrowserTab {
  tab = open_tab("/?lease=2")
  tab.click("Edit lease")
  tab.type("Property", "Mill Cottage")
  tab.type("Starting rent (£ a month)", "800")
  tab.type("Price index", "CPI")
  tab
}

fn save_with_figures(tab: BrowserTab) {
  tab.click("Save lease")
  for year, figure in ["100", "103.2", "106.4", "108.7"] {
    tab.type("CPI for July {2023 + year}", figure)
    tab.press("enter")
  }
}

// When each review's notice was served, oldest first.
fn notices(tab: BrowserTab, lease: Int) -> List<Text> {
  saved_in(tab).leases[lease].terms.reviews.map(it => it.notice_served.map(on => "{on}") else "")
}

test "a renamed example charges no rise on its made-up notices, until that's undone" {
  tab = begin_mill_cottage()
  warning = tab.texts(css("dialog .warning"))
  save_with_figures(tab)
  expect headlines(tab) == ["£800.00", "£856.00", "1 May 2027", "Nothing owed"]
  expect badges(tab) == ["Upcoming", "Missed", "Lapsed", "Lapsed"]
  expect warning[0].contains("its payments and notices will go")
  for _ in 0..5 { tab.click("Undo") }
  expect tab.texts(css("h1")) == ["2B Wharf House"] and headlines(tab)[3] == "£450.00 overpaid"
  expect notices(tab, 1) == ["2024-08-28", "2025-08-28", "", ""]
}

test "a notice whose date is changed in the same form is the only one that's kept" {
  tab = begin_mill_cottage()
  tab.type("Notice 1 served", "2024-08-30")
  save_with_figures(tab)
  expect notices(tab, 1) == ["2024-08-30", "", "", ""]
  expect headlines(tab) == ["£825.60", "£869.36", "1 May 2027", "£742.40 underpaid"]
}

test "a notice that's about to go doesn't stop the form, though it's before the new start" {
  tab = begin_mill_cottage()
  tab.type("Start date", "2024-10-01")
  tab.click("Save lease")
  expect tab.count(css("dialog")) == 0 and notices(tab, 1) == ["", "", "", ""]
}

test "what another tab does to an example doesn't count as entered in this form" {
  (field, date) = each(("Notice 1 served", "2024-08-01"), ("Review 1", "2024-12-01"))
  tab = begin_mill_cottage()
  tab.type("Rent in notice 1 (£)", "820")
  tab.type("Notice 2 served", "2025-08-30")
  other = open_tab("/?lease=2")
  other.click("Edit lease")
  other.type(field, date)
  other.click("Save lease")

  // The first press only points out the other tab's change, and asks about a row that it moved.
  tab.click("Save lease")
  if field == "Review 1" { tab.click("Keep mine") }
  tab.click("Save lease")
  expect tab.texts(css("h1")) == ["Mill Cottage"]
  expect notices(tab, 1).filter(it => not it.is_empty()) == ["2025-08-30"]
}

test "renaming a lease of one's own keeps every notice" {
  tab = open_saved(whole_pound_flat())
  edit_lease(tab, "Property", "Mill Cottage")
  expect tab.texts(css("h1")) == ["Mill Cottage"]
  expect saved_in(tab).leases[0].terms == whole_pound_flat().leases[0].terms
}

test "changing only an example's tenant keeps every notice" {
  tab = open_tab("/?lease=2")
  edit_lease(tab, "Tenant (optional)", "Tom and Ada")
  expect notices(tab, 1) == ["2024-08-28", "2025-08-28", "", ""]
}
