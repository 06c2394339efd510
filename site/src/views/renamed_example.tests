// 2B Wharf House, as it's edited into a real lease on 1 March 2027.
import test_tabs { BrowserTab, css, open_tab }
import ../helpers { paid_up_flat, whole_pound_flat }
import ./actions { edit_lease, open_saved }
import ./reading { badges, headlines, saved_in }

with test_tabs

const warning =
  "Renaming this example makes it your own, and its payments and notices will go when you save. "
    + "A notice only stays if you give it a new date here."

fn begin_mill_cottage() -> BrowserTab {
  tab = open_tab("/?lease=2")
  tab.click("Edit lease")
  tab.type("Property", "Mill Cottage")
  tab.type("Starting rent (£ a month)", "800")
  tab.type("Price index", "CPI")
  tab
}

fn save_with_figures(tab: BrowserTab) {
  tab.click("Save lease")
  for year, figure in ["100", "103.2", "106.4", "108.7"] {
    tab.type("CPI for July {2023 + year}", figure)
    tab.press("enter")
  }
}

// When each review's notice was served, oldest first.
fn notices(tab: BrowserTab, lease: Int) -> List<Text> {
  saved_in(tab).leases[lease].terms.reviews.map(it => it.notice_served.map(on => "{on}") else "")
}

test "a renamed example loses its made-up payments, until that's undone" {
  tab = begin_mill_cottage()
  expect tab.is_visible(warning)
  tab.click("Save lease")
  expect headlines(tab) == ["£800.00", "Not known", "Nothing owed"]
  tab.click("Payments")
  expect tab.texts(css(".payments li")) == ["At first £800.00"]
  tab.click("Undo")
  expect tab.texts(css("h1")) == ["2B Wharf House"] and headlines(tab)[3] == "£450.00 overpaid"
}

test "the form warns of just the names that will drop an example's payments" {
  (name, is_renamed) =
    each(("2B Wharf House", false), (" 2B Wharf House ", false), ("2b Wharf House", true))
  tab = open_tab("/?lease=2")
  tab.click("Edit lease")
  tab.type("Tenant (optional)", "Tom and Ada")
  tab.type("Property", "Mill Cottage")
  tab.type("Property", name)
  expect tab.is_visible(warning) == is_renamed
  tab.click("Save lease")
  lease = saved_in(tab).leases[1]
  expect lease.payments.regular.is_empty() == is_renamed and lease.is_example != is_renamed
}

test "a renamed example charges no rise on its made-up notices, until that's undone" {
  tab = begin_mill_cottage()
  expect tab.texts(css("dialog .warning")) == [warning]
  save_with_figures(tab)
  expect headlines(tab) == ["£800.00", "£856.00", "1 May 2027", "Nothing owed"]
  expect badges(tab) == ["Upcoming", "Missed", "Lapsed", "Lapsed"]
  for _ in 0..5 { tab.click("Undo") }
  expect tab.texts(css("h1")) == ["2B Wharf House"] and headlines(tab)[3] == "£450.00 overpaid"
  expect notices(tab, 1) == ["2024-08-28", "2025-08-28", "", ""]
}

test "a notice whose date is changed in the same form is the only one that's kept" {
  tab = begin_mill_cottage()
  tab.type("Notice 1 served", "2024-08-30")
  save_with_figures(tab)
  expect notices(tab, 1) == ["2024-08-30", "", "", ""]
  expect headlines(tab) == ["£825.60", "£869.36", "1 May 2027", "£742.40 underpaid"]
}

test "a renamed example stays one's own when it's given its old name back" {
  tab = open_tab("/?lease=2")
  tab.click("Edit lease")
  tab.type("Property", "Mill Cottage")
  tab.type("Notice 2 served", "2025-08-30")
  tab.click("Save lease")
  expect badges(tab)[2..] == ["Applied", "Lapsed"]
  expect tab.texts(css(".change"))[1] == "£1,250.00 → £1,337.50"
  renamed = headlines(tab)
  expect renamed[0] == "£1,337.50" and renamed[3] == "£1,487.50 underpaid"

  tab.click("Edit lease")
  tab.type("Property", "2B Wharf House")
  expect not tab.is_visible(warning)
  tab.click("Save lease")
  expect headlines(tab) == renamed
  tab.click("All leases")
  tab.click("Clear the examples")
  expect tab.texts(css("nav a")) == ["All leases", "2B Wharf House", "Example RPI"]
}

test "a notice that's about to go doesn't stop the form, though it's before the new start" {
  tab = begin_mill_cottage()
  tab.type("Start date", "2024-10-01")
  tab.click("Save lease")
  expect tab.count(css("dialog")) == 0 and notices(tab, 1) == ["", "", "", ""]
}

test "what another tab does to an example doesn't count as entered in this form" {
  (field, date) = each(("Notice 1 served", "2024-08-01"), ("Review 1", "2024-12-01"))
  tab = begin_mill_cottage()
  tab.type("Rent in notice 1 (£)", "820")
  tab.type("Notice 2 served", "2025-08-30")
  edit_lease(open_tab("/?lease=2"), field, date)

  // The first press only points out the other tab's change, and asks about a row that it moved.
  tab.click("Save lease")
  if field == "Review 1" {
    expect tab.has_text(css("dialog"), "“2024-11-01” was removed while you were editing")
    tab.click("Keep mine")
  }

  tab.click("Save lease")
  expect tab.texts(css("h1")) == ["Mill Cottage"]
  expect notices(tab, 1).filter(it => not it.is_empty()) == ["2025-08-30"]
}

test "renaming a lease of one's own keeps its payments and every notice" {
  var saved = each(paid_up_flat(), whole_pound_flat())
  tab = open_saved(saved)
  tab.click("Edit lease")
  tab.type("Property", "Mill Cottage")
  expect not tab.is_visible(warning)
  tab.click("Save lease")
  saved.leases[0].name = "Mill Cottage"
  expect tab.texts(css("h1")) == ["Mill Cottage"] and saved_in(tab) == saved
}

test "changing only an example's tenant keeps every notice" {
  tab = open_tab("/?lease=2")
  edit_lease(tab, "Tenant (optional)", "Tom and Ada")
  expect notices(tab, 1) == ["2024-08-28", "2025-08-28", "", ""]
}
