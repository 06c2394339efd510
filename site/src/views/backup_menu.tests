import test_tabs { BrowserTab, css, open_tab }
import ../helpers { missed_review_flat, whole_pound_flat }
import ./actions { choose_backup, download_backup, open_saved, restore_backup }
import ./reading { headlines }

with test_tabs

test "a backup moves everything to another browser" {
  laptop = open_tab("/?lease=2")
  laptop.type("Notice served on", "2026-10-15")
  laptop.click("Record notice")
  phone = open_tab("/", browser: "phone")
  restore_backup(phone, download_backup(laptop))
  expect headlines(phone) == ["£3,361.15", "£479.49", "£272.28"]
}

test "a backup remembers that missed reviews count" {
  laptop = open_saved(missed_review_flat())
  laptop.click("Record notice")
  phone = open_tab("/?lease=1", browser: "phone")
  restore_backup(phone, download_backup(laptop))
  expect headlines(phone) == ["£1,000.00", "£1,124.76", "1 Apr 2027", "Nothing owed"]
}

test "a backup remembers that rents are in whole pounds" {
  phone = open_tab("/?lease=1", browser: "phone")
  restore_backup(phone, download_backup(open_saved(whole_pound_flat())))
  expect phone.texts(css(".change strong")) == ["£941.00", "£921.00", "£893.00"]
  expect headlines(phone) == ["£941.00", "None", "£1,464.00 underpaid"]
}

test "restoring a backup replaces everything, until that's undone" {
  phone = open_tab("/", browser: "phone")
  restore_backup(phone, download_backup(open_saved(whole_pound_flat())))
  expect headlines(phone) == ["£941.00", "£1,464.00", "£0.00"]
  phone.click("Undo")
  expect phone.is_visible("Undid restoring the backup.")
  expect headlines(phone) == ["£3,301.91", "£479.49", "£450.00"]
}

// Opens a lease from this text, once as what the browser had saved, and once as a backup.
fn open_from_earlier_version(pieces: [Text], lease: Int) -> BrowserTab {
  tab = open_tab("/?lease={lease}")
  if each(true, false) {
    tab.store(:local, "portfolio", pieces.join(""))
    tab.reload()
  } else {
    restore_backup(tab, pieces.join(""))
  }

  tab
}

// An earlier version of the page wrote this, less the other leases and the unused figures. It's a
// renamed example that still has its payments, with a backdated notice whose rent was filled in.
const earlier_backup: List<Text> = [
  `{"leases":[{"id":2,"name":"Mill Cottage","tenant":"Tom Okafor","index":2,"terms":{`,
  `"start":"2023-11-01","rent":1250.00,"clause":{"floor":3.00,"cap":7.00,"carries_excess":false,`,
  `"precision":"one_place"},"lag":4,"notice":{"length":2,"unit":"months"},"reviews":[`,
  `{"date":"2024-11-01","notice_served":"2024-08-28"},`,
  `{"date":"2025-11-01","notice_served":"2025-08-28"},`,
  `{"date":"2026-11-01","notice_served":"2026-10-15","noticed_rent":1436.87},`,
  `{"date":"2027-11-01"}]},"payments":{"regular":{"2024-11":1375.00,"2025-11":1377.63},`,
  `"one_off":{"2027-03":1400.00,"2027-02":0.00}},"is_example":false}],`,
  `"indexes":[{"id":2,"name":"Example RPI","figures":{"2023-07":331.700,"2024-07":367.900,`,
  `"2025-07":377.500,"2026-07":393.600},"is_example":true}]}`,
]

test "what an earlier version saved or backed up has the same rent and balance" {
  tab = open_from_earlier_version(earlier_backup, 2)
  expect headlines(tab) == ["£1,436.87", "1 Nov 2027", "£1,082.98 underpaid"]
}

// This is Flat 3 as it was saved before there was a choice, with a notice for its last review.
const backup_with_missed_reviews: List<Text> = [
  `{"leases":[{"id":1,"name":"Flat 3","tenant":"","index":1,"terms":{"start":"2023-10-01",`,
  `"rent":1000.00,"clause":{"floor":1.00,"cap":5.00,"carries_excess":false,`,
  `"precision":"six_places"},"lag":2,"notice":{"length":1,"unit":"months"},"reviews":[`,
  `{"date":"2024-10-01"},{"date":"2025-10-01"},`,
  `{"date":"2026-10-01","notice_served":"2026-09-01"}]},`,
  `"payments":{"regular":{},"one_off":{}},"is_example":false}],`,
  `"indexes":[{"id":1,"name":"CPI","figures":{"2023-08":100.000,"2024-08":110.000,`,
  `"2025-08":114.400,"2026-08":117.832},"is_example":false}]}`,
]

test "the missed reviews in what an earlier version saved or backed up still lapse" {
  tab = open_from_earlier_version(backup_with_missed_reviews, 1)
  expect headlines(tab) == ["£1,050.00", "None", "£300.00 underpaid"]
}

// This is Flat 4 as it was saved before its rents could be rounded.
const backup_to_the_penny: List<Text> = [
  `{"leases":[{"id":1,"name":"Flat 4","tenant":"","index":1,"terms":{"start":"2023-10-01",`,
  `"rent":865.00,"clause":{"floor":1.00,"cap":5.00,"carries_excess":false,`,
  `"precision":"one_place"},"lag":2,"notice":{"length":1,"unit":"months"},`,
  `"missed_reviews":"lapse","reviews":[{"date":"2024-10-01","notice_served":"2024-09-01"},`,
  `{"date":"2025-10-01","notice_served":"2025-09-01"},`,
  `{"date":"2026-10-01","notice_served":"2026-09-01"}]},`,
  `"payments":{"regular":{},"one_off":{}},"is_example":false}],`,
  `"indexes":[{"id":1,"name":"CPI","figures":{"2023-08":100.000,"2024-08":103.200,`,
  `"2025-08":106.400,"2026-08":108.700},"is_example":false}]}`,
]

test "the rents in what an earlier version saved or backed up are still to the penny" {
  tab = open_from_earlier_version(backup_to_the_penny, 1)
  expect headlines(tab) == ["£940.60", "None", "£1,449.96 underpaid"]
}

test "a damaged backup changes nothing" {
  (good, bad) = each(
    ("\{", ""),
    (`"index":2`, `"index":7`),
    (`"rent":950.00`, `"rent":0`),
    (`"date":"2023-10-01"`, `"date":"2026-12-01"`),
  )
  tab = open_tab("/")
  choose_backup(tab, download_backup(tab).replace(good, bad))
  expect tab.is_visible("That isn’t a backup from this page, so nothing has changed.")
  expect tab.is_disabled("Undo")
}
