// Months that were entered for Flat 4, and that its tenancy no longer covers, on 1 March 2027.
import test_tabs { BrowserTab, css, in_row, open_tab }
import ../helpers { day, month, paid_each_october, whole_pound_flat }
import ../rules/portfolio { Portfolio }
import ./actions {
  copy_letter, download_backup, download_csv, edit_lease, open_payments, paste_at, restore_backup,
  store_portfolio, type_paid,
}
import ./reading { headlines, paid_on, payment_rows, saved_in }

with test_tabs

fn with_rises_paid() -> Portfolio {
  var saved = whole_pound_flat()
  saved.leases[0].payments = paid_each_october([893, 921, 941])
  saved
}

test "a payment after the last day is owed back, until it's cleared" {
  (last_day, last_rent_day, last_in_csv) =
    each(("2027-02-28", "1 Feb 2027", "2027-02-01"), ("2026-12-31", "1 Dec 2026", "2026-12-01"))
  tab = open_payments(with_rises_paid())
  type_paid(tab, "1 Mar 2027", "941")
  edit_lease(tab, "Last day (optional)", last_day)
  expect headlines(tab) == ["£941.00", "None", "£941.00 overpaid"] and tab.is_visible("Final rent")
  expect tab.count(css(".missed-cost, .on-time")) == 0
  expect payment_rows(tab)[..2] == [
    "1 Mar 2027 £0.00 outside the tenancy one-off £941.00 −£941.00 −£941.00",
    "{last_rent_day} £941.00 £941.00 £0.00 £0.00",
  ]
  expect download_csv(tab).reversed()[..2] == [
    "2027-03-01,0.00,941.00,-941.00,-941.00,Outside the tenancy",
    "{last_in_csv},941.00,941.00,0.00,0.00,",
  ]

  letter = copy_letter(tab)
  expect letter.contains("The final rent was £941.00 a month.")
  expect letter.contains("In all, you have paid £941.00 more than the rent due to date.")
  expect letter.contains("Mar 2027, outside the tenancy: 1 × (£0.00 due − £941.00 paid) = −£941.00")
  tab.click("All leases")
  expect headlines(tab) == ["£0.00", "£0.00", "£941.00"]
  expect tab.texts(css(".lease .overpaid")) == ["£941.00 overpaid"]

  tab.back()
  tab.click("Payments")
  tab.click(paid_on("1 Mar 2027"))
  tab.press("delete")
  expect payment_rows(tab)[0].starts_with(last_rent_day) and headlines(tab)[2] == "Nothing owed"
}

test "a payment before the start is owed back, in a reload or a backup too, until it's covered" {
  var saved = whole_pound_flat()
  saved.leases[0].terms.reviews = []
  tab = open_payments(saved)
  type_paid(tab, "1 Oct 2023", "865")
  edit_lease(tab, "Start date", "2023-11-01")
  expect headlines(tab)[2] == "£865.00 overpaid"
  expect download_csv(tab)[1..3] == [
    "2023-10-01,0.00,865.00,-865.00,-865.00,Outside the tenancy",
    "2023-11-01,865.00,865.00,0.00,-865.00,",
  ]
  tab.reload()
  expect headlines(tab)[2] == "£865.00 overpaid"

  phone = open_tab("/?lease=1", browser: "phone")
  restore_backup(phone, download_backup(tab))
  expect headlines(phone)[2] == "£865.00 overpaid"

  edit_lease(tab, "Start date", "2023-10-01")
  expect headlines(tab)[2] == "Nothing owed"
}

test "a month that was entered can be seen and corrected before the tenancy has begun" {
  var saved = whole_pound_flat()
  saved.leases[0].terms.reviews = []
  tab = open_payments(saved)
  type_paid(tab, "1 Feb 2027", "865")
  edit_lease(tab, "Start date", "2027-06-01")
  expect headlines(tab) == ["£865.00", "None", "£865.00 overpaid"] and payment_rows(tab).size == 1
  type_paid(tab, "1 Feb 2027", "0")
  expect headlines(tab)[2] == "Nothing owed" and payment_rows(tab).size == 1
  expect copy_letter(tab).contains("Feb 2027, outside the tenancy: 1 × (£0.00 due − £0.00 paid)")
}

test "a month outside the tenancy isn't provisional, and has no regular payment" {
  var saved = whole_pound_flat(levels: [100, 103.2, 106.4, none])
  saved.leases[0].terms.last_day = day("2026-12-31")
  saved.leases[0].payments.one_off[month("2027-02")] = 921
  tab = open_payments(saved)
  expect tab.texts(css("td:first-child"))[..2] == ["1 Feb 2027", "1 Dec 2026 *"]
  expect download_csv(tab).reversed()[0].ends_with(",Outside the tenancy")
  expect ["2026-12", "2027-02"].map(it => tab.count(css("option[value='{it}']"))) == [1, 0]
}

test "where rent is due on the 31st, a month outside the tenancy is listed from its last day" {
  var saved = whole_pound_flat(levels: [100, 103.2, 106.4, none])
  for at in 0..3 {
    saved.leases[0].terms.reviews[at].date = day("{2024 + at}-10-31")
  }

  saved.leases[0].terms.start = day("2023-10-31")
  saved.leases[0].terms.last_day = day("2027-01-30")
  for it in ["2027-02", "2027-03"] { saved.leases[0].payments.one_off[month(it)] = 921 }
  tab = open_payments(saved)
  expect tab.is_visible("Final rent") and tab.is_visible("Provisional while a review is stopped")
  expect headlines(tab) == ["£921.00", "Not known", "£255.00 underpaid"]
  expect payment_rows(tab)[..2] == [
    "28 Feb 2027 £0.00 outside the tenancy one-off £921.00 −£921.00 +£255.00",
    "31 Dec 2026 * £921.00 £865.00 +£56.00 +£1,176.00",
  ]
  expect download_csv(tab).filter(it => it.ends_with(",Provisional")).map(it => it.first_bytes(10))
    == ["2026-10-31", "2026-11-30", "2026-12-31"]
  paste_at(tab, "28 Feb 2027", 1, ["2027-02-28\t0\t900"])
  expect headlines(tab)[2] == "£276.00 underpaid"
}

type Clearing = backspace | blank_entry | blank_paste | block | redo | other_tab

test "once a month's row has gone, what's typed, pasted or deleted next changes no other month" {
  set_time_limit(120s)
  clearing = Clearing.all[each(0..Clearing.all.size)]
  var cleared = with_rises_paid()
  cleared.leases[0].terms.last_day = day("2026-12-31")
  for it in ["2026-11", "2026-12", "2027-03"] {
    cleared.leases[0].payments.one_off[month(it)] = 900
  }

  var saved = copy cleared
  saved.leases[0].payments.one_off[month("2027-02")] = 941
  if clearing is :block { cleared.leases[0].payments.record(month("2026-12"), none) }

  tab = open_payments(saved)
  tab.click(paid_on("1 Feb 2027"))
  match clearing {
    :backspace => tab.press("backspace")
    :blank_entry => type_paid(tab, "1 Feb 2027", "")
    :blank_paste => tab.paste(css("[role=grid]"), "\n")
    :block => for key in ["shift+down", "delete"] { tab.press(key) }
    :redo => {
      for key in ["delete", "ctrl+z"] { tab.press(key) }
      tab.click(paid_on("1 Feb 2027"))
      tab.press("ctrl+shift+z")
    }
    :other_tab => store_portfolio(tab, cleared)
  }

  expect saved_in(tab) == cleared
  tab.press("backspace")
  expect saved_in(tab) == cleared
  tab.paste(css("[role=grid]"), "5")
  for key in ["5", "enter"] { tab.press(key) }
  expect saved_in(tab) == cleared
}

test "the mark fits its cell, and doesn't make its row any higher" {
  var saved = with_rises_paid()
  saved.leases[0].terms.last_day = day("2027-02-28")
  saved.leases[0].payments.one_off[month("2027-03")] = 941
  tab = open_payments(saved)
  tab.resize(each(1280, 390), 800)
  (cell, mark) = (tab.bounding_box(css("td:has(.outside)")), tab.bounding_box(css("td small")))
  expect not tab.overflows_horizontally(css("td:has(.outside), td small"))
  expect cell.y <= mark.y and mark.y + mark.height <= cell.y + cell.height
  expect (cell.height - tab.bounding_box(paid_on("1 Jan 2027")).height).abs() < 1.0
}
