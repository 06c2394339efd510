import test_tabs { BrowserTab, css, open_tab }
import ./reading { headlines }

with test_tabs

fn backup_of(tab: BrowserTab) -> Text {
  tab.click("Backup")
  tab.click("Download a backup")
  tab.downloads()[0].text()
}

fn choose_backup(tab: BrowserTab, text: Str) {
  tab.add_file("backup.json", "application/json", text.bytes)
  tab.click("Backup")
  tab.type(css("input[type=file]"), "backup.json")
}

test "a backup moves everything to another browser" {
  laptop = open_tab("/?lease=2")
  laptop.type("Notice served on", "2026-10-15")
  laptop.click("Record notice")
  phone = open_tab("/", browser: "phone")
  choose_backup(phone, backup_of(laptop))
  phone.click("Restore")
  expect headlines(phone) == ["£3,361.15", "£479.49", "£272.28"]
}

// An earlier version of the page wrote this, less the other leases and the unused figures. It's a
// renamed example that still has its payments, with a backdated notice whose rent was filled in.
const earlier_backup: List<Text> = [
  `{"leases":[{"id":2,"name":"Mill Cottage","tenant":"Tom Okafor","index":2,"terms":{`,
  `"start":"2023-11-01","rent":1250.00,"clause":{"floor":3.00,"cap":7.00,"carries_excess":false,`,
  `"precision":"one_place"},"lag":4,"notice":{"length":2,"unit":"months"},"reviews":[`,
  `{"date":"2024-11-01","notice_served":"2024-08-28"},`,
  `{"date":"2025-11-01","notice_served":"2025-08-28"},`,
  `{"date":"2026-11-01","notice_served":"2026-10-15","noticed_rent":1436.87},`,
  `{"date":"2027-11-01"}]},"payments":{"regular":{"2024-11":1375.00,"2025-11":1377.63},`,
  `"one_off":{"2027-03":1400.00,"2027-02":0.00}},"is_example":false}],`,
  `"indexes":[{"id":2,"name":"Example RPI","figures":{"2023-07":331.700,"2024-07":367.900,`,
  `"2025-07":377.500,"2026-07":393.600},"is_example":true}]}`,
]

test "what an earlier version saved or backed up has the same rent and balance" {
  tab = open_tab("/?lease=2")
  if each(true, false) {
    tab.store(:local, "portfolio", earlier_backup.join(""))
    tab.reload()
  } else {
    choose_backup(tab, earlier_backup.join(""))
    tab.click("Restore")
  }

  expect headlines(tab) == ["£1,436.87", "1 Nov 2027", "£1,082.98 underpaid"]
}

test "a damaged backup changes nothing" {
  (good, bad) = each(
    ("\{", ""),
    (`"index":2`, `"index":7`),
    (`"rent":950.00`, `"rent":0`),
    (`"date":"2023-10-01"`, `"date":"2026-12-01"`),
  )
  tab = open_tab("/")
  choose_backup(tab, backup_of(tab).replace(good, bad))
  expect tab.is_visible("That isn’t a backup from this page, so nothing has changed.")
  expect tab.is_disabled("Undo")
}
