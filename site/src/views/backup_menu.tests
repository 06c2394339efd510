import test_tabs { BrowserTab, css, open_tab }
import ./reading { headlines }

with test_tabs

fn backup_of(tab: BrowserTab) -> Text {
  tab.click("Backup")
  tab.click("Download a backup")
  tab.downloads()[0].text()
}

fn choose_backup(tab: BrowserTab, text: Str) {
  tab.add_file("backup.json", "application/json", text.bytes)
  tab.click("Backup")
  tab.type(css("input[type=file]"), "backup.json")
}

test "a backup moves everything to another browser" {
  laptop = open_tab("/?lease=2")
  laptop.type("Notice served on", "2026-10-15")
  laptop.click("Record notice")
  phone = open_tab("/", browser: "phone")
  choose_backup(phone, backup_of(laptop))
  phone.click("Restore")
  expect headlines(phone) == ["£3,361.15", "£479.49", "£272.28"]
}

test "a damaged backup changes nothing" {
  (good, bad) = each(
    ("\{", ""),
    (`"index":2`, `"index":7`),
    (`"rent":950.00`, `"rent":0`),
    (`"date":"2023-10-01"`, `"date":"2026-12-01"`),
  )
  tab = open_tab("/")
  choose_backup(tab, backup_of(tab).replace(good, bad))
  expect tab.is_visible("That isn’t a backup from this page, so nothing has changed.")
  expect tab.is_disabled("Undo")
}
