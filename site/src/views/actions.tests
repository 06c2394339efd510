// What a page test does in a tab, as a landlord would.
import csv
import json
import test_tabs { BrowserTab, css, in_row, open_blank_tab }
import ../rules/portfolio { Portfolio }
import ./reading { paid_on }

// A page that's already open hears this as another tab's change.
pub fn store_portfolio(tab: BrowserTab, saved: Portfolio) {
  tab.store(:local, "portfolio", json.encode(saved))
}

// Opens the first lease's screen, in a browser that has this saved.
pub fn open_saved(saved: Portfolio) -> BrowserTab {
  tab = open_blank_tab()
  store_portfolio(tab, saved)
  tab.visit("/?lease=1")
  tab
}

pub fn open_payments(saved: Portfolio) -> BrowserTab {
  tab = open_saved(saved)
  tab.click("Payments")
  tab
}

// Changes one field of the lease that's open, and saves it.
pub fn edit_lease(tab: BrowserTab, field: Str, text: Str) {
  tab.click("Edit lease")
  tab.type(field, text)
  tab.click("Save lease")
}

// Opens a review's card, counting from 1 at the top, and returns a selector for it.
pub fn open_card(tab: BrowserTab, number: Int) -> Text {
  card = ".review:nth-child({number})"
  if tab.count(css("{card} .body")) == 0 { tab.click(css("{card} h3 button")) }
  card
}

// Opens a card, and returns how it works out one line of its calculation, with the answer.
pub fn open_working(tab: BrowserTab, number: Int, label: Str) -> Text? {
  cells = tab.texts(css("{open_card(tab, number)} .workings > div > *"))
  at = try cells.find_where(it => it == label)
  "{cells[at + 1]} = {cells[at + 2]}"
}

pub fn type_paid(tab: BrowserTab, date: Str, text: Str) {
  tab.double_click(paid_on(date))
  tab.type(css("td input"), text)
  tab.press("enter")
}

// Pastes into either grid. The column counts from 1.
pub fn paste_at(tab: BrowserTab, row: Str, column: Int, lines: [Text]) {
  tab.click(in_row(row, css("td:nth-child({column})")))
  tab.paste(css("[role=grid]"), lines.join("\n"))
}

// `change` is the option for the month, such as "October 2026 (£941.00 due)".
pub fn add_regular_payment(tab: BrowserTab, change: Str, amount: Str) {
  tab.type("Payment changed in", change)
  tab.type("New amount (£)", amount)
  tab.click("Add regular payment")
}

pub fn copy_letter(tab: BrowserTab, button: Str = "Write a statement") -> Text {
  tab.click(button)
  tab.click("Copy text")
  tab.click("Close")
  tab.copied() else panic("it was copied")
}

fn last_download(tab: BrowserTab) -> Text {
  tab.downloads().last()?.text() else panic("it was downloaded")
}

pub fn download_csv(tab: BrowserTab) -> List<Text> {
  tab.click("Download CSV")
  csv.rows(last_download(tab), ',').map(row => row.join(","))
}

pub fn download_backup(tab: BrowserTab) -> Text {
  tab.click("Backup")
  tab.click("Download a backup")
  last_download(tab)
}

pub fn choose_backup(tab: BrowserTab, text: Str) {
  tab.add_file("backup.json", "application/json", text.bytes)
  tab.click("Backup")
  tab.type(css("input[type=file]"), "backup.json")
}

pub fn restore_backup(tab: BrowserTab, text: Str) {
  choose_backup(tab, text)
  tab.click("Restore")
}
