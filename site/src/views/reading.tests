// What a page test reads from a tab. Nothing here changes the page.
import json
import test_tabs { BrowserTab, css, in_row }
import ../rules/portfolio { Portfolio }

pub fn saved_in(tab: BrowserTab) -> Portfolio {
  json.try_decode<Portfolio>(tab.stored(:local, "portfolio") else "") else panic("nothing is saved")
}

// The large figures at the top of a screen.
pub fn headlines(tab: BrowserTab) -> List<Text> { tab.texts(css(".stats dt + dd")) }

// The badges on a lease's reviews, latest first.
pub fn badges(tab: BrowserTab) -> List<Text> { tab.texts(css(".review .badge")) }

// The on-time rent, and how much more or less would have been due.
pub fn cost(tab: BrowserTab) -> List<Text> { tab.texts(css(".missed-cost dt + dd")) }

// A selector for what was paid on a rent day, in the payments grid.
pub fn paid_on(date: Str) -> Text { in_row(date, css("td.editable")) }

pub fn payment_rows(tab: BrowserTab) -> List<Text> { tab.texts(css("tr:has(.editable)")) }
