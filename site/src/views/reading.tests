import json
import test_tabs { BrowserTab, css, open_blank_tab }
import ../rules/portfolio { Portfolio }

// Opens the first lease's screen, in a browser that has this saved.
pub fn open_saved(saved: Portfolio) -> BrowserTab {
  tab = open_blank_tab()
  tab.store(:local, "portfolio", json.encode(saved))
  tab.visit("/?lease=1")
  tab
}

pub fn saved_in(tab: BrowserTab) -> Portfolio {
  json.try_decode<Portfolio>(tab.stored(:local, "portfolio") else "") else panic("nothing is saved")
}

// The large figures at the top of a screen.
pub fn headlines(tab: BrowserTab) -> List<Text> { tab.texts(css(".stats dt + dd")) }

// Opens a review's card, counting from 1 at the top, and returns a selector for it.
pub fn open_card(tab: BrowserTab, number: Int) -> Text {
  card = ".review:nth-child({number})"
  if tab.count(css("{card} .body")) == 0 { tab.click(css("{card} h3 button")) }
  card
}

// How a card works out one line of its calculation, and the answer.
pub fn working(tab: BrowserTab, number: Int, label: Str) -> Text? {
  cells = tab.texts(css("{open_card(tab, number)} .workings > div > *"))
  at = try cells.find_where(it => it == label)
  "{cells[at + 1]} = {cells[at + 2]}"
}

// The on-time rent, and how much more or less would have been due.
pub fn cost(tab: BrowserTab) -> List<Text> { tab.texts(css(".missed-cost dt + dd")) }
