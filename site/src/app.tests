import test_tabs { css, open_tab }

with test_tabs

test "a change can be undone and redone" {
  tab = open_tab("/?lease=2")
  tab.click("Record notice")
  tab.click("Undo")
  expect tab.is_visible("Undid the change to a notice.") and tab.is_visible("Record notice")
  tab.click("Redo")
  expect tab.is_visible("Scheduled") and tab.is_disabled("Redo")
}

test "two tabs keep each other's changes, and one can't undo the other's" {
  first = open_tab("/?lease=2")
  second = open_tab("/?lease=3")
  second.type("Example CPI for November 2026", "135.6")
  first.click("Record notice")
  second.click("Save figure")
  expect first.is_disabled("Undo")
  first.click("All leases")
  expect first.texts(css(".list a")) == ["The Attic, Kiln Lane, review of 1 January 2027"]
  expect first.texts(css(".list .badge")) == ["Missed"]
}
