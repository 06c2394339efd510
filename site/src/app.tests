import test_tabs { css, open_tab }

with test_tabs

test "a change can be undone and redone" {
  tab = open_tab("/?lease=2")
  tab.click("Record notice")
  tab.click("Undo")
  expect tab.is_visible("Undid the change to a notice.") and tab.is_visible("Record notice")
  tab.click("Redo")
  expect tab.is_visible("Scheduled") and tab.is_disabled("Redo")
}

test "the usual keys undo and redo" {
  tab = open_tab("/")
  tab.click("Clear the examples")
  tab.press("ctrl+z")
  expect tab.count(css(".lease")) == 3
  tab.press("ctrl+shift+z")
  expect tab.count(css(".lease")) == 0
}

test "two tabs keep each other's changes, and one can't undo the other's" {
  first = open_tab("/?lease=2")
  second = open_tab("/?lease=3")
  second.type("Example CPI for November 2026", "135.6")
  first.click("Record notice")
  second.click("Save figure")
  expect first.is_disabled("Undo")
  first.click("All leases")
  expect first.texts(css(".list a")) == ["The Attic, Kiln Lane, review of 1 January 2027"]
  expect first.texts(css(".list .badge")) == ["Missed"]
}

test "every screen fits a phone" {
  tab = open_tab(each("/", "/?lease=2", "/?index=1"))
  tab.resize(360, 740)
  expect not tab.overflows_horizontally(css("html"))
}

test "a whole year of figures fits a laptop" {
  tab = open_tab("/?index=1")
  tab.resize(1280, 800)
  december = tab.bounding_box(css("th", text: "Dec"))
  expect december.x + december.width < 1240.0
}

test "clicking and typing at random never breaks the page" {
  set_time_limit(120s)
  open_tab(each("/", "/?lease=2", "/?lease=3", "/?index=1")).run_random_steps(80)
}
