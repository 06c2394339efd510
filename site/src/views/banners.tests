import test_tabs { css, open_tab, role }
import ./actions { edit_lease }

with test_tabs

test "cleared examples stay cleared" {
  tab = open_tab("/?lease=1")
  tab.click("Clear the examples")
  tab.reload()
  expect tab.is_visible("No leases yet") and tab.texts(css("nav a")) == ["All leases"]
}

test "an example that was renamed is kept, with a warning about its index" {
  tab = open_tab("/?lease=2")
  edit_lease(tab, "Property", "My flat")
  expect tab.is_visible("This lease follows a made-up index. Edit it, and name the real one.")
  tab.click("All leases")
  tab.click("Clear the examples")
  expect tab.texts(css("nav a")) == ["All leases", "My flat", "Example RPI"]
}

test "saved data that can't be read is reported" {
  tab = open_tab("/")
  tab.store(:local, "portfolio", "torn")
  tab.reload()
  expect tab.has_text(role(:alert), "can’t be read")
}
