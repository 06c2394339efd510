import test_tabs { BrowserTab, css, open_tab }
import ./helpers { whole_pound_flat }
import ./views/actions { open_payments, type_paid }
import ./views/reading { headlines, paid_on }

with test_tabs

test "a change can be undone and redone" {
  tab = open_tab("/?lease=2")
  tab.click("Record notice")
  tab.click("Undo")
  expect tab.is_visible("Undid the change to a notice.") and tab.is_visible("Record notice")
  tab.click("Redo")
  expect tab.is_visible("Scheduled") and tab.is_disabled("Redo")
}

test "the usual keys undo and redo" {
  tab = open_tab("/")
  tab.click("Clear the examples")
  tab.press("ctrl+z")
  expect tab.count(css(".lease")) == 3
  tab.press("ctrl+shift+z")
  expect tab.count(css(".lease")) == 0
}

test "undo goes back 100 changes" {
  set_time_limit(300s)
  tab = open_payments(whole_pound_flat())
  for amount in 1..=101 { type_paid(tab, "1 Mar 2027", "{amount}") }
  for _ in 0..100 { tab.click("Undo") }
  expect tab.texts(paid_on("1 Mar 2027")) == ["one-off £1.00"]
  expect headlines(tab)[2] == "£2,328.00 underpaid" and tab.is_disabled("Undo")
}

test "two tabs keep each other's changes, and one can't undo the other's" {
  first = open_tab("/?lease=2")
  second = open_tab("/?lease=3")
  second.type("Example CPI for November 2026", "135.6")
  first.click("Record notice")
  second.click("Save figure")
  expect first.is_disabled("Undo")
  first.click("All leases")
  expect first.texts(css(".list a")) == ["The Attic, Kiln Lane, review of 1 January 2027"]
  expect first.texts(css(".list .badge")) == ["Missed"]
}

// Each dialog that takes typing: the link to its screen, its button, and one of its fields.
const entry_dialogs: List<(Text, Text, Text)> = [
  ("All leases", "Add lease", "Property"),
  ("2B Wharf House", "Edit lease", "Price index"),
  ("Example RPI", "Import figures", "A month and its figure on each line"),
]

fn open_dialog(link: Str, button: Str) -> BrowserTab {
  tab = open_tab("/?lease=1")
  tab.click(css("nav a", text: link))
  tab.click(button)
  tab
}

type Slip = escape | click_outside | back

test "no slip loses what has been typed in a dialog" {
  set_time_limit(120s)
  (link, button, field) = entry_dialogs[each(0..entry_dialogs.size)]
  tab = open_dialog(link, button)
  tab.type(field, "Typed")
  match Slip.all[each(0..Slip.all.size)] {
    :escape => for _ in 0..each(1..=4) { tab.press("escape") }
    :click_outside => {
      tab.point_at(css("dialog"), -20.0, 20.0)
      tab.pointer_down()
      tab.pointer_up()
    }
    :back => tab.back()
  }

  if tab.is_visible("Keep editing") { tab.click("Keep editing") }
  expect tab.value(field) == "Typed"
}

test "Escape closes a dialog that's untouched, or whose entry is then discarded" {
  set_time_limit(120s)
  (link, button, field) = entry_dialogs[each(0..entry_dialogs.size)]
  tab = open_dialog(link, button)
  tab.press("escape")
  expect tab.count(css("dialog")) == 0
  tab.click(button)
  tab.type(field, "Typed")
  tab.focus("Cancel")  // In the index's field, Escape would only close its list.
  tab.press("escape")
  tab.click("Discard")
  expect tab.count(css("dialog")) == 0 and tab.is_disabled("Undo")
  tab.back()
  expect tab.address() == "/?lease=1"
}

test "every screen fits a phone" {
  tab = open_tab(each("/", "/?lease=2", "/?index=1"))
  tab.resize(360, 740)
  expect not tab.overflows_horizontally(css("html"))
}

test "a whole year of figures fits a laptop" {
  tab = open_tab("/?index=1")
  tab.resize(1280, 800)
  december = tab.bounding_box(css("th", text: "Dec"))
  expect december.x + december.width < 1240.0
}

test "clicking and typing at random never breaks the page" {
  set_time_limit(120s)
  open_tab(each("/", "/?lease=2", "/?lease=3", "/?index=1")).run_random_steps(80)
}
