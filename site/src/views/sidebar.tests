import test_tabs { BoundingBox, BrowserTab, css, open_blank_tab }
import ../helpers { day, whole_pound_flat }
import ../rules/examples
import ../rules/portfolio { IndexId, Lease, LeaseId, Portfolio, PriceIndex }
import ./actions { store_portfolio }

with test_tabs

data Screen { width: Int, height: Int, is_touched: Bool }

const phone_sideways = Screen { width: 844, height: 390, is_touched: true }
const laptop = Screen { width: 1366, height: 650, is_touched: false }

fn many(leases: Int, indexes: Int) -> Portfolio {
  flat = whole_pound_flat()
  Portfolio {
    leases: List.filled_by(leases, at => Lease {
      ..flat.leases[0],
      id: LeaseId(at + 1),
      name: "Flat {at + 1}",
    }),
    indexes: List.filled_by(indexes, at => PriceIndex {
      ..flat.indexes[0],
      id: IndexId(at + 1),
      name: "Index {at + 1}",
    }),
  }
}

fn open_on(screen: Screen, saved: Portfolio) -> BrowserTab {
  tab = open_blank_tab()
  if screen.is_touched { tab.add_touch_screen() }
  tab.resize(screen.width, screen.height)
  store_portfolio(tab, saved)
  tab
}

fn is_inside(box: BoundingBox, frame: BoundingBox) -> Bool {
  frame.x - 1.0 <= box.x
    and box.x + box.width <= frame.x + frame.width + 1.0
    and frame.y - 1.0 <= box.y
    and box.y + box.height <= frame.y + frame.height + 1.0
}

fn is_in_sight(tab: BrowserTab, screen: Screen, target: Str) -> Bool {
  is_inside(tab.bounding_box(target), BoundingBox {
    x: 0.0,
    y: 0.0,
    width: F64(screen.width),
    height: F64(screen.height),
  })
}

// A link can also be cut off by the list that it's in.
fn is_link_in_sight(tab: BrowserTab, screen: Screen, link: Str) -> Bool {
  is_in_sight(tab, screen, link) and is_inside(tab.bounding_box(link), tab.bounding_box(css("nav")))
}

// Swipes or turns the wheel along the list of links, as far as it goes.
fn scroll_to_last_link(tab: BrowserTab, screen: Screen) {
  if not screen.is_touched {
    return tab.scroll_by(css("nav a:first-child"), 5000.0, 5000.0)
  }

  list = tab.bounding_box(css("nav"))
  (x, y) = (list.width - 10.0, min(list.height, F64(screen.height) - list.y) - 10.0)
  for _ in 0..40 {
    if is_link_in_sight(tab, screen, css("nav a:last-child")) { return }
    tab.finger_down(css("nav"), x, y)
    if list.width < F64(screen.width) {
      tab.finger_move(css("nav"), x, 0.0)
    } else {
      tab.finger_move(css("nav"), 0.0, y)
    }

    tab.finger_up()
  }
}

fn expect_reachable(tab: BrowserTab, screen: Screen) {
  scroll_to_last_link(tab, screen)
  expect is_link_in_sight(tab, screen, css("nav a:last-child"))
  for button in ["Undo", "Redo", "Backup"] { expect is_in_sight(tab, screen, button) }

  downloads = tab.downloads().size
  if screen.is_touched { tab.tap("Backup") } else { tab.click("Backup") }
  expect is_in_sight(tab, screen, "Download a backup")
    and is_in_sight(tab, screen, "Restore a backup")
  tab.click("Download a backup")
  expect tab.downloads().size == downloads + 1

  tab.focus(css(".brand"))
  for name in tab.texts(css("nav a")) {
    tab.press("tab")
    link = css("nav a", text: name)
    expect tab.is_focused(link) and is_link_in_sight(tab, screen, link)
  }

  tab.press("tab")
  expect tab.is_focused("Backup") and is_in_sight(tab, screen, "Backup")
}

test "Backup, Undo, Redo and the last index can be reached on a phone that's sideways, or a laptop" {
  set_time_limit(120s)
  (screen, saved) = match each(0..3) {
    0 => (phone_sideways, examples.three_flats(day("2027-03-01")))
    1 => (laptop, many(14, 1))
    else => (laptop, many(40, 1))
  }

  tab = open_on(screen, saved)
  for address in ["/", "/?lease=1", "/?index=1"] {
    tab.visit(address)
    expect_reachable(tab, screen)
  }
}

// Under some width the links are a bar along the bottom, and leases are reached from the overview.
test "they can be reached in a window of any shape, however many leases and indexes there are" {
  set_time_limit(120s)
  (width, height) = each((320, 568), (667, 320), (800, 240), (1366, 650))
  screen = Screen { width, height, is_touched: each(true, false) }
  tab = open_on(screen, many(0, 1))
  for (leases, indexes) in [(0, 1), (18, 14)] {
    var saved = many(leases, indexes)
    saved.indexes[0].name = "The Consumer Prices Index, including owner occupiers’ housing costs"
    store_portfolio(tab, saved)
    tab.visit("/")
    expect tab.count(css(".lease a")) == leases
    expect_reachable(tab, screen)
  }
}
