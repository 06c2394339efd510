import test_tabs { css, open_tab }
import ../helpers { missed_review_flat }
import ./actions { open_saved }

with test_tabs

test "the chart marks each review, and each month that was paid wrongly" {
  tab = open_tab("/?lease=2")
  expect tab.texts(css(".marker")) == ["+7%", "+3%", "Missed"]
  expect tab.count(css("rect.over")) == 12 and tab.count(css("rect.under")) == 0

  // Of 46 months, the rent steps after 12 and 24, today is in the 41st, and the rise would
  // follow 42.
  across =
    (tab.attribute(css("path.rent"), "d") else "").split('H').list().map(it => Text(it.cut('V').0))
  expect across[1..] == ["26.09", "52.17", "89.13"]
  expect (tab.attribute(css("path.proposed"), "d") else "").starts_with("M91.30 ")
}

test "the arrow keys and the pointer read out a month" {
  tab = open_tab("/?lease=1")
  expect tab.texts(css(".readout b")) == ["£1,154.71", "£1,099.73", "135.9"]
  tab.press_in("Month on the chart", "left")
  expect tab.texts(css(".readout > *"))
    == ["1 Feb 2027", "Rent £1,154.71", "Paid £1,099.73", "Example CPI, November 2026 no figure"]
  tab.point_at("Month on the chart", 2.0, 50.0)
  expect tab.texts(css(".readout b")) == ["£950.00", "£950.00", "110.0"]
}

test "the index starts level with the rent, breaks at its missing figure, and has its own axis" {
  tab = open_tab("/?lease=3")
  rent = tab.attribute(css("path.rent"), "d") else ""
  index = tab.attribute(css("path.index"), "d") else ""
  expect index.cut('L').0 == rent.cut('H').0 and index.bytes.count(it => it == 'M') == 2
  expect tab.texts(css(".rent-tick")) == ["£720", "£740", "£760", "£780", "£800"]
  expect tab.texts(css(".index-tick")) == ["125", "130", "135"]
}

test "the labels of reviews that were rolled forward don't run together on a phone" {
  tab = open_saved(missed_review_flat())
  tab.resize(360, 740)
  expect tab.texts(css(".marker")) == ["Rolled forward", "Rolled forward", "Missed"]
  boxes = [1, 2, 3].map(number => tab.bounding_box(css(":nth-child({number} of .marker) span")))
  for at in 1..3 { expect boxes[at - 1].x + boxes[at - 1].width < boxes[at].x }
}
