import test_tabs { css, open_tab }

with test_tabs

test "the first screen adds up the leases, without setting one tenant against another" {
  tab = open_tab("/")
  expect tab.texts(css(".figures strong")) == ["£1,154.71", "£1,377.63", "£769.57"]

  // The first tenant was £49.87 short for three months, and has been £54.98 short for six.
  expect tab.texts(css(".figures > span"))
    == ["£479.49 underpaid", "£450.00 overpaid", "Nothing owed (provisional)"]
  expect tab.texts(css(".stats dt + dd")) == ["£3,301.91", "£479.49", "£450.00"]
}

test "the missed and the stopped reviews are listed, and lead to their leases" {
  tab = open_tab("/")
  expect tab.texts(css(".list .badge")) == ["Missed", "Stopped"]
  tab.click("2B Wharf House, review of 1 November 2026")
  expect tab.texts(css("h1")) == ["2B Wharf House"]
  tab.back()
  expect tab.texts(css("h1")) == ["Your leases"]
}

test "an address that names no lease shows them all" {
  expect open_tab(each("/?lease=99", "/?lease=x")).texts(css("h1")) == ["Your leases"]
}

test "a lease whose review dates have run out is listed" {
  tab = open_tab("/")
  expect tab.count(css(".list a")) == 2
  tab.visit("/?lease=1")
  tab.click("Edit lease")
  tab.click("Remove review 5")
  tab.click("Save lease")
  tab.click("All leases")
  expect tab.texts(css(".list a"))[0] == "Garden Flat, Alma Road, next review"
}

test "a lease with years still to run is listed too, though it has a last day" {
  tab = open_tab("/?lease=1")
  tab.click("Edit lease")
  tab.type("Last day (optional)", "2032-09-30")
  tab.click("Remove review 5")
  tab.click("Save lease")
  tab.click("All leases")
  expect tab.texts(css(".list a"))[0] == "Garden Flat, Alma Road, next review"
}
