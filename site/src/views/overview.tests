import test_tabs { css, open_tab }
import ../helpers { whole_pound_flat }
import ../rules/portfolio { Lease }
import ./actions { open_saved }
import ./reading { headlines }

with test_tabs

test "the first screen adds up the leases, without setting one tenant against another" {
  tab = open_tab("/")
  expect tab.texts(css(".figures strong")) == ["£1,154.71", "£1,377.63", "£769.57"]

  // The first tenant was £49.87 short for three months, and has been £54.98 short for six.
  expect tab.texts(css(".figures > span"))
    == ["£479.49 underpaid", "£450.00 overpaid", "Nothing owed (provisional)"]
  expect tab.texts(css(".stats dt + dd")) == ["£3,301.91", "£479.49", "£450.00"]
}

test "the missed and the stopped reviews are listed, and lead to their leases" {
  tab = open_tab("/")
  expect tab.texts(css(".list .badge")) == ["Missed", "Stopped"]
  tab.click("2B Wharf House, review of 1 November 2026")
  expect tab.texts(css("h1")) == ["2B Wharf House"]
  tab.back()
  expect tab.texts(css("h1")) == ["Your leases"]
}

test "an address that names no lease shows them all" {
  expect open_tab(each("/?lease=99", "/?lease=x")).texts(css("h1")) == ["Your leases"]
}

test "a lease whose review dates have run out is listed" {
  tab = open_tab("/")
  expect tab.count(css(".list a")) == 2
  tab.visit("/?lease=1")
  tab.click("Edit lease")
  tab.click("Remove review 5")
  tab.click("Save lease")
  tab.click("All leases")
  expect tab.texts(css(".list a"))[0] == "Garden Flat, Alma Road, next review"
}

test "a lease with years still to run is listed too, though it has a last day" {
  tab = open_tab("/?lease=1")
  tab.click("Edit lease")
  tab.type("Last day (optional)", "2032-09-30")
  tab.click("Remove review 5")
  tab.click("Save lease")
  tab.click("All leases")
  expect tab.texts(css(".list a"))[0] == "Garden Flat, Alma Road, next review"
}

test "clearing a figure stops each lease that follows its index, and the totals say so" {
  var saved = whole_pound_flat()
  saved.leases.push(Lease { ..saved.leases[0], id: 2, name: "Flat 5" })
  saved.leases[1].terms.clause.rounding = :penny
  tab = open_saved(saved)
  tab.click("All leases")
  expect headlines(tab) == ["£1,881.60", "£2,913.96", "£0.00"] and tab.is_visible("owed to you")

  tab.click("CPI")
  tab.click(css("td .used", text: "108.7"))
  tab.press("delete")
  tab.click("All leases")
  expect tab.texts(css(".list a")).filter(it => it.contains("review of"))
    == ["Flat 4, review of 1 October 2026", "Flat 5, review of 1 October 2026"]
  expect tab.texts(css(".list .badge")) == ["Stopped", "Stopped"]
  expect headlines(tab) == ["£1,841.35", "£2,672.46", "£0.00"]
  expect tab.is_visible("owed to you, on settled rents")
}
