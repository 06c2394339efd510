import test_tabs { css, open_tab }
import ./reading { headlines }

with test_tabs

test "the figures that reviews use are marked" {
  tab = open_tab("/?index=2")
  expect tab.texts(css("td .used")) == ["393.6", "377.5", "367.9", "331.7"]
  expect tab.count(css("td .missing")) == 0
}

test "filling in the missing figure starts its review again" {
  tab = open_tab("/?index=1")
  tab.double_click(css("td .missing"))
  tab.type(css("td input"), "135.6")
  tab.press("enter")
  tab.click("The Attic, Kiln Lane")
  expect headlines(tab)[1] == "£795.38"
}

test "deleting a figure stops its review, and the later ones wait" {
  tab = open_tab("/?index=2")
  tab.click(css("td .used", text: "367.9"))
  tab.press("delete")
  tab.click("2B Wharf House")
  expect tab.texts(css(".review .badge")) == ["Upcoming", "Waiting", "Waiting", "Stopped"]
  expect headlines(tab)[..2] == ["£1,250.00", "Not known"]
}

test "an index can only be deleted once no lease follows it" {
  tab = open_tab("/?index=2")
  expect not tab.is_visible("Delete index")
  tab.click("2B Wharf House")
  tab.click("Delete lease")
  tab.click("Delete")
  tab.click("Example RPI")
  tab.click("Delete index")
  expect not tab.is_visible("Example RPI")
}
