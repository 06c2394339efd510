import test_tabs { BrowserTab, css, open_tab }
import ../helpers { flat_four, month }
import ./reading { headlines, open_saved, saved_in }

with test_tabs

test "the figures that reviews use are marked" {
  tab = open_tab("/?index=2")
  expect tab.texts(css("td .used")) == ["393.6", "377.5", "367.9", "331.7"]
  expect tab.count(css("td .missing")) == 0
}

test "filling in the missing figure starts its review again" {
  tab = open_tab("/?index=1")
  tab.double_click(css("td .missing"))
  tab.type(css("td input"), "135.6")
  tab.press("enter")
  tab.click("The Attic, Kiln Lane")
  expect headlines(tab)[1] == "£795.38"
}

test "deleting a figure stops its review, and the later ones wait" {
  tab = open_tab("/?index=2")
  tab.click(css("td .used", text: "367.9"))
  tab.press("delete")
  tab.click("2B Wharf House")
  expect tab.texts(css(".review .badge")) == ["Upcoming", "Waiting", "Waiting", "Stopped"]
  expect headlines(tab)[..2] == ["£1,250.00", "Not known"]
}

test "an index can only be deleted once no lease follows it" {
  tab = open_tab("/?index=2")
  expect not tab.is_visible("Delete index")
  tab.click("2B Wharf House")
  tab.click("Delete lease")
  tab.click("Delete")
  tab.click("Example RPI")
  tab.click("Delete index")
  expect not tab.is_visible("Example RPI")
}

fn type_here(tab: BrowserTab, figure: Str) {
  for key in figure.chars { tab.press("{key}") }
  tab.press("enter")
}

test "the only figure in the first or last year is cleared and typed again, and no other changes" {
  var saved = flat_four()
  saved.indexes[0].figures[month("2022-08")] = 93.7
  saved.indexes[0].figures[month("2028-08")] = 120
  tab = open_saved(saved)
  tab.click("CPI")
  tab.click(css("td .figure", text: "93.7"))
  tab.press("backspace")
  type_here(tab, "97.3")
  tab.click(css("td .figure", text: "120.0"))
  tab.press("delete")
  type_here(tab, "121")
  expect tab.texts(css("td .figure:not(.muted)"))
    == ["121.0", "108.7", "106.4", "103.2", "100.0", "97.3"]
  saved.indexes[0].figures[month("2022-08")] = 97.3
  saved.indexes[0].figures[month("2028-08")] = 121
  expect saved_in(tab) == saved

  tab.click(css("td .figure", text: "97.3"))
  for _ in 0..2 { tab.press("backspace") }
  _ = saved.indexes[0].figures.swap_remove(month("2022-08"))
  expect saved_in(tab) == saved
  tab.click("Flat 4")
  expect headlines(tab)[0] == "£941.00"
}
