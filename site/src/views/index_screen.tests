import random
import test_tabs { BrowserTab, css, in_row, open_tab }
import ../helpers { month, whole_pound_flat }
import ./actions { open_saved, store_portfolio }
import ./reading { badges, headlines, saved_in }

with test_tabs

test "the figures that reviews use are marked" {
  tab = open_tab("/?index=2")
  expect tab.texts(css("td .used")) == ["393.6", "377.5", "367.9", "331.7"]
  expect tab.count(css("td .missing")) == 0
}

test "filling in the missing figure starts its review again" {
  tab = open_tab("/?index=1")
  tab.double_click(css("td .missing"))
  tab.type(css("td input"), "135.6")
  tab.press("enter")
  tab.click("The Attic, Kiln Lane")
  expect headlines(tab)[1] == "£795.38"
}

test "deleting a figure stops its review, and the later ones wait" {
  tab = open_tab("/?index=2")
  tab.click(css("td .used", text: "367.9"))
  tab.press("delete")
  tab.click("2B Wharf House")
  expect badges(tab) == ["Upcoming", "Waiting", "Waiting", "Stopped"]
  expect headlines(tab)[..2] == ["£1,250.00", "Not known"]
}

test "an index can only be deleted once no lease follows it" {
  tab = open_tab("/?index=2")
  expect not tab.is_visible("Delete index")
  tab.click("2B Wharf House")
  tab.click("Delete lease")
  tab.click("Delete")
  tab.click("Example RPI")
  tab.click("Delete index")
  expect not tab.is_visible("Example RPI")
}

fn type_here(tab: BrowserTab, figure: Str) {
  for key in figure.chars { tab.press("{key}") }
  tab.press("enter")
}

test "the only figure in the first or last year is cleared and typed again, and no other changes" {
  var saved = whole_pound_flat()
  saved.indexes[0].figures[month("2022-08")] = 93.7
  saved.indexes[0].figures[month("2028-08")] = 120
  tab = open_saved(saved)
  tab.click("CPI")
  tab.click(css("td .figure", text: "93.7"))
  tab.press("backspace")
  type_here(tab, "97.3")
  tab.click(css("td .figure", text: "120.0"))
  tab.press("delete")
  type_here(tab, "121")
  expect tab.texts(css("td .figure:not(.muted)"))
    == ["121.0", "108.7", "106.4", "103.2", "100.0", "97.3"]
  saved.indexes[0].figures[month("2022-08")] = 97.3
  saved.indexes[0].figures[month("2028-08")] = 121
  expect saved_in(tab) == saved

  tab.click(css("td .figure", text: "97.3"))
  for _ in 0..2 { tab.press("backspace") }
  _ = saved.indexes[0].figures.swap_remove(month("2022-08"))
  expect saved_in(tab) == saved
  tab.click("Flat 4")
  expect headlines(tab)[0] == "£941.00"
}

type Clearing = backspace | delete | blank_paste | undo | other_tab
type Next = typing | pasting | deleting

// The seed is fixed, since a page test with parameters may get as few as four.
test "however figures go, what's typed, pasted or deleted next is for the month that I was on" {
  set_time_limit(120s)
  clearing = Clearing.all[each(0..Clearing.all.size)]
  var dice = random.new(u32(Int(clearing)))
  tab = open_saved(whole_pound_flat())
  for next in Next.all {
    for (edge, inward) in [(dice.between(2019, 2021), 1), (dice.between(2029, 2031), -1)] {
      // The figures in the outermost year or two are all that gives those years their rows.
      years = List.filled_by(dice.between(1, 2), at => edge + at * inward)
      months = years.map(year => month("{year}-08"))
      var filled = whole_pound_flat()
      for it in months { filled.indexes[0].figures[it] = 90 }
      store_portfolio(tab, if clearing is :undo { whole_pound_flat() } else { filled })
      tab.visit("/?index=1")
      if clearing is :undo {
        tab.click("Import figures")
        tab.type(css("textarea"), months.map(it => "{it}, 90").join("\n"))
        tab.click("Import")
      }

      // The block is selected from its inner end, so the cursor is on the outermost year.
      is_oldest_first = dice.below(2) > 0
      if is_oldest_first { tab.click(css("th:first-child button")) }
      tab.click(in_row("{years[years.size - 1]}", css("td:nth-child(9)")))
      if years.size > 1 {
        tab.press(if is_oldest_first == (inward > 0) { "shift+up" } else { "shift+down" })
      }

      match clearing {
        :backspace | :delete => tab.press(clearing.name)
        :blank_paste => tab.paste(css("[role=grid]"), "\n")
        :undo => tab.press("ctrl+z")
        :other_tab => store_portfolio(tab, whole_pound_flat())
      }

      var expected = whole_pound_flat()
      expect saved_in(tab) == expected
      match next {
        :typing => {
          type_here(tab, "95")
          expected.indexes[0].figures[months[0]] = 95
        }
        :pasting => {
          tab.paste(css("[role=grid]"), "95")
          for it in months { expected.indexes[0].figures[it] = 95 }
        }
        :deleting => tab.press("delete")
      }

      expect saved_in(tab) == expected
    }
  }
}
