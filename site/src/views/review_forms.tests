import test_tabs { BrowserTab, css, open_tab }
import ../helpers { day, februaries, paid_each_october, paid_up_flat, whole_pound_flat }
import ../rules/clause { Clause }
import ../rules/lease { ReviewDate, Terms }
import ../rules/portfolio { Lease, Portfolio, PriceIndex }
import ../rules/units { Pounds }
import ./actions { edit_lease, open_card, open_saved }
import ./reading { badges, headlines, saved_in }

with test_tabs

const no_rent = "This notice has no rent recorded, so its rise will follow any later correction."

test "serving notice today schedules the missed rise, and nothing is owed for the delay" {
  tab = open_tab("/?lease=2")
  tab.double_click("Record notice")
  tab.reload()
  expect badges(tab)[1] == "Scheduled"
  expect headlines(tab) == ["£1,377.63", "£1,436.87", "1 May 2027", "£450.00 overpaid"]
}

test "a notice that was served earlier makes the rise due since it ran out" {
  tab = open_tab("/?lease=2")
  tab.type("Notice served on", "2026-10-15")
  tab.click("Record notice")

  // January to March is 3 × £59.24, which comes off the £450.
  expect headlines(tab) == ["£1,436.87", "1 Nov 2027", "£272.28 overpaid"]
  tab.click("Remove notice")
  expect headlines(tab)[3] == "£450.00 overpaid"
}

test "correcting a figure can lower a rent that has had its notice, but can't raise it" {
  (figure, rent, balance) = each(
    ("403.6", "£1,436.87", "£272.28 overpaid"),
    // That's a rise of 4%, or £55.11.
    ("392.6", "£1,432.74", "£284.67 overpaid"),
  )
  tab = open_tab("/?lease=2")
  tab.type("Notice served on", "2026-10-15")
  tab.type("Rent in the notice (£)", "1436.87")
  tab.click("Record notice")
  tab.click("Example RPI")
  tab.double_click(css("td .used", text: "393.6"))
  tab.type(css("td input"), figure)
  tab.press("enter")
  tab.click("2B Wharf House")
  expect headlines(tab) == [rent, "1 Nov 2027", balance]
}

test "serving a missed notice doesn't raise the rent in a later one that has gone out" {
  terms = Terms {
    start: day("2025-06-01"),
    rent: 1000,
    clause: Clause { cap: 5 },
    lag: 4,
    reviews: [ReviewDate { date: day("2026-06-01") }, ReviewDate { date: day("2027-06-01") }],
  }

  figures = februaries([none, none, none, none, none, 100, 104, 108])
  tab = open_saved(Portfolio {
    leases: [Lease { id: 1, name: "Flat 1", index: 1, terms }],
    indexes: [PriceIndex { id: 1, name: "CPI", figures }],
  })

  tab.click(css(".review:first-child .primary"))
  expect tab.texts(css(".change")) == ["£1,000.00 → £1,050.00", "£1,000.00 → £1,040.00"]
  tab.click("Record notice")
  expect tab.texts(css(".change")) == ["£1,040.00 → £1,050.00", "£1,000.00 → £1,040.00"]
}

test "a rise that's held to its notice says so, until the notice's rent is changed or cleared" {
  tab = open_tab("/?lease=2")
  expect tab.value("Rent in the notice (£)") == "1436.87"
  tab.type("Rent in the notice (£)", "1,400")
  tab.click("Record notice")
  expect tab.is_visible("Held to its notice") and tab.texts(css(".marker"))[2] == "Held"
  expect tab.texts(css(".advice")) == [
    "First payable on 1 May 2027. The lease allows £1,436.87, but a rise stops at the rent in its "
      + "notice. Check that rent below.",
  ]
  expect tab.texts(css(".answer"))[4..7] == ["£59.24", "£1,436.87", "£1,400.00"]

  // A slip that leaves no rise at all can still be put right.
  tab.type("Rent in the notice (£)", "140")
  tab.click("Change notice")
  expect tab.texts(css(".change"))[0] == "£1,377.63 → £1,377.63"
  tab.type("Rent in the notice (£)", each("", "1500"))
  tab.click("Change notice")
  expect headlines(tab)[1] == "£1,436.87" and not tab.is_visible("Held to its notice")
}

test "a second notice undoes the months that were charged under the first" {
  var saved = whole_pound_flat()
  saved.leases[0].terms.reviews[2].noticed_rent = 930
  saved.leases[0].payments = paid_each_october([893, 921, 930])
  tab = open_saved(saved)
  expect headlines(tab) == ["£930.00", "None", "Nothing owed"]
  tab.type("Notice served on", "2027-03-01")
  tab.type("Rent in the notice (£)", "941")
  tab.click("Change notice")
  expect headlines(tab) == ["£921.00", "£941.00", "1 Apr 2027", "£54.00 overpaid"]
}

test "the rent in a lapsed review's notice isn't filled in" {
  tab = open_tab("/?lease=2")
  tab.click(css(".date", text: "1 November 2024"))
  tab.click(css(".review:last-child .ghost"))
  expect tab.value(css(".review:last-child [name=rent]")) == ""
}

test "old notices that are recorded by their dates alone have no rent, in either order" {
  var saved = paid_up_flat()
  for edit entry in saved.leases[0].terms.reviews { entry.notice_served = none }
  tab = open_saved(saved)
  for number in each([1, 2, 3], [3, 2, 1]) {
    card = open_card(tab, number)
    tab.type(css("{card} [name=served]"), "{2027 - number}-09-01")
    tab.click(css("{card} .primary"))
  }

  expect tab.texts(css(".change strong")) == ["£1,125.00", "£1,081.60", "£1,040.00"]
  expect headlines(tab) == ["£1,125.00", "None", "Nothing owed"]
  expect not tab.is_visible("Held to its notice") and saved_in(tab) == paid_up_flat()
  expect tab.texts(css(".no-rent")) == [no_rent, no_rent, no_rent]
}

test "a notice that's served today is saved with the rent that was filled in" {
  tab = open_tab("/?lease=2")
  tab.click("Record notice")
  expect saved_in(tab).leases[1].terms.reviews[2].noticed_rent == 1436.87
  expect not tab.is_visible(no_rent)
}

test "a rent that was typed stays when an earlier date is chosen" {
  tab = open_tab("/?lease=2")
  tab.type("Rent in the notice (£)", "1400")
  tab.type("Notice served on", "2026-10-15")
  tab.click("Record notice")
  expect headlines(tab) == ["£1,400.00", "1 Nov 2027", "£382.89 overpaid"]
}

test "a date can be typed a key at a time, and that clears the filled-in rent too" {
  tab = open_tab("/?lease=2")
  tab.focus("Notice served on")
  for digit in "10102026".chars { tab.press("{digit}") }
  expect tab.value("Notice served on") == "2026-10-10" and tab.value("Rent in the notice (£)") == ""
}

test "a card that's left open overnight offers the new day's notice" {
  tab = open_tab("/?lease=2")
  test_tabs.wait(24h)
  expect tab.value("Notice served on") == "2027-03-02"
  expect tab.value("Rent in the notice (£)") == "1436.87"
}

// The second review's notice is for £1,070, where the lease allows £1,081.60.
fn open_held_notice() -> BrowserTab {
  tab = open_saved(paid_up_flat())
  edit_lease(tab, "Rent in notice 2 (£)", "1070")
  tab.reload()
  tab
}

test "a notice's rent in the lease form belongs to its own review" {
  tab = open_held_notice()
  expect tab.texts(css(".change strong")) == ["£1,112.93", "£1,070.00", "£1,040.00"]
  expect headlines(tab)[2] == "£211.62 overpaid"
  tab.click("Edit lease")
  expect [1, 2, 3].map(number => tab.value("Rent in notice {number} (£)")) == ["", "1070.00", ""]
}

test "a held rise's calculation says what the notice named, on its card and in the statement" {
  tab = open_held_notice()
  expected: List<Text> = [
    "The lease allows",
    "£1,040.00 + £41.60",
    "£1,081.60",
    "New rent",
    "Held back, as the notice was for £1,070.00",
    "£1,070.00",
  ]
  expect tab.texts(css("{open_card(tab, 2)} .workings > div > *"))[15..21] == expected
  tab.click("Write a statement")
  expect tab.texts(css(":nth-child(2 of .enclosure) .workings > div > *"))[15..21] == expected
}

test "a recorded notice's card shows what's saved, so changing one part leaves the other alone" {
  tab = open_held_notice()
  card = open_card(tab, 2)
  (date, rent) = (css("{card} [name=served]"), css("{card} [name=rent]"))
  expect tab.value(date) == "2025-09-01" and tab.value(rent) == "1070.00"
  var expected = saved_in(tab)
  match each(0..3) {
    0 => {}
    1 => {
      tab.type(date, "2025-08-20")
      expected.leases[0].terms.reviews[1].notice_served = day("2025-08-20")
    }
    else => {
      tab.type(rent, "1075")
      expected.leases[0].terms.reviews[1].noticed_rent = 1075
    }
  }

  tab.click(css("{card} button", text: "Change notice"))
  expect saved_in(tab) == expected
}

type CardStep =
  | choose_today
  | choose_yesterday
  | choose_october
  | type_lower_rent
  | type_offered_rent
  | clear_rent
  | save
  | remove

test "a notice only ever has a rent that was typed, or that's offered for today" (
  steps: [CardStep; 8],
) {
  set_time_limit(120s)
  today = "2027-03-01"
  var portfolio = paid_up_flat()
  portfolio.leases[0].terms.reviews[2].notice_served = none
  tab = open_saved(portfolio)

  // `own` is the rent that was typed or saved, and is none until there has been either.
  var date = today, own: Text? = none, saved: (Text, Text)? = none
  for step in steps {
    match step {
      :choose_today | :choose_yesterday | :choose_october => {
        date = match step {
          :choose_today => today
          :choose_yesterday => "2027-02-28"
          else => "2026-10-15"
        }

        tab.type("Notice served on", date)
      }
      :type_lower_rent | :type_offered_rent | :clear_rent => {
        rent = match step {
          :type_lower_rent => "1100.00"
          :type_offered_rent => "1125.00"
          else => ""
        }

        // Clearing a field that's already blank enters nothing.
        if rent != "" or tab.value("Rent in the notice (£)") != "" { own = rent }
        tab.type("Rent in the notice (£)", rent)
      }
      :save => {
        tab.click(if saved is none { "Record notice" } else { "Change notice" })
        rent = own else if date == today { "1125.00" } else { "" }
        (own, saved) = (rent, (date, rent))
      }
      :remove => if saved is not none {
        tab.click("Remove notice")
        (date, own, saved) = (today, none, none)
      }
    }

    expect tab.value("Notice served on") == date
    expect tab.value("Rent in the notice (£)")
      == (own else if date == today { "1125.00" } else { "" })
    entry = saved_in(tab).leases[0].terms.reviews[2]
    expect entry.notice_served == saved.map(it => day(it.0))
    expect entry.noticed_rent == Pounds.read(saved?.1 else "")
  }
}

test "a notice date that's blank, in the future or before the lease is refused" {
  tab = open_tab("/?lease=2")
  tab.type("Notice served on", each("", "2027-03-02", "2023-10-31"))
  tab.click("Record notice")
  expect tab.count(css(".field-error")) == 1 and tab.is_disabled("Undo")
}

test "entering the missing figure lets the review go on" {
  tab = open_tab("/?lease=3")
  tab.type("Example CPI for November 2026", each("", "0", "about 135"))
  tab.click("Save figure")
  expect tab.count(css(".field-error")) == 1 and headlines(tab)[1] == "Not known"
  tab.type("Example CPI for November 2026", "135.6")
  tab.click("Save figure")

  // £769.57 × 135.6 ÷ 131.2 is £795.38.
  expect headlines(tab) == ["£769.57", "£795.38", "1 Apr 2027", "Nothing owed"]
}
