// Flat 4, whose new rents are in whole pounds, as the page shows it on 1 March 2027.
import test_tabs { BrowserTab, css }
import ../helpers { whole_pound_flat }
import ./actions { copy_letter, open_saved, open_working }
import ./reading { badges, cost, headlines, saved_in }

with test_tabs

// Cards are listed latest first, and these are oldest first.
fn new_rents(tab: BrowserTab) -> List<Text> { tab.texts(css(".change strong")).reversed() }

fn lines(tab: BrowserTab, label: Str) -> List<Text> {
  [3, 2, 1].filter_map(number => open_working(tab, number, label))
}

const to_the_penny: List<Text> = [
  "£865.00 + £27.68 = £892.68",
  "£893.00 + £27.68 = £920.68",
  "£921.00 + £20.26 = £941.26",
]

const to_the_pound: List<Text> = [
  "£892.68 rounded to the nearest pound = £893.00",
  "£920.68 rounded to the nearest pound = £921.00",
  "£941.26 rounded to the nearest pound = £941.00",
]

test "each review is rounded, and the next starts from there, with no pence carried forward" {
  var saved = whole_pound_flat()
  saved.leases[0].terms.clause.carries_excess = each(false, true)
  tab = open_saved(saved)
  tab.reload()
  expect lines(tab, "To the penny") == to_the_penny and lines(tab, "New rent") == to_the_pound
  expect headlines(tab) == ["£941.00", "None", "£1,464.00 underpaid"]
  expect tab.count(css(".missed-cost, .on-time")) == 0
}

test "the statement says that rents are in whole pounds, and shows each rounding" {
  statement = copy_letter(open_saved(whole_pound_flat()))
  expect statement.contains(
    "Any excess is lost. New rents are rounded to whole pounds. The notice period is 1 month."
  )
  for at, exact in to_the_penny {
    expect statement.contains("\nTo the penny: {exact}\nNew rent: {to_the_pound[at]}\n")
  }
}

test "a missed review's notice is for the rounded rent" {
  var saved = whole_pound_flat()
  saved.leases[0].terms.reviews[2].notice_served = none
  tab = open_saved(saved)
  expect badges(tab) == ["Missed", "Applied", "Applied"]
  expect headlines(tab) == ["£921.00", "£941.00", "1 Apr 2027", "£1,344.00 underpaid"]
  expect lines(tab, "Cost of the delay")
    == ["6 months × £20.00, which the tenant doesn’t owe = £120.00"]
  expect copy_letter(tab, button: "Write the notice").contains(
    "rise from £921.00 to £941.00 a month. The new rent is first payable on 1 April 2027."
  )
  tab.click("Record notice")
  expect saved_in(tab).leases[0].terms.reviews[2].noticed_rent == 941
}

test "it's the rounded rents that are rolled forward" {
  var saved = whole_pound_flat()
  saved.leases[0].terms.missed_reviews = :count
  for at in 0..3 { saved.leases[0].terms.reviews[at].notice_served = none }
  tab = open_saved(saved)
  expect badges(tab) == ["Missed", "Rolled forward", "Rolled forward"]
  expect new_rents(tab) == ["£893.00", "£921.00", "£941.00"]
  expect cost(tab) == ["£941.00", "£1,464.00 more"]
  expect copy_letter(tab, button: "Write the notice")
    .contains("rise from £865.00 to £941.00 a month")
}

test "a notice that named less holds the rent there, pence and all" {
  var saved = whole_pound_flat()
  saved.leases[0].terms.reviews[0].noticed_rent = 890.50
  tab = open_saved(saved)
  expect lines(tab, "The lease allows") == [to_the_pound[0]]
  expect lines(tab, "New rent") == [
    "Held back, as the notice was for £890.50 = £890.50",
    "£918.11 rounded to the nearest pound = £918.00",
    "£938.20 rounded to the nearest pound = £938.00",
  ]
  expect headlines(tab) == ["£938.00", "None", "£1,380.00 underpaid"]
  expect cost(tab) == ["£941.00", "£84.00 more"]
}

test "rounding can leave a rise some pence short of the minimum" {
  var saved = whole_pound_flat(levels: [100, 100, 100, 100])
  saved.leases[0].terms.rent = 1030
  tab = open_saved(saved)
  expect lines(tab, "New rent") == [
    "£1,040.30 rounded to the nearest pound = £1,040.00",
    "£1,050.40 rounded to the nearest pound = £1,050.00",
    "£1,060.50 rounded to the nearest pound = £1,061.00",
  ]
  expect headlines(tab) == ["£1,061.00", "None", "£546.00 underpaid"]
}

test "50p goes up in a fall too" {
  var saved = whole_pound_flat(levels: [100, 97, 97, 97])
  saved.leases[0].terms.rent = 850
  saved.leases[0].terms.clause.floor = none
  tab = open_saved(saved)
  expect open_working(tab, 3, "New rent") == "£824.50 rounded to the nearest pound = £825.00"
  expect lines(tab, "First payable")[0].ends_with("= 1 October 2024")
  expect headlines(tab) == ["£825.00", "None", "£750.00 overpaid"]
}

test "a rent keeps its pence until a rise takes it to another pound" {
  var saved = whole_pound_flat(levels: [100, 100, 100.01, 102.01])
  saved.leases[0].terms.rent = 865.40
  saved.leases[0].terms.clause.floor = 0
  saved.leases[0].terms.clause.precision = :two_places
  tab = open_saved(saved)
  expect lines(tab, "New rent") == [
    "Not rounded, as it’s the rent that the review started from = £865.40",
    "Kept at £865.40, as rounding £865.49 would turn a rise into a fall = £865.40",
    "£882.71 rounded to the nearest pound = £883.00",
  ]
  expect headlines(tab) == ["£883.00", "None", "£105.60 underpaid"]
}

test "a rise that's at the cap isn't rounded up past it" {
  var saved = whole_pound_flat(levels: [100, 110, 121, 133.1])
  saved.leases[0].terms.rent = 870
  tab = open_saved(saved)
  expect lines(tab, "New rent") == [
    "£913.50 rounded down to a whole pound to stay within the maximum = £913.00",
    "£958.65 rounded down to a whole pound to stay within the maximum = £958.00",
    "£1,005.90 rounded down to a whole pound to stay within the maximum = £1,005.00",
  ]
  expect headlines(tab) == ["£1,005.00", "None", "£2,382.00 underpaid"]
}
