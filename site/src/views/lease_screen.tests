// A page test's today is 1 March 2027.
import test_tabs { css, open_tab, wait }
import ../helpers { day, money }
import ../rules/drawn { Case }
import ../rules/lease { MissedReviews }
import ../rules/model
import ../rules/portfolio { Portfolio }
import ../rules/units { Pounds }
import ./actions { store_portfolio }
import ./reading { badges }

with test_tabs

test "a missed review gives the new rent, its first payable date and the balance" {
  tab = open_tab("/?lease=2")
  expect tab.texts(css(".stats dt")) == ["Rent now", "New rent", "First payable", "Balance"]

  // £1,377.63 × 4.3% is £59.24, and 12 × (£1,375.00 − £1,337.50) is £450.
  expect tab.texts(css(".stats dd")) == [
    "£1,377.63", "a month",
    "£1,436.87", "+£59.24 a month",
    "1 May 2027", "if notice is served today",
    "£450.00 overpaid", "over 41 months",
  ]
  expect badges(tab) == ["Upcoming", "Missed", "Applied", "Applied"]
  expect tab.texts(css(".advice")) == [
    "No notice is recorded, so the rise isn’t payable. Serve it by 1 March 2027 and the rise starts "
      + "on 1 May 2027. It lapses if there’s no notice by 1 August 2027.",
  ]
  expect tab.texts(css(".answer")) == [
    "377.5", "393.6", "4.3%", "4.3%", "£59.24", "£1,436.87", "1 May 2027", "1 May 2027", "£355.44",
  ]
}

test "a stopped review gives no new rent, and its balance is provisional" {
  tab = open_tab("/?lease=3")
  expect tab.texts(css(".stats dd"))[2..] == [
    "Not known", "The 1 Jan 2027 review has stopped",
    "Nothing owed", "Provisional while a review is stopped",
  ]
  expect tab.texts(css(".advice"))[0]
    .starts_with("There’s no Example CPI figure for November 2026.")
}

test "the clause is put into words" {
  expect open_tab("/?lease=1").texts(css(".clause"))[0]
    == "£950.00 a month from 1 October 2022, following Example CPI as it stood 3 months before "
      + "each review. The minimum rise is 1%, and the cap is 5%. Any excess carries forward. "
      + "The notice period is 1 month."
}

test "the first payable date moves on when a tab is left open overnight" {
  tab = open_tab("/?lease=2")
  wait(16h)
  expect tab.texts(css(".stats dd"))[4] == "1 Jun 2027"
}

test "each review's card gives its old and new rent, and opens to show its own calculation" {
  tab = open_tab("/?lease=1")
  expect tab.texts(css(".change")) == [
    "£1,099.73 → £1,154.71",
    "£1,047.37 → £1,099.73",
    "£997.50 → £1,047.37",
    "£950.00 → £997.50",
  ]
  tab.click(css(".date", text: "1 October 2023"))
  expect tab.texts(css(".review:last-child .answer"))[..7]
    == ["110.0", "120.1", "9.18%", "5%", "4.18%", "£47.50", "£997.50"]
}

fn expected_headlines(case: Case) -> List<Text> {
  (terms, expected) = (case.lease.terms, model.outlook(case))
  var lines: List<Text> = if terms.last_day is some(last) and last < case.today {
    ["Final rent", money(expected.rent), "Ended {show.short_date(last)}"]
  } else if expected.months.is_empty() {
    ["Starting rent", money(expected.rent), "from {show.short_date(terms.start)}"]
  } else {
    ["Rent now", money(expected.rent), "a month"]
  }

  lines += expected_next_change(case, expected)
  note = if expected.is_provisional {
    "Provisional while a review is stopped"
  } else {
    "over {expected.listed.size.with_noun("month", "months")}"
  }

  lines + ["Balance", show.balance(Pounds.units(expected.balance)), note]
}

fn expected_next_change(case: Case, expected: model.Outlook) -> List<Text> {
  if expected.next_change() is some(next) {
    rise = show.signed_money(Pounds.units(next.proposal.new_rent - expected.rent))
    when = if expected.offer?.started == next {
      "if notice is served today"
    } else {
      "as scheduled"
    }

    return [
      "New rent", money(next.proposal.new_rent), "{rise} a month",
      "First payable", show.short_date(next.on), when,
    ]
  }

  // A missing figure is only reported once the review has come, or the figure's month is over.
  if expected.stopped_at is some(stopped)
      and (stopped <= case.today
        or model.index_month(case.lease.terms, stopped) < case.today.year_month()) {
    return ["New rent", "Not known", "The {show.short_date(stopped)} review has stopped"]
  }

  review = case.lease.terms.reviews.first_where(it => it.date > case.today)
    else return ["Next review", "None", "No later date is entered"]
  month = show.month(model.index_month(case.lease.terms, review.date))
  ["Next review", show.short_date(review.date), "Uses the index for {month}"]
}

// The seeds are fixed, since a page test with parameters may get as few as four.
test "the headlines and a notice's deadline agree with the model" {
  set_time_limit(480s)
  tab = open_tab("/?lease=1")
  var labels = Set<Text>()
  missed_reviews = each(MissedReviews.lapse, MissedReviews.count)
  for seed in 0..60 {
    case = drawn.on_day(u32(seed), day("2027-03-01")).where_missed(missed_reviews)
    store_portfolio(tab, Portfolio { leases: [case.lease], indexes: [case.index] })
    tab.reload()
    expected = expected_headlines(case)
    expect tab.texts(css(".stats dt, .stats dd")) == expected
    for label in expected { labels.add(label) }
    offer = model.outlook(case).offer else continue
    tab.click("Write the notice")
    expect tab.texts(css(".letter .alert"))[0]
      .starts_with("These dates hold if the notice is served by {show.date(offer.serve_by)}.")
  }

  for label in [
    "Final rent",
    "Starting rent",
    "Not known",
    "Next review",
    "as scheduled",
    "if notice is served today",
  ] {
    expect labels.has(label)
  }
}
