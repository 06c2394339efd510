// Whatever can be entered has to come out as a page, and never as a panic.
import ./chart/plot { Plot }
import ./helpers { account_of, april_lease, day, februaries }
import ./rules/account { Account }
import ./rules/calendar { Day, NoticePeriod }
import ./rules/clause { Clause }
import ./rules/lease { MissedReviews, ReviewDate, Terms }
import ./rules/on_time
import ./rules/payments { Payments }
import ./rules/review { Figures }
import ./rules/units { Figure, Points, Rent }
import ./words/letter { Letter }
import ./words/sentences
import ./words/workings

fn expect_presentable(shown: Account) {
  chart = Plot(shown, on_time: on_time.of(shown)?.rents else [])
  drawn = chart.rent_path(0, chart.columns.size) + chart.on_time_path() + chart.index_path()
  expect not drawn.lower_ascii().contains("n")  // That would be a NaN or an infinity.
  for ticks in [chart.rent_ticks(), chart.index_ticks(), chart.year_ticks()] {
    expect Set.of(ticks.map(it => it.label)).size == ticks.size
  }

  expect not Letter(shown).as_text().is_empty()
  for listed in shown.schedule.reviews {
    expect not sentences.advice(shown, listed).is_empty()
    expect workings.for_landlord(shown, listed).is_empty() == (listed.sum() is none)
  }
}

test "any rent, clause, notice period and figures" (
  rent: Rent,
  wording: Clause,
  notice: NoticePeriod,
  missed_reviews: MissedReviews,
  levels: [Figure; 4],
) {
  terms = Terms {
    ..april_lease(wording, ["2020-04-01", "", "2023-06-30"]),
    rent,
    notice,
    missed_reviews,
  }

  expect_presentable(account_of(terms, februaries(levels.map(it => some(it))), "2023-06-30"))
}

// A backup isn't held to the form's rules, so its dates may be in any order that the types allow.
test "any terms that a backup can hold, on any day" (
  terms: Terms,
  today: Day,
  levels: [Figure; 3],
) {
  var figures = Figures()
  for at, date in [terms.start] + terms.reviews.map(it => it.date) {
    figures[terms.index_month(date)] = levels[at % levels.size]
  }

  expect_presentable(account_of(terms, figures, "{today}"))
}

test "any payments that a backup can hold, however far they are from the tenancy" (
  payments: Payments,
) {
  terms = Terms { ..april_lease(Clause {}, [""]), last_day: day("2021-12-31") }
  shown = account_of(terms, februaries([100, 104]), "2023-06-30", payments)
  expect_presentable(shown)
}

test "the longest lease that the dates allow" {
  start = day("1950-01-31")
  var reviews = List<ReviewDate>(), figures = Figures()
  for year in 0..=150 {
    date = calendar.rent_day(start, 12 * year)
    figures[calendar.months_before(date, 24)] = Points(100 + year)
    if year > 0 {
      reviews.push(ReviewDate { date, notice_served: if year < 150 { date } else { none } })
    }
  }

  terms = Terms { start, rent: 1000, lag: 24, missed_reviews: each(:lapse, :count), reviews }
  expect_presentable(account_of(terms, figures, each("1950-01-01", "2100-12-31")))
}
