import ../helpers { april_lease, day, februaries }
import ./clause { Clause }
import ./schedule { Schedule }
import ./units { Figure }

// The review of 1 April 2021, which is followed by another a year later.
fn first_review(served: Str, today: Str, figure: Figure? = 104) -> (Standing, Delay?) {
  terms = april_lease(Clause {}, [served, ""])
  first = Schedule(terms, februaries([100, figure])).reviews[0]
  (of(first, terms, day(today)), delay(first, terms, day(today)))
}

test "with no notice, a rise is first due, then missed, and then lapses" {
  expect first_review("", "2021-03-01") == (:notice_due(day("2021-03-01"), day("2021-04-01")), none)
  expect first_review("", "2021-03-02")
    == (:missed(day("2021-04-01"), day("2021-05-01")), Delay { months: 1, rise: 40 })
  expect first_review("", "2022-02-01").0 == :missed(day("2022-02-01"), day("2022-03-01"))
  expect first_review("", "2022-02-02") == (:lapsed, Delay { months: 12, rise: 40 })
}

test "a rise that has had notice is in force from its first rent day" {
  expect first_review("2021-05-20", "2021-06-30").0 == :starting(day("2021-07-01"))
  expect first_review("2021-05-20", "2021-07-01")
    == (:in_force(day("2021-07-01")), Delay { months: 3, rise: 40 })
}

test "a figure isn't asked for until its month is over" {
  expect first_review("", "2021-02-28", figure: none) == (:upcoming, none)
  expect first_review("", "2021-03-01", figure: none) == (:stopped, none)
}

test "where missed reviews count, a rise that's too late rolls forward, unless the tenancy ends first" {
  (last_day, expected) =
    each(("2022-04-01", Standing.rolled_forward), ("2022-03-31", Standing.lapsed))
  lapsing = april_lease(Clause {}, [each("", "2022-02-02"), ""])
  terms = Terms { ..lapsing, missed_reviews: :count, last_day: day(last_day) }
  first = Schedule(terms, februaries([100, 104])).reviews[0]
  expect of(first, terms, day("2022-02-02")) == expected
}
