import ../helpers { day }

// A lease from 1 April 2020 with one review a year later, as it's filled in on 1 June 2021.
fn problem_with(
  clause: Clause = Clause {},
  last_day: Day? = none,
  served: Day? = none,
) -> Problem? {
  reviews: List<ReviewRow> = [ReviewRow { id: 1, date: day("2021-04-01"), notice_served: served }]
  entry = LeaseEntry {
    name: "Flat 1",
    rent: 1000,
    start: day("2020-04-01"),
    last_day,
    clause,
    reviews,
  }

  _ = entry.checked(AsSaved {}, day("2021-06-01")) catch found { return found }
  none
}

test "a fixed rise has the same minimum and maximum" {
  expect problem_with(clause: Clause { floor: 3, cap: 3 }) is none
  expect problem_with(clause: Clause { floor: 3.01, cap: 3 }) == :floor_above_cap
}

test "a review can be on the tenancy's last day" {
  expect problem_with(last_day: day("2021-04-01")) is none
  expect problem_with(last_day: day("2021-03-31")) == :review_too_late
}

test "a notice can be dated from the start of the tenancy to today" {
  expect problem_with(served: day(each("2020-04-01", "2021-06-01"))) is none
  expect problem_with(served: day(each("2020-03-31", "2021-06-02"))) == :notice_misdated
}

test "yearly reviews go as far as the first that's after today, and keep a leap day" {
  expect yearly_dates(day("2020-02-29"), none, day("2023-02-28"))
    == ["2021-02-28", "2022-02-28", "2023-02-28", "2024-02-29"].map(day)
  expect yearly_dates(day("2020-04-01"), day("2021-04-01"), day("2030-01-01"))
    == [day("2021-04-01")]
}
