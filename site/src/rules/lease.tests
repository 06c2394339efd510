import ../helpers { day, month }

fn first_payable(served: Str) -> Date {
  terms = Terms { start: day("2024-04-10"), rent: 1000 }
  terms.rent_day(terms.first_rent_day_after_notice(day("2025-04-10"), day(served)))
}

test "early notice doesn't bring a rise ahead of its review" {
  expect first_payable("2025-01-01") == day("2025-04-10")
}

test "notice that's one day late puts the rise off by a month" {
  expect first_payable("2025-03-10") == day("2025-04-10")
  expect first_payable("2025-03-11") == day("2025-05-10")
}

test "the index month can be in the year before" {
  terms = Terms { start: day("2024-01-31"), rent: 1000, lag: 2 }
  expect terms.index_month(terms.start) == month("2023-11")
}

test "a rent day counts from the day itself" {
  terms = Terms { start: day("2024-04-10"), rent: 1000 }
  expect terms.rent_days_through(day("2024-06-09")) == 2
  expect terms.rent_days_through(day("2024-06-10")) == 3
}
