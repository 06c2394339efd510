import ../helpers { day }

test "a lease that began on the 31st is due on the last day of a short month" {
  expect rent_day(day("2024-01-31"), 1) == day("2024-02-29")
  expect rent_day(day("2024-01-31"), 2) == day("2024-03-31")
  expect first_rent_day_from(day("2024-01-31"), day("2024-02-29")) == 1
  expect first_rent_day_from(day("2024-01-31"), day("2024-03-01")) == 2
}

test "notice runs in calendar months, weeks or days" {
  served = day("2025-01-31")
  expect NoticePeriod { length: 1, unit: :months }.end(served) == day("2025-02-28")
  expect NoticePeriod { length: 6, unit: :weeks }.end(served) == day("2025-03-14")
  expect NoticePeriod { length: 30, unit: :days }.end(served) == day("2025-03-02")
  expect NoticePeriod { length: 0, unit: :days }.end(served) == served
}

test "notice on the deadline is in time, and a day later isn't" (notice: NoticePeriod) {
  for date in day("2024-01-25").through(day("2024-05-05")) {
    deadline = notice.deadline(date)
    expect notice.end(deadline) <= date and notice.end(days_after(deadline, 1)) > date
  }
}
