// Rent days and notice periods.
import time { Date, YearMonth }

// A date that someone has entered. The range catches a year that's only half typed.
pub type Day = Date where 1950 <= it.year <= 2100, "Enter a date from 1950 to 2100."

// A Date stops at the years 0 and 9999. This covers any date that follows from a Day.
pub spec fn is_far_from_the_ends(date: Date) -> Bool { 100 <= date.year <= 9900 }

pub table Unit | singular: Str {
  months       | "month"
  weeks        | "week"
  days         | "day"
}

pub type NoticeLength = Int where 0 <= it <= 365, "Enter a whole number from 0 to 365."
pub data NoticePeriod { length: NoticeLength = 1, unit: Unit = :months }

// The day on which a notice has run its full length.
pub fn NoticePeriod.end(self, served: Date) -> Date {
  claim match @unit {
    :months => served.year_month().months_until(result.year_month()) == @length
      and result == result.with_day(served.day)
    :weeks => time.days_between(served, result) == 7 * @length
    :days => time.days_between(served, result) == @length
  }

  ended = match @unit {
    :months => served.plus_months(@length)
    :weeks => served.plus_days(@length * 7)
    :days => served.plus_days(@length)
  }

  ended else out_of_calendar()
}

// Serving a notice later never makes it end sooner.
pub proof fn later_notice_ends_later(notice: NoticePeriod, earlier: Date, later: Date) {
  require is_far_from_the_ends(earlier) and is_far_from_the_ends(later)
  claim if earlier <= later { notice.end(earlier) <= notice.end(later) }
}

// The last day on which a notice can be served and still end by `date`.
pub fn NoticePeriod.deadline(self, date: Date) -> Date {
  claim if is_far_from_the_ends(date) { @end(result) <= date < @end(days_after(result, 1)) }

  match @unit {
    :months => {
      same_day = date.plus_months(-@length) else out_of_calendar()

      // A month's notice ends on 28 February whether it's served on 28 or 31 January.
      if date == date.with_day(31) { same_day.with_day(31) } else { same_day }
    }
    :weeks => days_after(date, -7 * @length)
    :days => days_after(date, -@length)
  }
}

// Any notice that's served by the deadline is in time, and no other is.
pub proof fn is_deadline(notice: NoticePeriod, date: Date, served: Day) {
  require 1000 <= date.year <= 9000
  claim (served <= notice.deadline(date)) == (notice.end(served) <= date)

  deadline = notice.deadline(date)
  prove 900 <= deadline.year <= 9000
  later_notice_ends_later(notice, served, deadline)
  later_notice_ends_later(notice, days_after(deadline, 1), served)
}

// Rent falls due monthly, on the day of the month that the lease began, or on the last day of a
// month that's too short. These rent days are numbered from 0.
pub fn rent_day(start: Day, number: Int) -> Date {
  claim start.year_month().months_until(result.year_month()) == number
  claim result.day == min(start.day, result.year_month().last_day().day)

  start.plus_months(number) else out_of_calendar()
}

// The number of the first rent day that's on or after `date`.
pub fn first_rent_day_from(start: Day, date: Date) -> Int {
  months = start.year_month().months_until(date.year_month())
  if start.day < date.day { months + 1 } else { months }
}

// No earlier rent day is on or after the date, and every later one is.
pub proof fn is_first_rent_day(start: Day, date: Date, number: Int) {
  require 0 <= number <= 12_000
  claim (rent_day(start, number) >= date) == (number >= first_rent_day_from(start, date))
}

pub fn days_after(date: Date, count: Int) -> Date { date.plus_days(count) else out_of_calendar() }

pub fn months_before(date: Date, count: Int) -> YearMonth {
  claim result.months_until(date.year_month()) == count

  date.year_month().plus_months(-count) else out_of_calendar()
}

fn out_of_calendar() -> never { panic("a lease's dates are far from the years 0 and 9999") }
