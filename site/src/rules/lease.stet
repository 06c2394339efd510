// What a lease says, and the dates that follow from it.
import time { Date, YearMonth }
import ./calendar { Day, NoticePeriod, is_far_from_the_ends }
import ./clause { Clause }
import ./units { Rent }

pub type Lag = Int where 0 <= it <= 24, "Enter a whole number from 0 to 24."

// A review date, the day on which the tenant was given notice of its new rent, and the rent that
// the notice named, if that was entered.
pub data ReviewDate { date: Day, notice_served: Day? = none, noticed_rent: Rent? = none }

// What happens to a review whose rent never starts. If it counts, the next review builds on it.
pub table MissedReviews | label: Str {
  lapse                 | "It lapses"
  count                 | "It still counts"
}

pub data Terms {
  start: Day,
  last_day: Day? = none,
  rent: Rent,
  clause: Clause = Clause {},
  // A review uses the index figure from this many months before it.
  lag: Lag = 2,
  notice: NoticePeriod = NoticePeriod {},
  missed_reviews: MissedReviews = :lapse,
  reviews: List<ReviewDate> = [],
} where are_in_order(start, reviews)

pub fn are_in_order(start: Day, reviews: [ReviewDate]) -> Bool {
  every later in 0..reviews.size {
    start < reviews[later].date
      and every earlier in 0..later { reviews[earlier].date < reviews[later].date }
  }
}

pub fn Terms.index_month(self, date: Day) -> YearMonth {
  claim result.months_until(date.year_month()) == @lag

  calendar.months_before(date, @lag)
}

pub fn Terms.rent_day(self, number: Int) -> Date { calendar.rent_day(@start, number) }

pub fn Terms.first_rent_day_from(self, date: Date) -> Int {
  claim if is_far_from_the_ends(date) { @is_first_on_or_after(date, result) }

  calendar.first_rent_day_from(@start, date)
}

// Whether `number` is the first rent day on or after `date`, as the calendar shows it.
pub spec fn Terms.is_first_on_or_after(self, date: Date, number: Int) -> Bool {
  @rent_day(number - 1) < date <= @rent_day(number)
}

// The number of the first rent day on which a rise can be charged.
pub fn Terms.first_rent_day_after_notice(self, review_date: Day, served: Day) -> Int {
  claim @is_first_on_or_after(max(review_date, @notice.end(served)), result)

  max(@first_rent_day_from(review_date), @first_rent_day_from(@notice.end(served)))
}

// The date that a notice would give today holds if it's served by its deadline, and not after.
pub proof fn notice_date_holds(terms: Terms, review_date: Day, today: Day, served: Day) {
  spec first = terms.first_rent_day_after_notice(review_date, today)
  spec serve_by = terms.notice.deadline(terms.rent_day(first))

  claim today <= serve_by
  claim if today <= served {
    (terms.first_rent_day_after_notice(review_date, served) == first) == (served <= serve_by)
  }

  prove 1950 <= terms.notice.end(today).year <= 2140
  prove 1950 <= terms.notice.end(served).year <= 2140
  prove -2_000 <= first <= 3_000
  date = terms.rent_day(first)
  prove 1700 <= date.year <= 2400
  calendar.is_deadline(terms.notice, date, today)
  calendar.is_deadline(terms.notice, date, served)
  calendar.later_notice_ends_later(terms.notice, today, served)
  prove (terms.notice.end(served) <= date)
    == (terms.first_rent_day_from(terms.notice.end(served)) <= first)
}

// How many rent days there are up to `date`, including that day.
pub fn Terms.rent_days_through(self, date: Day) -> Int {
  claim @rent_day(result - 1) <= date < @rent_day(result)

  @first_rent_day_from(calendar.days_after(date, 1))
}

pub fn Terms.has_ended(self, date: Date) -> Bool { @last_day is some(last) and last < date }
