// A lease as it's filled in, before its parts have been checked against each other.
import unicode
import ./calendar { Day, NoticePeriod }
import ./clause { Clause }
import ./lease { Lag, MissedReviews, ReviewDate, Terms, are_in_order }
import ./portfolio { Lease, Name }
import ./renaming
import ./units { Rent }

pub data ReviewRow {
  key id: Int,
  date: Day,
  notice_served: Day? = none,
  noticed_rent: Rent? = none,
}

fn ReviewRow.of(review: ReviewDate) -> ReviewRow {
  ReviewDate { date, notice_served, noticed_rent } = review
  ReviewRow { id: date.day_number(), date, notice_served, noticed_rent }
}

fn ReviewRow.as_typed(self) -> ReviewDate {
  claim (result.date, result.notice_served, result.noticed_rent)
    == (@date, @notice_served, @noticed_rent)

  ReviewDate { date: @date, notice_served: @notice_served, noticed_rent: @noticed_rent }
}

pub data LeaseEntry {
  name: Name,
  tenant: Text = "",
  rent: Rent,
  start: Day,
  last_day: Day? = none,
  index_name: Text = "CPI",
  lag: Lag = 2,
  clause: Clause = Clause { floor: 0 },
  notice: NoticePeriod = NoticePeriod {},
  missed_reviews: MissedReviews = :lapse,
  reviews: List<ReviewRow> = [],
}

// What a form knows of the lease that it's editing, as that's saved. It's empty for a new lease.
pub data AsSaved {
  lease: Lease? = none,
  // The date of each notice, by the id of its row.
  notices: Map<Int, Day?> = Map(),
}

// Takes in the lease as a form opens, and again whenever another tab changes it. No row is
// forgotten, since the form may keep one that the other tab has removed.
pub fn AsSaved.follow(edit self, lease: Lease) {
  // None of the lease's own notices can pass for one that was dated in the form.
  claim identical(@lease, some(lease))
  claim every review in lease.terms.reviews {
    @notice_in(ReviewRow.of(review)) == review.notice_served
  }

  @lease = lease
  for review in lease.terms.reviews { @notices[ReviewRow.of(review).id] = review.notice_served }
}

fn AsSaved.notice_in(self, row: ReviewRow) -> Day? { try @notices.get(row.id) }

pub data CheckedLease { name: Name, tenant: Text, index_name: Text, terms: Terms }

pub table Problem | message: Str {
  no_index        | "Name the index that the rent follows."
  floor_above_cap | "The minimum rise can’t be more than the maximum."
  ends_too_soon   | "The tenancy can’t end before it starts."
  review_too_soon | "Each review has to come after the tenancy starts."
  review_too_late | "Remove the reviews that come after the tenancy ends."
  review_repeated | "Two reviews have the same date."
  notice_misdated | "A notice has to be dated between the start of the tenancy and today."
  notice_undated  | "A notice’s rent needs the date on which it was served."
}

pub fn LeaseEntry.of(saved: Lease, index_name: Str) -> LeaseEntry {
  claim result.reviews == saved.terms.reviews.map(ReviewRow.of)

  Terms { start, last_day, rent, clause, lag, notice, missed_reviews, reviews } = saved.terms
  LeaseEntry {
    name: saved.name,
    tenant: saved.tenant,
    rent,
    start,
    last_day,
    index_name,
    lag,
    clause,
    notice,
    missed_reviews,
    reviews: reviews.map(ReviewRow.of),
  }
}

pub fn LeaseEntry.checked(self, saved: AsSaved, today: Day) -> CheckedLease {
  // The terms are the ones that were typed, with one review for each row.
  claim if succeeds {
    terms = result.terms
    (terms.start, terms.last_day, terms.rent) == (@start, @last_day, @rent)
      and (terms.clause, terms.lag, terms.notice) == (@clause, @lag, @notice)
      and terms.missed_reviews == @missed_reviews
      and is_permutation(terms.reviews, @reviews.map(row => @review_in(row, saved)))
  }

  // No made-up notice reaches a real tenant: each one in a renamed example was dated in this form.
  claim if succeeds
      and saved.lease is some(lease)
      and lease.is_example
      and result.name != lease.name {
    every review in result.terms.reviews {
      review.notice_served is none
        or @reviews.any(
          row => row.as_typed() == review and saved.notice_in(row) != review.notice_served
        )
    }
  }

  var reviews = @reviews.map(row => @review_in(row, saved))
  if @problem(reviews, today) is some(problem) { fail problem }
  reviews.sort_by(it => it.date)
  if not are_in_order(@start, reviews) { fail Problem.review_repeated }
  CheckedLease {
    name: unicode.trim(@name),
    tenant: unicode.trim(@tenant),
    index_name: unicode.trim(@index_name),
    terms: Terms {
      start: @start,
      last_day: @last_day,
      rent: @rent,
      clause: @clause,
      lag: @lag,
      notice: @notice,
      missed_reviews: @missed_reviews,
      reviews,
    },
  }
}

fn LeaseEntry.review_in(self, row: ReviewRow, saved: AsSaved) -> ReviewDate {
  // A review is as it was typed, unless it's a renamed example's and loses a notice that it had.
  claim result == row.as_typed()
    or (result == ReviewDate { date: row.date }
      and saved.lease is some(lease)
      and lease.is_example
      and lease.name != unicode.trim(@name)
      and saved.notice_in(row) == row.notice_served)

  if not renaming.renames_example(saved.lease, unicode.trim(@name)) { return row.as_typed() }
  renaming.review_kept(row.as_typed(), saved.notice_in(row))
}

fn LeaseEntry.problem(self, reviews: [ReviewDate], today: Day) -> Problem? {
  if unicode.trim(@index_name).is_empty() { return :no_index }
  if @clause.floor is some(floor) and @clause.cap is some(cap) and floor > cap {
    return :floor_above_cap
  }

  if @last_day is some(last) and last < @start { return :ends_too_soon }
  for row in reviews {
    if row.date <= @start { return :review_too_soon }
    if @last_day is some(last) and row.date > last { return :review_too_late }
    if row.notice_served is some(served) and not (@start <= served <= today) {
      return :notice_misdated
    }

    if row.notice_served is none and row.noticed_rent is not none { return :notice_undated }
  }

  none
}

// The anniversaries of `from` that fall within the tenancy, as far as the first that's still to
// come.
pub fn yearly_dates(from: Day, last_day: Day?, today: Day) -> List<Day> {
  var dates = List<Day>()
  loop {
    date = Day.of(calendar.rent_day(from, 12 * (dates.size + 1))) else break
    if last_day is some(last) and date > last { break }
    dates.push(date)
    if date > today { break }
  }

  dates
}
