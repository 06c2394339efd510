// A lease as it's filled in, before its parts have been checked against each other.
import unicode
import ./calendar { Day, NoticePeriod }
import ./clause { Clause }
import ./lease { Lag, MissedReviews, ReviewDate, Terms, are_in_order }
import ./portfolio { Lease, Name }
import ./units { Rent }

pub data ReviewRow {
  key id: Int,
  date: Day,
  notice_served: Day? = none,
  noticed_rent: Rent? = none,
  // The notice's date as it's saved. It stays with the row, even if the review's date is changed.
  saved_notice: Day? = none,
}

pub data LeaseEntry {
  name: Name,
  tenant: Text = "",
  rent: Rent,
  start: Day,
  last_day: Day? = none,
  index_name: Text = "CPI",
  lag: Lag = 2,
  clause: Clause = Clause { floor: 0 },
  notice: NoticePeriod = NoticePeriod {},
  missed_reviews: MissedReviews = :lapse,
  reviews: List<ReviewRow> = [],
  // The name that the lease is saved under, if it's an example.
  example_name: Text? = none,
}

pub data CheckedLease { name: Name, tenant: Text, index_name: Text, terms: Terms }

pub table Problem | message: Str {
  no_index        | "Name the index that the rent follows."
  floor_above_cap | "The minimum rise can’t be more than the maximum."
  ends_too_soon   | "The tenancy can’t end before it starts."
  review_too_soon | "Each review has to come after the tenancy starts."
  review_too_late | "Remove the reviews that come after the tenancy ends."
  review_repeated | "Two reviews have the same date."
  notice_misdated | "A notice has to be dated between the start of the tenancy and today."
  notice_undated  | "A notice’s rent needs the date on which it was served."
}

pub fn LeaseEntry.of(saved: Lease, index_name: Str) -> LeaseEntry {
  // An example is known for one, and none of its notices starts out as dated in the form.
  claim result.example_name == if saved.is_example { some(saved.name) } else { none }
  claim every row in result.reviews { row.saved_notice == row.notice_served }

  Terms { start, last_day, rent, clause, lag, notice, missed_reviews, reviews } = saved.terms
  rows = reviews.map(it => ReviewRow {
    id: it.date.day_number(),
    date: it.date,
    notice_served: it.notice_served,
    noticed_rent: it.noticed_rent,
    saved_notice: it.notice_served,
  })

  LeaseEntry {
    name: saved.name,
    tenant: saved.tenant,
    rent,
    start,
    last_day,
    index_name,
    lag,
    clause,
    notice,
    missed_reviews,
    reviews: rows,
    example_name: if saved.is_example { saved.name } else { none },
  }
}

pub fn LeaseEntry.checked(self, today: Day) -> CheckedLease {
  // The terms are the ones that were typed, with one review for each row.
  claim if succeeds {
    terms = result.terms
    (terms.start, terms.last_day, terms.rent) == (@start, @last_day, @rent)
      and (terms.clause, terms.lag, terms.notice) == (@clause, @lag, @notice)
      and terms.missed_reviews == @missed_reviews
      and is_permutation(terms.reviews, @reviews.map(row => @review_in(row)))
  }

  // No made-up notice reaches a real tenant: each one in a renamed example was dated in this form.
  claim if succeeds and @example_name is some(name) and result.name != name {
    every review in result.terms.reviews {
      review.notice_served is none
        or @reviews.any(
          row => (row.date, row.notice_served) == (review.date, review.notice_served)
            and row.notice_served != row.saved_notice
        )
    }
  }

  var reviews = @reviews.map(row => @review_in(row))
  if @problem(reviews, today) is some(problem) { fail problem }
  reviews.sort_by(it => it.date)
  if not are_in_order(@start, reviews) { fail Problem.review_repeated }
  CheckedLease {
    name: unicode.trim(@name),
    tenant: unicode.trim(@tenant),
    index_name: unicode.trim(@index_name),
    terms: Terms {
      start: @start,
      last_day: @last_day,
      rent: @rent,
      clause: @clause,
      lag: @lag,
      notice: @notice,
      missed_reviews: @missed_reviews,
      reviews,
    },
  }
}

// Renaming an example drops each notice that it already had, with its rent.
fn LeaseEntry.review_in(self, row: ReviewRow) -> ReviewDate {
  spec is_as_typed =
    (result.notice_served, result.noticed_rent) == (row.notice_served, row.noticed_rent)
  claim result.date == row.date
  claim is_as_typed or (result.notice_served is none and result.noticed_rent is none)
  claim is_as_typed
    or (@example_name is some(name)
      and name != unicode.trim(@name)
      and row.notice_served == row.saved_notice)

  ReviewRow { date, notice_served, noticed_rent, saved_notice, .. } = row
  if renames_example(@example_name, @name)
      and notice_served is not none
      and notice_served == saved_notice {
    return ReviewDate { date }
  }

  ReviewDate { date, notice_served, noticed_rent }
}

pub fn renames_example(example_name: Text?, typed_name: Str) -> Bool {
  example_name is some(name) and name != unicode.trim(typed_name)
}

fn LeaseEntry.problem(self, reviews: [ReviewDate], today: Day) -> Problem? {
  if unicode.trim(@index_name).is_empty() { return :no_index }
  if @clause.floor is some(floor) and @clause.cap is some(cap) and floor > cap {
    return :floor_above_cap
  }

  if @last_day is some(last) and last < @start { return :ends_too_soon }
  for row in reviews {
    if row.date <= @start { return :review_too_soon }
    if @last_day is some(last) and row.date > last { return :review_too_late }
    if row.notice_served is some(served) and not (@start <= served <= today) {
      return :notice_misdated
    }

    if row.notice_served is none and row.noticed_rent is not none { return :notice_undated }
  }

  none
}

// The anniversaries of `from` that fall within the tenancy, as far as the first that's still to
// come.
pub fn yearly_dates(from: Day, last_day: Day?, today: Day) -> List<Day> {
  var dates = List<Day>()
  loop {
    date = Day.of(calendar.rent_day(from, 12 * (dates.size + 1))) else break
    if last_day is some(last) and date > last { break }
    dates.push(date)
    if date > today { break }
  }

  dates
}
