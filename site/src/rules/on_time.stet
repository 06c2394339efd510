// What the rent would be if every notice had been in time, and for all that the lease allows. The
// tenant doesn't owe this, so it's kept out of an Account, which letters and balances come from.
import ./account { Account }
import ./calendar { NoticePeriod }
import ./clause { is_whole_pounds }
import ./lease { ReviewDate, Terms }
import ./review { Figures, Review }
import ./schedule { Schedule, rent_after }
import ./units { Pounds, Rent }

pub type OnTime {
  // There's one for each month of the tenancy to date.
  pub readonly rents: List<Rent>,
  // How much more would have been due in all. It's negative if less would have been.
  pub readonly extra: Pounds,
  pub readonly is_provisional: Bool,
}
  claim not @rents.is_empty()

pub fn OnTime.rent_now(self) -> Rent { @rents[@rents.size - 1] }

// Returns none if the on-time rent has been the rent due in every month to date.
pub fn of(account: Account) -> OnTime? {
  spec lines = account.ledger.months_in_tenancy
  spec expected = monthly_rents(account, schedule_for(account.lease.terms, account.index.figures))

  claim if account.lease.terms.missed_reviews is :count and result is some(found) {
    every number, line in lines { line.due <= found.rents[number] }
  }

  claim (result is none) == every number, line in lines { line.due == expected[number] }
  claim if result is some(found) {
    found.rents == expected
      and found.extra.units == expected.sum(it => it.units) - lines.sum(it => it.due.units)
      and (found.is_provisional or not account.is_balance_provisional())
  }

  punctual = schedule_for(account.lease.terms, account.index.figures)
  rents = monthly_rents(account, punctual)
  prove every number, line in lines {
    account.lease.terms.missed_reviews is :lapse or line.due <= rents[number]
  } by {
    never_above_on_time(account.schedule, punctual, account.index.figures, number)
  }

  if rents == account.ledger.months_in_tenancy.map(it => it.due) { return none }
  latest = account.ledger.months_in_tenancy[rents.size - 1].date
  has_stopped = punctual.reviews.any(it => it.entry.date <= latest and it.sum() is none)
  OnTime {
    rents,
    extra: rents.sum(it => it) - account.ledger.total_due(),
    is_provisional: account.is_balance_provisional() or has_stopped,
  }
}

spec fn differ_only_in_notices(terms: Terms, other: Terms) -> Bool {
  (other.start, other.last_day, other.rent) == (terms.start, terms.last_day, terms.rent)
    and (other.clause, other.lag, other.missed_reviews)
      == (terms.clause, terms.lag, terms.missed_reviews)
    and other.reviews.size == terms.reviews.size
    and every at, entry in terms.reviews { other.reviews[at].date == entry.date }
}

// With no notice period, a notice that's served on the day of its review is in time.
fn with_timely_notices(terms: Terms) -> Terms {
  Terms {
    ..terms,
    notice: NoticePeriod { length: 0, unit: :days },
    reviews: terms.reviews.map(it => ReviewDate { date: it.date, notice_served: it.date }),
  }
}

// A review gives all that the lease allows, from its first rent day, if it has one.
spec fn is_on_time(terms: Terms, shown: Review) -> Bool {
  :worked(sum, start) = shown.outcome else return true
  first = terms.first_rent_day_from(shown.entry.date)
  sum.new_rent == sum.full_rent
    and if shown.cutoff is some(too_late) and first >= too_late {
      start is :too_late
    } else {
      start is :payable(number) and number == first
    }
}

fn schedule_for(terms: Terms, figures: Figures) -> Schedule {
  claim every shown in result.reviews { is_on_time(terms, shown) }
  claim differ_only_in_notices(terms, result.terms) and result.is_from(figures)

  timely = with_timely_notices(terms)
  punctual = Schedule(timely, figures)
  prove every at, shown in punctual.reviews { is_on_time(terms, shown) } by {
    schedule.review_keeps_to_terms(punctual, at)
    prove timely.notice.end(shown.entry.date) == shown.entry.date
  }

  punctual
}

fn monthly_rents(account: Account, punctual: Schedule) -> List<Rent> {
  spec is_in_range =
    (punctual.reviews + account.schedule.reviews).all(it => it.outcome is not :out_of_range)
  claim result.size == account.ledger.months_in_tenancy.size
  claim if is_in_range or account.lease.terms.missed_reviews is :lapse {
    every number, rent in result { rent == punctual.rent_on(number) }
  }

  // A rent that goes out of range stops where it was, and the other one may then cross it. Where
  // missed reviews count, all that's known from there is that being on time never gives less.
  is_only_a_bound = account.lease.terms.missed_reviews is :count
    and (goes_out_of_range(punctual) or goes_out_of_range(account.schedule))
  List.filled_by(account.ledger.months_in_tenancy.size, number => {
    rent = punctual.rent_on(number)
    if is_only_a_bound { max(rent, account.schedule.rent_on(number)) } else { rent }
  })
}

fn goes_out_of_range(schedule: Schedule) -> Bool {
  schedule.reviews.any(it => it.outcome is :out_of_range)
}

// Whether these are one lease's real and on-time schedules, where missed reviews count.
spec fn are_comparable(real: Schedule, punctual: Schedule, figures: Figures) -> Bool {
  real.terms.missed_reviews is :count
    and differ_only_in_notices(real.terms, punctual.terms)
    and real.is_from(figures)
    and punctual.is_from(figures)
    and punctual.reviews.all(it => is_on_time(real.terms, it))
    and not goes_out_of_range(real)
    and not goes_out_of_range(punctual)
}

// Review by review, the two stop together, and the real new rent is never the higher. In whole
// pounds, an on-time rent only has pence while neither has left the starting rent.
proof fn no_review_is_above(real: Schedule, punctual: Schedule, figures: Figures, at: Int) {
  require are_comparable(real, punctual, figures) and 0 <= at < real.reviews.size

  claim match (real.reviews[at].sum(), punctual.reviews[at].sum()) {
    (some(lower), some(higher)) => lower.new_rent <= higher.new_rent
      and lower.carried_forward == higher.carried_forward
      and (real.terms.clause.rounding is :penny
        or is_whole_pounds(higher.new_rent)
        or (lower.new_rent == higher.new_rent and lower.rent_due == higher.new_rent))
    (none, none) => true
    else => false
  }

  if at > 0 {
    no_review_is_above(real, punctual, figures, at - 1)
    schedule.review_keeps_to_terms(real, at - 1)
    schedule.review_keeps_to_terms(punctual, at - 1)
  }

  schedule.review_keeps_to_terms(real, at)
  schedule.review_keeps_to_terms(punctual, at)
  schedule.builds_on_the_one_before(real, at)
  schedule.builds_on_the_one_before(punctual, at)
  schedule.rounding_only_moves_pence(punctual, at)
  prove real.reviews[at].index_month == punctual.reviews[at].index_month
  prove real.reviews[at].outcome is :waiting
    or real.reviews[at].base_month == punctual.reviews[at].base_month
  if real.reviews[at].sum() is some(lower) and punctual.reviews[at].sum() is some(higher) {
    clause.lower_rent_stays_lower(real.terms.clause, lower, higher)
  }
}

// A month is either at a review's new rent, or is waiting for notice at a rent that's lower still.
proof fn no_month_is_above(
  real: Schedule,
  punctual: Schedule,
  figures: Figures,
  count: Int,
  number: Int,
) {
  require are_comparable(real, punctual, figures) and 0 <= count <= real.reviews.size

  claim rent_after(real.terms, real.reviews[..count], number)
    <= rent_after(punctual.terms, punctual.reviews[..count], number)

  if count > 0 {
    at = count - 1
    no_month_is_above(real, punctual, figures, at, number)
    no_review_is_above(real, punctual, figures, at)
    schedule.review_keeps_to_terms(real, at)
    schedule.review_keeps_to_terms(punctual, at)
    if number >= real.terms.first_rent_day_from(real.reviews[at].entry.date) {
      schedule.rent_due_is_charged(real, at, number)
    }
  }
}

proof fn never_above_on_time(real: Schedule, punctual: Schedule, figures: Figures, number: Int) {
  claim if are_comparable(real, punctual, figures) {
    real.rent_on(number) <= punctual.rent_on(number)
  }

  if are_comparable(real, punctual, figures) {
    no_month_is_above(real, punctual, figures, real.reviews.size, number)

    // That was about the reviews, and each schedule charges what its reviews say.
    schedule.rent_follows_reviews(real, number)
    schedule.rent_follows_reviews(punctual, number)
  }
}
