// The proof that where missed reviews count, no month's rent is above its on-time rent. Only the
// claims in on_time.stet need this, and none of it runs.
import ./clause { is_whole_pounds }
import ./guarantees
import ./lease { Terms }
import ./review { Figures, Review }
import ./schedule { Schedule }
import ./schedule_lemmas { review_keeps_to_terms }
import ./schedule_spec { are_from, footing_after, step_of }
import ./units { Rent }

pub spec fn differ_only_in_notices(terms: Terms, other: Terms) -> Bool {
  (other.start, other.last_day, other.rent) == (terms.start, terms.last_day, terms.rent)
    and (other.clause, other.lag, other.missed_reviews)
      == (terms.clause, terms.lag, terms.missed_reviews)
    and other.reviews.size == terms.reviews.size
    and every at, entry in terms.reviews { other.reviews[at].date == entry.date }
}

// A review gives all that the lease allows, from its first rent day, if it has one.
pub spec fn is_on_time(terms: Terms, shown: Review) -> Bool {
  :worked(sum, start) = shown.outcome else return true
  first = terms.first_rent_day_from(shown.entry.date)
  sum.new_rent == sum.full_rent
    and if shown.cutoff is some(too_late) and first >= too_late {
      start is :too_late
    } else {
      start is :payable(number) and number == first
    }
}

// Whether these are one lease's real and on-time schedules, where missed reviews count.
spec fn are_comparable(real: Schedule, punctual: Schedule, figures: Figures) -> Bool {
  real.terms.missed_reviews is :count
    and differ_only_in_notices(real.terms, punctual.terms)
    and are_from(real.terms, real.reviews, figures)
    and are_from(punctual.terms, punctual.reviews, figures)
    and punctual.reviews.all(it => is_on_time(real.terms, it))
    and real.reviews.all(it => it.outcome is not :out_of_range)
    and punctual.reviews.all(it => it.outcome is not :out_of_range)
}

pub proof fn never_above_on_time(
  real: Schedule,
  punctual: Schedule,
  figures: Figures,
  number: Int,
) {
  claim if are_comparable(real, punctual, figures) {
    real.rent_on(number) <= punctual.rent_on(number)
  }

  if are_comparable(real, punctual, figures) {
    no_month_is_above(real, punctual, figures, real.reviews.size, number)

    // That was about the reviews, and each schedule charges what its reviews say.
    rent_follows_reviews(real, number)
    rent_follows_reviews(punctual, number)
  }
}

// A month is either at a review's new rent, or is waiting for notice at a rent that's lower still.
proof fn no_month_is_above(
  real: Schedule,
  punctual: Schedule,
  figures: Figures,
  count: Int,
  number: Int,
) {
  require are_comparable(real, punctual, figures) and 0 <= count <= real.reviews.size

  claim rent_after(real.terms, real.reviews[..count], number)
    <= rent_after(punctual.terms, punctual.reviews[..count], number)

  if count > 0 {
    at = count - 1
    no_month_is_above(real, punctual, figures, at, number)
    no_review_is_above(real, punctual, figures, at)
    review_keeps_to_terms(real, at)
    review_keeps_to_terms(punctual, at)
    if number >= real.terms.first_rent_day_from(real.reviews[at].entry.date) {
      rent_due_is_charged(real, at, number)
    }
  }
}

// Review by review, the two stop together, and the real new rent is never the higher. In whole
// pounds, an on-time rent only has pence while neither has left the starting rent.
proof fn no_review_is_above(real: Schedule, punctual: Schedule, figures: Figures, at: Int) {
  require are_comparable(real, punctual, figures) and 0 <= at < real.reviews.size

  claim match (real.reviews[at].sum(), punctual.reviews[at].sum()) {
    (some(lower), some(higher)) => lower.new_rent <= higher.new_rent
      and lower.carried_forward == higher.carried_forward
      and (real.terms.clause.rounding is :penny
        or is_whole_pounds(higher.new_rent)
        or (lower.new_rent == higher.new_rent and lower.rent_due == higher.new_rent))
    (none, none) => true
    else => false
  }

  if at > 0 { no_review_is_above(real, punctual, figures, at - 1) }

  review_keeps_to_terms(real, at)
  review_keeps_to_terms(punctual, at)
  builds_on_the_one_before(real, at)
  builds_on_the_one_before(punctual, at)

  // In whole pounds, the on-time rent either has no pence or is where it was.
  guarantees.rounding_only_moves_pence(punctual, at)
  prove real.reviews[at].index_month == punctual.reviews[at].index_month
  prove real.reviews[at].outcome is :waiting
    or real.reviews[at].base_month == punctual.reviews[at].base_month
  if real.reviews[at].sum() is some(lower) and punctual.reviews[at].sum() is some(higher) {
    clause.lower_rent_stays_lower(real.terms.clause, lower, higher)
  }
}

// Where missed reviews count, each review starts from the one before, whatever became of that.
proof fn builds_on_the_one_before(schedule: Schedule, at: Int) {
  require schedule.terms.missed_reviews is :count and 0 <= at < schedule.reviews.size

  spec terms = schedule.terms
  spec shown = schedule.reviews[at]
  claim if at == 0 {
    shown.outcome is not :waiting
      and shown.base_month == terms.index_month(terms.start)
      and if shown.sum() is some(sum) {
        sum.old_rent == terms.rent and sum.rent_due == terms.rent and sum.brought_forward == 0
      }
  } else if schedule.reviews[at - 1].sum() is some(previous) {
    shown.outcome is not :waiting
      and shown.base_month == schedule.reviews[at - 1].index_month
      and if shown.sum() is some(sum) {
        sum.old_rent == previous.new_rent
          and (sum.rent_due == previous.new_rent or sum.rent_due == previous.rent_due)
          and sum.brought_forward == previous.carried_forward
      }
  } else {
    shown.outcome is :waiting
  }
}

// The rent on a rent day, going by just these reviews.
spec fn rent_after(terms: Terms, reviews: [Review], number: Int) -> Rent {
  last = reviews.last() else return terms.rent
  if last.outcome is :worked(sum, :payable(first)) and first <= number { return sum.new_rent }
  rent_after(terms, reviews[..reviews.size - 1], number)
}

proof fn rent_follows_reviews(schedule: Schedule, number: Int) {
  claim schedule.rent_on(number) == rent_after(schedule.terms, schedule.reviews, number)

  rent_follows_steps(schedule.terms, schedule.reviews, number)
}

proof fn rent_follows_steps(terms: Terms, reviews: [Review], number: Int) {
  claim rent_after(terms, reviews, number)
    == (reviews.filter_map(step_of).last_where(step => step.from <= number)?.rent else terms.rent)

  if reviews.size > 0 {
    rent_follows_steps(terms, reviews[..reviews.size - 1], number)
  }
}

// Once a review has come, the earlier ones leave the rent at its rent due.
proof fn rent_due_is_charged(schedule: Schedule, at: Int, number: Int) {
  require 0 <= at < schedule.reviews.size
  require number >= schedule.terms.first_rent_day_from(schedule.reviews[at].entry.date)

  spec earlier = schedule.reviews[..at]
  claim rent_after(schedule.terms, earlier, number)
    == footing_after(schedule.terms, earlier).rent_due
  claim if schedule.reviews[at].sum() is some(sum) {
    rent_after(schedule.terms, earlier, number) == sum.rent_due
  }

  if at > 0 { rent_due_is_charged(schedule, at - 1, number) }
}
