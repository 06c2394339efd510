// What it means for a schedule to be right. Only claims use this, and it's kept apart from the code
// in schedule.stet so that one slip can't change both.
import ./clause { Sum, follows }
import ./lease { Terms }
import ./review { Figures, Footing, Review, is_right_start, is_right_sum, rent_held_to }
import ./schedule { Step }

pub spec fn step_of(shown: Review) -> Step? {
  :worked(sum, :payable(from)) = shown.outcome else return none
  Step { from, rent: sum.new_rent, cause: shown.entry }
}

// What the last of these reviews to take effect left behind, or else what the lease began with.
// Where missed reviews count, one that doesn't take effect leaves everything but the rent due.
pub spec fn footing_after(terms: Terms, reviews: [Review]) -> Footing {
  last = reviews.last() else return Footing {
    rent: terms.rent,
    rent_due: terms.rent,
    index_month: terms.index_month(terms.start),
  }

  before = footing_after(terms, reviews[..reviews.size - 1])
  :worked(sum, start) = last.outcome else return before
  if start is not :payable(_) and terms.missed_reviews is :lapse { return before }
  Footing {
    rent: sum.new_rent,
    rent_due: if start is :payable(_) { sum.new_rent } else { before.rent_due },
    index_month: last.index_month,
    carried: sum.carried_forward,
  }
}

// A rent can't start once the next review has come, or the tenancy has ended.
pub spec fn is_right_cutoff(terms: Terms, at: Int, cutoff: Int?) -> Bool {
  match (terms.reviews.get(at + 1), terms.last_day) {
    (none, none) => cutoff is none
    (some(next), none) => cutoff == terms.first_rent_day_from(next.date)
    (none, some(last)) => cutoff == terms.rent_days_through(last)
    (some(next), some(last)) =>
      cutoff == min(terms.first_rent_day_from(next.date), terms.rent_days_through(last))
  }
}

// A rent rolls forward if missed reviews count, and the next review comes before the tenancy ends.
pub spec fn has_review_to_roll_into(terms: Terms, at: Int) -> Bool {
  terms.missed_reviews is :count
    and at + 1 < terms.reviews.size
    and if terms.last_day is some(last) { terms.reviews[at + 1].date <= last }
}

// Whether `shown` is the lease's next review, and builds on the earlier ones.
pub spec fn comes_next(terms: Terms, earlier: [Review], shown: Review) -> Bool {
  footing = footing_after(terms, earlier)
  terms.reviews.get(earlier.size) == shown.entry
    and shown.base_month == footing.index_month
    and shown.index_month == terms.index_month(shown.entry.date)
    and is_right_cutoff(terms, earlier.size, shown.cutoff)
    and shown.can_roll_forward == has_review_to_roll_into(terms, earlier.size)
    and (shown.outcome is :waiting) == earlier.any(it => it.outcome is not :worked(_, _))
    and if shown.outcome is :worked(sum, start) {
      follows(terms.clause, sum)
        and sum.old_rent == footing.rent
        and sum.rent_due == footing.rent_due
        and sum.brought_forward == footing.carried
        and sum.noticed_rent == rent_held_to(terms, shown.entry, shown.cutoff)
        and is_right_start(terms, shown.entry, shown.cutoff, sum, start)
    } else {
      true
    }
}

pub spec fn are_in_turn(terms: Terms, reviews: [Review]) -> Bool {
  every at in 0..reviews.size { comes_next(terms, reviews[..at], reviews[at]) }
}

// A review is worked out from the figures that were entered for its own two months. It only stops
// if one of those is missing, or its new rent is out of range.
spec fn uses_figures(terms: Terms, earlier: [Review], shown: Review, figures: Figures) -> Bool {
  (base, latest) = (figures.get(shown.base_month), figures.get(shown.index_month))
  match shown.outcome {
    :worked(sum, _) => base == sum.base and latest == sum.latest
    :missing(_) => base is none or latest is none
    :out_of_range => base is not none and latest is not none and every sum: Sum {
      not is_right_sum(
        terms,
        shown.entry,
        shown.cutoff,
        footing_after(terms, earlier),
        figures,
        sum,
      )
    }
    :waiting => true
  }
}

pub spec fn are_from(terms: Terms, reviews: [Review], figures: Figures) -> Bool {
  every at in 0..reviews.size { uses_figures(terms, reviews[..at], reviews[at], figures) }
}
