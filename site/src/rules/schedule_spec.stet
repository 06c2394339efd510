// What it means for a schedule to be right. Only claims use this, and it's kept apart from the code
// in schedule.stet so that one slip can't change both.
import ./clause { Sum, follows, is_within_cap }
import ./lease { Terms }
import ./review {
  Figures, Footing, Review, has_had_notice, is_right_start, is_right_sum, rent_held_to,
}
import ./schedule { Step }

pub spec fn step_of(shown: Review) -> Step? {
  :worked(sum, :payable(from)) = shown.outcome else return none
  Step { from, rent: sum.new_rent, cause: shown.entry }
}

// What the last of these reviews to take effect left behind, or else what the lease began with.
// Where missed reviews count, one that doesn't take effect leaves everything but the rent due.
pub spec fn footing_after(terms: Terms, reviews: [Review]) -> Footing {
  last = reviews.last() else return Footing {
    rent: terms.rent,
    rent_due: terms.rent,
    index_month: terms.index_month(terms.start),
  }

  before = footing_after(terms, reviews[..reviews.size - 1])
  :worked(sum, start) = last.outcome else return before
  if start is not :payable(_) and terms.missed_reviews is :lapse { return before }
  Footing {
    rent: sum.new_rent,
    rent_due: if start is :payable(_) { sum.new_rent } else { before.rent_due },
    index_month: last.index_month,
    carried: sum.carried_forward,
  }
}

// A rent can't start once the next review has come, or the tenancy has ended.
pub spec fn is_right_cutoff(terms: Terms, at: Int, cutoff: Int?) -> Bool {
  match (terms.reviews.get(at + 1), terms.last_day) {
    (none, none) => cutoff is none
    (some(next), none) => cutoff == terms.first_rent_day_from(next.date)
    (none, some(last)) => cutoff == terms.rent_days_through(last)
    (some(next), some(last)) =>
      cutoff == min(terms.first_rent_day_from(next.date), terms.rent_days_through(last))
  }
}

// A rent rolls forward if missed reviews count, and the next review comes before the tenancy ends.
pub spec fn has_review_to_roll_into(terms: Terms, at: Int) -> Bool {
  terms.missed_reviews is :count
    and at + 1 < terms.reviews.size
    and if terms.last_day is some(last) { terms.reviews[at + 1].date <= last }
}

// Whether `shown` is the lease's next review, and builds on the earlier ones.
pub spec fn comes_next(terms: Terms, earlier: [Review], shown: Review) -> Bool {
  footing = footing_after(terms, earlier)
  terms.reviews.get(earlier.size) == shown.entry
    and shown.base_month == footing.index_month
    and shown.index_month == terms.index_month(shown.entry.date)
    and is_right_cutoff(terms, earlier.size, shown.cutoff)
    and shown.can_roll_forward == has_review_to_roll_into(terms, earlier.size)
    and (shown.outcome is :waiting) == earlier.any(it => it.outcome is not :worked(_, _))
    and if shown.outcome is :worked(sum, start) {
      follows(terms.clause, sum)
        and sum.old_rent == footing.rent
        and sum.rent_due == footing.rent_due
        and sum.brought_forward == footing.carried
        and sum.noticed_rent == rent_held_to(terms, shown.entry, shown.cutoff)
        and is_right_start(terms, shown.entry, shown.cutoff, sum, start)
    } else {
      true
    }
}

pub spec fn are_in_turn(terms: Terms, reviews: [Review]) -> Bool {
  every at in 0..reviews.size { comes_next(terms, reviews[..at], reviews[at]) }
}

// A review only stops if one of its own two figures is missing, or its new rent is out of range.
pub spec fn has_reason_to_stop(
  terms: Terms,
  footing: Footing,
  shown: Review,
  figures: Figures,
) -> Bool {
  match shown.outcome {
    :missing(_) => not figures.has(shown.base_month) or not figures.has(shown.index_month)
    :out_of_range => figures.has(shown.base_month)
      and figures.has(shown.index_month)
      and every sum: Sum {
        not is_right_sum(terms, shown.entry, shown.cutoff, footing, figures, sum)
      }
    :worked(_, _) | :waiting => true
  }
}

// Each step comes after the one before, and a rise has had its notice and is no more than that
// named. Where missed reviews lapse, a step keeps to one cap.
pub spec fn are_lawful(terms: Terms, steps: [Step]) -> Bool {
  every i in 0..steps.size {
    before = if i == 0 { terms.rent } else { steps[i - 1].rent }
    steps[i].from > 0
      and (every earlier in 0..i { steps[earlier].from < steps[i].from })
      and (terms.missed_reviews is :count or is_within_cap(before, steps[i].rent, terms.clause.cap))
      and terms.reviews.has(steps[i].cause)
      and (steps[i].rent <= before or has_had_notice(terms, steps[i].cause, steps[i].from))
      and steps[i].rent <= max(before, steps[i].cause.noticed_rent else steps[i].rent)
  }
}

// A review that's worked out uses the figures that were entered for exactly its months, and keeps
// to the cap and the notice period, whether or not its rent has started.
pub spec fn is_sound(terms: Terms, shown: Review, figures: Figures) -> Bool {
  :worked(sum, start) = shown.outcome else return true
  figures.get(terms.index_month(shown.entry.date)) == sum.latest
    and figures.get(shown.base_month) == sum.base
    and is_within_cap(sum.old_rent, sum.new_rent, terms.clause.cap)
    and if start is :payable(first) and sum.is_rise() {
      has_had_notice(terms, shown.entry, first)
    } else {
      true
    }
}
