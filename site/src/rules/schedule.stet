// A lease's reviews in turn, and the steps that they make in its rent. schedule_spec.stet says what
// makes a schedule right, and guarantees.stet what that means for a landlord and a tenant.
import ./lease { ReviewDate, Terms }
import ./review { Figures, Footing, Outcome, Review }
import ./schedule_spec {
  are_from, are_in_turn, footing_after, has_review_to_roll_into, is_right_cutoff, step_of,
}
import ./units { Rent }

// From the rent day numbered `from`, the rent is `rent`.
pub data Step { from: Int, rent: Rent, cause: ReviewDate }

pub type Schedule {
  pub readonly terms: Terms,
  pub readonly reviews: List<Review>,
  pub readonly steps: List<Step>,
}
  // Each of the lease's reviews is here, and builds on the ones before it.
  claim @reviews.size == @terms.reviews.size and are_in_turn(@terms, @reviews)
  // The rent changes for each review that takes effect, to the rent in its sum, and for nothing
  // else.
  claim @steps == @reviews.filter_map(step_of)

pub fn Schedule.new(terms: Terms, figures: Figures) -> Schedule {
  claim identical(result.terms, terms) and are_from(terms, result.reviews, figures)

  var footing = Footing {
    rent: terms.rent,
    rent_due: terms.rent,
    index_month: terms.index_month(terms.start),
  }

  var reviews = List<Review>(), steps = List<Step>(), has_stopped = false
  for at, entry in terms.reviews {
    // What's claimed of a whole schedule is true of the reviews so far.
    invariant reviews.size == at and are_in_turn(terms, reviews)
    invariant are_from(terms, reviews, figures)
    invariant steps == reviews.filter_map(step_of)

    // These two sum up those reviews, so that the next one needn't look back through them.
    invariant footing == footing_after(terms, reviews)
    invariant has_stopped == reviews.any(it => it.outcome is not :worked(_, _))

    cutoff = cutoff_for(terms, at)
    outcome: Outcome = if has_stopped {
      :waiting
    } else {
      review.work_out(terms, entry, cutoff, footing, figures)
    }

    index_month = terms.index_month(entry.date)
    reviews.push(Review {
      entry,
      base_month: footing.index_month,
      index_month,
      cutoff,
      can_roll_forward: can_roll_forward(terms, at),
      outcome,
    })

    if outcome is :worked(sum, :payable(from)) {
      steps.push(Step { from, rent: sum.new_rent, cause: entry })
      footing.rent_due = sum.new_rent
    }

    // If the next review builds on a rise that never starts, the tenant gets two rises in one step.
    // That's only for a lease that says so.
    if outcome is :worked(sum, start) and (start is :payable(_) or terms.missed_reviews is :count) {
      footing = Footing { ..footing, rent: sum.new_rent, index_month, carried: sum.carried_forward }
    }

    has_stopped = outcome is not :worked(_, _)
  }

  Schedule { terms, reviews, steps }
}

fn cutoff_for(terms: Terms, at: Size) -> Int? {
  claim is_right_cutoff(terms, at, result)

  after_tenancy = terms.last_day.map(last => terms.rent_days_through(last))
  next = terms.reviews.get(at + 1) else return after_tenancy
  next_review = terms.first_rent_day_from(next.date)
  min(next_review, after_tenancy else next_review)
}

fn can_roll_forward(terms: Terms, at: Size) -> Bool {
  claim result == has_review_to_roll_into(terms, at)

  next = terms.reviews.get(at + 1) else return false
  terms.missed_reviews is :count and not terms.has_ended(next.date)
}

pub fn Schedule.rent_on(self, rent_day: Int) -> Rent {
  @steps.last_where(step => step.from <= rent_day)?.rent else @terms.rent
}

// The reviews whose rents come in with this one's, oldest first.
pub fn Schedule.rolled_into(self, later: Review) -> List<Review> {
  earlier = @reviews[..@reviews.partition_point(it => it.entry.date < later.entry.date)]
  last_apart = earlier.find_last_where(it => it.takes_effect() or not it.can_roll_forward) else -1
  earlier[last_apart + 1..]
}
