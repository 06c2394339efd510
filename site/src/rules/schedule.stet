// A lease's reviews in turn, and the steps that they make in its rent. schedule_spec.stet says what
// makes a schedule right, and guarantees.stet what that means for a landlord and a tenant.
import ./lease { ReviewDate, Terms }
import ./review { Figures, Footing, Outcome, Review }
import ./schedule_spec {
  are_in_turn, are_lawful, footing_after, has_reason_to_stop, has_review_to_roll_into,
  is_right_cutoff, is_sound, step_of,
}
import ./units { Rent }

// From the rent day numbered `from`, the rent is `rent`.
pub data Step { from: Int, rent: Rent, cause: ReviewDate }

pub type Schedule {
  pub readonly terms: Terms,
  pub readonly reviews: List<Review>,
  pub readonly steps: List<Step>,
}
  claim are_lawful(@terms, @steps)
  claim @reviews.size == @terms.reviews.size and are_in_turn(@terms, @reviews)
  // The rent changes for each review that takes effect, to the rent in its sum, and for nothing
  // else.
  claim @steps == @reviews.filter_map(step_of)

// Whether each review has these figures for its two months, or stops for want of one.
pub spec fn Schedule.is_from(self, figures: Figures) -> Bool {
  every shown in @reviews {
    (base, latest) = (figures.get(shown.base_month), figures.get(shown.index_month))
    match shown.outcome {
      :worked(sum, _) => base == sum.base and latest == sum.latest
      :missing(_) => base is none or latest is none
      :out_of_range | :waiting => true
    }
  }
}

pub fn Schedule.new(terms: Terms, figures: Figures) -> Schedule {
  claim identical(result.terms, terms) and result.reviews.size == terms.reviews.size
  claim every shown in result.reviews { is_sound(terms, shown, figures) }
  claim every at, shown in result.reviews {
    has_reason_to_stop(terms, footing_after(terms, result.reviews[..at]), shown, figures)
  }

  claim result.is_from(figures)
  claim figures.has(terms.index_month(terms.start)) or result.steps.is_empty()

  // Once a review's figure is missing, neither it nor any later review changes the rent.
  claim every entry in terms.reviews {
    figures.has(terms.index_month(entry.date))
      or result.steps.all(step => step.cause.date < entry.date)
  }

  var footing = Footing {
    rent: terms.rent,
    rent_due: terms.rent,
    index_month: terms.index_month(terms.start),
  }

  var reviews = List<Review>(), steps = List<Step>(), has_stopped = false
  for at, entry in terms.reviews {
    invariant are_lawful(terms, steps)
    invariant reviews.size == at and are_in_turn(terms, reviews)
    invariant steps == reviews.filter_map(step_of)
    invariant footing == footing_after(terms, reviews)
    invariant has_stopped == reviews.any(it => it.outcome is not :worked(_, _))
    invariant every done, shown in reviews {
      has_reason_to_stop(terms, footing_after(terms, reviews[..done]), shown, figures)
    }

    invariant footing.rent_due == (steps.last()?.rent else terms.rent)
    invariant terms.missed_reviews is :count or footing.rent == footing.rent_due
    invariant figures.has(terms.index_month(terms.start))
      or (steps.is_empty() and footing.index_month == terms.index_month(terms.start))
    invariant every shown in reviews { is_sound(terms, shown, figures) }
    invariant every later in at..terms.reviews.size {
      date = terms.reviews[later].date
      every step in steps {
        step.cause.date < date and step.from < terms.first_rent_day_from(date)
      }
    }

    invariant every done in 0..at {
      date = terms.reviews[done].date
      figures.has(terms.index_month(date))
        or (has_stopped and steps.all(step => step.cause.date < date))
    }

    cutoff = cutoff_for(terms, at)
    outcome: Outcome = if has_stopped {
      :waiting
    } else {
      review.work_out(terms, entry, cutoff, footing, figures)
    }

    index_month = terms.index_month(entry.date)
    reviews.push(Review {
      entry,
      base_month: footing.index_month,
      index_month,
      cutoff,
      can_roll_forward: can_roll_forward(terms, at),
      outcome,
    })

    if outcome is :worked(sum, :payable(from)) {
      steps.push(Step { from, rent: sum.new_rent, cause: entry })
      footing.rent_due = sum.new_rent
    }

    // If the next review builds on a rise that never starts, the tenant gets two rises in one step.
    // That's only for a lease that says so.
    if outcome is :worked(sum, start) and (start is :payable(_) or terms.missed_reviews is :count) {
      footing = Footing { ..footing, rent: sum.new_rent, index_month, carried: sum.carried_forward }
    }

    has_stopped = outcome is not :worked(_, _)
  }

  Schedule { terms, reviews, steps }
}

fn cutoff_for(terms: Terms, at: Size) -> Int? {
  claim is_right_cutoff(terms, at, result)

  after_tenancy = terms.last_day.map(last => terms.rent_days_through(last))
  next = terms.reviews.get(at + 1) else return after_tenancy
  next_review = terms.first_rent_day_from(next.date)
  min(next_review, after_tenancy else next_review)
}

fn can_roll_forward(terms: Terms, at: Size) -> Bool {
  claim result == has_review_to_roll_into(terms, at)

  next = terms.reviews.get(at + 1) else return false
  terms.missed_reviews is :count and not terms.has_ended(next.date)
}

pub fn Schedule.rent_on(self, rent_day: Int) -> Rent {
  @steps.last_where(step => step.from <= rent_day)?.rent else @terms.rent
}

// The reviews whose rents come in with this one's, oldest first.
pub fn Schedule.rolled_into(self, later: Review) -> List<Review> {
  earlier = @reviews[..@reviews.partition_point(it => it.entry.date < later.entry.date)]
  last_apart = earlier.find_last_where(it => it.takes_effect() or not it.can_roll_forward) else -1
  earlier[last_apart + 1..]
}
