// A lease's reviews in turn, and the steps that they make in its rent.
import ./clause { is_within_cap }
import ./lease { ReviewDate, Terms }
import ./review { Figures, Footing, Outcome, Review, has_had_notice }
import ./units { Rent }

// From the rent day numbered `from`, the rent is `rent`.
pub data Step { from: Int, rent: Rent, cause: ReviewDate }

pub type Schedule {
  pub readonly terms: Terms,
  pub readonly reviews: List<Review>,
  pub readonly steps: List<Step>,
}
  claim are_lawful(@terms, @steps)

// Each step comes after the one before and keeps to the cap, and a rise has had its notice.
spec fn are_lawful(terms: Terms, steps: [Step]) -> Bool {
  every i in 0..steps.size {
    before = if i == 0 { terms.rent } else { steps[i - 1].rent }
    steps[i].from > 0
      and (every earlier in 0..i { steps[earlier].from < steps[i].from })
      and is_within_cap(before, steps[i].rent, terms.clause.cap)
      and terms.reviews.has(steps[i].cause)
      and (steps[i].rent <= before or has_had_notice(terms, steps[i].cause, steps[i].from))
  }
}

// A review that's worked out uses the figures that were entered for exactly its months, and keeps
// to the cap and the notice period, whether or not its rent has started.
spec fn is_sound(terms: Terms, shown: Review, figures: Figures) -> Bool {
  :worked(sum, start) = shown.outcome else return true
  entry = ReviewDate { date: shown.date, notice_served: shown.notice_served }
  figures.get(terms.index_month(shown.date)) == sum.latest
    and figures.get(shown.base_month) == sum.base
    and is_within_cap(sum.old_rent, sum.new_rent, terms.clause.cap)
    and if start is :payable(first) and sum.is_rise() {
      has_had_notice(terms, entry, first)
    } else {
      true
    }
}

pub fn Schedule.new(terms: Terms, figures: Figures) -> Schedule {
  claim identical(result.terms, terms) and result.reviews.size == terms.reviews.size
  claim every shown in result.reviews { is_sound(terms, shown, figures) }

  claim figures.has(terms.index_month(terms.start)) or result.steps.is_empty()

  // Once a review's figure is missing, neither it nor any later review changes the rent.
  claim every entry in terms.reviews {
    figures.has(terms.index_month(entry.date))
      or result.steps.all(step => step.cause.date < entry.date)
  }

  var footing = Footing { rent: terms.rent, index_month: terms.index_month(terms.start) }
  var reviews = List<Review>(), steps = List<Step>(), has_stopped = false
  for at, entry in terms.reviews {
    invariant are_lawful(terms, steps)
    invariant footing.rent == (steps.last()?.rent else terms.rent)
    invariant figures.has(terms.index_month(terms.start))
      or (steps.is_empty() and footing.index_month == terms.index_month(terms.start))
    invariant every shown in reviews { is_sound(terms, shown, figures) }
    invariant every later in at..terms.reviews.size {
      date = terms.reviews[later].date
      every step in steps {
        step.cause.date < date and step.from < terms.first_rent_day_from(date)
      }
    }

    invariant every done in 0..at {
      date = terms.reviews[done].date
      figures.has(terms.index_month(date))
        or (has_stopped and steps.all(step => step.cause.date < date))
    }

    cutoff = cutoff_for(terms, at)
    outcome: Outcome = if has_stopped {
      :waiting
    } else {
      review.work_out(terms, entry, cutoff, footing, figures)
    }

    index_month = terms.index_month(entry.date)
    reviews.push(Review {
      date: entry.date,
      notice_served: entry.notice_served,
      base_month: footing.index_month,
      index_month,
      cutoff,
      outcome,
    })

    // A rise that never starts leaves the footing alone. If the next review built on it, the
    // tenant would get two rises in one step, which could break the cap.
    if outcome is :worked(sum, :payable(from)) {
      steps.push(Step { from, rent: sum.new_rent, cause: entry })
      footing = Footing { rent: sum.new_rent, index_month, carried: sum.carried_forward }
    }

    has_stopped = outcome is not :worked(_, _)
  }

  Schedule { terms, reviews, steps }
}

fn cutoff_for(terms: Terms, at: Size) -> Int? {
  after_tenancy = terms.last_day.map(last => terms.rent_days_through(last))
  next = terms.reviews.get(at + 1) else return after_tenancy
  next_review = terms.first_rent_day_from(next.date)
  min(next_review, after_tenancy else next_review)
}

pub fn Schedule.rent_on(self, rent_day: Int) -> Rent {
  @steps.last_where(step => step.from <= rent_day)?.rent else @terms.rent
}

// These are the harms as a tenant would see them, in two months' rent and the dates on a calendar.
// No date that can be entered is 2,000 months into a lease.
pub proof fn no_month_overcharges(schedule: Schedule, number: Int) {
  require 1 <= number <= 2_000

  spec terms = schedule.terms
  spec last_month = schedule.rent_on(number - 1)
  spec this_month = schedule.rent_on(number)

  claim schedule.rent_on(0) == terms.rent
  claim is_within_cap(last_month, this_month, terms.clause.cap)
  claim if this_month > last_month {
    any entry in terms.reviews {
      entry.notice_served is some(served)
        and terms.rent_day(number - 1) < max(entry.date, terms.notice.end(served))
        and terms.rent_day(number) >= max(entry.date, terms.notice.end(served))
    }
  }
}
