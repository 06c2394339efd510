// Facts about a schedule that several proofs share. None of this runs.
import ./clause { follows, is_within_cap }
import ./lease { Terms }
import ./review { Review, has_had_notice, is_right_start, rent_held_to }
import ./schedule { Schedule, Step }
import ./schedule_spec { footing_after, is_right_cutoff, step_of }

// A review is the one in the lease, and its rent and its start are as the lease's terms say.
pub proof fn review_keeps_to_terms(schedule: Schedule, at: Int) {
  require 0 <= at < schedule.reviews.size

  spec terms = schedule.terms
  spec shown = schedule.reviews[at]
  spec entry = terms.reviews[at]
  claim shown.entry == entry and shown.index_month == terms.index_month(entry.date)
  claim is_right_cutoff(terms, at, shown.cutoff)
  claim if shown.outcome is :worked(sum, start) {
    follows(terms.clause, sum)
      and sum.noticed_rent == rent_held_to(terms, entry, shown.cutoff)
      and is_right_start(terms, entry, shown.cutoff, sum, start)
  }

  // Where missed reviews lapse, no sum starts from a rent that wasn't charged.
  claim if terms.missed_reviews is :lapse and shown.sum() is some(sum) {
    sum.old_rent == sum.rent_due
  }

  footing_is_last_step(terms, schedule.reviews[..at])
}

// A review that takes effect moves the rent, on that day, from its sum's rent due to its new one.
pub proof fn sum_is_charged(schedule: Schedule, at: Int) {
  require 0 <= at < schedule.reviews.size

  spec reviews = schedule.reviews
  claim if reviews[at].outcome is :worked(sum, :payable(first)) {
    first > 0
      and schedule.rent_on(first - 1) == sum.rent_due
      and schedule.rent_on(first) == sum.new_rent
  }

  steps_are_lawful(schedule)
  if step_of(reviews[at]) is some(step) {
    earlier = reviews[..at].filter_map(step_of)
    prove schedule.steps == earlier + [step] + reviews[at + 1..].filter_map(step_of)
    footing_is_last_step(schedule.terms, reviews[..at])

    // The step before this review's holds its rent due, and its own holds the new one.
    step_is_charged(schedule, earlier.size)
  }
}

proof fn step_is_charged(schedule: Schedule, at: Int) {
  require 0 <= at < schedule.steps.size

  spec steps = schedule.steps
  claim schedule.rent_on(steps[at].from) == steps[at].rent
  claim schedule.rent_on(steps[at].from - 1)
    == if at == 0 { schedule.terms.rent } else { steps[at - 1].rent }

  steps_are_lawful(schedule)
}

// Each step comes after the one before, and a rise has had its notice and is no more than that
// named. Where missed reviews lapse, a step keeps to one cap.
spec fn are_lawful(terms: Terms, steps: [Step]) -> Bool {
  every i in 0..steps.size {
    before = if i == 0 { terms.rent } else { steps[i - 1].rent }
    steps[i].from > 0
      and (every earlier in 0..i { steps[earlier].from < steps[i].from })
      and (terms.missed_reviews is :count or is_within_cap(before, steps[i].rent, terms.clause.cap))
      and terms.reviews.has(steps[i].cause)
      and (steps[i].rent <= before or has_had_notice(terms, steps[i].cause, steps[i].from))
      and steps[i].rent <= max(before, steps[i].cause.noticed_rent else steps[i].rent)
  }
}

pub proof fn steps_are_lawful(schedule: Schedule) {
  claim are_lawful(schedule.terms, schedule.steps)

  first_steps_are_lawful(schedule, schedule.reviews.size)
}

// The steps of the first `count` reviews are lawful, and all come before any later review.
proof fn first_steps_are_lawful(schedule: Schedule, count: Int) {
  require 0 <= count <= schedule.reviews.size

  spec terms = schedule.terms
  spec steps = schedule.reviews[..count].filter_map(step_of)
  claim are_lawful(terms, steps)
  claim every later in count..terms.reviews.size {
    every step in steps {
      step.from < terms.first_rent_day_from(terms.reviews[later].date)
    }
  }

  if count > 0 {
    first_steps_are_lawful(schedule, count - 1)
    review_keeps_to_terms(schedule, count - 1)
    footing_is_last_step(terms, schedule.reviews[..count - 1])
    earlier = schedule.reviews[..count - 1].filter_map(step_of)
    prove are_lawful(terms, earlier)
    if step_of(schedule.reviews[count - 1]) is some(step) {
      prove steps == earlier + [step]
      prove step.from >= terms.first_rent_day_from(step.cause.date) > 0
      prove every it in earlier { it.from < step.from }
    } else {
      prove steps == earlier
    }
  }
}

proof fn footing_is_last_step(terms: Terms, reviews: [Review]) {
  spec footing = footing_after(terms, reviews)
  claim footing.rent_due == (reviews.filter_map(step_of).last()?.rent else terms.rent)
  claim if terms.missed_reviews is :lapse { footing.rent == footing.rent_due }

  if reviews.size > 0 { footing_is_last_step(terms, reviews[..reviews.size - 1]) }
}
