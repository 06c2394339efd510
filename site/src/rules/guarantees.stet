// What a landlord and a tenant can rely on, in the schedule of any lease. None of this runs.
import ./clause { follows, is_whole_pounds, is_within_cap }
import ./lease { Terms }
import ./review { Review, has_had_notice, is_right_start, rent_held_to }
import ./schedule { Schedule }
import ./schedule_spec { comes_next, footing_after, is_right_cutoff, step_of }

// These are the harms as a tenant would see them, in two months' rent and the dates on a calendar.
// No date that can be entered is 2,000 months into a lease.
pub proof fn no_month_overcharges(schedule: Schedule, number: Int) {
  require 1 <= number <= 2_000

  spec terms = schedule.terms
  spec last_month = schedule.rent_on(number - 1)
  spec this_month = schedule.rent_on(number)

  claim schedule.rent_on(0) == terms.rent
  claim if terms.missed_reviews is :lapse {
    is_within_cap(last_month, this_month, terms.clause.cap)
  }

  claim if this_month > last_month {
    any entry in terms.reviews {
      entry.notice_served is some(served)
        and this_month <= (entry.noticed_rent else this_month)
        and terms.rent_day(number - 1) < max(entry.date, terms.notice.end(served))
        and terms.rent_day(number) >= max(entry.date, terms.notice.end(served))
    }
  }

  // Only a step can change the rent, and its cause is the review that had the notice.
  if schedule.steps.find_where(it => it.from == number) is some(at) {
    step_is_charged(schedule, at)
    cause = schedule.steps[at].cause
    if this_month > last_month {
      prove terms.reviews.has(cause) and has_had_notice(terms, cause, number)
      if cause.notice_served is some(served) {
        prove number == terms.first_rent_day_after_notice(cause.date, served)
        prove terms.is_first_on_or_after(max(cause.date, terms.notice.end(served)), number)
      }
    }
  } else {
    prove this_month == last_month
  }
}

// This is the landlord's harm, of a rise that was due and isn't charged.
pub proof fn no_due_rise_is_lost(schedule: Schedule, at: Int, number: Int) {
  require 0 <= at < schedule.reviews.size and 1 <= number <= 2_000

  spec terms = schedule.terms
  spec entry = terms.reviews[at]
  spec day = terms.rent_day(number)

  claim if schedule.reviews[at].sum() is some(sum)
      and sum.new_rent > sum.rent_due
      and entry.notice_served is some(served)
      and terms.is_first_on_or_after(max(entry.date, terms.notice.end(served)), number)
      and day <= (terms.last_day else day)
      and (at + 1 == terms.reviews.size or day < terms.reviews[at + 1].date) {
    schedule.rent_on(number - 1) == sum.rent_due and schedule.rent_on(number) == sum.new_rent
  }

  shown = schedule.reviews[at]
  prove comes_next(terms, schedule.reviews[..at], shown)
  sum_is_charged(schedule, at)
  if shown.outcome is :worked(sum, start)
      and sum.new_rent > sum.rent_due
      and entry.notice_served is some(served) {
    prove is_right_start(terms, entry, shown.cutoff, sum, start)
    if terms.is_first_on_or_after(max(entry.date, terms.notice.end(served)), number) {
      prove number == max(
        terms.first_rent_day_from(entry.date),
        terms.first_rent_day_from(terms.notice.end(served)),
      )
      prove if terms.last_day is some(last) and day <= last {
        number < terms.rent_days_through(last)
      }

      prove if terms.reviews.get(at + 1) is some(next) and day < next.date {
        number < terms.first_rent_day_from(next.date)
      }
    }
  }
}

// What's charged is what's written out: the rent changes on a day only if a review's rent starts
// then, and it changes as that review's sum says.
pub proof fn every_change_is_written_out(schedule: Schedule, number: Int) {
  require number >= 1

  spec last_month = schedule.rent_on(number - 1)
  spec this_month = schedule.rent_on(number)

  claim this_month == last_month or schedule.reviews.any(it => starts_on(it, number))
  claim every at, shown in schedule.reviews {
    if starts_on(shown, number) and shown.sum() is some(sum) {
      last_month == sum.rent_due and this_month == sum.new_rent
    }
  } by {
    sum_is_charged(schedule, at)
  }
}

spec fn starts_on(shown: Review, number: Int) -> Bool {
  shown.outcome is :worked(_, :payable(first)) and first == number
}

// What rounding to pounds may do to a tenant or a landlord, at any review of any lease.
pub proof fn rounding_only_moves_pence(schedule: Schedule, at: Int) {
  require 0 <= at < schedule.reviews.size

  spec wording = schedule.terms.clause
  claim if schedule.reviews[at].sum() is some(sum) {
    match wording.rounding {
      :penny => sum.full_rent == sum.penny_rent
      :pound => is_whole_pounds(sum.full_rent) or sum.full_rent == sum.old_rent
    }
  }

  // It moves the rent by less than £1, never makes a rise or a fall of its own, and keeps to the
  // cap.
  claim if schedule.reviews[at].sum() is some(sum) {
    -100 < sum.full_rent.units - sum.penny_rent.units < 100
      and (sum.full_rent <= sum.old_rent or sum.penny_rent > sum.old_rent)
      and (sum.full_rent >= sum.old_rent or sum.penny_rent < sum.old_rent)
      and is_within_cap(sum.old_rent, sum.full_rent, wording.cap)
  }
}

// Each review is the lease's own, and only waits for notice if it's a lawful rise that has had
// none.
pub proof fn review_is_the_leases(schedule: Schedule, at: Int) {
  require 0 <= at < schedule.reviews.size

  spec shown = schedule.reviews[at]
  claim shown.entry.date == schedule.terms.reviews[at].date
  claim if shown.outcome is :worked(sum, :needs_notice) {
    shown.entry.notice_served is none
      and sum.new_rent > sum.rent_due
      and is_within_cap(sum.old_rent, sum.new_rent, schedule.terms.clause.cap)
  }

  // Where missed reviews lapse, no sum starts from a rent that wasn't charged.
  claim if schedule.terms.missed_reviews is :lapse and shown.sum() is some(sum) {
    sum.old_rent == sum.rent_due
  }

  footing_is_last_step(schedule.terms, schedule.reviews[..at])
}

pub proof fn review_keeps_to_terms(schedule: Schedule, at: Int) {
  require 0 <= at < schedule.reviews.size

  spec terms = schedule.terms
  spec shown = schedule.reviews[at]
  spec entry = terms.reviews[at]
  claim shown.entry.date == entry.date and shown.index_month == terms.index_month(entry.date)
  claim is_right_cutoff(terms, at, shown.cutoff)
  claim if shown.outcome is :worked(sum, start) {
    follows(terms.clause, sum)
      and sum.noticed_rent == rent_held_to(terms, entry, shown.cutoff)
      and is_right_start(terms, entry, shown.cutoff, sum, start)
  }
}

// A review that takes effect moves the rent, on that day, from its sum's rent due to its new one.
proof fn sum_is_charged(schedule: Schedule, at: Int) {
  require 0 <= at < schedule.reviews.size

  spec reviews = schedule.reviews
  claim if reviews[at].outcome is :worked(sum, :payable(first)) {
    first > 0
      and schedule.rent_on(first - 1) == sum.rent_due
      and schedule.rent_on(first) == sum.new_rent
  }

  if step_of(reviews[at]) is some(step) {
    earlier = reviews[..at].filter_map(step_of)
    prove schedule.steps == earlier + [step] + reviews[at + 1..].filter_map(step_of)
    footing_is_last_step(schedule.terms, reviews[..at])

    // The step before this review's holds its rent due, and its own holds the new one.
    step_is_charged(schedule, earlier.size)
  }
}

proof fn step_is_charged(schedule: Schedule, at: Int) {
  require 0 <= at < schedule.steps.size

  spec steps = schedule.steps
  claim schedule.rent_on(steps[at].from) == steps[at].rent
  claim schedule.rent_on(steps[at].from - 1)
    == if at == 0 { schedule.terms.rent } else { steps[at - 1].rent }
}

proof fn footing_is_last_step(terms: Terms, reviews: [Review]) {
  spec footing = footing_after(terms, reviews)
  claim footing.rent_due == (reviews.filter_map(step_of).last()?.rent else terms.rent)
  claim if terms.missed_reviews is :lapse { footing.rent == footing.rent_due }

  if reviews.size > 0 { footing_is_last_step(terms, reviews[..reviews.size - 1]) }
}
