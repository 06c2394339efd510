// What a landlord and a tenant can rely on, in the schedule of any lease. None of this runs.
// `number` is the number of a rent day, and no date that can be entered is 2,000 months into a
// lease.
import ./clause { is_whole_pounds, is_within_cap }
import ./review { Figures, Review, has_had_notice, is_right_start }
import ./schedule { Schedule }
import ./schedule_lemmas { steps_are_lawful, sum_is_charged }
import ./schedule_spec { are_from, comes_next }

// No review raises the rent that it starts from by more than the cap. Where missed reviews lapse,
// nor does any month.
pub proof fn no_rise_breaks_the_cap(schedule: Schedule, number: Int) {
  require number >= 1

  spec cap = schedule.terms.clause.cap

  claim every shown in schedule.reviews {
    if shown.sum() is some(sum) { is_within_cap(sum.old_rent, sum.new_rent, cap) }
  }

  claim if schedule.terms.missed_reviews is :lapse {
    is_within_cap(schedule.rent_on(number - 1), schedule.rent_on(number), cap)
  }

  steps_are_lawful(schedule)
}

// The rent only goes up on the first rent day by which a review has come and its notice has run
// out, and then to no more than that notice named.
pub proof fn no_rise_starts_before_its_notice_ends(schedule: Schedule, number: Int) {
  require 1 <= number <= 2_000

  spec terms = schedule.terms
  spec last_month = schedule.rent_on(number - 1)
  spec this_month = schedule.rent_on(number)

  claim if this_month > last_month {
    any entry in terms.reviews {
      entry.notice_served is some(served)
        and this_month <= (entry.noticed_rent else this_month)
        and terms.rent_day(number - 1) < max(entry.date, terms.notice.end(served))
        and terms.rent_day(number) >= max(entry.date, terms.notice.end(served))
    }
  }

  // Only a step can change the rent, and its cause is the review that had the notice.
  steps_are_lawful(schedule)
  if schedule.steps.find_where(it => it.from == number) is some(at) {
    cause = schedule.steps[at].cause
    if this_month > last_month {
      prove terms.reviews.has(cause) and has_had_notice(terms, cause, number)
      if cause.notice_served is some(served) {
        prove number == terms.first_rent_day_after_notice(cause.date, served)
      }
    }
  }
}

// A figure is never guessed. Once a review's is missing, neither it nor any later review changes
// the rent, and none does if the lease's first figure is missing. Schedule.new meets the `require`.
pub proof fn missing_figure_stops_its_review(schedule: Schedule, figures: Figures) {
  require are_from(schedule.terms, schedule.reviews, figures)

  spec terms = schedule.terms

  claim every entry in terms.reviews {
    figures.has(terms.index_month(entry.date))
      or schedule.steps.all(step => step.cause.date < entry.date)
  }

  claim figures.has(terms.index_month(terms.start)) or schedule.steps.is_empty()

  prove if not figures.has(terms.index_month(terms.start)) {
    every shown in schedule.reviews { shown.sum() is none }
  }
}

// A rise that has had its notice in time is charged, from the first rent day that it can be.
pub proof fn no_due_rise_is_lost(schedule: Schedule, at: Int, number: Int) {
  require 0 <= at < schedule.reviews.size and 1 <= number <= 2_000

  spec terms = schedule.terms
  spec entry = terms.reviews[at]
  spec day = terms.rent_day(number)

  claim if schedule.reviews[at].sum() is some(sum)
      and sum.new_rent > sum.rent_due
      and entry.notice_served is some(served)
      and terms.is_first_on_or_after(max(entry.date, terms.notice.end(served)), number)
      and day <= (terms.last_day else day)
      and (at + 1 == terms.reviews.size or day < terms.reviews[at + 1].date) {
    schedule.rent_on(number - 1) == sum.rent_due and schedule.rent_on(number) == sum.new_rent
  }

  shown = schedule.reviews[at]
  prove comes_next(terms, schedule.reviews[..at], shown)
  sum_is_charged(schedule, at)
  if shown.outcome is :worked(sum, start)
      and sum.new_rent > sum.rent_due
      and entry.notice_served is some(served) {
    prove is_right_start(terms, entry, shown.cutoff, sum, start)
    if terms.is_first_on_or_after(max(entry.date, terms.notice.end(served)), number) {
      prove number == max(
        terms.first_rent_day_from(entry.date),
        terms.first_rent_day_from(terms.notice.end(served)),
      )
      prove if terms.last_day is some(last) and day <= last {
        number < terms.rent_days_through(last)
      }

      prove if terms.reviews.get(at + 1) is some(next) and day < next.date {
        number < terms.first_rent_day_from(next.date)
      }
    }
  }
}

// What's charged is what's written out: the rent changes on a day only if a review's rent starts
// then, and it changes as that review's sum says.
pub proof fn every_change_is_written_out(schedule: Schedule, number: Int) {
  require number >= 1

  spec last_month = schedule.rent_on(number - 1)
  spec this_month = schedule.rent_on(number)

  claim schedule.rent_on(0) == schedule.terms.rent
  claim this_month == last_month or schedule.reviews.any(it => starts_on(it, number))
  claim every at, shown in schedule.reviews {
    if starts_on(shown, number) and shown.sum() is some(sum) {
      last_month == sum.rent_due and this_month == sum.new_rent
    }
  } by {
    sum_is_charged(schedule, at)
  }

  steps_are_lawful(schedule)
}

spec fn starts_on(shown: Review, number: Int) -> Bool {
  shown.outcome is :worked(_, :payable(first)) and first == number
}

// What rounding to pounds may do to a tenant or a landlord, at any review of any lease.
pub proof fn rounding_only_moves_pence(schedule: Schedule, at: Int) {
  require 0 <= at < schedule.reviews.size

  spec wording = schedule.terms.clause
  claim if schedule.reviews[at].sum() is some(sum) {
    match wording.rounding {
      :penny => sum.full_rent == sum.penny_rent
      :pound => is_whole_pounds(sum.full_rent) or sum.full_rent == sum.old_rent
    }
  }

  // It moves the rent by less than £1, never makes a rise or a fall of its own, and keeps to the
  // cap.
  claim if schedule.reviews[at].sum() is some(sum) {
    -100 < sum.full_rent.units - sum.penny_rent.units < 100
      and (sum.full_rent <= sum.old_rent or sum.penny_rent > sum.old_rent)
      and (sum.full_rent >= sum.old_rent or sum.penny_rent < sum.old_rent)
      and is_within_cap(sum.old_rent, sum.full_rent, wording.cap)
  }
}
