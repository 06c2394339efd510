// A lease's reviews in turn, and the steps that they make in its rent.
import ./clause { Sum, follows, is_whole_pounds, is_within_cap }
import ./lease { ReviewDate, Terms }
import ./review {
  Figures, Footing, Outcome, Review, has_had_notice, is_right_start, is_right_sum, rent_held_to,
}
import ./units { Rent }

// From the rent day numbered `from`, the rent is `rent`.
pub data Step { from: Int, rent: Rent, cause: ReviewDate }

pub type Schedule {
  pub readonly terms: Terms,
  pub readonly reviews: List<Review>,
  pub readonly steps: List<Step>,
}
  claim are_lawful(@terms, @steps)
  claim @reviews.size == @terms.reviews.size and are_in_turn(@terms, @reviews)
  // The rent changes for each review that takes effect, to the rent in its sum, and for nothing
  // else.
  claim @steps == @reviews.filter_map(step_of)

spec fn step_of(shown: Review) -> Step? {
  :worked(sum, :payable(from)) = shown.outcome else return none
  Step { from, rent: sum.new_rent, cause: shown.entry }
}

// What the last of these reviews to take effect left behind, or else what the lease began with.
// Where missed reviews count, one that doesn't take effect leaves everything but the rent due.
spec fn footing_after(terms: Terms, reviews: [Review]) -> Footing {
  last = reviews.last() else return Footing {
    rent: terms.rent,
    rent_due: terms.rent,
    index_month: terms.index_month(terms.start),
  }

  before = footing_after(terms, reviews[..reviews.size - 1])
  :worked(sum, start) = last.outcome else return before
  if start is not :payable(_) and terms.missed_reviews is :lapse { return before }
  Footing {
    rent: sum.new_rent,
    rent_due: if start is :payable(_) { sum.new_rent } else { before.rent_due },
    index_month: last.index_month,
    carried: sum.carried_forward,
  }
}

// A rent can't start once the next review has come, or the tenancy has ended.
spec fn is_right_cutoff(terms: Terms, at: Int, cutoff: Int?) -> Bool {
  match (terms.reviews.get(at + 1), terms.last_day) {
    (none, none) => cutoff is none
    (some(next), none) => cutoff == terms.first_rent_day_from(next.date)
    (none, some(last)) => cutoff == terms.rent_days_through(last)
    (some(next), some(last)) =>
      cutoff == min(terms.first_rent_day_from(next.date), terms.rent_days_through(last))
  }
}

// A rent rolls forward if missed reviews count, and the next review comes before the tenancy ends.
spec fn has_review_to_roll_into(terms: Terms, at: Int) -> Bool {
  terms.missed_reviews is :count
    and at + 1 < terms.reviews.size
    and if terms.last_day is some(last) { terms.reviews[at + 1].date <= last }
}

// Whether `shown` is the lease's next review, and builds on the earlier ones.
spec fn comes_next(terms: Terms, earlier: [Review], shown: Review) -> Bool {
  footing = footing_after(terms, earlier)
  terms.reviews.get(earlier.size) == shown.entry
    and shown.base_month == footing.index_month
    and shown.index_month == terms.index_month(shown.entry.date)
    and is_right_cutoff(terms, earlier.size, shown.cutoff)
    and shown.can_roll_forward == has_review_to_roll_into(terms, earlier.size)
    and (shown.outcome is :waiting) == earlier.any(it => it.outcome is not :worked(_, _))
    and if shown.outcome is :worked(sum, start) {
      follows(terms.clause, sum)
        and sum.old_rent == footing.rent
        and sum.rent_due == footing.rent_due
        and sum.brought_forward == footing.carried
        and sum.noticed_rent == rent_held_to(terms, shown.entry, shown.cutoff)
        and is_right_start(terms, shown.entry, shown.cutoff, sum, start)
    } else {
      true
    }
}

spec fn are_in_turn(terms: Terms, reviews: [Review]) -> Bool {
  every at in 0..reviews.size { comes_next(terms, reviews[..at], reviews[at]) }
}

// A review only stops if one of its own two figures is missing, or its new rent is out of range.
spec fn has_reason_to_stop(
  terms: Terms,
  footing: Footing,
  shown: Review,
  figures: Figures,
) -> Bool {
  match shown.outcome {
    :missing(_) => not figures.has(shown.base_month) or not figures.has(shown.index_month)
    :out_of_range => figures.has(shown.base_month)
      and figures.has(shown.index_month)
      and every sum: Sum {
        not is_right_sum(terms, shown.entry, shown.cutoff, footing, figures, sum)
      }
    :worked(_, _) | :waiting => true
  }
}

// Each step comes after the one before, and a rise has had its notice and is no more than that
// named. Where missed reviews lapse, a step keeps to one cap.
spec fn are_lawful(terms: Terms, steps: [Step]) -> Bool {
  every i in 0..steps.size {
    before = if i == 0 { terms.rent } else { steps[i - 1].rent }
    steps[i].from > 0
      and (every earlier in 0..i { steps[earlier].from < steps[i].from })
      and (terms.missed_reviews is :count or is_within_cap(before, steps[i].rent, terms.clause.cap))
      and terms.reviews.has(steps[i].cause)
      and (steps[i].rent <= before or has_had_notice(terms, steps[i].cause, steps[i].from))
      and steps[i].rent <= max(before, steps[i].cause.noticed_rent else steps[i].rent)
  }
}

// A review that's worked out uses the figures that were entered for exactly its months, and keeps
// to the cap and the notice period, whether or not its rent has started.
spec fn is_sound(terms: Terms, shown: Review, figures: Figures) -> Bool {
  :worked(sum, start) = shown.outcome else return true
  figures.get(terms.index_month(shown.entry.date)) == sum.latest
    and figures.get(shown.base_month) == sum.base
    and is_within_cap(sum.old_rent, sum.new_rent, terms.clause.cap)
    and if start is :payable(first) and sum.is_rise() {
      has_had_notice(terms, shown.entry, first)
    } else {
      true
    }
}

// Whether each review has these figures for its two months, or stops for want of one.
pub spec fn Schedule.is_from(self, figures: Figures) -> Bool {
  every shown in @reviews {
    (base, latest) = (figures.get(shown.base_month), figures.get(shown.index_month))
    match shown.outcome {
      :worked(sum, _) => base == sum.base and latest == sum.latest
      :missing(_) => base is none or latest is none
      :out_of_range | :waiting => true
    }
  }
}

pub fn Schedule.new(terms: Terms, figures: Figures) -> Schedule {
  claim identical(result.terms, terms) and result.reviews.size == terms.reviews.size
  claim every shown in result.reviews { is_sound(terms, shown, figures) }
  claim every at, shown in result.reviews {
    has_reason_to_stop(terms, footing_after(terms, result.reviews[..at]), shown, figures)
  }

  claim result.is_from(figures)
  claim figures.has(terms.index_month(terms.start)) or result.steps.is_empty()

  // Once a review's figure is missing, neither it nor any later review changes the rent.
  claim every entry in terms.reviews {
    figures.has(terms.index_month(entry.date))
      or result.steps.all(step => step.cause.date < entry.date)
  }

  var footing = Footing {
    rent: terms.rent,
    rent_due: terms.rent,
    index_month: terms.index_month(terms.start),
  }

  var reviews = List<Review>(), steps = List<Step>(), has_stopped = false
  for at, entry in terms.reviews {
    invariant are_lawful(terms, steps)
    invariant reviews.size == at and are_in_turn(terms, reviews)
    invariant steps == reviews.filter_map(step_of)
    invariant footing == footing_after(terms, reviews)
    invariant has_stopped == reviews.any(it => it.outcome is not :worked(_, _))
    invariant every done, shown in reviews {
      has_reason_to_stop(terms, footing_after(terms, reviews[..done]), shown, figures)
    }

    invariant footing.rent_due == (steps.last()?.rent else terms.rent)
    invariant terms.missed_reviews is :count or footing.rent == footing.rent_due
    invariant figures.has(terms.index_month(terms.start))
      or (steps.is_empty() and footing.index_month == terms.index_month(terms.start))
    invariant every shown in reviews { is_sound(terms, shown, figures) }
    invariant every later in at..terms.reviews.size {
      date = terms.reviews[later].date
      every step in steps {
        step.cause.date < date and step.from < terms.first_rent_day_from(date)
      }
    }

    invariant every done in 0..at {
      date = terms.reviews[done].date
      figures.has(terms.index_month(date))
        or (has_stopped and steps.all(step => step.cause.date < date))
    }

    cutoff = cutoff_for(terms, at)
    outcome: Outcome = if has_stopped {
      :waiting
    } else {
      review.work_out(terms, entry, cutoff, footing, figures)
    }

    index_month = terms.index_month(entry.date)
    reviews.push(Review {
      entry,
      base_month: footing.index_month,
      index_month,
      cutoff,
      can_roll_forward: can_roll_forward(terms, at),
      outcome,
    })

    if outcome is :worked(sum, :payable(from)) {
      steps.push(Step { from, rent: sum.new_rent, cause: entry })
      footing.rent_due = sum.new_rent
    }

    // If the next review builds on a rise that never starts, the tenant gets two rises in one step.
    // That's only for a lease that says so.
    if outcome is :worked(sum, start) and (start is :payable(_) or terms.missed_reviews is :count) {
      footing = Footing { ..footing, rent: sum.new_rent, index_month, carried: sum.carried_forward }
    }

    has_stopped = outcome is not :worked(_, _)
  }

  Schedule { terms, reviews, steps }
}

fn cutoff_for(terms: Terms, at: Size) -> Int? {
  claim is_right_cutoff(terms, at, result)

  after_tenancy = terms.last_day.map(last => terms.rent_days_through(last))
  next = terms.reviews.get(at + 1) else return after_tenancy
  next_review = terms.first_rent_day_from(next.date)
  min(next_review, after_tenancy else next_review)
}

fn can_roll_forward(terms: Terms, at: Size) -> Bool {
  claim result == has_review_to_roll_into(terms, at)

  next = terms.reviews.get(at + 1) else return false
  terms.missed_reviews is :count and not terms.has_ended(next.date)
}

pub fn Schedule.rent_on(self, rent_day: Int) -> Rent {
  @steps.last_where(step => step.from <= rent_day)?.rent else @terms.rent
}

// The reviews whose rents come in with this one's, oldest first.
pub fn Schedule.rolled_into(self, later: Review) -> List<Review> {
  earlier = @reviews[..@reviews.partition_point(it => it.entry.date < later.entry.date)]
  last_apart = earlier.find_last_where(it => it.takes_effect() or not it.can_roll_forward) else -1
  earlier[last_apart + 1..]
}

// These are the harms as a tenant would see them, in two months' rent and the dates on a calendar.
// No date that can be entered is 2,000 months into a lease.
pub proof fn no_month_overcharges(schedule: Schedule, number: Int) {
  require 1 <= number <= 2_000

  spec terms = schedule.terms
  spec last_month = schedule.rent_on(number - 1)
  spec this_month = schedule.rent_on(number)

  claim schedule.rent_on(0) == terms.rent
  claim if terms.missed_reviews is :lapse {
    is_within_cap(last_month, this_month, terms.clause.cap)
  }

  claim if this_month > last_month {
    any entry in terms.reviews {
      entry.notice_served is some(served)
        and this_month <= (entry.noticed_rent else this_month)
        and terms.rent_day(number - 1) < max(entry.date, terms.notice.end(served))
        and terms.rent_day(number) >= max(entry.date, terms.notice.end(served))
    }
  }

  // Only a step can change the rent, and its cause is the review that had the notice.
  if schedule.steps.find_where(it => it.from == number) is some(at) {
    step_is_charged(schedule, at)
    cause = schedule.steps[at].cause
    if this_month > last_month {
      prove terms.reviews.has(cause) and has_had_notice(terms, cause, number)
      if cause.notice_served is some(served) {
        prove number == terms.first_rent_day_after_notice(cause.date, served)
        prove terms.is_first_on_or_after(max(cause.date, terms.notice.end(served)), number)
      }
    }
  } else {
    prove this_month == last_month
  }
}

proof fn footing_is_last_step(terms: Terms, reviews: [Review]) {
  spec footing = footing_after(terms, reviews)
  claim footing.rent_due == (reviews.filter_map(step_of).last()?.rent else terms.rent)
  claim if terms.missed_reviews is :lapse { footing.rent == footing.rent_due }

  if reviews.size > 0 { footing_is_last_step(terms, reviews[..reviews.size - 1]) }
}

proof fn step_is_charged(schedule: Schedule, at: Int) {
  require 0 <= at < schedule.steps.size

  spec steps = schedule.steps
  claim schedule.rent_on(steps[at].from) == steps[at].rent
  claim schedule.rent_on(steps[at].from - 1)
    == if at == 0 { schedule.terms.rent } else { steps[at - 1].rent }
}

// A review that takes effect moves the rent, on that day, from its sum's rent due to its new one.
proof fn sum_is_charged(schedule: Schedule, at: Int) {
  require 0 <= at < schedule.reviews.size

  spec reviews = schedule.reviews
  claim if reviews[at].outcome is :worked(sum, :payable(first)) {
    first > 0
      and schedule.rent_on(first - 1) == sum.rent_due
      and schedule.rent_on(first) == sum.new_rent
  }

  if step_of(reviews[at]) is some(step) {
    earlier = reviews[..at].filter_map(step_of)
    prove schedule.steps == earlier + [step] + reviews[at + 1..].filter_map(step_of)
    footing_is_last_step(schedule.terms, reviews[..at])

    // The step before this review's holds its rent due, and its own holds the new one.
    step_is_charged(schedule, earlier.size)
  }
}

// Each review is the lease's own, and only waits for notice if it's a lawful rise that has had
// none.
pub proof fn review_is_the_leases(schedule: Schedule, at: Int) {
  require 0 <= at < schedule.reviews.size

  spec shown = schedule.reviews[at]
  claim shown.entry.date == schedule.terms.reviews[at].date
  claim if shown.outcome is :worked(sum, :needs_notice) {
    shown.entry.notice_served is none
      and sum.new_rent > sum.rent_due
      and is_within_cap(sum.old_rent, sum.new_rent, schedule.terms.clause.cap)
  }

  // Where missed reviews lapse, no sum starts from a rent that wasn't charged.
  claim if schedule.terms.missed_reviews is :lapse and shown.sum() is some(sum) {
    sum.old_rent == sum.rent_due
  }

  footing_is_last_step(schedule.terms, schedule.reviews[..at])
}

pub proof fn review_keeps_to_terms(schedule: Schedule, at: Int) {
  require 0 <= at < schedule.reviews.size

  spec terms = schedule.terms
  spec shown = schedule.reviews[at]
  spec entry = terms.reviews[at]
  claim shown.entry.date == entry.date and shown.index_month == terms.index_month(entry.date)
  claim is_right_cutoff(terms, at, shown.cutoff)
  claim if shown.outcome is :worked(sum, start) {
    follows(terms.clause, sum)
      and sum.noticed_rent == rent_held_to(terms, entry, shown.cutoff)
      and is_right_start(terms, entry, shown.cutoff, sum, start)
  }
}

// What rounding to pounds may do to a tenant or a landlord, at any review of any lease.
pub proof fn rounding_only_moves_pence(schedule: Schedule, at: Int) {
  require 0 <= at < schedule.reviews.size

  spec wording = schedule.terms.clause
  claim if schedule.reviews[at].sum() is some(sum) {
    match wording.rounding {
      :penny => sum.full_rent == sum.penny_rent
      :pound => is_whole_pounds(sum.full_rent) or sum.full_rent == sum.old_rent
    }
  }

  // It moves the rent by less than £1, never makes a rise or a fall of its own, and keeps to the
  // cap.
  claim if schedule.reviews[at].sum() is some(sum) {
    -100 < sum.full_rent.units - sum.penny_rent.units < 100
      and (sum.full_rent <= sum.old_rent or sum.penny_rent > sum.old_rent)
      and (sum.full_rent >= sum.old_rent or sum.penny_rent < sum.old_rent)
      and is_within_cap(sum.old_rent, sum.full_rent, wording.cap)
  }
}

// Where missed reviews count, each review starts from the one before, whatever became of that.
pub proof fn builds_on_the_one_before(schedule: Schedule, at: Int) {
  require schedule.terms.missed_reviews is :count and 0 <= at < schedule.reviews.size

  spec terms = schedule.terms
  spec shown = schedule.reviews[at]
  claim if at == 0 {
    shown.outcome is not :waiting
      and shown.base_month == terms.index_month(terms.start)
      and if shown.sum() is some(sum) {
        sum.old_rent == terms.rent and sum.rent_due == terms.rent and sum.brought_forward == 0
      }
  } else if schedule.reviews[at - 1].sum() is some(previous) {
    shown.outcome is not :waiting
      and shown.base_month == schedule.reviews[at - 1].index_month
      and if shown.sum() is some(sum) {
        sum.old_rent == previous.new_rent
          and (sum.rent_due == previous.new_rent or sum.rent_due == previous.rent_due)
          and sum.brought_forward == previous.carried_forward
      }
  } else {
    shown.outcome is :waiting
  }
}

// The rent on a rent day, going by just these reviews.
pub spec fn rent_after(terms: Terms, reviews: [Review], number: Int) -> Rent {
  last = reviews.last() else return terms.rent
  if last.outcome is :worked(sum, :payable(first)) and first <= number { return sum.new_rent }
  rent_after(terms, reviews[..reviews.size - 1], number)
}

pub proof fn rent_follows_reviews(schedule: Schedule, number: Int) {
  claim schedule.rent_on(number) == rent_after(schedule.terms, schedule.reviews, number)

  rent_follows_steps(schedule.terms, schedule.reviews, number)
}

proof fn rent_follows_steps(terms: Terms, reviews: [Review], number: Int) {
  claim rent_after(terms, reviews, number)
    == (reviews.filter_map(step_of).last_where(step => step.from <= number)?.rent else terms.rent)

  if reviews.size > 0 {
    rent_follows_steps(terms, reviews[..reviews.size - 1], number)
  }
}

// Once a review has come, the earlier ones leave the rent at its rent due.
pub proof fn rent_due_is_charged(schedule: Schedule, at: Int, number: Int) {
  require 0 <= at < schedule.reviews.size
  require number >= schedule.terms.first_rent_day_from(schedule.reviews[at].entry.date)

  spec earlier = schedule.reviews[..at]
  claim rent_after(schedule.terms, earlier, number)
    == footing_after(schedule.terms, earlier).rent_due
  claim if schedule.reviews[at].sum() is some(sum) {
    rent_after(schedule.terms, earlier, number) == sum.rent_due
  }

  if at > 0 { rent_due_is_charged(schedule, at - 1, number) }
}

spec fn starts_on(shown: Review, number: Int) -> Bool {
  shown.outcome is :worked(_, :payable(first)) and first == number
}

// What's charged is what's written out: the rent changes on a day only if a review's rent starts
// then, and it changes as that review's sum says.
pub proof fn every_change_is_written_out(schedule: Schedule, number: Int) {
  require number >= 1

  spec last_month = schedule.rent_on(number - 1)
  spec this_month = schedule.rent_on(number)

  claim this_month == last_month or schedule.reviews.any(it => starts_on(it, number))
  claim every at, shown in schedule.reviews {
    if starts_on(shown, number) and shown.sum() is some(sum) {
      last_month == sum.rent_due and this_month == sum.new_rent
    }
  } by {
    sum_is_charged(schedule, at)
  }
}

// This is the landlord's harm, of a rise that was due and isn't charged.
pub proof fn no_due_rise_is_lost(schedule: Schedule, at: Int, number: Int) {
  require 0 <= at < schedule.reviews.size and 1 <= number <= 2_000

  spec terms = schedule.terms
  spec entry = terms.reviews[at]
  spec day = terms.rent_day(number)

  claim if schedule.reviews[at].sum() is some(sum)
      and sum.new_rent > sum.rent_due
      and entry.notice_served is some(served)
      and terms.is_first_on_or_after(max(entry.date, terms.notice.end(served)), number)
      and day <= (terms.last_day else day)
      and (at + 1 == terms.reviews.size or day < terms.reviews[at + 1].date) {
    schedule.rent_on(number - 1) == sum.rent_due and schedule.rent_on(number) == sum.new_rent
  }

  shown = schedule.reviews[at]
  prove comes_next(terms, schedule.reviews[..at], shown)
  sum_is_charged(schedule, at)
  if shown.outcome is :worked(sum, start)
      and sum.new_rent > sum.rent_due
      and entry.notice_served is some(served) {
    prove is_right_start(terms, entry, shown.cutoff, sum, start)
    if terms.is_first_on_or_after(max(entry.date, terms.notice.end(served)), number) {
      prove number == max(
        terms.first_rent_day_from(entry.date),
        terms.first_rent_day_from(terms.notice.end(served)),
      )
      prove if terms.last_day is some(last) and day <= last {
        number < terms.rent_days_through(last)
      }

      prove if terms.reviews.get(at + 1) is some(next) and day < next.date {
        number < terms.first_rent_day_from(next.date)
      }
    }
  }
}
