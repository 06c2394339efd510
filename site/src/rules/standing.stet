// Where a review stands today, and what can still be done about it.
import time { Date }
import ./calendar { Day }
import ./lease { Terms }
import ./review { Review, is_in_time }
import ./units { Pounds }

pub type Standing =
  | in_force(since: Date)
  | starting(on: Date)
  // Notice can still be served in time for the rise to start with its review.
  | notice_due(serve_by: Date, first_payable: Date)
  // It's too late for that, but a notice served today would still start the rise.
  | missed(serve_by: Date, first_payable: Date)
  | lapsed
  // It's too late for this rent to start, but the next review starts from it.
  | rolled_forward
  | stopped
  | waiting
  // The review is still to come, and its figure can't have been published yet.
  | upcoming

spec fn is_right_if_too_late(review: Review, stands: Standing) -> Bool {
  if review.can_roll_forward { stands is :rolled_forward } else { stands is :lapsed }
}

// The rise would start on the first rent day by which its review has come and a notice that's
// served today has run out, unless that's too late. It's missed if that isn't the review's own.
spec fn is_right_if_served(review: Review, terms: Terms, today: Day, stands: Standing) -> Bool {
  on_time = terms.first_rent_day_from(review.entry.date)
  first = max(on_time, terms.first_rent_day_from(terms.notice.end(today)))
  if review.cutoff is some(too_late) and first >= too_late {
    return is_right_if_too_late(review, stands)
  }

  :notice_due(serve_by, date) | :missed(serve_by, date) = stands else return false
  date == terms.rent_day(first)
    and serve_by == terms.notice.deadline(date)
    and (stands is :missed(_, _)) == (first > on_time)
}

pub fn of(review: Review, terms: Terms, today: Day) -> Standing {
  claim match review.outcome {
    :worked(_, :payable(first)) => match result {
      :in_force(date) => date == terms.rent_day(first) and date <= today
      :starting(date) => date == terms.rent_day(first) and date > today
      else => false
    }
    :worked(_, :needs_notice) => is_right_if_served(review, terms, today, result)
    :worked(_, :too_late) => is_right_if_too_late(review, result)
    // A review whose date has come is never passed off as still to come.
    :missing(_) | :out_of_range =>
      result is :stopped or (result is :upcoming and review.entry.date > today)
    :waiting => result is :waiting or (result is :upcoming and review.entry.date > today)
  }

  // The tenant is never told a date that's before the review, or before a notice could run out.
  claim if result is :notice_due(serve_by, date) | :missed(serve_by, date) {
    date >= review.entry.date
      and date >= terms.notice.end(today)
      and date >= terms.notice.end(serve_by)
  }

  match review.outcome {
    :worked(_, :payable(first)) => {
      date = terms.rent_day(first)
      if date <= today { :in_force(date) } else { :starting(date) }
    }
    :worked(_, :needs_notice) => if_served_today(review, terms, today)
    :worked(_, :too_late) => if_too_late(review)
    :missing(_) | :waiting if is_too_early(review, today) => :upcoming
    :missing(_) | :out_of_range => :stopped
    :waiting => :waiting
  }
}

fn is_too_early(review: Review, today: Day) -> Bool {
  review.entry.date > today and review.index_month >= today.year_month()
}

fn if_too_late(review: Review) -> Standing {
  if review.can_roll_forward { :rolled_forward } else { :lapsed }
}

fn if_served_today(review: Review, terms: Terms, today: Day) -> Standing {
  first = terms.first_rent_day_after_notice(review.entry.date, today)
  if not is_in_time(first, review.cutoff) { return if_too_late(review) }
  date = terms.rent_day(first)
  serve_by = terms.notice.deadline(date)
  if first == terms.first_rent_day_from(review.entry.date) {
    :notice_due(serve_by, date)
  } else {
    :missed(serve_by, date)
  }
}

// For a rise that has had no notice yet, this supposes that it's served today.
pub fn Standing.first_payable(self) -> Date? {
  match self {
    :in_force(date) | :starting(date) | :notice_due(_, date) | :missed(_, date) => date
    :lapsed | :rolled_forward | :stopped | :waiting | :upcoming => none
  }
}

pub fn Standing.needs_notice(self) -> Bool { self is :notice_due(_, _) | :missed(_, _) }

pub fn Standing.needs_attention(self) -> Bool { @needs_notice() or self is :stopped }

// The months of a rise that late notice has cost the landlord. The tenant doesn't owe them.
pub data Delay { months: Int, rise: Pounds }

pub fn delay(review: Review, terms: Terms, today: Day) -> Delay? {
  sum = try review.sum()
  ends = if of(review, terms, today).first_payable() is some(date) {
    terms.first_rent_day_from(date)
  } else {
    try review.cutoff
  }

  months = ends - terms.first_rent_day_from(review.entry.date)
  if months <= 0 or not sum.is_rise() { return none }
  Delay { months, rise: sum.new_rent - sum.rent_due }
}
