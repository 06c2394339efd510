// One review: whether it can be worked out, and when its rent starts.
import time { YearMonth }
import ./clause { Sum, follows, is_within_cap }
import ./lease { ReviewDate, Terms }
import ./units { Figure, Percent, Rent }

pub type Figures = Map<YearMonth, Figure>

// What a review builds on. The rent due is from the last review to take effect. So is the rest,
// unless missed reviews count, and then that's from the review before.
pub data Footing { rent: Rent, rent_due: Rent, index_month: YearMonth, carried: Percent = 0 }

pub type Start =
  | payable(rent_day: Int)
  | needs_notice
  // The next review or the end of the tenancy comes first.
  | too_late

pub type Outcome =
  | worked(Sum, Start)
  | missing(List<YearMonth>)
  | out_of_range
  // An earlier review has stopped, so there's no rent to start from.
  | waiting

pub data Review {
  // Its date and its notice, as they were entered in the lease.
  entry: ReviewDate,
  base_month: YearMonth,
  index_month: YearMonth,
  // The first rent day that's too late for this review's rent to start.
  cutoff: Int?,
  // Whether a rent that hasn't started by then goes on to the next review, or else lapses.
  can_roll_forward: Bool,
  outcome: Outcome,
}

pub fn Review.sum(self) -> Sum? {
  claim if @outcome is :worked(sum, _) { result == sum } else { result is none }

  if @outcome is :worked(sum, _) { sum } else { none }
}

pub fn Review.takes_effect(self) -> Bool { @outcome is :worked(_, :payable(_)) }

pub fn Review.takes_notice(self) -> Bool { @sum() is some(sum) and sum.full_rent > sum.rent_due }

// An index's level is seldom under this, and a rate of inflation is seldom as high.
const lowest_likely_level = 20

// The figures that this review was worked out from, but that may be rates entered by mistake.
pub fn Review.rate_like_figures(self) -> Figures {
  claim every month: YearMonth {
    result.has(month)
      == (@sum() is some(sum)
        and ((month == @base_month and sum.base < 20)
          or (month == @index_month and sum.latest < 20)))
  }

  var found = Figures()
  sum = @sum() else return found
  if sum.base < lowest_likely_level { found[@base_month] = sum.base }
  if sum.latest < lowest_likely_level { found[@index_month] = sum.latest }
  found
}

// Whether this is the first rent day by which the review date has come and its notice has run out.
pub spec fn has_had_notice(terms: Terms, entry: ReviewDate, rent_day: Int) -> Bool {
  served = entry.notice_served else return false
  rent_day == max(
    terms.first_rent_day_from(entry.date),
    terms.first_rent_day_from(terms.notice.end(served)),
  )
}

// A rise waits for its notice, and any other change starts with the review, if there's still time.
pub spec fn is_right_start(
  terms: Terms,
  entry: ReviewDate,
  cutoff: Int?,
  sum: Sum,
  begins: Start,
) -> Bool {
  is_rise = sum.new_rent > sum.rent_due
  if is_rise and entry.notice_served is none { return begins is :needs_notice }
  at_review = terms.first_rent_day_from(entry.date)
  first = if is_rise and entry.notice_served is some(served) {
    max(at_review, terms.first_rent_day_from(terms.notice.end(served)))
  } else {
    at_review
  }

  if cutoff is some(too_late) and first >= too_late {
    begins is :too_late
  } else {
    begins is :payable(number) and number == first
  }
}

// Where missed reviews count, a notice only holds a rise if it's in time to take effect.
pub spec fn rent_held_to(terms: Terms, entry: ReviewDate, cutoff: Int?) -> Rent? {
  if terms.missed_reviews is :lapse { return entry.noticed_rent }
  served = try entry.notice_served
  first =
    max(terms.first_rent_day_from(entry.date), terms.first_rent_day_from(terms.notice.end(served)))
  if cutoff is some(too_late) and first >= too_late { none } else { entry.noticed_rent }
}

// Whether this is the clause's sum for this footing, from the figures entered for its two months.
pub spec fn is_right_sum(
  terms: Terms,
  entry: ReviewDate,
  cutoff: Int?,
  footing: Footing,
  figures: Figures,
  sum: Sum,
) -> Bool {
  follows(terms.clause, sum)
    and sum.old_rent == footing.rent
    and sum.rent_due == footing.rent_due
    and sum.brought_forward == footing.carried
    and figures.get(footing.index_month) == sum.base
    and sum.noticed_rent == rent_held_to(terms, entry, cutoff)
    and figures.get(terms.index_month(entry.date)) == sum.latest
}

pub fn work_out(
  terms: Terms,
  entry: ReviewDate,
  cutoff: Int?,
  footing: Footing,
  figures: Figures,
) -> Outcome {
  spec base_figure = figures.get(footing.index_month)
  spec latest_figure = figures.get(terms.index_month(entry.date))

  claim (result is :missing(_)) == (base_figure is none or latest_figure is none)
  claim if result is :worked(sum, _) { base_figure == sum.base and latest_figure == sum.latest }
  claim if result is :worked(sum, _) {
    sum.old_rent == footing.rent and is_within_cap(sum.old_rent, sum.new_rent, terms.clause.cap)
  }

  claim if result is :worked(sum, :payable(first)) and sum.is_rise() {
    has_had_notice(terms, entry, first)
  }

  claim result is not :waiting
  claim if result is :worked(sum, begins) {
    is_right_sum(terms, entry, cutoff, footing, figures, sum)
      and is_right_start(terms, entry, cutoff, sum, begins)
  }

  claim if result is :out_of_range {
    every sum: Sum {
      not is_right_sum(terms, entry, cutoff, footing, figures, sum)
    }
  }

  // The landlord is asked for just the figures that are missing.
  claim if result is :missing(months) {
    every month: YearMonth {
      months.has(month)
        == ((month == footing.index_month or month == terms.index_month(entry.date))
          and not figures.has(month))
    }
  }

  index_month = terms.index_month(entry.date)
  (some(base), some(latest)) = (figures.get(footing.index_month), figures.get(index_month))
    else return :missing(missing_months(footing.index_month, index_month, figures))
  sum = terms.clause.work_out(
    footing.rent,
    base,
    latest,
    footing.carried,
    noticed_rent: if can_hold(terms, entry, cutoff) { entry.noticed_rent } else { none },
    rent_due: footing.rent_due,
  ) else return :out_of_range
  :worked(sum, start(terms, entry, cutoff, sum.is_rise()))
}

fn can_hold(terms: Terms, entry: ReviewDate, cutoff: Int?) -> Bool {
  terms.missed_reviews is :lapse or start(terms, entry, cutoff, true) is :payable(_)
}

fn missing_months(base: YearMonth, latest: YearMonth, figures: Figures) -> List<YearMonth> {
  needed: List<YearMonth> = if base == latest { [base] } else { [base, latest] }
  needed.filter(month => not figures.has(month))
}

// Only a rise waits for notice. Otherwise a landlord could put off a fall by saying nothing.
fn start(terms: Terms, entry: ReviewDate, cutoff: Int?, is_rise: Bool) -> Start {
  first = if is_rise {
    terms.first_rent_day_after_notice(entry.date, entry.notice_served else return :needs_notice)
  } else {
    terms.first_rent_day_from(entry.date)
  }

  if is_in_time(first, cutoff) { :payable(first) } else { :too_late }
}

pub fn is_in_time(rent_day: Int, cutoff: Int?) -> Bool {
  if cutoff is some(too_late) { rent_day < too_late } else { true }
}
