// What the rent would be if every notice had been in time, and for all that the lease allows. The
// tenant doesn't owe this, so it's kept out of an Account, which letters and balances come from.
import ./account { Account }
import ./calendar { NoticePeriod }
import ./lease { ReviewDate, Terms }
import ./on_time_proof { differ_only_in_notices, is_on_time, never_above_on_time }
import ./review { Figures }
import ./schedule { Schedule }
import ./schedule_lemmas { review_keeps_to_terms }
import ./schedule_spec { are_from }
import ./units { Pounds, Rent }

pub type OnTime {
  // There's one for each month of the tenancy to date.
  pub readonly rents: List<Rent>,
  // How much more would have been due in all. It's negative if less would have been.
  pub readonly extra: Pounds,
  pub readonly is_provisional: Bool,
}
  claim not @rents.is_empty()

pub fn OnTime.rent_now(self) -> Rent { @rents[@rents.size - 1] }

// Returns none if the on-time rent has been the rent due in every month to date.
pub fn of(account: Account) -> OnTime? {
  spec lines = account.ledger.months_in_tenancy
  spec expected = monthly_rents(account, schedule_for(account.lease.terms, account.index.figures))

  claim if account.lease.terms.missed_reviews is :count and result is some(found) {
    every number, line in lines { line.due <= found.rents[number] }
  }

  claim (result is none) == every number, line in lines { line.due == expected[number] }
  claim if result is some(found) {
    found.rents == expected
      and found.extra.units == expected.sum(it => it.units) - lines.sum(it => it.due.units)
      and (found.is_provisional or not account.is_balance_provisional())
  }

  punctual = schedule_for(account.lease.terms, account.index.figures)
  rents = monthly_rents(account, punctual)
  prove every number, line in lines {
    account.lease.terms.missed_reviews is :lapse or line.due <= rents[number]
  } by {
    never_above_on_time(account.schedule, punctual, account.index.figures, number)
  }

  if rents == account.ledger.months_in_tenancy.map(it => it.due) { return none }
  latest = account.ledger.months_in_tenancy[rents.size - 1].date
  has_stopped = punctual.reviews.any(it => it.entry.date <= latest and it.sum() is none)
  OnTime {
    rents,
    extra: rents.sum(it => it) - account.ledger.total_due(),
    is_provisional: account.is_balance_provisional() or has_stopped,
  }
}

// With no notice period, a notice that's served on the day of its review is in time.
fn with_timely_notices(terms: Terms) -> Terms {
  Terms {
    ..terms,
    notice: NoticePeriod { length: 0, unit: :days },
    reviews: terms.reviews.map(it => ReviewDate { date: it.date, notice_served: it.date }),
  }
}

fn schedule_for(terms: Terms, figures: Figures) -> Schedule {
  claim every shown in result.reviews { is_on_time(terms, shown) }
  claim differ_only_in_notices(terms, result.terms)
    and are_from(result.terms, result.reviews, figures)

  timely = with_timely_notices(terms)
  punctual = Schedule(timely, figures)
  prove every at, shown in punctual.reviews { is_on_time(terms, shown) } by {
    review_keeps_to_terms(punctual, at)
    prove timely.notice.end(shown.entry.date) == shown.entry.date
  }

  punctual
}

fn monthly_rents(account: Account, punctual: Schedule) -> List<Rent> {
  spec is_in_range =
    (punctual.reviews + account.schedule.reviews).all(it => it.outcome is not :out_of_range)
  claim result.size == account.ledger.months_in_tenancy.size
  claim if is_in_range or account.lease.terms.missed_reviews is :lapse {
    every number, rent in result { rent == punctual.rent_on(number) }
  }

  // A rent that goes out of range stops where it was, and the other one may then cross it. Where
  // missed reviews count, all that's known from there is that being on time never gives less.
  is_only_a_bound = account.lease.terms.missed_reviews is :count
    and (goes_out_of_range(punctual) or goes_out_of_range(account.schedule))
  List.filled_by(account.ledger.months_in_tenancy.size, number => {
    rent = punctual.rent_on(number)
    if is_only_a_bound { max(rent, account.schedule.rent_on(number)) } else { rent }
  })
}

fn goes_out_of_range(schedule: Schedule) -> Bool {
  schedule.reviews.any(it => it.outcome is :out_of_range)
}
