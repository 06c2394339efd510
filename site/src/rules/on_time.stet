// What the rent would be if every notice had been in time, and for all that the lease allows. The
// tenant doesn't owe this, so it's kept out of an Account, which letters and balances come from.
import ./account { Account }
import ./calendar { NoticePeriod }
import ./lease { ReviewDate, Terms }
import ./review { Figures, is_in_time }
import ./schedule { Schedule }
import ./units { Pounds, Rent }

pub type OnTime {
  // There's one for each line of the ledger.
  pub readonly rents: List<Rent>,
  // How much more would have been due in all. It's negative if less would have been.
  pub readonly extra: Pounds,
  pub readonly is_provisional: Bool,
}
  claim not @rents.is_empty()

pub fn OnTime.rent_now(self) -> Rent { @rents[@rents.size - 1] }

// Returns none if the on-time rent has been the rent due in every month to date.
pub fn of(account: Account) -> OnTime? {
  spec lines = account.ledger.lines
  spec expected = monthly_rents(account, schedule_for(account.lease.terms, account.index.figures))

  claim (result is none) == every number, line in lines { line.due == expected[number] }
  claim if result is some(found) {
    found.rents == expected
      and found.extra.units == expected.sum(it => it.units) - lines.sum(it => it.due.units)
      and (found.is_provisional or not account.is_balance_provisional())
  }

  punctual = schedule_for(account.lease.terms, account.index.figures)
  rents = monthly_rents(account, punctual)
  if rents == account.ledger.lines.map(it => it.due) { return none }
  latest = account.ledger.lines[rents.size - 1].date
  has_stopped = punctual.reviews.any(it => it.date <= latest and it.sum() is none)
  OnTime {
    rents,
    extra: rents.sum(it => it) - account.ledger.total_due(),
    is_provisional: account.is_balance_provisional() or has_stopped,
  }
}

// With no notice period, a notice that's served on the day of its review is in time.
fn with_timely_notices(terms: Terms) -> Terms {
  Terms {
    ..terms,
    notice: NoticePeriod { length: 0, unit: :days },
    reviews: terms.reviews.map(it => ReviewDate { date: it.date, notice_served: it.date }),
  }
}

fn schedule_for(terms: Terms, figures: Figures) -> Schedule {
  // Each review gives all that the lease allows, from its first rent day, if it has one.
  claim every shown in result.reviews {
    first = terms.first_rent_day_from(shown.date)
    if shown.outcome is :worked(sum, start) {
      sum.new_rent == sum.full_rent
        and start == if is_in_time(first, shown.cutoff) { :payable(first) } else { :too_late }
    }
  }

  Schedule(with_timely_notices(terms), figures)
}

fn monthly_rents(account: Account, punctual: Schedule) -> List<Rent> {
  // A rent that goes out of range stops where it was, and the other one may then cross it. Where
  // missed reviews count, all that's known from there is that being on time never gives less.
  is_only_a_bound = account.lease.terms.missed_reviews is :count
    and (goes_out_of_range(punctual) or goes_out_of_range(account.schedule))
  lines = account.ledger.lines
  List.filled_by(lines.size, number => {
    rent = punctual.rent_on(number)
    if is_only_a_bound { max(rent, lines[number].due) } else { rent }
  })
}

fn goes_out_of_range(schedule: Schedule) -> Bool {
  schedule.reviews.any(it => it.outcome is :out_of_range)
}
