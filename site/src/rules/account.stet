// One lease with everything worked out for it, as of today. The views draw from this.
import time { Date, YearMonth }
import ./calendar { Day }
import ./ledger { Ledger }
import ./portfolio { Lease, Portfolio, PriceIndex }
import ./review { Review }
import ./schedule { Schedule }
import ./standing { Standing }
import ./units { Pounds, Rent }

pub data Account { lease: Lease, index: PriceIndex, today: Day, schedule: Schedule, ledger: Ledger }

pub fn Account.new(lease: Lease, index: PriceIndex, today: Day) -> Account {
  schedule = Schedule(lease.terms, index.figures)
  Account { lease, index, today, schedule, ledger: Ledger(schedule, lease.payments, today) }
}

pub fn all_in(portfolio: Portfolio, today: Day) -> List<Account> {
  portfolio.leases.map(lease => {
    Account(lease, portfolio.index(lease.index) else panic("every lease has an index"), today)
  })
}

pub fn Account.standing(self, review: Review) -> Standing {
  standing.of(review, @lease.terms, @today)
}

pub fn Account.rent_now(self) -> Rent { @ledger.lines.last()?.due else @lease.terms.rent }

pub fn Account.is_running(self) -> Bool {
  @lease.terms.start <= @today and not @lease.terms.has_ended(@today)
}

// The next change of rent that has been worked out, and hasn't started yet.
pub data NewRent { rent: Rent, first_payable: Date, standing: Standing }

pub fn Account.new_rent(self) -> NewRent? {
  for review in @schedule.reviews {
    sum = review.sum() else continue
    first_payable = @standing(review).first_payable() else continue
    if first_payable > @today and sum.new_rent != sum.old_rent {
      return NewRent { rent: sum.new_rent, first_payable, standing: @standing(review) }
    }
  }

  none
}

// While a review is stopped the old rent carries on, but what's due since its date may yet change.
pub fn Account.is_provisional(self, date: Date) -> Bool {
  @schedule.reviews.any(review => review.date <= date and review.sum() is none)
}

pub fn Account.is_balance_provisional(self) -> Bool {
  @ledger.lines.last() is some(line) and @is_provisional(line.date)
}

pub fn Account.needing_attention(self) -> List<Review> {
  @schedule.reviews.filter(it => @standing(it).needs_attention())
}

// A review that was never entered can't be flagged as missed.
pub fn Account.has_run_out_of_reviews(self) -> Bool {
  @lease.terms.last_day is none and @lease.terms.reviews.all(it => it.date <= @today)
}

pub fn Account.awaiting_notice(self) -> Review? {
  @schedule.reviews.first_where(it => @standing(it).needs_notice())
}

// The months whose figures this lease needs by now.
pub fn Account.months_needed(self) -> List<YearMonth> {
  reached = @schedule.reviews.filter(it => @standing(it) is not :upcoming)
  [@lease.terms.index_month(@lease.terms.start)] + reached.map(it => it.index_month)
}

// One tenant's credit doesn't pay another's debt, so the two are added up separately.
pub data Totals { rent: Pounds, underpaid: Pounds, overpaid: Pounds }

pub fn totals(accounts: [Account]) -> Totals {
  claim result.underpaid.units - result.overpaid.units
    == accounts.sum(it => it.ledger.balance.units)

  var total = Totals { rent: 0, underpaid: 0, overpaid: 0 }
  for account in accounts {
    balance = account.ledger.balance
    if balance > 0 { total.underpaid += balance } else { total.overpaid -= balance }
    if account.is_running() { total.rent += account.rent_now() }
  }

  total
}
