// One lease with everything worked out for it, as of today. The views draw from this.
import time { Date, YearMonth }
import ./calendar { Day }
import ./clause { is_within_cap }
import ./ledger { Ledger }
import ./portfolio { Lease, Portfolio, PriceIndex }
import ./review { Review }
import ./schedule { Schedule }
import ./schedule_lemmas
import ./standing { Standing }
import ./units { Pounds, Rent }

pub type Account {
  pub readonly lease: Lease,
  pub readonly index: PriceIndex,
  pub readonly today: Day,
  pub readonly schedule: Schedule,
  pub readonly ledger: Ledger,
}
  // So what's proved of a schedule and a ledger is about this lease's terms, figures and payments.
  claim Schedule(@lease.terms, @index.figures) returns _
    and identical(@schedule, Schedule(@lease.terms, @index.figures))
  claim identical(@schedule.terms, @lease.terms)
  claim Ledger(@schedule, @lease.payments, @today) returns _
    and identical(@ledger, Ledger(@schedule, @lease.payments, @today))

pub fn Account.new(lease: Lease, index: PriceIndex, today: Day) -> Account {
  claim identical(result.lease, lease) and identical(result.index, index) and result.today == today

  schedule = Schedule(lease.terms, index.figures)
  Account { lease, index, today, schedule, ledger: Ledger(schedule, lease.payments, today) }
}

pub fn all_in(portfolio: Portfolio, today: Day) -> List<Account> {
  claim result.size == portfolio.leases.size
  claim every at, shown in result {
    identical(shown.lease, portfolio.leases[at])
      and shown.today == today
      and shown.index.id == shown.lease.index
      and portfolio.indexes.any(it => identical(it, shown.index))
  }

  portfolio.leases.map(lease => {
    Account(lease, portfolio.index(lease.index) else panic("every lease has an index"), today)
  })
}

pub fn Account.standing(self, review: Review) -> Standing {
  // The claims below call this, so they'd share a slip in its terms or its date.
  claim result == standing.of(review, @schedule.terms, @today)

  standing.of(review, @lease.terms, @today)
}

pub fn Account.rent_now(self) -> Rent {
  claim result == (@ledger.months_in_tenancy.last()?.due else @lease.terms.rent)

  proof schedule_lemmas.steps_are_lawful(@schedule)
  @schedule.rent_on(max(0, @ledger.months_in_tenancy.size - 1))
}

pub fn Account.is_running(self) -> Bool {
  @lease.terms.start <= @today and not @lease.terms.has_ended(@today)
}

// The next change of rent that has been worked out, and hasn't started yet.
pub data NewRent { rent: Rent, first_payable: Date, standing: Standing }

spec fn Account.is_still_to_start(self, review: Review) -> Bool {
  review.sum() is some(sum)
    and sum.new_rent != sum.rent_due
    and @standing(review) is :starting(_) | :notice_due(_, _) | :missed(_, _)
}

pub fn Account.new_rent(self) -> NewRent? {
  claim match @schedule.reviews.first_where(it => @is_still_to_start(it)) {
    none => result is none
    some(review) => result is some(next)
      and review.sum()?.new_rent == next.rent
      and @standing(review) == next.standing
      and next.standing is :starting(date) | :notice_due(_, date) | :missed(_, date)
      and next.first_payable == date
  }

  for review in @schedule.reviews {
    sum = review.sum() else continue
    stands = @standing(review)
    first_payable = stands.first_payable() else continue

    // With no notice period, a rise that hasn't started may be first payable today.
    if stands is not :in_force(_) and sum.new_rent != sum.rent_due {
      return NewRent { rent: sum.new_rent, first_payable, standing: stands }
    }
  }

  none
}

// While a review is stopped the old rent carries on, but what's due since its date may yet change.
// Nothing is due outside the tenancy, so nothing there is in doubt.
pub fn Account.is_provisional(self, date: Date) -> Bool {
  spec terms = @lease.terms

  // While the tenancy lasts, a month's rent is never called settled if it follows a review whose
  // figure is missing, or any review at all while the lease's first figure is missing.
  claim every entry in terms.reviews {
    if entry.date <= date <= (terms.last_day else date) and not result {
      @index.figures.has(terms.index_month(entry.date))
        and @index.figures.has(terms.index_month(terms.start))
    }
  }

  // A month that's marked as outside the tenancy is never provisional too.
  claim every line in @ledger.months_in_balance {
    not (result and line.is_outside and line.date == date)
  }

  // A month is only left in doubt by a review that has come by then, and has no answer.
  claim if result {
    @schedule.reviews.any(it => it.entry.date <= date and it.outcome is not :worked(_, _))
  }

  prove every at, entry in @lease.terms.reviews {
    shown = @schedule.reviews[at]
    shown.entry.date == entry.date
      and (shown.sum() is none or @index.figures.has(@lease.terms.index_month(entry.date)))
  }

  not @lease.terms.has_ended(date)
    and @schedule.reviews.any(review => review.entry.date <= date and review.sum() is none)
}

pub fn Account.is_balance_provisional(self) -> Bool {
  spec months = @ledger.months_in_tenancy

  // A balance is never called settled if it has a month that follows a review with no figure.
  claim every entry in @lease.terms.reviews {
    result
      or @index.figures.has(@lease.terms.index_month(entry.date))
      or months.is_empty()
      or months[months.size - 1].date < entry.date
  }

  @ledger.months_in_tenancy.last() is some(line) and @is_provisional(line.date)
}

pub fn Account.needing_attention(self) -> List<Review> {
  // The landlord is told of each rise that a notice could still start, each review that's stuck,
  // and each that's worked out from a figure so low that it may be a rate of inflation.
  claim every review in @schedule.reviews {
    result.has(review)
      == (@standing(review) is :notice_due(_, _) | :missed(_, _) | :stopped
        or (review.sum() is some(sum) and min(sum.base, sum.latest) < 20))
  }

  @schedule.reviews.filter(it => @needs_attention(it))
}

pub fn Account.needs_attention(self, review: Review) -> Bool {
  @standing(review).needs_attention() or not review.rate_like_figures().is_empty()
}

// A review that was never entered can't be flagged as missed.
pub fn Account.has_run_out_of_reviews(self) -> Bool {
  spec terms = @lease.terms
  spec is_one_to_come = terms.reviews.any(it => it.date > @today)
  spec latest = terms.reviews.last()?.date else terms.start

  // A tenancy never runs on for a year with no review unless the landlord is told.
  claim if terms.last_day is some(last) {
    is_within_a_year =
      (last.year, last.month, last.day) < (latest.year + 1, latest.month, latest.day)
    result or is_one_to_come or last < @today or is_within_a_year
  } else {
    result or is_one_to_come
  }

  // She isn't asked for a date that she has given, or that the tenancy has no room for.
  claim if result { not is_one_to_come }
  claim if result and terms.last_day is some(last) {
    last >= @today and latest.year_month().months_until(last.year_month()) >= 12
  }

  if @lease.terms.reviews.any(it => it.date > @today) { return false }
  last_day = @lease.terms.last_day else return true
  anniversary = calendar.rent_day(@lease.terms.reviews.last()?.date else @lease.terms.start, 12)
  last_day >= max(@today, anniversary)
}

// The review that the letter to the tenant gives notice of.
pub fn Account.awaiting_notice(self) -> Review? {
  spec terms = @lease.terms

  claim (result is none)
    == @schedule.reviews.all(it => @standing(it) is not :notice_due(_, _) | :missed(_, _))
  claim if result is some(review) {
    @schedule.reviews.has(review)
      and review.entry.notice_served is none
      and review.sum() is some(sum)
      and sum.new_rent > sum.rent_due
      and (terms.missed_reviews is :count or sum.old_rent == sum.rent_due)
      and is_within_cap(sum.old_rent, sum.new_rent, terms.clause.cap)
      and @standing(review).first_payable() is some(date)
      and date >= review.entry.date
      and date >= terms.notice.end(@today)
  }

  found = try @schedule.reviews.find_where(it => @standing(it).needs_notice())
  proof schedule_lemmas.review_keeps_to_terms(@schedule, found)
  @schedule.reviews[found]
}

// The months whose figures this lease needs by now.
pub fn Account.months_needed(self) -> List<YearMonth> {
  reached = @schedule.reviews.filter(it => @standing(it) is not :upcoming)
  [@lease.terms.index_month(@lease.terms.start)] + reached.map(it => it.index_month)
}

// One tenant's credit doesn't pay another's debt, so the two are added up separately.
pub data Totals { rent: Pounds, underpaid: Pounds, overpaid: Pounds }

pub fn totals(accounts: [Account]) -> Totals {
  claim result.underpaid.units - result.overpaid.units
    == accounts.sum(it => it.ledger.balance.units)
  claim result.underpaid.units == accounts.sum(it => max(0, it.ledger.balance.units))

  var total = Totals { rent: 0, underpaid: 0, overpaid: 0 }
  for account in accounts {
    balance = account.ledger.balance
    if balance > 0 { total.underpaid += balance } else { total.overpaid -= balance }
    if account.is_running() { total.rent += account.rent_now() }
  }

  total
}
