// A slow model that walks through a tenancy one day at a time. It calls none of the rules, and has
// its own calendar and rounding. Money is in pence, and rates are in millionths of a percent.
import time { Date, YearMonth }
import ./calendar { NoticePeriod }
import ./drawn { Case, after }
import ./lease { ReviewDate, Terms }
import ./ledger { Ledger }
import ./review { Figures }

const hundred_percent = 100_000_000

// What the next review starts from.
data Position { rent: Int, carried: Int, reviewed: Date }

pub data Proposal {
  review: Date,
  served: Date?,
  base: Int,
  latest: Int,
  change: Int,
  rate: Int,
  carried: Int,
  old_rent: Int,
  due: Int,
  penny_rent: Int,
  full_rent: Int,
  new_rent: Int,
}

// The earlier reviews that were rolled into it are oldest first.
pub data Started { on: Date, proposal: Proposal, rolled_in: List<Proposal> }
pub data Month { date: Date, due: Int, paid: Int }
pub data Walk { months: List<Month> = [], started: List<Started> = [], stopped_at: Date? = none }

fn rounded(top: Int, bottom: Int) -> Int {
  size = top.abs() / bottom + if top.abs() % bottom * 2 >= bottom { 1 } else { 0 }
  if top < 0 { -size } else { size }
}

pub fn index_month(terms: Terms, date: Date) -> YearMonth {
  var in_month = date
  for _ in 0..terms.lag { in_month = after(in_month, -in_month.day) }
  in_month.year_month()
}

fn propose(
  terms: Terms,
  figures: Figures,
  now: Position,
  due: Int,
  entry: ReviewDate,
) -> Proposal? {
  base = try figures.get(index_month(terms, now.reviewed))?.units
  latest = try figures.get(index_month(terms, entry.date))?.units
  parts = match terms.clause.precision {
    :one_place => 1000
    :two_places => 10_000
    :six_places => 100_000_000
  }

  change = rounded((latest - base) * parts, base) * (hundred_percent / parts)
  cap = (terms.clause.cap?.units else 1_000_000) * 10_000
  rate = (change + now.carried).clamp((terms.clause.floor?.units else -10_000) * 10_000, cap)
  var rise = rounded(now.rent * rate, hundred_percent)
  if rise * hundred_percent > now.rent * cap { rise -= 1 }
  penny_rent = now.rent + rise
  if terms.clause.rounding is :pound and rise != 0 {
    var pounds = rounded(penny_rent, 100)
    if rise > 0 and (pounds * 100 - now.rent) * hundred_percent > now.rent * cap { pounds -= 1 }
    is_reversed = (pounds * 100 - now.rent) * rise < 0
    rise = if is_reversed { 0 } else { pounds * 100 - now.rent }
  }

  full_rent = now.rent + rise

  // Whatever part of a rise the tenant wasn't told of comes off it.
  if full_rent > due
      and entry.noticed_rent is some(told)
      and (terms.missed_reviews is :lapse or has_notice_in_time(terms, entry)) {
    rise -= (full_rent - told.units).clamp(0, full_rent - due)
  }

  Proposal {
    review: entry.date,
    served: entry.notice_served,
    base,
    latest,
    change,
    rate,
    carried: if terms.clause.carries_excess { max(0, change + now.carried - cap) } else { 0 },
    old_rent: now.rent,
    due,
    penny_rent,
    full_rent,
    new_rent: now.rent + rise,
  }
}

fn is_month_end(date: Date) -> Bool { after(date, 1).day == 1 }

fn is_rent_day(terms: Terms, date: Date) -> Bool {
  date.day == terms.start.day or (is_month_end(date) and date.day < terms.start.day)
}

// Looks ahead from a review, for a rent day on which its notice has run out.
fn has_notice_in_time(terms: Terms, entry: ReviewDate) -> Bool {
  served = entry.notice_served else return false
  var date: Date = entry.date
  loop {
    if terms.last_day is some(last) and date > last { return false }
    if date != entry.date and terms.reviews.any(it => it.date == date) { return false }
    if is_rent_day(terms, date) and has_run_out(terms.notice, served, date) { return true }
    date = after(date, 1)
  }
}

pub fn has_run_out(notice: NoticePeriod, served: Date, date: Date) -> Bool {
  months = (date.year - served.year) * 12 + date.month - served.month
  match notice.unit {
    :days => time.days_between(served, date) >= notice.length
    :weeks => time.days_between(served, date) >= notice.length * 7
    :months => months > notice.length
      or (months == notice.length and (date.day >= served.day or is_month_end(date)))
  }
}

// It goes a year past today and the last review, by when any notice has run out.
pub fn horizon(case: Case) -> Date {
  after(max(case.today, case.lease.terms.reviews.last()?.date else case.today), 365)
}

pub fn walk(case: Case) -> Walk {
  (terms, payments) = (case.lease.terms, case.lease.payments)
  var now = Position { rent: terms.rent.units, carried: 0, reviewed: terms.start }
  var due = terms.rent.units, rolled_in = List<Proposal>()
  var proposed: Proposal? = none, regular = terms.rent.units, walked = Walk {}
  for date in after(terms.start, -100).through(horizon(case)) {
    if terms.last_day is some(last) and date > last { break }
    if payments.regular.get(date.year_month()) is some(amount) { regular = amount.units }
    for entry in terms.reviews {
      if entry.date == date and walked.stopped_at is none {
        if proposed is some(missed) and terms.missed_reviews is :count {
          now = Position { rent: missed.new_rent, carried: missed.carried, reviewed: missed.review }
          rolled_in.push(missed)
        }

        proposed = propose(terms, case.index.figures, now, due, entry)
        if proposed is none { walked.stopped_at = date }
      }
    }

    if date < terms.start or not is_rent_day(terms, date) { continue }
    if proposed is some(next)
        and (next.new_rent <= due
          or (next.served is some(served) and has_run_out(terms.notice, served, date))) {
      now = Position { rent: next.new_rent, carried: next.carried, reviewed: next.review }
      due = next.new_rent
      walked.started.push(Started {
        on: date,
        proposal: next,
        rolled_in: replace(edit rolled_in, []),
      })

      proposed = none
    }

    paid = payments.one_off.get(date.year_month())?.units else regular
    walked.months.push(Month { date, due, paid })
  }

  walked
}

// The months in the balance: the tenancy's, and any other that was entered, for which nothing is
// due.
fn listed(case: Case, walked: Walk, until: Date) -> List<Month> {
  var months = copy walked.months
  for entered, paid in case.lease.payments.one_off {
    var date = entered.first_day()
    while not is_rent_day(case.lease.terms, date) { date = after(date, 1) }
    if not walked.months.any(it => it.date == date) {
      months.push(Month { date, due: 0, paid: paid.units })
    }
  }

  months.filter(it => it.date <= until).sorted_by(it => it.date)
}

pub data Offer { started: Started, serve_by: Date }

// What the page should say today.
pub data Outlook {
  months: List<Month>,
  listed: List<Month>,
  rent: Int,
  balance: Int,
  is_provisional: Bool,
  stopped_at: Date?,
  started: List<Started>,
  scheduled: Started?,
  offer: Offer?,
}

pub fn outlook(case: Case) -> Outlook {
  walked = walk(case)
  months = walked.months.filter(it => it.date <= case.today)
  in_balance = listed(case, walked, case.today)
  Outlook {
    months,
    listed: in_balance,
    rent: months.last()?.due else case.lease.terms.rent.units,
    balance: in_balance.sum(it => it.due - it.paid),
    is_provisional: walked.stopped_at is some(stopped) and months.any(it => it.date >= stopped),
    stopped_at: walked.stopped_at,
    started: walked.started,
    scheduled: walked.started.first_where(
      it => it.on > case.today and it.proposal.new_rent != it.proposal.due
    ),
    offer: first_offer(case),
  }
}

pub fn last_day_to_serve(case: Case, rent_day: Date) -> Date {
  var served = rent_day
  while not has_run_out(case.lease.terms.notice, served, rent_day) { served = after(served, -1) }
  served
}

// Serves each notice that's missing today, and walks the tenancy again to see if a rise follows.
fn first_offer(case: Case) -> Offer? {
  for at, entry in case.lease.terms.reviews {
    if entry.notice_served is not none { continue }
    var supposed = copy case
    supposed.lease.terms.reviews[at].notice_served = case.today
    started =
      walk(supposed).started.first_where(it => it.proposal.review == entry.date) else continue
    if started.proposal.new_rent <= started.proposal.due { continue }
    return Offer { started, serve_by: last_day_to_serve(case, started.on) }
  }

  none
}

// Of a scheduled change and an offered rise, the headlines give the one whose review comes first.
pub fn Outlook.next_change(self) -> Started? {
  offered = @offer?.started else return @scheduled
  if @scheduled is some(other) and other.proposal.review < offered.proposal.review {
    other
  } else {
    offered
  }
}

// The rent in each month to date, had every notice gone out a year early and named no rent.
pub fn on_time_rents(case: Case) -> List<Int> {
  var supposed = copy case
  for at, entry in case.lease.terms.reviews {
    supposed.lease.terms.reviews[at].notice_served = after(entry.date, -365)
    supposed.lease.terms.reviews[at].noticed_rent = none
  }

  walk(supposed).months.filter(it => it.date <= case.today).map(it => it.due)
}

test "the ledger agrees with a day-by-day model" (seed: u32) {
  case = drawn.of_each_kind(seed)
  schedule = case.account().schedule
  walked = walk(case)
  for until in [case.today, horizon(case)] {
    ledger = Ledger(schedule, case.lease.payments, until)
    expected = listed(case, walked, until)
    expect ledger.months_in_balance.map(it => Month {
      date: it.date,
      due: it.due.units,
      paid: it.paid.units,
    }) == expected

    expect ledger.months_in_balance.map(it => it.is_outside)
      == expected.map(it => not walked.months.has(it))
    expect ledger.balance.units == expected.sum(it => it.due - it.paid)
  }
}

test "the rent now, the new rent and its dates agree with the model" (seed: u32) {
  case = drawn.of_each_kind(seed)
  (shown, expected) = (case.account(), outlook(case))
  expect shown.rent_now().units == expected.rent
  expect shown.is_balance_provisional() == expected.is_provisional
  expect shown.new_rent().map(it => (it.rent.units, it.first_payable))
    == expected.next_change().map(it => (it.proposal.new_rent, it.on))
  expect shown.awaiting_notice()?.entry.date == expected.offer?.started.proposal.review
  if shown.awaiting_notice() is some(review) and expected.offer is some(offer) {
    is_on_time = not walk(case).months.any(it => review.entry.date <= it.date < offer.started.on)
    expect shown.standing(review)
      == if is_on_time {
        :notice_due(offer.serve_by, offer.started.on)
      } else {
        :missed(offer.serve_by, offer.started.on)
      }
  }
}

// A comparison shows nothing about a case that's never drawn.
test "the drawn leases reach each kind of outcome" {
  cases = List.filled_by(300, seed => drawn.on_any_day(u32(seed)))
  outlooks = cases.map(outlook)
  proposals = outlooks.flat_map(it => it.started.map(each => each.proposal))
  expect outlooks.count(it => it.offer is not none) >= 30
  expect outlooks.count(it => it.scheduled is not none) >= 30
  expect outlooks.count(it => it.is_provisional) >= 10
  expect outlooks.count(it => it.balance > 0) >= 30 and outlooks.count(it => it.balance < 0) >= 30
  expect outlooks.any(it => it.months.is_empty())
  expect cases.any(it => it.lease.terms.has_ended(it.today))
  expect cases.any(it => outlook(it).offer?.started.on == it.today)
  expect proposals.count(it => it.carried > 0) >= 30
  expect proposals.count(it => it.rate > it.change) >= 30
  expect proposals.count(it => it.new_rent < it.old_rent) >= 10
  expect proposals.count(it => it.old_rent < it.new_rent < it.full_rent) >= 10
  expect proposals.count(it => it.old_rent == it.new_rent < it.full_rent) >= 10
}

test "the drawn leases have months that were entered before and after their tenancies" {
  var before = 0, later = 0
  for seed in 0..300 {
    case = drawn.on_any_day(u32(seed))
    for it in listed(case, walk(case), case.today).filter(it => it.due == 0) {
      if it.date < case.lease.terms.start { before += 1 } else { later += 1 }
    }
  }

  expect before >= 30 and later >= 10
}

test "the drawn leases reach each way in which a missed review can count" {
  cases = List.filled_by(300, seed => drawn.on_any_day(u32(seed)).where_missed(:count))
  started = cases.flat_map(it => walk(it).started)
  proposals = started.map(it => it.proposal)
  expect started.count(it => it.rolled_in.size > 1) >= 30
  expect proposals.count(it => it.due < it.new_rent <= it.full_rent < it.old_rent) >= 3
  expect proposals.any(it => it.new_rent < it.due < it.old_rent)
  expect proposals.count(it => it.new_rent < min(it.old_rent, it.full_rent)) >= 10
  expect cases.count(case => walk(case).started.flat_map(it => it.rolled_in).any(rolled => {
    case.lease.terms.reviews.any(
      it => it.date == rolled.review
        and (it.noticed_rent?.units else rolled.new_rent) < rolled.new_rent
    )
  })) >= 10
}

test "the drawn leases reach each way in which a rent is rounded to pounds" {
  cases = List.filled_by(300, seed => drawn.on_any_day(u32(seed)).rounded_to(:pound))
  proposals = cases.flat_map(it => walk(it).started.map(each => each.proposal))
  expect proposals.count(it => it.old_rent < it.penny_rent < it.full_rent) >= 30
  expect proposals.count(it => it.penny_rent < it.full_rent < it.old_rent) >= 3
  expect proposals.count(it => it.penny_rent - it.full_rent >= 50) >= 30
  expect proposals.count(it => it.penny_rent == it.old_rent and it.old_rent % 100 > 0) >= 3
  expect proposals.any(it => it.penny_rent != it.full_rent and it.full_rent % 100 > 0)
}
