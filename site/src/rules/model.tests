// A slow model that walks through a tenancy one day at a time. It calls none of the rules, and has
// its own calendar and rounding. Money is in pence, and rates are in millionths of a percent.
import time { Date }
import ./calendar { NoticePeriod }
import ./drawn { Case, after }
import ./lease { Terms }
import ./ledger { Ledger }
import ./review { Figures }

const hundred_percent = 100_000_000

data Position { rent: Int, carried: Int, reviewed: Date }

pub data Proposal {
  review: Date,
  served: Date?,
  base: Int,
  latest: Int,
  change: Int,
  rate: Int,
  carried: Int,
  old_rent: Int,
  new_rent: Int,
}

pub data Started { on: Date, proposal: Proposal }
pub data Month { date: Date, due: Int, paid: Int }
pub data Walk { months: List<Month> = [], started: List<Started> = [], stopped_at: Date? = none }

fn rounded(top: Int, bottom: Int) -> Int {
  size = top.abs() / bottom + if top.abs() % bottom * 2 >= bottom { 1 } else { 0 }
  if top < 0 { -size } else { size }
}

fn figure_for(terms: Terms, figures: Figures, date: Date) -> Int? {
  var in_month = date
  for _ in 0..terms.lag { in_month = after(in_month, -in_month.day) }
  figures.get(in_month.year_month())?.units
}

fn propose(terms: Terms, figures: Figures, now: Position, date: Date, served: Date?) -> Proposal? {
  base = try figure_for(terms, figures, now.reviewed)
  latest = try figure_for(terms, figures, date)
  parts = match terms.clause.precision {
    :one_place => 1000
    :two_places => 10_000
    :six_places => 100_000_000
  }

  change = rounded((latest - base) * parts, base) * (hundred_percent / parts)
  cap = (terms.clause.cap?.units else 1_000_000) * 10_000
  rate = (change + now.carried).clamp((terms.clause.floor?.units else -10_000) * 10_000, cap)
  var rise = rounded(now.rent * rate, hundred_percent)
  if rise * hundred_percent > now.rent * cap { rise -= 1 }
  Proposal {
    review: date,
    served,
    base,
    latest,
    change,
    rate,
    carried: if terms.clause.carries_excess { max(0, change + now.carried - cap) } else { 0 },
    old_rent: now.rent,
    new_rent: now.rent + rise,
  }
}

fn is_month_end(date: Date) -> Bool { after(date, 1).day == 1 }

pub fn has_run_out(notice: NoticePeriod, served: Date, date: Date) -> Bool {
  months = (date.year - served.year) * 12 + date.month - served.month
  match notice.unit {
    :days => time.days_between(served, date) >= notice.length
    :weeks => time.days_between(served, date) >= notice.length * 7
    :months => months > notice.length
      or (months == notice.length and (date.day >= served.day or is_month_end(date)))
  }
}

// It goes a year past today and the last review, by when any notice has run out.
pub fn horizon(case: Case) -> Date {
  after(max(case.today, case.lease.terms.reviews.last()?.date else case.today), 365)
}

pub fn walk(case: Case) -> Walk {
  (terms, payments) = (case.lease.terms, case.lease.payments)
  var now = Position { rent: terms.rent.units, carried: 0, reviewed: terms.start }
  var proposed: Proposal? = none, regular = terms.rent.units, walked = Walk {}
  for date in after(terms.start, -100).through(horizon(case)) {
    if terms.last_day is some(last) and date > last { break }
    if payments.regular.get(date.year_month()) is some(amount) { regular = amount.units }
    for entry in terms.reviews {
      if entry.date == date and walked.stopped_at is none {
        proposed = propose(terms, case.index.figures, now, date, entry.notice_served)
        if proposed is none { walked.stopped_at = date }
      }
    }

    is_rent_day = date.day == terms.start.day or (is_month_end(date) and date.day < terms.start.day)
    if date < terms.start or not is_rent_day { continue }
    if proposed is some(next)
        and (next.new_rent <= now.rent
          or (next.served is some(served) and has_run_out(terms.notice, served, date))) {
      now = Position { rent: next.new_rent, carried: next.carried, reviewed: next.review }
      walked.started.push(Started { on: date, proposal: next })
      proposed = none
    }

    paid = payments.one_off.get(date.year_month())?.units else regular
    walked.months.push(Month { date, due: now.rent, paid })
  }

  walked
}

test "the ledger agrees with a day-by-day model" (seed: u32) {
  case = drawn.on_any_day(seed)
  schedule = case.account().schedule
  walked = walk(case)
  for until in [case.today, horizon(case)] {
    ledger = Ledger(schedule, case.lease.payments, until)
    expected = walked.months.filter(it => it.date <= until)
    expect ledger.lines.map(it => Month { date: it.date, due: it.due.units, paid: it.paid.units })
      == expected
    expect ledger.balance.units == expected.sum(it => it.due - it.paid)
  }
}
