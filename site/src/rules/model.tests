// Compares the rules with a slow model that walks through a tenancy one day at a time.
import random
import time { Date }
import ../helpers { day, month }
import ./calendar { NoticePeriod }
import ./clause { Clause }
import ./lease { ReviewDate, Terms }
import ./ledger { Ledger }
import ./payments { Payments }
import ./review { Figures }
import ./schedule { Schedule }
import ./units { Hundredths, Points, Pounds }

const days_walked = 1500

fn after(date: Date, days: Int) -> Date { date.plus_days(days) else panic("it's in range") }

fn random_terms(edit dice: random.Rng) -> Terms {
  start = after(day("2020-01-25"), dice.below(10))
  var reviews = List<ReviewDate>(), date = start
  for _ in 0..6 {
    date = after(date, dice.between(1, 400))
    served = after(date, dice.between(-90, 120))
    reviews.push(ReviewDate { date, notice_served: if dice.below(4) > 0 { served } else { none } })
  }

  clause = Clause {
    floor: if dice.below(2) > 0 { Hundredths.units(dice.below(300)) } else { none },
    cap: if dice.below(4) > 0 { Hundredths.units(dice.between(300, 700)) } else { none },
    carries_excess: dice.below(2) > 0,
    precision: :two_places,
  }

  Terms {
    start,
    last_day: if dice.below(4) > 0 { none } else { after(date, dice.below(200)) },
    rent: Pounds.units(dice.between(30_000, 300_000)),
    clause,
    lag: dice.below(4),
    notice: NoticePeriod { length: dice.below(90), unit: :days },
    reviews,
  }
}

fn random_figures(edit dice: random.Rng) -> Figures {
  var figures = Figures(), tenths = 1000
  for published in month("2019-01").through(month("2028-12")) {
    tenths += dice.between(-12, 22)
    if dice.below(20) > 0 { figures[published] = Points.units(tenths * 100) }
  }

  figures
}

// The rent is in pence, and what's carried is in hundredths of a percent.
data Position { rent: Int, carried: Int, reviewed: Date }

fn rounded(top: Int, bottom: Int) -> Int {
  (F64(top) / F64(bottom)).round().to_int() else panic("it's in range")
}

fn reviewed(terms: Terms, figures: Figures, now: Position, date: Date) -> Position? {
  base = try figures.get((try now.reviewed.plus_months(-terms.lag)).year_month())
  latest = try figures.get((try date.plus_months(-terms.lag)).year_month())
  wanted = rounded((latest.units - base.units) * 10_000, base.units) + now.carried
  cap = terms.clause.cap?.units else 1_000_000
  rate = wanted.clamp(terms.clause.floor?.units else -10_000, cap)
  var rise = rounded(now.rent * rate, 10_000)
  if rise * 10_000 > now.rent * cap { rise -= 1 }
  carried = if terms.clause.carries_excess { max(0, wanted - cap) } else { 0 }
  Position { rent: now.rent + rise, carried, reviewed: date }
}

fn rents_due(terms: Terms, figures: Figures) -> List<(Date, Int)> {
  var now = Position { rent: terms.rent.units, carried: 0, reviewed: terms.start }
  var proposed: Position? = now, served: Date? = none
  var due = List<(Date, Int)>()
  for date in terms.start.through(after(terms.start, days_walked)) {
    if terms.last_day is some(last) and date > last { break }
    for entry in terms.reviews {
      if entry.date == date and proposed is not none {
        proposed = reviewed(terms, figures, now, date)
        served = entry.notice_served
      }
    }

    is_month_end = after(date, 1).day == 1
    if date.day == terms.start.day or (is_month_end and date.day < terms.start.day) {
      has_run_out = served is some(given) and time.days_between(given, date) >= terms.notice.length
      if proposed is some(next) and (has_run_out or next.rent <= now.rent) { now = next }
      due.push((date, now.rent))
    }
  }

  due
}

test "the ledger agrees with a day-by-day model" (seed: u32) {
  var dice = random.new(seed)
  terms = random_terms(edit dice)
  figures = random_figures(edit dice)
  ledger = Ledger(Schedule(terms, figures), Payments {}, after(terms.start, days_walked))
  expected = rents_due(terms, figures)
  expect ledger.lines.map(line => (line.date, line.due.units)) == expected
  expect ledger.balance.units == expected.sum(((_, rent)) => rent - terms.rent.units)
}
