// Leases drawn at random, for the tests that compare the page with the model.
import random
import time { Date }
import ../helpers { day }
import ./account { Account }
import ./calendar { Day, NoticePeriod }
import ./clause { Clause, Precision, Rounding }
import ./lease { MissedReviews, ReviewDate, Terms }
import ./payments { Payments }
import ./portfolio { Lease, PriceIndex }
import ./review { Figures }
import ./units { Hundredths, Points, Pounds }

pub data Case { lease: Lease, index: PriceIndex, today: Day }

pub fn Case.account(self) -> Account { Account(@lease, @index, @today) }

// A drawn lease's missed reviews lapse, until this says otherwise.
pub fn Case.where_missed(self, choice: MissedReviews) -> Case {
  var changed = copy self
  changed.lease.terms.missed_reviews = choice
  changed
}

// A drawn lease's new rents are to the penny, until this says otherwise.
pub fn Case.rounded_to(self, choice: Rounding) -> Case {
  var changed = copy self
  changed.lease.terms.clause.rounding = choice
  changed
}

pub fn after(date: Date, days: Int) -> Date { date.plus_days(days) else panic("it's in range") }

pub fn on_any_day(seed: u32) -> Case {
  var dice = random.new(seed)
  today = after(day("2023-12-25"), dice.below(500))
  draw(edit dice, today)
}

// The test that calls this runs once for each way of treating missed reviews and of rounding.
pub fn of_each_kind(seed: u32) -> Case {
  on_any_day(seed).where_missed(each(:lapse, :count)).rounded_to(each(:penny, :pound))
}

pub fn on_day(seed: u32, today: Day) -> Case {
  var dice = random.new(seed)
  draw(edit dice, today)
}

fn draw(edit dice: random.Rng, today: Day) -> Case {
  terms = random_terms(edit dice, today)
  var payments = random_payments(edit dice, terms)
  figures = random_figures(edit dice, terms, today)

  // Some months are entered around each end of the tenancy.
  for end in [terms.start, terms.last_day else today] {
    for _ in 0..dice.below(3) {
      month = after(end, dice.between(-100, 100)).year_month()
      payments.one_off[month] = if dice.below(4) > 0 { terms.rent } else { 0 }
    }
  }

  Case {
    lease: Lease { id: 1, name: "Flat 1", tenant: "Ann Lee", index: 1, terms, payments },
    index: PriceIndex { id: 1, name: "CPI", figures },
    today,
  }
}

// Mistakes gather at the end of a month, and where today is a rent day.
fn random_start(edit dice: random.Rng, today: Day) -> Day {
  date = after(today, dice.between(-1500, 60))
  match dice.below(3) {
    0 => date.with_day(dice.between(28, 31))
    1 => date.with_day(today.day)
    else => date
  }
}

fn random_terms(edit dice: random.Rng, today: Day) -> Terms {
  start = random_start(edit dice, today)
  rent = dice.between(30_000, 300_000)
  var reviews = List<ReviewDate>(), date = start
  for _ in 0..dice.between(3, 8) {
    date = after(date, dice.between(1, 400))
    if dice.below(2) > 0 and date.with_day(start.day) > date { date = date.with_day(start.day) }
    served = after(date, dice.between(-90, 120))

    // Only a restored backup can have a notice that's dated after today.
    is_served = if served <= today { dice.below(4) > 0 } else { dice.below(4) == 0 }

    // A notice may name more than the lease allows, or less, or even less than the old rent.
    named = Pounds.units(rent * dice.between(980, 1150) / 1000)
    reviews.push(ReviewDate {
      date,
      notice_served: if is_served { served } else { none },
      noticed_rent: if is_served and dice.below(2) > 0 { named } else { none },
    })
  }

  Terms {
    start,
    last_day: if dice.below(4) > 0 { none } else { after(date, dice.below(200)) },
    rent: Pounds.units(rent),
    clause: random_clause(edit dice),
    lag: if dice.below(4) > 0 { dice.below(4) } else { dice.below(25) },
    notice: random_notice(edit dice),
    reviews,
  }
}

fn random_clause(edit dice: random.Rng) -> Clause {
  floor = if dice.below(4) > 0 { dice.below(300) } else { 0 }
  Clause {
    floor: if dice.below(2) > 0 { Hundredths.units(floor) } else { none },
    cap: if dice.below(4) > 0 { Hundredths.units(floor + dice.below(700)) } else { none },
    carries_excess: dice.below(2) > 0,
    precision: Precision.all[dice.below(Precision.all.size)],
  }
}

fn random_notice(edit dice: random.Rng) -> NoticePeriod {
  match dice.below(4) {
    0 => NoticePeriod { length: dice.below(90), unit: :days }
    1 => NoticePeriod { length: dice.below(13), unit: :weeks }
    else => NoticePeriod { length: dice.below(4), unit: :months }
  }
}

// Some indexes have gaps, and some stop at the last month that could have been published.
fn random_figures(edit dice: random.Rng, terms: Terms, today: Day) -> Figures {
  last = if dice.below(3) > 0 { after(terms.start, 3200) } else { after(today, -31) }
  has_gaps = dice.below(2) > 0
  var figures = Figures(), thousandths = 100_000
  for published in after(terms.start, -800).year_month().through(last.year_month()) {
    thousandths += dice.between(-1200, 2200)
    if not has_gaps or dice.below(20) > 0 { figures[published] = Points.units(thousandths) }
  }

  figures
}

// They're entered in no order, and some are for months outside the tenancy.
fn random_payments(edit dice: random.Rng, terms: Terms) -> Payments {
  var payments = Payments {}
  for _ in 0..dice.below(8) {
    month = after(terms.start, dice.between(-60, 1500)).year_month()
    amount = if dice.below(5) > 0 { terms.rent.units + dice.between(-5000, 30_000) } else { 0 }
    if dice.below(2) > 0 {
      payments.regular[month] = Pounds.units(amount)
    } else {
      payments.one_off[month] = Pounds.units(amount)
    }
  }

  payments
}
