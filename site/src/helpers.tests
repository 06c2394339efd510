// Dates, leases and portfolios for the tests.
import time { Date, YearMonth }
import ./rules/account { Account }
import ./rules/calendar { Day }
import ./rules/clause { Clause }
import ./rules/lease { ReviewDate, Terms }
import ./rules/payments { Payments }
import ./rules/portfolio { Lease, Portfolio, PriceIndex }
import ./rules/review { Figures }
import ./rules/units { Figure, Payment, Pounds, Rent }
import ./words/show

pub fn day(text: Str) -> Day { Date.parse(text) else panic("that isn't a date") }

pub fn month(text: Str) -> YearMonth { YearMonth.parse(text) else panic("that isn't a month") }

pub fn money(pence: Int) -> Text { show.money(Pounds.units(pence)) }

// A figure for the same month of each year. None leaves a year out.
fn yearly_figures(first: YearMonth, levels: [Figure?]) -> Figures {
  var figures = Figures()
  for years, level in levels {
    if level is some(figure) {
      figures[YearMonth { ..first, year: first.year + years }] = figure
    }
  }

  figures
}

// A review on each anniversary of `start`. Each text is the day on which that year's notice was
// served, or is empty if it wasn't.
fn yearly_reviews(start: Day, notices: [Str]) -> List<ReviewDate> {
  List.filled_by(notices.size, at => ReviewDate {
    date: Date { ..start, year: start.year + at + 1 },
    notice_served: if notices[at].is_empty() { none } else { day(notices[at]) },
  })
}

pub fn februaries(levels: [Figure?]) -> Figures { yearly_figures(month("2020-02"), levels) }

// A lease at £1,000 from 1 April 2020, with a review each April and a month's notice.
pub fn april_lease(clause: Clause, notices: [Str]) -> Terms {
  start = day("2020-04-01")
  Terms { start, rent: 1000, clause, reviews: yearly_reviews(start, notices) }
}

pub fn account_of(
  terms: Terms,
  figures: Figures,
  today: Str,
  payments: Payments = Payments {},
) -> Account {
  lease = Lease { id: 1, name: "Flat 1", tenant: "Ann Lee", index: 1, terms, payments }
  Account(lease, PriceIndex { id: 1, name: "CPI", figures }, day(today))
}

// The flats below are let from 1 October 2023, and reviewed each October with a month's notice.
// Each follows CPI, whose levels are for each August from 2023.
fn october_flat(
  name: Str,
  terms: Terms,
  levels: [Figure?],
  payments: Payments = Payments {},
) -> Portfolio {
  Portfolio {
    leases: [Lease { id: 1, name, index: 1, terms, payments }],
    indexes: [PriceIndex { id: 1, name: "CPI", figures: yearly_figures(month("2023-08"), levels) }],
  }
}

fn october_lease(rent: Rent, clause: Clause, notices: [Str]) -> Terms {
  start = day("2023-10-01")
  Terms { start, rent, clause, reviews: yearly_reviews(start, notices) }
}

pub const timely_notices: [Str; 3] = ["2024-09-01", "2025-09-01", "2026-09-01"]

// The tenant's regular payment changes to the next of these amounts each October, from 2024.
pub fn paid_each_october(amounts: [Payment]) -> Payments {
  var payments = Payments {}
  for years, amount in amounts { payments.regular[month("{2024 + years}-10")] = amount }
  payments
}

// Flat 1 is £1,000, and rises to £1,040, £1,081.60 and £1,125. Each rise has been paid.
pub fn paid_up_flat() -> Portfolio {
  terms = october_lease(1000, Clause { floor: 1, cap: 5 }, timely_notices)
  october_flat("Flat 1", terms, [100, 104, 108.16, 112.5], paid_each_october([1040, 1081.60, 1125]))
}

// Flat 3 is £1,000, and its missed reviews count. It has had no notices, unless some are given.
pub fn missed_review_flat(
  notices: [Str] = ["", "", ""],
  levels: [Figure?] = [100, 110, 114.4, 117.832],
) -> Portfolio {
  terms = october_lease(1000, Clause { floor: 1, cap: 5 }, notices)
  october_flat("Flat 3", Terms { ..terms, missed_reviews: :count }, levels)
}

// Flat 4 is £865, and rises in whole pounds to £893, £921 and £941. No rise has been paid.
pub fn whole_pound_flat(levels: [Figure?] = [100, 103.2, 106.4, 108.7]) -> Portfolio {
  clause = Clause { floor: 1, cap: 5, precision: :one_place, rounding: :pound }
  october_flat("Flat 4", october_lease(865, clause, timely_notices), levels)
}
