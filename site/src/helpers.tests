import time { Date, YearMonth }
import ./rules/account { Account }
import ./rules/calendar { Day }
import ./rules/clause { Clause }
import ./rules/lease { ReviewDate, Terms }
import ./rules/payments { Payments }
import ./rules/portfolio { Lease, Portfolio, PriceIndex }
import ./rules/review { Figures }
import ./rules/units { Figure }

pub fn day(text: Str) -> Day { Date.parse(text) else panic("that isn't a date") }

pub fn month(text: Str) -> YearMonth { YearMonth.parse(text) else panic("that isn't a month") }

// Figures for each February from 2020 on. None leaves a year out.
pub fn februaries(levels: [Figure?]) -> Figures {
  var figures = Figures()
  for year, level in levels {
    if level is some(figure) { figures[month("{2020 + year}-02")] = figure }
  }

  figures
}

// A lease at £1,000 from 1 April 2020, with a review each April and a month's notice. Each text is
// the day on which that year's notice was served, or is empty if it wasn't.
pub fn april_lease(clause: Clause, notices: [Str]) -> Terms {
  var reviews = List<ReviewDate>()
  for year, notice in notices {
    notice_served: Day? = if notice.is_empty() { none } else { day(notice) }
    reviews.push(ReviewDate { date: day("{2021 + year}-04-01"), notice_served })
  }

  Terms { start: day("2020-04-01"), rent: 1000, clause, reviews }
}

pub fn account_of(
  terms: Terms,
  figures: Figures,
  today: Str,
  payments: Payments = Payments {},
) -> Account {
  lease = Lease { id: 1, name: "Flat 1", tenant: "Ann Lee", index: 1, terms, payments }
  Account(lease, PriceIndex { id: 1, name: "CPI", figures }, day(today))
}

// Flat 1 is £1,000 from October 2023, and rises to £1,040, £1,081.60 and £1,125. Each notice was on
// time and has no rent recorded, and each rise has been paid.
pub fn flat_one() -> Portfolio {
  terms = Terms {
    start: day("2023-10-01"),
    rent: 1000,
    clause: Clause { floor: 1, cap: 5 },
    reviews: [2024, 2025, 2026].map(year => ReviewDate {
      date: day("{year}-10-01"),
      notice_served: day("{year}-09-01"),
    }),
  }

  var payments = Payments {}, figures = Figures()
  payments.regular[month("2024-10")] = 1040
  payments.regular[month("2025-10")] = 1081.60
  payments.regular[month("2026-10")] = 1125
  levels: List<Figure> = [100, 104, 108.16, 112.5]
  for year, level in levels { figures[month("{2023 + year}-08")] = level }
  Portfolio {
    leases: [Lease { id: 1, name: "Flat 1", index: 1, terms, payments }],
    indexes: [PriceIndex { id: 1, name: "CPI", figures }],
  }
}

// Flat 3 is £1,000 from October 2023, and its missed reviews count. The levels are for each August
// from 2023, and each text is the day of that year's notice, or is empty if there wasn't one.
pub fn flat_three(
  notices: [Str] = ["", "", ""],
  levels: [Figure?] = [100, 110, 114.4, 117.832],
) -> Portfolio {
  var reviews = List<ReviewDate>(), figures = Figures()
  for year, notice in notices {
    notice_served: Day? = if notice.is_empty() { none } else { day(notice) }
    reviews.push(ReviewDate { date: day("{2024 + year}-10-01"), notice_served })
  }

  for year, level in levels {
    if level is some(figure) { figures[month("{2023 + year}-08")] = figure }
  }

  terms = Terms {
    start: day("2023-10-01"),
    rent: 1000,
    clause: Clause { floor: 1, cap: 5 },
    missed_reviews: :count,
    reviews,
  }

  Portfolio {
    leases: [Lease { id: 1, name: "Flat 3", index: 1, terms }],
    indexes: [PriceIndex { id: 1, name: "CPI", figures }],
  }
}

// Flat 4 is £865 from October 2023, and its new rents are in whole pounds. The levels are for each
// August from 2023. Each notice was on time and has no rent recorded, and no rise has been paid.
pub fn flat_four(levels: [Figure?] = [100, 103.2, 106.4, 108.7]) -> Portfolio {
  var saved = flat_three(["2024-09-01", "2025-09-01", "2026-09-01"], levels: levels)
  saved.leases[0].name = "Flat 4"
  saved.leases[0].terms = Terms {
    ..saved.leases[0].terms,
    rent: 865,
    clause: Clause { floor: 1, cap: 5, precision: :one_place, rounding: :pound },
    missed_reviews: :lapse,
  }

  saved
}
