import time { Date, YearMonth }
import ./rules/account { Account }
import ./rules/calendar { Day }
import ./rules/clause { Clause }
import ./rules/lease { ReviewDate, Terms }
import ./rules/payments { Payments }
import ./rules/portfolio { Lease, PriceIndex }
import ./rules/review { Figures }
import ./rules/units { Figure }

pub fn day(text: Str) -> Day { Date.parse(text) else panic("that isn't a date") }

pub fn month(text: Str) -> YearMonth { YearMonth.parse(text) else panic("that isn't a month") }

// Figures for each February from 2020 on. None leaves a year out.
pub fn februaries(levels: [Figure?]) -> Figures {
  var figures = Figures()
  for year, level in levels {
    if level is some(figure) { figures[month("{2020 + year}-02")] = figure }
  }

  figures
}

// A lease at £1,000 from 1 April 2020, with a review each April and a month's notice. Each text is
// the day on which that year's notice was served, or is empty if it wasn't.
pub fn april_lease(clause: Clause, notices: [Str]) -> Terms {
  var reviews = List<ReviewDate>()
  for year, notice in notices {
    notice_served: Day? = if notice.is_empty() { none } else { day(notice) }
    reviews.push(ReviewDate { date: day("{2021 + year}-04-01"), notice_served })
  }

  Terms { start: day("2020-04-01"), rent: 1000, clause, reviews }
}

pub fn account_of(
  terms: Terms,
  figures: Figures,
  today: Str,
  payments: Payments = Payments {},
) -> Account {
  lease = Lease { id: 1, name: "Flat 1", tenant: "Ann Lee", index: 1, terms, payments }
  Account(lease, PriceIndex { id: 1, name: "CPI", figures }, day(today))
}
