// Three made-up flats for a first visit. They're dated back from today, so that one review has
// always just been missed, and another is always short of a figure.
import ./calendar { Day, NoticePeriod, days_after }
import ./clause { Clause }
import ./lease { ReviewDate, Terms }
import ./payments { Payments }
import ./portfolio { IndexId, Lease, Portfolio, PriceIndex }
import ./review { Figures }
import ./units { Payment, Points }

const cpi: IndexId = 1
const rpi: IndexId = 2

pub fn three_flats(today: Day) -> Portfolio {
  var consumer = made_up_figures(today, 108.6, [3, 8, 11, 8, 4, 2, 1, 2, 4, 3])
  _ = consumer.swap_remove(calendar.months_before(today, 4))
  retail = made_up_figures(today, 293.1, [4, 10, 13, 12, 8, 3, 1, 4, 5, 4])
  Portfolio {
    leases: [garden_flat(today), wharf_house(today), attic(today)],
    indexes: [
      PriceIndex { id: cpi, name: "Example CPI", figures: consumer, is_example: true },
      PriceIndex { id: rpi, name: "Example RPI", figures: retail, is_example: true },
    ],
  }
}

// Each yearly rate of inflation lasts for six months, and the figures end two months ago.
fn made_up_figures(today: Day, first_level: F64, yearly_rates: [Int]) -> Figures {
  count = yearly_rates.size * 6
  var figures = Figures(), level = first_level
  for month in 0..count {
    tenths = (level * 10.0).round().to_int() else panic("the level is a small number")
    figures[calendar.months_before(today, count + 1 - month)] = Points.units(tenths * 100)
    level *= 1.0 + F64(yearly_rates[month / 6]) / 1200.0
  }

  figures
}

// The excess is carried forward, and the tenant hasn't caught up with the last rise.
fn garden_flat(today: Day) -> Lease {
  start = months_ago(today, 53)
  clause = Clause { floor: 1, cap: 5, carries_excess: true, precision: :two_places }
  Lease {
    id: 1,
    name: "Garden Flat, Alma Road",
    tenant: "Priya Nair",
    index: cpi,
    terms: Terms {
      start,
      rent: 950,
      clause,
      lag: 3,
      reviews: anniversaries(start, [35, 35, 35, 35, none]),
    },
    payments: standing_orders(start, [(12, 997.50), (27, 1047.37), (36, 1099.73)]),
    is_example: true,
  }
}

// The first rise was charged above the cap, and the latest review has been missed.
fn wharf_house(today: Day) -> Lease {
  start = months_ago(today, 40)
  terms = Terms {
    start,
    rent: 1250,
    clause: Clause { floor: 3, cap: 7, precision: :one_place },
    lag: 4,
    notice: NoticePeriod { length: 2, unit: :months },
    reviews: anniversaries(start, [65, 65, none, none]),
  }

  payments = standing_orders(start, [(12, 1375), (24, 1377.63)])
  Lease {
    id: 2,
    name: "2B Wharf House",
    tenant: "Tom Okafor",
    index: rpi,
    terms,
    payments,
    is_example: true,
  }
}

// There's no cap, one notice was late, and the latest review's figure is missing.
fn attic(today: Day) -> Lease {
  start = months_ago(today, 38)
  terms = Terms {
    start,
    rent: 725,
    clause: Clause { floor: 0 },
    notice: NoticePeriod { length: 1, unit: :weeks },
    reviews: anniversaries(start, [-70, 10, none, none]),
  }

  payments = standing_orders(start, [(15, 758.43), (24, 769.57)])
  Lease {
    id: 3,
    name: "The Attic, Kiln Lane",
    tenant: "Morag Bell",
    index: cpi,
    terms,
    payments,
    is_example: true,
  }
}

fn months_ago(today: Day, count: Int) -> Day { calendar.months_before(today, count).first_day() }

// Each number is how many days ahead of that year's review its notice was served.
fn anniversaries(start: Day, days_ahead: [Int?]) -> List<ReviewDate> {
  List.filled_by(days_ahead.size, year => {
    date = calendar.rent_day(start, 12 * (year + 1))
    notice_served: Day? = if days_ahead[year] is some(days) {
      days_after(date, -days)
    } else {
      none
    }

    ReviewDate { date, notice_served }
  })
}

fn standing_orders(start: Day, changes: [(Int, Payment)]) -> Payments {
  Payments {
    regular: Map.of(
      changes,
      ((from, amount)) => (calendar.rent_day(start, from).year_month(), amount),
    ),
  }
}
