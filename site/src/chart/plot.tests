import ../helpers { account_of, april_lease, februaries, month }
import ../rules/clause { Clause }
import ../rules/drawn
import ../rules/on_time
import ../rules/payments { Payments }

// There are 20 months, each 5 wide. The scale runs from £980 to £1,220.
fn sample(payments: Payments = Payments {}) -> Plot {
  var figures = februaries([100, 120])
  figures[month("2020-03")] = 104
  Plot(account_of(april_lease(Clause { cap: 10 }, ["2021-04-15"]), figures, "2021-07-20", payments))
}

test "the rent steps up when the rise is first payable, and not at the review" {
  expect sample().rent_path(0, 16) == "M0.00 91.67H70.00V50.00H80.00"
  expect sample().rent_path(16, 20) == "M80.00 50.00H100.00"
}

test "the on-time rent has steps of its own as far as today, and the scale makes room for them" {
  shown = account_of(april_lease(Clause {}, []), februaries([]), "2020-07-20")
  plot = Plot(shown, on_time: [1000, 1200, 1200, 1100])
  expect plot.on_time_path() == "M0.00 91.67H8.33V8.33H25.00V50.00H33.33"
  expect plot.rent_path(0, 4) == "M0.00 91.67H33.33"
}

test "the index starts level with the rent, and isn't joined across missing months" {
  expect sample().index_path() == "M0.00 91.67L5.00 75.00M60.00 8.33"
  expect sample().index_dots() == "M0.00 91.67h0M5.00 75.00h0M60.00 8.33h0"
}

test "each month that was paid wrongly has a gap, which stops at the chart's edge" {
  var payments = Payments {}
  payments.one_off[month("2020-05")] = 1040
  payments.one_off[month("2021-07")] = 0
  expect sample(payments)
      .gaps()
      .map(it => "{short(it.left)} {short(it.top)} {short(it.height)} {it.is_underpaid}")
    == ["5.00 75.00 16.67 false", "70.00 50.00 41.67 true", "75.00 50.00 50.00 true"]
}

test "the axes agree with each other" {
  expect sample().rent_ticks().map(it => it.label)
    == ["£1,000", "£1,050", "£1,100", "£1,150", "£1,200"]
  expect sample().rent_ticks()[2].at == 50.0
  expect sample().index_ticks()[2] == Tick { label: "110", at: 50.0 }
  expect sample().year_ticks() == [Tick { label: "2021", at: 45.0 }]
}

test "a lease that hasn't begun and has no figures is a flat line" {
  plot = Plot(account_of(april_lease(Clause {}, []), februaries([]), "2019-01-01"))
  expect plot.rent_path(0, 12) == "M0.00 50.00H100.00" and plot.index_path() == ""
}

test "a month outside the tenancy changes neither the chart, the rent nor what missing has cost" (
  seed: u32,
) {
  case = drawn.on_any_day(seed)
  var without = copy case
  for line in case.account().ledger.months_in_balance.filter(it => it.is_outside) {
    without.lease.payments.record(line.date.year_month(), none)
  }

  (shown, expected) = (case.account(), without.account())
  expect shown.rent_now() == expected.rent_now() and on_time.of(shown) == on_time.of(expected)
  (chart, plain) = (Plot(shown), Plot(expected))
  expect chart.scale == plain.scale and chart.gaps() == plain.gaps()
  expect chart.columns.map(it => (it.date, it.rent, it.line?.paid))
    == plain.columns.map(it => (it.date, it.rent, it.line?.paid))
}
