import ../helpers { april_lease, day, februaries, month }
import ./clause { Clause }

// The rent goes from £1,000 to £1,033.33 in April 2021.
fn reviewed(last_day: Day? = none) -> Schedule {
  Schedule(Terms { ..april_lease(Clause {}, ["2021-03-01"]), last_day }, februaries([300, 310]))
}

test "a tenant who never changed the standing order falls behind by the rise each month" {
  ledger = Ledger(reviewed(), Payments {}, day("2021-06-30"))
  expect ledger.months_in_balance.size == 15 and ledger.balance == 99.99
  expect ledger.total_due() == 15_099.99 and ledger.total_paid() == 15_000
}

test "regular payments apply in date order, and a one-off replaces one month's" {
  var payments = Payments {}
  payments.regular[month("2021-06")] = 1100
  payments.regular[month("2021-04")] = 1040
  payments.record(month("2021-05"), 1000)
  ledger = Ledger(reviewed(), payments, day("2021-07-01"))
  expect ledger.months_in_balance[11..].map(line => "{line.difference}")
    == ["0.00", "-6.67", "33.33", "-66.67", "-66.67"]
  expect ledger.balance == -106.68
}

test "nothing is due before a lease starts or after it ends" {
  expect Ledger(reviewed(), Payments {}, day("2019-03-31")).months_in_balance.is_empty()
  expect Ledger(reviewed(), Payments {}, day("2020-03-31")).months_in_balance.is_empty()
  expect Ledger(reviewed(last_day: day("2021-04-30")), Payments {}, day("2030-01-01")).balance
    == 33.33
}
