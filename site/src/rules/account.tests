import ../helpers { account_of, april_lease, day, februaries }
import ./calendar { NoticePeriod }
import ./clause { Clause }
import ./examples
import ./lease { Terms }

test "the examples tell the same story on any day" {
  today = day(each("2027-01-01", "2027-01-08", "2028-02-29", "2031-08-31"))
  [garden, wharf, attic] = all_in(examples.three_flats(today), today) else panic("there are three")
  expect garden.ledger.balance > 0 and garden.new_rent() is none
  expect wharf.ledger.balance == -450 and wharf.new_rent()?.standing is some(:missed(_, _))
  expect attic.ledger.balance == 0 and attic.is_balance_provisional()
  expect not garden.is_balance_provisional() and not wharf.is_balance_provisional()
}

test "the total rent leaves out a lease that has ended or hasn't begun" {
  terms = Terms { ..april_lease(Clause {}, []), last_day: day("2021-03-31") }
  days = ["2020-03-31", "2020-04-01", "2021-03-31", "2021-04-01"]
  expect days.map(today => "{totals([account_of(terms, Map(), today)]).rent}")
    == ["0.00", "1000.00", "1000.00", "0.00"]
}

test "with no notice period, a missed rise is offered on a rent day too" {
  terms = Terms { ..april_lease(Clause {}, [""]), notice: NoticePeriod { length: 0 } }
  shown = account_of(terms, februaries([100, 104]), "2021-06-01")
  expect shown.rent_now() == 1000
  expect shown.new_rent()?.rent == 1040 and shown.new_rent()?.first_payable == day("2021-06-01")
}

test "a lease runs out of reviews on the day of its last" {
  terms = april_lease(Clause {}, [""])
  expect not account_of(terms, Map(), "2021-03-31").has_run_out_of_reviews()
  expect account_of(terms, Map(), "2021-04-01").has_run_out_of_reviews()
}

test "a lease with a last day only runs out if it has room for another yearly review" {
  (last_day, today, has_run_out) = each(
    ("2022-03-31", "2021-06-01", false),
    ("2022-04-01", "2021-06-01", true),
    ("2022-04-01", "2022-04-01", true),
    ("2022-04-01", "2022-04-02", false),
  )
  terms = Terms { ..april_lease(Clause {}, [""]), last_day: day(last_day) }
  expect account_of(terms, Map(), today).has_run_out_of_reviews() == has_run_out
}
