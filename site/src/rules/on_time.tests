import ../helpers { account_of, april_lease, februaries }
import ./clause { Clause }
import ./drawn
import ./model
import ./units { Figure }

test "the on-time rents and their total agree with the model" (seed: u32) {
  case = drawn.of_each_kind(seed)
  (expected, rents) = (model.outlook(case), model.on_time_rents(case))
  due = expected.months.map(it => it.due)
  found = of(case.account())
  expect (found is none) == (rents == due)
  shown = found else return
  expect shown.rents.map(it => it.units) == rents and shown.rent_now().units == rents.last()
  expect shown.extra.units == rents.sum() - due.sum()
  expect shown.is_provisional == expected.is_provisional
}

test "a notice that's on time but names less has a cost too" {
  var terms = april_lease(Clause {}, ["2021-03-01"])
  terms.reviews[0].noticed_rent = 1030
  expect of(account_of(terms, februaries([100, 104]), "2021-03-31")) is none
  expect of(account_of(terms, februaries([100, 104]), "2021-05-01"))?.extra == 20
}

test "months that differ are reported, even if they cancel out" {
  // A year at £50 more is followed by a year at £50 less.
  terms = april_lease(Clause { cap: 5 }, ["", "2022-03-01"])
  found = of(account_of(terms, februaries([100, 110.25, 105]), "2023-03-01"))
  expect found?.rent_now() == 1000 and found?.extra == 0
}

test "the on-time rent rises at a review for which no notice could have been in time" {
  terms = Terms { ..april_lease(Clause {}, ["2020-04-01"]), notice: NoticePeriod { length: 14 } }
  expect of(account_of(terms, februaries([100, 104]), "2021-12-01"))?.extra == 80
}

// The first notice holds the rent where it was, and the second is on time.
fn with_first_rise_held(rent: Rent, levels: [Figure?]) -> Account {
  var terms = Terms {
    ..april_lease(Clause {}, ["2021-03-01", "2022-03-01"]),
    rent,
    missed_reviews: :count,
  }

  terms.reviews[0].noticed_rent = rent
  account_of(terms, februaries(levels), "2022-04-01")
}

test "an on-time rent that would pass £1,000,000 is provisional, and isn't under the rent due" {
  shown = with_first_rise_held(900_000, [100, 105, 115.5])
  expect shown.rent_now() == 990_000 and not shown.is_balance_provisional()
  found = of(shown) else panic("the first year differs")
  expect found.rent_now() == 990_000 and found.extra == 540_000 and found.is_provisional
}

test "a rent that stops short of falling to nothing isn't above its on-time rent" {
  shown = with_first_rise_held(400, [50_000, 100_000, 1])
  expect shown.rent_now() == 400 and shown.is_balance_provisional()
  found = of(shown) else panic("the first year differs")
  expect found.rent_now() == 400 and found.extra == 4800 and found.is_provisional
}
