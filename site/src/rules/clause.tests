const collared = Clause { floor: 2, cap: 5, precision: :two_places }
const carrying = Clause { ..collared, carries_excess: true }

test "between the limits, the rent follows the index" {
  expect collared.work_out(1000, 120, 124.2, 0)?.new_rent == 1035
}

test "the change is rounded as the lease says" {
  expect Clause { precision: :one_place }.work_out(900, 300, 310, 0)?.new_rent == 929.70
  expect Clause { precision: :two_places }.work_out(900, 300, 310, 0)?.new_rent == 929.97
  expect Clause { precision: :six_places }.work_out(900, 300, 310, 0)?.new_rent == 930
}

test "the excess over the cap is lost, unless the lease carries it forward" {
  expect collared.work_out(1000, 100, 108, 0)?.new_rent == 1050
  expect collared.work_out(1000, 100, 108, 0)?.carried_forward == 0
  expect carrying.work_out(1000, 100, 108, 0)?.carried_forward == 3
}

test "what's brought forward is added before the limits apply" {
  expect carrying.work_out(1000, 100, 101, 3)?.new_rent == 1040
  expect carrying.work_out(1000, 100, 104, 3)?.carried_forward == 2
  expect carrying.work_out(1000, 100, 98, 3)?.new_rent == 1020
  expect carrying.work_out(1000, 100, 98, 3)?.carried_forward == 0
}

test "the rent falls with the index only if there's no floor" {
  expect Clause {}.work_out(1000, 100, 97, 0)?.new_rent == 970
  expect Clause { floor: 0 }.work_out(1000, 100, 97, 0)?.new_rent == 1000
}

test "half a penny rounds up, unless that would break the cap" {
  expect Clause {}.work_out(999.90, 100, 105, 0)?.new_rent == 1049.90
  expect collared.work_out(999.90, 100, 105, 0)?.new_rent == 1049.89
}

test "a rent that leaves the range is refused" {
  expect Clause {}.work_out(1_000_000, 1, 100_000, 0) is none
  expect Clause {}.work_out(0.01, 100_000, 1, 0) is none
}

test "the minimum lifts a small rise or a fall, to the nearest penny" {
  expect collared.work_out(1000, 100, each(90, 100, 101.99), 0)?.new_rent == 1020
  expect collared.work_out(1000.20, 100, 100, 0)?.new_rent == 1020.20
  expect collared.work_out(1000.25, 100, 100, 0)?.new_rent == 1020.26
}

test "a change that's exactly halfway is rounded away from zero" {
  expect Clause { precision: :one_place }.work_out(1000, 200, 202.5, 0)?.change == 1.3
  expect Clause { precision: :one_place }.work_out(1000, 200, 197.5, 0)?.change == -1.3
}

const in_pounds = Clause { rounding: :pound }

// The rent to the penny and the rent that the lease allows, as the index goes from 100 to `latest`.
fn rents(clause: Clause, old_rent: Rent, latest: Figure) -> (Pounds, Pounds)? {
  clause.work_out(old_rent, 100, latest, 0).map(it => (it.penny_rent, Pounds(it.full_rent)))
}

test "in whole pounds, 50p goes up, in a rise and in a fall" {
  expect rents(in_pounds, 1000, 101.049) == (1010.49, 1010)
  expect rents(in_pounds, 1000, 101.05) == (1010.50, 1011)
  expect rents(in_pounds, 1000, 98.949) == (989.49, 989)
  expect rents(in_pounds, 1000, 98.95) == (989.50, 990)
}

test "it's the rent to the penny that's rounded, and not the exact one" {
  expect rents(in_pounds, 500, 102.099) == (510.50, 511)
}

test "a rent is rounded down if the nearest pound would break the cap, and only then" {
  capped = Clause { ..in_pounds, cap: 5 }
  expect rents(capped, 870, 110) == (913.50, 913)
  expect rents(capped, 879, 104.98) == (922.77, 922)
  expect rents(capped, 880, 104.98) == (923.82, 924)
}

test "a review that changes nothing to the penny isn't rounded" {
  expect rents(in_pounds, 865.60, 100) == (865.60, 865.60)
  expect rents(in_pounds, 100.60, each(99.999, 100.001)) == (100.60, 100.60)
}

test "rounding never turns a rise into a fall, or a fall into a rise" {
  expect rents(in_pounds, 865.40, 100.01) == (865.49, 865.40)
  expect rents(Clause { ..in_pounds, cap: 0.05 }, 865.40, 110) == (865.83, 865.40)
  expect rents(Clause { ..in_pounds, cap: each(none, 0) }, 865.90, 99.99) == (865.81, 865.90)
}

test "the pence that rounding gains or loses aren't carried forward" {
  clause = Clause { ..carrying, rounding: :pound }
  expect clause.work_out(870, 100, 108, 0)?.carried_forward == 3
  expect clause.work_out(879, 100, each(103, 104, 104.98), 0)?.carried_forward == 0
}

test "it's the rounded rent that has to be in range" {
  expect rents(in_pounds, 999_990.40, 100.001) == (1_000_000.40, 1_000_000)
  expect rents(in_pounds, 999_990.50, 100.001) is none
  expect rents(in_pounds, 1, 50) == (0.50, 1) and rents(in_pounds, 1, 49) is none
}

test "rounding goes by the rent that a review starts from, and notice by the rent due" {
  sum = in_pounds.work_out(900, 100, 96.161, 0, rent_due: 865.40) else panic("it's in range")
  expect sum.penny_rent == 865.45 and sum.new_rent == 865 and not sum.is_rise()
}
