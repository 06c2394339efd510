const collared = Clause { floor: 2, cap: 5, precision: :two_places }
const carrying = Clause { ..collared, carries_excess: true }

test "between the limits, the rent follows the index" {
  expect collared.work_out(1000, 120, 124.2, 0)?.new_rent == 1035
}

test "the change is rounded as the lease says" {
  expect Clause { precision: :one_place }.work_out(900, 300, 310, 0)?.new_rent == 929.70
  expect Clause { precision: :two_places }.work_out(900, 300, 310, 0)?.new_rent == 929.97
  expect Clause { precision: :six_places }.work_out(900, 300, 310, 0)?.new_rent == 930
}

test "the excess over the cap is lost, unless the lease carries it forward" {
  expect collared.work_out(1000, 100, 108, 0)?.new_rent == 1050
  expect collared.work_out(1000, 100, 108, 0)?.carried_forward == 0
  expect carrying.work_out(1000, 100, 108, 0)?.carried_forward == 3
}

test "what's brought forward is added before the limits apply" {
  expect carrying.work_out(1000, 100, 101, 3)?.new_rent == 1040
  expect carrying.work_out(1000, 100, 104, 3)?.carried_forward == 2
  expect carrying.work_out(1000, 100, 98, 3)?.new_rent == 1020
  expect carrying.work_out(1000, 100, 98, 3)?.carried_forward == 0
}

test "the rent falls with the index only if there's no floor" {
  expect Clause {}.work_out(1000, 100, 97, 0)?.new_rent == 970
  expect Clause { floor: 0 }.work_out(1000, 100, 97, 0)?.new_rent == 1000
}

test "half a penny rounds up, unless that would break the cap" {
  expect Clause {}.work_out(999.90, 100, 105, 0)?.new_rent == 1049.90
  expect collared.work_out(999.90, 100, 105, 0)?.new_rent == 1049.89
}

test "a rent that leaves the range is refused" {
  expect Clause {}.work_out(1_000_000, 1, 100_000, 0) is none
  expect Clause {}.work_out(0.01, 100_000, 1, 0) is none
}

test "the minimum lifts a small rise or a fall, to the nearest penny" {
  expect collared.work_out(1000, 100, each(90, 100, 101.99), 0)?.new_rent == 1020
  expect collared.work_out(1000.20, 100, 100, 0)?.new_rent == 1020.20
  expect collared.work_out(1000.25, 100, 100, 0)?.new_rent == 1020.26
}

test "a change that's exactly halfway is rounded away from zero" {
  expect Clause { precision: :one_place }.work_out(1000, 200, 202.5, 0)?.change == 1.3
  expect Clause { precision: :one_place }.work_out(1000, 200, 197.5, 0)?.change == -1.3
}
