import json
import ../helpers { day, month }
import ./drawn
import ./examples
import ./lease_entry { LeaseEntry }

const today = "2027-03-01"

test "a change to one lease or index leaves all the rest alone" {
  before = examples.three_flats(day(today))
  wharf = before.leases[1]
  var saved = copy before, expected = copy before
  match each(0..4) {
    0 => {
      apply(edit saved, :set_notice(wharf.id, day("2025-11-01"), none))
      expected.leases[1].terms.reviews[1].notice_served = none
    }
    1 => {
      apply(edit saved, :set_regular(wharf.id, month("2026-01"), 1400))
      expected.leases[1].payments.regular[month("2026-01")] = 1400
    }
    2 => {
      apply(edit saved, :set_paid(wharf.id, [(month("2026-01"), 0)]))
      expected.leases[1].payments.one_off[month("2026-01")] = 0
    }
    else => {
      apply(edit saved, :set_figures(wharf.index, [(month("2026-11"), 400)]))
      expected.indexes[1].figures[month("2026-11")] = 400
    }
  }

  expect saved == expected and saved != before
}

test "a change to something that has gone does nothing" {
  before = examples.three_flats(day(today))
  changes: List<Change> = [
    :set_notice(9, day("2025-11-01"), none),
    :set_notice(2, day("2025-11-02"), none),
    :set_regular(9, month("2026-01"), 1400),
    :set_paid(9, [(month("2026-01"), 0)]),
    :set_figures(9, [(month("2026-11"), 400)]),
    :delete_lease(9),
  ]
  var saved = copy before
  for change in changes { apply(edit saved, change) }
  expect saved == before
}

test "a lease that's opened in the form and saved again is unchanged" (seed: u32) {
  case = drawn.on_any_day(seed)
  var lease = copy case.lease

  // The form refuses a notice from before the tenancy, and is filled in after all the others.
  for edit entry in lease.terms.reviews {
    entry.notice_served = entry.notice_served.map(served => max(served, case.lease.terms.start))
  }

  before = Portfolio { leases: [lease], indexes: [case.index] }
  var entry = LeaseEntry.of(lease, "cpi"), saved = copy before
  entry.reviews.reverse()
  apply(edit saved, :save_lease(lease.id, entry.checked(day("2100-01-01")), 2))
  expect saved == before
}

test "any lease reads back the same from a backup" (seed: u32) {
  case = drawn.on_any_day(seed)
  saved = Portfolio { leases: [case.lease], indexes: [case.index] }
  expect json.try_decode<Portfolio>(json.encode(saved)) == saved
}
