import json
import ../helpers { day, month }
import ./drawn { after }
import ./examples
import ./lease { ReviewDate }
import ./lease_entry { AsSaved, LeaseEntry, ReviewRow }

const today = "2027-03-01"

test "a change to one lease or index leaves all the rest alone" {
  before = examples.three_flats(day(today))
  wharf = before.leases[1]
  var saved = copy before, expected = copy before
  match each(0..4) {
    0 => {
      apply(edit saved, :set_notice(wharf.id, day("2025-11-01"), none))
      expected.leases[1].terms.reviews[1].notice_served = none
    }
    1 => {
      apply(edit saved, :set_regular(wharf.id, month("2026-01"), 1400))
      expected.leases[1].payments.regular[month("2026-01")] = 1400
    }
    2 => {
      apply(edit saved, :set_paid(wharf.id, [(month("2026-01"), 0)]))
      expected.leases[1].payments.one_off[month("2026-01")] = 0
    }
    else => {
      apply(edit saved, :set_figures(wharf.index, [(month("2026-11"), 400)]))
      expected.indexes[1].figures[month("2026-11")] = 400
    }
  }

  expect saved == expected and saved != before
}

test "a change to something that has gone does nothing" {
  before = examples.three_flats(day(today))
  changes: List<Change> = [
    :set_notice(9, day("2025-11-01"), none),
    :set_notice(2, day("2025-11-02"), none),
    :set_regular(9, month("2026-01"), 1400),
    :set_paid(9, [(month("2026-01"), 0)]),
    :set_figures(9, [(month("2026-11"), 400)]),
    :delete_lease(9),
  ]
  var saved = copy before
  for change in changes { apply(edit saved, change) }
  expect saved == before
}

fn as_saved(lease: Lease) -> AsSaved {
  var known = AsSaved {}
  known.follow(lease)
  known
}

test "a lease that's opened in the form and saved again is unchanged" (seed: u32) {
  case = drawn.on_any_day(seed)
  var lease = copy case.lease

  // The form refuses a notice from before the tenancy, and is filled in after all the others.
  for edit entry in lease.terms.reviews {
    entry.notice_served = entry.notice_served.map(served => max(served, case.lease.terms.start))
  }

  before = Portfolio { leases: [lease], indexes: [case.index] }
  var entry = LeaseEntry.of(lease, "cpi"), saved = copy before
  entry.reviews.reverse()
  apply(edit saved, :save_lease(lease.id, entry.checked(as_saved(lease), day("2100-01-01")), 2))
  expect saved == before
}

// What can be done to one review's row in the lease form.
type RowEdit = leave | move_review | type_rent | type_notice | borrow_notice | remove | add_again

test "a renamed example has just the notices that were dated in its form, and others keep all" (
  edits: [RowEdit; 5],
  has_rents: Bool,
) {
  (at, is_example, is_renamed) = (each(0..3), each(true, false), each(true, false))
  var saved = examples.three_flats(day(today))
  saved.leases[at].is_example = is_example
  for number, review in copy saved.leases[at].terms.reviews {
    if has_rents and review.notice_served is not none {
      saved.leases[at].terms.reviews[number].noticed_rent = 900
    }
  }

  before = copy saved.leases[at]
  var entry = LeaseEntry.of(before, "CPI"), expected = List<ReviewDate>()
  entry.name = if is_renamed { "Mill Cottage" } else { " {before.name} " }
  for number, was in replace(edit entry.reviews, []) {
    var row = copy was
    match edits[number] {
      :leave => {}
      :move_review => row.date = after(row.date, 20)
      :type_rent => if row.notice_served is not none { row.noticed_rent = 950 }
      :type_notice => row.notice_served = after(before.terms.start, number)
      :borrow_notice =>
        row.notice_served = before.terms.reviews[if number == 0 { 1 } else { 0 }].notice_served
      :remove => continue
      :add_again => row = ReviewRow { id: number, date: was.date, notice_served: was.notice_served }
    }

    entry.reviews.push(row)
    is_dated_here = edits[number] is :type_notice | :borrow_notice | :add_again
    expected.push(
      if is_dated_here or not (is_example and is_renamed) {
        ReviewDate {
          date: row.date,
          notice_served: row.notice_served,
          noticed_rent: row.noticed_rent,
        }
      } else {
        ReviewDate { date: row.date }
      }
    )
  }

  apply(edit saved, :save_lease(before.id, entry.checked(as_saved(before), day(today)), 3))
  expect saved.leases[at].terms.reviews == expected
  expect saved.leases[at].is_example == (is_example and not is_renamed)
}

test "any lease reads back the same from a backup" (seed: u32) {
  case = drawn.on_any_day(seed)
  saved = Portfolio { leases: [case.lease], indexes: [case.index] }
  expect json.try_decode<Portfolio>(json.encode(saved)) == saved
}
