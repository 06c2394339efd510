// Renaming an example makes it the landlord's own, so its made-up notices and payments go.
//
// The notices go as the form is checked, in lease_entry.stet, so that the form isn't refused for
// one that's about to go. The payments aren't in the form, and go as it's saved, in changes.stet.
import ./calendar { Day }
import ./lease { ReviewDate }
import ./portfolio { Lease }

// Whether saving a lease under this name would rename an example. A new lease has nothing saved.
pub fn renames_example(saved: read Lease?, name: Str) -> Bool {
  saved is some(lease) and lease.is_example and lease.name != name
}

// What's kept of a renamed example's review. A notice goes, with its rent, unless it was given a
// new date in the form.
pub fn review_kept(typed: ReviewDate, saved_notice: Day?) -> ReviewDate {
  is_made_up = typed.notice_served is not none and typed.notice_served == saved_notice
  if is_made_up { ReviewDate { date: typed.date } } else { typed }
}

// A lease from the form has no payments, and isn't an example. It takes both from what was saved,
// unless that's an example that's being renamed.
pub fn lease_kept(typed: Lease, saved: Lease) -> Lease {
  if renames_example(saved, typed.name) { return typed }
  Lease { ..typed, payments: saved.payments, is_example: saved.is_example }
}
