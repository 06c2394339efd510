// Every change that can be made to a portfolio. A change to part of a lease or an index does
// nothing if that has gone, as it may have in another tab.
import time { YearMonth }
import unicode
import ./calendar { Day }
import ./lease_entry { CheckedLease }
import ./portfolio { IndexId, Lease, LeaseId, Portfolio, PriceIndex }
import ./renaming
import ./units { Figure, Payment, Rent }

pub data Notice { served: Day, rent: Rent? }

pub type Change =
  // `spare` is the id for its index, if that's new too.
  | save_lease(LeaseId, CheckedLease, spare: IndexId)
  | delete_lease(LeaseId)
  | set_notice(LeaseId, review_date: Day, notice: Notice?)
  | set_regular(LeaseId, from: YearMonth, amount: Payment?)
  | set_paid(LeaseId, List<(YearMonth, Payment?)>)
  | set_figures(IndexId, List<(YearMonth, Figure?)>)
  | delete_index(IndexId)
  | clear_examples
  | restore(Portfolio)

pub table describe(change: Change) -> Str {
  :save_lease(_, _, _)  => "saving the lease"
  :delete_lease(_)      => "deleting the lease"
  :set_notice(_, _, _)  => "the change to a notice"
  :set_regular(_, _, _) => "the change to a regular payment"
  :set_paid(_, _)       => "the change to what was paid"
  :set_figures(_, _)    => "the change to the index figures"
  :delete_index(_)      => "deleting the index"
  :clear_examples       => "clearing the examples"
  :restore(_)           => "restoring the backup"
}

spec fn drops_payments(change: Change, lease: Lease) -> Bool {
  match change {
    :save_lease(id, checked, _) =>
      id == lease.id and lease.is_example and checked.name != lease.name
    :delete_lease(id) => id == lease.id
    :clear_examples => lease.is_example
    :restore(_) => true
    else => false
  }
}

pub fn apply(edit saved: Portfolio, change: Change) {
  spec before = old saved.leases

  // No made-up payment reaches a real tenant, since a lease has none when it becomes one's own.
  claim every lease in saved.leases {
    lease.is_example
      or change is :restore(_)
      or before.any(it => it.id == lease.id and not it.is_example)
      or (lease.payments.regular.is_empty() and lease.payments.one_off.is_empty())
  }

  // The months that were entered are only touched by entering more, or by a change that drops them.
  claim every lease in before {
    drops_payments(change, lease)
      or (change is :set_paid(id, _) and id == lease.id)
      or saved.leases.any(
        it => it.id == lease.id and identical(it.payments.one_off, lease.payments.one_off)
      )
  }

  var leases = copy saved.leases, indexes = copy saved.indexes
  match change {
    :save_lease(id, checked, spare) =>
      save_lease(edit leases, id, checked, index_named(edit indexes, checked.index_name, spare))
    :delete_lease(id) => leases.retain(it => it.id != id)
    :set_notice(id, review_date, notice) =>
      change_lease(edit leases, id, it => set_notice(edit it, review_date, notice))
    :set_regular(id, from, amount) =>
      change_lease(edit leases, id, it => it.payments.set_regular(from, amount))
    :set_paid(id, amounts) => change_lease(edit leases, id, it => set_paid(edit it, amounts))
    :set_figures(id, figures) => change_index(edit indexes, id, it => set_figures(edit it, figures))
    :delete_index(id) => indexes.retain(it => it.id != id or is_followed(it, leases))
    :clear_examples => {
      leases.retain(it => not it.is_example)
      indexes.retain(it => not it.is_example or is_followed(it, leases))
    }
    :restore(backup) => (leases, indexes) = (backup.leases, backup.indexes)
  }

  saved = Portfolio { leases, indexes }
}

fn change_lease(edit leases: List<Lease>, id: LeaseId, make_change: fn(edit Lease)) {
  for edit lease in leases {
    if lease.id == id { make_change(edit lease) }
  }
}

fn change_index(edit indexes: List<PriceIndex>, id: IndexId, make_change: fn(edit PriceIndex)) {
  for edit index in indexes {
    if index.id == id { make_change(edit index) }
  }
}

fn is_followed(index: PriceIndex, leases: [Lease]) -> Bool {
  leases.any(it => it.index == index.id)
}

fn index_named(edit indexes: List<PriceIndex>, name: Str, spare: IndexId) -> IndexId {
  if indexes.first_where(it => unicode.lower(it.name) == unicode.lower(name)) is some(found) {
    return found.id
  }

  indexes.push(PriceIndex { id: spare, name })
  spare
}

fn save_lease(edit leases: List<Lease>, id: LeaseId, checked: CheckedLease, index: IndexId) {
  // Nothing but renaming an example touches any payments.
  claim every at, before in old leases {
    identical(leases[at].payments, before.payments)
      or (before.id == id and before.is_example and before.name != checked.name)
  }

  lease = Lease { id, name: checked.name, tenant: checked.tenant, index, terms: checked.terms }
  at = leases.find_where(it => it.id == id) else return leases.push(lease)
  leases[at] = renaming.lease_kept(lease, leases[at])
}

fn set_notice(edit lease: Lease, review_date: Day, notice: Notice?) {
  // One review's notice never counts for another.
  spec before = old lease.terms.reviews
  claim lease.terms.reviews.size == before.size
  claim every i, entry in lease.terms.reviews {
    entry.date == before[i].date
      and if entry.date == review_date {
        entry.notice_served == notice?.served and entry.noticed_rent == notice?.rent
      } else {
        entry == before[i]
      }
  }

  at = lease.terms.reviews.find_where(it => it.date == review_date) else return
  lease.terms.reviews[at].notice_served = notice?.served
  lease.terms.reviews[at].noticed_rent = notice?.rent
}

fn set_paid(edit lease: Lease, amounts: [(YearMonth, Payment?)]) {
  // A month has the last thing that was entered for it, and no other month is filled in.
  claim every month: YearMonth {
    lease.payments.one_off.get(month)
      == after_entries((old lease.payments.one_off).get(month), month, amounts)
  }

  claim identical(lease.payments.regular, old lease.payments.regular)

  for (month, paid) in amounts { lease.payments.record(month, paid) }
}

spec fn after_entries<T>(before: T?, month: YearMonth, entries: [(YearMonth, T?)]) -> T? {
  (last_month, entered) = entries.last() else return before
  if last_month == month {
    entered
  } else {
    after_entries(before, month, entries[..entries.size - 1])
  }
}

fn set_figures(edit index: PriceIndex, figures: [(YearMonth, Figure?)]) {
  // A month has the last thing that was entered for it, and no other month is filled in.
  claim every month: YearMonth {
    index.figures.get(month) == after_entries((old index.figures).get(month), month, figures)
  }

  for (month, entered) in figures {
    if entered is some(figure) {
      index.figures[month] = figure
    } else {
      _ = index.figures.swap_remove(month)
    }
  }
}
