// Every change that can be made to a portfolio. One that names a lease or an index that has gone,
// as it may have in another tab, does nothing.
import time { YearMonth }
import ./calendar { Day }
import ./portfolio { IndexId, Lease, LeaseId, Portfolio, PriceIndex }
import ./units { Figure }

pub type Change =
  | set_notice(LeaseId, review_date: Day, served: Day?)
  | set_figures(IndexId, List<(YearMonth, Figure?)>)

pub table describe(change: Change) -> Str {
  :set_notice(_, _, _) => "the change to a notice"
  :set_figures(_, _)   => "the change to the index figures"
}

pub fn apply(edit saved: Portfolio, change: Change) {
  var leases = copy saved.leases, indexes = copy saved.indexes
  match change {
    :set_notice(id, review_date, served) =>
      change_lease(edit leases, id, it => set_notice(edit it, review_date, served))
    :set_figures(id, figures) => change_index(edit indexes, id, it => set_figures(edit it, figures))
  }

  saved = Portfolio { leases, indexes }
}

fn change_lease(edit leases: List<Lease>, id: LeaseId, make_change: fn(edit Lease)) {
  for edit lease in leases {
    if lease.id == id { make_change(edit lease) }
  }
}

fn change_index(edit indexes: List<PriceIndex>, id: IndexId, make_change: fn(edit PriceIndex)) {
  for edit index in indexes {
    if index.id == id { make_change(edit index) }
  }
}

fn set_notice(edit lease: Lease, review_date: Day, served: Day?) {
  at = lease.terms.reviews.find_where(it => it.date == review_date) else return
  lease.terms.reviews[at].notice_served = served
}

fn set_figures(edit index: PriceIndex, figures: [(YearMonth, Figure?)]) {
  for (month, entered) in figures {
    if entered is some(figure) {
      index.figures[month] = figure
    } else {
      _ = index.figures.swap_remove(month)
    }
  }
}
