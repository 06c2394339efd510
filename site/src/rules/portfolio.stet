// Everything that a landlord has entered. This is what's saved.
import json { Json }
import unicode
import ./lease { Terms }
import ./payments { Payments }
import ./review { Figures }

pub type LeaseId = distinct Int
pub type IndexId = distinct Int
pub type Name = Text where not unicode.trim(it).is_empty(), "Enter a name."

// Leases that follow the same index share its figures.
pub data PriceIndex {
  key id: IndexId,
  name: Text,
  figures: Figures = Map(),
  is_example: Bool = false,
}

pub data Lease {
  key id: LeaseId,
  name: Name,
  tenant: Text = "",
  index: IndexId,
  terms: Terms,
  payments: Payments = Payments {},
  is_example: Bool = false,
}

pub data Portfolio { leases: List<Lease>, indexes: List<PriceIndex> }
  where is_consistent(leases, indexes), "Each lease needs an id of its own, and an index."

pub Portfolio is Json

fn is_consistent(leases: [Lease], indexes: [PriceIndex]) -> Bool {
  index_ids = Set.of(indexes.map(it => it.id))
  index_ids.size == indexes.size
    and Set.of(leases.map(it => it.id)).size == leases.size
    and leases.all(it => index_ids.has(it.index))
}

pub fn Portfolio.index(self, id: IndexId) -> PriceIndex? { @indexes.first_where(it => it.id == id) }
