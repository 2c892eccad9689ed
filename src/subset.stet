// Some of the items in a list of at most 64, by their positions. Every recheck reads up to a
// thousand of these for each theorem, so one is a single word and owns no memory.
import server/store

pub type Subset { bits: u64 }
pub Subset is store.Row
pub Subset is Equal

pub spec fn Subset.has(self, at: Int) -> Bool { has_bit(@bits, at) }

pub fn Subset.of(is_chosen: [Bool]) -> Subset {
  require is_chosen.size <= 64
  claim every at: Int { result.has(at) == (is_chosen.get(at) == true) }

  var bits = u64(0)
  for at, is_set in is_chosen {
    if is_set { bits |= u64(1) << at }
  }

  Subset { bits }
}

pub fn Subset.union(self, other: Subset) -> Subset {
  claim every at: Int { result.has(at) == (@has(at) or other.has(at)) }

  Subset { bits: @bits | other.bits }
}

pub fn Subset.overlaps(self, other: Subset) -> Bool {
  claim result == any at in 0..64 { @has(at) and other.has(at) }

  @bits & other.bits != 0
}
