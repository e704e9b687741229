// Sets the counts that a catalog states against the trees that its file really has.
import ./catalog { Catalog, CladeId }
import ./format { Damaged }

// How many of one block's trees have each of its clades. The ids are the sorted catalog's.
pub type BlockCounts = List<(CladeId, Size)>

pub type Census { pub readonly counts: List<Int> }

pub fn Census.new(catalog: Catalog) -> Census {
  claim result.counts.size == catalog.clades.size and every count in result.counts { count == 0 }

  Census { counts: List.filled(catalog.clades.size, 0) }
}

pub fn Census.add(edit self, block: BlockCounts) {
  claim @counts.size == old @counts.size
  claim every id, count in @counts { count == (old @counts)[id] + count_in(block, id) }

  for (clade, tree_count) in block { @counts[clade] += tree_count }
}

spec fn count_in(block: [(CladeId, Size)], id: Int) -> Int {
  block.sum(entry => if entry.0 == id { entry.1 } else { 0 })
}

// Call this once every block has been added.
pub fn Census.check(self, catalog: Catalog) fails Damaged {
  require @counts.size == catalog.clades.size
  claim succeeds == every id, clade in catalog.clades { clade.tree_count == @counts[id] }

  for id, clade in catalog.clades {
    if clade.tree_count != @counts[id] { fail Damaged {} }
  }
}

// Adds up a hash of each clade. Adding up these sums for some trees is far quicker than counting
// their clades, and all but certain to give another total if any count is different.
pub simd fn fingerprint_of(clades: [CladeId]) -> u32 {
  var sum = u32(0)
  for clade in clades { sum = sum +% hash(clade) }
  sum
}

// Returns the total for trees that have these counts. `positions` says where each clade's count is,
// and is past the end for a clade that has none.
pub fn fingerprint_of_counts(positions: [u32], counts: [Size]) -> u32 {
  var sum = u32(0)
  for clade, position in positions {
    if counts.get(position) is some(count) { sum = sum +% hash(u32(clade)) *% u32.wrap(count) }
  }

  sum
}

inline fn hash(clade: CladeId) -> u32 {
  product = ~clade *% 0x9e37_79b1
  product ^ (product >> 15)
}
