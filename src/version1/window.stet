// The shapes of the latest trees, and the choice of one to describe the next tree against.
//
// A shape is a tree's clades in rising order of id, so the order of children is no part of it.
import ../catalog { CladeId }

// Each recent tree has one bit of a u64.
pub const capacity = 64

// Both lists are in rising order.
pub data Change {
  age: Size,  // Which tree is the reference. The latest is 0.
  dropped: List<CladeId>,
  added: List<CladeId>,
}

pub type Window {
  shapes: List<List<CladeId>>,  // A ring, in which each tree keeps its slot until it's too old.
  tree_count: Size,
  slots_with: List<u64>,  // For each clade, a bit for every slot whose tree has it.
  is_marked: List<Bool>,  // Scratch space for `describe`, which leaves it all false.
}

// Starts with one tree that has no clades, so that the first real tree has a reference too.
pub fn Window.new(clade_count: Size) -> Window {
  Window {
    shapes: List.filled(capacity, List<CladeId>()),
    tree_count: 1,
    slots_with: List.filled(clade_count, u64(0)),
    is_marked: List.filled(clade_count, false),
  }
}

pub fn Window.reference_count(self) -> Size { min(@tree_count, capacity) }

pub fn Window.shape(self, age: Size) -> [CladeId] { @shapes[@slot(age)] }

pub fn Window.has(self, age: Size, clade: CladeId) -> Bool {
  (@slots_with[clade] >> @slot(age)) & 1 == 1
}

fn Window.slot(self, age: Size) -> Int {
  require age < @reference_count()

  (@tree_count - 1 - age) % capacity
}

// Describes a tree against its cheapest reference. Its clades are distinct, and in any order.
pub fn Window.describe(edit self, clades: [CladeId]) -> Change {
  costs = @costs(clades)
  age = cheapest(costs)
  if costs[age] == 0 { return Change { age, dropped: [], added: [] } }

  for clade in clades { @is_marked[clade] = true }
  dropped = @shape(age).filter(clade => not @is_marked[clade])
  for clade in clades { @is_marked[clade] = false }
  Change { age, dropped, added: clades.filter(clade => not @has(age, clade)).sorted() }
}

// Returns the position of the lowest cost, and the first of those that tie.
fn cheapest(costs: [Int]) -> Size {
  require costs.size > 0
  claim result < costs.size
  claim every cost in costs { costs[result] <= cost }
  claim every earlier in 0..result { costs[result] < costs[earlier] }

  var best = 0
  for age in 1..costs.size {
    if costs[age] < costs[best] { best = age }
  }

  best
}

// Returns, by age, how many clades would be dropped or added against each reference.
fn Window.costs(self, clades: [CladeId]) -> List<Int> {
  in_common = count_by_bit(@slots_with, clades)
  List.filled_by(@reference_count(), age => {
    slot = @slot(age)
    clades.size + @shapes[slot].size - 2 * in_common[slot]
  })
}

// Counts how many of the chosen masks have each bit set, which compares a tree with all the recent
// ones in a single pass. Byte b of lane k counts bit 8b + k, and is emptied before it can overflow.
simd fn count_by_bit(masks: [u64], chosen: [CladeId]) -> [Int; 64] {
  var counts = [0; 64]
  for batch in chosen.chunks(255) {
    var lanes = [u64(0); 8]
    for clade in batch {
      mask = masks[clade]
      for k in 0..8 { lanes[k] += (mask >> k) & 0x0101_0101_0101_0101 }
    }

    for bit in 0..64 { counts[bit] += u8.wrap(lanes[bit % 8] >> (bit / 8 * 8)) }
  }

  counts
}

// Makes the described tree the latest. The reference has every dropped clade, and no added one.
pub fn Window.apply(edit self, change: Change) {
  shape = changed(@shape(change.age), change.dropped, change.added)
  slot = @tree_count % capacity
  bit = u64(1) << slot
  for clade in @shapes[slot] { @slots_with[clade] &= ~bit }
  for clade in shape { @slots_with[clade] |= bit }
  @shapes[slot] = shape
  @tree_count += 1
}

fn changed(reference: [CladeId], dropped: [CladeId], added: [CladeId]) -> List<CladeId> {
  // No group is lost, and none is made up.
  claim every clade in reference { result.has(clade) or dropped.has(clade) }
  claim every clade in added { result.has(clade) }
  claim every clade in result { reference.has(clade) or added.has(clade) }

  if dropped.is_empty() and added.is_empty() { return reference }

  var shape = List<CladeId>(), next_dropped = 0, next_added = 0
  shape.reserve(reference.size + added.size)
  for clade in reference {
    while added.get(next_added) is some(new) and new < clade {
      shape.push(new)
      next_added += 1
    }

    if dropped.get(next_dropped) == clade { next_dropped += 1 } else { shape.push(clade) }
  }

  shape.extend(added[next_added..])
  shape
}
