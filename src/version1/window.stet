// The shapes of the latest trees, any of which the next tree may be described against.
//
// A shape is a tree's clades in rising order of id, so the order of children is no part of it.
import ../catalog { CladeId }

// Each recent tree has one bit of a u64.
pub const capacity = 64

// Both lists are in rising order.
pub data Change {
  age: Size,  // Which tree is the reference. The latest is 0.
  dropped: List<CladeId>,
  added: List<CladeId>,
}

pub type Window {
  shapes: List<List<CladeId>>,  // A ring, in which each tree keeps its slot until it's too old.
  tree_count: Size,
  slots_with: List<u64>,  // For each clade, a bit for every slot whose tree has it.
}

// Starts with one tree that has no clades, so that the first real tree has a reference too.
pub fn Window.new(clade_count: Size) -> Window {
  Window {
    shapes: List.filled(capacity, List<CladeId>()),
    tree_count: 1,
    slots_with: List.filled(clade_count, u64(0)),
  }
}

pub fn Window.reference_count(self) -> Size { min(@tree_count, capacity) }

pub fn Window.shape(self, age: Size) -> [CladeId] { @shapes[@slot(age)] }

pub fn Window.has(self, age: Size, clade: CladeId) -> Bool {
  (@slots_with[clade] >> @slot(age)) & 1 == 1
}

fn Window.slot(self, age: Size) -> Int {
  require age < @reference_count()

  (@tree_count - 1 - age) % capacity
}

// Makes the described tree the latest. The reference has every dropped clade, and no added one.
pub fn Window.apply(edit self, change: Change) {
  shape = changed(@shape(change.age), change.dropped, change.added)
  slot = @tree_count % capacity
  bit = u64(1) << slot
  for clade in @shapes[slot] { @slots_with[clade] &= ~bit }
  for clade in shape { @slots_with[clade] |= bit }
  @shapes[slot] = shape
  @tree_count += 1
}

fn changed(reference: [CladeId], dropped: [CladeId], added: [CladeId]) -> List<CladeId> {
  // No group is lost, and none is made up.
  claim every clade in reference { result.has(clade) or dropped.has(clade) }
  claim every clade in added { result.has(clade) }
  claim every clade in result { reference.has(clade) or added.has(clade) }

  if dropped.is_empty() and added.is_empty() { return reference }

  var shape = List<CladeId>(), next_dropped = 0, next_added = 0
  shape.reserve(reference.size + added.size)
  for clade in reference {
    while added.get(next_added) is some(new) and new < clade {
      shape.push(new)
      next_added += 1
    }

    if dropped.get(next_dropped) == clade { next_dropped += 1 } else { shape.push(clade) }
  }

  shape.extend(added[next_added..])
  shape
}
