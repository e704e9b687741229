// Rebuilds a tree from its set of clades.
//
// Children go in the standard order, which is by the first of their species' names. The catalog has
// to be a sorted one, so that's the order of their lowest species.
import hint
import ./catalog { Catalog, CladeId }
import ./memo { Memo }
import ./range_coder { Damaged }

// The nodes of a tree, linked in the order that their text ends. A node's number is its position in
// the tree's list of clades, so the leaves come first and the root last.
pub type Outline {
  pub readonly nodes: List<Node> = [],
  pub readonly leaf_count: Size = 0,
  orphans: List<Subtree>,  // The subtrees that have no parent yet, each under its lowest species.
  second_children: Memo,  // By a clade and its first child, the other child and its lowest species.
  uncovered: List<u64> = [],  // Scratch space.
}

pub data Node {
  next: u32 = 0,  // The root has no next node, and no parent.
  parent: u32 = 0,
  lead: u32 = 0,  // For a leaf, one more than the number of parentheses that open just before it.
}

const no_clade = u32.max_value()

type Subtree { clade: CladeId = no_clade, top: u32 = 0, first_leaf: u32 = 0, lead: u32 = 1 }

pub fn Outline.new(catalog: Catalog) -> Outline {
  Outline { orphans: List.filled(catalog.species_count(), Subtree {}), second_children: Memo.new() }
}

// Works out how clades nest, given their ids in rising order. Fails if two of them cross, or they
// leave a gap, or they don't have one root.
pub simd fn Outline.arrange(edit self, clades: [CladeId], catalog: Catalog) fails Damaged {
  root = clades.last() else fail Damaged {}
  @leaf_count = clades.partition_point(id => id < @orphans.size)
  if catalog.clades[root].size != @leaf_count { fail Damaged {} }
  @nodes.truncate(clades.size)
  @nodes.grow_to(clades.size, Node {})
  for node, leaf in clades[..@leaf_count] {
    @orphans[leaf] = Subtree { clade: leaf, top: u32.wrap(node), first_leaf: u32.wrap(node) }
  }

  var node = @leaf_count
  loop {
    node = @join_known_pairs(clades, node, catalog)
    if node == clades.size { break }
    @join_any_children(clades[node], u32(node), catalog)
    node += 1
  }

  whole = replace(edit @orphans[catalog.clades[root].lowest_species], Subtree {})
  @nodes[0].lead = whole.lead
}

// Gives each ancestor its children, and stops at the first that hasn't had the same two before.
inline fn Outline.join_known_pairs(
  edit self,
  clades: [CladeId],
  start: Size,
  catalog: Catalog,
) -> Size {
  edit orphans = @orphans[..]
  edit nodes = @nodes[..clades.size]
  for node in start..clades.size {
    clade = clades[node]
    lowest = catalog.clades[clade].lowest_species
    first = copy orphans[lowest]
    known = @second_children.get(memo.pair(clade, first.clade)) else return node
    second = copy orphans[u32(known >> 32)]
    if second.clade != u32.wrap(known) { return node }

    top = u32.wrap(node)
    nodes[first.top].next = second.first_leaf
    nodes[first.top].parent = top
    nodes[second.top].next = top
    nodes[second.top].parent = top
    nodes[second.first_leaf].lead = second.lead
    nodes[node].lead = 0
    orphans[u32(known >> 32)].clade = no_clade
    orphans[lowest].clade = clade
    orphans[lowest].top = top
    orphans[lowest].lead = first.lead +% 1
  }

  clades.size
}

// Takes orphans until they cover the clade's species. The lowest species that's still uncovered has
// to be the lowest of the next child.
fn Outline.join_any_children(edit self, clade: CladeId, top: u32, catalog: Catalog) fails Damaged {
  hint.no_inline()
  @uncovered.clear()
  @uncovered.extend(catalog.sets.row(clade))
  lowest = catalog.clades[clade].lowest_species
  first = @adopt(lowest, top, catalog)
  var last = first, child_count = 1
  for column in lowest / 64..@uncovered.size {
    while @uncovered[column] != 0 {
      child = @adopt(64 * column + @uncovered[column].trailing_zeros(), top, catalog)
      @nodes[last.top].next = child.first_leaf
      @nodes[child.first_leaf].lead = child.lead
      (last, child_count) = (child, child_count + 1)
    }
  }

  @nodes[last.top].next = top
  @nodes[top].lead = 0
  @orphans[lowest] = Subtree { clade, top, first_leaf: first.first_leaf, lead: first.lead + 1 }
  if child_count == 2 {
    second = memo.pair(catalog.clades[last.clade].lowest_species, last.clade)
    @second_children.put(memo.pair(clade, first.clade), second)
  }
}

fn Outline.adopt(edit self, species: Int, parent: u32, catalog: Catalog) -> Subtree fails Damaged {
  child = replace(edit @orphans[species], Subtree {})
  if child.clade == no_clade { fail Damaged {} }
  for i, word in catalog.sets.row(child.clade) {
    if word & ~@uncovered[i] != 0 { fail Damaged {} }
    @uncovered[i] ^= word
  }

  @nodes[child.top].parent = parent
  child
}
