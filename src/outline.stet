// Rebuilds a tree from its set of clades, and follows it as clades come and go.
//
// Children go in the standard order, which is by the first of their species' names. The catalog has
// to be a sorted one, so that's the order of their lowest species. The nodes that have the same
// lowest species form a *spine*, in which each is the first child of the one above.
import ./catalog { Catalog, CladeId }
import ./format { Damaged }
import ./id_set { IdSet }
import ./memo { Memo }

const no_node = u32.max_value()

// The leaves are the first nodes, in order of species, and the root is the last. Those lists that
// are public are by node.
pub type Outline {
  pub readonly leaf_count: Size = 0,
  pub readonly clades: List<CladeId> = [],
  pub readonly nexts: List<u32> = [],  // The node whose text ends next. The root has none.
  pub readonly parents: List<u32> = [],
  pub readonly leads: List<u32> = [],  // For a leaf, how many nodes its spine has, and otherwise 0.
  spines: List<Spine> = [],
  nodes: List<u32>,  // By clade, its node's complement, so that it's 0 for a clade that has none.
  second_children: Memo,  // By a clade and its first child, the other child.

  // These are scratch space.
  added: List<CladeId> = [],
  vacated: List<u32> = [],
  unlinked: List<u32> = [],
  sorter: IdSet = IdSet.new(),
  orphans: List<u32> = [],  // By leaf, the top of its spine so far, until that's given a parent.
  uncovered: List<u64> = [],
}

type Spine { leaf: u32 = 0, below: u32 = no_node, above: u32 = no_node }

// It starts with no clades.
pub fn Outline.new(catalog: Catalog) -> Outline {
  Outline { nodes: List.filled(catalog.clades.size, u32(0)), second_children: Memo.new() }
}

pub inline fn Outline.node(self, clade: CladeId) -> u32 { ~@nodes[clade] }

// Drops each of these distinct clades that the tree has, and adds the others. Returns whether the
// leaves may have changed. Fails if two clades then cross, or leave a gap, or have no one root.
pub fn Outline.turn_over(edit self, turnover: [CladeId], catalog: Catalog) -> Bool fails Damaged {
  added_count = @sort_out(turnover)
  if @is_exchange(added_count, turnover.size - added_count, catalog) {
    @exchange(added_count)
    if @mend(added_count, catalog) { return false }
    @arrange([], catalog)
  } else {
    @arrange(turnover, catalog)
  }

  true
}

// Lists the added clades, and the nodes of the dropped ones. Returns how many are added.
fn Outline.sort_out(edit self, turnover: [CladeId]) -> Size {
  @added.grow_to(turnover.size, 0)
  @vacated.grow_to(turnover.size, 0)
  var added_count = 0
  for i, clade in turnover {
    @added[added_count] = clade
    @vacated[i - added_count] = @node(clade)
    added_count += Int(@node(clade) == no_node)
  }

  added_count
}

// Whether some ancestors below a binary tree's root give way to as many others.
fn Outline.is_exchange(self, added_count: Size, dropped_count: Size, catalog: Catalog) -> Bool {
  added_count == dropped_count
    and @clades.size + 1 == 2 * @leaf_count
    and @vacated[..dropped_count].all(node => @leaf_count <= node < @clades.size - 1)
    and @added[..added_count].all(clade => clade >= catalog.species_count())
}

// Gives each added clade a dropped one's node, and takes that out of its spine. That node and its
// parent then need new children.
fn Outline.exchange(edit self, count: Size) {
  @unlinked.grow_to(2 * count, 0)
  for i, node in @vacated[..count] {
    @nodes[@clades[node]] = 0
    @nodes[@added[i]] = ~node
    @clades[node] = @added[i]
    @unlinked[2 * i] = node
    @unlinked[2 * i + 1] = @parents[node]

    spine = copy @spines[node]
    @leads[spine.leaf] -= 1
    @spines[spine.below].above = spine.above
    @spines[@or_spare(spine.above)].below = spine.below
  }
}

// `spines` has a spare item at its end, which stands in for no node and saves a hard branch.
inline fn Outline.or_spare(self, node: u32) -> Size { min(Int(node), @clades.size) }

// Links the exchanged nodes in. If every ancestor then has two children that make it up, the root
// has all the nodes below it, so they're a tree. Returns false if not, or if arranging would be
// quicker.
fn Outline.mend(edit self, count: Size, catalog: Catalog) -> Bool {
  var steps_left = 2 * @clades.size
  for node in @vacated[..count] {
    clade = @clades[node]
    leaf = @node(catalog.clades[clade].lowest_species)
    if leaf == no_node or steps_left < 0 { return false }

    var below = leaf
    while @clades.get(@spines[below].above) is some(next) and next < clade {
      below = @spines[below].above
      steps_left -= 1
    }

    above = replace(edit @spines[below].above, node)
    @spines[@or_spare(above)].below = node
    @spines[node] = Spine { leaf, below, above }
    @leads[leaf] += 1
  }

  for node in @unlinked[..2 * count] {
    first = @spines[node].below
    key = memo.pair(@clades[node], @clades[first])
    rest = @second_children.get(key) else {
      found = catalog.sets.find_difference(@clades[node], @clades[first]) else return false
      @second_children.put(key, found, catalog.species_count())
      u64(found)
    }

    second = @node(u32.wrap(rest))
    if second == no_node { return false }
    @nexts[first] = @spines[second].leaf
    @nexts[second] = node
    @parents[first] = node
    @parents[second] = node
  }

  true
}

// Works out from scratch how the clades nest, after a turnover.
fn Outline.arrange(edit self, turnover: [CladeId], catalog: Catalog) fails Damaged {
  @sorter.clear()
  for clade in turnover { @sorter.flip(clade) }
  for clade in @clades {
    @sorter.flip(clade)
    @nodes[clade] = 0
  }

  @sorter.list_into(edit @clades)
  for node, clade in @clades { @nodes[clade] = ~u32(node) }
  root = @clades.last() else fail Damaged {}
  @leaf_count = @clades.partition_point(clade => clade < catalog.species_count())
  if catalog.clades[root].size != @leaf_count { fail Damaged {} }

  @nexts = List.filled(@clades.size, no_node)
  @parents = List.filled(@clades.size, no_node)
  @leads = List.filled_by(@clades.size, node => u32(node < @leaf_count))
  @spines = List.filled_by(@clades.size + 1, node => Spine { leaf: u32(node) })
  @orphans = List.filled_by(@leaf_count, leaf => u32(leaf))
  for node in @leaf_count..@clades.size { @find_children(u32(node), catalog) }
}

// Takes orphans until they cover the node's species. The lowest species that's still uncovered has
// to be the lowest of the next child.
fn Outline.find_children(edit self, node: u32, catalog: Catalog) fails Damaged {
  @uncovered.clear()
  @uncovered.extend(catalog.sets.row(@clades[node]))
  var last: u32? = none
  for column in 0..@uncovered.size {
    while @uncovered[column] != 0 {
      leaf = @node(u32(64 * column + @uncovered[column].trailing_zeros()))
      child = @take_orphan(leaf, catalog)
      @parents[child] = node
      @nexts[child] = node
      if replace(edit last, child) is some(sibling) {
        @nexts[sibling] = leaf
      } else {
        @spines[child].above = node
        @spines[node] = Spine { leaf, below: child }
        @leads[leaf] += 1
        @orphans[leaf] = node
      }
    }
  }
}

inline fn Outline.take_orphan(edit self, leaf: u32, catalog: Catalog) -> u32 fails Damaged {
  edit orphan = @orphans.get(leaf) else fail Damaged {}
  child = replace(edit orphan, no_node)
  for i, word in catalog.sets.row(@clades.get(child) else fail Damaged {}) {
    if word & ~@uncovered[i] != 0 { fail Damaged {} }
    @uncovered[i] ^= word
  }

  child
}
