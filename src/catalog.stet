// The distinct clades of a sample of trees, and how many trees have each.
//
// A clade is identified by the bitset of its species. A lone species is a clade too, so a tree is
// just a set of clades, and the trees of a sample needn't all have the same species.
import ./bitsets
import ./memo { Memo }

pub type CladeId = bitsets.Id

// Each clade comes after the clades inside it, so the root is last. `lengths[i]` is the length of
// the branch above `clades[i]`. If the root has no length, `lengths` is one shorter.
pub data Tree { clades: [CladeId], lengths: [Int], forks: [Fork], revision: Revision? = none }

// How a tree differs from the one before, which had as many nodes.
pub data Revision {
  nodes: [u32],  // Any other node has the clade and the length that it had.
  // Any other clade is still there. If one of these is, it's at one of `nodes`.
  replaced: [CladeId],
}

// An ancestor and its first child, as positions in a tree's clades. Its last child is just before
// it.
pub data Fork { node: u32, first_child: u32 }

pub inline fn Tree.length_or_zero(self, node: Int) -> Int { @lengths.get(node) else 0 }

// Visits a node's children, from the last to the first.
pub fn Tree.each_child(self, node: Int, visit: fn(Int)) {
  first = @first_child(node) else return
  var child = node - 1
  loop {
    visit(child)
    if child == first { return }
    while @first_child(child) is some(below) { child = below }
    child -= 1
  }
}

pub fn Tree.root_child_count(self) -> Int {
  var count = 0
  @each_child(@clades.size - 1, _ => count += 1)
  count
}

fn Tree.first_child(self, node: Int) -> Int? {
  fork = try @forks.get(@forks.partition_point(fork => fork.node < node))
  if fork.node == node { fork.first_child } else { none }
}

// Clades as a file has them, each as a name or as a union of earlier ones.
pub data Listing {
  names: Map<CladeId, List<u8>> = Map(),
  parts: List<CladeId> = [],
  starts: List<Size> = [0],  // Where each clade's parts start.
  tree_counts: List<Size> = [],
}

pub fn Listing.parts_of(self, id: CladeId) -> [CladeId] { @parts[@starts[id]..@starts[id + 1]] }

pub fn Listing.add_leaf(edit self, name: [u8]) {
  @names[u32(@starts.size - 1)] = name
  @starts.push(@parts.size)
}

pub fn Listing.add_union(edit self, parts: [CladeId]) {
  @parts.extend(parts)
  @starts.push(@parts.size)
}

pub data Clade {
  size: u32,  // How many species it has.
  lowest_species: u32,
  first_named: u32,  // The species whose name comes first.
  tree_count: Size,
  parts_end: Size,  // Where its parts end in the catalog's list of parts.
}

pub data RepeatedSpecies { name: List<u8> }

pub type Catalog {
  leaves: Map<List<u8>, CladeId>,  // A name's position here is the number of its species.
  pub readonly sets: bitsets.Table,
  pub readonly clades: List<Clade>,
  all_parts: List<CladeId>,
}
  // There's one clade for each set, and no two sets are the same (see bitsets).
  claim @clades.size == @sets.size
  claim every id in 0..@sets.size {
    every species: Int { not @sets.has(id, species) or species < @leaves.size }
  }
  claim every species, entry in @leaves.entry_list() {
    entry.value < @sets.size
      and every other: Int { @sets.has(entry.value, other) == (other == species) }
  }

// A clade that isn't there yet has been in no trees.
pub spec fn Catalog.trees_with(self, id: Int) -> Int {
  if @clades.get(id) is some(clade) { clade.tree_count } else { 0 }
}

// Whether every clade of the earlier catalog still has its id, its species and its count.
spec fn Catalog.keeps(self, earlier: Catalog) -> Bool {
  @sets.keeps(earlier.sets) and every id: Int { @trees_with(id) == earlier.trees_with(id) }
}

pub fn Catalog.new() -> Catalog {
  Catalog { leaves: Map(), sets: bitsets.Table.new(), clades: [], all_parts: [] }
}

pub fn Catalog.species_count(self) -> Size { @leaves.size }

pub fn Catalog.name(self, species: Int) -> [u8] { @leaves.key_at(species) }

pub fn Catalog.first_name(self, id: CladeId) -> [u8] { @name(@clades[id].first_named) }

// Orders clades by size, and then by first name.
pub fn Catalog.is_before(self, a: CladeId, b: CladeId) -> Bool {
  if @clades[a].size != @clades[b].size { return @clades[a].size < @clades[b].size }
  @first_name(a) < @first_name(b)
}

pub fn Catalog.find_leaf(self, name: [u8]) -> CladeId? { @leaves.get(name) }

// Returns the clade of one species, and adds it if it's new.
pub fn Catalog.leaf(edit self, name: [u8]) -> CladeId {
  claim @keeps(old self) and @leaves.get(name) == result

  if @leaves.get(name) is some(known) { return known }

  species = @leaves.size
  id = @sets.singleton(species)
  @leaves.put(name, id)
  prove @sets.has(id, species) and id == @clades.size
  @clades.push(Clade.unused(1, u32(species), u32(species), @all_parts.size))
  id
}

// Returns the clade that two or more clades form together, and adds it if it's new.
pub fn Catalog.join(edit self, parts: [CladeId]) -> CladeId fails RepeatedSpecies {
  require parts.size >= 2
  claim @keeps(old self)
  claim if succeeds {
    result < @clades.size and every species: Int {
      @sets.has(result, species) == any part in parts { (old @sets).has(part, species) }
    }
  }

  id = @sets.union(parts) catch overlap { fail RepeatedSpecies { name: @name(overlap.member) } }
  if id == @clades.size {
    @all_parts.extend(parts)
    lowest = bitsets.lowest_member(@sets.row(id)) else panic("a clade has species")
    first =
      parts.min_by(part => @leaves.key_at(@clades[part].first_named)[..]) else panic("it has parts")
    size = u32(parts.sum(part => @clades[part].size))
    @clades.push(Clade.unused(size, u32(lowest), @clades[first].first_named, @all_parts.size))
  }

  id
}

fn Clade.unused(size: u32, lowest_species: u32, first_named: u32, parts_end: Size) -> Clade {
  Clade { size, lowest_species, first_named, tree_count: 0, parts_end }
}

// Returns the clades that this one was first made of, which all have lower ids. A leaf has none.
pub fn Catalog.parts(self, id: CladeId) -> [CladeId] {
  start = if id == 0 { 0 } else { @clades[id - 1].parts_end }
  @all_parts[start..@clades[id].parts_end]
}

// Records that this many more trees have the clade.
pub fn Catalog.tally(edit self, id: CladeId, tree_count: Size) {
  claim identical(@sets, old @sets)
  claim every other: Int {
    @trees_with(other) == (old self).trees_with(other) + if other == id { tree_count } else { 0 }
  }

  @clades[id].tree_count += tree_count
}

// Adds the clades and counts of a listing, and returns the id here for each id there. `unions`
// remembers what this catalog's pairs of clades form.
pub fn Catalog.add_listing(edit self, listing: Listing, edit unions: Memo) -> List<CladeId> {
  // Each of the listing's counts is added once, to the clade whose id is returned for it.
  claim result.size == listing.tree_counts.size
  claim every id: Int {
    @trees_with(id) == (old self).trees_with(id) + total_for(id, result, listing.tree_counts)
  }

  var ids = List<CladeId>(), parts = List<CladeId>()
  for listed, tree_count in listing.tree_counts {
    invariant ids.size == listed

    parts.clear()
    for part in listing.parts_of(u32(listed)) { parts.push(ids[part]) }
    key = if parts.size == 2 { memo.pair(parts[0], parts[1]) } else { none }
    id = if parts.is_empty() {
      @leaf(listing.names[u32(listed)])
    } else if key is some(pair) and unions.get(pair) is some(known) {
      u32(known)
    } else {
      joined = @join(parts) catch _ { panic("a clade's parts are disjoint") }
      if key is some(pair) { unions.put(pair, joined, @species_count()) }
      joined
    }

    @tally(id, tree_count)
    ids.push(id)
  }

  ids
}

spec fn total_for(id: Int, ids: [CladeId], counts: [Size]) -> Int {
  last = ids.last() else return 0
  before = ids[..ids.size - 1]
  total_for(id, before, counts) + if last == id { counts.get(before.size) else 0 } else { 0 }
}
