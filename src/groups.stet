// The groups that a packed sample's clades become when some species are left out.
//
// A tree may have several clades that become the same group, as when a species that's left out is
// the sister of the rest. The catalog can't say how often, so the trees are read, on all cores.
import cores
import ./archive { Archive, Extent }
import ./bitsets { Id, Table }
import ./catalog { Catalog }
import ./census { BlockCounts, Census }
import ./group_tallies { GroupTallies, no_tree }

pub data NoSuchSpecies { name: List<u8> }

pub data Groups {
  sets: Table,  // Species have the numbers that they have in the sorted catalog.
  tree_counts: List<Size>,
  in_order: List<Id>,  // The groups that have species, in the order that they first appear.
}

pub fn count(packed: Archive, without: [List<u8>]) -> Groups {
  catalog = packed.sorted.catalog
  (sets, group_of) = catalog.sets.without(without.map(name => species_named(name, catalog)))
  totals = cores.fold(
    packed.blocks,
    :in_order,
    Totals.new(catalog, sets.size),
    extent => count_block(packed, extent, group_of),
    (edit so_far, take block) => so_far.add(block),
  )

  totals.census.check(catalog)
  var in_order = List.filled_by(sets.size, id => u32(id))
  in_order.retain(id => sets.row(id).any(word => word != 0))
  in_order.sort_by_int(id => totals.first_trees[id])
  Groups { sets, tree_counts: totals.tree_counts, in_order }
}

fn species_named(name: [u8], catalog: Catalog) -> Size {
  leaf = catalog.find_leaf(name) else fail NoSuchSpecies { name }
  catalog.clades[leaf].lowest_species
}

// A block numbers its own groups, so that its work doesn't grow with the catalog.
data BlockGroups { ids: List<Id>, groups: GroupTallies, clades: BlockCounts }

// `group_of` has the group for each of the catalog's clades.
fn count_block(packed: Archive, extent: Extent, group_of: [Id]) -> BlockGroups {
  members = packed.members(extent)
  var numbers = Map<Id, u32>()
  numbered = members.map(clade => copy numbers.get_or_insert(group_of[clade], u32(numbers.size)))
  var groups = GroupTallies.new(numbered, numbers.size)
  clades = packed.each_turnover(extent, members, turnover => groups.add_tree(turnover))
  BlockGroups { ids: numbers.keys(), groups, clades }
}

type Totals {
  census: Census,
  trees_done: Size = 0,
  tree_counts: List<Size>,
  first_trees: List<Int>,
}

fn Totals.new(catalog: Catalog, group_count: Size) -> Totals {
  Totals {
    census: Census.new(catalog),
    tree_counts: List.filled(group_count, 0),
    first_trees: List.filled(group_count, no_tree),
  }
}

fn Totals.add(edit self, block: BlockGroups) {
  @census.add(block.clades)
  for number, tree_count in block.groups.tallies.counts() {
    id = block.ids[number]
    if @tree_counts[id] == 0 and tree_count > 0 {
      @first_trees[id] = @trees_done + block.groups.first_trees[number]
    }

    @tree_counts[id] += tree_count
  }

  @trees_done += block.groups.tallies.tree_count
}
