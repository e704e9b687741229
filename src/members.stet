// Numbers the clades of a block as they first appear.
import ./catalog { Catalog, CladeId, Listing, Tree }
import ./roster { Member }

const no_member = u32.max_value()

pub type Members {
  // This is past every member for a clade that isn't one.
  pub readonly by_clade: List<Member> = [],
  listing: Listing = Listing {},
  count: Size = 0,
  new_count: Size = 0,
}

pub fn Members.new() -> Members { Members {} }

// Allows for all the clades of the trees' catalog.
pub fn Members.cover(edit self, catalog: Catalog) {
  @by_clade.grow_to(catalog.clades.size, no_member)
}

pub fn Members.is_ancestor(self, member: Member) -> Bool {
  not @listing.parts_of(member).is_empty()
}

// Makes members of all of a tree's clades, and returns how many the block then has. No two clades
// of a tree have the same size and first name, so the order of children plays no part.
pub fn Members.add_new(edit self, tree: Tree, catalog: Catalog) -> Size {
  var nodes = List<Int>(), parts = List<Member>()
  for node, clade in tree.clades {
    if @by_clade[clade] == no_member { nodes.push(node) }
  }

  nodes.sort_with((a, b) => catalog.is_before(tree.clades[a], tree.clades[b]))
  for node in nodes {
    clade = tree.clades[node]
    parts.clear()
    tree.each_child(node, child => parts.push(@by_clade[tree.clades[child]]))
    parts.sort()
    @by_clade[clade] = u32(@count)
    @count += 1
    if parts.is_empty() {
      @listing.add_leaf(catalog.first_name(clade))
    } else {
      @listing.add_union(parts)
    }
  }

  @new_count += nodes.size
  @count
}

// Returns how many members have been added since this was last called.
pub fn Members.take_new_count(edit self) -> Size { replace(edit @new_count, 0) }

// `tree_counts` says how many trees have each member.
pub fn Members.finish(take self, take tree_counts: List<Size>) -> Listing {
  @listing.tree_counts = tree_counts
  @listing
}
