// Finds the values that a tree's row holds: its lengths, or its ancestors' ages and slacks.
import ./ages
import ./catalog { Catalog, CladeId, Tree }
import ./slacks

// How a tree's tips lie. One that isn't binary counts as unlevel.
pub type Tips = level | nearly_level | unlevel

// Its lists are used again for each tree.
pub type RowValues {
  is_rounded: Bool,
  pub readonly values: List<Int> = [],  // Lengths by node, or ages by fork.
  pub readonly ancestors: List<CladeId> = [],  // By fork. It may be longer than the tree needs.
  pub readonly slacks: List<Int> = [],  // By fork.
  reach: List<Int> = [],  // By node, how far the top of its branch is above its tips.
  is_first_lesser: List<Bool> = [],  // By fork.
}

pub fn RowValues.new(is_rounded: Bool) -> RowValues { RowValues { is_rounded } }

pub inline fn RowValues.find_lengths(edit self, tree: Tree) {
  @values.clear()
  @values.extend(tree.lengths)
  @values.grow_to(tree.clades.size, 0)
}

// Lists the ancestors and their ages, unless the tips are unlevel. It lists their slacks too if
// they're wanted or needed, and then calls even level tips nearly level.
pub inline fn RowValues.find_ages(
  edit self,
  tree: Tree,
  catalog: Catalog,
  wants_slacks: Bool,
) -> Tips {
  if not wants_slacks and @find_exact_ages(tree) { return :level }
  if @find_rough_ages(tree, catalog) { :nearly_level } else { :unlevel }
}

// Lists the ancestors and their ages, if the tips are level apart from any rounding.
pub fn RowValues.find_usual_ages(edit self, tree: Tree, catalog: Catalog) -> Bool {
  if @is_rounded { @find_rough_ages(tree, catalog) } else { @find_exact_ages(tree) }
}

// Lists the ancestors and their ages, if the tree is binary and its tips are all level.
fn RowValues.find_exact_ages(edit self, tree: Tree) -> Bool {
  claim if result and ages.are_in_order(tree.forks) and tree.lengths.size <= tree.clades.size {
    ages.are_ages(@values, tree.forks, tree.lengths)
  }

  @start_ages(tree) and ages.find(tree.forks, edit @reach[..tree.clades.size], edit @values)
}

// Lists the ancestors, their ages and their slacks, if the tree is binary and nearly level.
fn RowValues.find_rough_ages(edit self, tree: Tree, catalog: Catalog) -> Bool {
  if not @start_ages(tree) { return false }

  @is_first_lesser.clear()
  for fork in tree.forks {
    @is_first_lesser.push(
      catalog.is_before(tree.clades[fork.first_child], tree.clades[fork.node - 1])
    )
  }

  @slacks.clear()
  @slacks.grow_to(tree.forks.size, 0)
  slacks.find(tree.forks, @is_first_lesser, edit @reach, edit @values, edit @slacks)

  // Whole lengths weren't rounded, so large slacks would mean that the trees aren't dated.
  slacks.are_tiny(@slacks) or (@is_rounded and slacks.are_small(@slacks, @values))
}

// Lists the ancestors and makes room for their ages, if the tree is binary.
inline fn RowValues.start_ages(edit self, tree: Tree) -> Bool {
  if 2 * tree.forks.size + 1 != tree.clades.size { return false }

  @reach.clear()
  @reach.extend(tree.lengths)
  @reach.grow_to(tree.clades.size, 0)
  @values.truncate(tree.forks.size)
  @values.grow_to(tree.forks.size, 0)
  @ancestors.grow_to(tree.forks.size, 0)
  for i, edit ancestor in @ancestors[..tree.forks.size] {
    ancestor = tree.clades[tree.forks[i].node]
  }

  true
}
