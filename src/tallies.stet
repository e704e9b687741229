// Counts the trees that have each of a block's clades, from just those that come and go.

pub type Tallies {
  pub readonly tree_count: Size = 0,

  // For a clade that's absent, how many trees have had it. For one that's present, this is the
  // complement of how many haven't. So neither changes until the clade comes or goes.
  marks: List<Int> = [],
}
  claim every mark in @marks { -@tree_count - 1 <= mark <= @tree_count }

// Whether the latest tree has the clade.
pub spec fn Tallies.has(self, clade: u32) -> Bool { (@marks.get(clade) else 0) < 0 }

pub spec fn Tallies.trees_with(self, clade: u32) -> Int {
  counted(@marks.get(clade) else 0, @tree_count)
}

spec fn counted(mark: Int, tree_count: Int) -> Int {
  if mark < 0 { tree_count + mark + 1 } else { mark }
}

pub fn Tallies.new() -> Tallies {
  claim every clade: u32 { not result.has(clade) and result.trees_with(clade) == 0 }

  Tallies {}
}

// Allows for the clades below this number.
pub fn Tallies.admit(edit self, clade_count: Size) {
  claim @tree_count == old @tree_count
  claim every clade: u32 {
    @has(clade) == (old self).has(clade) and @trees_with(clade) == (old self).trees_with(clade)
  }

  @marks.grow_to(clade_count, 0)
}

// Adds the tree that differs from the latest in these clades.
pub inline fn Tallies.add_tree(edit self, turnover: [u32]) {
  claim @tree_count == old @tree_count + 1
  claim every clade: u32 {
    (@has(clade) != (old self).has(clade)) == (turnover.count_of(clade) % 2 == 1)
  }

  // A count goes up by one if the new tree has the clade, and otherwise stays.
  claim every clade: u32 {
    @trees_with(clade) == (old self).trees_with(clade) + Int(@has(clade))
  }

  step = @tree_count + 1
  for clade in turnover {
    // A flip changes a mark's sign, and not the count that it stands for.
    invariant every at, mark in @marks {
      -step <= mark < step and counted(mark, @tree_count) == counted((old @marks)[at], @tree_count)
    }

    edit mark = @marks[clade]
    mark = mark + if mark < 0 { step } else { -step }
  }

  @tree_count += 1
}

// Returns how many trees have each clade.
pub fn Tallies.counts(self) -> List<Size> {
  claim every clade: u32 { (result.get(clade) else 0) == @trees_with(clade) }

  @marks.map(mark => Size(if mark < 0 { @tree_count - ~mark } else { mark }))
}
