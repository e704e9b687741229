// Counts the trees that have each group, where each of a block's members stands for one group. A
// tree may have several members for the same group, and still counts once.
import ./roster { Member }
import ./tallies { Tallies }

pub const no_tree = Int.max_value()

pub type GroupTallies {
  pub readonly group_of: List<u32>,     // By member.
  is_present: List<Bool>,               // By member, whether the latest tree has it.
  holders: List<Int>,                   // By group, how many of its members that tree has.
  pub readonly tallies: Tallies,        // By group.
  pub readonly first_trees: List<Int>,  // By group, the first tree that has it, or else `no_tree`.
  turnover: List<u32> = [],             // Scratch space.
}

pub fn GroupTallies.new(take group_of: List<u32>, group_count: Size) -> GroupTallies {
  var tallies = Tallies.new()
  tallies.admit(group_count)
  GroupTallies {
    is_present: List.filled(group_of.size, false),
    group_of,
    holders: List.filled(group_count, 0),
    tallies,
    first_trees: List.filled(group_count, no_tree),
  }
}

// Adds the tree that differs from the latest in these members.
pub fn GroupTallies.add_tree(edit self, turnover: [Member]) {
  @turnover.clear()
  for member in turnover {
    group = @group_of[member]
    was_held = @holders[group] > 0
    @is_present[member] = not @is_present[member]
    @holders[group] += if @is_present[member] { 1 } else { -1 }
    if was_held != (@holders[group] > 0) { @turnover.push(group) }
  }

  for group in @turnover {
    @first_trees[group] = min(@first_trees[group], @tallies.tree_count)
  }

  @tallies.add_tree(@turnover)
}
