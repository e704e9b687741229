// Turns a dated tree's lengths into the ages of its ancestors, and back. A tip's age is 0. A sum
// that wraps does no harm, since the differences wrap back.
import ./catalog { Fork }

// Whether each ancestor comes once, after its children.
pub spec fn are_in_order(forks: [Fork]) -> Bool {
  every later, fork in forks {
    fork.first_child < fork.node and every at in 0..later { forks[at].node < fork.node }
  }
}

pub spec fn age_at(forks: [Fork], ages: [Int], node: Int) -> Int {
  if forks.find_where(fork => fork.node == node) is some(i) { ages.get(i) else 0 } else { 0 }
}

// Whether the branch to each of a fork's two children is as long as the fork is older than it.
pub spec fn are_ages(ages: [Int], forks: [Fork], lengths: [Int]) -> Bool {
  ages.size == forks.size and every i, fork in forks {
    every child in [Int(fork.first_child), fork.node - 1] {
      (lengths.get(child) else 0) == ages[i] -% age_at(forks, ages, child)
    }
  }
}

// Finds the age of each fork of a binary tree, and returns whether its tips are all level. `reach`
// starts with each node's length, and ends with how far the top of its branch is above its tips.
pub inline fn find(forks: [Fork], edit reach: [Int], edit ages: [Int]) -> Bool {
  require ages.size == forks.size
  claim if result and are_in_order(forks) { are_ages(ages, forks, old reach) }

  for i, fork in forks {
    invariant if are_in_order(forks) {
      every node, top in reach {
        top
          == (old reach)[node]
            +% if i < forks.size and node >= forks[i].node { 0 } else { age_at(forks, ages, node) }
      }
    }

    invariant if are_in_order(forks) {
      every done in 0..i {
        every child in [Int(forks[done].first_child), forks[done].node - 1] {
          reach.get(child) == ages[done]
        }
      }
    }

    age = reach[fork.first_child]
    if reach[fork.node - 1] != age { return false }
    reach[fork.node] = reach[fork.node] +% age
    ages[i] = age
  }

  true
}

// Whether each branch is as long as its parent is older than it. The nodes are an outline's.
pub spec fn are_lengths(lengths: [Int], parents: [u32], leaf_count: Int, ages: [Int]) -> Bool {
  lengths.size <= parents.size and lengths.size <= ages.size and every node, length in lengths {
    parents[node] < ages.size
      and length == ages[parents[node]] -% if node < leaf_count { 0 } else { ages[node] }
  }
}

// Works out the length of every node but the root. The leaves come first, and their ages aren't
// read.
pub inline fn to_lengths(ages: [Int], parents: [u32], leaf_count: Size, edit lengths: [Int]) {
  require lengths.size <= parents.size, lengths.size <= ages.size
  claim are_lengths(lengths, parents, leaf_count, ages)

  for node, parent in parents[..min(leaf_count, lengths.size)] { lengths[node] = ages[parent] }
  for node in leaf_count..lengths.size { lengths[node] = ages[parents[node]] -% ages[node] }
}

// A tree's lengths come back through its ages, if it's rebuilt with the same shape and those ages.
// `moved` says which of the outline's nodes each of the tree's has become.
pub proof fn lengths_come_back(
  forks: [Fork],
  lengths: [Int],
  ages: [Int],
  moved: [u32],
  parents: [u32],
  leaf_count: Size,
  outline_ages: [Int],
  found: [Int],
  i: Int,
  child: Int,
) {
  require are_ages(ages, forks, lengths), are_lengths(found, parents, leaf_count, outline_ages)
  require 0 <= i < forks.size, child == forks[i].first_child or child == forks[i].node - 1
  require 0 <= child < forks[i].node < moved.size, moved[child] < found.size
  require parents[moved[child]] == moved[forks[i].node]
  require every node, to in moved {
    (to < leaf_count) == not any fork in forks { fork.node == node }
  }

  require every at, fork in forks {
    moved.get(fork.node) is some(to) and outline_ages.get(to) == ages[at]
  }

  claim found[moved[child]] == (lengths.get(child) else 0)
}
