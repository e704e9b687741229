// Lets a tree be coded by its ages though rounding has left its tips a little out of level.
//
// An ancestor's age is measured down through its *lesser* child, which is the one with fewer
// species, or else with the earlier name. That way passes few branches, so it gathers few errors.
// The ancestor's *slack* is how much longer the way through its other child is.
//
// A row's slacks are a bit for whether any isn't 0, and if so, a number for each.
import ./ages { age_at, are_in_order }
import ./bit_stream { Reader, Scale, Writer }
import ./catalog { Catalog, CladeId, Fork }
import ./format { Damaged }
import ./outline { Outline }
import ./prediction { from_code, to_code }

// Whether the branch to each of a fork's children is as long as the fork is older than it, once the
// slack is added for the child that isn't the lesser.
spec fn give_lengths(
  found_ages: [Int],
  slacks: [Int],
  forks: [Fork],
  is_first_lesser: [Bool],
  lengths: [Int],
) -> Bool {
  every i, fork in forks {
    (first, last) = (Int(fork.first_child), fork.node - 1)
    (lesser, other) = if is_first_lesser.get(i) == true { (first, last) } else { (last, first) }
    age = found_ages.get(i) else 0
    lengths.get(lesser) == age -% age_at(forks, found_ages, lesser)
      and lengths.get(other) == age -% age_at(forks, found_ages, other) +% (slacks.get(i) else 0)
  }
}

// Finds the age and the slack of each fork of a binary tree. `reach` starts with each node's
// length, and ends with how far the top of its branch is above the tip that it's measured from.
pub fn find(
  forks: [Fork],
  is_first_lesser: [Bool],
  edit reach: [Int],
  edit found_ages: [Int],
  edit slacks: [Int],
) {
  require found_ages.size == forks.size, slacks.size == forks.size
  claim if are_in_order(forks) {
    give_lengths(found_ages, slacks, forks, is_first_lesser, old reach)
  }

  for i, fork in forks {
    invariant if are_in_order(forks) {
      every node, top in reach {
        top
          == (old reach)[node]
            +% if i < forks.size and node >= forks[i].node {
              0
            } else {
              age_at(forks, found_ages, node)
            }
      }
    }

    invariant if are_in_order(forks) {
      every done in 0..i {
        (left, right) = (Int(forks[done].first_child), forks[done].node - 1)
        (lesser, greater) = if is_first_lesser.get(done) == true {
          (left, right)
        } else {
          (right, left)
        }

        reach.get(lesser) == found_ages[done]
          and reach.get(greater) == found_ages[done] +% slacks[done]
      }
    }

    (first, last) = (reach[fork.first_child], reach[fork.node - 1])
    (age, other) = if is_first_lesser[i] { (first, last) } else { (last, first) }
    reach[fork.node] = reach[fork.node] +% age
    found_ages[i] = age
    slacks[i] = other -% age
  }
}

// Whether the slacks have at most half the bits of the ages. In an undated tree they have about as
// many.
pub fn are_small(slacks: [Int], found_ages: [Int]) -> Bool {
  2 * total_width(slacks) <= total_width(found_ages)
}

// Whether the slacks take about as few bits as any length could.
pub fn are_tiny(slacks: [Int]) -> Bool { total_width(slacks) <= 2 * slacks.size }

fn total_width(values: [Int]) -> Int { values.sum(value => to_code(value, 0).bit_width()) }

// Turns the lengths of a level tree into those of the one that had these slacks. `siblings` is
// scratch space.
pub inline fn restore(
  slack_of: fn(CladeId) -> Int,
  outline: Outline,
  catalog: Catalog,
  edit siblings: List<Int?>,
  edit lengths: [Int],
) {
  siblings.clear()
  siblings.grow_to(lengths.size, none)
  for node, parent in outline.parents[..lengths.size - 1] {
    sibling = replace(edit siblings[parent], node) else continue
    is_lesser = catalog.is_before(outline.clades[node], outline.clades[sibling])
    edit length = lengths[if is_lesser { sibling } else { node }]
    length = length +% slack_of(outline.clades[parent])
  }
}

pub fn put(slacks: [Int], edit scale: Scale, edit writer: Writer) {
  has_slack = slacks.any(slack => slack != 0)
  writer.bit(has_slack)
  if not has_slack { return }
  for slack in slacks { writer.number(edit scale, to_code(slack, 0)) }
}

pub fn read(edit reader: Reader, edit scale: Scale, edit slacks: [Int]) fails Damaged {
  if not reader.bit() { return slacks.fill(0) }
  for edit slack in slacks { slack = from_code(reader.number(edit scale), 0) }
}
