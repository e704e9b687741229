import random

fn difference(first: [u32], second: [u32]) -> List<u32> {
  (first.filter(id => not second.has(id)) + second.filter(id => not first.has(id))).sorted()
}

// Returns each tree's change, having checked it against trying each of the last 64 trees in turn.
fn checked_changes(trees: [List<u32>]) -> List<Change> {
  var references = References.new(), earlier: List<List<u32>> = [[]]
  trees.map(clades => {
    recent = earlier.last_items(64).reversed()
    var change = Change {}, turnover = List<u32>()
    references.describe(difference(clades, recent[0]).reversed(), edit change)
    expect recent.find_min_by(tree => difference(clades, tree).size) == change.age
    named = change.seats.map(seat => references.seated[seat]) + change.unseated
    expect named.sorted() == difference(clades, recent[change.age])

    if change == Change {} { references.repeat() } else { references.apply(change, edit turnover) }
    expect turnover.sorted() == difference(clades, recent[0])
    earlier.push(clades)
    change
  })
}

fn ids(count: Size) -> List<u32> { List.filled_by(count, id => u32(id)) }

test "each tree gets the cheapest reference, as the ring goes around" (seed: Int, spread: u8) {
  var rng = random.new(seed)
  all = ids(1 + Int(spread) % 12)
  trees =
    List.filled_by(200, i => rng.sample(all, rng.below(all.size + 1)).map(id => id + u32(i / 20)))
  _ = checked_changes(trees)
}

test "trees with more seats than a word has bits, many of which are then given up" {
  wide = [ids(300), ids(100), ids(256), ids(299), ids(255)]
  _ = checked_changes(
    wide + List.filled_by(150, i => ids(300)[i * 7 % 90 * 3..].first_items(4).list()) + wide
  )
}

test "the 64th tree back is recent, and the 65th isn't" {
  between = each(63, 64)
  (rare, usual) = (ids(2), List<u32>.filled(1, 2))
  changes = checked_changes([copy rare] + List.filled(between, usual) + [rare])
  expect changes[between + 1].age == if between == 63 { 63 } else { 0 }
}
