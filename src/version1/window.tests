import random

// Tries each of the last 64 trees in turn, starting with the latest.
fn plain_description(earlier: [List<CladeId>], clades: [CladeId]) -> Change {
  recent = earlier.last_items(64).reversed()
  changes = List.filled_by(recent.size, age => Change {
    age,
    dropped: recent[age].filter(clade => not clades.has(clade)).sorted(),
    added: clades.filter(clade => not recent[age].has(clade)).sorted(),
  })

  changes.sorted_by(change => change.dropped.size + change.added.size)[0]
}

fn expect_plain_descriptions(clade_count: Size, trees: [List<CladeId>]) {
  var window = Window.new(clade_count), earlier: List<List<CladeId>> = [[]]
  for clades in trees {
    change = window.describe(clades)
    expect change == plain_description(earlier, clades)
    window.apply(change)
    expect window.shape(0) == clades.sorted()
    earlier.push(clades)
  }
}

fn ids(count: Size) -> List<CladeId> { List.filled_by(count, id => u32(id)) }

test "each tree gets the cheapest reference, as the ring goes around" (seed: Int, spread: u8) {
  var rng = random.new(seed)
  all = ids(1 + Int(spread) % 24)
  expect_plain_descriptions(
    all.size,
    List.filled_by(140, _ => rng.sample(all, rng.below(all.size + 1))),
  )
}

test "trees that share more clades than a byte can count" {
  expect_plain_descriptions(600, [ids(600), ids(100), ids(256), ids(599), ids(255), ids(511)])
}

test "the 64th tree back is recent, and the 65th isn't" {
  between = each(63, 64)
  var window = Window.new(3)
  window.apply(window.describe([0, 1]))
  for _ in 0..between { window.apply(window.describe([0, 2])) }
  expect window.describe([1, 0])
    == if between == 63 {
      Change { age: 63, dropped: [], added: [] }
    } else {
      Change { age: 0, dropped: [2], added: [1] }
    }
}
