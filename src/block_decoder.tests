import ./helpers { open, pack }
import ./model
import ./samples

// What a packed file says of one tree's shape.
data Choice { age: Int, clade_count: Int }

// Packs the trees as the command does, and reads each block's choices back.
fn choices(trees: [model.Node], block_size: Size) -> List<List<Choice>> {
  packed = open(pack(model.text_of(trees), block_size, 4000))
  packed.blocks.map(extent => {
    var decoder = packed.decoder(extent), run = Run {}, found = List<Choice>()
    while decoder.trees_left > 0 {
      decoder.start_run(edit run)
      while decoder.read_tree(edit run) {
        // A tree with no news leaves this empty.
        change = replace(edit decoder.model.change, references.Change {})
        found.push(Choice {
          age: change.age,
          clade_count: change.seats.size + change.unseated.size,
        })
      }

      decoder.end_run(edit run)
    }

    found
  })
}

// Tries each of the last 64 trees, by the names in its groups. Before the first, there's one with
// no groups.
fn plain_choices(trees: [model.Node]) -> List<Choice> {
  var numbers = Map<List<Text>, Int>(), earlier = [Set<Int>()].list()
  trees.map(tree => {
    groups = Set.of(tree.groups().map(group => numbers.get_or_insert(group, numbers.size)))
    costs = earlier.last_items(64).reversed().map(reference => {
      reference.difference(groups).size + groups.difference(reference).size
    })

    earlier.push(groups)
    age = costs.find_min_by(cost => cost) else panic("there is always a reference")
    Choice { age, clade_count: costs[age] }
  })
}

fn expect_cheapest(trees: [model.Node], block_size: Size = 1 << 30) {
  var done = 0
  for found in choices(trees, block_size) {
    expect found == plain_choices(trees[done..done + found.size])
    done += found.size
  }

  expect done == trees.size
}

test "each tree of a packed file names the recent tree that needs the fewest changes" (
  seed: Int,
  search: samples.Search,
  block_size: u16,
) {
  trees = samples.search_sample(seed, 7, 30, search) + samples.sample(seed, 6, 12)
  expect_cheapest(trees, 500 + Int(block_size))
}

test "the cheapest reference is named after the seats have been freed several times" {
  search = samples.Search { is_dated: true, renews: each(samples.Renewal.all), shuffles: false }
  expect_cheapest(samples.search_sample(1, 8, 200, search))
}

test "the cheapest reference is named as species come and go, with more than a word of seats" {
  expect_cheapest(samples.sample(1, 50, 80))
}

test "a packed tree can name the 64th tree back, and not the 65th" {
  between = each(63, 64)
  (rare, usual) = (samples.sample(1, 5, 1), samples.sample(2, 5, 1))
  found = choices(rare + usual.repeat(between) + rare, 1 << 30)[0][between + 1]
  expect (found == Choice { age: 63, clade_count: 0 }) == (between == 63)
  expect between == 63 or found.age == 0
}
