import random
import ./format { Damaged }
import ./helpers { answer, open, pack }
import ./model
import ./samples
import ./version1/writer

// Looks for each group in each of ten trees.
fn plain_table(trees: [model.Node], without: [Text]) -> Text {
  var counts = Map<List<Text>, Int>()
  for tree in trees {
    left = tree.groups().map(group => group.filter(name => not without.has(name)))
    for group in Set.of(left) {
      if not group.is_empty() { counts.increment(group) }
    }
  }

  rows = counts.into_list()
    .sorted_by(((group, count)) => (-count, -group.size, group[0]))
    .map(((group, count)) => {
      "{count}\t{count / 10}.{count % 10}00000\t{group.map(model.spelled).join(",")}\n"
    })

  "trees\tfrequency\tclade\n" + rows.join("")
}

// Draws one species or more, and may draw any of them again.
fn some_species(trees: [model.Node], seed: Int) -> List<Text> {
  var rng = random.new(seed)
  names = Set.of(trees.flat_map(tree => tree.species())).keys()
  most = if rng.chance(0.7) { 3 } else { 2 * names.size }
  List.filled_by(1 + rng.below(most), _ => copy names[rng.below(names.size)])
}

fn expect_table(trees: [model.Node], without: [Text], block_size: Size) {
  expected = plain_table(trees, without)
  expect answer(:clades, open(pack(model.text_of(trees), block_size)), without) == expected

  early = writer.pack([trees[..3], trees[3..]].map(part => model.text_of(part)))
  expect answer(:clades, open(early), without) == expected
}

test "each group is listed once, with its exact count and in its place, also from version 1" (
  seed: Int,
  size: u8,
  block_size: u16,
) {
  trees = samples.with_confusing_names(samples.sample(seed, 1 + Int(size) % 70, 10), seed)
  expect_table(trees, some_species(trees, seed), block_size)
}

test "groups have their counts and places in unrelated trees of a few species, where many tie" (
  seed: Int,
  block_size: u8,
) {
  var rng = random.new(seed)
  trees = List.filled_by(10, _ => samples.sample(rng.below(1 << 40), 6, 1)[0])
  expect_table(trees, some_species(trees, seed), 4 * Int(block_size))
}

test "groups have their counts and places in every kind of run" (
  seed: Int,
  size: u8,
  search: samples.Search,
) {
  trees = samples.search_sample(seed, 2 + Int(size) % 20, 10, search)
  expect_table(trees, some_species(trees, seed), 1 << 20)
}

// Version 1 numbers a block's clades by size, and so does the sorted catalog of any version.
test "a group takes the place of its earliest clade, even if that's its largest" {
  text = "((a:1,c:1,x:1):1,b:1);((a:1,b:1):1,c:1);((a:1,b:1):1,c:1);((a:1,c:1):1,b:1);"
  file = each(pack(text, 1), pack(text, 1000), writer.pack([text]))
  expect answer(:clades, open(file), without: ["x"]).lines().last_items(2)
    == ["2\t0.500000\ta,c", "2\t0.500000\ta,b"]
}

test "a file whose counts aren't those of its trees is refused" {
  file = pack("((a:1,b:1):1,c:1);(a:1,(b:1,c:1):1);", 1000)
  var packed = open(file)
  packed.sorted.catalog.tally(3, 1)
  expect answer(:clades, packed, without: ["c"]) fails Damaged {}
}
