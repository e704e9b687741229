import ./helpers { answer, open, pack }
import ./model

// The samples here have ten trees.
fn plain_row(count: Int, item: Str) -> Text { "{count}\t{count / 10}.{count % 10}00000\t{item}" }

test "each clade is listed once, with its exact count, even if the trees are taken away" (
  seed: Int,
  size: u8,
  piece_size: u16,
) {
  trees = model.sample(seed, 1 + Int(size) % 70, 10)
  var counts = Map<List<Text>, Int>()
  for group in trees.flat_map(tree => tree.groups()) { counts.increment(group) }
  rows = counts.into_list()
    .sorted_by(((group, count)) => (-count, -group.size, group[0]))
    .map(((group, count)) => plain_row(count, group.join(",") + "\n"))

  file = pack(model.text_of(trees), piece_size)
  expect answer(:clades, Archive { ..open(file), blocks: [] })
    == "trees\tfrequency\tclade\n" + rows.join("")
}

test "each shape is listed once, with its exact count" (seed: Int, size: u8, piece_size: u16) {
  trees = model.sample(seed, 1 + Int(size) % 70, 10)
  var counts = Map<Text, Int>()
  for tree in trees {
    counts.increment(model.standard_text_of([tree.without_lengths()]))
  }

  rows = counts.into_list()
    .sorted_by(((_, count)) => -count)
    .map(((shape, count)) => plain_row(count, shape))

  file = pack(model.text_of(trees), piece_size)
  expect answer(:shapes, open(file)) == "trees\tfrequency\tshape\n" + rows.join("")
}
