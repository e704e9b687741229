import ./catalog { Catalog }
import ./catalog_coding
import ./samples
import ./seal
import ./helpers { answer, open, pack }
import ./model

// The samples here have ten trees.
fn plain_row(count: Int, item: Str) -> Text { "{count}\t{count / 10}.{count % 10}00000\t{item}" }

test "each clade is listed once, with its exact count, even if the trees are taken away" (
  seed: Int,
  size: u8,
  piece_size: u16,
) {
  trees = samples.sample(seed, 1 + Int(size) % 70, 10)
  var counts = Map<List<Text>, Int>()
  for group in trees.flat_map(tree => tree.groups()) { counts.increment(group) }
  rows = counts.into_list()
    .sorted_by(((group, count)) => (-count, -group.size, group[0]))
    .map(((group, count)) => plain_row(count, group.join(",") + "\n"))

  file = pack(model.text_of(trees), piece_size)
  expect answer(:clades, Archive { ..open(file), blocks: [] })
    == "trees\tfrequency\tclade\n" + rows.join("")
}

test "each shape is listed once, with its exact count" (seed: Int, size: u8, piece_size: u16) {
  trees = samples.sample(seed, 1 + Int(size) % 70, 10)
  var counts = Map<Text, Int>()
  for tree in trees {
    counts.increment(model.standard_text_of([tree.without_lengths()]))
  }

  rows = counts.into_list()
    .sorted_by(((_, count)) => -count)
    .map(((shape, count)) => plain_row(count, shape))

  file = pack(model.text_of(trees), piece_size)
  expect answer(:shapes, open(file)) == "trees\tfrequency\tshape\n" + rows.join("")
}

// Divides by hand, a digit at a time, and rounds up if the seventh place is 5 or more.
fn plain_row_start(count: Int, total: Int) -> Text {
  var digits = count / total, rest = count % total
  for _ in 0..7 {
    (digits, rest) = (10 * digits + 10 * rest / total, 10 * rest % total)
  }

  millionths = digits / 10 + Int(digits % 10 >= 5)
  "{count}\t{millionths / 1_000_000}.{(millionths % 1_000_000).zero_pad(6)}\t"
}

fn expect_frequencies(counts: [Int], total: Size) {
  var row_start = RowStart.new(total)
  for count in counts { expect row_start.of(count) == plain_row_start(count, total) }
}

test "every frequency of a small sample is rounded as it would be by hand" {
  total = each(1, 2, 3, 7, 128, 640, 1920, 3200)
  expect_frequencies(List.filled_by(total + 1, count => count), total)
}

test "any frequency of any sample is rounded as it would be by hand" (first: Size, second: Size) {
  (count, total) = (min(first, second), max(max(first, second), 1))
  expect_frequencies([count, count, total, 0, count], total)
}

test "each half, and the counts beside it, are rounded as by hand, however many trees there are" (
  drawn: u32,
) {
  halves = 2 * (Int(drawn) % 1_000_000) + 1
  for doublings in 0..=35 {
    count = halves << doublings
    expect_frequencies([count - 1, count, count + 1], 2_000_000 << doublings)
  }
}

test "a forged file that has a clade but no trees is refused" {
  var catalog = Catalog.new()
  _ = catalog.leaf("a")
  packed = open(helpers.sealed(concat([seal.magic, [2, 0], catalog_coding.encode(catalog)])))
  expect answer(:clades, packed) fails Damaged {}
  expect answer(:clades, packed, without: ["a"]) fails Damaged {}
}
