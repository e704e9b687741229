import random
import ./helpers { answer, open }
import ./model
import ./packing
import ./samples

fn pack(trees: [model.Node], places: Int) -> List<u8> {
  helpers.pack(model.text_of(trees, places), 1 << 20, 4000, places)
}

test "nearly level trees come back exactly, and the order of their children changes no byte" (
  seed: Int,
  size: u8,
  jitter: u8,
) {
  var rng = random.new(seed)
  trees = samples.dated_sample(seed, 2 + Int(size) % 20, 14, 10.pow(1 + rng.below(16)))
    .map(tree => {
      samples.jittered(tree, edit rng, if rng.chance(0.2) { 0 } else { Int(jitter) % 8 })
    })

  file = pack(trees, 2)
  expect answer(:unpack, open(file)) == model.standard_text_of(trees, 2)
  expect pack(samples.shuffled(trees, edit rng), 2) == file
}

test "nearly level trees come back where an age or a slack wraps" {
  (low, high) = (Int.min_value(), Int.max_value())
  text = List
    .filled_by(8, i => "(((a:{high - i},b:{low + i}):{5 + i},c:{low + 3}):{high - i},d:{i}):{i};\n")
    .join("")

  file = helpers.pack(text, 1 << 20, places: 0)
  expect answer(:unpack, open(file)) == text
}

fn last_kind(trees: [model.Node]) -> Text {
  helpers.run_kinds(open(pack(trees, 0))).last()?.name else panic("a block has a run")
}

test "only trees that are nearly level are coded with slacks" (seed: Int) {
  var rng = random.new(seed)
  level = samples.dated_sample(seed, 30, 6, 100_000)
  expect last_kind(level) == "rough_ages"
  expect last_kind(level.map(tree => samples.jittered(tree, edit rng, 5))) == "rough_ages"
  expect last_kind(level.map(tree => samples.jittered(tree, edit rng, 50_000))) == "lengths"
}

test "tips that are a few units out of level cost at most a quarter more" {
  var rng = random.new(1)
  level = samples.dated_sample(1, 40, 100, 1_000_000)
  jitter = each(0, 1, 3)
  rough = model.text_of(level.map(tree => samples.jittered(tree, edit rng, jitter)))
  level_size = helpers.pack_with(model.text_of(level), packing.Options {}).size
  expect 4 * helpers.pack_with(rough, packing.Options { places: 0 }).size <= 5 * level_size
}

test "slacks are read as they were written" (first: List<Int>, zero_count: u8) {
  var writer = Writer.new(), scale = Scale {}
  rows = [first, List.filled(zero_count, 0), first]
  for row in rows { put(row, edit scale, edit writer) }

  var reader = Reader.new(writer.written())
  scale = Scale {}
  for row in rows {
    var found = List.filled(row.size, 7)
    read(edit reader, edit scale, edit found)
    expect found == row
  }

  reader.finish()
}
