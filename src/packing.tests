import random
import ./helpers { answer, open }
import ./model

fn repack(text: [u8], block_size: Size, read_size: Size) -> Text {
  answer(:unpack, open(helpers.pack(text, block_size, read_size)))
}

test "a search's trees come back, however the input is cut" (
  seed: Int,
  search: model.Search,
  block_size: u16,
  read_size: u8,
) {
  trees = model.search_sample(seed, 6, 16, search)
  expect repack(model.text_of(trees), 100 + Int(block_size) % 2000, 1 + Int(read_size))
    == model.standard_text_of(trees)
}

test "so do trees with decimal lengths" (
  seed: Int,
  search: model.Search,
  places: Places,
  block_size: u16,
) {
  trees = model.search_sample(seed, 6, 16, search) + model.sample(seed, 6, 4)
  file = helpers.pack(model.text_of(trees, places), 100 + Int(block_size) % 4000, places: places)
  expect answer(:unpack, open(file)) == model.standard_text_of(trees, places)
}

test "a whole number is scaled too, in trees that the scanner could read" {
  file = helpers.pack("(a:1,b:2);".repeat(4), 1000, places: 1)
  expect answer(:unpack, open(file)) == "(a:1.0,b:2.0);\n".repeat(4)
}

test "every species keeps its name in every command's answer, however alike the names are" (
  seed: Int,
  search: model.Search,
) {
  trees = model.with_confusing_names(
    model.search_sample(seed, 16, 8, search) + model.sample(seed, 6, 3),
    seed,
  )

  packed = open(helpers.pack(model.text_of(trees), 1 << 20))
  expect answer(:unpack, packed) == model.standard_text_of(trees)

  shapes = model.standard_text_of(trees.map(tree => tree.without_lengths()))
  expect last_column(answer(:shapes, packed)) == Set.of(shapes.lines().map(line => "{line}"))

  groups = trees.flat_map(tree => tree.groups())
  expect last_column(answer(:clades, packed))
    == Set.of(groups.map(group => group.map(name => model.spelled(name)).join(",")))
}

fn last_column(table_text: Str) -> Set<Text> {
  Set.of(table_text.lines()[1..].map(row => "{row.split('\t').list()[2]}"))
}

test "what looks like a tree in a comment or a name is never packed" {
  text = "(a:1,b:2);[x;\n(c:1,d:1);\n(e:1,f:1);\n](b:3,'g;h;[':4);\n[;]\n"
  file = helpers.pack(text, each(1..30), each(1, 500))
  expect answer(:unpack, open(file)) == "(a:1,b:2);\n(b:3,'g;h;[':4);\n"
  expect open(file).sorted.catalog.clades.size == 5
}

test "a byte order mark is dropped" {
  expect repack(concat([[0xef, 0xbb, 0xbf], "a;b;"]), each(1..9), 2) == "a;\nb;\n"
  expect helpers.pack(concat([[0xef, 0xbb, 0xbf], "a;;"]), 2) fails BadTree {
    position: Position { line: 1, column: 3 },
    ..,
  }
}

test "a NEXUS file with no trees is refused where it ends" {
  expect helpers.pack("#NEXUS\nbegin trees;\n[\n] ", each(3, 100)) fails NoTrees {
    end: some(Position { line: 4, column: 3 }),
  }
}

test "trees that are read as revisions are packed as they would be if read whole" (
  seed: Int,
  search: model.Search,
) {
  var rng = random.new(seed)
  trees = model.search_sample(seed, 12, 16, model.Search { ..search, shuffles: false })
  shuffled = trees.map(tree => tree.shuffled(edit rng))
  expect helpers.pack(model.text_of(trees), 3000) == helpers.pack(model.text_of(shuffled), 3000)
}

fn verdict_on(input: model.Input, block_size: Size, read_size: Size) -> model.Verdict {
  trees = repack(input.text(), block_size, read_size) catch e {
    return match e {
      NoTrees(_) => :no_trees
      BadTree(bad) if bad.problem is :unrooted => :unrooted(bad.position.line, bad.position.column)
      else => fail e
    }
  }

  :trees(trees)
}

fn expect_verdict(input: model.Input) {
  for (block_size, read_size) in [(1, 1), (3, 500), (7, 2), (20, 9), (1000, 500)] {
    expect verdict_on(input, block_size, read_size) == input.verdict()
  }
}

test "whether an input is refused doesn't depend on how it's cut" (input: model.Input) {
  expect_verdict(input)
}

test "any two parts are judged rightly once the scanner has taken over" {
  parts: List<model.Part> = [:tree, :tree, each(model.Part.all), each(model.Part.all), :tree]
  expect_verdict(model.Input { has_byte_order_mark: false, parts })
}
