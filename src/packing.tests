import random
import system { FakeStdin }
import ./helpers { answer, open }
import ./model
import ./newick
import ./samples
import ./verdicts

fn repack(text: [u8], block_size: Size, read_size: Size) -> Text {
  answer(:unpack, open(helpers.pack(text, block_size, read_size)))
}

test "a search's trees come back, however the input is cut" (
  seed: Int,
  search: samples.Search,
  block_size: u16,
  read_size: u8,
) {
  trees = samples.search_sample(seed, 6, 16, search)
  expect repack(model.text_of(trees), 100 + Int(block_size) % 2000, 1 + Int(read_size))
    == model.standard_text_of(trees)
}

test "trees with decimal lengths come back, however the input is cut" (
  seed: Int,
  search: samples.Search,
  places: Places,
  block_size: u16,
) {
  trees = samples.search_sample(seed, 6, 16, search) + samples.sample(seed, 6, 4)
  file = helpers.pack(model.text_of(trees, places), 100 + Int(block_size) % 4000, places: places)
  expect answer(:unpack, open(file)) == model.standard_text_of(trees, places)
}

test "a whole number is scaled too, in trees that the scanner could read" {
  file = helpers.pack("(a:1,b:2);".repeat(4), 1000, places: 1)
  expect answer(:unpack, open(file)) == "(a:1.0,b:2.0);\n".repeat(4)
}

test "every species keeps its name in every command's answer, however alike the names are" (
  seed: Int,
  search: samples.Search,
) {
  trees = samples.with_confusing_names(
    samples.search_sample(seed, 16, 8, search) + samples.sample(seed, 6, 3),
    seed,
  )

  packed = open(helpers.pack(model.text_of(trees), 1 << 20))
  expect answer(:unpack, packed) == model.standard_text_of(trees)

  shapes = model.standard_text_of(trees.map(tree => tree.without_lengths()))
  expect last_column(answer(:shapes, packed)) == Set.of(shapes.lines().map(line => "{line}"))

  groups = trees.flat_map(tree => tree.groups())
  expect last_column(answer(:clades, packed))
    == Set.of(groups.map(group => group.map(name => model.spelled(name)).join(",")))
}

fn last_column(table_text: Str) -> Set<Text> {
  Set.of(table_text.lines()[1..].map(row => "{row.split('\t').list()[2]}"))
}

test "what looks like a tree in a comment or a name is never packed" {
  text = "(a:1,b:2);[x;\n(c:1,d:1);\n(e:1,f:1);\n](b:3,'g;h;[':4);\n[;]\n"
  file = helpers.pack(text, each(1..30), each(1, 500))
  expect answer(:unpack, open(file)) == "(a:1,b:2);\n(b:3,'g;h;[':4);\n"
  expect open(file).sorted.catalog.clades.size == 5
}

test "a byte order mark is dropped" {
  expect repack(concat([[0xef, 0xbb, 0xbf], "a;b;"]), each(1..9), 2) == "a;\nb;\n"
  expect helpers.pack(concat([[0xef, 0xbb, 0xbf], "a;;"]), 2) fails BadTree {
    position: Position { line: 1, column: 3 },
    ..,
  }
}

test "a NEXUS file with no trees is refused where it ends" {
  expect helpers.pack("#NEXUS\nbegin trees;\n[\n] ", each(3, 100)) fails NoTrees {
    end: some(Position { line: 4, column: 3 }),
  }
}

test "trees that are read as revisions are packed as they would be if read whole" (
  seed: Int,
  search: samples.Search,
) {
  var rng = random.new(seed)
  trees = samples.search_sample(seed, 12, 16, samples.Search { ..search, shuffles: false })
  shuffled = samples.shuffled(trees, edit rng)
  expect helpers.pack(model.text_of(trees), 3000) == helpers.pack(model.text_of(shuffled), 3000)
}

fn verdict_on(input: verdicts.Input, block_size: Size, read_size: Size) -> verdicts.Verdict {
  trees = repack(input.text(), block_size, read_size) catch e {
    return match e {
      NoTrees(_) => :no_trees
      BadTree(bad) if bad.problem is :unrooted => :unrooted(bad.position.line, bad.position.column)
      BadTree(bad) if bad.problem is :weighted => :weighted(bad.position.line, bad.position.column)
      else => fail e
    }
  }

  :trees(trees)
}

fn expect_verdict(input: verdicts.Input) {
  for (block_size, read_size) in [(1, 1), (3, 500), (7, 2), (20, 9), (1000, 500)] {
    expect verdict_on(input, block_size, read_size) == input.verdict()
  }
}

test "whether an input is refused doesn't depend on how it's cut" (input: verdicts.Input) {
  expect_verdict(input)
}

test "any two parts are judged rightly once the scanner has taken over" {
  parts: List<verdicts.Part> = [
    :tree,
    :tree,
    each(verdicts.Part.all),
    each(verdicts.Part.all),
    :tree,
  ]
  expect_verdict(verdicts.Input { has_byte_order_mark: false, parts })
}

fn small_options(block_size: u16, places: Places?) -> Options {
  Options { places, block: 1 + Int(block_size) % 700, read: 1 + Int(block_size) % 90 }
}

fn pack_piped(text: [u8], options: Options) -> List<u8> {
  var printed = helpers.Printed {}
  with Stdin = FakeStdin { input: text }, Stdout = edit printed {
    pack(:stream(io.stdin()), options, Output {}, _ => {})
  }

  printed.bytes
}

test "NEXUS gives the same answers as Newick does, whatever its table and however it's cut" (
  seed: Int,
  search: samples.Search,
  places: Places?,
  block_size: u16,
) {
  var rng = random.new(seed)
  trees = samples.with_confusing_names(
    samples.search_sample(seed, 5, 5, search) + samples.sample(seed, 4, 3),
    seed,
  )
  text = (if rng.chance(0.2) { "\u{feff}" } else { "" })
    + samples.nexus_of(trees, places else 0, edit rng)
  file = helpers.pack_with(text, small_options(block_size, places))
  expect pack_piped(text, small_options(block_size, places)) == file
  expect answer(:unpack, open(file)) == model.standard_text_of(trees, places else 0)

  plain = helpers.pack_with(model.text_of(trees, places else 0), Options { places })
  for query in helpers.Query.all {
    expect answer(query, open(file)) == answer(query, open(plain))
  }

  expect helpers.pack_with(text, Options { places }) == plain
}

// Returns the trees, or else the refusal.
fn outcome_of(text: [u8], options: Options, is_piped: Bool) -> Text {
  file = (if is_piped {
    pack_piped(text, options)
  } else {
    helpers.pack_with(text, options)
  }) catch e {
    return match e {
      NoTrees(empty) => "no trees by {empty.end else Position {}}"
      BadTree(bad) => "{bad.position}: {bad.problem.message()}"
      else => fail e
    }
  }

  answer(:unpack, open(file))
}

test "a spoiled NEXUS file has the same trees or the same refusal, however it's cut" (
  seed: Int,
  block_size: u16,
) {
  var rng = random.new(seed)
  var text = samples.nexus_of(samples.sample(seed, 3, 4), 1, edit rng).into_bytes()
  insertions = [
    "'", "[", "]", ";", "\n", "[&U]", ";end;", ";end;begin trees;", ";end;begin x;", ";endblock;",
    " begin trees;",
  ]
  at = rng.below(text.size)
  match rng.below(5) {
    0 => text.truncate(at)
    1 => text.remove(at)
    else => text = concat([text[..at], insertions[rng.below(insertions.size)], text[at..]])
  }

  whole = outcome_of(text, Options { places: 1 }, false)
  expect outcome_of(text, small_options(block_size, 1), false) == whole
  expect outcome_of(text, small_options(block_size, 1), true) == whole
}

test "what follows the trees block is never taken for more of it, wherever a block starts" {
  start = "#NEXUS begin trees;tree t=a;tree t=b;end;\n"
  options = Options { block: each(1..50), read: 9 }
  for is_piped in [false, true] {
    expect outcome_of("{start}begin x;tree t=c;tree t=d;end;", options, is_piped) == "a;\nb;\n"
    expect outcome_of("{start}tree t=c;", options, is_piped)
      == "{Position { line: 2, column: 1 }}: {newick.Problem.outside_blocks.message()}"
    expect outcome_of("{start} begin trees;tree t=c;", options, is_piped)
      == "{Position { line: 2, column: 2 }}: {newick.Problem.second_trees_block.message()}"
    expect outcome_of("{start}begin x;a 'b;\n begin trees;tree t=c;';end;", options, is_piped)
      == "{Position { line: 3, column: 2 }}: {newick.Problem.hidden_trees_block.message()}"
  }
}

test "one root with two children, in any block, shows that the trees are rooted" {
  pair_at = each(0..=4)
  trees = List.filled_by(4, i => if i == pair_at { "(a:1,b:1);" } else { "(a:1,b:1,c:1);" })
  text = "#NEXUS begin trees;{trees.map(tree => "tree t={tree}").join("")}end;begin x;end;"
  options = Options { block: each(1, 30, 1000) }
  with Stdout = helpers.Printed {} {
    pack(:seekable(:memory(text.bytes)), options, Output {}, totals => {
      expect totals.findings.looks_unrooted == (pair_at == 4)
    })
  }
}
