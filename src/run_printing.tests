import ./block_decoder { Decoder }
import ./block_encoder { encode_members }
import ./catalog_coding
import ./helpers { encode_block, short_run }
import ./memo { Memo }
import ./model
import ./run_choice { RunSize }
import ./samples

// The catalog has another block's clades first, and the runs are printed from last to first.
fn expect_round_trip(trees: [model.Node], full_run: RunSize = short_run) {
  encoded = encode_block(model.text_of(trees), full_run)
  var catalog = Catalog.new(), unions = Memo.new()
  _ = catalog.add_listing(encode_block("((s3:1,other:1):1,s1:1);").members, edit unions)
  members = encode_members(catalog.add_listing(encoded.members, edit unions))
  sorted = catalog_coding.decode(catalog_coding.encode(catalog), trees.size + 1)

  clades = block_decoder.decode_members(members, sorted)
  var decoder = Decoder.new(trees.size, clades, encoded.script, encoded.rows.size)
  var next = Run {}, runs = List<Run>(), printer = RunPrinter.new(sorted.catalog, 0)
  while decoder.next(edit next) { runs.push(next) }
  texts = runs.reversed().map(run => {
    var page = Page {}
    printer.print(
      run,
      encoded.rows[run.rows_at..][..run.half_sizes[0] + run.half_sizes[1]],
      edit page,
    )
    page.text().utf8_lossy()
  })

  expect texts.reversed().join("") == model.standard_text_of(trees)
}

test "any trees come back" (seed: Int, size: u8) {
  expect_round_trip(samples.sample(seed, 1 + Int(size) % 70, 12))
}

test "the trees of one search after another come back" (
  seed: Int,
  size: u8,
  first: samples.Search,
  second: samples.Search,
) {
  species_count = 2 + Int(size) % 12
  expect_round_trip(
    samples.search_sample(seed, species_count, 14, first)
      + samples.search_sample(~seed, species_count + Int(size) / 128, 14, second)
  )
}

test "a run of more trees than there are references" {
  search = samples.Search {
    is_dated: each(false, true),
    renews: each(samples.Renewal.all),
    shuffles: false,
  }

  expect_round_trip(samples.search_sample(1, 12, 200, search), RunSize { trees: 150, nodes: 1 })
}

test "tips that are level only because their sums wrap" {
  (low, high) = (Int.min_value(), Int.max_value())
  trees = List.filled_by(6, i => {
    tips = ["a", "b"].map(name => model.Node { name, length: high - i, children: [] })
    pair = model.Node { name: "", length: 3 * i + 1, children: tips }
    model.Node {
      name: "",
      length: i,
      children: [pair, model.Node { name: "c", length: low + 2 * i, children: [] }],
    }
  })

  expect_round_trip(trees)
}

test "a forged run of rough ages that leaves no place for the root's length is refused" {
  catalog = helpers.read_sample("(a:1,b:1);").catalog
  sorted = catalog_coding.decode(catalog_coding.encode(catalog), 1)

  // Its first member is the ancestor, and not a species, and its one tree drops that.
  run = Run {
    kind: :rough_ages,
    clades: Frozen.of([u32(2), 0].list()),
    start: [0, 1],
    steps: [Step { turnover_end: 1 }],
    turnovers: [0],
    half_sizes: [1, 0],
  }

  var printer = RunPrinter.new(sorted.catalog, 0), page = Page {}
  expect printer.print(run, [0], edit page) fails Damaged {}
}
