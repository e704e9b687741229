import random
import runtime
import sim
import tasks
import ./catalog { Revision }
import ./decimals { Places }
import ./helpers { encode_block }
import ./model
import ./newick
import ./packing
import ./samples

test "neither the order of children nor the catalog's ids changes a byte" (
  seed: Int,
  search: samples.Search,
) {
  var rng = random.new(seed)
  trees = samples.search_sample(seed, 9, 14, search) + samples.sample(seed, 6, 6)
  shuffled = samples.shuffled(trees, edit rng)
  expect encode_block(model.text_of(trees)) == encode_block(model.text_of(shuffled))
}

test "each member is counted in just the trees that have it" (seed: Int, search: samples.Search) {
  trees = samples.search_sample(seed, 9, 14, search) + samples.sample(seed, 6, 6)
  var expected = Map<List<Text>, Int>(), found = Map<List<Text>, Int>()
  for group in trees.flat_map(tree => tree.groups()) { expected.increment(group) }

  listing = encode_block(model.text_of(trees)).members
  for member, count in listing.tree_counts {
    var group = listing.parts_of(u32(member)).flat_map(part => found.key_at(part)).sorted()
    if listing.names.get(u32(member)) is some(name) { group.push(name.utf8_lossy()) }
    found[group] = count
  }

  expect found == expected and found.size == listing.tree_counts.size
}

test "only trees whose lengths are mostly new are coded as rows" (seed: Int, is_dated: Bool) {
  renews = each(samples.Renewal.one, samples.Renewal.every_one)
  trees = samples.search_sample(seed, 30, 6, samples.Search { is_dated, renews, shuffles: false })
  expect encode_block(model.text_of(trees)).rows.is_empty() == (renews == :one)
}

type Percent = Int where 0 <= it <= 100
type Oddity = scattered_repeats | stretch_of_repeats | raised_lengths | chance_of_change(Percent)
type Lengths = whole | whole_with_places | rounded

fn with_oddity(trees: [model.Node], oddity: Oddity, edit rng: random.Rng) -> List<model.Node> {
  var odd = trees.list()
  (tenth, start) = (trees.size / 10, rng.below(2) * rng.below(trees.size / 2))
  match oddity {
    :scattered_repeats => for i in reverse 0..tenth {
      at = 10 * i + rng.below(10)
      odd.insert(at, trees[at])
    }
    :stretch_of_repeats => for at in reverse start..start + tenth { odd.insert(at, trees[at]) }
    :raised_lengths => for at in start % 100..trees.size by 100 {
      samples.raise_a_length(edit odd[at], edit rng)
    }
    :chance_of_change(_) => {}
  }

  odd
}

test "odd trees, or ages that don't all change, add at most a quarter to a dated sample" (
  seed: Int,
  oddity: Oddity,
  lengths: Lengths,
  drifts: Bool,
) {
  set_time_limit(120s)
  var rng = random.new(seed)
  (species_count, spread) = (6 + rng.below(10), 100 << rng.below(30))
  dating = samples.Dating { spread, drifts, is_rounded: lengths is :rounded }
  percent = if oddity is :chance_of_change(given) { given } else { 100 }
  usual = samples.redated_sample(seed, species_count, 200, dating)
  changing = samples.redated_sample(seed, species_count, 200, samples.Dating { ..dating, percent })
  odd = with_oddity(changing, oddity, edit rng)

  options = packing.Options { places: if lengths is :whole { none } else { 0 } }
  file = helpers.pack_with(model.text_of(odd), options)
  expect helpers.answer(:unpack, helpers.open(file)) == model.standard_text_of(odd)
  expect 4 * file.size <= 5 * helpers.pack_with(model.text_of(usual), options).size
}

test "irregular trees come back as their shapes change, and their children's order changes no byte" (
  seed: Int,
  places: Places?,
  run_size: u8,
) {
  var rng = random.new(seed), trees = List<model.Node>()
  for tree in samples.dated_sample(seed, 2 + rng.below(10), 12, 10.pow(rng.below(16))) {
    var odd = copy tree
    if rng.chance(0.2) { samples.raise_a_length(edit odd, edit rng) }
    trees += List.filled(if rng.chance(0.1) { 20 } else { 1 + rng.below(2) }, odd)
  }

  options = packing.Options { places, run: RunSize { trees: 1 + Int(run_size) % 40, nodes: 1 } }
  file = helpers.pack_with(model.text_of(trees, places else 0), options)
  expect helpers.answer(:unpack, helpers.open(file)) == model.standard_text_of(trees, places else 0)

  shuffled = samples.shuffled(trees, edit rng)
  expect helpers.pack_with(model.text_of(shuffled, places else 0), options) == file
}

test "a dated sample goes back to edits when it settles, and to ages when it stirs" {
  trees = samples.dated_sample(1, 30, 20, 1_000_000)
  text = model.text_of(trees + [trees[19]].repeat(40) + trees)
  expect helpers.run_kinds(helpers.open(helpers.pack_with(text, packing.Options {})))
    == [:edits, :ages, :irregular_ages, :edits, :irregular_ages]
}

// Codes two trees, and says of the second that only these nodes differ from the first.
fn encode_as_revision(changed_nodes: [u32]) -> Encoded {
  var parser = newick.Parser.new(), catalog = Catalog.new()
  var encoder = Encoder.new(helpers.short_run)
  _ = helpers.parse(edit parser, "(((a:1,b:1):1,c:1):1,d:1);", edit catalog)
  encoder.put(parser.tree(), catalog)
  replaced = parser.tree().clades.filter(clade => changed_nodes.has(clade))
  _ = helpers.parse(edit parser, "(((a:1,c:1):1,b:1):1,d:1);", edit catalog)
  encoder.put(
    Tree { ..parser.tree(), revision: Revision { nodes: changed_nodes, replaced } },
    catalog,
  )
  encoder.finish()
}

test "a block isn't finished if a change of shape was missed" {
  expect encode_as_revision([1, 2, 3]).members.tree_counts.sorted() == [1, 1, 2, 2, 2, 2, 2, 2]
  sim.allow_panics(1)
  expect tasks.isolated(() => encode_as_revision([1, 3])) fails tasks.StopReport { .. }
  expect runtime.last_stop()?.message == "the coded trees don't have the clades that were read"
}
