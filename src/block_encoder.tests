import random
import runtime
import sim
import tasks
import ./catalog { Revision }
import ./helpers { encode_block }
import ./model
import ./newick

test "neither the order of children nor the catalog's ids changes a byte" (
  seed: Int,
  search: model.Search,
) {
  var rng = random.new(seed)
  trees = model.search_sample(seed, 9, 14, search) + model.sample(seed, 6, 6)
  shuffled = trees.map(tree => tree.shuffled(edit rng))
  expect encode_block(model.text_of(trees)) == encode_block(model.text_of(shuffled))
}

test "each member is counted in just the trees that have it" (seed: Int, search: model.Search) {
  trees = model.search_sample(seed, 9, 14, search) + model.sample(seed, 6, 6)
  var expected = Map<List<Text>, Int>(), found = Map<List<Text>, Int>()
  for group in trees.flat_map(tree => tree.groups()) { expected.increment(group) }

  listing = encode_block(model.text_of(trees)).members
  for member, count in listing.tree_counts {
    var group = listing.parts_of(u32(member)).flat_map(part => found.key_at(part)).sorted()
    if listing.names.get(u32(member)) is some(name) { group.push(name.utf8_lossy()) }
    found[group] = count
  }

  expect found == expected and found.size == listing.tree_counts.size
}

test "only trees whose lengths are mostly new are coded as rows" (seed: Int, is_dated: Bool) {
  renews = each(model.Renewal.one, model.Renewal.every_one)
  trees = model.search_sample(seed, 30, 6, model.Search { is_dated, renews, shuffles: false })
  expect encode_block(model.text_of(trees)).rows.is_empty() == (renews == :one)
}

// Codes two trees, and says of the second that only these nodes differ from the first.
fn encode_as_revision(changed_nodes: [u32]) -> Encoded {
  var parser = newick.Parser.new(), catalog = Catalog.new()
  var encoder = Encoder.new(helpers.short_run)
  _ = helpers.parse(edit parser, "(((a:1,b:1):1,c:1):1,d:1);", edit catalog)
  encoder.put(parser.tree(), catalog)
  replaced = parser.tree().clades.filter(clade => changed_nodes.has(clade))
  _ = helpers.parse(edit parser, "(((a:1,c:1):1,b:1):1,d:1);", edit catalog)
  encoder.put(
    Tree { ..parser.tree(), revision: Revision { nodes: changed_nodes, replaced } },
    catalog,
  )
  encoder.finish()
}

test "a block isn't finished if a change of shape was missed" {
  expect encode_as_revision([1, 2, 3]).members.tree_counts.sorted() == [1, 1, 2, 2, 2, 2, 2, 2]
  sim.allow_panics(1)
  expect tasks.isolated(() => encode_as_revision([1, 3])) fails tasks.StopReport { .. }
  expect runtime.last_stop()?.message == "the coded trees don't have the clades that were read"
}
