// Version 1 is no longer written. Its encoder is kept here, to make files for the tests to open.
import cursor
import leb128
import ../catalog { Catalog, CladeId }
import ../catalog_coding
import ../helpers { KeptTree, read_sample }
import ../prediction { History, to_code }
import ../range_coder { NumberOdds }
import ./block { by_size }
import ./length_coding
import ./shape_coding
import ./window { Change, Window }

// Each text becomes a block.
pub fn pack(texts: [Text]) -> List<u8> {
  var catalog = Catalog.new(), file = concat(["TPAK", [1]])
  for text in texts {
    sample = read_sample(text)
    ids = merge(edit catalog, sample.catalog)
    leb128.put(edit file, u64(sample.trees.size))
    file.append(encode(sample.trees, ids, catalog))
  }

  file.push(0)
  file.append(catalog_coding.encode(catalog))
  helpers.sealed(file)
}

// Adds the clades and counts of another catalog, and returns the id here for each id there.
fn merge(edit catalog: Catalog, other: Catalog) -> List<CladeId> {
  var ids = List.filled_by(other.clades.size, id => u32(id))
  for theirs in ids.sorted_indexes((a, b) => other.is_before(a, b)) {
    parts = other.parts(u32(theirs)).map(part => ids[part]).sorted()
    ids[theirs] = if parts.is_empty() {
      catalog.leaf(other.first_name(u32(theirs)))
    } else {
      catalog.join(parts)
    }

    catalog.tally(ids[theirs], other.clades[theirs].tree_count)
  }

  ids
}

// Tries each recent tree in turn, starting with the latest.
pub fn describe(recent: Window, clades: [CladeId]) -> Change {
  wanted = Set.of(clades)
  changes = List.filled_by(recent.reference_count(), age => Change {
    age,
    dropped: recent.shape(age).filter(clade => not wanted.has(clade)),
    added: clades.filter(clade => not recent.has(age, clade)).sorted(),
  })

  changes.sorted_by(change => change.dropped.size + change.added.size)[0]
}

// The trees have ids of their own, and `catalog_ids` gives the catalog's id for each of those.
fn encode(trees: [KeptTree], catalog_ids: [CladeId], catalog: Catalog) -> List<u8> {
  members = catalog_ids.sorted()
  block_ids = to_block_ids(catalog_ids, by_size(members, catalog))

  var shapes = ShapeEncoder.new(members.size)
  var lengths = LengthEncoder.new(members.size)
  var length_of = List.filled(members.size, 0)
  for tree in trees {
    clades = tree.clades.map(id => block_ids[id])
    for i, length in tree.lengths { length_of[clades[i]] = length }
    shapes.put(clades)

    shape = shapes.latest()
    root = shape.size - 1
    for clade in shape[..root] { lengths.put(clade, length_of[clade]) }
    lengths.put_root(shape[root], tree.lengths.get(root))
  }

  var output = List<u8>()
  cursor.put_length_prefixed(edit output, encode_members(members))
  cursor.put_length_prefixed(edit output, shapes.finish())
  cursor.put_length_prefixed(edit output, lengths.finish())
  output
}

fn to_block_ids(catalog_ids: [CladeId], members_by_size: [CladeId]) -> List<CladeId> {
  var positions = Map<CladeId, CladeId>()
  for position, id in members_by_size { positions[id] = u32(position) }
  catalog_ids.map(id => positions[id])
}

fn encode_members(members: [CladeId]) -> List<u8> {
  var coder = range_coder.Encoder.new(), count_odds = NumberOdds {}, gap_odds = NumberOdds {}
  coder.number(edit count_odds, u64(members.size))
  var lowest = 0
  for id in members {
    coder.number(edit gap_odds, u64(id - lowest))
    lowest = id + 1
  }

  coder.finish()
}

pub data ShapeEncoder { model: shape_coding.Model, coder: range_coder.Encoder }

pub fn ShapeEncoder.new(clade_count: Size) -> ShapeEncoder {
  ShapeEncoder { model: shape_coding.Model.new(clade_count), coder: range_coder.Encoder.new() }
}

// Codes a tree whose clades are in any order.
pub fn ShapeEncoder.put(edit self, clades: [CladeId]) {
  change = describe(@model.window, clades)
  @coder.number(edit @model.age, u64(change.age))

  any_dropped = not change.dropped.is_empty()
  @coder.bit(edit @model.any_dropped, any_dropped)
  if any_dropped { @put_dropped(change) }

  any_added = not change.added.is_empty()
  @coder.bit(edit @model.any_added[Int(any_dropped)], any_added)
  if any_added { @put_set(change.added, 0, @model.halvings.size) }

  @model.window.apply(change)
}

pub fn ShapeEncoder.latest(self) -> [CladeId] { @model.window.shape(0) }

pub fn ShapeEncoder.finish(take self) -> List<u8> { @coder.finish() }

fn ShapeEncoder.put_dropped(edit self, change: Change) {
  var next = 0
  for clade in @model.window.shape(change.age) {
    is_dropped = change.dropped.get(next) == clade
    @coder.bit(edit @model.is_dropped[clade], is_dropped)
    next += Int(is_dropped)
  }
}

// The ids are in rising order and in `low..high`, and there's at least one.
fn ShapeEncoder.put_set(edit self, ids: [CladeId], low: Size, high: Size) {
  if high - low == 1 { return }

  middle = (low + high) / 2
  lower_count = ids.partition_point(id => id < middle)
  (has_lower, has_upper) = (lower_count > 0, lower_count < ids.size)
  @coder.bit(edit @model.halvings[middle].has_lower, has_lower)
  if has_lower {
    @coder.bit(edit @model.halvings[middle].has_both, has_upper)
    @put_set(ids[..lower_count], low, middle)
  }

  if has_upper { @put_set(ids[lower_count..], middle, high) }
}

pub type LengthEncoder { model: length_coding.Model, coder: range_coder.Encoder }

pub fn LengthEncoder.new(clade_count: Size) -> LengthEncoder {
  LengthEncoder { model: length_coding.Model.new(clade_count), coder: range_coder.Encoder.new() }
}

pub fn LengthEncoder.put(edit self, clade: CladeId, length: Int) {
  edit history = @model.histories[clade]
  if history.seen == 0 {
    @coder.number(edit @model.first_length, to_code(length, 0))
    history = History.starting_at(length)
    return
  }

  is_repeat = length == history.last
  @coder.bit(edit @model.is_repeat[@model.recent_repeats], is_repeat)
  @model.recent_repeats = length_coding.after(@model.recent_repeats, is_repeat)
  if is_repeat { return }

  predicted = history.prediction()
  code = to_code(length, predicted)
  @coder.number(edit @model.miss[history.stage()], code, history.noise_bits())
  history.learn(length, predicted)
}

// Only a root may go without a length.
pub fn LengthEncoder.put_root(edit self, clade: CladeId, length: Int?) {
  @coder.bit(edit @model.root_has_length, length is not none)
  if length is some(given) { @put(clade, given) }
}

pub fn LengthEncoder.finish(take self) -> List<u8> { @coder.finish() }
