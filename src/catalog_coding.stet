// Codes a catalog as its number of clades, and then for each clade:
//
//   number  how many parts it has
//   a leaf  how many bytes its name shares with the last name, how many follow, and those bytes
//   others  the id of each part, as its distance from the part before
//   number  how many trees have it
//
// A clade's parts are earlier clades, and its bitset is their union. Two ids take far less room
// than a bit for every species would.
import ./catalog { Catalog, CladeId, Listing }
import ./format { Damaged }
import ./newick
import ./range_coder { Decoder, Encoder, NumberOdds }

type Model {
  clade_count: NumberOdds = NumberOdds {},
  part_count: NumberOdds = NumberOdds {},
  shared_bytes: NumberOdds = NumberOdds {},
  new_bytes: NumberOdds = NumberOdds {},
  part_gap: [NumberOdds; 2] = [NumberOdds {}; 2],  // For the first part, and for the others.
  tree_count: NumberOdds = NumberOdds {},
  last_name: List<u8> = [],
}

pub fn encode(catalog: Catalog) -> List<u8> {
  var coder = Encoder.new(), model = Model {}
  coder.number(edit model.clade_count, u64(catalog.clades.size))
  for id, clade in catalog.clades {
    parts = catalog.parts(u32(id)).sorted()
    coder.number(edit model.part_count, u64(parts.size))
    if parts.is_empty() {
      put_name(edit coder, edit model, catalog.name(clade.lowest_species))
    }

    var lowest = 0
    for i, part in parts {
      coder.number(edit model.part_gap[min(i, 1)], u64(part - lowest))
      lowest = part + 1
    }

    coder.number(edit model.tree_count, u64(clade.tree_count))
  }

  coder.finish()
}

// A catalog whose clades are in order of size, so that each comes after all that could be inside
// it. Species are in order of name, and a leaf's id is its species. Others that tie stay as they
// were.
pub data SortedCatalog {
  catalog: Catalog,
  ids: List<CladeId>,  // The id in this catalog for each id in the file.
}

// `tree_count` is the size of the whole sample, which no clade's count can exceed.
pub fn decode(input: [u8], tree_count: Size) -> SortedCatalog fails Damaged {
  (listing, sizes) = read_listing(input, tree_count)
  var order = List.filled_by(sizes.size, id => u32(id))
  order.sort_by_int(id => sizes[id])
  order[..listing.names.size].sort_by(id => listing.names[id][..])

  var catalog = Catalog.new(), ids = List.filled(order.size, u32(0)), parts = List<CladeId>()
  for id, listed in order {
    parts.clear()
    for part in listing.parts_of(listed) { parts.push(ids[part]) }

    found = if parts.is_empty() {
      catalog.leaf(listing.names[listed])
    } else {
      catalog.join(parts) catch _ { fail Damaged {} }
    }

    if found != id { fail Damaged {} }  // The clade is listed twice.
    catalog.tally(found, listing.tree_counts[listed])
    ids[listed] = found
  }

  SortedCatalog { catalog, ids }
}

// Returns the clades, and the size of each.
fn read_listing(input: [u8], tree_count: Size) -> (Listing, List<u32>) fails Damaged {
  var coder = Decoder.new(input), model = Model {}, listing = Listing {}
  var sizes = List<u32>(), parts = List<CladeId>()
  clade_count = coder.number_below(edit model.clade_count, u32.max_value())
  for id in 0..clade_count {
    part_count = coder.number_below(edit model.part_count, id + 1)
    if part_count == 1 { fail Damaged {} }

    parts.clear()
    var lowest = 0, size = u32(part_count == 0)
    for i in 0..part_count {
      part = lowest + coder.number_below(edit model.part_gap[min(i, 1)], id - lowest)
      parts.push(u32(part))
      size = size.checked_add(sizes[part]) else fail Damaged {}
      lowest = part + 1
    }

    sizes.push(size)
    if parts.is_empty() {
      listing.add_leaf(read_name(edit coder, edit model))
    } else {
      listing.add_union(parts)
    }

    listing.tree_counts.push(coder.number_below(edit model.tree_count, tree_count + 1))
  }

  coder.finish()
  (listing, sizes)
}

fn put_name(edit coder: Encoder, edit model: Model, name: [u8]) {
  shared_size = name.common_prefix(model.last_name).size
  coder.number(edit model.shared_bytes, u64(shared_size))
  coder.number(edit model.new_bytes, u64(name.size - shared_size))
  for byte in name[shared_size..] { coder.raw_bits(byte, 8) }
  model.last_name = name
}

fn read_name(edit coder: Decoder, edit model: Model) -> List<u8> {
  shared_size = coder.number_below(edit model.shared_bytes, model.last_name.size + 1)
  new_size = coder.number_below(edit model.new_bytes, Int.max_value())
  edit name = model.last_name
  name.truncate(shared_size)
  for _ in 0..new_size { name.push(u8(coder.raw_bits(8))) }
  if name.is_empty() or name.any(newick.is_control) { fail Damaged {} }
  name
}
