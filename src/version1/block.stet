// In version 1, a block is a run of trees that can be decoded by itself, given the catalog. It has
// three range-coded streams, each after a varint of its size:
//
//   members  the ids in the catalog of the clades that its trees have, each as a gap from the last
//   shapes   see shape_coding
//   lengths  see length_coding. Each tree's are in the order of its shape
//
// Inside a block, a clade's id is its position among the members when they're ordered by size. So a
// shape lists each clade after the clades inside it, and ends with the root.
import ../catalog { Catalog, CladeId }
import ../catalog_coding { SortedCatalog }
import ../census { BlockCounts }
import ../format { Damaged }
import ../page { Page }
import ../printing { Printer }
import ../range_coder { NumberOdds }
import ../tallies { Tallies }
import ./length_coding
import ./shape_coding

pub data Block { tree_count: Size, members: List<u8>, shapes: List<u8>, lengths: List<u8> }

// Prints the block's trees in Newick format, one to a line, and counts their clades.
pub fn Block.unpack(self, sorted: SortedCatalog, edit page: Page) -> BlockCounts fails Damaged {
  members = decode_members(@members, sorted)
  var shapes = shape_coding.Decoder.new(@shapes, members.size)
  var lengths = length_coding.Decoder.new(@lengths, members.size)
  var printer = Printer.new(sorted.catalog), tallies = Tallies.new()
  tallies.admit(members.size)
  for _ in 0..@tree_count {
    shapes.advance()
    (shape, turnover) = (shapes.latest(), shapes.turnover())
    tallies.add_tree(turnover)
    printer.turn_over(turnover.map(id => members[id]))

    root = shape.size - 1
    var root_length: Int? = none
    printer.set_lengths((outline, edit found) => {
      for clade in shape[..root] { found[outline.node(members[clade])] = lengths.next(clade) }
      root_length = lengths.next_root(shape[root])
      if root_length is some(length) { found[root] = length }
    })

    printer.print(root_length is not none, edit page)
  }

  shapes.finish()
  lengths.finish()
  counts_of(members, tallies)
}

// Passes on the members that only one of each tree and the one before has, and counts them. It
// decodes no lengths.
pub fn Block.each_turnover<E>(self, members: [CladeId], visit: fn([u32]) fails E) -> BlockCounts
    fails E | Damaged {
  var shapes = shape_coding.Decoder.new(@shapes, members.size)
  var tallies = Tallies.new()
  tallies.admit(members.size)
  for _ in 0..@tree_count {
    shapes.advance()
    turnover = shapes.turnover()
    tallies.add_tree(turnover)
    visit(turnover)
  }

  shapes.finish()
  counts_of(members, tallies)
}

fn counts_of(members: [CladeId], tallies: Tallies) -> BlockCounts {
  counts = tallies.counts()
  List.filled_by(members.size, id => (members[id], counts[id]))
}

// Members of one size stay in the order that they had.
pub fn by_size(take members: List<CladeId>, catalog: Catalog) -> List<CladeId> {
  members.sort_by_int(id => catalog.clades[id].size)
  members
}

// Returns the members by size, as ids in the sorted catalog.
pub fn decode_members(bytes: [u8], sorted: SortedCatalog) -> List<CladeId> fails Damaged {
  catalog = sorted.catalog
  var coder = range_coder.Decoder.new(bytes)
  var count_odds = NumberOdds {}, gap_odds = NumberOdds {}
  var members = List<CladeId>(), lowest = 0
  for _ in 0..coder.number_below(edit count_odds, catalog.clades.size + 1) {
    id = lowest + coder.number_below(edit gap_odds, catalog.clades.size - lowest)
    members.push(sorted.ids[id])
    lowest = id + 1
  }

  coder.finish()
  by_size(members, catalog)
}
