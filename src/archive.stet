// The packed file:
//
//   5 bytes  "TPAK", and the number of the format's version (see format)
//   1 byte   how many decimal places the lengths have, if the version has places
//   blocks   for each, a varint of how many trees it has, and then the block (see block)
//   1 byte   0
//   catalog  see catalog_coding
//   4 bytes  the CRC-32 of everything before it, lowest byte first
//
// The catalog comes last, so that a sample can be packed in one pass, from a pipe into a pipe.
import crc
import cursor
import io
import leb128
import ./block_decoder { Decoder, Run }
import ./block_encoder { Encoded }
import ./catalog { Catalog, CladeId }
import ./catalog_coding { SortedCatalog }
import ./census { BlockCounts }
import ./decimals { Places }
import ./files { Source }
import ./format { Damaged, Version }
import ./memo { Memo }
import ./roster { Member }
import ./seal { WrongFormat }
import ./version1/block { Block }

pub type Writer {
  pub readonly catalog: Catalog,
  pub readonly size: Int = 0,
  unions: Memo,
  checksum: u32 = 0,
  pending: List<u8>,  // What hasn't been written yet.
}

pub fn Writer.new(places: Places?) -> Writer {
  var header = concat([seal.magic, [Version.current(places is not none).number]])
  if places is some(count) { header.push(u8(count)) }
  Writer { catalog: Catalog.new(), unions: Memo.new(), pending: header }
}

pub fn Writer.add<E>(edit self, encoded: Encoded, write: fn([u8]) fails E) fails E {
  if encoded.tree_count == 0 { return }

  ids = @catalog.add_listing(encoded.members, edit @unions)
  leb128.put(edit @pending, u64(encoded.tree_count))
  cursor.put_length_prefixed(edit @pending, block_encoder.encode_members(ids))
  cursor.put_length_prefixed(edit @pending, encoded.script)
  leb128.put(edit @pending, u64(encoded.rows.size))
  @hand_out(@pending.take(), write)
  @hand_out(encoded.rows, write)
}

pub fn Writer.finish<E>(edit self, write: fn([u8]) fails E) fails E {
  @hand_out(@pending.take() + [0], write)
  @hand_out(catalog_coding.encode(@catalog), write)
  @hand_out(@checksum.le_bytes(), write)
}

fn Writer.hand_out<E>(edit self, bytes: [u8], write: fn([u8]) fails E) fails E {
  @checksum = crc.crc32(@checksum, bytes)
  @size += bytes.size
  write(bytes)
}

pub data Archive {
  file: Source,
  version: Version,
  places: Places,
  tree_count: Size,
  sorted: SortedCatalog,
  blocks: List<Extent>,
}

// Where a block's three streams are in the file. Version 1 has its shapes in place of the script,
// and its lengths in place of the rows.
pub data Extent { tree_count: Size, members: Span, script: Span, rows: Span }
pub data Span { at: Size, size: Size }

// Checks the whole file against its checksum, and decodes the catalog but none of the trees.
pub fn open(take file: Source) -> Archive fails WrongFormat | Damaged | io.Error {
  // A file of any size opens only if its checksum is right, so long as nobody writes to it.
  claim every contents: List<u8> {
    if succeeds and (old file).holds(contents) { seal.is_sealed(contents) }
  }

  claim never uses files except [files.read]

  version = seal.check(file)
  var rest = Span {
    at: seal.header_size,
    size: file.size() - seal.header_size - seal.checksum_size,
  }

  places = if version.has_places { read_places(file, edit rest) } else { 0 }
  var blocks = List<Extent>(), tree_count: Size = 0
  while read_extent(file, edit rest) is some(next) {
    tree_count = Size.of(tree_count + next.tree_count) else fail Damaged {}
    blocks.push(next)
  }

  sorted = catalog_coding.decode(file.bytes(rest.at, rest.size), tree_count)
  Archive { file, version, places, tree_count, sorted, blocks }
}

fn read_places(file: Source, edit rest: Span) -> Places {
  Places.of(file.bytes(rest.split_first(1).at, 1)[0]) else fail Damaged {}
}

fn read_extent(file: Source, edit rest: Span) -> Extent? {
  tree_count = read_size(file, edit rest)
  if tree_count == 0 { return none }

  members = skip_stream(file, edit rest)
  script = skip_stream(file, edit rest)
  Extent { tree_count, members, script, rows: skip_stream(file, edit rest) }
}

fn skip_stream(file: Source, edit rest: Span) -> Span {
  size = read_size(file, edit rest)
  rest.split_first(size)
}

fn read_size(file: Source, edit rest: Span) -> Size {
  bytes = file.bytes(rest.at, 10)
  var input = cursor.new(bytes)
  size = input.varint_size() catch _ { fail Damaged {} }
  _ = rest.split_first(bytes.size - input.rest.size)
  size
}

fn Span.split_first(edit self, size: Size) -> Span fails Damaged {
  if size > @size { fail Damaged {} }
  first = Span { at: @at, size }
  self = Span { at: @at + size, size: @size - size }
  first
}

pub fn Archive.bytes(self, span: Span) -> List<u8> fails io.Error {
  @file.bytes(span.at, span.size)
}

pub fn Archive.decoder(self, extent: Extent) -> Decoder fails Damaged | io.Error {
  @decoder_with(extent, @members(extent))
}

fn Archive.decoder_with(self, extent: Extent, take members: List<CladeId>) -> Decoder {
  Decoder.new(extent.tree_count, members, @bytes(extent.script), extent.rows.size)
}

pub fn Archive.version1_block(self, extent: Extent) -> Block fails io.Error {
  Block {
    tree_count: extent.tree_count,
    members: @bytes(extent.members),
    shapes: @bytes(extent.script),
    lengths: @bytes(extent.rows),
  }
}

// Returns the id in the sorted catalog for each of a block's members.
pub fn Archive.members(self, extent: Extent) -> List<CladeId> fails Damaged | io.Error {
  bytes = @bytes(extent.members)
  if not @version.has_runs { return block.decode_members(bytes, @sorted) }
  block_decoder.decode_members(bytes, @sorted)
}

// For each of a block's trees, passes on the members that only it or the tree before has. For the
// first tree, that's all of its own. Returns how many trees have each member.
pub inline fn Archive.each_turnover<E>(
  self,
  extent: Extent,
  members: [CladeId],
  visit: fn([Member]) fails E,
) -> BlockCounts fails E | Damaged | io.Error {
  if not @version.has_runs { return @version1_block(extent).each_turnover(members, visit) }

  var decoder = @decoder_with(extent, members), run = Run {}
  while decoder.next(edit run) {
    var start = 0
    for step in run.steps {
      visit(run.turnovers[start..step.turnover_end])
      start = step.turnover_end
    }
  }

  decoder.counts()
}
