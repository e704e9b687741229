// The packed file:
//
//   5 bytes  "TPAK", and the version of the format
//   blocks   for each, a varint of how many trees it has, and then the block (see block)
//   1 byte   0
//   catalog  see catalog_coding
//   4 bytes  the CRC-32 of everything before it, lowest byte first
//
// The catalog comes last, so that a sample can be packed in one pass, from a pipe into a pipe.
import crc
import cursor
import io
import leb128
import parallel
import ./version1/block { Block }
import ./catalog { Catalog }
import ./catalog_coding { SortedCatalog }
import ./block_decoder { Decoder }
import ./files { Source }
import ./newick
import ./pieces { Piece, Position }
import ./range_coder { Damaged }
import ./seal { WrongFormat }
import ./tree_reader

pub data BadTree { position: Position, problem: newick.Problem }

pub type Packer {
  pub readonly catalog: Catalog,
  pub readonly tree_count: Int = 0,
  pub readonly annotation_count: Int = 0,
  pub readonly text_size: Int = 0,
  pub readonly packed_size: Int = 0,
  checksum: u32 = 0,
  output: List<u8>,  // What hasn't been handed out yet.
}

pub fn Packer.new() -> Packer {
  Packer { catalog: Catalog.new(), output: concat([seal.magic, [1]]) }
}

// Packs each piece as a block, on all cores, and returns the next bytes of the file.
pub fn Packer.add(edit self, batch: [Piece]) -> List<u8> fails BadTree {
  samples = parallel.map(batch, parse)
  catalog_ids = samples.map(sample => @catalog.merge(sample.catalog))
  blocks =
    parallel.filled_by(samples.size, i => block.encode(samples[i].trees, catalog_ids[i], @catalog))

  for i, sample in samples {
    @text_size += batch[i].text.size
    @tree_count += sample.trees.size
    @annotation_count += sample.annotation_count
    if sample.trees.is_empty() { continue }
    leb128.put(edit @output, u64(sample.trees.size))
    @output.extend(blocks[i])
  }

  @hand_out()
}

// Returns the last bytes of the file.
pub fn Packer.finish(edit self) -> List<u8> {
  @output.push(0)
  @output.append(catalog_coding.encode(@catalog))
  @output.put_le32(crc.crc32(@checksum, @output))
  @hand_out()
}

fn Packer.hand_out(edit self) -> List<u8> {
  @checksum = crc.crc32(@checksum, @output)
  @packed_size += @output.size
  @output.take()
}

fn parse(piece: Piece) -> tree_reader.Sample fails BadTree {
  tree_reader.read_sample(piece.text) catch e {
    fail BadTree { position: piece.start.after(piece.text[..e.offset]), problem: e.problem }
  }
}

pub data Archive {
  file: Source,
  version: u8,
  tree_count: Size,
  sorted: SortedCatalog,
  blocks: List<Extent>,
}

// Where a block's three streams are in the file.
pub data Extent { tree_count: Size, members: Span, shapes: Span, values: Span }
pub data Span { at: Size, size: Size }

// Checks the whole file against its checksum, and decodes the catalog but none of the trees.
pub fn open(take file: Source) -> Archive fails WrongFormat | Damaged | io.Error {
  version = seal.check(file)
  var rest = Span {
    at: seal.header_size,
    size: file.size() - seal.header_size - seal.checksum_size,
  }

  var blocks = List<Extent>(), tree_count: Size = 0
  while read_extent(file, edit rest) is some(next) {
    tree_count = Size.of(tree_count + next.tree_count) else fail Damaged {}
    blocks.push(next)
  }

  sorted = catalog_coding.decode(file.bytes(rest.at, rest.size), tree_count)
  Archive { file, version, tree_count, sorted, blocks }
}

fn read_extent(file: Source, edit rest: Span) -> Extent? {
  tree_count = read_size(file, edit rest)
  if tree_count == 0 { return none }

  members = skip_stream(file, edit rest)
  shapes = skip_stream(file, edit rest)
  Extent { tree_count, members, shapes, values: skip_stream(file, edit rest) }
}

fn skip_stream(file: Source, edit rest: Span) -> Span {
  size = read_size(file, edit rest)
  rest.split_first(size)
}

fn read_size(file: Source, edit rest: Span) -> Size {
  bytes = file.bytes(rest.at, 10)
  var input = cursor.new(bytes)
  size = input.varint_size() catch _ { fail Damaged {} }
  _ = rest.split_first(bytes.size - input.rest.size)
  size
}

fn Span.split_first(edit self, size: Size) -> Span fails Damaged {
  if size > @size { fail Damaged {} }
  first = Span { at: @at, size }
  self = Span { at: @at + size, size: @size - size }
  first
}

pub fn Archive.bytes(self, span: Span) -> List<u8> fails io.Error {
  @file.bytes(span.at, span.size)
}

pub fn Archive.decoder(self, extent: Extent) -> Decoder fails Damaged | io.Error {
  Decoder.new(
    extent.tree_count,
    @bytes(extent.members),
    @bytes(extent.shapes),
    extent.values.size,
    @sorted,
  )
}

pub fn Archive.version1_block(self, extent: Extent) -> Block fails io.Error {
  Block {
    tree_count: extent.tree_count,
    members: @bytes(extent.members),
    shapes: @bytes(extent.shapes),
    lengths: @bytes(extent.values),
  }
}
