// The packed file:
//
//   5 bytes  "TPAK", and the version of the format
//   blocks   for each, a varint of how many trees it has, and then the block (see block)
//   1 byte   0
//   catalog  see catalog_coding
//   4 bytes  the CRC-32 of everything before it, lowest byte first
//
// The catalog comes last, so that a sample can be packed in one pass, from a pipe into a pipe.
import crc
import cursor
import leb128
import parallel
import ./version1/block { Block }
import ./catalog { Catalog }
import ./catalog_coding { SortedCatalog }
import ./newick
import ./pieces { Piece, Position }
import ./range_coder { Damaged }
import ./tree_reader

const magic = "TPAK"
const version: u8 = 1
const header_size = magic.size + 1
const checksum_size = 4

pub data BadTree { position: Position, problem: newick.Problem }
pub type WrongFormat = not_packed | unknown_version(u8)

pub type Packer {
  pub readonly catalog: Catalog,
  pub readonly tree_count: Int = 0,
  pub readonly annotation_count: Int = 0,
  pub readonly text_size: Int = 0,
  pub readonly packed_size: Int = 0,
  checksum: u32 = 0,
  output: List<u8>,  // What hasn't been handed out yet.
}

pub fn Packer.new() -> Packer {
  Packer { catalog: Catalog.new(), output: concat([magic, [version]]) }
}

// Packs each piece as a block, on all cores, and returns the next bytes of the file.
pub fn Packer.add(edit self, batch: [Piece]) -> List<u8> fails BadTree {
  samples = parallel.map(batch, parse)
  catalog_ids = samples.map(sample => @catalog.merge(sample.catalog))
  blocks =
    parallel.filled_by(samples.size, i => block.encode(samples[i].trees, catalog_ids[i], @catalog))

  for i, sample in samples {
    @text_size += batch[i].text.size
    @tree_count += sample.trees.size
    @annotation_count += sample.annotation_count
    if sample.trees.is_empty() { continue }
    leb128.put(edit @output, u64(sample.trees.size))
    @output.extend(blocks[i])
  }

  @hand_out()
}

// Returns the last bytes of the file.
pub fn Packer.finish(edit self) -> List<u8> {
  @output.push(0)
  @output.append(catalog_coding.encode(@catalog))
  @output.put_le32(crc.crc32(@checksum, @output))
  @hand_out()
}

fn Packer.hand_out(edit self) -> List<u8> {
  @checksum = crc.crc32(@checksum, @output)
  @packed_size += @output.size
  @output.take()
}

fn parse(piece: Piece) -> tree_reader.Sample fails BadTree {
  tree_reader.read_sample(piece.text) catch e {
    fail BadTree { position: piece.start.after(piece.text[..e.offset]), problem: e.problem }
  }
}

pub data Archive { tree_count: Size, sorted: SortedCatalog, blocks: List<Block> }

// Checks the whole file against its checksum, and decodes the catalog but none of the trees.
pub fn open(file: [u8]) -> Archive fails WrongFormat | Damaged {
  claim if succeeds { is_sealed(file) }

  var input = cursor.new(checked_body(file)), blocks = List<Block>(), tree_count: Size = 0
  while (read_block(edit input) catch _ { fail Damaged {} }) is some(next) {
    tree_count = Size.of(tree_count + next.tree_count) else fail Damaged {}
    blocks.push(next)
  }

  Archive { tree_count, sorted: catalog_coding.decode(input.rest, tree_count), blocks }
}

// Returns what's between the header and the checksum.
fn checked_body(file: [u8]) -> [u8] fails WrongFormat | Damaged {
  claim never panics
  claim succeeds == is_sealed(file)

  if not file.starts_with(magic) { fail WrongFormat.not_packed }
  if file.size < header_size + checksum_size { fail Damaged {} }
  if file[magic.size] != version { fail WrongFormat.unknown_version(file[magic.size]) }
  end = file.size - checksum_size
  if file.le32(end) != crc.crc32(0, file[..end]) { fail Damaged {} }
  file[header_size..end]
}

pub spec fn is_sealed(file: [u8]) -> Bool {
  file.size >= 9
    and file.starts_with("TPAK")
    and file[4] == 1
    and file.le32(file.size - 4) == crc.crc32_of(0, file[..file.size - 4])
}

// If a file opens, then it no longer does once any one of its bytes has changed.
pub proof fn a_changed_byte_is_noticed(file: [u8], at: Int, byte: u8) {
  require is_sealed(file), 0 <= at < file.size, byte != file[at]

  claim not is_sealed(file.with_item_at(at, byte))

  end = file.size - 4
  if at < end { crc.crc32_shows_change(0, file[..end], at, byte) }
}

fn read_block(edit input: cursor.Cursor) -> Block? {
  tree_count = input.varint_size()
  if tree_count == 0 { none } else { Block.read(edit input, tree_count) }
}

// Passes on the text of all the trees, in order, decoding `batch_size` blocks side by side.
pub fn Archive.unpack<E>(self, batch_size: Size, write: fn([u8]) fails E) fails E | Damaged {
  for batch in @blocks.chunks(batch_size) {
    for page in parallel.map(batch, next => next.unpack(@sorted)) { write(page.text()) }
  }
}
