// Packs a stretch of the input as one block. It reads through a buffer that's small enough to stay
// in the processor's cache, and codes each tree as soon as it's read.
import io
import ./block_encoder { Encoded, Encoder }
import ./decimals { Places }
import ./files { Source }
import ./newick
import ./nexus { Next, Stage }
import ./pieces { Position }
import ./run_choice { RunSize }
import ./scanner { margin }
import ./tree_reader { TreeReader }

// The reader's catalog saves work in later blocks, so it's kept until it has about this many words.
const max_kept_words = 1 << 19

pub data BadTree { position: Position, problem: newick.Problem }

// What was found in some of the input, for the summary.
pub data Findings {
  text_size: Int = 0,
  tree_count: Int = 0,
  annotation_count: Int = 0,
  rounded_count: Int = 0,
  looks_unrooted: Bool = true,  // Whether every root has three or more children.
}

pub fn Findings.add(edit self, more: Findings) {
  @text_size += more.text_size
  @tree_count += more.tree_count
  @annotation_count += more.annotation_count
  @rounded_count += more.rounded_count
  @looks_unrooted = @looks_unrooted and more.looks_unrooted
}

pub data PackedBlock {
  encoded: Encoded = Encoded {},
  end: Size = 0,
  end_position: Position = Position {},  // This counts from the block's start.
  end_stage: Stage = :opening,
  findings: Findings = Findings {},
}

pub type BlockPacker { reader: TreeReader, buffer: Buffer, full_run: RunSize, places: Places? }

pub fn BlockPacker.new(read_size: Size, full_run: RunSize, places: Places?) -> BlockPacker {
  BlockPacker { reader: TreeReader.new(places), buffer: Buffer { read_size }, full_run, places }
}

// Replaces the block with the trees from `start`, up to the first command that ends at `limit` or
// later. A bad tree's position counts from `start`.
pub fn BlockPacker.pack(
  edit self,
  source: Source,
  start: Size,
  limit: Size,
  start_stage: Stage,
  edit block: PackedBlock,
) fails BadTree | io.Error {
  text_start = if start_stage is :opening { start_of_text(source) } else { start }
  var encoder = Encoder.new(@full_run, @places is not none, block.encoded.rows.take())
  var position = Position {}, stage = start_stage
  edit buffer = @buffer
  buffer.restart(text_start)
  var last_size = 0, looks_unrooted = true
  loop {
    if buffer.text().size <= 2 * last_size { _ = buffer.read_more(source) }
    blank_count = buffer.text().skip(0, newick.blanks)
    position = position.after(buffer.text()[..blank_count])
    buffer.at += blank_count
    var next = Next.tree
    if @reader.scan(buffer.padded_text(), stage) is some(size) {
      position.column += size
      last_size = size
    } else {
      while not pieces.has_whole_command(buffer.text(), stage) and buffer.read_more(source) {}
      text = buffer.text()
      (next, last_size) = @reader.parse(text, edit stage) catch e {
        fail BadTree { position: position.after(text[..e.offset]), problem: e.problem }
      }

      position = position.after(text[..last_size])
    }

    if next is :tree {
      tree = @reader.tree()
      encoder.put(tree, @reader.catalog)
      looks_unrooted = looks_unrooted and tree.root_child_count() >= 3
    }

    buffer.at += last_size
    if next is :nothing or buffer.offset() >= limit { break }
  }

  encoded = encoder.finish()
  findings = Findings {
    text_size: buffer.offset() - text_start,
    tree_count: encoded.tree_count,
    annotation_count: @reader.take_annotation_count(),
    rounded_count: @reader.take_rounded_count(),
    looks_unrooted,
  }

  block = PackedBlock {
    encoded,
    end: buffer.offset(),
    end_position: position,
    end_stage: stage,
    findings,
  }

  sets = @reader.catalog.sets
  if sets.size * (sets.width + 5) > max_kept_words { @reader = TreeReader.new(@places) }
}

// Returns where the text starts, after any byte order mark.
fn start_of_text(source: Source) -> Size {
  mark = nexus.byte_order_mark
  if source.bytes(0, mark.size) == mark { mark.size } else { 0 }
}

// Its unused text is `bytes[at..end]`, and the source's next byte is at `next`.
type Buffer {
  read_size: Size,
  bytes: List<u8> = List.filled(margin, u8(0)),
  at: Size = 0,
  end: Size = 0,
  next: Size = 0,
}

fn Buffer.restart(edit self, offset: Size) {
  (@at, @end, @next) = (0, 0, offset)
  @bytes[..margin].fill(0)
}

fn Buffer.offset(self) -> Size { @next - @text().size }

fn Buffer.text(self) -> [u8] { @bytes[@at..@end] }

fn Buffer.padded_text(self) -> [u8] { @bytes[@at..@end + margin] }

// At least doubles the text, if the source has that much. Returns false if it has no more.
fn Buffer.read_more(edit self, source: Source) -> Bool fails io.Error {
  kept = @text().size
  count = min(max(@read_size, 3 * kept), source.size() - @next)
  if count == 0 { return false }

  @bytes.copy_items(@at, 0, kept)
  (@at, @end) = (0, kept + count)
  @bytes.grow_to(@end + margin, 0)
  source.read(@next, edit @bytes[kept..@end])
  @bytes[@end..@end + margin].fill(0)
  @next += count
  true
}
