// Cuts a stream of Newick text into pieces of whole trees, which can then be parsed side by side.

const byte_order_mark: [u8] = [0xef, 0xbb, 0xbf]

pub data Piece { text: List<u8>, start: Position }

// Columns count bytes.
pub data Position { line: Int = 1, column: Int = 1 }

pub fn Position.after(self, text: [u8]) -> Position {
  last_break = text.find_last('\n') else return Position { ..self, column: @column + text.size }
  Position { line: @line + text.count(byte => byte == '\n'), column: text.size - last_break }
}

// A semicolon ends a tree only where it's outside quotes and comments.
type Context = tree | quote | comment

const special_in_tree = ascii_set(";'[")

// The parser refuses a quote that's still open at a line break. Ending it there keeps one stray
// apostrophe from drawing the rest of the input into memory.
const special_in_quote = ascii_set("'\n")

pub type Splitter { piece_size: Size, pending: List<u8> = [], start: Position = Position {} }

// Each piece ends with the first tree that brings it to at least this many bytes.
pub fn Splitter.new(piece_size: Size) -> Splitter { Splitter { piece_size } }

// `read_chunk` returns none at the end of the input, and whenever it's called after that.
pub fn Splitter.next<E>(edit self, read_chunk: fn() -> List<u8>? fails E) -> Piece? fails E {
  var text = @pending.take(), scanned = 0, context = Context.tree
  loop {
    if find_tree_end(text[scanned..], edit context) is some(size) {
      scanned += size
      if scanned >= @piece_size { break }
    } else {
      scanned = text.size
      chunk = read_chunk() else break
      text.extend(chunk)
    }
  }

  if text.is_empty() { return none }
  @pending = text.split_off(scanned)
  start = @start
  if start == Position {} and text.starts_with(byte_order_mark) {
    text.remove_range(0, byte_order_mark.size)
  }

  @start = start.after(text)
  Piece { text, start }
}

// Returns the offset just past the first semicolon that ends a tree.
fn find_tree_end(text: [u8], edit context: Context) -> Size? {
  var at = 0
  loop {
    at += try match context {
      :tree => text[at..].find_in(special_in_tree)
      :quote => text[at..].find_in(special_in_quote)
      :comment => text[at..].find(']')
    }

    context = match text[at] {
      ';' => return at + 1
      '[' => :comment
      '\'' if context is :tree => :quote
      else => :tree
    }

    at += 1
  }
}
