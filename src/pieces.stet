// Cuts a stream of Newick text into pieces of whole trees, which can then be parsed side by side.

// Columns count bytes.
pub data Position { line: Int = 1, column: Int = 1 }

pub fn Position.after(self, text: [u8]) -> Position {
  last_break = text.find_last('\n') else return Position { ..self, column: @column + text.size }
  Position { line: @line + text.count(byte => byte == '\n'), column: text.size - last_break }
}

// Returns the position that's `relative` when counted from this one.
pub fn Position.then(self, relative: Position) -> Position {
  column = if relative.line == 1 { @column + relative.column - 1 } else { relative.column }
  Position { line: @line + relative.line - 1, column }
}

// A semicolon ends a tree only where it's outside quotes and comments.
pub type Context = tree | quote | comment

const special_in_tree = ascii_set(";'[")

// The parser refuses a quote that's still open at a line break. Ending it there keeps one stray
// apostrophe from drawing the rest of the input into memory.
const special_in_quote = ascii_set("'\n")

pub type Splitter { piece_size: Size, pending: List<u8> = [], offset: Size = 0 }

// Each piece ends with the first tree that reaches the next multiple of this size.
pub fn Splitter.new(piece_size: Size) -> Splitter { Splitter { piece_size } }

// Replaces the text with the next piece, or returns false if there's none. `read_more` appends some
// input. It returns false at the end of the input, and whenever it's called after that.
pub fn Splitter.next<E>(
  edit self,
  edit text: List<u8>,
  read_more: fn(edit List<u8>) -> Bool fails E,
) -> Bool fails E {
  text.clear()
  text.reserve_exact(@piece_size + @piece_size / 16)
  text.extend(@pending)
  var scanned = 0, context = Context.tree
  loop {
    if find_tree_end(text[scanned..], edit context) is some(size) {
      scanned += size
      if scanned >= @piece_size - @offset % @piece_size { break }
    } else {
      scanned = text.size
      if not read_more(edit text) { break }
    }
  }

  @pending = text.split_off(scanned)
  @offset += scanned
  scanned > 0
}

// Returns the context at the end of a text, if its last line starts outside any comment.
pub fn context_after(text: [u8]) -> Context {
  var context = Context.tree, at = text.find_last('\n') else 0
  while find_tree_end(text[at..], edit context) is some(size) { at += size }
  context
}

pub fn tree_end(text: [u8]) -> Size? {
  var context = Context.tree
  find_tree_end(text, edit context)
}

// Returns the offset just past the first semicolon that ends a tree.
pub fn find_tree_end(text: [u8], edit context: Context) -> Size? {
  var at = 0
  loop {
    at += try match context {
      :tree => text[at..].find_in(special_in_tree)
      :quote => text[at..].find_in(special_in_quote)
      :comment => text[at..].find(']')
    }

    context = match text[at] {
      ';' => return at + 1
      '[' => :comment
      '\'' if context is :tree => :quote
      else => :tree
    }

    at += 1
  }
}
