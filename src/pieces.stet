// Cuts a stream of text into pieces of whole commands (see nexus), which can then be parsed side by
// side.
import ./nexus { Stage }

// Columns count bytes.
pub data Position { line: Int = 1, column: Int = 1 }

pub fn Position.after(self, text: [u8]) -> Position {
  last_break = text.find_last('\n') else return Position { ..self, column: @column + text.size }
  Position { line: @line + text.count(byte => byte == '\n'), column: text.size - last_break }
}

// Returns the position that's `relative` when counted from this one.
pub fn Position.then(self, relative: Position) -> Position {
  column = if relative.line == 1 { @column + relative.column - 1 } else { relative.column }
  Position { line: @line + relative.line - 1, column }
}

// A semicolon ends a command only where it's outside quotes and comments.
pub type Context = tree | quote | comment

const special_in_tree = ascii_set(";'[")

// The parser refuses a quote that's still open at a line break. Ending it there keeps one stray
// apostrophe from drawing the rest of the input into memory. But in a NEXUS block that's passed
// over, a quote may have line breaks.
const special_in_quote = ascii_set("'\n")

pub type Splitter {
  piece_size: Size,
  pending: List<u8> = [],
  offset: Size = 0,
  pub readonly stage: Stage = :opening,  // Where the next piece starts.
}

// Each piece ends with the first command that reaches the next multiple of this size.
pub fn Splitter.new(piece_size: Size) -> Splitter { Splitter { piece_size } }

// Replaces the text with the next piece, or returns false if there's none. `read_more` appends some
// input. It returns false at the end of the input, and whenever it's called after that.
pub fn Splitter.next<E>(
  edit self,
  edit text: List<u8>,
  read_more: fn(edit List<u8>) -> Bool fails E,
) -> Bool fails E {
  text.clear()
  text.reserve_exact(@piece_size + @piece_size / 16)
  text.extend(@pending)
  var start = 0, scanned = 0, context = Context.tree
  loop {
    if find_end(text[scanned..], @stage, edit context) is some(size) {
      scanned += size
      @stage.pass(text[start..scanned])
      start = scanned
      if scanned >= @piece_size - @offset % @piece_size { break }
    } else {
      scanned = text.size
      if not read_more(edit text) { break }
    }
  }

  @pending = text.split_off(scanned)
  @offset += scanned
  scanned > 0
}

// Returns the context at the end of a text, if its last line starts outside any comment.
pub fn context_after(text: [u8], stage: Stage) -> Context {
  var context = Context.tree, at = text.find_last('\n') else 0
  while find_end(text[at..], stage, edit context) is some(size) { at += size }
  context
}

pub fn has_whole_command(text: [u8], stage: Stage) -> Bool {
  var context = Context.tree
  find_end(text, stage, edit context) is not none
}

// Returns the offset just past the first semicolon that ends a command.
pub fn find_end(text: [u8], stage: Stage, edit context: Context) -> Size? {
  var at = 0
  loop {
    at += try match context {
      :tree => text[at..].find_in(special_in_tree)
      :quote if stage is :other_block(_) => text[at..].find('\'')
      :quote => text[at..].find_in(special_in_quote)
      :comment => text[at..].find(']')
    }

    context = match text[at] {
      ';' => return at + 1
      '[' => :comment
      '\'' if context is :tree => :quote
      else => :tree
    }

    at += 1
  }
}
