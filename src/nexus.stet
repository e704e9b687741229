// Reads the commands of a NEXUS file, all but the Newick inside them:
//
//   #NEXUS
//   begin trees;
//     translate 1 Indri, 2 Avahi;
//     tree first = [&R] (1:4,2:4);
//   end;
//
// A *command* ends with a semicolon, as each tree of a Newick file does. So either kind of input
// can be cut after any command, and read on from there, given its *stage*.
import ./catalog { Catalog }
import ./newick { Input, Parser, SyntaxError }
import ./translation { Table }

// What the commands so far mean for the next one.
pub type Stage =
  | opening  // Nothing has been read, so the input could be of either kind.
  | newick
  | between_blocks(had_trees_block: Bool)
  | other_block(had_trees_block: Bool)
  | before_table  // The trees block has just begun.
  | trees(Frozen<Table>)

pub const byte_order_mark: [u8] = [0xef, 0xbb, 0xbf]

pub type Next = tree | other_command | nothing

// Reads the first command, or else the blanks and comments that end the input, and returns its
// size.
pub fn Stage.read(edit self, text: [u8], edit parser: Parser, edit catalog: Catalog) -> (Next, Size)
    fails SyntaxError {
  var input = Input { text }
  next = @advance(edit input)
  if next is :tree {
    if self is :trees(keys) {
      parser.read_tree(edit input, keys.value, edit catalog)
    } else {
      parser.read_tree(edit input, Table.new(), edit catalog)
    }
  }

  parser.annotation_count += input.annotation_count
  (next, input.at)
}

// Follows a whole command without reading its tree. A mistake is left for `read` to find, and what
// comes after it is taken for Newick, since it will never be packed.
pub fn Stage.pass(edit self, command: [u8]) {
  if self is :newick { return }

  has_mark = self is :opening and command.starts_with(byte_order_mark)
  var input = Input { text: command, at: if has_mark { byte_order_mark.size } else { 0 } }
  _ = @advance(edit input) catch _ { self = :newick }
}

// Reads the next command, but stops where its tree starts if it has one.
fn Stage.advance(edit self, edit input: Input) -> Next fails SyntaxError {
  if self is :other_block(had_trees_block) { return @advance_in_other(edit input, had_trees_block) }

  input.skip_to_tree()
  if self is :opening {
    self = if eat_header(edit input) { :between_blocks(false) } else { :newick }
    input.skip_to_tree()
  }

  if input.at == input.text.size { return :nothing }
  if self is :newick { return :tree }
  :between_blocks(had_trees_block) = self else return @advance_in_trees(edit input)
  self = begin_block(edit input, had_trees_block)
  :other_command
}

fn Stage.advance_in_other(edit self, edit input: Input, had_trees_block: Bool) -> Next {
  start = input.at
  var next = Next.other_command
  {
    input.skip_filler()
    if input.at == input.text.size {
      next = :nothing
    } else if eat_end(edit input) and input.eat(';') {
      self = :between_blocks(had_trees_block)
    } else {
      skip_command(edit input)
    }
  } catch endless {
    // The command, or a quote or a comment in it, has the rest of the input.
    refuse_hidden_trees(input.text, start)
    fail endless
  }

  refuse_hidden_trees(input.text[..input.at], start)
  next
}

// A missing end or a stray quote can draw a trees block into one that's passed over. So this looks
// in quotes and comments too.
fn refuse_hidden_trees(text: [u8], start: Size) fails SyntaxError {
  var at = start
  while text[at..].find_in(ascii_set("bB")) is some(distance) {
    offset = at + distance
    at = offset + 1
    if not starts_in_any_case(text[offset..], "begin") { continue }
    gap = offset + "begin".size
    name = text.skip(gap, newick.blanks)
    if name > gap and starts_in_any_case(text[name..], "trees") {
      fail SyntaxError { offset, problem: :hidden_trees_block }
    }
  }
}

fn starts_in_any_case(text: [u8], word: Str) -> Bool {
  text.first_items(word.size).equals_no_case_ascii(word)
}

fn Stage.advance_in_trees(edit self, edit input: Input) -> Next {
  if eat_keyword(edit input, "tree") {
    if self is :before_table { self = :trees(Frozen.of(Table.new())) }
    skip_label(edit input)
    return :tree
  }

  if eat_end(edit input) {
    require_symbol(edit input, ';', "';' after 'end'")
    self = :between_blocks(true)
  } else if self is :before_table and eat_keyword(edit input, "translate") {
    self = :trees(Frozen.of(read_table(edit input)))
  } else {
    fail input.error(:wrong_command)
  }

  :other_command
}

// A Newick file may start with a species of this name, as in `#NEXUS:1;`.
fn eat_header(edit input: Input) -> Bool {
  follower = input.text.get(input.at + "#NEXUS".size) else u8(' ')
  (follower == '[' or newick.blanks.has(follower)) and eat_keyword(edit input, "#NEXUS")
}

fn begin_block(edit input: Input, had_trees_block: Bool) -> Stage {
  offset = input.at
  if not eat_keyword(edit input, "begin") { fail input.error(:outside_blocks) }
  is_trees = read_name(edit input, "the name of a block").0.equals_no_case_ascii("trees")
  require_symbol(edit input, ';', "';' after the name of the block")
  if not is_trees {
    refuse_hidden_trees(input.text[..input.at], offset + "begin".size)
    return :other_block(had_trees_block)
  }

  if had_trees_block { fail SyntaxError { offset, problem: :second_trees_block } }
  :before_table
}

const special = ascii_set(";'[")

// A quote may have line breaks here. Two quotes that stand for one are read as an end and a start.
fn skip_command(edit input: Input) {
  while not input.eat(';') {
    rest = input.text[input.at..]
    if rest.is_empty() { fail input.error(:expected("';' at the end of the command")) }
    input.at += if rest[0] == '\'' {
      2 + (rest[1..].find('\'') else fail input.error(:endless_quote))
    } else {
      rest.find_in_or_end(special)
    }
  }
}

fn read_table(edit input: Input) -> Table {
  var pairs = Table.new()
  loop {
    (key, key_offset) = read_name(edit input, "a key")
    (name, name_offset) = read_name(edit input, "the name of a species")
    pairs.add(key, name) catch repeat {
      fail match repeat {
        :key => SyntaxError { offset: key_offset, problem: :repeated_key(key) }
        :name => SyntaxError { offset: name_offset, problem: :repeated_name(name) }
      }
    }

    if not input.eat(',') { break }
  }

  require_symbol(edit input, ';', "',' or ';'")
  pairs
}

const label_delimiters = ascii_set_where(c => c == '=' or newick.delimiters.has(c))

// Passes over the label and the equals sign, and notes any mark around them.
fn skip_label(edit input: Input) {
  input.skip_to_tree()
  _ = read_name(edit input, "the tree's label", label_delimiters)
  input.skip_to_tree()
  require_symbol(edit input, '=', "'=' after the tree's label")
  input.skip_to_tree()
}

// Returns the next name, and where it starts.
fn read_name(edit input: Input, what: Str, ends: AsciiSet = newick.delimiters) -> (List<u8>, Size) {
  input.skip_filler()
  offset = input.at
  name = if input.text.get(offset) == '\'' {
    input.quoted_name()
  } else {
    input.at += input.text[offset..].find_in_or_end(ends)
    copy input.text[offset..input.at]
  }

  if name.is_empty() { fail SyntaxError { offset, problem: :expected(what) } }
  (name, offset)
}

fn eat_keyword(edit input: Input, keyword: Str) -> Bool {
  rest = input.text[input.at..]
  is_next = rest[..rest.find_in_or_end(newick.delimiters)].equals_no_case_ascii(keyword)
  if is_next { input.at += keyword.size }
  is_next
}

fn eat_end(edit input: Input) -> Bool {
  eat_keyword(edit input, "end") or eat_keyword(edit input, "endblock")
}

fn require_symbol(edit input: Input, symbol: u8, what: Str) {
  if not input.eat(symbol) { fail input.error(:expected(what)) }
}
