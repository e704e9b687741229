// Reads trees in Newick format, such as `((Indri:4,Avahi:4):3,Lemur:7);`.
//
// Each clade goes into a catalog as its parenthesis closes, so no tree of nodes is ever built.
// This parser takes any tree, and explains any mistake. The scanner is quicker on the usual ones.
import ./catalog { Catalog, CladeId, Fork, Tree }
import ./decimals { Places }
import ./translation { Table }

pub const blanks = ascii_set(" \t\r\n")

// A name without quotes ends at any of these.
pub const delimiters = ascii_set_where(c => is_control(c) or " ()[]':;,".has(c))

pub data SyntaxError { offset: Int, problem: Problem }

pub type Problem =
  | unrooted
  | weighted
  | expected_name
  | expected_length
  | bad_length
  | needs_places
  | bad_decimal
  | decimal_too_large
  | expected_sibling
  | expected_semicolon
  | only_child
  | repeated_species(List<u8>)
  | unclosed_quote
  | unclosed_comment
  | not_in_table(List<u8>)

  // These are in the rest of a NEXUS file.
  | expected(Text)
  | outside_blocks
  | second_trees_block
  | hidden_trees_block
  | wrong_command
  | repeated_key(List<u8>)
  | repeated_name(List<u8>)
  | endless_quote

pub fn Problem.message(self) -> Text {
  match self {
    :unrooted => "this tree is marked as unrooted, and only rooted trees can be packed"
    :weighted => "this tree has a weight other than 1, and weighted trees can't be counted"
    :expected_name => "expected '(' or the name of a species"
    :expected_length => "expected ':' and a branch length"
    :bad_length => "a branch length must be an integer that fits in 64 bits"
    :needs_places => "a branch length must be an integer, unless pack is given --places"
    :bad_decimal => "a branch length must be a decimal number, such as 0.25 or 2.5E-4"
    :decimal_too_large => "this branch length doesn't fit in 64 bits with so many places"
    :expected_sibling => "expected ',' or ')'"
    :expected_semicolon => "expected ';' at the end of the tree"
    :only_child => "an ancestor must have at least two children"
    :repeated_species(name) => "the group that ends here has {name.utf8_lossy()} twice"
    :unclosed_quote => "a quoted name must end before any line break or control character"
    :unclosed_comment => "this comment never ends"
    :not_in_table(tip) => "this tip is not in the table: {tip.utf8_lossy()}"
    :expected(what) => "expected {what}"
    :outside_blocks => "expected 'begin', since text outside blocks could have trees"
    :second_trees_block => "this is a second trees block, and only one can be packed"
    :hidden_trees_block => "this is inside a block that's passed over, so its trees would be lost"
    :wrong_command => "a trees block can only have one translate, and then tree commands"
    :repeated_key(key) => "the table has this key twice: {key.utf8_lossy()}"
    :repeated_name(name) => "the table has this name twice: {name.utf8_lossy()}"
    :endless_quote => "this quote never ends"
  }
}

// Its lists are used again for each tree. The stacks are explicit, so a tree may be of any depth.
pub type Parser {
  pub readonly places: Places?,
  pub annotation_count: Int = 0,  // How many comments and labels of ancestors were passed over.
  pub rounded_count: Int = 0,     // How many lengths were changed by rounding.
  digits: List<u8> = [],
  clades: List<CladeId> = [],
  lengths: List<Int> = [],
  forks: List<Fork> = [],
  children: List<CladeId> = [],  // The finished children of all the open groups.
  child_nodes: List<u32> = [],   // Where each of those is in `clades`.
  open_groups: List<Size> = [],  // Where each open group starts in `children`.
}

// Without places, lengths have to be integers.
pub fn Parser.new(places: Places? = none) -> Parser { Parser { places } }

pub fn Parser.tree(self) -> Tree { Tree { clades: @clades, lengths: @lengths, forks: @forks } }

// The input has to be where the tree starts.
pub fn Parser.read_tree(edit self, edit input: Input, keys: Table, edit catalog: Catalog) {
  if input.bad_mark is some(mark) { fail mark }

  @clades.clear()
  @lengths.clear()
  @forks.clear()
  loop {
    while input.eat('(') { @open_groups.push(@children.size) }
    var clade = input.species(keys, edit catalog)

    // Each pass finishes one clade, and goes on to its parent if it was the last child.
    loop {
      @clades.push(clade)
      has_length = input.eat(':')
      if has_length {
        length = if @places is some(places) {
          @read_decimal(edit input, places)
        } else {
          input.integer()
        }

        @lengths.push(length)
      }

      first = @open_groups.last() else {
        if not input.eat(';') { fail input.error(:expected_semicolon) }
        return
      }

      if not has_length { fail input.error(:expected_length) }
      @children.push(clade)
      @child_nodes.push(u32(@clades.size - 1))
      if input.eat(',') { break }
      clade = input.close_group(@children[first..], edit catalog)
      @forks.push(Fork { node: u32(@clades.size), first_child: @child_nodes[first] })
      @children.truncate(first)
      @child_nodes.truncate(first)
      @open_groups.pop()
    }
  }
}

fn Parser.read_decimal(edit self, edit input: Input, places: Places) -> Int {
  input.skip_filler()
  offset = input.at
  input.skip_word()
  rounded = decimals.read(input.text[offset..input.at], places, edit @digits) catch e {
    fail SyntaxError {
      offset,
      problem: if e is :too_large { :decimal_too_large } else { :bad_decimal },
    }
  }

  @rounded_count += Int(rounded.is_changed)
  rounded.units
}

// A text that starts just after a semicolon, or at the start of the file.
pub data Input {
  text: [u8],
  at: Size = 0,
  annotation_count: Int = 0,
  // For the first comment ahead of the tree that makes it a bad one.
  bad_mark: SyntaxError? = none,
}

fn Input.species(edit self, keys: Table, edit catalog: Catalog) -> CladeId {
  start = @at
  if @text.get(@at) == '\'' {
    name = @quoted_name()
    if not name.is_empty() { return leaf_for(name, start, keys, edit catalog) }
  } else {
    @skip_word()
    if @at > start {
      return leaf_for(@text[start..@at], start, keys, edit catalog)
    }
  }

  fail SyntaxError { offset: start, problem: :expected_name }
}

inline fn leaf_for(tip: [u8], offset: Size, keys: Table, edit catalog: Catalog) -> CladeId {
  catalog.leaf(keys.name_of(tip) else fail SyntaxError { offset, problem: :not_in_table(tip) })
}

// Reads a closing parenthesis, and passes over any label after it.
fn Input.close_group(edit self, children: [CladeId], edit catalog: Catalog) -> CladeId {
  if not @eat(')') { fail @error(:expected_sibling) }
  offset = @at - 1
  if children.size < 2 { fail SyntaxError { offset, problem: :only_child } }
  clade = catalog.join(children) catch repeated {
    fail SyntaxError { offset, problem: :repeated_species(repeated.name) }
  }

  if @text.get(@at) != ':' { @skip_label() }
  clade
}

fn Input.skip_label(edit self) {
  @skip_filler()
  start = @at
  if @text.get(@at) == '\'' { _ = @quoted_name() } else { @skip_word() }
  if @at > start { @annotation_count += 1 }
}

fn Input.integer(edit self) -> Int {
  @skip_filler()
  start = @at
  if short_length(@text[start..]) is some((length, size)) {
    @at += size
    return length
  }

  @skip_word()
  word = @text[start..@at]
  word.to_int() else {
    is_decimal = word.find_in(ascii_set(".eE")) is not none and decimals.is_number(word)
    fail SyntaxError {
      offset: start,
      problem: if is_decimal { :needs_places } else { :bad_length },
    }
  }
}

// Reads the usual length, which is up to seven digits and then a comma or a closing parenthesis,
// all in one word. Returns it with the number of its digits.
inline fn short_length(text: [u8]) -> (Int, Size)? {
  values = (try text.le64(0)) ^ 0x3030_3030_3030_3030
  non_digits = ((values +% 0x7676_7676_7676_7676) | values) & 0x8080_8080_8080_8080
  size = non_digits.trailing_zeros() / 8
  if not 1 <= size <= 7 or ((text[size] != ',') & (text[size] != ')')) { return none }

  // Neighbors are joined into numbers of two digits, then four, and then eight.
  ones = values <<% (64 - 8 * size)
  twos = (ones *% 10 +% (ones >> 8)) & 0x00ff_00ff_00ff_00ff
  fours = (twos *% 100 +% (twos >> 16)) & 0x0000_ffff_0000_ffff
  (Int(u32.wrap(fours *% 10_000 +% (fours >> 32))), size)
}

// Inside quotes, two quotes stand for one.
pub fn Input.quoted_name(edit self) -> List<u8> {
  unclosed = @error(:unclosed_quote)
  var name = List<u8>()
  @at += 1
  loop {
    byte = @text.get(@at) else fail unclosed
    if is_control(byte) { fail unclosed }
    @at += 1
    if byte == '\'' {
      if @text.get(@at) != '\'' { return name }
      @at += 1
    }

    name.push(byte)
  }
}

fn Input.skip_word(edit self) {
  rest = @text[@at..]
  @at += rest.find_in(delimiters) else rest.size
}

// Passes over any filler, and then over the symbol if that comes next.
pub inline fn Input.eat(edit self, symbol: u8) -> Bool {
  @skip_filler()
  is_next = @text.get(@at) == symbol
  if is_next { @at += 1 }
  is_next
}

// Passes over blanks and [comments]. Most trees have none, so that case is kept to one test.
pub inline fn Input.skip_filler(edit self) {
  if @text.get(@at) is some(byte) and (byte <= ' ' or byte == '[') { @skip_blanks_and_comments() }
}

fn Input.skip_blanks_and_comments(edit self) {
  loop {
    @at = @text.skip(@at, blanks)
    if @text.get(@at) != '[' { return }
    @skip_comment()
  }
}

// Passes over the filler ahead of a tree, and notes the first comment that makes it a bad one.
pub inline fn Input.skip_to_tree(edit self) {
  loop {
    @at = @text.skip(@at, blanks)
    if @text.get(@at) != '[' { return }
    start = @at
    @skip_comment()
    if @bad_mark is none and problem_of_mark(@text[start + 1..@at - 1]) is some(problem) {
      @bad_mark = SyntaxError { offset: start, problem }
    }
  }
}

// The comment comes without its brackets.
fn problem_of_mark(comment: [u8]) -> Problem? {
  if comment == "&U" or comment == "&u" { return :unrooted }

  value = try (comment.strip_prefix("&W") else comment.strip_prefix("&w"))
  if not blanks.has(try value.first()) { return none }
  (whole, fraction) = value.trim_chars(blanks).cut('.')
  is_one = whole == "1" and (fraction else []).all(digit => digit == '0')
  if is_one { none } else { :weighted }
}

inline fn Input.skip_comment(edit self) {
  comment_size = @text[@at..].find(']') else fail @error(:unclosed_comment)
  @at += comment_size + 1
  @annotation_count += 1
}

pub fn Input.error(self, take problem: Problem) -> SyntaxError {
  SyntaxError { offset: @at, problem }
}

pub fn is_control(byte: u8) -> Bool { byte < ' ' or byte == 127 }
