// Reads the usual kind of tree quickly: a binary one, of species that have been seen before, with
// no blanks, quotes, comments or labels. It declines any other text, including every mistake, and
// leaves that to the parser in newick.
//
// In such a tree each node has one colon, and the colons are in the order that the nodes end. So
// the tree is read in several passes over its nodes, none of which branches on the tree's shape.
import masks
import ./bitsets { each_bit }
import ./catalog { Catalog, CladeId, Fork, Revision, Tree }
import ./memo { Memo }
import ./names { Names }
import ./newick
import ./page { Page }

part rescanning

// How many bytes have to follow a tree, whatever they are, since the text is read in wide steps.
pub const margin = 128

// A link has 16 bits for a node, so larger trees are declined.
const max_nodes = (1 << 16) - 128
const max_tree_size = 1 << 30

// This isn't a tree of the usual kind.
data Unusual {}

// The lists of nodes hold the last tree that was read. Offsets are from the start of that tree.
pub type Scanner {
  node_count: Size = 0,
  has_root_length: Bool = false,
  colons: List<u32> = [],
  ends: List<u32> = [],  // Where each node's length ends.
  lengths: List<Int> = [],
  clades: List<CladeId> = [],
  links: List<Link> = [],
  forks: List<Fork> = [],
  fork_bits: List<u64> = [],  // Scratch space, with a bit for each node that's an ancestor.
  has_long_lengths: Bool = false,
  last_text: Page = Page {},  // This is empty unless the next tree is to be compared with the last.
  is_revised: Bool = false,
  changed: List<u32> = [],
  replaced: List<CladeId> = [],
  whole_reads: Int = 0,  // How many trees in a row have been read whole.
  names: Names,
  parents: Memo,  // The clade that each pair of clades forms.
}

// A subtree's link has the node before the subtree in its low half. Its high half counts the
// parentheses that open just before the subtree, and are still open after it.
type Link = u32

const one_open_group: Link = 1 << 16

// The first subtree is given this many open groups more, so that it's never taken for a last child.
const no_node_before: Link = 1 << 31

pub fn Scanner.new() -> Scanner { Scanner { names: Names.new(), parents: Memo.new() } }

// The lists have 64 spare items, so that nodes can be taken 64 at a time.
fn Scanner.make_room(edit self, node_count: Size) {
  @colons.grow_to(node_count + 64, 0)
  @ends.grow_to(node_count + 64, 0)
  @lengths.grow_to(node_count + 64, 0)
  @clades.grow_to(node_count + 64, 0)
  @links.grow_to(node_count + 64, 0)
  @forks.grow_to(node_count + 64, Fork { node: 0, first_child: 0 })
}

pub fn Scanner.tree(self) -> Tree {
  Tree {
    clades: @clades[..@node_count],
    lengths: @lengths[..@node_count - Int(not @has_root_length)],
    forks: @forks[..@node_count / 2],
    revision: if @is_revised { Revision { nodes: @changed, replaced: @replaced } } else { none },
  }
}

// Reads the tree that starts the text, and returns its size. Every call gets the same catalog.
pub fn Scanner.read(edit self, text: [u8], edit catalog: Catalog) -> Size? {
  usable = text.first_items(max_tree_size)
  @is_revised = @last_text.size > 0
  if @is_revised {
    revised_size = @read_changes(usable, edit catalog) catch Unusual {} { none }
    if revised_size is some(size) {
      @whole_reads = 0
      return size
    }
  }

  @is_revised = false
  @last_text.clear()
  size = @read_whole(usable, edit catalog) catch Unusual {} {
    @has_long_lengths = true  // That may be why, so the next tree is checked for them.
    return none
  }

  // While trees keep differing a lot, they're only compared now and then.
  @whole_reads += 1
  if @whole_reads < 8 or @whole_reads % 64 == 0 { @last_text.add(text[..size]) }
  size
}

fn Scanner.read_whole(edit self, text: [u8], edit catalog: Catalog) -> Size fails Unusual {
  room = min(2 * catalog.species_count() + 64, max_nodes)
  @make_room(room)
  (colon_count, semicolon) = find_colons(text, edit @colons[..room]) else fail Unusual {}
  if colon_count < 2 { fail Unusual {} }

  // A root with no length is given a colon in the semicolon's place.
  @has_root_length = text[semicolon - 1] != ')'
  @node_count = colon_count + Int(not @has_root_length)
  @has_long_lengths = @read_lengths(text, 0, colon_count, @has_long_lengths)
  @colons[colon_count] = u32(semicolon)
  @ends[colon_count] = u32(semicolon)
  root = @node_count - 1
  if @ends[root] != semicolon { fail Unusual {} }

  @read_clades(text, 0, root, 0, edit catalog)
  if @links[root] != no_node_before { fail Unusual {} }
  semicolon + 1
}

// Lists the colons before the first semicolon, and returns their number and its offset.
simd fn find_colons(text: [u8], edit colons: [u32]) -> (Size, Size)? {
  var count: Size = 0, at: Size = 0
  while at + margin <= text.size and count + 64 <= colons.size {
    bytes = text[at..at + 64]
    found = masks.bitmask_x64(k => bytes[k] == ':')
    semicolons = masks.bitmask_x64(k => bytes[k] == ';')
    list_bits(found, u32.wrap(at), edit colons[count..count + 64])
    if semicolons != 0 {
      before = (semicolons - 1) & ~semicolons
      return (count + (found & before).count_ones(), at + semicolons.trailing_zeros())
    }

    count += found.count_ones()
    at += 64
  }

  none
}

// Writes the first few places whether their bits are there or not, which saves a hard branch.
inline fn list_bits(mask: u64, base: u32, edit places: [u32]) {
  require places.size == 64

  var rest = mask
  for k in 0..6 {
    places[k] = base +% u32(rest.trailing_zeros())
    rest = masks.clear_first_set_bit(rest)
  }

  var k = 6
  while rest != 0 {
    places[k] = base +% u32(rest.trailing_zeros())
    rest = masks.clear_first_set_bit(rest)
    k += 1
  }
}

// Fills in `lengths` and `ends` for a range of nodes, given their colons. Returns whether any had a
// sign or over eight digits. Without `may_be_long` a ninth digit is left, to be refused later.
fn Scanner.read_lengths(edit self, text: [u8], first: Size, end: Size, may_be_long: Bool) -> Bool
    fails Unusual {
  colons = @colons[first..end]
  edit lengths = @lengths[first..end]
  edit ends = @ends[first..end]
  all_have_digits = read_short_lengths(text, colons, edit lengths, edit ends)
  if all_have_digits and not may_be_long { return false }

  var any_long = false
  for i, colon in colons {
    if ends[i] > colon + 1 and not text[ends[i]].is_digit() { continue }
    rest = text[colon + 1..]
    size = rest.find_in_or_end(newick.delimiters)
    lengths[i] = rest[..size].to_int() else fail Unusual {}
    ends[i] = u32(colon + 1 + size)
    any_long = true
  }

  any_long
}

// Reads up to eight digits after each colon. Returns false if one has none.
simd fn read_short_lengths(
  text: [u8],
  colons: [u32],
  edit lengths: [Int],
  edit ends: [u32],
) -> Bool {
  require lengths.size == colons.size, ends.size == colons.size

  for i, colon in colons { lengths[i] = Int.wrap(text.load_le64(Int(colon) + 1)) }

  var all_non_digits = u64(0)
  for i, colon in colons {
    values = u64.wrap(lengths[i]) ^ 0x3030_3030_3030_3030
    non_digits = ((values +% 0x7676_7676_7676_7676) | values) & 0x8080_8080_8080_8080
    digit_bits = ((non_digits -% 1) & ~non_digits).count_ones() & 0x78
    all_non_digits |= non_digits
    lengths[i] = Int.wrap(join_digits(values <<% (-digit_bits & 63)))
    ends[i] = colon +% 1 +% u32(digit_bits / 8)
  }

  u8.wrap(all_non_digits) == 0
}

// Each byte is a digit's value. Neighbors are joined into numbers of two digits, four and eight.
inline fn join_digits(ones: u64) -> u64 {
  twos = ((ones <<% 3) +% (ones <<% 1) +% (ones >> 8)) & 0x00ff_00ff_00ff_00ff
  fours = (twos <<% 6) +% (twos <<% 5) +% (twos <<% 2) +% (twos >> 16)
  (fours & 0xffff) * 10_000 + ((fours >> 32) & 0xffff)
}

// Works out the clades of the nodes `first..=top`. The link of `top` then says whether they
// form one subtree.
fn Scanner.read_clades(
  edit self,
  text: [u8],
  first: Size,
  top: Size,
  first_fork: Size,
  edit catalog: Catalog,
) fails Unusual {
  start = @text_start(first)
  opened = count_opened(text, start)
  @links[first] = no_node_before + u32(opened) * one_open_group
  @clades[first] = @learn_name(text, start + opened, @colons[first], edit catalog)
  @mark_forks(first + 1, top + 1)
  @read_leaves(text, first + 1, top + 1, edit catalog)
  @join_forks(text, first + 1, first_fork, edit catalog)
}

// Returns where a leaf's text starts, with all the parentheses before it.
inline fn Scanner.text_start(self, leaf: Size) -> Size {
  if leaf == 0 { 0 } else { Int(@ends[leaf - 1]) + 1 }
}

fn count_opened(text: [u8], start: Size) -> Size fails Unusual {
  count = text.skip(start, "(") - start
  if count > max_nodes / 2 { fail Unusual {} }
  count
}

// An ancestor's colon is just one byte after the end of the node before it.
simd fn Scanner.mark_forks(edit self, first: Size, end: Size) {
  @fork_bits.clear()
  for base in first..end by 64 {
    colons = @colons[base..base + 64]
    ends = @ends[base - 1..base + 63]
    @fork_bits.push(masks.bitmask_x64(k => colons[k] -% ends[k] == 1) & low_bits(end - base))
  }
}

inline fn low_bits(count: Int) -> u64 { u64.max_value() >> max(64 - count, 0) }

const comma_and_parentheses: u64 = 0x2828_2828_2828_282c

simd fn Scanner.read_leaves(edit self, text: [u8], first: Size, end: Size, edit catalog: Catalog)
    fails Unusual {
  for word in 0..@fork_bits.size {
    base = first + 64 * word
    var rest = ~@fork_bits[word] & low_bits(end - base)
    loop {
      rest = @read_known_leaves(text, base, rest)
      if rest == 0 { break }

      node = base + rest.trailing_zeros()
      start = @text_start(node)
      if text[start - 1] != ',' { fail Unusual {} }
      opened = count_opened(text, start)
      @links[node] = u32(opened) * one_open_group + u32(node - 1)
      @clades[node] = @learn_name(text, start + opened, @colons[node], edit catalog)
      rest = masks.clear_first_set_bit(rest)
    }
  }
}

// Reads the leaves that have a bit, until one has a new name or many parentheses. Returns the rest.
inline fn Scanner.read_known_leaves(edit self, text: [u8], base: Size, leaves: u64) -> u64 {
  colons = @colons[base..base + 64]
  commas = @ends[base - 1..base + 63]
  edit links = @links[base..base + 64]
  edit clades = @clades[base..base + 64]
  node_before = u16(base - 1)
  var rest = leaves
  while rest != 0 {
    leaf = rest.trailing_zeros()
    comma = Int(commas[leaf])
    opened = (text.load_le64(comma) ^ comma_and_parentheses).trailing_zeros() / 8 - 1
    if not 0 <= opened < 7 { break }
    links[leaf] = u32(opened * one_open_group + node_before + leaf)
    clades[leaf] = @names.find(text, comma + 1 + opened, colons[leaf]) else break
    rest = masks.clear_first_set_bit(rest)
  }

  rest
}

fn Scanner.learn_name(
  edit self,
  text: [u8],
  start: Size,
  colon: Size,
  edit catalog: Catalog,
) -> CladeId fails Unusual {
  if @names.find(text, start, colon) is some(known) { return known }

  // A new species is left to the parser, since this might only be a word in a comment.
  name = text[start..colon]
  if name.find_in(newick.delimiters) is not none { fail Unusual {} }
  clade = catalog.find_leaf(name) else fail Unusual {}
  @names.add(name, clade)
  clade
}

simd fn Scanner.join_forks(
  edit self,
  text: [u8],
  first: Size,
  first_fork: Size,
  edit catalog: Catalog,
) fails Unusual {
  ends = @ends[..@colons.size]
  edit links = @links[..@colons.size]
  edit clades = @clades[..@colons.size]
  edit forks = @forks[..@colons.size]
  var fork = first_fork
  for word, bits in @fork_bits {
    base = first + 64 * word
    var rest = bits
    while rest != 0 {
      right = u16.wrap(base - 1 + rest.trailing_zeros())
      node = u32(right) + 1
      left = u16.of(links[right]) else fail Unusual {}
      if links[left] < one_open_group or text[ends[right]] != ')' { fail Unusual {} }
      links[node] = links[left] - one_open_group
      forks[fork] = Fork { node, first_child: left }
      key = memo.pair(clades[left], clades[right])
      if @parents.get(key) is some(known) {
        clades[node] = u32.wrap(known)
      } else {
        clades[node] = catalog.join([clades[left], clades[right]]) catch _ { fail Unusual {} }
        @parents.put(key, clades[node], catalog.species_count())
      }

      fork += 1
      rest = masks.clear_first_set_bit(rest)
    }
  }
}
