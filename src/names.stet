// A hash table of the short names that have been read, each of which can be compared with a text in
// one step. A name that it doesn't keep has to be looked up in the catalog.
import masks
import ./catalog { CladeId }
import ./newick

const spelling_size = 32
const slots_per_name = 8
const min_shift = 46

// A name is kept only if it finds room this near its first choice, so no search is ever long.
const max_tries = 4

// A name, a colon and then zeros. A free slot is all zeros.
type Spelling = [u8; spelling_size]

pub type Names { spellings: List<Spelling>, clades: List<CladeId>, count: Size, shift: Shift }
  where spellings.size == clades.size
  // It's searched with text that isn't in quotes, so it has no name that needs them.
  claim every name: List<u8> {
    every clade: CladeId {
      if @has(name, clade) { needs_no_quotes(name) }
    }
  }

spec fn needs_no_quotes(name: [u8]) -> Bool {
  every byte in name { not newick.delimiters.has(byte) }
}

// A hash is shifted by this much to give a slot.
type Shift = Int where min_shift <= it <= 56

pub fn Names.new(shift: Int = 56) -> Names {
  claim every name: List<u8> {
    every clade: CladeId { not result.has(name, clade) }
  }

  slot_count = (1 << (64 - shift)) + max_tries
  Names {
    spellings: List.filled(slot_count, [u8(0); spelling_size]),
    clades: List.filled(slot_count, u32(0)),
    count: 0,
    shift,
  }
}

// Whether the table gives this clade for this name.
spec fn Names.has(self, name: [u8], clade: CladeId) -> Bool {
  any slot in 0..@spellings.size { @clades[slot] == clade and spells(@spellings[slot], name) }
}

spec fn spells(spelling: Spelling, name: [u8]) -> Bool {
  name.size < spelling_size
    and spelling[name.size] == ':'
    and every k in 0..name.size { spelling[k] == name[k] and name[k] != ':' }
}

// Looks up the name that runs from `start` to the first colon after it, which is at `colon`.
pub inline fn Names.find(self, text: [u8], start: Size, colon: Size) -> CladeId? {
  // A name is never taken for another, even one that it begins.
  claim if result is some(clade) and text[colon] == ':' and not text[start..colon].has(':') {
    @has(text[start..colon], clade)
  }

  size = colon - start
  if not 0 < size < spelling_size { return none }

  bytes = text[start..start + spelling_size]
  home = Int(@home(bytes, size))
  if @match_at(home, bytes, size) is some(clade) { return clade }

  for step in 1..max_tries {
    if @match_at(home + step, bytes, size) is some(clade) { return clade }
  }

  none
}

inline fn Names.match_at(self, slot: Size, bytes: [u8], size: Size) -> CladeId? {
  spelling = @spellings[slot][..]
  differences = ~masks.bitmask_x32(k => bytes[k] == spelling[k])
  if differences.trailing_zeros() > size { @clades[slot] } else { none }
}

// The name isn't there yet.
pub fn Names.add(edit self, name: [u8], clade: CladeId) {
  proved require needs_no_quotes(name)

  // The table gives nothing that it wasn't given.
  claim every other: List<u8> {
    every found: CladeId {
      if @has(other, found) {
        (old self).has(other, found) or (other == name and found == clade)
      }
    }
  }

  if name.size >= spelling_size { return }
  if @count * slots_per_name > @spellings.size and @shift > min_shift { @grow() }

  var spelling = [u8(0); spelling_size]
  spelling[..name.size].copy_from(name)
  spelling[name.size] = ':'
  for step in 0..max_tries {
    slot = Int(@home(spelling, name.size)) + step
    if @spellings[slot][0] != 0 { continue }
    @spellings[slot] = spelling
    @clades[slot] = clade
    @count += 1
    return
  }
}

fn Names.grow(edit self) {
  claim every name: List<u8> {
    every clade: CladeId {
      if @has(name, clade) { (old self).has(name, clade) }
    }
  }

  small = replace(edit self, Names.new(@shift - 1))
  for slot, spelling in small.spellings {
    size = spelling.find(':') else continue
    prove small.has(spelling[..size], small.clades[slot])
    @add(spelling[..size], small.clades[slot])
  }
}

// A name's hash is a sum of products of its first, middle and last words. If it's shorter than a
// word, the factors end in enough zeros to drop the bytes after it.
data Recipe { factors: [u64; 3], middle: Offset, last: Offset }
type Offset = u8 where it <= spelling_size - 8

const recipes: List<Recipe> = List.filled_by(spelling_size, size => {
  (last, shift) = (u8(max(size - 8, 0)), 8 * (8 - size).clamp(0, 7))
  var factors = [u64(0x9e37_79b9_7f4a_7c15), 0xbf58_476d_1ce4_e5b9, 0x94d0_49bb_1331_11eb]
  for edit factor in factors { factor = factor <<% shift }
  Recipe { factors, middle: last / 2, last }
})

// Returns the first slot to try for the name that starts the bytes.
inline fn Names.home(self, bytes: [u8], size: Int) -> u64 {
  require bytes.size == spelling_size, 0 < size < spelling_size

  recipe = recipes[size]
  hash = bytes.load_le64(0) *% recipe.factors[0]
    +% bytes.load_le64(recipe.middle) *% recipe.factors[1]
    +% bytes.load_le64(recipe.last) *% recipe.factors[2]
  hash >> @shift
}
