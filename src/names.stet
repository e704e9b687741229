// A hash table of the short names that have been read, each of which can be compared with a text in
// one step. A name that it doesn't keep has to be looked up in the catalog.
import hint
import masks
import ./catalog { CladeId }

const spelling_size = 32
const slots_per_name = 8
const max_slot_count = 1 << 18

// A name is kept only if it finds room this near its first choice, so no search is ever long.
const max_tries = 4

// A name, a colon and then zeros. A free slot is all zeros.
type Spelling = [u8; spelling_size]

pub type Names { spellings: List<Spelling>, clades: List<CladeId>, count: Size }
  where spellings.size == clades.size

pub fn Names.new(slot_count: Size = 256) -> Names {
  Names {
    spellings: List.filled(slot_count, [u8(0); spelling_size]),
    clades: List.filled(slot_count, u32(0)),
    count: 0,
  }
}

// Looks up the name that runs from `start` to the first colon after it, which is at `colon`.
pub inline fn Names.find(self, text: [u8], start: Size, colon: Size) -> CladeId? {
  size = colon - start
  if not 0 < size < spelling_size { return none }

  bytes = text[start..start + spelling_size]
  home = hash(bytes, size)
  if @match_at(home, bytes, size) is some(clade) { return clade }

  hint.cold_path()
  for step in 1..max_tries {
    if @match_at(home + step, bytes, size) is some(clade) { return clade }
  }

  none
}

inline fn Names.match_at(self, place: Size, bytes: [u8], size: Size) -> CladeId? {
  slot = place & (@spellings.size - 1)
  differences = ~masks.bitmask_x32(k => bytes[k] == @spellings[slot][k])
  if differences.trailing_zeros() > size { @clades[slot] } else { none }
}

// The name isn't there yet, and has no colon or control character.
pub fn Names.add(edit self, name: [u8], clade: CladeId) {
  if name.size >= spelling_size { return }
  if @count * slots_per_name > @spellings.size and @spellings.size < max_slot_count { @grow() }

  var spelling = [u8(0); spelling_size]
  spelling[..name.size].copy_from(name)
  spelling[name.size] = ':'
  for step in 0..max_tries {
    slot = (hash(spelling, name.size) + step) & (@spellings.size - 1)
    if @spellings[slot][0] != 0 { continue }
    @spellings[slot] = spelling
    @clades[slot] = clade
    @count += 1
    return
  }
}

fn Names.grow(edit self) {
  small = replace(edit self, Names.new(2 * @spellings.size))
  for slot, spelling in small.spellings {
    if spelling.find(':') is some(size) { @add(spelling[..size], small.clades[slot]) }
  }
}

// Hashes the first, middle and last words of the name that starts the bytes. If it's shorter than a
// word, the shift drops all that the later bytes added.
inline fn hash(bytes: [u8], size: Int) -> Size {
  require bytes.size == spelling_size, 0 < size < spelling_size

  last = max(size - 8, 0)
  ends = bytes.load_le64(0) +% bytes.load_le64(last) *% 0x5851_f42d
  mixed = (ends +% bytes.load_le64(last / 2) *% 0x2545_f491) <<% (8 * (8 + last - size))
  Int(((mixed ^ mixed.rotate_left(35)) *% 0x9e37_79b9_7f4a_7c15) >> 46)
}
