// A table of distinct bitsets, which are numbered in the order that they first appear.
//
// The sets are rows of equal width in one list, and are found through an open-addressed hash table,
// so looking up a set that's already there allocates nothing.
import masks

pub type Id = u32

// Two of the sets to be joined both have this member.
pub data Overlap { member: Size }

const no_id = u32.max_value()

pub type Table {
  pub readonly size: Size = 0,
  pub readonly width: Size = 1,  // The number of words in each row.
  rows: List<u64> = [],
  slots: List<Id> = [no_id, no_id],  // Its size is a power of two, and it's at most half full.
  candidate: List<u64> = [0],        // The row that's being looked up.
}

pub fn Table.new() -> Table { Table {} }

// Member m is bit m % 64 of word m / 64.
pub fn Table.row(self, id: Id) -> [u64] { @rows.chunk(id, @width) }

// Returns the id of the set that has only this member, and adds that set if it's new.
pub fn Table.singleton(edit self, member: Size) -> Id {
  if member / 64 >= @width { @widen(max(member / 64 + 1, @width + @width / 4)) }
  @candidate.fill(0)
  @candidate[member / 64] = u64(1) << (member % 64)
  @intern_candidate()
}

// Returns the id of the union of disjoint sets, and adds that set if it's new.
pub fn Table.union(edit self, parts: [Id]) -> Id fails Overlap {
  for column in 0..@width {
    var joined = u64(0)
    for part in parts {
      word = @rows[Int(part) * @width + column]
      common = joined & word
      if common != 0 {
        fail Overlap { member: 64 * column + common.trailing_zeros() }
      }

      joined |= word
    }

    @candidate[column] = joined
  }

  @intern_candidate()
}

// Returns the id of the set that makes up the whole together with the part, if the table has one.
pub fn Table.find_difference(self, whole: Id, part: Id) -> Id? {
  var rest = @row(whole).list()
  for column, word in @row(part) {
    if word & ~rest[column] != 0 { return none }
    rest[column] ^= word
  }

  found = @slots[@slot_for(rest)]
  if found == no_id { none } else { found }
}

pub fn lowest_member(row: [u64]) -> Size? {
  column = try row.find_where(word => word != 0)
  64 * column + row[column].trailing_zeros()
}

// Visits the bits that are set, lowest first.
pub inline fn each_bit(word: u64, visit: fn(masks.Lane64)) {
  var rest = word
  while rest != 0 {
    visit(rest.trailing_zeros())
    rest = masks.clear_first_set_bit(rest)
  }
}

fn Table.intern_candidate(edit self) -> Id {
  slot = @slot_for(@candidate)
  if @slots[slot] != no_id { return @slots[slot] }

  id = u32(@size)
  @slots[slot] = id
  @rows.extend(@candidate)
  @size += 1
  if 2 * @size > @slots.size { @rehash(2 * @slots.size) }
  id
}

// Returns the slot that has this row's id, or else the free slot where it belongs.
fn Table.slot_for(self, row: [u64]) -> Int {
  mask = @slots.size - 1
  var slot = Int(hash(row) >> 8) & mask
  while @slots[slot] != no_id and @row(@slots[slot]) != row { slot = (slot + 1) & mask }
  slot
}

fn Table.rehash(edit self, slot_count: Size) {
  @slots = List.filled(slot_count, no_id)
  for id in 0..@size {
    slot = @slot_for(@row(u32(id)))
    @slots[slot] = u32(id)
  }
}

fn Table.widen(edit self, width: Size) {
  var rows = List.filled(@size * width, u64(0))
  for id in 0..@size {
    rows[id * width..id * width + @width].copy_from(@row(u32(id)))
  }

  @rows = rows
  @width = width
  @candidate.grow_to(width, 0)
  @rehash(@slots.size)
}

fn hash(row: [u64]) -> u64 {
  multiplier = u64(0x9e37_79b9_7f4a_7c15)
  var state = multiplier
  for word in row {
    state = ((state ^ word) *% multiplier) ^ (state ^ word).mul_high(multiplier)
  }

  state
}
