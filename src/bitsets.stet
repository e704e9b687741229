// A table of distinct bitsets, which are numbered in the order that they first appear.
//
// The sets are rows of equal width in one list, and are found through an open-addressed hash table,
// so looking up a set that's already there allocates nothing.
import masks

part proofs/bitsets

pub type Id = u32

// Two of the sets to be joined both have this member.
pub data Overlap { member: Size }

const no_id = u32.max_value()

pub type Table {
  pub readonly size: Size = 0,
  pub readonly width: Size = 1,  // The number of words in each row.
  rows: List<u64> = [],
  slots: List<Id> = [no_id, no_id],  // Its size is a power of two, and it's at most half full.
  candidate: List<u64> = [0],        // The row that's being looked up.
}
  claim @width >= 1 and @rows.size == @size * @width and @candidate.size == @width
  // No set is stored twice.
  claim are_distinct(@rows, @width, @size)
  claim is_index(@slots, @rows, @width, @size)

spec fn row_of(rows: [u64], width: Int, id: Int) -> [u64] {
  if 0 <= id and 0 <= width and (id + 1) * width <= rows.size {
    rows[id * width..(id + 1) * width]
  } else {
    []
  }
}

spec fn are_distinct(rows: [u64], width: Int, count: Int) -> Bool {
  every later in 0..count {
    every id in 0..later { row_of(rows, width, id) != row_of(rows, width, later) }
  }
}

// Whether the set with this id has the member.
pub spec fn Table.has(self, id: Int, member: Int) -> Bool {
  member >= 0 and has_bit(row_of(@rows, @width, id).get(member / 64) else 0, member % 64)
}

// Whether every set of the earlier table is still there, with its id.
pub spec fn Table.keeps(self, earlier: Table) -> Bool {
  @size >= earlier.size and every id in 0..earlier.size {
    every member: Int { @has(id, member) == earlier.has(id, member) }
  }
}

// Two ids never stand for the same members.
pub proof fn a_set_has_one_id(sets: Table, first: Int, second: Int) {
  require 0 <= first < sets.size, 0 <= second < sets.size
  require every member: Int { sets.has(first, member) == sets.has(second, member) }
  claim first == second

  (ours, theirs) = (row_of(sets.rows, sets.width, first), row_of(sets.rows, sets.width, second))
  prove every column in 0..sets.width { ours[column] == theirs[column] } by {
    prove every k in 0..64 { has_bit(ours[column], k) == has_bit(theirs[column], k) } by {
      prove sets.has(first, 64 * column + k) == sets.has(second, 64 * column + k)
    }

    same_bits(ours[column], theirs[column])
  }
}

pub fn Table.new() -> Table {
  claim result.size == 0

  Table {}
}

// Member m is bit m % 64 of word m / 64.
pub fn Table.row(self, id: Id) -> [u64] { @rows.chunk(id, @width) }

// Returns the id of the set that has only this member, and adds that set if it's new.
pub fn Table.singleton(edit self, member: Size) -> Id {
  claim @keeps(old self) and result < @size
  claim @size == old @size or (result == old @size and @size == old @size + 1)
  claim every other: Int { @has(result, other) == (other == member) }

  if member / 64 >= @width { @widen(max(member / 64 + 1, @width + @width / 4)) }
  @candidate.fill(0)
  @candidate[member / 64] = u64(1) << (member % 64)
  @intern_candidate()
}

// Returns the id of the union of disjoint sets, and adds that set if it's new.
pub fn Table.union(edit self, parts: [Id]) -> Id fails Overlap {
  claim @keeps(old self)
  claim @size == old @size or (succeeds and result == old @size and @size == old @size + 1)
  claim if succeeds {
    result < @size and every member: Int {
      @has(result, member) == any part in parts { (old self).has(part, member) }
    }
  }

  for column in 0..@width {
    invariant @candidate.size == @width
    invariant every done in 0..column { is_union(@candidate[done], @rows, @width, parts, done) }

    var joined = u64(0)
    for i, part in parts {
      invariant is_union(joined, @rows, @width, parts[..i], column)

      word = @rows[Int(part) * @width + column]
      common = joined & word
      if common != 0 {
        fail Overlap { member: 64 * column + common.trailing_zeros() }
      }

      joined |= word
    }

    @candidate[column] = joined
  }

  @intern_candidate()
}

// Returns the id of the set that makes up the whole together with the part, if the table has one.
pub fn Table.find_difference(self, whole: Id, part: Id) -> Id? {
  var rest = @row(whole).list()
  for column, word in @row(part) {
    if word & ~rest[column] != 0 { return none }
    rest[column] ^= word
  }

  found = @slots[slot_for(rest, @slots, @rows, @width, @size)]
  if found == no_id { none } else { found }
}

// Takes the members out of every set. Returns a table of the distinct sets that are left, which may
// include the empty one, and the id there for each id here.
pub fn Table.without(self, members: [Size]) -> (Table, List<Id>) {
  // Each set keeps just its other members, and no set that's left has any of these.
  claim result.1.size == @size and every id, left_id in result.1 {
    left_id < result.0.size and every member: Size {
      result.0.has(left_id, member) == (@has(id, member) and not members.has(member))
    }
  }

  claim every left_id in 0..result.0.size { result.1.has(u32(left_id)) }
  claim every left_id in 0..result.0.size {
    every member in members { not result.0.has(left_id, member) }
  }

  mask = row_with(members, @width)
  var left = Table { width: @width, candidate: List.filled(@width, u64(0)) }, ids = List<Id>()
  for id in 0..@size { ids.push(left.difference(@row(u32(id)), mask)) }
  (left, ids)
}

// Returns the id of the set that has the row's members but not the mask's, and adds it if it's new.
fn Table.difference(edit self, row: [u64], mask: [u64]) -> Id {
  require row.size == @width, mask.size == @width
  claim @keeps(old self) and @width == old @width and result < @size
  claim @size == old @size or (result == old @size and @size == old @size + 1)
  claim every member: Int {
    @has(result, member) == (row_has(row, member) and not row_has(mask, member))
  }

  for column, edit word in @candidate { word = row[column] & ~mask[column] }
  @intern_candidate()
}

fn row_with(members: [Size], width: Size) -> List<u64> {
  claim result.size == width
  claim every member: Size { row_has(result, member) == members.has(member) }

  var row = List.filled(width, u64(0))
  for member in members { row[member / 64] |= u64(1) << (member % 64) }
  row
}

pub fn lowest_member(row: [u64]) -> Size? {
  column = try row.find_where(word => word != 0)
  64 * column + row[column].trailing_zeros()
}

// Visits the bits that are set, lowest first.
pub inline fn each_bit(word: u64, visit: fn(masks.Lane64)) {
  var rest = word
  while rest != 0 {
    visit(rest.trailing_zeros())
    rest = masks.clear_first_set_bit(rest)
  }
}

fn Table.intern_candidate(edit self) -> Id {
  claim @width == old @width and result < @size
  claim @size == old @size or (result == old @size and @size == old @size + 1)
  claim row_of(@rows, @width, result) == old @candidate
  claim every id in 0..old @size { row_of(@rows, @width, id) == row_of(old @rows, @width, id) }

  slot = slot_for(@candidate, @slots, @rows, @width, @size)
  if @slots[slot] != no_id { return @slots[slot] }

  id = u32(@size)
  if id == no_id { panic("there are too many sets to number") }
  proof extending_keeps_rows(@rows, @candidate, @width, @size)
  @rows.extend(@candidate)
  @slots[slot] = id
  @size += 1
  if 2 * @size > @slots.size { @slots = index_of(@rows, @width, @size, 2 * @slots.size) }
  id
}

// Returns the slot that has this row's id, or else the free slot where it belongs. The slots index
// the first `count` rows.
inline fn slot_for(row: [u64], slots: [Id], rows: [u64], width: Size, count: Size) -> Size {
  proved require is_index(slots, rows, width, count) and count * width <= rows.size
  claim result < slots.size and is_filled(slots, home(row, slots.size), result)
  claim if slots[result] == no_id {
    every id in 0..count { row_of(rows, width, id) != row }
  } else {
    row_of(rows, width, slots[result]) == row
  }

  var slot = home(row, slots.size)
  while slots[slot] != no_id and rows.chunk(slots[slot], width) != row {
    invariant every at, id in slots {
      if id != no_id and row_of(rows, width, id) == row {
        slot == at or is_between(home(row, slots.size), slot, at)
      }
    }

    slot = (slot + 1) & (slots.size - 1)
  }

  slot
}

fn index_of(rows: [u64], width: Size, count: Size, slot_count: Size) -> List<Id> {
  proved require slot_count.is_power_of_two() and count <= no_id
  proved require are_distinct(rows, width, count) and count * width <= rows.size
  claim is_index(result, rows, width, count)

  var slots = List.filled(slot_count, no_id)
  for id in 0..count {
    prove rows.chunk(id, width) == row_of(rows, width, id)
    slot = slot_for(rows.chunk(id, width), slots, rows, width, id)
    slots[slot] = u32(id)
  }

  slots
}

fn Table.widen(edit self, width: Size) {
  require width >= @width
  claim @width == width and @size == old @size
  claim every id in 0..@size {
    is_padded(row_of(@rows, width, id), row_of(old @rows, old @width, id))
  }

  rows = padded(@rows, @width, @size, width)
  @rows = rows
  @width = width
  @candidate.grow_to(width, 0)
  @slots = index_of(@rows, width, @size, @slots.size)
}

fn padded(rows: [u64], width: Size, count: Size, new_width: Size) -> List<u64> {
  require width <= new_width, rows.size == count * width
  claim result.size == count * new_width
  claim every id in 0..count {
    is_padded(row_of(result, new_width, id), row_of(rows, width, id))
  }

  var wider = List<u64>()
  wider.reserve_exact(count * new_width)
  for id in 0..count {
    wider.extend(rows.chunk(id, width))
    wider.grow_by(new_width - width, 0)
  }

  wider
}

inline fn home(row: [u64], slot_count: Size) -> Size {
  require slot_count > 0
  claim result < slot_count

  Int(hash(row) >> 8) & (slot_count - 1)
}

fn hash(row: [u64]) -> u64 {
  multiplier = u64(0x9e37_79b9_7f4a_7c15)
  var state = multiplier
  for word in row {
    state = ((state ^ word) *% multiplier) ^ (state ^ word).mul_high(multiplier)
  }

  state
}
