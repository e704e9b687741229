// The recent shapes as a table of bits, with a row for each seat and a slot for each tree.
part of references

// One word of each recent shape, in a ring that's filled backward.
type Column = [u64; capacity]

spec fn word_at(columns: [Column], index: Int, slot: Int) -> u64 {
  if 0 <= index < columns.size and 0 <= slot < capacity { columns[index][slot] } else { 0 }
}

spec fn is_set(columns: [Column], seat: Int, slot: Int) -> Bool {
  seat >= 0 and has_bit(word_at(columns, seat / 64, slot), seat % 64)
}

spec fn shape_has(shape: [u64], seat: Int) -> Bool {
  seat >= 0 and has_bit(shape.get(seat / 64) else 0, seat % 64)
}

// Whether there's room for just this many seats, and no bit is set beyond them.
spec fn has_just_seats(columns: [Column], seat_count: Int) -> Bool {
  columns.size == (seat_count + 63) / 64 and every slot in 0..capacity {
    every seat: Int { seat < seat_count or not is_set(columns, seat, slot) }
  }
}

// How many bits differ in the first words of a shape and the one in a slot.
spec fn distance(columns: [Column], slot: Int, shape: [u64], word_count: Int) -> Int {
  decreases word_count
  claim result >= 0

  if word_count <= 0 { return 0 }
  last = word_count - 1
  distance(columns, slot, shape, last)
    + (word_at(columns, last, slot) ^ (shape.get(last) else 0)).count_ones()
}

inline fn flipped(word: u64, bit: masks.Lane64) -> u64 {
  claim every k in 0..64 { has_bit(result, k) == (has_bit(word, k) != (k == bit)) }

  word ^ (u64(1) << bit)
}

inline fn flip_in_shape(edit shape: [u64], seat: u32) {
  claim every other: Int {
    shape_has(shape, other) == (shape_has(old shape, other) != (other == seat))
  }

  shape[seat / 64] = flipped(shape[seat / 64], seat % 64)
}

inline fn flip(edit columns: [Column], slot: Age, seat: Size) {
  claim every at in 0..capacity {
    every other: Int {
      is_set(columns, other, at)
        == (is_set(old columns, other, at) != (other == seat and at == slot))
    }
  }

  edit word = columns[seat / 64][slot]
  word = flipped(word, seat % 64)
}

// The seats have to be below the limit.
inline fn flip_each(edit columns: [Column], slot: Age, seats: [u32], limit: Size) {
  claim is_flipped_in(columns, old columns, slot, seats, limit)

  for seat in seats {
    if seat >= limit { panic("a change only names seats that are taken") }
    flip(edit columns, slot, seat)
  }
}

spec fn is_flipped_in(
  columns: [Column],
  before: [Column],
  slot: Int,
  seats: [u32],
  limit: Int,
) -> Bool {
  (every seat in seats { seat < limit }) and every at in 0..capacity {
    every seat: Int {
      is_listed = at == slot and 0 <= seat <= u32.max_value() and seats.has(u32(seat))
      is_changed = is_set(columns, seat, at) != is_set(before, seat, at)
      if is_listed { is_changed or not is_distinct(seats) } else { not is_changed }
    }
  }
}

inline fn flip_range(edit columns: [Column], slot: Age, first: Size, end: Size) {
  claim every at in 0..capacity {
    every other: Int {
      is_set(columns, other, at)
        == (is_set(old columns, other, at) != (at == slot and first <= other < end))
    }
  }

  for seat in first..end { flip(edit columns, slot, seat) }
}

inline fn add_columns(edit columns: List<Column>, seat_count: Size) {
  claim columns.size == max(old columns.size, (seat_count + 63) / 64)
  claim every slot in 0..capacity {
    every seat: Int {
      is_set(columns, seat, slot) == is_set(old columns, seat, slot)
    }
  }

  if 64 * columns.size < seat_count { columns.grow_to((seat_count + 63) / 64, [0; capacity]) }
}

inline fn copy_slot(edit columns: [Column], from: Age, to: Age) {
  claim every slot in 0..capacity {
    every seat: Int {
      is_set(columns, seat, slot) == is_set(old columns, seat, if slot == to { from } else { slot })
    }
  }

  for edit column in columns { column[to] = column[from] }
}

inline fn copy_shape(columns: [Column], slot: Age, edit shape: List<u64>) {
  claim shape.size == columns.size
  claim every seat: Int { shape_has(shape, seat) == is_set(columns, seat, slot) }

  shape.clear()
  for column in columns { shape.push(column[slot]) }
}

// Whether the seats are in rising order, and below the limit.
spec fn rise_to(seats: [u32], limit: Int) -> Bool {
  every later in 0..seats.size {
    seats[later] < limit and every at in 0..later { seats[at] < seats[later] }
  }
}

// Adds a seat for each bit of the word at this index.
inline fn add_seats(edit seats: List<u32>, index: Size, word: u64) {
  proved require rise_to(seats, 64 * index)
  claim rise_to(seats, 64 * index + 64) and seats.size == old seats.size + word.count_ones()
  claim every seat: u32 {
    seats.has(seat) == ((old seats).has(seat) or has_bit(word, seat - 64 * index))
  }

  var rest = word
  spec var from = 0
  while rest != 0 {
    invariant 0 <= from <= 64 and rise_to(seats, 64 * index + from)
    invariant seats.size + rest.count_ones() == old seats.size + word.count_ones()
    invariant every k in 0..64 { has_bit(rest, k) == (k >= from and has_bit(word, k)) }
    invariant every seat: u32 {
      seats.has(seat)
        == ((old seats).has(seat)
          or (seat < 64 * index + from and has_bit(word, seat - 64 * index)))
    }

    proof clearing_counts_down(rest)
    seats.push(u32(64 * index + masks.first_set_bit(rest)))
    spec from = masks.first_set_bit(rest) + 1
    rest = masks.clear_first_set_bit(rest)
  }
}

// Lists the seats in which a shape and the one in a slot differ.
inline fn list_differences(columns: [Column], slot: Age, shape: [u64], edit seats: List<u32>) {
  proved require shape.size == columns.size
  claim is_distinct(seats) and seats.size == distance(columns, slot, shape, columns.size)
  claim every seat: u32 {
    seats.has(seat) == (is_set(columns, seat, slot) != shape_has(shape, seat))
  }

  seats.clear()
  for i, column in columns {
    invariant rise_to(seats, 64 * i) and seats.size == distance(columns, slot, shape, i)
    invariant every seat: u32 {
      seats.has(seat) == (seat < 64 * i and is_set(columns, seat, slot) != shape_has(shape, seat))
    }

    add_seats(edit seats, i, column[slot] ^ shape[i])
  }
}

spec fn is_disputed(columns: [Column], seat: Int) -> Bool {
  any slot in 0..capacity { is_set(columns, seat, slot) != is_set(columns, seat, 0) }
}

inline fn disputed_seats(columns: [Column]) -> List<u32> {
  claim is_distinct(result)
  claim every seat: u32 { result.has(seat) == is_disputed(columns, seat) }

  var seats = List<u32>()
  for i, column in columns {
    invariant every seat: u32 {
      seats.has(seat) == (seat < 64 * i and is_disputed(columns, seat))
    }

    disputed = disputed_bits(column)
    prove every seat in 64 * i..64 * i + 64 {
      has_bit(disputed, seat - 64 * i) == is_disputed(columns, seat)
    }

    add_seats(edit seats, i, disputed)
  }

  seats
}

inline fn disputed_bits(column: Column) -> u64 {
  claim every k in 0..64 {
    has_bit(result, k)
      == any slot in 0..capacity { has_bit(column[slot], k) != has_bit(column[0], k) }
  }

  var disputed = u64(0)
  for slot in 0..capacity {
    invariant every k in 0..64 {
      has_bit(disputed, k)
        == any done in 0..slot { has_bit(column[done], k) != has_bit(column[0], k) }
    }

    disputed |= column[slot] ^ column[0]
  }

  disputed
}

// Returns a table that has just the rows of these seats.
inline fn gathered(columns: [Column], seats: [u32]) -> List<Column> {
  claim has_just_seats(result, seats.size)
  claim every slot in 0..capacity {
    every to, from in seats { is_set(result, to, slot) == is_set(columns, from, slot) }
  }

  var kept = List<Column>.filled((seats.size + 63) / 64, [0; capacity])
  for to, from in seats {
    invariant every slot in 0..capacity {
      every seat: Int {
        is_set(kept, seat, slot) == (0 <= seat < to and is_set(columns, seats[seat], slot))
      }
    }

    copy_bits(columns[from / 64], from % 64, edit kept[to / 64], to % 64)
  }

  kept
}

inline fn copy_bits(source: Column, from: masks.Lane64, edit target: Column, to: masks.Lane64) {
  claim every slot in 0..capacity {
    every k in 0..64 {
      has_bit(target[slot], k)
        == (has_bit((old target)[slot], k) or (k == to and has_bit(source[slot], from)))
    }
  }

  for slot in 0..capacity {
    target[slot] = with_bit_of(target[slot], to, source[slot], from)
  }
}

inline fn with_bit_of(word: u64, to: masks.Lane64, source: u64, from: masks.Lane64) -> u64 {
  claim every k in 0..64 {
    has_bit(result, k) == (has_bit(word, k) or (k == to and has_bit(source, from)))
  }

  word | (((source >> from) & 1) << to)
}
