// Why counting the bits that differ counts the clades to drop and add.
part of references

proof fn clearing_counts_down(word: u64) {
  require word != 0
  claim masks.clear_first_set_bit(word).count_ones() == word.count_ones() - 1
}

// How many of the first seats differ between a shape and the one in a slot.
spec fn differing(columns: [Column], slot: Int, shape: [u64], seat_count: Int) -> Int {
  decreases seat_count
  claim 0 <= result <= max(seat_count, 0)

  if seat_count <= 0 { return 0 }
  last = seat_count - 1
  differing(columns, slot, shape, last) + Int(is_set(columns, last, slot) != shape_has(shape, last))
}

spec fn bits_from(word: u64, bit: Int) -> u64 {
  if 0 <= bit < 64 { word >> bit } else { 0 }
}

proof fn shifting_counts_down(word: u64, bit: Int) {
  require 0 <= bit < 64
  claim bits_from(word, bit).count_ones()
    == bits_from(word, bit + 1).count_ones() + Int(has_bit(word, bit))

  rest = word >> bit
  prove bits_from(word, bit + 1) == rest >> 1
}

proof fn word_counts_seats(columns: [Column], slot: Int, shape: [u64], index: Int, bit: Int) {
  require 0 <= index, 0 <= bit <= 64

  spec word = word_at(columns, index, slot) ^ (shape.get(index) else 0)
  claim differing(columns, slot, shape, 64 * index + bit) + bits_from(word, bit).count_ones()
    == differing(columns, slot, shape, 64 * index) + word.count_ones()

  if bit > 0 {
    word_counts_seats(columns, slot, shape, index, bit - 1)
    shifting_counts_down(word, bit - 1)
  }
}

proof fn distance_counts_seats(columns: [Column], slot: Int, shape: [u64], word_count: Int) {
  require 0 <= word_count
  claim distance(columns, slot, shape, word_count)
    == differing(columns, slot, shape, 64 * word_count)

  if word_count > 0 {
    distance_counts_seats(columns, slot, shape, word_count - 1)
    word_counts_seats(columns, slot, shape, word_count - 1, 64)
  }
}

// Whether `wanted` is the shape that differs from the latest by the turnover.
spec fn References.wants(self, turnover: [u32]) -> Bool {
  every seat in 0..64 * @columns.size {
    (shape_has(@wanted, seat) != is_set(@columns, seat, @latest))
      == (seat < @seated.size and turnover.has(@seated[seat]))
  }
}

proof fn seats_count_clades(recent: References, age: Age, turnover: [u32], seat_count: Int) {
  require recent.wants(turnover), 0 <= seat_count <= 64 * recent.columns.size
  claim differing(recent.columns, (recent.latest + age) % capacity, recent.wanted, seat_count)
    == recent.seated[..min(seat_count, recent.seated.size)].count(
      clade => recent.differs(age, clade) != turnover.has(clade)
    )

  if seat_count > 0 { seats_count_clades(recent, age, turnover, seat_count - 1) }
}

proof fn distance_counts_clades(recent: References, age: Age, turnover: [u32]) {
  require recent.wants(turnover)

  spec slot = (recent.latest + age) % capacity
  claim distance(recent.columns, slot, recent.wanted, recent.columns.size)
    == recent.seated.count(clade => recent.differs(age, clade) != turnover.has(clade))

  distance_counts_seats(recent.columns, slot, recent.wanted, recent.columns.size)
  seats_count_clades(recent, age, turnover, 64 * recent.columns.size)
}
