// Why the hash table finds every row that's there.
part of bitsets

// Whether a search that starts at `from` passes this slot before it comes to `to`.
spec fn is_between(from: Int, slot: Int, to: Int) -> Bool {
  if from <= to { from <= slot < to } else { from <= slot or slot < to }
}

spec fn is_filled(slots: [Id], from: Int, to: Int) -> Bool {
  every slot, id in slots { not is_between(from, slot, to) or id != no_id }
}

// The slots have the ids of the first `count` rows, and no free slot lies on the way to one.
spec fn is_index(slots: [Id], rows: [u64], width: Int, count: Int) -> Bool {
  0 < slots.size <= 1 << 48
    and Size(slots.size).is_power_of_two()
    and count <= no_id
    and rows.size <= 1 << 48
    and (every id in 0..count { slots.has(u32(id)) })
    and every slot, id in slots {
      id == no_id
        or (id < count and is_filled(slots, home(row_of(rows, width, id), slots.size), slot))
    }
}

spec fn is_padded(wide: [u64], narrow: [u64]) -> Bool {
  wide.size >= narrow.size and every column, word in wide { word == (narrow.get(column) else 0) }
}

proof fn extending_keeps_rows(rows: [u64], row: [u64], width: Int, count: Int) {
  require count >= 0, rows.size == count * width, row.size == width
  claim every id in 0..count { row_of(rows + row, width, id) == row_of(rows, width, id) }
  claim row_of(rows + row, width, count) == row
}

// Whether the word has just the bits that some part has in this column.
spec fn is_union(word: u64, rows: [u64], width: Int, parts: [Id], column: Int) -> Bool {
  every k in 0..64 {
    has_bit(word, k)
      == any part in parts { has_bit(row_of(rows, width, part).get(column) else 0, k) }
  }
}

proof fn same_bits(first: u64, second: u64) {
  require every k in 0..64 { has_bit(first, k) == has_bit(second, k) }
  claim first == second by bits
}

spec fn row_has(row: [u64], member: Int) -> Bool {
  member >= 0 and has_bit(row.get(member / 64) else 0, member % 64)
}
