// Why the range coder's words and carries add up.
part of range_coder

proof fn big_endian_of_word(bytes: [u8], word: [u8]) {
  require word.size == 4
  claim big_endian(bytes + word) == big_endian(bytes) * (1 << 32) + big_endian(word)
}

proof fn big_endian_of_last(bytes: [u8], last: [u8]) {
  require last.size == 8
  claim big_endian(bytes + last) == big_endian(bytes) * (1 << 64) + big_endian(last)
}

proof fn carrying_adds_one(before: [u8], after: [u8], at: Int) {
  require 0 <= at < before.size, after.size == before.size
  require after[..at] == before[..at], after[at] == before[at] + 1
  require every i in at + 1..before.size { before[i] == 255 and after[i] == 0 }
  decreases before.size
  claim big_endian(after) == big_endian(before) + 1

  last = before.size - 1
  if at < last { carrying_adds_one(before[..last], after[..last], at) }
}

// Whether the second encoder's range is this part of the first's, after any word has been written.
spec fn is_narrowed(before: Encoder, after: Encoder, start: Int, range: Int) -> Bool {
  low = big_endian(before.output) * (1 << 64) + before.low + start
  new_low = big_endian(after.output) * (1 << 64) + after.low
  if range >= 1 << 32 {
    after.output.size == before.output.size and new_low == low and after.range == range
  } else {
    after.output.size == before.output.size + 4
      and new_low == low * (1 << 32)
      and after.range == range * (1 << 32)
  }
}

proof fn narrowing_moves_reading(
  before: Encoder,
  after: Encoder,
  start: Int,
  range: Int,
  file: [u8],
) {
  require 0 <= start,
    0 < range,
    start + range <= before.range,
    is_narrowed(before, after, start, range)
  claim after.reading(file) == before.reading(file).narrowed(start, range)
}

proof fn no_digit_was_lost(reading: Reading, value: u64, count: Int, done: Int, digit_count: Int) {
  require 0 <= done <= digit_count, not reading.after_digits(value, count, digit_count).is_lost()
  decreases digit_count
  claim not reading.after_digits(value, count, done).is_lost()

  if done < digit_count {
    no_digit_was_lost(reading, value, count, done, digit_count - 1)
  }
}

proof fn no_widening_was_lost(reading: Reading, odds: NumberOdds, done: Int, width: Int) {
  require 0 <= done <= width <= 64, not reading.after_widenings(odds, width).is_lost()
  decreases width
  claim not reading.after_widenings(odds, done).is_lost()

  if done < width { no_widening_was_lost(reading, odds, done, width - 1) }
}

proof fn digits_join(value: u64, count: BitCount, index: Int) {
  require 0 <= index < 4, 16 * index < count
  claim low_bits(value, 16 * index) | (digit_of(value, count, index) <<% (16 * index))
    == low_bits(value, min(16 * index + 16, count))

  claim digit_of(value, count, index) >> digit_width(count, index) == 0
}

// Whether the value is its raw bits below the one or two that lead.
spec fn has_leading_bits(value: u64, noise_bits: BitCount) -> Bool {
  (width, raw_count) = (width_of(value, noise_bits), raw_count_of(value, noise_bits))
  if width == 0 { return low_bits(value, raw_count) == value }
  leading_bits = if width >= 2 { 2 + Int(has_bit(value, raw_count)) } else { 1 }
  raw_count < 64 and (u64(leading_bits) <<% raw_count) | low_bits(value, raw_count) == value
}

proof fn leading_bits_join(value: u64, noise_bits: BitCount) {
  claim has_leading_bits(value, noise_bits)

  (width, raw_count) = (width_of(value, noise_bits), raw_count_of(value, noise_bits))
  if width > 0 {
    prove value >> raw_count
      == if width >= 2 { 2 + Int(has_bit(value, raw_count)) } else { 1 } by bits
    prove ((value >> raw_count) <<% raw_count) | low_bits(value, raw_count) == value by bits
  }
}
