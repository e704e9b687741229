// Why whole words that are stored and loaded have the bits of the codes.
part of bit_stream

proof fn word_has_bytes(bytes: [u8], at: Int, word: u64) {
  require 0 <= at, at + 8 <= bytes.size, word == bytes.load_le64(at)
  claim every k in 0..64 { has_bit(word, k) == bit_of(bytes, 8 * at + k) }
  claim every k in 0..8 { bytes[at + k] == (word >> (8 * k)) & 255 }
}

proof fn joining_keeps_bits(bits: u64, bit_count: BitInByte, value: u64, width: Width) {
  require bits >> bit_count == 0, value >> width == 0

  spec word = bits | (value <<% bit_count)
  claim word >> (bit_count + width) == 0
  claim every k in 0..64 {
    has_bit(word, k) == if k < bit_count { has_bit(bits, k) } else { has_bit(value, k - bit_count) }
  }
}

proof fn short_field_is_code(number: u64, noise: Noise, value: u64) {
  require number >> noise < 16, value == (2 * low_bits(number, noise) + 1) <<% Int(number >> noise)

  spec high = Int(number >> noise)
  claim value >> (high + 1 + noise) == 0
  claim field(value, high + 1 + noise) == rice_code(number, noise)

  prove every k in 0..high + 1 + noise {
    has_bit(value, k) == (k == high or has_bit(number, k - high - 1))
  }

  prove field(value, high + 1 + noise) == field(0, high) + [true] + field(number, noise)
}

proof fn long_fields_are_code(number: u64, noise: Noise) {
  require number >> noise >= 16

  spec width = number.bit_width()
  spec half = width / 2
  claim (number >> half) >> (width - half) == 0
  claim field(u64(width) << 16, 23)
      + field(low_bits(number, half), half)
      + field(number >> half, width - half)
    == rice_code(number, noise)

  prove every k in 0..23 { has_bit(u64(width) << 16, k) == has_bit(u64(width), k - 16) }
  prove field(u64(width) << 16, 23) == field(0, 16) + field(u64(width), 7)
  prove field(low_bits(number, half), half) + field(number >> half, width - half)
    == field(number, width)
}

// Whether the word has the stream's bits from this position, as far as a field can go.
spec fn is_word_at(word: u64, bytes: [u8], at: Int) -> Bool {
  every k in 0..57 { has_bit(word, k) == bit_of(bytes, at + k) }
}

proof fn field_is_in_word(word: u64, bytes: [u8], at: Int, value: u64, width: Width) {
  require is_word_at(word, bytes, at), has_code(bytes, at, field(value, width)), value >> width == 0
  claim low_bits(word, width) == value

  prove every k in 0..width { field(value, width)[k] == has_bit(value, k) }
}

proof fn short_code_is_read(word: u64, bytes: [u8], at: Int, number: u64, noise: Noise) {
  require is_word_at(word, bytes, at), has_code(bytes, at, rice_code(number, noise))
  require number >> noise < 16

  spec high = Int(number >> noise)
  claim word.trailing_zeros() == high and rice_code(number, noise).size == high + 1 + noise
  claim (u64(high) <<% noise) | low_bits(word >> (high + 1), noise) == number

  prove rice_code(number, noise) == field(0, high) + [true] + field(number, noise)
  prove every k in 0..=high + noise { has_bit(word, k) == rice_code(number, noise)[k] }
  prove has_bit(word, high) and every k in 0..high { not has_bit(word, k) }

  rest = word >> (high + 1)
  prove every k in 0..noise { has_bit(rest, k) == has_bit(number, k) }

  // The run of zeros gave the number's high part, and the field after it gave the low part.
  halves_make_whole(number, noise)
}

proof fn halves_make_whole(number: u64, width: Width) {
  claim ((number >> width) <<% width) | low_bits(number, width) == number by bits
}

proof fn long_code_is_read(word: u64, bytes: [u8], at: Int, number: u64, noise: Noise) {
  require is_word_at(word, bytes, at), has_code(bytes, at, rice_code(number, noise))
  require number >> noise >= 16

  spec width = number.bit_width()
  spec half = width / 2
  claim word.trailing_zeros() >= 16 and low_bits(word >> 16, 7) == width
  claim rice_code(number, noise).size == 23 + width and (number >> half) >> (width - half) == 0
  claim has_code(bytes, at + 23, field(low_bits(number, half), half))
  claim has_code(bytes, at + 23 + half, field(number >> half, width - half))

  long_fields_are_code(number, noise)
  field_is_in_word(word, bytes, at, u64(width) << 16, 23)
}

// What a reader finds in the word at the start of a number's code, and after it.
spec fn is_read_from(word: u64, bytes: [u8], at: Int, number: u64, noise: Noise) -> Bool {
  (high, width, size) = (word.trailing_zeros(), number.bit_width(), rice_code(number, noise).size)
  if high < 16 {
    return size == high + 1 + noise
      and number == (u64(high) <<% noise) | low_bits(word >> (high + 1), noise)
  }

  half = width / 2
  (lower, upper) = (low_bits(number, half), number >> half)
  size == 23 + width
    and low_bits(word >> 16, 7) == width
    and lower | (upper <<% half) == number
    and has_code(bytes, at + 23, field(lower, half))
    and lower >> half == 0
    and has_code(bytes, at + 23 + half, field(upper, width - half))
    and upper >> (width - half) == 0
}

proof fn code_is_read(word: u64, bytes: [u8], at: Int, number: u64, noise: Noise) {
  require is_word_at(word, bytes, at), has_code(bytes, at, rice_code(number, noise))
  claim is_read_from(word, bytes, at, number, noise)

  if number >> noise < 16 {
    short_code_is_read(word, bytes, at, number, noise)
  } else {
    long_code_is_read(word, bytes, at, number, noise)
  }
}

proof fn rice_codes_have_each(
  bytes: [u8],
  at: Int,
  numbers: [u64],
  noises: [Noise],
  index: Int,
  count: Int,
) {
  require 0 <= index < count <= numbers.size, count <= noises.size
  require has_code(bytes, at, rice_codes(numbers, noises, count))
  decreases count
  claim has_code(
    bytes,
    at + rice_codes(numbers, noises, index).size,
    rice_code(numbers[index], noises[index]),
  )

  if index < count - 1 {
    rice_codes_have_each(bytes, at, numbers, noises, index, count - 1)
  }
}

proof fn gap_codes_have_each(
  bytes: [u8],
  at: Int,
  members: [u32],
  noise: Noise,
  index: Int,
  count: Int,
) {
  require 0 <= index < count, has_code(bytes, at, gap_codes(members, noise, count))
  decreases count
  claim has_code(
    bytes,
    at + gap_codes(members, noise, index).size,
    rice_code(gap_at(members, index), noise),
  )

  if index < count - 1 {
    gap_codes_have_each(bytes, at, members, noise, index, count - 1)
  }
}
