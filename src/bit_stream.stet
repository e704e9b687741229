// Streams of bits, lowest first, and the codes for numbers and sets that go in them.
//
// A number is written in a Rice code. Its lowest bits are noise, and go as they are, after the rest
// of it in unary, as that many zeros and a one. If that would be too long, the code is sixteen
// zeros, the number's width and then its bits.
import ./format { Damaged }

part bit_codes, proofs/bit_stream

const max_unary = 16
pub const max_noise = 40

pub type Noise = Int where 0 <= it <= max_noise

// A field fits in one word, wherever in a byte it starts.
type Width = Int where 0 <= it <= 56

// Learns how much noise one kind of number has.
pub data Scale { level: Int = 0 }  // The recent numbers' average width, in 256ths of a bit.

fn Scale.noise(self) -> Noise { min(@level >> 8, max_noise) }

fn Scale.learn(edit self, number: u64) { @level += (256 * number.bit_width() - @level) >> 3 }

// The noise in the gaps between `count` numbers that are below `limit`.
fn gap_noise(count: Size, limit: Size) -> Noise {
  (u64(limit).bit_width() - u64(count).bit_width() - 1).clamp(0, max_noise)
}

inline fn low_bits(word: u64, count: Width) -> u64 { word & ((u64(1) << count) - 1) }

pub type Writer { bytes: List<u8> = [], tail: Tail = Tail {} }
  claim @tail.ends(@bytes)

// The byte that isn't full yet.
type Tail { at: Size = 0, bits: u64 = 0, bit_count: BitInByte = 0 }
type BitInByte = Int where 0 <= it < 8

// The most that writing one number can touch.
const max_number_size = 24

inline fn Tail.put(edit self, edit bytes: [u8], value: u64, width: Width) {
  proved require @ends(bytes) and value >> width == 0
  claim @ends(bytes)
  claim first_bits(bytes, @position())
    == first_bits(old bytes, (old self).position()) + field(value, width)

  word = @bits | (value <<% @bit_count)
  count = @bit_count + width
  bytes.store_le64(@at, word)
  proof joining_keeps_bits(@bits, @bit_count, value, width)
  proof word_has_bytes(bytes, @at, word)
  prove count & 56 == 8 * (count >> 3) and count == 8 * (count >> 3) + (count & 7)
  prove (word >> (count & 56)) >> (count & 7) == 0 and word >> (count & 56) < 256
  self = Tail { at: @at + (count >> 3), bits: word >> (count & 56), bit_count: count & 7 }
}

inline fn Tail.put_rice(edit self, edit bytes: [u8], number: u64, noise: Noise) {
  proved require @ends(bytes)
  claim @ends(bytes)
  claim first_bits(bytes, @position())
    == first_bits(old bytes, (old self).position()) + rice_code(number, noise)

  high = number >> noise
  if high < max_unary {
    proof short_field_is_code(number, noise, (2 * low_bits(number, noise) + 1) <<% Int(high))
    @put(edit bytes, (2 * low_bits(number, noise) + 1) <<% Int(high), Int(high) + 1 + noise)
  } else {
    width = number.bit_width()
    proof long_fields_are_code(number, noise)
    @put(edit bytes, u64(width) << max_unary, max_unary + 7)
    @put(edit bytes, low_bits(number, width / 2), width / 2)
    @put(edit bytes, number >> (width / 2), width - width / 2)
  }
}

pub fn Writer.new() -> Writer {
  claim result.bits() == []

  Writer {}
}

inline fn Writer.make_room(edit self, number_count: Size) {
  claim @bits() == (old self).bits()

  size = @tail.at + number_count * max_number_size
  if @bytes.size < size { @bytes.grow_to(size + 1024, 0) }
}

pub fn Writer.bit(edit self, bit: Bool) {
  claim @bits() == (old self).bits() + [bit]

  @make_room(1)
  @tail.put(edit @bytes, u64(bit), 1)
}

pub fn Writer.rice(edit self, number: u64, noise: Noise) {
  claim @bits() == (old self).bits() + rice_code(number, noise)

  @make_room(1)
  @tail.put_rice(edit @bytes, number, noise)
}

pub fn Writer.number(edit self, edit scale: Scale, number: u64) {
  claim @bits() == (old self).bits() + rice_code(number, (old scale).noise())
  claim scale.level == level_after(old scale, number)

  @rice(number, scale.noise())
  scale.learn(number)
}

pub simd fn Writer.rice_each(edit self, numbers: [u64], noises: [Noise]) {
  require noises.size == numbers.size
  claim @bits() == (old self).bits() + rice_codes(numbers, noises, numbers.size)

  @make_room(numbers.size)
  var tail = @tail
  for i, number in numbers {
    invariant tail.ends(@bytes)
    invariant first_bits(@bytes, tail.position())
      == (old self).bits() + rice_codes(numbers, noises, i)

    tail.put_rice(edit @bytes, number, noises[i])
  }

  @tail = tail
}

// Writes rising numbers as their gaps. The reader has to be told how many there are.
pub simd fn Writer.set(edit self, members: [u32], limit: Size) {
  claim @bits()
    == (old self).bits() + gap_codes(members, gap_noise(members.size, limit), members.size)

  @make_room(members.size)
  noise = gap_noise(members.size, limit)
  var tail = @tail, lowest = 0
  for i, member in members {
    invariant tail.ends(@bytes) and lowest == lowest_at(members, i)
    invariant first_bits(@bytes, tail.position())
      == (old self).bits() + gap_codes(members, noise, i)

    tail.put_rice(edit @bytes, u64(member - lowest), noise)
    lowest = member + 1
  }

  @tail = tail
}

// The last byte is filled up with zeros.
pub fn Writer.written(self) -> [u8] {
  claim result.size == (@bits().size + 7) / 8 and first_bits(result, @bits().size) == @bits()
  claim every at in @bits().size..8 * result.size { not bit_of(result, at) }

  @bytes[..@tail.at + Int(@tail.bit_count > 0)]
}

pub fn Writer.clear(edit self) {
  claim @bits() == []

  @tail = Tail {}
}

pub type Reader { bytes: List<u8>, at: Size }  // `at` counts bits.

// These zeros follow the input, so that a word can be loaded from any byte of it.
const padding = 8

pub fn Reader.new(take bytes: List<u8>) -> Reader {
  claim every count in 0..=8 * old bytes.size { result.is_at(first_bits(old bytes, count)) }

  bytes.grow_by(padding, 0)
  Reader { bytes, at: 0 }
}

// A read may run a little way into the padding, which `finish` notices.
inline fn word_at(bytes: [u8], at: Size) -> u64 fails Damaged {
  claim succeeds == (at / 8 + 8 <= bytes.size)
  claim if succeeds { is_word_at(result, bytes, at) }

  word = bytes.le64(at / 8) else fail Damaged {}
  proof word_has_bytes(bytes, at / 8, word)
  word >> (at % 8)
}

inline fn read_rice(bytes: [u8], edit at: Size, noise: Noise) -> u64 fails Damaged {
  claim every number: u64 {
    code = rice_code(number, noise)
    if has_code(bytes, old at, code) { succeeds and result == number and at == old at + code.size }
  }

  word = word_at(bytes, at)
  high = word.trailing_zeros()
  prove every number: u64 {
    if has_code(bytes, at, rice_code(number, noise)) {
      is_read_from(word, bytes, at, number, noise)
    }
  } by {
    code_is_read(word, bytes, at, number, noise)
  }

  if high < max_unary {
    at = at + (noise + 1) + high
    return (u64(high) <<% noise) | low_bits(word >> (high + 1), noise)
  }

  width = Int(low_bits(word >> max_unary, 7))
  if width > 64 { fail Damaged {} }
  lower = read_field(bytes, at + max_unary + 7, width / 2)
  upper = read_field(bytes, at + max_unary + 7 + width / 2, width - width / 2)
  at += max_unary + 7 + width
  lower | (upper << (width / 2))
}

inline fn read_field(bytes: [u8], at: Size, width: Width) -> u64 fails Damaged {
  claim every value: u64 {
    if has_code(bytes, at, field(value, width)) and value >> width == 0 {
      succeeds and result == value
    }
  }

  word = word_at(bytes, at)
  prove every value: u64 {
    if has_code(bytes, at, field(value, width)) and value >> width == 0 {
      low_bits(word, width) == value
    }
  } by {
    field_is_in_word(word, bytes, at, value, width)
  }

  low_bits(word, width)
}

pub inline fn Reader.bit(edit self) -> Bool fails Damaged {
  claim every written: Bool {
    if (old self).is_at([written]) {
      succeeds and result == written and @has_passed(old self, [written])
    }
  }

  bit = word_at(@bytes, @at) & 1 == 1
  @at += 1
  bit
}

pub fn Reader.rice(edit self, noise: Noise) -> u64 fails Damaged {
  claim every number: u64 {
    code = rice_code(number, noise)
    if (old self).is_at(code) {
      succeeds and result == number and @has_passed(old self, code)
    }
  }

  read_rice(@bytes, edit @at, noise)
}

pub fn Reader.number(edit self, edit scale: Scale) -> u64 fails Damaged {
  claim every written: u64 {
    code = rice_code(written, (old scale).noise())
    if (old self).is_at(code) {
      succeeds and result == written and @has_passed(old self, code)
    }
  }

  claim if succeeds { scale.level == level_after(old scale, result) }

  number = read_rice(@bytes, edit @at, scale.noise())
  scale.learn(number)
  number
}

// Reads a number that has to be less than the limit.
pub fn Reader.number_below(edit self, edit scale: Scale, limit: Size) -> Size fails Damaged {
  claim if succeeds {
    result < limit and scale.level == level_after(old scale, u64(result))
  }

  claim every written: u64 {
    code = rice_code(written, (old scale).noise())
    if (old self).is_at(code) and written < limit {
      succeeds and result == written and @has_passed(old self, code)
    }
  }

  number = @number(edit scale)
  if number >= limit { fail Damaged {} }
  Int(number)
}

// Replaces the members with `count` rising numbers, which have to be less than the limit.
pub simd fn Reader.set(edit self, count: Size, limit: Size, edit members: List<u32>) fails Damaged {
  claim if succeeds { members.size == count and is_set_below(members, limit) }
  claim every written: List<u32> {
    code = gap_codes(written, gap_noise(count, limit), count)
    if written.size == count and is_set_below(written, limit) and (old self).is_at(code) {
      succeeds and members == written and @has_passed(old self, code)
    }
  }

  members.clear()
  noise = gap_noise(count, limit)
  var at = @at, lowest = 0
  for i in 0..count {
    invariant members.size == i and is_set_below(members, limit) and lowest == lowest_at(members, i)
    invariant every written: List<u32> {
      if written.size == count
          and is_set_below(written, limit)
          and @is_at(gap_codes(written, noise, count)) {
        members == written[..i] and at == @at + gap_codes(written, noise, i).size
      }
    }

    prove every written: List<u32> {
      if written.size == count
          and is_set_below(written, limit)
          and @is_at(gap_codes(written, noise, count)) {
        has_code(@bytes, at, rice_code(gap_at(written, i), noise))
      }
    } by {
      gap_codes_have_each(@bytes, @at, written, noise, i, count)
    }

    gap = read_rice(@bytes, edit at, noise)
    if gap >= limit - lowest { fail Damaged {} }
    members.push(u32(lowest + Int(gap)))
    lowest += Int(gap) + 1
  }

  @at = at
}

// Reads the first half of the numbers from one stream, and the rest from another. Each code's place
// depends on the one before, so two streams keep a processor twice as busy as one.
pub simd fn read_halves(
  edit first: Reader,
  edit second: Reader,
  noises: [Noise],
  edit numbers: [u64],
) fails Damaged {
  require noises.size == numbers.size
  claim every written: List<u64> {
    if are_at_halves(old first, old second, written, noises) {
      half = written.size / 2
      succeeds
        and numbers == written
        and first.has_passed(old first, rice_codes(written[..half], noises[..half], half))
        and second.has_passed(
          old second,
          rice_codes(written[half..], noises[half..], written.size - half),
        )
    }
  }

  half = numbers.size / 2
  var first_at = first.at, second_at = second.at
  for i in 0..half {
    invariant every written: List<u64> {
      if are_at_halves(first, second, written, noises) {
        first_at == first.at + rice_codes(written[..half], noises[..half], i).size
          and second_at == second.at + rice_codes(written[half..], noises[half..], i).size
          and (every k in 0..i { numbers[k] == written[k] })
          and every k in half..half + i { numbers[k] == written[k] }
      }
    }

    prove every written: List<u64> {
      if are_at_halves(first, second, written, noises) {
        has_code(first.bytes, first_at, rice_code(written[i], noises[i]))
          and has_code(second.bytes, second_at, rice_code(written[half + i], noises[half + i]))
      }
    } by {
      rice_codes_have_each(first.bytes, first.at, written[..half], noises[..half], i, half)
      rice_codes_have_each(
        second.bytes,
        second.at,
        written[half..],
        noises[half..],
        i,
        written.size - half,
      )
    }

    numbers[i] = read_rice(first.bytes, edit first_at, noises[i])
    numbers[half + i] = read_rice(second.bytes, edit second_at, noises[half + i])
  }

  prove every written: List<u64> {
    if are_at_halves(first, second, written, noises) and 2 * half < written.size {
      has_code(second.bytes, second_at, rice_code(written[2 * half], noises[2 * half]))
    }
  }

  (first.at, second.at) = (first_at, second_at)
  if 2 * half < numbers.size { numbers[2 * half] = second.rice(noises[2 * half]) }
}

// Checks that the input ended just where the writer would have ended it.
pub fn Reader.finish(self) fails Damaged {
  if @at.ceil_div(8) != @bytes.size - padding or word_at(@bytes, @at) != 0 { fail Damaged {} }
}
