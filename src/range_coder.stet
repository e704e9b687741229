// An adaptive binary range coder, which spends less than a bit on a choice that it expected.
//
// The output is one long fraction, in big-endian 32-bit words. Each choice narrows the range that
// the fraction lies in, and a word is written whenever the range's 64 bits have shrunk to 32.
part range_reading, proofs/range_coder

import ./format { Damaged }

pub type BitCount = Int where 0 <= it <= 64

const min_range: u64 = 1 << 32
const chance_bits = 16
const raw_bits_per_step = 16

// What has been learned about one kind of choice.
pub data Odds { chance_of_false: Chance = 1 << (chance_bits - 1), seen: u8 = 1 }

// A probability in 65,536ths. Neither answer ever becomes impossible to code.
pub type Chance = u16 where it > 0

// Early choices move the odds a long way, and later ones by 1/128 of the distance.
fn Odds.after(self, bit: Bool) -> Odds {
  claim never panics

  (chance, rate) = (@chance_of_false, u64(@seen | 1).bit_width())
  Odds {
    chance_of_false: if bit {
      chance - (chance >> rate)
    } else {
      chance + ((0xffff - chance) >> rate)
    },
    seen: if @seen < 64 { @seen + 1 } else { @seen },
  }
}

// What has been learned about one kind of number. A number is coded as its width in unary, and then
// its bits after the leading one. Only the first of those bits has odds.
pub data NumberOdds { is_wider: [Odds; 64] = [Odds {}; 64], second_bit: [Odds; 65] = [Odds {}; 65] }

pub type Encoder { low: u64 = 0, range: u64 = u64.max_value(), output: List<u8> = [] }
  claim @range >= min_range
  // A carry never runs off the front.
  claim @low + @range <= 1 << 64 or any byte in @output { byte != 255 }

pub fn Encoder.new() -> Encoder { Encoder {} }

pub inline fn Encoder.bit(edit self, edit odds: Odds, bit: Bool) {
  claim every file: List<u8> {
    @reading(file) == (old self).reading(file).after_bit(old odds, bit)
  }

  claim odds == (old odds).after(bit)

  split = (@range >> chance_bits) * odds.chance_of_false
  if bit { @narrow(split, @range - split) } else { @narrow(0, split) }
  odds = odds.after(bit)
}

// Writes the lowest bits of the value, at one bit each.
pub fn Encoder.raw_bits(edit self, value: u64, count: BitCount) {
  claim every file: List<u8> {
    @reading(file) == (old self).reading(file).after_raw_bits(value, count)
  }

  for i in 0..count.ceil_div(raw_bits_per_step) {
    invariant every file: List<u8> {
      @reading(file) == (old self).reading(file).after_digits(value, count, i)
    }

    done = i * raw_bits_per_step
    step = min(count - done, raw_bits_per_step)
    digit = (value >> done) & ((u64(1) << step) - 1)
    prove digit == digit_of(value, count, i)
    @digit(digit, step)
  }
}

type DigitWidth = Int where 0 <= it <= raw_bits_per_step

inline fn Encoder.digit(edit self, digit: u64, width: DigitWidth) {
  proved require digit < 1 << width
  claim every file: List<u8> {
    @reading(file) == (old self).reading(file).after_digit(digit, width)
  }

  share = @range >> width
  @narrow(share * digit, share)
}

// The lowest `noise_bits` of the value are taken to be unpredictable.
pub fn Encoder.number(edit self, edit odds: NumberOdds, value: u64, noise_bits: BitCount = 0) {
  claim every file: List<u8> {
    @reading(file) == (old self).reading(file).after_number(old odds, value, noise_bits)
  }

  claim has_learned(odds, old odds, value, noise_bits)

  width = max(value.bit_width() - noise_bits, 0)
  for narrower in 0..width {
    invariant every file: List<u8> {
      @reading(file) == (old self).reading(file).after_widenings(old odds, narrower)
    }

    invariant every k, was in (old odds).is_wider {
      odds.is_wider[k] == if k < narrower { was.after(true) } else { was }
    }

    @bit(edit odds.is_wider[narrower], true)
  }

  if width + noise_bits < 64 { @bit(edit odds.is_wider[width], false) }

  raw_count = noise_bits + max(width - 2, 0)
  if width >= 2 {
    @bit(edit odds.second_bit[width], (value >> raw_count) & 1 == 1)
  }

  @raw_bits(value, raw_count)
}

pub fn Encoder.finish(take self) -> List<u8> {
  claim (old self).reading(result) == Reading { offset: 0, range: old @range, rest: [] }

  spec before = @output
  @output.put_be64(@low)
  proof big_endian_of_last(before, @output[before.size..])
  @output
}

inline fn Encoder.narrow(edit self, start: u64, range: u64) {
  proved require 0 < range and start + range <= @range
  claim every file: List<u8> {
    @reading(file) == (old self).reading(file).narrowed(start, range)
  }

  @low = @low +% start
  if @low < start { carry(edit @output) }
  @range = range
  if range < min_range {
    spec before = @output
    @output.put_be32(u32(@low >> 32))
    proof big_endian_of_word(before, @output[before.size..])
    @low = @low <<% 32
    @range = range << 32
  }

  prove every file: List<u8> {
    @reading(file) == (old self).reading(file).narrowed(start, range)
  } by {
    narrowing_moves_reading(old self, self, start, range, file)
  }
}

// Adds one to a big-endian number.
fn carry(edit bytes: [u8]) {
  claim if any byte in old bytes { byte != 255 } { big_endian(bytes) == big_endian(old bytes) + 1 }

  for i in reverse 0..bytes.size {
    bytes[i] = bytes[i] +% 1
    if bytes[i] != 0 {
      proof carrying_adds_one(old bytes, bytes, i)
      return
    }
  }
}

pub type Decoder {
  offset: u64,  // How far the fraction is above the low end of the range.
  range: u64,
  rest: [u8],
}

pub fn Decoder.new(input: [u8]) -> Decoder fails Damaged {
  claim if not Encoder.new().reading(input).is_lost() {
    succeeds and result.reading() == Encoder.new().reading(input)
  }

  offset = input.be64(0) else fail Damaged {}
  if offset == u64.max_value() { fail Damaged {} }
  Decoder { offset, range: u64.max_value(), rest: input[8..] }
}

pub inline fn Decoder.bit(edit self, edit odds: Odds) -> Bool fails Damaged {
  claim every written: Bool {
    next = (old self).reading().after_bit(old odds, written)
    if not next.is_lost() { succeeds and result == written and @reading() == next }
  }

  claim if succeeds { odds == (old odds).after(result) }

  split = (@range >> chance_bits) * odds.chance_of_false
  bit = @offset >= split
  if bit { @narrow(split, @range - split) } else { @narrow(0, split) }
  odds = odds.after(bit)
  bit
}

pub fn Decoder.raw_bits(edit self, count: BitCount) -> u64 fails Damaged {
  claim every written: u64 {
    next = (old self).reading().after_raw_bits(written, count)
    if not next.is_lost() {
      succeeds and result == low_bits(written, count) and @reading() == next
    }
  }

  var value = u64(0)
  for i in 0..count.ceil_div(raw_bits_per_step) {
    invariant every written: u64 {
      if not (old self).reading().after_raw_bits(written, count).is_lost() {
        @reading() == (old self).reading().after_digits(written, count, i)
          and value == low_bits(written, min(16 * i, count))
      }
    }

    done = i * raw_bits_per_step
    prove every written: u64 {
      if not (old self).reading().after_raw_bits(written, count).is_lost() {
        digit = digit_of(written, count, i)
        not @reading().after_digit(digit, digit_width(count, i)).is_lost()
          and digit >> digit_width(count, i) == 0
          and value | (digit <<% done) == low_bits(written, min(done + 16, count))
      }
    } by {
      no_digit_was_lost((old self).reading(), written, count, i + 1, (count + 15) / 16)
      digits_join(written, count, i)
    }

    value |= @digit(min(count - done, raw_bits_per_step)) << done
  }

  value
}

inline fn Decoder.digit(edit self, width: DigitWidth) -> u64 fails Damaged {
  claim every written: u64 {
    next = (old self).reading().after_digit(written, width)
    if written >> width == 0 and not next.is_lost() {
      succeeds and result == written and @reading() == next
    }
  }

  share = @range >> width
  digit = @offset / share

  if digit >> width != 0 { fail Damaged {} }
  @narrow(share * digit, share)
  digit
}

pub fn Decoder.number(edit self, edit odds: NumberOdds, noise_bits: BitCount = 0) -> u64
    fails Damaged {
  claim every written: u64 {
    next = (old self).reading().after_number(old odds, written, noise_bits)
    if not next.is_lost() {
      succeeds
        and result == written
        and @reading() == next
        and has_learned(odds, old odds, written, noise_bits)
    }
  }

  width = @width(edit odds, noise_bits)
  raw_count = noise_bits + max(width - 2, 0)
  prove every written: u64 { has_leading_bits(written, noise_bits) } by {
    leading_bits_join(written, noise_bits)
  }

  if width == 0 { return @raw_bits(raw_count) }
  leading_bits = if width >= 2 { 2 + Int(@bit(edit odds.second_bit[width])) } else { 1 }
  (u64(leading_bits) << raw_count) | @raw_bits(raw_count)
}

inline fn Decoder.width(edit self, edit odds: NumberOdds, noise_bits: BitCount) -> Int
    fails Damaged {
  claim odds.second_bit == (old odds).second_bit
  claim if succeeds {
    0 <= result <= 64 - noise_bits and has_learned_width(odds, old odds, result, noise_bits)
  }

  claim every written in 0..=64 - noise_bits {
    next = (old self).reading().after_width(old odds, written, noise_bits)
    if not next.is_lost() { succeeds and result == written and @reading() == next }
  }

  for width in 0..64 - noise_bits {
    invariant every k, was in (old odds).is_wider {
      odds.is_wider[k] == if k < width { was.after(true) } else { was }
    }

    invariant every written in 0..=64 - noise_bits {
      if not (old self).reading().after_width(old odds, written, noise_bits).is_lost() {
        width <= written and @reading() == (old self).reading().after_widenings(old odds, width)
      }
    }

    prove every written in 0..=64 - noise_bits {
      if not (old self).reading().after_width(old odds, written, noise_bits).is_lost() {
        not @reading().after_bit(odds.is_wider[width], width < written).is_lost()
      }
    } by {
      if width < written {
        no_widening_was_lost((old self).reading(), old odds, width + 1, written)
      }
    }

    if not @bit(edit odds.is_wider[width]) { return width }
  }

  64 - noise_bits
}

// Reads a number that has to be less than the limit.
pub fn Decoder.number_below(edit self, edit odds: NumberOdds, limit: Int) -> Int fails Damaged {
  claim if succeeds { 0 <= result < limit }
  claim every written: u64 {
    next = (old self).reading().after_number(old odds, written, 0)
    if written < limit and not next.is_lost() {
      succeeds
        and result == written
        and @reading() == next
        and has_learned(odds, old odds, written, 0)
    }
  }

  value = @number(edit odds)
  if value >= limit { fail Damaged {} }
  Int(value)
}

// Checks that the input ended just where the encoder would have ended it.
pub fn Decoder.finish(self) fails Damaged {
  claim succeeds == (@reading().offset == 0 and @reading().rest == [])

  if @offset != 0 or not @rest.is_empty() { fail Damaged {} }
}

inline fn Decoder.narrow(edit self, start: u64, range: u64) {
  claim if not (old self).reading().narrowed(start, range).is_lost() {
    succeeds and @reading() == (old self).reading().narrowed(start, range)
  }

  if range >= min_range {
    (@offset, @range) = (@offset - start, range)
    return
  }

  word = @rest.be32(0) else fail Damaged {}
  @rest = @rest[4..]
  (@offset, @range) = (((@offset - start) << 32) + word, range << 32)
}
