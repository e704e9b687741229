// What a range-coded file means, for the claims. None of this is built.
//
// Take any file. An encoder has a *reading* of it, which is the state that a decoder of that file
// should be in by now, or `lost` if the file doesn't begin with the choices so far. Each of the
// encoder's calls claims to move that reading on by one item, and the file that `finish` returns
// isn't lost. Nothing leads back from `lost`, so it never was. Each of the decoder's calls claims
// that if an item would move its state on without being lost, it returns that item and moves so.
part of range_coder

spec data Reading { offset: Int, range: Int, rest: List<u8> }

spec fn lost() -> Reading { Reading { offset: -1, range: 0, rest: [] } }

spec fn Reading.is_lost(self) -> Bool { @offset < 0 }

spec fn Encoder.reading(self, file: [u8]) -> Reading {
  opaque

  end = @output.size + 8
  if end > file.size { return lost() }
  offset = big_endian(file[..end]) - (big_endian(@output) * (1 << 64) + @low)
  if 0 <= offset < @range { Reading { offset, range: @range, rest: file[end..] } } else { lost() }
}

spec fn Decoder.reading(self) -> Reading { Reading { offset: @offset, range: @range, rest: @rest } }

spec fn Reading.narrowed(self, start: Int, range: Int) -> Reading {
  claim if @is_lost() { result.is_lost() }

  offset = @offset - start
  if @is_lost() or not 0 <= offset < range { return lost() }
  if range >= 1 << 32 { return Reading { offset, range, rest: @rest } }
  if @rest.size < 4 { return lost() }
  Reading { offset: (offset << 32) + big_endian(@rest[..4]), range: range << 32, rest: @rest[4..] }
}

spec fn Reading.after_bit(self, odds: Odds, bit: Bool) -> Reading {
  opaque

  claim if @is_lost() { result.is_lost() }

  split = @range / 65_536 * odds.chance_of_false
  if bit { @narrowed(split, @range - split) } else { @narrowed(0, split) }
}

spec fn Reading.after_digit(self, digit: Int, width: Int) -> Reading {
  opaque

  claim if @is_lost() { result.is_lost() }

  share = @range >> width.clamp(0, 16)
  @narrowed(share * digit, share)
}

// The value's lowest `count` bits go as digits of up to 16 bits.
spec fn digit_width(count: Int, index: Int) -> Int { (count - 16 * index).clamp(0, 16) }

spec fn digit_of(value: u64, count: Int, index: Int) -> u64 {
  if 0 <= index < 4 { low_bits(value >> (16 * index), digit_width(count, index)) } else { 0 }
}

spec fn low_bits(value: u64, count: Int) -> u64 {
  if 0 <= count < 64 { value & ((u64(1) <<% count) -% 1) } else { value }
}

spec fn Reading.after_digits(self, value: u64, count: Int, digit_count: Int) -> Reading {
  decreases digit_count
  claim if @is_lost() { result.is_lost() }

  if digit_count <= 0 { return self }
  last = digit_count - 1
  @after_digits(value, count, last)
    .after_digit(digit_of(value, count, last), digit_width(count, last))
}

spec fn Reading.after_raw_bits(self, value: u64, count: Int) -> Reading {
  @after_digits(value, count, (count + 15) / 16)
}

spec fn Reading.after_widenings(self, odds: NumberOdds, count: Int) -> Reading {
  decreases count
  claim if @is_lost() { result.is_lost() }

  if not 0 < count <= 64 { return self }
  @after_widenings(odds, count - 1).after_bit(odds.is_wider[count - 1], true)
}

spec fn Reading.after_width(self, odds: NumberOdds, width: Int, noise_bits: BitCount) -> Reading {
  widened = @after_widenings(odds, width)
  if 0 <= width < 64 - noise_bits {
    widened.after_bit(odds.is_wider[width], false)
  } else {
    widened
  }
}

spec fn width_of(value: u64, noise_bits: BitCount) -> Int { max(value.bit_width() - noise_bits, 0) }

spec fn raw_count_of(value: u64, noise_bits: BitCount) -> Int {
  noise_bits + max(width_of(value, noise_bits) - 2, 0)
}

spec fn Reading.after_number(self, odds: NumberOdds, value: u64, noise_bits: BitCount) -> Reading {
  claim if @is_lost() { result.is_lost() }

  (width, raw_count) = (width_of(value, noise_bits), raw_count_of(value, noise_bits))
  sized = @after_width(odds, width, noise_bits)
  led = if width >= 2 {
    sized.after_bit(odds.second_bit[width], has_bit(value, raw_count))
  } else {
    sized
  }

  led.after_raw_bits(value, raw_count)
}

// These say what all the odds become, so both sides keep the same ones.
spec fn has_learned_width(
  odds: NumberOdds,
  before: NumberOdds,
  width: Int,
  noise_bits: Int,
) -> Bool {
  every k, was in before.is_wider {
    odds.is_wider[k] == if k <= width and k + noise_bits < 64 { was.after(k < width) } else { was }
  }
}

spec fn has_learned(
  odds: NumberOdds,
  before: NumberOdds,
  value: u64,
  noise_bits: BitCount,
) -> Bool {
  (width, raw_count) = (width_of(value, noise_bits), raw_count_of(value, noise_bits))
  has_learned_width(odds, before, width, noise_bits) and every k, was in before.second_bit {
    odds.second_bit[k]
      == if k == width and k >= 2 { was.after(has_bit(value, raw_count)) } else { was }
  }
}
