// Turns many numbers into decimal text at once, each in one word.

pub const max_digits = 8

// The lists are by node, and may be longer than the tree.
pub data Digits {
  words: List<u64> = [],  // The first digit is in the lowest byte.
  counts: List<u8> = [],  // This is over `max_digits` if the number has a sign, or doesn't fit.
}

// Splits each number into two of four digits, and those into single digits.
pub simd fn Digits.set_all(edit self, numbers: [Int]) {
  @words.grow_to(numbers.size.round_up(8), 0)
  @counts.grow_to(numbers.size, 0)
  for i, edit word in @words[..numbers.size] {
    whole = u64.wrap(numbers[i]) & 0xffff_ffff
    high = (whole * 109_951_163) >> 40  // This divides by 10,000.
    word = high | ((whole -% high * 10_000) <<% 32)
  }

  for at in 0..numbers.size by 8 { split_fours(edit @words[at..at + 8]) }

  edit counts = @counts[..numbers.size]
  for i, edit word in @words[..numbers.size] {
    marked = word | (1 << 56)  // The last digit is printed even if it's 0.
    zero_bits = ((marked -% 1) & ~marked).count_ones() & 56
    word = (word | 0x3030_3030_3030_3030) >> zero_bits
    counts[i] = u8(if fits(numbers[i]) { max_digits - zero_bits / 8 } else { max_digits + 1 })
  }
}

// Changes one of the numbers, given it and its text.
pub fn Digits.set(edit self, at: Size, number: Int, text: [u8]) {
  @words[at] = text.load_le64_padded()
  @counts[at] = u8(if fits(number) { text.size } else { max_digits + 1 })
}

inline fn fits(number: Int) -> Bool { u64.wrap(number) < 100_000_000 }

// Turns each half of eight words into a byte for each of its four digits. The products and shifts
// divide by 100, and then by 10.
inline fn split_fours(edit words: [u64]) {
  require words.size == 8

  var fours = [u16(0); 32], hundreds = [u16(0); 32], rests = [u16(0); 32], twos = [u16(0); 32]
  var halves = [u32(0); 16]
  for k in 0..32 { fours[k] = u16.wrap(words[k / 4] >> (16 * (k % 4))) }
  for k in 0..32 { hundreds[k] = u16((u32(fours[k]) * 5243) >> 16) >> 3 }
  for k in 0..32 { rests[k] = fours[k] -% hundreds[k] *% 100 }
  for k in 0..32 {
    twos[k] = if k % 2 == 0 { hundreds[k] } else { rests[k - 1] }
  }

  for k in 0..32 {
    tens = u16((u32(twos[k]) * 6554) >> 16)
    twos[k] = (twos[k] <<% 8) -% tens *% ((10 << 8) - 1)
  }

  for k in 0..16 { halves[k] = u32(twos[2 * k]) | (u32(twos[2 * k + 1]) << 16) }
  for k in 0..8 {
    words[k] = u64(halves[2 * k]) | (u64(halves[2 * k + 1]) << 32)
  }
}
