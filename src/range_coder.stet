// An adaptive binary range coder, which spends less than a bit on a choice that it expected.
//
// The output is one long fraction, in big-endian 32-bit words. Each choice narrows the range that
// the fraction lies in, and a word is written whenever the range's 64 bits have shrunk to 32.

// No encoder wrote these bytes.
pub data Damaged {}

pub type BitCount = Int where 0 <= it <= 64

const min_range: u64 = 1 << 32
const chance_bits = 16
const raw_bits_per_step = 16

// What has been learned about one kind of choice.
pub data Odds { chance_of_false: Chance = 1 << (chance_bits - 1), seen: u8 = 1 }

// A probability in 65,536ths. Neither answer ever becomes impossible to code.
pub type Chance = u16 where it > 0

// Early choices move the odds a long way, and later ones by 1/128 of the distance.
fn Odds.learn(edit self, bit: Bool) {
  claim never panics

  rate = u64(@seen | 1).bit_width()
  if @seen < 64 { @seen += 1 }
  chance = @chance_of_false
  @chance_of_false = if bit {
    chance - (chance >> rate)
  } else {
    chance + ((0xffff - chance) >> rate)
  }
}

// What has been learned about one kind of number. A number is coded as its width in unary, and then
// its bits after the leading one. Only the first of those bits has odds.
pub data NumberOdds { is_wider: [Odds; 64] = [Odds {}; 64], second_bit: [Odds; 65] = [Odds {}; 65] }

pub type Encoder { low: u64 = 0, range: u64 = u64.max_value(), output: List<u8> = [] }

pub fn Encoder.new() -> Encoder { Encoder {} }

pub inline fn Encoder.bit(edit self, edit odds: Odds, bit: Bool) {
  split = (@range >> chance_bits) * odds.chance_of_false
  if bit { @narrow(split, @range - split) } else { @narrow(0, split) }
  odds.learn(bit)
}

// Writes the lowest bits of the value, at one bit each.
pub fn Encoder.raw_bits(edit self, value: u64, count: BitCount) {
  for done in 0..count by raw_bits_per_step {
    step = min(count - done, raw_bits_per_step)
    share = @range >> step
    @narrow(share * ((value >> done) & ((u64(1) << step) - 1)), share)
  }
}

// The lowest `noise_bits` of the value are taken to be unpredictable.
pub fn Encoder.number(edit self, edit odds: NumberOdds, value: u64, noise_bits: BitCount = 0) {
  width = max(value.bit_width() - noise_bits, 0)
  for narrower in 0..width { @bit(edit odds.is_wider[narrower], true) }
  if width + noise_bits < 64 { @bit(edit odds.is_wider[width], false) }

  raw_count = noise_bits + max(width - 2, 0)
  if width >= 2 {
    @bit(edit odds.second_bit[width], (value >> raw_count) & 1 == 1)
  }

  @raw_bits(value, raw_count)
}

pub fn Encoder.finish(take self) -> List<u8> {
  @output.put_be64(@low)
  @output
}

inline fn Encoder.narrow(edit self, start: u64, range: u64) {
  @low = @low +% start
  if @low < start { carry(edit @output) }
  @range = range
  if range < min_range {
    @output.put_be32(u32(@low >> 32))
    @low = @low <<% 32
    @range = range << 32
  }
}

// Adds one to a big-endian number.
fn carry(edit bytes: [u8]) {
  for i in reverse 0..bytes.size {
    bytes[i] = bytes[i] +% 1
    if bytes[i] != 0 { return }
  }
}

pub type Decoder {
  offset: u64,  // How far the fraction is above the low end of the range.
  range: u64,
  rest: [u8],
}

pub fn Decoder.new(input: [u8]) -> Decoder fails Damaged {
  offset = input.be64(0) else fail Damaged {}
  if offset == u64.max_value() { fail Damaged {} }
  Decoder { offset, range: u64.max_value(), rest: input[8..] }
}

pub inline fn Decoder.bit(edit self, edit odds: Odds) -> Bool fails Damaged {
  split = (@range >> chance_bits) * odds.chance_of_false
  bit = @offset >= split
  if bit { @narrow(split, @range - split) } else { @narrow(0, split) }
  odds.learn(bit)
  bit
}

pub fn Decoder.raw_bits(edit self, count: BitCount) -> u64 fails Damaged {
  var value = u64(0)
  for done in 0..count by raw_bits_per_step {
    step = min(count - done, raw_bits_per_step)
    share = @range >> step
    digit = @offset / share
    if digit >> step != 0 { fail Damaged {} }
    @narrow(share * digit, share)
    value |= digit << done
  }

  value
}

pub fn Decoder.number(edit self, edit odds: NumberOdds, noise_bits: BitCount = 0) -> u64
    fails Damaged {
  var width = 0
  while width + noise_bits < 64 and @bit(edit odds.is_wider[width]) { width += 1 }

  raw_count = noise_bits + max(width - 2, 0)
  if width == 0 { return @raw_bits(raw_count) }
  leading_bits = if width >= 2 { 2 + Int(@bit(edit odds.second_bit[width])) } else { 1 }
  (u64(leading_bits) << raw_count) | @raw_bits(raw_count)
}

// Reads a number that has to be less than the limit.
pub fn Decoder.number_below(edit self, edit odds: NumberOdds, limit: Int) -> Int fails Damaged {
  claim if succeeds { 0 <= result < limit }

  value = @number(edit odds)
  if value >= limit { fail Damaged {} }
  Int(value)
}

// Checks that the input ended just where the encoder would have ended it.
pub fn Decoder.finish(self) fails Damaged {
  if @offset != 0 or not @rest.is_empty() { fail Damaged {} }
}

inline fn Decoder.narrow(edit self, start: u64, range: u64) {
  if range >= min_range {
    (@offset, @range) = (@offset - start, range)
    return
  }

  word = @rest.be32(0) else fail Damaged {}
  @rest = @rest[4..]
  (@offset, @range) = (((@offset - start) << 32) + word, range << 32)
}
