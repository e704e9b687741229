// Streams of bits, lowest first, and the codes for numbers and sets that go in them.
//
// A number is written in a Rice code. Its lowest bits are noise, and go as they are, after the rest
// of it in unary, as that many zeros and a one. If that would be too long, the code is sixteen
// zeros, the number's width and then its bits.
import ./range_coder { Damaged }

const max_unary = 16
pub const max_noise = 40

pub type Noise = Int where 0 <= it <= max_noise

// A field fits in one word, wherever in a byte it starts.
type Width = Int where 0 <= it <= 56

// Learns how much noise one kind of number has.
pub data Scale { level: Int = 0 }  // The recent numbers' average width, in 256ths of a bit.

fn Scale.noise(self) -> Noise { min(@level >> 8, max_noise) }

fn Scale.learn(edit self, number: u64) { @level += (256 * number.bit_width() - @level) >> 3 }

// The noise in the gaps between `count` numbers that are below `limit`.
fn gap_noise(count: Size, limit: Size) -> Noise {
  (u64(limit).bit_width() - u64(count).bit_width() - 1).clamp(0, max_noise)
}

inline fn low_bits(word: u64, count: Width) -> u64 { word & ((u64(1) << count) - 1) }

pub type Writer { bytes: List<u8> = [], tail: Tail = Tail {} }

// The byte that isn't full yet.
type Tail { at: Size = 0, bits: u64 = 0, bit_count: BitInByte = 0 }
type BitInByte = Int where 0 <= it < 8

// The most that writing one number can touch.
const max_number_size = 24

inline fn Tail.put(edit self, edit bytes: [u8], value: u64, width: Width) {
  word = @bits | (value <<% @bit_count)
  count = @bit_count + width
  bytes.store_le64(@at, word)
  self = Tail { at: @at + (count >> 3), bits: word >> (count & 56), bit_count: count & 7 }
}

inline fn Tail.put_rice(edit self, edit bytes: [u8], number: u64, noise: Noise) {
  high = number >> noise
  if high < max_unary {
    @put(edit bytes, (2 * low_bits(number, noise) + 1) <<% Int(high), Int(high) + 1 + noise)
  } else {
    width = number.bit_width()
    @put(edit bytes, u64(width) << max_unary, max_unary + 7)
    @put(edit bytes, low_bits(number, width / 2), width / 2)
    @put(edit bytes, number >> (width / 2), width - width / 2)
  }
}

pub fn Writer.new() -> Writer { Writer {} }

inline fn Writer.make_room(edit self, number_count: Size) {
  size = @tail.at + number_count * max_number_size
  if @bytes.size < size { @bytes.grow_to(size + 1024, 0) }
}

pub fn Writer.bit(edit self, bit: Bool) {
  @make_room(1)
  @tail.put(edit @bytes, u64(bit), 1)
}

pub fn Writer.rice(edit self, number: u64, noise: Noise) {
  @make_room(1)
  @tail.put_rice(edit @bytes, number, noise)
}

pub fn Writer.number(edit self, edit scale: Scale, number: u64) {
  @rice(number, scale.noise())
  scale.learn(number)
}

pub simd fn Writer.rice_each(edit self, numbers: [u64], noises: [Noise]) {
  require noises.size == numbers.size

  @make_room(numbers.size)
  var tail = @tail
  for i, number in numbers { tail.put_rice(edit @bytes, number, noises[i]) }
  @tail = tail
}

// Writes rising numbers as their gaps. The reader has to be told how many there are.
pub simd fn Writer.set(edit self, members: [u32], limit: Size) {
  @make_room(members.size)
  noise = gap_noise(members.size, limit)
  var tail = @tail, lowest = 0
  for member in members {
    tail.put_rice(edit @bytes, u64(member - lowest), noise)
    lowest = member + 1
  }

  @tail = tail
}

// The last byte is filled up with zeros.
pub fn Writer.written(self) -> [u8] { @bytes[..@tail.at + Int(@tail.bit_count > 0)] }

pub fn Writer.clear(edit self) { @tail = Tail {} }

pub type Reader { bytes: List<u8>, at: Size }  // `at` counts bits.

// These zeros follow the input, so that a word can be loaded from any byte of it.
const padding = 8

pub fn Reader.new(take bytes: List<u8>) -> Reader {
  bytes.grow_by(padding, 0)
  Reader { bytes, at: 0 }
}

// A read may run a little way into the padding, which `finish` notices.
inline fn word_at(bytes: [u8], at: Size) -> u64 fails Damaged {
  (bytes.le64(at / 8) else fail Damaged {}) >> (at % 8)
}

inline fn read_rice(bytes: [u8], edit at: Size, noise: Noise) -> u64 fails Damaged {
  word = word_at(bytes, at)
  high = word.trailing_zeros()
  if high < max_unary {
    at = at + (noise + 1) + high
    return (u64(high) <<% noise) | low_bits(word >> (high + 1), noise)
  }

  width = Int(low_bits(word >> max_unary, 7))
  if width > 64 { fail Damaged {} }
  lower = low_bits(word_at(bytes, at + max_unary + 7), width / 2)
  upper = low_bits(word_at(bytes, at + max_unary + 7 + width / 2), width - width / 2)
  at += max_unary + 7 + width
  lower | (upper << (width / 2))
}

pub inline fn Reader.bit(edit self) -> Bool fails Damaged {
  bit = word_at(@bytes, @at) & 1 == 1
  @at += 1
  bit
}

pub fn Reader.rice(edit self, noise: Noise) -> u64 fails Damaged {
  read_rice(@bytes, edit @at, noise)
}

pub fn Reader.number(edit self, edit scale: Scale) -> u64 fails Damaged {
  number = read_rice(@bytes, edit @at, scale.noise())
  scale.learn(number)
  number
}

// Reads a number that has to be less than the limit.
pub fn Reader.number_below(edit self, edit scale: Scale, limit: Size) -> Size fails Damaged {
  claim if succeeds { result < limit }

  number = @number(edit scale)
  if number >= limit { fail Damaged {} }
  Int(number)
}

// Replaces the members with `count` rising numbers, which have to be less than the limit.
pub simd fn Reader.set(edit self, count: Size, limit: Size, edit members: List<u32>) fails Damaged {
  members.clear()
  noise = gap_noise(count, limit)
  var at = @at, lowest = 0
  for _ in 0..count {
    gap = read_rice(@bytes, edit at, noise)
    if gap >= limit - lowest { fail Damaged {} }
    members.push(u32(lowest + Int(gap)))
    lowest += Int(gap) + 1
  }

  @at = at
}

// Reads the first half of the numbers from one stream, and the rest from another. Each code's place
// depends on the one before, so two streams keep a processor twice as busy as one.
pub simd fn read_halves(
  edit first: Reader,
  edit second: Reader,
  noises: [Noise],
  edit numbers: [u64],
) fails Damaged {
  require noises.size == numbers.size

  half = numbers.size / 2
  var first_at = first.at, second_at = second.at
  for i in 0..half {
    numbers[i] = read_rice(first.bytes, edit first_at, noises[i])
    numbers[half + i] = read_rice(second.bytes, edit second_at, noises[half + i])
  }

  (first.at, second.at) = (first_at, second_at)
  if 2 * half < numbers.size { numbers[2 * half] = second.rice(noises[2 * half]) }
}

// Checks that the input ended just where the writer would have ended it.
pub fn Reader.finish(self) fails Damaged {
  if @at.ceil_div(8) != @bytes.size - padding or word_at(@bytes, @at) != 0 { fail Damaged {} }
}
