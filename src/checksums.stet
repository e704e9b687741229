// The arithmetic that lets a CRC-32 be added up in parts, in any order.
//
// A CRC is a polynomial, and each bit that follows multiplies it by x, modulo CRC-32's polynomial.
// The highest bit is the constant term.
import crc { Crc }

const polynomial: u32 = 0xedb8_8320
const one: u32 = 1 << 31

// The checksum times x to this power.
pub spec fn raised(checksum: u32, exponent: Int) -> u32 {
  Crc.shift_bits(checksum, polynomial, exponent)
}

// Returns what a part's CRC adds to the CRC of the whole, when this many bytes follow the part.
pub fn carried(checksum: u32, byte_count: Size) -> u32 {
  claim result == raised(checksum, 8 * byte_count)

  var product = checksum, power = one >> 8, rest = byte_count
  spec var step = 8
  spec var done = 0
  while rest > 0 {
    invariant step >= 0 and done >= 0 and done + rest * step == 8 * byte_count
    invariant power == raised(one, step) and product == raised(checksum, done)

    proof multiplying_raises(product, step)
    proof multiplying_raises(power, step)
    proof crc.shift_bits_add(checksum, polynomial, done, step)
    proof crc.shift_bits_add(one, polynomial, step, step)
    if rest % 2 == 1 {
      product = times(product, power)
      spec done += step
    }

    power = times(power, power)
    rest /= 2
    spec step *= 2
  }

  product
}

fn times(first: u32, second: u32) -> u32 {
  claim result == partial_product(first, second, 32)

  var product = u32(0), shifted = second
  for term in 0..32 {
    invariant product == partial_product(first, second, term) and shifted == raised(second, term)

    product ^= shifted * ((first >> (31 - term)) & 1)
    shifted = (shifted >> 1) ^ (polynomial * (shifted & 1))
  }

  product
}

// The second times the lowest terms of the first.
spec fn partial_product(first: u32, second: u32, term_count: Int) -> u32 {
  require term_count <= 32
  decreases term_count

  if term_count <= 0 { return 0 }
  has_term = (first >> (32 - term_count)) & 1 == 1
  partial_product(first, second, term_count - 1)
    ^ if has_term { raised(second, term_count - 1) } else { 0 }
}

proof fn one_is_shifted(exponent: Int) {
  require 0 <= exponent < 32
  claim raised(one, exponent) == one >> exponent

  if exponent > 0 { one_is_shifted(exponent - 1) }
}

proof fn times_one(first: u32, term_count: Int) {
  require 0 <= term_count <= 32
  claim partial_product(first, one, term_count) == first & ~u32(u64(0xffff_ffff) >> term_count)

  if term_count > 0 {
    times_one(first, term_count - 1)
    one_is_shifted(term_count - 1)
  }
}

proof fn raising_a_factor(first: u32, second: u32, exponent: Int, term_count: Int) {
  require 0 <= exponent, 0 <= term_count <= 32
  claim partial_product(first, raised(second, exponent), term_count)
    == raised(partial_product(first, second, term_count), exponent)

  crc.shift_bits_zero(polynomial, exponent)
  if term_count > 0 {
    term = term_count - 1
    raising_a_factor(first, second, exponent, term)
    crc.shift_bits_add(second, polynomial, exponent, term)
    crc.shift_bits_add(second, polynomial, term, exponent)
    crc.shift_bits_xor(
      partial_product(first, second, term),
      raised(second, term),
      polynomial,
      exponent,
    )
  }
}

proof fn multiplying_raises(checksum: u32, exponent: Int) {
  require 0 <= exponent
  claim partial_product(checksum, raised(one, exponent), 32) == raised(checksum, exponent)

  times_one(checksum, 32)
  raising_a_factor(checksum, one, exponent, 32)
}

proof fn register_is_linear(first: u32, second: u32, bytes: [u8], count: Int) {
  require 0 <= count <= bytes.size
  claim Crc.register_after(first ^ second, polynomial, bytes, count)
    == raised(first, 8 * count) ^ Crc.register_after(second, polynomial, bytes, count)

  if count > 0 {
    register_is_linear(first, second, bytes, count - 1)
    rest = Crc.register_after(second, polynomial, bytes, count - 1) ^ u32(bytes[count - 1])
    prove Crc.register_after(first ^ second, polynomial, bytes, count - 1) ^ u32(bytes[count - 1])
      == raised(first, 8 * (count - 1)) ^ rest
    crc.shift_bits_xor(raised(first, 8 * (count - 1)), rest, polynomial, 8)
    crc.shift_bits_add(first, polynomial, 8 * (count - 1), 8)
  }
}

// What a stretch of the bytes adds to the CRC of all that come before `end`.
pub spec fn share_of(bytes: [u8], from: Int, to: Int, end: Int) -> u32 {
  require 0 <= from <= to <= bytes.size

  raised(crc.crc32_of(0, bytes[from..to]), 8 * (end - to))
}

pub spec fn share_of_part(bytes: [u8], part: Int, part_size: Int, end: Int) -> u32 {
  opaque

  require 0 <= end <= bytes.size, 0 <= part_size, 0 <= part

  share_of(bytes, min(part * part_size, end), min((part + 1) * part_size, end), end)
}

pub spec fn are_shares(shares: [u32], bytes: [u8], part_size: Int, end: Int) -> Bool {
  require 0 <= end <= bytes.size, 0 < part_size

  shares.size * part_size >= end
    and every part, share in shares { share == share_of_part(bytes, part, part_size, end) }
}

pub fn add_up(shares: [u32], part_size: Size, end: Size) -> u32 {
  require part_size > 0
  claim every bytes: List<u8> {
    if end <= bytes.size and are_shares(shares, bytes, part_size, end) {
      result == crc.crc32_of(0, bytes[..end])
    }
  }

  var total = u32(0)
  proof crc.shift_bits_zero(polynomial, 8 * end)
  for part, share in shares {
    invariant every bytes: List<u8> {
      if end <= bytes.size and are_shares(shares, bytes, part_size, end) {
        total == share_of(bytes, 0, min(part * part_size, end), end)
      }
    }

    spec to = min((part + 1) * part_size, end)
    prove every bytes: List<u8> {
      if end <= bytes.size and are_shares(shares, bytes, part_size, end) {
        total ^ share == share_of(bytes, 0, to, end)
      }
    } by {
      shares_add_up(bytes, min(part * part_size, end), to, end)
    }

    total ^= share
  }

  total
}

proof fn shares_add_up(bytes: [u8], middle: Int, to: Int, end: Int) {
  require 0 <= middle <= to <= end <= bytes.size
  claim share_of(bytes, 0, middle, end) ^ share_of(bytes, middle, to, end)
    == share_of(bytes, 0, to, end)

  (first, second) = (bytes[..middle], bytes[middle..to])
  before = crc.crc32_of(0, first)
  register_is_linear(before, ~u32(0), second, second.size)
  prove crc.crc32_of(before, second) == raised(before, 8 * second.size) ^ crc.crc32_of(0, second)
  crc.shift_bits_xor(
    raised(before, 8 * second.size),
    crc.crc32_of(0, second),
    polynomial,
    8 * (end - to),
  )
  crc.shift_bits_add(before, polynomial, 8 * second.size, 8 * (end - to))
}
