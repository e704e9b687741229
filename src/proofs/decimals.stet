// What rounding should give, and why looking at one dropped digit gives it.
part of decimals

spec fn are_digits(text: [u8]) -> Bool {
  every byte in text { '0' <= byte <= '9' }
}

spec fn value(digits: [u8]) -> Int { value_of_digits(digits, 10) }

// This is 1 for a negative power.
spec fn ten_to(power: Int) -> Int { 10.power(power) }

// Takes the digits times 10^exponent as a fraction, adds a half to it, and drops what's left over.
spec fn nearest(is_negative: Bool, digits: [u8], exponent: Int) -> Int {
  (top, bottom) = (value(digits) * ten_to(exponent), ten_to(-exponent))
  size = (2 * top + bottom) / (2 * bottom)
  if is_negative { -size } else { size }
}

spec fn is_whole(digits: [u8], exponent: Int) -> Bool { value(digits) % ten_to(-exponent) == 0 }

// The size that `round` works out, if there's room for it.
spec fn by_digits(digits: [u8], exponent: Int) -> Int {
  kept = min(max(digits.size + exponent, 0), digits.size)
  goes_up = digits.get(digits.size + exponent) is some(byte) and byte >= '5'
  value(digits[..kept]) * ten_to(exponent) + Int(goes_up)
}

proof fn one_digit_decides(digits: [u8], exponent: Int, kept: Int) {
  require are_digits(digits), kept == min(max(digits.size + exponent, 0), digits.size)
  claim nearest(false, digits, exponent) == by_digits(digits, exponent)
  claim is_whole(digits, exponent) == every byte in digits[kept..] { byte == '0' }

  if exponent >= 0 { return }
  dropped = digits[kept..]
  value_in_parts(digits, kept)
  value_is_bounded(dropped)
  if digits.size + exponent < 0 {
    powers_grow(digits.size, -exponent - 1)
  } else {
    value_in_parts(dropped, 1)
    value_is_bounded(dropped[1..])
    prove (2 * value(dropped) >= ten_to(-exponent)) == (digits[kept] >= '5')
  }
}

proof fn value_in_parts(digits: [u8], at: Int) {
  require 0 <= at <= digits.size
  decreases digits.size
  claim value(digits) == value(digits[..at]) * ten_to(digits.size - at) + value(digits[at..])

  if at < digits.size { value_in_parts(digits[..digits.size - 1], at) }
}

proof fn value_is_bounded(digits: [u8]) {
  require are_digits(digits)
  decreases digits.size
  claim value(digits) < ten_to(digits.size)
  claim (value(digits) == 0) == every byte in digits { byte == '0' }

  if digits.size > 0 { value_is_bounded(digits[..digits.size - 1]) }
}

proof fn powers_grow(low: Int, high: Int) {
  require low <= high
  decreases high - low
  claim ten_to(low) <= ten_to(high)

  if low < high { powers_grow(low, high - 1) }
}

proof fn large_powers_never_fit(power: Int) {
  claim if power > 18 { ten_to(power) >= 10_000_000_000_000_000_000 }
}
