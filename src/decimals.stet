// Reads and prints decimal lengths. Everywhere else a length is an integer, which counts *units* of
// its last place. No float is involved, so a length is rounded just once.

part proofs/decimals

pub type Places = Int where 0 <= it <= 18

pub type Refusal = not_a_number | too_large

pub data Rounded { units: Int, is_changed: Bool }

const digit = ascii_set("0123456789")

// Reads a word such as `5.`, `-.5` or `2.5E-4`. `digits` is scratch space.
pub fn read(word: [u8], places: Places, edit digits: List<u8>) -> Rounded fails Refusal {
  (is_negative, unsigned) = split_sign(word)
  point = unsigned.skip(0, digit)
  start = point + Int(unsigned.get(point) == '.')
  end = unsigned.skip(start, digit)
  digits.clear()
  digits.extend(unsigned[..point])
  digits.extend(unsigned[start..end])
  if digits.is_empty() { fail Refusal.not_a_number }

  exponent = read_exponent(unsigned[end..]) else fail Refusal.not_a_number
  round(is_negative, digits, exponent + places - (end - start)) else fail Refusal.too_large
}

// Whether the word is a decimal of any size.
pub fn is_number(word: [u8]) -> Bool {
  var digits = List<u8>()
  _ = read(word, 0, edit digits) catch e { return e is :too_large }
  true
}

fn split_sign(text: [u8]) -> (Bool, [u8]) {
  (text.first() == '-', text[Int(text.first() is some('-' | '+'))..])
}

// An exponent is cut down to 2^56. That's far more than any word has digits, so the length is
// still zero or too large.
fn read_exponent(text: [u8]) -> Int? {
  letter = text.first() else return 0
  if letter is not 'e' | 'E' { return none }
  (is_negative, digits) = split_sign(text[1..])
  size = try digits.parse_size_clamped()
  if is_negative { -size } else { size }
}

// Rounds the digits times 10^exponent to an integer, with a half going away from zero. Returns none
// if that doesn't fit.
fn round(is_negative: Bool, digits: [u8], exponent: Int) -> Rounded? {
  proved require are_digits(digits)
  claim (result is none)
    == not Int.min_value() <= nearest(is_negative, digits, exponent) <= Int.max_value()
  claim if result is some(rounded) {
    rounded.units == nearest(is_negative, digits, exponent)
      and rounded.is_changed == not is_whole(digits, exponent)
  }

  kept = (digits.size + exponent).clamp(0, digits.size)
  proof one_digit_decides(digits, exponent, kept)
  proof large_powers_never_fit(exponent)
  var magnitude = i128(if kept == 0 { 0 } else { try digits[..kept].parse_digits_u64(10) })
  if exponent > 0 and magnitude > 0 {
    if exponent > 18 { return none }
    magnitude *= 10.pow(exponent)
  }

  if digits.get(digits.size + exponent) is some(first_dropped) and first_dropped >= '5' {
    magnitude += 1
  }

  Rounded {
    units: try Int.of(if is_negative { -magnitude } else { magnitude }),
    is_changed: digits.skip(kept, "0") < digits.size,
  }
}

// Appends a length with exactly this many places, and a digit before any point.
pub fn print(units: Int, places: Places, edit text: List<u8>) {
  first_digit = text.size + Int(units < 0)
  text.extend_number(units, 10)
  if places == 0 { return }

  while text.size - first_digit <= places { text.insert(first_digit, '0') }
  text.insert(text.size - places, '.')
}
