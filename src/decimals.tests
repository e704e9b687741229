import big { Integer }
import random

// Says what a word comes back as. A star marks one that rounding changed.
fn reprint(word: Str, places: Places) -> Text {
  var digits = List<u8>(), text = List<u8>()
  rounded = read(word, places, edit digits) catch e { return e.name }
  print(rounded.units, places, edit text)
  text.utf8_lossy() + if rounded.is_changed { "*" } else { "" }
}

test reprint {
  "5", 0                           => "5"
  "+5.", 2                         => "5.00"
  "-.5", 1                         => "-0.5"
  "2.5E-4", 5                      => "0.00025"
  "1e+02", 0                       => "100"
  "1.2500", 2                      => "1.25"
  "1.005", 2                       => "1.01*"
  "1.00499999999999999999999", 2   => "1.00*"
  "-0.125", 2                      => "-0.13*"
  "-4E-3", 2                       => "0.00*"
  "-0.0", 2                        => "0.00"
  "9.995", 2                       => "10.00*"
  "5e-19", 18                      => "0.000000000000000001*"
  "5e-20", 18                      => "0.000000000000000000*"
  "9.223372036854775807", 18       => "9.223372036854775807"
  "9.2233720368547758075", 18      => "too_large"
  "-9.2233720368547758084", 18     => "-9.223372036854775808*"
  "-9.2233720368547758085", 18     => "too_large"
  "18446744073709551615.5", 0      => "too_large"
  "9e18", 0                        => "9000000000000000000"
  "1e19", 0                        => "too_large"
  "1e99999999999999999999", 0      => "too_large"
  "0e99999999999999999999", 2      => "0.00"
  "1e-99999999999999999999", 2     => "0.00*"
  "1e0000000000000000000000002", 0 => "100"
}

test "each part may have any number of digits" {
  zeros = "0".repeat(5000)
  expect reprint("{zeros}1.5{zeros}", 1) == "1.5"
  expect reprint("0.{zeros}15e5001", 1) == "1.5"
  expect reprint("15{zeros}1e-{zeros}5002", 1) == "1.5*"
}

test "other words aren't numbers" {
  word = each("", "-", ".", "-.", "e5", ".e5", "1e", "1e+", "1e1.5", "1.2.3", "--1", "1e--1", "1-")
  expect reprint(word, 3) == "not_a_number" and not is_number(word)
  expect not is_number(each("inf", "NaN", "0x10", "1_000", "1d5", "1f", "1e5x"))
  expect is_number("1e99") and is_number("0.5")
}

// Works out the answer by long division, as a fraction of whole numbers.
fn plain_reprint(sign: Str, whole: Str, fraction: Str, exponent: Int, places: Places) -> Text {
  ten = Integer.from_int(10)
  digits = Integer.parse_decimal(whole + fraction) else panic("they're digits")
  top = digits.mul(ten.pow(places + max(exponent, 0)))
  bottom = ten.pow(fraction.size + max(-exponent, 0))
  size = top.mul_int(2).add(bottom).div_rounded(bottom.mul_int(2), :floor) else panic("it isn't 0")
  if (if sign == "-" { size.neg() } else { size }).to_int() is none { return "too_large" }

  text = size.decimal().pad_start(places + 1, '0')
  minus = if sign == "-" and not size.is_zero() { "-" } else { "" }
  point = if places > 0 { "." } else { "" }
  star = if size.mul(bottom) == top { "" } else { "*" }
  "{minus}{text[..text.size - places]}{point}{text[text.size - places..]}{star}"
}

// Some runs have only the digits that make ties and carries.
fn random_digits(edit rng: random.Rng) -> Text {
  symbols = ["0123456789", "0", "9", "05", "0459"][rng.below(5)]
  List
    .filled_by(rng.below(1 + rng.below(25)), _ => "{Char(symbols[rng.below(symbols.size)])}")
    .join("")
}

test "a decimal is rounded as long division rounds it" (seed: Int, places: Places) {
  var rng = random.new(seed)
  for _ in 0..100 {
    sign = ["", "+", "-"][rng.below(3)]
    (whole, fraction) = (random_digits(edit rng), random_digits(edit rng))
    if whole == "" and fraction == "" { continue }

    point = if fraction != "" or rng.chance(0.5) { "." } else { "" }
    exponent = if rng.chance(0.3) { 0 } else { rng.below(60) - 40 }
    suffix = if exponent != 0 { "{["e", "E"][rng.below(2)]}{exponent}" } else { "" }
    expect reprint("{sign}{whole}{point}{fraction}{suffix}", places)
      == plain_reprint(sign, whole, fraction, exponent, places)
  }
}

test "a printed length is read back unchanged" (units: Int, places: Places) {
  var digits = List<u8>(), text = List<u8>()
  print(units, places, edit text)
  expect read(text, places, edit digits) == Rounded { units, is_changed: false }
}
