import random

type Item = bit(Bool) | raw(u64, BitCount) | number(u64, BitCount)

fn expect_round_trip(items: [Item]) {
  var encoder = Encoder.new(), odds = Odds {}, number_odds = NumberOdds {}
  for item in items {
    match item {
      :bit(bit) => encoder.bit(edit odds, bit)
      :raw(value, count) => encoder.raw_bits(value, count)
      :number(value, noise_bits) => encoder.number(edit number_odds, value, noise_bits)
    }
  }

  bytes = encoder.finish()
  var decoder = Decoder.new(bytes)
  (odds, number_odds) = (Odds {}, NumberOdds {})
  for item in items {
    match item {
      :bit(bit) => expect decoder.bit(edit odds) == bit
      :raw(value, count) => expect decoder.raw_bits(count) == i128(value) % (i128(1) << count)
      :number(value, noise_bits) => expect decoder.number(edit number_odds, noise_bits) == value
    }
  }

  expect decoder.finish() succeeds
}

test "decoding undoes encoding" (items: List<Item>) { expect_round_trip(items) }

test "the smallest and largest number of every width, with every amount of noise" {
  var items = List<Item>()
  for shift in 0..64 {
    for noise_bits in 0..=64 {
      items.push(:number(u64(1) << shift, noise_bits))
      items.push(:number(u64.max_value() >> shift, noise_bits))
    }
  }

  expect_round_trip(items)
}

test "a surprise after a long run of either answer" {
  usual = each(false, true)
  expect_round_trip(List<Item>.filled(20_000, :bit(usual)) + [:bit(not usual), :bit(usual)])
}

test "a carry runs through full bytes" {
  var bytes: List<u8> = [7, 1, 0xff, 0xff]
  carry(edit bytes)
  expect bytes == [7, 2, 0, 0]
}

test "skewed choices cost little more than their entropy" {
  var rng = random.new(1), encoder = Encoder.new(), odds = Odds {}
  for _ in 0..80_000 { encoder.bit(edit odds, rng.chance(0.05)) }

  // At 0.286 bits each, the ideal is 2,864 bytes.
  expect encoder.finish().size < 3000
}

test "any bytes end in a failure, and not in a panic" (bytes: List<u8>, noise_bits: BitCount) {
  expect read_forever(bytes, noise_bits) fails Damaged {}
}

fn read_forever(bytes: [u8], noise_bits: BitCount) {
  var decoder = Decoder.new(bytes), odds = NumberOdds {}
  loop { _ = decoder.number(edit odds, noise_bits) }
}
