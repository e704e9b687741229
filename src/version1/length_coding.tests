import random
import ./writer { LengthEncoder }

type SmallId = u32 where it < 3

// Returns the size of the coded branches, having checked that they come back.
fn round_trip(branches: [(SmallId, Int)]) -> Size {
  var encoder = LengthEncoder.new(3)
  for (clade, length) in branches { encoder.put(clade, length) }
  bytes = encoder.finish()

  var decoder = Decoder.new(bytes, 3)
  for (clade, length) in branches { expect decoder.next(clade) == length }
  expect decoder.finish() succeeds
  bytes.size
}

test "decoding undoes encoding" (branches: List<(SmallId, Int)>) { _ = round_trip(branches) }

test "lengths that no float can hold come back exactly" (seed: Int) {
  extremes = [Int.min_value(), Int.max_value(), Int.max_value() - 1, (1 << 53) + 1, -1, 0]
  var rng = random.new(seed)
  _ = round_trip(List.filled_by(100, _ => (SmallId(0), extremes[rng.below(extremes.size)])))
}

// Three clades take turns, and their lengths are a million apart.
fn bits_per_length(variation: fn(Int) -> Int) -> F64 {
  branches = List.filled_by(6000, i => (SmallId(u32(i % 3)), i % 3 * 1_000_000 + variation(i % 3)))
  F64(8 * round_trip(branches)) / 6000.0
}

test "a length that its clade repeats is almost free" { expect bits_per_length(_ => 500) < 0.05 }

// A normal spread of 100 has an entropy of 8.69 bits. Predicting by the last length would cost
// 9.19.
test "lengths that are drawn afresh are predicted by their clade's mean" {
  var rng = random.new(1)
  expect bits_per_length(_ => (100.0 * rng.normal()).to_int_clamped()) < 9.1
}

test "lengths that drift are predicted by their clade's last" {
  var rng = random.new(1), walks = [0; 3]
  bits = bits_per_length(clade => {
    walks[clade] += (100.0 * rng.normal()).to_int_clamped()
    walks[clade]
  })

  expect bits < 9.1
}
