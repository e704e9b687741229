// Predicts a branch's length from the past of the clade below it.
//
// Floats only steer the prediction. A decoder repeats the same steps and gets the same bits, and
// the difference from the prediction is an integer, so no length is ever rounded. Every version of
// the format depends on every step.
import ./range_coder { BitCount }

// A clade's averages weigh about this many of its latest lengths.
const memory = 32
const weights: List<F64> = List.filled_by(memory + 1, seen => 1.0 / F64(seen + 1))
const full_pull = 32

// What a clade's lengths have been, leaving out repeats.
pub type History {
  pub readonly seen: Seen = 0,
  pub readonly last: Int = 0,
  mean: F64 = 0.0,
  mean_miss: F64 = 0.0,  // How far off the predictions have been.

  // How far the prediction moves from the last length toward the mean. Lengths that drift are best
  // predicted with no pull, and lengths that are drawn afresh for each tree with a full one.
  pull: Pull = full_pull / 2,
}

pub type Seen = u8 where it <= memory
type Pull = u8 where it <= full_pull

pub fn History.new() -> History { History {} }

pub fn History.starting_at(length: Int) -> History {
  History { seen: 1, last: length, mean: F64(length), mean_miss: F64(length).abs() / 4.0 }
}

pub fn History.prediction(self) -> Int {
  @last +% ((@mean - F64(@last)) * (F64(@pull) / F64(full_pull))).to_int_clamped()
}

// Returns how many low bits of the next miss are likely to be noise.
pub fn History.noise_bits(self) -> BitCount { u64(@mean_miss.to_int_clamped(0)).bit_width() }

// The misses of a young history vary more, so each stage of its growth has its own odds.
pub fn History.stage(self) -> Int { u64(@seen).bit_width() }

pub fn History.learn(edit self, length: Int, prediction: Int) {
  miss = F64(length -% prediction)
  pulled_too_little = miss * (@mean - F64(@last)) > 0.0
  @pull = u8((Int(@pull) + 2 * Int(pulled_too_little) - 1).clamp(0, full_pull))

  weight = weights[@seen]
  @mean += (F64(length) - @mean) * weight
  @mean_miss += (miss.abs() - @mean_miss) * weight
  @last = length
  if @seen < memory { @seen += 1 }
}

// Numbers the differences 0, -1, 1, -2… as 0, 1, 2, 3… The subtraction wraps, so that any length
// can be reached from any prediction.
pub fn to_code(length: Int, prediction: Int) -> u64 {
  claim from_code(result, prediction) == length by bits

  difference = length -% prediction
  (u64.wrap(difference) <<% 1) ^ u64.wrap(difference >> 63)
}

pub fn from_code(code: u64, prediction: Int) -> Int {
  prediction +% Int.wrap((code >> 1) ^ (u64(0) -% (code & 1)))
}
