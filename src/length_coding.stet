// Codes branch lengths, predicting each from the past of the clade below the branch.
//
// A clade's first length is coded as it is. After that, one bit says whether it repeats its last
// length, and if it doesn't, a number says how far it is from the prediction.
//
// Floats only steer the prediction. The decoder repeats the same steps and gets the same bits, and
// the difference from the prediction is an integer, so no length is ever rounded.
import ./catalog { CladeId }
import ./range_coder { BitCount, Damaged, NumberOdds, Odds }

// A clade's averages weigh about this many of its latest lengths.
const memory = 32
const weights: List<F64> = List.filled_by(memory + 1, seen => 1.0 / F64(seen + 1))
const full_pull = 32

// What a clade's lengths have been, leaving out repeats.
type History {
  seen: Seen = 0,
  last: Int = 0,
  mean: F64 = 0.0,
  mean_miss: F64 = 0.0,  // How far off the predictions have been.

  // How far the prediction moves from the last length toward the mean. Lengths that drift are best
  // predicted with no pull, and lengths that are drawn afresh for each tree with a full one.
  pull: Pull = full_pull / 2,
}

type Seen = u8 where it <= memory
type Pull = u8 where it <= full_pull

fn History.starting_at(length: Int) -> History {
  History { seen: 1, last: length, mean: F64(length), mean_miss: F64(length).abs() / 4.0 }
}

fn History.prediction(self) -> Int {
  @last +% ((@mean - F64(@last)) * (F64(@pull) / F64(full_pull))).to_int_clamped()
}

// Returns how many low bits of the next miss are likely to be noise.
fn History.noise_bits(self) -> BitCount { u64(@mean_miss.to_int_clamped(0)).bit_width() }

// The misses of a young history vary more, so each stage of its growth has its own odds.
fn History.stage(self) -> Int { u64(@seen).bit_width() }

fn History.learn(edit self, length: Int, prediction: Int) {
  miss = F64(length -% prediction)
  pulled_too_little = miss * (@mean - F64(@last)) > 0.0
  @pull = u8((Int(@pull) + 2 * Int(pulled_too_little) - 1).clamp(0, full_pull))

  weight = weights[@seen]
  @mean += (F64(length) - @mean) * weight
  @mean_miss += (miss.abs() - @mean_miss) * weight
  @last = length
  if @seen < memory { @seen += 1 }
}

// Numbers the differences 0, -1, 1, -2… as 0, 1, 2, 3… The subtraction wraps, so that any length
// can be reached from any prediction.
fn to_code(length: Int, prediction: Int) -> u64 {
  claim from_code(result, prediction) == length by bits

  difference = length -% prediction
  (u64.wrap(difference) <<% 1) ^ u64.wrap(difference >> 63)
}

fn from_code(code: u64, prediction: Int) -> Int {
  prediction +% Int.wrap((code >> 1) ^ (u64(0) -% (code & 1)))
}

// What the encoder and the decoder both know.
type Model {
  histories: List<History>,  // By clade.
  root_has_length: Odds = Odds {},
  first_length: NumberOdds = NumberOdds {},
  recent_repeats: RecentRepeats = 0,
  is_repeat: [Odds; 8] = [Odds {}; 8],         // By `recent_repeats`.
  miss: [NumberOdds; 7] = [NumberOdds {}; 7],  // By the history's stage.
}

// One bit for each of the last three branches.
type RecentRepeats = Int where 0 <= it < 8

fn Model.new(clade_count: Size) -> Model {
  Model { histories: List.filled(clade_count, History {}) }
}

fn after(recent: RecentRepeats, is_repeat: Bool) -> RecentRepeats {
  (2 * recent + Int(is_repeat)) % 8
}

pub type Encoder { model: Model, coder: range_coder.Encoder }

pub fn Encoder.new(clade_count: Size) -> Encoder {
  Encoder { model: Model.new(clade_count), coder: range_coder.Encoder.new() }
}

pub fn Encoder.put(edit self, clade: CladeId, length: Int) {
  edit history = @model.histories[clade]
  if history.seen == 0 {
    @coder.number(edit @model.first_length, to_code(length, 0))
    history = History.starting_at(length)
    return
  }

  is_repeat = length == history.last
  @coder.bit(edit @model.is_repeat[@model.recent_repeats], is_repeat)
  @model.recent_repeats = after(@model.recent_repeats, is_repeat)
  if is_repeat { return }

  prediction = history.prediction()
  code = to_code(length, prediction)
  @coder.number(edit @model.miss[history.stage()], code, history.noise_bits())
  history.learn(length, prediction)
}

// Only a root may go without a length.
pub fn Encoder.put_root(edit self, clade: CladeId, length: Int?) {
  @coder.bit(edit @model.root_has_length, length is not none)
  if length is some(given) { @put(clade, given) }
}

pub fn Encoder.finish(take self) -> List<u8> { @coder.finish() }

pub type Decoder { model: Model, coder: range_coder.Decoder }

pub fn Decoder.new(input: [u8], clade_count: Size) -> Decoder fails Damaged {
  Decoder { model: Model.new(clade_count), coder: range_coder.Decoder.new(input) }
}

pub fn Decoder.next(edit self, clade: CladeId) -> Int fails Damaged {
  edit history = @model.histories[clade]
  if history.seen == 0 {
    history = History.starting_at(from_code(@coder.number(edit @model.first_length), 0))
    return history.last
  }

  is_repeat = @coder.bit(edit @model.is_repeat[@model.recent_repeats])
  @model.recent_repeats = after(@model.recent_repeats, is_repeat)
  if is_repeat { return history.last }

  prediction = history.prediction()
  code = @coder.number(edit @model.miss[history.stage()], history.noise_bits())
  length = from_code(code, prediction)
  history.learn(length, prediction)
  length
}

pub fn Decoder.next_root(edit self, clade: CladeId) -> Int? fails Damaged {
  if @coder.bit(edit @model.root_has_length) { @next(clade) } else { none }
}

pub fn Decoder.finish(self) fails Damaged { @coder.finish() }
