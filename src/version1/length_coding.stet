// Codes branch lengths, predicting each from the past of the clade below the branch.
//
// A clade's first length is coded as it is. After that, one bit says whether it repeats its last
// length, and if it doesn't, a number says how far it is from the prediction.
import ../catalog { CladeId }
import ../prediction { History, from_code, to_code }
import ../range_coder { Damaged, NumberOdds, Odds }

// What the encoder and the decoder both know.
type Model {
  histories: List<History>,  // By clade.
  root_has_length: Odds = Odds {},
  first_length: NumberOdds = NumberOdds {},
  recent_repeats: RecentRepeats = 0,
  is_repeat: [Odds; 8] = [Odds {}; 8],         // By `recent_repeats`.
  miss: [NumberOdds; 7] = [NumberOdds {}; 7],  // By the history's stage.
}

// One bit for each of the last three branches.
type RecentRepeats = Int where 0 <= it < 8

fn Model.new(clade_count: Size) -> Model {
  Model { histories: List.filled(clade_count, History.new()) }
}

fn after(recent: RecentRepeats, is_repeat: Bool) -> RecentRepeats {
  (2 * recent + Int(is_repeat)) % 8
}

pub type Encoder { model: Model, coder: range_coder.Encoder }

pub fn Encoder.new(clade_count: Size) -> Encoder {
  Encoder { model: Model.new(clade_count), coder: range_coder.Encoder.new() }
}

pub fn Encoder.put(edit self, clade: CladeId, length: Int) {
  edit history = @model.histories[clade]
  if history.seen == 0 {
    @coder.number(edit @model.first_length, to_code(length, 0))
    history = History.starting_at(length)
    return
  }

  is_repeat = length == history.last
  @coder.bit(edit @model.is_repeat[@model.recent_repeats], is_repeat)
  @model.recent_repeats = after(@model.recent_repeats, is_repeat)
  if is_repeat { return }

  predicted = history.prediction()
  code = to_code(length, predicted)
  @coder.number(edit @model.miss[history.stage()], code, history.noise_bits())
  history.learn(length, predicted)
}

// Only a root may go without a length.
pub fn Encoder.put_root(edit self, clade: CladeId, length: Int?) {
  @coder.bit(edit @model.root_has_length, length is not none)
  if length is some(given) { @put(clade, given) }
}

pub fn Encoder.finish(take self) -> List<u8> { @coder.finish() }

pub type Decoder { model: Model, coder: range_coder.Decoder }

pub fn Decoder.new(input: [u8], clade_count: Size) -> Decoder fails Damaged {
  Decoder { model: Model.new(clade_count), coder: range_coder.Decoder.new(input) }
}

pub fn Decoder.next(edit self, clade: CladeId) -> Int fails Damaged {
  edit history = @model.histories[clade]
  if history.seen == 0 {
    history = History.starting_at(from_code(@coder.number(edit @model.first_length), 0))
    return history.last
  }

  is_repeat = @coder.bit(edit @model.is_repeat[@model.recent_repeats])
  @model.recent_repeats = after(@model.recent_repeats, is_repeat)
  if is_repeat { return history.last }

  predicted = history.prediction()
  code = @coder.number(edit @model.miss[history.stage()], history.noise_bits())
  length = from_code(code, predicted)
  history.learn(length, predicted)
  length
}

pub fn Decoder.next_root(edit self, clade: CladeId) -> Int? fails Damaged {
  if @coder.bit(edit @model.root_has_length) { @next(clade) } else { none }
}

pub fn Decoder.finish(self) fails Damaged { @coder.finish() }
