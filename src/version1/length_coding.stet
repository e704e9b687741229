// Codes branch lengths, predicting each from the past of the clade below the branch.
//
// A clade's first length is coded as it is. After that, one bit says whether it repeats its last
// length, and if it doesn't, a number says how far it is from the prediction.
import ../catalog { CladeId }
import ../format { Damaged }
import ../prediction { History, from_code, to_code }
import ../range_coder { NumberOdds, Odds }

// What the encoder and the decoder both know.
pub data Model {
  histories: List<History>,  // By clade.
  root_has_length: Odds = Odds {},
  first_length: NumberOdds = NumberOdds {},
  recent_repeats: RecentRepeats = 0,
  is_repeat: [Odds; 8] = [Odds {}; 8],         // By `recent_repeats`.
  miss: [NumberOdds; 7] = [NumberOdds {}; 7],  // By the history's stage.
}

// One bit for each of the last three branches.
pub type RecentRepeats = Int where 0 <= it < 8

pub fn Model.new(clade_count: Size) -> Model {
  Model { histories: List.filled(clade_count, History.new()) }
}

pub fn after(recent: RecentRepeats, is_repeat: Bool) -> RecentRepeats {
  (2 * recent + Int(is_repeat)) % 8
}

pub type Decoder { model: Model, coder: range_coder.Decoder }

pub fn Decoder.new(input: [u8], clade_count: Size) -> Decoder fails Damaged {
  Decoder { model: Model.new(clade_count), coder: range_coder.Decoder.new(input) }
}

pub fn Decoder.next(edit self, clade: CladeId) -> Int fails Damaged {
  edit history = @model.histories[clade]
  if history.seen == 0 {
    history = History.starting_at(from_code(@coder.number(edit @model.first_length), 0))
    return history.last
  }

  is_repeat = @coder.bit(edit @model.is_repeat[@model.recent_repeats])
  @model.recent_repeats = after(@model.recent_repeats, is_repeat)
  if is_repeat { return history.last }

  predicted = history.prediction()
  code = @coder.number(edit @model.miss[history.stage()], history.noise_bits())
  length = from_code(code, predicted)
  history.learn(length, predicted)
  length
}

pub fn Decoder.next_root(edit self, clade: CladeId) -> Int? fails Damaged {
  if @coder.bit(edit @model.root_has_length) { @next(clade) } else { none }
}

pub fn Decoder.finish(self) fails Damaged { @coder.finish() }
