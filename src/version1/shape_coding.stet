// Codes the shapes of a run of trees, each as a change to a recent one:
//
//   number  the age of the reference
//   bit     whether any clade is dropped, and if so, a bit for each clade of the reference
//   bit     whether any clade is added, and if so, the set of their ids
//
// A set is coded by halving the range of ids, and saying which halves have members. Each clade and
// each halving has its own odds, so the clades that often come and go are the cheapest.
import ../catalog { CladeId }
import ../format { Damaged }
import ../range_coder { NumberOdds, Odds }
import ./window { Change, Window }

// What the encoder and the decoder both know.
pub data Model {
  window: Window,
  age: NumberOdds = NumberOdds {},
  any_dropped: Odds = Odds {},
  any_added: [Odds; 2] = [Odds {}; 2],  // By whether any were dropped.
  is_dropped: List<Odds>,               // By clade.
  halvings: List<Halving>,              // By the first id of the upper half.
}

pub data Halving { has_lower: Odds = Odds {}, has_both: Odds = Odds {} }

pub fn Model.new(clade_count: Size) -> Model {
  Model {
    window: Window.new(clade_count),
    is_dropped: List.filled(clade_count, Odds {}),
    halvings: List.filled(clade_count, Halving {}),
  }
}

pub type Decoder { model: Model, coder: range_coder.Decoder }

pub fn Decoder.new(input: [u8], clade_count: Size) -> Decoder fails Damaged {
  if clade_count == 0 { fail Damaged {} }
  Decoder { model: Model.new(clade_count), coder: range_coder.Decoder.new(input) }
}

// Reads one more tree's shape, which `latest` then gives.
pub fn Decoder.advance(edit self) fails Damaged {
  age = @coder.number_below(edit @model.age, @model.window.reference_count())
  var change = Change { age, dropped: [], added: [] }

  any_dropped = @coder.bit(edit @model.any_dropped)
  if any_dropped {
    for clade in @model.window.shape(age) {
      if @coder.bit(edit @model.is_dropped[clade]) { change.dropped.push(clade) }
    }
  }

  if @coder.bit(edit @model.any_added[Int(any_dropped)]) {
    @read_set(edit change.added, 0, @model.halvings.size)
    if change.added.any(clade => @model.window.has(age, clade)) { fail Damaged {} }
  }

  @model.window.apply(change)
}

pub fn Decoder.latest(self) -> [CladeId] { @model.window.shape(0) }

// Returns the clades that only one of the latest two trees has.
pub fn Decoder.turnover(self) -> List<CladeId> {
  recent = @model.window
  if recent.shape(0) == recent.shape(1) { return [] }
  recent.shape(0).filter(id => not recent.has(1, id))
    + recent.shape(1).filter(id => not recent.has(0, id))
}

pub fn Decoder.finish(self) fails Damaged { @coder.finish() }

fn Decoder.read_set(edit self, edit ids: List<CladeId>, low: Size, high: Size) fails Damaged {
  if high - low == 1 {
    ids.push(u32(low))
    return
  }

  middle = (low + high) / 2
  has_lower = @coder.bit(edit @model.halvings[middle].has_lower)
  has_upper = not has_lower or @coder.bit(edit @model.halvings[middle].has_both)
  if has_lower { @read_set(edit ids, low, middle) }
  if has_upper { @read_set(edit ids, middle, high) }
}
