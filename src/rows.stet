// Codes trees in which most lengths are new. Each is a *row* of values, one for each place of a
// roster, and each value is coded as its miss from a prediction by the same clade's past.
//
// All that's known about the clades is kept in the order of their places, so a whole row is
// predicted, and learned from, with vector instructions.
//
// A value is *steady* if it's the last one in its place, give or take an error of rounding. It says
// nothing of how far its clade's values move, and would spoil their predictions. So a row may begin
// with a count and a set of places that are *held*. Each of those is predicted by its last value,
// with no noise, and isn't added to its clade's past.
import ./bit_stream { Noise, Reader, Writer, max_noise }
import ./format { Damaged }
import ./prediction { from_code, to_code }
import ./roster { Member, Move, Roster }

// An average moves by 1/2^rate of each miss. The rate grows from 0 as a clade is seen more often.
const max_rate = 4

// Rates and widths are kept in fractions of this size.
const one = 256

// What a clade's values have been.
data Past {
  mean: Int = 0,
  level: i32 = 0,     // The average width of its misses' codes.
  maturity: i32 = 0,  // Its rate.
}

pub type Rows {
  pub readonly roster: Roster,
  pub readonly values: List<Int> = [],  // The latest row.

  // These are by place too, and may be longer than a row.
  means: List<Int> = [],
  levels: List<i32> = [],
  maturities: List<i32> = [],
  codes: List<u64> = [],
  last_codes: List<u64> = [],
  noises: List<Noise> = [],

  held: List<u32> = [],
  held_pasts: List<(Past, u64)> = [],  // With each one's last code.

  // By member, the run in which it last left its place, and its past.
  absent: List<(Int, Past)> = [],
  run: Int = 0,
  pub readonly first_noise: Noise = 0,  // For a clade with no past, whose prediction is 0.

  // A limit on the means' rates. Values that drift are best predicted by the last one, at a rate of
  // 0. They show themselves by misses that keep their sign from one row to the next.
  inertia: Int = 0,
}

pub fn Rows.new() -> Rows { Rows { roster: Roster.new() } }

// Allows for the members below this number.
pub fn Rows.admit(edit self, member_count: Size) {
  @roster.admit(member_count)
  @absent.grow_to(member_count, (0, Past {}))
}

// Forgets every clade's past, so that a run of rows can be decoded by itself.
pub fn Rows.restart(edit self, members: [Member], first_noise: Noise) {
  @roster.restart(members)
  @run += 1
  @first_noise = first_noise
  @inertia = max_rate * one
  @make_room(members.size)
  @values.fill(0)
  @last_codes.fill(0)
  @means.fill(0)
  @levels.fill(i32(first_noise * one))
  @maturities.fill(0)
}

fn Rows.make_room(edit self, size: Size) {
  if @values.size >= size { return }
  @values.grow_to(size, 0)
  @means.grow_to(size, 0)
  @levels.grow_to(size, 0)
  @maturities.grow_to(size, 0)
  @codes.grow_to(size, 0)
  @last_codes.grow_to(size, 0)
  @noises.grow_to(size, 0)
}

// Changes the roster, and tells `on_move` of each move.
pub inline fn Rows.turn_over(edit self, turnover: [Member], on_move: fn(Move, u32, Member)) {
  @make_room(@roster.members.size + turnover.size)
  @roster.turn_over(turnover, (move, place, member) => match move {
    :leave => {
      on_move(:leave, place, member)
      @absent[member] =
        (@run, Past { mean: @means[place], level: @levels[place], maturity: @maturities[place] })
    }
    :enter => {
      (run, kept) = @absent[member]
      past = if run == @run { kept } else { Past { level: i32(@first_noise * one) } }
      @means[place] = past.mean
      @levels[place] = past.level
      @maturities[place] = past.maturity
      on_move(:enter, place, member)
    }
  })
}

// The number that's written for each value of a row, and how much of it is noise.
spec fn Rows.codes_of(self, row: [Int]) -> [u64] {
  range_list(0, row.size).map(place => to_code(row[place], @means.get(place) else 0))
}

spec fn Rows.expected_noises(self) -> [Noise] {
  range_list(0, @roster.members.size).map(place => noise_at(@levels.get(place) else 0))
}

// The first half of the row goes in one stream, and the rest in the other.
pub simd fn Rows.put(edit self, row: [Int], edit first: Writer, edit second: Writer) {
  require row.size == @roster.members.size
  claim @values[..row.size] == row
  claim bit_stream.are_halves_added(
    old first,
    first,
    old second,
    second,
    (old self).codes_of(row),
    (old self).expected_noises(),
  )

  @predict_noises()
  means = @means[..row.size]
  edit codes = @codes[..row.size]
  for i, value in row { codes[i] = to_code(value, means[i]) }

  prove codes == (old self).codes_of(row)
  half = row.size / 2
  first.rice_each(codes[..half], @noises[..half])
  second.rice_each(codes[half..], @noises[half..row.size])
  @learn()
}

// Reads the next row into `values`.
pub fn Rows.read(edit self, edit first: Reader, edit second: Reader) {
  // A row comes back from what `put` wrote, if the clades' pasts are the same as they were then.
  claim every row: List<Int> {
    (codes, noises) = ((old self).codes_of(row), (old self).expected_noises())
    if bit_stream.are_at_halves(old first, old second, codes, noises) {
      succeeds and @values[..row.size] == row
    }
  }

  size = @roster.members.size
  @predict_noises()
  bit_stream.read_halves(edit first, edit second, @noises[..size], edit @codes[..size])
  @learn()
}

// How many of a row's values are steady, and about how many bits it would save to hold them.
pub data Steadiness { count: Int = 0, saving: Int = 0 }

pub simd fn Rows.steadiness(self, row: [Int]) -> Steadiness {
  (values, levels) = (@values[..row.size], @levels[..row.size])
  var count = 0, noise_total = 0
  for i, value in row {
    noise = noise_at(levels[i])
    steady = Int(is_steady(value, values[i], noise))
    count = count +% steady
    noise_total = noise_total +% (noise & -steady)
  }

  // The set takes up to a bit for each place.
  Steadiness { count, saving: max(noise_total - row.size, 0) }
}

// One unit is only taken for an error of rounding if the clade's values move much further.
inline fn is_steady(value: Int, last: Int, noise: Noise) -> Bool {
  to_code(value, last) <= if noise > 4 { 2 } else { 0 }
}

// Writes a row that begins with its held places. They're the steady ones, or else there are none.
pub fn Rows.put_held(edit self, row: [Int], holds: Bool, edit first: Writer, edit second: Writer) {
  @held.clear()
  if holds {
    for place, value in row {
      if is_steady(value, @values[place], noise_at(@levels[place])) { @held.push(u32(place)) }
    }
  }

  first.rice(u64(@held.size), 0)
  first.set(@held, row.size)
  @hold()
  @put(row, edit first, edit second)
  @release()
}

pub fn Rows.read_held(edit self, edit first: Reader, edit second: Reader) fails Damaged {
  size = @roster.members.size
  count = first.rice(0)
  if count > size { fail Damaged {} }
  first.set(Size(count), size, edit @held)
  @hold()
  @read(edit first, edit second)
  @release()
}

fn Rows.hold(edit self) {
  @held_pasts.clear()
  for i in 0..@held.size {
    place = @held[i]
    past = Past { mean: @means[place], level: @levels[place], maturity: @maturities[place] }
    @held_pasts.push((past, @last_codes[place]))
    @means[place] = @values[place]
    @levels[place] = 0
  }
}

fn Rows.release(edit self) {
  for i in 0..@held.size {
    place = @held[i]
    (past, last_code) = @held_pasts[i]
    @means[place] = past.mean
    @levels[place] = past.level
    @maturities[place] = past.maturity
    @last_codes[place] = last_code
  }
}

simd fn Rows.predict_noises(edit self) {
  claim @noises[..@roster.members.size] == @expected_noises()

  levels = @levels[..@roster.members.size]
  edit noises = @noises[..levels.size]
  for i, level in levels { noises[i] = noise_at(level) }
}

inline fn noise_at(level: i32) -> Noise { ((Int(level) + one / 4) >> 8).clamp(0, max_noise) }

// Works out the row from its codes, and adds it to each clade's past.
simd fn Rows.learn(edit self) {
  claim @roster.members.size <= @values.size
  claim every place in 0..@roster.members.size {
    @values[place] == from_code(@codes[place], (old @means)[place])
  }

  size = @roster.members.size
  codes = @codes[..size]
  edit values = @values[..size]
  edit means = @means[..size]
  edit levels = @levels[..size]
  edit maturities = @maturities[..size]
  edit last_codes = @last_codes[..size]
  max_mean_rate = i32(@inertia / one)
  var sign_changes = u64(0)
  for i, code in codes {
    miss = from_code(code, 0)
    maturity = maturities[i]
    rate = (maturity >> 8) & 7
    values[i] = means[i] +% miss
    means[i] = means[i] +% (miss >> (min(rate, max_mean_rate) & 7))

    // A first code is the whole value, so the misses to come are taken to be a few bits narrower.
    width = i32(code.bit_width()) - if maturity == 0 { 3 } else { 0 }
    levels[i] = levels[i] +% ((width * one -% levels[i]) >> rate)
    maturities[i] = maturity +% ((max_rate * one + one / 4 -% maturity) >> 2)
    sign_changes = sign_changes +% ((code ^ last_codes[i]) & 1)
    last_codes[i] = code
  }

  // With a good rate, a little over half of the misses change their sign.
  share = 1024 * Int(sign_changes) / max(size, 1)
  @inertia = (@inertia + share - 520).clamp(0, (max_rate + 1) * one - 1)
}
