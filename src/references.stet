// The shapes of the latest trees, and the choice of one to describe the next tree against.
//
// Most clades are in all the recent trees, or in none, and play no part in that choice. So only a
// clade that has lately come or gone has a *seat*, and a shape is a bit for each seat. The bit says
// whether the clade has come or gone an odd number of times since it was seated.
import masks

part seat_bits, proofs/references

pub const capacity = 64

pub type Age = Int where 0 <= it < capacity

// The clades that are dropped from a reference or added to it. Both lists are in rising order.
pub data Change {
  age: Age = 0,  // Which tree is the reference. The latest is 0.
  seats: List<u32> = [],
  unseated: List<u32> = [],  // Clades that have no seat yet.
}

pub spec fn Change.size(self) -> Int { @seats.size + @unseated.size }

// It starts with trees that have no clades, so that the first real tree has a reference too.
pub type References {
  columns: List<Column> = [],
  latest: Age = 0,  // The latest tree's place in the ring.
  pub readonly seated: List<u32> = [],
  seat_of: List<u32> = [],  // By clade. It only counts if `seated` agrees.
  wanted: List<u64> = [],   // Scratch space, for the shape that's being described.
}
  claim @seated.size <= u32.max_value() and are_seated(@seated, @seat_of)
  claim has_just_seats(@columns, @seated.size)

spec fn are_seated(seated: [u32], seat_of: [u32]) -> Bool {
  every seat, clade in seated { clade < seat_of.size and seat_of[clade] == seat }
}

spec fn seat_in(seated: [u32], seat_of: [u32], clade: u32) -> Int {
  if clade < seat_of.size and seat_of[clade] < seated.size and seated[seat_of[clade]] == clade {
    seat_of[clade]
  } else {
    -1
  }
}

// Whether the clade is in just one of the latest tree and the tree of this age. That's all that is
// kept of a tree, and the claims on `apply` and `repeat` say that it stays true as the trees age.
pub spec fn References.differs(self, age: Int, clade: u32) -> Bool {
  seat = seat_in(@seated, @seat_of, clade)
  is_set(@columns, seat, (@latest + age) % capacity) != is_set(@columns, seat, @latest)
}

// Whether the change drops or adds the clade.
pub spec fn References.names(self, change: Change, clade: u32) -> Bool {
  seat = seat_in(@seated, @seat_of, clade)
  if seat < 0 { change.unseated.has(clade) } else { change.seats.has(u32(seat)) }
}

pub spec fn is_distinct(ids: [u32]) -> Bool {
  every later in 0..ids.size {
    every at in 0..later { ids[at] != ids[later] }
  }
}

// The clades to drop from the tree of this age, or add to it, to make the tree that differs from
// the latest by the turnover. The lemma below says just that.
pub spec fn References.needed(self, age: Int, turnover: [u32]) -> [u32] {
  @seated.filter(clade => @differs(age, clade) != turnover.has(clade))
    + turnover.filter(clade => seat_in(@seated, @seat_of, clade) < 0)
}

pub proof fn each_needed_clade_counts_once(recent: References, age: Age, turnover: [u32]) {
  require is_distinct(turnover)
  claim is_distinct(recent.needed(age, turnover))
  claim every clade: u32 {
    recent.needed(age, turnover).has(clade) == (recent.differs(age, clade) != turnover.has(clade))
  }
}

pub fn References.new() -> References {
  claim every age in 0..capacity {
    every clade: u32 { not result.differs(age, clade) }
  }

  References {}
}

pub inline fn References.seat(self, clade: u32) -> u32? { find_seat(@seated, @seat_of, clade) }

inline fn find_seat(seated: [u32], seat_of: [u32], clade: u32) -> u32? {
  seat = try seat_of.get(clade)
  if seated.get(seat) == clade { seat } else { none }
}

// Describes a tree against its cheapest reference. `turnover` has the clades that are in only one
// of that tree and the latest, in any order.
pub simd fn References.describe(edit self, turnover: [u32], edit change: Change) {
  claim identical(self, References { ..old self, wanted: @wanted })

  // The change drops or adds just the clades in which the tree and its reference differ.
  claim if is_distinct(turnover) {
    is_distinct(change.seats) and every clade: u32 {
      @names(change, clade) == (@differs(change.age, clade) != turnover.has(clade))
    }
  }

  // No recent tree needs fewer, and no later one needs as few.
  claim if is_distinct(turnover) {
    every age in 0..capacity {
      change.size() + Int(age < change.age) <= @needed(age, turnover).size
    }
  }

  claim if is_distinct(turnover) { change.size() == @needed(change.age, turnover).size }

  copy_shape(@columns, @latest, edit @wanted)
  sort_out(turnover, @seated, @seat_of, edit @wanted, edit change.unseated)
  if change.unseated.size > 1 { change.unseated.sort() }
  change.age = nearest(@columns, @wanted, @latest)
  list_differences(@columns, (@latest + change.age) % capacity, @wanted, edit change.seats)
  prove every age in 0..capacity {
    if is_distinct(turnover) {
      cost = cost_of(@columns, @wanted, @latest, age)
      cost <= @seated.size and @needed(age, turnover).size == cost + change.unseated.size
    }
  } by {
    if is_distinct(turnover) { distance_counts_clades(self, age, turnover) }
  }
}

// Flips the bit of each clade that has a seat, and lists the others.
inline fn sort_out(
  clades: [u32],
  seated: [u32],
  seat_of: [u32],
  edit shape: [u64],
  edit unseated: List<u32>,
) {
  proved require are_seated(seated, seat_of)
  claim unseated == clades.filter(clade => seat_in(seated, seat_of, clade) < 0)
  claim if is_distinct(clades) { is_flipped(shape, old shape, seated, clades) }

  unseated.clear()
  for clade in clades {
    if find_seat(seated, seat_of, clade) is some(seat) {
      flip_in_shape(edit shape, seat)
    } else {
      unseated.push(clade)
    }
  }
}

spec fn is_flipped(shape: [u64], before: [u64], seated: [u32], clades: [u32]) -> Bool {
  every seat in 0..64 * shape.size {
    (shape_has(shape, seat) != shape_has(before, seat))
      == (seat < seated.size and clades.has(seated[seat]))
  }
}

spec fn cost_of(columns: [Column], wanted: [u64], latest: Int, age: Int) -> Int {
  distance(columns, (latest + age) % capacity, wanted, columns.size)
}

// Whether no cost wraps.
spec fn are_small(columns: [Column], wanted: [u64], latest: Int) -> Bool {
  every age in 0..capacity { cost_of(columns, wanted, latest, age) <= u32.max_value() }
}

// Returns the age of the shape that differs from the wanted one in the fewest seats.
simd fn nearest(columns: [Column], wanted: [u64], latest: Age) -> Age {
  claim if are_small(columns, wanted, latest) {
    every age in 0..capacity {
      cost_of(columns, wanted, latest, result) + Int(age < result)
        <= cost_of(columns, wanted, latest, age)
    }
  }

  var costs: [u32; capacity] = [0; capacity]
  for i, column in columns {
    invariant every slot in 0..capacity {
      costs[slot] == distance(columns, slot, wanted, i) % (1 << 32)
    }

    word = wanted[i]
    for slot in 0..capacity {
      costs[slot] = costs[slot] +% u32((column[slot] ^ word).count_ones())
    }
  }

  cheapest(costs, latest)
}

// Returns the age of the lowest cost in a ring of them, and the least age of those that tie.
inline fn cheapest(costs: [u32; capacity], latest: Age) -> Age {
  claim every age in 0..capacity {
    costs[(latest + result) % capacity] <= costs[(latest + age) % capacity]
  }

  claim every age in 0..result {
    costs[(latest + result) % capacity] < costs[(latest + age) % capacity]
  }

  var best = rank(costs, latest, 0)
  for slot in 0..capacity {
    invariant best >= 0 and best / capacity == costs[(latest + best % capacity) % capacity]
    invariant every earlier in 0..slot { best <= rank(costs, latest, earlier) }

    best = min(best, rank(costs, latest, slot))
  }

  best % capacity
}

// Orders the slots by cost, and then by age.
inline fn rank(costs: [u32; capacity], latest: Age, slot: Age) -> Int {
  Int(costs[slot]) * capacity + (slot + capacity - latest) % capacity
}

// Makes the described tree the latest, and lists the clades that are in only one of it and the tree
// before. Their order depends on nothing but the changes so far.
pub simd fn References.apply(edit self, change: Change, edit turnover: List<u32>) {
  require @seated.size + change.unseated.size <= u32.max_value()

  // The new tree is the reference with just the named clades dropped or added.
  claim is_distinct(turnover)
  claim if is_distinct(change.seats) {
    every clade: u32 {
      turnover.has(clade)
        == ((old self).differs(change.age, clade) != (old self).names(change, clade))
    }
  }

  // Every other recent tree is one older, and has the clades that it had.
  claim every age in 1..capacity {
    every clade: u32 {
      @differs(age, clade) == ((old self).differs(age - 1, clade) != turnover.has(clade))
    }
  }

  (first_new, before) = (@seated.size, @latest)
  slot = (before + capacity - 1) % capacity
  give_seats(change.unseated, edit @seated, edit @seat_of)
  prove every clade: u32 {
    (was, seat) = (seat_in(old @seated, old @seat_of, clade), seat_in(@seated, @seat_of, clade))
    if was >= 0 {
      seat == was
    } else if change.unseated.has(clade) {
      seat >= first_new
    } else {
      seat < 0
    }
  }

  add_columns(edit @columns, @seated.size)
  copy_slot(edit @columns, (before + change.age) % capacity, slot)
  flip_each(edit @columns, slot, change.seats, first_new)
  flip_range(edit @columns, slot, first_new, @seated.size)
  @latest = slot
  prove every other in 0..capacity {
    every seat: Int {
      other == slot or is_set(@columns, seat, other) == is_set(old @columns, seat, other)
    }
  }

  prove every seat: u32 {
    if is_distinct(change.seats) {
      (is_set(@columns, seat, slot) != is_set(old @columns, seat, (before + change.age) % capacity))
        == if seat < first_new { change.seats.has(seat) } else { seat < @seated.size }
    }
  }

  copy_shape(@columns, before, edit @wanted)
  list_differences(@columns, slot, @wanted, edit turnover)
  name_seats(edit turnover, @seated, @seat_of)
  prove every clade: u32 { turnover.has(clade) == @differs(1, clade) }

  if slot == 0 { @free_seats() }
}

inline fn give_seats(clades: [u32], edit seated: List<u32>, edit seat_of: List<u32>) {
  proved require are_seated(seated, seat_of)
  claim seated == old seated + clades and are_seated(seated, seat_of)

  for clade in clades {
    if find_seat(seated, seat_of, clade) is not none { panic("a clade has only one seat") }
    seat_of.grow_to(clade + 1, 0)
    seat_of[clade] = u32(seated.size)
    seated.push(clade)
  }
}

// Replaces each seat with its clade.
inline fn name_seats(edit ids: [u32], seated: [u32], seat_of: [u32]) {
  proved require are_seated(seated, seat_of) and is_distinct(ids)
  claim is_distinct(ids)
  claim every clade: u32 {
    seat = seat_in(seated, seat_of, clade)
    ids.has(clade) == (seat >= 0 and (old ids).has(u32(seat)))
  }

  for edit id in ids { id = seated[id] }
  prove every at, id in ids { (old ids)[at] < seated.size and id == seated[(old ids)[at]] }
}

// Adds a tree that has the latest one's shape.
pub fn References.repeat(edit self) {
  claim every age in 1..capacity {
    every clade: u32 { @differs(age, clade) == (old self).differs(age - 1, clade) }
  }

  slot = (@latest + capacity - 1) % capacity
  copy_slot(edit @columns, @latest, slot)
  @latest = slot

  if slot == 0 { @free_seats() }
}

// Keeps only the seats that the recent trees disagree about.
simd fn References.free_seats(edit self) {
  // No recent tree loses or gains a clade by it.
  claim every age in 0..capacity {
    every clade: u32 { @differs(age, clade) == (old self).differs(age, clade) }
  }

  kept = disputed_seats(@columns)
  proof pigeonhole_in_range(kept, seat => Int(seat), 0, @seated.size)
  @columns = gathered(@columns, kept)
  @seated = kept.map(seat => @seated[seat])
  for seat, clade in @seated { @seat_of[clade] = u32(seat) }

  // Each clade's seat is its old one renumbered, or else its old one wasn't kept.
  prove every clade: u32 {
    (was, seat) = (seat_in(old @seated, old @seat_of, clade), seat_in(@seated, @seat_of, clade))
    if seat >= 0 { was == kept[seat] } else { was < 0 or not kept.has(u32(was)) }
  }
}
