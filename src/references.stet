// The shapes of the latest trees, and the choice of one to describe the next tree against.
//
// Most clades are in all the recent trees, or in none, and play no part in that choice. So only a
// clade that has lately come or gone has a *seat*, and a shape is a bit for each seat. The bit says
// whether the clade has come or gone an odd number of times since it was seated.
import ./bitsets { each_bit }

pub const capacity = 64

pub type Age = Int where 0 <= it < capacity

// The clades that are dropped from a reference or added to it. Both lists are in rising order.
pub data Change {
  age: Age = 0,  // Which tree is the reference. The latest is 0.
  seats: List<u32> = [],
  unseated: List<u32> = [],  // Clades that have no seat yet.
}

// One word of each recent shape, in a ring that's filled backward.
type Column = [u64; capacity]

// It starts with trees that have no clades, so that the first real tree has a reference too.
pub type References {
  columns: List<Column> = [],
  latest: Age = 0,  // The latest tree's place in the ring.
  pub readonly seated: List<u32> = [],
  seat_of: List<u32> = [],  // By clade. It only counts if `seated` agrees.
  wanted: List<u64> = [],   // Scratch space, for the shape that's being described.
}

pub fn References.new() -> References { References {} }

pub inline fn References.seat(self, clade: u32) -> u32? {
  seat = try @seat_of.get(clade)
  if @seated.get(seat) == clade { seat } else { none }
}

// Describes a tree against its cheapest reference. `turnover` has the clades that are in only one
// of that tree and the latest, in any order.
pub simd fn References.describe(edit self, turnover: [u32], edit change: Change) {
  @wanted.clear()
  for column in @columns { @wanted.push(column[@latest]) }

  change.unseated.clear()
  for clade in turnover {
    if @seat(clade) is some(seat) {
      @wanted[seat / 64] ^= u64(1) << (seat % 64)
    } else {
      change.unseated.push(clade)
    }
  }

  if change.unseated.size > 1 { change.unseated.sort() }
  change.age = nearest(@columns, @wanted, @latest)
  change.seats.clear()
  for i, column in @columns {
    each_bit(
      column[(@latest + change.age) % capacity] ^ @wanted[i],
      bit => change.seats.push(u32(64 * i + bit)),
    )
  }
}

// Returns the age of the shape that differs from the wanted one in the fewest seats. Seats are
// numbered by u32s, so no cost wraps.
simd fn nearest(columns: [Column], wanted: [u64], latest: Age) -> Age {
  var costs: [u32; capacity] = [0; capacity]
  for i, column in columns {
    word = wanted[i]
    for slot in 0..capacity {
      costs[slot] = costs[slot] +% u32((column[slot] ^ word).count_ones())
    }
  }

  cheapest(costs, latest)
}

// Returns the age of the lowest cost in a ring of them, and the least age of those that tie.
inline fn cheapest(costs: [u32; capacity], latest: Age) -> Age {
  claim every age in 0..capacity {
    costs[(latest + result) % capacity] <= costs[(latest + age) % capacity]
  }

  claim every age in 0..result {
    costs[(latest + result) % capacity] < costs[(latest + age) % capacity]
  }

  var best = rank(costs, latest, 0)
  for slot in 0..capacity {
    invariant best >= 0 and best / capacity == costs[(latest + best % capacity) % capacity]
    invariant every earlier in 0..slot { best <= rank(costs, latest, earlier) }

    best = min(best, rank(costs, latest, slot))
  }

  best % capacity
}

// Orders the slots by cost, and then by age.
inline fn rank(costs: [u32; capacity], latest: Age, slot: Age) -> Int {
  Int(costs[slot]) * capacity + (slot + capacity - latest) % capacity
}

// Makes the described tree the latest, and lists the clades that are in only one of it and the tree
// before. Their order depends on nothing but the changes so far.
pub simd fn References.apply(edit self, change: Change, edit turnover: List<u32>) {
  first_new = @seated.size
  for clade in change.unseated {
    @seat_of.grow_to(clade + 1, 0)
    @seat_of[clade] = u32(@seated.size)
    @seated.push(clade)
  }

  while 64 * @columns.size < @seated.size { @columns.push([0; capacity]) }
  (before, reference) = (@latest, (@latest + change.age) % capacity)
  slot = (before + capacity - 1) % capacity
  for edit column in @columns { column[slot] = column[reference] }
  for seat in change.seats { @columns[seat / 64][slot] ^= u64(1) << (seat % 64) }
  for seat in first_new..@seated.size { @columns[seat / 64][slot] ^= u64(1) << (seat % 64) }

  turnover.clear()
  for i, column in @columns {
    each_bit(column[slot] ^ column[before], bit => turnover.push(@seated[64 * i + bit]))
  }

  @latest = slot
  if slot == 0 { @free_seats() }
}

// Adds a tree that has the latest one's shape.
pub fn References.repeat(edit self) {
  slot = (@latest + capacity - 1) % capacity
  for edit column in @columns { column[slot] = column[@latest] }
  @latest = slot
  if slot == 0 { @free_seats() }
}

// Keeps only the seats that the recent trees disagree about.
simd fn References.free_seats(edit self) {
  var kept = 0
  for i in 0..@columns.size {
    column = replace(edit @columns[i], [0; capacity])
    var disputed = u64(0)
    for slot in 0..capacity { disputed |= column[slot] ^ column[0] }
    each_bit(disputed, bit => {
      edit target = @columns[kept / 64]
      for slot in 0..capacity { target[slot] |= ((column[slot] >> bit) & 1) << (kept % 64) }
      @seated[kept] = @seated[64 * i + bit]
      @seat_of[@seated[kept]] = u32(kept)
      kept += 1
    })
  }

  @seated.truncate(kept)
  @columns.truncate(kept.ceil_div(64))
}
