import random

// Each tree is its turnover and a value for every member. Returns the size that they're coded in,
// having checked that they come back.
fn round_trip(member_count: Size, trees: [(List<Member>, List<Int>)], holds: Bool = false) -> Size {
  var rows = Rows.new(), first = Writer.new(), second = Writer.new()
  rows.admit(member_count)
  rows.restart([], 20)
  for (turnover, values) in trees {
    rows.turn_over(turnover, (_, _, _) => {})
    row = rows.roster.members.map(member => values[member])
    if holds {
      rows.put_held(row, rows.steadiness(row).saving > 0, edit first, edit second)
    } else {
      rows.put(row, edit first, edit second)
    }
  }

  var first_reader = Reader.new(first.written()), second_reader = Reader.new(second.written())
  rows.restart([], 20)
  for (turnover, values) in trees {
    rows.turn_over(turnover, (_, _, _) => {})
    if holds {
      rows.read_held(edit first_reader, edit second_reader)
    } else {
      rows.read(edit first_reader, edit second_reader)
    }

    for place, member in rows.roster.members { expect rows.values[place] == values[member] }
  }

  first.written().size + second.written().size
}

test "any values come back, as clades come and go" (trees: List<([Bool; 5], [Int; 5])>) {
  members = List.filled_by(5, member => u32(member))
  _ = round_trip(
    5,
    trees.map(((flips, values)) => (members.filter(member => flips[member]), values.list())),
  )
}

test "any values come back where some are held" (trees: List<([Bool; 5], [Int?; 5], [Bool; 5])>) {
  members = List.filled_by(5, member => u32(member))
  var values = [0; 5]
  steps = trees.map(((flips, news, nudges)) => {
    for i in 0..5 { values[i] = (news[i] else values[i]) +% Int(nudges[i]) }
    (members.filter(member => flips[member]), values.list())
  })

  _ = round_trip(5, steps, holds: true)
}

// The values of 100 clades are 10,000 apart.
fn bits_per_value(holds: Bool = false, variation: fn(Int) -> Int) -> F64 {
  trees = List.filled_by(
    400,
    tree => (
      List.filled_by(if tree == 0 { 100 } else { 0 }, member => u32(member)),
      List.filled_by(100, member => member * 10_000 + variation(member)),
    ),
  )

  F64(8 * round_trip(100, trees, holds)) / 40_000.0
}

// A normal spread of 100 has an entropy of 8.69 bits. Predicting by the last value would cost 9.19.
test "values that are drawn afresh are predicted by their clade's mean" {
  var rng = random.new(1)
  expect bits_per_value(_ => (100.0 * rng.normal()).to_int_clamped()) < 9.1
}

test "values that drift are predicted by their clade's last" {
  var rng = random.new(1), walks = [0; 100]
  bits = bits_per_value(clade => {
    walks[clade] += (100.0 * rng.normal()).to_int_clamped()
    walks[clade]
  })

  expect bits < 9.1
}

// Half of the values are new, at about 22.4 bits. The set takes one, and a held value one or two.
test "values that are held cost little, and don't spoil the prediction of the others" {
  var rng = random.new(1), walks = [0; 100]
  rounding = each(1, 2)
  bits = bits_per_value(holds: true, clade => {
    if rng.chance(0.5) { walks[clade] += (1e6 * rng.normal()).to_int_clamped() }
    walks[clade] + rng.below(rounding)
  })

  expect bits < 13.5
}
