import ./helpers { members }

test "a set has one id, however it was put together" {
  var sets = Table.new()
  (a, b, c) = (sets.singleton(0), sets.singleton(1), sets.singleton(2))
  (ab, bc) = (sets.union([a, b]), sets.union([c, b]))
  abc = sets.union([ab, c])
  expect sets.union([a, bc]) == abc and sets.union([c, a, b]) == abc
  expect sets.row(abc) == [0b111] and sets.size == 6
}

test "ids and members survive the widening of the rows" {
  var sets = Table.new()
  ids = [0, 63, 64, 127, 128, 1000].map(member => sets.singleton(member))
  expect members(sets.row(sets.union(ids))) == [0, 63, 64, 127, 128, 1000]
  expect sets.singleton(63) == ids[1]
  expect lowest_member(sets.row(ids[4])) == 128 and lowest_member([0, 0]) is none
}

type Step = single(u8) | join(u8, u8)

test "the table agrees with a plain list of sets" (steps: List<Step>) {
  var sets = Table.new(), model: List<List<Size>> = [[0]]
  _ = sets.singleton(0)
  for step in steps {
    match step {
      :single(member) => {
        model.push_unique([member])
        expect model[sets.singleton(member)] == [member]
      }
      :join(first, second) => {
        (a, b) = (u32(Int(first) % model.size), u32(Int(second) % model.size))
        if model[a].first_where(member => model[b].has(member)) is some(common) {
          expect (sets.union([a, b]) catch e { u32(e.member) + 1000 }) == common + 1000
          continue
        }

        joined = (model[a] + model[b]).sorted()
        model.push_unique(joined)
        expect model[sets.union([a, b])] == joined
      }
    }
  }

  expect List.filled_by(sets.size, id => members(sets.row(u32(id)))) == model
}

test "sets that differ only in the members that are taken out become one" {
  var sets = Table.new()
  (a, b, c, d) = (sets.singleton(0), sets.singleton(63), sets.singleton(64), sets.singleton(200))
  for parts in [[a, b], [a, c], [b, d], [c, d]] { _ = sets.union(parts) }

  (left, ids) = sets.without([200, 63, 200])
  expect ids == [0, 1, 2, 1, 0, 3, 1, 2]
  expect List.filled_by(left.size, id => members(left.row(u32(id)))) == [[0], [], [64], [0, 64]]
}
