type Item = bit(Bool) | rice(u64, Noise) | number(u64) | set(Set<u16>)

fn rising(set: Set<u16>) -> List<u32> { set.map(member => u32(member)).sorted() }

fn expect_round_trip(items: [Item]) {
  var writer = Writer.new(), scale = Scale {}
  for item in items {
    match item {
      :bit(bit) => writer.bit(bit)
      :rice(number, noise) => writer.rice(number, noise)
      :number(number) => writer.number(edit scale, number)
      :set(set) => writer.set(rising(set), 1 << 16)
    }
  }

  var reader = Reader.new(writer.written()), members = List<u32>()
  scale = Scale {}
  for item in items {
    match item {
      :bit(bit) => expect reader.bit() == bit
      :rice(number, noise) => expect reader.rice(noise) == number
      :number(number) => expect reader.number(edit scale) == number
      :set(set) => {
        reader.set(set.size, 1 << 16, edit members)
        expect members == rising(set)
      }
    }
  }

  expect reader.finish() succeeds
}

test "reading undoes writing" (items: List<Item>) { expect_round_trip(items) }

test "the smallest and largest number of every width, with every amount of noise" {
  var items = List<Item>()
  for shift in 0..64 {
    for noise in 0..=max_noise {
      items.push(:rice(u64(1) << shift, noise))
      items.push(:rice(u64.max_value() >> shift, noise))
    }
  }

  expect_round_trip(items)
}

test "numbers come back from two streams" (codes: List<(u64, Noise)>) {
  (numbers, noises) = (codes.map(code => code.0), codes.map(code => code.1))
  half = codes.size / 2
  var first = Writer.new(), second = Writer.new(), found = List.filled(codes.size, u64(0))
  first.rice_each(numbers[..half], noises[..half])
  second.rice_each(numbers[half..], noises[half..])

  var first_reader = Reader.new(first.written()), second_reader = Reader.new(second.written())
  read_halves(edit first_reader, edit second_reader, noises, edit found)
  expect found == numbers
}

test "any bytes end in a failure, and not in a panic" (bytes: List<u8>, noise: Noise) {
  expect read_forever(bytes, noise) fails Damaged {}
}

fn read_forever(bytes: [u8], noise: Noise) {
  var reader = Reader.new(bytes)
  loop { _ = reader.rice(noise) }
}
