// What the bits of a stream mean, for the claims. None of this is built.
//
// A writer claims to add a number's code to its bits. A reader that's at that code claims to return
// the number, and to move just past it. So a reader gives back any series of things that were
// written.
part of bit_stream

spec fn bit_of(bytes: [u8], at: Int) -> Bool {
  at >= 0 and has_bit(u64(bytes.get(at / 8) else 0), at % 8)
}

spec fn first_bits(bytes: [u8], count: Int) -> [Bool] {
  range_list(0, count).map(at => bit_of(bytes, at))
}

spec fn field(value: u64, width: Int) -> [Bool] { range_list(0, width).map(k => has_bit(value, k)) }

spec fn rice_code(number: u64, noise: Noise) -> [Bool] {
  opaque

  (high, width) = (Int(number >> noise), number.bit_width())
  if high < 16 { return field(0, high) + [true] + field(number, noise) }
  field(0, 16) + field(u64(width), 7) + field(number, width)
}

// The codes of the first numbers, one after another.
spec fn rice_codes(numbers: [u64], noises: [Noise], count: Int) -> [Bool] {
  decreases count

  if count <= 0 or count > numbers.size or count > noises.size { return [] }
  rice_codes(numbers, noises, count - 1) + rice_code(numbers[count - 1], noises[count - 1])
}

// The lowest number that could come at this index of a set.
spec fn lowest_at(members: [u32], index: Int) -> Int {
  if 0 < index <= members.size { members[index - 1] + 1 } else { 0 }
}

spec fn gap_at(members: [u32], index: Int) -> u64 {
  u64(max((members.get(index) else 0) - lowest_at(members, index), 0))
}

spec fn gap_codes(members: [u32], noise: Noise, count: Int) -> [Bool] {
  decreases count

  if count <= 0 { return [] }
  gap_codes(members, noise, count - 1) + rice_code(gap_at(members, count - 1), noise)
}

spec fn is_set_below(members: [u32], limit: Int) -> Bool {
  every index, member in members { lowest_at(members, index) <= member < limit }
}

spec fn level_after(scale: Scale, number: u64) -> Int {
  scale.level + (256 * number.bit_width() - scale.level).floor_div(8)
}

spec fn Tail.position(self) -> Int { 8 * @at + @bit_count }

// Whether the tail has the bits of the last byte, and no others.
spec fn Tail.ends(self, bytes: [u8]) -> Bool {
  @bits >> @bit_count == 0
    and (@bit_count == 0 or (@at < bytes.size and bytes[@at] == @bits))
    and @at <= bytes.size
}

spec fn Writer.bits(self) -> [Bool] { first_bits(@bytes, @tail.position()) }

// Whether the code is at this position, and ends before the padding.
spec fn has_code(bytes: [u8], at: Int, code: [Bool]) -> Bool {
  0 <= at
    and at + code.size <= 8 * (bytes.size - padding)
    and every k, bit in code { bit_of(bytes, at + k) == bit }
}

spec fn Reader.is_at(self, code: [Bool]) -> Bool { has_code(@bytes, @at, code) }

spec fn Reader.has_passed(self, before: Reader, code: [Bool]) -> Bool {
  @bytes == before.bytes and @at == before.at + code.size
}

// A reader that has passed one code is at the one that was written next.
pub proof fn codes_follow_on(before: Reader, after: Reader, first: [Bool], rest: [Bool]) {
  require before.is_at(first + rest)
  claim before.is_at(first)
  claim if after.has_passed(before, first) { after.is_at(rest) }
}

// Whether each reader is at the codes of its half of the numbers.
pub spec fn are_at_halves(first: Reader, second: Reader, numbers: [u64], noises: [Noise]) -> Bool {
  half = numbers.size / 2
  numbers.size == noises.size
    and first.is_at(rice_codes(numbers[..half], noises[..half], half))
    and second.is_at(rice_codes(numbers[half..], noises[half..], numbers.size - half))
}

// Whether each writer has had those same codes added.
pub spec fn are_halves_added(
  old_first: Writer,
  first: Writer,
  old_second: Writer,
  second: Writer,
  numbers: [u64],
  noises: [Noise],
) -> Bool {
  half = numbers.size / 2
  numbers.size == noises.size
    and first.bits() == old_first.bits() + rice_codes(numbers[..half], noises[..half], half)
    and second.bits()
      == old_second.bits() + rice_codes(numbers[half..], noises[half..], numbers.size - half)
}
