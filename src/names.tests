const letters = "Microcebus_murinus_Kirindy_0001793_mouse"

// Looks up a name in the text of a tree, where `after` follows its colon.
fn Names.look_up(self, name: [u8], after: Str) -> CladeId? {
  @find(concat(["(", name, ":", after.repeat(spelling_size)]), 1, 1 + name.size)
}

// Has one name in every slot, so that any search meets it, whatever the hash.
fn crowded_with(name: [u8]) -> Names {
  var names = Names.new()
  names.add(name, 7)
  slot = names.clades.find(7) else return names
  Names {
    ..names,
    spellings: List.filled(names.spellings.size, names.spellings[slot]),
    clades: List.filled(names.clades.size, u32(7)),
  }
}

test "a name isn't taken for one that it begins, or that begins it" {
  (kept, after) = (letters[..each(1..=letters.size)], each("1", ":", "\u{0}"))
  names = crowded_with(kept)
  for size in 1..=letters.size {
    expected: CladeId? = if size == kept.size and size < spelling_size { 7 } else { none }
    expect names.look_up(letters[..size], after) == expected
  }
}

test "a name isn't taken for one that differs in any one bit" {
  kept = letters[..each(1..=letters.size)]
  names = crowded_with(kept)
  for at in 0..kept.size {
    for bit in 0..8 {
      var other = copy kept.bytes
      other[at] ^= u8(1) << bit
      expect names.look_up(other, "1") is none
    }
  }
}

test "as the table grows, a name gives its own clade or none" {
  all = List.filled_by(1000, i => "{letters[..i % 33]}{i / 33}")
  var names = Names.new()
  for i, name in all {
    if i % 3 > 0 { names.add(name, u32(i)) }
  }

  found = all.map(name => names.look_up(name, "1"))
  for i, clade in found { expect clade is none or clade == u32(i) }
  expect found.count(clade => clade is not none) > 500
}
