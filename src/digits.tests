test "a length's digits are those that the library prints" {
  lengths = List.filled_by(10_000, i => i * 10_000)
    + List.filled_by(10_001, i => i * 10_000 - 1)
    + List.filled_by(10_000, i => i)
    + [100_000_000, 1 << 32, Int.min_value()]
  var digits = Digits {}
  digits.set_all(lengths)
  counts = digits.counts
  for i, length in lengths {
    expect (counts[i] <= 8) == (0 <= length <= 99_999_999)
    if counts[i] <= 8 {
      expect digits.words[i].le_bytes()[..counts[i]] == "{length}".bytes
    }
  }
}
