test "an answer is the latest for its key, unless it was forgotten" (steps: List<(u8, u64)>) {
  var memo = Memo.new(), model = Map<u64, u64>()
  for (key, answer) in steps {
    expect memo.get(key) is none or memo.get(key) == model.get(key)
    memo.put(key, answer, 1)
    model[key] = answer
    expect memo.get(key) == answer
  }
}

test "answers that are asked for again and again are soon all kept" {
  var memo = Memo.new()
  for _ in 0..5 {
    for id in 0..1000 {
      if memo.get(pair(u32(id), 7)) is none { memo.put(pair(u32(id), 7), u64(id), 100) }
    }
  }

  for id in 0..1000 { expect memo.get(pair(u32(id), 7)) == u64(id) }
}
