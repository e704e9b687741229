fn split(text: [u8], piece_size: Size, chunk_size: Size) -> List<(Text, Int, Int)> {
  var splitter = Splitter.new(piece_size), chunks = text.chunks(chunk_size)
  var found = List<(Text, Int, Int)>()
  while splitter.next(() => chunks.next().map(chunk => chunk.list())) is some(piece) {
    found.push((piece.text.utf8_lossy(), piece.start.line, piece.start.column))
  }

  found
}

test "pieces end only where trees do, however the input arrives" {
  chunk_size = each(1, 2, 5, 100)
  expect split("a;\n'b;''[;';[c;']d;\n\ne", 1, chunk_size)
    == [("a;", 1, 1), ("\n'b;''[;';", 1, 3), ("[c;']d;", 2, 10), ("\n\ne", 2, 17)]
  expect split("a;b;c;d;e;", 4, chunk_size) == [("a;b;", 1, 1), ("c;d;", 1, 5), ("e;", 1, 9)]
  expect split("", 4, chunk_size) == []
}

test "a stray apostrophe doesn't swallow the later trees" {
  expect split("it's;\nb;\nc;", 1, 100) == [("it's;\nb;", 1, 1), ("\nc;", 2, 3)]
}

test "a byte order mark is dropped" {
  expect split(concat([byte_order_mark, "a;b;"]), 1, 2) == [("a;", 1, 1), ("b;", 1, 3)]
}
