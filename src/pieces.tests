fn split(text: [u8], piece_size: Size, chunk_size: Size) -> List<(Text, Int, Int)> {
  var splitter = Splitter.new(piece_size), chunks = text.chunks(chunk_size)
  var found = List<(Text, Int, Int)>(), piece = List<u8>(), start = Position {}
  while splitter.next(edit piece, (edit so_far) => {
    so_far.extend(chunks.next() else return false)
    true
  }) {
    found.push((piece.utf8_lossy(), start.line, start.column))
    start = start.then(Position {}.after(piece))
  }

  found
}

test "pieces end only where trees do, however the input arrives" {
  chunk_size = each(1, 2, 5, 100)
  expect split("a;\n'b;''[;';[c;']d;\n\ne", 1, chunk_size)
    == [("a;", 1, 1), ("\n'b;''[;';", 1, 3), ("[c;']d;", 2, 10), ("\n\ne", 2, 17)]
  expect split("a;b;c;d;e;", 4, chunk_size) == [("a;b;", 1, 1), ("c;d;", 1, 5), ("e;", 1, 9)]
  expect split("", 4, chunk_size) == []
}

test "a stray apostrophe doesn't swallow the later trees" {
  expect split("it's;\nb;\nc;", 1, 100) == [("it's;\nb;", 1, 1), ("\nc;", 2, 3)]
}

test "a quote runs over line breaks only in a NEXUS block that's passed over" {
  expect split("#NEXUS begin a;'b\n;[';end;begin trees;tree t=it's;\nb;c;", 1, each(1, 100))
      .map(piece => piece.0)
    == ["#NEXUS begin a;", "'b\n;[';", "end;", "begin trees;", "tree t=it's;\nb;", "c;"]
}
