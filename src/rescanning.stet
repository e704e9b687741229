// Reads a tree by how its text differs from the last one's, if that's only in a few lengths and in
// one subtree. Each step revises the last tree into a valid tree that's more like the new one.
part of scanner

const max_length_edits = 8

// Returns the size of the tree. After a failure, the scanner's lists are in no particular state.
fn Scanner.read_changes(edit self, text: [u8], edit catalog: Catalog) -> Size fails Unusual {
  @changed.clear()
  @replaced.clear()
  same = @revise_from_start(text)
  if same == @last_text.size { return same }

  size = same + (text[same..].find(';') else fail Unusual {}) + 1
  if size + margin > text.size { fail Unusual {} }
  end = @revise_from_end(text[..size], same)
  @revise_subtree(text, @subtree_around(same, end), size - @last_text.size, edit catalog)
  size
}

// Revises lengths until the first difference is of another kind, and returns its offset.
fn Scanner.revise_from_start(edit self, text: [u8]) -> Size fails Unusual {
  var same = 0
  loop {
    same += common_prefix_size(@last_text.text()[same..], text[same..])
    node = @length_at(same) else return same
    rest = text[@colons[node] + 1..]
    size = rest.find_in(newick.delimiters) else fail Unusual {}
    if rest[size] != @last_text.bytes[@ends[node]] { return same }
    @revise_length(node, rest[..size])
    same = @ends[node]
  }
}

// Does the same backward, as far as `start`. Returns where the differences end in the last text.
fn Scanner.revise_from_end(edit self, text: [u8], start: Size) -> Size fails Unusual {
  var same = 0
  loop {
    last = @last_text.text()
    same += common_suffix_size(last[start..last.size - same], text[start..text.size - same])
    end = last.size - same
    node = @length_at(end) else return end
    if @colons[node] < start { return end }

    same = last.size - @ends[node]
    (_, some(digits)) = text[start..text.size - same].cut_last(':') else return end
    @revise_length(node, digits)
  }
}

// Returns the node whose length has this offset, or ends at it.
fn Scanner.length_at(self, offset: Size) -> Size? {
  node = try Size.of(count_below(@colons[..@node_count], offset) - 1)
  if offset <= @ends[node] { node } else { none }
}

inline fn count_below(offsets: [u32], limit: Size) -> Size {
  offsets.partition_point(offset => offset < limit)
}

fn Scanner.revise_length(edit self, node: Size, digits: [u8]) fails Unusual {
  if @changed.size == max_length_edits { fail Unusual {} }
  @changed.push(u32(node))
  @lengths[node] = digits.to_int() else fail Unusual {}

  (start, end) = (Int(@colons[node]) + 1, Int(@ends[node]))
  @last_text.replace(start, end, digits)
  @ends[node] = u32(start + digits.size)
  @shift_after(node, start + digits.size - end)
}

simd fn Scanner.shift_after(edit self, node: Size, growth: Int) {
  if growth == 0 { return }

  step = u32.wrap(growth)  // Adding this subtracts, if the growth is negative.
  for edit colon in @colons[node + 1..@node_count] { colon = colon +% step }
  for edit end in @ends[node + 1..@node_count] { end = end +% step }
}

// Returns the top of the smallest subtree whose text covers the range, if that isn't the root.
fn Scanner.subtree_around(self, start: Size, end: Size) -> Size fails Unusual {
  for top in count_below(@ends[..@node_count], end)..@node_count - 1 {
    if @text_start(@first_node(top)) <= start { return top }
  }

  fail Unusual {}
}

inline fn Scanner.first_node(self, top: Size) -> Size {
  if @links[top] >= no_node_before { 0 } else { Int(u16.wrap(@links[top])) + 1 }
}

// The new subtree has to have the same species, and to leave as many parentheses open.
fn Scanner.revise_subtree(edit self, text: [u8], top: Size, growth: Int, edit catalog: Catalog)
    fails Unusual {
  first = @first_node(top)
  (start, end) = (@text_start(first), Int(@ends[top]) + growth)
  (clade, link) = (@clades[top], @links[top])
  @replaced.extend(@clades[first..top])
  if not fill_with_colons(text, start, end, edit @colons[first..=top]) { fail Unusual {} }
  _ = @read_lengths(text, first, top + 1, true)
  if @ends[top] != end { fail Unusual {} }

  first_fork = @forks[..@node_count / 2].partition_point(fork => fork.node < first)
  @read_clades(text, first, top, first_fork, edit catalog)
  if first > 0 {
    for edit spine in @links[first..=top] {
      spine = if spine >= no_node_before { spine - no_node_before + u32(first - 1) } else { spine }
    }
  }

  if @clades[top] != clade or @links[top] != link { fail Unusual {} }
  @last_text.replace(start, end - growth, text[start..end])
  @shift_after(top, growth)
  @changed.retain(node => not first <= node <= top)
  for node in first..=top { @changed.push(u32(node)) }
}

// Returns false unless the range has just as many colons as there's room for.
simd fn fill_with_colons(text: [u8], start: Size, end: Size, edit colons: [u32]) -> Bool {
  var count = 0
  for at in start..end by 64 {
    bytes = text[at..at + 64]
    found = masks.bitmask_x64(k => bytes[k] == ':') & low_bits(end - at)
    if count + found.count_ones() > colons.size { return false }
    each_bit(found, bit => {
      colons[count] = u32(at + bit)
      count += 1
    })
  }

  count == colons.size
}

simd fn common_prefix_size(first: [u8], second: [u8]) -> Size {
  var same: Size = 0
  while same + 64 <= min(first.size, second.size) {
    found = differences(first[same..same + 64], second[same..same + 64])
    if found != 0 { return same + found.trailing_zeros() }
    same += 64
  }

  same + first[same..].common_prefix(second[same..]).size
}

simd fn common_suffix_size(first: [u8], second: [u8]) -> Size {
  size = min(first.size, second.size)
  (ours, theirs) = (first.last_items(size), second.last_items(size))
  var end = size
  while end >= 64 {
    found = differences(ours[end - 64..end], theirs[end - 64..end])
    if found != 0 { return size - end + found.leading_zeros() }
    end -= 64
  }

  size - end + ours[..end].common_suffix(theirs[..end]).size
}

inline fn differences(first: [u8], second: [u8]) -> u64 {
  require first.size == 64, second.size == 64

  ~masks.bitmask_x64(k => first[k] == second[k])
}
