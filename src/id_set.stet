// A set of ids that's quick both to change and to list in order, however far apart the ids are.
import ./bitsets { each_bit }

pub type IdSet {
  words: List<u64> = [],
  // The words that may have a bit set. The first `sorted_count` are in order.
  in_use: List<u32> = [],
  sorted_count: Size = 0,
  is_in_use: List<Bool> = [],
}

pub fn IdSet.new() -> IdSet { IdSet {} }

// Adds the id, or removes it if it's there.
pub inline fn IdSet.flip(edit self, id: u32) { @flip_word(id / 64, u64(1) << (id % 64)) }

pub inline fn IdSet.flip_word(edit self, index: u32, bits: u64) {
  if @is_in_use.get(index) != true { @use_word(index) }

  @words[index] ^= bits
}

fn IdSet.use_word(edit self, index: u32) {
  @words.grow_to(index + 1, 0)
  @is_in_use.grow_to(index + 1, false)
  @is_in_use[index] = true
  @in_use.push(index)
}

pub fn IdSet.clear(edit self) {
  for index in @in_use { @words[index] = 0 }
}

pub inline fn IdSet.count(self) -> Size { @in_use.sum(index => @words[index].count_ones()) }

// Replaces the list's ids with the set's, in rising order.
pub simd fn IdSet.list_into(edit self, edit ids: List<u32>) {
  if @sorted_count < @in_use.size { @tidy() }

  count = @count()
  ids.truncate(count)
  ids.grow_to(count, 0)
  var at = 0
  for index in @in_use {
    base = index *% 64
    if @words[index] == u64.max_value() {
      for bit, edit id in ids[at..at + 64] { id = base +% u32(bit) }
      at += 64
    } else {
      each_bit(@words[index], bit => {
        ids[at] = base +% u32(bit)
        at += 1
      })
    }
  }
}

// Visits the words of the set's bitset that aren't empty, in order.
pub inline fn IdSet.each_word(edit self, visit: fn(u32, u64)) {
  if @sorted_count < @in_use.size { @tidy() }
  for index in @in_use {
    if @words[index] != 0 { visit(index, @words[index]) }
  }
}

// A few empty words are kept, since their ids often come back.
fn IdSet.tidy(edit self) {
  empty_count = @in_use.count(index => @words[index] == 0)
  if 2 * empty_count > @in_use.size + 8 {
    for index in @in_use { @is_in_use[index] = @words[index] != 0 }
    @in_use.retain(index => @is_in_use[index])
  }

  @in_use.sort()
  @sorted_count = @in_use.size
}
