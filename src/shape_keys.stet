// Counts distinct shapes, each of which is kept as a short, exact key.
//
// The clades that every tree has are left out. A key lists each word of the others' bitset that
// isn't empty, as a varint of how many words were skipped, and then the word: its bit's number if
// it has just one, and otherwise 64 and its eight bytes.
import crc
import cursor
import leb128
import ./id_set { IdSet }

const whole_word: u8 = 64

// Shapes, and how many trees have each.
pub type Shapes {
  keys: List<u8> = [],
  starts: List<Size> = [0],
  pub readonly counts: List<Size> = [],
}

pub fn Shapes.new() -> Shapes { Shapes {} }

pub fn Shapes.clear(edit self) {
  @keys.clear()
  @starts.truncate(1)
  @counts.clear()
}

fn Shapes.key(self, shape: Int) -> [u8] { @keys[@starts[shape]..@starts[shape + 1]] }

// Adds one tree, without looking for another of the same shape.
pub fn Shapes.push(edit self, edit clades: IdSet) {
  var expected = 0
  clades.each_word((index, word) => {
    leb128.put(edit @keys, u64(index - expected))
    expected = index + 1
    if word.is_power_of_two() {
      @keys.push(u8(word.trailing_zeros()))
    } else {
      @keys.push(whole_word)
      @keys.put_le64(word)
    }
  })

  @starts.push(@keys.size)
  @counts.push(1)
}

// Adds one more tree of the last shape.
pub fn Shapes.repeat(edit self) { @counts[@counts.size - 1] += 1 }

pub fn Shapes.flip_ids(self, shape: Int, edit ids: IdSet) {
  key = @key(shape)
  var input = cursor.new(key), index = 0
  {
    while not input.is_at_end() {
      index += input.varint_size()
      form = input.u8()
      word = if form == whole_word { input.le64() } else { u64(1) << form }
      ids.flip_word(u32(index), word)
      index += 1
    }
  } catch _ {
    panic("push wrote the key")
  }
}

// Has each shape once, in the order that they first came.
pub type Table {
  shapes: Shapes,
  slots: List<Slot>,  // Its size is a power of two, and it's at most three quarters full.
}

// The shape's number plus one, or 0 if it's free.
type Slot { hash: u32 = 0, shape_count: u32 = 0 }

pub fn Table.new() -> Table { Table { shapes: Shapes {}, slots: List.filled(16, Slot {}) } }

pub fn Table.take_shapes(edit self) -> Shapes { replace(edit self, Table.new()).shapes }

pub fn Table.add(edit self, more: Shapes) {
  hashes = List.filled_by(more.counts.size, shape => hash(more.key(shape)))
  for shape, count in more.counts {
    if hashes.get(shape + 8) is some(ahead) { @slots.prefetch(Int(ahead) & (@slots.size - 1)) }
    @add_one(more.key(shape), hashes[shape], count)
  }
}

fn Table.add_one(edit self, key: [u8], key_hash: u32, count: Size) {
  mask = @slots.size - 1
  var at = Int(key_hash) & mask
  while @slots[at].shape_count != 0 {
    shape = @slots[at].shape_count - 1
    if @slots[at].hash == key_hash and @shapes.key(shape) == key {
      @shapes.counts[shape] += count
      return
    }

    at = (at + 1) & mask
  }

  @shapes.keys.extend(key)
  @shapes.starts.push(@shapes.keys.size)
  @shapes.counts.push(count)
  @slots[at] = Slot { hash: key_hash, shape_count: u32(@shapes.counts.size) }
  if 4 * @shapes.counts.size > 3 * @slots.size { @grow() }
}

fn Table.grow(edit self) {
  mask = 2 * @slots.size - 1
  for slot in replace(edit @slots, List.filled(mask + 1, Slot {})) {
    if slot.shape_count == 0 { continue }
    var at = Int(slot.hash) & mask
    while @slots[at].shape_count != 0 { at = (at + 1) & mask }
    @slots[at] = slot
  }
}

fn hash(key: [u8]) -> u32 {
  u32((u64(crc.crc32c(0, key)) *% 0x9e37_79b9_7f4a_7c15) >> 32)
}
