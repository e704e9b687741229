// Text on its way out. A page keeps its room when it's cleared, so printing can store whole words
// past the end of the text, and no byte has to be zeroed twice.

// Room that's never used takes no memory, whereas growing leaves smaller copies behind.
const usual_room = 3 << 19

pub data Page { bytes: List<u8> = [], size: Size = 0 }

pub fn Page.text(self) -> [u8] { @bytes[..@size] }

pub fn Page.clear(edit self) { @size = 0 }

pub fn Page.make_room(edit self, room: Size) {
  if @bytes.is_empty() { @bytes.reserve_exact(usual_room) }
  @bytes.grow_to(@size + room, 0)
}

pub fn Page.add(edit self, text: [u8]) {
  @make_room(text.size)
  @bytes[@size..@size + text.size].copy_from(text)
  @size += text.size
}

// Adds another copy of the text from `start` on.
pub fn Page.repeat_from(edit self, start: Size) {
  count = @size - start
  @make_room(count)
  @bytes.copy_items(start, @size, count)
  @size += count
}

pub fn Page.replace(edit self, start: Size, end: Size, text: [u8]) {
  new_end = start + text.size
  if new_end != end {
    @make_room(text.size)
    @bytes.copy_items(end, new_end, @size - end)
    @size += new_end - end
  }

  @bytes[start..new_end].copy_from(text)
}
