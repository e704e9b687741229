import ./archive
import ./pieces

// Packs a text in memory. A small `piece_size` makes many blocks out of a few trees.
pub fn pack(text: [u8], piece_size: Size, batch_size: Size = 3) -> List<u8> {
  var splitter = pieces.Splitter.new(piece_size), unread: List<u8>? = text.list()
  var all = List<pieces.Piece>(), packer = archive.Packer.new(), file = List<u8>()
  while splitter.next(() => unread.take()) is some(piece) { all.push(piece) }
  for batch in all.chunks(batch_size) { file.append(packer.add(batch)) }
  file + packer.finish()
}
