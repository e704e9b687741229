import ./helpers

fn file_with(body: [u8]) -> List<u8> { helpers.sealed(concat([magic, [Version.v5.number], body])) }

test "adding up in parts gives the checksum of the whole" (bytes: List<u8>, part_size: u8) {
  expect checksum_in_parts(:memory(bytes), bytes.size, 1 + Int(part_size) % 20)
    == crc.crc32(0, bytes)
}

test "parts that take several reads add up to the checksum of the whole" {
  bytes = "not all the same".bytes.repeat(40_001)
  expect checksum_in_parts(:memory(bytes), bytes.size, 300_000) == crc.crc32(0, bytes)
}

test "a changed byte is noticed in any part" {
  file = file_with("a body that fills several parts")
  expect check(:memory(file), 9) == :v5
  for at in 0..file.size {
    var damaged = copy file
    damaged[at] ^= 3
    expect check(:memory(damaged), 9) fails
  }
}

test "a file of more than a mebibyte is refused if a byte at either end of any part has changed" {
  var file = file_with("not all the same".bytes.repeat(140_000))
  expect check(:memory(file)) == :v5
  file[each(5, (1 << 20) - 1, 1 << 20, 2 << 20, file.size - 5, file.size - 1)] ^= 1
  expect check(:memory(file)) fails Damaged {}
}
