// The header and the checksum of a packed file (see archive).
import cores
import crc
import io
import ./checksums
import ./files { Source }
import ./format { Damaged, Version }

pub const magic = "TPAK"
pub const header_size = magic.size + 1
pub const checksum_size = 4

const read_size = 128 << 10

pub type WrongFormat = not_packed | unknown_version(u8)

// Checks the whole file against its checksum, and returns its version. A file that's larger than
// one part is added up on all cores, and isn't held in memory.
pub fn check(file: Source, part_size: Size = 1 << 20) -> Version
    fails WrongFormat | Damaged | io.Error {
  require part_size >= header_size + checksum_size

  // Whatever its size, a file passes only if it's sealed, and a sealed one isn't called damaged.
  claim every contents: List<u8> {
    if succeeds and file.holds(contents) { is_sealed(contents) and result.number == contents[4] }
  }

  claim every contents: List<u8> {
    if file.holds(contents) and is_sealed(contents) { succeeds or fails io.Error }
  }

  claim never uses files except [files.read]

  if file.size() <= part_size { return check_whole(file.bytes(0, part_size)) }

  version = check_header(file.bytes(0, header_size + checksum_size))
  end = file.size() - checksum_size
  if file.bytes(end, checksum_size).le32(0) != checksum_in_parts(file, end, part_size) {
    fail Damaged {}
  }

  version
}

fn check_whole(file: [u8]) -> Version fails WrongFormat | Damaged {
  claim never panics
  claim succeeds == is_sealed(file)
  claim if succeeds { result.number == file[4] }

  version = check_header(file)
  end = file.size - checksum_size
  if file.le32(end) != crc.crc32(0, file[..end]) { fail Damaged {} }
  version
}

fn check_header(start: [u8]) -> Version fails WrongFormat | Damaged {
  claim succeeds == has_header(start)
  claim if succeeds { result.number == start[4] }

  if not start.starts_with(magic) { fail WrongFormat.not_packed }
  if start.size < header_size + checksum_size { fail Damaged {} }
  number = start[magic.size]
  Version.numbered(number) else fail WrongFormat.unknown_version(number)
}

spec fn has_header(file: [u8]) -> Bool {
  file.size >= 9 and file.starts_with("TPAK") and 1 <= file[4] <= 5
}

pub spec fn is_sealed(file: [u8]) -> Bool {
  has_header(file) and file.le32(file.size - 4) == crc.crc32_of(0, file[..file.size - 4])
}

// A sealed file no longer is once any one of its bytes has changed.
pub proof fn a_changed_byte_is_noticed(file: [u8], at: Int, byte: u8) {
  require is_sealed(file), 0 <= at < file.size, byte != file[at]

  claim not is_sealed(file.with_item_at(at, byte))

  end = file.size - 4
  if at < end { crc.crc32_shows_change(0, file[..end], at, byte) }
}

fn checksum_in_parts(file: Source, end: Size, part_size: Size) -> u32 fails io.Error {
  require part_size > 0
  claim every contents: List<u8> {
    if succeeds and file.holds(contents) and end <= contents.size {
      result == crc.crc32_of(0, contents[..end])
    }
  }

  parts = List.filled_by(end.ceil_div(part_size), part => part)
  shares = cores.map(parts, part => read_share(file, part, part_size, end))
  prove every contents: List<u8> {
    if file.holds(contents) and end <= contents.size {
      checksums.are_shares(shares, contents, part_size, end)
    }
  }

  checksums.add_up(shares, part_size, end)
}

fn read_share(file: Source, part: Size, part_size: Size, end: Size) -> u32 fails io.Error {
  claim every contents: List<u8> {
    if succeeds and file.holds(contents) and end <= contents.size {
      result == checksums.share_of_part(contents, part, part_size, end)
    }
  }

  (start, part_end) = (min(part * part_size, end), min((part + 1) * part_size, end))
  checksums.carried(checksum_of_part(file, start, part_end), end - part_end)
}

fn checksum_of_part(file: Source, start: Size, end: Size) -> u32 fails io.Error {
  require start <= end
  claim every contents: List<u8> {
    if succeeds and file.holds(contents) and end <= contents.size {
      result == crc.crc32_of(0, contents[start..end])
    }
  }

  var buffer = List.filled(min(read_size, end - start), u8(0)), checksum = u32(0), at = start
  while at < end {
    // The checksum is that of all that has been read.
    invariant every contents: List<u8> {
      if file.holds(contents) and end <= contents.size {
        start <= at <= end and checksum == crc.crc32_of(0, contents[start..at])
      }
    }

    edit chunk = buffer.first_items(end - at)
    file.read(at, edit chunk)

    checksum = crc.crc32(checksum, chunk)
    at += chunk.size
  }

  checksum
}
