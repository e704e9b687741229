// The header and the checksum of a packed file (see archive).
import cores
import crc
import io
import ./files { Source }
import ./range_coder { Damaged }

pub const magic = "TPAK"
pub const latest_version: u8 = 2
pub const header_size = magic.size + 1
pub const checksum_size = 4

const read_size = 128 << 10

pub type WrongFormat = not_packed | unknown_version(u8)

// Checks the whole file against its checksum, and returns its version. A file that's larger than
// one part is added up on all cores, and isn't held in memory.
pub fn check(file: Source, part_size: Size = 1 << 20) -> u8 fails WrongFormat | Damaged | io.Error {
  require part_size >= header_size + checksum_size

  if file.size() <= part_size { return check_whole(file.bytes(0, part_size)) }

  version = check_header(file.bytes(0, header_size + checksum_size))
  end = file.size() - checksum_size
  if file.bytes(end, checksum_size).le32(0) != checksum_in_parts(file, end, part_size) {
    fail Damaged {}
  }

  version
}

fn check_whole(file: [u8]) -> u8 fails WrongFormat | Damaged {
  claim never panics
  claim succeeds == is_sealed(file)

  version = check_header(file)
  end = file.size - checksum_size
  if file.le32(end) != crc.crc32(0, file[..end]) { fail Damaged {} }
  version
}

fn check_header(start: [u8]) -> u8 fails WrongFormat | Damaged {
  claim succeeds == has_header(start)

  if not start.starts_with(magic) { fail WrongFormat.not_packed }
  if start.size < header_size + checksum_size { fail Damaged {} }
  version = start[magic.size]
  if not 1 <= version <= latest_version { fail WrongFormat.unknown_version(version) }
  version
}

spec fn has_header(file: [u8]) -> Bool {
  file.size >= 9 and file.starts_with("TPAK") and 1 <= file[4] <= 2
}

spec fn is_sealed(file: [u8]) -> Bool {
  has_header(file) and file.le32(file.size - 4) == crc.crc32_of(0, file[..file.size - 4])
}

// If a file opens, then it no longer does once any one of its bytes has changed.
pub proof fn a_changed_byte_is_noticed(file: [u8], at: Int, byte: u8) {
  require is_sealed(file), 0 <= at < file.size, byte != file[at]

  claim not is_sealed(file.with_item_at(at, byte))

  end = file.size - 4
  if at < end { crc.crc32_shows_change(0, file[..end], at, byte) }
}

fn checksum_in_parts(file: Source, end: Size, part_size: Size) -> u32 fails io.Error {
  starts = List.filled_by(end.ceil_div(part_size), part => part * part_size)
  shares = cores.map(starts, start => {
    part_end = min(start + part_size, end)
    var buffer = List.filled(min(read_size, part_size), u8(0)), checksum = u32(0)
    for at in start..part_end by read_size {
      edit chunk = buffer.first_items(part_end - at)
      file.read(at, edit chunk)
      checksum = crc.crc32(checksum, chunk)
    }

    carried(checksum, end - part_end)
  })

  var total = u32(0)
  for share in shares { total ^= share }
  total
}

// Returns what a part's CRC adds to the CRC of the whole, when this many bytes follow the part. A
// CRC is a polynomial, and each of those bytes multiplies it by x^8.
fn carried(checksum: u32, byte_count: Size) -> u32 {
  var product = checksum, power = u32(1) << 23
  for bit in 0..u64(byte_count).bit_width() {
    if (byte_count >> bit) & 1 == 1 { product = times(product, power) }
    power = times(power, power)
  }

  product
}

// Multiplies modulo CRC-32's polynomial. The highest bit is the constant term.
fn times(first: u32, second: u32) -> u32 {
  var product = u32(0), shifted = second
  for bit in reverse 0..32 {
    product ^= shifted * ((first >> bit) & 1)
    shifted = (shifted >> 1) ^ (0xedb8_8320 * (shifted & 1))
  }

  product
}
