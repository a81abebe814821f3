// Checks that a PNG's chunks lead from its header to its end, and match their checksums.
import crc
import ./window { Damage, Window }

pub const signature: [u8; 8] = [0x89, 'P', 'N', 'G', '\r', '\n', 0x1a, '\n']

fn checksum(edit file: Window, start: Int, end: Int) -> u32 {
  var sum: u32 = 0, at = start
  while at < end {
    piece = file.at_least(at, 1).first_items(end - at)
    sum = crc.crc32(sum, piece)
    at += piece.size
  }

  sum
}

// A chunk is its length, its type, its data and a checksum of the type and the data.
pub fn check(edit file: Window) {
  var at: Int = signature.size, has_pixels = false
  loop {
    length = file.number(at, 4)
    kind = copy file.at_least(at + 4, 4)[..4]
    end = at + 8 + length
    computed = checksum(edit file, at + 4, end)
    if file.number(end, 4) != computed { fail Damage.malformed }

    if (at == signature.size) != (kind == "IHDR".bytes) { fail Damage.malformed }
    if kind == "IDAT".bytes and length > 0 { has_pixels = true }
    if kind == "IEND".bytes { break }
    at = end + 4
  }

  if not has_pixels { fail Damage.malformed }
}
