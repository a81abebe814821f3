// Checks that a JPEG's segments lead from its start to its end, by way of some picture data.
import ./window { Damage, Window }

pub const signature: [u8; 2] = [0xff, 0xd8]

const marker_prefix = 0xff
const start_of_scan = 0xda
const end_of_image = 0xd9

fn is_frame_header(marker: u8) -> Bool {
  marker is 0xc0..=0xcf and marker is not 0xc4 | 0xc8 | 0xcc
}

// `end` is where the marker that follows a scan begins.
data Scan { end: Int, has_data: Bool }

// In a scan, the prefix may be followed by a zero, which makes it data, by a restart marker or by
// another prefix as padding.
fn read_scan(edit file: Window, start: Int) -> Scan {
  var at = start, has_data = false
  loop {
    piece = file.at_least(at, 1)
    found = piece.find_or_end(marker_prefix)
    at += found
    if found > 0 { has_data = true }
    if found == piece.size { continue }
    match file.byte(at + 1) {
      0 | 0xff => at += 1
      0xd0..=0xd7 => at += 2
      else => return Scan { end: at, has_data }
    }
  }
}

// Segments are passed over by their lengths, since a thumbnail in one has an end marker of its own.
// Anything after the end marker is ignored, as cameras put previews there.
pub fn check(edit file: Window) {
  var at: Int = signature.size, has_frame = false, has_scan = false
  loop {
    if file.byte(at) != marker_prefix { fail Damage.malformed }
    while file.byte(at) == marker_prefix { at += 1 }
    marker = file.byte(at)
    if marker == end_of_image { break }

    length = file.number(at + 1, 2)
    if marker < 0xc0 or length < 2 { fail Damage.malformed }
    if is_frame_header(marker) { has_frame = length >= 8 and file.number(at + 6, 2) > 0 }
    at += 1 + length

    if marker == start_of_scan {
      scan = read_scan(edit file, at)
      if has_frame and scan.has_data { has_scan = true }
      at = scan.end
    }
  }

  if not has_scan { fail Damage.malformed }
}
