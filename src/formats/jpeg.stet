// Checks that a JPEG's segments lead from its start to its end, by way of some picture data.
import ./window { Damage, Window }

pub const signature: [u8; 2] = [0xff, 0xd8]

const marker_prefix = 0xff
const start_of_scan = 0xda
const end_of_image = 0xd9

fn is_frame_header(marker: u8) -> Bool {
  marker is 0xc0..=0xcf and marker is not 0xc4 | 0xc8 | 0xcc
}

// Returns where the marker that follows a scan's data begins. In the data, the prefix may be
// followed by a zero, by a restart marker or by another prefix as padding.
fn end_of_scan(edit file: Window, start: Int) -> Int {
  var at = start
  loop {
    piece = file.at_least(at, 1)
    found = piece.find_or_end(marker_prefix)
    at += found
    if found == piece.size { continue }
    if file.byte(at + 1) is not 0 | 0xd0..=0xd7 | 0xff { return at }
    at += 1
  }
}

// Segments are passed over by their lengths, since a thumbnail in one has an end marker of its own.
// Anything after the end marker is ignored, as cameras put previews there.
pub fn check(edit file: Window) {
  var at: Int = signature.size, has_frame = false, has_scan = false
  loop {
    if file.byte(at) != marker_prefix { fail Damage.malformed }
    while file.byte(at) == marker_prefix { at += 1 }
    marker = file.byte(at)
    if marker == end_of_image { break }

    length = file.number(at + 1, 2)
    if marker < 0xc0 or length < 2 { fail Damage.malformed }
    if is_frame_header(marker) { has_frame = length >= 8 and file.number(at + 6, 2) > 0 }
    at += 1 + length

    if marker == start_of_scan {
      end = end_of_scan(edit file, at)
      if has_frame and end > at { has_scan = true }
      at = end
    }
  }

  if not has_scan { fail Damage.malformed }
}
