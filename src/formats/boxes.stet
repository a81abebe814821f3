// Checks that a file's top-level boxes lead from its start to its end, by way of some picture data.
import ./window { Damage, Window }

// The types of the box that a file begins with, and of those that hold its picture. `end_mark` is
// what the picture's data ends with, if the format says.
pub table Layout | first: [u8] | picture: [u8] | end_mark: [u8] {
  iso_media      | "ftyp"      | "mdat"        | []
  jpeg_2000      | "jP  "      | "jp2c"        | [0xff, 0xd9]
}

const short_header = 8
const long_header = 16

fn has_type(edit file: Window, box: Int, kind: [u8]) -> Bool {
  file.at_least(box + 4, 4).starts_with(kind)
}

// A box is its length, its type and its contents. A length of 0 means the rest of the file, and a
// length of 1 means that the real one follows the type, in 64 bits.
pub fn check(edit file: Window, layout: Layout) {
  if file.size < short_header or not has_type(edit file, 0, layout.first) { fail Damage.malformed }

  var at = 0, has_picture = false
  while at < file.size {
    is_picture = has_type(edit file, at, layout.picture)
    given = file.number(at, 4)
    (header, length) = match given {
      0 => (short_header, file.size - at)
      1 => (long_header, file.number(at + short_header, 8))
      else => (short_header, given)
    }

    if length < header { fail Damage.malformed }
    file.check_range(at, length)
    if is_picture and length > header {
      // With no length to go by, only the mark shows that the picture is all there.
      if given == 0 and not file.ends_with(layout.end_mark) { fail Damage.cut_short }
      has_picture = true
    }

    at += length
  }

  if not has_picture { fail Damage.malformed }
}
