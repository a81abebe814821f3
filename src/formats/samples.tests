// Builds small pictures for tests.
import ./tiff { Layout }

pub fn put(edit out: List<u8>, layout: Layout, number: Int, width: Int) {
  bytes = u64(number).le_bytes()[..width]
  out.extend(if layout.order is :big { bytes.reversed() } else { copy bytes })
}

pub fn tiff_header(first_directory: Int, layout: Layout = :little) -> List<u8> {
  var out = copy layout.signature
  if layout.width == 8 {
    for number in [8, 0] { put(edit out, layout, number, 2) }
  }

  put(edit out, layout, first_directory, layout.width)
  out
}

// A tag and its values.
pub type Field = (Int, List<Int>)

// Adds a TIFF directory, and after it the values that don't fit in their fields.
pub fn add_directory(edit out: List<u8>, fields: [Field], next: Int = 0, layout: Layout = :little) {
  width = layout.width
  end = out.size + layout.count_width + fields.size * (4 + 2 * width) + width
  var lists = List<u8>()
  put(edit out, layout, fields.size, layout.count_width)
  for (tag, values) in fields {
    put(edit out, layout, tag, 2)
    put(edit out, layout, if width == 8 { 16 } else { 4 }, 2)
    put(edit out, layout, values.size, width)
    if values is [value] {
      put(edit out, layout, value, width)
    } else {
      put(edit out, layout, end + lists.size, width)
      for value in values { put(edit lists, layout, value, width) }
    }
  }

  put(edit out, layout, next, width)
  out.extend(lists)
}

// The fields of a square picture in one strip.
pub fn square(side: Int, pixels_at: Int) -> List<Field> {
  [(256, [side]), (257, [side]), (273, [pixels_at]), (279, [side * side])]
}

pub fn plain_tiff() -> List<u8> {
  var out = tiff_header(8)
  add_directory(edit out, square(2, 62))
  concat([out, "pppp"])
}

// A thumbnail, and then the picture in a sub-directory, whose pixels are bytes 256 to 319.
pub fn raw() -> List<u8> {
  var out = tiff_header(8)
  add_directory(edit out, square(2, 74) + [(330, [78])])
  out.extend("tttt")
  add_directory(edit out, square(8, 256))
  out.grow_to(256, ' ')
  concat([out, "p".repeat(64)])
}

// The first directory has no size and no pixels, and the picture is in the next.
pub fn raw_with_bare_directory() -> List<u8> {
  var out = tiff_header(8)
  add_directory(edit out, [(274, [1])], next: 26)
  add_directory(edit out, square(2, 80))
  concat([out, "pppp"])
}
