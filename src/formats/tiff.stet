// Checks that each directory of a TIFF, and all the pixels that it points to, lie inside the file.
import ./window { ByteOrder, Damage, Window }

// `width` is the size of a position or a count of values, and `count_width` of a count of fields.
pub table Layout | signature: [u8] | order: ByteOrder | width: Size | count_width: Size {
  little         | "II*\0"         | :little          | 4           | 2
  big            | "MM\0*"         | :big             | 4           | 2
  little_bigtiff | "II+\0"         | :little          | 8           | 8
  big_bigtiff    | "MM\0+"         | :big             | 8           | 8
}

const image_width = 256
const image_height = 257
const strip_offsets = 273
const strip_sizes = 279
const tile_offsets = 324
const tile_sizes = 325

// Readers are meant to skip a field whose type they don't know.
table value_width(field_type: Int) -> Size? {
  1 or 2 or 6 or 7                => 1
  3 or 8                          => 2
  4 or 9 or 11 or 13              => 4
  5 or 10 or 12 or 16 or 17 or 18 => 8
  else                            => none
}

// Where a field's values are in the file.
data Values { at: Int, count: Size, width: Size }

// A field is a tag, a type, a count, and then its values if they fit, or else their position.
fn read_field(edit file: Window, layout: Layout, at: Int) -> Values? {
  width = try value_width(file.number(at + 2, 2, layout.order))
  count = file.number(at + 4, layout.width, layout.order)
  size = Size.of(count * width) else fail Damage.malformed
  inside = at + 4 + layout.width
  start = if size <= layout.width {
    inside
  } else {
    file.number(inside, layout.width, layout.order)
  }

  file.check_range(start, size)
  Values { at: start, count, width }
}

// Reads a field that a picture has to have, none of whose values can be 0.
fn read_numbers(edit file: Window, layout: Layout, field: Values?) -> List<Size> {
  values = field else fail Damage.malformed
  var numbers = List<Size>()
  for index in 0..values.count {
    numbers.push(file.number(values.at + index * values.width, values.width, layout.order))
  }

  if numbers.is_empty() or numbers.has(0) { fail Damage.malformed }
  numbers
}

// Returns the position of the next directory, which is 0 after the last.
fn check_directory(edit file: Window, layout: Layout, start: Size) -> Size {
  var fields = Map<Size, Values>(), at = start + layout.count_width
  for _ in 0..file.number(start, layout.count_width, layout.order) {
    tag = file.number(at, 2, layout.order)
    if read_field(edit file, layout, at) is some(values) { fields[tag] = values }
    at += 4 + 2 * layout.width
  }

  for tag in [image_width, image_height] { _ = read_numbers(edit file, layout, fields.get(tag)) }
  offsets = read_numbers(edit file, layout, fields.get(tile_offsets) else fields.get(strip_offsets))
  sizes = read_numbers(edit file, layout, fields.get(tile_sizes) else fields.get(strip_sizes))
  if offsets.size != sizes.size { fail Damage.malformed }
  for index, offset in offsets { file.check_range(offset, sizes[index]) }

  file.number(at, layout.width, layout.order)
}

pub fn check(edit file: Window, layout: Layout) {
  var seen = Set<Size>(), next = file.number(layout.width, layout.width, layout.order)
  while next != 0 {
    if seen.has(next) { fail Damage.malformed }
    seen.add(next)
    next = check_directory(edit file, layout, next)
  }

  // A writer leaves the first position at 0 until it has finished.
  if seen.is_empty() { fail Damage.cut_short }
}
