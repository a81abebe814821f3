// Checks that each directory of a TIFF, and all the pixels that it points to, lie inside the file.
// Many cameras' raw files have the same form.
import ./window { ByteOrder, Damage, HugeNumber, Window }

// `width` is the size of a position or a count of values, and `count_width` of a count of fields.
pub table Layout | signature: [u8] | order: ByteOrder | width: Size | count_width: Size {
  little         | "II*\0"         | :little          | 4           | 2
  big            | "MM\0*"         | :big             | 4           | 2
  little_bigtiff | "II+\0"         | :little          | 8           | 8
  big_bigtiff    | "MM\0+"         | :big             | 8           | 8
}

const subfile_type = 254
const image_width = 256
const image_height = 257
const strip_offsets = 273
const strip_sizes = 279
const tile_offsets = 324
const tile_sizes = 325
const sub_directories = 330
const jpeg_offset = 513
const jpeg_size = 514
const metadata_directories = [34665, 34853, 40965]  // Exif, GPS and interoperability

// Readers are meant to skip a field whose type they don't know.
table value_width(field_type: Int) -> Size? {
  1 or 2 or 6 or 7                => 1
  3 or 8                          => 2
  4 or 9 or 11 or 13              => 4
  5 or 10 or 12 or 16 or 17 or 18 => 8
  else                            => none
}

// Where a field's values are in the file.
data Values { at: Int, count: Size, width: Size }

// A field is a tag, a type, a count, and then its values if they fit, or else their position.
fn read_field(edit file: Window, layout: Layout, at: Int) -> Values? {
  width = try value_width(file.number(at + 2, 2, layout.order))
  count = file.number(at + 4, layout.width, layout.order)
  size = Size.of(count * width) else fail HugeNumber {}
  inside = at + 4 + layout.width
  start = if size <= layout.width {
    inside
  } else {
    file.number(inside, layout.width, layout.order)
  }

  file.check_range(start, size)
  Values { at: start, count, width }
}

// `next` is where the position of the next directory is, which is 0 after the last.
data Directory { fields: Map<Size, Values>, next: Values }

// Outside raw files, the fields that point to metadata are left out. An editor often leaves them
// stale, and the picture doesn't need them.
fn read_directory(edit file: Window, layout: Layout, start: Size, is_raw: Bool) -> Directory {
  var fields = Map<Size, Values>(), at = start + layout.count_width
  for _ in 0..file.number(start, layout.count_width, layout.order) {
    tag = file.number(at, 2, layout.order)
    is_wanted = is_raw or not metadata_directories.has(tag)
    if is_wanted and read_field(edit file, layout, at) is some(values) { fields[tag] = values }
    at += 4 + 2 * layout.width
  }

  Directory { fields, next: Values { at, count: 1, width: layout.width } }
}

// Where the header has the position of the first directory.
fn first_position(layout: Layout) -> Values {
  Values { at: layout.width, count: 1, width: layout.width }
}

// A field that's missing has no numbers.
fn read_numbers(edit file: Window, layout: Layout, field: Values?) -> List<Size> {
  values = field else return []
  var numbers = List<Size>()
  for index in 0..values.count {
    numbers.push(file.number(values.at + index * values.width, values.width, layout.order))
  }

  numbers
}

// Reads a field that a page has to have, none of whose values can be 0.
fn read_required(edit file: Window, layout: Layout, field: Values?) -> List<Size> {
  numbers = read_numbers(edit file, layout, field)
  if numbers.is_empty() or numbers.has(0) { fail Damage.malformed }
  numbers
}

// Each directory in a plain TIFF's main chain is a page, which needs a size and pixels.
fn check_page(edit file: Window, layout: Layout, fields: Map<Size, Values>) {
  for tag in [image_width, image_height] { _ = read_required(edit file, layout, fields.get(tag)) }
  offsets =
    read_required(edit file, layout, fields.get(tile_offsets) else fields.get(strip_offsets))
  sizes = read_required(edit file, layout, fields.get(tile_sizes) else fields.get(strip_sizes))
  if offsets.size != sizes.size { fail Damage.malformed }
  for index, offset in offsets { file.check_range(offset, sizes[index]) }
}

type Pixels = absent | thumbnail | picture | malformed

// Checks that any pixels that a directory points to lie inside the file, and says what they are.
fn check_pixels(edit file: Window, layout: Layout, fields: Map<Size, Values>) -> Pixels {
  var found = Pixels.absent
  for (offsets_tag, sizes_tag) in [
    (strip_offsets, strip_sizes),
    (tile_offsets, tile_sizes),
    (jpeg_offset, jpeg_size),
  ] {
    offsets = read_numbers(edit file, layout, fields.get(offsets_tag))
    sizes = read_numbers(edit file, layout, fields.get(sizes_tag))
    for index, offset in offsets { file.check_range(offset, sizes.get(index) else 0) }

    // A camera only puts a preview in the JPEG fields.
    if offsets_tag == jpeg_offset or offsets.is_empty() or found is :malformed { continue }
    if offsets.size == sizes.size and sizes.all(size => size == 0) { continue }
    is_complete = offsets.size == sizes.size and not offsets.has(0) and not sizes.has(0)
    found = if is_complete { :picture } else { :malformed }
  }

  // The lowest bit of the type marks a smaller copy of another picture.
  is_reduced = read_numbers(edit file, layout, fields.get(subfile_type)).any(bits => bits % 2 == 1)
  if found is :picture and is_reduced { :thumbnail } else { found }
}

// A step in a walk through the directories, which goes depth first so that it can tell a loop from
// a directory that two others share.
type Step = visit(positions: Values, is_metadata: Bool) | leave(start: Size)

fn steps_below(directory: Directory) -> List<Step> {
  var steps = List<Step>()
  for tag, positions in directory.fields {
    is_metadata = metadata_directories.has(tag)
    if tag == sub_directories or is_metadata { steps.push(:visit(positions, is_metadata)) }
  }

  steps
}

// Checks every directory that the steps lead to, and says whether any has more than a thumbnail.
// It carries on past other damage, since a file that's also cut short is reported as that.
fn check_tree(edit file: Window, layout: Layout, take steps: List<Step>, is_raw: Bool) -> Bool {
  var seen = Set<Size>(), ancestors = Set<Size>(), has_picture = false, is_malformed = false
  while steps.pop() is some(step) {
    match step {
      :leave(start) => ancestors.swap_remove(start)
      :visit(positions, is_metadata) => {
        Values { at, count, width } = positions
        if count == 0 { continue }
        steps.push(:visit(Values { at: at + width, count: count - 1, width }, is_metadata))
        start = file.number(at, width, layout.order)
        if ancestors.has(start) { is_malformed = true }
        if start == 0 or seen.has(start) { continue }

        directory = read_directory(edit file, layout, start, is_raw)
        pixels = check_pixels(edit file, layout, directory.fields)
        if pixels is :picture { has_picture = true }
        if pixels is :malformed { is_malformed = true }

        seen.add(start)
        ancestors.add(start)
        steps.push(:leave(start))
        steps.append(steps_below(directory))

        // Metadata has no next directory, and some cameras leave stray bytes in its place.
        file.check_range(directory.next.at, directory.next.width)
        if not is_metadata { steps.push(:visit(directory.next, false)) }
      }
    }
  }

  if is_malformed { fail Damage.malformed }
  has_picture
}

pub fn check(edit file: Window, layout: Layout) {
  var seen = Set<Size>(), below = List<Step>(), next = first_position(layout)
  loop {
    start = file.number(next.at, next.width, layout.order)
    if start == 0 { break }
    if seen.has(start) { fail Damage.malformed }
    seen.add(start)
    directory = read_directory(edit file, layout, start, is_raw: false)
    check_page(edit file, layout, directory.fields)
    below.append(steps_below(directory))
    next = directory.next
  }

  // A writer leaves the first position at 0 until it has finished.
  if seen.is_empty() { fail Damage.cut_short }
  _ = check_tree(edit file, layout, below, is_raw: false)
}

// Any directory of a raw file may be without a size or pixels, so long as one has the picture.
pub fn check_raw(edit file: Window, layout: Layout) {
  has_picture = check_tree(edit file, layout, [:visit(first_position(layout), false)], is_raw: true)
  if not has_picture { fail Damage.malformed }
}
