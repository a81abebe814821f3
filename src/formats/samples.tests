// Builds small pictures for tests.
import ./tiff { Layout }

pub fn put(edit out: List<u8>, layout: Layout, number: Int, width: Int) {
  bytes = u64(number).le_bytes()[..width]
  out.extend(if layout.order is :big { bytes.reversed() } else { copy bytes })
}

pub fn tiff_header(first_directory: Int, layout: Layout = :little) -> List<u8> {
  var out = copy layout.signature
  if layout.width == 8 {
    for number in [8, 0] { put(edit out, layout, number, 2) }
  }

  put(edit out, layout, first_directory, layout.width)
  out
}

// A tag and its values.
pub type Field = (Int, List<Int>)

// Adds a TIFF directory, and after it the values that don't fit in their fields.
pub fn add_directory(edit out: List<u8>, fields: [Field], next: Int = 0, layout: Layout = :little) {
  width = layout.width
  end = out.size + layout.count_width + fields.size * (4 + 2 * width) + width
  var lists = List<u8>()
  put(edit out, layout, fields.size, layout.count_width)
  for (tag, values) in fields {
    put(edit out, layout, tag, 2)
    put(edit out, layout, if width == 8 { 16 } else { 4 }, 2)
    put(edit out, layout, values.size, width)
    if values is [value] {
      put(edit out, layout, value, width)
    } else {
      put(edit out, layout, end + lists.size, width)
      for value in values { put(edit lists, layout, value, width) }
    }
  }

  put(edit out, layout, next, width)
  out.extend(lists)
}

// The fields of a square picture in one strip.
pub fn square(side: Int, pixels_at: Int) -> List<Field> {
  [(256, [side]), (257, [side]), (273, [pixels_at]), (279, [side * side])]
}

pub fn plain_tiff(side: Size = 2) -> List<u8> {
  var out = tiff_header(8)
  add_directory(edit out, square(side, 62))
  concat([out, "p".repeat(side * side)])
}

// A thumbnail, and then the picture in a sub-directory, whose pixels are bytes 256 to 319.
pub fn raw() -> List<u8> {
  var out = tiff_header(8)
  add_directory(edit out, square(2, 74) + [(330, [78])])
  out.extend("tttt")
  add_directory(edit out, square(8, 256))
  out.grow_to(256, ' ')
  concat([out, "p".repeat(64)])
}

// The first directory has no size and no pixels, and the picture is in the next.
pub fn raw_with_bare_directory() -> List<u8> {
  var out = tiff_header(8)
  add_directory(edit out, [(274, [1])], next: 26)
  add_directory(edit out, square(2, 80))
  concat([out, "pppp"])
}

// How an earlier directory leads to this one.
pub type Link = next | sub_directory | exif | gps | interoperability

// What a directory points to. `no_pixels` has a size, and `no_size` has pixels.
pub type Contents = strips | tiles | no_size | no_pixels | empty_strip | thumbnail | jpeg | nothing

// `parent` picks one of the earlier directories.
pub data Drawn { parent: u8, link: Link, contents: Contents }
pub type Tree = List<Drawn> where 1 <= it.size <= 6

// `pages` is the contents of the first directory, and of those that follow it as next ones.
// Past `pictures_end` there's only metadata, and what it leads to.
pub data Built { bytes: List<u8>, pages: List<Contents>, pictures_end: Int }

const next_tag = 0  // This stands for the position after a directory's fields.
const slot_size = 400

table tag_of(link: Link) -> Int {
  :next             => next_tag
  :sub_directory    => 330
  :exif             => 34665
  :gps              => 34853
  :interoperability => 40965
}

fn fields_of(contents: Contents, pixels: Int) -> List<Field> {
  size: List<Field> = [(256, [2]), (257, [2])]
  match contents {
    :strips => size + [(254, [0]), (273, [pixels, pixels + 2]), (279, [2, 2])]
    :tiles => size + [(324, [pixels, pixels + 2]), (325, [2, 2])]
    :no_size => [(273, [pixels]), (279, [4])]
    :no_pixels => size
    :empty_strip => size + [(273, [0]), (279, [0])]
    :thumbnail => square(2, pixels) + [(254, [1])]
    :jpeg => [(513, [pixels]), (514, [4])]
    :nothing => [(274, [1])]
  }
}

// Builds a file in TIFF's form. Each directory has a slot for itself and its pixels, and `turn`
// rotates the slots, so that any of them can be last. The file ends with something that it gives.
pub fn tree_of_directories(tree: Tree, layout: Layout, turn: Int) -> Built {
  starts = List.filled_by(tree.size, index => 16 + (index + turn) % tree.size * slot_size)
  var links = List.filled(tree.size, Map<Int, List<Int>>()), taken: List<Link> = [:next]
  var pages = [0] + List<Int>(), pictures = [0] + List<Int>()
  for index in 1..tree.size {
    parent = Int(tree[index].parent) % index
    var link = tree[index].link

    // A directory has one of each link but sub-directories, and metadata has no next directory.
    is_metadata = taken[parent] is not :next | :sub_directory
    if links[parent].has(tag_of(link)) or (link is :next and is_metadata) { link = :sub_directory }
    links[parent].get_or_insert(tag_of(link), []).push(starts[index])
    taken.push(link)
    if link is :next and pages.has(parent) { pages.push(index) }
    if link is :next | :sub_directory and pictures.has(parent) { pictures.push(index) }
  }

  var bytes = tiff_header(starts[0], layout), pictures_end = 0
  for start in starts.sorted() {
    index = starts.find(start) else panic("it's one of the starts")
    contents = tree[index].contents
    pixels = start + slot_size - 4
    var fields = fields_of(contents, pixels), next = 0
    for tag, positions in links[index] {
      if tag == next_tag { next = positions[0] } else { fields.push((tag, positions)) }
    }

    bytes.grow_to(start, 0)
    add_directory(edit bytes, fields.sorted_by(field => field.0), next, layout)
    if contents is not :no_pixels | :empty_strip | :nothing { bytes.grow_to(pixels + 4, 'p') }
    if pictures.has(index) { pictures_end = bytes.size }
  }

  Built { bytes, pages: pages.map(index => tree[index].contents), pictures_end }
}

pub fn box(kind: Str, contents: [u8]) -> List<u8> {
  concat([u32(8 + contents.size).be_bytes(), kind, contents])
}

pub fn cr3() -> List<u8> {
  first = box("ftyp", "crx \0\0\0\u{1}crx isom")
  concat([first, box("moov", box("free", "")), box("mdat", "p".repeat(32))])
}

pub fn heic() -> List<u8> {
  first = box("ftyp", "heic\0\0\0\0mif1heic")
  concat([first, box("meta", "\0\0\0\0"), box("mdat", "p".repeat(32))])
}

pub fn jp2() -> List<u8> {
  first = box("jP  ", [0x0d, 0x0a, 0x87, 0x0a])
  concat([first, box("ftyp", "jp2 \0\0\0\0jp2 "), box("jp2c", "p".repeat(32))])
}
