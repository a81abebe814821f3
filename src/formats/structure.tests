import io
import system { FakeDisk }
import ./samples { Field, put }

with Fs, Disk, FileInfo, FileControl = FakeDisk.new()

const sample_jpeg: [u8] = embed "../../test/samples/page.jpg"
const sample_png: [u8] = embed "../../test/samples/page.png"

// Small pieces put a boundary in the middle of every kind of field.
fn damage_in(bytes: [u8], piece_size: Size = 7, family: Family = :plain) -> Damage? {
  Fs.write_file("picture", bytes)
  file = io.open("picture")
  find_damage(Window(file, piece_size), family)
}

fn expect_only_whole(sample: [u8]) {
  for piece_size in [1, 2, 7, 4096] { expect damage_in(sample, piece_size) is none }
  for size in 0..sample.size {
    expect damage_in(sample[..size]) is some(:cut_short | :unknown_format)
  }
}

test "other files aren't pictures" {
  expect damage_in(each("<html>", "\0\0\0\0\0\0\0\0\0\0")) == :unknown_format
}

test "a JPEG is whole, and isn't if it's cut anywhere" { expect_only_whole(sample_jpeg) }

test "a thumbnail's end isn't taken for the JPEG's" {
  length = u16(sample_jpeg.size + 2).be_bytes()
  expect_only_whole(concat([[0xff, 0xd8, 0xff, 0xe1], length, sample_jpeg, sample_jpeg[2..]]))
}

test "a JPEG may have restarts, padding, several scans and a trailer" {
  body = sample_jpeg[..sample_jpeg.size - 2]
  more: List<u8> = [0xff, 0xd0, 1, 0xff, 0, 0xff, 0xff, 0xda, 0, 2, 1, 0xff, 0xff, 0xd9, 1, 2]
  expect damage_in(concat([body, more])) is none
}

test "a JPEG with no picture data, or whose end was zeroed, isn't whole" {
  expect damage_in([0xff, 0xd8, 0xff, 0xd9]) == :malformed
  expect damage_in([0xff, 0xd8, 0xff, 0xda, 0, 2, 1, 0xff, 0xd9]) == :malformed
  expect damage_in(concat([sample_jpeg[..sample_jpeg.size - 9], [0; 9]])) == :cut_short
}

// The sample up to where its picture data begins.
fn jpeg_headers() -> List<u8> {
  at = sample_jpeg.find_bytes([0xff, 0xda]) else panic("the sample has a scan")
  length = sample_jpeg.be16(at + 2) else panic("its header has a length")
  copy sample_jpeg[..at + 2 + length]
}

test "padding isn't a JPEG's picture data" {
  expect damage_in(concat([jpeg_headers(), [0xff, 0xff, 0xd9]])) == :malformed
}

table ScanPart | bytes: [u8]        | is_data: Bool {
  plain        | [0xd0]             | true
  escaped      | [0xff, 0]          | true
  restart      | [0xff, 0xd3]       | false
  padding      | [0xff, 0xff, 0xd0] | false
}

test "a JPEG is whole just if its scan has some data" (parts: List<ScanPart>, padding: u8) {
  var bytes = jpeg_headers()
  for part in parts { bytes.extend(part.bytes) }
  bytes.grow_by(padding, 0xff)
  bytes.extend([0xff, 0xd9])
  expect damage_in(bytes) == if parts.any(part => part.is_data) { none } else { :malformed }
}

test "a PNG is whole, and isn't if it's cut anywhere" { expect_only_whole(sample_png) }

test "a change to any byte of a PNG is noticed" {
  for at in 0..sample_png.size {
    var changed = copy sample_png
    changed[at] ^= 0x10
    expect damage_in(changed) is not none
  }
}

test "a PNG needs its header and some pixels" {
  header_end = 33
  expect damage_in(concat([sample_png[..header_end], sample_png.last_items(12)])) == :malformed
  expect damage_in(concat([png.signature, sample_png[header_end..]])) == :malformed
}

// Builds a TIFF whose directory comes first, and then its pixels, in three strips or tiles.
fn sample_tiff(layout: tiff.Layout, is_tiled: Bool = false, is_looped: Bool = false) -> List<u8> {
  width = layout.width
  directory = 2 * width
  lists = directory + layout.count_width + 4 * (4 + 2 * width) + width
  pixels = lists + 24
  (offsets_tag, sizes_tag) = if is_tiled { (324, 325) } else { (273, 279) }

  var out = samples.tiff_header(directory, layout)
  put(edit out, layout, 4, layout.count_width)
  for tag in [256, 257, offsets_tag, sizes_tag] {
    put(edit out, layout, tag, 2)
    put(edit out, layout, 4, 2)
    put(edit out, layout, if tag <= 257 { 1 } else { 3 }, width)
    if tag <= 257 {
      put(edit out, layout, 3, 4)
      out.grow_by(width - 4, 0)
    } else {
      put(edit out, layout, if tag == offsets_tag { lists } else { lists + 12 }, width)
    }
  }

  put(edit out, layout, if is_looped { directory } else { 0 }, width)
  for number in [pixels, pixels + 3, pixels + 6, 3, 3, 3] { put(edit out, layout, number, 4) }
  concat([out, "abcdefghi"])
}

test "a TIFF is whole, and isn't if it's cut anywhere" {
  expect_only_whole(sample_tiff(each(tiff.Layout.all), is_tiled: each(false, true)))
}

test "a TIFF that wasn't finished, or whose directories loop, isn't whole" {
  expect damage_in("II*\0\0\0\0\0pixels") == :cut_short
  expect damage_in("II*\0\u{8}\0\0\0\0\0\0\0\0\0") == :malformed
  expect damage_in(sample_tiff(:big, is_looped: true)) == :malformed
}

// A file with a picture of one pixel, whose directory has more fields and leads to a second one.
const second_directory = 200

fn two_directories(first: List<Field>, next: Int, second: List<Field>, last: Int = 0) -> List<u8> {
  var out = samples.tiff_header(8)
  samples.add_directory(edit out, samples.square(1, second_directory - 1) + first, next)
  out.grow_to(second_directory, 'p')
  samples.add_directory(edit out, second, last)
  out
}

fn raw_damage(bytes: [u8]) -> Damage? { damage_in(bytes, family: :raw_tiff) }

test "a raw file has to begin as a TIFF does, and have a directory" {
  expect raw_damage(each("II", "picture", "IIRO\u{8}\0\0\0", "II*\0\0\0\0\0pixels")) == :malformed
}

test "a raw file whose end was zeroed isn't whole, though its thumbnail is" {
  var bytes = samples.tiff_header(8)
  samples.add_directory(edit bytes, samples.square(2, 86) + [(254, [1]), (330, [90])])
  expect raw_damage(concat([bytes, "tttt", [0; 200]])) == :malformed
}

test "a directory may be shared, but mayn't lead back to itself" {
  family = each(Family.plain, :raw_tiff)
  below: List<Field> = [(330, [second_directory, second_directory])]
  page = samples.square(1, 1)
  expect damage_in(two_directories(below, second_directory, page), family: family) is none
  expect damage_in(two_directories(below, 0, page, last: 8), family: family) == :malformed
  expect damage_in(two_directories(below, 0, page + below), family: family) == :malformed
  expect damage_in(two_directories([], second_directory, page, last: 8), family: family)
    == :malformed
}

test "metadata may be left out by a position of 0, and stray bytes after it are ignored" {
  bytes = two_directories([(34665, [second_directory]), (34853, [0])], 0, [(274, [1])], last: 9999)
  expect damage_in(bytes, family: each(Family.plain, :raw_tiff)) is none
}

test "a TIFF is whole whatever its metadata fields point to" (position: u32) {
  field: List<Field> = [(each(34665, 34853, 40965), List.filled(each(1, 2), Int(position)))]
  expect damage_in(two_directories([(330, [second_directory])], 0, field)) is none

  // A field with two values only has their position, which may be stale too.
  var in_page = two_directories(field, 0, [])
  value_at = 66
  in_page[value_at..value_at + 4].copy_from(position.le_bytes())
  expect damage_in(in_page) is none
}

test "each of a raw file's strips needs a position and a size" {
  strips = each<List<Field>>(
    [(273, [1])],
    [(273, [1, 2]), (279, [1])],
    [(273, [1, 0]), (279, [1, 1])],
    [(273, [1, 2]), (279, [1, 0])],
  )
  expect raw_damage(two_directories([], second_directory, strips)) == :malformed

  // Being cut short is what's reported, even if it's found later.
  expect raw_damage(two_directories([(330, [9999])], second_directory, strips)) == :cut_short
}

test "a raw file that points beyond the end of any file is cut short" {
  bytes = samples.tiff_header(1 << 62, :little_bigtiff)
  expect raw_damage(bytes) == :cut_short
  expect damage_in(bytes)?.message == "damaged"
}

fn heic_damage(bytes: [u8]) -> Damage? { damage_in(bytes, family: :boxed(:iso_media)) }

test "a file of boxes has to begin with its own format's first box" {
  expect heic_damage(each("ftyp", "not a picture", "\0\0\0\0\0\0\0\0\0")) == :malformed
  expect heic_damage(samples.box("mdat", "pixels")) == :malformed
  expect heic_damage(samples.plain_tiff()) == :malformed
  expect damage_in(samples.heic(), family: :boxed(:jpeg_2000)) == :malformed
}

test "a box can't be shorter than its header, or longer than the file" {
  short = u32(each(2..8)).be_bytes()
  expect heic_damage(concat([samples.heic(), short, "free"])) == :malformed
  for length in [0, 1, 8, 15, 17, 1 << 32, u64(1) << 63, u64.max_value()] {
    bytes = concat([samples.heic(), u32(1).be_bytes(), "free", length.be_bytes()])
    expect heic_damage(bytes) == if length < 16 { :malformed } else { :cut_short }
  }
}

test "a JPEG or a PNG is checked as one under another format's extension" {
  sample = each(sample_jpeg, sample_png)
  family = each(Family.raw_tiff, :boxed(:iso_media), :boxed(:jpeg_2000))
  expect damage_in(sample, family: family) is none
  expect damage_in(sample[..100], family: family) == :cut_short
}

// A panic or an endless loop fails this test.
test "any damage to a picture gives a verdict" (changes: List<(u16, u8)>) {
  (sample, family) = each(
    (copy sample_jpeg, Family.plain),
    (copy sample_png, Family.plain),
    (sample_tiff(:little), Family.plain),
    (sample_tiff(:big_bigtiff), Family.plain),
    (samples.raw(), Family.plain),
    (samples.raw(), Family.raw_tiff),
    (sample_tiff(:big_bigtiff), Family.raw_tiff),
    (samples.heic(), Family.boxed(:iso_media)),
  )
  var bytes = copy sample
  for (at, byte) in changes { bytes[Int(at) % bytes.size] = byte }
  expect damage_in(bytes, 3, family) == damage_in(bytes, 4096, family)
}
