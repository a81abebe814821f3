// What a file's name says: whether it's a picture, its shot number and its label.
import ./formats/structure { Family }
import ./labels

// `checked` formats have their structure checked. The others are only read through.
pub type Format = checked(Family) | unchecked

table format_of_extension(extension: Str) -> Format? {
  "jpg" or "jpeg" or "png" or "tif" or "tiff" => :checked(:plain)
  "arw" or "cr2" or "dng" or "nef" or "pef"   => :checked(:raw_tiff)
  "cr3" or "heic"                             => :checked(:boxed(:iso_media))
  "jp2"                                       => :checked(:boxed(:jpeg_2000))
  "bmp" or "gif" or "webp"                    => :unchecked
  "iiq" or "orf" or "raf" or "rw2"            => :unchecked
  else                                        => none
}

fn last_name(path: Str) -> Str { path.cut_last('/').1 else path }

// Returns none for a file that isn't a picture. Hidden files and folders hold thumbnails and
// resource forks, which are named like their pictures and mustn't stand in for them.
pub fn format_of(path: Str) -> Format? {
  if path.split('/').any(name => name.starts_with(".")) { return none }
  (_, extension) = last_name(path).cut_last('.')
  format_of_extension((try extension).lower_ascii())
}

// `label` is empty if the name has none.
pub data Name { shot: Size, label: Text }

const digits = ascii_set("0123456789")
const separators = ascii_set("_- .")

// The first number is the shot, and the label is what follows the separator after it.
fn parse_stem(stem: Str) -> Name? {
  start = try stem.find_in(digits)
  end = stem.skip(start, digits)
  label_start = stem.skip(end, separators)
  if label_start == end and end < stem.size { return none }
  Name { shot: try Size.of(try stem[start..end].parse_digits(10)), label: stem[label_start..] }
}

fn stem_of(path: Str) -> Str { last_name(path).cut_last('.').0 }

fn has_label(name: Name) -> Bool { not labels.readings(name.label).is_empty() }

// How a folder's pictures are named. In notebook 7, 7_12.jpg may be shot 12 with no label, or shot
// 7 of page 12r. `is_also_a_shot` says that it's the second.
pub data Naming { notebook: Text, is_also_a_shot: Bool = false }

// A notebook's number is also a shot's if some picture has the number before or after it, and then
// a label.
pub fn naming_of(notebook: Str, paths: [Text]) -> Naming {
  number = notebook.parse_size_clamped() else return Naming { notebook }
  is_also_a_shot = paths.any(path => {
    format_of(path) is not none
      and parse_stem(stem_of(path)) is some(name)
      and name.shot - number is 1 | -1
      and has_label(name)
  })

  Naming { notebook, is_also_a_shot }
}

// Reads a picture's path, such as backs/IMG_0023_12v.jpg. The name may begin with the notebook's,
// in either case, whose digits are then not taken for the shot number.
pub fn parse(path: Str, naming: Naming) -> Name? {
  stem = stem_of(path)
  whole = parse_stem(stem)
  start = stem.first_bytes(naming.notebook.size)
  if not start.equals_no_case_ascii(naming.notebook) { return whole }
  rest = stem[start.size..]
  if not rest.is_empty() and rest.skip(0, separators) == 0 { return whole }
  if naming.notebook.parse_size_clamped() is none { return parse_stem(rest) }

  // The notebook's name is a number, which a shot may have too.
  if naming.is_also_a_shot and whole is some(name) and has_label(name) { return name }
  parse_stem(rest) else whole
}
