// Sorts a notebook's files into visits, by the dated folders that they're in.
import printf
import system
import time
import ./pictures { File, Picture }

// A folder whose date isn't in the calendar, or isn't written as a visit's.
pub data BadDate { notebook: Text, folder: Text }

pub BadDate is Shown {
  fn text(self) -> Text {
    problem = if is_dated(@folder) {
      "its date isn't in the calendar"
    } else {
      "write its date as YYYY-MM-DD"
    }

    printf.replace_control_chars("\"{@notebook}/{@folder}\": {problem}")
  }
}

const date_form = "0000-00-00"

// Says whether a name begins with YYYY-MM-DD and no further digit.
fn is_dated(name: Str) -> Bool {
  if name.size < date_form.size { return false }
  for at, mark in date_form.bytes {
    fits = if mark.is_digit() { name[at].is_digit() } else { name[at] == mark }
    if not fits { return false }
  }

  name.size == date_form.size or not name[date_form.size].is_digit()
}

const digits = ascii_set("0123456789")

// Says whether a name begins with a date in any usual form, such as 2026-5-11 or 2026_05_11.
fn looks_dated(name: Str) -> Bool {
  var end = name.skip(0, digits)
  if end != 4 { return false }
  for _ in 0..2 {
    if name.get(end) is not some('-' | '_' | '.') { return false }
    start = end + 1
    end = name.skip(start, digits)
    if end - start is not 1 | 2 { return false }
  }

  true
}

// Returns the first folder in a file's path, or nothing if it has none.
fn top_folder(path: Str) -> Str {
  (top, below) = path.cut('/')
  if below is none { "" } else { top }
}

// Returns the name of the dated visit that a file is in.
pub fn folder_of(path: Str) -> Str? {
  folder = top_folder(path)
  if is_dated(folder) { folder } else { none }
}

// Returns the bytes of that name, which is empty for the undated visit. A name that isn't UTF-8
// would sort elsewhere as text.
fn sort_key(path: Str) -> List<u8> { system.raw_name_bytes(folder_of(path) else "") }

fn has_bad_date(path: Str) -> Bool {
  // A mistyped date would join the undated visit, and its retakes would lose to older pictures.
  folder = folder_of(path) else return looks_dated(top_folder(path))
  time.Date.parse(folder.first_bytes(date_form.size)) is none
}

// Numbers the keys in their order. The empty one is 0, and no other is, even if it's missing.
fn rank(keys: [List<u8>]) -> List<Size> {
  claim result.size == keys.size
  claim every one, key in keys {
    every other in 0..keys.size { (result[one] < result[other]) == (key < keys[other]) }
  }

  var known = copy keys
  known.push([])
  known.sort()
  known.dedup()
  var numbers = List<Size>()
  for at, key in keys {
    // Each number leads back to its key. Saying so saves the prover a long search.
    invariant numbers.size == at
      and every done, number in numbers { number < known.size and known[number] == keys[done] }

    numbers.push(position(known, key))
  }

  numbers
}

fn position(known: [List<u8>], key: List<u8>) -> Size {
  proved require known.has(key)
  proved require every later in 0..known.size {
    every earlier in 0..later { known[earlier] < known[later] }
  }

  claim result < known.size and known[result] == key

  known.partition_point(other => other < key)
}

// Gives each file the number of its visit.
pub fn assign(notebook: Str, files: [File]) -> List<File> {
  claim fails == any file in files { has_bad_date(file.path) }

  // Nothing else about a file changes.
  claim if succeeds {
    result.size == files.size
      and every at, file in files { result[at] == File { ..file, visit: result[at].visit } }
  }

  // The numbers go in the byte order of the names, so two files share one just if they share a
  // name.
  claim if succeeds {
    every one in result {
      every other in result {
        (one.visit < other.visit) == (sort_key(one.path) < sort_key(other.path))
      }
    }
  }

  misdated = files.filter(file => has_bad_date(file.path))
  if misdated.min_by(file => system.raw_name_bytes(top_folder(file.path))) is some(file) {
    fail BadDate { notebook, folder: top_folder(file.path) }
  }

  numbers = rank(files.map(file => sort_key(file.path)))
  List.filled_by(files.size, at => File { ..files[at], visit: numbers[at] })
}

// Returns the name of each dated visit, by its number.
pub fn names_of(pictures: [Picture]) -> Map<Size, Text> {
  var names = Map<Size, Text>()
  for picture in pictures {
    if picture.visit == 0 or names.has(picture.visit) { continue }
    names[picture.visit] = folder_of(picture.path) else panic("a dated visit has a folder")
  }

  names
}
