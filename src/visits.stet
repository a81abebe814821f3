// Sorts a notebook's files into visits, by the dated folders that they're in.
import printf
import system
import time
import ./pictures { File, Picture }

// Why a folder that begins with a date can't be a visit. If a mistyped one joined the undated
// visit, its retakes would lose to older pictures.
pub table Problem | message: Str {
  mistyped        | "write its date as YYYY-MM-DD"
  not_in_calendar | "its date isn't in the calendar"
}

pub data BadDate { notebook: Text, folder: Text, problem: Problem }

pub BadDate is Shown {
  fn text(self) -> Text {
    printf.replace_control_chars("\"{@notebook}/{@folder}\": {@problem.message}")
  }
}

const digits = ascii_set("0123456789")

// Returns the date that a name begins with, in any usual form, such as 2026-5-11 or 2026_05_11.
fn leading_date(name: Str) -> Str? {
  var end = name.skip(0, digits)
  if end != 4 { return none }
  for _ in 0..2 {
    if name.get(end) is not some('-' | '_' | '.') { return none }
    start = end + 1
    end = name.skip(start, digits)
    if end - start is not 1 | 2 { return none }
  }

  name[..end]
}

type Dating = undated | dated | bad(Problem)

fn dating_of(folder: Str) -> Dating {
  date = leading_date(folder) else return :undated
  if date.bytes is not [_, _, _, _, '-', _, _, '-', _, _] { return :bad(:mistyped) }
  if time.Date.parse(date) is none { :bad(:not_in_calendar) } else { :dated }
}

// Returns the first folder in a file's path, or nothing if it has none.
fn top_folder(path: Str) -> Str {
  (top, below) = path.cut('/')
  if below is none { "" } else { top }
}

// Returns the name of the dated visit that a file is in.
pub fn folder_of(path: Str) -> Str? {
  folder = top_folder(path)
  if dating_of(folder) is :dated { folder } else { none }
}

// Returns the bytes of that name, which is empty for the undated visit. A name that isn't UTF-8
// would sort elsewhere as text.
fn sort_key(path: Str) -> List<u8> { system.raw_name_bytes(folder_of(path) else "") }

// Numbers the keys in their order. The empty one is 0, and no other is, even if it's missing.
fn rank(keys: [List<u8>]) -> List<Size> {
  claim result.size == keys.size
  claim every one, key in keys {
    every other in 0..keys.size { (result[one] < result[other]) == (key < keys[other]) }
  }

  var known = copy keys
  known.push([])
  known.sort()
  known.dedup()
  var numbers = List<Size>()
  for at, key in keys {
    // Each number leads back to its key. Saying so saves the prover a long search.
    invariant numbers.size == at
      and every done, number in numbers { number < known.size and known[number] == keys[done] }

    numbers.push(position(known, key))
  }

  numbers
}

fn position(known: [List<u8>], key: List<u8>) -> Size {
  proved require known.has(key)
  proved require every later in 0..known.size {
    every earlier in 0..later { known[earlier] < known[later] }
  }

  claim result < known.size and known[result] == key

  known.partition_point(other => other < key)
}

// Gives each file the number of its visit.
pub fn assign(notebook: Str, files: [File]) -> List<File> {
  claim fails == any file in files { dating_of(top_folder(file.path)) is :bad(_) }

  // Nothing else about a file changes.
  claim if succeeds {
    result.size == files.size
      and every at, file in files { result[at] == File { ..file, visit: result[at].visit } }
  }

  // The numbers go in the byte order of the names, so two files share one just if they share a
  // name.
  claim if succeeds {
    every one in result {
      every other in result {
        (one.visit < other.visit) == (sort_key(one.path) < sort_key(other.path))
      }
    }
  }

  bad_dates = files.filter_map(file => {
    folder = top_folder(file.path)
    :bad(problem) = dating_of(folder) else return none
    BadDate { notebook, folder, problem }
  })

  if bad_dates.min_by(bad => system.raw_name_bytes(bad.folder)) is some(first) { fail first }

  numbers = rank(files.map(file => sort_key(file.path)))
  List.filled_by(files.size, at => File { ..files[at], visit: numbers[at] })
}

// Returns the name of each dated visit, by its number.
pub fn names_of(pictures: [Picture]) -> Map<Size, Text> {
  var names = Map<Size, Text>()
  for picture in pictures {
    if picture.visit == 0 or names.has(picture.visit) { continue }
    names[picture.visit] = folder_of(picture.path) else panic("a dated visit has a folder")
  }

  names
}
