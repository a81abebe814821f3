// The files in a notebook's folder, matched to the catalog's pages by their names.
import system { FsError }
import ./catalog { Book }
import ./formats/window { Damage }
import ./labels { Label }
import ./names

// Why a picture can't stand for its page.
pub type Flaw = empty | being_written | damaged(Damage) | unreadable(FsError)

// A file as it was found. `path` is below the notebook's folder.
pub data File { path: Text, flaw: Flaw? = none }

// Why a file isn't matched to a page.
pub table Mismatch | message: Str {
  not_a_picture    | "not a picture"
  no_shot_number   | "its name has no shot number"
  no_label         | "its name has no label"
  bad_label        | "its label isn't understood"
  not_in_catalog   | "the catalog has no such page"
  ambiguous        | "its label could mean either of two pages"
}

// A page is given by its position in the book.
pub type Subject = page(Size) | unknown(Mismatch)

// `label` is as it's written in the name. `may_be` is another page, with no picture, that was due
// when this one was shot. `is_checked` says that its format is one in which damage is looked for.
pub data Picture {
  path: Text,
  flaw: Flaw?,
  subject: Subject,
  is_checked: Bool = false,
  shot: Size? = none,
  label: Text = "",
  may_be: Size? = none,
}

// Files with no shot number come before all the others.
pub fn Picture.order(self) -> Int {
  claim if @shot is some(shot) { result == shot } else { result < 0 }

  @shot else -1
}

fn pages_named(label: Str, pages: Map<Label, Size>) -> List<Size> {
  labels.readings(label).filter_map(reading => pages.get(reading))
}

fn subject_of(label: Str, pages: Map<Label, Size>) -> Subject {
  match pages_named(label, pages) {
    [] if label.is_empty() => :unknown(:no_label)
    [] if labels.readings(label).is_empty() => :unknown(:bad_label)
    [] => :unknown(:not_in_catalog)
    [page] => :page(page)
    else => :unknown(:ambiguous)
  }
}

fn identify_file(file: File, notebook: Str, pages: Map<Label, Size>) -> Picture {
  claim result.path == file.path and result.flaw == file.flaw

  unmatched = Picture { path: file.path, flaw: file.flaw, subject: :unknown(:not_a_picture) }
  format = names.format_of(file.path) else return unmatched
  name = names.parse(file.path, notebook)
    else return Picture { ..unmatched, subject: :unknown(:no_shot_number) }
  Picture {
    ..unmatched,
    is_checked: format is :checked(_),
    shot: name.shot,
    label: name.label,
    subject: subject_of(name.label, pages),
  }
}

// Says whether the folder always writes the side on its Roman fronts, as in iir.
fn marks_roman_fronts(book: Book, found: [Picture]) -> Bool {
  var has_marked = false
  for picture in found {
    :page(at) = picture.subject else continue
    label = book.pages[at].label
    if label.leaf.numbering is not :roman or label.side is :back { continue }
    if labels.parse_leaf(picture.label) is not none { return false }
    has_marked = true
  }

  has_marked
}

// Says whether some run would shoot `next` straight after `page`. Only backs are shot in reverse.
fn can_follow(book: Book, page: Size, next: Size) -> Bool {
  next - page is 1 | 2 or (next - page == -2 and book.pages[page].label.side is :back)
}

// Says whether the shot just before or just after this one agrees that it shows `page`.
fn fits_sequence(book: Book, found: [Picture], at: Size, page: Size) -> Bool {
  for direction in [-1, 1] {
    neighbor = found.get(at + direction) else continue
    :page(known) = neighbor.subject else continue
    if neighbor.order() != found[at].order() + direction { continue }
    (first, second) = if direction < 0 { (known, page) } else { (page, known) }
    if can_follow(book, first, second) { return true }
  }

  false
}

// Settles labels such as iv, by the folder's habits or else by the neighboring shots. All of them
// are judged before any is changed, so that one guess can't lead to another.
fn settled(book: Book, pages: Map<Label, Size>, found: [Picture]) -> List<Picture> {
  claim result.size == found.size
  claim every at, picture in found {
    result[at].path == picture.path and result[at].flaw == picture.flaw
  }

  is_always_back = marks_roman_fronts(book, found)
  List.filled_by(found.size, at => {
    picture = found[at]
    if picture.subject is not :unknown(:ambiguous) { return picture }
    fitting = pages_named(picture.label, pages).filter(page => {
      if is_always_back {
        book.pages[page].label.side is :back
      } else {
        fits_sequence(book, found, at, page)
      }
    })

    if fitting is [page] { Picture { ..picture, subject: :page(page) } } else { picture }
  })
}

// Returns a picture for each file, in the order that they were shot.
pub fn identify(book: Book, files: [File]) -> List<Picture> {
  // No file is dropped or made up, and each keeps its flaw.
  claim result.size == files.size
  claim every file in files {
    any picture in result { picture.path == file.path and picture.flaw == file.flaw }
  }

  claim every picture in result {
    any file in files { picture.path == file.path and picture.flaw == file.flaw }
  }

  var pages = Map<Label, Size>()
  for at, page in book.pages { pages[page.label] = at }
  var found = files.map(file => identify_file(file, book.name, pages))
  found.sort_by(picture => (picture.order(), picture.path[..]))
  settled(book, pages, found)
}
