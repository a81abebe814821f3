// The files in a notebook's folder, matched to the catalog's pages by their names.
import system { FsError }
import ./catalog { Book }
import ./formats/window { Damage }
import ./labels { Label }
import ./names

// Why a picture can't stand for its page.
pub type Flaw = empty | being_written | damaged(Damage) | unreadable(FsError)

// A file as it was found. `path` is below the notebook's folder.
pub data File { path: Text, flaw: Flaw? = none }

// Why a file isn't matched to a page.
pub table Mismatch | message: Str {
  not_a_picture    | "not a picture"
  no_shot_number   | "its name has no shot number"
  no_label         | "its name has no label"
  bad_label        | "its label isn't understood"
  not_in_catalog   | "the catalog has no such page"
  ambiguous        | "its label could mean either of two pages"
}

// A page is given by its position in the book.
pub type Subject = page(Size) | unknown(Mismatch)

// `may_be` is another page, with no picture, that was due when this one was shot.
pub data Picture { path: Text, shot: Size?, subject: Subject, flaw: Flaw?, may_be: Size? = none }

// Files with no shot number come before all the others.
pub fn Picture.order(self) -> Int { @shot else -1 }

fn subject_of(label: Str, pages: Map<Label, Size>) -> Subject {
  if label.is_empty() { return :unknown(:no_label) }
  readings = labels.readings(label)
  if readings.is_empty() { return :unknown(:bad_label) }
  match readings.filter_map(reading => pages.get(reading)) {
    [] => :unknown(:not_in_catalog)
    [page] => :page(page)
    else => :unknown(:ambiguous)
  }
}

fn identify_file(file: File, notebook: Str, pages: Map<Label, Size>) -> Picture {
  claim result.path == file.path and result.flaw == file.flaw

  unmatched = Picture {
    path: file.path,
    shot: none,
    subject: :unknown(:not_a_picture),
    flaw: file.flaw,
  }

  if names.format_of(file.path) is none { return unmatched }
  name = names.parse(file.path, notebook)
    else return Picture { ..unmatched, subject: :unknown(:no_shot_number) }
  Picture { ..unmatched, shot: name.shot, subject: subject_of(name.label, pages) }
}

// Returns a picture for each file, in the order that they were shot.
pub fn identify(book: Book, files: [File]) -> List<Picture> {
  var pages = Map<Label, Size>()
  for at, page in book.pages { pages[page.label] = at }
  var found = files.map(file => identify_file(file, book.name, pages))
  found.sort_by(picture => (picture.order(), picture.path[..]))
  found
}
