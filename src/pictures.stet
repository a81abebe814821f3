// The files in a notebook's folder, matched to the catalog's pages by their names.
import system { FsError }
import ./ambiguity
import ./catalog { Book }
import ./formats/window { Damage }
import ./labels { Label }
import ./names { Name, Naming }

// Why a picture can't stand for its page.
pub type Flaw = empty | being_written | damaged(Damage) | unreadable(FsError)

// A file as it was found. `path` is below the notebook's folder. `size` is the bytes that a usable
// picture had when it was read, and is 0 for any other file. `visit` is 0 if it's undated, and the
// dated visits count on from there in their order.
pub data File { path: Text, flaw: Flaw? = none, size: Size = 0, visit: Size = 0 }

// Why a file isn't matched to a page.
pub table Mismatch | message: Str {
  not_a_picture    | "not a picture"
  no_shot_number   | "its name has no shot number"
  no_label         | "its name has no label"
  bad_label        | "its label isn't understood"
  not_in_catalog   | "the catalog has no such page"
  ambiguous        | "its label could mean either of two pages"
}

// A page is given by its position in the book.
pub type Subject = page(Size) | unknown(Mismatch)

// `label` is as it's written in the name. `may_be` is another page, with no picture or only later
// ones, that was due when this one was shot. `is_checked` says that its format is one in which
// damage is looked for. `could_mean` is the page that its label wasn't taken for, if that was a
// guess from the neighboring shots.
pub data Picture {
  path: Text,
  flaw: Flaw?,
  size: Size,
  visit: Size,
  subject: Subject,
  is_checked: Bool = false,
  shot: Size? = none,
  label: Text = "",
  may_be: Size? = none,
  could_mean: Size? = none,
}

// Files with no shot number come before the others of their visit.
pub fn Picture.order(self) -> Int {
  claim if @shot is some(shot) { result == shot } else { result < 0 }

  @shot else -1
}

pub spec fn Picture.is_from(self, file: File) -> Bool {
  @path == file.path and @flaw == file.flaw and @size == file.size and @visit == file.visit
}

pub fn naming_of(book: Book, files: [File]) -> Naming {
  names.naming_of(book.name, files.map(file => file.path))
}

// What a file's name says, if it's a picture's and has a shot number.
spec fn name_of(path: Str, naming: Naming) -> Name? {
  if path.size > Size.max_items() { return none }
  if names.format_of(path) is none { none } else { names.parse(path, naming) }
}

pub spec fn shot_of(path: Str, naming: Naming) -> Size? { name_of(path, naming)?.shot }

pub spec fn has_checked_format(path: Str) -> Bool {
  path.size <= Size.max_items() and names.format_of(path) is some(:checked(_))
}

spec fn can_mean(label: Str, book: Book, page: Int) -> Bool {
  0 <= page < book.pages.size
    and label.size <= Size.max_items()
    and labels.readings(label).has(book.pages[page].label)
}

// The label in the file's name can mean this page.
pub spec fn is_named_for(path: Str, naming: Naming, book: Book, page: Int) -> Bool {
  opaque
  name_of(path, naming) is some(name) and can_mean(name.label, book, page)
}

// It can't mean any other page of the book, as iv may.
pub spec fn is_named_only_for(path: Str, naming: Naming, book: Book, page: Int) -> Bool {
  is_named_for(path, naming, book, page) and every other in 0..book.pages.size {
    other == page or not is_named_for(path, naming, book, other)
  }
}

// A picture is only matched to a page that its name gives, and always is if its name gives just
// one. Its shot number, and whether it counts as checked, come from its own name too.
pub spec fn agrees_with_name(picture: Picture, naming: Naming, book: Book) -> Bool {
  opaque
  picture.shot == shot_of(picture.path, naming)
    and (picture.subject is not :unknown(:ambiguous)
      or name_of(picture.path, naming)?.label == picture.label)
    and picture.is_checked == (picture.shot is not none and has_checked_format(picture.path))
    and match picture.subject {
      :page(page) => is_named_for(picture.path, naming, book, page)
      :unknown(_) => not any page in 0..book.pages.size {
        is_named_only_for(picture.path, naming, book, page)
      }
    }
}

// The map gives the position of each of the book's labels.
spec fn is_index(pages: Map<Label, Size>, book: Book) -> Bool {
  (every label, at in pages { at < book.pages.size and book.pages[at].label == label })
    and every page in book.pages { pages.has(page.label) }
}

fn index_pages(book: Book) -> Map<Label, Size> {
  claim is_index(result, book)

  var pages = Map<Label, Size>()
  for at, page in book.pages { pages[page.label] = at }
  pages
}

fn pages_named(label: Str, pages: Map<Label, Size>) -> List<Size> {
  claim every page in result {
    any reading in labels.readings(label) { pages.get(reading) == page }
  }

  claim every reading in labels.readings(label) {
    if pages.get(reading) is some(page) { result.has(page) }
  }

  claim if result.size > 1 {
    any first in labels.readings(label) {
      any second in labels.readings(label) {
        first != second and pages.has(first) and pages.has(second)
      }
    }
  }

  labels.readings(label).filter_map(reading => pages.get(reading))
}

fn subject_of(label: Str, pages: Map<Label, Size>) -> Subject {
  match pages_named(label, pages) {
    [] if label.is_empty() => :unknown(:no_label)
    [] if labels.readings(label).is_empty() => :unknown(:bad_label)
    [] => :unknown(:not_in_catalog)
    [page] => :page(page)
    else => :unknown(:ambiguous)
  }
}

fn identify_file(file: File, naming: Naming, book: Book, pages: Map<Label, Size>) -> Picture {
  claim result.is_from(file) and result.may_be is none
  claim if is_index(pages, book) { agrees_with_name(result, naming, book) }

  unmatched = Picture {
    path: file.path,
    flaw: file.flaw,
    size: file.size,
    visit: file.visit,
    subject: :unknown(:not_a_picture),
  }

  format = names.format_of(file.path) else return unmatched
  name = names.parse(file.path, naming)
    else return Picture { ..unmatched, subject: :unknown(:no_shot_number) }
  prove every page in 0..book.pages.size {
    is_named_for(file.path, naming, book, page)
      == labels.readings(name.label).has(book.pages[page].label)
  }

  prove if is_index(pages, book) {
    every page in 0..book.pages.size {
      if is_named_only_for(file.path, naming, book, page) {
        pages_named(name.label, pages) == [page]
      }
    }
  } by {
    spec named = pages_named(name.label, pages)
    prove every page in named {
      page < book.pages.size and is_named_for(file.path, naming, book, page)
    }

    prove every page in 0..book.pages.size {
      if is_named_for(file.path, naming, book, page) { named.size > 0 }
    }

    prove if named.size > 1 {
      any first in 0..book.pages.size {
        any second in 0..book.pages.size {
          first != second
            and is_named_for(file.path, naming, book, first)
            and is_named_for(file.path, naming, book, second)
        }
      }
    }
  }

  Picture {
    ..unmatched,
    is_checked: format is :checked(_),
    shot: name.shot,
    label: name.label,
    subject: subject_of(name.label, pages),
  }
}

// Matches each picture whose label can mean two pages to one of them, if that can be settled.
fn settled(naming: Naming, book: Book, pages: Map<Label, Size>, found: [Picture]) -> List<Picture> {
  proved require is_index(pages, book)
    and every picture in found { agrees_with_name(picture, naming, book) }
  claim result.size == found.size
  claim every at, picture in found {
    result[at]
      == Picture { ..picture, subject: result[at].subject, could_mean: result[at].could_mean }
  }

  claim every picture in result { agrees_with_name(picture, naming, book) }

  rule = ambiguity.rule_for(book.pages, found)
  List.filled_by(found.size, at => {
    picture = found[at]
    if picture.subject is not :unknown(:ambiguous) { return picture }
    choice = rule.choose(picture, pages_named(picture.label, pages), book.pages) else return picture
    Picture { ..picture, subject: :page(choice.page), could_mean: choice.could_mean }
  })
}

// Returns a picture for each file, in the order that they were shot.
pub fn identify(book: Book, files: [File]) -> List<Picture> {
  // No file is dropped or made up, and each keeps its flaw, its size and its visit.
  claim result.size == files.size
  claim every file in files {
    any picture in result { picture.is_from(file) }
  }

  claim every picture in result {
    any file in files { picture.is_from(file) }
  }

  // None is repeated either.
  claim is_permutation(result.map(picture => picture.path), files.map(file => file.path))

  claim every picture in result {
    agrees_with_name(picture, naming_of(book, files), book) and picture.may_be is none
  }

  // They go by visit and shot number, and then the path that sorts last comes last.
  claim every later, picture in result {
    every earlier in 0..later {
      (result[earlier].visit, result[earlier].order(), result[earlier].path)
        <= (picture.visit, picture.order(), picture.path)
    }
  }

  naming = naming_of(book, files)
  pages = index_pages(book)
  var found = files.map(file => identify_file(file, naming, book, pages))
  spec unsorted = found
  found.sort_by(picture => (picture.visit, picture.order(), picture.path[..]))
  proof permutation_map(found, unsorted, picture => picture.path)
  prove unsorted.map(picture => picture.path) == files.map(file => file.path)
  identified = settled(naming, book, pages, found)
  prove identified.map(picture => picture.path) == found.map(picture => picture.path)
  identified
}
