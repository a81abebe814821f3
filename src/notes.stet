// Words the note on each row of a survey.
import ./catalog { Book }
import ./causes { Reason }
import ./pictures { Flaw, Picture }

pub const marked = "marked for rescan"
pub const uncataloged = "not in the folder of a cataloged notebook"

fn describe_flaw(flaw: Flaw) -> Text {
  match flaw {
    :empty => "empty"
    :being_written => "still being written"
    :damaged(damage) => damage.message
    :unreadable(:denied) => "unreadable: access is denied"
    :unreadable(:link) => "a link, which isn't followed"
    :unreadable(:not_file) => "not a regular file"
    :unreadable(:missing) => "removed during the survey"
    :unreadable(_) => "unreadable: the disk failed to read it"
  }
}

// Everything that's wrong or odd about a picture, which explains why it has its status.
fn remarks(book: Book, picture: Picture) -> List<Text> {
  var found = List<Text>()
  match picture.subject {
    :page(at) => if book.pages[at].is_lost { found.push("the catalog records this leaf as lost") }
    :unknown(mismatch) => found.push(mismatch.message)
  }

  if picture.flaw is some(flaw) {
    found.push(describe_flaw(flaw))
  } else if picture.subject is :page(at) and book.is_marked(at) {
    found.push(marked)
  }

  if picture.may_be is some(at) { found.push("may be {book.pages[at].label}") }
  if picture.could_mean is some(at) { found.push("label could also mean {book.pages[at].label}") }
  found
}

pub fn on_unplaced(book: Book, picture: Picture) -> Text { remarks(book, picture).join("; ") }

// A picture that's placed, or could be, ends with a warning if it wasn't checked.
fn on_usable(book: Book, picture: Picture, first: List<Text>) -> Text {
  var parts = first + remarks(book, picture)
  if not picture.is_checked { parts.push("not checked for damage") }
  parts.join("; ")
}

pub spec fn names_retake(note: Str, path: Str) -> Bool {
  opaque
  note.starts_with("retake ")
    and note[7..].starts_with(path)
    and note[7 + path.size..].starts_with(" not used")
}

// `last` is the last picture that's named for the same page.
pub fn on_placed(book: Book, picture: Picture, last: Picture) -> Text {
  claim if last.visit > picture.visit { names_retake(result, last.path) }

  if last.visit <= picture.visit { return on_usable(book, picture, []) }
  on_usable(book, picture, ["retake {last.path} not used"])
}

// `placed` is the picture that's used for its page.
pub fn on_alternate(book: Book, picture: Picture, page: Size, placed: Picture) -> Text {
  on_usable(book, picture, ["repeats {book.pages[page].label}, for which {placed.path} is used"])
}

// `reason` is none if the page has pictures.
pub fn on_request(reason: Reason?, found: [Picture], visit_names: Map<Size, Text>) -> Text {
  known = reason else return "none of its pictures is usable"
  note = match known.cause {
    :passed_over(skip, shot) =>
      "{skip.message}: shot {shot + 1} follows straight on from shot {shot}"
    :file_missing(shot) => "file missing: it was due as shot {shot}"
    :misnamed(shot, suspects) =>
      "may be misnamed: it was due as shot {shot}, which is {found[suspects[0]].path}"
    :unknown => return "no picture"
  }

  if visit_names.get(known.visit) is some(name) { "{note} (visit {name})" } else { note }
}
