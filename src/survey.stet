// Surveys one notebook, and puts the findings in words.
import ./catalog { Book }
import ./causes { Cause }
import ./labels { Label }
import ./pictures { File, Flaw, Picture }
import ./placement

pub type Status = placed | fetch | lost | alternate | unplaced

// A finding about a page, a file or both.
pub data Row {
  status: Status,
  page: Label? = none,
  file: Text? = none,
  shot: Size? = none,
  note: Text = "",
}

// `order` has a row for each page, and `set_aside` has one for each file that isn't in `order`.
pub data Survey { notebook: Text, order: List<Row>, set_aside: List<Row> }

pub fn Survey.count(self, status: Status) -> Int {
  @order.count(row => row.status == status) + @set_aside.count(row => row.status == status)
}

fn describe_flaw(flaw: Flaw) -> Text {
  match flaw {
    :empty => "empty"
    :being_written => "still being written"
    :damaged(damage) => damage.message
    :unreadable(:denied) => "unreadable: access is denied"
    :unreadable(:link) => "a link, which isn't followed"
    :unreadable(:not_file) => "not a regular file"
    :unreadable(:missing) => "removed during the survey"
    :unreadable(_) => "unreadable: the disk failed to read it"
  }
}

// Everything that's wrong or odd about a picture, which explains why it has its status.
fn remarks(book: Book, picture: Picture) -> List<Text> {
  var found = List<Text>()
  match picture.subject {
    :page(at) => if book.pages[at].is_lost { found.push("the catalog records this leaf as lost") }
    :unknown(mismatch) => found.push(mismatch.message)
  }

  if picture.flaw is some(flaw) { found.push(describe_flaw(flaw)) }
  if picture.may_be is some(at) { found.push("may be {book.pages[at].label}") }
  found
}

fn picture_row(book: Book, picture: Picture, status: Status, notes: List<Text> = []) -> Row {
  page = if picture.subject is :page(at) { some(book.pages[at].label) } else { none }
  var words = notes + remarks(book, picture)
  if not picture.is_checked and status is not :unplaced { words.push("not checked for damage") }
  Row { status, page, file: picture.path, shot: picture.shot, note: words.join("; ") }
}

fn alternate_row(book: Book, picture: Picture, order: [Row]) -> Row {
  :page(at) = picture.subject else panic("an alternate is named for a page")
  label = book.pages[at].label
  placed = order[at].file else panic("an alternate's page has a picture")
  picture_row(book, picture, :alternate, ["repeats {label}, for which {placed} is used"])
}

// `cause` is none if the page has pictures.
fn fetch_note(cause: Cause?, found: [Picture]) -> Text {
  known = cause else return "none of its pictures is usable"
  match known {
    :passed_over(skip, shot) =>
      "{skip.message}: shot {shot + 1} follows straight on from shot {shot}"
    :file_missing(shot) => "file missing: it was due as shot {shot}"
    :misnamed(shot, suspects) =>
      "may be misnamed: it was due as shot {shot}, which is {found[suspects[0]].path}"
    :unknown => "no picture"
  }
}

pub fn of(book: Book, files: [File]) -> Survey {
  // The reading order has the catalog's pages, in its order.
  claim result.order.size == book.pages.size
  claim every at, row in result.order { row.page == book.pages[at].label }

  // A page without a picture is shown as lost if the catalog says so, and otherwise is requested.
  claim every at, row in result.order {
    row.status
      == if row.file is not none {
        Status.placed
      } else if book.pages[at].is_lost {
        :lost
      } else {
        :fetch
      }
  }

  claim every row in result.set_aside { row.status is :alternate | :unplaced }

  // No file is left out.
  claim every file in files {
    (any row in result.order { row.file == file.path })
      or any row in result.set_aside { row.file == file.path }
  }

  // Every file in the reading order is one that was found to be readable and nonempty.
  claim every row in result.order {
    if row.file is some(path) {
      any file in files { file.path == path and file.flaw is none }
    }
  }

  var found = pictures.identify(book, files)
  page_causes = causes.explain(book.pages, found)
  causes.mark_suspects(edit found, page_causes)
  placed = placement.place(book.pages, found)

  requested = Set.of(placed.requests)
  order = List.filled_by(book.pages.size, at => {
    if placed.chosen[at] is some(picture) { return picture_row(book, found[picture], :placed) }
    page = book.pages[at].label
    if not requested.has(at) { return Row { status: :lost, page } }
    Row { status: :fetch, page, note: fetch_note(page_causes[at], found) }
  })

  alternates = placed.alternates.map(at => alternate_row(book, found[at], order))
  unplaced = placed.unplaced.map(at => picture_row(book, found[at], :unplaced))
  Survey { notebook: book.name, order, set_aside: alternates + unplaced }
}

// Lists files that belong to no notebook of the catalog.
pub fn of_uncataloged(folder: Str, files: [File]) -> Survey {
  note = "not in the folder of a cataloged notebook"
  set_aside = files.map(file => Row { status: :unplaced, file: file.path, note })
  Survey { notebook: folder, order: [], set_aside }
}
