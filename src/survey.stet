// Surveys one notebook: examines its files, places the pictures, and makes a row for each page and
// each other file.
part specs/survey, proofs/survey

import csv
import ./catalog { Book, Page }
import ./causes { Reason }
import ./doubts { Doubt }
import ./labels { Label }
import ./names { Naming }
import ./notes
import ./pictures { File, Picture }
import ./placement { Placement }
import ./runs
import ./visits

pub type Status = placed | fetch | lost | alternate | unplaced

// A finding about a page, a file or both.
pub data Row {
  status: Status,
  page: Label? = none,
  file: Text? = none,
  shot: Size? = none,
  note: Text = "",
}

// What became of one visit's files. The undated visit has no name.
pub data Tally { name: Text?, placed: Size = 0, alternate: Size = 0, unplaced: Size = 0 }

// `order` has a row for each page, and `set_aside` has one for each file that isn't in `order`.
// `visits` is empty unless some visit is dated.
pub data Survey { notebook: Text, order: List<Row>, set_aside: List<Row>, visits: List<Tally> = [] }

pub fn Survey.count(self, status: Status) -> Int {
  @order.count(row => row.status == status) + @set_aside.count(row => row.status == status)
}

fn picture_row(book: Book, picture: Picture, status: Status, take note: Text) -> Row {
  page = if picture.subject is :page(at) { some(book.pages[at].label) } else { none }
  Row { status, page, file: picture.path, shot: picture.shot, note }
}

fn placed_row(book: Book, picture: Picture, last: Picture) -> Row {
  picture_row(book, picture, :placed, notes.on_placed(book, picture, last))
}

fn alternate_row(book: Book, picture: Picture, found: [Picture], placed: Placement) -> Row {
  :page(page) = picture.subject else panic("an alternate is named for a page")
  used = placed.chosen[page] else panic("an alternate's page has a picture")
  picture_row(book, picture, :alternate, notes.on_alternate(book, picture, page, found[used]))
}

fn unplaced_row(book: Book, picture: Picture) -> Row {
  picture_row(book, picture, :unplaced, notes.on_unplaced(book, picture))
}

// Returns the position of the last picture that's named for each page, whether or not it's usable.
fn last_pictures(page_count: Size, found: [Picture]) -> List<Size?> {
  claim result.size == page_count
  claim every page, choice in result {
    if choice is some(at) { at < found.size and found[at].subject == :page(page) }
  }

  claim every at, picture in found {
    if picture.subject is :page(page) {
      page < page_count and result[page] is some(last) and last >= at
    }
  }

  var last = List<Size?>.filled(page_count, none)
  for at, picture in found {
    if picture.subject is :page(page) { last[page] = at }
  }

  last
}

fn tally_visits(found: [Picture], placed: Placement, visit_names: Map<Size, Text>) -> List<Tally> {
  if visit_names.is_empty() { return [] }
  var tallies =
    Map.of(found, picture => (picture.visit, Tally { name: visit_names.get(picture.visit) }))
  for choice in placed.chosen {
    if choice is some(at) { tallies[found[at].visit].placed += 1 }
  }

  for at in placed.alternates { tallies[found[at].visit].alternate += 1 }
  for at in placed.unplaced { tallies[found[at].visit].unplaced += 1 }
  tallies.values()
}

// `reasons` has an item for each page.
data Evidence { pictures: List<Picture>, reasons: List<Reason?> }

// Matches the files to pages, explains the gaps, and notes which pictures may be misnamed.
fn examine(book: Book, files: [File]) -> Evidence {
  spec naming = pictures.naming_of(book, files)
  spec named = pictures.identify(book, files)

  // Only a doubt is added to what a file and its name say, and only on good grounds.
  claim result.pictures.size == named.size and are_sorted(result.pictures)
  claim every at, picture in result.pictures {
    picture == Picture { ..named[at], may_be: picture.may_be }
  }

  claim every picture in result.pictures { pictures.agrees_with_name(picture, naming, book) }
  claim every at, picture in result.pictures {
    if picture.may_be is some(page) {
      any doubt: Doubt {
        doubt.picture == at and doubt.page == page and doubt.is_founded(book.pages, named)
      }
    }
  }

  claim every picture in result.pictures {
    picture.may_be is none or could_be_doubted(picture.path, picture.visit, book, files)
  }

  var found = pictures.identify(book, files)
  explanation = causes.explain(book.pages, found)
  doubts.note_on(edit found, explanation.doubts)
  proof all_doubts_show_in_names(book, files, named, explanation.doubts)
  Evidence { pictures: found, reasons: explanation.reasons }
}

// Places the pictures, and makes a row for each page and each other picture.
fn tabulate(book: Book, evidence: Evidence) -> Survey {
  proved require are_sorted(evidence.pictures)
  claim has_pages_in_order(result, book) and has_right_statuses(result, book)
  claim every path: Text {
    result.rows_with(path) == evidence.pictures.count(picture => picture.path == path)
  }

  claim every page, row in result.order { is_rightly_filled(row, page, book, evidence.pictures) }
  claim every page, row in result.order { notes_retake(row, page, evidence.pictures) }
  claim every row in result.set_aside {
    any picture in evidence.pictures { is_rightly_set_aside(row, picture, book) }
  }

  found = evidence.pictures
  placed = placement.place(book, found)

  visit_names = visits.names_of(found)
  requested = Set.of(placed.requests)
  lasts = last_pictures(book.pages.size, found)
  order = List.filled_by(book.pages.size, at => {
    if placed.chosen[at] is some(picture) {
      last = lasts[at] else panic("a placed picture is named for its page")
      return placed_row(book, found[picture], found[last])
    }

    page = book.pages[at].label
    if not requested.has(at) { return Row { status: :lost, page } }
    if book.is_marked(at) { return Row { status: :fetch, page, note: notes.marked } }
    Row { status: :fetch, page, note: notes.on_request(evidence.reasons[at], found, visit_names) }
  })

  alternates = placed.alternates.map(at => alternate_row(book, found[at], found, placed))
  unplaced = placed.unplaced.map(at => unplaced_row(book, found[at]))
  prove every path: Text {
    order.count(row => row.file == path) + (alternates + unplaced).count(row => row.file == path)
      == found.count(picture => picture.path == path)
  } by {
    paths_are_counted_once(placed, found, path, found.size)
    prove order.count(row => row.file == path)
      == placed.chosen.count(choice => choice is some(at) and has_path(found, found.size, at, path))
    prove alternates.count(row => row.file == path)
      == placed.alternates.count(at => has_path(found, found.size, at, path))
  }

  Survey {
    notebook: book.name,
    order,
    set_aside: alternates + unplaced,
    visits: tally_visits(found, placed, visit_names),
  }
}

// Says which file stands for each page of the book, and what becomes of the other pages and files.
pub fn of(book: Book, files: [File]) -> Survey {
  // The reading order has the catalog's pages, and a page without a picture is requested unless
  // it's lost.
  claim has_pages_in_order(result, book) and has_right_statuses(result, book)

  // Each file has just one row, and no row has a file that wasn't found.
  claim every path: Text {
    result.rows_with(path) == files.count(file => file.path == path)
  }

  // Each page gets the best of its usable pictures unless it's marked, and names any retake that
  // isn't used.
  claim every page, row in result.order {
    is_rightly_filled(row, page, book, examine(book, files).pictures)
  }

  claim every page, row in result.order { notes_retake(row, page, examine(book, files).pictures) }

  // The rest is from the side of the files, and doesn't depend on how they were examined.
  claim every page, row in result.order { has_only_a_good_file(row, page, book, files) }
  claim every page, row in result.order { passes_over_no_better_file(row, page, book, files) }
  claim every page, row in result.order { hides_no_retake(row, page, book, files) }
  claim every row in result.set_aside { is_set_aside_for_cause(row, book, files) }

  evidence = examine(book, files)
  survey = tabulate(book, evidence)
  proof holds_for_the_files(survey, book, files, evidence.pictures)
  survey
}

// Lists files that belong to no notebook of the catalog.
pub fn of_uncataloged(folder: Str, files: [File]) -> Survey {
  set_aside = files.map(file => Row { status: :unplaced, file: file.path, note: notes.uncataloged })
  Survey { notebook: folder, order: [], set_aside }
}
