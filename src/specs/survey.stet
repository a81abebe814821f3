// The terms that the survey's claims use, and the claims that span more than one call. Nothing here
// is built into the program.
part of survey

spec fn Survey.rows_with(self, path: Str) -> Int {
  @order.count(row => row.file == path) + @set_aside.count(row => row.file == path)
}

spec fn has_pages_in_order(survey: Survey, book: Book) -> Bool {
  survey.order.size == book.pages.size
    and every at, row in survey.order { row.page == book.pages[at].label }
}

// A page without a picture is shown as lost if the catalog says so, and otherwise is requested.
spec fn has_right_statuses(survey: Survey, book: Book) -> Bool {
  (every at, row in survey.order {
    at < book.pages.size
      and row.status
        == if row.file is not none {
          Status.placed
        } else if book.pages[at].is_lost {
          :lost
        } else {
          :fetch
        }
  }) and every row in survey.set_aside { row.status is :alternate | :unplaced }
}

spec fn is_of(picture: Picture, page: Int) -> Bool { picture.subject is :page(own) and own == page }

spec fn are_sorted(found: [Picture]) -> Bool {
  every later, picture in found {
    every earlier in 0..later {
      (found[earlier].visit, found[earlier].order(), found[earlier].path)
        <= (picture.visit, picture.order(), picture.path)
    }
  }
}

// The row has the best of the page's usable pictures, and only lacks a file if there are none.
spec fn has_best(row: Row, page: Int, found: [Picture]) -> Bool {
  opaque
  if row.file is none {
    return not any picture in found { placement.can_stand_for(picture, page) }
  }

  any best in found {
    row.file == best.path
      and row.shot == best.shot
      and placement.can_stand_for(best, page)
      and every picture in found {
        if placement.can_stand_for(picture, page) { placement.is_as_good(best, picture) }
      }
  }
}

// The row has no picture, and a request gives the mark as its reason.
spec fn awaits_rescan(row: Row) -> Bool {
  row.file is none and (row.status is not :fetch or row.note == "marked for rescan")
}

// A marked page gets no picture. Any other that has a usable picture gets the best one.
spec fn is_rightly_filled(row: Row, page: Int, book: Book, found: [Picture]) -> Bool {
  0 <= page < book.pages.size
    and if book.is_marked(page) { awaits_rescan(row) } else { has_best(row, page, found) }
}

// If the page has a picture from a later visit than the one that's placed, its note begins by
// naming the last such picture.
spec fn notes_retake(row: Row, page: Int, found: [Picture]) -> Bool {
  opaque
  row.file is none or any placed in found {
    row.file == placed.path and any last in found {
      is_of(last, page)
        and (last.visit <= placed.visit or notes.names_retake(row.note, last.path))
        and every other in found {
          if is_of(other, page) {
            (other.visit, other.order(), other.path) <= (last.visit, last.order(), last.path)
          }
        }
    }
  }
}

// An alternate is usable and its page isn't marked. Any other file is unplaced.
spec fn is_rightly_set_aside(row: Row, picture: Picture, book: Book) -> Bool {
  row.file == picture.path
    and row.status
      == if placement.is_placeable(picture, book) { Status.alternate } else { :unplaced }
}

// Some file of the visit that's named for the page has this shot number.
spec fn shows(visit: Size, shot: Int, page: Int, book: Book, files: [File]) -> Bool {
  opaque
  naming = pictures.naming_of(book, files)
  any file in files {
    file.visit == visit
      and pictures.is_named_for(file.path, naming, book, page)
      and pictures.shot_of(file.path, naming) is some(own)
      and own == shot
  }
}

// Any file of the visit that's named for the page alone was shot after `last`.
spec fn was_missed(visit: Size, page: Int, last: Int, book: Book, files: [File]) -> Bool {
  opaque
  naming = pictures.naming_of(book, files)
  every file in files {
    if file.visit == visit and pictures.is_named_only_for(file.path, naming, book, page) {
      pictures.shot_of(file.path, naming) is some(rescan) and rescan > last
    }
  }
}

// The file was shot on the way from one side of a page to the other, and that page isn't lost but
// had no file by then in that visit. Without that, there's no cause to doubt its name.
spec fn could_be_doubted(path: Str, visit: Size, book: Book, files: [File]) -> Bool {
  opaque
  pictures.shot_of(path, pictures.naming_of(book, files)) is some(shot)
    and any at, page in book.pages {
      not page.is_lost and any from in 0..book.pages.size {
        any to in 0..book.pages.size {
          doubts.is_between(at, from, to)
            and (any first: Size { first < shot and shows(visit, first, from, book, files) })
            and any last: Size {
              last > shot
                and shows(visit, last, to, book, files)
                and was_missed(visit, at, last, book, files)
            }
        }
      }
    }
}

// What decides between two files if neither is in doubt.
spec fn merit(path: Str, visit: Size, size: Size, naming: Naming) -> (Bool, Size, Int, Size) {
  (pictures.has_checked_format(path), visit, pictures.shot_of(path, naming) else -1, size)
}

// Any file in a page's row was found to be readable and nonempty, and is named for that page.
spec fn has_only_a_good_file(row: Row, page: Int, book: Book, files: [File]) -> Bool {
  path = row.file else return true
  pictures.is_named_for(path, pictures.naming_of(book, files), book, page)
    and any file in files { file.path == path and file.flaw is none }
}

// A good file's page is only requested if it's marked. Unless there's cause to doubt the file, it
// never gives way to an unchecked picture if it's checked, or to an earlier visit, an earlier shot
// or a smaller copy of its own kind.
spec fn passes_over_no_better_file(row: Row, page: Int, book: Book, files: [File]) -> Bool {
  naming = pictures.naming_of(book, files)
  every file in files {
    if file.flaw is none
        and pictures.is_named_only_for(file.path, naming, book, page)
        and not book.is_marked(page) {
      row.file is some(path)
        and (could_be_doubted(file.path, file.visit, book, files) or any placed in files {
          placed.path == path
            and merit(path, placed.visit, placed.size, naming)
              >= merit(file.path, file.visit, file.size, naming)
        })
    }
  }
}

// A later visit's file, good or bad, is never passed over in silence.
spec fn hides_no_retake(row: Row, page: Int, book: Book, files: [File]) -> Bool {
  path = row.file else return true
  every file in files {
    if pictures.is_named_only_for(file.path, pictures.naming_of(book, files), book, page) {
      (any placed in files { placed.path == path and placed.visit >= file.visit })
        or any retake in files {
          retake.visit >= file.visit and notes.names_retake(row.note, retake.path)
        }
    }
  }
}

// An alternate is readable and named for a page that isn't marked. An unplaced file is flawed, or
// has no one page that isn't marked.
spec fn is_set_aside_for_cause(row: Row, book: Book, files: [File]) -> Bool {
  naming = pictures.naming_of(book, files)
  any file in files {
    row.file == file.path
      and if row.status is :alternate {
        file.flaw is none and any page in 0..book.pages.size {
          pictures.is_named_for(file.path, naming, book, page) and not book.is_marked(page)
        }
      } else {
        file.flaw is not none or not any page in 0..book.pages.size {
          pictures.is_named_only_for(file.path, naming, book, page) and not book.is_marked(page)
        }
      }
  }
}

// From the catalog's text to the survey: a leaf that it records as lost is never requested, and no
// other is shown as lost.
pub proof fn lost_leaves_are_never_requested(text: Str, book: Book, files: [File]) {
  claim if catalog.parse(text) returns books
      and csv.rows(text, ',') returns table
      and books.has(book)
      and of(book, files) returns survey {
    every row in survey.order {
      row.page is some(label)
        and if catalog.records_as_lost(table, book.name, label.leaf) {
          row.status is not :fetch
        } else {
          row.status is not :lost
        }
    }
  }
}

// Labels are settled, names are doubted and gaps are explained as if nothing were marked.
pub proof fn marks_change_no_evidence(book: Book, other: Book, files: [File]) {
  require book.name == other.name and book.pages == other.pages
  claim examine(book, files) == examine(other, files)
}

// Whatever else is marked, a page that isn't keeps its status and its picture.
pub proof fn marks_change_no_other_page(book: Book, other: Book, files: [File]) {
  require book.name == other.name and book.pages == other.pages
  claim if of(book, files) returns one and of(other, files) returns two {
    every at, row in one.order {
      if not book.is_marked(at) and not other.is_marked(at) {
        row.status == two.order[at].status and row.file == two.order[at].file
      }
    }
  } by {
    // Both surveys choose from the same pictures, of which just one is a page's best.
    marks_change_no_evidence(book, other, files)
    if examine(book, files) returns evidence { best_is_unique(evidence.pictures) }
  }
}
