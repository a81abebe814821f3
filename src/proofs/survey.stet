part of survey

// Restates what any doubt needs in terms of just the files' names. `fitted` is the pages as the
// fit that found it took them.
proof fn doubt_shows_in_names(
  book: Book,
  files: [File],
  named: [Picture],
  fitted: [runs.Slot],
  shots: [Set<Size>],
  doubt: Doubt,
) {
  spec naming = pictures.naming_of(book, files)
  spec at = doubt.picture
  spec page = doubt.page

  require at < named.size
  require every picture in named { pictures.agrees_with_name(picture, naming, book) }
  require every picture in named {
    any file in files { picture.is_from(file) }
  }

  require every file in files {
    any picture in named { picture.is_from(file) }
  }

  require shots.size == book.pages.size
  require every own, taken in shots {
    every shot: Size {
      taken.has(shot) == any picture in named {
        picture.subject is :page(each)
          and each == own
          and picture.visit == named[at].visit
          and picture.shot == shot
      }
    }
  }

  require fitted.size == book.pages.size
  require every own, taken in fitted { not taken.is_wanted or not book.pages[own].is_lost }
  require doubt.grounds.hold(named[at], page, fitted, shots)

  claim could_be_doubted(named[at].path, named[at].visit, book, files)

  visit = named[at].visit
  doubts.doubt_needs_a_gap(doubt.grounds, named[at], page, fitted, shots)
  prove every picture in named { picture.shot == pictures.shot_of(picture.path, naming) }
  prove named[at].shot is not none
  prove every picture in named { picture.subject is not :page(_) or picture.shot is not none }
  prove every picture in named {
    if pictures.is_named_only_for(picture.path, naming, book, page) {
      picture.subject == :page(page)
    }
  }

  prove every picture in named {
    if picture.subject is :page(own) and picture.shot is some(shot) {
      shows(picture.visit, shot, own, book, files)
    }
  }

  prove every own, taken in shots {
    every shot in taken { shows(visit, shot, own, book, files) }
  }

  prove every file in files {
    if file.visit == visit and pictures.is_named_only_for(file.path, naming, book, page) {
      pictures.shot_of(file.path, naming) is some(rescan) and shots[page].has(rescan)
    }
  }

  prove every last: Size {
    if every rescan in shots[page] { rescan > last } { was_missed(visit, page, last, book, files) }
  }
}

// The same goes for a doubt from either fit of the picture's visit.
proof fn doubt_shows_in_visit(book: Book, files: [File], named: [Picture], doubt: Doubt) {
  spec naming = pictures.naming_of(book, files)
  spec at = doubt.picture

  require every picture in named { pictures.agrees_with_name(picture, naming, book) }
  require every picture in named {
    any file in files { picture.is_from(file) }
  }

  require every file in files {
    any picture in named { picture.is_from(file) }
  }

  require at < named.size and doubt.is_founded(book.pages, named)

  claim could_be_doubted(named[at].path, named[at].visit, book, files)

  if runs.shots_by_page(book.pages.size, named, named[at].visit) returns shots
      and runs.still_to_fetch(book.pages, named, named[at].visit) returns listed {
    if doubt.grounds is :second_fit {
      doubt_shows_in_names(book, files, named, listed, shots, doubt)
    } else {
      doubt_shows_in_names(book, files, named, runs.whole_book(book.pages), shots, doubt)
    }
  }
}

// Restates what a row says of its page's retakes in terms of the files.
proof fn retake_shows_in_note(files: [File], found: [Picture], row: Row, page: Int, file: File) {
  require every picture in found {
    any other in files { picture.is_from(other) }
  }

  require any picture in found { picture.is_from(file) and is_of(picture, page) }
  require notes_retake(row, page, found)

  claim if row.file is some(path) {
    (any placed in files { placed.path == path and placed.visit >= file.visit })
      or any retake in files {
        retake.visit >= file.visit and notes.names_retake(row.note, retake.path)
      }
  }
}

// The picture at `at` is among the first `done`, and has this path.
spec fn has_path(found: [Picture], done: Int, at: Int, path: Str) -> Bool {
  0 <= at < done <= found.size and found[at].path == path
}

// Since each position is in the placement once, each path is in it as often as in the pictures.
proof fn paths_are_counted_once(placed: Placement, found: [Picture], path: Str, done: Int) {
  require 0 <= done <= found.size
  require every at in 0..found.size {
    placed.chosen.count(choice => choice == at)
        + placed.alternates.count(other => other == at)
        + placed.unplaced.count(other => other == at)
      == 1
  }

  claim placed.chosen.count(choice => choice is some(at) and has_path(found, done, at, path))
      + placed.alternates.count(at => has_path(found, done, at, path))
      + placed.unplaced.count(at => has_path(found, done, at, path))
    == found[..done].count(picture => picture.path == path)

  if done > 0 {
    last = done - 1
    paths_are_counted_once(placed, found, path, last)
    if found[last].path == path {
      prove placed.chosen.count(choice => choice is some(at) and has_path(found, done, at, path))
        == placed.chosen.count(choice => choice is some(at) and has_path(found, last, at, path))
          + placed.chosen.count(choice => choice == last)
      prove placed.alternates.count(at => has_path(found, done, at, path))
        == placed.alternates.count(at => has_path(found, last, at, path))
          + placed.alternates.count(at => at == last)
    }
  }
}

// The path breaks any tie, so a page has just one best picture.
proof fn best_is_unique(found: [Picture]) {
  claim every one: Row {
    every two: Row {
      every page: Int {
        if has_best(one, page, found) and has_best(two, page, found) { one.file == two.file }
      }
    }
  }
}
