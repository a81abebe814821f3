part of survey

// Each file has a picture and each picture a file, and the pictures agree with their names.
spec fn are_pictures_of(found: [Picture], book: Book, files: [File]) -> Bool {
  (every picture in found {
    pictures.agrees_with_name(picture, pictures.naming_of(book, files), book)
  })
    and (every picture in found {
      any file in files { picture.is_from(file) }
    })
    and every file in files {
      any picture in found { picture.is_from(file) }
    }
}

// Restates what any doubt needs in terms of just the files' names. `fitted` is the slots as the
// fit that found it took them.
proof fn doubt_shows_in_names(
  book: Book,
  files: [File],
  named: [Picture],
  fitted: [runs.Slot],
  shots: [Set<Size>],
  doubt: Doubt,
) {
  spec naming = pictures.naming_of(book, files)
  spec at = doubt.picture
  spec page = doubt.page

  require at < named.size
  require are_pictures_of(named, book, files)

  require shots.size == book.pages.size
  require every own, taken in shots {
    every shot: Size {
      taken.has(shot) == any picture in named {
        picture.subject is :page(each)
          and each == own
          and picture.visit == named[at].visit
          and picture.shot == shot
      }
    }
  }

  require fitted.size == book.pages.size
  require every own, taken in fitted { not taken.is_wanted or not book.pages[own].is_lost }
  require doubt.grounds.hold(named[at], page, fitted, shots)

  claim could_be_doubted(named[at].path, named[at].visit, book, files)

  visit = named[at].visit
  doubts.doubt_needs_a_gap(doubt.grounds, named[at], page, fitted, shots)
  prove every picture in named { picture.shot == pictures.shot_of(picture.path, naming) }
  prove named[at].shot is not none
  prove every picture in named { picture.subject is not :page(_) or picture.shot is not none }
  prove every picture in named {
    if pictures.is_named_only_for(picture.path, naming, book, page) {
      picture.subject == :page(page)
    }
  }

  prove every picture in named {
    if picture.subject is :page(own) and picture.shot is some(shot) {
      shows(picture.visit, shot, own, book, files)
    }
  }

  prove every own, taken in shots {
    every shot in taken { shows(visit, shot, own, book, files) }
  }

  prove every file in files {
    if file.visit == visit and pictures.is_named_only_for(file.path, naming, book, page) {
      pictures.shot_of(file.path, naming) is some(rescan) and shots[page].has(rescan)
    }
  }

  prove every last: Size {
    if every rescan in shots[page] { rescan > last } { was_missed(visit, page, last, book, files) }
  }
}

// The same goes for every doubt, from either fit of its picture's visit.
proof fn all_doubts_show_in_names(book: Book, files: [File], named: [Picture], raised: [Doubt]) {
  require are_pictures_of(named, book, files)
  require every doubt in raised { doubt.is_founded(book.pages, named) }

  claim every doubt in raised {
    doubt.picture < named.size
      and could_be_doubted(named[doubt.picture].path, named[doubt.picture].visit, book, files)
  } by {
    spec visit = named[doubt.picture].visit
    if runs.shots_by_page(book.pages.size, named, visit) returns shots
        and runs.still_to_fetch(book.pages, named, visit) returns listed {
      if doubt.grounds is :second_fit {
        doubt_shows_in_names(book, files, named, listed, shots, doubt)
      } else {
        doubt_shows_in_names(book, files, named, runs.whole_book(book.pages), shots, doubt)
      }
    }
  }
}

// Restates what a page's row says of its pictures in terms of the files.
proof fn row_holds_for_the_files(row: Row, page: Int, book: Book, files: [File], found: [Picture]) {
  spec naming = pictures.naming_of(book, files)

  require are_pictures_of(found, book, files)
  require every picture in found {
    picture.may_be is none or could_be_doubted(picture.path, picture.visit, book, files)
  }

  require is_rightly_filled(row, page, book, found) and notes_retake(row, page, found)

  claim has_only_a_good_file(row, page, book, files)
  claim passes_over_no_better_file(row, page, book, files)
  claim hides_no_retake(row, page, book, files)

  prove every picture in found {
    if is_of(picture, page) {
      pictures.is_named_for(picture.path, naming, book, page)
        and merit(picture.path, picture.visit, picture.size, naming)
          == (picture.is_checked, picture.visit, picture.shot else -1, picture.size)
    }
  }

  prove every file in files {
    if pictures.is_named_only_for(file.path, naming, book, page) {
      any picture in found { picture.is_from(file) and is_of(picture, page) }
    }
  }
}

// Restates what a survey says of its pictures in terms of the files.
proof fn holds_for_the_files(survey: Survey, book: Book, files: [File], found: [Picture]) {
  require are_pictures_of(found, book, files)
  require is_permutation(found.map(picture => picture.path), files.map(file => file.path))
  require every picture in found {
    picture.may_be is none or could_be_doubted(picture.path, picture.visit, book, files)
  }

  require every page, row in survey.order {
    is_rightly_filled(row, page, book, found) and notes_retake(row, page, found)
  }

  require every row in survey.set_aside {
    any picture in found { is_rightly_set_aside(row, picture, book) }
  }

  claim every path: Text {
    found.count(picture => picture.path == path) == files.count(file => file.path == path)
  } by {
    permutation_count_of(found.map(picture => picture.path), files.map(file => file.path), path)
  }

  claim every page, row in survey.order {
    has_only_a_good_file(row, page, book, files)
      and passes_over_no_better_file(row, page, book, files)
      and hides_no_retake(row, page, book, files)
  } by {
    row_holds_for_the_files(row, page, book, files, found)
  }

  claim every row in survey.set_aside { is_set_aside_for_cause(row, book, files) }
}

// The picture at `at` is among the first `done`, and has this path.
spec fn has_path(found: [Picture], done: Int, at: Int, path: Str) -> Bool {
  0 <= at < done <= found.size and found[at].path == path
}

// Since each position is in the placement once, each path is in it as often as in the pictures.
proof fn paths_are_counted_once(placed: Placement, found: [Picture], path: Str, done: Int) {
  require 0 <= done <= found.size
  require every at in 0..found.size {
    placed.chosen.count(choice => choice == at)
        + placed.alternates.count(other => other == at)
        + placed.unplaced.count(other => other == at)
      == 1
  }

  claim placed.chosen.count(choice => choice is some(at) and has_path(found, done, at, path))
      + placed.alternates.count(at => has_path(found, done, at, path))
      + placed.unplaced.count(at => has_path(found, done, at, path))
    == found[..done].count(picture => picture.path == path)

  if done > 0 {
    last = done - 1
    paths_are_counted_once(placed, found, path, last)
    if found[last].path == path {
      prove placed.chosen.count(choice => choice is some(at) and has_path(found, done, at, path))
        == placed.chosen.count(choice => choice is some(at) and has_path(found, last, at, path))
          + placed.chosen.count(choice => choice == last)
      prove placed.alternates.count(at => has_path(found, done, at, path))
        == placed.alternates.count(at => has_path(found, last, at, path))
          + placed.alternates.count(at => at == last)
    }
  }
}

// The path breaks any tie, so a page has just one best picture.
proof fn best_is_unique(found: [Picture]) {
  claim every one: Row {
    every two: Row {
      every page: Int {
        if has_best(one, page, found) and has_best(two, page, found) { one.file == two.file }
      }
    }
  }
}
