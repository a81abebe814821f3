// Decides which picture stands for each page, and which pages have to be scanned again.
import ./catalog { Book }
import ./pictures { Picture }

// Pages and pictures are given by their positions. `chosen` has an item for each page.
pub data Placement {
  chosen: List<Size?>,
  alternates: List<Size>,
  unplaced: List<Size>,
  requests: List<Size>,
}

// The picture is named for this page, and is readable and nonempty.
pub spec fn can_stand_for(picture: Picture, page: Int) -> Bool {
  picture.flaw is none and picture.subject is :page(named) and named == page
}

// The picture can stand for some page that isn't marked for rescan.
pub spec fn is_placeable(picture: Picture, book: Book) -> Bool {
  picture.flaw is none
    and picture.subject is :page(page)
    and page < book.pages.size
    and not book.is_marked(page)
}

// The order of preference. A name that isn't in doubt comes first, then a checked format, the later
// visit, the higher shot number, the larger file and the path that sorts last.
pub spec fn is_as_good(picture: Picture, other: Picture) -> Bool {
  if (picture.may_be is none) != (other.may_be is none) { return picture.may_be is none }
  if picture.is_checked != other.is_checked { return picture.is_checked }
  (picture.visit, (picture.shot else -1), picture.size, picture.path)
    >= (other.visit, (other.shot else -1), other.size, other.path)
}

pub fn usable_page(picture: Picture) -> Size? {
  if picture.flaw is none and picture.subject is :page(page) { page } else { none }
}

// The claims check this against is_as_good, so keep the two apart.
fn is_better(picture: Picture, other: Picture) -> Bool {
  if (picture.may_be is none) != (other.may_be is none) { return picture.may_be is none }
  if picture.is_checked != other.is_checked { return picture.is_checked }
  (picture.visit, picture.order(), picture.size, picture.path[..])
    > (other.visit, other.order(), other.size, other.path[..])
}

// Returns the best usable picture of each page.
fn choose(page_count: Size, pictures: [Picture]) -> List<Size?> {
  claim result.size == page_count
  claim every page, choice in result {
    if choice is some(at) { at < pictures.size and can_stand_for(pictures[at], page) }
  }

  claim every picture in pictures {
    if usable_page(picture) is some(page) {
      page < page_count and result[page] is some(at) and is_as_good(pictures[at], picture)
    }
  }

  var chosen = List<Size?>.filled(page_count, none)
  for at, picture in pictures {
    page = usable_page(picture) else continue
    if chosen[page] is some(held) and is_better(pictures[held], picture) { continue }
    chosen[page] = at
  }

  chosen
}

spec fn is_chosen(chosen: [Size?], pictures: [Picture], at: Int) -> Bool {
  0 <= at < pictures.size
    and pictures[at].subject is :page(page)
    and page < chosen.size
    and chosen[page] == at
}

pub fn place(book: Book, pictures: [Picture]) -> Placement {
  spec pages = book.pages

  claim result.chosen.size == pages.size

  // Every picture is placed once, marked as an alternate or listed as unplaced.
  claim every at in 0..pictures.size {
    result.chosen.count(choice => choice == at)
        + result.alternates.count(other => other == at)
        + result.unplaced.count(other => other == at)
      == 1
  }

  // A leaf that the catalog records as lost is never requested.
  claim every page in result.requests { page < pages.size and not pages[page].is_lost }

  // Any other page is requested just if it's marked, or has no picture that's readable and
  // nonempty.
  claim every at, page in pages {
    if not page.is_lost {
      result.requests.has(at)
        == (book.is_marked(at) or not any picture in pictures { can_stand_for(picture, at) })
    }
  }

  // Only a picture that's readable, nonempty and named for a page is ever placed there.
  claim every page, choice in result.chosen {
    if choice is some(at) { at < pictures.size and can_stand_for(pictures[at], page) }
  }

  // A marked page gets none.
  claim every at in 0..pages.size {
    if book.is_marked(at) { result.chosen[at] is none }
  }

  // Any other page that has such pictures gets the best, so a bad retake never costs it a good
  // shot.
  claim every page, choice in result.chosen {
    every picture in pictures {
      if can_stand_for(picture, page) and not book.is_marked(page) {
        choice is some(at) and is_as_good(pictures[at], picture)
      }
    }
  }

  // An alternate could be used in place of the picture that was placed.
  claim every at in result.alternates { at < pictures.size and is_placeable(pictures[at], book) }

  // An unplaced picture couldn't be.
  claim every at in result.unplaced { at < pictures.size and not is_placeable(pictures[at], book) }

  var chosen = choose(book.pages.size, pictures)
  for at in 0..book.pages.size {
    if book.is_marked(at) { chosen[at] = none }
  }

  var alternates = List<Size>(), unplaced = List<Size>(), requests = List<Size>()
  for at, picture in pictures {
    invariant every other in 0..pictures.size {
      alternates.count(each => each == other) + unplaced.count(each => each == other)
        == Int(other < at and not is_chosen(chosen, pictures, other))
    }

    match usable_page(picture) {
      some(page) if not book.is_marked(page) => if chosen[page] != at { alternates.push(at) }
      else => unplaced.push(at)
    }
  }

  for at, page in book.pages {
    if chosen[at] is none and not page.is_lost { requests.push(at) }
  }

  Placement { chosen, alternates, unplaced, requests }
}
