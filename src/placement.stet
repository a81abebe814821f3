// Decides which picture stands for each page, and which pages have to be scanned again.
import ./catalog { Book }
import ./pictures { Picture }

// Pages and pictures are given by their positions. `chosen` has an item for each page.
pub data Placement {
  chosen: List<Size?>,
  alternates: List<Size>,
  unplaced: List<Size>,
  requests: List<Size>,
}

// The picture is named for this page, and is readable and nonempty.
pub spec fn can_stand_for(picture: Picture, page: Int) -> Bool {
  picture.flaw is none and picture.subject is :page(named) and named == page
}

// The picture can stand for some page that isn't marked for rescan.
pub spec fn is_placeable(picture: Picture, book: Book) -> Bool {
  picture.flaw is none
    and picture.subject is :page(page)
    and page < book.pages.size
    and not book.is_marked(page)
}

// A name that isn't in doubt counts for more than a format that's checked.
spec fn trust(picture: Picture) -> Int { 2 * Int(picture.may_be is none) + Int(picture.is_checked) }

pub fn usable_page(picture: Picture) -> Size? {
  if picture.flaw is none and picture.subject is :page(page) { page } else { none }
}

// A name that's beyond doubt wins, then a format that's checked, the later visit, the later shot
// and the larger file.
fn is_better(picture: Picture, other: Picture) -> Bool {
  if (picture.may_be is none) != (other.may_be is none) { return picture.may_be is none }
  if picture.is_checked != other.is_checked { return picture.is_checked }
  (picture.visit, picture.order(), picture.size) > (other.visit, other.order(), other.size)
}

// Returns the best usable picture of each page.
fn choose(page_count: Size, pictures: [Picture]) -> List<Size?> {
  claim result.size == page_count
  claim every page, choice in result {
    if choice is some(at) { at < pictures.size and can_stand_for(pictures[at], page) }
  }

  claim every picture in pictures {
    if usable_page(picture) is some(page) {
      page < page_count and result[page] is some(at) and not is_better(picture, pictures[at])
    }
  }

  claim every page, choice in result {
    if choice is some(at) {
      every later in at + 1..pictures.size {
        if can_stand_for(pictures[later], page) { is_better(pictures[at], pictures[later]) }
      }
    }
  }

  var chosen = List<Size?>.filled(page_count, none)
  for at, picture in pictures {
    page = usable_page(picture) else continue
    if chosen[page] is some(held) and is_better(pictures[held], picture) { continue }
    chosen[page] = at
  }

  chosen
}

spec fn is_chosen(chosen: [Size?], pictures: [Picture], at: Int) -> Bool {
  0 <= at < pictures.size
    and pictures[at].subject is :page(page)
    and page < chosen.size
    and chosen[page] == at
}

pub fn place(book: Book, pictures: [Picture]) -> Placement {
  spec pages = book.pages

  claim result.chosen.size == pages.size

  // Every picture is placed once, marked as an alternate or listed as unplaced.
  claim every at in 0..pictures.size {
    result.chosen.count(choice => choice == at)
        + result.alternates.count(other => other == at)
        + result.unplaced.count(other => other == at)
      == 1
  }

  // A leaf that the catalog records as lost is never requested.
  claim every page in result.requests { page < pages.size and not pages[page].is_lost }

  // Any other page is requested just if it's marked, or has no picture that's readable and
  // nonempty.
  claim every at, page in pages {
    if not page.is_lost {
      result.requests.has(at)
        == (book.is_marked(at) or not any picture in pictures { can_stand_for(picture, at) })
    }
  }

  // Only a picture that's readable, nonempty and named for a page is ever placed there.
  claim every page, choice in result.chosen {
    if choice is some(at) { at < pictures.size and can_stand_for(pictures[at], page) }
  }

  // A marked page gets none.
  claim every at in 0..pages.size {
    if book.is_marked(at) { result.chosen[at] is none }
  }

  // Any other page that has such pictures gets one, so a bad retake never costs it a good shot. It
  // gets the latest of the most trusted ones, by visit and then by shot, and the largest file of
  // that shot.
  claim every page, choice in result.chosen {
    every picture in pictures {
      if can_stand_for(picture, page) and not book.is_marked(page) {
        choice is some(at)
          and trust(pictures[at]) >= trust(picture)
          and (trust(pictures[at]) > trust(picture)
            or (pictures[at].visit, pictures[at].order(), pictures[at].size)
              >= (picture.visit, picture.order(), picture.size))
      }
    }
  }

  // Of those that tie, it gets the last in the list.
  claim every page, choice in result.chosen {
    if choice is some(at) {
      every later in at + 1..pictures.size {
        if can_stand_for(pictures[later], page) {
          trust(pictures[later]) != trust(pictures[at])
            or pictures[later].visit != pictures[at].visit
            or pictures[later].order() != pictures[at].order()
            or pictures[later].size != pictures[at].size
        }
      }
    }
  }

  // A file that may be broken is never placed while its page has one that's known to be good.
  claim every page, choice in result.chosen {
    if choice is some(at) and not pictures[at].is_checked {
      not any picture in pictures {
        can_stand_for(picture, page) and picture.is_checked and picture.may_be is none
      }
    }
  }

  // An old picture never beats a retake that's as trustworthy, whatever the camera's numbers were.
  claim every page, choice in result.chosen {
    every picture in pictures {
      if choice is some(at)
          and can_stand_for(picture, page)
          and picture.visit > pictures[at].visit {
        (picture.may_be is not none and pictures[at].may_be is none)
          or (not picture.is_checked and pictures[at].is_checked)
      }
    }
  }

  // An alternate could be used in place of the picture that was placed.
  claim every at in result.alternates { at < pictures.size and is_placeable(pictures[at], book) }

  // An unplaced picture couldn't be.
  claim every at in result.unplaced { at < pictures.size and not is_placeable(pictures[at], book) }

  var chosen = choose(book.pages.size, pictures)
  for at in 0..book.pages.size {
    if book.is_marked(at) { chosen[at] = none }
  }

  var alternates = List<Size>(), unplaced = List<Size>(), requests = List<Size>()
  for at, picture in pictures {
    invariant every other in 0..pictures.size {
      alternates.count(each => each == other) + unplaced.count(each => each == other)
        == Int(other < at and not is_chosen(chosen, pictures, other))
    }

    match usable_page(picture) {
      some(page) if not book.is_marked(page) => if chosen[page] != at { alternates.push(at) }
      else => unplaced.push(at)
    }
  }

  for at, page in book.pages {
    if chosen[at] is none and not page.is_lost { requests.push(at) }
  }

  Placement { chosen, alternates, unplaced, requests }
}
