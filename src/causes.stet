// Explains the gaps in all of a notebook's visits: it says why a page has no picture, and which
// names are in doubt. A reason is only words, but a doubt can change which picture is placed.
// Neither adds or removes a request.
import ./catalog { Page }
import ./doubts { Doubt }
import ./fits { Clue, Fitting }
import ./labels { Side }
import ./pictures { Picture }
import ./runs

pub table Skip | message: Str {
  opening      | "skipped opening"
  absent_leaf  | "leaf seems absent, but isn't recorded as lost"
  page         | "skipped"
}

// Pictures are given by their positions.
pub type Cause =
  | passed_over(Skip, after_shot: Size)
  | file_missing(shot: Size)
  | misnamed(shot: Size, suspects: List<Size>)
  | unknown

// `visit` is the one whose shot number the cause quotes.
pub data Reason { cause: Cause, visit: Size = 0 }

// Turning two leaves at once hides a back and the front that faces it. No way of turning hides
// just the two sides of one leaf, so that leaf wasn't in the book.
table skip_between(first: Side, last: Side) -> Skip {
  :back  | :front => :opening
  :front | :back  => :absent_leaf
  _      | _      => :page
}

// Pages that were passed over together make one stretch, even if they were in separate runs or
// visits. This returns, for each of them, the kind of skip that its whole stretch shows.
fn kinds_of_skip(pages: [Page], has_picture: [Bool], clues: [Clue?]) -> List<Skip?> {
  var order = List<Size>()
  for at, page in pages {
    if not page.is_lost or has_picture[at] { order.push(at) }
  }

  var skips = List<Skip?>.filled(pages.size, none)
  for stretch in order.split_where(page => clues[page]?.trace is not some(:passed_after(_))) {
    if stretch.is_empty() { continue }
    skip = skip_between(pages[stretch[0]].label.side, pages[stretch[stretch.size - 1]].label.side)
    for page in stretch { skips[page] = skip }
  }

  skips
}

// Takes what's known of a page that has no picture: the earliest clue, the kind of any skip, and
// the first stray that was due to it. The stray gives the reason unless the clue is from an earlier
// visit.
fn reason_for(clue: Clue?, skip: Skip?, stray: Size?, pictures: [Picture]) -> Reason {
  claim if result.cause is :misnamed(_, named) {
    every at in named {
      stray == at or (clue is some(known) and known.suspects.has(at))
    }
  }

  if stray is some(at) and not (clue is some(known) and known.visit < pictures[at].visit) {
    shot = pictures[at].shot else panic("a stray has a shot number")
    return Reason { cause: :misnamed(shot, [at]), visit: pictures[at].visit }
  }

  Clue { visit, trace, suspects } = clue else return Reason { cause: :unknown }
  cause: Cause = match trace {
    :passed_after(shot) => :passed_over(skip else panic("a skipped page is in a stretch"), shot)
    :due_at(shot) if suspects.is_empty() => :file_missing(shot)
    :due_at(shot) => :misnamed(shot, suspects)
  }

  Reason { cause, visit }
}

// Returns the earliest stray that was due to each page.
fn first_strays(page_count: Size, found: [Doubt]) -> List<Size?> {
  claim result.size == page_count
  claim every page, stray in result {
    if stray is some(at) { doubts.has_doubt(found, at, page) }
  }

  var first = List<Size?>.filled(page_count, none)
  for Doubt { picture, page, grounds } in found {
    if grounds is :stray { first[page] = min(first[page] else picture, picture) }
  }

  first
}

// Each page's clue only names pictures that may be that page.
spec fn name_only_doubted(clues: [Clue?], found: [Doubt]) -> Bool {
  every page, clue in clues {
    if clue is some(known) {
      every at in known.suspects { doubts.has_doubt(found, at, page) }
    }
  }
}

// `reasons` has an item for each page. A page only has a reason if no picture is named for it, but
// a doubt outlasts a rescan.
pub data Explanation { reasons: List<Reason?>, doubts: List<Doubt> }

// Takes the pictures in the order of their visits, and fits each visit twice: as if it were the
// only one, and as if it worked through the list of pages to fetch.
pub fn explain(pages: [Page], pictures: [Picture]) -> Explanation {
  claim result.reasons.size == pages.size
  claim every doubt in result.doubts { doubt.is_founded(pages, pictures) }

  // A reason only names pictures that may be its page.
  claim every page, reason in result.reasons {
    if reason is some(known) and known.cause is :misnamed(_, named) {
      every at in named { doubts.has_doubt(result.doubts, at, page) }
    }
  }

  var has_picture = List.filled(pages.size, false)
  for picture in pictures {
    if picture.subject is :page(page) { has_picture[page] = true }
  }

  var found = List<Doubt>(), clues = List<Clue?>.filled(pages.size, none)
  for visit in Set.of(pictures.map(picture => picture.visit)) {
    invariant name_only_doubted(clues, found)

    var fitting = Fitting(runs.whole_book(pages), pictures, visit)
    found.append(fitting.doubts(:stray))
    found.append(fitting.doubts(:first_fit))

    // Until some page has a usable picture, the second fit finds just what the first does.
    listed = runs.still_to_fetch(pages, pictures, visit)
    if listed != fitting.slots {
      fitting = Fitting(listed, pictures, visit)
      found.append(fitting.doubts(:second_fit))
    }

    for page in 0..pages.size {
      if not has_picture[page] and clues[page] is none { clues[page] = fitting.clue(page) }
    }
  }

  // Strays have no part in the stretches, so they change no other page's reason.
  skips = kinds_of_skip(pages, has_picture, clues)
  strays = first_strays(pages.size, found)
  reasons = List<Reason?>.filled_by(pages.size, page => {
    if has_picture[page] {
      none
    } else {
      reason_for(clues[page], skips[page], strays[page], pictures)
    }
  })

  Explanation { reasons, doubts: found }
}
