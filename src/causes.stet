// Says why a page has no picture, and which pictures may be misnamed. This only explains: it never
// adds or removes a request.
import ./catalog { Page }
import ./fits { Clue, Fitting }
import ./labels { Side }
import ./pictures { Picture }
import ./runs { Run, Slot }

pub table Skip | message: Str {
  opening      | "skipped opening"
  absent_leaf  | "leaf seems absent, but isn't recorded as lost"
  page         | "skipped"
}

// Pictures are given by their positions.
pub type Cause =
  | passed_over(Skip, after_shot: Size)
  | file_missing(shot: Size)
  | misnamed(shot: Size, suspects: List<Size>)
  | unknown

// `visit` is the one whose shot number the cause quotes.
pub data Reason { cause: Cause, visit: Size = 0 }

// Turning two leaves at once hides a back and the front that faces it. No way of turning hides
// just the two sides of one leaf, so that leaf wasn't in the book.
table skip_between(first: Side, last: Side) -> Skip {
  :back  | :front => :opening
  :front | :back  => :absent_leaf
  _      | _      => :page
}

// The usual grounds for doubt: in some run, the picture has the very shot number that was due to
// the page, which is wanted. They don't touch the one shot of a page that the run doesn't take.
pub spec fn has_grounds(picture: Picture, page: Int, slots: [Slot], shots: [Set<Size>]) -> Bool {
  opaque
  0 <= page < slots.size and slots[page].is_wanted and picture.shot is some(shot) and any run: Run {
    in_step = runs.shots_in_step(slots, shots)
    runs.was_due(run.order(slots, shots), shots, in_step, page, shot, must_be_enclosed: false)
      and not (picture.subject is :page(own)
        and own < slots.size
        and own < shots.size
        and shots[own].size == 1
        and not run.takes(slots[own].side))
  }
}

// The only other grounds: it has that number in an enclosed gap in a run of just the other side,
// and no page of its own side has the number before or after.
pub spec fn is_stray(picture: Picture, page: Int, slots: [Slot], shots: [Set<Size>]) -> Bool {
  opaque
  0 <= page < slots.size
    and slots[page].is_wanted
    and picture.shot is some(shot)
    and picture.subject is :page(own)
    and own < slots.size
    and (any run: Run {
      in_step = runs.shots_in_step(slots, shots)
      runs.was_due(run.order(slots, shots), shots, in_step, page, shot, must_be_enclosed: true)
        and not run.takes(slots[own].side)
    })
    and every other, taken in shots {
      if other < slots.size and slots[other].side == slots[own].side {
        every number in taken { number != shot - 1 and number != shot + 1 }
      }
    }
}

pub spec fn is_between(page: Int, one: Int, other: Int) -> Bool {
  one < page < other or other < page < one
}

// Whatever the runs, a doubt needs a page that's wanted, and that had no shot when the camera went
// from one side of it to the other, taking this picture on the way. So the last shot of all is
// never doubted.
pub proof fn doubt_needs_a_gap(picture: Picture, page: Size, slots: [Slot], shots: [Set<Size>]) {
  require shots.size == slots.size
  require has_grounds(picture, page, slots, shots) or is_stray(picture, page, slots, shots)
  claim page < slots.size and slots[page].is_wanted
  claim any from in 0..shots.size {
    any to in 0..shots.size {
      is_between(page, from, to)
        and (any first in shots[from] { first < picture.order() })
        and any last in shots[to] {
          last > picture.order() and every rescan in shots[page] { rescan > last }
        }
    }
  }
}

// The numbers of the picture's own visit give grounds for doubt, in one of its two fits.
pub spec fn has_grounds_in_visit(
  picture: Picture,
  page: Int,
  pages: [Page],
  pictures: [Picture],
) -> Bool {
  opaque
  runs.shots_by_page(pages.size, pictures, picture.visit) returns _
    and runs.still_to_fetch(pages, pictures, picture.visit) returns _
    and (has_grounds(
      picture,
      page,
      runs.whole_book(pages),
      runs.shots_by_page(pages.size, pictures, picture.visit),
    )
      or is_stray(
        picture,
        page,
        runs.whole_book(pages),
        runs.shots_by_page(pages.size, pictures, picture.visit),
      )
      or has_grounds(
        picture,
        page,
        runs.still_to_fetch(pages, pictures, picture.visit),
        runs.shots_by_page(pages.size, pictures, picture.visit),
      ))
}

// Each list has an item for each page. A page only has a reason if no picture is named for it, but
// its suspects outlast a rescan. They're kept apart by which of a visit's two fits found them.
// Strays only come from the first.
pub data Explanation {
  reasons: List<Reason?>,
  strays: List<List<Size>>,
  first_suspects: List<List<Size>>,
  second_suspects: List<List<Size>>,
}

// Pages that were passed over together make one stretch, even if they were in separate runs or
// visits. This returns, for each of them, the kind of skip that its whole stretch shows.
fn kinds_of_skip(pages: [Page], has_picture: [Bool], clues: [Clue?]) -> List<Skip?> {
  var order = List<Size>()
  for at, page in pages {
    if not page.is_lost or has_picture[at] { order.push(at) }
  }

  var skips = List<Skip?>.filled(pages.size, none)
  for stretch in order.split_where(page => clues[page]?.trace is not some(:passed_after(_))) {
    if stretch.is_empty() { continue }
    skip = skip_between(pages[stretch[0]].label.side, pages[stretch[stretch.size - 1]].label.side)
    for page in stretch { skips[page] = skip }
  }

  skips
}

// Takes what's known of a page that has no picture: the earliest clue, the kind of any skip, and
// the first stray that was due to it. The stray gives the reason unless the clue is from an earlier
// visit.
fn reason_for(clue: Clue?, skip: Skip?, stray: Size?, pictures: [Picture]) -> Reason {
  claim if result.cause is :misnamed(_, named) {
    every at in named {
      stray == at or (clue is some(known) and known.suspects.has(at))
    }
  }

  if stray is some(at) and not (clue is some(known) and known.visit < pictures[at].visit) {
    shot = pictures[at].shot else panic("a stray has a shot number")
    return Reason { cause: :misnamed(shot, [at]), visit: pictures[at].visit }
  }

  Clue { visit, trace, suspects } = clue else return Reason { cause: :unknown }
  cause: Cause = match trace {
    :passed_after(shot) => :passed_over(skip else panic("a skipped page is in a stretch"), shot)
    :due_at(shot) if suspects.is_empty() => :file_missing(shot)
    :due_at(shot) => :misnamed(shot, suspects)
  }

  Reason { cause, visit }
}

// Takes the pictures in the order of their visits, and fits each visit twice: as if it were the
// only one, and as if it worked through the list of pages to fetch.
pub fn explain(pages: [Page], pictures: [Picture]) -> Explanation {
  claim result.reasons.size == pages.size and result.strays.size == pages.size
  claim result.first_suspects.size == pages.size and result.second_suspects.size == pages.size
  claim every page, suspects in result.first_suspects {
    every at in suspects {
      at < pictures.size and has_grounds_in_visit(pictures[at], page, pages, pictures)
    }
  }

  claim every page, suspects in result.second_suspects {
    every at in suspects {
      at < pictures.size and has_grounds_in_visit(pictures[at], page, pages, pictures)
    }
  }

  claim every page, strays in result.strays {
    every at in strays {
      at < pictures.size and has_grounds_in_visit(pictures[at], page, pages, pictures)
    }
  }

  // A reason only names its page's suspects and strays.
  claim every page, reason in result.reasons {
    if reason is some(known) and known.cause is :misnamed(_, named) {
      every at in named {
        result.second_suspects[page].has(at) or result.strays[page].has(at)
      }
    }
  }

  var has_picture = List.filled(pages.size, false)
  for picture in pictures {
    if picture.subject is :page(page) { has_picture[page] = true }
  }

  var clues = List<Clue?>.filled(pages.size, none)
  var first_suspects = List.filled(pages.size, List<Size>())
  var second_suspects = List.filled(pages.size, List<Size>())
  var strays = List.filled(pages.size, List<Size>())
  for visit in Set.of(pictures.map(picture => picture.visit)) {
    var fitting = Fitting(runs.whole_book(pages), pictures, visit)
    for page in 0..pages.size {
      strays[page].append(fitting.strays(page))
      first_suspects[page].append(fitting.suspects(page))
    }

    // Until some page has a usable picture, the second fit finds just what the first does.
    listed = runs.still_to_fetch(pages, pictures, visit)
    if listed != fitting.slots { fitting = Fitting(listed, pictures, visit) }
    for page in 0..pages.size {
      second_suspects[page].append(fitting.suspects(page))
      if not has_picture[page] and clues[page] is none { clues[page] = fitting.clue(page) }
    }
  }

  skips = kinds_of_skip(pages, has_picture, clues)
  reasons = List<Reason?>.filled_by(pages.size, page => {
    if has_picture[page] { return none }
    reason_for(clues[page], skips[page], strays[page].min(), pictures)
  })

  Explanation { reasons, strays, first_suspects, second_suspects }
}

// Notes on each suspect which page it may really be.
pub fn mark_suspects(edit pictures: [Picture], suspects: [List<Size>]) {
  claim every at, picture in old pictures {
    pictures[at] == Picture { ..picture, may_be: pictures[at].may_be }
  }

  // The suspects are put in doubt, and no other picture is.
  claim pictures.size == (old pictures).size
  claim every at, picture in pictures {
    if any named in suspects { named.has(at) } {
      picture.may_be is some(page) and page < suspects.size and suspects[page].has(at)
    } else {
      picture.may_be == (old pictures)[at].may_be
    }
  }

  for page, named in suspects {
    for at in named { pictures[at].may_be = page }
  }
}
