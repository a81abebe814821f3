// Says why a page has no picture, and which pictures may be misnamed. This only explains: it never
// adds or removes a request.
import ./catalog { Page }
import ./labels { Side }
import ./pictures { Picture }
import ./runs { Finding, Run, Slot }

pub table Skip | message: Str {
  opening      | "skipped opening"
  absent_leaf  | "leaf seems absent, but isn't recorded as lost"
  page         | "skipped"
}

// Pictures are given by their positions.
pub type Cause =
  | passed_over(Skip, after_shot: Size)
  | file_missing(shot: Size)
  | misnamed(shot: Size, suspects: List<Size>)
  | unknown

// `visit` is the one whose shot number the cause quotes.
pub data Reason { cause: Cause, visit: Size = 0 }

// Turning two leaves at once hides a back and the front that faces it. No way of turning hides
// just the two sides of one leaf, so that leaf wasn't in the book.
table skip_between(first: Side, last: Side) -> Skip {
  :back  | :front => :opening
  :front | :back  => :absent_leaf
  _      | _      => :page
}

fn pictures_by_shot(pictures: [Picture], visit: Size) -> Map<Size, List<Size>> {
  claim every shot, holders in result {
    every at in holders {
      at < pictures.size and pictures[at].visit == visit and pictures[at].shot == shot
    }
  }

  claim every at, picture in pictures {
    if picture.visit == visit and picture.shot is some(shot) {
      result.get(shot) is some(holders) and holders.has(at)
    }
  }

  var holders = Map<Size, List<Size>>()
  for at, picture in pictures {
    if picture.visit != visit { continue }
    if picture.shot is some(shot) { holders.get_or_insert(shot, []).push(at) }
  }

  holders
}

fn is_named_for_other_side(picture: Picture, run: Run, slots: [Slot]) -> Bool {
  picture.subject is :page(page) and not run.takes(slots[page].side)
}

// If the camera started counting again for the other side's run, that run has the same numbers.
// A picture of that side belongs to it if its page has no other shot, or if it's in step there.
fn is_from_other_run(
  picture: Picture,
  run: Run,
  slots: [Slot],
  shots: [Set<Size>],
  in_step: Set<(Size, Int)>,
) -> Bool {
  picture.subject is :page(page)
    and not run.takes(slots[page].side)
    and (shots[page].size == 1 or in_step.has((page, picture.order())))
}

// Returns the pictures with this number that are named for a side that the run doesn't take, unless
// a number beside it has one too. They're strays, since they can't be from a run of their own side.
fn strays_at(
  shot: Size,
  run: Run,
  slots: [Slot],
  pictures: [Picture],
  holders: Map<Size, List<Size>>,
) -> List<Size> {
  claim every at in result {
    (holders.get(shot) is some(own) and own.has(at))
      and at < pictures.size
      and pictures[at].subject is :page(page)
      and page < slots.size
      and not run.takes(slots[page].side)
  }

  claim result.is_empty() or every number, beside in holders {
    if number - shot is 1 | -1 {
      every at in beside { not is_named_for_other_side(pictures[at], run, slots) }
    }
  }

  for number in [shot - 1, shot + 1] {
    beside = holders.get(Size.of(number) else continue) else continue
    if beside.any(at => is_named_for_other_side(pictures[at], run, slots)) { return [] }
  }

  (holders.get(shot) else []).filter(at => is_named_for_other_side(pictures[at], run, slots))
}

// The usual grounds for doubt: in some run, the picture has the very shot number that was due to
// the page, which is wanted. They don't touch the one shot of a page that the run doesn't take.
pub spec fn has_grounds(picture: Picture, page: Int, slots: [Slot], shots: [Set<Size>]) -> Bool {
  opaque
  0 <= page < slots.size and slots[page].is_wanted and picture.shot is some(shot) and any run: Run {
    in_step = runs.shots_in_step(slots, shots)
    runs.was_due(run.order(slots, shots), shots, in_step, page, shot, must_be_enclosed: false)
      and not (picture.subject is :page(own)
        and own < slots.size
        and own < shots.size
        and shots[own].size == 1
        and not run.takes(slots[own].side))
  }
}

// The only other grounds: it has that number in an enclosed gap in a run of just the other side,
// and no page of its own side has the number before or after.
pub spec fn is_stray(picture: Picture, page: Int, slots: [Slot], shots: [Set<Size>]) -> Bool {
  opaque
  0 <= page < slots.size
    and slots[page].is_wanted
    and picture.shot is some(shot)
    and picture.subject is :page(own)
    and own < slots.size
    and (any run: Run {
      in_step = runs.shots_in_step(slots, shots)
      runs.was_due(run.order(slots, shots), shots, in_step, page, shot, must_be_enclosed: true)
        and not run.takes(slots[own].side)
    })
    and every other, taken in shots {
      if other < slots.size and slots[other].side == slots[own].side {
        every number in taken { number != shot - 1 and number != shot + 1 }
      }
    }
}

pub spec fn is_between(page: Int, one: Int, other: Int) -> Bool {
  one < page < other or other < page < one
}

// Whatever the runs, a doubt needs a page that's wanted, and that had no shot when the camera went
// from one side of it to the other, taking this picture on the way. So the last shot of all is
// never doubted.
pub proof fn doubt_needs_a_gap(picture: Picture, page: Size, slots: [Slot], shots: [Set<Size>]) {
  require shots.size == slots.size
  require has_grounds(picture, page, slots, shots) or is_stray(picture, page, slots, shots)
  claim page < slots.size and slots[page].is_wanted
  claim any from in 0..shots.size {
    any to in 0..shots.size {
      is_between(page, from, to)
        and (any first in shots[from] { first < picture.order() })
        and any last in shots[to] {
          last > picture.order() and every rescan in shots[page] { rescan > last }
        }
    }
  }
}

// What one visit's numbers say. Each list has an item for each page, and a page's suspects are the
// pictures that may really show it. So are its strays, which have no part in `causes`.
pub data Fitting { causes: List<Cause>, suspects: List<List<Size>>, strays: List<List<Size>> }

// Fits one visit's numbers to its gaps, as if there were no other visit.
pub fn fit_visit(slots: [Slot], pictures: [Picture], visit: Size) -> Fitting {
  claim result.causes.size == slots.size and result.suspects.size == slots.size
  claim every page, suspects in result.suspects {
    every at in suspects {
      at < pictures.size
        and pictures[at].visit == visit
        and has_grounds(pictures[at], page, slots, runs.shots_by_page(slots.size, pictures, visit))
    }
  }

  claim result.strays.size == slots.size
  claim every page, strays in result.strays {
    every at in strays {
      at < pictures.size
        and pictures[at].visit == visit
        and is_stray(pictures[at], page, slots, runs.shots_by_page(slots.size, pictures, visit))
    }
  }

  claim every page, cause in result.causes {
    if cause is :misnamed(_, named) {
      every at in named { result.suspects[page].has(at) }
    }
  }

  shots = runs.shots_by_page(slots.size, pictures, visit)
  in_step = runs.shots_in_step(slots, shots)
  findings = runs.trace_gaps(slots, shots, in_step)
  holders = pictures_by_shot(pictures, visit)
  var causes = List.filled(slots.size, Cause.unknown)
  var suspects = List.filled(slots.size, List<Size>())
  var strays = List.filled(slots.size, List<Size>())
  for page in 0..slots.size {
    // A page that isn't wanted but was shot later has its place in a gap, but is no cause for
    // doubt.
    if not slots[page].is_wanted { continue }
    for rank, finding in runs.best_of(findings[page]) {
      cause: Cause = match finding.trace {
        :passed_after(shot) => :passed_over(:page, shot)  // join_stretches gives the kind of skip.
        :due_at(shot) => {
          named = (holders.get(shot) else []).filter(
            at => not is_from_other_run(pictures[at], finding.run, slots, shots, in_step)
          )
          prove every at in named {
            at < pictures.size and has_grounds(pictures[at], page, slots, shots)
          }

          suspects[page].extend(named)
          if named.is_empty() { :file_missing(shot) } else { :misnamed(shot, named) }
        }
      }

      if rank == 0 { causes[page] = cause }
    }

    // A stray counts even if another run goes on further.
    for finding in findings[page] {
      if finding.fit.is_enclosed and finding.trace is :due_at(shot) {
        named = strays_at(shot, finding.run, slots, pictures, holders)
        prove every at in named {
          at < pictures.size and is_stray(pictures[at], page, slots, shots)
        }

        strays[page].extend(named)
      }
    }
  }

  Fitting { causes, suspects, strays }
}

// Pages that were passed over together make one stretch, even if they were in separate runs or
// visits. This gives each the kind of skip that its whole stretch shows.
fn join_stretches(pages: [Page], edit reasons: [Reason?]) {
  claim every page, reason in reasons {
    reason == (old reasons)[page] or reason?.cause is some(:passed_over(_, _))
  }

  var order = List<Size>()
  for at, page in pages {
    if not page.is_lost or reasons[at] is none { order.push(at) }
  }

  for stretch in order.chunks_by(page => reasons[page]?.cause is some(:passed_over(_, _))) {
    skip = skip_between(pages[stretch[0]].label.side, pages[stretch[stretch.size - 1]].label.side)
    for page in stretch {
      if reasons[page] is some(Reason { cause: :passed_over(_, shot), visit }) {
        reasons[page] = Reason { cause: :passed_over(skip, shot), visit }
      }
    }
  }
}

// The numbers of the picture's own visit give grounds for doubt, in one of its two fits.
pub spec fn has_grounds_in_visit(
  picture: Picture,
  page: Int,
  pages: [Page],
  pictures: [Picture],
) -> Bool {
  opaque
  runs.shots_by_page(pages.size, pictures, picture.visit) returns _
    and runs.still_to_fetch(pages, pictures, picture.visit) returns _
    and (has_grounds(
      picture,
      page,
      runs.whole_book(pages),
      runs.shots_by_page(pages.size, pictures, picture.visit),
    )
      or is_stray(
        picture,
        page,
        runs.whole_book(pages),
        runs.shots_by_page(pages.size, pictures, picture.visit),
      )
      or has_grounds(
        picture,
        page,
        runs.still_to_fetch(pages, pictures, picture.visit),
        runs.shots_by_page(pages.size, pictures, picture.visit),
      ))
}

// Each list has an item for each page. A page only has a reason if no picture is named for it, but
// its suspects outlast a rescan. They're kept apart by which of a visit's two fits found them.
// Strays only come from the first.
pub data Explanation {
  reasons: List<Reason?>,
  strays: List<List<Size>>,
  first_suspects: List<List<Size>>,
  second_suspects: List<List<Size>>,
}

spec fn name_only_suspects(
  reasons: [Reason?],
  suspects: [List<Size>],
  strays: [List<Size>],
) -> Bool {
  reasons.size == suspects.size and reasons.size == strays.size and every page, reason in reasons {
    if reason is some(known) and known.cause is :misnamed(_, named) {
      every at in named { suspects[page].has(at) or strays[page].has(at) }
    }
  }
}

// A page's first stray gives its reason, unless an earlier visit explains the page. This comes
// after the stretches are joined, so that it changes no other page's reason.
fn name_strays(pictures: [Picture], strays: [List<Size>], edit reasons: [Reason?]) {
  claim every page, reason in reasons {
    reason == (old reasons)[page]
      or (page < strays.size and reason?.cause is some(:misnamed(_, [at])) and strays[page].has(at))
  }

  for page, named in strays {
    at = named.min() else continue
    known = reasons[page] else continue
    visit = pictures[at].visit
    if known.cause is not :unknown and known.visit < visit { continue }
    shot = pictures[at].shot else panic("a stray has a shot number")
    reasons[page] = Reason { cause: :misnamed(shot, [at]), visit }
  }
}

// Takes the pictures in the order of their visits, and fits each visit twice: as if it were the
// only one, and as if it worked through the list of pages to fetch.
pub fn explain(pages: [Page], pictures: [Picture]) -> Explanation {
  claim result.reasons.size == pages.size and result.strays.size == pages.size
  claim result.first_suspects.size == pages.size and result.second_suspects.size == pages.size
  claim every page, suspects in result.first_suspects {
    every at in suspects {
      at < pictures.size and has_grounds_in_visit(pictures[at], page, pages, pictures)
    }
  }

  claim every page, suspects in result.second_suspects {
    every at in suspects {
      at < pictures.size and has_grounds_in_visit(pictures[at], page, pages, pictures)
    }
  }

  claim every page, strays in result.strays {
    every at in strays {
      at < pictures.size and has_grounds_in_visit(pictures[at], page, pages, pictures)
    }
  }

  // A reason only names its page's suspects and strays.
  claim name_only_suspects(result.reasons, result.second_suspects, result.strays)

  var reasons = List<Reason?>.filled(pages.size, Reason { cause: :unknown })
  for picture in pictures {
    invariant every reason in reasons { reason is none or reason == Reason { cause: :unknown } }

    if picture.subject is :page(page) { reasons[page] = none }
  }

  var first_suspects = List.filled(pages.size, List<Size>())
  var second_suspects = List.filled(pages.size, List<Size>())
  var strays = List.filled(pages.size, List<Size>())
  whole = runs.whole_book(pages)
  for visit in Set.of(pictures.map(picture => picture.visit)) {
    invariant name_only_suspects(reasons, second_suspects, strays)

    listed = runs.still_to_fetch(pages, pictures, visit)
    first = fit_visit(whole, pictures, visit)
    prove every page, named in first.suspects {
      every at in named {
        at < pictures.size and has_grounds_in_visit(pictures[at], page, pages, pictures)
      }
    }

    // Until some page has a usable picture, the second fit finds just what the first does.
    refit = if listed == whole { none } else { some(fit_visit(listed, pictures, visit)) }
    second = refit else first

    // Saying so saves the prover a long search.
    prove every page, named in second.suspects {
      every at in named {
        at < pictures.size and has_grounds_in_visit(pictures[at], page, pages, pictures)
      }
    }

    for page, cause in second.causes {
      invariant name_only_suspects(reasons, second_suspects, strays)

      strays[page].extend(first.strays[page])
      first_suspects[page].extend(first.suspects[page])
      second_suspects[page].extend(second.suspects[page])
      if reasons[page]?.cause is some(:unknown) and cause is not :unknown {
        reasons[page] = Reason { cause, visit }
      }
    }
  }

  join_stretches(pages, edit reasons)
  name_strays(pictures, strays, edit reasons)
  Explanation { reasons, strays, first_suspects, second_suspects }
}

// Notes on each suspect which page it may really be.
pub fn mark_suspects(edit pictures: [Picture], suspects: [List<Size>]) {
  claim every at, picture in old pictures {
    pictures[at] == Picture { ..picture, may_be: pictures[at].may_be }
  }

  // The suspects are put in doubt, and no other picture is.
  claim pictures.size == (old pictures).size
  claim every at, picture in pictures {
    if any named in suspects { named.has(at) } {
      picture.may_be is some(page) and page < suspects.size and suspects[page].has(at)
    } else {
      picture.may_be == (old pictures)[at].may_be
    }
  }

  for page, named in suspects {
    for at in named { pictures[at].may_be = page }
  }
}
