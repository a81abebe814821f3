// Says why a page has no picture, and which pictures may be misnamed. This only explains: it never
// adds or removes a request.
import ./catalog { Page }
import ./labels { Side }
import ./pictures { Picture }
import ./placement
import ./runs { Finding, Run }

pub table Skip | message: Str {
  opening      | "skipped opening"
  absent_leaf  | "leaf seems absent, but isn't recorded as lost"
  page         | "skipped"
}

// Pictures are given by their positions.
pub type Cause =
  | passed_over(Skip, after_shot: Size)
  | file_missing(shot: Size)
  | misnamed(shot: Size, suspects: List<Size>)
  | unknown

// `visit` is the one whose shot number the cause quotes.
pub data Reason { cause: Cause, visit: Size = 0 }

// Turning two leaves at once hides a back and the front that faces it. No way of turning hides
// just the two sides of one leaf, so that leaf wasn't in the book.
table skip_between(first: Side, last: Side) -> Skip {
  :back  | :front => :opening
  :front | :back  => :absent_leaf
  _      | _      => :page
}

fn pictures_by_shot(pictures: [Picture], visit: Size) -> Map<Size, List<Size>> {
  claim every shot, holders in result {
    every at in holders {
      at < pictures.size and pictures[at].visit == visit and pictures[at].shot == shot
    }
  }

  var holders = Map<Size, List<Size>>()
  for at, picture in pictures {
    if picture.visit != visit { continue }
    if picture.shot is some(shot) { holders.get_or_insert(shot, []).push(at) }
  }

  holders
}

// If the camera started counting again for the other side's run, that run has the same numbers.
// A picture of that side belongs to it if its page has no other shot, or if it's in step there.
fn is_from_other_run(
  picture: Picture,
  run: Run,
  pages: [Page],
  shots: [Set<Size>],
  in_step: Set<(Size, Int)>,
) -> Bool {
  picture.subject is :page(page)
    and not run.takes(pages[page].label.side)
    and (shots[page].size == 1 or in_step.has((page, picture.order())))
}

// The only grounds for doubt: in some run, the picture has the very shot number that was due to
// the page, which isn't lost. The one shot of a page that the run doesn't take is above suspicion.
pub spec fn has_grounds(picture: Picture, page: Int, pages: [Page], shots: [Set<Size>]) -> Bool {
  opaque
  0 <= page < pages.size
    and not pages[page].is_lost
    and picture.shot is some(shot)
    and any run: Run {
      runs.was_due(run.order(pages, shots), shots, runs.shots_in_step(pages, shots), page, shot)
        and not (picture.subject is :page(own)
          and own < pages.size
          and own < shots.size
          and shots[own].size == 1
          and not run.takes(pages[own].label.side))
    }
}

pub spec fn is_between(page: Int, one: Int, other: Int) -> Bool {
  one < page < other or other < page < one
}

// Whatever the runs, a doubt needs a page that's wanted, and that had no shot when the camera went
// from one side of it to the other, taking this picture on the way. So the last shot of all is
// never doubted.
pub proof fn doubt_needs_a_gap(picture: Picture, page: Size, pages: [Page], shots: [Set<Size>]) {
  require shots.size == pages.size
  require has_grounds(picture, page, pages, shots)
  claim page < pages.size and not pages[page].is_lost
  claim any from in 0..shots.size {
    any to in 0..shots.size {
      is_between(page, from, to)
        and (any first in shots[from] { first < picture.order() })
        and any last in shots[to] {
          last > picture.order() and every rescan in shots[page] { rescan > last }
        }
    }
  }
}

// What one visit's numbers say. Each list has an item for each page, and a page's suspects are the
// pictures that may really show it.
pub data Fitting { causes: List<Cause>, suspects: List<List<Size>> }

// Fits one visit's numbers to its gaps, as if there were no other visit.
pub fn fit_visit(pages: [Page], pictures: [Picture], visit: Size) -> Fitting {
  claim result.causes.size == pages.size and result.suspects.size == pages.size
  claim every page, suspects in result.suspects {
    every at in suspects {
      at < pictures.size
        and pictures[at].visit == visit
        and has_grounds(pictures[at], page, pages, runs.shots_by_page(pages.size, pictures, visit))
    }
  }

  claim every page, cause in result.causes {
    if cause is :misnamed(_, named) {
      every at in named { result.suspects[page].has(at) }
    }
  }

  shots = runs.shots_by_page(pages.size, pictures, visit)
  in_step = runs.shots_in_step(pages, shots)
  findings = runs.trace_gaps(pages, shots, in_step)
  holders = pictures_by_shot(pictures, visit)
  var causes = List.filled(pages.size, Cause.unknown)
  var suspects = List.filled(pages.size, List<Size>())
  for page in 0..pages.size {
    // A lost page that was shot later has its place in a gap, but is no cause for doubt.
    if pages[page].is_lost { continue }
    for rank, finding in findings[page] {
      cause: Cause = match finding.trace {
        :passed_after(shot) => :passed_over(:page, shot)  // join_stretches gives the kind of skip.
        :due_at(shot) => {
          named = (holders.get(shot) else []).filter(
            at => not is_from_other_run(pictures[at], finding.run, pages, shots, in_step)
          )
          prove every at in named {
            at < pictures.size and has_grounds(pictures[at], page, pages, shots)
          }

          suspects[page].extend(named)
          if named.is_empty() { :file_missing(shot) } else { :misnamed(shot, named) }
        }
      }

      if rank == 0 { causes[page] = cause }
    }
  }

  Fitting { causes, suspects }
}

// Pages that were passed over together make one stretch, even if they were in separate runs or
// visits. This gives each the kind of skip that its whole stretch shows.
fn join_stretches(pages: [Page], edit reasons: [Reason?]) {
  claim every page, reason in reasons {
    reason == (old reasons)[page] or reason?.cause is some(:passed_over(_, _))
  }

  var order = List<Size>()
  for at, page in pages {
    if not page.is_lost or reasons[at] is none { order.push(at) }
  }

  for stretch in order.chunks_by(page => reasons[page]?.cause is some(:passed_over(_, _))) {
    skip = skip_between(pages[stretch[0]].label.side, pages[stretch[stretch.size - 1]].label.side)
    for page in stretch {
      if reasons[page] is some(Reason { cause: :passed_over(_, shot), visit }) {
        reasons[page] = Reason { cause: :passed_over(skip, shot), visit }
      }
    }
  }
}

// Returns the pages as a visit that works through the list meets them. It passes over those that
// have a usable picture from an earlier visit, as it does the lost ones.
pub fn pages_on_list(pages: [Page], pictures: [Picture], visit: Size) -> List<Page> {
  claim result.size == pages.size
  claim every at, page in pages {
    result[at].label == page.label
      and result[at].is_lost
        == (page.is_lost or any picture in pictures {
          picture.visit < visit and placement.can_stand_for(picture, at)
        })
  }

  var listed = copy pages
  for picture in pictures {
    if picture.visit < visit and placement.usable_page(picture) is some(page) {
      listed[page].is_lost = true
    }
  }

  listed
}

// The numbers of the picture's own visit give grounds for doubt, in one of its two fits.
pub spec fn has_grounds_in_visit(
  picture: Picture,
  page: Int,
  pages: [Page],
  pictures: [Picture],
) -> Bool {
  opaque
  runs.shots_by_page(pages.size, pictures, picture.visit) returns _
    and pages_on_list(pages, pictures, picture.visit) returns _
    and (has_grounds(picture, page, pages, runs.shots_by_page(pages.size, pictures, picture.visit))
      or has_grounds(
        picture,
        page,
        pages_on_list(pages, pictures, picture.visit),
        runs.shots_by_page(pages.size, pictures, picture.visit),
      ))
}

// Each list has an item for each page. A page only has a reason if no picture is named for it, but
// its suspects outlast a rescan. They're kept apart by which of a visit's two fits found them.
pub data Explanation {
  reasons: List<Reason?>,
  first_suspects: List<List<Size>>,
  second_suspects: List<List<Size>>,
}

spec fn name_only_suspects(reasons: [Reason?], suspects: [List<Size>]) -> Bool {
  reasons.size == suspects.size and every page, reason in reasons {
    if reason is some(known) and known.cause is :misnamed(_, named) {
      every at in named { suspects[page].has(at) }
    }
  }
}

// Takes the pictures in the order of their visits, and fits each visit twice: as if it were the
// only one, and as if it worked through the list of pages to fetch.
pub fn explain(pages: [Page], pictures: [Picture]) -> Explanation {
  claim result.reasons.size == pages.size
  claim result.first_suspects.size == pages.size and result.second_suspects.size == pages.size
  claim every page, suspects in result.first_suspects {
    every at in suspects {
      at < pictures.size and has_grounds_in_visit(pictures[at], page, pages, pictures)
    }
  }

  claim every page, suspects in result.second_suspects {
    every at in suspects {
      at < pictures.size and has_grounds_in_visit(pictures[at], page, pages, pictures)
    }
  }

  // A reason only names its page's suspects.
  claim name_only_suspects(result.reasons, result.second_suspects)

  var reasons = List<Reason?>.filled(pages.size, Reason { cause: :unknown })
  for picture in pictures {
    invariant every reason in reasons { reason is none or reason == Reason { cause: :unknown } }

    if picture.subject is :page(page) { reasons[page] = none }
  }

  var first_suspects = List.filled(pages.size, List<Size>())
  var second_suspects = List.filled(pages.size, List<Size>())
  for visit in Set.of(pictures.map(picture => picture.visit)) {
    listed = pages_on_list(pages, pictures, visit)

    // Until some page has a usable picture, the first fit finds just what the second does.
    if listed != pages {
      first = fit_visit(pages, pictures, visit)
      prove every page, named in first.suspects {
        every at in named {
          at < pictures.size and has_grounds_in_visit(pictures[at], page, pages, pictures)
        }
      }

      for page, named in first.suspects { first_suspects[page].extend(named) }
    }

    second = fit_visit(listed, pictures, visit)
    for page, cause in second.causes {
      second_suspects[page].extend(second.suspects[page])
      if reasons[page]?.cause is some(:unknown) and cause is not :unknown {
        reasons[page] = Reason { cause, visit }
      }
    }
  }

  join_stretches(pages, edit reasons)
  Explanation { reasons, first_suspects, second_suspects }
}

// Notes on each suspect which page it may really be.
pub fn mark_suspects(edit pictures: [Picture], suspects: [List<Size>]) {
  claim every at, picture in old pictures {
    pictures[at] == Picture { ..picture, may_be: pictures[at].may_be }
  }

  // The suspects are put in doubt, and no other picture is.
  claim pictures.size == (old pictures).size
  claim every at, picture in pictures {
    if any named in suspects { named.has(at) } {
      picture.may_be is some(page) and page < suspects.size and suspects[page].has(at)
    } else {
      picture.may_be == (old pictures)[at].may_be
    }
  }

  for page, named in suspects {
    for at in named { pictures[at].may_be = page }
  }
}
