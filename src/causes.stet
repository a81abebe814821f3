// Says why a page has no picture, and which pictures may be misnamed. This only explains: it never
// adds or removes a request.
import ./catalog { Page }
import ./labels { Side }
import ./pictures { Picture }
import ./runs { Finding, Run }

pub table Skip | message: Str {
  opening      | "skipped opening"
  absent_leaf  | "leaf seems absent, but isn't recorded as lost"
  page         | "skipped"
}

// Pictures are given by their positions.
pub type Cause =
  | passed_over(Skip, after_shot: Size)
  | file_missing(shot: Size)
  | misnamed(shot: Size, suspects: List<Size>)
  | unknown

// Turning two leaves at once hides a back and the front that faces it. No way of turning hides
// just the two sides of one leaf, so that leaf wasn't in the book.
table skip_between(first: Side, last: Side) -> Skip {
  :back  | :front => :opening
  :front | :back  => :absent_leaf
  _      | _      => :page
}

fn pictures_by_shot(pictures: [Picture]) -> Map<Size, List<Size>> {
  claim every shot, holders in result {
    every at in holders { at < pictures.size and pictures[at].shot == shot }
  }

  var holders = Map<Size, List<Size>>()
  for at, picture in pictures {
    if picture.shot is some(shot) { holders.get_or_insert(shot, []).push(at) }
  }

  holders
}

// If the camera started counting again for the other side's run, that run has the same numbers.
// A picture of that side belongs to it if its page has no other shot, or if it's in step there.
fn is_from_other_run(
  picture: Picture,
  run: Run,
  pages: [Page],
  shots: [Set<Size>],
  in_step: Set<(Size, Int)>,
) -> Bool {
  picture.subject is :page(page)
    and not run.takes(pages[page].label.side)
    and (shots[page].size == 1 or in_step.has((page, picture.order())))
}

// The only grounds for doubt: in some run, the picture has the very shot number that was due to
// the page, which isn't lost. The one shot of a page that the run doesn't take is above suspicion.
pub spec fn has_grounds(picture: Picture, page: Int, pages: [Page], shots: [Set<Size>]) -> Bool {
  opaque
  0 <= page < pages.size
    and not pages[page].is_lost
    and picture.shot is some(shot)
    and any run: Run {
      runs.was_due(run.order(pages, shots), shots, runs.shots_in_step(pages, shots), page, shot)
        and not (picture.subject is :page(own)
          and own < pages.size
          and own < shots.size
          and shots[own].size == 1
          and not run.takes(pages[own].label.side))
    }
}

pub spec fn is_between(page: Int, one: Int, other: Int) -> Bool {
  one < page < other or other < page < one
}

// Whatever the runs, a doubt needs a page that's wanted, and that had no shot when the camera went
// from one side of it to the other, taking this picture on the way. So the last shot of all is
// never doubted.
pub proof fn doubt_needs_a_gap(picture: Picture, page: Size, pages: [Page], shots: [Set<Size>]) {
  require shots.size == pages.size
  require has_grounds(picture, page, pages, shots)
  claim page < pages.size and not pages[page].is_lost
  claim any from in 0..shots.size {
    any to in 0..shots.size {
      is_between(page, from, to)
        and (any first in shots[from] { first < picture.order() })
        and any last in shots[to] {
          last > picture.order() and every rescan in shots[page] { rescan > last }
        }
    }
  }
}

// Each list has an item for each page. A page only has a cause if no picture is named for it, but
// its suspects, which are the pictures that may really show it, outlast a rescan.
pub data Explanation { causes: List<Cause?>, suspects: List<List<Size>> }

pub fn explain(pages: [Page], pictures: [Picture]) -> Explanation {
  claim result.causes.size == pages.size and result.suspects.size == pages.size
  claim every page, suspects in result.suspects {
    every at in suspects {
      at < pictures.size
        and has_grounds(pictures[at], page, pages, runs.shots_by_page(pages.size, pictures))
    }
  }

  // A cause only names its page's suspects.
  claim every page, cause in result.causes {
    if cause is some(:misnamed(_, named)) {
      every at in named { result.suspects[page].has(at) }
    }
  }

  shots = runs.shots_by_page(pages.size, pictures)
  in_step = runs.shots_in_step(pages, shots)
  findings = runs.trace_gaps(pages, shots, in_step)
  holders = pictures_by_shot(pictures)
  var causes: List<Cause?> = shots.map(named => if named.is_empty() { Cause.unknown } else { none })
  var suspects = List.filled(pages.size, List<Size>())

  // Pages that were passed over together make one stretch, even if they were in separate runs.
  order = Run.both_sides.order(pages, shots)
  for stretch in order.chunks_by(page => findings[page].first()?.trace is some(:passed_after(_))) {
    skip = skip_between(pages[stretch[0]].label.side, pages[stretch[stretch.size - 1]].label.side)
    for page in stretch {
      // A lost page that was shot later has its place in a gap, but is no cause for doubt.
      if pages[page].is_lost { continue }
      for rank, finding in findings[page] {
        cause: Cause = match finding.trace {
          :passed_after(shot) => :passed_over(skip, shot)
          :due_at(shot) => {
            named = (holders.get(shot) else []).filter(
              at => not is_from_other_run(pictures[at], finding.run, pages, shots, in_step)
            )
            prove every at in named {
              at < pictures.size and has_grounds(pictures[at], page, pages, shots)
            }

            suspects[page].extend(named)
            if named.is_empty() { :file_missing(shot) } else { :misnamed(shot, named) }
          }
        }

        if rank == 0 and shots[page].is_empty() { causes[page] = cause }
      }
    }
  }

  Explanation { causes, suspects }
}

// Notes on each suspect which page it may really be.
pub fn mark_suspects(edit pictures: [Picture], suspects: [List<Size>]) {
  claim every at, picture in old pictures {
    pictures[at] == Picture { ..picture, may_be: pictures[at].may_be }
  }

  // The suspects are put in doubt, and no other picture is.
  claim pictures.size == (old pictures).size
  claim every at, picture in pictures {
    if any named in suspects { named.has(at) } {
      picture.may_be is some(page) and page < suspects.size and suspects[page].has(at)
    } else {
      picture.may_be == (old pictures)[at].may_be
    }
  }

  for page, named in suspects {
    for at in named { pictures[at].may_be = page }
  }
}
