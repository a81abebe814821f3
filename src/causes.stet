// Says why a page has no picture. This only explains: it never adds or removes a request.
import ./catalog { Page }
import ./labels { Side }
import ./pictures { Picture }
import ./runs { Finding, Run }

pub table Skip | message: Str {
  opening      | "skipped opening"
  absent_leaf  | "leaf seems absent, but isn't recorded as lost"
  page         | "skipped"
}

// Pictures are given by their positions.
pub type Cause =
  | passed_over(Skip, after_shot: Size)
  | file_missing(shot: Size)
  | misnamed(shot: Size, suspects: List<Size>)
  | unknown

// Turning two leaves at once hides a back and the front that faces it. No way of turning hides
// just the two sides of one leaf, so that leaf wasn't in the book.
table skip_between(first: Side, last: Side) -> Skip {
  :back  | :front => :opening
  :front | :back  => :absent_leaf
  _      | _      => :page
}

fn pictures_by_shot(pictures: [Picture]) -> Map<Size, List<Size>> {
  var holders = Map<Size, List<Size>>()
  for at, picture in pictures {
    if picture.shot is some(shot) { holders.get_or_insert(shot, []).push(at) }
  }

  holders
}

// If the camera started counting again for the other side's run, that run has the same numbers.
fn is_from_other_run(picture: Picture, run: Run, pages: [Page], shots: [Set<Size>]) -> Bool {
  picture.subject is :page(page) and not run.takes(pages[page].label.side) and shots[page].size == 1
}

// Returns a cause for each page that no picture is named for, and none for the others.
pub fn explain(pages: [Page], pictures: [Picture]) -> List<Cause?> {
  shots = runs.shots_by_page(pages.size, pictures)
  findings = runs.trace_gaps(pages, shots)
  holders = pictures_by_shot(pictures)
  var causes: List<Cause?> = shots.map(named => if named.is_empty() { Cause.unknown } else { none })

  // Pages that were passed over together make one stretch, even if they were in separate runs.
  order = Run.both_sides.order(pages, shots)
  for stretch in order.chunks_by(page => findings[page]?.trace is some(:passed_after(_))) {
    skip = skip_between(pages[stretch[0]].label.side, pages[stretch[stretch.size - 1]].label.side)
    for page in stretch {
      finding = findings[page] else continue
      causes[page] = match finding.trace {
        :passed_after(shot) => :passed_over(skip, shot)
        :due_at(shot) => {
          suspects = (holders.get(shot) else []).filter(
            at => not is_from_other_run(pictures[at], finding.run, pages, shots)
          )
          if suspects.is_empty() { :file_missing(shot) } else { :misnamed(shot, suspects) }
        }
      }
    }
  }

  causes
}

// Notes on each suspect which page it may really be.
pub fn mark_suspects(edit pictures: [Picture], causes: [Cause?]) {
  claim every at, picture in old pictures {
    pictures[at] == Picture { ..picture, may_be: pictures[at].may_be }
  }

  for page, cause in causes {
    if cause is some(:misnamed(_, suspects)) {
      for at in suspects { pictures[at].may_be = page }
    }
  }
}
