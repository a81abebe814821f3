// Compares the camera's numbers with the order of the pages, to see what happened at each gap.
import ./catalog { Page }
import ./pictures { Picture }

// The ways of working through a book. Turning the pile over gives the backs in reverse.
pub type Run = both_sides | fronts | backs | backs_reversed

// Returns the pages that a run takes, in its order, out of those that were there to be shot.
pub fn Run.order(self, pages: [Page], is_there: fn(Size) -> Bool) -> List<Size> {
  var order = List<Size>()
  for at, page in pages {
    is_in_run = match self {
      :both_sides => true
      :fronts => page.label.side is :front
      :backs | :backs_reversed => page.label.side is :back
    }

    if is_in_run and is_there(at) { order.push(at) }
  }

  if self is :backs_reversed { order.reverse() }
  order
}

// What the numbers say of a page that has no picture.
pub type Trace =
  | due_at(shot: Size)        // The camera took one shot for each page of the gap.
  | passed_after(shot: Size)  // The camera took none: its next shot is beyond the gap.

// `support` counts the ends of the gap that are in step with `run`.
pub data Finding { run: Run, trace: Trace, support: Int }

// Returns the shot numbers that are named for each page. A bad picture still shows what was shot.
pub fn shots_by_page(page_count: Size, pictures: [Picture]) -> List<Set<Size>> {
  var shots = List.filled(page_count, Set<Size>())
  for picture in pictures {
    if picture.subject is :page(page) and picture.shot is some(shot) { shots[page].add(shot) }
  }

  shots
}

// Finds a shot of one page that's followed, `distance` numbers later, by a shot of another.
fn shot_leading_to(from: Set<Size>, to: Set<Size>, distance: Size) -> Size? {
  for shot in from {
    if Size.of(shot + distance) is some(later) and to.has(later) { return shot }
  }

  none
}

// Says whether the pages at `step` and `step + 1` of a run were shot one after the other.
fn is_in_step(order: [Size], shots: [Set<Size>], step: Int) -> Bool {
  0 <= step < order.size - 1
    and shot_leading_to(shots[order[step]], shots[order[step + 1]], 1) is not none
}

// Calls `found` for each page between two steps of a run, if the numbers fit exactly. They can fit
// by chance in a run that was never made, so the run has to go on in step beside the gap.
fn trace_gap(
  run: Run,
  order: [Size],
  shots: [Set<Size>],
  before: Size,
  after: Size,
  found: fn(Size, Finding),
) {
  support = Int(is_in_step(order, shots, before - 1)) + Int(is_in_step(order, shots, after))
  if support == 0 { return }

  from = shots[order[before]]
  to = shots[order[after]]
  if shot_leading_to(from, to, after - before) is some(shot) {
    for step in before + 1..after {
      found(order[step], Finding { run, trace: :due_at(shot + step - before), support })
    }
  } else if shot_leading_to(from, to, 1) is some(shot) {
    for step in before + 1..after {
      found(order[step], Finding { run, trace: :passed_after(shot), support })
    }
  }
}

// Returns the best supported finding for each page. Each gap is judged by its own neighbors, so a
// book may have been shot in several ways, and the camera may have started counting again.
pub fn trace_gaps(pages: [Page], shots: [Set<Size>]) -> List<Finding?> {
  var best = List<Finding?>.filled(pages.size, none)
  for run in Run.all {
    order = run.order(pages, at => not pages[at].is_lost or not shots[at].is_empty())
    var last_shot: Size? = none
    for step, page in order {
      if shots[page].is_empty() { continue }
      if last_shot is some(before) and before + 1 < step {
        trace_gap(run, order, shots, before, step, (missing, finding) => {
          if finding.support > (best[missing]?.support else 0) { best[missing] = finding }
        })
      }

      last_shot = step
    }
  }

  best
}
