// Compares the camera's numbers with the order of the pages, to see what happened at each gap.
import ./catalog { Page }
import ./labels { Side }
import ./pictures { Picture }

// The ways of working through a book. Turning the pile over gives the backs in reverse.
pub type Run = both_sides | fronts | backs | backs_reversed

pub fn Run.takes(self, side: Side) -> Bool {
  match self {
    :both_sides => true
    :fronts => side is :front
    :backs | :backs_reversed => side is :back
  }
}

// Returns the pages that a run takes, in its order. A lost page leaves no gap in it.
pub fn Run.order(self, pages: [Page], shots: [Set<Size>]) -> List<Size> {
  var order = List<Size>()
  for at, page in pages {
    is_there = not page.is_lost or not shots[at].is_empty()
    if is_there and @takes(page.label.side) { order.push(at) }
  }

  if self is :backs_reversed { order.reverse() }
  order
}

// What the numbers say of a page that has no picture.
pub type Trace =
  | due_at(shot: Size)        // The camera took one shot for each page of the gap.
  | passed_after(shot: Size)  // The camera took none: its next shot is beyond the gap.

// `support` counts the ends of the gap that are in step with `run`.
pub data Finding { run: Run, trace: Trace, support: Int }

// Returns the shot numbers that are named for each page. A bad picture still shows what was shot.
pub fn shots_by_page(page_count: Size, pictures: [Picture]) -> List<Set<Size>> {
  var shots = List.filled(page_count, Set<Size>())
  for picture in pictures {
    if picture.subject is :page(page) and picture.shot is some(shot) { shots[page].add(shot) }
  }

  shots
}

fn has_shot(shots: Set<Size>, number: Int) -> Bool {
  Size.of(number) is some(shot) and shots.has(shot)
}

// Says whether the run goes on from this shot of the page at `step`, past any immediate retakes, to
// the page beside it. `direction` is 1 or -1.
fn goes_on(order: [Size], shots: [Set<Size>], step: Size, shot: Int, direction: Int) -> Bool {
  neighbor = order.get(step + direction) else return false
  var number = shot
  while has_shot(shots[order[step]], number) { number += direction }
  has_shot(shots[neighbor], number)
}

// Calls `found` for each page between two steps of a run, if the numbers fit exactly. They can fit
// by chance in a run that was never made, so the run has to go on beside the gap.
fn trace_gap(
  run: Run,
  order: [Size],
  shots: [Set<Size>],
  before: Size,
  after: Size,
  found: fn(Size, Finding),
) {
  for distance in [after - before, 1] {
    for shot in shots[order[before]] {
      if not has_shot(shots[order[after]], shot + distance) { continue }
      support = Int(goes_on(order, shots, before, shot, -1))
        + Int(goes_on(order, shots, after, shot + distance, 1))
      if support == 0 { continue }

      for step in before + 1..after {
        trace: Trace = if distance == 1 {
          :passed_after(shot)
        } else {
          :due_at(shot + step - before)
        }

        found(order[step], Finding { run, trace, support })
      }

      return
    }
  }
}

// Returns the best supported finding for each page. Each gap is judged by its own neighbors, so a
// book may have been shot in several ways, and the camera may have started counting again.
pub fn trace_gaps(pages: [Page], shots: [Set<Size>]) -> List<Finding?> {
  var best = List<Finding?>.filled(pages.size, none)
  for run in Run.all {
    order = run.order(pages, shots)
    var last_shot: Size? = none
    for step, page in order {
      if shots[page].is_empty() { continue }
      if last_shot is some(before) and before + 1 < step {
        trace_gap(run, order, shots, before, step, (missing, finding) => {
          if finding.support > (best[missing]?.support else 0) { best[missing] = finding }
        })
      }

      last_shot = step
    }
  }

  best
}
