// Compares the camera's numbers with the order of the pages, to see what happened at each gap.
import ./catalog { Page }
import ./labels { Side }
import ./pictures { Picture }
import ./placement

// The ways of working through a book. Turning the pile over gives the backs in reverse.
// `stride` is how many pages on each shot is from the one before.
pub table Run    | stride: Int {
  both_sides     | 1
  fronts         | 2
  backs          | 2
  backs_reversed | -2
}

pub fn Run.takes(self, side: Side) -> Bool {
  claim result == (self is :both_sides or (self is :fronts) == (side is :front))

  match self {
    :both_sides => true
    :fronts => side is :front
    :backs | :backs_reversed => side is :back
  }
}

// A page as a visit meets it. Passing over one that isn't wanted leaves no gap.
pub data Slot { side: Side, is_wanted: Bool }

// Returns a slot for each page, for a visit that sets out to shoot all that aren't lost.
pub fn whole_book(pages: [Page]) -> List<Slot> {
  claim result.size == pages.size
  claim every at, page in pages {
    result[at].side == page.label.side and result[at].is_wanted == not page.is_lost
  }

  pages.map(page => Slot { side: page.label.side, is_wanted: not page.is_lost })
}

// Returns them for a visit that works through the list of pages to fetch. It doesn't want a page
// that has a usable picture from an earlier visit.
pub fn still_to_fetch(pages: [Page], pictures: [Picture], visit: Size) -> List<Slot> {
  claim result.size == pages.size
  claim every at, page in pages {
    result[at].side == page.label.side
      and result[at].is_wanted
        == (not page.is_lost and not any picture in pictures {
          picture.visit < visit and placement.can_stand_for(picture, at)
        })
  }

  var slots = whole_book(pages)
  for picture in pictures {
    if picture.visit < visit and placement.usable_page(picture) is some(page) {
      slots[page].is_wanted = false
    }
  }

  slots
}

// Returns the pages that a run takes, in its order.
pub fn Run.order(self, slots: [Slot], shots: [Set<Size>]) -> List<Size> {
  claim every at in result { at < slots.size }
  claim every at, slot in slots {
    result.has(at) == (@takes(slot.side) and (slot.is_wanted or not shots[at].is_empty()))
  }

  claim every later in 0..result.size {
    every earlier in 0..later {
      if self is :backs_reversed {
        result[earlier] > result[later]
      } else {
        result[earlier] < result[later]
      }
    }
  }

  var order = List<Size>()
  for at, slot in slots {
    is_there = slot.is_wanted or not shots[at].is_empty()
    if is_there and @takes(slot.side) { order.push(at) }
  }

  if self is :backs_reversed { order.reverse() }
  order
}

// What the numbers say of a page that has no picture, or only later ones.
pub type Trace =
  | due_at(shot: Size)        // The camera took one shot for each page of the gap.
  | passed_after(shot: Size)  // The camera took none: its next shot is beyond the gap.

// Numbers that fit a gap. `shot` is the last before it, `last` ends it, and `first_rescan` is the
// earliest that its pages have had since. `is_passed` says that the camera took none for them.
// `support` is how far the run goes on from both ends of the gap. If fronts and backs were each
// counted from the same number, they look like one run of both sides, but only for a page or two.
// `is_enclosed` says that at each end, the run goes on or has no further page.
pub data Fit {
  shot: Size,
  last: Int,
  first_rescan: Int,
  is_passed: Bool,
  support: Int,
  is_enclosed: Bool,
}

pub data Finding { run: Run, trace: Trace, fit: Fit }

// Returns the shot numbers that are named for each page in one visit. A bad picture still shows
// what was shot.
pub fn shots_by_page(page_count: Size, pictures: [Picture], visit: Size) -> List<Set<Size>> {
  claim result.size == page_count
  claim every page, named in result {
    every shot: Size {
      named.has(shot) == any picture in pictures {
        picture.subject is :page(at)
          and at == page
          and picture.visit == visit
          and picture.shot == shot
      }
    }
  }

  var shots = List.filled(page_count, Set<Size>())
  for picture in pictures {
    if picture.visit != visit { continue }
    if picture.subject is :page(page) and picture.shot is some(shot) { shots[page].add(shot) }
  }

  shots
}

fn has_shot(shots: Set<Size>, number: Int) -> Bool {
  Size.of(number) is some(shot) and shots.has(shot)
}

// Some page of the run at `step` has this shot.
spec fn is_shot_at(order: [Size], shots: [Set<Size>], step: Int, shot: Int) -> Bool {
  0 <= step < order.size
    and order[step] < shots.size
    and any named in shots[order[step]] { named == shot }
}

// The shots from this one to one of the next page in `direction` are all retakes of its own page.
spec fn leads_on(order: [Size], shots: [Set<Size>], step: Int, shot: Int, direction: Int) -> Bool {
  opaque
  any next: Size {
    is_shot_at(order, shots, step + direction, next)
      and (if direction > 0 { next > shot } else { next < shot })
      and every number in min(shot, next) + 1..max(shot, next) {
        is_shot_at(order, shots, step, number)
      }
  }
}

// The camera took one shot for each page between these steps, from `shot` at the first of them on,
// and the run goes on beside the gap.
spec fn is_exact_fit(
  order: [Size],
  shots: [Set<Size>],
  before: Int,
  after: Int,
  shot: Int,
) -> Bool {
  opaque
  last = shot + after - before
  is_shot_at(order, shots, before, shot)
    and is_shot_at(order, shots, after, last)
    and (leads_on(order, shots, before, shot, -1) or leads_on(order, shots, after, last, 1))
}

// At each end of that gap, the run goes on or has no further page.
spec fn encloses(order: [Size], shots: [Set<Size>], before: Int, after: Int, shot: Int) -> Bool {
  opaque
  (before == 0 or leads_on(order, shots, before, shot, -1))
    and (after == order.size - 1 or leads_on(order, shots, after, shot + after - before, 1))
}

// The page has no shots, or only rescans from after `last`. One that a run of just its own side
// passes through was shot in its turn, however late that was.
spec fn is_missed(page: Size, shots: [Set<Size>], in_step: Set<(Size, Int)>, last: Int) -> Bool {
  page < shots.size and every shot in shots[page] { shot > last and not in_step.has((page, shot)) }
}

// The page is in a gap that the numbers fit exactly, and this is the shot that falls to it.
pub spec fn was_due(
  order: [Size],
  shots: [Set<Size>],
  in_step: Set<(Size, Int)>,
  page: Int,
  shot: Int,
  must_be_enclosed: Bool,
) -> Bool {
  opaque
  any after in 0..order.size {
    any step in 0..after {
      order[step] == page and any before in 0..step {
        is_exact_fit(order, shots, before, after, shot - (step - before))
          and (not must_be_enclosed
            or encloses(order, shots, before, after, shot - (step - before)))
          and every inside in before + 1..after {
            is_missed(order[inside], shots, in_step, shot + after - step)
          }
      }
    }
  }
}

// Returns the shot with which the run goes on from this one, past any immediate retakes of the page
// at `step`, to the page beside it. `direction` is 1 or -1.
fn next_shot(order: [Size], shots: [Set<Size>], step: Int, shot: Int, direction: Int) -> Int? {
  claim if result is not none and direction is 1 | -1 and is_shot_at(order, shots, step, shot) {
    leads_on(order, shots, step, shot, direction)
  }

  neighbor = try order.get(step + direction)
  var number = shot
  while has_shot(shots[order[step]], number) {
    invariant if direction == 1 {
      number >= shot and every passed in shot..number { is_shot_at(order, shots, step, passed) }
    }

    invariant if direction == -1 {
      number <= shot
        and every passed in number + 1..shot + 1 { is_shot_at(order, shots, step, passed) }
    }

    number += direction
  }

  if has_shot(shots[neighbor], number) { number } else { none }
}

// Counts the pages that the run goes on to without a break. Reaching its end counts as one more, so
// that a gap near the end isn't at a disadvantage.
fn reach(order: [Size], shots: [Set<Size>], step: Int, shot: Int, direction: Int) -> Int {
  var at = step, number = shot
  while next_shot(order, shots, at, number, direction) is some(next) {
    at += direction
    number = next
  }

  (at - step).abs() + Int(order.get(at + direction) is none)
}

// Returns the pages and shots that a run of just one side passes through without a break.
pub fn shots_in_step(slots: [Slot], shots: [Set<Size>]) -> Set<(Size, Int)> {
  var found = Set<(Size, Int)>()
  for run in [Run.fronts, :backs, :backs_reversed] {
    order = run.order(slots, shots)
    for step, page in order {
      for first in shots[page] {
        // A shot and its immediate retakes are judged together.
        if has_shot(shots[page], first - 1) { continue }
        has_break = [-1, 1].any(direction => {
          0 <= step + direction < order.size
            and next_shot(order, shots, step, first, direction) is none
        })

        if has_break { continue }
        var shot: Int = first
        while has_shot(shots[page], shot) {
          found.add((page, shot))
          shot += 1
        }
      }
    }
  }

  found
}

// This stands for the first shot of a page that has none.
const no_shot = Int.max_value()

// No shot number is below this, so it stands for a page that was shot in its turn.
const never_missed = 0

// Returns the shot number below which a page counts as missed.
fn missed_until(page: Size, shots: [Set<Size>], in_step: Set<(Size, Int)>) -> Int {
  claim every last in 0..result { is_missed(page, shots, in_step, last) }

  var first = no_shot
  for shot in shots[page] {
    if in_step.has((page, shot)) { return never_missed }
    first = min(first, shot)
  }

  first
}

// Two steps of a run. The pages between them were all missed until `first_rescan`.
data Gap { before: Size, after: Size, first_rescan: Int }

// Takes the shot until which each step was missed, and returns the pairs of steps that were both
// shot before any between them. A gap comes after those that its own rescans leave inside it.
fn find_gaps(until: [Int]) -> List<Gap> {
  claim every gap in result {
    gap.before < gap.after < until.size
      and every step in gap.before + 1..gap.after { until[step] >= gap.first_rescan }
  }

  // `earlier` leads from each step to the nearest before it that wasn't shot later, or to -1.
  var gaps = List<Gap>(), earlier = List<Int>()
  for after, own in until {
    invariant earlier.size == after and every step, nearest in earlier {
      -1 <= nearest < step and every between in nearest + 1..step { until[between] > until[step] }
    }

    var before = after - 1, first_rescan = no_shot
    while before >= 0 and until[before] > own {
      invariant -1 <= before < after
        and every step in before + 1..after { until[step] >= first_rescan and until[step] > own }

      first_rescan = min(first_rescan, until[before])
      before = earlier[before]
      if before >= 0 and until[before] != no_shot { gaps.push(Gap { before, after, first_rescan }) }
    }

    earlier.push(before)
  }

  gaps
}

// Looks for numbers that fit a gap exactly. They can fit by chance in a run that was never made, so
// the run has to go on beside the gap.
fn fit_gap(order: [Size], shots: [Set<Size>], gap: Gap) -> Fit? {
  claim if result is some(fit) and not fit.is_passed {
    is_exact_fit(order, shots, gap.before, gap.after, fit.shot)
      and fit.shot + gap.after - gap.before < gap.first_rescan
      and (not fit.is_enclosed or encloses(order, shots, gap.before, gap.after, fit.shot))
  }

  Gap { before, after, first_rescan } = gap
  for is_passed in [false, true] {
    // A rescanned page only counts as part of a gap that had one shot for each page.
    if is_passed and first_rescan != no_shot { break }
    distance = if is_passed { 1 } else { after - before }
    for shot in shots[order[before]] {
      last = shot + distance
      if last >= first_rescan or not has_shot(shots[order[after]], last) { continue }
      goes_back = next_shot(order, shots, before, shot, -1) is not none
      goes_on = next_shot(order, shots, after, last, 1) is not none
      if not goes_back and not goes_on { continue }

      support = reach(order, shots, before, shot, -1) + reach(order, shots, after, last, 1)
      is_enclosed = (goes_back or before == 0) and (goes_on or after == order.size - 1)
      return Fit { shot, last, first_rescan, is_passed, support, is_enclosed }
    }
  }

  none
}

// Says whether a gap was left while an earlier one was being scanned again, so that both can be
// true.
fn Fit.is_among_rescans_of(self, earlier: Fit) -> Bool {
  @shot > earlier.last and @last >= earlier.first_rescan
}

// Takes a page's findings in the order of their gaps. Returns the widest in the run that goes on
// furthest, and then any that show a further slip among the rescans.
pub fn best_of(findings: [Finding]) -> List<Finding> {
  claim every finding in result { findings.has(finding) }

  var kept = List<Finding>(), rest = copy findings
  while rest.max_by(finding => finding.fit.support)?.run is some(run) {
    for _, finding in reverse findings {
      if finding.run != run { continue }
      if kept.last() is some(held) and not finding.fit.is_among_rescans_of(held.fit) { continue }
      kept.push(finding)
    }

    rest.retain(finding => finding.run != run)
  }

  kept
}

// Each finding that a page was due is borne out by the numbers in the run that it names.
pub spec fn are_founded(
  findings: [List<Finding>],
  slots: [Slot],
  shots: [Set<Size>],
  in_step: Set<(Size, Int)>,
) -> Bool {
  every page, own in findings {
    every finding in own {
      if finding.trace is :due_at(shot) {
        was_due(
          finding.run.order(slots, shots),
          shots,
          in_step,
          page,
          shot,
          finding.fit.is_enclosed,
        )
      }
    }
  }
}

// Returns every run's findings for each page. Each gap is judged by its own neighbors, so a book
// may have been shot in several ways, and the camera may have started counting again.
pub fn trace_gaps(
  slots: [Slot],
  shots: [Set<Size>],
  in_step: Set<(Size, Int)>,
) -> List<List<Finding>> {
  claim result.size == slots.size and are_founded(result, slots, shots, in_step)

  var found = List.filled(slots.size, List<Finding>())
  for run in Run.all {
    invariant found.size == slots.size and are_founded(found, slots, shots, in_step)

    order = run.order(slots, shots)
    for gap in find_gaps(order.map(page => missed_until(page, shots, in_step))) {
      fit = fit_gap(order, shots, gap) else continue
      for step in gap.before + 1..gap.after {
        trace: Trace = if fit.is_passed {
          :passed_after(fit.shot)
        } else {
          :due_at(fit.shot + step - gap.before)
        }

        found[order[step]].push(Finding { run, trace, fit })
      }
    }
  }

  found
}
