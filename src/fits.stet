// Fits one visit's shot numbers to its gaps, as if there were no other visit, and finds the
// pictures that were shot when another page was due. Pictures are given by their positions.
import ./doubts { Doubt, Grounds }
import ./pictures { Picture }
import ./runs { Finding, Run, Slot, Trace }

// `holders` lists the visit's pictures under their shot numbers.
spec fn is_index(holders: Map<Size, List<Size>>, pictures: [Picture], visit: Size) -> Bool {
  (every shot, own in holders {
    every at in own {
      at < pictures.size and pictures[at].visit == visit and pictures[at].shot == shot
    }
  })
    and every at, picture in pictures {
      if picture.visit == visit and picture.shot is some(shot) {
        holders.get(shot) is some(own) and own.has(at)
      }
    }
}

fn pictures_by_shot(pictures: [Picture], visit: Size) -> Map<Size, List<Size>> {
  claim is_index(result, pictures, visit)

  var holders = Map<Size, List<Size>>()
  for at, picture in pictures {
    if picture.visit != visit { continue }
    if picture.shot is some(shot) { holders.get_or_insert(shot, []).push(at) }
  }

  holders
}

// `slots`, `shots` and `findings` have an item for each page.
pub type Fitting {
  pub readonly slots: List<Slot>,
  pub readonly pictures: [Picture],
  pub readonly visit: Size,
  pub readonly shots: List<Set<Size>>,
  in_step: Set<(Size, Int)>,
  findings: List<List<Finding>>,
  holders: Map<Size, List<Size>>,
}
  claim @findings.size == @slots.size and is_index(@holders, @pictures, @visit)
  claim identical(@shots, runs.shots_by_page(@slots.size, @pictures, @visit))
  claim identical(@in_step, runs.shots_in_step(@slots, @shots))
  claim runs.are_founded(@findings, @slots, @shots, @in_step)

pub fn Fitting.new(take slots: List<Slot>, pictures: [Picture], visit: Size) -> Fitting {
  shots = runs.shots_by_page(slots.size, pictures, visit)
  in_step = runs.shots_in_step(slots, shots)
  findings = runs.trace_gaps(slots, shots, in_step)
  holders = pictures_by_shot(pictures, visit)
  Fitting { slots, pictures, visit, shots, in_step, findings, holders }
}

fn Fitting.is_named_for_other_side(self, at: Size, run: Run) -> Bool {
  @pictures[at].subject is :page(page) and not run.takes(@slots[page].side)
}

// If the camera started counting again for the other side's run, that run has the same numbers.
// A picture of that side belongs to it if its page has no other shot, or if it's in step there.
fn Fitting.is_from_other_run(self, at: Size, run: Run) -> Bool {
  picture = @pictures[at]
  picture.subject is :page(page)
    and not run.takes(@slots[page].side)
    and (@shots[page].size == 1 or @in_step.has((page, picture.order())))
}

// Returns the pictures that have the number which a finding says was due to its page.
fn Fitting.suspects_in(self, finding: Finding) -> List<Size> {
  :due_at(shot) = finding.trace else return []
  (@holders.get(shot) else []).filter(at => not @is_from_other_run(at, finding.run))
}

// Returns the pictures that may really show a page, by the findings that explain it best.
pub fn Fitting.suspects(self, page: Size) -> List<Size> {
  claim every at in result {
    at < @pictures.size
      and @pictures[at].visit == @visit
      and doubts.is_suspect(@pictures[at], page, @slots, @shots)
  }

  claim if @slots[page].is_wanted {
    every finding in runs.best_of(@findings[page]) {
      every at in @suspects_in(finding) { result.has(at) }
    }
  }

  // A page that isn't wanted but was shot later has its place in a gap, but is no cause for doubt.
  if not @slots[page].is_wanted { return [] }
  runs.best_of(@findings[page]).flat_map(finding => @suspects_in(finding))
}

// Returns the pictures with this number that are named for a side that the run doesn't take, unless
// a number beside it has one too. They're strays, since they can't be from a run of their own side.
fn Fitting.strays_at(self, shot: Size, run: Run) -> List<Size> {
  claim every at in result {
    (@holders.get(shot) is some(own) and own.has(at))
      and at < @pictures.size
      and @pictures[at].subject is :page(page)
      and page < @slots.size
      and not run.takes(@slots[page].side)
  }

  claim result.is_empty() or every number, beside in @holders {
    if number - shot is 1 | -1 {
      every at in beside { not @is_named_for_other_side(at, run) }
    }
  }

  for number in [shot - 1, shot + 1] {
    beside = @holders.get(Size.of(number) else continue) else continue
    if beside.any(at => @is_named_for_other_side(at, run)) { return [] }
  }

  (@holders.get(shot) else []).filter(at => @is_named_for_other_side(at, run))
}

// Returns the strays that were due to a page. One counts even if another run goes on further.
fn Fitting.strays(self, page: Size) -> List<Size> {
  claim every at in result {
    at < @pictures.size
      and @pictures[at].visit == @visit
      and doubts.is_stray(@pictures[at], page, @slots, @shots)
  }

  if not @slots[page].is_wanted { return [] }
  var strays = List<Size>()
  for finding in @findings[page] {
    if finding.fit.is_enclosed and finding.trace is :due_at(shot) {
      strays.append(@strays_at(shot, finding.run))
    }
  }

  strays
}

// Returns a doubt for each stray, or for each suspect, as the grounds say.
pub fn Fitting.doubts(self, grounds: Grounds) -> List<Doubt> {
  claim every doubt in result {
    doubt.grounds == grounds
      and doubt.picture < @pictures.size
      and @pictures[doubt.picture].visit == @visit
      and grounds.hold(@pictures[doubt.picture], doubt.page, @slots, @shots)
  }

  claim grounds is :stray or every page in 0..@slots.size {
    @suspects(page) returns _ and every at in @suspects(page) { doubts.has_doubt(result, at, page) }
  }

  var found = List<Doubt>()
  for page in 0..@slots.size {
    named = if grounds is :stray { @strays(page) } else { @suspects(page) }
    for picture in named { found.push(Doubt { picture, page, grounds }) }
  }

  found
}

// What a visit's numbers say of a page, and the pictures that have any number that was due to it.
pub data Clue { visit: Size, trace: Trace, suspects: List<Size> }

// Returns the best explanation of a wanted page that the visit missed.
pub fn Fitting.clue(self, page: Size) -> Clue? {
  claim if result is some(clue) and @suspects(page) returns named {
    every at in clue.suspects { named.has(at) }
  }

  if not @slots[page].is_wanted { return none }
  [best, ..] = runs.best_of(@findings[page]) else return none
  Clue { visit: @visit, trace: best.trace, suspects: @suspects_in(best) }
}
