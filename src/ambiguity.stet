// Settles a label that can mean two of a book's pages, as iv can mean i-v or iv-r.
import ./catalog { Page }
import ./labels
import ./pictures { Picture }
import ./runs { Run }

// Says whether the folder always writes the side on its Roman fronts, as in iir.
fn writes_side_on_roman_fronts(pages: [Page], found: [Picture]) -> Bool {
  var has_side = false
  for picture in found {
    :page(at) = picture.subject else continue
    label = pages[at].label
    if label.leaf.numbering is not :roman or label.side is :back { continue }
    if labels.parse_leaf(picture.label) is not none { return false }
    has_side = true
  }

  has_side
}

// Takes two positions in a list of whole leaves' pages, and says whether some run would shoot
// `next` straight after `step`.
fn can_follow(step: Size, next: Size) -> Bool {
  side: labels.Side = if step == front_of(step) { :front } else { :back }
  Run.all.any(run => run.takes(side) and next == step + run.stride)
}

// Several files may have one shot number, if the camera saves two formats or counted again.
data Sighting { visit: Size, shot: Int, page: Size }

fn sighting_of(picture: Picture) -> Sighting? {
  :page(page) = picture.subject else return none
  Sighting { visit: picture.visit, shot: picture.order(), page }
}

// The shots whose labels have just one meaning, and the leaves that lie between them. `kept` is the
// leaves that aren't lost, and `turned_up` is the lost ones that each visit has a picture of. Both
// are sorted, and give a leaf by the position of its front.
data SureShots { sightings: Set<Sighting>, kept: List<Size>, turned_up: Map<Size, List<Size>> }

fn front_of(page: Size) -> Size { page - page % 2 }

fn SureShots.new(pages: [Page], found: [Picture]) -> SureShots {
  sightings = Set.of(found.filter_map(sighting_of))
  var kept = List<Size>(), turned_up = Map<Size, List<Size>>()
  for front in 0..pages.size by 2 {
    if not pages[front].is_lost { kept.push(front) }
  }

  for Sighting { visit, page, .. } in sightings {
    if pages[page].is_lost { turned_up.get_or_insert(visit, []).push(front_of(page)) }
  }

  for _, edit leaves in turned_up {
    leaves.sort()
    leaves.dedup()
  }

  SureShots { sightings, kept, turned_up }
}

// Returns the part of a sorted list that has the nearest leaves before and after this one.
fn leaves_near(leaf: Size, leaves: [Size]) -> [Size] {
  at = leaves.partition_point(other => other < leaf)
  leaves[max(at - 1, 0)..].first_items(3)
}

// Returns the pages of this page's leaf, and of at least the one on each side, as the visit met
// them. It passed over any other lost leaf that it has no picture of.
fn SureShots.pages_near(self, visit: Size, page: Size) -> List<Size> {
  leaf = front_of(page)
  var leaves: List<Size> = [leaf]
  leaves.extend(leaves_near(leaf, @kept))
  if @turned_up.get(visit) is some(lost) { leaves.extend(leaves_near(leaf, lost)) }
  leaves.sort()
  leaves.dedup()
  leaves.flat_map(front => [front, front + 1])
}

// Counts how many of the two shot numbers beside this one in its visit agree that it shows `page`.
fn SureShots.votes_for(self, visit: Size, shot: Int, page: Size) -> Int {
  near = @pages_near(visit, page)
  own = near.find(page) else panic("a page is near itself")
  var before = false, after = false
  for step, other in near {
    if can_follow(step, own) and @sightings.has(Sighting { visit, shot: shot - 1, page: other }) {
      before = true
    }

    if can_follow(own, step) and @sightings.has(Sighting { visit, shot: shot + 1, page: other }) {
      after = true
    }
  }

  Int(before) + Int(after)
}

// `could_mean` is the page that the label wasn't taken for, if the choice is a guess.
pub data Choice { page: Size, could_mean: Size? = none }

// Takes the page that has more votes than any other, if there is one.
fn SureShots.choose(self, picture: Picture, readings: [Size]) -> Choice? {
  claim if result is some(choice) { readings.has(choice.page) }

  votes = readings.map(page => @votes_for(picture.visit, picture.order(), page))
  best = try votes.find_max_by(count => count)
  if votes.count(count => count == votes[best]) > 1 { return none }
  page = readings[best]
  Choice { page, could_mean: readings.first_where(other => other != page) }
}

// How one folder's labels are settled. Where every Roman front has its side written, iv is a back.
pub type Rule = always_back | by_neighbors(SureShots)

// Only the labels that have just one meaning count, so one guess can't lead to another.
pub fn rule_for(pages: [Page], found: [Picture]) -> Rule {
  if writes_side_on_roman_fronts(pages, found) { return :always_back }
  :by_neighbors(SureShots(pages, found))
}

// Chooses among the pages that a picture's label can mean, or returns none if there's a tie.
pub fn Rule.choose(self, picture: Picture, readings: [Size], pages: [Page]) -> Choice? {
  claim if result is some(choice) { readings.has(choice.page) }

  match self {
    :always_back => {
      [page] = readings.filter(page => pages[page].label.side is :back) else return none
      Choice { page }
    }
    :by_neighbors(sure) => sure.choose(picture, readings)
  }
}
