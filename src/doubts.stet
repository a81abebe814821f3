// A doubt says that a picture may really show another page. It helps to decide which picture is
// placed, since one that's in doubt gives way to any that isn't.
import ./catalog { Page }
import ./pictures { Picture }
import ./runs { Run, Slot }

// Which search raised a doubt. Strays are only looked for in a visit's first fit. If a picture is
// doubted more than once, its note names the page whose grounds have the most weight.
pub table Grounds | weight: Int {
  stray           | 1
  first_fit       | 2
  second_fit      | 3
}

// The picture may really show the page. Both are given by their positions.
pub data Doubt { picture: Size, page: Size, grounds: Grounds }

pub spec fn has_doubt(doubts: [Doubt], picture: Int, page: Int) -> Bool {
  any doubt in doubts { doubt.picture == picture and doubt.page == page }
}

// In some run, the picture has the very shot number that was due to
// the page, which is wanted. This doesn't touch the one shot of a page that the run doesn't take.
pub spec fn is_suspect(picture: Picture, page: Int, slots: [Slot], shots: [Set<Size>]) -> Bool {
  opaque
  0 <= page < slots.size and slots[page].is_wanted and picture.shot is some(shot) and any run: Run {
    in_step = runs.shots_in_step(slots, shots)
    runs.was_due(run.order(slots, shots), shots, in_step, page, shot, must_be_enclosed: false)
      and not (picture.subject is :page(own)
        and own < slots.size
        and own < shots.size
        and shots[own].size == 1
        and not run.takes(slots[own].side))
  }
}

// It has that number in an enclosed gap in a run of just the other side,
// and no page of its own side has the number before or after.
pub spec fn is_stray(picture: Picture, page: Int, slots: [Slot], shots: [Set<Size>]) -> Bool {
  opaque
  0 <= page < slots.size
    and slots[page].is_wanted
    and picture.shot is some(shot)
    and picture.subject is :page(own)
    and own < slots.size
    and (any run: Run {
      in_step = runs.shots_in_step(slots, shots)
      runs.was_due(run.order(slots, shots), shots, in_step, page, shot, must_be_enclosed: true)
        and not run.takes(slots[own].side)
    })
    and every other, taken in shots {
      if other < slots.size and slots[other].side == slots[own].side {
        every number in taken { number != shot - 1 and number != shot + 1 }
      }
    }
}

pub spec fn Grounds.hold(
  self,
  picture: Picture,
  page: Int,
  slots: [Slot],
  shots: [Set<Size>],
) -> Bool {
  match self {
    :stray => is_stray(picture, page, slots, shots)
    :first_fit | :second_fit => is_suspect(picture, page, slots, shots)
  }
}

// The doubt's grounds hold for the numbers of the picture's own visit, in the fit that they name.
pub spec fn Doubt.is_founded(self, pages: [Page], pictures: [Picture]) -> Bool {
  opaque
  if @picture >= pictures.size { return false }
  picture = pictures[@picture]
  visit = picture.visit
  runs.shots_by_page(pages.size, pictures, visit) returns _
    and runs.whole_book(pages) returns _
    and runs.still_to_fetch(pages, pictures, visit) returns _
    and @grounds.hold(
      picture,
      @page,
      if @grounds is :second_fit {
        runs.still_to_fetch(pages, pictures, visit)
      } else {
        runs.whole_book(pages)
      },
      runs.shots_by_page(pages.size, pictures, visit),
    )
}

pub spec fn is_between(page: Int, one: Int, other: Int) -> Bool {
  one < page < other or other < page < one
}

// Whatever the runs, a doubt needs a page that's wanted, and that had no shot when the camera went
// from one side of it to the other, taking this picture on the way. So the last shot of all is
// never doubted.
pub proof fn doubt_needs_a_gap(
  grounds: Grounds,
  picture: Picture,
  page: Size,
  slots: [Slot],
  shots: [Set<Size>],
) {
  require shots.size == slots.size
  require grounds.hold(picture, page, slots, shots)
  claim page < slots.size and slots[page].is_wanted
  claim any from in 0..shots.size {
    any to in 0..shots.size {
      is_between(page, from, to)
        and (any first in shots[from] { first < picture.order() })
        and any last in shots[to] {
          last > picture.order() and every rescan in shots[page] { rescan > last }
        }
    }
  }
}

// Between doubts of equal weight, the later page wins.
fn Doubt.outweighs(self, other: Doubt) -> Bool {
  (@grounds.weight, @page) > (other.grounds.weight, other.page)
}

// The doubt is one of the picture's, and no other has more weight, or as much and a later page.
spec fn is_weightiest(doubt: Doubt, picture: Int, doubts: [Doubt]) -> Bool {
  doubt.picture == picture and doubts.has(doubt) and every other in doubts {
    if other.picture == picture {
      (doubt.grounds.weight, doubt.page) >= (other.grounds.weight, other.page)
    }
  }
}

// Returns the doubt that counts for each picture.
fn weightiest(picture_count: Size, doubts: [Doubt]) -> List<Doubt?> {
  claim result.size == picture_count
  claim every at, choice in result {
    if choice is some(doubt) { is_weightiest(doubt, at, doubts) }
  }

  claim every doubt in doubts {
    doubt.picture < picture_count and result[doubt.picture] is not none
  }

  var kept = List<Doubt?>.filled(picture_count, none)
  for doubt in doubts {
    if kept[doubt.picture] is some(held) and held.outweighs(doubt) { continue }
    kept[doubt.picture] = doubt
  }

  kept
}

// Notes on each doubted picture which page it may really be.
pub fn note_on(edit pictures: [Picture], doubts: [Doubt]) {
  claim pictures.size == (old pictures).size
  claim every at, picture in old pictures {
    pictures[at] == Picture { ..picture, may_be: pictures[at].may_be }
  }

  // Just the doubted pictures change, and each gets the page of its weightiest doubt.
  claim every at, picture in pictures {
    if any doubt in doubts { doubt.picture == at } {
      any doubt in doubts {
        is_weightiest(doubt, at, doubts) and picture.may_be == doubt.page
      }
    } else {
      picture.may_be == (old pictures)[at].may_be
    }
  }

  for at, choice in weightiest(pictures.size, doubts) {
    if choice is some(doubt) { pictures[at].may_be = doubt.page }
  }
}
