// Plays visits to a book of six leaves, and compares the whole survey with a slow, plain model. The
// model fits numbers by taking one visit's files as if they were the only ones.
import ./catalog { Book }
import ./fits
import ./pictures { File, Picture }
import ./report
import ./runs
import ./survey { Survey }
import ./visits

pub type Move = shoot | retake | skip | lose_file | keep_label | swap_side | spoil | shoot_unchecked
pub type Moves = List<Move> where it.size <= 12
pub type Way = both_sides | one_side | backs_reversed | through_list
pub type Start = Int where 0 <= it <= 5
pub data Day { way: Way, start: Start, moves: Moves }
pub type Days = List<Day> where it.size <= 4

// A file that was played. `name` is its path without the visit's folder.
pub data Shot { day: Size, number: Size, page: Size, name: Text, is_usable: Bool }

// Their paths sort in another order than their names.
const folders: List<Text> = ["", "2026-03-02", "2026-03-02 b", "2026-04-20"]

pub fn Shot.path(self) -> Text {
  if @day == 0 { @name } else { "{folders[@day]}/{@name}" }
}

pub fn file_at(path: Str, shot: Shot) -> File {
  File { path, flaw: if shot.is_usable { none } else { :empty } }
}

fn has_earlier(shots: [Shot], day: Int, page: Int) -> Bool {
  shots.any(shot => shot.day < day and shot.page == page and shot.is_usable)
}

// Returns the files in the order of their visits and numbers.
pub fn play(book: Book, days: [Day]) -> List<Shot> {
  var shots = List<Shot>()
  for day, plan in days {
    all = List.filled_by(book.pages.size, page => page)
    due = match plan.way {
      :both_sides => all.filter(page => page >= plan.start)
      :one_side => all.filter(page => page % 2 == plan.start % 2)
      :backs_reversed => all.filter(page => page % 2 == 1).reversed()
      :through_list => all.filter(page => not has_earlier(shots, day, page))
    }

    var step = 0, number = 0, page = 0
    for move in plan.moves {
      if move is not :retake {
        next = due.get(step) else break
        step += 1
        if move is :skip { continue }
        if move is not :keep_label { page = next }
        if move is :swap_side { page = next ^ 1 }
      }

      number += 1
      if move is :lose_file { continue }
      extension = if move is :shoot_unchecked { "raf" } else { "jpg" }
      name = "{number}_{book.pages[page].label}.{extension}"
      shots.push(Shot { day, number, page, name, is_usable: move is not :spoil })
    }
  }

  shots
}

fn pictures_of(book: Book, own: [Shot]) -> List<Picture> {
  pictures.identify(book, own.map(shot => file_at(shot.name, shot)))
}

fn slots_of(book: Book, shots: [Shot], day: Int, is_second: Bool) -> List<runs.Slot> {
  List.filled_by(book.pages.size, page => runs.Slot {
    side: book.pages[page].label.side,
    is_wanted: not book.pages[page].is_lost and not (is_second and has_earlier(shots, day, page)),
  })
}

// Each list has an item for each page. Pictures are given by their positions among that day's.
data Fitted { suspects: List<List<Size>>, clues: List<fits.Clue?> }

fn fit(book: Book, shots: [Shot], day: Int, is_second: Bool) -> Fitted {
  own = pictures_of(book, shots.filter(shot => shot.day == day))
  fitting = fits.Fitting(slots_of(book, shots, day, is_second), own, 0)
  Fitted {
    suspects: List.filled_by(book.pages.size, page => fitting.suspects(page)),
    clues: List.filled_by(book.pages.size, page => fitting.clue(page)),
  }
}

// Past any retakes of the page at `step`, the next shot is of the next page in `direction`.
fn goes_on(own: [Shot], order: [Size], step: Int, number: Int, direction: Int) -> Bool {
  page = own.first_where(shot => shot.number == number + direction)?.page else return false
  if page == order[step] {
    return goes_on(own, order, step, number + direction, direction)
  }

  order.get(step + direction) == page
}

// Returns the page that a shot was due to, if it's a lone one inside a run of the other side.
fn model_other_side(book: Book, shots: [Shot], shot: Shot) -> Size? {
  own = shots.filter(other => other.day == shot.day)
  if own.any(other => other.page % 2 == shot.page % 2 and other.number - shot.number is 1 | -1) {
    return none
  }

  taken = runs.shots_by_page(book.pages.size, pictures_of(book, own), 0)
  slots = slots_of(book, shots, shot.day, false)
  in_step = runs.shots_in_step(slots, taken)
  var due = List<Size>()
  for run in runs.Run.all {
    if run.takes(book.pages[shot.page].label.side) { continue }
    order = run.order(slots, taken)
    for after in 0..order.size {
      for before in 0..after {
        length = after - before
        first = taken[order[before]].keys().first_where(first => {
          taken[order[after]].has(first + length)
            and order[before + 1..after].all(page => {
              taken[page].all(late => late > first + length and not in_step.has((page, late)))
            })
            and (goes_on(own, order, before, first, -1)
              or goes_on(own, order, after, first + length, 1))
        }) else continue

        if first < shot.number < first + length
            and (before == 0 or goes_on(own, order, before, first, -1))
            and (after == order.size - 1 or goes_on(own, order, after, first + length, 1)) {
          due.push(order[before + shot.number - first])
        }
      }
    }
  }

  due.filter(page => not book.pages[page].is_lost).max()
}

fn doubt_in(found: Survey, path: Str) -> Text? {
  row = (found.order + found.set_aside).first_where(row => row.file == path)
    else panic("every file has a row")
  copy try row.note.split_text("; ").first_where(part => part.starts_with("may be "))
}

fn model_doubt(book: Book, shots: [Shot], shot: Shot) -> Text? {
  at = shots.count(other => other.day == shot.day and other.number < shot.number)
  page = fit(book, shots, shot.day, true).suspects.find_last_where(named => named.has(at))
    else fit(book, shots, shot.day, false).suspects.find_last_where(named => named.has(at))
    else model_other_side(book, shots, shot)
  "may be {book.pages[try page].label}"
}

fn visit_note(day: Int) -> Text {
  if day == 0 { "" } else { " (visit {folders[day]})" }
}

fn misnamed(shot: Shot) -> Text {
  "may be misnamed: it was due as shot {shot.number}, which is {shot.path()}{visit_note(shot.day)}"
}

// Leaves out the kind of skip, which depends on the page's neighbors.
fn model_reason(book: Book, shots: [Shot], page: Int) -> Text {
  if shots.any(shot => shot.page == page) { return "none of its pictures is usable" }
  for day in 0..folders.size {
    own = shots.filter(shot => shot.day == day)
    visit = visit_note(day)
    clue = fit(book, shots, day, true).clues[page] else continue
    if clue.suspects.first() is some(at) { return misnamed(own[at]) }
    return match clue.trace {
      :passed_after(shot) => " shot {shot + 1} follows straight on from shot {shot}{visit}"
      :due_at(shot) => "file missing: it was due as shot {shot}{visit}"
    }
  }

  "no picture"
}

fn model_reasons(book: Book, shots: [Shot]) -> List<Text> {
  var reasons = List<Text>.filled(book.pages.size, ""), there = List<Size>()
  for at, page in book.pages {
    if not page.is_lost { reasons[at] = model_reason(book, shots, at) }
    if not page.is_lost or shots.any(shot => shot.page == at) { there.push(at) }
  }

  for stretch in there.chunks_by(page => reasons[page].contains("follows straight on")) {
    if not reasons[stretch[0]].contains("follows straight on") { continue }
    kind = match (stretch[0] % 2, stretch[stretch.size - 1] % 2) {
      (1, 0) => "skipped opening"
      (0, 1) => "leaf seems absent, but isn't recorded as lost"
      else => "skipped"
    }

    for page in stretch { reasons[page] = "{kind}:{reasons[page]}" }
  }

  for shot in shots.reversed() {
    page = model_other_side(book, shots, shot) else continue
    is_explained = List
      .filled_by(shot.day, day => day)
      .any(day => { fit(book, shots, day, true).clues[page] is not none })

    if not is_explained and not shots.any(other => other.page == page) {
      reasons[page] = misnamed(shot)
    }
  }

  reasons
}

fn compare_with_model(days: [Day], has_lost_leaf: Bool) {
  book = catalog.describe("A", "1-6", if has_lost_leaf { "3" } else { "" })
  shots = play(book, days)
  found =
    survey.of(book, visits.assign("A", shots.reversed().map(shot => file_at(shot.path(), shot))))
  for shot in shots {
    expect doubt_in(found, shot.path()) == model_doubt(book, shots, shot)
  }

  reasons = model_reasons(book, shots)
  for page, row in found.order {
    own = shots.filter(shot => shot.page == page)
    best = own.filter(shot => shot.is_usable).max_by(shot => {
      (model_doubt(book, shots, shot) is none, shot.name.ends_with("jpg"), shot.day, shot.number)
    })

    expect row.file == best.map(shot => shot.path())
    if best is none {
      expect row.note == reasons[page]
    } else if own.last_where(shot => shot.day > (best?.day else 0)) is some(retake) {
      expect row.note.starts_with("retake {retake.path()} not used")
    } else {
      expect not row.note.contains("retake")
    }
  }

  is_placed = shots.map(shot => found.order[shot.page].file == shot.path())
  var alternates = List<Text>(), unplaced = List<Text>(), tallies = Map<Size, survey.Tally>()
  for at, shot in shots {
    name = if shot.day == 0 { none } else { some(folders[shot.day]) }
    edit tally = tallies.get_or_insert(shot.day, survey.Tally { name })
    if is_placed[at] {
      tally.placed += 1
    } else if shot.is_usable {
      tally.alternate += 1
      alternates.push(shot.path())
    } else {
      tally.unplaced += 1
      unplaced.push(shot.path())
    }
  }

  expect found.set_aside.filter_map(row => row.file) == alternates + unplaced
  expect found.visits == if shots.any(shot => shot.day > 0) { tallies.values() } else { [] }
}

test "any visits are surveyed as the model says" (days: Days, has_lost_leaf: Bool) {
  compare_with_model(days, has_lost_leaf)
}

test "so is a run of one side with a label of the other, and any second slip" {
  (way, start) = each<(Way, Start)>((:one_side, 0), (:one_side, 1), (:backs_reversed, 0))
  earlier = Day { way: :one_side, start: 1 - start, moves: List.filled(each(0, 6), Move.shoot) }
  var moves = List.filled(7, Move.shoot)
  moves[each(0..6)] = each(Move.all)
  moves[each(0..6)] = :swap_side
  compare_with_model([earlier, Day { way, start, moves }], false)
}

test "without visits, a folder's date changes nothing but the paths" (days: Days) {
  book = catalog.describe("A", "1-6", "")
  files = play(book, days).map(shot => file_at(shot.path(), shot))
  dated = survey.of(book, files)
  plain =
    survey.of(book, files.map(file => File { ..file, path: file.path.replace("2026-", "2026_") }))
  expect report.text(dated).replace("2026-", "2026_") == report.text(plain)
}
