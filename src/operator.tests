// Plays an operator who shoots a book of 12 leaves in each of the usual ways, and makes slips.
import ./catalog
import ./pictures { File, Flaw }
import ./survey { Row, doubted_rows, surveyed }

// `counts_again` says that the camera's numbers start over for the second side.
table Method                   | counts_again: Bool {
  leaf_by_leaf                 | false
  backs_later                  | false
  backs_reversed               | false
  backs_counted_again          | true
  backs_reversed_counted_again | true
  fronts_counted_again         | true
}

table Slip                | note: Str {
  turns_two_leaves        | "skipped opening"
  leaf_has_fallen_out     | "leaf seems absent"
  misses_a_page           | "skipped:"
  loses_a_file            | "file missing"
  forgets_to_change_label | "may be misnamed"
}

fn label_of(page: Int) -> Text { "{page / 2 + 1}{if page % 2 == 0 { "r" } else { "v" }}" }

fn shooting_order(method: Method) -> List<Int> {
  fronts = List.filled_by(12, leaf => 2 * leaf)
  backs = fronts.map(page => page + 1)
  match method {
    :leaf_by_leaf => (fronts + backs).sorted()
    :backs_later | :backs_counted_again => fronts + backs
    :backs_reversed | :backs_reversed_counted_again => fronts + backs.reversed()
    :fronts_counted_again => backs + fronts
  }
}

// The camera's number for a shot, and the page that it really shows.
data Shot { number: Int, page: Int }

// Shoots the pages in turn. A page that's left out takes no number, and a repeated one takes two.
fn shoot(method: Method, pages: [Int], first_number: Int = 1) -> List<Shot> {
  var shots = List<Shot>(), number = first_number
  for page in pages {
    is_new_side = shots.last() is some(last) and last.page % 2 != page % 2
    if method.counts_again and is_new_side { number = first_number }
    shots.push(Shot { number, page })
    number += 1
  }

  shots
}

// Returns the shot's name if it's given this page's label.
fn Shot.named_for(self, page: Int) -> Text { "{@number}_{label_of(page)}" }

// Names the pages' shots in one visit, counting from 1.
fn names_for(pages: [Int]) -> Text {
  shoot(:leaf_by_leaf, pages).map(shot => shot.named_for(shot.page)).join(" ")
}

test "each slip is found and named, however the book was shot" {
  method = each(Method.all)
  slip = each(Slip.all)
  for page in 4..20 {
    missed: List<Int> = match slip {
      :turns_two_leaves => [page / 2 * 2 - 1, page / 2 * 2]
      :leaf_has_fallen_out => [page / 2 * 2, page / 2 * 2 + 1]
      else => [page]
    }

    uses_a_number = slip is :loses_a_file | :forgets_to_change_label
    order = shooting_order(method).filter(shown => uses_a_number or not missed.has(shown))
    var names = "", labeled = 0
    for shot in shoot(method, order, first_number: 101) {
      is_missed = missed.has(shot.page)
      if not is_missed { labeled = shot.page }
      if not (is_missed and slip is :loses_a_file) { names.add("{shot.named_for(labeled)} ") }
    }

    requests = surveyed("1-12", "", names).order.filter(row => row.status is :fetch)
    expect requests.map(row => row.page.map(each => "{each}") else "") == missed.map(label_of)
    for row in requests { expect row.note.first_bytes(slip.note.size) == slip.note }
  }
}

test "only the shot with a stale label is doubted, and it displaces no picture" {
  method = each(Method.all)
  extension = each("jpg", "raf")
  order = shooting_order(method)
  for slip_at, missed in order {
    if missed < 4 or missed >= 20 { continue }

    // The stale shot is always in a checked format, so that only the doubt can hold it back.
    var files = List<File>(), expected = List<Text?>.filled(24, none)
    for at, shot in shoot(method, order) {
      if at == slip_at {
        files.push(File { path: "{shot.named_for(order[at - 1])}.jpg" })
      } else {
        files.push(File { path: "{shot.named_for(shot.page)}.{extension}" })
        expected[shot.page] = files[at].path
      }
    }

    found = survey.of(catalog.describe("A", "1-12", ""), files)
    expect found.order.map(row => row.file) == expected
    doubted = doubted_rows(found)
    expect doubted.map(row => row.file else "") == [files[slip_at].path]
    expect doubted[0].note.ends_with("may be {label_of(missed)}")
  }
}

test "a slip that uses up a shot is traced anywhere inside a run, wherever there's a retake" {
  method = each(Method.all)
  slip = each(Slip.loses_a_file, :forgets_to_change_label)
  order = shooting_order(method)
  for slip_at, missed in order {
    // A run's first and last pages have shots on only one side, so no numbers can fit them.
    if slip_at is 0 | 23 or (slip_at is 11 | 12 and method is not :leaf_by_leaf) { continue }
    for retaken in order {
      if retaken == missed { continue }

      var names = "", doubted = List<Text>(), latest = List<Text?>.filled(24, none)
      with_retake = order.flat_map(page => List.filled(1 + Int(page == retaken), page))
      for shot in shoot(method, with_retake) {
        is_missed = shot.page == missed
        if is_missed and slip is :loses_a_file { continue }
        name = shot.named_for(if is_missed { order[slip_at - 1] } else { shot.page })
        names.add("{name} ")
        if is_missed { doubted.push("{name}.jpg") } else { latest[shot.page] = "{name}.jpg" }
      }

      // With 10v missed, the run of backs breaks beside 11v, which then counts as a rescan. So a
      // retake just before the pile is turned makes shot 12 look due to it.
      if method is :backs_reversed and label_of(missed) == "10v" {
        if label_of(retaken) is "11r" | "12r" { doubted.insert(0, "12_{label_of(retaken)}.jpg") }
        if label_of(retaken) == "11r" { latest[retaken] = "11_11r.jpg" }
      }

      found = surveyed("1-12", "", names)
      expect found.order[missed].note.first_bytes(slip.note.size) == slip.note
      expect found.order.map(row => row.file) == latest
      expect doubted_rows(found).filter_map(row => row.file) == doubted
    }
  }
}

test "a rescan changes no other page, and no doubt, however the book was shot" {
  method = each(Method.all)
  slip = each(Slip.loses_a_file, :forgets_to_change_label)
  flaw = each<Flaw?>(none, :empty)
  book = catalog.describe("A", "1-12", "")
  order = shooting_order(method)

  // The slip lasts for one page or two, and either or both are scanned again.
  (length, rescanned) = each<(Int, List<Int>)>((1, [0]), (2, [0]), (2, [1]), (2, [0, 1]))
  for start in 1..24 - length {
    if method is not :leaf_by_leaf and start <= 12 and start + length >= 12 { continue }

    var files = List<File>()
    for at, shot in shoot(method, order) {
      if not (start <= at < start + length) {
        files.push(File { path: "{shot.named_for(shot.page)}.jpg" })
      } else if slip is :forgets_to_change_label {
        files.push(File { path: "{shot.named_for(order[start - 1])}.jpg" })
      }
    }

    first = survey.of(book, files)
    var expected = copy first.order
    for at, offset in rescanned {
      page = order[start + offset]
      expect first.order[page].note.starts_with(slip.note)
      shot = 25 + at
      path = "{shot}_{label_of(page)}.jpg"
      files.push(File { path, flaw })
      expected[page] = if flaw is none {
        Row { ..expected[page], status: :placed, file: path, shot, note: "" }
      } else {
        Row { ..expected[page], note: "none of its pictures is usable" }
      }
    }

    second = survey.of(book, files)
    expect second.order == expected
    expect second.set_aside.filter(row => row.status is :alternate) == first.set_aside
  }
}

test "inside a run of one side, no wrong label displaces another page's picture" {
  order = shooting_order(each(Method.backs_later, :backs_reversed, :fronts_counted_again))
  run = order[12..]
  earlier = order[..each(12, 24)]
  for slip_at in 1..11 {
    for named in earlier {
      // Two shots of one page in a row may be a retake, which other tests cover.
      if run[slip_at - 1..slip_at + 2].has(named) { continue }

      var labels = copy run
      labels[slip_at] = named
      found = surveyed("1-12", "", names_for(earlier), [names_for(labels)])
      slip = "2026-01-01/{slip_at + 1}_{label_of(named)}.jpg"
      for page, row in found.order {
        expect row.file
          == if run.find(page) is some(at) and at != slip_at {
            some("2026-01-01/{at + 1}_{label_of(page)}.jpg")
          } else {
            earlier.find(page).map(at => "{at + 1}_{label_of(page)}.jpg")
          }
      }

      doubted = doubted_rows(found)
      expect doubted.filter_map(row => row.file) == [slip]
      expect doubted[0].note.ends_with("; may be {label_of(run[slip_at])}")
      expect earlier.has(run[slip_at])
        or found.order[run[slip_at]].note
          == "may be misnamed: it was due as shot {slip_at + 1}, which is {slip} (visit 2026-01-01)"
    }
  }
}

test "a true retake among pages of the other side is held back, as README.md warns" {
  first = names_for(shooting_order(:leaf_by_leaf)[..10])
  found = surveyed("1-5", "", first, ["1_1v 2_2v 3_4r 4_4v 5_5v"])
  expect found.order[6].note == "retake 2026-01-01/3_4r.jpg not used"
  expect doubted_rows(found).map(row => copy row.note.last_bytes(9)) == ["may be 3v"]
}

test "a stale label among scattered retakes goes undoubted, as README.md warns" {
  first = names_for(shooting_order(:leaf_by_leaf)[..18])
  found = surveyed("1-9", "", first, ["1_3r 2_3r 3_9v"])
  expect found.order[4].file == "2026-01-01/2_3r.jpg" and doubted_rows(found) == []
}

const numerals: List<Text> = [
  "i", "ii", "iii", "iv", "v", "x", "xi", "xii", "xiii", "xiv", "xv", "xvi",
]

test "Roman labels that have two readings are placed rightly, however the book was shot" {
  method = each(Method.all)
  extensions = each("jpg", "jpg nef")
  has_subfolders = each(false, true)
  var files = List<File>(), expected = List<Text?>.filled(24, none)
  for Shot { number, page } in shoot(method, shooting_order(method)) {
    folder = if has_subfolders { ["fronts/", "backs/"][page % 2] } else { "" }
    for extension in extensions.words() {
      path = "{folder}{number}_{numerals[page / 2]}{["", "v"][page % 2]}.{extension}"
      files.push(File { path })
      expected[page] = path
    }
  }

  found = survey.of(catalog.describe("A", numerals.join(" "), ""), files)
  expect found.order.map(row => row.file) == expected
  expect found.count(:unplaced) == 0
}

test "just the labels that the neighboring shots settled say what else they could mean" {
  method = each(Method.all)
  front = each("", "r")
  (extension, ending) = each(("jpg", ""), ("raf", "; not checked for damage"))
  labels = List.filled_by(24, page => "{numerals[page / 2]}{[front, "v"][page % 2]}")
  var files = List<File>()
  for Shot { number, page } in shoot(method, shooting_order(method)) {
    files.push(File { path: "{number}_{labels[page]}.{extension}" })
  }

  // Only where fronts have no side written do two pages share a label.
  found = survey.of(catalog.describe("A", numerals.join(" "), ""), files)
  for page, row in found.order {
    var expected = copy ending.trim_prefix("; ")
    for other, label in labels {
      if other == page or label != labels[page] { continue }
      expected = "label could also mean {numerals[other / 2]}-{["r", "v"][other % 2]}{ending}"
    }

    expect row.status is :placed and row.note == expected
  }
}
