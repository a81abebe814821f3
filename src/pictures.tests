import ./catalog
import ./visits

// Says which page each file is taken for, in the order of their visits and shots.
fn subjects(leaves: Str, paths: Str) -> Text {
  book = catalog.describe("A", leaves, "")
  found = identify(book, visits.assign("A", paths.words().map(path => File { path })))
  found
    .map(picture => match picture.subject {
      :page(at) => "{book.pages[at].label}"
      :unknown(mismatch) => mismatch.name
    })
    .join(" ")
}

test subjects {
  "1-2 1a", "10_2r.jpg 9_1av.jpg 8_1a.jpg" => "1ar 1av 2r"
  "1", "1_1r.xmp x.jpg"                    => "not_a_picture no_shot_number"
  "1", "1.jpg 2_cover.jpg 3_2r.jpg"        => "no_label bad_label not_in_catalog"
  "i-ii", "1_iv.jpg"                       => "i-v"
  "iii-iv", "1_iv.jpg"                     => "iv-r"
  "i-iv", "1_iv.jpg"                       => "ambiguous"
}

test "iv is a back in a folder that writes the side on Roman fronts, wherever it was shot" {
  expect subjects("i-v", "1_iiir.jpg 2_iv.jpg") == "iii-r i-v"
}

test "otherwise the neighboring shots say which page iv is" {
  expect subjects("i-v", "1_i.jpg 2_iv.jpg 3_ii.jpg 6_iiiv.jpg 7_iv.jpg")
    == "i-r i-v ii-r iii-v iv-r"
  expect subjects("i-iv", "3_iii.jpg 4_iv.jpg 5_iv.jpg 6_iiv.jpg") == "iii-r iv-r i-v ii-v"
  expect subjects("i-v", "5_v.jpg 6_iv.jpg 7_iiv.jpg") == "v-r i-v ii-v"
  expect subjects("i-v", "9_iiv.jpg 10_iv.jpg") == "ii-v i-v"
}

test "iv stays unplaced if its neighbors disagree, or are far off" {
  expect subjects("i-v", "1_i.jpg 2_iv.jpg 3_v.jpg") == "i-r ambiguous v-r"
  expect subjects("i-v", "1_iii.jpg 9_iv.jpg") == "iii-r ambiguous"
}

test "every file of the neighboring shots counts, and for every file of iv" {
  expect subjects("i-v", "b/1_iv.jpg f/1_i.jpg b/2_iiv.jpg f/2_ii.jpg") == "i-v i-r ii-v ii-r"
  expect subjects("i-v", "1_i.jpg 2_iv.jpg 2_iv.nef 3_v.jpg") == "i-r ambiguous ambiguous v-r"
}

test "only the shots of its own visit are neighbors of iv" {
  expect subjects("i-v", "1_i.jpg 2026-01-01/2_iv.jpg") == "i-r ambiguous"
  expect subjects("i-v", "1_i.jpg 2026-01-01/1_iii.jpg 2026-01-01/2_iv.jpg") == "i-r iii-r iv-r"
}

test "the habit of writing the side on Roman fronts is judged over all the visits" {
  expect subjects("i-v", "1_iiir.jpg 2026-01-01/9_iv.jpg") == "iii-r i-v"
  expect subjects("i-v", "1_ii.jpg 2026-01-01/1_iiir.jpg 2026-01-01/9_iv.jpg")
    == "ii-r iii-r ambiguous"
}

// In a book of leaves i to vi, a shot is named for a page by its position. 1 and 6 are both iv.
type Position = Int where 0 <= it <= 11
data Neighbor { page: Position, is_after: Bool }
type Neighbors = List<Neighbor> where it.size <= 4

const numerals: List<Text> = ["i", "ii", "iii", "iv", "v", "vi"]

fn label_at(page: Int) -> Text { "{numerals[page / 2]}{["", "v"][page % 2]}" }

// Says whether a run goes straight from one page to the other, once absent leaves are taken out.
fn model_follows(from: Int, to: Int, is_absent: [Bool]) -> Bool {
  there = List.filled_by(12, page => page).filter(page => {
    not is_absent[page / 2] or page / 2 == from / 2 or page / 2 == to / 2
  })

  backs = there.filter(page => page % 2 == 1)
  [there, there.filter(page => page % 2 == 0), backs, backs.reversed()].any(run => {
    run.find(from) is some(at) and run.get(at + 1) == to
  })
}

test "iv goes to the page that more of its neighbors agree with, whatever is lost" (
  is_lost: [Bool; 6],
  neighbors: Neighbors,
  far_off: Position,
  in_other_visit: Position,
) {
  // Other guesses say nothing. The front of ii shows that fronts have no side written.
  sure = neighbors.filter(neighbor => neighbor.page is not 1 | 6)
  pictured = (sure.map(neighbor => neighbor.page) + [far_off]).filter(page => page is not 1 | 6)
  is_absent =
    List.filled_by(6, leaf => is_lost[leaf] and not pictured.any(page => page / 2 == leaf))
  votes = [1, 6].map(page => {
    Int(sure.any(other => not other.is_after and model_follows(other.page, page, is_absent)))
      + Int(sure.any(other => other.is_after and model_follows(page, other.page, is_absent)))
  })

  var files: List<File> = [
    File { path: "5_iv.jpg" },
    File { path: "9_{label_at(far_off)}.jpg", flaw: :empty },
    File { path: "4_{label_at(in_other_visit)}.png", visit: 1 },
    File { path: "6_ii.png", visit: 2 },
  ]

  for Neighbor { page, is_after } in neighbors {
    files.push(File { path: "{if is_after { 6 } else { 4 }}_{label_at(page)}.jpg" })
  }

  var lost = ""
  for leaf, numeral in numerals {
    if is_lost[leaf] { lost.add("{numeral} ") }
  }

  picture = identify(catalog.describe("A", "i-vi", lost), files)
      .first_where(picture => picture.shot == 5)
    else panic("every file gives a picture")
  expected: (Subject, Size?) = match (votes[0] - votes[1]).sign() {
    1 => (:page(1), 6)
    -1 => (:page(6), 1)
    else => (:unknown(:ambiguous), none)
  }

  expect (picture.subject, picture.could_mean) == expected
}

test "a faultless scan has no picture taken for the wrong page, whichever leaves are lost" {
  lost = numerals.filter(_ => each(false, true))
  there = List.filled_by(12, page => page).filter(page => not lost.has(numerals[page / 2]))
  fronts = there.filter(page => page % 2 == 0)
  backs = there.filter(page => page % 2 == 1)
  order = each(there, fronts + backs, fronts + backs.reversed(), backs + fronts)
  files = List.filled_by(order.size, at => File { path: "{at + 1}_{label_at(order[at])}.jpg" })
  for at, picture in identify(catalog.describe("A", "i-vi", lost.join(" ")), files) {
    // If just leaf iv is left, its front after its back fits a run of backs in reverse, to i-v.
    if order == [7, 6] and at == 1 {
      expect picture.subject == :page(1)
    } else {
      expect picture.subject == :page(order[at]) or picture.subject == :unknown(:ambiguous)
    }
  }
}

table Extension | is_checked: Bool {
  jpg           | true
  tiff          | true
  nef           | true
  heic          | true
  webp          | false
  raf           | false
}

type LeafNumber = Int where 1 <= it <= 30
type Width = Int where 1 <= it <= 12

test "a name gives back the shot, page and format that it was written from" (
  shot: u32,
  width: Width,
  leaf: LeafNumber,
  is_back: Bool,
  extension: Extension,
  is_capital: Bool,
) {
  start = each("", "IMG_", "run 2.1/DSC", "1962-b_", "backs/1962-b ")
  separator = each("_", " - ")
  side = if is_back { each("v", "-verso", " back") } else { each("", "r", "_recto", ".front") }
  rest = "{leaf}{side}.{extension.name}"
  path = "{start}{Int(shot).zero_pad(width)}{separator}"
    + if is_capital { rest.upper_ascii() } else { rest }

  [picture] = identify(catalog.describe("1962-b", "1-30", ""), [File { path }])
    else panic("a file gives one picture")
  expect picture.shot == Int(shot)
  expect picture.subject == :page(2 * (leaf - 1) + Int(is_back))
  expect picture.is_checked == extension.is_checked
}
