import ./catalog
import ./visits

// Says which page each file is taken for, in the order of their visits and shots.
fn subjects(leaves: Str, paths: Str) -> Text {
  book = catalog.describe("A", leaves, "")
  found = identify(book, visits.assign("A", paths.words().map(path => File { path })))
  found
    .map(picture => match picture.subject {
      :page(at) => "{book.pages[at].label}"
      :unknown(mismatch) => mismatch.name
    })
    .join(" ")
}

test subjects {
  "1-2 1a", "10_2r.jpg 9_1av.jpg 8_1a.jpg" => "1ar 1av 2r"
  "1", "1_1r.xmp x.jpg"                    => "not_a_picture no_shot_number"
  "1", "1.jpg 2_cover.jpg 3_2r.jpg"        => "no_label bad_label not_in_catalog"
  "i-ii", "1_iv.jpg"                       => "i-v"
  "iii-iv", "1_iv.jpg"                     => "iv-r"
  "i-iv", "1_iv.jpg"                       => "ambiguous"
}

test "iv is a back in a folder that marks its Roman fronts, wherever it was shot" {
  expect subjects("i-v", "1_iiir.jpg 2_iv.jpg") == "iii-r i-v"
}

test "otherwise the neighboring shots say which page iv is" {
  expect subjects("i-v", "1_i.jpg 2_iv.jpg 3_ii.jpg 6_iiiv.jpg 7_iv.jpg")
    == "i-r i-v ii-r iii-v iv-r"
  expect subjects("i-iv", "3_iii.jpg 4_iv.jpg 5_iv.jpg 6_iiv.jpg") == "iii-r iv-r i-v ii-v"
  expect subjects("i-v", "5_v.jpg 6_iv.jpg 7_iiv.jpg") == "v-r i-v ii-v"
  expect subjects("i-v", "9_iiv.jpg 10_iv.jpg") == "ii-v i-v"
}

test "iv stays unplaced if its neighbors disagree, or are far off" {
  expect subjects("i-v", "1_i.jpg 2_iv.jpg 3_v.jpg") == "i-r ambiguous v-r"
  expect subjects("i-v", "1_iii.jpg 9_iv.jpg") == "iii-r ambiguous"
}

test "every file of the neighboring shots counts, and for every file of iv" {
  expect subjects("i-v", "b/1_iv.jpg f/1_i.jpg b/2_iiv.jpg f/2_ii.jpg") == "i-v i-r ii-v ii-r"
  expect subjects("i-v", "1_i.jpg 2_iv.jpg 2_iv.nef 3_v.jpg") == "i-r ambiguous ambiguous v-r"
}

test "only the shots of its own visit are neighbors of iv" {
  expect subjects("i-v", "1_i.jpg 2026-01-01/2_iv.jpg") == "i-r ambiguous"
  expect subjects("i-v", "1_i.jpg 2026-01-01/1_iii.jpg 2026-01-01/2_iv.jpg") == "i-r iii-r iv-r"
}

test "the habit of marking Roman fronts is judged over all the visits" {
  expect subjects("i-v", "1_iiir.jpg 2026-01-01/9_iv.jpg") == "iii-r i-v"
  expect subjects("i-v", "1_ii.jpg 2026-01-01/1_iiir.jpg 2026-01-01/9_iv.jpg")
    == "ii-r iii-r ambiguous"
}

table Extension | is_checked: Bool {
  jpg           | true
  tiff          | true
  nef           | true
  heic          | true
  webp          | false
  raf           | false
}

type LeafNumber = Int where 1 <= it <= 30
type Width = Int where 1 <= it <= 12

test "a name gives back the shot, page and format that it was written from" (
  shot: u32,
  width: Width,
  leaf: LeafNumber,
  is_back: Bool,
  extension: Extension,
  is_capital: Bool,
) {
  start = each("", "IMG_", "run 2.1/DSC", "1962-b_", "backs/1962-b ")
  separator = each("_", " - ")
  side = if is_back { each("v", "-verso", " back") } else { each("", "r", "_recto", ".front") }
  rest = "{leaf}{side}.{extension.name}"
  path = "{start}{Int(shot).zero_pad(width)}{separator}"
    + if is_capital { rest.upper_ascii() } else { rest }

  [picture] = identify(catalog.describe("1962-b", "1-30", ""), [File { path }])
    else panic("a file gives one picture")
  expect picture.shot == Int(shot)
  expect picture.subject == :page(2 * (leaf - 1) + Int(is_back))
  expect picture.is_checked == extension.is_checked
}
