// Examples of a survey. operator.tests plays whole books, model.tests compares with a model, and
// marks.tests tries any marks.
import ./catalog
import ./visits

// Takes the names in the undated visit, and then those in one for each day of January. A name with
// "bad" in it is an empty file.
pub fn surveyed(leaves: Str, lost: Str, undated: Str, dated: [Text] = []) -> Survey {
  var files = files_in("", undated)
  for at, names in dated {
    files.append(files_in("2026-01-{(at + 1).zero_pad(2)}/", names))
  }

  of(catalog.describe("A", leaves, lost), visits.assign("A", files))
}

fn files_in(folder: Str, names: Str) -> List<File> {
  names.words().map(name => File {
    path: "{folder}{name}.jpg",
    flaw: if name.contains("bad") { :empty } else { none },
  })
}

pub fn doubted_rows(found: Survey) -> List<Row> {
  (found.order + found.set_aside).filter(row => {
    row.status is not :fetch and row.note.contains("may be")
  })
}

fn files_in_order(found: Survey) -> Text {
  found.order.map(row => (row.file else "-").trim_suffix(".jpg")).join(" ")
}

// Stale labels, and the doubts that they raise.

test "a shot that may be the missing page doesn't replace the one before it" {
  found = surveyed("1-2", "", "1_1r 2_1v 3_1v 4_2v")
  expect found.order[1].file == "2_1v.jpg"
  expect found.order[2].status == :fetch
  expect found.order[2].note == "may be misnamed: it was due as shot 3, which is 3_1v.jpg"
  expect found.set_aside.map(row => row.note)
    == ["repeats 1v, for which 2_1v.jpg is used; may be 2r"]
}

test "a suspect is placed by its name if its page has nothing else" {
  found = surveyed("1-4", "", "1_1r 2_1v 3_4r 4_2v")
  expect found.order[6].file == "3_4r.jpg" and found.order[6].note == "may be 2r"
}

test "a picture with no label isn't placed, however well it fits" {
  found = surveyed("1-2", "", "1_1r 2_1v 3 4_2v")
  expect found.order[2].status == :fetch
  expect found.set_aside[0].note == "its name has no label; may be 2r"
}

test "a stale label on the second leaf is doubted, though the backs were counted again" {
  found = surveyed("1-5", "", "1_1r 2_1r 3_3r 4_4r 5_5r 1_1v 2_2v 3_3v 4_4v 5_5v")
  expect found.order[0].file == "1_1r.jpg"
  expect found.order[2].note == "may be misnamed: it was due as shot 2, which is 2_1r.jpg"
}

test "a retake of a back isn't taken for a front whose file is missing" {
  found = surveyed("1-5", "", "1_1r 2_2r 4_4r 5_5r 1_1v 2_2v 3_2v 4_3v 5_4v 6_5v")
  expect found.order[3].file == "3_2v.jpg"
  expect found.order[4].note == "file missing: it was due as shot 3"
}

test "a true retake that's held back is used once it has the highest number, or is alone" {
  for (names, used) in [("2_1v 6_1v", "6_1v"), ("3_1v", "3_1v")] {
    found = surveyed("1-2", "", "1_1r 4_2v 5_2r {names}")
    expect files_in_order(found) == "1_1r {used} 5_2r 4_2v" and doubted_rows(found) == []
  }
}

// Rescans in the same visit.

test "a page that's still wanted keeps its reason when the rest of its gap is rescanned" {
  found = surveyed("1-3", "", "1_1r 2_1v 3_1v 4_1v 5_3r 6_3v 7_2r")
  expect files_in_order(found) == "1_1r 2_1v 7_2r - 5_3r 6_3v"
  expect found.order[3].note == "may be misnamed: it was due as shot 4, which is 4_1v.jpg"
  expect found.set_aside.map(row => row.note) == [
    "repeats 1v, for which 2_1v.jpg is used; may be 2r",
    "repeats 1v, for which 2_1v.jpg is used; may be 2v",
  ]
}

test "a doubt in the run of fronts outlasts a rescan that follows the backs" {
  found = surveyed("1-4", "", "1_1r 2_2r 3_2r 4_4r 5_1v 6_2v 7_3v 8_4v 9_3r")
  expect files_in_order(found) == "1_1r 5_1v 2_2r 6_2v 9_3r 7_3v 4_4r 8_4v"
  expect found.set_aside.map(row => row.note)
    == ["repeats 2r, for which 2_2r.jpg is used; may be 3r"]
}

test "a back that was shot in the run of backs isn't taken for a rescan" {
  found = surveyed("1-3", "", "1_1r 2_2r 3_2r 4_3r 5_3v 6_2v 7_1v")
  expect files_in_order(found) == "1_1r 7_1v 3_2r 6_2v 4_3r 5_3v"
  expect found.set_aside.map(row => row.note) == ["repeats 2r, for which 3_2r.jpg is used"]
}

test "a lost leaf that's scanned later puts no name in doubt" {
  expect doubted_rows(surveyed("1-2", "2", "1_1r 2_1v 3_1v 4_2v 5_2r")) == []
  found = surveyed("1-3", "2", "1_1r 2_1v 3_1v 4_1v 5_1v 6_3v 7_2r 8_2v")
  expect doubted_rows(found).filter_map(row => row.file) == ["5_1v.jpg"]
}

test "a rescan only counts as part of a gap that had a shot for each page, and has to follow it" {
  expect surveyed("1-3", "", "1_1r 2_1v 3_3r 4_3v 5_2r").order[3].note == "no picture"
  expect doubted_rows(surveyed("1-2", "", "1_1r 2_1v 3_1v 4_2v 9_2r {each(0..=4)}_2r")) == []
}

test "a stale label among the rescans is doubted too, in whichever run they were shot" {
  last = each("", "30_3r")
  found = surveyed("1-5", "", "1_1r 2_1v 5_1v 9_5r 10_5v 20_2r 21_2v 22_2v 23_3v 24_4r {last}")
  expect files_in_order(found).starts_with("1_1r 2_1v 20_2r 21_2v ")
  expect doubted_rows(found).filter_map(row => row.file) == ["5_1v.jpg", "22_2v.jpg"]
  if last.is_empty() {
    expect found.order[4].note.ends_with("due as shot 5, which is 5_1v.jpg")
  }

  fronts =
    surveyed("1-6", "", "1_1r 2_2r 5_5r 6_6r 20_3r 21_3v 22_3v 23_4v {last.replace("3r", "4r")}")
  expect doubted_rows(fronts).filter_map(row => row.file) == ["22_3v.jpg"]
}

// Strays.

test "a stray is doubted even if it's its page's only picture, or another run goes on further" {
  alone = surveyed("1-5", "", "1_1v 2_2v 3_3r 4_4v 5_5v")
  expect alone.order[4].file == "3_3r.jpg" and alone.order[4].note == "may be 3v"
  expect alone.order[5].note == "may be misnamed: it was due as shot 3, which is 3_3r.jpg"

  // The run of both sides, in which the file of 3v is missing, covers the whole book.
  whole = "11_1r 12_1v 13_2r 14_2v 15_3r 17_4r 18_4v 19_5r 20_5v"
  found = surveyed("1-5", "", "{whole} 31_1v 32_2v 33_3r 34_4v 35_5v")
  expect found.order[4].file == "15_3r.jpg"
  expect found.order[5].note == "may be misnamed: it was due as shot 33, which is 33_3r.jpg"
}

test "a stray needs a page that's wanted, a run at both ends, and no neighbor of its own side" {
  (lost, names) = each(
    ("3", "1_1v 2_2v 3_1r 4_4v 5_5v 9_3v"),
    ("", "0_3v 1_1v 2_2v 3_3r 4_4v 5_5v"),
    ("", "2_2v 3_3r 4_4v 5_5v"),
    ("", "1_1v 2_2v 3_3r 4_4r 5_5v"),
    ("", "1_1v 2_2v 3_3r 4_4v 5_5v bad{each(2, 4)}_5r"),
  )
  expect doubted_rows(surveyed("1-5", lost, names)).filter(row => row.shot == 3) == []
}

test "a stray changes no earlier visit's reason, and no other page's" {
  backs = "1_1v 2_2v 3_3r 4_4v 5_5v"
  expect surveyed("1-5", "", "1_1v 2_2v 4_4v", [backs]).order[5].note
    == "file missing: it was due as shot 3"
  expect surveyed("1-5", "", "1_1r 2_2r 3_3r 4_5r", [backs]).order[6].note
    == "skipped opening: shot 4 follows straight on from shot 3"
}

// Several visits, and each one's two fits.

test "the second fit passes over a page just if an earlier visit has a usable picture of it" {
  rescans = "1_1r 2_1v 3_1v 4_3r"
  expect surveyed("1-3", "", "9_2r", [rescans]).order[3].note
    == "may be misnamed: it was due as shot 3, which is 2026-01-01/3_1v.jpg (visit 2026-01-01)"

  // While 2r is wanted too, shot 3 is a retake, after which the whole leaf was passed over.
  skipped = "skipped: shot 4 follows straight on from shot 3 (visit 2026-01-01)"
  expect surveyed("1-3", "", "bad9_2r", [rescans]).order[3].note == skipped
  expect surveyed("1-3", "", "", [rescans, "9_2r"]).order[3].note == skipped
}

test "a picture that both fits doubt is noted with the second's page" {
  // Alone, shot 3 was due to 2v in a run of backs. On the list, only 2r is left between 1v and 3v.
  rescans = "1_i-v 2_1v 3_1v 4_3v"
  alone = surveyed("i 1-3", "", "", [rescans])
  expect doubted_rows(alone).map(row => copy row.note.last_bytes(9)) == ["may be 2v"]
  listed = surveyed("i 1-3", "", "10_2v 20_3r 30_1r", [rescans])
  expect doubted_rows(listed).map(row => copy row.note.last_bytes(9)) == ["may be 2r"]
}

test "a reason comes from the earliest visit that explains the page, and never from a first fit" {
  (skipped, missing) = ("1_1r 2_1v 3_2v", "1_1r 2_1v 4_2v")
  expect surveyed("1-2", "", skipped, [missing]).order[2].note
    == "skipped: shot 3 follows straight on from shot 2"
  expect surveyed("1-2", "", "9_1r", [missing, skipped]).order[2].note
    == "file missing: it was due as shot 3 (visit 2026-01-01)"
  expect surveyed("1-4", "", "10_1v 20_3v", ["1_1r 2_2r 3_3r 4_4r 11_1v 13_3v 14_4v"]).order[3].note
    == "file missing: it was due as shot 12 (visit 2026-01-01)"
  expect surveyed("1-3", "", "10_2v", ["1_1r 2_1v 5_3r"]).order[2].note == "no picture"
}

test "a stretch goes on across a lost leaf, unless some visit has a picture of it" {
  (fronts, backs) = ("1_1r 2_2r 3_4r 4_5r", "1_1v 2_3v 3_4v 4_5v")
  expect surveyed("1-5 2a", "2a", fronts, [backs]).order[3].note.starts_with("skipped opening:")
  expect surveyed("1-5 2a", "2a", fronts, [backs, "bad1_2a"]).order[3].note.starts_with("skipped:")
}

// Names that could be read in two ways.

test "a shot may have the number that the notebook is named by" {
  files = files_in("", "1_v-r 2_v-v 3_1-r 4_1-v 5_2-r")
  found = of(catalog.describe("4", "v 1-2", ""), files)
  expect found.order[0].file == "1_v-r.jpg" and found.order[3].file == "4_1-v.jpg"
}

test "a notebook that's named by a number is placed rightly, whether or not its files have it" {
  notebook = each(1..=25)
  start = each("", "{notebook}_")
  (front, back) = each(("", "v"), ("r", "-v"), ("_recto", " back"))
  leaves = "v 1 2 3 4 5 6 7 8 9 10 11".words().list()
  files = List.filled_by(24, page => File {
    path: "{start}{page + 1}_{leaves[page / 2]}{if page % 2 == 0 { front } else { back }}.jpg",
  })

  // A picture that has a shot number but no label isn't taken for a leaf's.
  unlabeled = File { path: "{notebook}_3.jpg" }
  all = if start.is_empty() { files } else { files + [unlabeled] }
  found = of(catalog.describe("{notebook}", leaves.join(" "), ""), all)
  for page, file in files { expect found.order[page].file == file.path }
  expect found.count(:alternate) == 0
}

test "sheet c of leaf x can be scanned under the name that it's requested by" {
  page = surveyed("x xa-xd", "", "").order[6].page else panic("it's in the reading order")
  expect surveyed("x xa-xd", "", "1_{page}").order[6].status == :placed
}

test "a back that can only be i-v is placed, though a lost leaf follows it" {
  found = surveyed("i-iv 1", "ii", "1_i 2_iii 3_iv 4_1 5_iv 6_iiiv 7_ivv 8_1v")
  expect files_in_order(found) == "1_i 5_iv - - 2_iii 6_iiiv 3_iv 7_ivv 4_1 8_1v"
}

// The parts of a note, and their order.

test "a picture of a lost leaf is pointed out" {
  found = surveyed("1", "1", "1_1r")
  expect found.order.map(row => row.status) == [:placed, :lost]
  expect found.order[0].note == "the catalog records this leaf as lost"
}

test "a retake that isn't used comes first in the note" {
  files = [File { path: "9_1r.raf" }, File { path: "2026-01-01/1_1r.jpg", flaw: :empty }]
  expect of(catalog.describe("A", "1", "1"), visits.assign("A", files)).order[0].note
    == "retake 2026-01-01/1_1r.jpg not used; the catalog records this leaf as lost; "
      + "not checked for damage"
}

test "a guess is noted after a picture's other remarks, even if it's unplaced" {
  expect surveyed("i-iv", "iv", "1_iiv 2_iii 3_iv 4_iv-r 5_ivv").set_aside[0].note
    == "repeats iv-r, for which 4_iv-r.jpg is used; the catalog records this leaf as lost; "
      + "may be iii-v; label could also mean i-v"

  empty = [File { path: "1_i.jpg" }, File { path: "2_iv.jpg", flaw: :empty }]
  expect of(catalog.describe("A", "i-iv", ""), empty).set_aside[0].note
    == "empty; label could also mean iv-r"
}

test "an unchecked picture's note ends by saying so, unless it's unplaced" {
  files = "1_1r 2_1v 3_1v 4_2v 5_9r".words().map(name => File { path: "{name}.raf" })
  found = of(catalog.describe("A", "1-2", "1"), files)
  expect found.order[0].note == "the catalog records this leaf as lost; not checked for damage"
  expect found.set_aside[0].note.ends_with("; may be 2r; not checked for damage")
  expect found.set_aside[1].note == "the catalog has no such page"
}

// Marks for rescan.

test "a marked page's picture still settles iv, and a guessed one says what else it could mean" {
  files = files_in("", "1_i 2_iv")
  expect of(catalog.describe("A", "i-iv", "", "i:r"), files).order[1].file == "2_iv.jpg"
  expect of(catalog.describe("A", "i-iv", "", "i:v"), files).set_aside.map(row => row.note)
    == ["marked for rescan; label could also mean iv-r"]
}

test "a retake of a marked page waits for the mark to be cleared, and is then placed" {
  files = visits.assign("A", ["9_1r.jpg", "2026-01-01/1_1r.jpg"].map(path => File { path }))
  marked = of(catalog.describe("A", "1", "", "1:r"), files)
  expect marked.order[0].status == :fetch and marked.count(:unplaced) == 2
  expect of(catalog.describe("A", "1", "", ""), files).order[0].file == "2026-01-01/1_1r.jpg"
}
