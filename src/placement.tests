import ./catalog
import ./pictures { File }

// Two leaves, of which the second is lost. A name with "bad" in it is an empty file.
fn placed(paths: Str) -> Placement {
  book = catalog.describe("A", "1-2", "2")
  files =
    paths.words().map(path => File { path, flaw: if path.contains("bad") { :empty } else { none } })
  place(book, pictures.identify(book, files))
}

test "with no pictures, every page is requested except the lost ones" {
  expect placed("").requests == [0, 1]
}

test "a good retake replaces the earlier shot, which becomes an alternate" {
  expect placed("1_1r.jpg 2_1v.jpg 10_1r.jpg")
    == Placement { chosen: [2, 1, none, none], alternates: [0], unplaced: [], requests: [] }
}

test "a bad retake leaves the earlier shot in place" {
  expect placed("1_1r.jpg bad2_1r.jpg bad3_1v.jpg")
    == Placement { chosen: [0, none, none, none], alternates: [], unplaced: [1, 2], requests: [1] }
}

test "a picture of a lost leaf is placed, and the leaf's other side isn't requested" {
  expect placed("1_1r.jpg 2_1v.jpg 3_2r.jpg 4_9r.jpg")
    == Placement { chosen: [0, 1, 2, none], alternates: [], unplaced: [3], requests: [] }
}

test "of two files with one shot number and size, the later name is placed" {
  expect placed("1_1r.tif 1_1r.jpg").chosen[0] == 1
}
