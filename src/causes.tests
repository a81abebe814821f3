import ./catalog
import ./pictures { File }

// Lists the known causes in a book of five leaves and one inserted sheet, which is lost.
fn explained(names: Str) -> Text {
  book = catalog.describe("A", "1-5 2a", "2a")
  found = pictures.identify(book, names.words().map(name => File { path: "{name}.jpg" }))
  var lines = List<Text>()
  for at, reason in explain(book.pages, found).reasons {
    label = book.pages[at].label
    match reason?.cause else :unknown {
      :passed_over(skip, _) => lines.push("{label} {skip.name}")
      :file_missing(shot) => lines.push("{label} file {shot}")
      :misnamed(_, suspects) =>
        lines.push("{label} is {suspects.map(each => found[each].path).join(" ")}")
      :unknown => {}
    }
  }

  lines.join(", ")
}

test "a back and the front that faces it are a skipped opening, even across a lost sheet" {
  expect explained("1_1r 2_1v 3_2r 4_3v 5_4r") == "2v opening, 3r opening"
  expect explained("1_1r 2_2r 3_4r 4_5r 5_5v 6_4v 7_3v 8_1v") == "2v opening, 3r opening"
}

test "both sides of one leaf are an absent leaf" {
  expect explained("1_1r 2_1v 3_3r 4_3v") == "2r absent_leaf, 2v absent_leaf"
  expect explained("1_1r 2_3r 3_4r 11_1v 12_3v 13_4v") == "2r absent_leaf, 2v absent_leaf"
}

test "a leaf that only one run missed isn't absent" {
  expect explained("1_1r 2_3r 3_4r 11_1v 12_2v 13_3v 14_4v") == "2r page"
  expect explained("1_1r 2_3r 3_4r 11_1v 13_3v 14_4v") == "2r page, 2v file 12"
}

test "numbers that the camera used show that files went missing" {
  expect explained("1_1r 2_1v 5_3r 6_3v") == "2r file 3, 2v file 4"
}

test "the other side's run may use the same numbers" {
  expect explained("1_1r 2_2r 4_4r 5_5r 1_1v 2_2v 3_3v 4_4v 5_5v") == "3r file 3"
}

test "a picture that was taken when a missing page was due may be that page" {
  expect explained("1_1r 2_1v 3_1v 4_2v") == "2r is 3_1v.jpg"
  expect explained("1_1r 2_1v 3 4_2v") == "2r is 3.jpg"
  expect explained("1_1r 2_1v 3_22r 4_2v") == "2r is 3_22r.jpg"
  expect explained("1_1r 2_2v 3_3r 4_4r 5_1v 6_2v 7_3v 8_4v") == "2r is 2_2v.jpg"
}

test "a retake just before a skipped opening isn't suspected" {
  expect explained("1_1r 2_1v 3_2r 4_2r 5_3v 6_4r") == "2v opening, 3r opening"
}
