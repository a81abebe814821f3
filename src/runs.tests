import ./catalog
import ./pictures { File }

// Takes the labels of shots 1, 2 and so on in a book of six leaves. A dash is a shot with no file.
fn traced(labels: Str, lost: Str) -> Text {
  book = catalog.describe("A", "1-6", lost)
  var files = List<File>()
  for at, label in labels.words().list() {
    if label != "-" { files.push(File { path: "{at + 1}_{label}.jpg" }) }
  }

  shots = shots_by_page(book.pages.size, pictures.identify(book, files))
  var found = List<Text>()
  for at, finding in trace_gaps(book.pages, shots) {
    if finding is some(Finding { run, trace, .. }) {
      found.push("{book.pages[at].label} {run} {trace}")
    }
  }

  found.join(", ")
}

test traced {
  "1r 1v 2v 3r", ""            => "2r both_sides passed_after(2)"
  "1r 1v - - 3r 3v", ""        => "2r both_sides due_at(3), 2v both_sides due_at(4)"
  "1r 1v 1v 2v 3r", ""         => "2r both_sides due_at(3)"
  "1r 1v 3r 3v", "2"           => ""
  "1r 1v 3v 4r", "2"           => "3r both_sides passed_after(2)"
  "1r 2r 4r 1v 2v 3v 4v", ""   => "3r fronts passed_after(2)"
  "1r 2r - 4r 1v 2v 3v 4v", "" => "3r fronts due_at(3)"
  "1r 2r 3r 4r 1v - 3v 4v", "" => "2v backs due_at(6)"
  "1r 2r 3r 4r 4v 3v 1v", ""   => "2v backs_reversed passed_after(6)"
}

test "numbers that don't fit exactly, or have no run beside them, show nothing" {
  expect traced(each("1r 1v - 3r 3v", "1r 2v", "2r 2v 3r", ""), "") == ""
}
