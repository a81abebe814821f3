import ./catalog
import ./pictures { File }

// Takes the labels of shots 1, 2 and so on in a book of six leaves. A dash is a shot with no file.
fn traced(labels: Str, lost: Str) -> Text {
  book = catalog.describe("A", "1-6", lost)
  var files = List<File>()
  for at, label in labels.words().list() {
    if label != "-" { files.push(File { path: "{at + 1}_{label}.jpg" }) }
  }

  shots = shots_by_page(book.pages.size, pictures.identify(book, files), 0)
  var found = List<Text>()
  slots = whole_book(book.pages)
  for at, findings in trace_gaps(slots, shots, shots_in_step(slots, shots)) {
    for finding in best_of(findings) {
      found.push("{book.pages[at].label} {finding.run} {finding.trace}")
    }
  }

  found.join(", ")
}

test traced {
  "1r 1v 2v 3r", ""            => "2r both_sides passed_after(2)"
  "1r 1v - - 3r 3v", ""        => "2r both_sides due_at(3), 2v both_sides due_at(4)"
  "1r 1v 1v 2v 3r", ""         => "2r both_sides due_at(3)"
  "1r 1v 3r 3v", "2"           => ""
  "1r 1v 3v 4r", "2"           => "3r both_sides passed_after(2)"
  "1r 2r 4r 1v 2v 3v 4v", ""   => "3r fronts passed_after(2)"
  "1r 2r - 4r 1v 2v 3v 4v", "" => "3r fronts due_at(3)"
  "1r 2r 3r 4r 1v - 3v 4v", "" => "2v backs due_at(6)"
  "1r 2r 3r 4r 4v 3v 1v", ""   => "2v backs_reversed passed_after(6)"
}

test "numbers that don't fit exactly, or have no run beside them, show nothing" {
  expect traced(each("1r 1v - 3r 3v", "1r 2v", "2r 2v 3r", ""), "") == ""
}

// The shot until which a page was missed. 4 stands for a page that has none.
type Until = Int where 0 <= it <= 4

test "every pair of steps that were shot before all those between them is a gap" (
  drawn: List<Until>,
) {
  until = drawn.map(shot => if shot == 4 { no_shot } else { Int(shot) })
  var expected = List<Gap>()
  for after in 0..until.size {
    for before in reverse 0..after {
      first_rescan = until[before + 1..after].min() else continue
      if first_rescan > max(until[before], until[after]) {
        expected.push(Gap { before, after, first_rescan })
      }
    }
  }

  // No numbers can fit a gap that begins no earlier than its rescans.
  expect find_gaps(until).filter(gap => until[gap.before] < gap.first_rescan) == expected
}
