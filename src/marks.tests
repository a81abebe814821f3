// Compares the survey of a book that has marks for rescan with that of the same book without them.
import ./catalog
import ./labels
import ./model { Days, file_at, play }
import ./survey
import ./visits

// Returns what a usable picture's row becomes once its page is marked.
fn as_marked(row: survey.Row) -> survey.Row {
  remarks = row.note.split_text("; ").map(part => copy part)
  mark: List<Text> = ["marked for rescan"]
  note =
    mark + remarks.filter(part => part.starts_with("may be") or part.starts_with("label could"))
  survey.Row { ..row, status: :unplaced, note: note.join("; ") }
}

test "any marks change just their own pages and usable pictures, and nothing that's lost" (
  days: Days,
  is_marked: [Bool; 12],
  has_lost_leaf: Bool,
) {
  // With no side written on Roman fronts, the neighboring shots have to settle iv.
  leaves = each("1-6", "i-v 1")
  lost = if has_lost_leaf { "1" } else { "" }
  book = catalog.describe("A", leaves, lost)
  files = visits.assign("A", play(book, days).map(shot => {
    file_at(shot.path().replace("-r.", ".").replace("-v.", "v."), shot)
  }))

  var marked = List<labels.Label>()
  for at, page in book.pages {
    if is_marked[at] { marked.push(page.label) }
  }

  cell = marked.map(label => "{label.leaf}:{label.side.mark}").join(" ")
  plain = survey.of(book, files)
  found = survey.of(catalog.describe("A", leaves, lost, cell), files)
  for at, row in plain.order {
    expect found.order[at]
      == if not is_marked[at] or book.pages[at].is_lost {
        row
      } else {
        survey.Row { status: :fetch, page: row.page, note: "marked for rescan" }
      }
  }

  // The files were played in the order in which they're listed.
  rows = files.map(file => {
    row = (plain.order + plain.set_aside).first_where(row => row.file == file.path)
      else panic("every file has a row")
    is_hit = row.status is not :unplaced
      and marked.any(label => row.page == label and "{label.leaf}" != lost)
    if is_hit { as_marked(row) } else { copy row }
  })

  expect found.set_aside
    == rows.filter(row => row.status is :alternate) + rows.filter(row => row.status is :unplaced)
  expect found.visits == plain.visits.map(tally => {
    own = rows.filter(row => visits.folder_of(row.file else "") == tally.name)
    survey.Tally {
      name: tally.name,
      placed: own.count(row => row.status is :placed),
      alternate: own.count(row => row.status is :alternate),
      unplaced: own.count(row => row.status is :unplaced),
    }
  })
}
