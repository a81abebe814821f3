import ./labels { Label, Leaf }
import ./survey { Status }

// With only two notes, neighboring pages often share one, whether or not they share a status.
type PageStatus = Status where it is :placed | :fetch | :lost
data DrawnRow { status: PageStatus, has_note: Bool }
type DrawnRows = List<DrawnRow> where 1 <= it.size <= 12

fn drawn_survey(pages: [DrawnRow], are_alternates: [Bool]) -> Survey {
  order = List.filled_by(pages.size, at => Row {
    status: pages[at].status,
    page: Label {
      leaf: Leaf { numbering: :arabic, number: at / 2 + 1 },
      side: if at % 2 == 0 { :front } else { :back },
    },
    file: if pages[at].status is :placed { "{at}.jpg" } else { none },
    note: if pages[at].has_note { "why" } else { "" },
  })

  set_aside = List.filled_by(are_alternates.size, at => Row {
    status: if are_alternates[at] { :alternate } else { :unplaced },
    file: "other{at}.jpg",
    note: "note{at}",
  })

  Survey { notebook: "A", order, set_aside }
}

// Returns the words of each line under a title.
fn lines_under(title: Str, report: Str) -> List<List<Text>> {
  var lines = List<List<Text>>(), is_inside = false
  for line in report.lines() {
    if not line.starts_with("    ") {
      is_inside = line == "  {title}"
    } else if is_inside {
      lines.push(line.words().map(word => copy word))
    }
  }

  lines
}

test "the text asks for just the pages to fetch, each with its own reason" (pages: DrawnRows) {
  found = drawn_survey(pages, [])
  names = found.order.map(row => "{row.page else panic("a drawn row has a page")}")
  var asked = List<(Int, Bool)>()
  for words in lines_under("Fetch and scan again", text(found)) {
    first = names.find(words[0]) else panic("a request starts with a page")
    last = if words.get(1) == "to" {
      names.find(words[2]) else panic("no last page")
    } else {
      first
    }

    for at in first..=last { asked.push((at, words.has("why"))) }
  }

  var expected = List<(Int, Bool)>()
  for at, page in pages {
    if page.status is :fetch { expected.push((at, page.has_note)) }
  }

  expect asked == expected
}

test "the text has each page and file once, under its status" (
  pages: DrawnRows,
  are_alternates: List<Bool>,
) {
  report = text(drawn_survey(pages, are_alternates))
  [placed, fetch, lost] = [Status.placed, :fetch, :lost].map(
    status => pages.count(page => page.status == status)
  ) else panic("three statuses have three counts")
  expect report.lines()[0]
    == "A: {placed} of {pages.size} pages placed, {fetch} to fetch, {lost} lost"

  order = lines_under("Reading order", report)
  expect order.size == pages.size
  for at, page in pages {
    shown = match page.status {
      :placed => "{at}.jpg{if page.has_note { " why" } else { "" }}"
      else => "({page.status.name})"
    }

    expect order[at].join(" ") == "{at / 2 + 1}{if at % 2 == 0 { "r" } else { "v" }} {shown}"
  }

  var alternates = List<List<Text>>(), unplaced = List<List<Text>>()
  for at, is_alternate in are_alternates {
    edit lines = if is_alternate { alternates } else { unplaced }
    lines.push(["other{at}.jpg", "note{at}"])
  }

  expect lines_under("Alternates", report) == alternates
  expect lines_under("Unplaced", report) == unplaced
}
