// Lays a survey out as text to read, or as CSV.
import csv
import printf
import system
import unicode
import ./survey { Row, Survey, Tally }

fn page_text(row: Row) -> Text { row.page.map(page => "{page}") else "" }

fn section(title: Str, rows: [List<Text>]) -> Text {
  if rows.is_empty() { return "" }
  lines = unicode.format_table(rows, []).lines().map(line => "    {line.trim_end()}\n")
  "  {title}\n{lines.join("")}"
}

fn visit_line(tally: Tally) -> List<Text> {
  [
    tally.name else "(undated)",
    "{tally.placed} placed, {tally.alternate} alternate, {tally.unplaced} unplaced",
  ]
}

fn order_line(row: Row) -> List<Text> {
  [
    page_text(row),
    row.file else "({row.status.name})",
    if row.status is :placed { row.note } else { "" },
  ]
}

// Joins neighboring pages that are wanted for the same reason, as in "12v to 13r".
fn fetch_lines(order: [Row]) -> List<List<Text>> {
  var lines = List<List<Text>>()
  for stretch in order.chunks_by(row => (row.status, row.note[..])) {
    first = stretch[0]
    if first.status is not :fetch { continue }
    ending = if stretch.size > 1 { " to {page_text(stretch[stretch.size - 1])}" } else { "" }
    lines.push([page_text(first) + ending, first.note])
  }

  lines
}

fn file_lines(rows: [Row], status: survey.Status) -> List<List<Text>> {
  rows.filter(row => row.status == status).map(row => [row.file else "", row.note])
}

fn heading(found: Survey) -> Text {
  name = printf.replace_control_chars(found.notebook)
  if found.order.is_empty() { return "{name}: not in the catalog\n" }
  "{name}: {found.count(:placed)} of {found.order.size} pages placed, "
    + "{found.count(:fetch)} to fetch, {found.count(:lost)} lost\n"
}

pub fn text(found: Survey) -> Text {
  heading(found)
    + section("Visits", found.visits.map(visit_line))
    + section("Reading order", found.order.map(order_line))
    + section("Fetch and scan again", fetch_lines(found.order))
    + section("Alternates", file_lines(found.set_aside, :alternate))
    + section("Unplaced", file_lines(found.set_aside, :unplaced))
}

pub const csv_header = "notebook,page,status,shot,file,note\n"

// A name that isn't UTF-8 keeps its own bytes, so that it still names the file.
pub fn csv_rows(found: Survey) -> List<u8> {
  var writer = csv.Writer.for_people(',', line_ending: :lf)
  for row in found.order + found.set_aside {
    shot = row.shot.map(shot => "{shot}") else ""
    writer.write_row([
      found.notebook,
      page_text(row),
      row.status.name,
      shot,
      row.file else "",
      row.note,
    ])
  }

  system.raw_name_bytes(writer.take_text())
}
