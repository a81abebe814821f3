// The catalog's description of each notebook: its leaves in order, and which of them are lost.
import csv
import ./labels { Label, Leaf, Letter }

const max_leaves = 100_000

// One side of a leaf.
pub data Page { label: Label, is_lost: Bool }

// `name` is also the name of the notebook's folder. `pages` is in reading order.
pub data Book { name: Text, pages: List<Page> }

pub type Problem =
  | not_csv(Text)
  | no_column(Text)
  | bad_name(Text)
  | repeated_name(Text)
  | no_leaves
  | too_many_leaves
  | bad_range(Text)
  | repeated_leaf(Leaf)
  | no_leaf_to_follow(Leaf)
  | lost_but_not_listed(Leaf)

pub data Error { line: Size, problem: Problem }

pub Error is Shown {
  fn text(self) -> Text {
    message = match @problem {
      :not_csv(reason) => reason
      :no_column(name) => "there's no column called {name}"
      :bad_name(name) => "\"{name}\" can't be the name of a folder"
      :repeated_name(name) => "{name} is described twice"
      :no_leaves => "the notebook has no leaves"
      :too_many_leaves => "a cell lists more than {max_leaves} leaves"
      :bad_range(item) => "\"{item}\" isn't a leaf or a range such as 12a, 1-48 or i-iv"
      :repeated_leaf(leaf) => "leaf {leaf} is listed twice"
      :no_leaf_to_follow(sheet) => "sheet {sheet} needs leaf {host_of(sheet)} to follow"
      :lost_but_not_listed(leaf) => "leaf {leaf} is lost, but isn't one of the leaves"
    }

    "line {@line}: {message}"
  }
}

// Returns the leaf that a sheet is inserted after.
fn host_of(sheet: Leaf) -> Leaf { Leaf { ..sheet, letter: none } }

fn check_leaf_count(count: Int) {
  if count > max_leaves { fail Problem.too_many_leaves }
}

// Expands 7, 1-48, i-iv or 12a-12c.
fn parse_range(item: Str) -> List<Leaf>? {
  (from, to) = item.cut('-')

  // A range is also too long if its end has too many digits to be read as a leaf.
  if from.parse_size_clamped() is some(start) and to?.parse_size_clamped() is some(end) {
    check_leaf_count(end - start + 1)
  }

  first = try labels.parse_leaf(from)
  last = try labels.parse_leaf(to else from)
  if first.numbering != last.numbering { return none }

  var leaves = List<Leaf>()
  match (first.letter, last.letter) {
    (none, none) => {
      check_leaf_count(last.number - first.number + 1)
      for number in first.number..=last.number { leaves.push(Leaf { ..first, number }) }
    }
    (some(low), some(high)) if first.number == last.number => for letter in low..=high {
      if labels.can_mark_sheet(letter) { leaves.push(Leaf { ..first, letter: Letter(letter) }) }
    }
    else => return none
  }

  if leaves.is_empty() { none } else { leaves }
}

const item_separators = ascii_set(" \t\r\n,;")

fn parse_leaves(cell: Str) -> List<Leaf> {
  claim if succeeds { result.size <= 100_000 }

  var leaves = List<Leaf>()
  for item in cell.replace("–", "-").split_in(item_separators) {
    if item.is_empty() { continue }
    leaves.append(parse_range(item) else fail Problem.bad_range(item))
    check_leaf_count(leaves.size)
  }

  leaves
}

// Keeps the order of the numbered leaves, and puts each inserted sheet after its own.
fn in_binding_order(listed: [Leaf]) -> List<Leaf> {
  var positions = Map<Leaf, Size>()
  for at, leaf in listed {
    if positions.has(leaf) { fail Problem.repeated_leaf(leaf) }
    positions[leaf] = at
  }

  if listed.first_where(leaf => not positions.has(host_of(leaf))) is some(sheet) {
    fail Problem.no_leaf_to_follow(sheet)
  }

  listed.sorted_by(leaf => (positions[host_of(leaf)], leaf.letter else 0))
}

fn pages_of(leaves: [Leaf], lost: Set<Leaf>) -> List<Page> {
  // Each leaf gives its front and then its back, and they're lost just if the leaf is.
  claim result.size == 2 * leaves.size
  claim every at, page in result {
    page.label.leaf == leaves[at / 2]
      and (page.label.side is :front) == (at % 2 == 0)
      and page.is_lost == lost.has(page.label.leaf)
  }

  List.filled_by(2 * leaves.size, at => Page {
    label: Label { leaf: leaves[at / 2], side: if at % 2 == 0 { :front } else { :back } },
    is_lost: lost.has(leaves[at / 2]),
  })
}

// Builds a book from the cells of its row.
pub fn describe(name: Str, leaves_cell: Str, lost_cell: Str) -> Book {
  if name is "" | "." | ".." or name.has('/') or name.has(0) { fail Problem.bad_name(name) }
  leaves = in_binding_order(parse_leaves(leaves_cell))
  if leaves.is_empty() { fail Problem.no_leaves }

  // A slip here would send someone to look for a lost leaf, so it isn't passed over.
  lost = parse_leaves(lost_cell)
  listed = Set.of(leaves)
  if lost.first_where(leaf => not listed.has(leaf)) is some(leaf) {
    fail Problem.lost_but_not_listed(leaf)
  }

  Book { name, pages: pages_of(leaves, Set.of(lost)) }
}

fn column(names: [Text], wanted: Str) -> Size {
  names.find_where(name => name.trim().lower_ascii() == wanted)
    else fail Error { line: 1, problem: :no_column(wanted) }
}

fn parse_rows(text: Str) -> List<Book> {
  var reader = csv.named_reader(text, ',')
  name_at = column(reader.names, "notebook")
  leaves_at = column(reader.names, "leaves")
  lost_at = column(reader.names, "lost")

  var books = List<Book>(), names = Set<Text>()
  while reader.next() {
    row = reader.row
    if row.all(cell => cell.is_blank()) { continue }
    book = describe(row[name_at].trim(), row[leaves_at], row[lost_at]) catch problem {
      fail Error { line: reader.line, problem }
    }

    if names.has(book.name) {
      fail Error { line: reader.line, problem: :repeated_name(book.name) }
    }

    names.add(book.name)
    books.push(book)
  }

  books
}

// Reads a CSV file with the columns notebook, leaves and lost, and any others.
pub fn parse(text: Str) -> List<Book> {
  // No notebook has more than 100000 leaves, of two pages each.
  claim if succeeds {
    every book in result { book.pages.size <= 2 * 100_000 }
  }

  parse_rows(text) catch csv.ParseError(e) {
    fail Error { line: e.line, problem: :not_csv("{e.kind.message()}") }
  }
}
