// The catalog's description of each notebook: its leaves in order, which of them are lost, and
// which pages are marked for rescan.
part cells, proofs/catalog

import csv
import ./labels { Label, Leaf, Letter, Side }

const max_leaves = 100_000

// One side of a leaf.
pub data Page { label: Label, is_lost: Bool }

// `name` is also the name of the notebook's folder. `pages` is in reading order. The marks for
// rescan are kept apart from the pages, so that fitting shot numbers to pages can't depend on them.
// No lost page has one.
pub data Book { name: Text, pages: List<Page>, marked: Set<Label> }

pub fn Book.is_marked(self, page: Int) -> Bool {
  claim result == any label in @marked { label == @pages[page].label }

  @marked.has(@pages[page].label)
}

pub type Problem =
  | not_csv(Text)
  | no_column(Text)
  | repeated_column(Text)
  | misspelled_rescan(Text)
  | wrong_cell_count
  | bad_name(Text)
  | repeated_name(Text)
  | no_leaves
  | too_many_leaves
  | bad_range(Text)
  | repeated_leaf(Leaf)
  | no_leaf_to_follow(Leaf)
  | sheet_as_numeral(Leaf, sheet: Leaf)
  | lost_but_not_listed(Leaf)
  | bad_mark(Text)
  | marked_but_not_listed(Leaf)

pub data Error { line: Size, problem: Problem }

pub Error is Shown {
  fn text(self) -> Text {
    message = match @problem {
      :not_csv(reason) => reason
      :no_column(name) => "there's no column called {name}"
      :repeated_column(name) => "there's more than one column called {name}"
      :misspelled_rescan(heading) => "the heading \"{heading}\" should be written as rescan"
      :wrong_cell_count => "a row has a different number of cells than the header"
      :bad_name(name) => "\"{name}\" can't be the name of a folder"
      :repeated_name(name) => "{name} is described twice"
      :no_leaves => "the notebook has no leaves"
      :too_many_leaves => "a cell lists more than {max_leaves} leaves"
      :bad_range(item) => "\"{item}\" isn't a leaf or a range such as 12a, 1-48 or i-iv"
      :repeated_leaf(leaf) => "leaf {leaf} is listed twice"
      :no_leaf_to_follow(sheet) => "sheet {sheet} needs leaf {host_of(sheet)} to follow"
      :sheet_as_numeral(leaf, sheet) => "{leaf} is a Roman numeral, so write {sheet} for the sheet"
      :lost_but_not_listed(leaf) => "leaf {leaf} is lost, but isn't one of the leaves"
      :bad_mark(item) => "\"{item}\" isn't a mark for rescan such as 7, 12a:v or 20-24:r"
      :marked_but_not_listed(leaf) =>
        "leaf {leaf} is marked for rescan, but isn't one of the leaves"
    }

    "line {@line}: {message}"
  }
}

fn pages_of(leaves: [Leaf], lost: Set<Leaf>) -> List<Page> {
  // Each leaf gives its front and then its back, and they're lost just if the leaf is.
  claim result.size == 2 * leaves.size
  claim every at, page in result {
    page.label.leaf == leaves[at / 2]
      and (page.label.side is :front) == (at % 2 == 0)
      and page.is_lost == lost.has(page.label.leaf)
  }

  claim every label: Label {
    (any page in result { page.label == label }) == leaves.has(label.leaf)
  } by {
    prove every at in 0..leaves.size {
      result[2 * at].label == Label { leaf: leaves[at], side: :front }
        and result[2 * at + 1].label == Label { leaf: leaves[at], side: :back }
    }
  }

  List.filled_by(2 * leaves.size, at => Page {
    label: Label { leaf: leaves[at / 2], side: if at % 2 == 0 { :front } else { :back } },
    is_lost: lost.has(leaves[at / 2]),
  })
}

// The book has both sides of each leaf that the cell lists, and no other page.
pub spec fn has_leaves(book: Book, cell: Str) -> Bool {
  opaque
  every label: Label {
    (any page in book.pages { page.label == label }) == lists(cell, label.leaf)
  }
}

// The pages are in the order in which the cell's leaves are bound, each front before its back. So
// no page is there twice.
pub spec fn has_order(book: Book, cell: Str) -> Bool {
  opaque
  every later in 0..book.pages.size {
    every earlier in 0..later {
      (first, second) = (book.pages[earlier].label, book.pages[later].label)
      if first.leaf == second.leaf {
        first.side is :front and second.side is :back
      } else {
        is_bound_before(cell, first.leaf, second.leaf)
      }
    }
  }
}

// A page is lost just if the cell lists its leaf.
pub spec fn has_losses(book: Book, cell: Str) -> Bool {
  opaque
  every page in book.pages { page.is_lost == lists(cell, page.label.leaf) }
}

// A page is marked for rescan just if the cell marks it and it isn't lost.
pub spec fn has_marks(book: Book, cell: Str) -> Bool {
  opaque
  every label: Label {
    book.marked.has(label)
      == (marks(cell, label)
        and not any page in book.pages { page.label == label and page.is_lost })
  }
}

// Builds a book from the cells of its row.
pub fn describe(name: Str, leaves_cell: Str, lost_cell: Str, rescan_cell: Str = "") -> Book {
  claim if succeeds { result.name == name }

  claim if succeeds {
    has_leaves(result, leaves_cell) and has_losses(result, lost_cell)
  }

  claim if succeeds { has_order(result, leaves_cell) }

  // No loss is passed over.
  claim if succeeds {
    every leaf: Leaf {
      if lists(lost_cell, leaf) { lists(leaves_cell, leaf) }
    }
  }

  claim if succeeds { has_marks(result, rescan_cell) }
  claim if succeeds and rescan_cell.is_empty() { result.marked.is_empty() }

  // No mark is passed over.
  claim if succeeds {
    every label: Label {
      if marks(rescan_cell, label) { lists(leaves_cell, label.leaf) }
    }
  }

  if name is "" | "." | ".." or name.has('/') or name.has(0) { fail Problem.bad_name(name) }
  leaves = in_binding_order(parse_leaves(leaves_cell))
  if leaves.is_empty() { fail Problem.no_leaves }
  prove every later in 0..leaves.size {
    every earlier in 0..later { is_bound_before(leaves_cell, leaves[earlier], leaves[later]) }
  }

  listed = Set.of(leaves)
  check_numerals(leaves, listed)

  // A slip here would send someone to look for a lost leaf, so it isn't passed over.
  lost = parse_leaves(lost_cell)
  if lost.first_where(leaf => not listed.has(leaf)) is some(leaf) {
    fail Problem.lost_but_not_listed(leaf)
  }

  var marked = parse_marks(rescan_cell)
  if marked.first_where(label => not listed.has(label.leaf)) is some(label) {
    fail Problem.marked_but_not_listed(label.leaf)
  }

  // A lost leaf can't be shot again, so any pictures that there are of it have to stay.
  gone = Set.of(lost)
  marked.retain(label => not gone.has(label.leaf))
  Book { name, pages: pages_of(leaves, gone), marked: Set.of(marked) }
}

// Rescan cells that differ only in lost leaves give the very same book. A survey is made from just
// the book and its files, so a mark on a lost leaf changes nothing in it.
pub proof fn marks_on_lost_leaves_change_nothing(
  name: Str,
  leaves_cell: Str,
  lost_cell: Str,
  one_cell: Str,
  other_cell: Str,
) {
  require every label: Label {
    lists(lost_cell, label.leaf) or marks(one_cell, label) == marks(other_cell, label)
  }

  claim if describe(name, leaves_cell, lost_cell, one_cell) returns one
      and describe(name, leaves_cell, lost_cell, other_cell) returns other {
    one == other
  } by {
    if describe(name, leaves_cell, lost_cell, one_cell) returns one
        and describe(name, leaves_cell, lost_cell, other_cell) returns other {
      prove one.pages == other.pages
    }
  }
}

// Only this column has the title, in either case and with any spaces around it.
pub spec fn is_column(header: [Text], at: Int, title: Str) -> Bool {
  0 <= at < header.size
    and every other, heading in header { (heading.trim().lower_ascii() == title) == (other == at) }
}

spec fn lacks_column(header: [Text], title: Str) -> Bool {
  every heading in header { heading.trim().lower_ascii() != title }
}

fn find_column(names: [Text], wanted: Str) -> Size? {
  claim if succeeds and result is some(at) { is_column(names, at, wanted) }
  claim if succeeds and result is none { lacks_column(names, wanted) }

  titles = names.map(name => name.trim().lower_ascii())
  at = try titles.find(wanted)

  // Reading just one of them could pass over a loss or a mark.
  if titles[at + 1..].has(wanted) { fail Error { line: 1, problem: :repeated_column(wanted) } }
  at
}

fn column(names: [Text], wanted: Str) -> Size {
  claim if succeeds { is_column(names, result, wanted) }

  find_column(names, wanted) else fail Error { line: 1, problem: :no_column(wanted) }
}

fn spells_rescan(heading: Str) -> Bool {
  letters = heading.lower_ascii().bytes.filter(byte => byte.is_letter())
  letters.utf8() is some("rescan" | "rescans")
}

// This column may be left out, so a slip in its heading would drop every mark without a word.
fn find_rescan_column(names: [Text]) -> Size? {
  claim if succeeds and result is some(at) { is_column(names, at, "rescan") }
  claim if succeeds and result is none { lacks_column(names, "rescan") }

  found = find_column(names, "rescan")
  for at, name in names {
    if found != at and spells_rescan(name) {
      fail Error { line: 1, problem: :misspelled_rescan(name) }
    }
  }

  found
}

// The book is what a row says, under the headings notebook, leaves, lost and any rescan.
pub spec fn is_described(book: Book, header: [Text], row: [Text]) -> Bool {
  opaque
  row.size == header.size
    and (any at, cell in row {
      is_column(header, at, "notebook") and book.name == cell.trim()
    })
    and (any at, cell in row {
      is_column(header, at, "leaves") and has_leaves(book, cell) and has_order(book, cell)
    })
    and (any at, cell in row { is_column(header, at, "lost") and has_losses(book, cell) })
    and ((lacks_column(header, "rescan") and book.marked.is_empty())
      or any at, cell in row { is_column(header, at, "rescan") and has_marks(book, cell) })
}

spec fn is_blank(row: [Text]) -> Bool { row.all(cell => cell.is_blank()) }

// Each book comes from a row below the header, and each such row that isn't blank gives a book.
pub spec fn are_described(books: [Book], table: [List<Text>], row_count: Int) -> Bool {
  1 <= row_count <= table.size
    and (every book in books {
      any at in 1..row_count {
        not is_blank(table[at]) and is_described(book, table[0], table[at])
      }
    })
    and every at in 1..row_count {
      is_blank(table[at]) or any book in books { is_described(book, table[0], table[at]) }
    }
}

spec fn have_own_names(books: [Book]) -> Bool {
  every later, book in books {
    every earlier in 0..later { books[earlier].name != book.name }
  }
}

fn parse_rows(text: Str) -> List<Book> {
  claim if succeeds { have_own_names(result) }
  claim if succeeds { csv.rows(text, ',') succeeds }
  claim if succeeds and csv.rows(text, ',') returns table {
    are_described(result, table, table.size)
  }

  // A named reader would refuse other columns that share a heading, and blank rows that are short.
  var reader = csv.reader(text, ',')
  header: List<Text> = if reader.next() { reader.row } else { [] }
  name_at = column(header, "notebook")
  leaves_at = column(header, "leaves")
  lost_at = column(header, "lost")
  rescan_at = find_rescan_column(header)

  var books = List<Book>(), names = Set<Text>()
  spec var rows_read = 1
  spec body = csv.without_bom(text, true)
  spec cells = csv.table_of(body, ',')
  spec limit = reader.max_cells
  proof csv.table_splits_at_first_record(header, body, ',')
  while reader.next() {
    invariant have_own_names(books) and every book in books { names.has(book.name) }
    invariant reader.max_cells == limit
    invariant if csv.is_table(reader.remaining(), ',', limit) { csv.is_table(body, ',', limit) }
    invariant reader.separator_byte() == ',' and not reader.is_exact()
    invariant 1 <= rows_read <= cells.size
      and cells[rows_read..] == csv.table_of(reader.remaining(), ',')
    invariant if csv.rows(text, ',') returns table {
      table[0] == header and are_described(books, table, rows_read)
    }

    row = reader.row
    prove if csv.rows(text, ',') returns table {
      rows_read < table.size and table[rows_read] == row
    }

    spec rows_read += 1
    if row.all(cell => cell.is_blank()) { continue }
    if row.size != header.size { fail Error { line: reader.line, problem: :wrong_cell_count } }
    rescan_cell: Str = if rescan_at is some(at) { row[at] } else { "" }
    book = describe(row[name_at].trim(), row[leaves_at], row[lost_at], rescan_cell) catch problem {
      fail Error { line: reader.line, problem }
    }

    if names.has(book.name) {
      fail Error { line: reader.line, problem: :repeated_name(book.name) }
    }

    prove is_column(header, leaves_at, "leaves")
      and has_leaves(book, row[leaves_at])
      and has_order(book, row[leaves_at])
    prove is_column(header, lost_at, "lost") and has_losses(book, row[lost_at])
    prove if rescan_at is some(at) {
      is_column(header, at, "rescan") and has_marks(book, row[at])
    } else {
      lacks_column(header, "rescan") and book.marked.is_empty()
    }

    prove is_described(book, header, row)
    prove if csv.rows(text, ',') returns table {
      is_described(book, table[0], table[rows_read - 1])
    }

    names.add(book.name)
    books.push(book)
  }

  books
}

// Some row of the table has this notebook's name, and lists this leaf under the heading lost.
pub spec fn records_as_lost(table: [List<Text>], notebook: Str, leaf: Leaf) -> Bool {
  any at in 1..table.size {
    row = table[at]
    not is_blank(row)
      and (any place, cell in row {
        is_column(table[0], place, "notebook") and cell.trim() == notebook
      })
      and any place, cell in row { is_column(table[0], place, "lost") and lists(cell, leaf) }
  }
}

// Reads a CSV file with the columns notebook, leaves and lost, perhaps rescan, and any others.
pub fn parse(text: Str) -> List<Book> {
  // The books, with their pages, losses and marks, are those that the rows describe.
  claim if succeeds {
    csv.rows(text, ',') returns table and are_described(result, table, table.size)
  }

  claim if succeeds { have_own_names(result) }

  // So a page is lost just if the catalog records the loss of its leaf.
  claim if succeeds and csv.rows(text, ',') returns table {
    every book in result {
      every page in book.pages {
        page.is_lost == records_as_lost(table, book.name, page.label.leaf)
      }
    }
  }

  // No notebook has more than 100000 leaves, of two pages each.
  claim if succeeds {
    every book in result { book.pages.size <= 2 * 100_000 }
  }

  books = parse_rows(text) catch csv.ParseError(e) {
    fail Error { line: e.line, problem: :not_csv("{e.kind.message()}") }
  }

  prove if csv.rows(text, ',') returns table {
    every book in books {
      every page in book.pages {
        page.is_lost == records_as_lost(table, book.name, page.label.leaf)
      }
    }
  } by {
    if csv.rows(text, ',') returns table { losses_are_the_recorded_ones(books, table) }
  }

  books
}
