// Lists a notebook's leaves, with the lost ones in parentheses, or else says what's wrong.
fn leaves_of(leaves: Str, lost: Str) -> Text {
  books = parse("notebook,leaves,lost\nA,\"{leaves}\",\"{lost}\"\n") catch e { return "{e}" }
  fronts = books[0].pages.filter(page => page.label.side is :front)
  fronts
    .map(page => if page.is_lost { "({page.label.leaf})" } else { "{page.label.leaf}" })
    .join(" ")
}

test leaves_of {
  "i-iv 1-3", ""          => "i ii iii iv 1 2 3"
  "1–3, I; 7", "2"        => "1 (2) 3 i 7"
  "1-3 2c 2a-2b", "2b"    => "1 2 2a (2b) 2c 3"
  "iia i-iii", ""         => "i ii iia iii"
  "1-3 1a", "1-2"         => "(1) 1a (2) 3"
  "1 1q-1s", ""           => "1 1q 1s"
  "x-xi xb xa x.c", "x.c" => "x xa xb (x.c) xi"
  "x xb lxxxix xc", ""    => "x xb lxxxix xc"
  "x xb-x.c xc", "xc"     => "x xb x.c (xc)"
  "", ""                  => "line 2: the notebook has no leaves"
  "1-3 3", ""             => "line 2: leaf 3 is listed twice"
  "1-3 4a", ""            => "line 2: sheet 4a needs leaf 4 to follow"
  "1-20", "71"            => "line 2: leaf 71 is lost, but isn't one of the leaves"
}

test "sheet c of leaf x isn't put where leaf 90 would go" {
  expect leaves_of("x-xi xa xb xc xd", "")
    == "line 2: xc is a Roman numeral, so write x.c for the sheet"
}

test "a Roman leaf's sheets follow it or are refused, if each is written as a numeral and a letter" {
  for number in 1..=1100 {
    host = Leaf { numbering: :roman, number }
    sheets = "a b c d e".words().map(letter => "{host}{letter}").join(" ")
    found = leaves_of("{host} 1 {sheets}", "")
    expect found == "{host} {sheets} 1" or found.ends_with("for the sheet")
  }
}

// Each kind of leaf, in order. A range can join any two of one kind.
const kinds = ["i ii iii iv v", "8 9 10 11", "9a 9b 9c"]

type Kind = Int where 0 <= it <= 2

// A leaf or a range, in a lost cell or a rescan cell.
data Item { kind: Kind, start: u8, length: u8, is_capital: Bool }

// Returns an item's text, and the leaves that it lists.
fn written(item: Item, dash: Str) -> (Text, List<Text>) {
  all = kinds[item.kind].words().list()
  range = all[Int(item.start) % all.size..].first_items(1 + Int(item.length) % all.size)
  text = if range is [only] { copy only } else { "{range[0]}{dash}{range[range.size - 1]}" }
  (if item.is_capital { text.upper_ascii() } else { text }, range.map(leaf => copy leaf))
}

test "a lost cell is accepted and understood, however it's written" (items: List<Item>) {
  separator = each(" ", ",", "; ", "\t", "\r\n")
  dash = each("-", "–")
  var cell = "", lost = Set<Text>()
  for item in items {
    (text, range) = written(item, dash)
    cell.add(text)
    cell.add(separator)
    for leaf in range { lost.add(leaf) }
  }

  expected = "i ii iii iv v 8 9 9a 9b 9c 10 11".words()
    .map(leaf => if lost.has(leaf) { "({leaf})" } else { copy leaf })
  expect leaves_of("i-v 8-11 9a-9c", cell) == expected.join(" ")
}

test "a range runs upward, between leaves of one kind" {
  item = each("3-1", "i-4", "1-2a", "1a-2b", "1b-1a", "12r", "1-", "-", "1-2-3", "cover")
  expected = "line 2: \"{item}\" isn't a leaf or a range such as 12a, 1-48 or i-iv"
  expect leaves_of(item, "") == expected
  expect leaves_of("1-3", item) == expected
}

const too_many = "line 2: a cell lists more than 100000 leaves"

test "a cell may list 100000 leaves and no more, of any kinds and in any number of ranges" {
  // Each of these lists 100000.
  cell = each("1-100000", "7-60006, 70001-110000", "1-99994 i-iv 5q-5s", "1q 1-99999")
  books = parse("notebook,leaves,lost\nA,\"{cell}\",\"{cell}\"\n")
  expect books[0].pages.size == 200_000 and books[0].pages.all(page => page.is_lost)

  for more in ["200000", "x", "7a", "7a-7c", "200001-300000"] {
    expect leaves_of("{cell} {more}", "") == too_many
    expect leaves_of("1", "{more} {cell}") == too_many
  }
}

type Digit = Int where 0 <= it <= 9

test "a longer range is refused, however long" (first: u16, digits: List<Digit>) {
  range = "{first}-{Int(first) + 100_000}{digits.map(digit => "{digit}").join("")}"
  expect leaves_of(range, "") == too_many
  expect leaves_of("1", range) == too_many
}

test "a range is refused for its length at the edges of a number's size, and in Roman numerals" {
  range = each(
    "0-72057594037927936",
    "1-72057594037927937",
    "0-9223372036854775807",
    "1-18446744073709551617",
    "i-{"m".repeat(100)}i",
  )
  expect leaves_of(range, "") == too_many
}

test "a spreadsheet's export is read, whatever its other columns" {
  books = parse("\u{feff}Site,Lost,Notebook ,Leaves\r\nUr,,A,1\r\n,,,\r\nUr,2, B ,1-2\r\n")
  expect books.map(book => book.name) == ["A", "B"]
  expect books[1].pages.map(page => "{page.label}") == ["1r", "1v", "2r", "2v"]
  expect books[1].pages.map(page => page.is_lost) == [false, false, true, true]
}

test "a second column of losses isn't passed over, though other headings may be alike" {
  expect error_in("notebook,leaves,Lost,{each("lost", "Lost ", "LOST")}\nA,1-2,,2\n")
    == "line 1: there's more than one column called lost"
  expect error_in("notebook,leaves,lost,Site,site\nA,1-2,2,,\n") == "none"
}

test "other columns may have the very same heading" {
  expect error_in("notebook,leaves,lost,date,date\nA,1-2,2,1961,1962\n") == "none"
}

type Heading = date | site | losses | untitled

test "other columns and blank rows never change the books" (others: List<(Heading, u8)>) {
  var columns: List<(Text, Text)> = [("notebook", "A"), ("leaves", "1-3"), ("lost", "2")]
  for (heading, at) in others {
    title = if heading is :untitled { "" } else { heading.name }
    columns.insert(Int(at) % (columns.size + 1), (title, "3"))
  }

  header = columns.map(column => column.0).join(",")
  row = columns.map(column => column.1).join(",")
  blank = each("", "\n", "  \n", ",\n", "{",".repeat(columns.size - 1)}\n")
  expect parse("{header}\n{blank}{row}\n{blank}") == [describe("A", "1-3", "2")]
}

fn error_in(text: Str) -> Text {
  _ = parse(text) catch e { return "{e}" }
  "none"
}

test error_in {
  ""                                   => "line 1: there's no column called notebook"
  "notebook,leaves,lots\n"             => "line 1: there's no column called lost"
  "notebook,leaves,lost\nA,1,\nA,2,\n" => "line 3: A is described twice"
  "notebook,leaves,lost\n../A,1,\n"    => "line 2: \"../A\" can't be the name of a folder"
  "notebook,leaves,lost\nA,1-3,1,2\n"  => "line 2: a row has a different number of cells than the header"
  "notebook,leaves,lost,lost\n"        => "line 1: there's more than one column called lost"
  "notebook,leaves,lost\nA,1\n"        => "line 2: a row has a different number of cells than the header"
}

// Lists a notebook's marked pages, or else says what's wrong.
fn marks_of(leaves: Str, rescan: Str) -> Text {
  books = parse("notebook,leaves,lost,rescan\nA,\"{leaves}\",,\"{rescan}\"\n") catch e {
    return "{e}"
  }

  books[0].pages
    .filter(page => books[0].marked.has(page.label))
    .map(page => "{page.label}")
    .join(" ")
}

test marks_of {
  "1-3", " "                    => ""
  "1-30 12a", "7 12a:v 20-22:r" => "7r 7v 12av 20r 21r 22r"
  "1-3 1a", "1-2"               => "1r 1v 2r 2v"
  "1-3", "2:r 1-2:r 2:v 2"      => "1r 2r 2v"
  "i-v", "iv"                   => "iv-r iv-v"
  "i-v", "I:v; v:v"             => "i-v v-v"
  "x x.c", "x.c:r"              => "x.c-r"
  "1-3", "1 17:v"               => "line 2: leaf 17 is marked for rescan, but isn't one of the leaves"
  "1-2 4", "1-4:r"              => "line 2: leaf 3 is marked for rescan, but isn't one of the leaves"
}

test "a mark that can't be read is named in full" {
  item = each("2:x", "2:R", "2:V", "2:", ":r", "2:rv", "2:r:v", "2:recto", "2r", "1:r-3", "3-1:v")
  expect marks_of("1-3", "1 {item}")
    == "line 2: \"{item}\" isn't a mark for rescan such as 7, 12a:v or 20-24:r"
}

test "only a rescan cell takes a side" {
  expected = "line 2: \"2:r\" isn't a leaf or a range such as 12a, 1-48 or i-iv"
  expect leaves_of("1 2:r", "") == expected and leaves_of("1-3", "2:r") == expected
}

test "a rescan cell is accepted and understood, however it's written" (items: List<(Item, Side?)>) {
  separator = each(" ", ",", "; ", "\t", "\r\n")
  dash = each("-", "–")
  var cell = "", marked = Set<(Text, Side)>()
  for (item, only) in items {
    (text, range) = written(item, dash)
    cell.add(text + (only.map(side => ":{side.mark}") else "") + separator)
    for leaf in range {
      for side in Side.all {
        if only is none or only == side { marked.add((leaf, side)) }
      }
    }
  }

  book = describe("A", "i-v 8-11 9a-9c", "", cell)
  for at, page in book.pages {
    expect book.is_marked(at) == marked.has(("{page.label.leaf}", page.label.side))
  }
}

test "a rescan cell may list 100000 leaves and no more, whichever sides it marks" {
  (cell, count) =
    each(("1-100000", 200_000), ("1-100000:v", 100_000), ("1-50000:r 1-50000", 100_000))
  expect describe("A", "1-100000", "", cell).marked.size == count
  expect marks_of("1", "{cell} 1:r") == too_many
}

test "a range of marks is refused for its length, however long" {
  expect marks_of("1", "1-{each("100001", "18446744073709551617")}{each("", ":r")}") == too_many
}

test "the heading rescan is read like the others, and may be left out" {
  heading = each("rescan", " Rescan ", "RESCAN")
  expect parse("{heading},notebook,leaves,lost\n1:v,A,1-2,2\n,B,1,\n")
    == [describe("A", "1-2", "2", "1:v"), describe("B", "1", "", "")]
  expect parse("notebook,leaves,lost,{heading}\nA,1-2,2,\n")
    == parse("notebook,leaves,lost\nA,1-2,2\n")
  expect error_in("notebook,leaves,lost,rescan,{heading}\nA,1-2,,,2\n")
    == "line 1: there's more than one column called rescan"
}

table Extra      | text: Str {
  space          | " "
  tab            | "\t"
  line_break     | "\n"
  no_break_space | "\u{a0}"
  zero_width     | "\u{200b}"
  hyphen         | "-"
  comma          | ","
  question       | "?"
  digit          | "2"
  accented       | "é"
}

// A heading has letters, which may be capitals, and extras before any of them or at its end.
fn heading_of(word: Str, is_capital: [Bool], extras: [(Extra, u8)]) -> Text {
  var parts = List.filled_by(word.size, at => {
    letter = word[at..at + 1]
    if is_capital[at] { letter.upper_ascii() } else { copy letter }
  })

  for (extra, at) in extras { parts.insert(Int(at) % (parts.size + 1), copy extra.text) }
  parts.join("")
}

test "marks under a heading that spells rescan are read or refused, and never dropped" (
  is_capital: [Bool; 7],
  extras: List<(Extra, u8)>,
) {
  heading = heading_of(each("rescan", "rescans"), is_capital, extras)
  text = "notebook,leaves,\"{heading}\",lost\nA,1,1:r,\n"
  if heading.trim().lower_ascii() == "rescan" {
    expect parse(text) == [describe("A", "1", "", "1:r")]
  } else {
    // A column that's spelled rightly doesn't excuse it.
    refusal = "line 1: the heading \"{heading}\" should be written as rescan"
    expect error_in(text) == refusal
    expect error_in("rescan,notebook,leaves,lost,\"{heading}\"\n") == refusal
  }
}

test "a heading with other letters is ignored" (is_capital: [Bool; 11], extras: List<(Extra, u8)>) {
  word = each("rescannotes", "torescan", "rescanned", "rescanss", "resan", "scan", "recsan", "")
  expect parse("notebook,leaves,lost,\"{heading_of(word, is_capital, extras)}\"\nA,1,,1:r\n")
    == [describe("A", "1", "")]
}
