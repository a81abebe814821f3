// Page labels as people write them, such as 12r, xiv-v and 12a.

pub type Numbering = roman | arabic
pub type Letter = u8 where 'a' <= it <= 'z'

// One sheet of paper. An inserted sheet has the number of the leaf before it, and a letter.
pub data Leaf { numbering: Numbering, number: Size, letter: Letter? = none }

pub table Side | mark: Str {
  front        | "r"
  back         | "v"
}

// One side of a leaf.
pub data Label { leaf: Leaf, side: Side }

// A sheet's letter is set off by a dot where the two would spell a numeral, as in x.c.
pub Leaf is Shown {
  fn text(self) -> Text {
    var text = match @numbering {
      :roman => roman_numeral(@number)
      :arabic => "{@number}"
    }

    letter = @letter else return text
    if parse_roman("{text}{Char(letter)}") is not none { text.push('.') }
    text.push(letter)
    text
  }
}

// A Roman leaf's side is set off by a hyphen, or the back of i would look like the leaf iv.
pub Label is Shown {
  fn text(self) -> Text {
    if @leaf.numbering is :roman { "{@leaf}-{@side.mark}" } else { "{@leaf}{@side.mark}" }
  }
}

const roman_digits: List<(Text, Size)> = [
  ("m", 1000),
  ("cm", 900),
  ("d", 500),
  ("cd", 400),
  ("c", 100),
  ("xc", 90),
  ("l", 50),
  ("xl", 40),
  ("x", 10),
  ("ix", 9),
  ("v", 5),
  ("iv", 4),
  ("i", 1),
]

fn roman_numeral(number: Size) -> Text {
  var text = "", left = number
  for (digits, value) in roman_digits {
    while left >= value {
      text.add(digits)
      left -= value
    }
  }

  text
}

// Takes only the standard spelling, so that a word such as "lid" isn't read as a number.
fn parse_roman(text: Str) -> Size? {
  var rest = text, number = 0
  for (digits, value) in roman_digits {
    while rest.strip_prefix(digits) is some(after) {
      rest = after
      number += value
    }
  }

  if number > 0 and roman_numeral(number) == text { number } else { none }
}

fn parse_numbered_leaf(text: Str) -> Leaf? {
  if text.parse_digits(10) is some(number) {
    return Leaf { numbering: :arabic, number: try Size.of(number) }
  }

  Leaf { numbering: :roman, number: try parse_roman(text) }
}

// No sheet has the letter r or v, since those mark sides.
pub fn can_mark_sheet(letter: Letter) -> Bool { letter is not 'r' | 'v' }

// Reads a leaf's name, in either case.
pub fn parse_leaf(written: Str) -> Leaf? {
  text = written.lower_ascii()
  if parse_numbered_leaf(text) is some(leaf) { return leaf }
  letter = try Letter.of(try text.bytes.last())
  if not can_mark_sheet(letter) { return none }
  host = text[..text.size - 1]
  if host.strip_suffix(".") is some(numeral) {
    return Leaf { numbering: :roman, number: try parse_roman(numeral), letter }
  }

  Leaf { ..try parse_numbered_leaf(host), letter }
}

// Returns the sheet that someone may have meant by a Roman leaf's name, as x.c by xc.
pub fn sheet_spelled_like(leaf: Leaf) -> Leaf? {
  if leaf.numbering is not :roman or leaf.letter is not none { return none }
  numeral = roman_numeral(leaf.number)
  parse_leaf("{numeral.first_bytes(numeral.size - 1)}.{numeral.last_bytes(1)}")
}

const side_words: List<(Text, Side)> = [
  ("r", :front),
  ("recto", :front),
  ("front", :front),
  ("v", :back),
  ("verso", :back),
  ("back", :back),
]

// Removes one mark that separates the parts of a name.
fn without_separator(text: Str) -> Str {
  if text.bytes.last() is some('-' | '_' | ' ' | '.') { text[..text.size - 1] } else { text }
}

// Returns each page that a label could mean. A leaf with no side means its front, so a few labels
// have two readings: iv is the front of leaf 4, or the back of leaf 1.
pub fn readings(written: Str) -> List<Label> {
  claim every later, label in result {
    every earlier in 0..later { result[earlier] != label }
  }

  text = written.lower_ascii()
  var found = List<Label>()
  if parse_leaf(text) is some(leaf) { found.push(Label { leaf, side: :front }) }
  for (word, side) in side_words {
    rest = text.strip_suffix(word) else continue
    if parse_leaf(without_separator(rest)) is some(leaf) { found.push_unique(Label { leaf, side }) }
  }

  found
}
