test format_of {
  "0001_1r.JPG"             => :checked(:plain)
  "backs/0001_1v.jpeg"      => :checked(:plain)
  "0001_1r.nef"             => :checked(:raw_tiff)
  "0001_1r.orf"             => :unchecked
  "0001_1r.jpg.xmp"         => none
  "jpg"                     => none
  "._0001_1r.jpg"           => none
  ".thumbnails/0001_1r.jpg" => none
}

fn parse_alone(path: Str, notebook: Str) -> Name? { parse(path, naming_of(notebook, [path])) }

test parse_alone {
  "0023_12v.jpg", "A"                 => Name { shot: 23, label: "12v" }
  "run 2/IMG_0023-xiv-v.jpg", "A"     => Name { shot: 23, label: "xiv-v" }
  "DSC0023 - 12a.back.tif", "A"       => Name { shot: 23, label: "12a.back" }
  "trench-3_0023_12v.jpg", "trench-3" => Name { shot: 23, label: "12v" }
  "1962_0023.jpg", "1962"             => Name { shot: 23, label: "" }
  "12_5r.jpg", "1"                    => Name { shot: 12, label: "5r" }
  "1_1r.jpg", "1"                     => Name { shot: 1, label: "1r" }
  "IMG_0024.jpg", "A"                 => Name { shot: 24, label: "" }
  "trench-3_12r.jpg", "trench-3"      => none
  "trench-3.jpg", "trench-3"          => none
  "12r.jpg", "A"                      => none
  "cover.jpg", "A"                    => none
  "99999999999999999999_1r.jpg", "A"  => none
}

fn parse_beside(path: Str, other: Str) -> Name? { parse(path, naming_of("7", [path, other])) }

test parse_beside {
  "7_12.jpg", "8_12v.jpg"   => Name { shot: 7, label: "12" }
  "7_12.jpg", "6_11v.jpg"   => Name { shot: 7, label: "12" }
  "7_12.jpg", "9_13r.jpg"   => Name { shot: 12, label: "" }
  "7_12.jpg", "7_8_4v.jpg"  => Name { shot: 12, label: "" }
  "7_12.jpg", "8_1_4v.jpg"  => Name { shot: 12, label: "" }
  "7_12.jpg", "8_12v.txt"   => Name { shot: 12, label: "" }
  "7_90_2v.jpg", "8_4v.jpg" => Name { shot: 90, label: "2v" }
}

type Word = List<Part> where it.size <= 4

table Part | text: Str {
  number   | "12"
  front    | "r"
  numeral  | "v"
  word     | "cover"
  joint    | "_"
}

test "a notebook's name in front of a file's adds nothing to what it says" (parts: Word) {
  notebook = each("A", "trench-3", "1962-b", "ur 1962.2")
  name = "{parts.map(part => part.text).join("")}.jpg"
  expect parse_alone("{notebook}{each("_", " - ")}{name}", notebook) == parse_alone(name, notebook)
}

test "the case of a notebook's name in a file's changes nothing" (parts: Word, are_capitals: u16) {
  notebook = each("A", "trench-3", "Trench-3", "1962-B", "Çatal 2.az")
  var written = ""
  for at, char in notebook.char_list() {
    letter = "{char}"
    written.add(
      if (are_capitals >> at) % 2 == 1 { letter.upper_ascii() } else { letter.lower_ascii() }
    )
  }

  rest = "{parts.map(part => part.text).join("")}.jpg"
  expect parse_alone("{written}_{rest}", notebook) == parse_alone(rest, notebook)
}

test "only the letters A to Z match in either case, and only in the whole of the notebook's name" {
  expect parse_alone("çatal-3_12.jpg", "Çatal-3") == Name { shot: 3, label: "12" }
  expect parse_alone("Trench-31_12.jpg", "trench-3") == Name { shot: 31, label: "12" }
  expect parse_alone("é3_12.jpg", "A") == Name { shot: 3, label: "12" }
}
