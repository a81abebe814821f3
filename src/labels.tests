fn read_as(text: Str) -> Text { readings(text).map(label => "{label}").join(" ") }

test read_as {
  "12r"       => "12r"
  "012V"      => "12v"
  "12"        => "12r"
  "12a"       => "12ar"
  "12av"      => "12av"
  "12b_verso" => "12bv"
  "7 back"    => "7v"
  "0-front"   => "0r"
  "XIIr"      => "xii-r"
  "iia.v"     => "iia-v"
  "v"         => "v-r"
  "vv"        => "v-v"
  "i-v"       => "i-v"
  "iv"        => "iv-r i-v"
  "xv"        => "xv-r x-v"
  "mcmxciv-r" => "mcmxciv-r"
}

test "other words have no reading" {
  expect read_as(
    each("", "r", "cover", "iiiii", "12rv", "12ab", "-3", "+3", "12v-13r", "12é", "12.a", ".c")
  ) == ""
  expect read_as("99999999999999999999r") == ""
}

test "every Roman numeral reads back" {
  for number in 1..4000 { expect parse_roman(roman_numeral(number)) == number }
}

test "a label as it's printed has one reading" (number: u8, is_inserted: Bool, side: Side) {
  letter: Letter? = if is_inserted { 'a' } else { none }
  leaf = Leaf { numbering: each(Numbering.all), number: Int(number) + 1, letter }
  label = Label { leaf, side }
  expect readings("{label}") == [label]
}

test "every sheet reads back as it's printed, and as nothing else" {
  for number in 1..=1100 {
    for letter in "abcdefghijklmnopqstuwxyz".bytes {
      leaf = Leaf { numbering: :roman, number, letter: Letter(letter) }
      expect parse_leaf("{leaf}") == leaf
      for side in Side.all {
        expect readings("{Label { leaf, side }}") == [Label { leaf, side }]
      }
    }
  }
}
