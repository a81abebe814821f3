test folder_of {
  "2026-04-20/1_1r.jpg"              => "2026-04-20"
  "2026-04-20 rescans/card/1_1r.jpg" => "2026-04-20 rescans"
  "2026-04-20-2/.hidden"             => "2026-04-20-2"
  "2026-04-20é/1_1r.jpg"             => "2026-04-20é"
  "2026-13-45/1_1r.jpg"              => none
  "2026-04-201/1_1r.jpg"             => none
  "2026-04-2/1_1r.jpg"               => none
  "2026-04-2é/1_1r.jpg"              => none
  "2026-4-20 a/1_1r.jpg"             => none
  "2026_04_20/1_1r.jpg"              => none
  " 2026-04-20/1_1r.jpg"             => none
  "retakes/2026-04-20/1_1r.jpg"      => none
  "2026-04-20 1_1r.jpg"              => none
}

test dating_of {
  "2026-04-20 b" => :dated
  "2026-13-45"   => :bad(:not_in_calendar)
  "2026-13-4"    => :bad(:mistyped)
  "2026-04_20"   => :bad(:mistyped)
  "2026-04-201"  => :undated
}

fn numbers(names: [Text]) -> List<Size> {
  assign("A", names.map(name => File { path: "{name}/1_1r.jpg" })).map(file => file.visit)
}

test "visits go in the order of their names, and not of their files' paths" {
  expect numbers(["2026-03-02 b", "2026-03-02", "2025-12-31", "2026-03-02/card"]) == [3, 2, 1, 2]
  expect numbers(["retakes", "2026-03-02 b", "1", "2026-03-02 B"]) == [0, 2, 0, 1]
  expect numbers([]) == []
}

test "a name that isn't UTF-8 goes by its own bytes" {
  stray = system.decode_file_name([0x80])
  expect numbers(["2026-03-02 é", "2026-03-02 {stray}", "2026-03-02 z"]) == [3, 2, 1]
}

test "a date has to be in the calendar" {
  expect numbers([each("2024-02-29", "2000-02-29", "0000-01-01", "9999-12-31")]) == [1]
  date = each("2026-02-29", "1900-02-29", "2026-04-31", "2026-13-01", "2026-00-10", "2026-01-00")
  expect numbers(["9999-99-99", "2026-01-01", "{date} backs"]) fails BadDate {
    notebook: "A",
    folder: "{date} backs",
    problem: :not_in_calendar,
  }
}

// Says what becomes of a folder that's beside the visit of 2026-04-20.
fn fate_of(folder: Str) -> Text {
  found = numbers([folder, "2026-04-20"]) catch e { return "{e}" }
  if found[0] == 0 { "undated" } else if found[0] > found[1] { "later" } else { "earlier" }
}

test "a folder that begins with a date is a visit or is refused, however the date is written" {
  ending = each("", " backs", "-2", "é")
  for year in ["026", "2026", "20260"] {
    for month in ["", "5", "05", "005"] {
      for day in ["", "1", "11", "111"] {
        for first in ["-", "_", ".", " ", "--"] {
          for second in ["-", "_", ".", " ", "--"] {
            folder = "{year}{first}{month}{second}{day}{ending}"
            is_date = year.size == 4
              and [month, day].all(group => group.size is 1 | 2)
              and [first, second].all(mark => mark is "-" | "_" | ".")
            expect fate_of(folder)
              == if folder == "2026-05-11{ending}" {
                "later"
              } else if is_date {
                "\"A/{folder}\": write its date as YYYY-MM-DD"
              } else {
                "undated"
              }
          }
        }
      }
    }
  }
}

test "only a folder directly inside the notebook's is refused, and the error names the first" {
  expect assign("A", [File { path: each("2026-5-11_1r.jpg", "backs/2026-5-11/1_1r.jpg") }])[0].visit
    == 0
  expect numbers(["2026.1.1", "2026-5-11", "2026-13-01"]) fails BadDate { folder: "2026-13-01", .. }
  expect numbers(["2026.1.1", "2026-13-01", "2026-1-1"]) fails BadDate { folder: "2026-1-1", .. }
}
