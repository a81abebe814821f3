test folder_of {
  "2026-04-20/1_1r.jpg"              => "2026-04-20"
  "2026-04-20 rescans/card/1_1r.jpg" => "2026-04-20 rescans"
  "2026-04-20-2/.hidden"             => "2026-04-20-2"
  "2026-04-20é/1_1r.jpg"             => "2026-04-20é"
  "2026-13-45/1_1r.jpg"              => "2026-13-45"
  "2026-04-201/1_1r.jpg"             => none
  "2026-04-2/1_1r.jpg"               => none
  "2026-04-2é/1_1r.jpg"              => none
  "2026-4-20 a/1_1r.jpg"             => none
  "2026_04_20/1_1r.jpg"              => none
  " 2026-04-20/1_1r.jpg"             => none
  "retakes/2026-04-20/1_1r.jpg"      => none
  "2026-04-20 1_1r.jpg"              => none
}

fn numbers(folders: [Text]) -> List<Size> {
  assign("A", folders.map(folder => File { path: "{folder}/1_1r.jpg" })).map(file => file.visit)
}

test "visits go in the order of their names, and not of their files' paths" {
  expect numbers(["2026-03-02 b", "2026-03-02", "2025-12-31", "2026-03-02/card"]) == [3, 2, 1, 2]
  expect numbers(["retakes", "2026-03-02 b", "1", "2026-03-02 B"]) == [0, 2, 0, 1]
  expect numbers([]) == []
}

test "a name that isn't UTF-8 goes by its own bytes" {
  stray = system.decode_file_name([0x80])
  expect numbers(["2026-03-02 é", "2026-03-02 {stray}", "2026-03-02 z"]) == [3, 2, 1]
}

test "a date has to be in the calendar" {
  expect numbers([each("2024-02-29", "2000-02-29", "0000-01-01", "9999-12-31")]) == [1]
  date = each("2026-02-29", "1900-02-29", "2026-04-31", "2026-13-01", "2026-00-10", "2026-01-00")
  expect numbers(["9999-99-99", "2026-01-01", "{date} backs"]) fails BadDate {
    notebook: "A",
    folder: "{date} backs",
  }
}
