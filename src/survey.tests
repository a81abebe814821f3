import ./catalog

fn surveyed(leaves: Str, lost: Str, names: Str) -> Survey {
  of(catalog.describe("A", leaves, lost), names.words().map(name => File { path: "{name}.jpg" }))
}

test "a shot that may be the missing page doesn't replace the one before it" {
  found = surveyed("1-2", "", "1_1r 2_1v 3_1v 4_2v")
  expect found.order[1].file == "2_1v.jpg"
  expect found.order[2].status == :fetch
  expect found.order[2].note == "may be misnamed: it was due as shot 3, which is 3_1v.jpg"
  expect found.set_aside.map(row => row.note)
    == ["repeats 1v, for which 2_1v.jpg is used; may be 2r"]
}

test "a suspect is placed by its name if its page has nothing else" {
  found = surveyed("1-4", "", "1_1r 2_1v 3_4r 4_2v")
  expect found.order[6].file == "3_4r.jpg" and found.order[6].note == "may be 2r"
}

test "a picture with no label isn't placed, however well it fits" {
  found = surveyed("1-2", "", "1_1r 2_1v 3 4_2v")
  expect found.order[2].status == :fetch
  expect found.set_aside[0].note == "its name has no label; may be 2r"
}

test "a picture of a lost leaf is pointed out" {
  found = surveyed("1", "1", "1_1r")
  expect found.order.map(row => row.status) == [:placed, :lost]
  expect found.order[0].note == "the catalog records this leaf as lost"
}
