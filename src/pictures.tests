import ./catalog

// Says which page each file is taken for, in shot order.
fn subjects(leaves: Str, paths: Str) -> Text {
  book = catalog.describe("A", leaves, "")
  found = identify(book, paths.words().map(path => File { path }))
  found
    .map(picture => match picture.subject {
      :page(at) => "{book.pages[at].label}"
      :unknown(mismatch) => mismatch.name
    })
    .join(" ")
}

test subjects {
  "1-2 1a", "10_2r.jpg 9_1av.jpg 8_1a.jpg" => "1ar 1av 2r"
  "1", "1_1r.xmp x.jpg"                    => "not_a_picture no_shot_number"
  "1", "1.jpg 2_cover.jpg 3_2r.jpg"        => "no_label bad_label not_in_catalog"
  "i-ii", "1_iv.jpg"                       => "i-v"
  "iii-iv", "1_iv.jpg"                     => "iv-r"
  "i-iv", "1_iv.jpg"                       => "ambiguous"
}
