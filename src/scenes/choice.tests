// Runs the command on pages that have several pictures, of which it has to choose one.
import csv
import server/scenarios { CommandResult, run_command, write_file }
import /src/formats/samples
import /src/main { sample_png, with_catalog, write_pictures }

test "an unchecked picture gives way to a checked one, and says what it is" with scenarios {
  with_catalog("A,1,", () => {
    write_pictures("A", "1_1r")
    write_file("scans/A/2_1v.raf", "picture")
    write_file("scans/A/3_1r.bmp", "BM")
    write_file("scans/A/4_1v.raf", "picture")
    write_file("scans/A/5_1v.raf", "")
    stdout = """
      notebook,page,status,shot,file,note
      A,1r,placed,1,1_1r.tif,
      A,1v,placed,4,4_1v.raf,not checked for damage
      "A","1v","alternate","2","2_1v.raf","repeats 1v, for which 4_1v.raf is used; not checked for damage"
      "A","1r","alternate","3","3_1r.bmp","repeats 1r, for which 1_1r.tif is used; not checked for damage"
      A,1v,unplaced,5,5_1v.raf,empty

      """
    expect run_command("--csv catalog.csv scans") == CommandResult { stdout }
  })
}

test "a small copy doesn't beat its original, but a small retake does" with scenarios {
  with_catalog("A,1-2,", () => {
    write_pictures("A", "thumbs/1_1r 2_1v copy/2_1v 5_2v")
    for name in "1_1r 3_2r 4_2v".words() { write_file("scans/A/{name}.tif", samples.plain_tiff(8)) }
    stdout = """
      A: 4 of 4 pages placed, 0 to fetch, 0 lost
        Reading order
          1r  1_1r.tif
          1v  copy/2_1v.tif
          2r  3_2r.tif
          2v  5_2v.tif
        Alternates
          thumbs/1_1r.tif  repeats 1r, for which 1_1r.tif is used
          2_1v.tif         repeats 1v, for which copy/2_1v.tif is used
          4_2v.tif         repeats 2v, for which 5_2v.tif is used

      """
    expect run_command("catalog.csv scans") == CommandResult { stdout }
  })
}

type Few = Int where 1 <= it <= 3
data Version { folder: Few, shot: Few, side: Few, is_checked: Bool, is_cut: Bool }
type Versions = List<Version> where 1 <= it.size <= 8

test "of a page's equally good pictures, the largest is placed" (versions: Versions)
    with scenarios {
  with_catalog("A,1,", () => {
    var files = Map<Text, Version>()
    for version in versions {
      folder = ["", "0/", "thumbs/"][version.folder - 1]
      files["{folder}{version.shot}_1r.{if version.is_checked { "tif" } else { "raf" }}"] = version
    }

    var usable = List<(Bool, Int, Int, Text)>()
    for path, version in files {
      whole = samples.plain_tiff(version.side)
      size = whole.size - Int(version.is_cut)
      write_file("scans/A/{path}", whole[..size])
      if not (version.is_cut and version.is_checked) {
        usable.push((version.is_checked, version.shot, size, path))
      }
    }

    rows = csv.rows(run_command("--csv catalog.csv scans").stdout, ',')
    expect rows[1][4] == (usable.max().map(((_, _, _, path)) => path) else "")

    // Size has no say in the order of the lists.
    alternates = rows.filter(row => row[2] == "alternate").map(row => (row[3], row[4]))
    expect alternates.is_sorted()
  })
}

// The pages of the model's book in reading order, and then two labels that it doesn't have.
table Written | label: Str | page: Str {
  roman_front | "i"        | "i-r"
  roman_back  | "iv"       | "i-v"
  front       | "1r"       | "1r"
  back        | "01V"      | "1v"
  sheet_front | "1a"       | "1ar"
  sheet_back  | "1a-back"  | "1av"
  last_front  | "2"        | "2r"
  last_back   | "2v"       | "2v"
  other_leaf  | "3r"       | ""
  cover       | "cover"    | ""
}

type State = whole | empty | cut_short
type ShotNumber = Int where 0 <= it <= 12
data Shot { number: ShotNumber, written: Written, state: State, is_checked: Bool }
type Shots = List<Shot> where it.size <= 16

fn is_readable(shot: Shot) -> Bool {
  shot.state is :whole or (shot.state is :cut_short and not shot.is_checked)
}

test "any folder's table keeps the rules" (shots: Shots, is_lost: [Bool; 4]) with scenarios {
  leaves = ["i", "1", "1a", "2"]
  var lost = ""
  for at, leaf in leaves {
    if is_lost[at] { lost.add("{leaf} ") }
  }

  with_catalog("A,i 1-2 1a,{lost}", () => {
    write_file("scans/A/notes.txt", "")
    var files = Map<Text, Shot>()
    for shot in shots {
      extension = if shot.is_checked { "png" } else { "raf" }
      files["{shot.number}_{shot.written.label}.{extension}"] = shot
    }

    for name, shot in files {
      size = match shot.state {
        :whole => sample_png.size
        :empty => 0
        :cut_short => 100
      }

      write_file("scans/A/{name}", sample_png[..size])
    }

    result = run_command("--csv catalog.csv scans")
    rows = csv.rows(result.stdout, ',')[1..]
    expect rows.size == 8 + files.size + 1 - rows.count(row => row[2] == "placed")
    for name, shot in files {
      expect rows.count(row => row[4] == name) == 1
      is_usable = is_readable(shot) and shot.written.page != ""
      expect rows.any(row => row[4] == name and row[2] == "unplaced") == not is_usable
      expect rows.any(row => row[4] == name and row[5].ends_with("not checked for damage"))
        == (is_usable and not shot.is_checked)
    }

    for at, written in Written.all[..8] {
      row = rows[at]
      good = files.filter_map((name, shot) => {
        if shot.written != written or not is_readable(shot) { return none }
        is_sure = not rows.any(other => other[4] == name and other[5].contains("may be"))
        (is_sure, shot.is_checked, shot.number, shot.state is :whole, name)
      })

      best = good.max()
      expect row[1] == written.page
      expect row[4] == (best.map(((_, _, _, _, name)) => name) else "")
      expect row[2]
        == if best is not none { "placed" } else if is_lost[at / 2] { "lost" } else { "fetch" }
    }

    expect result.exit_code == Int(rows.any(row => row[2] == "fetch"))
  })
}
