// These tests run the real main on a simulated machine.
import csv
import sim
import server/scenarios { CommandResult, run_command, start_command, write_file }
import ./formats/samples

pub const sample_jpeg: [u8] = embed "../test/samples/page.jpg"
pub const sample_png: [u8] = embed "../test/samples/page.png"

// Plays a scene on a machine that has the file catalog.csv, with these rows.
pub fn with_catalog(rows: Str, more_headings: Str = "", scene: fn()) {
  comma = if more_headings.is_empty() { "" } else { "," }
  scenarios.run(main, autostart: false, () => {
    write_file("catalog.csv", "notebook,leaves,lost{comma}{more_headings}\n{rows}\n")
    scene()
  })
}

pub type Extension = tif | png

// Writes a whole picture under each name, in a folder below scans.
pub fn write_pictures(folder: Str, names: Str, extension: Extension = :tif) {
  picture = match extension {
    :tif => samples.plain_tiff()
    :png => copy sample_png
  }

  for name in names.words() {
    write_file("scans/{folder}/{name}.{extension.name}", picture)
  }
}

test "a survey accounts for every page and every file" with scenarios {
  with_catalog("A,i 1-3 1a,2\nB,1,", () => {
    write_pictures("A", "1_ir 2_iv 3_1r 4_1v 5_1a 6_3v 7_1r 9_cover", :png)
    write_file("scans/A/8_1v.png", "")
    write_file("scans/A/notes.txt", "")
    write_pictures("C", "1_1r", :png)
    write_file("scans/stray.jpg", "")
    stdout = """
      A: 6 of 10 pages placed, 2 to fetch, 2 lost
        Reading order
          i-r  1_ir.png
          i-v  2_iv.png
          1r   7_1r.png
          1v   4_1v.png
          1ar  5_1a.png
          1av  (fetch)
          2r   (lost)
          2v   (lost)
          3r   (fetch)
          3v   6_3v.png
        Fetch and scan again
          1av  skipped opening: shot 6 follows straight on from shot 5
          3r   skipped opening: shot 6 follows straight on from shot 5
        Alternates
          3_1r.png  repeats 1r, for which 7_1r.png is used
        Unplaced
          notes.txt    not a picture
          8_1v.png     empty
          9_cover.png  its label isn't understood
      B: 0 of 2 pages placed, 2 to fetch, 0 lost
        Reading order
          1r  (fetch)
          1v  (fetch)
        Fetch and scan again
          1r to 1v  no picture
      C: not in the catalog
        Unplaced
          1_1r.png  not in the folder of a cataloged notebook
      .: not in the catalog
        Unplaced
          stray.jpg  not in the folder of a cataloged notebook

      """
    expect run_command("catalog.csv scans") == CommandResult { exit_code: 1, stdout }
  })
}

test "--csv prints the same findings as one table" with scenarios {
  with_catalog("A,1-2,2", () => {
    write_pictures("A", "1_1r 2_1r =sum", :png)
    stdout = """
      notebook,page,status,shot,file,note
      A,1r,placed,2,2_1r.png,
      A,1v,fetch,,,no picture
      A,2r,lost,,,
      A,2v,lost,,,
      A,1r,alternate,1,1_1r.png,"repeats 1r, for which 2_1r.png is used"
      "A","","unplaced","","'=sum.png","its name has no shot number"

      """
    expect run_command("--csv catalog.csv scans") == CommandResult { exit_code: 1, stdout }
  })
}

test "with nothing to fetch, the exit code is 0" with scenarios {
  with_catalog("A,1-2,2", () => {
    write_pictures("A", "1_1r 2_1v", :png)
    expect run_command("catalog.csv scans").exit_code == 0
  })
}

test "a folder that can't be listed is reported, and the others are surveyed" with scenarios {
  with_catalog("A,1,\nB,1,", () => {
    write_pictures("A/backs", "2_1v", :png)
    write_pictures("B", "1_1r", :png)
    scenarios.main_host().edit_disk(disk => disk.denied = ["scans/A/backs"])
    result = run_command("catalog.csv scans")
    expect result.exit_code == 2
    expect result.stderr == "missing-leaves: not surveyed: \"scans/A\": access is denied\n"
    expect result.stdout.starts_with("B: 1 of 2 pages placed")
  })
}

test "the exit code is the worst of any notebook's, in any order" with scenarios {
  // A notebook is named for the code that it would give alone.
  (first, second) = (each(0..=2), each(0..=2))
  with_catalog("A{first},1,\nB{second},1,", () => {
    for (letter, code) in [("A", first), ("B", second)] {
      write_pictures("{letter}{code}", if code == 1 { "1_1r" } else { "1_1r 2_1v" }, :png)
    }

    write_pictures("uncataloged", "1_1r", :png)
    scenarios.main_host().edit_disk(disk => disk.denied = ["scans/A2", "scans/B2"])
    expect run_command("catalog.csv scans").exit_code == max(first, second)
  })
}

test "a file outside the cataloged notebooks is listed once, however deep it is" with scenarios {
  with_catalog(each("", "A,1,1"), () => {
    write_pictures("a/backs", "1_1r", :png)
    write_pictures("a", "1_1r", :png)
    write_pictures(".hidden", "1_1r", :png)
    result = run_command("--csv catalog.csv scans")
    unplaced = csv.rows(result.stdout, ',').filter(row => row[2] == "unplaced")
    expect unplaced.map(row => "{row[0]}/{row[4]}")
      == [".hidden/1_1r.png", "a/1_1r.png", "a/backs/1_1r.png"]
    expect result.exit_code == 0
  })
}

pub fn failure(message: Str) -> CommandResult {
  CommandResult { exit_code: 2, stderr: "missing-leaves: {message}\n" }
}

test "a bad catalog or a missing folder of scans stops the survey" with scenarios {
  with_catalog("A,1,", () => {
    expect run_command("x scans") == failure("\"x\": no such file or folder")
    expect run_command("catalog.csv x") == failure("\"x\": no such file or folder")
    write_file("bad.csv", "notebook,leaves,lost\nA,,\n")
    expect run_command("bad.csv x") == failure("bad.csv: line 2: the notebook has no leaves")
  })
}

test "a cell that lists more than 100000 leaves stops the survey" with scenarios {
  with_catalog(each("A,1-100000 1a,", "A,1-1000000,", "A,1,1-40000000000"), () => {
    write_pictures("A", "1_1r 2_1v")
    expect run_command("catalog.csv scans")
      == failure("catalog.csv: line 2: a cell lists more than 100000 leaves")
  })
}

test "a reader that goes away ends the tool with 141" with scenarios {
  with_catalog("A,1,", () => {
    write_pictures("A", "1_1r", :png)
    process = start_command("catalog.csv scans")
    process.close_output()
    expect process.wait_for_exit(1m) == 141
  })
}

test "only the notebooks that are named are surveyed" with scenarios {
  with_catalog("A,1,\nB,1,", () => {
    write_pictures("B", "1_1r 2_1v", :png)
    write_pictures("C", "1_1r", :png)
    stdout = """
      B: 2 of 2 pages placed, 0 to fetch, 0 lost
        Reading order
          1r  1_1r.png
          1v  2_1v.png

      """
    expect run_command("catalog.csv scans B") == CommandResult { stdout }
    expect run_command("catalog.csv scans B C") == failure("C isn't in the catalog")
  })
}

test "a notebook's name may be in either case in a picture's, but nowhere else" with scenarios {
  with_catalog("trench-3,1-2,", () => {
    write_pictures("trench-3", "Trench-3_0001_1r TRENCH-3_0002_1v Trench-3_0005", :png)
    write_pictures("trench-3", "trench-3_0003_2r trench-3_0004_2v", :png)
    write_pictures("Trench-3", "6_1r", :png)
    stdout = """
      notebook,page,status,shot,file,note
      trench-3,1r,placed,1,Trench-3_0001_1r.png,
      trench-3,1v,placed,2,TRENCH-3_0002_1v.png,
      trench-3,2r,placed,3,trench-3_0003_2r.png,
      trench-3,2v,placed,4,trench-3_0004_2v.png,
      trench-3,,unplaced,5,Trench-3_0005.png,its name has no label
      Trench-3,,unplaced,,6_1r.png,not in the folder of a cataloged notebook

      """
    expect run_command("--csv catalog.csv scans") == CommandResult { stdout }
    expect run_command("catalog.csv scans Trench-3") == failure("Trench-3 isn't in the catalog")
  })
}

test "an unchecked picture gives way to a checked one, and says what it is" with scenarios {
  with_catalog("A,1,", () => {
    write_pictures("A", "1_1r")
    write_file("scans/A/2_1v.raf", "picture")
    write_file("scans/A/3_1r.bmp", "BM")
    write_file("scans/A/4_1v.raf", "picture")
    write_file("scans/A/5_1v.raf", "")
    stdout = """
      notebook,page,status,shot,file,note
      A,1r,placed,1,1_1r.tif,
      A,1v,placed,4,4_1v.raf,not checked for damage
      "A","1v","alternate","2","2_1v.raf","repeats 1v, for which 4_1v.raf is used; not checked for damage"
      "A","1r","alternate","3","3_1r.bmp","repeats 1r, for which 1_1r.tif is used; not checked for damage"
      A,1v,unplaced,5,5_1v.raf,empty

      """
    expect run_command("--csv catalog.csv scans") == CommandResult { stdout }
  })
}

test "a small copy doesn't beat its original, but a small retake does" with scenarios {
  with_catalog("A,1-2,", () => {
    write_pictures("A", "thumbs/1_1r 2_1v copy/2_1v 5_2v")
    for name in "1_1r 3_2r 4_2v".words() { write_file("scans/A/{name}.tif", samples.plain_tiff(8)) }
    stdout = """
      A: 4 of 4 pages placed, 0 to fetch, 0 lost
        Reading order
          1r  1_1r.tif
          1v  copy/2_1v.tif
          2r  3_2r.tif
          2v  5_2v.tif
        Alternates
          thumbs/1_1r.tif  repeats 1r, for which 1_1r.tif is used
          2_1v.tif         repeats 1v, for which copy/2_1v.tif is used
          4_2v.tif         repeats 2v, for which 5_2v.tif is used

      """
    expect run_command("catalog.csv scans") == CommandResult { stdout }
  })
}

test "a guess at iv is shown, on the picture that's placed and on its alternate" with scenarios {
  with_catalog("A,i-iv,", () => {
    write_pictures("A", "1_i 2_iv 3_ii 4_iiv 5_iii 6_iiiv 7_iv 8_ivv 9_iiiv 10_iv")
    stdout = """
      A: 8 of 8 pages placed, 0 to fetch, 0 lost
        Reading order
          i-r    1_i.tif
          i-v    2_iv.tif    label could also mean iv-r
          ii-r   3_ii.tif
          ii-v   4_iiv.tif
          iii-r  5_iii.tif
          iii-v  9_iiiv.tif
          iv-r   10_iv.tif   label could also mean i-v
          iv-v   8_ivv.tif
        Alternates
          6_iiiv.tif  repeats iii-v, for which 9_iiiv.tif is used
          7_iv.tif    repeats iv-r, for which 10_iv.tif is used; label could also mean i-v

      """
    expect run_command("catalog.csv scans") == CommandResult { stdout }
  })
}

test "beside a lost leaf, a back that could be iv doesn't replace that front" with scenarios {
  with_catalog("A,i-iv 1,ii", () => {
    write_pictures("A", "1_i 2_iii 3_iv 4_1 5_1v 6_ivv 7_iiiv 8_iv")
    stdout = """
      notebook,page,status,shot,file,note
      A,i-r,placed,1,1_i.tif,
      A,i-v,fetch,,,no picture
      A,ii-r,lost,,,
      A,ii-v,lost,,,
      A,iii-r,placed,2,2_iii.tif,
      A,iii-v,placed,7,7_iiiv.tif,
      A,iv-r,placed,3,3_iv.tif,label could also mean i-v
      A,iv-v,placed,6,6_ivv.tif,
      A,1r,placed,4,4_1.tif,
      A,1v,placed,5,5_1v.tif,
      A,,unplaced,8,8_iv.tif,its label could mean either of two pages

      """
    expect run_command("--csv catalog.csv scans") == CommandResult { exit_code: 1, stdout }
  })
}

test "iv is settled across a lost leaf, unless the visit has a picture of it" with scenarios {
  with_catalog("A,i-iv,iii\nB,i-iv,iii\nC,i-iv,iii", () => {
    write_pictures("A", "1_i 2_ii 3_iv 2026-04-20/1_iv 2026-04-20/2_iiv 2026-04-20/3_ivv")
    write_pictures("B", "1_i 2_iv 3_ii 4_iiv 5_iv 6_ivv")
    write_pictures("C", "1_i 2_ii 3_iii 4_iv 5_ivv 6_iiiv 7_iiv 8_iv")
    stdout = """
      notebook,page,status,shot,file,note
      A,i-r,placed,1,1_i.tif,
      A,i-v,placed,1,2026-04-20/1_iv.tif,label could also mean iv-r
      A,ii-r,placed,2,2_ii.tif,
      A,ii-v,placed,2,2026-04-20/2_iiv.tif,
      A,iii-r,lost,,,
      A,iii-v,lost,,,
      A,iv-r,placed,3,3_iv.tif,label could also mean i-v
      A,iv-v,placed,3,2026-04-20/3_ivv.tif,
      B,i-r,placed,1,1_i.tif,
      B,i-v,placed,2,2_iv.tif,label could also mean iv-r
      B,ii-r,placed,3,3_ii.tif,
      B,ii-v,placed,4,4_iiv.tif,
      B,iii-r,lost,,,
      B,iii-v,lost,,,
      B,iv-r,placed,5,5_iv.tif,label could also mean i-v
      B,iv-v,placed,6,6_ivv.tif,
      C,i-r,placed,1,1_i.tif,
      C,i-v,placed,8,8_iv.tif,label could also mean iv-r
      C,ii-r,placed,2,2_ii.tif,
      C,ii-v,placed,7,7_iiv.tif,
      C,iii-r,placed,3,3_iii.tif,the catalog records this leaf as lost
      C,iii-v,placed,6,6_iiiv.tif,the catalog records this leaf as lost
      C,iv-r,placed,4,4_iv.tif,label could also mean i-v
      C,iv-v,placed,5,5_ivv.tif,

      """
    expect run_command("--csv --visits catalog.csv scans") == CommandResult { stdout }
  })
}

// The pages of the model's book in reading order, and then two labels that it doesn't have.
table Written | label: Str | page: Str {
  roman_front | "i"        | "i-r"
  roman_back  | "iv"       | "i-v"
  front       | "1r"       | "1r"
  back        | "01V"      | "1v"
  sheet_front | "1a"       | "1ar"
  sheet_back  | "1a-back"  | "1av"
  last_front  | "2"        | "2r"
  last_back   | "2v"       | "2v"
  other_leaf  | "3r"       | ""
  cover       | "cover"    | ""
}

type State = whole | empty | cut_short
type ShotNumber = Int where 0 <= it <= 12
data Shot { number: ShotNumber, written: Written, state: State, is_checked: Bool }
type Shots = List<Shot> where it.size <= 16

fn is_readable(shot: Shot) -> Bool {
  shot.state is :whole or (shot.state is :cut_short and not shot.is_checked)
}

test "any folder's table keeps the rules" (shots: Shots, is_lost: [Bool; 4]) with scenarios {
  leaves = ["i", "1", "1a", "2"]
  var lost = ""
  for at, leaf in leaves {
    if is_lost[at] { lost.add("{leaf} ") }
  }

  with_catalog("A,i 1-2 1a,{lost}", () => {
    write_file("scans/A/notes.txt", "")
    var files = Map<Text, Shot>()
    for shot in shots {
      extension = if shot.is_checked { "png" } else { "raf" }
      files["{shot.number}_{shot.written.label}.{extension}"] = shot
    }

    for name, shot in files {
      size = match shot.state {
        :whole => sample_png.size
        :empty => 0
        :cut_short => 100
      }

      write_file("scans/A/{name}", sample_png[..size])
    }

    result = run_command("--csv catalog.csv scans")
    rows = csv.rows(result.stdout, ',')[1..]
    expect rows.size == 8 + files.size + 1 - rows.count(row => row[2] == "placed")
    for name, shot in files {
      expect rows.count(row => row[4] == name) == 1
      is_usable = is_readable(shot) and shot.written.page != ""
      expect rows.any(row => row[4] == name and row[2] == "unplaced") == not is_usable
      expect rows.any(row => row[4] == name and row[5].ends_with("not checked for damage"))
        == (is_usable and not shot.is_checked)
    }

    for at, written in Written.all[..8] {
      row = rows[at]
      good = files.filter_map((name, shot) => {
        if shot.written != written or not is_readable(shot) { return none }
        is_sure = not rows.any(other => other[4] == name and other[5].contains("may be"))
        (is_sure, shot.is_checked, shot.number, shot.state is :whole, name)
      })

      best = good.max()
      expect row[1] == written.page
      expect row[4] == (best.map(((_, _, _, _, name)) => name) else "")
      expect row[2]
        == if best is not none { "placed" } else if is_lost[at / 2] { "lost" } else { "fetch" }
    }

    expect result.exit_code == Int(rows.any(row => row[2] == "fetch"))
  })
}

type Few = Int where 1 <= it <= 3
data Version { folder: Few, shot: Few, side: Few, is_checked: Bool, is_cut: Bool }
type Versions = List<Version> where 1 <= it.size <= 8

test "of a page's equally good pictures, the largest is placed" (versions: Versions)
    with scenarios {
  with_catalog("A,1,", () => {
    var files = Map<Text, Version>()
    for version in versions {
      folder = ["", "0/", "thumbs/"][version.folder - 1]
      files["{folder}{version.shot}_1r.{if version.is_checked { "tif" } else { "raf" }}"] = version
    }

    var usable = List<(Bool, Int, Int, Text)>()
    for path, version in files {
      whole = samples.plain_tiff(version.side)
      size = whole.size - Int(version.is_cut)
      write_file("scans/A/{path}", whole[..size])
      if not (version.is_cut and version.is_checked) {
        usable.push((version.is_checked, version.shot, size, path))
      }
    }

    rows = csv.rows(run_command("--csv catalog.csv scans").stdout, ',')
    expect rows[1][4] == (usable.max().map(((_, _, _, path)) => path) else "")

    // Size has no say in the order of the lists.
    alternates = rows.filter(row => row[2] == "alternate").map(row => (row[3], row[4]))
    expect alternates.is_sorted()
  })
}
