// These tests run the real main on a simulated machine. They cover its arguments, its output and
// its exit codes. The tests in scenes/ use the same helpers, and have a file for each other
// subject.
import csv
import server/scenarios { CommandResult, run_command, start_command, write_file }
import ./formats/samples

pub const sample_jpeg: [u8] = embed "../test/samples/page.jpg"
pub const sample_png: [u8] = embed "../test/samples/page.png"

// Plays a scene on a machine that has the file catalog.csv, with these rows.
pub fn with_catalog(rows: Str, more_headings: Str = "", scene: fn()) {
  comma = if more_headings.is_empty() { "" } else { "," }
  scenarios.run(main, autostart: false, () => {
    write_file("catalog.csv", "notebook,leaves,lost{comma}{more_headings}\n{rows}\n")
    scene()
  })
}

pub type Extension = tif | png

// Writes a whole picture under each name, in a folder below scans.
pub fn write_pictures(folder: Str, names: Str, extension: Extension = :tif) {
  picture = match extension {
    :tif => samples.plain_tiff()
    :png => copy sample_png
  }

  for name in names.words() {
    write_file("scans/{folder}/{name}.{extension.name}", picture)
  }
}

pub fn failure(message: Str) -> CommandResult {
  CommandResult { exit_code: 2, stderr: "missing-leaves: {message}\n" }
}

test "a survey accounts for every page and every file" with scenarios {
  with_catalog("A,i 1-3 1a,2\nB,1,", () => {
    write_pictures("A", "1_ir 2_iv 3_1r 4_1v 5_1a 6_3v 7_1r 9_cover", :png)
    write_file("scans/A/8_1v.png", "")
    write_file("scans/A/notes.txt", "")
    write_pictures("C", "1_1r", :png)
    write_file("scans/stray.jpg", "")
    stdout = """
      A: 6 of 10 pages placed, 2 to fetch, 2 lost
        Reading order
          i-r  1_ir.png
          i-v  2_iv.png
          1r   7_1r.png
          1v   4_1v.png
          1ar  5_1a.png
          1av  (fetch)
          2r   (lost)
          2v   (lost)
          3r   (fetch)
          3v   6_3v.png
        Fetch and scan again
          1av  skipped opening: shot 6 follows straight on from shot 5
          3r   skipped opening: shot 6 follows straight on from shot 5
        Alternates
          3_1r.png  repeats 1r, for which 7_1r.png is used
        Unplaced
          notes.txt    not a picture
          8_1v.png     empty
          9_cover.png  its label isn't understood
      B: 0 of 2 pages placed, 2 to fetch, 0 lost
        Reading order
          1r  (fetch)
          1v  (fetch)
        Fetch and scan again
          1r to 1v  no picture
      C: not in the catalog
        Unplaced
          1_1r.png  not in the folder of a cataloged notebook
      .: not in the catalog
        Unplaced
          stray.jpg  not in the folder of a cataloged notebook

      """
    expect run_command("catalog.csv scans") == CommandResult { exit_code: 1, stdout }
  })
}

test "--csv prints the same findings as one table" with scenarios {
  with_catalog("A,1-2,2", () => {
    write_pictures("A", "1_1r 2_1r =sum", :png)
    stdout = """
      notebook,page,status,shot,file,note
      A,1r,placed,2,2_1r.png,
      A,1v,fetch,,,no picture
      A,2r,lost,,,
      A,2v,lost,,,
      A,1r,alternate,1,1_1r.png,"repeats 1r, for which 2_1r.png is used"
      "A","","unplaced","","'=sum.png","its name has no shot number"

      """
    expect run_command("--csv catalog.csv scans") == CommandResult { exit_code: 1, stdout }
  })
}

test "with nothing to fetch, the exit code is 0" with scenarios {
  with_catalog("A,1-2,2", () => {
    write_pictures("A", "1_1r 2_1v", :png)
    expect run_command("catalog.csv scans").exit_code == 0
  })
}

test "a folder that can't be listed is reported, and the others are surveyed" with scenarios {
  with_catalog("A,1,\nB,1,", () => {
    write_pictures("A/backs", "2_1v", :png)
    write_pictures("B", "1_1r", :png)
    scenarios.main_host().edit_disk(disk => disk.denied = ["scans/A/backs"])
    result = run_command("catalog.csv scans")
    expect result.exit_code == 2
    expect result.stderr == "missing-leaves: not surveyed: \"scans/A\": access is denied\n"
    expect result.stdout.starts_with("B: 1 of 2 pages placed")
  })
}

test "the exit code is the worst of any notebook's, in any order" with scenarios {
  // A notebook is named for the code that it would give alone.
  (first, second) = (each(0..=2), each(0..=2))
  with_catalog("A{first},1,\nB{second},1,", () => {
    for (letter, code) in [("A", first), ("B", second)] {
      write_pictures("{letter}{code}", if code == 1 { "1_1r" } else { "1_1r 2_1v" }, :png)
    }

    write_pictures("uncataloged", "1_1r", :png)
    scenarios.main_host().edit_disk(disk => disk.denied = ["scans/A2", "scans/B2"])
    expect run_command("catalog.csv scans").exit_code == max(first, second)
  })
}

test "a file outside the cataloged notebooks is listed once, however deep it is" with scenarios {
  with_catalog(each("", "A,1,1"), () => {
    write_pictures("a/backs", "1_1r", :png)
    write_pictures("a", "1_1r", :png)
    write_pictures(".hidden", "1_1r", :png)
    result = run_command("--csv catalog.csv scans")
    unplaced = csv.rows(result.stdout, ',').filter(row => row[2] == "unplaced")
    expect unplaced.map(row => "{row[0]}/{row[4]}")
      == [".hidden/1_1r.png", "a/1_1r.png", "a/backs/1_1r.png"]
    expect result.exit_code == 0
  })
}

test "a bad catalog or a missing folder of scans stops the survey" with scenarios {
  with_catalog("A,1,", () => {
    expect run_command("x scans") == failure("\"x\": no such file or folder")
    expect run_command("catalog.csv x") == failure("\"x\": no such file or folder")
    write_file("bad.csv", "notebook,leaves,lost\nA,,\n")
    expect run_command("bad.csv x") == failure("bad.csv: line 2: the notebook has no leaves")
  })
}

test "a cell that lists more than 100000 leaves stops the survey" with scenarios {
  with_catalog(each("A,1-100000 1a,", "A,1-1000000,", "A,1,1-40000000000"), () => {
    write_pictures("A", "1_1r 2_1v")
    expect run_command("catalog.csv scans")
      == failure("catalog.csv: line 2: a cell lists more than 100000 leaves")
  })
}

test "a reader that goes away ends the tool with 141" with scenarios {
  with_catalog("A,1,", () => {
    write_pictures("A", "1_1r", :png)
    process = start_command("catalog.csv scans")
    process.close_output()
    expect process.wait_for_exit(1m) == 141
  })
}

test "only the notebooks that are named are surveyed" with scenarios {
  with_catalog("A,1,\nB,1,", () => {
    write_pictures("B", "1_1r 2_1v", :png)
    write_pictures("C", "1_1r", :png)
    stdout = """
      B: 2 of 2 pages placed, 0 to fetch, 0 lost
        Reading order
          1r  1_1r.png
          1v  2_1v.png

      """
    expect run_command("catalog.csv scans B") == CommandResult { stdout }
    expect run_command("catalog.csv scans B C") == failure("C isn't in the catalog")
  })
}
