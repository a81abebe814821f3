// Runs the command on notebooks that have dated folders.
import server/scenarios { CommandResult, run_command, write_file }
import /src/formats/samples
import /src/main { failure, with_catalog, write_pictures }

fn write_three_visits() {
  write_pictures("A", "101_1r 102_1v 103_2r 104_2v retakes/200_1v retakes/2026-06-01/201_2v")
  write_pictures("A/2026-04-20 rescans", "1_1v 2_2v")
  write_pictures("A/2026-05-01/card", "1_2v")
}

test "a later visit wins, whatever its shot numbers" with scenarios {
  with_catalog("A,1-2,", () => {
    write_three_visits()
    stdout = """
      A: 4 of 4 pages placed, 0 to fetch, 0 lost
        Visits
          (undated)           2 placed, 4 alternate, 0 unplaced
          2026-04-20 rescans  1 placed, 1 alternate, 0 unplaced
          2026-05-01          1 placed, 0 alternate, 0 unplaced
        Reading order
          1r  101_1r.tif
          1v  2026-04-20 rescans/1_1v.tif
          2r  103_2r.tif
          2v  2026-05-01/card/1_2v.tif
        Alternates
          102_1v.tif                     repeats 1v, for which 2026-04-20 rescans/1_1v.tif is used
          104_2v.tif                     repeats 2v, for which 2026-05-01/card/1_2v.tif is used
          retakes/200_1v.tif             repeats 1v, for which 2026-04-20 rescans/1_1v.tif is used
          retakes/2026-06-01/201_2v.tif  repeats 2v, for which 2026-05-01/card/1_2v.tif is used
          2026-04-20 rescans/2_2v.tif    repeats 2v, for which 2026-05-01/card/1_2v.tif is used

      """
    expect run_command("--visits catalog.csv scans") == CommandResult { stdout }
  })
}

test "without --visits, a dated folder is like any other" with scenarios {
  with_catalog("A,1-2,", () => {
    write_three_visits()
    stdout = """
      A: 4 of 4 pages placed, 0 to fetch, 0 lost
        Reading order
          1r  101_1r.tif
          1v  retakes/200_1v.tif
          2r  103_2r.tif
          2v  retakes/2026-06-01/201_2v.tif
        Alternates
          2026-04-20 rescans/1_1v.tif  repeats 1v, for which retakes/200_1v.tif is used
          2026-05-01/card/1_2v.tif     repeats 2v, for which retakes/2026-06-01/201_2v.tif is used
          2026-04-20 rescans/2_2v.tif  repeats 2v, for which retakes/2026-06-01/201_2v.tif is used
          102_1v.tif                   repeats 1v, for which retakes/200_1v.tif is used
          104_2v.tif                   repeats 2v, for which retakes/2026-06-01/201_2v.tif is used

      """
    expect run_command("catalog.csv scans") == CommandResult { stdout }
  })
}

test "a page that keeps an earlier visit's picture names its last retake" with scenarios {
  with_catalog("A,1-2,", () => {
    write_pictures("A/2026-03-02", "11_1r 12_1v 13_2r")
    write_pictures("A/2026-04-20", "3_2r 5_2v")
    for name in ["2026-03-02/14_2v", "2026-04-20/1_1r"] {
      write_file("scans/A/{name}.tif", samples.plain_tiff()[..64])
    }

    write_file("scans/A/2026-04-20/2_1v.bmp", "BM")
    write_file("scans/A/2026-04-20/4_2r.tif", "")
    write_file("scans/A/2026-05-01/1_1r.tif", "")
    stdout = """
      notebook,page,status,shot,file,note
      A,1r,placed,11,2026-03-02/11_1r.tif,retake 2026-05-01/1_1r.tif not used
      A,1v,placed,12,2026-03-02/12_1v.tif,retake 2026-04-20/2_1v.bmp not used
      A,2r,placed,3,2026-04-20/3_2r.tif,
      A,2v,placed,5,2026-04-20/5_2v.tif,
      A,2r,alternate,13,2026-03-02/13_2r.tif,"repeats 2r, for which 2026-04-20/3_2r.tif is used"
      "A","1v","alternate","2","2026-04-20/2_1v.bmp","repeats 1v, for which 2026-03-02/12_1v.tif is used; not checked for damage"
      A,2v,unplaced,14,2026-03-02/14_2v.tif,cut short
      A,1r,unplaced,1,2026-04-20/1_1r.tif,cut short
      A,2r,unplaced,4,2026-04-20/4_2r.tif,empty
      A,1r,unplaced,1,2026-05-01/1_1r.tif,empty

      """
    expect run_command("--csv --visits catalog.csv scans") == CommandResult { stdout }
  })
}

test "fronts on one day and backs on the next show a skipped opening" with scenarios {
  with_catalog("A,1-9,9", () => {
    write_pictures("A/2026-03-02", "1_1r 2_2r 3_4r 4_5r 5_7r 6_8r")
    write_pictures("A/2026-03-03", "1_1v 2_3v 3_4v 4_5v 5_7v 6_8v")
    stdout = """
      A: 12 of 18 pages placed, 4 to fetch, 2 lost
        Visits
          2026-03-02  6 placed, 0 alternate, 0 unplaced
          2026-03-03  6 placed, 0 alternate, 0 unplaced
        Reading order
          1r  2026-03-02/1_1r.tif
          1v  2026-03-03/1_1v.tif
          2r  2026-03-02/2_2r.tif
          2v  (fetch)
          3r  (fetch)
          3v  2026-03-03/2_3v.tif
          4r  2026-03-02/3_4r.tif
          4v  2026-03-03/3_4v.tif
          5r  2026-03-02/4_5r.tif
          5v  2026-03-03/4_5v.tif
          6r  (fetch)
          6v  (fetch)
          7r  2026-03-02/5_7r.tif
          7v  2026-03-03/5_7v.tif
          8r  2026-03-02/6_8r.tif
          8v  2026-03-03/6_8v.tif
          9r  (lost)
          9v  (lost)
        Fetch and scan again
          2v  skipped opening: shot 2 follows straight on from shot 1 (visit 2026-03-03)
          3r  skipped opening: shot 3 follows straight on from shot 2 (visit 2026-03-02)
          6r  leaf seems absent, but isn't recorded as lost: shot 5 follows straight on from shot 4 (visit 2026-03-02)
          6v  leaf seems absent, but isn't recorded as lost: shot 5 follows straight on from shot 4 (visit 2026-03-03)

      """
    expect run_command("--visits catalog.csv scans") == CommandResult { exit_code: 1, stdout }
  })
}

test "a visit's date that isn't in the calendar stops just that notebook" with scenarios {
  with_catalog("A,1,\nB,1,", () => {
    write_pictures("A", "1_1r", :png)
    write_pictures("A/2026-02-29 backs", "1_1v", :png)
    write_pictures("B/2024-02-29", "1_1r 2_1v", :png)
    write_pictures("B/2026-02-301", "9_1v", :png)
    stdout = """
      B: 2 of 2 pages placed, 0 to fetch, 0 lost
        Visits
          (undated)   0 placed, 1 alternate, 0 unplaced
          2024-02-29  2 placed, 0 alternate, 0 unplaced
        Reading order
          1r  2024-02-29/1_1r.png
          1v  2024-02-29/2_1v.png
        Alternates
          2026-02-301/9_1v.png  repeats 1v, for which 2024-02-29/2_1v.png is used

      """
    expect run_command("--visits catalog.csv scans") == CommandResult {
      ..failure("not surveyed: \"A/2026-02-29 backs\": its date isn't in the calendar"),
      stdout,
    }

    expect run_command("catalog.csv scans").exit_code == 0
  })
}

test "a mistyped date stops its notebook, so that its retakes aren't lost" with scenarios {
  with_catalog("A,1,\nB,1,\nC,1,", () => {
    write_pictures("A", "2026-04-20/1_1r 2026-04-20/2_1v 2026-5-11/1_1r")
    write_pictures("B", "1_1r 2026_05_11_backs/1_1v")
    write_pictures("C", "2026-05/1_1r backs/2026-5-11/2_1v")
    stdout = """
      notebook,page,status,shot,file,note
      C,1r,placed,1,2026-05/1_1r.tif,
      C,1v,placed,2,backs/2026-5-11/2_1v.tif,

      """
    stderr = """
      missing-leaves: not surveyed: "A/2026-5-11": write its date as YYYY-MM-DD
      missing-leaves: not surveyed: "B/2026_05_11_backs": write its date as YYYY-MM-DD

      """
    expect run_command("--csv --visits catalog.csv scans")
      == CommandResult { exit_code: 2, stdout, stderr }
    expect run_command("catalog.csv scans").exit_code == 0
  })
}

test "the first bad date is named, and a date with no separators is missed" with scenarios {
  with_catalog("A,1,\nB,1,", () => {
    write_pictures("A", "2026-5-11/1_1r 2026-13-01/1_1v")
    write_pictures("B", "20260511/9_1r 2026-04-20/1_1r 2026-04-20/2_1v")
    stdout = """
      notebook,page,status,shot,file,note
      B,1r,placed,1,2026-04-20/1_1r.tif,
      B,1v,placed,2,2026-04-20/2_1v.tif,
      B,1r,alternate,9,20260511/9_1r.tif,"repeats 1r, for which 2026-04-20/1_1r.tif is used"

      """
    expect run_command("--csv --visits catalog.csv scans") == CommandResult {
      ..failure("not surveyed: \"A/2026-13-01\": its date isn't in the calendar"),
      stdout,
    }
  })
}
