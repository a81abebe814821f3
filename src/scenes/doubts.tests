// Runs the command on pictures that may be misnamed.
import server/scenarios { CommandResult, run_command, write_file }
import /src/main { with_catalog, write_pictures }

test "a checked picture that may be misnamed gives way to an unchecked one" with scenarios {
  with_catalog("A,1-2,", () => {
    write_pictures("A", "1_1r 3_1v 4_2v")
    write_file("scans/A/2_1v.raf", "picture")
    stdout = """
      A: 3 of 4 pages placed, 1 to fetch, 0 lost
        Reading order
          1r  1_1r.tif
          1v  2_1v.raf  not checked for damage
          2r  (fetch)
          2v  4_2v.tif
        Fetch and scan again
          2r  may be misnamed: it was due as shot 3, which is 3_1v.tif
        Alternates
          3_1v.tif  repeats 1v, for which 2_1v.raf is used; may be 2r

      """
    expect run_command("catalog.csv scans") == CommandResult { exit_code: 1, stdout }
  })
}

test "a picture that may be misnamed stays in doubt once that page is rescanned" with scenarios {
  with_catalog("A,1-2,", () => {
    write_pictures("A", "1_1r 2_1v 3_1v 4_2v 5_2r")
    stdout = """
      A: 4 of 4 pages placed, 0 to fetch, 0 lost
        Reading order
          1r  1_1r.tif
          1v  2_1v.tif
          2r  5_2r.tif
          2v  4_2v.tif
        Alternates
          3_1v.tif  repeats 1v, for which 2_1v.tif is used; may be 2r

      """
    expect run_command("catalog.csv scans") == CommandResult { stdout }
  })
}

test "a doubt outlasts a visit whose low numbers make a run of fronts" with scenarios {
  with_catalog("A,1-4,", () => {
    write_pictures("A/2026-03-02", "1_1r 2_1v 3_1v 4_2v 5_3r 6_3v 7_4r 8_4v")
    write_pictures("A/2026-04-20", "1_1r 2_2r 3_3r")
    stdout = """
      A: 8 of 8 pages placed, 0 to fetch, 0 lost
        Visits
          2026-03-02  5 placed, 3 alternate, 0 unplaced
          2026-04-20  3 placed, 0 alternate, 0 unplaced
        Reading order
          1r  2026-04-20/1_1r.tif
          1v  2026-03-02/2_1v.tif
          2r  2026-04-20/2_2r.tif
          2v  2026-03-02/4_2v.tif
          3r  2026-04-20/3_3r.tif
          3v  2026-03-02/6_3v.tif
          4r  2026-03-02/7_4r.tif
          4v  2026-03-02/8_4v.tif
        Alternates
          2026-03-02/1_1r.tif  repeats 1r, for which 2026-04-20/1_1r.tif is used
          2026-03-02/3_1v.tif  repeats 1v, for which 2026-03-02/2_1v.tif is used; may be 2r
          2026-03-02/5_3r.tif  repeats 3r, for which 2026-04-20/3_3r.tif is used

      """
    expect run_command("--visits catalog.csv scans") == CommandResult { stdout }
  })
}

test "no gap spans two visits, and a stale label in a reshot stretch is doubted" with scenarios {
  with_catalog("A,1-4,", () => {
    write_pictures("A/2026-03-02", "1_1r 2_1v 3_2r 4_2v")
    write_pictures("A/2026-03-02 b", "5_4r 6_4v")
    write_pictures("A/2026-04-20", "1_1r 2_1v 3_1v 4_2v")
    stdout = """
      A: 6 of 8 pages placed, 2 to fetch, 0 lost
        Visits
          2026-03-02    1 placed, 3 alternate, 0 unplaced
          2026-03-02 b  2 placed, 0 alternate, 0 unplaced
          2026-04-20    3 placed, 1 alternate, 0 unplaced
        Reading order
          1r  2026-04-20/1_1r.tif
          1v  2026-04-20/2_1v.tif
          2r  2026-03-02/3_2r.tif
          2v  2026-04-20/4_2v.tif
          3r  (fetch)
          3v  (fetch)
          4r  2026-03-02 b/5_4r.tif
          4v  2026-03-02 b/6_4v.tif
        Fetch and scan again
          3r to 3v  no picture
        Alternates
          2026-03-02/1_1r.tif  repeats 1r, for which 2026-04-20/1_1r.tif is used
          2026-03-02/2_1v.tif  repeats 1v, for which 2026-04-20/2_1v.tif is used
          2026-03-02/4_2v.tif  repeats 2v, for which 2026-04-20/4_2v.tif is used
          2026-04-20/3_1v.tif  repeats 1v, for which 2026-04-20/2_1v.tif is used; may be 2r

      """
    expect run_command("--visits catalog.csv scans") == CommandResult { exit_code: 1, stdout }
  })
}

test "a visit that works through the list is followed, and old reasons stay" with scenarios {
  with_catalog("A,1-7,", () => {
    write_pictures("A/2026-03-02", "1_1r 2_1v 3_2r 4_3v 5_4r 6_4v 7_6r 8_6v 10_7v")
    write_pictures("A/2026-04-20", "1_2v 2_3r 3_3r 4_5v")
    stdout = """
      A: 12 of 14 pages placed, 2 to fetch, 0 lost
        Visits
          2026-03-02  9 placed, 0 alternate, 0 unplaced
          2026-04-20  3 placed, 1 alternate, 0 unplaced
        Reading order
          1r  2026-03-02/1_1r.tif
          1v  2026-03-02/2_1v.tif
          2r  2026-03-02/3_2r.tif
          2v  2026-04-20/1_2v.tif
          3r  2026-04-20/2_3r.tif
          3v  2026-03-02/4_3v.tif
          4r  2026-03-02/5_4r.tif
          4v  2026-03-02/6_4v.tif
          5r  (fetch)
          5v  2026-04-20/4_5v.tif
          6r  2026-03-02/7_6r.tif
          6v  2026-03-02/8_6v.tif
          7r  (fetch)
          7v  2026-03-02/10_7v.tif
        Fetch and scan again
          5r  skipped: shot 7 follows straight on from shot 6 (visit 2026-03-02)
          7r  file missing: it was due as shot 9 (visit 2026-03-02)
        Alternates
          2026-04-20/3_3r.tif  repeats 3r, for which 2026-04-20/2_3r.tif is used; may be 5r

      """
    expect run_command("--visits catalog.csv scans") == CommandResult { exit_code: 1, stdout }
  })
}

test "a back that's labeled as a front doesn't replace the front" with scenarios {
  with_catalog("A,1-5,", () => {
    write_pictures("A", "1_1r 2_2r 3_3r 4_4r 5_5r")
    write_pictures("A/2026-04-20", "1_1v 2_2v 3_3r 4_4v 5_5v")
    stdout = """
      A: 9 of 10 pages placed, 1 to fetch, 0 lost
        Visits
          (undated)   5 placed, 0 alternate, 0 unplaced
          2026-04-20  4 placed, 1 alternate, 0 unplaced
        Reading order
          1r  1_1r.tif
          1v  2026-04-20/1_1v.tif
          2r  2_2r.tif
          2v  2026-04-20/2_2v.tif
          3r  3_3r.tif             retake 2026-04-20/3_3r.tif not used
          3v  (fetch)
          4r  4_4r.tif
          4v  2026-04-20/4_4v.tif
          5r  5_5r.tif
          5v  2026-04-20/5_5v.tif
        Fetch and scan again
          3v  may be misnamed: it was due as shot 3, which is 2026-04-20/3_3r.tif (visit 2026-04-20)
        Alternates
          2026-04-20/3_3r.tif  repeats 3r, for which 3_3r.tif is used; may be 3v

      """
    expect run_command("--visits catalog.csv scans") == CommandResult { exit_code: 1, stdout }
  })
}

test "a back with no side written stays in doubt once it's scanned again" with scenarios {
  with_catalog("A,1-4,", () => {
    write_pictures("A", "1_1r 2_2r 3_3r 4_4r")
    write_pictures("A/2026-04-20", "1_4v 2_3 3_2v 4_1v")
    write_pictures("A/2026-05-11", "1_3v")
    stdout = """
      notebook,page,status,shot,file,note
      A,1r,placed,1,1_1r.tif,
      A,1v,placed,4,2026-04-20/4_1v.tif,
      A,2r,placed,2,2_2r.tif,
      A,2v,placed,3,2026-04-20/3_2v.tif,
      A,3r,placed,3,3_3r.tif,retake 2026-04-20/2_3.tif not used
      A,3v,placed,1,2026-05-11/1_3v.tif,
      A,4r,placed,4,4_4r.tif,
      A,4v,placed,1,2026-04-20/1_4v.tif,
      "A","3r","alternate","2","2026-04-20/2_3.tif","repeats 3r, for which 3_3r.tif is used; may be 3v"

      """
    expect run_command("--csv --visits catalog.csv scans") == CommandResult { stdout }
  })
}

test "a front isn't taken for a back if it's in its own run, or the backs stop short"
    with scenarios {
  with_catalog("A,1-4,\nB,1-5,", () => {
    write_pictures("A/fronts", "1_1r 2_2r 3_3r 4_4r")
    write_pictures("A/backs", "1_1v 2_2v 4_4v")
    write_pictures("B", "1_1r 2_1v 3_2r 4_2v 5_3r 6_3v 7_4r 8_4v 9_5r 10_5v")
    write_pictures("B", "2026-04-20/1_1v 2026-04-20/2_2v 2026-04-20/3_3r 2026-04-20/4_4v")
    stdout = """
      notebook,page,status,shot,file,note
      A,1r,placed,1,fronts/1_1r.tif,
      A,1v,placed,1,backs/1_1v.tif,
      A,2r,placed,2,fronts/2_2r.tif,
      A,2v,placed,2,backs/2_2v.tif,
      A,3r,placed,3,fronts/3_3r.tif,
      A,3v,fetch,,,file missing: it was due as shot 3
      A,4r,placed,4,fronts/4_4r.tif,
      A,4v,placed,4,backs/4_4v.tif,
      B,1r,placed,1,1_1r.tif,
      B,1v,placed,1,2026-04-20/1_1v.tif,
      B,2r,placed,3,3_2r.tif,
      B,2v,placed,2,2026-04-20/2_2v.tif,
      B,3r,placed,3,2026-04-20/3_3r.tif,
      B,3v,placed,6,6_3v.tif,
      B,4r,placed,7,7_4r.tif,
      B,4v,placed,4,2026-04-20/4_4v.tif,
      B,5r,placed,9,9_5r.tif,
      B,5v,placed,10,10_5v.tif,
      B,1v,alternate,2,2_1v.tif,"repeats 1v, for which 2026-04-20/1_1v.tif is used"
      B,2v,alternate,4,4_2v.tif,"repeats 2v, for which 2026-04-20/2_2v.tif is used"
      B,3r,alternate,5,5_3r.tif,"repeats 3r, for which 2026-04-20/3_3r.tif is used"
      B,4v,alternate,8,8_4v.tif,"repeats 4v, for which 2026-04-20/4_4v.tif is used"

      """
    expect run_command("--csv --visits catalog.csv scans") == CommandResult { exit_code: 1, stdout }
  })
}

test "a picture that both fits doubt may be the page on the list" with scenarios {
  with_catalog("A,i 1-3,", () => {
    write_pictures("A", "10_2v 20_3r 30_1r")
    write_pictures("A/2026-04-20", "1_i-v 2_1v 3_1v 4_3v")
    stdout = """
      notebook,page,status,shot,file,note
      A,i-r,fetch,,,no picture
      A,i-v,placed,1,2026-04-20/1_i-v.tif,
      A,1r,placed,30,30_1r.tif,
      A,1v,placed,2,2026-04-20/2_1v.tif,
      A,2r,fetch,,,"may be misnamed: it was due as shot 3, which is 2026-04-20/3_1v.tif (visit 2026-04-20)"
      A,2v,placed,10,10_2v.tif,
      A,3r,placed,20,20_3r.tif,
      A,3v,placed,4,2026-04-20/4_3v.tif,
      "A","1v","alternate","3","2026-04-20/3_1v.tif","repeats 1v, for which 2026-04-20/2_1v.tif is used; may be 2r"

      """
    expect run_command("--csv --visits catalog.csv scans") == CommandResult { exit_code: 1, stdout }
  })
}

test "a page that a stray was due to still counts in a skipped opening" with scenarios {
  with_catalog("A,1-5,", () => {
    write_pictures("A", "1_1r 2_2r 3_3r 4_5r")
    write_pictures("A/2026-04-20", "1_1v 2_2v 3_3r 4_4v 5_5v")
    stdout = """
      notebook,page,status,shot,file,note
      A,1r,placed,1,1_1r.tif,
      A,1v,placed,1,2026-04-20/1_1v.tif,
      A,2r,placed,2,2_2r.tif,
      A,2v,placed,2,2026-04-20/2_2v.tif,
      A,3r,placed,3,3_3r.tif,retake 2026-04-20/3_3r.tif not used
      A,3v,fetch,,,"may be misnamed: it was due as shot 3, which is 2026-04-20/3_3r.tif (visit 2026-04-20)"
      A,4r,fetch,,,skipped opening: shot 4 follows straight on from shot 3
      A,4v,placed,4,2026-04-20/4_4v.tif,
      A,5r,placed,4,4_5r.tif,
      A,5v,placed,5,2026-04-20/5_5v.tif,
      "A","3r","alternate","3","2026-04-20/3_3r.tif","repeats 3r, for which 3_3r.tif is used; may be 3v"

      """
    expect run_command("--csv --visits catalog.csv scans") == CommandResult { exit_code: 1, stdout }
  })
}
