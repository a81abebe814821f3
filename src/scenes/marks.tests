// Runs the command on catalogs that mark pages for rescan.
import server/scenarios { CommandResult, run_command, write_file }
import /src/formats/samples
import /src/main { failure, with_catalog, write_pictures }

test "a marked page is requested, and all its good pictures are unplaced" with scenarios {
  with_catalog("A,1-2,,2:r", more_headings: "rescan", () => {
    write_pictures("A", "1_1r 2_1v 3_2r 4_2r 5_2v")
    stdout = """
      A: 3 of 4 pages placed, 1 to fetch, 0 lost
        Reading order
          1r  1_1r.tif
          1v  2_1v.tif
          2r  (fetch)
          2v  5_2v.tif
        Fetch and scan again
          2r  marked for rescan
        Unplaced
          3_2r.tif  marked for rescan
          4_2r.tif  marked for rescan

      """
    expect run_command("catalog.csv scans") == CommandResult { exit_code: 1, stdout }
  })
}

test "a marked range leaves out the sheets among its leaves" with scenarios {
  with_catalog("A,1-5 2a,5,1-3", more_headings: "rescan", () => {
    write_pictures("A", "01_1r 02_1v 03_2r 04_2v 05_2ar 06_2av 07_3r 08_3v 09_4r 10_4v")
    stdout = """
      A: 4 of 12 pages placed, 6 to fetch, 2 lost
        Reading order
          1r   (fetch)
          1v   (fetch)
          2r   (fetch)
          2v   (fetch)
          2ar  05_2ar.tif
          2av  06_2av.tif
          3r   (fetch)
          3v   (fetch)
          4r   09_4r.tif
          4v   10_4v.tif
          5r   (lost)
          5v   (lost)
        Fetch and scan again
          1r to 2v  marked for rescan
          3r to 3v  marked for rescan
        Unplaced
          01_1r.tif  marked for rescan
          02_1v.tif  marked for rescan
          03_2r.tif  marked for rescan
          04_2v.tif  marked for rescan
          07_3r.tif  marked for rescan
          08_3v.tif  marked for rescan

      """
    expect run_command("catalog.csv scans") == CommandResult { exit_code: 1, stdout }
  })
}

test "marks may name one side and may overlap, and --csv shows them" with scenarios {
  with_catalog("A,i-ii 1-2 1a,,i-ii:v 1-2:v 1a:r 2", more_headings: " Rescan ", () => {
    write_pictures("A", "01_ir 02_iir 03_1r 04_1ar 05_2r 06_i-v 07_iiv 08_1v 09_1av 10_2v")
    stdout = """
      notebook,page,status,shot,file,note
      A,i-r,placed,1,01_ir.tif,
      A,i-v,fetch,,,marked for rescan
      A,ii-r,placed,2,02_iir.tif,
      A,ii-v,fetch,,,marked for rescan
      A,1r,placed,3,03_1r.tif,
      A,1v,fetch,,,marked for rescan
      A,1ar,fetch,,,marked for rescan
      A,1av,placed,9,09_1av.tif,
      A,2r,fetch,,,marked for rescan
      A,2v,fetch,,,marked for rescan
      A,1ar,unplaced,4,04_1ar.tif,marked for rescan
      A,2r,unplaced,5,05_2r.tif,marked for rescan
      A,i-v,unplaced,6,06_i-v.tif,marked for rescan
      A,ii-v,unplaced,7,07_iiv.tif,marked for rescan
      A,1v,unplaced,8,08_1v.tif,marked for rescan
      A,2v,unplaced,10,10_2v.tif,marked for rescan

      """
    expect run_command("--csv catalog.csv scans") == CommandResult { exit_code: 1, stdout }
  })
}

test "a mark changes no other page's reason, and no bad picture's note" with scenarios {
  with_catalog("A,1-4,,1:v 2:v 4:r", more_headings: "rescan", () => {
    write_pictures("A", "1_1r 2_1v 3_2r 4_3v 6_4v")
    write_file("scans/A/5_4r.tif", samples.plain_tiff()[..64])
    write_file("scans/A/7_1v.tif", samples.plain_tiff()[..64])
    stdout = """
      A: 4 of 8 pages placed, 4 to fetch, 0 lost
        Reading order
          1r  1_1r.tif
          1v  (fetch)
          2r  3_2r.tif
          2v  (fetch)
          3r  (fetch)
          3v  4_3v.tif
          4r  (fetch)
          4v  6_4v.tif
        Fetch and scan again
          1v  marked for rescan
          2v  marked for rescan
          3r  skipped opening: shot 4 follows straight on from shot 3
          4r  marked for rescan
        Unplaced
          2_1v.tif  marked for rescan
          5_4r.tif  cut short
          7_1v.tif  cut short

      """
    expect run_command("catalog.csv scans") == CommandResult { exit_code: 1, stdout }
  })
}

test "a mark covers every visit, and a doubt stays" with scenarios {
  with_catalog("A,1-3,,1:v 3:r", more_headings: "rescan", () => {
    write_pictures("A", "1_1r 2_1v 3_1v 4_2v 5_3r 6_3v 2026-04-20/1_2r")
    write_file("scans/A/2026-04-20/2_3r.bmp", samples.plain_tiff())
    stdout = """
      A: 4 of 6 pages placed, 2 to fetch, 0 lost
        Visits
          (undated)   3 placed, 0 alternate, 3 unplaced
          2026-04-20  1 placed, 0 alternate, 1 unplaced
        Reading order
          1r  1_1r.tif
          1v  (fetch)
          2r  2026-04-20/1_2r.tif
          2v  4_2v.tif
          3r  (fetch)
          3v  6_3v.tif
        Fetch and scan again
          1v  marked for rescan
          3r  marked for rescan
        Unplaced
          2_1v.tif             marked for rescan
          3_1v.tif             marked for rescan; may be 2r
          5_3r.tif             marked for rescan
          2026-04-20/2_3r.bmp  marked for rescan

      """
    expect run_command("--visits catalog.csv scans") == CommandResult { exit_code: 1, stdout }
  })
}

test "one notebook's marks don't touch another" with scenarios {
  with_catalog("A,1,,\nB,1-2,,2:v", more_headings: "rescan", () => {
    write_pictures("A", "1_1r 2_1v 3_1v")
    stdout = """
      A: 2 of 2 pages placed, 0 to fetch, 0 lost
        Reading order
          1r  1_1r.tif
          1v  3_1v.tif
        Alternates
          2_1v.tif  repeats 1v, for which 3_1v.tif is used

      """
    expect run_command("catalog.csv scans A") == CommandResult { exit_code: 0, stdout }
  })
}

test "a lost leaf isn't requested even if it's marked" with scenarios {
  with_catalog("A,1-2,2,2", more_headings: "rescan", () => {
    write_pictures("A", "1_1r 2_1v 3_2r")
    stdout = """
      A: 3 of 4 pages placed, 0 to fetch, 1 lost
        Reading order
          1r  1_1r.tif
          1v  2_1v.tif
          2r  3_2r.tif  the catalog records this leaf as lost
          2v  (lost)

      """
    expect run_command("catalog.csv scans") == CommandResult { exit_code: 0, stdout }
  })
}

test "a lost leaf in a marked range keeps its pictures" with scenarios {
  with_catalog("A,1-3,2,1-3:v,too dark", more_headings: "rescan,rescan notes", () => {
    write_pictures("A", "1_1r 2_1v 3_2r 4_2v 5_2v 6_3r 7_3v")
    stdout = """
      notebook,page,status,shot,file,note
      A,1r,placed,1,1_1r.tif,
      A,1v,fetch,,,marked for rescan
      A,2r,placed,3,3_2r.tif,the catalog records this leaf as lost
      A,2v,placed,5,5_2v.tif,the catalog records this leaf as lost
      A,3r,placed,6,6_3r.tif,
      A,3v,fetch,,,marked for rescan
      "A","2v","alternate","4","4_2v.tif","repeats 2v, for which 5_2v.tif is used; the catalog records this leaf as lost"
      A,1v,unplaced,2,2_1v.tif,marked for rescan
      A,3v,unplaced,7,7_3v.tif,marked for rescan

      """
    expect run_command("--csv catalog.csv scans") == CommandResult { exit_code: 1, stdout }
  })
}

test "a bad mark stops the survey, and the error names it" with scenarios {
  (cell, message) = each(
    ("1 17:v", "leaf 17 is marked for rescan, but isn't one of the leaves"),
    ("2:x", "\"2:x\" isn't a mark for rescan such as 7, 12a:v or 20-24:r"),
  )
  with_catalog("A,1-3,,{cell}", more_headings: "rescan", () => {
    write_pictures("A", "1_1r")
    expect run_command("catalog.csv scans") == failure("catalog.csv: line 2: {message}")
  })
}

test "a misspelled heading stops the survey, so that its marks aren't dropped" with scenarios {
  heading = each("re-scan", "rescan\u{a0}")
  with_catalog("A,1,,1:r", more_headings: heading, () => {
    write_pictures("A", "1_1r 2_1v")
    expect run_command("catalog.csv scans")
      == failure("catalog.csv: line 1: the heading \"{heading}\" should be written as rescan")
  })
}
