// Runs the command on pictures that are damaged, or that change as they're read.
import csv
import sim
import server/scenarios { CommandResult, run_command, write_file }
import /src/formats/samples
import /src/main { sample_jpeg, sample_png, with_catalog, write_pictures }

test "a raw retake that's cut short or full of zeros leaves the good picture" with scenarios {
  with_catalog("A,1,", () => {
    write_pictures("A", "1_1r 2_1v")
    write_file("scans/A/3_1r.nef", samples.raw()[..300])
    write_file("scans/A/4_1v.dng", List.filled(64, u8(0)))
    stdout = """
      A: 2 of 2 pages placed, 0 to fetch, 0 lost
        Reading order
          1r  1_1r.tif
          1v  2_1v.tif
        Unplaced
          3_1r.nef  cut short
          4_1v.dng  damaged

      """
    expect run_command("catalog.csv scans") == CommandResult { stdout }
  })
}

test "a whole raw retake is placed, and a TIFF's sub-directories count" with scenarios {
  with_catalog("A,1,", () => {
    write_pictures("A", "1_1r 2_1v")
    write_file("scans/A/3_1r.nef", samples.raw())
    write_file("scans/A/4_1v.ARW", samples.raw_with_bare_directory())
    write_file("scans/A/5_1r.tif", samples.raw()[..300])
    stdout = """
      A: 2 of 2 pages placed, 0 to fetch, 0 lost
        Reading order
          1r  3_1r.nef
          1v  4_1v.ARW
        Alternates
          1_1r.tif  repeats 1r, for which 3_1r.nef is used
          2_1v.tif  repeats 1v, for which 4_1v.ARW is used
        Unplaced
          5_1r.tif  cut short

      """
    expect run_command("catalog.csv scans") == CommandResult { stdout }
  })
}

test "a stale Exif position spoils a raw file, but not a TIFF" with scenarios {
  with_catalog("A,1,", () => {
    var stale = samples.tiff_header(8, :big)
    samples.add_directory(edit stale, samples.square(2, 74) + [(34665, [4096])], layout: :big)
    stale.extend("pppp")
    write_pictures("A", "1_1r")
    write_file("scans/A/2_1v.tif", stale)
    write_file("scans/A/4_1v.nef", stale)
    stdout = """
      A: 2 of 2 pages placed, 0 to fetch, 0 lost
        Reading order
          1r  1_1r.tif
          1v  2_1v.tif
        Unplaced
          4_1v.nef  cut short

      """
    expect run_command("catalog.csv scans") == CommandResult { stdout }
  })
}

test "a page whose only cr3 is cut short is requested" with scenarios {
  with_catalog("A,1-2,2", () => {
    write_file("scans/A/1_1r.cr3", samples.cr3())
    write_file("scans/A/2_1v.cr3", samples.cr3()[..75])
    stdout = """
      A: 1 of 4 pages placed, 1 to fetch, 2 lost
        Reading order
          1r  1_1r.cr3
          1v  (fetch)
          2r  (lost)
          2v  (lost)
        Fetch and scan again
          1v  none of its pictures is usable
        Unplaced
          2_1v.cr3  cut short

      """
    expect run_command("catalog.csv scans") == CommandResult { exit_code: 1, stdout }
  })
}

test "a heic retake is placed only if it has picture data" with scenarios {
  with_catalog("A,1,", () => {
    write_pictures("A", "1_1r 2_1v")
    write_file("scans/A/3_1r.heic", samples.heic())
    write_file("scans/A/4_1v.heic", samples.heic()[..36])
    stdout = """
      A: 2 of 2 pages placed, 0 to fetch, 0 lost
        Reading order
          1r  3_1r.heic
          1v  2_1v.tif
        Alternates
          1_1r.tif  repeats 1r, for which 3_1r.heic is used
        Unplaced
          4_1v.heic  damaged

      """
    expect run_command("catalog.csv scans") == CommandResult { stdout }
  })
}

test "a cut jp2 whose picture box has no length leaves the good picture" with scenarios {
  with_catalog("A,1,", () => {
    write_pictures("A", "1_1r 2_1v")
    start = concat([samples.jp2()[..32], [0; 4], "jp2c", "p".repeat(16)])
    write_file("scans/A/3_1r.jp2", start)
    write_file("scans/A/4_1v.jp2", concat([start, [0xff, 0xd9]]))
    stdout = """
      A: 2 of 2 pages placed, 0 to fetch, 0 lost
        Reading order
          1r  1_1r.tif
          1v  4_1v.jp2
        Alternates
          2_1v.tif  repeats 1v, for which 4_1v.jp2 is used
        Unplaced
          3_1r.jp2  cut short

      """
    expect run_command("catalog.csv scans") == CommandResult { stdout }
  })
}

// Each extension that's a picture's, with a whole file for those that are checked.
fn formats() -> List<(Text, List<u8>?)> {
  [
    ("jpg jpeg", copy sample_jpeg),
    ("png", copy sample_png),
    ("tif tiff", samples.plain_tiff()),
    ("dng nef cr2 arw pef", samples.raw()),
    ("cr3", samples.cr3()),
    ("heic", samples.heic()),
    ("jp2", samples.jp2()),
    ("bmp gif webp iiq orf raf rw2", none),
  ]
}

test "in any format, a retake replaces a good picture only if it's known to be whole"
    with scenarios {
  (extensions, whole) = each(formats())
  bytes = whole else sample_png
  broken: List<List<u8>> = [
    [],
    copy bytes[..2],
    copy bytes[..bytes.size / 2],
    copy bytes[..bytes.size - 1],
    List.filled(bytes.size, u8(0)),
  ]

  with_catalog("A,1,", () => {
    write_pictures("A", "1_1r 2_1v")
    for extension in extensions.words() {
      for at, contents in broken { write_file("scans/A/{10 + at}_1r.{extension}", contents) }
      write_file("scans/A/20_1v.{extension}", bytes)
    }

    rows = csv.rows(run_command("--csv catalog.csv scans").stdout, ',')
    expect rows[1][4] == "1_1r.tif"
    expect rows[2][3] == if whole is none { "2" } else { "20" }
    for row in rows[3..] {
      if row[3] == "20" { expect row[2] == "alternate" }
      if row[1] == "1r" and whole is not none { expect row[2] == "unplaced" }
    }
  })
}

test "a retake that changes while it's read leaves the good picture" with scenarios {
  with_catalog("A,1,", () => {
    write_pictures("A", "1_1r", :png)
    var rows = List<Text>()
    for operation in 1..100 {
      write_file("scans/A/2_1r.png", sample_png)
      (result, change) = sim.pause_at_file_operation(
        operation,
        1m,
        () => run_command("--csv catalog.csv scans"),
        _ => write_file("scans/A/2_1r.png", sample_png[..100]),
      )

      rows.push(result.stdout.lines().filter(line => line.contains("2_1r.png,")).join("\n"))
      if change is none { break }
    }

    // It's cut before the read, during it, and then after it.
    rows.dedup()
    expect rows == [
      "A,1r,unplaced,2,2_1r.png,cut short",
      "A,1r,unplaced,2,2_1r.png,still being written",
      "A,1r,placed,2,2_1r.png,",
    ]
  })
}

test "a position beyond any file's end makes a TIFF damaged, and a raw file cut short"
    with scenarios {
  with_catalog("A,1,", () => {
    write_pictures("A", "1_1r 2_1v")
    far = samples.tiff_header(1 << 62, :little_bigtiff)
    write_file("scans/A/3_1r.tif", far)
    write_file("scans/A/4_1r.nef", far)

    // The other retakes have just a preview, a directory that leads to itself, and no picture.
    var preview = samples.tiff_header(8), looped = samples.tiff_header(8)
    samples.add_directory(edit preview, [(513, [38]), (514, [4])])
    samples.add_directory(edit looped, samples.square(2, 62), next: 8)
    write_file("scans/A/5_1v.dng", concat([preview, "pppp"]))
    write_file("scans/A/6_1v.tif", concat([looped, "pppp"]))
    write_file("scans/A/7_1v.jpg", "<html>")
    stdout = """
      A: 2 of 2 pages placed, 0 to fetch, 0 lost
        Reading order
          1r  1_1r.tif
          1v  2_1v.tif
        Unplaced
          3_1r.tif  damaged
          4_1r.nef  cut short
          5_1v.dng  damaged
          6_1v.tif  damaged
          7_1v.jpg  not a JPEG, PNG or TIFF inside

      """
    expect run_command("catalog.csv scans") == CommandResult { stdout }
  })
}
