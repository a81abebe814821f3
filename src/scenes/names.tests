// Runs the command on pictures whose names give no page, or could give more than one.
import server/scenarios { CommandResult, run_command, write_file }
import /src/formats/samples
import /src/main { failure, with_catalog, write_pictures }

test "a notebook's name may be in either case in a picture's, but nowhere else" with scenarios {
  with_catalog("trench-3,1-2,", () => {
    write_pictures("trench-3", "Trench-3_0001_1r TRENCH-3_0002_1v Trench-3_0005", :png)
    write_pictures("trench-3", "trench-3_0003_2r trench-3_0004_2v", :png)
    write_pictures("Trench-3", "6_1r", :png)
    stdout = """
      notebook,page,status,shot,file,note
      trench-3,1r,placed,1,Trench-3_0001_1r.png,
      trench-3,1v,placed,2,TRENCH-3_0002_1v.png,
      trench-3,2r,placed,3,trench-3_0003_2r.png,
      trench-3,2v,placed,4,trench-3_0004_2v.png,
      trench-3,,unplaced,5,Trench-3_0005.png,its name has no label
      Trench-3,,unplaced,,6_1r.png,not in the folder of a cataloged notebook

      """
    expect run_command("--csv catalog.csv scans") == CommandResult { stdout }
    expect run_command("catalog.csv scans Trench-3") == failure("Trench-3 isn't in the catalog")
  })
}

test "a guess at iv is shown, on the picture that's placed and on its alternate" with scenarios {
  with_catalog("A,i-iv,", () => {
    write_pictures("A", "1_i 2_iv 3_ii 4_iiv 5_iii 6_iiiv 7_iv 8_ivv 9_iiiv 10_iv")
    stdout = """
      A: 8 of 8 pages placed, 0 to fetch, 0 lost
        Reading order
          i-r    1_i.tif
          i-v    2_iv.tif    label could also mean iv-r
          ii-r   3_ii.tif
          ii-v   4_iiv.tif
          iii-r  5_iii.tif
          iii-v  9_iiiv.tif
          iv-r   10_iv.tif   label could also mean i-v
          iv-v   8_ivv.tif
        Alternates
          6_iiiv.tif  repeats iii-v, for which 9_iiiv.tif is used
          7_iv.tif    repeats iv-r, for which 10_iv.tif is used; label could also mean i-v

      """
    expect run_command("catalog.csv scans") == CommandResult { stdout }
  })
}

test "beside a lost leaf, a back that could be iv doesn't replace that front" with scenarios {
  with_catalog("A,i-iv 1,ii", () => {
    write_pictures("A", "1_i 2_iii 3_iv 4_1 5_1v 6_ivv 7_iiiv 8_iv")
    stdout = """
      notebook,page,status,shot,file,note
      A,i-r,placed,1,1_i.tif,
      A,i-v,fetch,,,no picture
      A,ii-r,lost,,,
      A,ii-v,lost,,,
      A,iii-r,placed,2,2_iii.tif,
      A,iii-v,placed,7,7_iiiv.tif,
      A,iv-r,placed,3,3_iv.tif,label could also mean i-v
      A,iv-v,placed,6,6_ivv.tif,
      A,1r,placed,4,4_1.tif,
      A,1v,placed,5,5_1v.tif,
      A,,unplaced,8,8_iv.tif,its label could mean either of two pages

      """
    expect run_command("--csv catalog.csv scans") == CommandResult { exit_code: 1, stdout }
  })
}

test "iv is settled across a lost leaf, unless the visit has a picture of it" with scenarios {
  with_catalog("A,i-iv,iii\nB,i-iv,iii\nC,i-iv,iii", () => {
    write_pictures("A", "1_i 2_ii 3_iv 2026-04-20/1_iv 2026-04-20/2_iiv 2026-04-20/3_ivv")
    write_pictures("B", "1_i 2_iv 3_ii 4_iiv 5_iv 6_ivv")
    write_pictures("C", "1_i 2_ii 3_iii 4_iv 5_ivv 6_iiiv 7_iiv 8_iv")
    stdout = """
      notebook,page,status,shot,file,note
      A,i-r,placed,1,1_i.tif,
      A,i-v,placed,1,2026-04-20/1_iv.tif,label could also mean iv-r
      A,ii-r,placed,2,2_ii.tif,
      A,ii-v,placed,2,2026-04-20/2_iiv.tif,
      A,iii-r,lost,,,
      A,iii-v,lost,,,
      A,iv-r,placed,3,3_iv.tif,label could also mean i-v
      A,iv-v,placed,3,2026-04-20/3_ivv.tif,
      B,i-r,placed,1,1_i.tif,
      B,i-v,placed,2,2_iv.tif,label could also mean iv-r
      B,ii-r,placed,3,3_ii.tif,
      B,ii-v,placed,4,4_iiv.tif,
      B,iii-r,lost,,,
      B,iii-v,lost,,,
      B,iv-r,placed,5,5_iv.tif,label could also mean i-v
      B,iv-v,placed,6,6_ivv.tif,
      C,i-r,placed,1,1_i.tif,
      C,i-v,placed,8,8_iv.tif,label could also mean iv-r
      C,ii-r,placed,2,2_ii.tif,
      C,ii-v,placed,7,7_iiv.tif,
      C,iii-r,placed,3,3_iii.tif,the catalog records this leaf as lost
      C,iii-v,placed,6,6_iiiv.tif,the catalog records this leaf as lost
      C,iv-r,placed,4,4_iv.tif,label could also mean i-v
      C,iv-v,placed,5,5_ivv.tif,

      """
    expect run_command("--csv --visits catalog.csv scans") == CommandResult { stdout }
  })
}

test "a file whose name gives no page is unplaced, and its note says why" with scenarios {
  with_catalog("A,1-2,\nB,1-2,2", () => {
    write_pictures("A", "1_1r 2_1v 3 4_2v 7_cover 8_9r cover .thumbs/9_1r")
    write_file("scans/A/notes.txt", "x")
    write_pictures("C", "1_1r")
    write_file("scans/loose.tif", samples.plain_tiff())
    stdout = """
      A: 3 of 4 pages placed, 1 to fetch, 0 lost
        Reading order
          1r  1_1r.tif
          1v  2_1v.tif
          2r  (fetch)
          2v  4_2v.tif
        Fetch and scan again
          2r  may be misnamed: it was due as shot 3, which is 3.tif
        Unplaced
          .thumbs/9_1r.tif  not a picture
          cover.tif         its name has no shot number
          notes.txt         not a picture
          3.tif             its name has no label; may be 2r
          7_cover.tif       its label isn't understood
          8_9r.tif          the catalog has no such page
      B: 0 of 4 pages placed, 2 to fetch, 2 lost
        Reading order
          1r  (fetch)
          1v  (fetch)
          2r  (lost)
          2v  (lost)
        Fetch and scan again
          1r to 1v  no picture
      C: not in the catalog
        Unplaced
          1_1r.tif  not in the folder of a cataloged notebook
      .: not in the catalog
        Unplaced
          loose.tif  not in the folder of a cataloged notebook

      """
    expect run_command("catalog.csv scans") == CommandResult { exit_code: 1, stdout }
  })
}

test "iv is a back if every Roman front has its side written, in any visit" with scenarios {
  with_catalog("A,i iii-iv,\nB,i iii-iv,", () => {
    write_pictures("A", "1_ir 2_iiir 3_ivr")
    write_pictures("B", "1_i 2_iiir 3_ivr")
    for notebook in ["A", "B"] { write_pictures("{notebook}/2026-04-20", "1_ivv 2_iiiv 9_iv") }
    stdout = """
      notebook,page,status,shot,file,note
      A,i-r,placed,1,1_ir.tif,
      A,i-v,placed,9,2026-04-20/9_iv.tif,
      A,iii-r,placed,2,2_iiir.tif,
      A,iii-v,placed,2,2026-04-20/2_iiiv.tif,
      A,iv-r,placed,3,3_ivr.tif,
      A,iv-v,placed,1,2026-04-20/1_ivv.tif,
      B,i-r,placed,1,1_i.tif,
      B,i-v,fetch,,,no picture
      B,iii-r,placed,2,2_iiir.tif,
      B,iii-v,placed,2,2026-04-20/2_iiiv.tif,
      B,iv-r,placed,3,3_ivr.tif,
      B,iv-v,placed,1,2026-04-20/1_ivv.tif,
      B,,unplaced,9,2026-04-20/9_iv.tif,its label could mean either of two pages

      """
    expect run_command("--csv --visits catalog.csv scans") == CommandResult { exit_code: 1, stdout }
  })
}

test "a notebook's number is a shot only if another picture has the one beside it" with scenarios {
  with_catalog("7,11-12,\n8,x x.c,", () => {
    write_pictures("7", "5_11 6_11v 7_12 8_12v")
    write_pictures("8", "8_1_x 8_2_x-v 8_3_x.c 8_4_x.c-v 8_12")
    stdout = """
      notebook,page,status,shot,file,note
      7,11r,placed,5,5_11.tif,
      7,11v,placed,6,6_11v.tif,
      7,12r,placed,7,7_12.tif,
      7,12v,placed,8,8_12v.tif,
      8,x-r,placed,1,8_1_x.tif,
      8,x-v,placed,2,8_2_x-v.tif,
      8,x.c-r,placed,3,8_3_x.c.tif,
      8,x.c-v,placed,4,8_4_x.c-v.tif,
      8,,unplaced,12,8_12.tif,its name has no label

      """
    expect run_command("--csv catalog.csv scans") == CommandResult { stdout }
  })
}

test "a sheet that's written as a numeral stops the survey" with scenarios {
  with_catalog("A,x-xi xa xb xc,", () => {
    write_pictures("A", "1_x")
    expect run_command("catalog.csv scans")
      == failure("catalog.csv: line 2: xc is a Roman numeral, so write x.c for the sheet")
  })
}
