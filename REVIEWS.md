# Reviews

## 2027-01-09, at e3033cc
One bug was found. Below, a name such as `3_3r` is a copy of test/samples/page.jpg with the extension
.jpg, in the folder of notebook A.

### Bug: a back that's labeled as a front replaces the good front, with no warning
The catalog's row is `A,1-5,`. The fronts are shot on one day and the backs on another, and the
picture of 3v gets the wrong side. Leaving its v off, as in `3_3`, does the same.

    1_1r 2_2r 3_3r 4_4r 5_5r
    2026-04-20/  1_1v 2_2v 3_3r 4_4v 5_5v

    tmp/main --visits catalog.csv scans

**The right answer** keeps `3_3r.jpg` for 3r. The visit's shot 3 is an alternate with the note
"may be 3v", and 3v is requested as "may be misnamed". That shot was taken when 3v was due, in the
middle of a run of backs whose numbers fit exactly, and README.md gives "may be misnamed" for such a
shot with another label. This isn't among the limits in README.md or NOTES.md, and SPEC.md asks for
separate runs. With the backs numbered 6 to 10, the program gives this answer without `--visits`,
and loses it with `--visits`.

**The program** puts the picture of 3v in the reading order as 3r, with no note, and gives a false
reason for the request:

    3r  2026-04-20/3_3r.jpg
    3v  skipped: shot 4 follows straight on from shot 3 (visit 2026-04-20)
    3_3r.jpg  repeats 3r, for which 2026-04-20/3_3r.jpg is used

Scan 3v as asked, as `2026-05-11/1_3v`, and it says "10 of 10 pages placed" and exits with 0. The
reading order then shows 3v twice and 3r never.

It also happens in these cases:
- With the backs in reverse, `1_5v 2_4v 3_3r 4_2v 5_1v`. The reason is then "file missing: it was due
  as shot 3", though that file is there.
- When a whole book was shot, and a visit shoots just its backs again. Nothing is requested, and it
  exits with 0 at once.
- Without `--visits`, when `1_1v 2_2v 3_3r 4_4v 5_5v` are the only files. Shot 3 is placed as 3r with
  no note, and 3v is "file missing".
- With the backs first and the fronts on the later day.

A book of 8 leaves was shot in two visits in three ways: backs second, backs second in reverse, and
fronts second. All 144 ways of giving an inner shot of the second visit a label of the other side
placed the wrong picture with no note.

### For the owner to decide
Each of these was seen. They follow the written rules, but could hurt a user.

A wrong picture is placed with no note:
1. **Another notebook's pictures.** In A's folder, `B_7_1r` or `B/B_7_1r` replaces `1_1r`, and it
   exits with 0. So does a small copy with a higher number, such as `thumbs/A_9_1v`.
2. **A copy's suffix is read as a label.** The unlabeled `IMG_0009 2.jpg` and `IMG_0010-1.jpg`, as
   file managers and editors name copies, replace the pictures of 2r and 1r.
3. **A stale label on a run's last page.** With `1_1r 2_1v 3_2r 4_2r`, shot 4 stands for 2r. Once 2v
   is scanned, it exits with 0. Among scattered retakes, as in `1_3r 2_3r 3_9v`, there's no doubt
   either.
4. **Rescans can end a doubt.** In `1_1r 2_1v 3_2r 4_2v 5_2v 6_3v 7_4r 8_4v 9_5r 10_5v`, shot 5 "may
   be 3r". After `11_2r 12_3r 13_4r` it stands for 2v, and it exits with 0.
5. **Swapped labels.** `1_1r 2_1v 3_2v 4_2r 5_3r 6_3v` is placed as labeled, and it exits with 0.
6. **`iv` in a later visit.** If the first visit wrote every side, a retake of iv-r that's named
   `1_iv` replaces i-v.
7. **Zeroed pixels.** A JPEG retake whose picture data is all zeros replaces a good picture.

A blurred or older picture stays:

8. **A misspelled heading drops every mark.** Under `re-scan`, or `rescan` with a no-break space after
   it, the marks are ignored and it exits with 0.
9. **A cleared mark can bring the blurred picture back.** If the retake is a lone `1_iv`, it's
   unplaced and the page has no note. If it's a .raf, or is in doubt, there's a note.
10. **A true retake can be doubted,** with a note. With fronts `1_1r 2_2r 4_4r 5_5r`, and then a visit
    `1_1v 2_2v 3_2v 4_3v 5_4v 6_5v`, the retake of 2v "may be 3r", while 3r is "file missing".
11. **A counter that wraps within a visit.** `0001_1v` loses to `9999_1v`.

NOTES.md's open question also matters. A mark on a lost leaf takes its pictures out of the reading
order, requests nothing, and exits with 0.

### What else was tried, with no bug found
- 20 odd rescan cells, and 1500 random notebooks with visits, losses and marks. No mark changed a row
  of another page, no lost leaf was requested, and each file had one row.
- 2910 books with one wrong label, and 3720 with a skip or a missing file and perhaps a retake, in
  each way of shooting. These found the bug and item 10.
- Catalogs with a byte-order mark, CR LF, stray quotes or Latin-1, through a pipe or a link, and the
  program's own CSV as one. Odd file names, folders 300 deep, and a full disk for the output.
- Files that were rewritten, replaced or removed during 240 surveys.
- 85 pictures from Go's test data, 1620 cut or zero-filled copies, and 30000 files with changed bytes.
  No cut copy passed, and nothing crashed.
- 100000 leaves with 200000 pictures in 100 visits, which took 5 s.

Not tried: real raw files, files whose access is denied, and a failing disk.
