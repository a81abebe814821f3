# Reviews

## 2027-01-09, at e3033cc
One bug was found. Below, a name such as `3_3r` is a copy of test/samples/page.jpg with the extension
.jpg, in the folder of notebook A.

### Bug: a back that's labeled as a front replaces the good front, with no warning
The catalog's row is `A,1-5,`. The fronts are shot on one day and the backs on another, and the
picture of 3v gets the wrong side. Leaving its v off, as in `3_3`, does the same.

    1_1r 2_2r 3_3r 4_4r 5_5r
    2026-04-20/  1_1v 2_2v 3_3r 4_4v 5_5v

    tmp/main --visits catalog.csv scans

**The right answer** keeps `3_3r.jpg` for 3r. The visit's shot 3 is an alternate with the note
"may be 3v", and 3v is requested as "may be misnamed". That shot was taken when 3v was due, in the
middle of a run of backs whose numbers fit exactly, and README.md gives "may be misnamed" for such a
shot with another label. This isn't among the limits in README.md or NOTES.md, and SPEC.md asks for
separate runs. With the backs numbered 6 to 10, the program gives this answer without `--visits`,
and loses it with `--visits`.

**The program** puts the picture of 3v in the reading order as 3r, with no note, and gives a false
reason for the request:

    3r  2026-04-20/3_3r.jpg
    3v  skipped: shot 4 follows straight on from shot 3 (visit 2026-04-20)
    3_3r.jpg  repeats 3r, for which 2026-04-20/3_3r.jpg is used

Scan 3v as asked, as `2026-05-11/1_3v`, and it says "10 of 10 pages placed" and exits with 0. The
reading order then shows 3v twice and 3r never.

It also happens in these cases:
- With the backs in reverse, `1_5v 2_4v 3_3r 4_2v 5_1v`. The reason is then "file missing: it was due
  as shot 3", though that file is there.
- When a whole book was shot, and a visit shoots just its backs again. Nothing is requested, and it
  exits with 0 at once.
- Without `--visits`, when `1_1v 2_2v 3_3r 4_4v 5_5v` are the only files. Shot 3 is placed as 3r with
  no note, and 3v is "file missing".
- With the backs first and the fronts on the later day.

A book of 8 leaves was shot in two visits in three ways: backs second, backs second in reverse, and
fronts second. All 144 ways of giving an inner shot of the second visit a label of the other side
placed the wrong picture with no note.

### For the owner to decide
Each of these was seen. They follow the written rules, but could hurt a user.

A wrong picture is placed with no note:
1. **Another notebook's pictures.** In A's folder, `B_7_1r` or `B/B_7_1r` replaces `1_1r`, and it
   exits with 0. So does a small copy with a higher number, such as `thumbs/A_9_1v`.
2. **A copy's suffix is read as a label.** The unlabeled `IMG_0009 2.jpg` and `IMG_0010-1.jpg`, as
   file managers and editors name copies, replace the pictures of 2r and 1r.
3. **A stale label on a run's last page.** With `1_1r 2_1v 3_2r 4_2r`, shot 4 stands for 2r. Once 2v
   is scanned, it exits with 0. Among scattered retakes, as in `1_3r 2_3r 3_9v`, there's no doubt
   either.
4. **Rescans can end a doubt.** In `1_1r 2_1v 3_2r 4_2v 5_2v 6_3v 7_4r 8_4v 9_5r 10_5v`, shot 5 "may
   be 3r". After `11_2r 12_3r 13_4r` it stands for 2v, and it exits with 0.
5. **Swapped labels.** `1_1r 2_1v 3_2v 4_2r 5_3r 6_3v` is placed as labeled, and it exits with 0.
6. **`iv` in a later visit.** If the first visit wrote every side, a retake of iv-r that's named
   `1_iv` replaces i-v.
7. **Zeroed pixels.** A JPEG retake whose picture data is all zeros replaces a good picture.

A blurred or older picture stays:

8. **A misspelled heading drops every mark.** Under `re-scan`, or `rescan` with a no-break space after
   it, the marks are ignored and it exits with 0.
9. **A cleared mark can bring the blurred picture back.** If the retake is a lone `1_iv`, it's
   unplaced and the page has no note. If it's a .raf, or is in doubt, there's a note.
10. **A true retake can be doubted,** with a note. With fronts `1_1r 2_2r 4_4r 5_5r`, and then a visit
    `1_1v 2_2v 3_2v 4_3v 5_4v 6_5v`, the retake of 2v "may be 3r", while 3r is "file missing".
11. **A counter that wraps within a visit.** `0001_1v` loses to `9999_1v`.

NOTES.md's open question also matters. A mark on a lost leaf takes its pictures out of the reading
order, requests nothing, and exits with 0.

### What else was tried, with no bug found
- 20 odd rescan cells, and 1500 random notebooks with visits, losses and marks. No mark changed a row
  of another page, no lost leaf was requested, and each file had one row.
- 2910 books with one wrong label, and 3720 with a skip or a missing file and perhaps a retake, in
  each way of shooting. These found the bug and item 10.
- Catalogs with a byte-order mark, CR LF, stray quotes or Latin-1, through a pipe or a link, and the
  program's own CSV as one. Odd file names, folders 300 deep, and a full disk for the output.
- Files that were rewritten, replaced or removed during 240 surveys.
- 85 pictures from Go's test data, 1620 cut or zero-filled copies, and 30000 files with changed bytes.
  No cut copy passed, and nothing crashed.
- 100000 leaves with 200000 pictures in 100 visits, which took 5 s.

Not tried: real raw files, files whose access is denied, and a failing disk.

## 2027-01-09, at abe0d79
This looked where the review above didn't. The code is the same, so that bug is still open. One more
was found. Names are written as above.

### Bug: beside a lost Roman leaf, a faultless scan gets a wrong picture or a false request
The catalog's row is `A,i-iv 1,ii`. The fronts are shot with no side written, and then the backs in
reverse. Every page that exists is shot once, in its turn, and labeled as README.md allows.

    1_i 2_iii 3_iv 4_1 5_1v 6_ivv 7_iiiv 8_iv

    tmp/main catalog.csv scans

**The right answer** keeps `3_iv.jpg` for iv-r. Shot 8 is placed as i-v, or at worst is unplaced.
Leaf ii is lost, so i-v is the very next back after iii-v. NOTES.md says that an `iv` is unplaced if
its neighbors can't decide, and that's what happens if ii is left out of the leaves instead. README.md
warns of a wrong guess at a retake, but here there's no retake and no slip.

**The program** puts the picture of i-v in the reading order as iv-r, in place of the good one:

    i-v   (fetch)
    iv-r  8_iv.jpg    label could also mean i-v
    3_iv.jpg  repeats iv-r, for which 8_iv.jpg is used; label could also mean i-v

Scan i-v as asked, as `9_i-v`, and it exits with 0. The reading order then shows i-v twice and iv-r
never. The note is little help, since a right guess at `iv` gets the same one. This happened in all
13 such books, with 4 to 16 Roman leaves.

A page is also requested where the neighbors do decide. In both of these, every page is placed if the
lost leaf is left out of the leaves instead:
- The same row, with the backs in order: `1_i 2_iii 3_iv 4_1 5_iv 6_iiiv 7_ivv 8_1v`. Shot 5 can only
  be i-v, but it's unplaced, and i-v is requested with "no picture".
- `A,i-iv,iii` with `--visits`, the fronts `1_i 2_ii 3_iv`, and a visit `1_iv 2_iiv 3_ivv`. The front
  `3_iv` is unplaced, and iv-r is requested as "skipped".

### For the owner to decide
Each of these was seen. They follow the written rules, but could hurt a user.

A wrong picture is placed with no note:

12. **A stale label isn't noticed where a marked page was due.** In `A,1-9,,4:v`, the first visit
    skipped 2r, 7r and 9r. The next works through the list, as `1_2r 2_2r 3_7r 4_9r`, and its shot 2
    really shows 4v. That shot stands for 2r, and still does once 4v is shot again and the mark is
    cleared, when it exits with 0. If the blurred file is taken out instead of marked, shot 2 "may be
    4v". The ticket's "as if nothing were marked" asks for this, but README.md doesn't warn of it.
    It placed the wrong picture in 555 of 556 random lists.
13. **Rescans from a fresh card end a doubt,** unless they're in a dated visit. In
    `11_1r 12_1v 13_1v 14_2v`, shot 13 shows 2r. After `rescans/1_2r` it stands for 1v, and it exits
    with 0.
14. **Two runs can fit a short list.** The list is 6r 9r 12r 14v 16v 20r, and a visit shoots its fronts
    first, as `1_6r 2_9r 3_9r 4_20r 5_14v 6_16v`. Shot 3 shows 12r but stands for 9r, and the doubt
    falls on the good shot 4.
15. **A folder's name doesn't give the side.** With `fronts/1_1 fronts/2_2 backs/3_1 backs/4_2`, the
    backs replace the fronts. Once the backs are scanned as asked, it exits with 0.
16. **A notebook's name is read as a shot.** In `Trench-3`, the unlabeled `trench3_0001` is shot 3 of
    1r, and replaces `1_1r`. In notebook `7`, `7_0001_v` is v-r until a later visit has `6_3r`, and
    is then placed as 1v.
17. **A JPEG that was cut short and then closed with FF D9** replaces a good picture. README.md's list
    of damage that passes doesn't have it.

A wrong picture is placed with a note, but its page isn't requested, so the survey can exit with 0:

18. **The page's own picture is damaged.** In `1_1r 2_1v 3_1v 4_2v` with shot 2 cut short, shot 3 "may
    be 2r" and stands for 1v. Only 2r is requested.
19. **The two fits doubt both of a page's pictures.** The list is 1v 2v 4v 6r 8r, and a visit has
    `1_1v 2_2v 3_4v 4_4v 5_8r`. The good shot 3 "may be 3v", which wasn't wanted, so shot 4, which
    shows 6r, stands for 4v.

Other surprises:

20. **A page's printed name is a range in the catalog.** Copy `ii-v` from a survey into the rescan
    cell, and it marks both sides of leaves ii to v.
21. **A retake in a folder with a mistyped date loses,** with no note on its page. `2026-5-11/` is
    undated, so it comes before `2026-04-20/`. A visit that's a link is listed as "not a picture".
22. **Two guesses in a row.** If fronts have no side written and their run ends at xv, that shot is
    unplaced and xv-r is requested, since the shot before it is `xiv`.
23. **One hidden folder that can't be listed,** such as `.Trashes`, stops its notebook's survey. A
    `lost+found` in SCANS that can't be listed makes the exit code 2, unless notebooks are named.

### What else was tried, with no bug found
- Simulated shoots, checked against what each picture shows: 12650 faultless books with Roman leaves,
  sheets and losses, 6000 with skips, missing files and retakes, and 5000 visits that follow the list.
  These found the bug and items 12, 14, 19 and 22. Following the list with no slip raised no doubt.
- Pictures, subfolders, notebooks and SCANS whose access is denied. No such picture was placed, and a
  folder that couldn't be listed always gave exit code 2.
- Pictures under another program's lease, 3235 surveys while a program kept opening the pictures for
  writing, and six surveys at once. Nothing crashed.
- A survey that was suspended for 75 s while it read a picture of 4 GiB, and one ended by signals.
- 6000 subfolders with 64 open files allowed, and 10000 notebooks, each in under a second. With too
  few open files, it says so and exits with 2.
- Options in other places, SCANS through a link or `..`, swapped arguments, a catalog with bare CRs,
  and timestamps as shot numbers.

Still not tried: real raw files and a failing disk.
