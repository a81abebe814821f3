# missing-leaves

This program checks the scans of an office's notebooks against its catalog. For each notebook, it
puts the pictures in reading order and lists the pages that have to be fetched and scanned again. It
uses the camera's numbers to say why a page is missing: the operator skipped it, its leaf is gone,
its file was lost or its picture has the wrong name. It never changes the scans or the catalog.

A *leaf* is a sheet of paper, and a *page* is one side of it: `12r` is the front of leaf 12, and
`12v` is its back. Each picture's name has the camera's *shot number* and then a page's *label*, as
in `0023_12v.jpg`. The program goes by those names, and never looks at what a picture shows, so read
[Limits](#limits) before you rely on a survey.

## Running a survey
Build the program with `stet build`, which writes tmp/main. It runs on Linux.

    tmp/main [--csv] [--visits] CATALOG SCANS [NOTEBOOK...]

CATALOG is a CSV file with a row for each notebook, and SCANS is a folder that has a folder of
pictures for each. If you name some notebooks, only those are surveyed. The program exits with 0 if
there's nothing to fetch, with 1 if there is, and with 2 if the catalog is wrong or a folder couldn't
be surveyed.

With `--csv`, it prints one table, with the columns notebook, page, status, shot, file and note. A
status is placed, fetch, lost, alternate or unplaced. With `--visits`, it takes a notebook's dated
folders for separate visits to the notebook, each with its own shot numbers.

### An example
Run these commands from the top of the project. They describe a notebook that has leaf i, leaves 1 to
5 and an inserted sheet 1a, and whose leaf 2 is lost. Then they make ten pictures, of which the last
is cut short, and survey them.

    mkdir -p tmp/scans/trench-3
    printf 'notebook,leaves,lost\ntrench-3,i 1-5 1a,2\n' > tmp/catalog.csv
    for name in 01_ir 02_iv 03_1r 04_1v 05_3r 06_3v 07_4r 08_5v 09_1r; do
      cp test/samples/page.jpg tmp/scans/trench-3/$name.jpg
    done
    head -c 400 test/samples/page.jpg > tmp/scans/trench-3/10_3r.jpg
    tmp/main tmp/catalog.csv tmp/scans

The survey prints this.

    trench-3: 8 of 14 pages placed, 4 to fetch, 2 lost
      Reading order
        i-r  01_ir.jpg
        i-v  02_iv.jpg
        1r   09_1r.jpg
        1v   04_1v.jpg
        1ar  (fetch)
        1av  (fetch)
        2r   (lost)
        2v   (lost)
        3r   05_3r.jpg
        3v   06_3v.jpg
        4r   07_4r.jpg
        4v   (fetch)
        5r   (fetch)
        5v   08_5v.jpg
      Fetch and scan again
        1ar to 1av  leaf seems absent, but isn't recorded as lost: shot 5 follows straight on from shot 4
        4v to 5r    skipped opening: shot 8 follows straight on from shot 7
      Alternates
        03_1r.jpg  repeats 1r, for which 09_1r.jpg is used
      Unplaced
        10_3r.jpg  cut short

A picture in the reading order is *placed*. A later shot of the same page is a *retake*, and a good
picture that isn't the one placed is an *alternate*. Any other file is *unplaced*, with the reason.
Each page on the list to fetch is a *request*, and has one of these reasons.

| A request says | It means |
|-|-|
| skipped opening | The camera went straight past a back and the front that faces it, as when two leaves stick together. |
| leaf seems absent | It went straight past both sides of a leaf. Look for a loose sheet, or record the loss. |
| skipped | It went straight past some other pages. |
| file missing | A shot was taken when it was this page's turn, so look on the camera's card first. |
| may be misnamed | The shot that was taken when it was this page's turn has another label, or none. Look at it, and rename it if so. |
| marked for rescan | The catalog's rescan cell marks it. Clear the mark once you've looked at the retake. |
| none of its pictures is usable | They're listed as unplaced, with the reasons. |
| no picture | The shot numbers don't say why. |

### A second visit
Go back to the notebook with a fresh card, and put its pictures in a folder that begins with the
date.

    mkdir tmp/scans/trench-3/2026-04-20
    for name in 01_1v 02_4v 03_5r; do
      cp test/samples/page.jpg tmp/scans/trench-3/2026-04-20/$name.jpg
    done
    head -c 400 test/samples/page.jpg > tmp/scans/trench-3/2026-04-20/04_3r.jpg
    tmp/main --visits tmp/catalog.csv tmp/scans

The new pictures fill the skipped opening, and the retake that was cut short isn't used.

    trench-3: 10 of 14 pages placed, 2 to fetch, 2 lost
      Visits
        (undated)   7 placed, 2 alternate, 1 unplaced
        2026-04-20  3 placed, 0 alternate, 1 unplaced
      Reading order
        i-r  01_ir.jpg
        i-v  02_iv.jpg
        1r   09_1r.jpg
        1v   2026-04-20/01_1v.jpg
        1ar  (fetch)
        1av  (fetch)
        2r   (lost)
        2v   (lost)
        3r   05_3r.jpg             retake 2026-04-20/04_3r.jpg not used
        3v   06_3v.jpg
        4r   07_4r.jpg
        4v   2026-04-20/02_4v.jpg
        5r   2026-04-20/03_5r.jpg
        5v   08_5v.jpg
      Fetch and scan again
        1ar to 1av  leaf seems absent, but isn't recorded as lost: shot 5 follows straight on from shot 4
      Alternates
        03_1r.jpg  repeats 1r, for which 09_1r.jpg is used
        04_1v.jpg  repeats 1v, for which 2026-04-20/01_1v.jpg is used
      Unplaced
        10_3r.jpg             cut short
        2026-04-20/04_3r.jpg  cut short

### A blurred picture
Say that the picture of 3v is blurred. Leave it where it is, and mark the page in the catalog.

    printf 'notebook,leaves,lost,rescan\ntrench-3,i 1-5 1a,2,3:v\n' > tmp/catalog.csv
    tmp/main --visits tmp/catalog.csv tmp/scans | grep -E 'trench|3v'

The page is now requested.

    trench-3: 9 of 14 pages placed, 3 to fetch, 2 lost
        3v   (fetch)
        3v          marked for rescan
        06_3v.jpg             marked for rescan

Those lines are from the reading order, the list to fetch and the unplaced files. Scan it again.

    mkdir tmp/scans/trench-3/2026-05-11
    cp test/samples/page.jpg tmp/scans/trench-3/2026-05-11/01_3v.jpg
    tmp/main --visits tmp/catalog.csv tmp/scans | grep -E 'trench|3v'

The page is still requested, and the retake is unplaced too.

    trench-3: 9 of 14 pages placed, 3 to fetch, 2 lost
        3v   (fetch)
        3v          marked for rescan
        06_3v.jpg             marked for rescan
        2026-05-11/01_3v.jpg  marked for rescan

Look at the retake, and if it's good, clear the mark.

    printf 'notebook,leaves,lost,rescan\ntrench-3,i 1-5 1a,2,\n' > tmp/catalog.csv
    tmp/main --visits tmp/catalog.csv tmp/scans | grep -E 'trench|3v'

The retake is now placed.

    trench-3: 10 of 14 pages placed, 2 to fetch, 2 lost
        3v   2026-05-11/01_3v.jpg
        06_3v.jpg  repeats 3v, for which 2026-05-11/01_3v.jpg is used

Once the mark is cleared, the page's picture is chosen by the usual rules, so check that it's the
retake.

### A picture that may be misnamed
A note such as "may be 2r" says that a picture's name is *in doubt*: the shot numbers suggest that it
shows that other page. It then gives way to any picture of its own page that isn't in doubt. The
doubt lasts after 2r is scanned again, and doesn't itself affect the exit code.

To settle a doubt, look at the picture. If it shows the other page, correct its label. If it's a true
retake, give it a shot number higher than any in its visit, or move it to a new visit, or move the
earlier shot out of SCANS.

## How the shot numbers are read
From here on, a list such as `1_1r 2_1v` gives pictures' names without their extensions.

- A *run* is a series of shots that works through a book in order. It may take both sides of each
  leaf, just the fronts, just the backs, or the backs in reverse.
- A *gap* is a stretch of a run whose pages have no picture, or only ones that were shot later.
- The numbers *fit* a gap if the camera took exactly one shot for each of its pages, or none at all.
  In the first case, each of those shots was *due* to a page. In the second, the pages were skipped.
- A *stale label* is one that the operator forgot to change. With `1_1r 2_1v 3_1v 4_2v`, shot 3 was
  due to 2r. Its note says "may be 2r", and shot 2 is used for 1v.
- A *stray* is a picture that's named for one side, but was due in a run of just the other. With
  `1_1v 2_2v 3_3r 4_4v 5_5v`, shot 3 is a stray. Its note says "may be 3v", even if it's the visit's
  only shot of 3r, and that visit's reason for 3v is "may be misnamed".

Each visit's numbers are fitted to its gaps twice. The *first fit* takes it for the only visit, which
catches a stale label where a whole stretch was shot again. The *second fit* follows a visit that
works through the list to fetch, by passing over the pages that an earlier visit has a usable picture
of. A doubt from either counts, and no later visit's shots end it.

Strays are looked for in the first fit, with or without `--visits`. At each end of the gap, the run
has to go on or have no further page. And no picture of the stray's own side in that visit may have
the shot number just before or after it.

A request's reason comes from the earliest visit that explains it, by a stray or else by its second
fit. It ends with "(visit NAME)" if it quotes a dated visit's number.

## Limits
A survey can exit with 0 though a wrong or blurred picture is placed. These are the known ways, and
the other surprises that you may meet.

### Wrong labels that are missed
Look at any repeat that's beside a page to fetch, any page that one visit has two pictures of, and
any front that was replaced by a visit for backs, or the other way around.
- Two labels that were swapped, as in `1_1r 2_1v 3_2v 4_2r 5_3r`, are placed as they're written.
- A stale label isn't doubted on a run's first or last page, or where a second slip spoils the
  numbers. With `3_2r 4_2r` and no 2v, shot 4 is used for 2r, and 2v has "no picture".
- A label of the wrong side can be missed on a run's first or last page, where two come in a row,
  where a second slip spoils the numbers, or if the other side's run has the same numbers in that
  visit. So can one where the run stops just beside it, short of the book's end: in a book of five
  leaves, a visit with `1_1v 2_2v 3_3r 4_4v` has shot 3 used for 3r, with no note.
- A stale label among scattered retakes can go undoubted, since they follow neither the book nor the
  list. In a visit with `1_3r 2_3r 3_9v`, whose shot 2 really shows 7r, that shot is used for 3r.
- When a visit works through the list, a stale label is missed where a page that's marked for rescan
  was due, since that page counts as scanned already.
- Two runs can fit a short list, and the doubt can then fall on a good shot. On the list 6r 9r 12r
  14v 16v 20r, a visit with `1_6r 2_9r 3_9r 4_20r 5_14v 6_16v` has shot 4 doubted, and shot 3 used
  for 9r.
- Rescans in the same visit end a doubt if they make a run of one side through its page, as three
  fronts in a row do, or if they come from a fresh card with lower numbers. So does scanning a lost
  leaf inside its gap. Settle doubts before scanning again, or put the rescans in a new visit.
- A picture that's in doubt can be placed, with its note, if its page has no usable one that isn't.
  That happens if the page's own picture is damaged, or if the two fits doubt one picture each. The
  page isn't requested.

### Good pictures that are held back
- A true retake can be taken for a stale label. In `1_1r 2_1v 3_1v 4_2v`, shot 3 may really be a
  second shot of 1v, after which 2r was skipped. A repeat beside a gap in one side's run is doubted
  even if the other run skipped the facing page. The earlier shot stays until the doubt is settled.
- A page that was shot later counts as a rescan unless a run of just its own side passes through it
  without a break. So a back that's beside a slip in the run of backs may count as one, and raise a
  doubt.
- A rightly named picture can be taken for a stray. If a visit works through the list 1v 2v 4r 4v 5v,
  its picture of 4r "may be 3v", and gives way to any earlier one that isn't in doubt.
- Once a mark is cleared, a retake that's in doubt, or in a format that isn't checked, can lose to
  the blurred picture.
- Within a visit, only a higher number makes a retake. Once the camera has started counting again,
  `0001_1v` is an alternate to `9999_1v`, until it's renumbered or moved to a new visit.
- A raw retake that only has a thumbnail's pixels is "damaged", so the earlier shot stays.

### Names that are misread
- Any picture in a notebook's folder is taken for that notebook's. So `B_7_1r` from notebook B
  replaces `1_1r`, and so does a small copy with a higher number, such as `thumbs/9_1r`.
- A copy's suffix is read as a label, so `IMG_0009 2.jpg` and `IMG_0010-1.jpg` are taken for 2r and
  1r.
- A folder's name doesn't give the side, so `backs/3_1` is a front, and replaces `fronts/1_1`.
- A number in a notebook's name can be read as a shot. In notebook `Trench-3`, `trench3_0001` is
  shot 3 of 1r. In notebook `7`, `7_0001_v` changes from v-r to 1v once any visit has a name such as
  `6_3r`.
- A label such as `iv` can mean i-v or iv-r, and can be guessed wrongly or left unplaced. Writing
  `i-v` or `iv-r` avoids all of these cases:
  - If fronts have no side written, a retake of i-v that's shot just after iii-v replaces the picture
    of iv-r, with a note.
  - If ii and iii are lost, a picture of iv-r that's shot just after iv-v can be taken for i-v.
  - If the other Roman fronts all have their side written, a retake of iv-r that's named `1_iv`
    replaces i-v with no note, even in a later visit.
  - A faultless scan can get a request. If leaf ii is lost, an `iv` that ends a run just after iii-v
    is unplaced. So is an `xv` that ends a run of fronts, since the `xiv` before it is a guess too.

### Damage that passes
Pixels aren't decoded, so these pass the checks:
- A picture that's blurred or dark. Mark its page for rescan.
- Any damage but emptiness, in a format that's only read through.
- Pixel data that's wrong or zeroed in a file of the right length, except in a PNG.
- A JPEG that was cut short and then closed with its end marker, FF D9.
- In a raw file, a directory that was zeroed, if another has a preview that isn't marked as one.
- Damage to what only a camera maker's private notes point to.
- Outside raw files, damage to what the Exif, GPS and interoperability fields point to.
- In a cr3, heic or jp2, anything inside a box. A cut also passes if it's between boxes after some
  picture data, or in a last box whose length is given as 0, unless that's a jp2's picture.

### The catalog and the folders
- A notebook has at most 100000 leaves, inserted sheets included. A leaves, lost or rescan cell that
  lists more is a mistake in the catalog.
- A Roman back's printed name is a range in the catalog. In a rescan cell, `ii-v` marks both sides of
  leaves ii to v, so write `ii:v`.
- A heading with other letters than rescan's is ignored, and so are any marks under it, as with
  `rescan notes`, `to rescan`, `resacn` or `réscan`.
- Some ways of writing a visit's date are missed, such as `20260511`, `11-05-2026`, `2026 05 11`,
  `2026-05` and `backs/2026-05-11`. Those files are in the undated visit, so they can lose to a dated
  visit's pictures, with no note on their pages. Check that each visit is listed under "Visits".
- A visit's folder that's a link isn't followed, and is listed as "not a picture".
- One folder that can't be listed stops its notebook's survey, even a hidden one such as `.Trashes`.
  One in SCANS, such as `lost+found`, makes the exit code 2, unless you name the notebooks to survey.

## The catalog
The catalog is a CSV file in UTF-8, with at least the first three of these columns.

| Column | What it holds |
|-|-|
| notebook | The name of the notebook's folder in SCANS. |
| leaves | Its leaves in order, such as `i-iv 1-48 12a 30a-30c`. A sheet with a letter goes after the leaf with its number, wherever it's listed. |
| lost | Those of its leaves that are lost, such as `17 20-21`, or nothing. |
| rescan | The pages that are marked for rescan, such as `7 12a:v 20-24:r`, or nothing. |

Where a sheet's name would spell a Roman numeral, its letter is set off by a dot, here and in a
picture's name. So `x.c` is sheet c of leaf x, and `xc` is leaf 90.

A rescan cell lists leaves and ranges as a lost cell does, and marks both sides of each. An item that
ends in `:r` or `:v`, in lower case, marks just that side. Items may overlap. One that can't be read,
or that has a leaf that isn't among the notebook's, is a mistake in the catalog.

The heading `rescan` may be in either case, with plain spaces around it. Any other heading whose
letters A to Z, taken alone, spell rescan or rescans is a mistake in the catalog, such as `re-scan`,
`Rescans` or `rescan` with a no-break space. That holds back the whole survey, even if the column is
empty or is a second one such as `rescan 2`.

A marked page is requested whether or not it has pictures. Its usable pictures, from every visit, are
unplaced until the mark is taken out. Labels are settled, and shot numbers are fitted to gaps, as if
nothing were marked. A mark on a lost leaf, alone or in a range, is accepted and does nothing.

## The pictures
### Their names
A name has the shot number and then the label, as in `0023_12v.jpg`, `IMG_0007_xiv-r.tif` or
`0031_12a.png`. The side is r, recto or front, or else v, verso or back, and a label with no side is
a front. Pictures may be in subfolders.

A name may begin with the notebook's, as in `Trench-3_0023_12v.jpg`. There the letters A to Z match
in either case, but a folder's name and a NOTEBOOK argument have to match the catalog exactly.

A label such as `iv` can mean i-v or iv-r, if the notebook has both leaves, even if one is lost. It's
the back if the notebook's Roman fronts all have their side written. Otherwise the shot number before
it in its visit and the one after each count once for any page that they agree with. Lost leaves that
the visit has no picture of don't keep two pages apart. The page with more wins, and the picture's
note names the other, as in "label could also mean i-v". A tie is unplaced.

### Which are usable
A picture isn't used if it's empty, can't be read to its end, is still being written, or is a link.
Most formats also have to be structurally whole. One that isn't is unplaced, with a reason such as
"cut short" or "damaged".

| Extension | What's checked |
|-|-|
| jpg, jpeg | Its segments lead from its start to its end, by way of some picture data. |
| png | Its chunks lead from its header to its end, and match their checksums. |
| tif, tiff | Every directory and sub-directory, and all their strips or tiles, lie inside the file. Each page has a size and pixels. |
| dng, nef, cr2, arw, pef | It begins as a TIFF does. Every directory and sub-directory, and all their pixel data, lie inside the file. At least one has pixels that aren't marked as a thumbnail. |
| cr3, heic, jp2 | It begins with its format's first box, no top-level box runs past its end, and one holds picture data. A jp2's picture box whose length is given as 0 ends with FF D9. |
| bmp, gif, webp, iiq, orf, raf, rw2 | Nothing: it's only read through. |

A whole JPEG or PNG is usable under any of these extensions.

### Which is placed
Of a page's usable pictures, one that's in doubt gives way to any that isn't. After that, one that's
only read through gives way to any that's checked, earlier or later. Otherwise the latest is placed,
by visit and then by shot number. Between equal shot numbers it's the file with more bytes, and then
the path that sorts last. If an unchecked picture is placed or is an alternate, its note ends with
"not checked for damage".

## Visits
With `--visits`, a visit is a folder directly inside a notebook's, with everything below it, whose
name begins with YYYY-MM-DD and no further digit, such as `2026-04-20 rescans`. Visits go in the byte
order of their names, after one undated visit that has the notebook's other files. A visit with no
files is ignored. If a visit's date isn't in the calendar, that notebook gets an error and no survey.
Without `--visits`, all of a notebook's files are one visit.

A mistyped date is refused in the same way, and the error says to write YYYY-MM-DD. That's any other
folder directly inside a notebook's whose name begins with four digits and then two groups of one or
two, each after `-`, `_` or `.`, and no further digit, such as `2026-5-11` or `2026_05_11`. Rename
such a folder even if its name isn't meant as a date, as `1962.3.14 finds` may not be.

Shot numbers are only compared within a visit. So start a new visit for each fresh card, and when the
camera's counter wraps: `2026-04-20 b` comes after `2026-04-20`.

If a page keeps its picture though a later visit has one, usable or not, its note begins "retake PATH
not used" and names the last of them. The text also says what became of each visit's files, if any
visit is dated.

## What's proved
The compiler proves the rules in this section for every input, when you run `stet prove`. The proofs
go by a picture's name, and never by what it shows. So they don't say that the right picture is
placed if a label is wrong, or that a wrong label is noticed. Here a picture is "usable" if the
checks found nothing wrong with it, and "matched" to the page that its label was taken for.

**The catalog.** If it's accepted, then:
- Each row that isn't blank gives one notebook. Its pages are both sides of each leaf in its leaves
  cell, once each and in the catalog's order. It has at most 100000 leaves.
- A page counts as lost just if the row's lost cell lists its leaf, alone or in a range.
- A page is marked for rescan just if it isn't lost, and an item of the row's rescan cell lists its
  leaf and doesn't name the other side. With no such column, or an empty cell, none is.
- So a mark on a lost leaf changes nothing in the notebook that's surveyed.

**Pages and files,** for any files that were found in a notebook's folder:
- The reading order has each of the notebook's pages, in order.
- Every file is placed once, marked as an alternate or listed as unplaced.
- A picture is only matched to a page that its label can mean, and always is if there's just one.
- Only a usable picture is placed or is an alternate, and it's only placed on its own page.
- A usable picture that's matched to a page is only unplaced if that page is marked for rescan.
- A leaf that the catalog records as lost is never requested. Any other page is requested just if
  it's marked or no usable picture was matched to it.

**Choosing a page's picture:**
- Of its usable pictures, one whose name isn't in doubt is preferred. After that comes a checked
  format, the latest visit, the highest shot number, the most bytes and the last path, in that order.
  The shot number and the format come from the picture's own name.
- So an unchecked picture never beats a checked one that isn't in doubt. And if two are equal in
  doubt and checking, the earlier visit's never wins, whatever the shot numbers.
- If the page keeps its picture though one from a later visit was matched to it, usable or not, its
  note begins "retake PATH not used" and names the last of them.

**Doubts:**
- A name is only doubted if its shot was due to a page that isn't lost. That page is in a gap with
  exactly one shot number for each page, in either of the visit's two fits, and the run goes on
  beside the gap.
- Any pictures that the visit has of the gap's pages were shot after the gap ended, and weren't found
  to be in a run of just their own side.
- A visit's only shot of a page isn't doubted for a run of just the other side, unless it meets the
  conditions for a stray.
- A visit's first and last shots are never doubted.

**Marks for rescan:**
- A marked page has no placed picture and no alternate. A request for it gives the reason "marked for
  rescan".
- Marks change nothing in how labels are settled, names are doubted or gaps are explained.
- A page that isn't marked has the same status and the same picture, whatever else is marked.

**Around the survey:**
- Each survey is of a notebook from the file CATALOG, and of all the files that were found under its
  name.
- Those files are sorted into visits just if `--visits` is given, in the byte order of the folders'
  names. Sorting changes nothing else about a file, and fails just if a folder's date was found to be
  mistyped or not in the calendar.
- A picture only passes its check if the file has some bytes, was read through, and showed no damage
  to any check that its extension calls for. Its size is one that the open file gave.

## What's only tested
The proofs say nothing of a survey that crashes. These jobs are only tested, by
`stet test --scripts`:
- Noticing a wrong label, and keeping the doubt after a rescan or a later visit. Some wrong labels
  are missed, as [Limits](#limits) says.
- Giving the right reason for a request that isn't a mark, such as "skipped opening" or "file
  missing", and finding the pages that a run of one side passes through.
- Reading words: the items in a cell, the leaf in `xiv`, the pages that `iv` can mean, and the shot
  number, label and format in a file's name. The proofs take the program's readings of those as
  right.
- Choosing between two pages that a label can mean.
- Accepting every sound catalog, and refusing one with an item that can't be read, a list that's too
  long, a sheet that's written as a numeral or a misspelled heading.
- Telling a dated folder by its name, and checking its date.
- That without `--visits`, a dated folder is surveyed like any other.
- That a mark leaves other pages' notes, and the rows of their other files, as they were, and that
  an empty rescan column changes no word of a survey.
- Finding the files, having each one checked, noticing a writer, and the format checks themselves.
- Surveying every notebook, and listing the files that are outside them.
- Writing the rest of the notes, counting each visit's files, writing the text and the CSV, and
  choosing the exit code.

The program may read only CATALOG and SCANS, and may write no file. That's enforced as it runs.
