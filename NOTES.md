# Notes

## Rules that must always hold
1. Every picture is placed once, marked as an alternate or listed as unplaced.
2. A leaf that the catalog records as lost is never requested.
3. A retake replaces an earlier shot only when it is readable and nonempty. One that's cut short or
   damaged, in a way that README.md says is checked, never does.
4. Every other page either has a readable picture placed or is on the list to fetch, and never both.
   It's on the list just if it has no usable picture or is marked for rescan.
5. The reading order is the catalog's order, and a picture only stands for a page that its name gives.
   Shot numbers never overrule a label: the survey only says which page such a picture may be.
6. The survey never changes the scans or the catalog.
7. A page's usable pictures are preferred in one order: a name that isn't in doubt, then a checked
   format, the later visit, the higher shot number, the larger file and the path that sorts last.
8. A name is only put in doubt if its shot was due to a page that isn't lost, and that has no picture
   or only later ones in that visit.
9. A page never keeps an earlier visit's picture over a later visit's without a note that says so.
10. Without `--visits`, all of a notebook's files are one undated visit, whatever their folders are
    called.
11. A mark for rescan changes nothing about any other page or its pictures, and a mark on a lost leaf
    changes nothing at all.

## Other rules
README.md explains the terms, and gives the rules that aren't here.

### The catalog
- Any mistake in the catalog, such as a lost leaf that isn't one of the leaves, stops the whole
  survey.
- Headings may be in either case, with spaces around them. Two that read as notebook, as leaves, as
  lost or as rescan are a mistake in the catalog, and others may repeat. A blank row may have any
  number of cells.
- A range of numbered leaves doesn't include the sheets inserted among them, so `12-13` under lost
  leaves 12a wanted, and under rescan leaves it unmarked. No sheet has the letter r or v.
- A leaf that a lost cell or a rescan cell lists twice counts twice toward the limit, so
  `1-60000 1-60000` is refused, and so is `1-60000:r 1-60000:v`.
- A numeral that could be the next sheet, as `xc` could if there's an `xb`, is a mistake in the
  catalog, unless the notebook also has that sheet or the leaf before the numeral.

### Folders and visits
- A notebook with no folder has all its pages requested, except the lost ones. One whose folder is a
  link or can't be listed gets no survey, and the others go on.
- Files outside the cataloged notebooks' folders are listed as unplaced, unless notebooks are named.
  Unplaced files don't affect the exit code.
- A folder with no files doesn't have its date checked. Hidden files and others that aren't pictures
  count as files. Of several dates that are mistyped or aren't in the calendar, the error names the
  first in byte order. The calendar has the years 0000 to 9999.
- Shot numbers are compared across all of a visit's subfolders.

### Names
- A picture is known by its extension, in either case. Other files, hidden files and those in hidden
  folders are listed as unplaced.
- The first number in a file's name is its shot, unless the name begins with the notebook's own. In
  a notebook such as 7, `7_12.jpg` is shot 7 of 12r if another picture is named like `6_11v` or
  `8_12v`, and otherwise is shot 12 with no label.
- Habits of naming, such as writing the side of Roman fronts or beginning with the notebook's number,
  are judged over all of a notebook's visits.
- In settling an `iv`, a visit has a picture of a lost leaf if it has one of either side, usable or
  not. Another label that has to be settled counts neither for that nor as a neighbor.
- Where the neighboring shots settled an `iv`, even an unplaced picture's note names the other page.
  That comes last, but before "not checked for damage".
- An `iv` that can't be settled is a retake of neither page, so neither page's note names it.

### Damage
- The extension alone says whether a picture is checked, so a JPEG that's named .bmp isn't.
- Sub-directories are those under the SubIFDs tag, and in a raw file also the Exif, GPS and
  interoperability ones. In a plain TIFF, a sub-directory needn't have a size or pixels.
- A raw file is "cut short" if anything that it gives lies past its end, whatever else is wrong with
  it. Directories that loop, and strips that lack a position or a size, make it "damaged". A plain
  TIFF that points beyond the end of any possible file is "damaged" too.
- In a raw file, a thumbnail is a directory that's marked as a reduced copy, or a preview in the JPEG
  fields.
- An mdat or jp2c box that's empty holds no picture data. A first box is known by its type alone.
- Linux only says that a file is open for writing to its owner or root, on a local disk. Elsewhere a
  writer is noticed only if the file changes while it's read.

### Gaps and doubts
- A gap is explained only if the run goes on beside it. If several runs fit, the one that goes on
  furthest explains it, but a stray in any of them is doubted.
- Where the numbers give a gap one shot for each page, a page whose shots are all higher than the one
  that ends the gap is still part of it, unless a run of just its own side passes through it without
  a break. So its doubt lasts, and the gap's other pages keep their reasons. Any page with no shot is
  a break, even if its file is just missing.
- A stale label among the rescans of a gap is doubted too, but the first gap gives the page's reason.
- A lost leaf that's scanned later in the same visit takes its numbers in a gap, though no name is
  doubted for it. The second fit treats a page that's scanned already in the same way, even if its
  earlier picture is in doubt or it's marked for rescan.
- A stray's neighbors are the pictures that were matched to a page, usable or not. If several strays
  were due to one page, its reason names the first.
- If a picture is doubted more than once, its note names the page from the second fit, or else from
  the first, or else the one that it was due to as a stray. Among equals, it names the later page.
- Neighboring pages that were passed over make one stretch, even in different visits, but only while
  they have no picture. So once one side of an absent leaf is scanned, the other is "skipped".
- A page that a stray was due to still counts in a skipped stretch. So 4r can be a "skipped opening"
  while 3v "may be misnamed", though both can't be true.

### The report
- A picture of a lost leaf is placed, with a note.
- Lists go by visit, shot number and path, whatever the files' sizes.
- In the CSV, a cell that a spreadsheet could take for a formula gets a `'` in front.
