# Notes

## Open questions
Neither SPEC.md nor a ticket settles these, so they were decided here. The owner may want them
otherwise.

- **Which directories are sub-directories?** Those under the SubIFDs tag, and also the Exif, GPS and
  interoperability ones. So a TIFF whose Exif position is stale may be unplaced, though its pixels
  are whole. In a plain TIFF, a sub-directory needn't have a size or pixels.
- **What if a raw file is all there, but its only pixels are a thumbnail's?** It's damaged, since a
  thumbnail isn't enough. A thumbnail is a directory that's marked as a reduced copy, or a preview
  in the JPEG fields.
- **Does a leaf that a lost cell lists twice count twice toward the limit?** Yes, so
  `1-60000 1-60000` is refused.

## Rules that must always hold
1. Every picture is placed once, marked as an alternate or listed as unplaced.
2. A leaf that the catalog records as lost is never requested.
3. A retake replaces an earlier shot only when it is readable and nonempty. One that's cut short or
   damaged, in a way that README.md says is checked, never does.
4. Every other page either has a readable picture or is on the list to fetch, and never both.
5. The reading order is the catalog's order, and a picture only stands for a page that its name gives.
6. The survey never changes the scans or the catalog.
7. An unchecked picture is never placed while its page has a usable, checked picture whose name isn't
   in doubt.
8. A name is only put in doubt if its shot was due to a page that isn't lost and has no picture.

## Other rules
- A label numbers a leaf, each picture shows one side, and both sides are wanted.
- Shot numbers never overrule a label. The survey only says which page such a picture may be.
- A picture of a lost leaf is placed, with a note.
- A range of numbered leaves doesn't include the sheets inserted among them, so `12-13` under lost
  leaves 12a wanted. No sheet has the letter r or v.
- A name that spells a Roman numeral is that leaf, so `xc` is leaf 90. Sheet c of leaf x can only be
  listed inside a range, such as `xa-xd`, and no picture can be named for it.
- Any mistake in the catalog, such as a lost leaf that isn't one of the leaves, stops the whole
  survey.
- Headings may be in either case, with spaces around them. Two that read as notebook, as leaves or as
  lost are a mistake in the catalog.
- The first number in a file's name is its shot, unless the name begins with the notebook's own.
- Shot numbers are compared across all of a notebook's subfolders, so a retake has to have a higher
  number than the shot that it improves on. Between equal numbers, the path that sorts last wins.
- A label such as `iv` may be leaf 4 or the back of leaf i. If the notebook has both, it's the back
  in a folder whose Roman fronts all have their side written. Otherwise the shots just before and
  after it decide, and if they can't, it's unplaced. Writing `i-v` or `iv-r` avoids this.
- A picture is known by its extension, in either case. Other files, hidden files and those in hidden
  folders are listed as unplaced.
- The extension alone says whether a picture is checked, so a JPEG that's named .bmp isn't.
- A raw file is "cut short" if anything that it gives lies past its end, whatever else is wrong with
  it. Directories that loop, and strips that lack a position or a size, make it "damaged".
- An mdat or jp2c box that's empty holds no picture data. A first box is known by its type alone.
- Linux only says that a file is open for writing to its owner or root, on a local disk. Elsewhere a
  writer is noticed only if the file changes while it's read.
- A notebook with no folder has all its pages requested, except the lost ones. One whose folder is a
  link or can't be listed gets no survey, and the others go on.
- Files outside the cataloged notebooks' folders are listed as unplaced, unless notebooks are named.
  Unplaced files don't affect the exit code.
- A gap is explained only if the shot numbers fit it exactly, and the run goes on beside it.
- In the CSV, a cell that a spreadsheet could take for a formula gets a `'` in front.
