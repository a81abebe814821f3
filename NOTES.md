# Notes

## Open questions
SPEC.md is a short brief, so these were decided here. The owner may want them otherwise.

- **What does the catalog look like?** It's taken to be a CSV file with a row for each notebook.
- **Does a label number a leaf or a page?** A leaf, since labels have fronts and backs. A label with
  no side, such as `12a`, is the front. Each picture shows one side, and both sides are wanted.
- **What is "readable"?** Every byte can be read from the disk, and a JPEG, PNG or TIFF is
  structurally whole. Nothing looks at the pixels, so a blurred or black picture counts as readable.
- **May the shot numbers overrule a label?** No. A wrong guess would hide a missing page, so the
  survey only says which page such a picture may be.
- **What if a leaf is recorded as lost, but has a picture?** The picture is placed, with a note. The
  leaf is still never requested.

## Rules that must always hold
1. Every picture is placed once, marked as an alternate or listed as unplaced.
2. A leaf that the catalog records as lost is never requested.
3. A retake replaces an earlier shot only when it is readable and nonempty.
4. Every other page either has a readable picture or is on the list to fetch, and never both.
5. The reading order is the catalog's order, and a picture only stands for a page that its name gives.
6. The survey never changes the scans or the catalog.
