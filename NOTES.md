# Notes

## Open questions
- **Is the default tolerance right for the team's scanners?** It's 2 pixels at 300 dpi, which leaves
  room for a real printer's spread, but misses an i changed to an l, and a 6 changed to an 8 in small
  print. On simulated gray scans, 1 found those with no false alarms. If it stays quiet on real,
  honest scans too, make it the default.
- **Which files do the scanners make?** The spec says only "page images". PNG and binary PBM, PGM and
  PPM are read. A PDF, TIFF or JPEG has to be converted first.
- **Is a signature that runs out of its box a change?** Here it is: the part outside is reported, since
  the same stroke could strike out a word.
- **Should an empty signature box fail the run?** Here it's reported, and doesn't affect the verdict.

## Rules that must always hold
1. Ink that was added and ink that was removed are both reported.
2. Ink in a signature box never excuses a change outside it.
3. A page that can't be aligned is never called unchanged.
4. Identical pages give exactly zero differences.
5. A contract is called unchanged only if every one of its pages was compared and found unchanged.
6. Scanner wobble within README.md's limit isn't reported as a change.

## Other rules
- Ink that's removed from inside a signature box is a change. Any mark that's added there and is
  larger than a speck is new ink, whether or not it's a signature.
- Handwriting may wobble out of its box by the tolerance. So new ink that lies wholly that close to a
  box counts as a speck, whether or not the box is signed. A mark that reaches farther is reported in
  full. There's no such allowance if all the print outside the boxes is exactly in place.
- Everything in the scan is compared, even beyond the page's edge, where a place can be negative. So
  staples, punched holes and a scanner's dark border are reported as added.
- A color counts by its darkest channel, so a highlighter is ink. A change of color alone isn't seen.
  Nor is a mark that's paler than about a fifth of black, or that has little contrast with its shading.
- The default tolerance is a pixel for each 1,200 of the approved page's shorter side, and at least 1.
  The default speck size is the square of that.
- A scan has to show about the page's whole width. It can't be aligned if it's turned by more than about
  8 degrees from square, if its proportions differ by more than 1.35 times or its resolution by more
  than 4.5 times, or if fewer than half of the tiles that have ink in both versions match.
- A blank approved page is aligned with any scan of a fitting size, whose marks are then all additions.
- Names sort without regard to case, and numbers in them by value. Hidden files are skipped, and any
  other file counts as a page. A page that's missing from the middle puts the later ones out of step.
- A missing or extra page is a change. If there are both changes and unaligned pages, it exits with 1.
- A file that can't be read, a folder with no pages, or a box that isn't on its page ends the run with
  no verdict, and leaves any earlier report as it was.
- The report can't replace an input, or go in an input folder.
