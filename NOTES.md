# Notes

## Rules that must always hold
1. Ink that was added and ink that was removed are both reported, apart from holes with `--holes`.
2. Ink that's added inside a signature box never hides a change outside it, even a change to its
   frame, apart from README.md's limits.
3. A page that can't be aligned is never called unchanged.
4. Identical pages give exactly zero differences.
5. A contract is called unchanged only if every one of its pages was compared and found unchanged.
6. A page that differs only by handwriting inside its boxes, and by wobble within README.md's limit,
   is unchanged, and a box that nobody wrote in has no new ink, apart from README.md's limits and
   the pages that it names.
7. Small real changes are found, such as an added comma, an altered digit, or ink erased in a box.
8. A page that's cut short is never called unchanged.
9. With `--any-order`, every sheet is listed exactly once, and none stands for two pages.
10. With it, a contract is unchanged only if every page has a sheet, and every sheet is either blank or
    was compared and found unchanged. A clean copy of a page never excuses an altered one.
11. A sheet gets the same changes and new ink as when it's compared with its page alone.
12. Without `--holes`, nothing is passed over as a hole.
13. Every hole that's passed over on a page is counted on its line.
14. A color picture gets the answer that its gray copy gets.
15. A spot that covers approved print is never passed over as a hole.

## Other rules
- Ink that's removed from inside a signature box is a change. Any mark that's added there and is
  larger than a speck is new ink, whether or not it's a signature. The exception is one that may have
  wobbled out of a box next to it, by the rule below. Ink where two boxes overlap counts for both.
- An empty box is reported, and doesn't affect the verdict.
- The part of a signature that's outside its box is a change.
- Handwriting may wobble out of its box by the tolerance. So new ink that lies wholly that close to a
  box counts as a speck, whether or not the box is signed. A mark that reaches farther is reported in
  full. There's no such allowance if all the print outside the boxes is exactly in place.
- Print beside a box, such as its frame, is taken to have wobbled if no side has moved by more than 3
  tolerances from the rest. For print beyond twice the tolerance that's 2.6 up or down, less on a
  low box, and 2 sideways. If a side has moved more, or all but the frames is exactly in place, none of
  the page's frames is followed, so an untouched one may be reported too. A stretch of a top or
  bottom side that's over 2.5 pixels from the rest of its row, at 300 dpi, isn't followed.
- Everything in the scan is compared, even beyond the page's edge, where a place can be negative. So
  staples, a scanner's dark border and, without `--holes`, punched holes are reported as added.
- A color's gray is rounded at its file's own depth, with halves going up. A change to another color of about
  the same gray isn't seen. Nor is a mark that's paler than about a fifth of black, or that has little contrast
  with its shading.
- A picture's paper is the shade that a quarter of it doesn't exceed, up to about a third of black.
  Its boxes count as the palest paper, but an eighth of the rest has to be that pale too. What's in
  them has a say only if they cover the page. So on a mostly shaded page, a mark on a white part has
  to stand out from the shading too.
- A scan has to show about the page's whole width. It can't be aligned if it's turned by more than about
  8 degrees from square, if its proportions differ by more than 1.35 times or its shorter side by more
  than 4.5 times, or if fewer than half of the tiles that have ink in both versions match. A tile that's
  covered by handwriting in a box doesn't count.
- A page that fills under about four fifths of its scan's width is aligned only if all its print is in place.
  A blank one is taken to fill the width, wherever its boxes really are.
- An aligned page is cut short if the middle of any of its edges lies beyond the scan by more than a
  twentieth of the page's height (top and bottom) or width (sides), whichever way up it was scanned.
  That's measured to the nearest of the page's pixels. It's still compared, and print in the missing part
  is reported as removed. A box on it that has no new ink, and isn't wholly in the scan, is not checked.
- A scan that's narrower than its page, and not shorter in proportion, is taken to lack a side if the print fits
  at the page's own resolution.
- If a page is cut short, any change still exits with 1. Otherwise the exit is 3, and a page that
  couldn't be aligned decides the last line.
- A blank approved page is aligned with any scan of a fitting size, whose marks are then all additions.
  Nothing shows where it lies, so it's cut short if its scan's length falls short by over a twentieth.
  Any other page needs a tile that matches, even if all its print is in its boxes.
- Names sort without regard to case, and numbers in them by value. Hidden files are skipped, and any
  other file counts as a page. Without `--any-order`, a page that's missing from the middle puts the
  later ones out of step. A link that leads out of its folder can't be read.
- A missing or extra page is a change. If there are both changes and unaligned pages, it exits with 1.
- A file that can't be read, a folder with no pages, or a box that isn't on its page ends the run with
  no verdict, and leaves any earlier report as it was. If several pages are at fault, any one of them
  may be named.
- A PNG file is refused if it's animated, or if its palette or transparency is repeated, out of place or
  doesn't fit, since a viewer may show something else. Its gamma and color profile are ignored, and
  what's transparent is white paper.
- The report can't replace an input, or go in an input folder, even through a link.

With `--any-order`:
- A sheet or an approved page is blank if it has no mark larger than a speck. A sheet's marks are measured
  in the pixels of the approved page that's nearest to it in width. A page that's too faint to align by is
  blank too.
- Sheets that tie are placed after the others, in name order, each on the tied page with the fewest sheets
  so far, and then the earliest.
- A blank page takes only a sheet that shows no change against it. Each that's left without one takes, in
  order, the first blank sheet that's left and shows none. If there's no such sheet, the page isn't found.
  So one with a speck or a pale watermark needs a sheet that shows it, since no other can be aligned.
- A sheet goes by its file's name, without the folder, and control characters in that are replaced.
- The sheets are out of order if page numbers ever go down along the matched sheets that aren't blank.
- Equal changes rank by page, and then by sheet.
- A box names the sheet with the most new ink in it, and the earliest on a tie. With none, it's not checked
  if its page wasn't found or any of its sheets leaves it unchecked. The report then shows it on each of
  the page's sheets.

With `--holes`:
- A change stays one if it's made of a hole and a separate mark that's larger than a speck. They're separate
  if no ink joins them within the change's rectangle. New ink in a box can't join them.
- Approved print is anything that's darker than its paper by about a tenth of black, so pale shading counts.
  With `--tolerance 0`, a spot that touches print is a change too, since it may cover some.
- A spot's middle takes in every pixel that has any part in it. Ink in a signature box doesn't fill it.
- Only a change can be a hole, so a spot that's within `--speck` counts as a speck.
- The part of a hole that's in a signature box is new ink. The rest is judged by its own measures.
- To tell whether a sheet is blank, its holes are measured from its own edges.
- An approved page's print is never a hole. If all of it looks like holes, the page isn't blank, and nor is a
  sheet that shows no change against it.
