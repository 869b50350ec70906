# Notes

## Rules that must always hold
1. Ink that was added and ink that was removed are both reported, even a change as small as a comma, an
   altered digit, or ink erased in a box, apart from README.md's limits.
2. Ink that's added inside a signature box never hides a change outside it, even a change to its
   frame, apart from README.md's limits.
3. A contract is called unchanged only if every page has a sheet, and every sheet was aligned with its page,
   isn't cut short and has no change. The only sheets that are let off are blank ones that no page takes, with
   `--any-order`. So a clean copy of a page never excuses an altered one.
4. Identical pages give exactly zero differences.
5. A page that differs only by handwriting inside its boxes, and by wobble, is unchanged, and a box that
   nobody wrote in has no new ink, apart from README.md's limits.
6. With `--any-order`, every sheet is listed exactly once, and none stands for two pages. It gets the same
   changes and new ink as when it's compared with its page alone.
7. A spot is passed over as a hole only with `--holes`, and never if it covers approved print. Every hole that's
   passed over on a page is counted on its line.
8. A color picture gets the answer that its gray copy gets.

## Other rules
Signature boxes:
- Ink that's removed from a box is a change, and so is the part of a signature that's outside its box. Any mark
  that's added in a box and is larger than a speck is new ink, whether or not it's a signature. Ink where two
  boxes overlap counts for both. An empty box doesn't affect the verdict.
- New ink that lies wholly within the tolerance of a box may have wobbled out of it. So it counts as a speck,
  whether or not the box is signed, and isn't new ink in a box next to that one. A mark that reaches farther is
  reported in full. There's no such allowance if all the print outside the boxes is exactly in place.
- Print beside a box, such as its frame, is taken to have wobbled if no side has moved by more than 3
  tolerances from the rest. For print beyond twice the tolerance that's 2.6 up or down, less on a
  low box, and 2 sideways. If a side has moved more, or all but the frames is exactly in place, none of
  the page's frames is followed, so an untouched one may be reported too. A stretch of a top or
  bottom side that's over 2.5 pixels from the rest of its row, at 300 dpi, isn't followed.

Ink and paper:
- Everything in the scan is compared, even beyond the page's edge, where a place can be negative. So a
  scanner's dark border is reported as added.
- A color's gray is rounded at its file's own depth, with halves going up.
- A picture's paper is the shade that a quarter of it doesn't exceed, up to about a third of black.
  Its boxes count as the palest paper, but an eighth of the rest has to be that pale too. What's in
  them has a say only if they cover the page. So on a mostly shaded page, a mark on a white part has
  to stand out from the shading too.

Aligning:
- A scan is never aligned if it's turned by more than about 8 degrees from square, which is twice what README.md
  calls safe. Nor is it if its proportions differ from its page's by more than 1.35 times, or its shorter side by
  more than 4.5 times.
- A page with print is aligned only if some tile matches, even if all its print is in its boxes. So must half of
  the tiles that have ink in both versions, apart from those that are covered by handwriting in a box.
- A page that fills under about four fifths of its scan's width is aligned only if all its print is in place.
- A scan that's narrower than its page, and not shorter in proportion, is taken to lack a side if the print fits
  at the page's own resolution.
- What a scan lacks is measured to the nearest of the page's pixels, whichever way up it was scanned. Print in
  the missing part is reported as removed.
- A blank approved page is aligned with any scan of a fitting size, whose marks are then all additions. It's
  taken to fill the scan's width, wherever its boxes really are, and is cut short if the scan's length falls
  short by over a twentieth.

Files and the verdict:
- Names sort without regard to case, and numbers in them by value. Hidden files are skipped, and any
  other file counts as a page. A link that leads out of its folder can't be read.
- In name order, a missing or extra page is a change, and one that's missing from the middle puts the later
  ones out of step.
- With no change, a page that couldn't be aligned decides the last line, ahead of one that's cut short.
- A file that can't be read, a folder with no pages, or a box that isn't on its page ends the run with
  no verdict, and leaves any earlier report as it was. If several pages are at fault, any one of them
  may be named.
- A PNG file is refused if it's animated, or if its palette or transparency is repeated, out of place or
  doesn't fit, since a viewer may show something else. Its gamma and color profile are ignored, and
  what's transparent is white paper.
- The report can't replace an input, or go in an input folder, even through a link.

With `--any-order`:
- To tell whether a sheet is blank, its marks are measured in the pixels of the approved page that's nearest to
  it in width. An approved page is blank if it has no mark larger than a speck, or is too faint to align by.
- Sheets that tie are placed after the others, in name order, each on the tied page with the fewest sheets
  so far, and then the earliest.
- A blank page takes only a sheet that shows no change against it. Each that's left without one takes, in
  order, the first blank sheet that's left and shows none. If there's no such sheet, the page isn't found.
  So one with a speck or a pale watermark needs a sheet that shows it, since no other can be aligned.
- A sheet goes by its file's name, without the folder, and control characters in that are replaced.
- The sheets are out of order if page numbers ever go down along the matched sheets that aren't blank.
- Equal changes rank by page, and then by sheet.
- A box names the sheet with the most new ink in it, and the earliest on a tie. With none, it's not checked
  if its page wasn't found or any of its sheets leaves it unchecked. The report then shows it on each of
  the page's sheets.

With `--holes`:
- A hole and a mark beside it are separate if no ink joins them within their change's rectangle. New ink in a
  box can't join them.
- Approved print is anything that's darker than its paper by about a tenth of black, so pale shading counts.
  With `--tolerance 0`, a spot that touches print is a change too, since it may cover some.
- A spot's middle takes in every pixel that has any part in it. Ink in a signature box doesn't fill it.
- Only a change can be a hole, so a spot that's within `--speck` counts as a speck. If a spot is partly in a
  signature box, the part outside is judged by its own measures.
- To tell whether a sheet is blank, its holes are measured from its own edges.
- An approved page's print is never a hole. If all of it looks like holes, the page isn't blank, and nor is a
  sheet that shows no change against it.
