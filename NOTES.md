# Notes

## Open questions
- **Should print that runs close beside a signed box count as changed?** Rule 2 can fail there. A scan
  smears a stroke along the inside of the edge a pixel or two outward, where it looks like print that
  wobbled. So it can hide an erased line that's within twice the tolerance of the box. At 300 dpi, a
  one-pixel line within 2 pixels of the box was missed in 15 of 20 simulated scans, and a three-pixel one in
  3 of 18. Reporting such print would break rule 6 for honest signatures, so here it isn't.
- **Should a frame that's printed just outside a box help to align the page?** Print within about 14
  pixels of a box doesn't, so that handwriting can't stand in for it, and rule 6 can fail there. An
  untouched one-pixel frame got a false change in 9 of 20 simulated scans when it touched the box, and
  in 3 of 40 when it was 4 or 8 pixels away. Using it would let a box's ink drag the page.
- **Should an upside-down scan be accepted if the page's print would fit in its boxes?** Rule 2 can fail
  there too. Someone can copy all the print into a large box, upside down, and replace the original. The
  sheet then looks just like an honest one that was scanned upside down, and here it passes. So does a sheet
  whose print was all moved into a box nearby, which looks like a shifted scan.
- **How far may a signature stick out of its box unseen?** The part outside is a change, but
  handwriting that only touches the edge isn't, and a scan can move it over by a pixel or two. Here
  it may stray as far as other ink, by the tolerance. See the rule on that below. So a hairline that's
  drawn along the outside of an empty box passed in 6 of 10 simulated scans.
- **Should a scan that's cut short be called unchanged?** Here it is, if the part that's missing was
  blank when it was approved. That can be a quarter of the page, and a clause that was added there isn't
  seen. It could be called not verified, beyond some margin that every shifted scan would need.
- **Should dark shading, or very fine pale lines, be judged more strictly?** Black text that's added on
  shading of two thirds of black is never seen, and on 55% it's sometimes missed. A one-pixel line can be
  missed at up to half of black. Seeing those would leave less room for a scanner's fading and grain.

## Rules that must always hold
1. Ink that was added and ink that was removed are both reported.
2. Ink that's added inside a signature box never hides a change outside it. The open questions say
   where the program still falls short of this.
3. A page that can't be aligned is never called unchanged.
4. Identical pages give exactly zero differences.
5. A contract is called unchanged only if every one of its pages was compared and found unchanged.
6. A page that differs only by handwriting inside its boxes, and by wobble within README.md's limit,
   is unchanged. The program still falls short of this for a frame around a box, and for the pages
   that README.md names.
7. Small real changes are found, such as an added comma, an altered digit, or ink erased in a box.

## Other rules
- Ink that's removed from inside a signature box is a change. Any mark that's added there and is
  larger than a speck is new ink, whether or not it's a signature. The exception is one that may have
  wobbled out of a box next to it, by the rule below. Ink where two boxes overlap counts for both.
- An empty box is reported, and doesn't affect the verdict.
- The part of a signature that's outside its box is a change.
- Handwriting may wobble out of its box by the tolerance. So new ink that lies wholly that close to a
  box counts as a speck, whether or not the box is signed. A mark that reaches farther is reported in
  full. There's no such allowance if all the print outside the boxes is exactly in place.
- Everything in the scan is compared, even beyond the page's edge, where a place can be negative. So
  staples, punched holes and a scanner's dark border are reported as added.
- A color counts by its darkest channel, so a highlighter is ink. A change of color alone isn't seen.
  Nor is a mark that's paler than about a fifth of black, or that has little contrast with its shading.
- A picture's paper is the shade that a quarter of it doesn't exceed, up to about a third of black.
  Its boxes count as the palest paper, but an eighth of the rest has to be that pale too. What's in
  them has a say only if they cover the page. So on a mostly shaded page, a mark on a white part has
  to stand out from the shading too.
- The default tolerance is a pixel for each 1,200 of the approved page's shorter side, and at least 1.
  The default speck size is the square of that.
- A scan has to show about the page's whole width. It can't be aligned if it's turned by more than about
  8 degrees from square, if its proportions differ by more than 1.35 times or its resolution by more
  than 4.5 times, or if fewer than half of the tiles that have ink in both versions match. A tile that's
  covered by handwriting in a box doesn't count.
- A blank approved page is aligned with any scan of a fitting size, whose marks are then all additions.
  Any other page needs a tile that matches, even if all its print is in its boxes.
- Names sort without regard to case, and numbers in them by value. Hidden files are skipped, and any
  other file counts as a page. A page that's missing from the middle puts the later ones out of step.
  A link that leads out of its folder can't be read.
- A missing or extra page is a change. If there are both changes and unaligned pages, it exits with 1.
- A file that can't be read, a folder with no pages, or a box that isn't on its page ends the run with
  no verdict, and leaves any earlier report as it was. If several pages are at fault, any one of them
  may be named.
- A PNG file is refused if it's animated, or if its palette or transparency is repeated, out of place or
  doesn't fit, since a viewer may show something else. Its gamma and color profile are ignored, and
  what's transparent is white paper.
- The report can't replace an input, or go in an input folder.
