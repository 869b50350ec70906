# pagecheck

Compares a scanned, signed contract with the approved page images. It tolerates scanner wobble,
points out marks that were added or removed, and says which signature boxes have new ink.

    stet build -o tmp/pagecheck
    tmp/pagecheck example/approved example/signed --boxes example/boxes.txt --report tmp/report.html

It prints this, and writes one HTML file with a crop of each change and each box. A crop shows the
approved page, the scan and their differences side by side. A page that's identical to its scan, or
that wasn't compared, has no crops.

    page 1: 2 changes
    page 2: unchanged
    change 1: page 1, removed, 626 pixels in 66x29 at 698,708
    change 2: page 1, added, 42 pixels in 7x13 at 894,555
    box "Buyer" on page 2: new ink (6,305 pixels)
    box "Seller" on page 2: no new ink
    CHANGED: the scan differs from what was approved

It exits with 0 if the contract is unchanged, 1 if it changed, 2 for an error, and 3 if nothing was
found but a page couldn't be aligned or its scan was cut short.

## Using it
- Give it two pictures, or two folders, whose files are paired in the order of their names. It reads
  PNG and binary PBM, PGM and PPM, up to 20,000 pixels a side. For a PDF, first run
  `pdftoppm -r 300 contract.pdf folder/page`.
- Use 300 dpi for both, and scan in gray or color. A coarser or black-and-white scan loses thin
  strokes, which are then reported as removed. A scan may be skewed, upside down or sideways.
- A color counts as its gray, which is 0.299 R + 0.587 G + 0.114 B, rounded. So a gray scan of a colored page
  will do. **A yellow highlighter or pen may pass,** like any mark that pale, and isn't new ink in a box.
- Scan the whole sheet. A page is `cut short` if the middle of any of its edges lies beyond the scan by
  more than a twentieth of its height or width. The rest is still compared, but it's never called
  unchanged, and a box that's cut is `not checked` unless it has new ink. **A narrower strip can go
  unseen,** along with anything that was added there. On a page with only its number, the edges are found less
  exactly, so that strip can be wider by a hundredth or two of the page.
- White space around a page is fine if the page fills at least five sixths of the scan's width and height, as a
  letter page does in 3060x3960 pixels. **With more white than that, crop the scan** to about the sheet's edges.
  Otherwise it usually can't be aligned, and a page with only a few words may get false changes. Also crop a
  blank page that has boxes, or a punched back, since nothing shows where those lie.
- A feeder's waves may move the rows of a page by up to 2 pixels each way at 300 dpi, both across and
  down, if they're smooth and at least 600 pixels (2 inches) from crest to crest. Higher or shorter
  waves may be reported as changes, first at the ends of ruled lines. Waves are measured from the
  print, so a ruled line needs some text in its rows, such as "Date:". On pages whose lines had none,
  about 1 simulated scan in 100 got a false change. On a page with nothing but a line that's signed over,
  4 of 20 did. A sheet that's fed sideways has the waves in its columns, which often makes false changes at the
  ends of long ruled lines.
- If a page of like rows gains or loses a whole row, or its scan cuts some off, the changes may be listed
  in the wrong rows.
- `--boxes FILE` has a line `PAGE LEFT TOP WIDTH HEIGHT NAME` for each signature box. These and all
  reported places are in the approved page's pixels.
  A box may be inside a printed frame, or take it in. Some print beside or below it, such as a label,
  makes the check of its frame surer.
- `--tolerance N` is how many pixels ink may stray. A change that stays so close to the old ink can't be
  seen, such as an i that becomes an l, or a 6 that becomes an 8 in print smaller than about 9 points at
  300 dpi. `--tolerance 1` finds those, but needs a sharp gray scan.
- `--speck N` ignores marks of up to N pixels as dust. They're still counted.
- If the approved page's shorter side is over 1,700 pixels, the default tolerance is 2 and the default speck
  is 4, however large it is. For smaller pages both are 1. A picture's size can't tell its resolution, so
  **for approved pages at 600 dpi, pass `--tolerance 4 --speck 16`.** For a slip at 300 dpi that's narrower
  than A5, pass `--tolerance 2 --speck 4`.

Three hundred letter pages at 300 dpi, with PNG scans of 5 to 10 MB, take about 3.3 s and 105 MB on
four cores with AVX-512, and about 5.5 s on the same cores without it. Each page in progress needs
about 20 MB. The largest page takes about 1.5 s and 860 MB. A page with signature boxes needs a byte
more for each pixel of its scan.

## Sheets in any order
With `--any-order`, each scanned file, or sheet, is paired with a page by what's on it. So the sheets may
be shuffled, may have blank backs, and may include a signature page from each party.

    page 1, sheet "c.png": unchanged
    page 2, sheet "a.png": 1 change
    page 2, sheet "d.png": unchanged
    page 3: not found in the scan
    sheet "b.png": blank
    sheet "e.png": matches no approved page
    the sheets are out of order
    change 1: page 2, sheet "a.png", added, 40 pixels in 10x4 at 150,220
    box "Buyer" on page 2: new ink (120 pixels) on sheet "d.png"
    CHANGED: the scan differs from what was approved

- A sheet is blank if it has no mark larger than a speck. Any other goes to the page, among those that it
  can be aligned with, where its changes total the fewest pixels. A page may get several sheets, and each
  is compared in full. NOTES.md has the rules for ties and blank pages.
- It's CHANGED if any sheet has a change, or if the unmatched sheets and the pages that weren't found differ
  in number. If there are as many of each, they may be poor scans, and it's NOT VERIFIED. The order, and
  blank sheets that no page takes, don't matter. A back with a blot isn't blank, and without `--holes`
  nor is one with a punched hole.
- The report also has a small picture of each unmatched sheet, and of each page that wasn't found.
- Once a sheet has a page, a quick look at thumbnails rules out most others. That's an estimate, so a
  sheet could miss a better page, but it's called unchanged only by a full comparison.

Three hundred shuffled letter pages of text at 300 dpi take about 14 s and 180 MB on four cores, or 17 s
without AVX-512. **Each sheet that matches nothing adds about 1.9 s to that,** since it's tried against
every page, so a scan of the wrong contract takes about 10 minutes. Pages that are nearly alike are also
compared with each other's sheets in full. A sheet with much white around its page takes about 0.5 s, so crop
the scans of a long contract. The largest page takes about 5.5 s and 1.7 GB.

## Punched holes
With `--holes`, the dark spots that a binder's holes leave are counted on their page's line, and the report
says the same. They aren't listed or cropped, and don't affect the verdict.

    page 1: unchanged (3 holes ignored)
    page 2: 1 change (1 hole and 2 specks ignored)

A change is a hole if all of these are true, in the approved page's pixels and with no rounding.
- It's `added`.
- Its width and its height are each from a fiftieth to a twenty-fifth of the page's shorter side.
- Its pixels fill at least three fifths of its rectangle.
- For some edge of the page, its rectangle reaches no farther in than a tenth of the shorter side. It may lie
  beyond the edge.
- Its rectangle, grown on each side by twice the tolerance, holds no approved print.
- The middle of its rectangle, half as wide and half as high, is all added ink.

There's one exception. A hole and a separate mark that's close beside it make one change, which is reported if
that mark is larger than a speck.

Signature boxes are judged as usual, so a hole in one is new ink. With `--any-order`, holes don't count toward
the pixels that choose a sheet's page, and a sheet with nothing but holes and specks is blank. Three hundred
shuffled, punched pages and their backs take about 22 s and 180 MB.

- **A solid blot of a hole's size in a bare margin passes for one,** along with any small mark that ink joins
  to it. So can a large bold letter whose middle is solid.
- Staples, holes that are punched through print or shading, and holes that scan as rings or crescents, are
  still changes.

## Limits
A scan can't tell these from honest sheets.
- Handwriting may stray out of its box by the tolerance, and so a hairline that close to a box may pass.
- Within twice the tolerance of a box, a stroke in it may be taken for print that wobbled, and so hide
  that the print was erased.
- A line or frame that's redrawn slightly off, in its box, may pass, especially with no label nearby. In
  simulated scans, a side 4 to 6 pixels from its box that was redrawn inside it passed in 3 of 200. With
  only a paragraph far above, a whole frame that was redrawn about 10 pixels off passed in 6 of about 100,
  and 1 time in 5 on a page of 360 by 480 pixels.
- An untouched hairline frame may be reported, as 4 were among 400 frames with the highest waves.
- A sheet whose whole print was moved, turned or shrunk looks like a shifted, turned or wider scan, even if
  the print is now in a box.
- Dark marks on shading of about half of black or more, and very fine pale lines, can be missed.
- White print is checked on any band from 40% gray to black, or of a color that dark. **On a paler band, edits
  to it can be missed.** In simulated scans of 10-point print, an erased price passed in 1 of 5 at 30% gray, and
  nearly always at 25%. They can also be missed if shading covers over three quarters of the page, since much
  of its darkness is then taken for the paper's tint.

## How it works
src/png.stet decodes a file as it's read, and src/prepare.stet whitens the paper and makes small copies
of both pictures. src/align.stet finds the page in the scan overall, and then tile by tile. The scan is
then redrawn over its page by src/view.stet, a band at a time and only where either has ink.
src/difference.stet clears most of each band with a quick look. In the rest it thickens each version's
ink in vector loops, and finds the pixels of each that the other can't explain. src/marks.stet groups
them, and src/compare.stet deals with the signature boxes.

Like rows fit in many places. So if some of a page's print isn't where the alignment puts it,
src/align_rivals.stet tries the other likely places, and the one that places the most print wins.

The search first takes the page to be as wide as its scan. If it isn't found at that scale,
src/align_scales.stet tries the page's own resolution, and then the likeliest of three smaller scales.

A page is aligned by what's outside its boxes, so that handwriting can't drag it. Only if that leaves
a box's own print or its frame out of place is the page aligned again, with that print's help.
src/frames.stet refuses the second alignment if it takes a frame farther than a wave could. The
paper's tint is judged outside the boxes too. So once the alignment shows where they are in the scan,
it's judged again, and if it differs the scan is whitened and aligned a second time.

For `--any-order`, src/glance.stet looks for the squares of each page's thumbnail in each sheet's, and
src/matching.stet tries the likeliest pages first and places the sheets. Each pair is then read and compared
afresh, and src/pile.stet judges the results.

## What's proved
These hold for runs that finish. The terms that the claims use are in src/difference_rule.stet and
src/compare_rules.stet, and their lemmas are in src/proofs/.

All of them rest on these steps, which are only tested:
- Reading the options, the folders and the picture files, and printing the results.
- Aligning the scan rightly, and redrawing all of its ink over the page. The claims about differences start
  from that redrawn scan.

**Additions and removals are reported.**
- A page of any size gets the default tolerance and speck above, unless the options give others.
- The comparison covers the whole page, and each pixel is judged by one plain rule. No shortcut for speed
  changes its answer.
- By that rule, nearly black ink where the other version has only paper nearby is always a difference,
  whether it was added or removed. A pixel never is if each version's shade there is within the range of
  the other's nearby shades.
- The inside of a white stroke, at least 3 pixels wide, is always a difference where the other version has only
  an even band nearby. That's for any band of about 30% gray or darker, with nothing darker beside the stroke.
- The parts of a scan that are skipped as empty have no ink. For a scan with 1.5 times the page's
  resolution or more, that's only tested.
- The marks count each differing pixel once. If a small square has more of them than a speck does, one
  change takes them all in, unless they're new ink in a box or on its rim, which is the thin strip
  around it where handwriting may stray. With `--holes`, that change may be counted as a hole instead.
  The square's side is at least 8 pixels, and at least 16 if the page's shorter side is over 1,700. Joining
  sparser pixels into one change is only tested.
- The ranking has exactly the pages' changes, each under its own page, with the largest first.
- A box has new ink if such a square in it has more added pixels than a speck does, and they aren't all
  on the rim of a box beside it. A box that differs only by ink on such a rim has none. It's never
  given more than were added, or another box's count. Finding all the boxes beside it is only tested.

**Ink in a box doesn't excuse a change outside it.** The limits above say where it still can.
- Pixels outside the boxes are judged as if the redrawn scan's boxes were as they were approved. Inside
  them, removals still count.
- A box's rim is no wider than the tolerance, and excuses only added ink. There's no rim if the scan has
  the page's size and all its print outside the boxes is in place.
- What's in the boxes doesn't change the paper's tint, unless they cover every pixel that's sampled.
  Finding where they are in the scan is only tested.
- The boxes' print and frames are used to align a page only if the page isn't found without them, or if
  they then seem out of place. Each frame is then checked for having moved farther than a wave could.
  That this check is right, and that handwriting doesn't mislead the alignment, is only tested.

**A page that can't be aligned, or is cut short, is never called unchanged.**
- The program exits with 0 only if every page has a comparison, and none has a change or is cut short.
  That holds in any order too.
- A page with print is cut short exactly when an edge was measured to be more than a twentieth beyond the
  scan. A box on it that was found to be cut is never called empty. The measuring is only tested.
- The check of a page opens that page and its own scan, and uses its own boxes. That the two aren't
  swapped, and that the results stay in order, is only tested.
- A scan that differs from its page gets no comparison unless it's aligned. Unless the page is blank,
  boxes and all, the search accepts an alignment only if some tile matches, and at least as many match as
  show other ink. Judging each tile, telling whether the page is blank, and using the search's answer
  are only tested.

**Identical pages give exactly zero differences.**
- The same picture, taken once as the page and once as the scan, gives no changes, no holes, no specks
  and no new ink.
- That doesn't rest on the shortcut for identical pictures alone. The full comparison also finds nothing
  in a scan that's redrawn just as its page is.

**In any order, no sheet is passed over.**
- The program exits with 0 only if every page has a sheet, and every sheet either is blank and left over, or
  has a comparison with no change that isn't cut short. A change on any sheet makes it CHANGED, whatever
  other copies there are. Whether a sheet is blank is only tested.
- The listing has each sheet exactly once, and a sheet has at most one page. The ranking has as many changes
  as the sheets do, with the largest first.
- Three of the rules above are proved for name order, and only tested in any order: that each change is listed
  under its own page, that a box's line gives its own ink, and that a cut box is never called empty.
- A sheet's result is that of reading it and one page, and comparing the two by that page's boxes. Giving
  each page its own boxes, and each sheet the page that it was placed on, is only tested.
- A sheet is placed on one of the best pages that the search found, if there are any, and a blank sheet only
  on a blank page. The search leaves a sheet unmatched only if no page with print can be aligned with it, and
  gives a blank page no sheet with a change. Those two suppose that comparing the same files always gives the
  same answer.

**Only marks with a hole's measures are passed over as holes.** A solid blot near an edge can have them too.
- A change is set aside as a hole only with `--holes`, and only if it passes the six tests above. So there's no
  approved print in or around its rectangle. On a letter page at 300 dpi it has over 1,000 pixels, is under
  120 a side, and reaches no more than an inch in from the edges.
- The changes, the holes and the specks add up to all the marks that were found. Getting those counts to
  the page's line is only tested.

## What's only tested
- With `--holes`, holes are passed over, a separate mark beside one is still reported, and a punched back is blank.
  A spot that covers print has that print in or around its rectangle.
- In any order, sheets go to the same pages as when every pair is compared, on simulated contracts with
  near copies, schedules, signature pages and damaged sheets. Ties, the order of the lines and the boxes' sheets have
  tests of their own.
- Undoing PNG filters, choosing the tint, shrinking, blurring the small copies, matching and resampling
  agree with plain versions on generated pictures.
- Wobble isn't reported, and altered digits, erased strokes and signatures are. Waves up to the limit
  and handwriting in the boxes neither make a change nor hide one. These tests use a simulated
  scanner, with up to full pages. **No real scans have been tried.**
- White print that's altered or erased is found in noisy scans of bands from 40% gray to black, and honest
  scans of them are unchanged.
- Sheets from A5 to 24 by 36 inches at 300 dpi show an altered digit, and their waves aren't reported.
- An untouched frame is neither a change nor new ink, and one that was broken or redrawn is a change.
- A page of like rows is aligned at the right row, and an altered amount is reported there alone.
- A page is found anywhere on a white glass that it fills five sixths of, in any order too.
- The limits on a scan's turn, proportions and resolution, and that ink beyond the page's edge is seen.
- A color picture is read just as its gray copy is, in every format and depth.
- The picture readers, a mark's exact bounds, the order of pages, the boxes file, the crops, the
  printed words, and where the report may go.

Indexes and arithmetic that aren't proved safe are checked at run time, so a bug there stops the
program instead of giving a verdict. The letters in test/font.png and example/ are DejaVu Serif.
