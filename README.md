# pagecheck

Before a legal team files a signed contract, it wants to know that nothing was changed on paper. pagecheck
compares a scan of the signed contract with pictures of the pages that were approved. It allows for the small
shifts and waves that a scanner adds, points out marks that were added or removed, and says which signature
boxes have new ink. It has been tried only on simulated scans, and some alterations can pass, so read
[its limits](#limits) before you rely on it.

## Checking a contract
These commands, run from the top of the project, build the program and check the contract in example/.

    stet build -o tmp/pagecheck
    tmp/pagecheck example/approved example/signed --boxes example/boxes.txt --report tmp/report.html

The program prints a line for each page, each change and each signature box, and then its verdict.

    page 1: 2 changes
    page 2: unchanged
    change 1: page 1, removed, 626 pixels in 66x29 at 698,708
    change 2: page 1, added, 42 pixels in 7x13 at 894,555
    box "Buyer" on page 2: new ink (6,305 pixels)
    box "Seller" on page 2: no new ink
    CHANGED: the scan differs from what was approved

It exits with 0 if the contract is unchanged, 1 if it changed, and 2 for an error. It exits with 3 if it found no
change, but a page couldn't be aligned with its scan or was cut short.

To check your own contract, give it the approved pages and then the scans, as two pictures or two folders. The
folders' files are paired in the order of their names. It reads PNG and binary PBM, PGM and PPM files, up to
20,000 pixels a side. For a PDF, first run `pdftoppm -r 300 contract.pdf folder/page`.

- Use 300 dpi for both, and scan in gray or color. A color counts as its gray, which is
  0.299 R + 0.587 G + 0.114 B, rounded, so a gray scan of a colored page will do.
- A scan may be a little skewed, upside down or sideways.
- Scan the whole sheet. A page is `cut short` if the middle of any of its edges lies beyond the scan by more than
  a twentieth of its height or width. The rest is still compared, but it's never called unchanged, and a box
  that's cut is `not checked` unless it has new ink.
- White space around a page is fine if the page fills at least five sixths of the scan's width and height, as a
  letter page does in 3060x3960 pixels.

## Options
All sizes and places, whether you give them or the program reports them, are in the approved page's pixels.

- `--boxes FILE` says where people may sign. The file has a line `PAGE LEFT TOP WIDTH HEIGHT NAME` for each
  signature box. A box may be inside a printed frame, or take it in. Some print beside or below it, such as a
  label, makes the check of its frame surer.
- `--report FILE` writes one HTML file with a crop of each change and each box. A crop shows the approved page,
  the scan and their differences side by side. A page that's identical to its scan, or that wasn't compared, has
  no crops.
- `--tolerance N` is how many pixels ink may stray.
- `--speck N` ignores marks of up to N pixels as dust. They're still counted.
- `--any-order` and `--holes` have their own sections below.

If the approved page's shorter side is over 1,700 pixels, the default tolerance is 2 and the default speck is 4,
however large it is. For smaller pages both are 1. A picture's size can't tell its resolution, so **for approved
pages at 600 dpi, pass `--tolerance 4 --speck 16`.** For a slip at 300 dpi that's narrower than A5, pass
`--tolerance 2 --speck 4`.

## Sheets in any order
With `--any-order`, each scanned file, or sheet, is paired with a page by what's on it. So the sheets may
be shuffled, may have blank backs, and may include a signature page from each party. The output then looks like this.

    page 1, sheet "c.png": unchanged
    page 2, sheet "a.png": 1 change
    page 2, sheet "d.png": unchanged
    page 3: not found in the scan
    sheet "b.png": blank
    sheet "e.png": matches no approved page
    the sheets are out of order
    change 1: page 2, sheet "a.png", added, 40 pixels in 10x4 at 150,220
    box "Buyer" on page 2: new ink (120 pixels) on sheet "d.png"
    CHANGED: the scan differs from what was approved

- A sheet is blank if it has no mark larger than a speck. Any other goes to the page, among those that it
  can be aligned with, where its changes total the fewest pixels. A page may get several sheets, and each
  is compared in full. NOTES.md has the rules for ties and blank pages.
- The contract is CHANGED if any sheet has a change, or if the unmatched sheets and the pages that weren't found
  differ in number. If there are as many of each, they may be poor scans, and it's NOT VERIFIED. The order, and
  blank sheets that no page takes, don't matter.
- The report also has a small picture of each unmatched sheet, and of each page that wasn't found.

## Punched holes
With `--holes`, the dark spots that a binder's holes leave are counted on their page's line, and the report
says the same. They aren't listed or cropped, and don't affect the verdict.

    page 1: unchanged (3 holes ignored)
    page 2: 1 change (1 hole and 2 specks ignored)

A change is a hole if all of these are true, in the approved page's pixels and with no rounding.
- It's `added`.
- Its width and its height are each from a fiftieth to a twenty-fifth of the page's shorter side.
- Its pixels fill at least three fifths of its rectangle.
- For some edge of the page, its rectangle reaches no farther in than a tenth of the shorter side. It may lie
  beyond the edge.
- Its rectangle, grown on each side by twice the tolerance, holds no approved print.
- The middle of its rectangle, half as wide and half as high, is all added ink.

There's one exception. A hole and a separate mark that's close beside it make one change, which is reported if
that mark is larger than a speck.

Signature boxes are judged as usual. With `--any-order`, holes don't count toward the pixels that choose a
sheet's page, and a sheet with nothing but holes and specks is blank.

## Limits
Pixels here are at 300 dpi, and the counts come from simulated scans.

### An altered contract can pass
Pale or small changes can be missed.
- An altered digit in print of 30% gray or paler passes. With `--any-order`, a sheet that's printed in 25% gray
  is blank.
- A mark that's paler than about a fifth of black isn't seen, and isn't new ink in a box. That may be so of a
  yellow highlighter or pen. Nor is a change to another color of about the same gray seen.
- Dark marks on shading of about half of black or more can be missed. So can any mark that has little contrast
  with its shading, and very fine pale lines.
- White print is checked on any band from 40% gray to black, or of a color that dark. On a paler band, edits to it
  can be missed. In 10-point print, an erased price passed in 1 scan of 5 at 30% gray, and nearly always at 25%.
  They can also be missed if shading covers over three quarters of the page, since much of its darkness is then
  taken for the paper's tint.
- A change that stays within the tolerance of the old ink can't be seen, such as an i that becomes an l, or a 6
  that becomes an 8 in print smaller than about 9 points. `--tolerance 1` finds those, but needs a sharp gray scan.

A scan can lack part of its sheet, along with anything that was added there.
- A strip that's narrower than a twentieth of the page can go unseen. On a page with only its number, the edges
  are found less exactly, so that strip can be wider by a hundredth or two of the page.
- A scan at another resolution than its page's may lack a side and be unchanged. That happened with 20% cut from a
  blank page, and with 8% cut from a page with only its number.

Near a signature box, a scan can't tell some changes from honest wobble.
- Handwriting may stray out of its box by the tolerance, and so a hairline that close to a box may pass.
- Within twice the tolerance of a box, a stroke in it may be taken for print that wobbled, and so hide
  that the print was erased.
- A line or frame that's redrawn slightly off, in its box, may pass, especially with no label nearby. A side 4 to
  6 pixels from its box that was redrawn inside it passed in 3 scans of 200. With only a paragraph far above, a
  whole frame that was redrawn about 10 pixels off passed in 6 of about 100, and 1 time in 5 on a page of 360 by
  480 pixels.
- A sheet whose whole print was moved, turned or shrunk looks like a shifted, turned or wider scan, even if
  the print is now in a box.

With `--holes`, a solid blot of a hole's size in a bare margin passes for one, along with any small mark that ink
joins to it. So can a large bold letter whose middle is solid.

### A line of the output can mislead
- A grain of dust that's larger than a speck makes an unsigned box show new ink. So does a punched hole, even with
  `--holes`.
- If a page of like rows gains or loses a whole row, or its scan cuts some off, the changes may be listed
  in the wrong rows.
- With `--any-order`, once a sheet has a page, a quick look at thumbnails rules out most others. That's an
  estimate, so a sheet could miss a better page, but it's called unchanged only by a full comparison.

### An honest contract can fail
- A scan that's coarser than 300 dpi, or in black and white, loses thin strokes, which are then reported as removed.
- Skew is safe to about 4 degrees. At 6, half of the full pages that were tried couldn't be aligned, and a sparse
  page got false changes.
- If a page fills less than five sixths of its scan, it usually can't be aligned, and one with only a few words may
  get false changes. Crop such a scan to about the sheet's edges. Also crop any white around a blank page that has
  boxes, or around a punched back, since nothing shows where those lie.
- A feeder's waves may move the rows of a page by up to 2 pixels each way, both across and down, if they're smooth
  and at least 600 pixels (2 inches) from crest to crest. Higher or shorter waves may be reported as changes, first
  at the ends of ruled lines.
- Waves are measured from the print, so a ruled line needs some text in its rows, such as "Date:". On pages whose
  lines had none, about 1 scan in 100 got a false change. On a page with nothing but a line that's signed over,
  4 of 20 did, and so did 4 of 20 with an upright rule that ran far below the text.
- A sheet that's fed sideways has the waves in its columns, which often makes false changes at the ends of long
  ruled lines.
- An untouched hairline frame may be reported, as 4 were among 400 frames with the highest waves.
- A pale band down the edge of a sparse page gave a false change in 2 scans of 40.
- Even with `--holes`, staples, holes that are punched through print or shading, and holes that scan as rings or
  crescents are changes.
- With `--any-order`, a back with a blot isn't blank, and without `--holes` nor is one with a punched hole. With
  `--any-order --holes`, a back with a speck just beside a hole isn't blank.
- "Scan.png" sorts after "Scan 2.png". So without `--any-order`, files that are named that way are out of step.

### Time and memory
These were measured on four cores with AVX-512, and the pages are letter size.
- Three hundred pages with PNG scans of 5 to 10 MB take about 3.3 s and 105 MB, or about 5.5 s without AVX-512. Each
  page in progress needs about 20 MB, and one with signature boxes needs a byte more for each pixel of its scan.
- With `--any-order`, 300 shuffled pages of text take about 14 s and 180 MB, or 17 s without AVX-512. With their
  backs and `--holes`, they take about 22 s.
- With `--any-order`, **each sheet that matches nothing adds about 1.9 s to that,** since it's tried against every
  page. So a scan of the wrong contract takes about 10 minutes. Pages that are nearly alike are also compared with
  each other's sheets in full. A sheet with much white around its page takes about 0.5 s, so crop the scans of a
  long contract.
- The largest page takes about 1.5 s and 860 MB, or about 5.5 s and 1.7 GB with `--any-order`.

## What's proved
`stet prove` checks the statements below for every input, in runs that finish. The terms that its claims use
are in src/difference_rule.stet and the files named src/*_rules.stet, and their lemmas are in src/proofs/.

All of them rest on two things that are only tested.
- The options, the folders and the picture files are read rightly, and the results are printed rightly.
- The scan is aligned rightly, and all of its ink is redrawn over the page. The claims about differences start
  from that redrawn scan.

**Additions and removals are reported.**
- A page of any size gets the default tolerance and speck above, unless the options give others.
- The comparison covers the whole page, and each pixel is judged by one plain rule. No shortcut for speed
  changes its answer.
- By that rule, nearly black ink where the other version has only paper nearby is always a difference,
  whether it was added or removed. A pixel never is if each version's shade there is within the range of
  the other's nearby shades.
- The inside of a white stroke, at least 3 pixels wide, is always a difference where the other version has only
  an even band nearby. That's for any band of about 30% gray or darker, with nothing darker beside the stroke.
- The parts of a scan that are skipped as empty have no ink. For a scan with 1.5 times the page's
  resolution or more, that's only tested.
- The marks count each differing pixel once. If a small square has more of them than a speck does, one
  change takes them all in, unless they're new ink in a box or on its rim, which is the thin strip
  around it where handwriting may stray. With `--holes`, that change may be counted as a hole instead.
  The square's side is at least 8 pixels, and at least 16 if the page's shorter side is over 1,700. Joining
  sparser pixels into one change is only tested.
- The ranking has exactly the changes that were found, each under its own page and sheet, with the largest first.
- A box has new ink if such a square in it has more added pixels than a speck does, and they aren't all
  on the rim of a box beside it. A box that differs only by ink on such a rim has none. It's never
  given more than were added, or another box's count. Finding all the boxes beside it is only tested.

**Ink in a box doesn't excuse a change outside it.** The limits above say where it still can.
- Pixels outside the boxes are judged as if the redrawn scan's boxes were as they were approved. Inside
  them, removals still count.
- A box's rim is no wider than the tolerance, and excuses only added ink. There's no rim if the scan has
  the page's size and all its print outside the boxes is in place.
- What's in the boxes doesn't change the paper's tint, unless they cover every pixel that's sampled.
  Finding where they are in the scan is only tested.
- The boxes' print and frames are used to align a page only if the page isn't found without them, or if
  they then seem out of place. Each frame is then checked for having moved farther than a wave could.
  That this check is right, and that handwriting doesn't mislead the alignment, is only tested.

**A page that can't be aligned, or is cut short, is never called unchanged.**
- The program exits with 0 only if every page has a comparison, and none has a change or is cut short.
  That holds in any order too.
- A page with print is cut short exactly when an edge was measured to be more than a twentieth beyond the
  scan. A box on it that was found to be cut is never called empty. The measuring is only tested.
- A sheet's result is that of reading it and one page, and comparing the two by the boxes that were given for
  that page. In name order, that's the page of the same number, with its own boxes. That the results stay in
  order is only tested.
- A scan that differs from its page gets no comparison unless it's aligned. Unless the page is blank,
  boxes and all, the search accepts an alignment only if some tile matches, and at least as many match as
  show other ink. Judging each tile, telling whether the page is blank, and using the search's answer
  are only tested.

**Identical pages give exactly zero differences.**
- The same picture, taken once as the page and once as the scan, gives no changes, no holes, no specks
  and no new ink.
- That doesn't rest on the shortcut for identical pictures alone. The full comparison also finds nothing
  in a scan that's redrawn just as its page is.

**In any order, no sheet is passed over.**
- The program exits with 0 only if every page has a sheet, and every sheet either is blank and left over, or
  has a comparison with no change that isn't cut short. A change on any sheet makes it CHANGED, whatever
  other copies there are. Whether a sheet is blank is only tested.
- The listing has each sheet exactly once, and a sheet has at most one page.
- A box names the first of its page's sheets with the most new ink in it. It's called empty only if its page has
  a sheet, and none of them has new ink in it or cuts it.
- A sheet is placed on one of the best pages that the search found, if there are any, and a blank sheet only
  on a blank page. The search leaves a sheet unmatched only if no page with print can be aligned with it, and
  gives a blank page no sheet with a change. Those two suppose that comparing the same files always gives the
  same answer. Giving each page its own boxes, and each sheet the page that it was placed on, is only tested.

**Only marks with a hole's measures are passed over as holes.** A solid blot near an edge can have them too.
- A change is set aside as a hole only with `--holes`, and only if it passes the six tests above. So there's no
  approved print in or around its rectangle. On a letter page at 300 dpi it has over 1,000 pixels, is under
  120 a side, and reaches no more than an inch in from the edges.
- The changes, the holes and the specks add up to all the marks that were found. Getting those counts to
  the page's line is only tested.

## What's only tested
`stet test --thorough --scripts` tries these on examples, most of them from a simulated scanner.
- With `--holes`, holes are passed over, a separate mark beside one is still reported, and a punched back is blank.
  A spot that covers print has that print in or around its rectangle.
- In any order, sheets go to the same pages as when every pair is compared, on simulated contracts with
  near copies, schedules, signature pages and damaged sheets. Ties, the order of the lines and the boxes' sheets have
  tests of their own.
- Undoing PNG filters, choosing the tint, shrinking, blurring the small copies, matching and resampling
  agree with plain versions on generated pictures.
- Wobble isn't reported, and altered digits, erased strokes and signatures are. Waves up to the limit
  and handwriting in the boxes neither make a change nor hide one. These tests use a simulated
  scanner, with up to full pages. **No real scans have been tried.**
- White print that's altered or erased is found in noisy scans of bands from 40% gray to black, and honest
  scans of them are unchanged.
- Sheets from A5 to 24 by 36 inches at 300 dpi show an altered digit, and their waves aren't reported.
- An untouched frame is neither a change nor new ink, and one that was broken or redrawn is a change.
- A page of like rows is aligned at the right row, and an altered amount is reported there alone.
- A page is found anywhere on a white glass that it fills five sixths of, in any order too.
- A scan is refused beyond the limits on its turn, proportions and resolution, and ink beyond the page's edge is seen.
- A color picture is read just as its gray copy is, in every format and depth.
- The picture readers, a mark's exact bounds, the order of pages, the boxes file, the crops, the
  printed words, and where the report may go all have tests of their own.

Indexes and arithmetic that aren't proved safe are checked at run time, so a bug there stops the
program instead of giving a verdict.

## How it works
src/png.stet decodes a file as it's read, and src/prepare.stet whitens the paper and makes small copies of both
pictures. src/compare.stet then takes each page through these steps.

1. src/align.stet finds the page in the scan overall, and then tile by tile. src/align_search.stet says which
   scales and places are tried, and src/align_attempts.stet says how they're judged.
2. src/placing.stet aligns a page by what's outside its boxes, so that handwriting can't drag it. Only if that
   leaves a box's own print or its frame out of place is the page aligned again, with that print's help.
   src/frames.stet refuses the second alignment if it takes a frame farther than a wave could. The paper's tint is
   judged outside the boxes too, so the scan is whitened and aligned afresh if their true places change it.
3. src/overlay.stet has src/view.stet redraw the scan over its page, a band at a time and only where either has
   ink. src/difference.stet clears most of each band with a quick look. In the rest it thickens each version's ink
   in vector loops, and finds the pixels of each that the other can't explain.
4. src/marks.stet groups those pixels, and src/allowance.stet sorts the groups into changes, specks and new ink in
   boxes. src/holes.stet sets the holes aside, and src/crop.stet draws the crops.

For `--any-order`, src/glance.stet looks for the squares of each page's thumbnail in each sheet's, and
src/matching.stet tries the likeliest pages first and places the sheets. Each pair is then read and compared
afresh. In either order, src/contract.stet judges the results.

The letters in test/font.png and example/ are DejaVu Serif.
