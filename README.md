# pagecheck

Compares a scanned, signed contract with the approved page images. It tolerates scanner wobble,
points out marks that were added or removed, and says which signature boxes have new ink.

    stet build -o tmp/pagecheck
    tmp/pagecheck example/approved example/signed --boxes example/boxes.txt --report tmp/report.html

It prints this, and writes one HTML file with a crop of each change and each box. A crop shows the
approved page, the scan and their differences side by side.

    page 1: 2 changes
    page 2: unchanged
    change 1: page 1, removed, 626 pixels in 66x29 at 698,708
    change 2: page 1, added, 42 pixels in 7x13 at 894,555
    box "Buyer" on page 2: new ink (6,305 pixels)
    box "Seller" on page 2: no new ink
    CHANGED: the scan differs from what was approved

It exits with 0 if the contract is unchanged, 1 if it changed, 2 for an error, and 3 if nothing was
found but a page couldn't be aligned.

## Using it
- Give it two pictures, or two folders, whose files are paired in the order of their names. It reads
  PNG and binary PBM, PGM and PPM, up to 20,000 pixels a side. For a PDF, first run
  `pdftoppm -r 300 contract.pdf folder/page`.
- Use 300 dpi for both, and scan in gray or color. A coarser or black-and-white scan loses thin
  strokes, which are then reported as removed. A scan may be skewed, upside down or sideways.
- A feeder's waves may move the rows of a page by up to 2 pixels each way at 300 dpi, both across and
  down, if they're smooth and at least 600 pixels (2 inches) from crest to crest. Higher or shorter
  waves may be reported as changes, first at the ends of ruled lines. Waves are measured from the
  print, so a ruled line needs some text in its rows, such as "Date:". On pages whose lines had none,
  about 1 simulated scan in 100 got a false change.
- `--boxes FILE` has a line `PAGE LEFT TOP WIDTH HEIGHT NAME` for each signature box. These and all
  reported places are in the approved page's pixels.
- `--tolerance N` is how many pixels ink may stray, which is 2 at 300 dpi. A change that stays so
  close to the old ink can't be seen, such as an i that becomes an l, or a 6 that becomes an 8 in
  print smaller than about 9 points. `--tolerance 1` finds those, but needs a sharp gray scan.
- `--speck N` ignores marks of up to N pixels as dust, which is 4 at 300 dpi. They're still counted.

Three hundred letter pages at 300 dpi, with PNG scans of 5 to 10 MB, take about 3.3 s and 95 MB on
four cores with AVX-512, and about 5.5 s on the same cores without it. Each page in progress needs
about 20 MB. The largest page takes about 0.6 s and 700 MB.

## How it works
src/png.stet decodes a file as it's read, and src/prepare.stet whitens the paper and makes small copies
of both pictures. src/align.stet finds the page in the scan overall, and then tile by tile. The scan is
then redrawn over its page by src/view.stet, a band at a time and only where either has ink.
src/difference.stet clears most of each band with a quick look. In the rest it thickens each version's
ink in vector loops, and finds the pixels of each that the other can't explain. src/marks.stet groups
them, and src/compare.stet deals with the signature boxes.

A page is aligned by what's outside its boxes, so that handwriting can't drag it. Only if that leaves
a box's own print missing or out of place is the page aligned again, with that print's help.

## What's proved
- A run that finishes exits with 0 only if every page has a comparison, and none has a change. A scan
  that differs from its page gets no comparison unless it can be aligned. Deciding whether it can be,
  and pairing each page with its own scan and comparison, are only tested.
- Two pictures that have the same pixels once their paper is whitened give no changes, no specks and
  no new ink. That a page and its scan are whitened alike is only tested.
- Each band from which the rest of a page is judged has none of the scan's ink from inside a signature
  box, and all of it from outside. That the bands take in all the ink, and that this keeps every
  outside change in the report, are only tested. So is that handwriting doesn't mislead the alignment.
- A pixel is never a difference if its shade is within the other version's nearby shades. Solid ink
  where the other has only paper nearby always is. Finding those nearby shades is only tested.
- The quick look's rule never clears a pixel that the full rule would call a difference. That it's
  applied to every pixel, with the right neighbors, is only tested.
- The ranking has as many changes as the pages have, with the largest first.

## What's only tested
- Undoing PNG filters, whitening, shrinking, blurring, matching, resampling and thickening agree with
  plain versions on generated pictures.
- Wobble isn't reported, and altered digits, erased strokes and signatures are. Waves up to the limit
  and handwriting in the boxes neither make a change nor hide one. These tests use a simulated
  scanner, with up to full pages. **No real scans have been tried.**
- The picture readers, grouping, the order of pages, the boxes file, the crops and the printed words.

Indexes and arithmetic that aren't proved safe are checked at run time, so a bug there stops the
program instead of giving a verdict. The letters in test/font.png and example/ are DejaVu Serif.
