# Reviews

## 2027-01-08, at 560bd09

I ran the built program on simulated scans, mostly of letter pages at 300 dpi. No real scans were tried.
- Seventeen layouts, from a lone page number to tables and fine print. Most were also turned, scaled, punched and waved.
- 600 punched signature pages, 420 sparse pages, forms with 40 check boxes, and altered digits.
- `--any-order` on near copies, punched backs, dirty sheets and 300 shuffled pages.
- 1,800 runs with random sizes, boxes and options, none of which panicked.
- Pipes, links, odd names, a cut file, and reports aimed at the inputs.

### Bugs
Each fails an honest contract. `Printer` and `Scanner` are those in test/paper.stet.

1. **A back with one hole and one speck can make the contract CHANGED.**
   - Input: `--any-order --holes`, with a page of prose of 2550x3300, its exact copy, and a white back of that size.
     The back has a black disk of radius 40 centered at 130,1650, and a black 2x2 speck at 180,1700.
   - Right: the back is `blank`, and the exit is 0. The ticket and README.md say that a sheet with nothing but holes
     and specks is blank. It's blank with either mark alone, or with the speck at 182,1702.
   - Got: `matches no approved page`, CHANGED, and exit 1.
   - On the front, the same two marks give `added, 5,029 pixels in 92x92 at 90,1610`, which the ticket's four tests allow.

2. **A full page that's skewed by 6 degrees gets false changes, or can't be aligned.**
   - Input: a blank 2550x3300 page on which `Printer.write` puts "EXHIBIT A" at 1150,350 and "12" at 1260,3060,
     scanned by `Scanner { degrees: 6.0 }`.
   - Right: unchanged, as it is at 5 degrees. NOTES.md puts the limit at about 8.
   - Got: `altered, 4,564 pixels in 439x43 at 1154,350`, and exit 1. At 7 degrees it's `cut short, 2 changes`.
   - Pages from `write_prose` in `Rect.sized(300, 300, 1950, 2700)`, with seeds 1 to 10, all got `can't be aligned` at
     6 and at 7 degrees. Some scans of denser 10-point print got that at 5, and of 6-point print at 4.

3. **An A4 page that's printed to fit letter paper sometimes can't be aligned.**
   - Input: a 2480x3508 page from `write_prose` in `Rect.sized(300, 300, 1880, 2900)`, with seed 1 or 6. Its sheet is the
     pixels of its crop `Rect.sized(-35, 104, 2550, 3300)`, scanned by `Scanner { zoom: 0.94 }`.
   - Right: unchanged, as the other seeds up to 10 are. The scan is straight, shows the whole page, and is within
     NOTES.md's limits on proportions and resolution.
   - Got: `can't be aligned, so it wasn't compared`, and exit 3. With `--any-order` it matches no approved page.
     With up to a degree of skew, another page of prose failed in 4 scans of 6, and a page of 6-point print in all 6.

### For the owner to decide
These follow the ticket, or a limit that README.md or NOTES.md gives, but could hurt a user.

An altered contract exits with 0:
- **With `--holes`, bold print near an edge passes for a hole.** "TOTAL: $500" became "TOTAL: $5000" in a heading of
  22-point DejaVu Sans Bold, with its baseline 0.8 inch from the top. It's `unchanged (1 hole ignored)`, where without
  the option it's `added, 2,519 pixels in 56x71 at 962,171`. A bold "NB" in the side margin passes too.
  README.md's limits speak only of blots, and the report has no crop that would show it.
- With `--holes`, a blot may cover print. One of 61 pixels across, over digits of "Deposit: $1500" in a footer, passes.
- "Buyer waives all claims." passes when it's added in black on a band of 59% gray, or in the bottom half inch of a page
  whose scan leaves that strip out.
- With `--any-order`, an inserted sheet that's full of text in 25% gray is `blank`, and the report doesn't show it.
- $600 that became $800 in 8-point print is `unchanged (1 speck ignored)`.
- A signature line just below its box passes when it's erased and redrawn 6 pixels higher, in the box.

Others:
- A hole in an unsigned box for initials gives `new ink (5,163 pixels)`, even with `--holes`. A 3x3 grain of dust
  makes a box look signed too.
- A punched back matched no page, so the contract was CHANGED, when the scan showed a quarter inch more on each side, or
  the sheet lay 6 mm to one side. Its holes were centered half an inch from the paper's edge, and its front's were passed over.
- NOTES.md's open question still stands. A comma beside a hole is reported, though the ticket's four tests would pass it.

## 2027-01-08, at 8158fbc

The code is the same as in the review above, so I looked elsewhere and didn't retry its bugs. These were simulated
scans too.
- Colored print, highlights, boxes and paper, white and gray print, watermarks and shaded bands, in gray and color scans.
- Every swap of one digit for another, in six DejaVu faces at 9 to 12 points. On plain letter pages all were found.
- Sheets from A5 to 24x36 inches, landscape pages that were fed sideways with waves, and sparse pages with an edge cut off.
- Forms with 900 boxes, a page with 3,000 changes, repeated runs, and a report that's a hard link to a scan. All were fine.

### Bugs
The first four exit with 0 when they shouldn't. `Printer` and `Scanner` are those in test/paper.stet. The "price page" is
2550x3300, with `write_prose` in `Rect.sized(300, 300, 1950, 1200)` with seed 1, and "Total price: $10,000" at 340,1640.

1. **Highlighted text can be altered or erased unseen.**
   - Input: the price page as a PPM file, with the blue channel set to 0 in `Rect.sized(320, 1630, 580, 70)`, which
     highlights the price in yellow. The scan is the same picture with "$70,000", or with that line's text left out.
   - Right: a change, by rules 1 and 7. It's black on yellow, and gray copies of the two prices give
     `altered, 98 pixels in 20x29 at 626,1647`. NOTES.md calls a highlighter ink, but nothing warns that it hides print.
   - Got: `unchanged`, and exit 0. A green or cyan highlight does the same.
   - Likewise, a dark signature in a box that's filled with #ffff00 or #ffff66 is `no new ink`.

2. **White print on a gray band can be altered or erased unseen.**
   - Input: the price page, with each darkness d in `Rect.sized(300, 1600, 1950, 120)` replaced by 102 * (255 - d) / 255.
     That's white print on 40% gray. The scan has "$70,000" or no text there, as an exact picture or by `Scanner {}`.
   - Right: a change. README.md excuses only shading of about half of black or more. NOTES.md excuses "little contrast",
     but a 1 that becomes a 7 is found in 35% gray print on white.
   - Got: `unchanged`, and exit 0. In 11-point DejaVu Sans the altered digit passes on 35% to 45% gray, and in bold it's found.

3. **At 300 dpi, a large sheet hides altered digits, and a small one gets false changes.**
   - Input: the price page's print on a sheet of 5400x7200, which is 18x24 inches, as for a site plan. The scan has
     "$18,000", by `Scanner {}`.
   - Right: `altered, 29 pixels in 14x5 at 657,1658`, as on letter paper. README.md and `--help` say that the tolerance
     is 2 and a speck is 4 at 300 dpi, and with those given it's found. NOTES.md's formula for them disagrees.
   - Got: `unchanged (1 speck ignored)`, and exit 0. Of the 90 swaps of a 10-point digit, 3 were missed at 12x18 inches,
     26 at 18x24, and 75 at 24x36.
   - The small sheet is 2175x3150, with prose of seed 1 in `Rect.sized(200, 200, 1775, 500)`. For y of 1100, 1320 and 1540
     it has "By:", "Name:" or "Date:" at 200,y-39, a line `Rect.sized(400, y, 900, 3)`, and a box `400 y-150 900 170`.
     `Scanner.wavy` keeps to README.md's limit, but 10 of seeds 1 to 20 get a change at a line's end, such as 3 and 5.
     With `--tolerance 2 --speck 4` none does. A5 pages fail too.

4. **A page with only its number can be cut short and called unchanged.**
   - Input: a blank 2550x3300 page with "7" at 1260,3000. The sheet also has "VOID" at 2410,1500, and the scan is its
     crop `Rect.sized(0, 0, 2400, 3300)`.
   - Right: `cut short`, and exit 3, by rule 8. The missing 150 columns are more than a twentieth of the width.
   - Got: `unchanged`, and exit 0, in any order too. All 24 scans of six page numbers passed with 150 columns cut from
     one side, 6 of 24 with 200, and none with 250.

5. **An honest gray scan of a page with color is CHANGED.**
   - Input: the highlighted page of bug 1, and the same picture in gray, as 0.299 R + 0.587 G + 0.114 B.
   - Right: unchanged. README.md says "scan in gray or color", and NOTES.md that a change of color alone isn't seen.
   - Got: `removed, 37,098 pixels in 580x70 at 320,1630`, and exit 1. So it goes for fills of #ffff99, #ffe699 and #92d050,
     and for print in #ed7d31 or #00b0f0. Red and dark blue print are fine.

6. **A pale band down the edge of a sparse page can give a false change.**
   - Input: a 2550x3300 page with a darkness of 31 in `Rect.sized(0, 0, 700, 3300)`. Over that it has prose of seed 1 in
     `Rect.sized(300, 300, 1950, 250)`, "Buyer" at 300,2230, and a line `Rect.sized(450, 2270, 900, 3)`. It's scanned
     by `Scanner.any(7)` or `Scanner.any(17)`.
   - Right: unchanged, as the other seeds up to 20 are. With the band set in from the edges, none of 20 scans failed.
   - Got: `altered, 7,708 pixels in 1048x58 at 304,2237` for seed 7, two changes for 17, and exit 1.

### For the owner to decide
These follow a limit that README.md or NOTES.md gives, but could hurt a user.
- A blank approved page is `unchanged` when 300 columns, a whole inch, are cut from the side of its scan.
- In 11-point print of 30% gray, "$10,000" that became "$18,000" passes. At 25% a whole erased sentence does.
- With waves at README.md's limit, an upright rule down the margin got a false change at its end in 5 scans of 20.
- "Scan.png" sorts after "Scan 2.png". So without `--any-order`, files that are named that way are all out of step.
