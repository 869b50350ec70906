# Reviews

## 2027-01-08, at 560bd09

I ran the built program on simulated scans, mostly of letter pages at 300 dpi. No real scans were tried.
- Seventeen layouts, from a lone page number to tables and fine print. Most were also turned, scaled, punched and waved.
- 600 punched signature pages, 420 sparse pages, forms with 40 check boxes, and altered digits.
- `--any-order` on near copies, punched backs, dirty sheets and 300 shuffled pages.
- 1,800 runs with random sizes, boxes and options, none of which panicked.
- Pipes, links, odd names, a cut file, and reports aimed at the inputs.

### Bugs
Each fails an honest contract. `Printer` and `Scanner` are those in test/paper.stet.

1. **A back with one hole and one speck can make the contract CHANGED.**
   - Input: `--any-order --holes`, with a page of prose of 2550x3300, its exact copy, and a white back of that size.
     The back has a black disk of radius 40 centered at 130,1650, and a black 2x2 speck at 180,1700.
   - Right: the back is `blank`, and the exit is 0. The ticket and README.md say that a sheet with nothing but holes
     and specks is blank. It's blank with either mark alone, or with the speck at 182,1702.
   - Got: `matches no approved page`, CHANGED, and exit 1.
   - On the front, the same two marks give `added, 5,029 pixels in 92x92 at 90,1610`, which the ticket's four tests allow.

2. **A full page that's skewed by 6 degrees gets false changes, or can't be aligned.**
   - Input: a blank 2550x3300 page on which `Printer.write` puts "EXHIBIT A" at 1150,350 and "12" at 1260,3060,
     scanned by `Scanner { degrees: 6.0 }`.
   - Right: unchanged, as it is at 5 degrees. NOTES.md puts the limit at about 8.
   - Got: `altered, 4,564 pixels in 439x43 at 1154,350`, and exit 1. At 7 degrees it's `cut short, 2 changes`.
   - Pages from `write_prose` in `Rect.sized(300, 300, 1950, 2700)`, with seeds 1 to 10, all got `can't be aligned` at
     6 and at 7 degrees. Some scans of denser 10-point print got that at 5, and of 6-point print at 4.

3. **An A4 page that's printed to fit letter paper sometimes can't be aligned.**
   - Input: a 2480x3508 page from `write_prose` in `Rect.sized(300, 300, 1880, 2900)`, with seed 1 or 6. Its sheet is the
     pixels of its crop `Rect.sized(-35, 104, 2550, 3300)`, scanned by `Scanner { zoom: 0.94 }`.
   - Right: unchanged, as the other seeds up to 10 are. The scan is straight, shows the whole page, and is within
     NOTES.md's limits on proportions and resolution.
   - Got: `can't be aligned, so it wasn't compared`, and exit 3. With `--any-order` it matches no approved page.
     With up to a degree of skew, another page of prose failed in 4 scans of 6, and a page of 6-point print in all 6.

### For the owner to decide
These follow the ticket, or a limit that README.md or NOTES.md gives, but could hurt a user.

An altered contract exits with 0:
- **With `--holes`, bold print near an edge passes for a hole.** "TOTAL: $500" became "TOTAL: $5000" in a heading of
  22-point DejaVu Sans Bold, with its baseline 0.8 inch from the top. It's `unchanged (1 hole ignored)`, where without
  the option it's `added, 2,519 pixels in 56x71 at 962,171`. A bold "NB" in the side margin passes too.
  README.md's limits speak only of blots, and the report has no crop that would show it.
- With `--holes`, a blot may cover print. One of 61 pixels across, over digits of "Deposit: $1500" in a footer, passes.
- "Buyer waives all claims." passes when it's added in black on a band of 59% gray, or in the bottom half inch of a page
  whose scan leaves that strip out.
- With `--any-order`, an inserted sheet that's full of text in 25% gray is `blank`, and the report doesn't show it.
- $600 that became $800 in 8-point print is `unchanged (1 speck ignored)`.
- A signature line just below its box passes when it's erased and redrawn 6 pixels higher, in the box.

Others:
- A hole in an unsigned box for initials gives `new ink (5,163 pixels)`, even with `--holes`. A 3x3 grain of dust
  makes a box look signed too.
- A punched back matched no page, so the contract was CHANGED, when the scan showed a quarter inch more on each side, or
  the sheet lay 6 mm to one side. Its holes were centered half an inch from the paper's edge, and its front's were passed over.
- NOTES.md's open question still stands. A comma beside a hole is reported, though the ticket's four tests would pass it.
