// A page of like rows or columns, such as a schedule of payments, nearly fits its scan when it's a
// whole row off. No small square can tell, so this slides all of the page at once.
//
// Only the ink that the scan lacks has a say, since a signature or a dark border outweighs a row.
import ./patch
import ./plane { Plane, Rect }
import ./warp { Point }

// How many of the likeliest distances are tried.
const count_across = 2
const count_down = 4

// Returns the shifts of up to `reach` pixels at which the page is likeliest to fit the scan.
pub fn likely_shifts(page: Plane, scan: Plane, reach: Size) -> List<Point> {
  (area, wide) = (page.area, page.area.grown(reach))
  (columns, rows) = ink_totals(page)
  (seen_columns, _) = ink_totals(scan.crop(Rect { ..area, left: wide.left, right: wide.right }))
  (_, seen_rows) = ink_totals(scan.crop(Rect { ..area, top: wide.top, bottom: wide.bottom }))
  (across, down) = (distances(columns, seen_columns, reach), distances(rows, seen_rows, reach))
  var shifts = List<Point>()
  for y in down.first_items(count_down) {
    for x in across.first_items(count_across) { shifts.push(Point { x, y }) }
  }

  shifts
}

// Adds up each column and each row. No picture is large enough for these sums to wrap.
simd fn ink_totals(picture: Plane) -> (List<u32>, List<u32>) {
  var columns = List.filled(picture.area.width(), u32(0)), rows = List<u32>()
  for y in picture.area.top..picture.area.bottom {
    row = picture.row(y)[..columns.size]
    var sum = u32(0)
    for x in 0..row.size { columns[x] = columns[x] +% u32(row[x]) }
    for pixel in row { sum = sum +% u32(pixel) }
    rows.push(sum)
  }

  (columns, rows)
}

// Returns the distances at which the page's totals fit the scan's better than they do a pixel to
// either side, with the best first. The scan's go `reach` beyond the page's at both ends.
fn distances(printed: [u32], seen: [u32], reach: Size) -> List<F64> {
  costs = List.filled_by(2 * reach + 1, shift => {
    var cost = 0
    for i, ink in printed { cost += Int(ink.saturating_sub(seen[shift + i])).pow(2) }
    cost
  })

  var dips = List<(F64, F64)>()
  for i in 1..2 * reach {
    (before, middle, after) = (costs[i - 1], costs[i], costs[i + 1])
    if middle >= before or middle > after { continue }

    // A dip is judged by its lowest point, since being half a pixel off in every row can cost more
    // than a whole row that's missing.
    fraction = patch.lowest_point(before, middle, after)
    dips.push((F64(middle) - fraction * F64(before - after) / 4.0, F64(i - reach) + fraction))
  }

  dips.sorted_by(((cost, _)) => cost).map(((_, distance)) => distance)
}

// Adds up the squares of what the scan lacks at each of the page's pixels.
pub simd fn missing_ink(page: Plane, scan: Plane) -> Int {
  var total = 0
  for y in page.area.top..page.area.bottom {
    ours = page.row(y)
    theirs = scan.row(y)[page.area.left - scan.area.left..][..ours.size]

    // No picture is wide enough for a row's sum to wrap.
    var sum = u32(0)
    for x in 0..ours.size {
      lack = u32(ours[x].saturating_sub(theirs[x]))
      sum = sum +% (lack * lack)
    }

    total += sum
  }

  total
}
