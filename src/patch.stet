// Finds how far a small square of the approved page has moved in the scan.
import cpu/simd512
import ./costs { Block, Costs, block }
import ./plane { Plane, Rect }
import ./warp { Point }

// A square with less contrast than this has nothing to look for, even if it's solid ink. It's low
// because shrinking makes text pale.
const least_contrast = 16

// The least correlation of a square with its own scan. Unrelated text seldom reaches it.
const usual_correlation = 0.8

// With less than this, a square in a signature box may have handwriting in it.
const least_clean_correlation = 0.95

// How much a pixel's move has to cost for a shift to be firm. The end of a ruled line costs less,
// and the stem of a letter several times as much.
const least_firmness = 60_000

// How far a square is looked for once the page is roughly in place.
pub const near_reach = 5

// How well one part of a shift is known. A ruled line only shows a move across it, and a row of
// dots fits in many places, so a part may be a mere guess. A weak one rests on so little ink, such
// as the end of a line, that a small change could fake it.
pub type Certainty = guess | weak | firm

// The center of a square, and how far it moved.
pub data Match { center: Point, shift: Point, x_certainty: Certainty, y_certainty: Certainty }

pub fn Match.destination(self) -> Point { @center.plus(@shift) }

pub type Finding =
  | blank           // The approved square has no contrast.
  | erased          // Nothing fits, and the scan has no contrast near it.
  | unlike          // Both have contrast, but nothing fits.
  | covered(Match)  // Its ink is there, but under so much more that it could be another page's.
  | found(Match)

pub fn Finding.best_match(self) -> Match? {
  if self is :found(best) | :covered(best) { best } else { none }
}

// What's known of the pixels of a square.
pub data Tally {
  count: Int = 0,
  sum: Int = 0,
  squares: Int = 0,
  lightest: u8 = 255,
  darkest: u8 = 0,
}

pub fn Tally.has_contrast(self) -> Bool { Int(@darkest) - Int(@lightest) >= least_contrast }

fn Tally.plus(self, other: Tally) -> Tally {
  Tally {
    count: @count + other.count,
    sum: @sum + other.sum,
    squares: @squares + other.squares,
    lightest: min(@lightest, other.lightest),
    darkest: max(@darkest, other.darkest),
  }
}

// This is a sum over the pixels, and not a mean, so that it's in the same units as a cost.
fn Tally.covariance(self, other: Tally, products: Int) -> F64 {
  F64(products) - F64(@sum) * F64(other.sum) / F64(@count)
}

// The square is one block or four.
pub fn Tally.of(picture: Plane, square: Rect) -> Tally {
  if not picture.area.covers(square) { return Tally.of(picture.crop(square), square) }
  stride = picture.area.width()
  if square.width() == block { return tally_block(picture.from(square), stride) }
  total(map_quarters(square, quarter => tally_block(picture.from(quarter), stride)))
}

pub fn total(tallies: [Tally; 4]) -> Tally {
  tallies[0].plus(tallies[1]).plus(tallies[2]).plus(tallies[3])
}

simd fn tally_block(pixels: [u8], stride: Size) -> Tally {
  require (block - 1) * stride + block <= pixels.size

  simd512.enable()
  var lightest = [u8(255); 2 * block], darkest = [u8(0); 2 * block]
  var sums = [i32(0); block / 2], products = [i32(0); block / 2]
  for y in 0..block / 2 {
    rows = costs.side_by_side(pixels, pixels[block / 2 * stride..], y * stride)
    var centered = [i8(0); 2 * block]
    for k in 0..2 * block {
      (lightest[k], darkest[k]) = (min(lightest[k], rows[k]), max(darkest[k], rows[k]))
      centered[k] = i8.wrap(rows[k] ^ 128)
    }

    costs.add_products(edit sums, rows, [i8(1); 2 * block])
    costs.add_products(edit products, rows, centered)
  }

  // A block has too few pixels for these to wrap.
  var sum = i32(0), product = i32(0), least = u8(255), most = u8(0)
  for k in 0..block / 2 { (sum, product) = (sum +% sums[k], product +% products[k]) }
  for k in 0..2 * block {
    (least, most) = (min(least, lightest[k]), max(most, darkest[k]))
  }

  squares = Int(product) + 128 * Int(sum)
  Tally { count: block * block, sum, squares, lightest: least, darkest: most }
}

// Returns the four blocks of a square, row by row.
fn quarters_of(square: Rect) -> [Rect; 4] {
  require square.width() == 2 * block, square.height() == 2 * block

  (left, top) = (square.left, square.top)
  [
    Rect.sized(left, top, block, block),
    Rect.sized(left + block, top, block, block),
    Rect.sized(left, top + block, block, block),
    Rect.sized(left + block, top + block, block, block),
  ]
}

pub fn map_quarters<T: Plain>(square: Rect, f: fn(Rect) -> T) -> [T; 4] {
  [first, second, third, fourth] = quarters_of(square)
  [f(first), f(second), f(third), f(fourth)]
}

simd fn has_contrast(picture: Plane) -> Bool {
  var lightest = u8(255), darkest = u8(0)
  for pixel in picture.pixels {
    (lightest, darkest) = (min(lightest, pixel), max(darkest, pixel))
  }

  Tally { lightest, darkest }.has_contrast()
}

// Tries every shift of up to `reach` pixels, and refines the best to a fraction of a pixel. The
// square is one block or four. In the `boxes`, the scan's ink counts only where the approved square
// has as much.
pub fn find(
  approved: Plane,
  scan: Plane,
  square: Rect,
  reach: Int,
  boxes: [Rect] = [],
  least_correlation: F64 = usual_correlation,
) -> Finding {
  require square.width() == square.height(), square.width() % block == 0, reach >= 1

  patch = approved.crop(square)
  if not has_contrast(patch) { return :blank }
  window = scan.crop(square.grown(reach))
  ceiling = ceiling_over(square, approved, boxes)
  shifts = Costs.capped(patch, ceiling, window, reach)
  (x, y) = shifts.best()
  fitted = capped(window.crop(square.moved(x, y)), ceiling)
  (ours, theirs) = (Tally.of(patch, square), Tally.of(fitted, fitted.area))
  if match_at(square, shifts, x, y, ours, theirs, least_correlation) is some(best) {
    return :found(best)
  }

  if has_contrast(window)
      and has_contrast(capped(window, ceiling_over(window.area, approved, boxes))) {
    :unlike
  } else {
    :erased
  }
}

// Whether `find_two` and `find_with_quarters` can look for this square. They give what `find` does,
// many times faster.
pub fn is_ordinary(approved: Plane, scan: Plane, square: Rect, reach: Int, boxes: [Rect]) -> Bool {
  window = square.grown(reach)
  reach >= costs.least_fast_reach
    and approved.area.covers(square)
    and scan.area.covers(window)
    and boxes.all(box => box.overlap(window) is none)
}

// Finds two squares of one block each.
pub fn find_two(approved: Plane, scan: Plane, squares: [Rect; 2], reach: Int) -> [Finding; 2] {
  tallies = [Tally.of(approved, squares[0]), Tally.of(approved, squares[1])]
  (first, second) = costs_of_two(approved, scan, squares, tallies, reach)
  [judge(scan, squares[0], tallies[0], first), judge(scan, squares[1], tallies[1], second)]
}

// Finds a square of four blocks, whose `tallies` are known, and if asked each of those too.
// That takes little longer, since the square's costs are the sum of theirs.
pub fn find_with_quarters(
  approved: Plane,
  scan: Plane,
  square: Rect,
  tallies: [Tally; 4],
  reach: Int,
  wants_quarters: Bool,
) -> (Finding, [Finding; 4]) {
  var findings = [Finding.blank; 4]
  quarters = quarters_of(square)
  var (first, second) = costs_of_two(approved, scan, quarters[..2], tallies[..2], reach)
  (third, fourth) = costs_of_two(approved, scan, quarters[2..], tallies[2..], reach)
  if wants_quarters {
    findings = [
      judge(scan, quarters[0], tallies[0], first),
      judge(scan, quarters[1], tallies[1], second),
      judge(scan, quarters[2], tallies[2], third),
      judge(scan, quarters[3], tallies[3], fourth),
    ]
  }

  first.add(second)
  first.add(third)
  first.add(fourth)
  (judge(scan, square, total(tallies), first), findings)
}

fn costs_of_two(
  approved: Plane,
  scan: Plane,
  squares: [Rect],
  tallies: [Tally],
  reach: Int,
) -> (Costs, Costs) {
  first = Block { area: squares[0], squares: tallies[0].squares }
  second = Block { area: squares[1], squares: tallies[1].squares }
  Costs.of_two(approved, scan, first, second, reach)
}

fn judge(scan: Plane, square: Rect, ours: Tally, shifts: Costs) -> Finding {
  if not ours.has_contrast() { return :blank }
  (x, y) = shifts.best()
  theirs = Tally.of(scan, square.moved(x, y))
  if match_at(square, shifts, x, y, ours, theirs, usual_correlation) is some(best) {
    return :found(best)
  }

  if theirs.has_contrast() or has_contrast(scan.crop(square.grown(shifts.reach))) {
    :unlike
  } else {
    :erased
  }
}

// Returns none unless the square is like the scan at its best shift, which is (`x`, `y`).
fn match_at(
  square: Rect,
  shifts: Costs,
  x: Int,
  y: Int,
  patch: Tally,
  fitted: Tally,
  least_correlation: F64,
) -> Match? {
  cost = shifts.at(x, y)
  (ours, theirs) =
    (patch.covariance(patch, patch.squares), fitted.covariance(fitted, fitted.squares))
  shared_part = patch.covariance(fitted, (patch.squares + fitted.squares - cost) / 2)
  if shared_part <= least_correlation * (ours * theirs).sqrt() { return none }

  // A shift is sure if it's inside the search, and every clearly different one fits clearly worse.
  // The margin is small enough that the end of a long line makes that much difference.
  worse = cost + cost / 8 + warp.whole((ours + theirs) / 400.0)
  var shift = Point { x: F64(x), y: F64(y) }
  var x_certainty = Certainty.guess, y_certainty = Certainty.guess
  if x.abs() < shifts.reach {
    (before, after) = (shifts.at(x - 1, y), shifts.at(x + 1, y))
    if shifts.spread_below(worse + handicap(shifts.reach, before, cost, after), x, y).0 < 2 {
      shift.x += lowest_point(before, cost, after)
      x_certainty = certainty(before, cost, after)
    }
  }

  if y.abs() < shifts.reach {
    (before, after) = (shifts.at(x, y - 1), shifts.at(x, y + 1))
    if shifts.spread_below(worse + handicap(shifts.reach, before, cost, after), x, y).1 < 2 {
      shift.y += lowest_point(before, cost, after)
      y_certainty = certainty(before, cost, after)
    }
  }

  Match { center: warp.center_of(square), shift, x_certainty, y_certainty }
}

// Being half a pixel off costs up to a third of what a whole pixel does. The right shift may be
// that far off, while one that's a dot farther along a row of dots falls on a pixel. A wide search
// isn't so strict, because it needs all the matches that it can get, and its wrong ones are
// outvoted.
fn handicap(reach: Int, before: Int, middle: Int, after: Int) -> Int {
  if reach > near_reach { 0 } else { (before + after - 2 * middle) / 6 }
}

fn certainty(before: Int, middle: Int, after: Int) -> Certainty {
  if (before + after) / 2 - middle >= least_firmness { :firm } else { :weak }
}

// Finds a square that may have been written on.
pub fn find_signed(
  approved: Plane,
  scan: Plane,
  square: Rect,
  reach: Int,
  boxes: [Rect],
) -> Finding {
  // Only a clean square shows where a line ends, since the other search ignores ink that runs on.
  if find(approved, scan, square, reach, least_correlation: least_clean_correlation)
      is :found(clean) {
    return :found(clean)
  }

  // A pen's stroke can pass for a printed one here, so no shift is firm.
  under_ink = find(approved, scan, square, reach, boxes)
  :found(best) = under_ink else return under_ink
  is_alike = find(approved, scan, square, reach) is :found(_)
  if is_alike { :found(best.weakened()) } else { :covered(best.weakened()) }
}

fn Match.weakened(self) -> Match {
  Match {
    ..self,
    x_certainty: if @x_certainty == :firm { :weak } else { @x_certainty },
    y_certainty: if @y_certainty == :firm { :weak } else { @y_certainty },
  }
}

// Returns the most ink that counts at each pixel.
fn ceiling_over(area: Rect, approved: Plane, boxes: [Rect]) -> Plane {
  var ceiling = Plane { area, pixels: List.filled(area.width() * area.height(), u8(255)) }
  for box in boxes {
    if box.overlap(area) is some(both) { ceiling.paste(approved.crop(both)) }
  }

  ceiling
}

simd fn capped(take picture: Plane, ceiling: Plane) -> Plane {
  for i, edit pixel in picture.pixels { pixel = min(pixel, ceiling.pixels[i]) }
  picture
}

// Returns where the parabola through three costs is lowest, measured from the middle one, which is
// the least of them.
pub fn lowest_point(before: Int, middle: Int, after: Int) -> F64 {
  if before == after { 0.0 } else { F64(before - after) / F64(2 * (before + after - 2 * middle)) }
}
