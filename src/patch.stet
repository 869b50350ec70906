// Finds how far a small square of the approved page has moved in the scan.
import ./plane { Plane, Rect }
import ./warp { Point }

// A square with less contrast than this is blank. It's low because shrinking makes text pale.
const least_contrast = 16

// The least correlation of a square with its own scan. Unrelated text seldom reaches it.
const usual_correlation = 0.8

// With less than this, a square in a signature box may have handwriting in it.
const least_clean_correlation = 0.95

// How much a pixel's move has to cost for a shift to be firm. The end of a ruled line costs less,
// and the stem of a letter several times as much.
const least_firmness = 60_000

// How well one part of a shift is known. A ruled line only shows a move across it, and a row of
// dots fits in many places, so a part may be a mere guess. A weak one rests on so little ink, such
// as the end of a line, that a small change could fake it.
pub type Certainty = guess | weak | firm

// The center of a square, and how far it moved.
pub data Match { center: Point, shift: Point, x_certainty: Certainty, y_certainty: Certainty }

pub fn Match.destination(self) -> Point { @center.plus(@shift) }

pub type Finding =
  | blank           // The approved square has no ink.
  | erased          // The scan has no ink near it.
  | unlike          // Both have ink, but nothing fits.
  | covered(Match)  // Its ink is there, but under so much more that it could be another page's.
  | found(Match)

pub fn Finding.best_match(self) -> Match? {
  if self is :found(best) | :covered(best) { best } else { none }
}

pub simd fn has_ink(picture: Plane) -> Bool {
  var lightest = u8(255), darkest = u8(0)
  for pixel in picture.pixels {
    (lightest, darkest) = (min(lightest, pixel), max(darkest, pixel))
  }

  Int(darkest) - Int(lightest) >= least_contrast
}

// Tries every shift of up to `reach` pixels, and refines the best to a fraction of a pixel. The
// square's side has to be a multiple of 32. In the `boxes`, the scan's ink counts only where the
// approved square has as much.
pub fn find(
  approved: Plane,
  scan: Plane,
  square: Rect,
  reach: Int,
  boxes: [Rect] = [],
  least_correlation: F64 = usual_correlation,
) -> Finding {
  require square.width() == square.height(), square.width() % block == 0, reach >= 1

  patch = approved.crop(square)
  if not has_ink(patch) { return :blank }
  window = scan.crop(square.grown(reach))
  if not has_ink(window) { return :erased }

  ceiling = ceiling_over(square, approved, boxes)
  costs = Costs.of(patch, ceiling, window, reach)
  (x, y) = costs.best()
  cost = costs.at(x, y)
  place = Rect.sized(square.left + x, square.top + y, square.width(), square.width())
  fitted = capped(window.crop(place), ceiling)
  (ours, theirs) =
    (covariance(patch.pixels, patch.pixels), covariance(fitted.pixels, fitted.pixels))
  if covariance(patch.pixels, fitted.pixels) <= least_correlation * (ours * theirs).sqrt() {
    is_inked = has_ink(capped(window, ceiling_over(window.area, approved, boxes)))
    return if is_inked { :unlike } else { :erased }
  }

  // A shift is sure if it's inside the search, and every clearly different one fits clearly worse.
  // The margin is small enough that the end of a long line makes that much difference.
  worse = cost + cost / 8 + warp.whole((ours + theirs) / 400.0)
  is_x_sure = x.abs() < reach and not costs.any_below(worse, (other, _) => (other - x).abs() >= 2)
  is_y_sure = y.abs() < reach and not costs.any_below(worse, (_, other) => (other - y).abs() >= 2)

  var shift = Point { x: F64(x), y: F64(y) }
  var x_certainty = Certainty.guess, y_certainty = Certainty.guess
  if is_x_sure {
    (before, after) = (costs.at(x - 1, y), costs.at(x + 1, y))
    shift.x += lowest_point(before, cost, after)
    x_certainty = certainty(before, cost, after)
  }

  if is_y_sure {
    (before, after) = (costs.at(x, y - 1), costs.at(x, y + 1))
    shift.y += lowest_point(before, cost, after)
    y_certainty = certainty(before, cost, after)
  }

  :found(Match { center: warp.center_of(square), shift, x_certainty, y_certainty })
}

fn certainty(before: Int, middle: Int, after: Int) -> Certainty {
  if (before + after) / 2 - middle >= least_firmness { :firm } else { :weak }
}

// Finds a square that may have been written on.
pub fn find_signed(
  approved: Plane,
  scan: Plane,
  square: Rect,
  reach: Int,
  boxes: [Rect],
) -> Finding {
  // Only a clean square shows where a line ends, since the other search ignores ink that runs on.
  if find(approved, scan, square, reach, least_correlation: least_clean_correlation)
      is :found(clean) {
    return :found(clean)
  }

  // A pen's stroke can pass for a printed one here, so no shift is firm.
  under_ink = find(approved, scan, square, reach, boxes)
  :found(best) = under_ink else return under_ink
  is_alike = find(approved, scan, square, reach) is :found(_)
  if is_alike { :found(best.weakened()) } else { :covered(best.weakened()) }
}

fn Match.weakened(self) -> Match {
  Match {
    ..self,
    x_certainty: if @x_certainty == :firm { :weak } else { @x_certainty },
    y_certainty: if @y_certainty == :firm { :weak } else { @y_certainty },
  }
}

// Returns the most ink that counts at each pixel.
fn ceiling_over(area: Rect, approved: Plane, boxes: [Rect]) -> Plane {
  var ceiling = Plane { area, pixels: List.filled(area.width() * area.height(), u8(255)) }
  for box in boxes {
    if box.overlap(area) is some(both) { ceiling.paste(approved.crop(both)) }
  }

  ceiling
}

simd fn capped(take picture: Plane, ceiling: Plane) -> Plane {
  for i, edit pixel in picture.pixels { pixel = min(pixel, ceiling.pixels[i]) }
  picture
}

// Returns where the parabola through three costs is lowest, measured from the middle one, which is
// the least of them.
fn lowest_point(before: Int, middle: Int, after: Int) -> F64 {
  if before == after { 0.0 } else { F64(before - after) / F64(2 * (before + after - 2 * middle)) }
}

// The sum of squared differences for each shift, row by row.
type Costs { reach: Int, sums: List<Int> }

fn Costs.of(patch: Plane, ceiling: Plane, window: Plane, reach: Int) -> Costs {
  count = 2 * reach + 1
  var sums = List.filled(count * count, 0)
  stride = window.area.width()
  for top in 0..patch.area.height() by block {
    for left in 0..patch.area.width() by block {
      piece = patch.crop(Rect.sized(patch.area.left + left, patch.area.top + top, block, block))
      most = ceiling.crop(piece.area)
      for y in 0..count {
        add_costs(
          piece.pixels,
          most.pixels,
          window.pixels[(top + y) * stride + left..],
          stride,
          edit sums.chunk(y, count),
        )
      }
    }
  }

  Costs { reach, sums }
}

fn Costs.at(self, x: Int, y: Int) -> Int { @sums[(y + @reach) * (2 * @reach + 1) + x + @reach] }

// A tie goes to the shortest shift.
fn Costs.best(self) -> (Int, Int) {
  var best_x = 0, best_y = 0
  for y in -@reach..=@reach {
    for x in -@reach..=@reach {
      if (@at(x, y), x * x + y * y) < (@at(best_x, best_y), best_x * best_x + best_y * best_y) {
        (best_x, best_y) = (x, y)
      }
    }
  }

  (best_x, best_y)
}

fn Costs.any_below(self, limit: Int, is_rival: fn(Int, Int) -> Bool) -> Bool {
  for y in -@reach..=@reach {
    for x in -@reach..=@reach {
      if @at(x, y) < limit and is_rival(x, y) { return true }
    }
  }

  false
}

// The side of the squares that the vector code compares. A row of one is an AVX2 vector.
const block = 32

// Adds to `sums[x]` the cost of laying a block on the window at column x. A block's cost is at most
// 32 * 32 * 255 * 255, so it can't wrap.
simd fn add_costs(piece: [u8], ceiling: [u8], window: [u8], stride: Int, edit sums: [Int]) {
  require piece.size == block * block, ceiling.size == block * block

  for x in 0..sums.size {
    var sum = i32(0)
    for y in 0..block {
      (ours, theirs) = (piece.chunk(y, block), window[y * stride + x..][..block])
      most = ceiling.chunk(y, block)
      for k in 0..block {
        gap = i32(i16(ours[k]) - i16(min(theirs[k], most[k])))
        sum = sum +% gap * gap
      }
    }

    sums[x] += sum
  }
}

// This is a sum over the pixels, and not a mean, so that it's in the same units as a cost.
simd fn covariance(first: [u8], second: [u8]) -> F64 {
  require first.size == second.size, first.size <= 1 << 16

  var first_sum = u32(0), second_sum = u32(0), products = u32(0)
  for i in 0..first.size {
    (first_sum, second_sum) = (first_sum +% u32(first[i]), second_sum +% u32(second[i]))
    products = products +% u32(first[i]) * u32(second[i])
  }

  F64(products) - F64(first_sum) * F64(second_sum) / F64(first.size)
}
