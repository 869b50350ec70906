// Measures how much of a page lies beyond the edges of its scan.
import ./plane { Rect }
import ./warp { Affine, Point }

// Every shifted or turned scan lacks a little of its page, so one part in this many may be missing.
const margin_divisor = 20

// The map takes the page to the scan as it was read.
pub data Coverage { map: Affine, scan: Rect }

// Returns how far a point of the page lies beyond the scan, in the page's pixels.
fn Coverage.beyond(self, x: F64, y: F64) -> F64 {
  point = Point { x, y }
  place = @map.apply(point)
  nearest = Point {
    x: place.x.clamp(F64(@scan.left), F64(@scan.right)),
    y: place.y.clamp(F64(@scan.top), F64(@scan.bottom)),
  }

  @map.inverse().apply(nearest).minus(point).length()
}

// Whether a part of the page is wholly in the scan, to the nearest pixel.
pub fn Coverage.shows(self, part: Rect) -> Bool {
  [part.top, part.bottom].all(y => [part.left, part.right].all(x => @beyond(F64(x), F64(y)) < 0.5))
}

// Returns the most rows and columns that are missing at the middle of one of the page's edges.
fn Coverage.shortfall(self, page: Rect, is_featureless: Bool) -> (Int, Int) {
  middle = warp.center_of(page)
  (top, bottom) = (@beyond(middle.x, F64(page.top)), @beyond(middle.x, F64(page.bottom)))
  (left, right) = (@beyond(F64(page.left), middle.y), @beyond(F64(page.right), middle.y))

  // Nothing shows where such a page lies in its scan, so all that's missing may be at one end.
  if is_featureless { return (warp.whole(top + bottom), warp.whole(left + right)) }
  (warp.whole(max(top, bottom)), warp.whole(max(left, right)))
}

pub fn Coverage.cuts_short(self, page: Rect, is_featureless: Bool) -> Bool {
  spec missing = @shortfall(page, is_featureless)
  claim result == (missing.0 > page.height() / 20 or missing.1 > page.width() / 20)

  (rows, columns) = @shortfall(page, is_featureless)
  margin_divisor * rows > page.height() or margin_divisor * columns > page.width()
}
