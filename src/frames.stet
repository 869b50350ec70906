// Print that runs beside a signature box, such as its frame.
//
// It wobbles like any other, so it has to help align the page. But a stroke in the box can pass for
// it, so it's followed only as far as a wave could have moved it.
import math { tau }
import ./difference { Tolerance }
import ./plane { Plane, Rect }
import ./sparse { SparsePlane }
import ./view { View }
import ./warp { Point }
import ./wobble { Wobble }

// A box, and the page's print within `margin` of it, less what's in any box.
pub type Frame { pub readonly box: Rect, margin: Size, print: Plane }

// Returns none if nothing is printed there.
pub fn Frame.around(box: Rect, margin: Size, page: SparsePlane, boxes: [Rect]) -> Frame? {
  var print = page.crop(box.grown(margin))
  for other in boxes {
    if other.overlap(print.area) is some(both) { print.paste(Plane.blank(both)) }
  }

  if has_ink(print) { Frame { box, margin, print } } else { none }
}

pub fn Frame.area(self) -> Rect { @print.area }

// Whether any pixel is dark enough to count as a difference.
simd fn has_ink(picture: Plane) -> Bool { picture.pixels.any(ink => ink >= difference.least_ink) }

// A short stretch of a box's edge, which has no thickness, and the step that leads out of the box.
data Edge { line: Rect, x: Int, y: Int }

// Cuts the box's outline into stretches, and pairs each with the one that faces it.
fn Frame.facing_edges(self) -> List<(Edge, Edge)> {
  var pairs = List<(Edge, Edge)>()
  for left in @box.left..@box.right by @margin {
    top = Rect.sized(left, @box.top, min(@margin, @box.right - left), 0)
    pairs.push(
      (Edge { line: top, x: 0, y: -1 }, Edge { line: top.moved(0, @box.height()), x: 0, y: 1 })
    )
  }

  for top in @box.top..@box.bottom by @margin {
    left = Rect.sized(@box.left, top, 0, min(@margin, @box.bottom - top))
    pairs.push(
      (Edge { line: left, x: -1, y: 0 }, Edge { line: left.moved(@box.width(), 0), x: 1, y: 0 })
    )
  }

  pairs + pairs.map(((edge, facing)) => (facing, edge))
}

// Whether there's print straight out from an edge, and farther from it than `distance`.
fn Frame.has_print_beyond(self, edge: Edge, distance: Size) -> Bool {
  Edge { line, x, y } = edge
  strip = line.moved(distance * x, distance * y).union(line.moved(@margin * x, @margin * y))
  distance < @margin and has_ink(@print.crop(strip))
}

fn Edge.outward(self, shift: Point) -> F64 { shift.x * F64(@x) + shift.y * F64(@y) }

fn Edge.inward(self, waves: Wobble) -> F64 { -@outward(waves.at(warp.center_of(@line))) }

// Returns how much farther into the box the edge is in the `followed` view than in any `blind` one.
fn Edge.drag(self, blind: View?, followed: View) -> F64 {
  first = blind else return 0.0
  place = warp.center_of(@line)
  moved = first.map.inverse().after(followed.map).apply(place)
  @outward(place.minus(moved)) + @inward(followed.wobble) - @inward(first.wobble)
}

// The slope of the highest and shortest wave that README.md allows.
const steepest_wave = 2.0 * tau / 600.0

// The error that's allowed in measuring far print, in tolerances.
const far_error = 0.6

// How many tolerances a side may move. A wave's swing from trough to crest is two, and a thin line
// is measured with some error. There's less room for that if the print is far, which is more than
// twice the tolerance from the box, since no stroke may pass for it there.
table most_swing(is_far: Bool, is_upright: Bool) -> F64 {
  false | _     => 3.0
  true  | false => 2.0 + far_error
  true  | true  => 2.0
}

// Whether waves could have put the frame where the `followed` view has it. The `blind` view was
// found without looking near the boxes.
pub fn Frame.could_have_wobbled(self, followed: View, blind: View?, tolerance: Tolerance) -> Bool {
  for (edge, facing) in @facing_edges() {
    if not @has_print_beyond(edge, 0) { continue }
    (is_far, is_upright) = (@has_print_beyond(edge, 2 * tolerance), edge.x != 0)
    limit = most_swing(is_far, is_upright) * F64(tolerance)
    if @swing_at(edge, followed.wobble) > limit { return false }
    if not is_far { continue }

    // The whole map can stretch toward a stroke too. A whole frame may move, since the blind view
    // is often off there, but it may not shrink, and a lone line may not move into the box.
    is_dragged = if not @has_print_beyond(facing, 0) {
      edge.drag(blind, followed) > limit
    } else if is_upright {
      edge.drag(blind, followed) + facing.drag(blind, followed) > limit
    } else {
      most_squeeze = steepest_wave * F64(@box.height() + @margin) + far_error * F64(tolerance)
      edge.inward(followed.wobble) + facing.inward(followed.wobble) > most_squeeze
    }

    if is_dragged { return false }
  }

  true
}

// Returns how far an edge has moved from the rest of its row. For the top or the bottom, it's also
// compared with the other, and with the rows around them.
fn Frame.swing_at(self, edge: Edge, waves: Wobble) -> F64 {
  place = warp.center_of(edge.line)
  var others = waves.along_row(place.y), most = 0.0
  if edge.y != 0 { others += waves.down_column(place.x, @box.top, @box.bottom) }
  own = waves.at(place)
  for shift in others { most = max(most, edge.outward(shift.minus(own)).abs()) }
  most
}
