// Maps from the approved page to the scan.
//
// The pixel (x, y) covers the square from the point (x, y) to the point (x + 1, y + 1). So
// shrinking a picture just divides its points by the factor.
import ./plane { Rect }

pub data Point { x: F64, y: F64 }

pub const origin = Point { x: 0.0, y: 0.0 }

pub fn Point.plus(self, other: Point) -> Point { Point { x: @x + other.x, y: @y + other.y } }
pub fn Point.minus(self, other: Point) -> Point { Point { x: @x - other.x, y: @y - other.y } }
pub fn Point.times(self, factor: F64) -> Point { Point { x: @x * factor, y: @y * factor } }
pub fn Point.length(self) -> F64 { (@x * @x + @y * @y).sqrt() }

pub fn center_of(area: Rect) -> Point {
  Point { x: F64(area.left + area.right) / 2.0, y: F64(area.top + area.bottom) / 2.0 }
}

// Where a step across goes, where a step down goes, and where the origin goes.
pub data Affine { across: Point, down: Point, offset: Point }

pub fn Affine.scaling(factor: F64) -> Affine {
  Affine { across: Point { x: factor, y: 0.0 }, down: Point { x: 0.0, y: factor }, offset: origin }
}

pub const identity = Affine.scaling(1.0)

// Returns the map that only turns and scales, and that takes `from` to `to`.
pub fn Affine.similarity(across: Point, from: Point, to: Point) -> Affine {
  turned = Affine { across, down: Point { x: -across.y, y: across.x }, offset: origin }
  Affine { ..turned, offset: to.minus(turned.apply(from)) }
}

fn Affine.step(self, by: Point) -> Point { @across.times(by.x).plus(@down.times(by.y)) }

pub fn Affine.apply(self, point: Point) -> Point { @step(point).plus(@offset) }

// Returns the map that applies `first`, and then this one.
pub fn Affine.after(self, first: Affine) -> Affine {
  Affine { across: @step(first.across), down: @step(first.down), offset: @apply(first.offset) }
}

// How differently the two maps turn, scale or shear a step of one pixel.
pub fn Affine.distance_from(self, other: Affine) -> F64 {
  max(@across.minus(other.across).length(), @down.minus(other.down).length())
}

pub fn Affine.inverse(self) -> Affine {
  determinant = @across.x * @down.y - @across.y * @down.x
  across = Point { x: @down.y, y: -@across.y }.times(1.0 / determinant)
  down = Point { x: -@down.x, y: @across.x }.times(1.0 / determinant)
  Affine { across, down, offset: across.times(-@offset.x).minus(down.times(@offset.y)) }
}

// Returns the smallest rectangle that covers where `area` goes.
pub fn Affine.bounds(self, area: Rect) -> Rect {
  var left = F64.infinity(), top = F64.infinity(), right = -F64.infinity(), bottom = -F64.infinity()
  for y in [area.top, area.bottom] {
    for x in [area.left, area.right] {
      corner = @apply(Point { x: F64(x), y: F64(y) })
      (left, right) = (min(left, corner.x), max(right, corner.x))
      (top, bottom) = (min(top, corner.y), max(bottom, corner.y))
    }
  }

  Rect {
    left: whole(left.floor()),
    top: whole(top.floor()),
    right: whole(right.ceil()),
    bottom: whole(bottom.ceil()),
  }
}

// Rounds a coordinate to the nearest whole number.
pub fn whole(coordinate: F64) -> Int {
  coordinate.round().to_int() else panic("a map isn't finite")
}
