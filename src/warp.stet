// Maps from the approved page to the scan, and redraws the scan through them.
//
// The pixel (x, y) covers the square from the point (x, y) to the point (x + 1, y + 1). So
// shrinking a picture just divides its points by the factor.
import ./plane { Plane, Rect }

pub data Point { x: F64, y: F64 }

pub const origin = Point { x: 0.0, y: 0.0 }

pub fn Point.plus(self, other: Point) -> Point { Point { x: @x + other.x, y: @y + other.y } }
pub fn Point.minus(self, other: Point) -> Point { Point { x: @x - other.x, y: @y - other.y } }
pub fn Point.times(self, factor: F64) -> Point { Point { x: @x * factor, y: @y * factor } }
pub fn Point.length(self) -> F64 { (@x * @x + @y * @y).sqrt() }

pub fn center_of(area: Rect) -> Point {
  Point { x: F64(area.left + area.right) / 2.0, y: F64(area.top + area.bottom) / 2.0 }
}

// Where a step across goes, where a step down goes, and where the origin goes.
pub data Affine { across: Point, down: Point, offset: Point }

pub fn Affine.scaling(factor: F64) -> Affine {
  Affine { across: Point { x: factor, y: 0.0 }, down: Point { x: 0.0, y: factor }, offset: origin }
}

pub const identity = Affine.scaling(1.0)

// Returns the map that only turns and scales, and that takes `from` to `to`.
pub fn Affine.similarity(across: Point, from: Point, to: Point) -> Affine {
  turned = Affine { across, down: Point { x: -across.y, y: across.x }, offset: origin }
  Affine { ..turned, offset: to.minus(turned.apply(from)) }
}

fn Affine.step(self, by: Point) -> Point { @across.times(by.x).plus(@down.times(by.y)) }

pub fn Affine.apply(self, point: Point) -> Point { @step(point).plus(@offset) }

// Returns the map that applies `first`, and then this one.
pub fn Affine.after(self, first: Affine) -> Affine {
  Affine { across: @step(first.across), down: @step(first.down), offset: @apply(first.offset) }
}

// How differently the two maps turn, scale or shear a step of one pixel.
pub fn Affine.distance_from(self, other: Affine) -> F64 {
  max(@across.minus(other.across).length(), @down.minus(other.down).length())
}

pub fn Affine.inverse(self) -> Affine {
  determinant = @across.x * @down.y - @across.y * @down.x
  across = Point { x: @down.y, y: -@across.y }.times(1.0 / determinant)
  down = Point { x: -@down.x, y: @across.x }.times(1.0 / determinant)
  Affine { across, down, offset: across.times(-@offset.x).minus(down.times(@offset.y)) }
}

// Returns the smallest rectangle that covers where `area` goes.
pub fn Affine.bounds(self, area: Rect) -> Rect {
  var left = F64.infinity(), top = F64.infinity(), right = -F64.infinity(), bottom = -F64.infinity()
  for y in [area.top, area.bottom] {
    for x in [area.left, area.right] {
      corner = @apply(Point { x: F64(x), y: F64(y) })
      (left, right) = (min(left, corner.x), max(right, corner.x))
      (top, bottom) = (min(top, corner.y), max(bottom, corner.y))
    }
  }

  Rect {
    left: whole(left.floor()),
    top: whole(top.floor()),
    right: whole(right.ceil()),
    bottom: whole(bottom.ceil()),
  }
}

// Rounds a coordinate to the nearest whole number.
pub fn whole(coordinate: F64) -> Int {
  coordinate.round().to_int() else panic("a map isn't finite")
}

// The map is asked about one pixel in this many along a row, and is taken to be straight between.
const span = 32

// Positions in the source are in 65,536ths of a pixel.
const fraction_bits = 16

// Makes a picture of `area`, in which each pixel is read from where `source_of` puts its center.
pub fn resample(source: Plane, area: Rect, source_of: pure fn(Point) -> Point) -> Plane {
  var picture = Plane.blank(area)
  if area.width() == 0 { return picture }
  picture.pixels.parallel_chunks(area.width(), (start, edit row) => {
    y = F64(area.top + start / row.size) + 0.5
    var from = position_in(source, source_of(Point { x: F64(area.left) + 0.5, y }))
    for x in 0..row.size by span {
      to = position_in(source, source_of(Point { x: F64(area.left + x + span) + 0.5, y }))
      sample_line(source, from, to, edit row[x..min(x + span, row.size)])
      from = to
    }
  })

  picture
}

// A position, measured from the center of the source's first pixel.
data Position { x: Int, y: Int }

fn position_in(source: Plane, point: Point) -> Position {
  one = F64(1 << fraction_bits)
  Position {
    x: whole((point.x - 0.5 - F64(source.area.left)) * one),
    y: whole((point.y - 0.5 - F64(source.area.top)) * one),
  }
}

// Whether all four pixels around the position are in the picture.
fn Position.is_within(self, area: Rect) -> Bool {
  0 <= @x >> fraction_bits < area.width() - 1 and 0 <= @y >> fraction_bits < area.height() - 1
}

// Fills `out` with samples along the line, which reaches `to` after a whole span.
fn sample_line(source: Plane, from: Position, to: Position, edit out: [u8]) {
  (x_step, y_step) = ((to.x - from.x) / span, (to.y - from.y) / span)
  var x = from.x, y = from.y
  width = source.area.width()
  is_inside = from.is_within(source.area) and to.is_within(source.area)
  for edit pixel in out {
    (column, row) = (x >> fraction_bits, y >> fraction_bits)
    if is_inside {
      at = row * width + column
      pixel = blend(source.pixels.load_le16(at), source.pixels.load_le16(at + width), x, y)
    } else {
      pixel = blend(pair_at(source, column, row), pair_at(source, column, row + 1), x, y)
    }

    (x, y) = (x + x_step, y + y_step)
  }
}

// Returns a pixel in the low byte, and the one on its right in the high byte.
fn pair_at(source: Plane, column: Int, row: Int) -> u16 {
  (x, y) = (source.area.left + column, source.area.top + row)
  u16(source.at(x, y)) | (u16(source.at(x + 1, y)) << 8)
}

// Weighs two pairs of pixels by how near the position is to each.
inline fn blend(upper: u16, lower: u16, x: Int, y: Int) -> u8 {
  (right, down) = ((x >> (fraction_bits - 8)) & 255, (y >> (fraction_bits - 8)) & 255)
  above = Int(upper & 255) * (256 - right) + Int(upper >> 8) * right
  below = Int(lower & 255) * (256 - right) + Int(lower >> 8) * right
  u8.wrap((above * (256 - down) + below * down + (1 << 15)) >> 16)
}
