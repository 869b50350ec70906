// Maps from the approved page to the scan, and redraws the scan through them.
//
// The pixel (x, y) covers the square from the point (x, y) to the point (x + 1, y + 1). So
// shrinking a picture just divides its points by the factor.
import ./plane { Plane, Rect }

pub data Point { x: F64, y: F64 }

pub const origin = Point { x: 0.0, y: 0.0 }

pub fn Point.plus(self, other: Point) -> Point { Point { x: @x + other.x, y: @y + other.y } }
pub fn Point.minus(self, other: Point) -> Point { Point { x: @x - other.x, y: @y - other.y } }
pub fn Point.times(self, factor: F64) -> Point { Point { x: @x * factor, y: @y * factor } }
pub fn Point.length(self) -> F64 { (@x * @x + @y * @y).sqrt() }

pub fn center_of(area: Rect) -> Point {
  Point { x: F64(area.left + area.right) / 2.0, y: F64(area.top + area.bottom) / 2.0 }
}

// Where a step across goes, where a step down goes, and where the origin goes.
pub data Affine { across: Point, down: Point, offset: Point }

pub fn Affine.scaling(factor: F64) -> Affine {
  Affine { across: Point { x: factor, y: 0.0 }, down: Point { x: 0.0, y: factor }, offset: origin }
}

pub const identity = Affine.scaling(1.0)

// Returns the map that only turns and scales, and that takes `from` to `to`.
pub fn Affine.similarity(across: Point, from: Point, to: Point) -> Affine {
  turned = Affine { across, down: Point { x: -across.y, y: across.x }, offset: origin }
  Affine { ..turned, offset: to.minus(turned.apply(from)) }
}

fn Affine.step(self, by: Point) -> Point { @across.times(by.x).plus(@down.times(by.y)) }

pub fn Affine.apply(self, point: Point) -> Point { @step(point).plus(@offset) }

// Returns the map that applies `first`, and then this one.
pub fn Affine.after(self, first: Affine) -> Affine {
  Affine { across: @step(first.across), down: @step(first.down), offset: @apply(first.offset) }
}

// How differently the two maps turn, scale or shear a step of one pixel.
pub fn Affine.distance_from(self, other: Affine) -> F64 {
  max(@across.minus(other.across).length(), @down.minus(other.down).length())
}

pub fn Affine.inverse(self) -> Affine {
  determinant = @across.x * @down.y - @across.y * @down.x
  across = Point { x: @down.y, y: -@across.y }.times(1.0 / determinant)
  down = Point { x: -@down.x, y: @across.x }.times(1.0 / determinant)
  Affine { across, down, offset: across.times(-@offset.x).minus(down.times(@offset.y)) }
}

// Returns the smallest rectangle that covers where `area` goes.
pub fn Affine.bounds(self, area: Rect) -> Rect {
  var left = F64.infinity(), top = F64.infinity(), right = -F64.infinity(), bottom = -F64.infinity()
  for y in [area.top, area.bottom] {
    for x in [area.left, area.right] {
      corner = @apply(Point { x: F64(x), y: F64(y) })
      (left, right) = (min(left, corner.x), max(right, corner.x))
      (top, bottom) = (min(top, corner.y), max(bottom, corner.y))
    }
  }

  Rect {
    left: whole(left.floor()),
    top: whole(top.floor()),
    right: whole(right.ceil()),
    bottom: whole(bottom.ceil()),
  }
}

// Rounds a coordinate to the nearest whole number.
pub fn whole(coordinate: F64) -> Int {
  coordinate.round().to_int() else panic("a map isn't finite")
}

// The map is asked about one pixel in this many along a row, and is taken to be straight between.
const span = 32

// Positions in the source are in 65,536ths of a pixel.
const fraction_bits = 16

// Makes a picture of `area`, in which each pixel is read from where `source_of` puts its center.
pub fn resample(source: Plane, area: Rect, source_of: pure fn(Point) -> Point) -> Plane {
  var picture = Plane.blank(area)
  if area.width() == 0 { return picture }
  picture.pixels.parallel_chunks(area.width(), (start, edit row) => {
    y = F64(area.top + start / row.size) + 0.5
    var from = position_in(source, source_of(Point { x: F64(area.left) + 0.5, y }))
    for x in 0..row.size by span {
      to = position_in(source, source_of(Point { x: F64(area.left + x + span) + 0.5, y }))
      sample_line(source, from, to, edit row[x..min(x + span, row.size)])
      from = to
    }
  })

  picture
}

// A position, measured from the center of the source's first pixel.
data Position { x: Int, y: Int }

fn position_in(source: Plane, point: Point) -> Position {
  one = F64(1 << fraction_bits)
  Position {
    x: whole((point.x - 0.5 - F64(source.area.left)) * one),
    y: whole((point.y - 0.5 - F64(source.area.top)) * one),
  }
}

// Whether all four pixels around the position are in the picture.
fn Position.is_within(self, area: Rect) -> Bool {
  0 <= @x >> fraction_bits < area.width() - 1 and 0 <= @y >> fraction_bits < area.height() - 1
}

// Fills `out` with samples along the line, which reaches `to` after a whole span. The pixels around
// each sample are fetched one at a time, and then all are blended in vectors.
simd fn sample_line(source: Plane, from: Position, to: Position, edit out: [u8]) {
  (x_step, y_step) = ((to.x - from.x) / span, (to.y - from.y) / span)
  var upper = [u16(0); span], lower = [u16(0); span]
  if from.is_within(source.area) and to.is_within(source.area) {
    fetch_pairs(source.pixels, source.area.width(), from, x_step, y_step, edit upper, edit lower)
  } else {
    for k in 0..span {
      (column, row) =
        ((from.x + k * x_step) >> fraction_bits, (from.y + k * y_step) >> fraction_bits)
      (upper[k], lower[k]) = (pair_at(source, column, row), pair_at(source, column, row + 1))
    }
  }

  // Wrapping to 16 bits leaves just a position's fraction.
  var samples = [u8(0); span]
  for k in 0..span {
    right = u16.wrap(from.x) +% u16(k) *% u16.wrap(x_step)
    down = u16.wrap(from.y) +% u16(k) *% u16.wrap(y_step)
    samples[k] = blend(upper[k], lower[k], right >> 8, down >> 8)
  }

  out.copy_from(samples[..out.size])
}

// The whole line is within the picture, so no sum here can wrap.
inline fn fetch_pairs(
  pixels: [u8],
  width: Int,
  from: Position,
  x_step: Int,
  y_step: Int,
  edit upper: [u16; span],
  edit lower: [u16; span],
) {
  below = pixels[width..]
  var x = from.x, y = from.y
  for k in 0..span {
    at = (y >> fraction_bits) *% width +% (x >> fraction_bits)
    (upper[k], lower[k]) = (pixels.load_le16(at), below.load_le16(at))
    (x, y) = (x +% x_step, y +% y_step)
  }
}

// Returns a pixel in the low byte, and the one on its right in the high byte.
fn pair_at(source: Plane, column: Int, row: Int) -> u16 {
  (x, y) = (source.area.left + column, source.area.top + row)
  u16(source.at(x, y)) | (u16(source.at(x + 1, y)) << 8)
}

// Weighs two pairs of pixels by how far right and down the sample is, in 256ths of a pixel.
inline fn blend(upper: u16, lower: u16, right: u16, down: u16) -> u8 {
  require right < 256, down < 256

  above = (upper & 255) *% (256 - right) +% (upper >> 8) *% right
  below = (lower & 255) *% (256 - right) +% (lower >> 8) *% right
  u8.wrap((u32(above) *% u32(256 - down) +% u32(below) *% u32(down) +% (1 << 15)) >> 16)
}
