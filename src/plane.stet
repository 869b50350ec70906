// Rectangles, and the pictures that every other module works on.
import cpu/simd512

// The pixels from `left` and `top` up to, but not including, `right` and `bottom`.
pub data Rect { left: Int, top: Int, right: Int, bottom: Int } where left <= right, top <= bottom

pub fn Rect.sized(left: Int, top: Int, width: Size, height: Size) -> Rect {
  Rect { left, top, right: left + width, bottom: top + height }
}

pub fn Rect.width(self) -> Int { @right - @left }
pub fn Rect.height(self) -> Int { @bottom - @top }
pub fn Rect.long_side(self) -> Int { max(@width(), @height()) }
pub fn Rect.short_side(self) -> Int { min(@width(), @height()) }
pub fn Rect.has(self, x: Int, y: Int) -> Bool { @left <= x < @right and @top <= y < @bottom }

pub fn Rect.covers(self, other: Rect) -> Bool {
  @left <= other.left and other.right <= @right and @top <= other.top and other.bottom <= @bottom
}

pub fn Rect.moved(self, across: Int, down: Int) -> Rect {
  Rect { left: @left + across, top: @top + down, right: @right + across, bottom: @bottom + down }
}

pub fn Rect.grown(self, margin: Size) -> Rect {
  Rect {
    left: @left - margin,
    top: @top - margin,
    right: @right + margin,
    bottom: @bottom + margin,
  }
}

// Returns the smallest rectangle that covers both.
pub fn Rect.union(self, other: Rect) -> Rect {
  Rect {
    left: min(@left, other.left),
    top: min(@top, other.top),
    right: max(@right, other.right),
    bottom: max(@bottom, other.bottom),
  }
}

pub fn Rect.joined(self, other: Rect?) -> Rect { @union(other else self) }

// Returns the pixels that are in both, or none if there aren't any.
pub fn Rect.overlap(self, other: Rect) -> Rect? {
  (left, right) = (max(@left, other.left), min(@right, other.right))
  (top, bottom) = (max(@top, other.top), min(@bottom, other.bottom))
  if left < right and top < bottom { Rect { left, top, right, bottom } } else { none }
}

// A byte for each pixel of an area, row by row. In a picture it's the darkness, from 0 for paper to
// 255 for black. A plane keeps its coordinates when it's cropped, and is 0 outside its area.
pub data Plane { area: Rect, pixels: List<u8> } where pixels.size == area.width() * area.height()

pub fn Plane.blank(area: Rect) -> Plane {
  Plane { area, pixels: List.filled(area.width() * area.height(), u8(0)) }
}

pub fn Plane.index(self, x: Int, y: Int) -> Int {
  (y - @area.top) * @area.width() + (x - @area.left)
}

pub fn Plane.at(self, x: Int, y: Int) -> u8 {
  if @area.has(x, y) { @pixels[@index(x, y)] } else { 0 }
}

// The same for claims, whose coordinates have no limit.
pub spec fn Plane.shade(self, x: Int, y: Int) -> u8 {
  if @area.left <= x < @area.right and @area.top <= y < @area.bottom { @at(x, y) } else { 0 }
}

pub spec fn Plane.is_crop_of(self, whole: Plane) -> Bool {
  every x: Int, y: Int {
    if @area.has(x, y) { @at(x, y) == whole.at(x, y) }
  }
}

// Whether the parts have every pixel that's as dark as `least`.
pub spec fn Plane.is_inked_only_in(self, parts: [Rect], least: u8) -> Bool {
  every x: Int, y: Int {
    if @at(x, y) >= least { parts.any(part => part.has(x, y)) }
  }
}

pub fn Plane.set(edit self, x: Int, y: Int, value: u8) {
  require @area.has(x, y)

  @pixels[@index(x, y)] = value
}

pub fn Plane.row(self, y: Int) -> [u8] {
  require @area.top <= y < @area.bottom
  claim result.size == @area.width()
  claim every i in 0..result.size { result[i] == @shade(@area.left + i, y) }

  @pixels.chunk(y - @area.top, @area.width())
}

// Returns the pixels from the top left corner of `part` on, to the end of the plane.
pub fn Plane.from(self, part: Rect) -> [u8] {
  require @area.covers(part)

  @pixels[@index(part.left, part.top)..]
}

// Copies in the pixels of `source`, wherever the two overlap.
pub fn Plane.paste(edit self, source: Plane) {
  claim @area == old @area
  claim every x: Int, y: Int {
    @at(x, y)
      == if @area.has(x, y) and source.area.has(x, y) {
        source.at(x, y)
      } else {
        (old self).at(x, y)
      }
  }

  both = @area.overlap(source.area) else return
  for row in both.top..both.bottom {
    invariant every x: Int, y: Int {
      @at(x, y) == if both.has(x, y) and y < row { source.at(x, y) } else { (old self).at(x, y) }
    }

    @write(both.left, row, source.row(row)[both.left - source.area.left..][..both.width()])
  }
}

// Writes pixels along a row, from (`left`, `row`) on.
pub fn Plane.write(edit self, left: Int, row: Int, pixels: [u8]) {
  require @area.has(left, row), pixels.size <= @area.right - left
  claim @area == old @area
  claim every x: Int, y: Int {
    @at(x, y)
      == if y == row and left <= x < left + pixels.size {
        pixels[x - left]
      } else {
        (old self).at(x, y)
      }
  }

  to = @index(left, row)
  @pixels[to..to + pixels.size].copy_from(pixels)

  // The run is one stretch of the list, which no other row shares.
  prove every x: Int, y: Int {
    if @area.has(x, y) {
      (to <= @index(x, y) < to + pixels.size) == (y == row and left <= x < left + pixels.size)
    }
  }
}

// The new area may reach beyond the old one.
pub fn Plane.crop(self, area: Rect) -> Plane {
  claim result.area == area
  claim every x: Int, y: Int {
    result.at(x, y) == if area.has(x, y) { @at(x, y) } else { 0 }
  }

  var cropped = Plane.blank(area)
  cropped.paste(self)
  cropped
}

// The sums down a square's columns are kept in 16 bits. No picture needs shrinking further.
pub type Factor = Int where 1 <= it <= 257

// The rows that a thread takes at a time.
const band_height = 16

pub fn Rect.shrunk(self, factor: Factor) -> Rect {
  Rect.sized(0, 0, @width().ceil_div(factor), @height().ceil_div(factor))
}

// Returns the pixels that this part of a picture falls in, once the picture is shrunk.
pub fn Rect.divided(self, factor: Factor) -> Rect {
  Rect {
    left: @left.floor_div(factor),
    top: @top.floor_div(factor),
    right: @right.ceil_div(factor),
    bottom: @bottom.ceil_div(factor),
  }
}

// Averages each square of `factor` pixels a side, counted from the plane's top left corner. The
// result's corner is at (0, 0).
pub fn Plane.shrunk(self, factor: Factor) -> Plane {
  var small = Plane.blank(@area.shrunk(factor))
  (width, small_width) = (@area.width(), small.area.width())
  if width == 0 { return small }
  small.pixels.parallel_chunks(band_height * small_width, (start, edit band) => {
    rows = @pixels.chunk_up_to(start / band_height / small_width, band_height * factor * width)
    shrink_rows(rows, width, factor, edit band)
  })

  small
}

// Shrinks whole rows of `width` pixels.
pub fn shrink_rows(rows: [u8], width: Int, factor: Factor, edit small: [u8]) {
  require width >= 1

  if factor == 1 { return small.copy_from(rows) }

  // Where a square's columns can be added in pairs, there are half as many sums to keep.
  is_paired = factor % 2 == 0 and factor <= 128
  sums_per_square = if is_paired { factor / 2 } else { factor }
  small_width = width.ceil_div(factor)
  var sums = List.filled(small_width * sums_per_square, u16(0))
  for y in 0..small.size / small_width {
    sums.fill(0)
    for row in rows.chunk_up_to(y, factor * width).chunks(width) {
      if is_paired { add_pairs(edit sums, row) } else { add_row(edit sums, row) }
    }

    edit averages = small.chunk(y, small_width)
    match factor {
      2 => average_pairs<1>(sums, edit averages)
      4 => average_pairs<2>(sums, edit averages)
      8 => average_pairs<4>(sums, edit averages)
      else => average_sums(sums, sums_per_square, u32(factor * factor), edit averages)
    }
  }
}

// A `Factor` keeps these sums from wrapping.
simd fn add_row(edit sums: [u16], row: [u8]) {
  require row.size <= sums.size

  simd512.enable()
  for x in 0..row.size { sums[x] = sums[x] +% u16(row[x]) }
}

simd fn add_pairs(edit sums: [u16], row: [u8]) {
  require row.size <= 2 * sums.size

  simd512.enable()
  for x in 0..row.size / 2 { sums[x] = sums[x] +% (u16(row[2 * x]) + u16(row[2 * x + 1])) }
  if row.size % 2 == 1 { sums[row.size / 2] += row[row.size - 1] }
}

// Each square is `pairs` pairs wide, and has so few pixels that their sum fits in 16 bits.
simd fn average_pairs<pairs>(sums: [u16], edit row: [u8]) {
  require sums.size == pairs * row.size, pairs <= 8

  simd512.enable()
  for x in 0..row.size {
    var sum = u16(2 * pairs * pairs)
    for k in 0..pairs { sum = sum +% sums[pairs * x + k] }
    row[x] = u8.wrap(sum / u16(4 * pairs * pairs))
  }
}

fn average_sums(sums: [u16], sums_per_square: Int, count: u32, edit row: [u8]) {
  for x in 0..row.size {
    var sum = count / 2
    for column in sums.chunk(x, sums_per_square) { sum += column }
    row[x] = u8(sum / count)
  }
}

// Spreads each pixel over its neighbors, with the weights 1, 2, 1 both across and down.
pub fn Plane.blurred(take self) -> Plane {
  (width, height) = (@area.width(), @area.height())
  if height == 0 { return self }

  // Each row is blurred across before it's overwritten, and waits here for the two below it.
  var above = List.filled(width, u16(0)), middle = List.filled(width, u16(0))
  var below = List.filled(width, u16(0))
  blur_across(@pixels[..width], edit middle)
  for y in 0..height {
    if y + 1 < height {
      blur_across(@pixels.chunk(y + 1, width), edit below)
    } else {
      below.fill(0)
    }

    blur_down(above, middle, below, edit @pixels.chunk(y, width))
    swap(edit above, edit middle)
    swap(edit middle, edit below)
  }

  self
}

simd fn blur_across(row: [u8], edit sums: [u16]) {
  require sums.size == row.size

  simd512.enable()
  for x in 1..row.size - 1 { sums[x] = weigh(row, x - 1) }
  for x in [0, row.size - 1] {
    middle = row.get(x) else continue
    sums[x] = u16(row.get(x - 1) else 0) + 2 * u16(middle) + u16(row.get(x + 1) else 0)
  }
}

// A sum across is at most 4 * 255, so nothing here wraps.
simd fn blur_down(above: [u16], middle: [u16], below: [u16], edit row: [u8]) {
  require above.size == row.size, middle.size == row.size, below.size == row.size

  simd512.enable()
  for x in 0..row.size {
    row[x] = u8.wrap((above[x] +% 2 *% middle[x] +% below[x] +% 8) / 16)
  }
}

// The three rows each have a pixel to spare at both ends.
pub simd fn blur_row(above: [u8], middle: [u8], below: [u8], edit row: [u8]) {
  require above.size == row.size + 2, middle.size == row.size + 2, below.size == row.size + 2

  for x in 0..row.size {
    row[x] = u8((weigh(above, x) + 2 * weigh(middle, x) + weigh(below, x) + 8) / 16)
  }
}

inline fn weigh(row: [u8], x: Size) -> u16 {
  require x + 2 < row.size

  u16(row[x]) + 2 * u16(row[x + 1]) + u16(row[x + 2])
}
