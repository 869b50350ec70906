// Rectangles, and the pictures that every other module works on.

// The pixels from `left` and `top` up to, but not including, `right` and `bottom`.
pub data Rect { left: Int, top: Int, right: Int, bottom: Int } where left <= right, top <= bottom

pub fn Rect.sized(left: Int, top: Int, width: Size, height: Size) -> Rect {
  Rect { left, top, right: left + width, bottom: top + height }
}

pub fn Rect.width(self) -> Int { @right - @left }
pub fn Rect.height(self) -> Int { @bottom - @top }
pub fn Rect.long_side(self) -> Int { max(@width(), @height()) }
pub fn Rect.short_side(self) -> Int { min(@width(), @height()) }
pub fn Rect.has(self, x: Int, y: Int) -> Bool { @left <= x < @right and @top <= y < @bottom }

pub fn Rect.covers(self, other: Rect) -> Bool {
  @left <= other.left and other.right <= @right and @top <= other.top and other.bottom <= @bottom
}

pub fn Rect.moved(self, across: Int, down: Int) -> Rect {
  Rect { left: @left + across, top: @top + down, right: @right + across, bottom: @bottom + down }
}

pub fn Rect.grown(self, margin: Size) -> Rect {
  Rect {
    left: @left - margin,
    top: @top - margin,
    right: @right + margin,
    bottom: @bottom + margin,
  }
}

// Returns the smallest rectangle that covers both.
pub fn Rect.union(self, other: Rect) -> Rect {
  Rect {
    left: min(@left, other.left),
    top: min(@top, other.top),
    right: max(@right, other.right),
    bottom: max(@bottom, other.bottom),
  }
}

// Returns the pixels that are in both, or none if there aren't any.
pub fn Rect.overlap(self, other: Rect) -> Rect? {
  (left, right) = (max(@left, other.left), min(@right, other.right))
  (top, bottom) = (max(@top, other.top), min(@bottom, other.bottom))
  if left < right and top < bottom { Rect { left, top, right, bottom } } else { none }
}

// A byte for each pixel of an area, row by row. In a picture it's the darkness, from 0 for paper to
// 255 for black. A plane keeps its coordinates when it's cropped, and is 0 outside its area.
pub data Plane { area: Rect, pixels: List<u8> } where pixels.size == area.width() * area.height()

pub fn Plane.blank(area: Rect) -> Plane {
  Plane { area, pixels: List.filled(area.width() * area.height(), u8(0)) }
}

pub fn Plane.index(self, x: Int, y: Int) -> Int {
  (y - @area.top) * @area.width() + (x - @area.left)
}

pub fn Plane.at(self, x: Int, y: Int) -> u8 {
  if @area.has(x, y) { @pixels[@index(x, y)] } else { 0 }
}

pub fn Plane.set(edit self, x: Int, y: Int, value: u8) {
  require @area.has(x, y)

  @pixels[@index(x, y)] = value
}

pub fn Plane.row(self, y: Int) -> [u8] {
  require @area.top <= y < @area.bottom

  @pixels.chunk(y - @area.top, @area.width())
}

// Returns the pixels from the top left corner of `part` on, to the end of the plane.
pub fn Plane.from(self, part: Rect) -> [u8] {
  require @area.covers(part)

  @pixels[@index(part.left, part.top)..]
}

// Copies in the pixels of `source`, wherever the two overlap.
pub fn Plane.paste(edit self, source: Plane) {
  claim @area == old @area
  claim every x: Int, y: Int {
    @at(x, y)
      == if @area.has(x, y) and source.area.has(x, y) {
        source.at(x, y)
      } else {
        (old self).at(x, y)
      }
  }

  both = @area.overlap(source.area) else return
  for row in both.top..both.bottom {
    invariant every x: Int, y: Int {
      @at(x, y) == if both.has(x, y) and y < row { source.at(x, y) } else { (old self).at(x, y) }
    }

    @paste_run(source, both.left, both.right, row)
  }
}

fn Plane.paste_run(edit self, source: Plane, left: Int, right: Int, row: Int) {
  require @area.has(left, row), source.area.has(left, row)
  require left <= right, right <= @area.right, right <= source.area.right
  claim @area == old @area
  claim every x: Int, y: Int {
    @at(x, y) == if y == row and left <= x < right { source.at(x, y) } else { (old self).at(x, y) }
  }

  (to, from) = (@index(left, row), source.index(left, row))
  @pixels[to..to + right - left].copy_from(source.pixels[from..from + right - left])

  // The run is one stretch of the list, which no other row shares.
  prove every x: Int, y: Int {
    if @area.has(x, y) {
      (to <= @index(x, y) < to + right - left) == (y == row and left <= x < right)
    }
  }
}

// The new area may reach beyond the old one.
pub fn Plane.crop(self, area: Rect) -> Plane {
  claim result.area == area
  claim every x: Int, y: Int {
    result.at(x, y) == if area.has(x, y) { @at(x, y) } else { 0 }
  }

  var cropped = Plane.blank(area)
  cropped.paste(self)
  cropped
}

// Averages each square of `factor` pixels a side, counted from the plane's top left corner. The
// result's corner is at (0, 0).
pub fn Plane.shrunk(self, factor: Int) -> Plane {
  require factor >= 1

  (width, height) = (@area.width().ceil_div(factor), @area.height().ceil_div(factor))
  var small = Plane.blank(Rect.sized(0, 0, width, height))
  if width == 0 { return small }
  small.pixels.parallel_chunks(width, (start, edit row) => {
    top = @area.top + start / width * factor
    var sums = List.filled(width * factor, u32(0))
    for y in top..min(top + factor, @area.bottom) { add_row(edit sums, @row(y)) }
    average_columns(sums, factor, edit row)
  })

  small
}

simd fn add_row(edit sums: [u32], row: [u8]) {
  require row.size <= sums.size

  for x in 0..row.size { sums[x] += u32(row[x]) }
}

fn average_columns(sums: [u32], factor: Int, edit row: [u8]) {
  count = factor * factor
  for x in 0..row.size {
    var sum = count / 2
    for column in sums.chunk(x, factor) { sum += column }
    row[x] = u8(sum / count)
  }
}

// Spreads each pixel over its neighbors, with the weights 1, 2, 1 both across and down.
pub fn Plane.blurred(self) -> Plane {
  var soft = Plane.blank(@area)
  if @area.width() == 0 { return soft }
  padded = @crop(@area.grown(1))
  soft.pixels.parallel_chunks(@area.width(), (start, edit row) => {
    y = @area.top + start / row.size
    blur_row(padded.row(y - 1), padded.row(y), padded.row(y + 1), edit row)
  })

  soft
}

// The three rows each have a pixel to spare at both ends.
pub simd fn blur_row(above: [u8], middle: [u8], below: [u8], edit row: [u8]) {
  require above.size == row.size + 2, middle.size == row.size + 2, below.size == row.size + 2

  for x in 0..row.size {
    row[x] = u8((weigh(above, x) + 2 * weigh(middle, x) + weigh(below, x) + 8) / 16)
  }
}

inline fn weigh(row: [u8], x: Size) -> u16 {
  require x + 2 < row.size

  u16(row[x]) + 2 * u16(row[x + 1]) + u16(row[x + 2])
}
