// Redraws a picture through a map. Only the parts that are asked for are drawn, and a pixel is the
// same whichever part it's drawn in.
import cpu/simd512
import ./plane { Plane, Rect }
import ./raster
import ./warp { Affine, Point }
import ./wobble { Wobble }

// Each pixel of `area` is read from where the wobble and then the map put its center. Like a plane,
// a view is 0 outside its area.
pub data View { area: Rect, map: Affine, wobble: Wobble = Wobble.still() }

// The map is asked about one pixel in this many along a row, and is taken to be straight between.
const span = 32

// Positions in the source are in 65,536ths of a pixel.
const fraction_bits = 16

// The rows that a thread takes at a time.
const band_height = 128

// How far ahead the source is fetched into the cache.
const prefetch_rows = 6

// Returns a rectangle for each part of the source, outside which no pixel is drawn from that part.
pub fn View.places_of(self, parts: [Rect]) -> List<Rect> {
  // A sample reads the pixels on both sides of it, and its position is rounded.
  (inverse, wobble) = (@map.inverse(), @wobble.reach())
  parts.map(part => inverse.bounds(part.grown(1)).grown(wobble))
}

// Returns a rectangle of the source that covers where a part of the view lies.
pub fn View.source_of(self, part: Rect) -> Rect { @map.bounds(part.grown(@wobble.reach())) }

// Draws a part of the view. To save a copy it returns whole spans, which may reach beyond `part`.
pub fn View.cover(self, source: Plane, part: Rect) -> Plane {
  area = Rect {
    ..part,
    left: @area.left + (part.left - @area.left).floor_div(span) * span,
    right: @area.left + (part.right - @area.left).ceil_div(span) * span,
  }

  var picture = Plane.blank(area)
  drawn = area.overlap(@area) else return picture
  width = area.width()
  (start, end) = (drawn.left - area.left, drawn.right - area.left)
  rows = (drawn.top - area.top, drawn.bottom - area.top)
  lookahead = source.area.width() * if @map.down.y < 0.0 { -prefetch_rows } else { prefetch_rows }
  picture.pixels[rows.0 * width..rows.1 * width].parallel_chunks(
    band_height * width,
    (first, edit band) => {
      var spans = Spans.new(drawn.left, drawn.width().ceil_div(span))
      for i in 0..band.size / width {
        spans.locate(self, source.area, F64(drawn.top + first / width + i) + 0.5)
        edit row = band.chunk(i, width)
        spans.sample(source, lookahead, edit row[start..end.round_up(span)])
        row[end..].fill(0)
      }
    },
  )

  picture
}

// Spans are located this many at a time.
const batch = 16

type Batch<T> = [T; batch]

// The first pixels of some spans, with the wobble at each along the centers of a row of tiles, and
// its change to the next row.
type Edges {
  xs: Batch<F64>,
  x_shifts: Batch<F64> = [0.0; batch],
  y_shifts: Batch<F64> = [0.0; batch],
  x_changes: Batch<F64> = [0.0; batch],
  y_changes: Batch<F64> = [0.0; batch],
}

// Where some spans lie in the source. `corners` has the index of the top left pixel that each
// reads, or -1 if it isn't level or is near the source's edge. The starts are measured from there.
type Courses {
  corners: Batch<i32> = [0; batch],
  x_starts: Batch<u32> = [0; batch],
  y_starts: Batch<u32> = [0; batch],
  x_steps: Batch<u32> = [0; batch],
  y_steps: Batch<u32> = [0; batch],
}

// Where each span begins along one axis, measured from the center of the source's first pixel. In
// `narrow`, which is quicker to work with, any position that doesn't fit is `far_outside`.
type Positions { exact: List<Int>, narrow: List<i32> } where exact.size == narrow.size

const far_outside = i32.max_value()

inline fn Positions.set(edit self, i: Int, position: Int) {
  @exact[i] = position
  @narrow[i] = i32.wrap(min(u64.wrap(position), u64(far_outside)))
}

// The spans of one row. Its lists are reused from row to row.
type Spans {
  tile_row: Int? = none,
  edges: List<Edges>,
  columns: Positions,
  rows: Positions,
  courses: List<Courses>,
  row_count: Int = 0,  // The most rows of the source that a level span reads.
}

fn Spans.new(left: Int, count: Size) -> Spans {
  batches = (count + 1).ceil_div(batch)
  var edges = List.filled(batches, Edges { xs: [0.0; batch] })
  for i in 0..batches * batch { edges[i / batch].xs[i % batch] = F64(left + i * span) + 0.5 }
  size = batches * batch + 1
  zeros = Positions { exact: List.filled(size, 0), narrow: List.filled(size, i32(0)) }
  Spans { edges, columns: zeros, rows: zeros, courses: List.filled(batches, Courses {}) }
}

fn Spans.locate(edit self, view: View, source: Rect, y: F64) {
  (tile_row, share) = view.wobble.row_above(y)
  if @tile_row != tile_row {
    @tile_row = tile_row
    for edit edges in @edges {
      for k in 0..batch {
        above = view.wobble.in_row(tile_row, edges.xs[k])
        change = view.wobble.in_row(tile_row + 1, edges.xs[k]).minus(above)
        (edges.x_shifts[k], edges.y_shifts[k]) = (above.x, above.y)
        (edges.x_changes[k], edges.y_changes[k]) = (change.x, change.y)
      }
    }
  }

  corner = Point { x: F64(source.left), y: F64(source.top) }
  project(@edges, view.map, corner, y, share, edit @columns, edit @rows)
  @row_count =
    plot_courses(@columns.narrow, @rows.narrow, source.width(), source.height(), edit @courses)
}

simd fn project(
  all_edges: [Edges],
  map: Affine,
  corner: Point,
  y: F64,
  share: F64,
  edit columns: Positions,
  edit rows: Positions,
) {
  require columns.exact.size > batch * all_edges.size, rows.exact.size == columns.exact.size

  simd512.enable()
  one = F64(1 << fraction_bits)
  for i, edges in all_edges {
    for k in 0..batch {
      point = map.apply(Point {
        x: edges.xs[k] + (edges.x_shifts[k] + edges.x_changes[k] * share),
        y: y + (edges.y_shifts[k] + edges.y_changes[k] * share),
      })

      columns.set(batch * i + k, warp.whole((point.x - 0.5 - corner.x) * one))
      rows.set(batch * i + k, warp.whole((point.y - 0.5 - corner.y) * one))
    }
  }
}

// A level span has the pixels that it reads of each row in one vector, and reads only a few rows.
const vector_size = 64
const most_rows = 10

// Returns the most rows that a level span reads. What wraps here is for a span that gets no corner.
simd fn plot_courses(
  columns: [i32],
  rows: [i32],
  width: Size,
  height: Size,
  edit all_courses: [Courses],
) -> Int {
  require columns.size > batch * all_courses.size, rows.size == columns.size
  require width <= raster.max_side, height <= raster.max_side

  simd512.enable()

  // A vector that's read from a span's last row may run on into the rows below.
  lowest_top = i32(height - most_rows - vector_size.ceil_div(max(width, 1)))
  var rises = [i32(0); batch]
  for i, edit courses in all_courses {
    for k in 0..batch {
      at = batch * i + k
      (x, next_x, y, next_y) = (columns[at], columns[at + 1], rows[at], rows[at + 1])
      (least_x, least_y) = (min(x, next_x), min(y, next_y))
      (left, top) = (least_x >> fraction_bits, least_y >> fraction_bits)
      (run, rise) = (max(x, next_x) -% least_x, max(y, next_y) -% least_y)
      is_level =
        (run < (vector_size - 2) << fraction_bits) & (rise < (most_rows - 2) << fraction_bits)
      is_inside = (max(x, next_x) >> fraction_bits < i32(width - 1)) & (top <= lowest_top)
      courses.corners[k] = if is_level & is_inside { top *% i32(width) +% left } else { -1 }
      (courses.x_starts[k], courses.y_starts[k]) =
        (u32.wrap(x -% (least_x & ~0xffff)), u32.wrap(y -% (least_y & ~0xffff)))
      courses.x_steps[k] = u32.wrap((next_x -% x) / span)
      courses.y_steps[k] = u32.wrap((next_y -% y) / span)
      rises[k] = max(rises[k], if is_level & is_inside { rise } else { 0 })
    }
  }

  var highest = i32(0)
  for k in 0..batch { highest = max(highest, rises[k]) }
  Int(highest >> fraction_bits) + 3
}

fn Spans.sample(self, source: Plane, lookahead: Int, edit out: [u8]) {
  (pixels, width) = (source.pixels[..], source.area.width())
  is_complete = match @row_count {
    3 => sample_level_spans<3>(pixels, width, @courses, lookahead, edit out)
    4 => sample_level_spans<4>(pixels, width, @courses, lookahead, edit out)
    else => sample_level_spans<most_rows>(pixels, width, @courses, lookahead, edit out)
  }

  if is_complete { return }
  for i in 0..out.size / span {
    if @courses[i / batch].corners[i % batch] >= 0 { continue }
    (x, y) = (@columns.exact[i], @rows.exact[i])
    (x_step, y_step) = ((@columns.exact[i + 1] - x) / span, (@rows.exact[i + 1] - y) / span)
    sample_any_span(source, x, y, x_step, y_step, edit out.chunk(i, span))
  }
}

// Each lane holds a pixel in its low byte, and the one on its right in its high byte.
type Pairs = [u16; span]

// Returns whether all the spans were level.
simd fn sample_level_spans<row_count>(
  pixels: [u8],
  width: Size,
  all_courses: [Courses],
  lookahead: Int,
  edit out: [u8],
) -> Bool {
  require width <= raster.max_side, out.size <= span * batch * all_courses.size

  simd512.enable()
  var is_complete = true
  for first, courses in all_courses {
    for j in 0..min(batch, out.size / span - batch * first) {
      corner = Int(courses.corners[j])
      if corner < 0 {
        is_complete = false
        continue
      }

      pixels.prefetch(corner +% lookahead)
      near = pixels[corner..corner + (row_count - 1) * width + vector_size]
      across = places(courses.x_starts[j], courses.x_steps[j])
      down = places(courses.y_starts[j], courses.y_steps[j])
      var picks = [u16(0); span]
      for k in 0..span { picks[k] = (across[k] >> 8) *% 0x101 +% 0x100 }

      var pairs = [[u16(0); span]; row_count]
      for row in 0..row_count { pairs[row] = pairs_at(near, row * width, picks) }
      var upper = copy pairs[0], lower = copy pairs[1]
      for row in 1..row_count - 1 {
        for k in 0..span {
          is_reached = down[k] >= u16(row << 8)
          upper[k] = if is_reached { pairs[row][k] } else { upper[k] }
          lower[k] = if is_reached { pairs[row + 1][k] } else { lower[k] }
        }
      }

      at = span * (batch * first + j)
      for k in 0..span { out[at + k] = blend(upper[k], lower[k], across[k], down[k]) }
    }
  }

  is_complete
}

// Returns the position of each of a span's samples in 256ths of a pixel, modulo 256 pixels.
inline fn places(start: u32, step: u32) -> [u16; span] {
  var result = [u16(0); span]
  for k in 0..span { result[k] = u16.wrap((start +% u32(k) *% step) >> 8) }
  result
}

// Each pick holds the offsets from `at` of a pair's two pixels.
inline fn pairs_at(pixels: [u8], at: Int, picks: Pairs) -> Pairs {
  require 0 <= at, at + vector_size <= pixels.size

  var row = [u8(0); vector_size], offsets = [u8(0); vector_size], picked = [u8(0); vector_size]
  for k in 0..vector_size { row[k] = pixels[at + k] }
  for k in 0..vector_size { offsets[k] = u8.wrap(picks[k / 2] >> (8 * (k % 2))) }
  for k in 0..vector_size { picked[k] = row[Int(offsets[k] & 63)] }
  var pairs = [u16(0); span]
  for k in 0..span {
    pairs[k] = u16(picked[2 * k]) | (u16(picked[2 * k + 1]) << 8)
  }

  pairs
}

// For a span that's steep, long or at the source's edge, the pixels are fetched a pair at a time.
simd fn sample_any_span(source: Plane, x: Int, y: Int, x_step: Int, y_step: Int, edit out: [u8]) {
  require out.size == span

  (last_x, last_y) = (x + (span - 1) * x_step, y + (span - 1) * y_step)
  (left, right) = (min(x, last_x) >> fraction_bits, (max(x, last_x) >> fraction_bits) + 1)
  (top, bottom) = (min(y, last_y) >> fraction_bits, (max(y, last_y) >> fraction_bits) + 1)
  (width, height) = (source.area.width(), source.area.height())
  if right < 0 or bottom < 0 or left >= width or top >= height { return out.fill(0) }

  var upper = [u16(0); span], lower = [u16(0); span]
  if 0 <= left and right < width and 0 <= top and bottom < height {
    fetch_pairs(source.pixels, width, x, y, x_step, y_step, edit upper, edit lower)
  } else {
    for k in 0..span {
      (column, row) = ((x + k * x_step) >> fraction_bits, (y + k * y_step) >> fraction_bits)
      upper[k] = pair_at(source.pixels, width, height, column, row)
      lower[k] = pair_at(source.pixels, width, height, column, row + 1)
    }
  }

  (across, down) = (places(u32.wrap(x), u32.wrap(x_step)), places(u32.wrap(y), u32.wrap(y_step)))
  for k in 0..span { out[k] = blend(upper[k], lower[k], across[k], down[k]) }
}

// The whole span is within the picture, so no sum here can wrap.
inline fn fetch_pairs(
  pixels: [u8],
  width: Int,
  first_x: Int,
  first_y: Int,
  x_step: Int,
  y_step: Int,
  edit upper: Pairs,
  edit lower: Pairs,
) {
  below = pixels[width..]
  var x = first_x, y = first_y
  for k in 0..span {
    at = (y >> fraction_bits) *% width +% (x >> fraction_bits)
    (upper[k], lower[k]) = (pixels.load_le16(at), below.load_le16(at))
    (x, y) = (x +% x_step, y +% y_step)
  }
}

inline fn pair_at(pixels: [u8], width: Int, height: Int, column: Int, row: Int) -> u16 {
  if not (0 <= row < height and -1 <= column < width) { return 0 }
  at = row * width + column
  if column == -1 { return u16(pixels[at + 1]) << 8 }
  if column == width - 1 { u16(pixels[at]) } else { pixels.load_le16(at) }
}

// Weighs two pairs of pixels by how far across and down the sample is. It works modulo 65,536,
// which is exact because the answer fits.
inline fn blend(upper: u16, lower: u16, across: u16, down: u16) -> u8 {
  (right, share) = (across & 255, down <<% 8)

  // A pair is its left pixel and 256 times its right one, which the second term makes up for.
  above = upper *% (256 - right) +% (upper >> 8) *% (right *% 257)
  below = lower *% (256 - right) +% (lower >> 8) *% (right *% 257)
  rise = u16.wrap((u32(below -% above) * u32(share)) >> 16)
  u8.wrap((above +% (if below < above { rise -% share } else { rise }) +% 128) >> 8)
}
