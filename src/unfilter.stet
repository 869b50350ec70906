// Undoes the filters of a PNG file's rows.
//
// A filter stores each byte's difference from a guess that's made from its neighbors on the left
// and above, so no two bytes of a row can be restored at once. But if each row runs a pixel behind
// the one above it, a whole band of rows can, with one row in each lane of a vector.
import cpu/simd512
import ./raster { Problem }

const lanes = 64

// The first lane holds the last row of the band before.
const band_height = lanes - 1

// The bytes of each row that are turned into columns at a time.
const tile_width = 16

type Lanes = [u8; lanes]
type Tile = [Lanes; tile_width]

// Filter 1 guesses the byte on the left.
const no_filter: u8 = 0
const up_filter: u8 = 2
const average_filter: u8 = 3
const paeth_filter: u8 = 4

// Collects rows as they arrive. `step` is the distance to the same byte of the pixel on the left.
pub type Band {
  step: Int,
  row_bytes: Int,
  stride: Int,
  bytes: List<u8>,  // Each row is indented by one more pixel of zeros than the one above.
  filters: Lanes = [no_filter; lanes],
  rows_left: Size,  // The rows that haven't been passed on.
  row_count: Size = 0,
  column: Size = 0,  // How much of the next row has come, counting the byte for its filter.
}

pub fn Band.new(step: Int, row_bytes: Size, height: Size) -> Band {
  // With an odd number of cache lines to a row, the rows don't compete for places in the cache.
  stride = (row_bytes + band_height * step).round_up(128) + 64
  Band { step, row_bytes, stride, bytes: List.filled(lanes * stride, u8(0)), rows_left: height }
}

pub fn Band.is_finished(self) -> Bool { @rows_left == 0 }

fn Band.start_of(self, lane: Int) -> Int { lane * (@stride + @step) }

// Takes filtered rows in pieces of any size, and passes each restored row to `use`. Returns how
// many of the bytes it took, which is all of them unless they go beyond its last row.
pub fn Band.add(edit self, filtered: [u8], use: fn([u8]) fails Problem) -> Int {
  var at = 0
  while at < filtered.size and @rows_left > 0 {
    lane = @row_count + 1
    if @column == 0 {
      if filtered[at] > paeth_filter { fail Problem.damaged }
      @filters[lane] = filtered[at]
      (at, @column) = (at + 1, 1)
    }

    piece = filtered[at..].first_items(@row_bytes + 1 - @column)
    to = @start_of(lane) + @column - 1
    @bytes[to..to + piece.size].copy_from(piece)
    at += piece.size
    @column += piece.size
    if @column <= @row_bytes { break }

    (@row_count, @column) = (lane, 0)
    if lane == min(band_height, @rows_left) { @pass_on(use) }
  }

  at
}

fn Band.pass_on(edit self, use: fn([u8]) fails Problem) {
  @restore()
  for lane in 1..=@row_count { use(@bytes[@start_of(lane)..][..@row_bytes]) }
  @bytes.copy_items(@start_of(@row_count), 0, @row_bytes)
  @rows_left -= @row_count
  @row_count = 0
}

fn Band.restore(edit self) {
  // These two filters don't look to the left, so their rows are vectors already.
  if @filters[..=@row_count].all(filter => filter == no_filter or filter == up_filter) {
    for lane in 1..=@row_count {
      if @filters[lane] == no_filter { continue }
      (above, start) = (@start_of(lane - 1), @start_of(lane))
      add_above(@bytes[above..start], edit @bytes[start..start + @row_bytes])
    }

    return
  }

  width = @row_bytes + @row_count * @step
  match @step {
    1 => restore_lanes<1>(edit @bytes, @stride, width, @filters)
    2 => restore_lanes<2>(edit @bytes, @stride, width, @filters)
    3 => restore_lanes<3>(edit @bytes, @stride, width, @filters)
    4 => restore_lanes<4>(edit @bytes, @stride, width, @filters)
    6 => restore_lanes<6>(edit @bytes, @stride, width, @filters)
    8 => restore_lanes<8>(edit @bytes, @stride, width, @filters)
    else => panic("no layout has pixels of this size")
  }
}

simd fn add_above(above: [u8], edit row: [u8]) {
  require row.size <= above.size

  for x in 0..row.size { row[x] = row[x] +% above[x] }
}

simd fn restore_lanes<step>(edit bytes: [u8], stride: Size, width: Size, filters: Lanes) {
  require bytes.size == lanes * stride, width + tile_width <= stride

  simd512.enable()

  // With the neighbors that it ignores set to 0, each filter but the average is Paeth's.
  var uses_left = [u8(0); lanes], uses_up = [u8(0); lanes], uses_corner = [u8(0); lanes]
  for k in 0..lanes {
    uses_left[k] = if filters[k] == no_filter or filters[k] == up_filter { 0 } else { 255 }
    uses_up[k] = if filters[k] < up_filter { 0 } else { 255 }
    uses_corner[k] = if filters[k] == paeth_filter { 255 } else { 0 }
  }

  // These hold the last pixel of each row and the one above it, with the oldest byte first.
  var lefts = [[u8(0); lanes]; step], corners = [[u8(0); lanes]; step]
  for at in 0..width by tile_width {
    var tile = [[u8(0); lanes]; tile_width]
    for j in 0..tile_width {
      for part in 0..4 {
        from = (tile_width * part + j) * stride + at
        for k in 0..tile_width { tile[j][tile_width * part + k] = bytes[from + k] }
      }
    }

    transpose(edit tile)
    for j in 0..tile_width {
      var ups = [u8(0); lanes]
      for k in 0..lanes { ups[k] = lefts[0][(k + lanes - 1) % lanes] }
      for k in 0..lanes {
        (left, up) = (lefts[0][k] & uses_left[k], ups[k] & uses_up[k])
        is_average = filters[k] == average_filter
        tile[j][k] = tile[j][k] +% guess(left, up, corners[0][k] & uses_corner[k], is_average)
      }

      for i in 1..step { (lefts[i - 1], corners[i - 1]) = (lefts[i], corners[i]) }
      (lefts[step - 1], corners[step - 1]) = (tile[j], ups)
    }

    transpose(edit tile)
    for j in 0..tile_width {
      for part in 0..4 {
        to = (tile_width * part + j) * stride + at
        for k in 0..tile_width { bytes[to + k] = tile[j][tile_width * part + k] }
      }
    }
  }
}

// Returns the average of `left` and `up`, or else Paeth's guess, which is the neighbor that's
// nearest to left + up - corner. The next pixel waits for this, so the tests are made side by side.
inline fn guess(left: u8, up: u8, corner: u8, is_average: Bool) -> u8 {
  (low, high) = (min(left, up), max(left, up))
  (to_low, to_high) = (corner.saturating_sub(low), high.saturating_sub(corner))
  is_low = to_high <= to_low.saturating_sub(to_high)
  is_high = to_low <= to_high.saturating_sub(to_low)
  middle = if is_average { low + (high - low) / 2 } else { corner }
  other = if is_low & (not is_average) { low } else { middle }
  if is_high & (not is_average) { high } else { other }
}

// Swaps rows with columns in each of a tile's four squares, by four perfect shuffles.
inline fn transpose(edit tile: Tile) {
  shuffle(edit tile)
  shuffle(edit tile)
  shuffle(edit tile)
  shuffle(edit tile)
}

inline fn shuffle(edit tile: Tile) {
  var mixed = [[u8(0); lanes]; tile_width]
  for j in 0..tile_width {
    for k in 0..lanes {
      from = k / 16 * 16 + j % 2 * 8 + k % 16 / 2
      mixed[j][k] = if k % 2 == 0 { tile[j / 2][from] } else { tile[j / 2 + 8][from] }
    }
  }

  tile = mixed
}
