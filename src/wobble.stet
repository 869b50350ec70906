// The small shifts that are left after a page is aligned overall, as a smooth field.
//
// The field has no seams, so no ink can hide between two tiles. And a tile has to agree with its
// neighbors, so it can't slide away to make an altered word fit.
import ./patch { Finding, Match }
import ./warp { Point }

// How far a tile's shift may be from its neighbors', in the pixels that it was measured in.
const most_disagreement = 1.25

// The shift at the center of each tile, row by row.
pub type Wobble { columns: Int, rows: Int, tile_side: F64, shifts: List<Point> }

// `tiles` go row by row from the page's corner. They were measured on a copy that was shrunk by
// `factor`, in which each had `side` pixels a side.
pub fn Wobble.of(tiles: [Finding], columns: Int, side: Int, factor: Int) -> Wobble {
  require columns >= 1, tiles.size >= columns, tiles.size % columns == 0

  across = settle(
    sure_parts(tiles, found => if found.x_certainty != :guess { found.shift.x } else { none }),
    columns,
  )
  down = settle(
    sure_parts(tiles, found => if found.y_certainty != :guess { found.shift.y } else { none }),
    columns,
  )
  shifts = List.filled_by(tiles.size, i => Point { x: across[i], y: down[i] }.times(F64(factor)))
  Wobble { columns, rows: tiles.size / columns, tile_side: F64(side * factor), shifts }
}

fn sure_parts(tiles: [Finding], part_of: fn(Match) -> F64?) -> List<F64?> {
  tiles.map(tile => if tile is :found(found) { part_of(found) } else { none })
}

// Drops the measurements that stand out, and fills each gap from the nearest that are left.
fn settle(measured: [F64?], columns: Int) -> List<F64> {
  var known = List<F64?>.filled_by(measured.size, i => {
    shift = try measured[i]
    usual = try median(around(measured, columns, i))
    if (shift - usual).abs() <= most_disagreement { shift } else { none }
  })

  loop {
    grown = List<F64?>.filled_by(known.size, i => known[i] else median(around(known, columns, i)))
    if grown == known { break }
    known = grown
  }

  // A gap is only left if nothing was measured, and then the overall alignment stands.
  known.map(shift => shift else 0.0)
}

// Returns what's known of a tile and the eight that touch it.
fn around(shifts: [F64?], columns: Int, index: Int) -> List<F64> {
  (column, row) = (index % columns, index / columns)
  var near = List<F64>()
  for y in max(row - 1, 0)..min(row + 2, shifts.size / columns) {
    for x in max(column - 1, 0)..min(column + 2, columns) {
      if shifts[y * columns + x] is some(shift) { near.push(shift) }
    }
  }

  near
}

fn median(take values: List<F64>) -> F64? {
  if values.is_empty() { return none }
  values.sort_by(value => value)
  (values[(values.size - 1) / 2] + values[values.size / 2]) / 2.0
}

// Blends the four nearest tiles. Beyond the outermost centers, the shift stays as it is there.
pub fn Wobble.at(self, point: Point) -> Point {
  x = (point.x / @tile_side - 0.5).clamp(0.0, F64(@columns - 1))
  y = (point.y / @tile_side - 0.5).clamp(0.0, F64(@rows - 1))
  (left, top) = (warp.whole(x.floor()), warp.whole(y.floor()))
  (right, bottom) = (min(left + 1, @columns - 1), min(top + 1, @rows - 1))
  above = mix(@shifts[top * @columns + left], @shifts[top * @columns + right], x - F64(left))
  below = mix(@shifts[bottom * @columns + left], @shifts[bottom * @columns + right], x - F64(left))
  mix(above, below, y - F64(top))
}

fn mix(from: Point, to: Point, share: F64) -> Point { from.plus(to.minus(from).times(share)) }
