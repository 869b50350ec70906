// The small shifts that are left after a page is aligned overall, as a smooth field.
//
// The field has no seams, so no ink can hide between two tiles. And a tile has to agree with its
// neighbors, so it can't slide away to make an altered word fit. A feeder moves a whole row of the
// paper at once, so a tile with little ink goes by the rest of its row, even where that's far off.
import ./patch { Certainty, Finding, Match }
import ./warp { Point }

// How far a tile's shift may be from its neighbors', in the pixels that it was measured in.
const most_disagreement = 1.25

// How far it may be from what's expected, if there's little to go by. This allows for a wave's
// whole swing, from trough to crest.
const most_swing = 2.25

// This many tiles along a row are as far as one tile up or down.
const row_stretch = 12.0

// The shift at the center of each tile, row by row.
pub type Wobble { columns: Int, rows: Int, tile_side: F64, shifts: List<Point> }

pub fn Wobble.still() -> Wobble {
  Wobble { columns: 1, rows: 1, tile_side: 1.0, shifts: [warp.origin] }
}

// `tiles` go row by row from the page's corner. They were measured on a copy that was shrunk by
// `factor`, in which each had `side` pixels a side. `on_frames` has the indexes of those that were
// measured on the top or bottom of a box's frame.
pub fn Wobble.of(
  tiles: [Finding],
  columns: Int,
  side: Int,
  factor: Int,
  on_frames: [Int] = [],
) -> Wobble {
  require columns >= 1, tiles.size >= columns, tiles.size % columns == 0

  across = settle(tiles, columns, [], found => (found.shift.x, found.x_certainty))
  down = settle(tiles, columns, on_frames, found => (found.shift.y, found.y_certainty))
  shifts = List.filled_by(tiles.size, i => Point { x: across[i], y: down[i] }.times(F64(factor)))
  Wobble { columns, rows: tiles.size / columns, tile_side: F64(side * factor), shifts }
}

// Drops the measurements that stand out, and fills each gap from the nearest that are left.
fn settle(
  tiles: [Finding],
  columns: Int,
  on_frames: [Int],
  part_of: fn(Match) -> (F64, Certainty),
) -> List<F64> {
  parts =
    tiles.map(tile => if tile.best_match() is some(found) { part_of(found) } else { (0.0, :guess) })
  sure = parts.map(((shift, certainty)) => if certainty == :guess { none } else { some(shift) })

  // A stroke in a box can pass for a stretch of its frame, and firmly too. But a wave would have
  // moved the rest of the row as well.
  var measured = copy sure
  for i in on_frames {
    if sure[i] is some(shift)
        and majority(sure.chunk(i / columns, columns)) is some(usual)
        and (shift - usual).abs() > most_disagreement {
      measured[i] = none
    }
  }

  // An anchor is a firm shift that agrees with those around it.
  anchors = List<F64?>.filled_by(parts.size, i => {
    (some(shift), :firm) = (measured[i], parts[i].1) else return none
    usual = try median(around(measured, columns, i))
    if (shift - usual).abs() <= most_disagreement { shift } else { none }
  })

  // Any other shift could come from a change, such as a line that was made longer. So it's kept
  // only if it's close to what the anchors say or, where there are none, to the rest of its row.
  known = List<F64?>.filled_by(parts.size, i => {
    if anchors[i] is not none { return anchors[i] }
    shift = try measured[i]

    // The top and bottom of a frame can be in rows that touch, and yet be two tiles apart.
    if on_frames.has(i) and majority(sure.chunk(i / columns, columns)) is not none { return shift }

    (expected, limit) = match estimate(anchors, columns, i) {
      none => (majority(measured.chunk(i / columns, columns)) else 0.0, most_swing)
      some(nearby) if parts[i].1 == :firm and around(measured, columns, i).is_empty() =>
        (nearby, most_swing)
      some(nearby) => (nearby, most_disagreement)
    }

    if (shift - expected).abs() <= limit { shift } else { none }
  })

  // Where nothing was measured, the overall alignment stands.
  List.filled_by(known.size, i => known[i] else estimate(known, columns, i) else 0.0)
}

// Blends what's known of the rows around a tile, of which the nearest shifts count by far the most.
fn estimate(shifts: [F64?], columns: Int, index: Int) -> F64? {
  require shifts[index] is none

  (column, row) = (index % columns, index / columns)
  var sum = 0.0, total_weight = 0.0
  for y in max(row - 1, 0)..min(row + 2, shifts.size / columns) {
    for x, known in shifts.chunk(y, columns) {
      shift = known else continue
      squared_distance = (F64(x - column) / row_stretch).powi(2) + F64(y - row).powi(2)
      weight = 1.0 / squared_distance.powi(3)
      (sum, total_weight) = (sum + weight * shift, total_weight + weight)
    }
  }

  if total_weight > 0.0 { sum / total_weight } else { none }
}

// Returns what's known of the eight tiles that touch one.
fn around(shifts: [F64?], columns: Int, index: Int) -> List<F64> {
  (column, row) = (index % columns, index / columns)
  var near = List<F64>()
  for y in max(row - 1, 0)..min(row + 2, shifts.size / columns) {
    for x in max(column - 1, 0)..min(column + 2, columns) {
      if (x, y) != (column, row) and shifts[y * columns + x] is some(shift) { near.push(shift) }
    }
  }

  near
}

// Returns the median of a row's shifts, if there are enough of them to outvote a wrong one.
fn majority(row: [F64?]) -> F64? {
  shifts = row.filter_map(shift => shift)
  if shifts.size >= 3 { median(shifts) } else { none }
}

fn median(take values: List<F64>) -> F64? {
  if values.is_empty() { return none }
  values.sort_by(value => value)
  (values[(values.size - 1) / 2] + values[values.size / 2]) / 2.0
}

// Returns how far it moves any point across or down, rounded up.
pub fn Wobble.reach(self) -> Size {
  var most = 0.0
  for shift in @shifts { most = max(most, max(shift.x.abs(), shift.y.abs())) }
  warp.whole(most.ceil())
}

// A point's shift is a blend of the four nearest tiles', first across and then down. Beyond the
// outermost centers, it stays as it is there. This returns the row of tiles whose centers are next
// above `y`, and how far `y` is toward the row below.
pub fn Wobble.row_above(self, y: F64) -> (Int, F64) { @tile_before(y, @rows) }

// Returns the shift at `x` on the line through the centers of a row of tiles.
pub fn Wobble.in_row(self, row: Int, x: F64) -> Point {
  shifts = @shifts.chunk(min(row, @rows - 1), @columns)
  (left, share) = @tile_before(x, @columns)
  mix(shifts[left], shifts[min(left + 1, @columns - 1)], share)
}

pub fn Wobble.at(self, point: Point) -> Point {
  (row, share) = @row_above(point.y)
  mix(@in_row(row, point.x), @in_row(row + 1, point.x), share)
}

pub fn Wobble.along_row(self, y: F64) -> List<Point> {
  List.filled_by(@columns, i => @at(Point { x: (F64(i) + 0.5) * @tile_side, y }))
}

// Returns the shifts from a few tiles above `top` to a few below `bottom`.
pub fn Wobble.down_column(self, x: F64, top: Int, bottom: Int) -> List<Point> {
  (first, last) = (max(@row_above(F64(top)).0 - 2, 0), @row_above(F64(bottom)).0 + 3)
  List.filled_by(last - first + 1, i => @in_row(first + i, x))
}

fn Wobble.tile_before(self, coordinate: F64, count: Int) -> (Int, F64) {
  place = (coordinate / @tile_side - 0.5).clamp(0.0, F64(count - 1))
  (warp.whole(place.floor()), place - place.floor())
}

fn mix(from: Point, to: Point, share: F64) -> Point { from.plus(to.minus(from).times(share)) }
