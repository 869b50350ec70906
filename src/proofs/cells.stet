// Shows that each cell has a mark for just the differing pixels in its square.
part of marks

spec fn count_of(mark: Mark?, kind: Differing) -> Int {
  if mark is some(found) { found.count(kind) } else { 0 }
}

spec fn shows(mark: Mark?, x: Int, y: Int) -> Bool {
  mark is some(Mark { area, .. }) and area.left <= x < area.right and area.top <= y < area.bottom
}

// Counts the pixels of a cell that are above `bottom`.
spec fn count_in_cell(
  differences: SparsePlane,
  cell: Cell,
  side: Int,
  bottom: Int,
  kind: Differing,
) -> Int {
  (left, top) = (differences.area.left + cell.0 * side, differences.area.top + cell.1 * side)
  count_down(differences, left, left + side, top, min(top + side, bottom), kind)
}

spec fn counts_rows(
  cells: Map<Cell, Mark>,
  differences: SparsePlane,
  side: Int,
  bottom: Int,
) -> Bool {
  every cell: Cell, kind: Differing {
    count_of(cells.get(cell), kind) == count_in_cell(differences, cell, side, bottom, kind)
  }
}

spec fn is_in_cell(area: Rect, cell: Cell, side: Int, x: Int, y: Int) -> Bool {
  0 <= x - area.left - cell.0 * side < side and 0 <= y - area.top - cell.1 * side < side
}

spec fn shows_rows(
  cells: Map<Cell, Mark>,
  differences: SparsePlane,
  side: Int,
  bottom: Int,
) -> Bool {
  every cell: Cell, x: Int, y: Int {
    if y < bottom and differences.at(x, y) != 0 and is_in_cell(differences.area, cell, side, x, y) {
      shows(cells.get(cell), x, y)
    }
  }
}

spec fn covers(outer: Mark?, inner: Mark?) -> Bool {
  if inner is some(small) { outer is some(large) and large.area.covers(small.area) } else { true }
}

// Counts the pixels that a cell has in one row, to the left of `right`.
spec fn count_in_row(
  differences: SparsePlane,
  cell: Cell,
  row: Size,
  side: Int,
  right: Int,
  kind: Differing,
) -> Int {
  require side >= 1

  left = differences.area.left + cell.0 * side
  if cell.1 != row / side { return 0 }
  count_along(differences, left, min(left + side, right), differences.area.top + row, kind)
}

// Whether the cells have gained just the pixels of a row that are to the left of `right`.
spec fn adds_pixels(
  before: Map<Cell, Mark>,
  after: Map<Cell, Mark>,
  differences: SparsePlane,
  row: Size,
  side: Int,
  right: Int,
) -> Bool {
  opaque

  require side >= 1

  (area, y) = (differences.area, differences.area.top + row)
  (every kind: Differing {
    total_in(after.values(), kind)
      == total_in(before.values(), kind) + count_along(differences, area.left, right, y, kind)
  })
    and (every cell: Cell, kind: Differing {
      count_of(after.get(cell), kind)
        == count_of(before.get(cell), kind)
          + count_in_row(differences, cell, row, side, right, kind)
    })
    and (every cell: Cell, x: Int {
      if x < right and differences.shade(x, y) != 0 and is_in_cell(area, cell, side, x, y) {
        shows(after.get(cell), x, y)
      }
    })
    and (every cell: Cell { covers(after.get(cell), before.get(cell)) })
    and (after.size == before.size or not differences.is_all_zero())
}

spec fn adds_piece(
  before: Map<Cell, Mark>,
  after: Map<Cell, Mark>,
  cell: Cell,
  piece: Mark,
) -> Bool {
  (every kind: Differing {
    total_in(after.values(), kind) == total_in(before.values(), kind) + piece.count(kind)
      and count_of(after.get(cell), kind) == count_of(before.get(cell), kind) + piece.count(kind)
  })
    and (every other: Cell { other == cell or after.get(other) == before.get(other) })
    and covers(after.get(cell), before.get(cell))
    and covers(after.get(cell), piece)
}

proof fn row_splits(
  differences: SparsePlane,
  left: Int,
  middle: Int,
  right: Int,
  y: Int,
  kind: Differing,
) {
  require left <= middle <= right
  claim count_along(differences, left, right, y, kind)
    == count_along(differences, left, middle, y, kind)
      + count_along(differences, middle, right, y, kind)
  decreases right - middle

  if middle < right { row_splits(differences, left, middle, right - 1, y, kind) }
}

proof fn blank_end_adds_nothing(
  differences: SparsePlane,
  left: Int,
  middle: Int,
  right: Int,
  y: Int,
  kind: Differing,
) {
  require middle <= right, every x in middle..right { differences.shade(x, y) == 0 }
  claim count_along(differences, left, right, y, kind)
    == count_along(differences, left, middle, y, kind)
  decreases right - middle

  if middle < right {
    blank_end_adds_nothing(differences, left, middle, right - 1, y, kind)
  }
}

proof fn count_of_slice(differences: SparsePlane, pixels: [u8], left: Int, y: Int) {
  require every i, pixel in pixels { pixel == differences.shade(left + i, y) }
  claim every kind: Differing {
    pixels.count_of(kind) == count_along(differences, left, left + pixels.size, y, kind)
  }

  if pixels.size > 0 {
    count_of_slice(differences, pixels[..pixels.size - 1], left, y)
  }
}

proof fn blank_stretch(
  before: Map<Cell, Mark>,
  after: Map<Cell, Mark>,
  differences: SparsePlane,
  row: Size,
  side: Int,
  left: Int,
  right: Int,
) {
  spec y = differences.area.top + row

  require side >= 1, adds_pixels(before, after, differences, row, side, left)
  require left <= right, every x in left..right { differences.shade(x, y) == 0 }

  claim adds_pixels(before, after, differences, row, side, right)
}

proof fn marked_stretch(
  first: Map<Cell, Mark>,
  before: Map<Cell, Mark>,
  after: Map<Cell, Mark>,
  differences: SparsePlane,
  row: Size,
  side: Int,
  column: Int,
  left: Int,
  right: Int,
  piece: Mark,
) {
  spec y = differences.area.top + row
  spec edge = differences.area.left + column * side

  require side >= 1, 0 <= column <= Int.max_value(), edge <= left <= right <= edge + side
  require adds_pixels(first, before, differences, row, side, left)
  require adds_piece(before, after, (column, row / side), piece), not differences.is_all_zero()
  require every kind: Differing {
    piece.count(kind) == count_along(differences, left, right, y, kind)
  }

  require every x in left..right {
    if differences.shade(x, y) != 0 { shows(piece, x, y) }
  }

  claim adds_pixels(first, after, differences, row, side, right)

  row_splits(differences, differences.area.left, left, right, y, difference.added)
  row_splits(differences, differences.area.left, left, right, y, difference.removed)
  prove every cell: Cell, kind: Differing {
    count_in_row(differences, cell, row, side, right, kind)
      == count_in_row(differences, cell, row, side, left, kind)
        + if cell == (column, row / side) { piece.count(kind) } else { 0 }
  } by {
    row_splits(differences, edge, left, right, y, kind)
  }
}

proof fn one_more_row(
  before: Map<Cell, Mark>,
  after: Map<Cell, Mark>,
  differences: SparsePlane,
  row: Size,
  side: Int,
) {
  spec y = differences.area.top + row

  require side >= 1, adds_pixels(before, after, differences, row, side, differences.area.right)
  require counts_rows(before, differences, side, y), shows_rows(before, differences, side, y)

  claim counts_rows(after, differences, side, y + 1)
  claim shows_rows(after, differences, side, y + 1)

  prove every cell: Cell, kind: Differing {
    count_in_cell(differences, cell, side, y + 1, kind)
      == count_in_cell(differences, cell, side, y, kind)
        + count_in_row(differences, cell, row, side, differences.area.right, kind)
  } by {
    left = differences.area.left + cell.0 * side
    blank_end_adds_nothing(
      differences,
      left,
      min(left + side, differences.area.right),
      left + side,
      y,
      kind,
    )
  }
}
