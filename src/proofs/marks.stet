// Shows that a small patch lies in a block of four cells, and that no block is split between marks.
part of marks

// The four cells from this one on, across and down.
data Block { column: Int, row: Int } where column < Int.max_value(), row < Int.max_value()

spec fn Block.has(self, cell: Cell) -> Bool {
  0 <= cell.0 - @column <= 1 and 0 <= cell.1 - @row <= 1
}

spec fn Block.count(self, cells: Map<Cell, Mark>, kind: Differing) -> Int {
  count_of(cells.get((@column, @row)), kind)
    + count_of(cells.get((@column + 1, @row)), kind)
    + count_of(cells.get((@column, @row + 1)), kind)
    + count_of(cells.get((@column + 1, @row + 1)), kind)
}

spec fn Block.is_empty_in(self, cells: Map<Cell, Mark>) -> Bool {
  every cell: Cell {
    if @has(cell) { not cells.has(cell) }
  }
}

spec fn Block.is_intact(self, before: Map<Cell, Mark>, after: Map<Cell, Mark>) -> Bool {
  every cell: Cell {
    if @has(cell) { after.get(cell) == before.get(cell) }
  }
}

spec fn Mark.holds(self, block: Block, cells: Map<Cell, Mark>) -> Bool {
  (every cell: Cell {
    if block.has(cell) { covers(self, cells.get(cell)) }
  }) and every kind: Differing { @count(kind) >= block.count(cells, kind) }
}

spec fn touches(a: Cell, b: Cell) -> Bool { -1 <= a.0 - b.0 <= 1 and -1 <= a.1 - b.1 <= 1 }

spec fn is_cut_off(middle: Cell, cells: Map<Cell, Mark>) -> Bool {
  every cell: Cell {
    if touches(cell, middle) { not cells.has(cell) }
  }
}

// Whether the mark has all of each cell that's gone.
spec fn is_gathered(mark: Mark, before: Map<Cell, Mark>, after: Map<Cell, Mark>) -> Bool {
  (every cell: Cell {
    if after.has(cell) {
      after.get(cell) == before.get(cell)
    } else {
      covers(mark, before.get(cell))
    }
  })
    and (every kind: Differing {
      mark.count(kind) + total_in(after.values(), kind) == total_in(before.values(), kind)
    })
    and every block: Block, kind: Differing {
      mark.count(kind) + block.count(after, kind) >= block.count(before, kind)
    }
}

// Whether cells have only moved from the map to the queue.
spec fn are_queued(
  before: Map<Cell, Mark>,
  after: Map<Cell, Mark>,
  old_queue: [Cell],
  queue: [Cell],
) -> Bool {
  (every cell: Cell {
    if after.has(cell) { before.has(cell) }
  })
    and every cell: Cell {
      if old_queue.has(cell) or (before.has(cell) and not after.has(cell)) { queue.has(cell) }
    }
}

proof fn block_is_gathered_whole(
  block: Block,
  mark: Mark,
  before: Map<Cell, Mark>,
  after: Map<Cell, Mark>,
) {
  require is_gathered(mark, before, after)
  require every cell: Cell {
    if before.has(cell) and not after.has(cell) { is_cut_off(cell, after) }
  }

  claim block.is_intact(before, after) or mark.holds(block, before)
}

proof fn row_within_two(
  differences: SparsePlane,
  left: Int,
  right: Int,
  y: Int,
  edge: Int,
  side: Int,
  kind: Differing,
) {
  require side >= 1,
    edge <= max(left, differences.area.left),
    left <= right,
    right <= edge + 2 * side
  claim count_along(differences, left, right, y, kind)
    <= count_along(differences, edge, edge + side, y, kind)
      + count_along(differences, edge + side, edge + 2 * side, y, kind)

  start = min(max(left, edge), right)
  row_splits(differences, left, start, right, y, kind)
  if start < right {
    row_splits(differences, edge, start, right, y, kind)
    row_splits(differences, edge, right, edge + 2 * side, y, kind)
    row_splits(differences, edge, edge + side, edge + 2 * side, y, kind)
  }
}

proof fn patch_within_four(
  differences: SparsePlane,
  patch: Rect,
  bottom: Int,
  left: Int,
  top: Int,
  side: Int,
  kind: Differing,
) {
  spec (middle, right) = (left + side, left + 2 * side)
  spec upper = min(bottom, top + side)

  require side >= 1, left <= max(patch.left, differences.area.left), patch.right <= right
  require top <= max(patch.top, differences.area.top)

  claim count_down(differences, patch.left, patch.right, patch.top, min(bottom, patch.bottom), kind)
    <= count_down(differences, left, middle, top, upper, kind)
      + count_down(differences, middle, right, top, upper, kind)
      + count_down(differences, left, middle, top + side, bottom, kind)
      + count_down(differences, middle, right, top + side, bottom, kind)

  decreases max(bottom - top, 0)

  if bottom > top {
    patch_within_four(differences, patch, bottom - 1, left, top, side, kind)
    row_within_two(differences, patch.left, patch.right, bottom - 1, left, side, kind)
  } else if top <= differences.area.top {}
}

proof fn nothing_is_below(
  differences: SparsePlane,
  left: Int,
  right: Int,
  top: Int,
  bottom: Int,
  kind: Differing,
) {
  require left <= right
  claim count_down(differences, left, right, top, bottom, kind)
    == count_down(differences, left, right, top, min(bottom, differences.area.bottom), kind)
  decreases max(bottom - differences.area.bottom, 0)

  if bottom > differences.area.bottom {
    nothing_is_below(differences, left, right, top, bottom - 1, kind)
  }
}

proof fn block_takes_in(
  mark: Mark,
  block: Block,
  cells: Map<Cell, Mark>,
  differences: SparsePlane,
  side: Int,
  patch: Rect,
) {
  spec area = differences.area
  spec (left, top) = (area.left + block.column * side, area.top + block.row * side)

  require side >= 1, mark.holds(block, cells)
  require counts_rows(cells, differences, side, area.bottom),
    shows_rows(cells, differences, side, area.bottom)
  require left <= max(patch.left, area.left), patch.right <= left + 2 * side
  require top <= max(patch.top, area.top), patch.bottom <= top + 2 * side

  claim mark.takes_in(differences, patch)

  prove every kind: Differing { mark.count(kind) >= count_in(differences, patch, kind) } by {
    nothing_is_below(differences, patch.left, patch.right, patch.top, patch.bottom, kind)
    patch_within_four(differences, patch, min(top + 2 * side, area.bottom), left, top, side, kind)
  }
}

proof fn patch_is_in_one_mark(
  marks: [Mark],
  cells: Map<Cell, Mark>,
  differences: SparsePlane,
  side: Int,
  patch: Rect,
) {
  spec area = differences.area

  require side >= 1, is_small(patch, side), differs_in(differences, patch)
  require area.right - area.left <= Int.max_value()
  require counts_rows(cells, differences, side, area.bottom),
    shows_rows(cells, differences, side, area.bottom)
  require every block: Block {
    block.is_empty_in(cells) or marks.any(mark => mark.holds(block, cells))
  }

  claim marks.any(mark => mark.takes_in(differences, patch))

  block = Block {
    column: max(patch.left - area.left, 0) / side,
    row: max(patch.top - area.top, 0) / side,
  }

  (left, top) = (area.left + block.column * side, area.top + block.row * side)
  prove every x: Int, y: Int {
    if patch.has(x, y) and differences.at(x, y) != 0 { not block.is_empty_in(cells) }
  } by {
    cell: Cell = (block.column + Int(x >= left + side), block.row + Int(y >= top + side))
    prove is_in_cell(area, cell, side, x, y)
  }

  prove every mark in marks {
    if mark.holds(block, cells) { mark.takes_in(differences, patch) }
  } by {
    block_takes_in(mark, block, cells, differences, side, patch)
  }
}
