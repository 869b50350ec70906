// Groups differing pixels into marks, such as an added word or an altered digit.
part proofs/cells, proofs/marks

import ./difference
import ./plane { Rect }
import ./sparse { SparsePlane }

// The bounds of a group of differing pixels, and how many of them there are of each kind.
pub data Mark { area: Rect, added: Size, removed: Size }

pub type Kind = added | removed | altered

pub fn Mark.pixel_count(self) -> Int { @added + @removed }

pub fn Mark.kind(self) -> Kind {
  if @removed == 0 { :added } else if @added == 0 { :removed } else { :altered }
}

fn Mark.joined(self, other: Mark) -> Mark {
  Mark {
    area: @area.union(other.area),
    added: @added + other.added,
    removed: @removed + other.removed,
  }
}

// The values of a pixel that differs.
pub type Differing = u8 where it == difference.added or it == difference.removed

pub spec fn Mark.count(self, kind: Differing) -> Int {
  if kind == difference.added { @added } else { @removed }
}

// Counts the pixels of one kind in an area.
pub spec fn count_in(differences: SparsePlane, area: Rect, kind: Differing) -> Int {
  claim if result > 0 { differs_in(differences, area) }

  count_down(differences, area.left, area.right, area.top, area.bottom, kind)
}

spec fn count_down(
  differences: SparsePlane,
  left: Int,
  right: Int,
  top: Int,
  bottom: Int,
  kind: Differing,
) -> Int {
  claim result >= 0
  claim if result > 0 {
    any y in top..bottom { count_along(differences, left, right, y, kind) > 0 }
  }

  decreases max(bottom - top, 0)

  if bottom <= top { return 0 }
  count_down(differences, left, right, top, bottom - 1, kind)
    + count_along(differences, left, right, bottom - 1, kind)
}

spec fn count_along(
  differences: SparsePlane,
  left: Int,
  right: Int,
  y: Int,
  kind: Differing,
) -> Int {
  claim result >= 0
  claim if result > 0 {
    any x in left..right { differences.shade(x, y) == kind }
  }

  decreases max(right - left, 0)

  if right <= left { return 0 }
  count_along(differences, left, right - 1, y, kind) + Int(differences.shade(right - 1, y) == kind)
}

spec fn total_in(marks: [Mark], kind: Differing) -> Int {
  if kind == difference.added {
    marks.sum(mark => mark.added)
  } else {
    marks.sum(mark => mark.removed)
  }
}

pub spec fn is_small(patch: Rect, side: Int) -> Bool {
  patch.right - patch.left <= side and patch.bottom - patch.top <= side
}

pub spec fn differs_in(differences: SparsePlane, patch: Rect) -> Bool {
  any x: Int, y: Int { patch.has(x, y) and differences.at(x, y) != 0 }
}

// Whether the mark surrounds all the differing pixels of a patch, and counts at least as many.
pub spec fn Mark.takes_in(self, differences: SparsePlane, patch: Rect) -> Bool {
  (every x: Int, y: Int {
    if patch.has(x, y) and differences.at(x, y) != 0 { @area.has(x, y) }
  }) and every kind: Differing { @count(kind) >= count_in(differences, patch, kind) }
}

// A cell's column and row.
type Cell = (Int, Int)

// Divides the area into square cells, and makes a mark of each group of touching cells that have
// differences. So pixels within `cell_side` of each other always share a mark. The marks are in
// the order of their top rows.
pub fn group(differences: SparsePlane, cell_side: Int) -> List<Mark> {
  require cell_side >= 1, differences.area.width() < Int.max_value()

  // Together the marks count each differing pixel once, and there's no mark without one.
  claim every kind: Differing {
    total_in(result, kind) == count_in(differences, differences.area, kind)
  }

  claim if differences.is_all_zero() { result.is_empty() }

  // A blot is never split into specks, wherever it falls on the cells.
  claim every patch: Rect {
    if is_small(patch, cell_side) and differs_in(differences, patch) {
      result.any(mark => mark.takes_in(differences, patch))
    }
  }

  cells = marks_by_cell(differences, cell_side)
  spec all = cells
  marks = join_touching(cells)
  prove every patch: Rect {
    if is_small(patch, cell_side) and differs_in(differences, patch) {
      marks.any(mark => mark.takes_in(differences, patch))
    }
  } by {
    patch_is_in_one_mark(marks, all, differences, cell_side, patch)
  }

  marks
}

fn join_touching(take cells: Map<Cell, Mark>) -> List<Mark> {
  spec all = old cells
  claim every kind: Differing { total_in(result, kind) == total_in(all.values(), kind) }
  claim result.size <= all.size
  claim every block: Block {
    block.is_empty_in(all) or result.any(mark => mark.holds(block, all))
  }

  var marks = List<Mark>()
  keys = cells.keys()
  for at, first in keys {
    invariant marks.size <= at
    invariant every kind: Differing {
      total_in(marks, kind) + total_in(cells.values(), kind) == total_in(all.values(), kind)
    }

    invariant every cell: Cell {
      if cells.has(cell) { keys[at..].has(cell) }
    }

    invariant every block: Block {
      block.is_intact(all, cells) or marks.any(mark => mark.holds(block, all))
    }

    if cells.has(first) { marks.push(gather(edit cells, first)) }
  }

  prove cells.is_empty() or cells.has(cells.keys()[0])
  marks
}

// Takes out a cell and all those that are linked to it, and joins their marks.
fn gather(edit cells: Map<Cell, Mark>, first: Cell) -> Mark {
  claim every cell: Cell {
    if cells.has(cell) { (old cells).has(cell) and cell != first }
  }

  claim every kind: Differing {
    result.count(kind) + total_in(cells.values(), kind) == total_in((old cells).values(), kind)
  }

  claim every block: Block {
    block.is_intact(old cells, cells) or result.holds(block, old cells)
  }

  var mark = cells.swap_remove(first) else panic("the first cell has a mark")
  var to_visit: List<Cell> = [first]
  loop {
    invariant is_gathered(mark, old cells, cells) and not cells.has(first)
    invariant every cell: Cell {
      if (old cells).has(cell) and not cells.has(cell) {
        to_visit.has(cell) or is_cut_off(cell, cells)
      }
    }

    next = to_visit.pop() else break
    gather_neighbors(edit cells, next, edit mark, edit to_visit, proof_only(old cells))
  }

  prove every block: Block {
    block.is_intact(old cells, cells) or mark.holds(block, old cells)
  } by {
    block_is_gathered_whole(block, mark, old cells, cells)
  }

  mark
}

fn gather_neighbors(
  edit cells: Map<Cell, Mark>,
  middle: Cell,
  edit mark: Mark,
  edit to_visit: List<Cell>,
  all: ProofOnly<Map<Cell, Mark>>,
) {
  proved require is_gathered(mark, all, cells)
  claim is_gathered(mark, all, cells) and is_cut_off(middle, cells)
  claim are_queued(old cells, cells, old to_visit, to_visit)

  (column, row) = middle
  for near_row in row - 1..row + 2 {
    invariant is_gathered(mark, all, cells) and are_queued(old cells, cells, old to_visit, to_visit)
    invariant every cell: Cell {
      if touches(cell, middle) and cell.1 < near_row { not cells.has(cell) }
    }

    for near_column in column - 1..column + 2 {
      invariant is_gathered(mark, all, cells)
        and are_queued(old cells, cells, old to_visit, to_visit)
      invariant every cell: Cell {
        if touches(cell, middle)
            and (cell.1 < near_row or (cell.1 == near_row and cell.0 < near_column)) {
          not cells.has(cell)
        }
      }

      neighbor = cells.swap_remove((near_column, near_row)) else continue
      mark = mark.joined(neighbor)
      to_visit.push((near_column, near_row))
    }
  }
}

fn marks_by_cell(differences: SparsePlane, cell_side: Int) -> Map<Cell, Mark> {
  require cell_side >= 1
  spec area = differences.area
  claim every kind: Differing {
    total_in(result.values(), kind) == count_in(differences, area, kind)
  }

  claim counts_rows(result, differences, cell_side, area.bottom)
  claim shows_rows(result, differences, cell_side, area.bottom)
  claim if differences.is_all_zero() { result.is_empty() }

  var cells = Map<Cell, Mark>()
  for row in 0..differences.runs.size {
    invariant every kind: Differing {
      total_in(cells.values(), kind)
        == count_down(differences, area.left, area.right, area.top, area.top + row, kind)
    }

    spec before = cells
    add_row(edit cells, differences, row, cell_side)
    proof one_more_row(before, cells, differences, row, cell_side)
  }

  cells
}

fn add_row(edit cells: Map<Cell, Mark>, differences: SparsePlane, row: Size, cell_side: Int) {
  require cell_side >= 1, row < differences.runs.size
  spec y = differences.area.top + row
  claim adds_pixels(old cells, cells, differences, row, cell_side, differences.area.right)

  (area, run) = (differences.area, differences.runs[row])
  (start, end) = (max(run.left, area.left), min(run.right(), area.right))
  if start >= end { return }
  for column in (start - area.left) / cell_side..(end - area.left).ceil_div(cell_side) {
    invariant adds_pixels(
      old cells,
      cells,
      differences,
      row,
      cell_side,
      min(max(area.left + column * cell_side, start), end),
    )

    edge = area.left + column * cell_side
    (left, right) = (max(edge, start), min(edge + cell_side, end))
    pixels = run.pixels[left - run.left..right - run.left]
    proof count_of_slice(differences, pixels, left, y)
    spec before = cells
    piece = mark_in(pixels, left, area.top + row) else {
      proof blank_stretch(old cells, cells, differences, row, cell_side, left, right)
      continue
    }

    add_piece(edit cells, (column, row / cell_side), piece)

    proof marked_stretch(
      old cells,
      before,
      cells,
      differences,
      row,
      cell_side,
      column,
      left,
      right,
      piece,
    )
  }

  proof blank_stretch(old cells, cells, differences, row, cell_side, end, area.right)
}

fn add_piece(edit cells: Map<Cell, Mark>, cell: Cell, piece: Mark) {
  claim adds_piece(old cells, cells, cell, piece)

  cells[cell] = if cells.get(cell) is some(above) { above.joined(piece) } else { piece }
}

// Returns the mark that a run of pixels makes, where the run starts at (`left`, `y`).
fn mark_in(run: [u8], left: Int, y: Int) -> Mark? {
  claim every kind: Differing { count_of(result, kind) == run.count_of(kind) }
  claim every i, pixel in run {
    if pixel != 0 { shows(result, left + i, y) }
  }

  claim (result is none) == run.all(pixel => pixel == 0)

  first = try run.find_where(pixel => pixel != 0)
  last = try run.find_last_where(pixel => pixel != 0)
  Mark {
    area: Rect { left: left + first, top: y, right: left + last + 1, bottom: y + 1 },
    added: run.count(pixel => pixel == difference.added),
    removed: run.count(pixel => pixel == difference.removed),
  }
}
