// Groups differing pixels into marks, such as an added word or an altered digit.
import ./difference
import ./plane { Rect }
import ./sheet { Sheet }

// The bounds of a group of differing pixels, and how many of them there are of each kind.
pub data Mark { area: Rect, added: Size, removed: Size }

pub type Kind = added | removed | altered

pub fn Mark.pixel_count(self) -> Int { @added + @removed }

pub fn Mark.kind(self) -> Kind {
  if @removed == 0 { :added } else if @added == 0 { :removed } else { :altered }
}

fn Mark.joined(self, other: Mark) -> Mark {
  Mark {
    area: @area.union(other.area),
    added: @added + other.added,
    removed: @removed + other.removed,
  }
}

// A cell's column and row.
type Cell = (Int, Int)

// Divides the sheet into square cells, and makes a mark of each group of touching cells that have
// differences. So pixels within `cell_side` of each other always share a mark. The marks are in
// the order of their top rows.
pub fn group(differences: Sheet, cell_side: Int) -> List<Mark> {
  require cell_side >= 1

  var cells = marks_by_cell(differences, cell_side), marks = List<Mark>()
  for first in cells.keys() {
    var mark = cells.swap_remove(first) else continue
    var to_visit: List<Cell> = [first]
    while to_visit.pop() is some((column, row)) {
      for near_row in row - 1..=row + 1 {
        for near_column in column - 1..=column + 1 {
          neighbor = cells.swap_remove((near_column, near_row)) else continue
          mark = mark.joined(neighbor)
          to_visit.push((near_column, near_row))
        }
      }
    }

    marks.push(mark)
  }

  marks
}

fn marks_by_cell(differences: Sheet, cell_side: Int) -> Map<Cell, Mark> {
  var cells = Map<Cell, Mark>()
  area = differences.area
  for row, run in differences.runs {
    if run.pixels.is_empty() { continue }
    for column in (run.left - area.left) / cell_side
        ..(run.right() - area.left).ceil_div(cell_side) {
      edge = area.left + column * cell_side
      (left, right) = (max(edge, run.left), min(edge + cell_side, run.right()))
      pixels = run.pixels[left - run.left..right - run.left]
      piece = mark_in(pixels, left, area.top + row) else continue
      cell = (column, row / cell_side)
      cells[cell] = if cells.get(cell) is some(above) { above.joined(piece) } else { piece }
    }
  }

  cells
}

// Returns the mark that a run of pixels makes, where the run starts at (`left`, `y`).
fn mark_in(run: [u8], left: Int, y: Int) -> Mark? {
  first = try run.find_where(pixel => pixel != 0)
  last = try run.find_last_where(pixel => pixel != 0)
  Mark {
    area: Rect { left: left + first, top: y, right: left + last + 1, bottom: y + 1 },
    added: run.count(pixel => pixel == difference.added),
    removed: run.count(pixel => pixel == difference.removed),
  }
}
