import ./plane { Plane }

type Place = Int where 0 <= it < 24
type CellSide = Int where 1 <= it <= 5
data Dot { x: Place, y: Place, is_added: Bool }

const area = Rect.sized(-2, -3, 30, 30)

fn plotted(dots: [Dot]) -> Plane {
  var differences = Plane.blank(area)
  for dot in dots {
    differences.set(dot.x, dot.y, if dot.is_added { difference.added } else { difference.removed })
  }

  differences
}

test "every differing pixel is in a mark, and is counted once" (
  dots: List<Dot>,
  cell_side: CellSide,
) {
  differences = plotted(dots)
  marks = group(SparsePlane.of(differences), cell_side)
  expect marks.sum(mark => Int(mark.added))
    == differences.pixels.count(pixel => pixel == difference.added)
  expect marks.sum(mark => Int(mark.removed))
    == differences.pixels.count(pixel => pixel == difference.removed)
  expect dots.all(dot => marks.any(mark => mark.area.has(dot.x, dot.y)))
}

test "near pixels share a mark, and far ones don't" (first: Dot, second: Dot, cell_side: CellSide) {
  distance = max((first.x - second.x).abs(), (first.y - second.y).abs())
  marks = group(SparsePlane.of(plotted([first, second])), cell_side)
  if distance <= cell_side { expect marks.size == 1 }
  if distance >= 2 * cell_side { expect marks.size == 2 }
}

test "a mark has tight bounds and a kind" {
  dots = [
    Dot { x: 3, y: 1, is_added: true },
    Dot { x: 1, y: 4, is_added: false },
    Dot { x: 20, y: 9, is_added: true },
    Dot { x: 5, y: 20, is_added: false },
  ]
  marks = group(SparsePlane.of(plotted(dots)), 3)
  expect marks[0] == Mark { area: Rect.sized(1, 1, 3, 4), added: 1, removed: 1 }
  expect marks.map(mark => mark.kind()) == [:altered, :added, :removed]
}
