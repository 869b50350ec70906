fn moved(x: F64, y: F64, x_certainty: patch.Certainty = :firm) -> Finding {
  :found(Match { center: warp.origin, shift: Point { x, y }, x_certainty, y_certainty: :firm })
}

test "shifts are blended between tiles, in the page's own pixels" {
  wobble = Wobble.of([moved(0.0, 1.0), moved(1.0, 0.0)], 2, 10, 2)
  expect wobble.at(Point { x: 10.0, y: 10.0 }) == Point { x: 0.0, y: 2.0 }
  expect wobble.at(Point { x: 20.0, y: 3.0 }) == Point { x: 1.0, y: 1.0 }
  expect wobble.at(Point { x: 900.0, y: -50.0 }) == Point { x: 2.0, y: 0.0 }
}

test "a tile that slid away, or can't be measured, follows its neighbors" {
  var tiles = List.filled(9, moved(1.0, -1.0))
  tiles[4] = each(moved(4.0, 3.0), moved(0.0, -1.0, :guess), :blank, :erased, :unlike)
  expect Wobble.of(tiles, 3, 10, 1).shifts.all(shift => shift == Point { x: 1.0, y: -1.0 })
}

fn shifts_across(tiles: [Finding], columns: Int) -> List<F64> {
  Wobble.of(tiles, columns, 10, 1).shifts.map(shift => shift.x)
}

test "one measured tile fills its row and the next, and none leaves the page still" {
  var tiles = List.filled(12, Finding.blank)
  expect Wobble.of(tiles, 3, 10, 1).shifts.all(shift => shift == warp.origin)
  tiles[0] = moved(2.0, 0.5)
  expect Wobble.of(tiles, 3, 10, 1).shifts
    == List.filled(6, Point { x: 2.0, y: 0.5 }) + List.filled(6, warp.origin)
}

test "the end of a line goes by its own label, and not by nearer text in another row" {
  var tiles = List.filled(3 * 12, Finding.blank)
  for i in [10, 11] { tiles[i] = moved(-1.0, 0.0) }
  for i in [24, 25] { tiles[i] = moved(1.0, 0.0) }
  tiles[35] = each(moved(0.0, 0.0, :guess), moved(3.0, 0.0, :weak), moved(-0.5, 0.0, :weak))
  expect shifts_across(tiles, 12)[35].is_near(1.0, 0.05)
}

test "the ends of lines are followed only as far as a wave could go" {
  (measured, followed) = each(
    ([2.0, 2.0].list(), [2.0, 2.0].list()),
    ([3.0, 3.0].list(), [0.0, 0.0].list()),
    ([2.5, 2.5, 2.5].list(), [2.5, 2.5, 2.5].list()),
    ([-1.0, -1.0, 2.0].list(), [-1.0, -1.0, -1.0].list()),
  )

  expect shifts_across(measured.map(x => moved(x, 0.0, :weak)), measured.size) == followed
}

test "a lone firm shift is followed farther from its row than a weak one" {
  (certainty, shift, followed) =
    each((patch.Certainty.firm, 2.0, 2.0), (:firm, 3.0, 0.0), (:weak, 1.0, 1.0), (:weak, 2.0, 0.0))

  tiles = [moved(0.0, 0.0), moved(0.0, 0.0), :blank, moved(shift, 0.0, certainty)]
  expect shifts_across(tiles, 4)[3] == followed
}

test "the ends of a frame are followed where they disagree, and other rows aren't" {
  tiles = List.filled(8, moved(0.0, 0.0)) + List.filled(4, moved(0.0, 1.5))
  expect Wobble.of(tiles, 4, 10, 1).shifts[9].y == 0.0
  expect Wobble.of(tiles, 4, 10, 1, on_frames: [8, 9, 10, 11]).shifts[9].y == 1.5
}

test "a stretch of a frame isn't followed away from the rest of its row, however firm it is" {
  row = List.filled_by(8, i => moved(0.0, if i is 3 | 4 { 1.5 } else { 0.0 }))
  wobble = Wobble.of(row + row, 8, 10, 1, on_frames: List.filled_by(16, i => i))
  expect wobble.shifts.all(shift => shift.y == 0.0)
}
