fn moved(x: F64, y: F64, x_certainty: patch.Certainty = :firm) -> Finding {
  :found(Match { center: warp.origin, shift: Point { x, y }, x_certainty, y_certainty: :firm })
}

test "shifts are blended between tiles, in the page's own pixels" {
  wobble = Wobble.of([moved(0.0, 1.0), moved(1.0, 0.0)], 2, 10, 2)
  expect wobble.at(Point { x: 10.0, y: 10.0 }) == Point { x: 0.0, y: 2.0 }
  expect wobble.at(Point { x: 20.0, y: 3.0 }) == Point { x: 1.0, y: 1.0 }
  expect wobble.at(Point { x: 900.0, y: -50.0 }) == Point { x: 2.0, y: 0.0 }
}

test "a tile that slid away, or can't be measured, follows its neighbors" {
  var tiles = List.filled(9, moved(1.0, -1.0))
  tiles[4] = each(moved(4.0, 3.0), moved(0.0, -1.0, :guess), :blank, :erased, :unlike)
  expect Wobble.of(tiles, 3, 10, 1).shifts.all(shift => shift == Point { x: 1.0, y: -1.0 })
}

test "one measured tile fills the page, and none leaves it still" {
  var tiles = List.filled(12, Finding.blank)
  expect Wobble.of(tiles, 3, 10, 1).shifts.all(shift => shift == warp.origin)
  tiles[0] = moved(2.0, 0.5)
  expect Wobble.of(tiles, 3, 10, 1).shifts.all(shift => shift == Point { x: 2.0, y: 0.5 })
}
