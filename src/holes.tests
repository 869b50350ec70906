fn solid(left: Int, top: Int, width: Size, height: Size) -> Mark {
  Mark { area: Rect.sized(left, top, width, height), added: width * height, removed: 0 }
}

// A fiftieth of this page's shorter side is 6.38, a twenty-fifth is 12.76, and a tenth is 31.9.
const upright = Rect.sized(0, 0, 319, 500)

test "a hole's sides go by the page's shorter side, and aren't rounded" {
  (page, side) = (each(upright, Rect.sized(0, 0, 500, 319)), each(6, 7, 12, 13))
  expect is_hole(solid(5, 100, side, 10), page) == (side is 7 | 12)
  expect is_hole(solid(5, 100, 10, side), page) == (side is 7 | 12)
}

test "a hole may be near any edge, across it or beyond it" {
  reach = each(-200, 0, 5, 31, 32)
  (left, top) = each((reach - 10, 99), (319 - reach, 99), (99, reach - 10), (99, 500 - reach))
  expect is_hole(solid(left, top, 10, 10), upright) == (reach != 32)
}

test "a hole fills three fifths of its rectangle, which isn't rounded" {
  added = each(29, 30)
  expect is_hole(Mark { ..solid(5, 100, 7, 7), added }, upright) == (added == 30)
}

test "nothing that was removed or altered is a hole" {
  removed = each(1, 100)
  expect not is_hole(Mark { ..solid(5, 100, 10, 10), added: 100 - removed, removed }, upright)
}
