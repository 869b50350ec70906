import /test/paper

fn solid(left: Int, top: Int, width: Size, height: Size) -> Mark {
  Mark { area: Rect.sized(left, top, width, height), added: width * height, removed: 0 }
}

// A fiftieth of this page's shorter side is 6.38, a twenty-fifth is 12.76, and a tenth is 31.9.
const upright = Rect.sized(0, 0, 319, 500)

test "a hole's sides go by the page's shorter side, and aren't rounded" {
  (page, side) = (each(upright, Rect.sized(0, 0, 500, 319)), each(6, 7, 12, 13))
  expect measures_like_hole(solid(5, 100, side, 10), page) == (side is 7 | 12)
  expect measures_like_hole(solid(5, 100, 10, side), page) == (side is 7 | 12)
}

test "a hole may be near any edge, across it or beyond it" {
  reach = each(-200, 0, 5, 31, 32)
  (left, top) = each((reach - 10, 99), (319 - reach, 99), (99, reach - 10), (99, 500 - reach))
  expect measures_like_hole(solid(left, top, 10, 10), upright) == (reach != 32)
}

test "a hole fills three fifths of its rectangle, which isn't rounded" {
  added = each(29, 30)
  expect measures_like_hole(Mark { ..solid(5, 100, 7, 7), added }, upright) == (added == 30)
}

test "nothing that was removed or altered is a hole" {
  removed = each(1, 100)
  expect not measures_like_hole(
    Mark { ..solid(5, 100, 10, 10), added: 100 - removed, removed },
    upright,
  )
}

fn painted(area: Rect, shade: u8) -> Plane {
  var picture = Plane.blank(upright)
  paper.paint(edit picture, area, shade)
  picture
}

const spot = solid(10, 100, 10, 8)

test "on each side, a hole is clear of print by twice the tolerance" {
  (tolerance, gap, shade) = (each(0, 1, 2), each(0..6), each(u8(15), 16))
  (x, y) = each((9 - gap, 104), (20 + gap, 104), (15, 99 - gap), (15, 108 + gap))
  page = SparsePlane.of(painted(Rect.sized(x, y, 1, 1), shade))
  expect is_hole(spot, page, SparsePlane.of(painted(spot.area, difference.added)), tolerance)
    == (shade == 15 or gap >= [1, 2, 4][tolerance])
}

// The middle goes from 12.5 to 17.5 across, and from 102 to 106 down.
test "a hole has no gap in its middle, which isn't rounded" {
  (x, y) = (each(11, 12, 17, 18), each(101, 102, 105, 106))
  var differences = painted(spot.area, difference.added)
  differences.set(x, y, 0)
  expect is_hole(spot, SparsePlane.blank(upright), SparsePlane.of(differences), 1)
    == (x is 11 | 18 or y is 101 | 106)
}
