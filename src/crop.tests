import /test/paper

// The page has a dot at (10, 10), and the scan has one at (`x`, 10) instead.
fn moved_dot(x: Int) -> (Plane, Plane, Plane) {
  area = Rect.sized(0, 0, x + 20, 30)
  var page = Plane.blank(area), scan = Plane.blank(area)
  paper.paint(edit page, Rect.sized(10, 10, 3, 3), 255)
  paper.paint(edit scan, Rect.sized(x, 10, 3, 3), 255)
  (page, scan, difference.find(page, scan, Rect.sized(1, 1, x + 18, 28), 1).crop(area))
}

test "the approved page is on the left, then the scan, and then the differences" {
  (page, scan, differences) = moved_dot(20)
  drawn = panels(page, scan, differences, Rect.sized(10, 10, 13, 3), 4)
  expect drawn.area == Rect.sized(0, 0, 3 * 37 + 2 * gutter, 11)
  expect [13, 23].map(x => drawn.at(x, 5)) == [gray(255), gray(0)]
  expect [13, 23].map(x => drawn.at(45 + x, 5)) == [gray(0), gray(255)]
  expect [10, 13, 23].map(x => drawn.at(90 + x, 5)) == [frame_color, removed_color, added_color]
}

test "a wide place is shrunk, and keeps its small differences" {
  (page, scan, differences) = moved_dot(4000)
  drawn = panels(page, scan, differences, Rect.sized(10, 10, 3993, 3), 40)
  expect drawn.area.width() <= 3 * max_panel_side + 2 * gutter
  expect drawn.pixels.has(added_color) and drawn.pixels.has(removed_color)
}

test "a crop is a PNG file" {
  (page, scan, differences) = moved_dot(20)
  picture = png.decode(draw(page, scan, differences, Rect.sized(10, 10, 13, 3), 4))
  expect picture.at(13, 5) == 255 and picture.at(23, 5) == 0
}

test "a miniature shows the whole picture" {
  var page = Plane.blank(Rect.sized(0, 0, 30, 1000))
  page.pixels[27_000..].fill(255)
  small = png.decode(miniature(page))
  expect small.area == Rect.sized(0, 0, 10, 334)
    and (small.at(5, 299), small.at(5, 300)) == (0, 255)
}
