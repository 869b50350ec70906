import ./plane { Plane }
import ./warp { Point }

test "a box's place in a finer scan is in that scan's own pixels" {
  (area, page) = (Rect.sized(0, 0, 120, 90), Page.blank(Rect.sized(0, 0, 40, 30)))
  scan = Scan.of(Plane.blank(area), page) else panic("the resolutions are close")
  center = warp.center_of(page.picture.area)
  upside_down = View {
    area: page.picture.area,
    map: Affine.similarity(Point { x: -1.0, y: 0.0 }, center, center),
  }

  expect places_in(scan, upside_down, [Rect.sized(2, 4, 10, 6)], 1) == [Rect.sized(81, 57, 36, 24)]
}
