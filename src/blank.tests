import /test/paper
import ./plane { Plane }

fn with_dot(width: Size, height: Size, side: Size) -> RawScan {
  var picture = Plane.blank(Rect.sized(0, 0, width, height))
  paper.paint(edit picture, Rect.sized(20, 20, side, side), 255)
  RawScan { picture }
}

test "a sheet is blank if its marks are no larger than a speck" {
  expect is_blank(with_dot(60, 80, 1), [60], Settings {})
  expect not is_blank(with_dot(60, 80, 2), [60], Settings {})
  expect is_blank(with_dot(80, 60, 2), [60], Settings { speck_size: 4 })
}

test "a speck is measured in the pixels of the page that's nearest in width" {
  expect is_blank(with_dot(120, 160, 2), [60, 400], Settings {})
  expect not is_blank(with_dot(120, 160, 2), [60, 120], Settings {})
}

test "a sheet that's far from any page's size is measured in its own pixels" {
  page_width = each(1, 500, raster.max_side)
  expect is_blank(with_dot(60, 80, 1), [page_width], Settings {})
  expect not is_blank(with_dot(60, 80, 2), [page_width], Settings {})
}

test "a sheet of any shape can be judged" (width: u8, height: u8, page_width: u8) {
  set_time_limit(120s)
  expect is_blank(with_dot(1 + width / 4, 1 + height / 4, 0), [1 + page_width / 4], Settings {})
}
