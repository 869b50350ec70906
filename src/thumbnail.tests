import /test/paper

fn thumbnail_with(marks: [Rect], darkness: u8 = 255) -> Thumbnail {
  var fine = Plane.blank(Rect.sized(0, 0, 768, 768))
  for mark in marks { paper.paint(edit fine, mark, darkness) }
  Thumbnail.of(fine) else panic("it's large enough")
}

test "a blot stands out, and the middle of a ruled line doesn't" {
  set_time_limit(120s)
  small = thumbnail_with([Rect.sized(96, 96, 8, 8), Rect.sized(100, 400, 600, 4)])
  expect small.relief.area == Rect.sized(0, 0, width, width)
  expect small.relief.at(24, 24) == 2 * flat and small.relief.at(100, 100) == flat
  expect small.is_dark_at(24, 24) and small.is_dark_at(100, 100) and not small.is_dark_at(50, 50)
}

test "dust and pale shading darken no cell" {
  set_time_limit(120s)
  expect thumbnail_with([Rect.sized(96, 96, 2, 2)]).dark_count() == 0
  expect thumbnail_with([Rect.sized(0, 0, 500, 500)], darkness: 90).dark_count() == 0
}

test "a small picture or a long strip has no thumbnail" {
  expect Thumbnail.of(Plane.blank(each(Rect.sized(0, 0, 575, 800), Rect.sized(0, 0, 2401, 600))))
    is none
}
