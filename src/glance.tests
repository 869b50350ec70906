import /test/paper { Printer }
import ./helpers { page_of }
import ./prepare { RawScan }

const area = Rect.sized(0, 0, 600, 780)

fn prose(seed: Int) -> Plane {
  var page = Plane.blank(Rect.sized(0, 0, 1200, 800))
  Printer.new().write_prose(edit page, Rect.sized(120, 120, 960, 600), seed)
  page.shrunk(2).crop(area)
}

fn hint_for(
  page: Plane,
  scan: Plane,
  boxes: [Rect] = [],
  settings: Settings = Settings {},
) -> Hint {
  outline = Outline.of(page_of(page), boxes, settings) else panic("it's large enough")
  hints(
    [Frozen.of(outline)],
    Thumbnail.of_scan(RawScan { picture: scan }) else panic("it's large enough"),
  )[0]
}

test "nothing is held against a page's own scan, even if it's moved, signed and upside down" {
  set_time_limit(120s)
  (page, box) = (prose(1), Rect.sized(60, 200, 300, 300))
  var scan = copy page
  paper.paint(edit scan, box, 255)
  scan = Plane { area, pixels: scan.crop(area.moved(40, -55)).pixels.reversed() }
  hint = hint_for(page, scan, [box])
  expect (hint.added, hint.removed, hint.doubt, hint.seems_unlike) == (0, 0, 0, false)
}

test "nothing is held against a page that has white around it" {
  set_time_limit(120s)
  (page, glass) = (prose(1), Rect.sized(0, 0, 720, 936))
  hint = hint_for(page, Plane { area: glass, pixels: page.crop(glass.moved(-120, -156)).pixels })
  expect (hint.added, hint.removed, hint.seems_unlike) == (0, 0, false)
}

test "other text lacks the page's print, unless the tolerance could explain it" {
  set_time_limit(120s)
  tolerance = each(1, 2)
  hint = hint_for(prose(1), prose(2), [], Settings { tolerance })
  expect hint.seems_unlike and hint.added == 0 and (hint.removed > 0) == (tolerance == 1)
}

test "a blank page can explain only what's in its boxes" {
  set_time_limit(120s)
  boxes = [Rect.sized(50, 50, 500, 320)].first_items(each(0, 1))
  expect (hint_for(Plane.blank(area), prose(1), boxes, Settings { speck_size: 0 }).added > 0)
    == boxes.is_empty()
}

test "holes that are ignored don't count against a page, wherever it lies in the sheet" {
  set_time_limit(120s)
  var punched = Plane.blank(area)
  paper.punch(edit punched, 3)
  scan = Plane { area, pixels: punched.crop(area.moved(each(0, -70), 0)).pixels }
  ignores_holes = each(false, true)
  hint = hint_for(Plane.blank(area), scan, [], Settings { speck_size: 0, ignores_holes })
  expect (hint.added == 0) == ignores_holes
}

test "text still counts against a blank page while holes are ignored" {
  set_time_limit(120s)
  settings = Settings { speck_size: 0, ignores_holes: true }
  expect hint_for(Plane.blank(area), prose(1), [], settings).added > 0
}
