import random
import /test/paper
import ./helpers { page_of }
import ./patch { Finding, Match }
import ./prepare { Page }
import ./warp { Affine, Point }
import ./wobble { Wobble }

// The page is several bands tall, and its blots lie about the palest shade that can differ.
test "judging only the inked parts of bands misses nothing in the whole pictures" (seed: u32) {
  set_time_limit(120s)
  var rng = random.new(seed)
  area = Rect.sized(0, 0, 150, 200)
  var page = Plane.blank(area), sheet = Plane.blank(area)
  for _ in 0..rng.below(8) {
    blot = Rect.sized(rng.between(-3, 149), rng.between(-3, 199), 4, 4)
    darkness = [u8(55), 56, 255][rng.below(3)]
    if rng.chance(0.6) { paper.paint(edit page, blot, darkness) }
    if rng.chance(0.6) { paper.paint(edit sheet, blot, darkness) }
  }

  approved = page_of(page)
  scan = Scan.of(sheet, approved) else panic("they're the same size")
  angle = [0.0, 0.03, 1.57][rng.below(3)] * rng.float()
  center = warp.center_of(area)
  map = warp.Affine.similarity(warp.Point { x: angle.cos(), y: angle.sin() }, center, center)
  view = View { area: area.grown(5), map }
  (boxes, tolerance) = ([Rect.sized(rng.below(100), rng.below(150), 50, 50)], rng.below(4))

  seen = view.cover(sheet, view.area.grown(4))
  printed = page.crop(seen.area)
  whole = difference.find(printed, unsigned(printed, seen, boxes), view.area, tolerance)
  overlay = Overlay { page: approved.picture, scan, view }
  expect overlay.unsigned_differences(boxes, tolerance).crop(view.area) == whole.crop(view.area)
}

// The claims on bands and marks hold only where `Overlay.shows` does, which this tries.
test "a redrawn scan is one whole picture, whose ink is all where it's looked for" (seed: u32) {
  set_time_limit(120s)
  var rng = random.new(seed)
  (area, scale) = (Rect.sized(0, 0, 70, 50), [0.5, 1.0, 1.4, 2.0, 3.0, 4.4][rng.below(6)])
  var sheet = Plane.blank(Affine.scaling(scale).bounds(area))
  for _ in 0..3 {
    (x, y) = (rng.between(-3, sheet.area.right), rng.between(-3, sheet.area.bottom))
    blot = Rect.sized(x, y, rng.between(1, 12), rng.between(1, 12))
    paper.paint(edit sheet, blot, [u8(56), 255][rng.below(2)])
  }

  scan = Scan.of(sheet, Page.blank(area)) else panic("the resolutions are close")
  angle = [0.0, 0.15, 6.3][rng.below(3)] * rng.float()
  across = Point { x: angle.cos(), y: angle.sin() }.times(scale / F64(scan.factor))
  map = Affine.similarity(across, warp.center_of(area), warp.center_of(scan.source.area))
  tiles = List.filled_by(9, _ => {
    shift = Point { x: rng.float() - 0.5, y: rng.float() - 0.5 }
    Finding.found(Match { center: warp.origin, shift, x_certainty: :firm, y_certainty: :firm })
  })

  view = View { area: area.grown(10), map, wobble: Wobble.of(tiles, 3, 2, rng.between(1, 12)) }
  (whole, places) = (view.cover(scan.source, view.area), view.places_of(scan.inked))
  part = Rect.sized(rng.between(-50, 70), rng.between(-20, 50), rng.below(99), rng.below(40))
  drawn = view.cover(scan.source, part)
  expect drawn.area.covers(part) and drawn == whole.crop(drawn.area)
  for y in whole.area.top..whole.area.bottom {
    for x in whole.area.left..whole.area.right {
      expect whole.at(x, y) < difference.least_ink or places.any(place => place.has(x, y))
    }
  }
}
