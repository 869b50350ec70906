import random
import /test/paper { Printer, Scanner }

const page_area = Rect.sized(0, 0, 128, 128)
const square = Rect.sized(32, 32, 64, 64)

fn page_with(first_line: Str, second_line: Str) -> Plane {
  var page = Plane.blank(page_area)
  printer = Printer.new()
  printer.write(edit page, 10, 16, first_line)
  printer.write(edit page, 4, 60, second_line)
  page
}

fn moved(page: Plane, x: F64, y: F64) -> Plane {
  Scanner { shift: (x, y), paper: 0.0, noise: 4 }.scan(page)
}

test "text is found to a fraction of a pixel" {
  page = page_with("Buyer", "pays 30")
  for (x, y) in [(0.0, 0.0), (2.5, -1.25), (-3.7, 3.4)] {
    :found(found) = find(page, moved(page, x, y), square, 5) else panic("not found")
    expect found.x_certainty == :firm and found.y_certainty == :firm
    expect found.shift.minus(Point { x, y }).length() < 0.15
  }
}

test "a ruled line only shows a move across it" {
  var page = Plane.blank(page_area)
  paper.paint(edit page, Rect.sized(0, 60, 128, 3), 255)
  :found(found) = find(page, moved(page, 3.0, 2.0), square, 5) else panic("not found")
  expect found.y_certainty == :firm and found.x_certainty == :guess
  expect (found.shift.y - 2.0).abs() < 0.1
}

test "the end of a line shows a move along it, but only weakly" {
  var page = Plane.blank(page_area)
  paper.paint(edit page, Rect.sized(0, 60, 42, 2), 255)
  :found(found) = find(page.blurred(), moved(page.blurred(), 3.0, 0.0), square, 5) else {
    panic("not found")
  }

  // The scan's ink is faded, so its line seems to end a fraction of a pixel early.
  expect found.x_certainty == :weak and warp.whole(found.shift.x) == 3
}

// The dots are drawn at twice the size, so that they and their shift fall between pixels.
test "a row of dots is never surely found at the wrong dot" {
  set_time_limit(120s)
  (pitch, size) = (each(8..=15), each(4, 6))
  var dots = Plane.blank(Rect.sized(-20, 0, 136, 96))
  for left in -20..116 by pitch {
    paper.paint(edit dots, Rect.sized(left, 46, size, size), 255)
  }

  scans = List.filled_by(8, shift => dots.crop(Rect.sized(-shift, 0, 96, 96)).shrunk(2).blurred())
  for shift, scan in scans {
    :found(found) = find(scans[0], scan, Rect.sized(8, 8, 32, 32), 5) else panic("not found")
    expect found.x_certainty == :guess or (found.shift.x - F64(shift) / 2.0).abs() < 0.5
    expect found.y_certainty != :guess and found.shift.y.abs() < 0.5
  }
}

test "blank, erased and different squares are told apart" {
  (page, blank) = (page_with("Buyer", "pays 30"), Plane.blank(page_area))
  expect find(blank, page, square, 5) == :blank
  expect find(page, blank, square, 5) == :erased
  expect find(page, page_with("Seller", "owes it"), square, 5) == :unlike
}

test "a line that's barely ink once it's shrunk is still found in a paler scan" {
  var page = Plane.blank(page_area), scan = Plane.blank(page_area)
  paper.paint(edit page, Rect.sized(0, 60, 128, 1), 16)
  paper.paint(edit scan, Rect.sized(0, 62, 128, 1), 13)
  expect find(page, scan, square, 5).best_match()?.shift.y == 2.0
}

test "handwriting in a box doesn't turn an erased square into a different one" {
  page = page_with("Buyer", "")
  var signed = Plane.blank(page_area)
  box = Rect.sized(0, 70, 128, 58)
  paper.sign(edit signed, box)
  expect find(page, signed, square, 5, [box]) == :erased
}

test "a line is found under handwriting, but only weakly" {
  var page = Plane.blank(page_area)
  paper.paint(edit page, Rect.sized(0, 60, 128, 3), 255)
  :found(clean) = find_signed(page, moved(page, 0.0, 2.0), square, 5, [page_area]) else {
    panic("not found")
  }

  expect clean.y_certainty == :firm

  var signed = copy page
  paper.sign(edit signed, Rect.sized(10, 30, 108, 50))
  :covered(under) = find_signed(page, moved(signed, 0.0, 2.0), square, 5, [page_area]) else {
    panic("not covered")
  }

  expect under.y_certainty == :weak and (under.shift.y - 2.0).abs() < 0.3
}

// A shift's cost, its squared length, and how far it goes down and across.
type Trial = (Int, Int, Int, Int)

// Works on one pixel at a time, and shares no sums with the others.
fn plain_find(approved: Plane, scan: Plane, area: Rect, reach: Int, boxes: [Rect] = []) -> Finding {
  ours = approved.crop(area).pixels
  if not plain_has_contrast(ours) { return :blank }

  var tried = List<Trial>()
  for y in -reach..=reach {
    for x in -reach..=reach {
      var cost = 0
      for i, pixel in plain_seen(approved, scan, area, x, y, boxes) {
        cost += (Int(pixel) - ours[i]) * (Int(pixel) - ours[i])
      }

      tried.push((cost, x * x + y * y, y, x))
    }
  }

  (cost, _, y, x) = tried.min() else panic("a shift was tried")
  theirs = plain_seen(approved, scan, area, x, y, boxes)
  (our_part, their_part) = (plain_covariance(ours, ours), plain_covariance(theirs, theirs))
  if plain_covariance(ours, theirs) <= 0.8 * (our_part * their_part).sqrt() {
    if not plain_has_contrast(scan.crop(area.grown(reach)).pixels) { return :erased }
    is_inked = plain_has_contrast(plain_seen(approved, scan, area.grown(reach), 0, 0, boxes))
    return if is_inked { :unlike } else { :erased }
  }

  worse = cost + cost / 8 + warp.whole((our_part + their_part) / 400.0)
  (count, at) = (2 * reach + 1, (y + reach) * (2 * reach + 1) + x + reach)
  var found = Match {
    center: warp.center_of(area),
    shift: Point { x: F64(x), y: F64(y) },
    x_certainty: :guess,
    y_certainty: :guess,
  }

  if x.abs() < reach
      and plain_rivals(tried, at, 1, worse, reach).all(other => (other.3 - x).abs() < 2) {
    found.shift.x += lowest_point(tried[at - 1].0, cost, tried[at + 1].0)
    found.x_certainty = certainty(tried[at - 1].0, cost, tried[at + 1].0)
  }

  if y.abs() < reach
      and plain_rivals(tried, at, count, worse, reach).all(other => (other.2 - y).abs() < 2) {
    found.shift.y += lowest_point(tried[at - count].0, cost, tried[at + count].0)
    found.y_certainty = certainty(tried[at - count].0, cost, tried[at + count].0)
  }

  :found(found)
}

// Half a pixel along the axis costs up to a third of what a whole one does.
fn plain_rivals(tried: [Trial], best: Int, step: Int, worse: Int, reach: Int) -> List<Trial> {
  whole_pixel = (tried[best - step].0 + tried[best + step].0) / 2 - tried[best].0
  tried.filter(other => other.0 < worse + if reach <= 5 { whole_pixel / 3 } else { 0 })
}

fn plain_has_contrast(pixels: [u8]) -> Bool { (pixels.max() else 0) - (pixels.min() else 0) >= 16 }

// Returns the scan's pixels at a shift, with no more ink in the boxes than the page has.
fn plain_seen(approved: Plane, scan: Plane, area: Rect, x: Int, y: Int, boxes: [Rect]) -> List<u8> {
  var seen = Plane { area, pixels: scan.crop(area.moved(x, y)).pixels }
  for box in boxes {
    both = box.overlap(area) else continue
    for row in both.top..both.bottom {
      for column in both.left..both.right {
        seen.set(column, row, min(seen.at(column, row), approved.at(column, row)))
      }
    }
  }

  seen.pixels
}

fn plain_covariance(first: [u8], second: [u8]) -> F64 {
  var products = 0
  for i, pixel in first { products += Int(pixel) * second[i] }
  sums = F64(first.sum(pixel => Int(pixel))) * F64(second.sum(pixel => Int(pixel)))
  F64(products) - sums / F64(first.size)
}

// A few blots and lines, and a copy that's moved and may have gained or lost some.
fn any_pictures(edit rng: random.Rng) -> (Plane, Plane) {
  var page = Plane.blank(page_area), scan = Plane.blank(page_area)
  (x, y) = (rng.between(-6, 6), rng.between(-6, 6))
  for _ in 0..rng.below(1 << rng.below(7)) {
    blot = Rect.sized(rng.below(100), rng.below(100), 1 << rng.below(8), 1 << rng.below(6))
    darkness = [u8(15), 16, 255, u8(rng.below(256))][rng.below(4)]
    if rng.chance(0.9) { paper.paint(edit page, blot, darkness) }
    if rng.chance(0.9) { paper.paint(edit scan, blot.moved(x, y), darkness) }
  }

  (page, scan)
}

test "a square is found as a plain version finds it, in boxes or out of them" (seed: u32) {
  set_time_limit(120s)
  var rng = random.new(seed)
  (page, scan) = any_pictures(edit rng)
  side = [32, 64][rng.below(2)]
  area = Rect.sized(rng.below(100), rng.below(100), side, side)
  boxes = List.filled_by(rng.below(3), _ => Rect.sized(rng.below(100), rng.below(100), 40, 20))
  reach = rng.between(1, 3)
  expect find(page, scan, area, reach, boxes) == plain_find(page, scan, area, reach, boxes)
}

test "two squares at once are found as a plain version finds each" (seed: u32) {
  set_time_limit(120s)
  var rng = random.new(seed)
  (page, scan) = any_pictures(edit rng)
  reach = rng.between(5, 6)
  first = Rect.sized(rng.between(6, 90), rng.between(6, 90), 32, 32)
  two = [first, Rect.sized(rng.between(6, 90), rng.between(6, 90), 32, 32)]
  expect two.all(area => is_ordinary(page, scan, area, reach, []))
  expect find_two(page, scan, two, reach)
    == [plain_find(page, scan, two[0], reach), plain_find(page, scan, two[1], reach)]
}

test "a square and its quarters are found as a plain version finds each" (seed: u32) {
  set_time_limit(120s)
  var rng = random.new(seed)
  (page, scan) = any_pictures(edit rng)
  tallies = map_quarters(square, area => Tally.of(page, area))
  expect find_with_quarters(page, scan, square, tallies, 5, wants_quarters: true)
    == (
      plain_find(page, scan, square, 5),
      map_quarters(square, area => plain_find(page, scan, area, 5)),
    )
}
