import random
import /test/paper { Printer, Scanner }

const page_area = Rect.sized(0, 0, 128, 128)
const square = Rect.sized(32, 32, 64, 64)

fn page_with(first_line: Str, second_line: Str) -> Plane {
  var page = Plane.blank(page_area)
  printer = Printer.new()
  printer.write(edit page, 10, 16, first_line)
  printer.write(edit page, 4, 60, second_line)
  page
}

fn moved(page: Plane, x: F64, y: F64) -> Plane {
  Scanner { shift: (x, y), paper: 0.0, noise: 4 }.scan(page)
}

test "the costs match a plain version" (seed: u32) {
  var rng = random.new(seed)
  patch = Plane { area: square, pixels: rng.bytes(64 * 64) }
  ceiling = Plane { area: square, pixels: rng.bytes(64 * 64) }
  window = Plane { area: square.grown(2), pixels: rng.bytes(68 * 68) }
  (shift_x, shift_y) = (rng.between(-2, 2), rng.between(-2, 2))
  var sum = 0
  for y in 32..96 {
    for x in 32..96 {
      seen = min(window.at(x + shift_x, y + shift_y), ceiling.at(x, y))
      sum += (Int(patch.at(x, y)) - Int(seen)).pow(2)
    }
  }

  expect Costs.of(patch, ceiling, window, 2).at(shift_x, shift_y) == sum
}

test "text is found to a fraction of a pixel" {
  page = page_with("Buyer", "pays 30")
  for (x, y) in [(0.0, 0.0), (2.5, -1.25), (-3.7, 3.4)] {
    :found(found) = find(page, moved(page, x, y), square, 5) else panic("not found")
    expect found.x_certainty == :firm and found.y_certainty == :firm
    expect found.shift.minus(Point { x, y }).length() < 0.15
  }
}

test "a ruled line only shows a move across it" {
  var page = Plane.blank(page_area)
  paper.paint(edit page, Rect.sized(0, 60, 128, 3), 255)
  :found(found) = find(page, moved(page, 3.0, 2.0), square, 5) else panic("not found")
  expect found.y_certainty == :firm and found.x_certainty == :guess
  expect (found.shift.y - 2.0).abs() < 0.1
}

test "the end of a line shows a move along it, but only weakly" {
  var page = Plane.blank(page_area)
  paper.paint(edit page, Rect.sized(0, 60, 42, 2), 255)
  :found(found) = find(page.blurred(), moved(page.blurred(), 3.0, 0.0), square, 5) else {
    panic("not found")
  }

  // The scan's ink is faded, so its line seems to end a fraction of a pixel early.
  expect found.x_certainty == :weak and warp.whole(found.shift.x) == 3
}

test "blank, erased and different squares are told apart" {
  (page, blank) = (page_with("Buyer", "pays 30"), Plane.blank(page_area))
  expect find(blank, page, square, 5) == :blank
  expect find(page, blank, square, 5) == :erased
  expect find(page, page_with("Seller", "owes it"), square, 5) == :unlike
}

test "handwriting in a box doesn't turn an erased square into a different one" {
  page = page_with("Buyer", "")
  var signed = Plane.blank(page_area)
  box = Rect.sized(0, 70, 128, 58)
  paper.sign(edit signed, box)
  expect find(page, signed, square, 5, [box]) == :erased
}

test "a line is found under handwriting, but only weakly" {
  var page = Plane.blank(page_area)
  paper.paint(edit page, Rect.sized(0, 60, 128, 3), 255)
  :found(clean) = find_signed(page, moved(page, 0.0, 2.0), square, 5, [page_area]) else {
    panic("not found")
  }

  expect clean.y_certainty == :firm

  var signed = copy page
  paper.sign(edit signed, Rect.sized(10, 30, 108, 50))
  :covered(under) = find_signed(page, moved(signed, 0.0, 2.0), square, 5, [page_area]) else {
    panic("not covered")
  }

  expect under.y_certainty == :weak and (under.shift.y - 2.0).abs() < 0.3
}
