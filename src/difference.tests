import random
import ./plane { Rect }

// Works on one pixel at a time, and shares no code with `find`.
fn plain_difference(approved: Plane, scan: Plane, tolerance: Int, x: Int, y: Int) -> u8 {
  var is_added = true, is_removed = true
  for near_y in y - tolerance..=y + tolerance {
    for near_x in x - tolerance..=x + tolerance {
      if Int(scan.at(x, y)) - 2 * Int(approved.at(near_x, near_y)) < 56 { is_added = false }
      if Int(approved.at(x, y)) - 2 * Int(scan.at(near_x, near_y)) < 56 { is_removed = false }
    }
  }

  if is_added { added } else if is_removed { removed } else { 0 }
}

fn speckled(edit rng: random.Rng, area: Rect) -> Plane {
  var picture = Plane.blank(area)
  density = 0.3 * rng.float().powi(3)
  for edit pixel in picture.pixels {
    if rng.chance(density) { pixel = u8(rng.below(256)) }
  }

  picture
}

// The sizes reach past one vector and one band.
test "matches a plain version" (seed: u32) {
  var rng = random.new(seed)
  area = Rect.sized(-3, 5, rng.below(70), rng.below(40))
  tolerance = if area.width() < 12 { rng.below(17) } else { rng.below(3) }
  (approved, scan) = (speckled(edit rng, area), speckled(edit rng, area))
  differences = find(approved, scan, tolerance)
  for y in area.top..area.bottom {
    for x in area.left..area.right {
      expect differences.at(x, y) == plain_difference(approved, scan, tolerance, x, y)
    }
  }
}

test "a picture explains all of its own ink" (seed: u32, tolerance: Tolerance) {
  var rng = random.new(seed)
  picture = speckled(edit rng, Rect.sized(0, 0, 40, 40))
  expect find(picture, picture, tolerance).pixels.all(pixel => pixel == 0)
}

fn strip(pixels: [u8]) -> Plane {
  Plane { area: Rect.sized(0, 0, pixels.size, 1), pixels: copy pixels }
}

test "a dot may move as far as the tolerance, and no farther" {
  approved = strip([255, 0, 0, 0])
  expect find(approved, strip([0, 0, 255, 0]), 2).pixels == [0, 0, 0, 0]
  expect find(approved, strip([0, 0, 0, 255]), 2).pixels == [removed, 0, 0, added]
}

test "a blurred line is explained, and writing on light shading isn't" {
  expect find(strip([0, 255, 0]), strip([70, 115, 70]), 1).pixels == [0, 0, 0]
  expect find(strip([50, 50, 50]), strip([50, 200, 50]), 1).pixels == [0, added, 0]
}
