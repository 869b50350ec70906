import random
import /test/paper

fn found(approved: Plane, scan: Plane, tolerance: Tolerance) -> Plane {
  (area, padded) = (approved.area, approved.area.grown(reach(tolerance)))
  find(approved.crop(padded), scan.crop(padded), area, tolerance).crop(area)
}

// Works on one pixel at a time, and shares no code with `find`.
fn plain_difference(approved: Plane, scan: Plane, tolerance: Int, x: Int, y: Int) -> u8 {
  (scan_is_dark, scan_is_light) = stands_out(scan, approved, tolerance, x, y)
  (approved_is_dark, approved_is_light) = stands_out(approved, scan, tolerance, x, y)
  if scan_is_dark or approved_is_light {
    added
  } else if scan_is_light or approved_is_dark {
    removed
  } else {
    0
  }
}

// Returns whether the picture is too dark at (x, y) to be the other, and whether it's too light.
fn stands_out(picture: Plane, other: Plane, tolerance: Int, x: Int, y: Int) -> (Bool, Bool) {
  var lightest = 255, darkest = 0, around = 0, weighted = 0
  for down in -tolerance..=tolerance {
    for across in -tolerance..=tolerance {
      if F64(across).hypot(F64(down)) > F64(tolerance) + 0.25 { continue }
      lightest = min(lightest, Int(other.at(x + across, y + down)))
      darkest = max(darkest, Int(other.at(x + across, y + down)))
      around = max(around, Int(picture.at(x + across, y + down)))
    }
  }

  for down in -1..=1 {
    for across in -1..=1 {
      weighted += (2 - across.abs()) * (2 - down.abs()) * Int(picture.at(x + across, y + down))
    }
  }

  shades = [Int(picture.at(x, y)), (weighted + 8) / 16]
  leeway = (darkest - lightest) * 3 / 4
  is_dark = shades.all(shade => shade - darkest * 5 / 4 - leeway >= 56)
  is_light =
    shades.all(shade => lightest - leeway >= max(2 * shade + 27, shade * 5 / 4 + around / 2 - 15))
  (is_dark, is_light and lightest >= 56)
}

fn speckled(edit rng: random.Rng, area: Rect) -> Plane {
  var picture = Plane.blank(area)
  if rng.chance(0.5) { picture.pixels.fill(u8(rng.below(256))) }
  density = 0.3 * rng.float().powi(3)
  for edit pixel in picture.pixels {
    if rng.chance(density) { pixel = u8(rng.below(256)) }
  }

  picture
}

// The sizes reach past one vector and one band.
test "matches a plain version" (seed: u32) {
  var rng = random.new(seed)
  area = Rect.sized(-3, 5, rng.below(70), rng.below(40))
  tolerance = if area.width() < 12 { rng.below(17) } else { rng.below(3) }
  (approved, scan) = (speckled(edit rng, area), speckled(edit rng, area))
  differences = found(approved, scan, tolerance)
  for y in area.top..area.bottom {
    for x in area.left..area.right {
      expect differences.at(x, y) == plain_difference(approved, scan, tolerance, x, y)
    }
  }
}

// Most blocks here are cleared by the quick look, and the rest are close to its limits.
test "a few altered pixels in a wide picture are judged as a plain version does" (seed: u32) {
  set_time_limit(120s)
  var rng = random.new(seed)
  area = Rect.sized(-3, 5, rng.between(64, 200), rng.between(1, 18))
  approved = speckled(edit rng, area)
  var scan = copy approved
  for _ in 0..rng.below(5) {
    blot = Rect.sized(rng.between(-5, area.right), rng.between(3, area.bottom), 3, 3)
    paper.paint(edit scan, blot, u8(rng.below(256)))
  }

  tolerance = rng.below(3)
  differences = found(approved, scan, tolerance)
  for y in area.top..area.bottom {
    for x in area.left..area.right {
      expect differences.at(x, y) == plain_difference(approved, scan, tolerance, x, y)
    }
  }
}

test "a picture explains all of its own ink" (seed: u32, tolerance: Tolerance) {
  var rng = random.new(seed)
  picture = speckled(edit rng, Rect.sized(0, 0, 40, 40))
  expect found(picture, picture, tolerance).pixels.all(pixel => pixel == 0)
}

fn strip(pixels: [u8]) -> Plane {
  Plane { area: Rect.sized(0, 0, pixels.size, 1), pixels: copy pixels }
}

test "a dot may move as far as the tolerance, and no farther" {
  approved = strip([255, 0, 0, 0])
  expect found(approved, strip([0, 0, 255, 0]), 2).pixels == [0, 0, 0, 0]
  expect found(approved, strip([0, 0, 0, 255]), 2).pixels == [removed, 0, 0, added]
}

test "a blurred line is explained" {
  expect found(strip([0, 255, 0]), strip([70, 115, 70]), 1).pixels == [0, 0, 0]
}

// A square of one shade, with a dot of another in the middle.
fn dotted(background: Int, dot: Int) -> Plane {
  var picture = Plane { area: Rect.sized(0, 0, 7, 7), pixels: List.filled(49, u8(background)) }
  picture.paste(Plane { area: Rect.sized(2, 2, 3, 3), pixels: List.filled(9, u8(dot)) })
  picture
}

test "a dot that comes or goes is found on shading, and on black" {
  (background, dot, kind, opposite) = each(
    (50, 200, added, removed),
    (128, 255, added, removed),
    (255, 0, removed, added),
    (70, 0, removed, added),
  )

  (plain, marked) = (dotted(background, background), dotted(background, dot))
  expect found(plain, marked, 1).at(3, 3) == kind
  expect found(marked, plain, 1).at(3, 3) == opposite
}

test "faded ink isn't a difference" {
  expect found(dotted(255, 255), dotted(180, 170), 1).pixels.all(pixel => pixel == 0)
}

test "a gap in black may be grayed as dark as a band that would erase white print" {
  expect found(dotted(255, 0), dotted(255, 97), 2).at(3, 3) == 0
  expect found(dotted(97, 0), dotted(97, 97), 2).at(3, 3) == added
}
