part of difference

spec fn Shades.joined(self, other: Shades) -> Shades {
  Shades { lightest: min(@lightest, other.lightest), darkest: max(@darkest, other.darkest) }
}

// The shades of a column that are less than `height` rows from `y`.
spec fn column(picture: Plane, x: Int, y: Int, height: Int) -> Shades {
  claim every v in y - height + 1..y + height {
    result.lightest <= picture.shade(x, v) <= result.darkest
  }

  claim height <= 0
    or any v in y - height + 1..y + height { picture.shade(x, v) == result.lightest }
  claim height <= 0 or any v in y - height + 1..y + height { picture.shade(x, v) == result.darkest }

  if height <= 0 { return Shades { lightest: 255, darkest: 0 } }
  (above, below) = (picture.shade(x, y - (height - 1)), picture.shade(x, y + (height - 1)))
  column(picture, x, y, height - 1)
    .joined(Shades { lightest: min(above, below), darkest: max(above, below) })
}

// How many rows of the disk there are from its middle row down, this far across.
spec fn column_height(across: Int, tolerance: Tolerance) -> Int {
  opaque

  require across >= 0
  claim 0 <= result <= tolerance + 1
  claim (result == 0) == (across > tolerance)
  claim every down in 0..=max_tolerance + 1 { (down < result) == is_near(across, down, tolerance) }

  if across > tolerance { return 0 }
  (tolerance * tolerance + tolerance / 2 - across * across).isqrt() + 1
}

// The shades of the disk's columns that are at least `across` from its middle.
spec fn wings(picture: Plane, x: Int, y: Int, tolerance: Tolerance, across: Int) -> Shades {
  require across >= 0
  decreases tolerance + 1 - across

  if across > tolerance { return Shades { lightest: 255, darkest: 0 } }
  height = column_height(across, tolerance)
  wings(picture, x, y, tolerance, across + 1)
    .joined(column(picture, x - across, y, height))
    .joined(column(picture, x + across, y, height))
}

proof fn disk_is_its_columns(across: Int, down: Int, tolerance: Tolerance) {
  require -tolerance <= across <= tolerance, -tolerance <= down <= tolerance
  claim is_near(across, down, tolerance)
    == (max(down, -down) < column_height(max(across, -across), tolerance))
}

proof fn wings_span(
  picture: Plane,
  x: Int,
  y: Int,
  tolerance: Tolerance,
  across: Int,
  u: Int,
  v: Int,
) {
  require 0 <= across <= max(u - x, x - u) <= tolerance, -tolerance <= v - y <= tolerance
  require is_near(u - x, v - y, tolerance)

  spec shades = wings(picture, x, y, tolerance, across)
  claim shades.lightest <= picture.shade(u, v) <= shades.darkest

  decreases tolerance - across

  if across < max(u - x, x - u) {
    wings_span(picture, x, y, tolerance, across + 1, u, v)
  } else {
    disk_is_its_columns(u - x, v - y, tolerance)
  }
}

proof fn wings_span_the_disk(picture: Plane, x: Int, y: Int, tolerance: Tolerance) {
  spec shades = wings(picture, x, y, tolerance, 0)
  claim every v in y - tolerance..y + tolerance + 1 {
    every u in x - tolerance..x + tolerance + 1 {
      if is_near(u - x, v - y, tolerance) {
        shades.lightest <= picture.shade(u, v) <= shades.darkest
      }
    }
  } by {
    wings_span(picture, x, y, tolerance, 0, u, v)
  }
}

proof fn column_is_in_the_disk(picture: Plane, x: Int, y: Int, tolerance: Tolerance, u: Int) {
  require -tolerance <= u - x <= tolerance

  spec height = column_height(max(u - x, x - u), tolerance)
  spec shades = column(picture, u, y, height)
  claim is_nearby(shades.lightest, picture, x, y, tolerance)
  claim is_nearby(shades.darkest, picture, x, y, tolerance)

  prove every v in y - height + 1..y + height {
    is_nearby(picture.shade(u, v), picture, x, y, tolerance)
  } by {
    disk_is_its_columns(u - x, v - y, tolerance)
  }
}

proof fn wings_are_in_the_disk(picture: Plane, x: Int, y: Int, tolerance: Tolerance, across: Int) {
  require 0 <= across <= tolerance

  spec shades = wings(picture, x, y, tolerance, across)
  claim is_nearby(shades.lightest, picture, x, y, tolerance)
  claim is_nearby(shades.darkest, picture, x, y, tolerance)

  decreases tolerance - across

  column_is_in_the_disk(picture, x, y, tolerance, x - across)
  column_is_in_the_disk(picture, x, y, tolerance, x + across)
  if across < tolerance { wings_are_in_the_disk(picture, x, y, tolerance, across + 1) }
}

spec fn Ranges.has_size(self, size: Int) -> Bool {
  @lightest.size == size and @darkest.size == size
}

spec fn Ranges.holds(self, i: Int, shades: Shades) -> Bool {
  0 <= i < @lightest.size
    and i < @darkest.size
    and @lightest[i] == shades.lightest
    and @darkest[i] == shades.darkest
}

spec fn Row.has_size(self, size: Int) -> Bool {
  @pixels.size == size and @blurred.size == size and @near.has_size(size)
}

spec fn kind_in_rows(approved: Row, scan: Row, i: Int) -> u8 {
  require 0 <= i < scan.pixels.size,
    approved.has_size(scan.pixels.size),
    scan.has_size(scan.pixels.size)

  near_approved = Shades { lightest: approved.near.lightest[i], darkest: approved.near.darkest[i] }
  near_scan = Shades { lightest: scan.near.lightest[i], darkest: scan.near.darkest[i] }
  if not is_beyond(scan.pixels[i], scan.blurred[i], near_scan.darkest, near_approved)
      and not is_beyond(approved.pixels[i], approved.blurred[i], near_approved.darkest, near_scan) {
    return 0
  }

  if scan.pixels[i] > approved.pixels[i] { added } else { removed }
}

proof fn agreeing_pictures_look_alike(a: Plane, b: Plane, x: Int, y: Int, tolerance: Tolerance) {
  require agree_around(a, b, x, y, tolerance)
  claim a.shade(x, y) == b.shade(x, y)
  claim blurred_at(a, x, y) == blurred_at(b, x, y)
  claim shades_near(a, x, y, tolerance) == shades_near(b, x, y, tolerance)
}

spec fn has_only_differences(
  found: SparsePlane,
  approved: Plane,
  scan: Plane,
  tolerance: Tolerance,
) -> Bool {
  found.is_tidy() and every x: Int, y: Int {
    found.at(x, y) == 0 or found.at(x, y) == kind_at(approved, scan, x, y, tolerance)
  }
}

spec fn is_slight(ink: u8, gap: u8) -> Bool { ink < least_ink - 1 and gap < gap_margin }

spec fn item(pixels: [u8], at: Int) -> u8 {
  if 0 <= at < pixels.size { pixels[at] } else { 0 }
}

// The shades of a pixel, and of those that are `up` and `across` from it each way.
spec fn cross(pixels: [u8], at: Int, up: Int, across: Int) -> Shades {
  (lightest, darkest) = range_of(
    item(pixels, at),
    item(pixels, at - up),
    item(pixels, at + up),
    item(pixels, at - across),
    item(pixels, at + across),
  )
  Shades { lightest, darkest }
}

spec fn is_quickly_explained(pixel: u8, near: Shades) -> Bool {
  is_slight(
    excess_ink(pixel, near.lightest, near.darkest),
    excess_gap(pixel, near.lightest, near.darkest),
  )
}

// Whether the quick look clears the pixel in column `k` and row `y` of a block.
spec fn is_cleared(ours: [u8], theirs: [u8], stride: Int, distance: Int, k: Int, y: Int) -> Bool {
  at = (y + distance) * stride + distance + k
  is_quickly_explained(item(ours, at), cross(theirs, at, distance * stride, distance))
    and is_quickly_explained(item(theirs, at), cross(ours, at, distance * stride, distance))
}

// Whether these are the picture's pixels from (`x`, `y`) on.
spec fn begins_at(pixels: [u8], picture: Plane, x: Int, y: Int) -> Bool {
  area = picture.area
  start = (y - area.top) * (area.right - area.left) + x - area.left
  area.left <= x
    and area.top <= y
    and 0 <= start <= picture.pixels.size
    and pixels == picture.pixels[start..]
}

proof fn item_is_shade(pixels: [u8], picture: Plane, left: Int, top: Int, x: Int, y: Int) {
  require begins_at(pixels, picture, left, top)
  require left <= x < picture.area.right, top <= y < picture.area.bottom
  claim item(pixels, (y - top) * (picture.area.right - picture.area.left) + x - left)
    == picture.shade(x, y)
}

proof fn cross_is_near(
  pixels: [u8],
  picture: Plane,
  left: Int,
  top: Int,
  x: Int,
  y: Int,
  tolerance: Tolerance,
) {
  spec distance = min(tolerance, 1)
  spec stride = picture.area.right - picture.area.left
  spec at = (y - top + distance) * stride + distance + x - left
  spec few = cross(pixels, at, distance * stride, distance)
  spec near = shades_near(picture, x, y, tolerance)

  require begins_at(pixels, picture, left - distance, top - distance)
  require left <= x < picture.area.right - distance, top <= y < picture.area.bottom - distance

  claim item(pixels, at) == picture.shade(x, y)
  claim near.lightest <= few.lightest <= few.darkest <= near.darkest

  if distance == 1 {
    item_is_shade(pixels, picture, left - 1, top - 1, x, y - 1)
    item_is_shade(pixels, picture, left - 1, top - 1, x, y + 1)
    item_is_shade(pixels, picture, left - 1, top - 1, x - 1, y)
  }
}

proof fn clear_block_has_no_difference(
  approved: Plane,
  scan: Plane,
  left: Int,
  top: Int,
  height: Int,
  tolerance: Tolerance,
  ours: [u8],
  theirs: [u8],
) {
  spec distance = min(tolerance, 1)
  spec area = approved.area

  require scan.area == area,
    left + block_width + distance <= area.right,
    top + height + distance <= area.bottom
  require begins_at(ours, approved, left - distance, top - distance)
  require begins_at(theirs, scan, left - distance, top - distance)
  require every y in 0..height {
    every k in 0..block_width {
      is_cleared(ours, theirs, area.right - area.left, distance, k, y)
    }
  }

  claim every y in top..top + height {
    every x in left..left + block_width { kind_at(approved, scan, x, y, tolerance) == 0 }
  } by {
    stride = area.right - area.left
    prove is_cleared(ours, theirs, stride, distance, x - left, y - top)
    cross_is_near(ours, approved, left, top, x, y, tolerance)
    cross_is_near(theirs, scan, left, top, x, y, tolerance)
  }
}
