import random

// The widths reach past two vectors, and most rows have only a few dots.
fn dotted(edit rng: random.Rng) -> Plane {
  var picture = Plane.blank(Rect.sized(-3, 2, rng.below(200), rng.below(6)))
  density = rng.float().powi(8)
  for edit pixel in picture.pixels {
    if rng.chance(density) { pixel = u8(1 << rng.below(8)) }
  }

  picture
}

test "a sparse plane has the pixels of the plane that it was made from" (seed: u32) {
  var rng = random.new(seed)
  picture = dotted(edit rng)
  sparse = SparsePlane.of(picture)
  part = Rect.sized(rng.between(-9, 99), rng.below(5), rng.below(200), rng.below(9))
  expect sparse.crop(part) == picture.crop(part)
  expect sparse.has_same_pixels(picture)
  for y in part.top..part.bottom {
    for x in part.left..part.right { expect sparse.at(x, y) == picture.at(x, y) }
  }
}

test "any one pixel makes a picture differ from a sparse one" (seed: u32) {
  var rng = random.new(seed)
  var picture = dotted(edit rng)
  sparse = SparsePlane.of(picture)
  expect not sparse.has_same_pixels(picture.crop(picture.area.grown(1)))
  if picture.pixels.is_empty() { return }
  at = rng.below(picture.pixels.size)
  picture.pixels[at] ^= 1
  expect not sparse.has_same_pixels(picture)
}

test "writing on a sparse plane is like pasting on a dense one" (seed: u32) {
  var rng = random.new(seed)
  var picture = Plane.blank(Rect.sized(-3, 2, 30, 3)), sparse = SparsePlane.blank(picture.area)
  for _ in 0..rng.below(8) {
    area = Rect.sized(rng.between(-3, 20), rng.between(2, 4), rng.between(1, 7), 1)
    pixels = rng.bytes(area.width())
    picture.paste(Plane { area, pixels })
    sparse.write(area.left, area.top, pixels)
    expect sparse.has_same_pixels(picture)
    expect sparse.bounds_in(area.top, area.bottom) is some(bounds) and bounds.covers(area)
  }
}
