import random

fn noise(edit rng: random.Rng, area: Rect) -> Plane {
  Plane { area, pixels: rng.bytes(area.width() * area.height()) }
}

fn any_map(edit rng: random.Rng) -> Affine {
  angle = if rng.chance(0.5) { 6.3 * rng.float() } else { 0.1 * (rng.float() - 0.5) }
  across = Point { x: angle.cos(), y: angle.sin() }.times(
    if rng.chance(0.5) { 0.5 + rng.float() } else { 0.98 + 0.04 * rng.float() }
  )
  Affine.similarity(
    across,
    Point { x: 40.0, y: 6.0 },
    Point { x: 40.0 + 9.0 * rng.float(), y: 20.0 * rng.float() },
  )
}

// Weighs each pixel by how much of it a square around the point covers.
fn plain_sample(source: Plane, point: Point) -> F64 {
  var sum = 0.0
  for y in whole(point.y) - 1..=whole(point.y) {
    for x in whole(point.x) - 1..=whole(point.x) {
      weight = (1.0 - (F64(x) + 0.5 - point.x).abs()) * (1.0 - (F64(y) + 0.5 - point.y).abs())
      sum += weight * F64(source.at(x, y))
    }
  }

  sum
}

// Weights have eight bits, which can cost a shade on each axis, and the result is rounded.
test "resampling matches a plain version" (seed: u32) {
  var rng = random.new(seed)
  source = noise(edit rng, Rect.sized(-2, 1, 100, 24))
  map = any_map(edit rng)
  picture = resample(source, Rect.sized(-5, -1, 107, 12), point => map.apply(point))
  for y in -1..11 {
    for x in -5..102 {
      expected = plain_sample(source, map.apply(Point { x: F64(x) + 0.5, y: F64(y) + 0.5 }))
      expect (F64(picture.at(x, y)) - expected).abs() < 2.75
    }
  }
}

test "a map that moves nothing gives an exact copy" (seed: u32) {
  var rng = random.new(seed)
  source = noise(edit rng, Rect.sized(3, -4, 70, 5))
  expect resample(source, source.area.grown(2), point => point) == source.crop(source.area.grown(2))
}

test "a map's inverse undoes it" (seed: u32) {
  var rng = random.new(seed)
  map = Affine { ..any_map(edit rng), offset: Point { x: 3.0, y: -8.0 } }
  point = Point { x: 100.0 * rng.float(), y: 100.0 * rng.float() }
  expect map.inverse().after(map).apply(point).minus(point).length() < 1e-9
}

test "the bounds of a quarter turn" {
  turn = Affine.similarity(Point { x: 0.0, y: 1.0 }, origin, Point { x: 0.5, y: 0.0 })
  expect turn.bounds(Rect.sized(0, 0, 4, 2)) == Rect { left: -2, top: 0, right: 1, bottom: 4 }
}
