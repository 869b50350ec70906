import random

fn any_map(edit rng: random.Rng) -> Affine {
  angle = if rng.chance(0.5) { 6.3 * rng.float() } else { 0.1 * (rng.float() - 0.5) }
  across = Point { x: angle.cos(), y: angle.sin() }.times(
    if rng.chance(0.5) { 0.5 + rng.float() } else { 0.98 + 0.04 * rng.float() }
  )
  Affine.similarity(
    across,
    Point { x: 40.0, y: 6.0 },
    Point { x: 40.0 + 9.0 * rng.float(), y: 20.0 * rng.float() },
  )
}

test "a map's inverse undoes it" (seed: u32) {
  var rng = random.new(seed)
  map = Affine { ..any_map(edit rng), offset: Point { x: 3.0, y: -8.0 } }
  point = Point { x: 100.0 * rng.float(), y: 100.0 * rng.float() }
  expect map.inverse().after(map).apply(point).minus(point).length() < 1e-9
}

test "the bounds of a quarter turn" {
  turn = Affine.similarity(Point { x: 0.0, y: 1.0 }, origin, Point { x: 0.5, y: 0.0 })
  expect turn.bounds(Rect.sized(0, 0, 4, 2)) == Rect { left: -2, top: 0, right: 1, bottom: 4 }
}
