import random

const square = Rect.sized(32, 32, 64, 64)

fn plain_cost(patch: Plane, ceiling: Plane?, window: Plane, area: Rect, shift: (Int, Int)) -> Int {
  var sum = 0
  for y in area.top..area.bottom {
    for x in area.left..area.right {
      seen = min(window.at(x + shift.0, y + shift.1), ceiling?.at(x, y) else 255)
      sum += (Int(patch.at(x, y)) - Int(seen)).pow(2)
    }
  }

  sum
}

test "the costs match a plain version" (seed: u32) {
  var rng = random.new(seed)
  patch = Plane { area: square, pixels: rng.bytes(64 * 64) }
  ceiling = Plane { area: square, pixels: rng.bytes(64 * 64) }
  window = Plane { area: square.grown(2), pixels: rng.bytes(68 * 68) }
  (x, y) = (rng.between(-2, 2), rng.between(-2, 2))
  expect Costs.capped(patch, ceiling, window, 2).at(x, y)
    == plain_cost(patch, ceiling, window, square, (x, y))
}

// Noise, or all black or all paper, which make the largest sums.
fn any_picture(edit rng: random.Rng, area: Rect) -> Plane {
  size = area.width() * area.height()
  if rng.chance(0.6) { return Plane { area, pixels: rng.bytes(size) } }
  Plane { area, pixels: List.filled(size, [u8(0), 255][rng.below(2)]) }
}

test "the costs of two blocks at once match a plain version" (seed: u32) {
  set_time_limit(120s)
  var rng = random.new(seed)
  reach = [5, 6, 12][rng.below(3)]
  (page, scan) = (any_picture(edit rng, square), any_picture(edit rng, square.grown(reach)))
  [first, second] = List.filled_by(2, _ => {
    area = Rect.sized(rng.between(32, 64), rng.between(32, 64), block, block)
    Block { area, squares: page.crop(area).pixels.sum(pixel => Int(pixel).pow(2)) }
  }) else panic("there are two")

  (left, right) = Costs.of_two(page, scan, first, second, reach)
  for y in -reach..=reach {
    x = rng.between(-reach, reach)
    expect left.at(x, y) == plain_cost(page, none, scan, first.area, (x, y))
    expect right.at(x, y) == plain_cost(page, none, scan, second.area, (x, y))
  }
}
