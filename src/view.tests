import random
import ./patch { Finding, Match }

fn View.crop(self, source: Plane, part: Rect) -> Plane { @cover(source, part).crop(part) }

fn View.whole(self, source: Plane) -> Plane { @crop(source, @area) }

fn noise(edit rng: random.Rng, area: Rect) -> Plane {
  Plane { area, pixels: rng.bytes(area.width() * area.height()) }
}

fn any_map(edit rng: random.Rng) -> Affine {
  angle = if rng.chance(0.5) { 6.3 * rng.float() } else { 0.1 * (rng.float() - 0.5) }
  across = Point { x: angle.cos(), y: angle.sin() }.times(
    if rng.chance(0.5) { 0.5 + rng.float() } else { 0.98 + 0.04 * rng.float() }
  )
  Affine.similarity(
    across,
    Point { x: 40.0, y: 6.0 },
    Point { x: 40.0 + 9.0 * rng.float(), y: 20.0 * rng.float() },
  )
}

// Weighs each pixel by how much of it a square around the point covers.
fn plain_sample(source: Plane, point: Point) -> F64 {
  var sum = 0.0
  for y in warp.whole(point.y) - 1..=warp.whole(point.y) {
    for x in warp.whole(point.x) - 1..=warp.whole(point.x) {
      weight = (1.0 - (F64(x) + 0.5 - point.x).abs()) * (1.0 - (F64(y) + 0.5 - point.y).abs())
      sum += weight * F64(source.at(x, y))
    }
  }

  sum
}

// Weights have eight bits, which can cost a shade on each axis, and the result is rounded.
test "resampling matches a plain version" (seed: u32) {
  var rng = random.new(seed)
  source = noise(edit rng, Rect.sized(-2, 1, 100, 24))
  map = any_map(edit rng)
  picture = View { area: Rect.sized(-5, -1, 107, 12), map }.whole(source)
  for y in -1..11 {
    for x in -5..102 {
      expected = plain_sample(source, map.apply(Point { x: F64(x) + 0.5, y: F64(y) + 0.5 }))
      expect (F64(picture.at(x, y)) - expected).abs() < 2.75
    }
  }
}

test "a map that moves nothing gives an exact copy" (seed: u32) {
  var rng = random.new(seed)
  source = noise(edit rng, Rect.sized(3, -4, 70, 5))
  area = source.area.grown(2)
  expect View { area, map: warp.identity }.whole(source) == source.crop(area)
}

// Works out one pixel by itself, with the same rounding as a view.
fn plain_pixel(view: View, source: Plane, x: Int, y: Int) -> u8 {
  if not view.area.has(x, y) { return 0 }
  k = (x - view.area.left) % 32
  [from, to] = [x - k, x - k + 32].map(edge => {
    center = Point { x: F64(edge) + 0.5, y: F64(y) + 0.5 }
    (row, share) = view.wobble.row_above(center.y)
    (above, below) = (view.wobble.in_row(row, center.x), view.wobble.in_row(row + 1, center.x))
    point = view.map.apply(center.plus(above.plus(below.minus(above).times(share))))
    (
      warp.whole((point.x - 0.5 - F64(source.area.left)) * 65_536.0),
      warp.whole((point.y - 0.5 - F64(source.area.top)) * 65_536.0),
    )
  }) else panic("there are two")

  (across, down) = (from.0 + k * ((to.0 - from.0) / 32), from.1 + k * ((to.1 - from.1) / 32))
  (left, top) = (source.area.left + (across >> 16), source.area.top + (down >> 16))
  (right_share, lower_share) = ((across >> 8) & 255, (down >> 8) & 255)
  var sum = 1 << 15
  for i, x_weight in [256 - right_share, right_share] {
    for j, y_weight in [256 - lower_share, lower_share] {
      sum += x_weight * y_weight * Int(source.at(left + i, top + j))
    }
  }

  u8(sum >> 16)
}

fn any_wobble(edit rng: random.Rng) -> Wobble {
  tiles = List.filled_by(6, _ => {
    shift = Point { x: rng.float() - 0.5, y: rng.float() - 0.5 }
    Finding.found(Match { center: warp.origin, shift, x_certainty: :firm, y_certainty: :firm })
  })

  Wobble.of(tiles, 2, 4, rng.between(1, 4))
}

// The maps lie on both sides of the turn and the scale at which a span stops fitting in vectors.
test "any part of a view has exactly the plain version's pixels" (seed: u32) {
  var rng = random.new(seed)
  source = noise(edit rng, Rect.sized(-2, 1, 150, 40))
  angle = 3.14159 * F64(rng.below(2)) + [0.0, 0.07, 0.7, 3.2][rng.below(4)] * (rng.float() - 0.5)
  scale = [1.0, 0.3 + 2.0 * rng.float(), 1.99 + 0.02 * rng.float()][rng.below(3)]
  map = Affine.similarity(
    Point { x: angle.cos(), y: angle.sin() }.times(scale),
    Point { x: 45.0, y: 5.0 },
    Point { x: 50.0 + 50.0 * rng.float(), y: 42.0 * rng.float() },
  )

  view = View { area: Rect.sized(-5, -1, 107, 12), map, wobble: any_wobble(edit rng) }
  part = Rect.sized(rng.between(-45, 60), rng.between(-4, 6), rng.below(130), rng.below(10))
  picture = view.crop(source, part)
  expect picture.area == part
  for y in part.top..part.bottom {
    for x in part.left..part.right { expect picture.at(x, y) == plain_pixel(view, source, x, y) }
  }
}

test "a view that's wider than a batch, or taller than a band, has the plain version's pixels" {
  var rng = random.new(1)
  area =
    each(Rect.sized(-5, -1, 2 * batch * span + 9, 14), Rect.sized(-5, -1, 70, 2 * band_height + 9))
  source = noise(edit rng, area.grown(12))
  center = warp.center_of(area)
  map = Affine.similarity(Point { x: each(1.0, -1.0), y: 0.01 }, center, center)
  view = View { area, map, wobble: any_wobble(edit rng) }
  picture = view.whole(source)
  for y in area.top..area.bottom {
    for x in area.left..area.right { expect picture.at(x, y) == plain_pixel(view, source, x, y) }
  }
}

test "a part of the source shows only in its place" (seed: u32) {
  var rng = random.new(seed)
  var source = Plane.blank(Rect.sized(-2, 1, 100, 24))
  part = Rect.sized(rng.between(20, 60), rng.between(1, 20), rng.between(1, 9), rng.between(1, 4))
  source.paste(Plane { area: part, pixels: List.filled(part.width() * part.height(), u8(255)) })
  view = View {
    area: Rect.sized(0, -9, 80, 30),
    map: any_map(edit rng),
    wobble: any_wobble(edit rng),
  }

  picture = view.whole(source)
  expect picture.crop(view.places_of([part])[0]).crop(view.area) == picture
}

test "a dot's place takes in the pixels that are blended with it" {
  dot = Plane { area: Rect.sized(4, 4, 1, 1), pixels: [255] }
  view = View { area: Rect.sized(0, 0, 40, 40), map: Affine.scaling(0.25) }
  picture = view.whole(dot)
  expect picture.at(15, 17) > 0
  expect picture.crop(view.places_of([dot.area])[0]).crop(view.area) == picture
}
