import random

fn match_for(map: Affine, x: Int, y: Int) -> Match {
  center = Point { x: F64(x), y: F64(y) }
  Match { center, shift: map.apply(center).minus(center), x_certainty: :firm, y_certainty: :firm }
}

fn corner_error(map: Affine, truth: Affine) -> F64 {
  corner = Point { x: 300.0, y: 400.0 }
  map.apply(corner).minus(truth.apply(corner)).length()
}

test "a third of the matches may be wrong" (seed: u32) {
  var rng = random.new(seed)
  across = Point { x: 0.95 + 0.1 * rng.float(), y: 0.1 * rng.float() - 0.05 }
  var truth = Affine.similarity(across, warp.origin, Point { x: 20.0 * rng.float(), y: -9.0 })
  truth.down.y += 0.004
  var matches = List.filled_by(30, i => match_for(truth, i % 5 * 70, i / 5 * 70))
  for i in 0..10 {
    angle = 6.3 * rng.float()
    matches[3 * i].shift.x += angle.cos() * 20.0 + 5.0.copysign(angle.cos())
    matches[3 * i].shift.y += angle.sin() * 20.0 + 5.0.copysign(angle.sin())
  }

  expect corner_error(improve(consensus(matches, 1.5), matches, 1.5), truth) < 0.05
}

test "one line of text shows a turn, and not a shear" {
  truth = Affine.similarity(Point { x: 1.0, y: 0.004 }, warp.origin, warp.origin)
  matches = List.filled_by(9, i => match_for(truth, 30 * i, 50))
  expect corner_error(improve(warp.identity, matches, 2.0), truth) < 0.05
}

test "a wave under a paragraph doesn't outvote the foot of the page" {
  wave = Affine { ..warp.identity, down: Point { x: 0.01, y: 1.0 } }
  var matches = List.filled_by(80, i => match_for(wave, i % 16 * 20, i / 16 * 20))
  matches.push(match_for(warp.identity, 150, 400))
  expect miss(matches[80], improve(warp.identity, matches, 2.0)).length() < 0.25
}

test "a guessed part of a shift is ignored, and no matches change nothing" {
  line = Match {
    center: warp.origin,
    shift: Point { x: 1.0, y: 1.0 },
    x_certainty: :guess,
    y_certainty: :firm,
  }

  map = improve(consensus([line], 2.0), [line], 2.0)
  expect map.offset.x == 0.0 and map.offset.y.is_near(1.0, 0.01)
  expect improve(consensus([], 2.0), [], 2.0) == warp.identity
}
