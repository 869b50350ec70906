import random

fn expect_copy(small: Small<Plane>, whitened: Plane, factor: Int) {
  expect small == Small { picture: whitened.shrunk(factor).blurred(), factor }
}

fn flat(small: Small<SparsePlane>) -> Small<Plane> {
  Small { picture: small.picture.crop(small.picture.area), factor: small.factor }
}

// Noise with blank margins. It's long enough to be shrunk, and narrow enough to be quick.
fn any_picture(edit rng: random.Rng, width: Int, height: Int) -> Plane {
  inked = Rect.sized(rng.below(3), rng.below(100), width - rng.below(3), height)
  Plane { area: inked, pixels: rng.bytes(inked.width() * height) }.crop(
    Rect.sized(0, 0, width, height)
  )
}

test "working in bands gives what whole pictures do" (seed: u32) {
  set_time_limit(120s)
  var rng = random.new(seed)
  (height, coarse, fine) = [(300, 1, 1), (1300, 3, 1), (3301, 8, 2), (4500, 11, 3)][rng.below(4)]
  (tint, scale) = (u8(rng.below(89)), rng.between(1, 2))
  var page = any_picture(edit rng, 5, height), scan = any_picture(edit rng, 5 * scale, height)
  ready = Page.of(SparsePlane.of(page), tint, tolerance: 3)
  scanned = Scan.of(scan, ready, tint) else panic("the resolutions are close")

  picture.whiten(edit page.pixels, tint)
  picture.whiten(edit scan.pixels, tint)
  expect ready.picture.crop(page.area) == page and scanned.source == scan.shrunk(scale)
  for i, pixel in scanned.source.pixels {
    if pixel >= difference.least_ink { expect scanned.inked.any(ink => ink.has(i % 5, i / 5)) }
  }

  expect_copy(flat(ready.coarse), page, coarse)
  expect_copy(flat(ready.fine), page, fine)
  expect_copy(scanned.copies.coarse, scan, coarse * scale)
  expect_copy(scanned.copies.fine, scan, fine * scale)
}

test "a long page's fine copy is shrunk by no more than the tolerance, or 2" {
  (area, tolerance) = (Rect.sized(0, 0, 5, 6800), each(0..6))
  expect Page.of(SparsePlane.blank(area), 0, tolerance).fine.factor == [2, 2, 2, 3, 4, 4][tolerance]
  expect Page.blank(area).fine.factor == 4
}
