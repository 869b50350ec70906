import random

type Place = Int where -6 <= it <= 6
type Length = Int where 0 <= it <= 9
type SmallFactor = Int where 1 <= it <= 5

// Every pixel has a value of its own.
fn numbered(area: Rect) -> Plane {
  Plane { area, pixels: List.filled_by(area.width() * area.height(), i => u8(255 - 3 * i)) }
}

test "a crop keeps its coordinates, and is paper beyond the original" (
  left: Place,
  top: Place,
  width: Length,
  height: Length,
) {
  original = numbered(Rect.sized(-1, 2, 5, 4))
  area = Rect.sized(left, top, width, height)
  cropped = original.crop(area)
  for y in -8..16 {
    for x in -8..16 {
      expect cropped.at(x, y) == if area.has(x, y) { original.at(x, y) } else { 0 }
    }
  }
}

test "shrinking averages each square" (width: Length, height: Length, factor: SmallFactor) {
  original = numbered(Rect.sized(-2, 3, width, height))
  small = original.shrunk(factor)
  expect small.area == Rect.sized(0, 0, width.ceil_div(factor), height.ceil_div(factor))
  for y in 0..small.area.bottom {
    for x in 0..small.area.right {
      square = original.crop(Rect.sized(x * factor - 2, y * factor + 3, factor, factor))
      mean = F64(square.pixels.sum(pixel => Int(pixel))) / F64(factor * factor)
      expect F64(small.at(x, y)) == mean.round()
    }
  }
}

test "rectangles that only touch don't overlap" {
  square = Rect.sized(0, 0, 4, 4)
  expect square.overlap(Rect.sized(4, 0, 4, 4)) is none
  expect square.overlap(Rect.sized(3, -1, 4, 4)) == Rect.sized(3, 0, 1, 3)
  expect square.union(Rect.sized(3, -1, 4, 4)) == Rect.sized(0, -1, 7, 5)
}

test "blurring spreads a dot, even at an edge" {
  var dot = Plane.blank(Rect.sized(5, 5, 4, 3))
  dot.set(7, 5, 160)
  expect dot.blurred().pixels == [0, 20, 40, 20, 0, 10, 20, 10, 0, 0, 0, 0]
}

// The widths reach past a vector, and a black picture makes the largest sums.
test "shrinking by any factor matches a plain version" (seed: u32) {
  var rng = random.new(seed)
  factor = [2, 4, 8, rng.between(1, 16), 128, 130, 257][rng.below(7)]
  area = Rect.sized(0, 0, rng.between(1, 300), rng.between(1, factor + 35))
  var original = Plane { area, pixels: rng.bytes(area.width() * area.height()) }
  if rng.chance(0.3) { original.pixels.fill(255) }
  small = original.shrunk(factor)
  var sums = List.filled(small.pixels.size, factor * factor / 2)
  for i, pixel in original.pixels {
    sums[small.index(i % area.width() / factor, i / area.width() / factor)] += pixel
  }

  expect small.pixels == sums.map(sum => u8(sum / (factor * factor)))
}

test "blurring matches a plain version" (seed: u32) {
  var rng = random.new(seed)
  area = Rect.sized(-3, 2, rng.below(1 << rng.below(8)), rng.below(6))
  original = Plane { area, pixels: rng.bytes(area.width() * area.height()) }
  soft = original.blurred()
  for y in area.top..area.bottom {
    for x in area.left..area.right {
      var sum = 8
      for i, weight in [1, 2, 1, 2, 4, 2, 1, 2, 1] {
        sum += weight * original.at(x + i % 3 - 1, y + i / 3 - 1)
      }

      expect Int(soft.at(x, y)) == sum / 16
    }
  }
}
