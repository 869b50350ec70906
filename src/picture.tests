import random
import /test/paper
import ./plane { Plane }
import ./raster

fn whiten_paper(edit picture: Plane) {
  var tints = Tints.new()
  for y in 0..picture.area.bottom { tints.add_row(picture.area, y, picture.row(y)) }
  whiten(edit picture.pixels, tints.paper())
}

fn read(file: [u8]) -> Plane {
  var canvas = raster.Canvas.new()
  each_row(file, (area, y, row) => canvas.add_row(area, y, row))
  var picture = canvas.finish()
  whiten_paper(edit picture)
  picture
}

test "whitening matches a plain version" (seed: u32) {
  var rng = random.new(seed)
  area = Rect.sized(0, 0, rng.between(1, 150), rng.between(1, 15))
  (shift, least, white_share) = (rng.below(3), [u8(0), 1, 64][rng.below(3)], 0.4 * rng.float())
  pixels = rng.bytes(area.width() * area.height()).map(pixel => {
    if rng.chance(white_share) { 0 } else { (pixel >> shift) | least }
  })

  var picture = Plane { area, pixels }, expected = Plane { area, pixels }
  whiten_paper(edit picture)
  paper.whiten(edit expected)
  expect picture == expected
}

test "tinted paper becomes 0, black stays black, and shades keep their order" {
  for tint in 0..=darkest_paper {
    pixels = List.filled(1000, u8(tint)) + List.filled_by(256, shade => u8(shade))
    var picture = Plane { area: Rect.sized(0, 0, pixels.size, 1), pixels }
    whiten_paper(edit picture)
    expect picture.pixels[0] == 0 and picture.pixels.last() == 255
    expect picture.pixels.is_sorted()
  }
}

test "a dark sheet isn't taken for paper" {
  expect read(concat(["P5 2 1 255\n", [u8(0), 0]])).pixels == [255, 255]
  expect read(concat(["P5 2 1 255\n", [u8(100), 100]])).pixels == [102, 102]
}

test "the boxes have a say in the paper only if they cover the page" {
  var picture = Plane.blank(Rect.sized(0, 0, 30, 30))
  paper.paint(edit picture, picture.area, 20)
  box = Rect.sized(0, 2, 29, 28)
  paper.paint(edit picture, box, 60)
  expect paper_outside(picture, [box]) == 28
  expect paper_outside(picture, [picture.area]) == 68
}

test "the paper around boxes matches a plain version, whatever is written in them" (seed: u32) {
  var rng = random.new(seed)
  area = Rect.sized(0, 0, rng.between(1, 150), rng.between(1, 15))
  pixels = rng.bytes(area.width() * area.height()).map(pixel => pixel / 3)
  boxes = List.filled_by(
    2,
    _ => Rect.sized(1 + rng.below(40), rng.below(5), rng.below(150), rng.below(15)),
  )
  var signed = Plane { area, pixels }, outside = List<u8>(), boxed = 0
  for box in boxes { paper.paint(edit signed, box, u8(rng.below(256))) }
  for i in 0..pixels.size by 13 {
    if boxes.any(box => box.has(i % area.right, i / area.right)) {
      boxed += 1
    } else {
      outside.push(pixels[i])
    }
  }

  all = List.filled(boxed, u8(0)) + outside.sorted()
  tint = max(all[(all.size - 1) / 4], all[boxed + (outside.size - 1) / 8])
  expect paper_outside(signed, boxes) == min(tint, 80) + 8
}

test "other formats are refused" { expect read("%PDF-1.7") fails :unknown_format }
