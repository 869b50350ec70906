import ./plane { Rect }

test "tinted paper becomes 0, black stays black, and shades keep their order" {
  for tint in 0..=darkest_paper {
    pixels = List.filled(1000, u8(tint)) + List.filled_by(256, shade => u8(shade))
    var picture = Plane { area: Rect.sized(0, 0, pixels.size, 1), pixels }
    whiten_paper(edit picture)
    expect picture.pixels[0] == 0 and picture.pixels.last() == 255
    expect picture.pixels.is_sorted()
  }
}

test "a dark sheet isn't taken for paper" {
  expect read(concat(["P5 2 1 255\n", [u8(0), 0]])).pixels == [255, 255]
  expect read(concat(["P5 2 1 255\n", [u8(100), 100]])).pixels == [102, 102]
}

test "other formats are refused" { expect read("%PDF-1.7") fails :unknown_format }
