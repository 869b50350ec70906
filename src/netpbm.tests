import random
import /test/paper
import ./plane { Plane }

fn decode(file: [u8]) -> Plane {
  var canvas = raster.Canvas.new()
  each_row(file, (area, y, row) => canvas.add_row(area, y, row))
  canvas.finish()
}

fn file(header: Str, body: [u8]) -> List<u8> { concat([header, body]) }

test "each kind of file gives darkness" {
  expect decode(file("P5\n# a comment\n2 2\n255\n", [255, 0, 10, 32]))
    == Plane { area: Rect.sized(0, 0, 2, 2), pixels: [0, 255, 245, 223] }
  expect decode(file("P4 3 2\n", [0b1010_0000, 0b0101_1111])).pixels == [255, 0, 255, 0, 255, 0]
  expect decode(file("P6 2 1 255\n", [255, 255, 255, 255, 250, 5])).pixels == [0, 31]
  expect decode(file("P5 3 1 15\n", [0, 5, 15])).pixels == [255, 170, 0]
  expect decode(file("P6 1 1 65535\n", [255, 255, 128, 128, 200, 0])).pixels == [81]
}

test "a color picture of any depth is read just as its gray copy is" (seed: u32) {
  var rng = random.new(seed)
  (width, white) =
    (rng.between(1, 150), [255, rng.between(1, 254), rng.between(256, 65_535)][rng.below(3)])
  colors = List.filled_by(3 * width, _ => rng.between(0, white))
  grays = colors.chunks(3).map(color => paper.gray_of(color))
  expect decode(file("P6 {width} 1 {white}\n", paper.sample_bytes(colors, white)))
    == decode(file("P5 {width} 1 {white}\n", paper.sample_bytes(grays, white)))
}

test "a file that's cut short anywhere is refused" {
  whole = file("P5 # note\n2 2 255\n", [1, 2, 3, 4])
  for size in 2..whole.size { expect decode(whole[..size]) fails :truncated }
}

test "a second page in the file isn't passed over" {
  page = file("P5 1 1 255\n", [7])
  expect decode(page + page) fails :trailing_data
  expect decode(file("P5 1 1 255\n", [7, '\n'])).pixels == [248]
}

test "a picture can't hide in what looks like a comment" {
  expect decode(file("P5 #\r1 1 255 ", [0]) + file("\n1 1 255\n", [255])) fails :trailing_data
}

test "a comment before any number ends with its line, however that ends" {
  gaps = [" ", " # 9\n", " # 9\r", " # 9\r\n", "\r#\r# 9\n"]
  header = "P5{each(gaps)}2{each(gaps)}1{each(gaps)}255\n"
  expect decode(file(header, "\r\n")) == Plane { area: Rect.sized(0, 0, 2, 1), pixels: [242, 245] }
}

test "impossible headers and samples are refused" {
  expect decode("P2 1 1 255\n0") fails :unknown_format
  expect decode("P5 0 1 255\n") fails :bad_size
  expect decode("P5 1 20001 255\n") fails :bad_size
  expect decode("P5 1 1 0\na") fails :damaged
  expect decode("P5 1 1 65536\nab") fails :damaged
  expect decode("P5 1 1 255xa") fails :damaged
  expect decode("P5 99999999999999999999 1 255\n") fails :damaged
  expect decode("P5 1 1 15\na") fails :damaged
}

test "damage never causes a panic" (position: u8, byte: u8) {
  var damaged = file("P6 #\n2 1 255\n", [1, 2, 3, 4, 5, 6])
  damaged[Int(position) % damaged.size] = byte
  _ = decode(damaged) catch _ { return }
}
