import random
import /test/paper

// Another encoder wrote one picture in each of these layouts, with every filter in each.
const samples = embed "../test/png/"

test "every layout gives the same picture" {
  expect samples.size == 15
  for (name, file) in samples {
    // In color, its shades are white, #aaffff, #ff55aa and #55aa00.
    shades: [u8; 4] = if name.starts_with("gray") { [0, 85, 170, 255] } else { [0, 25, 109, 130] }
    expected = List.filled_by(11 * 9, i => {
      (x, y) = (i % 11, i / 11)
      shades[(x * x + 3 * y + x * y) % 4]
    })

    expect decode(file) == Plane { area: Rect.sized(0, 0, 11, 9), pixels: expected }
  }
}

// Makes a file with true checksums around any contents.
fn file_of(width: u32, height: u32, layout: [u8], rows: [u8], extra: [u8] = []) -> List<u8> {
  header = chunk("IHDR", concat([width.be_bytes(), height.be_bytes(), layout]))
  concat([
    signature,
    header,
    extra,
    chunk("IDAT", gzip.compress(rows, format: :zlib)),
    chunk("IEND", []),
  ])
}

test "one-bit pixels, and interlacing with empty passes" {
  expect decode(file_of(3, 1, [1, 0, 0, 0, 0], [0, 0b1010_0000])).pixels == [0, 255, 0]
  expect decode(file_of(1, 2, [8, 0, 0, 0, 1], [0, 5, 0, 6])).pixels == [250, 249]
}

fn read_samples(color_type: ColorType, depth: u8, values: [Int], extra: [u8] = []) -> Plane {
  row = concat([[u8(0)], paper.sample_bytes(values, (1 << Int(depth)) - 1)])
  width = u32(values.size / color_type.channels)
  decode(file_of(width, 1, [depth, color_type.code, 0, 0, 0], row, extra))
}

test "a color picture in any layout is read just as its gray copy is" (seed: u32) {
  var rng = random.new(seed)
  (width, depth) = (rng.between(1, 150), [u8(8), 16][rng.below(2)])
  white = (1 << Int(depth)) - 1
  pixels = List.filled_by(width, _ => List.filled_by(4, _ => rng.between(0, white)))
  colors = pixels.flat_map(pixel => pixel[..3].list())
  gray = read_samples(:gray, depth, pixels.map(pixel => paper.gray_of(pixel)))
  expect read_samples(:color, depth, colors) == gray
  expect read_samples(:color_alpha, depth, pixels.flatten())
    == read_samples(:gray_alpha, depth, pixels.flat_map(pixel => [paper.gray_of(pixel), pixel[3]]))
  if depth == 8 {
    palette = chunk("PLTE", paper.sample_bytes(colors, white))
    expect read_samples(:indexed, 8, List.filled_by(width, index => index), palette) == gray
  }
}

test "a file that's cut short, changed or added to is refused" {
  (_, whole) = samples[0]
  for at in signature.size..whole.size {
    expect decode(whole[..at]) fails :truncated
    var changed = copy whole
    changed[at] ^= 1
    expect decode(changed) fails :damaged | :truncated
  }

  expect decode(concat([whole, whole])) fails :trailing_data
}

test "impossible contents are refused" {
  gray: [u8; 5] = [8, 0, 0, 0, 0]
  expect decode(file_of(20_001, 1, gray, [])) fails :bad_size
  expect decode(file_of(20_000, 20_000, gray, [0, 0])) fails :damaged
  expect decode(file_of(1, 1, gray, [0, 0, 0])) fails :damaged
  expect decode(file_of(1, 1, gray, [5, 0])) fails :damaged
  expect decode(file_of(1, 1, gray, [0, 0], chunk("WHAT", []))) fails :damaged
  expect decode(file_of(1, 1, [3, 0, 0, 0, 0], [0, 0])) fails :damaged
  expect decode(file_of(1, 1, [8, 3, 0, 0, 0], [0, 1], chunk("PLTE", [0, 0, 0]))) fails :damaged
}

test "no contents cause a panic" (
  color_type: ColorType,
  fill: u8,
  palette: List<u8>,
  alpha: List<u8>,
) {
  for depth in [1, 2, 4, 8, 16] {
    var rows = List.filled(1 + (3 * color_type.channels * depth).ceil_div(8), fill)
    rows[0] = fill % 5
    for size in [alpha.size, 1, 2, 6] {
      extra = chunk("PLTE", palette) + chunk("tRNS", alpha.first_items(size))
      _ = is_read(file_of(3, 1, [u8(depth), color_type.code, 0, 0, 0], rows, extra))
    }
  }
}

fn header_chunk(width: u32, height: u32, color_type: ColorType) -> List<u8> {
  layout: [u8; 5] = [8, color_type.code, 0, 0, 0]
  chunk("IHDR", concat([width.be_bytes(), height.be_bytes(), layout]))
}

test "a palette after the pixels is refused" {
  (header, end) = (header_chunk(2, 1, :indexed), chunk("IEND", []))
  pixels = chunk("IDAT", gzip.compress([0, 0, 1], format: :zlib))
  (short, palette) = (chunk("PLTE", [9, 9, 9]), chunk("PLTE", [0, 0, 0, 55, 55, 55]))
  expect decode(concat([signature, header, pixels, palette, end])) fails :damaged
  expect decode(concat([signature, header, short, pixels, palette, end])) fails :damaged
  expect decode(concat([signature, header, palette, pixels, short, end])) fails :damaged
  expect decode(concat([signature, header, chunk("IDAT", []), palette, pixels, end])) fails :damaged
  expect decode(concat([signature, header, palette, pixels, end])).pixels == [255, 200]
}

test "transparency that comes after the pixels doesn't wipe out their ink" {
  pixels = chunk("IDAT", gzip.compress([0, 1], format: :zlib))
  late = chunk("tRNS", [0, 1])
  file = concat([signature, header_chunk(1, 1, :gray), pixels, late, chunk("IEND", [])])
  expect decode(file) fails :damaged
}

// Each letter stands for a chunk: a palette, transparency, the pixels, another frame or a comment.
fn file_with(letters: Str, color_type: ColorType) -> List<u8> {
  channels = color_type.channels
  chunks = letters.bytes.flat_map(letter => match letter {
    'P' => chunk("PLTE", [0, 0, 0])
    'T' => chunk("tRNS", List.filled(if color_type == :indexed { 1 } else { 2 * channels }, u8(0)))
    'I' => chunk("IDAT", gzip.compress(List.filled(1 + channels, u8(0)), format: :zlib))
    'F' => chunk("fdAT", [])
    else => chunk("tEXt", [])
  })

  concat([signature, header_chunk(1, 1, color_type), chunks, chunk("IEND", [])])
}

fn is_read(file: [u8]) -> Bool {
  _ = decode(file) catch _ { return false }
  true
}

test "a file is read exactly when its chunks are in the standard's order" {
  set_time_limit(120s)
  (color_type, allowed) = each((ColorType.color, "I PI TI PTI"), (:indexed, "PI PTI"))
  for number in 0..5 * 5 * 5 * 5 {
    letters = [1, 5, 25, 125].map(place => ["P", "T", "I", "F", "c"][number / place % 5]).join("")
    is_allowed = allowed.words().has(letters.replace("c", ""))
    expect (letters, is_read(file_with(letters, color_type))) == (letters, is_allowed)
  }
}

test "transparency is read exactly when it fits the picture's samples" {
  for size in 1..=7 {
    (alpha, palette) = (chunk("tRNS", List.filled(size, u8(0))), chunk("PLTE", [0; 9]))
    expect is_read(file_of(1, 1, [8, 0, 0, 0, 0], [0, 0], alpha)) == (size == 2)
    expect is_read(file_of(1, 1, [8, 2, 0, 0, 0], [0; 4], alpha)) == (size == 6)
    expect is_read(file_of(1, 1, [8, 3, 0, 0, 0], [0, 0], palette + alpha)) == (size <= 3)
    expect is_read(file_of(1, 1, [1, 3, 0, 0, 0], [0, 0], palette + alpha)) == (size <= 2)
  }

  for depth in [1, 2, 4, 8] {
    for sample in [(1 << depth) - 1, 1 << depth] {
      alpha = chunk("tRNS", u16(sample).be_bytes())
      expect is_read(file_of(1, 1, [u8(depth), 0, 0, 0, 0], [0, 0], alpha))
        == (sample < (1 << depth))
    }
  }
}

test "the compressed rows have to be whole, with nothing after them" {
  (header, end) = (header_chunk(1, 1, :gray), chunk("IEND", []))
  packed = gzip.compress([0, 7], format: :zlib)
  var wrong_sum = copy packed
  wrong_sum[packed.size - 1] ^= 1
  for body in [wrong_sum, packed[..packed.size - 1].list(), packed + [u8(0)], packed + packed, []] {
    expect decode(concat([signature, header, chunk("IDAT", body), end])) fails :damaged
    expect decode(concat([signature, header, chunk("IDAT", body)])) fails :truncated
  }

  expect decode(concat([signature, header, end])) fails :damaged
}

test "a file that's longer than a piece is read whole, however it's cut into chunks" {
  var rng = random.new(1)
  var rows = rng.bytes(401 * 400), pixels = List<u8>()
  for y in 0..400 {
    rows[401 * y] = 0
    pixels.append(rows.chunk(y, 401)[1..].map(sample => 255 - sample))
  }

  packed = gzip.compress(rows, format: :zlib)
  chunks = packed.chunks(each(1021, packed.size)).map(body => chunk("IDAT", body)).flatten()
  expect packed.size > piece_size
  expect decode(concat([
    signature,
    header_chunk(400, 400, :gray),
    chunks,
    chunk("IEND", []),
  ])).pixels == pixels
}
