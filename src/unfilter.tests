import random

fn plain_paeth(left: u8, up: u8, corner: u8) -> u8 {
  ideal = Int(left) + Int(up) - Int(corner)
  [left, up, corner].min_by(near => (ideal - Int(near)).abs()) else panic("there are three")
}

test "the Paeth guess follows the standard" (left: u8, up: u8, corner: u8) {
  expect guess(left, up, corner, is_average: false) == plain_paeth(left, up, corner)
}

// Restores one byte at a time, as the standard says.
fn plain_rows(filtered: [u8], step: Int, row_bytes: Int) -> List<u8> {
  var rows = List<u8>()
  for line in filtered.chunks(row_bytes + 1) {
    for x, byte in line[1..] {
      has_above = rows.size >= row_bytes
      left = if x >= step { rows[rows.size - step] } else { 0 }
      up = if has_above { rows[rows.size - row_bytes] } else { 0 }
      corner = if has_above and x >= step { rows[rows.size - row_bytes - step] } else { 0 }
      guesses = [0, left, up, u8((Int(left) + Int(up)) / 2), plain_paeth(left, up, corner)]
      rows.push(byte +% guesses[line[0]])
    }
  }

  rows
}

// The heights reach past two bands, and small differences make the ties that noise seldom has.
test "rows that come in any pieces match a plain version" (seed: u32) {
  var rng = random.new(seed)
  step = [1, 2, 3, 4, 6, 8][rng.below(6)]
  (row_bytes, height) = (step * rng.between(1, 20), rng.between(1, 1 << rng.between(1, 7)) + 3)
  (filter_mask, byte_mask) = ([u8(2), 7, 7][rng.below(3)], [u8(3), 255][rng.below(2)])
  var filtered = rng.bytes(height * (row_bytes + 1)).map(byte => byte & byte_mask)
  for y in 0..height {
    filtered[y * (row_bytes + 1)] = u8(rng.below(5)) & filter_mask
  }

  var band = Band.new(step, row_bytes, height), rows = List<u8>()
  for piece in filtered.chunks(rng.between(1, 300)) {
    expect not band.is_finished()
    expect band.add(piece, row => rows.extend(row)) == piece.size
  }

  expect band.is_finished() and band.add([0], row => rows.extend(row)) == 0
  expect rows == plain_rows(filtered, step, row_bytes)
}
