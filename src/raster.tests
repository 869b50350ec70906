import random

test "packed samples get the shades that they do one at a time" (seed: u32) {
  var rng = random.new(seed)
  (depth, width) = (1 << rng.below(4), rng.between(1, 150))
  samples = rng.bytes((width * depth).ceil_div(8))
  shades = rng.bytes((1 << depth) - rng.below(2))
  expected = List.filled_by(width, x => shades.get(sample_at(samples, x, depth)))

  var row = List.filled(width, u8(0))
  spread_samples(samples, depth, edit row)
  if expected.has(none) {
    expect look_up_shades(shades, edit row) fails :damaged
  } else {
    look_up_shades(shades, edit row)
    expect row == expected.filter_map(shade => shade)
  }
}
