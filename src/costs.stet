// Adds up the squared differences between a square of one picture and another picture, for every
// shift of up to `reach` pixels.
import masks
import cpu/simd512
import ./plane { Plane, Rect }

// The side of the squares that the vector code compares. Two of their rows fill a vector.
pub const block = 32

// The shifts down that are tried at once.
const depth = 11

pub const least_fast_reach = depth / 2

// The sums are read in groups of this many, and what's left over holds `no_cost`.
const group = 16
const no_cost = i32.max_value()

// The sum for each shift, column by column. A square of four blocks costs less than 2^29.
pub type Costs { pub readonly reach: Int, sums: List<i32> }

fn Costs.blank(reach: Int) -> Costs {
  count = 2 * reach + 1
  Costs { reach, sums: List.filled((count * count + group - depth).round_up(group), i32(0)) }
}

fn Costs.count(self) -> Int { 2 * @reach + 1 }

fn Costs.finish(edit self) { @sums[@count() * @count()..].fill(no_cost) }

pub fn Costs.at(self, x: Int, y: Int) -> Int { @sums[(x + @reach) * @count() + y + @reach] }

// Adds the costs of another part of the same square.
pub simd fn Costs.add(edit self, other: Costs) {
  require other.sums.size == @sums.size

  simd512.enable()
  for i in 0..@sums.size {
    @sums[i] = if @sums[i] == no_cost { no_cost } else { @sums[i] +% other.sums[i] }
  }
}

// A tie goes to the shortest shift, and then to the one that's highest and farthest left.
pub simd fn Costs.best(self) -> (Int, Int) {
  simd512.enable()
  var least = no_cost, best = (Int.max_value(), 0, 0)
  for sum in @sums { least = min(least, sum) }
  @each_below(least + 1, (x, y) => { best = min(best, (x * x + y * y, y, x)) })
  (best.2, best.1)
}

// Returns how far across and down from (`x`, `y`) the shifts go that cost less than `limit`.
pub simd fn Costs.spread_below(self, limit: Int, x: Int, y: Int) -> (Int, Int) {
  simd512.enable()
  var across = 0, down = 0
  @each_below(i32(limit), (other_x, other_y) => {
    (across, down) = (max(across, (other_x - x).abs()), max(down, (other_y - y).abs()))
  })

  (across, down)
}

inline fn Costs.each_below(self, limit: i32, visit: fn(Int, Int)) {
  count = u32(@count())
  for first in 0..@sums.size - group + 1 by group {
    var found = u64(masks.bitmask_x16(k => @sums[first + k] < limit))
    while found != 0 {
      index = u32(first + masks.first_set_bit(found))
      visit(Int(index / count) - @reach, Int(index % count) - @reach)
      found = masks.clear_first_set_bit(found)
    }
  }
}

// The `window`'s ink counts only up to the `ceiling`, which is laid on the patch.
pub fn Costs.capped(patch: Plane, ceiling: Plane, window: Plane, reach: Int) -> Costs {
  require patch.area.width() <= 2 * block, patch.area.height() <= 2 * block

  var costs = Costs.blank(reach)
  (count, stride) = (costs.count(), window.area.width())
  for top in 0..patch.area.height() by block {
    for left in 0..patch.area.width() by block {
      piece = patch.crop(Rect.sized(patch.area.left + left, patch.area.top + top, block, block))
      most = ceiling.crop(piece.area)
      for x in 0..count {
        column = window.pixels[top * stride + left + x..]
        add_capped(piece.pixels, most.pixels, column, stride, edit costs.sums.chunk(x, count))
      }
    }
  }

  costs.finish()
  costs
}

// Adds to `sums[y]` the cost of laying a block on the window at row y. A block's cost is at most
// 32 * 32 * 255 * 255, so it can't wrap.
simd fn add_capped(piece: [u8], ceiling: [u8], window: [u8], stride: Int, edit sums: [i32]) {
  require piece.size == block * block, ceiling.size == block * block

  simd512.enable()
  for y in 0..sums.size {
    var totals = [i32(0); block / 2]
    for row in 0..block {
      (ours, theirs) = (piece.chunk(row, block), window[(y + row) * stride..][..block])
      most = ceiling.chunk(row, block)
      var gaps = [i16(0); block]
      for k in 0..block { gaps[k] = i16(ours[k]) - i16(min(theirs[k], most[k])) }
      for k in 0..block / 2 {
        (even, odd) = (i32(gaps[2 * k]), i32(gaps[2 * k + 1]))
        totals[k] = totals[k] +% (even * even +% odd * odd)
      }
    }

    var sum = i32(0)
    for total in totals { sum = sum +% total }
    sums[y] += sum
  }
}

// A block of the approved page, and the sum of the squares of its pixels.
pub data Block { area: Rect, squares: Int }

// Returns the costs of two blocks. The pictures have to hold all the pixels that are compared.
pub fn Costs.of_two(
  approved: Plane,
  scan: Plane,
  first: Block,
  second: Block,
  reach: Int,
) -> (Costs, Costs) {
  require reach >= least_fast_reach
  require approved.area.covers(first.area), approved.area.covers(second.area)
  require scan.area.covers(first.area.grown(reach)), scan.area.covers(second.area.grown(reach))

  var left = Costs.blank(reach), right = Costs.blank(reach)
  weights = weights_of(approved.from(first.area), approved.from(second.area), approved.area.width())
  windows = (scan.from(first.area.grown(reach)), scan.from(second.area.grown(reach)))
  (count, stride) = (left.count(), scan.area.width())
  squares = (i32(first.squares), i32(second.squares))
  for x in 0..count {
    for next in 0..count by depth {
      y = min(next, count - depth)
      (from, to) = (y * stride + x, x * count + y)
      try_shifts(
        weights,
        squares,
        windows.0[from..],
        windows.1[from..],
        stride,
        edit left.sums[to..to + group],
        edit right.sums[to..to + group],
      )
    }
  }

  left.finish()
  right.finish()
  (left, right)
}

// 127 less each pixel of two blocks, which lie side by side.
type Weights = [[i8; 2 * block]; block]

pub type Sums = [i32; group]

pub inline fn side_by_side(left: [u8], right: [u8], at: Size) -> [u8; 2 * block] {
  require at + block <= left.size, at + block <= right.size

  var row = [u8(0); 2 * block]
  for k in 0..block { row[k] = left[at + k] }
  for k in 0..block { row[block + k] = right[at + k] }
  row
}

simd fn weights_of(left: [u8], right: [u8], stride: Size) -> Weights {
  require (block - 1) * stride + block <= min(left.size, right.size)

  simd512.enable()
  var weights = [[i8(0); 2 * block]; block]
  for y in 0..block {
    row = side_by_side(left, right, y * stride)
    for k in 0..2 * block { weights[y][k] = i8.wrap(row[k] ^ 127) }
  }

  weights
}

// Sets the first `depth` costs on each side, and spoils the rest. Processors multiply unsigned
// bytes by signed ones, so for a pixel p of the page and w of the window, it takes (p - w)² as
// p² + w (w - 128) - 126 w + 2 w (127 - p). No sum comes near wrapping.
simd fn try_shifts(
  weights: Weights,
  squares: (i32, i32),
  left: [u8],
  right: [u8],
  stride: Size,
  edit left_costs: [i32],
  edit right_costs: [i32],
) {
  require (block + depth - 2) * stride + block <= min(left.size, right.size)
  require left_costs.size == group, right_costs.size == group

  simd512.enable()
  var products = [[i32(0); group]; depth], totals = [[i32(0); group]; depth + 1]
  var quadratic = [i32(0); group], linear = [i32(0); group]
  for y in 0..block + depth - 1 {
    row = side_by_side(left, right, y * stride)
    if y < depth {
      for k in 0..group { totals[y][k] = quadratic[k] +% linear[k] }
    }

    var centered = [i8(0); 2 * block]
    for k in 0..2 * block { centered[k] = i8.wrap(row[k] ^ 128) }
    add_products(edit quadratic, row, centered)
    add_products(edit linear, row, [i8(-126); 2 * block])
    for shift in 0..depth {
      if 0 <= y - shift < block { add_products(edit products[shift], row, weights[y - shift]) }
    }

    if y >= block - 1 {
      shift = y - (block - 1)
      for k in 0..group {
        of_window = quadratic[k] +% linear[k] -% totals[shift][k]
        totals[shift][k] = of_window +% products[shift][k] +% products[shift][k]
      }
    }
  }

  // Each shift has eight lanes for each side, which three rounds of adding neighbors make one.
  var fours = [[i32(0); group]; 6], twos = [[i32(0); group]; 3]
  for i in 0..6 { fours[i] = add_neighbors(totals[2 * i], totals[2 * i + 1]) }
  for i in 0..3 { twos[i] = add_neighbors(fours[2 * i], fours[2 * i + 1]) }
  (first, last) = (add_neighbors(twos[0], twos[1]), add_neighbors(twos[2], twos[2]))
  (lefts, rights) = (every_other(first, last, 0), every_other(first, last, 1))
  for k in 0..group { left_costs[k] = lefts[k] +% squares.0 }
  for k in 0..group { right_costs[k] = rights[k] +% squares.1 }
}

pub inline fn add_products(edit sums: Sums, row: [u8; 4 * group], weights: [i8; 4 * group]) {
  for k in 0..group {
    sums[k] = sums[k] +% (
      i32(row[4 * k]) * i32(weights[4 * k]) + i32(row[4 * k + 1]) * i32(weights[4 * k + 1])
        + i32(row[4 * k + 2]) * i32(weights[4 * k + 2])
        + i32(row[4 * k + 3]) * i32(weights[4 * k + 3])
    )
  }
}

inline fn every_other(first: Sums, second: Sums, start: Int) -> Sums {
  var picked = [i32(0); group]
  for k in 0..group {
    picked[k] = if k < group / 2 { first[2 * k + start] } else { second[2 * k + start - group] }
  }

  picked
}

inline fn add_neighbors(first: Sums, second: Sums) -> Sums {
  (evens, odds) = (every_other(first, second, 0), every_other(first, second, 1))
  var sums = [i32(0); group]
  for k in 0..group { sums[k] = evens[k] +% odds[k] }
  sums
}
