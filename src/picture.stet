// Turns a picture file into rows of ink, in which the paper is 0 whatever its tint.
import cpu/simd512
import ./netpbm
import ./plane { Plane, Rect }
import ./png

// A sheet that's darker than this counts as inked, so that a black scan isn't taken for a blank.
const darkest_paper = 80

// How much darker than its usual tint a sheet's grain may be.
const grain = 8

// The darkest shade that's still paper.
pub type Paper = u8 where it <= darkest_paper + grain

pub fn each_row(file: [u8], use: fn(Rect, Int, [u8])) {
  if png.is_png(file) { png.each_row(file, use) } else { netpbm.each_row(file, use) }
}

// The tint is judged from one pixel in this many.
const sample_step = 13

// Counts the shades of a picture's rows as they're read. Most are the same, so neighboring samples
// have counts of their own, and don't have to wait for each other.
pub type Tints {
  boxes: List<Rect>,
  counts: [[Int; 256]; 4] = [[0; 256]; 4],
  boxed_counts: [Int; 256] = [0; 256],
}

// What's in the signature boxes is counted apart. Handwriting would make the paper seem darker, and
// a pale mark elsewhere would then be whitened away.
pub fn Tints.new(boxes: [Rect] = []) -> Tints { Tints { boxes } }

pub fn Tints.add_row(edit self, area: Rect, y: Int, row: [u8]) {
  if y == 0 { self = Tints.new(@boxes) }

  // Once a quarter of all the samples are known to be white, the rest can't change the tint.
  sample_count = (area.width() * area.height()).ceil_div(sample_step)
  if 4 * @counts.sum(counts => counts[0]) >= sample_count { return }

  var at = (-y * row.size).floor_mod(sample_step)
  if @boxes.any(box => box.top <= y < box.bottom) { return @add_boxed_row(y, row, at) }
  while at + 3 * sample_step < row.size {
    for k in 0..4 { @counts[k][row[at + k * sample_step]] += 1 }
    at += 4 * sample_step
  }

  for x in at..row.size by sample_step { @counts[0][row[x]] += 1 }
}

fn Tints.add_boxed_row(edit self, y: Int, row: [u8], first: Int) {
  for x in first..row.size by sample_step {
    if @boxes.any(box => box.has(x, y)) {
      @boxed_counts[row[x]] += 1
    } else {
      @counts[0][row[x]] += 1
    }
  }
}

// The usual tint is the darkness that a quarter of the samples don't exceed. The boxes count as the
// palest paper, whatever is in them, but an eighth of the rest has to be that pale too. Only if
// they cover every sample are their shades looked at.
pub fn Tints.paper(self) -> Paper {
  counts = List.filled_by(256, darkness => @counts.sum(counts => counts[darkness]))
  (outside, boxed) = (counts.sum(), @boxed_counts.sum())
  quarter = (outside + boxed).ceil_div(4)
  if outside == 0 { return paper_at(quarter, @boxed_counts) }
  paper_at(max(quarter - boxed, outside.ceil_div(8)), counts)
}

// Goes by the sample of this rank, where the palest is the first.
fn paper_at(rank: Int, counts: [Int]) -> Paper {
  var left = rank
  for darkness in 0..darkest_paper {
    left -= counts[darkness]
    if left <= 0 { return u8(darkness + grain) }
  }

  darkest_paper + grain
}

pub fn paper_outside(picture: Plane, boxes: [Rect]) -> Paper {
  var tints = Tints.new(boxes)
  for y in picture.area.top..picture.area.bottom { tints.add_row(picture.area, y, picture.row(y)) }
  tints.paper()
}

// Maps `paper` and anything paler to 0, and keeps black at 255. Ink loses none of its contrast.
pub spec fn whitened(pixel: u8, paper: Paper) -> u8 {
  opaque

  claim (result == 0) == (pixel <= paper) and result >= pixel - paper
  claim if pixel == 255 { result == 255 }

  u8(max(pixel - paper, 0) * (255 * 256).ceil_div(255 - paper) / 256)
}

pub simd fn whiten(edit pixels: [u8], paper: Paper) {
  claim every i, pixel in pixels { pixel == whitened((old pixels)[i], paper) }

  simd512.enable()
  gain = u16((255 * 256).ceil_div(255 - Int(paper)))
  whole = pixels.size.round_down(64)
  for vector in 0..whole / 64 {
    invariant is_whitened_up_to(64 * vector, pixels, old pixels, paper)

    at = 64 * vector
    pixels.prefetch(at + 4096)
    for k in 0..64 {
      invariant is_whitened_up_to(at + k, pixels, old pixels, paper)

      pixels[at + k] = stretched(pixels[at + k], paper, gain)
    }
  }

  for at in whole..pixels.size {
    invariant is_whitened_up_to(at, pixels, old pixels, paper)

    pixels[at] = stretched(pixels[at], paper, gain)
  }
}

pub spec fn is_whitened_up_to(end: Int, pixels: [u8], original: [u8], paper: Paper) -> Bool {
  pixels.size == original.size and every i, pixel in pixels {
    pixel == if i < end { whitened(original[i], paper) } else { original[i] }
  }
}

inline fn stretched(pixel: u8, paper: Paper, gain: u16) -> u8 {
  claim if gain == (255 * 256).ceil_div(255 - paper) { result == whitened(pixel, paper) }

  u8.wrap((u16(pixel.saturating_sub(paper)) *% gain) >> 8)
}
