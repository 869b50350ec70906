// Turns a picture file into rows of ink, in which the paper is 0 whatever its tint.
part proofs/picture

import cpu/simd512
import ./netpbm
import ./plane { Plane, Rect }
import ./png

// A sheet that's darker than this counts as inked, so that a black scan isn't taken for a blank.
const darkest_paper = 80

// How much darker than its usual tint a sheet's grain may be.
const grain = 8

// The darkest shade that's still paper.
pub type Paper = u8 where it <= darkest_paper + grain

pub fn each_row(file: [u8], use: fn(Rect, Int, [u8])) {
  if png.is_png(file) { png.each_row(file, use) } else { netpbm.each_row(file, use) }
}

// The tint is judged from one pixel in this many.
const sample_step = 13

// How often each shade was seen. Most samples are the same, so neighboring ones have counts of
// their own, and don't have to wait for each other.
type Counts = [[Int; 256]; 4]

// Counts the shades of a picture's rows as they're read.
pub type Tints {
  boxes: List<Rect>,
  counts: Counts = [[0; 256]; 4],
  boxed_counts: Counts = [[0; 256]; 4],
  boxed_total: Int = 0,
}

// What's in the signature boxes is counted apart. Handwriting would make the paper seem darker, and
// a pale mark elsewhere would then be whitened away.
pub fn Tints.new(boxes: [Rect] = []) -> Tints { Tints { boxes } }

pub fn Tints.add_row(edit self, area: Rect, y: Int, row: [u8]) {
  if y == 0 { self = Tints.new(@boxes) }

  // Once a quarter of all the samples are known to be white, the rest can't change the tint.
  sample_count = (area.width() * area.height()).ceil_div(sample_step)
  if 4 * @counts.sum(counts => counts[0]) >= sample_count { return }

  first = (-y * row.size).floor_mod(sample_step)
  if not @boxes.any(box => box.top <= y < box.bottom) {
    return count_samples(edit @counts, row, first, sample_step)
  }

  (outside, boxed) = split_samples(row, y, first, @boxes)
  count_samples(edit @counts, outside, 0, 1)
  count_samples(edit @boxed_counts, boxed, 0, 1)
  @boxed_total += boxed.size
}

fn count_samples(edit counts: Counts, pixels: [u8], first: Int, step: Int) {
  require step >= 1

  var at = first
  while at + 3 * step < pixels.size {
    for k in 0..4 { counts[k][pixels[at + k * step]] += 1 }
    at += 4 * step
  }

  for x in at..pixels.size by step { counts[0][pixels[x]] += 1 }
}

// Returns a row's samples that are outside the boxes, and those that are in them.
fn split_samples(row: [u8], y: Int, first: Int, boxes: [Rect]) -> (List<u8>, List<u8>) {
  (outside, boxed) = split_columns(row.size, y, first, boxes)
  (outside.map(x => row[x]), boxed.map(x => row[x]))
}

fn split_columns(width: Size, y: Int, first: Int, boxes: [Rect]) -> (List<Int>, List<Int>) {
  claim every x in result.0 { not boxes.any(box => box.has(x, y)) }

  var outside = List<Int>(), boxed = List<Int>()
  for x in first..width by sample_step {
    if boxes.any(box => box.has(x, y)) { boxed.push(x) } else { outside.push(x) }
  }

  (outside, boxed)
}

// The usual tint is the darkness that a quarter of the samples don't exceed. The boxes count as the
// palest paper, whatever is in them, but an eighth of the rest has to be that pale too. Only if
// they cover every sample are their shades looked at.
pub fn Tints.paper(self) -> Paper {
  outside = @outside_total()
  quarter = (outside + @boxed_total).ceil_div(4)
  if outside == 0 { return paper_at(quarter, @boxed_counts) }
  paper_at(max(quarter - @boxed_total, outside.ceil_div(8)), @counts)
}

fn Tints.outside_total(self) -> Int { @counts.sum(counts => counts.sum()) }

// Goes by the sample of this rank, where the palest is the first.
fn paper_at(rank: Int, all_counts: Counts) -> Paper {
  var left = rank
  for darkness in 0..darkest_paper {
    left -= all_counts.sum(counts => counts[darkness])
    if left <= 0 { return u8(darkness + grain) }
  }

  darkest_paper + grain
}

pub fn paper_outside(picture: Plane, boxes: [Rect]) -> Paper {
  var tints = Tints.new(boxes)
  for y in picture.area.top..picture.area.bottom { tints.add_row(picture.area, y, picture.row(y)) }
  tints.paper()
}

// Judges a picture's paper before and after it's signed. It's here for its claim.
pub fn is_paper_kept(unsigned: Plane, signed: Plane, boxes: [Rect]) -> Bool {
  require signed.area == unsigned.area, signed.area.left == 0
  proved require every x: Int, y: Int {
    signed.at(x, y) == unsigned.at(x, y) or boxes.any(box => box.has(x, y))
  }

  // Nothing that's written in the boxes changes the tint, unless they cover every sample.
  claim result

  var before = Tints.new(boxes), after = Tints.new(boxes)
  for y in signed.area.top..signed.area.bottom {
    invariant before.boxes == boxes and agree_outside_boxes(before, after)

    add_to_both(edit before, edit after, signed.area, y, unsigned.row(y), signed.row(y))
  }

  before.outside_total() == 0 or before.paper() == after.paper()
}

// Maps `paper` and anything paler to 0, and keeps black at 255. Ink loses none of its contrast.
pub spec fn whitened(pixel: u8, paper: Paper) -> u8 {
  opaque

  claim (result == 0) == (pixel <= paper) and result >= pixel - paper
  claim if pixel == 255 { result == 255 }

  u8(max(pixel - paper, 0) * (255 * 256).ceil_div(255 - paper) / 256)
}

pub simd fn whiten(edit pixels: [u8], paper: Paper) {
  claim every i, pixel in pixels { pixel == whitened((old pixels)[i], paper) }

  simd512.enable()
  gain = u16((255 * 256).ceil_div(255 - Int(paper)))
  whole = pixels.size.round_down(64)
  for vector in 0..whole / 64 {
    invariant is_whitened_up_to(64 * vector, pixels, old pixels, paper)

    at = 64 * vector
    pixels.prefetch(at + 4096)
    for k in 0..64 { pixels[at + k] = stretched(pixels[at + k], paper, gain) }
  }

  for at in whole..pixels.size { pixels[at] = stretched(pixels[at], paper, gain) }
}

pub spec fn is_whitened_up_to(end: Int, pixels: [u8], original: [u8], paper: Paper) -> Bool {
  pixels.size == original.size and every i, pixel in pixels {
    pixel == if i < end { whitened(original[i], paper) } else { original[i] }
  }
}

inline fn stretched(pixel: u8, paper: Paper, gain: u16) -> u8 {
  claim if gain == (255 * 256).ceil_div(255 - paper) { result == whitened(pixel, paper) }

  u8.wrap((u16(pixel.saturating_sub(paper)) *% gain) >> 8)
}
