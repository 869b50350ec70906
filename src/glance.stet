// A quick look at whether a sheet has a page's print, which takes a hundredth of the time that
// aligning them does. It only says which pages are worth comparing.
//
// Each square of the page's thumbnail is known by the peaks and pits of its relief, which are
// looked for in the sheet's.
import cpu/simd512
import ./align
import ./holes
import ./limits { Limits, Settings, limits_for }
import ./matching { Hint }
import ./plane { Plane, Rect }
import ./prepare { Page }
import ./thumbnail { Thumbnail, cell_side }
import ./view { View }
import ./warp { Affine }

const square_side = 38

// A square is tried at a vector's worth of shifts each way, which reaches a tenth of a legal page.
const lanes = 64
const reach = lanes / 2

// A square has at most this many peaks, and as many pits, so that their sums fit in bytes.
const most_peaks = 255 / (2 * thumbnail.flat)
const least_peaks = 8
const least_height = 2 * thumbnail.steps_per_shade

// A square's likeness is about 45 in other text, 80 in a scan that's turned by 2.5 degrees, and 60
// in one that's turned by 4.
const least_present_likeness = 60
const least_sure_likeness = 75

// A page with fewer squares than this may be as like a sheet by chance.
const least_sure_squares = 4

// Estimates of changed pixels are kept far too low. A peak that's missing counts for this small a
// part of a thumbnail's pixel, and a dark cell for this small a part of the least ink that it has.
const peak_divisor = 16
const cell_divisor = 4

type Spot = (Int, Int)

// `rise` is how much higher the page's own relief is at the peaks than at the pits, in all.
data Square { peaks: List<Spot>, pits: List<Spot>, rise: Int }

// What's kept of an approved page. It can explain the ink in at most `most_cells` of a sheet.
pub type Outline {
  area: Rect,
  squares: List<Square>,
  most_cells: Int,
  page_width: Int,
  limits: Limits,
}

// Returns none if the page has no thumbnail.
pub fn Outline.of(page: Page, boxes: [Rect], settings: Settings) -> Outline? {
  small = try Thumbnail.of_page(page)
  (area, page_width) = (small.relief.area, page.picture.area.short_side())
  shrink = Affine.scaling(F64(thumbnail.width) / F64(page_width))
  places = boxes.map(box => shrink.bounds(box).grown(thumbnail.filter_radius + 1))
  squares = align.squares_over(area, square_side, square_side)
    .filter_map(square => Square.of(small, square, places))
  limits = limits_for(page.picture.area, settings)
  Outline { area, squares, most_cells: count_covered(small, places), page_width, limits }
}

// Counts the cells that are at or beside any print or box, and a third more for an enlarged scan.
fn count_covered(small: Thumbnail, boxes: [Rect]) -> Int {
  covered = align.squares_over(small.shades.area, cell_side, cell_side).count(cell => {
    near = cell.grown(cell_side)
    boxes.any(box => box.overlap(near) is not none)
      or small.shades.crop(near).pixels.any(shade => shade > 0)
  })

  covered * 4 / 3
}

// Returns none if the square has too little print outside the boxes.
fn Square.of(small: Thumbnail, area: Rect, boxes: [Rect]) -> Square? {
  var peaks = extremes(small, area, boxes, 1), pits = extremes(small, area, boxes, -1)
  count = min(min(peaks.size, pits.size), most_peaks)
  if count < least_peaks { return none }
  peaks.truncate(count)
  pits.truncate(count)
  rise = peaks.sum(((x, y)) => Int(small.relief.at(x, y)))
    - pits.sum(((x, y)) => Int(small.relief.at(x, y)))
  Square { peaks, pits, rise }
}

// Returns the peaks with the highest first, or with a `sign` of -1 the pits. Pale print is left
// out, since a scan may lose it without any change.
fn extremes(small: Thumbnail, area: Rect, boxes: [Rect], sign: Int) -> List<Spot> {
  var spots = List<Spot>()
  for y in area.top..area.bottom {
    for x in area.left..area.right {
      height = sign * small.height_at(x, y)
      if height < least_height or not small.is_dark_at(x, y) { continue }
      is_extreme = [(1, 0), (0, 1), (1, 1), (1, -1)].all(((u, v)) => {
        height > sign * small.height_at(x + u, y + v)
          and height >= sign * small.height_at(x - u, y - v)
      })

      if is_extreme and not boxes.any(box => box.has(x, y)) { spots.push((x, y)) }
    }
  }

  spots.sorted_by(((x, y)) => -sign * small.height_at(x, y))
}

// Returns the most that a sheet's relief rises from the square's pits to its peaks, at any shift.
simd fn Square.best_rise(self, seen: Plane) -> Int {
  simd512.enable()
  peaks = @peaks.map(((x, y)) => seen.index(x - reach, y - reach))
  pits = @pits.map(((x, y)) => seen.index(x - reach, y - reach))
  var best = [u8(0); lanes]
  for down in 0..lanes {
    pixels = seen.pixels[down * seen.area.width()..]
    (high, low) = (sums_at(pixels, peaks), sums_at(pixels, pits))
    for k in 0..lanes { best[k] = max(best[k], high[k].saturating_sub(low[k])) }
  }

  var most = u8(0)
  for k in 0..lanes { most = max(most, best[k]) }
  most
}

// `most_peaks` keeps these from wrapping.
inline fn sums_at(pixels: [u8], starts: [Int]) -> [u8; lanes] {
  var sums = [u8(0); lanes]
  for start in starts {
    row = pixels[start..][..lanes]
    for k in 0..lanes { sums[k] = sums[k] +% row[k] }
  }

  sums
}

// How many peaks a square has, and how like it the sheet is, as a percentage.
data Sighting { peak_count: Int, likeness: Int }

fn mean_likeness(sightings: [Sighting]) -> Int {
  if sightings.is_empty() { return 100 }
  sightings.sum(seen => seen.peak_count * seen.likeness) / sightings.sum(seen => seen.peak_count)
}

fn Outline.look_for_squares(self, sheet: Thumbnail, placement: Affine) -> List<Sighting> {
  wide = @area.grown(reach)
  seen = View { area: wide, map: placement }.cover(sheet.relief, wide)
  @squares.map(square => {
    Sighting { peak_count: square.peaks.size, likeness: 100 * square.best_rise(seen) / square.rise }
  })
}

// Turns an area of the thumbnail into the page's pixels.
fn Outline.enlarged(self, area: Int) -> Int { area * @page_width.pow(2) / thumbnail.width.pow(2) }

fn Outline.weight_of(self, peak_count: Int) -> Int { @enlarged(peak_count) / peak_divisor }

// Returns a hint for each page. If none is surely seen, the sheet may have white around its page.
pub fn hints(outlines: [Frozen<Outline>?], sheet: Thumbnail) -> List<Hint> {
  usual = outlines.map(outline => outline?.hint(sheet, [1.0]) else Hint {})
  for i, hint in usual {
    square_count = outlines[i]?.squares.size else 0
    if square_count >= least_sure_squares and hint.likeness >= least_sure_likeness { return usual }
  }

  shares = [1.0] + align.narrower_shares.list()
  outlines.map(outline => outline?.hint(sheet, shares) else Hint {})
}

// The page may take up any of these `shares` of the sheet's width.
fn Outline.hint(self, sheet: Thumbnail, shares: [F64]) -> Hint {
  sightings = shares
      .flat_map(share => align.placements(@area, sheet.relief.area, share))
      .map(placement => @look_for_squares(sheet, placement))
      .max_by(all => mean_likeness(all))
    else return Hint {}

  likeness = mean_likeness(sightings)
  cell_ink = @enlarged(cell_side * cell_side) / thumbnail.dark_divisor
  extra_cells = max(@cells_to_explain(sheet) - @most_cells, 0)
  doubtful = sightings.filter(seen => seen.likeness < least_sure_likeness)
  Hint {
    likeness,
    seems_unlike: likeness < least_present_likeness,
    added: extra_cells * max(cell_ink - @limits.speck_size, 0) / cell_divisor,
    removed: @estimate_removed(sightings),
    doubt: doubtful.sum(seen => @weight_of(seen.peak_count)),
  }
}

// Counts the sheet's dark cells, apart from any that could be holes. Those are in the page's
// margin, which lies farther in if the page is shifted or the sheet is longer.
fn Outline.cells_to_explain(self, sheet: Thumbnail) -> Int {
  if not @limits.ignores_holes { return sheet.dark_count() }
  spare = max(sheet.relief.area.long_side() - @area.long_side(), 0)
  sheet.inner_dark_count(thumbnail.width.ceil_div(holes.margin_divisor) + reach + spare)
}

fn Outline.estimate_removed(self, sightings: [Sighting]) -> Int {
  // With a wide tolerance, other words can explain a square's ink.
  if 3 * thumbnail.width * @limits.tolerance > @page_width { return 0 }

  // One square may be missed by chance.
  missing = sightings.filter(seen => seen.likeness < least_present_likeness)
  pixels = missing.sum(seen => max(@weight_of(seen.peak_count) - @limits.speck_size, 0))
  max(pixels - @weight_of(most_peaks), 0)
}
