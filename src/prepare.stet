// Gets an approved page and its scan ready to be compared. A page is far larger than a core's
// cache, so each band of rows is whitened and shrunk at one visit.
part proofs/prepare

import parallel
import ./difference { Tolerance }
import ./picture { Paper, whitened }
import ./plane { Factor, Plane, Rect }
import ./sparse { Run, SparsePlane }
import ./warp

// The long side of the page, roughly, in the copies that are searched.
const coarse_page_size = 420
const fine_page_size = 1700

// How different the resolutions of a scan and its page may be. Beyond this, a pen's stroke in one
// is lost in the other.
const most_resolution_ratio = 4.5

const least_band_height = 32

// A copy that's shrunk. It's blurred too, so that a sharp page looks like its soft scan, and a thin
// line looks the same wherever it falls between pixels.
pub data Small<T> { picture: T, factor: Factor }

pub data Copies { coarse: Small<Plane>, fine: Small<Plane> }

fn Copies.blank(area: Rect, coarse_factor: Factor, fine_factor: Factor) -> Copies {
  Copies {
    coarse: Small { picture: Plane.blank(area.shrunk(coarse_factor)), factor: coarse_factor },
    fine: Small { picture: Plane.blank(area.shrunk(fine_factor)), factor: fine_factor },
  }
}

// A band has whole rows of both copies.
fn Copies.band_height(self) -> Int {
  claim result >= 1

  (coarse, fine) = (@coarse.factor, @fine.factor)
  least_band_height.round_up(coarse * fine / coarse.gcd(fine))
}

// How many of a copy's pixels a band makes.
fn share_of(small: Small<Plane>, band_height: Int) -> Int {
  band_height / small.factor * small.picture.area.width()
}

fn Copies.blurred(take self) -> Copies {
  Copies {
    coarse: Small { factor: @coarse.factor, picture: (take @coarse.picture).blurred() },
    fine: Small { factor: @fine.factor, picture: (take @fine.picture).blurred() },
  }
}

pub data Page { picture: SparsePlane, coarse: Small<SparsePlane>, fine: Small<SparsePlane> }

// Waves are measured in the fine copy, to well within the tolerance. They're no longer on a large
// page than on a letter, so its copy is shrunk by no more than the tolerance, or 2.
pub fn Page.of(take approved: SparsePlane, paper: Paper, tolerance: Tolerance) -> Page {
  fine_factor = min(usual_fine_factor(approved.area), max(tolerance, 2))
  Page.with_fine_factor(approved, paper, fine_factor)
}

// A page with no print has no waves to measure.
pub fn Page.blank(area: Rect) -> Page {
  Page.with_fine_factor(SparsePlane.blank(area), 0, usual_fine_factor(area))
}

fn Page.with_fine_factor(take approved: SparsePlane, paper: Paper, fine_factor: Factor) -> Page {
  claim result.picture.area == old approved.area
  claim every x: Int, y: Int {
    result.picture.at(x, y) == whitened((old approved).at(x, y), paper)
  }

  area = approved.area
  coarse_factor = factor_for(area, coarse_page_size)
  var copies = Copies.blank(area, coarse_factor, fine_factor)
  (width, height) = (area.width(), copies.band_height())
  (coarse_share, fine_share) = (share_of(copies.coarse, height), share_of(copies.fine, height))
  edit runs = approved.runs[..]
  edit coarse = copies.coarse.picture.pixels[..]
  edit fine = copies.fine.picture.pixels[..]
  parallel.each_index(area.height().ceil_div(height), k => {
    invariant every i, run in runs {
      if i < k * height {
        is_whitened(run, (old approved).runs[i], paper)
      } else {
        run == (old approved).runs[i]
      }
    }

    rows = whiten_band(edit runs.chunk_up_to(k, height), area, paper) else return
    plane.shrink_rows(rows, width, coarse_factor, edit coarse.chunk_up_to(k, coarse_share))
    plane.shrink_rows(rows, width, fine_factor, edit fine.chunk_up_to(k, fine_share))
  })

  soft = copies.blurred()
  Page {
    picture: approved,
    coarse: Small { picture: SparsePlane.of(soft.coarse.picture), factor: coarse_factor },
    fine: Small { picture: SparsePlane.of(soft.fine.picture), factor: fine_factor },
  }
}

// Returns the band's whole rows, unless it's blank.
fn whiten_band(edit band: [Run], area: Rect, paper: Paper) -> List<u8>? {
  claim every i, run in band { is_whitened(run, (old band)[i], paper) }

  if band.all(run => run.pixels.is_empty()) { return none }
  var rows = List.filled(band.size * area.width(), u8(0))
  for y, edit run in band {
    if run.pixels.is_empty() { continue }
    picture.whiten(edit run.pixels, paper)
    rows[y * area.width() + run.left - area.left..][..run.pixels.size].copy_from(run.pixels)
  }

  rows
}

fn factor_for(page: Rect, size: Int) -> Factor { max(1, (page.long_side() + size / 2) / size) }

pub fn usual_fine_factor(page: Rect) -> Factor { factor_for(page, fine_page_size) }

// Returns the scale at which the page would be just as wide as its scan. That's only a first guess,
// since the scan may have white around the page, or lack a side.
pub fn full_width_scale(page: Rect, scan: Rect) -> F64 {
  claim if page == scan and page.short_side() > 0 { 0.99 <= result <= 1.01 }

  F64(scan.short_side()) / F64(page.short_side())
}

// A scan as it was read, before it's whitened.
pub data RawScan { picture: Plane, paper: Paper = 0 }

// A sample reads two pixels each way, so a much finer scan is averaged by `factor`, or thin strokes
// could fall between samples. `area` is the scan's before that.
pub data Scan {
  area: Rect,
  source: Plane,
  factor: Factor,
  inked: List<Rect>,  // These cover all of the source's pixels that are dark enough to be ink.
  copies: Copies,
}

// Returns none if the scan's resolution is too far from the page's.
pub fn Scan.of(take scan: Plane, page: Page, paper: Paper = 0) -> Scan? {
  // A scan of its page's size is whitened just as the page is, and isn't shrunk.
  claim if old scan.area == page.picture.area and page.picture.area.short_side() > 0 {
    result is some(ready) and ready.factor == 1
  }

  claim if result is some(ready) and ready.factor == 1 {
    ready.source.area == old scan.area and every x: Int, y: Int {
      ready.source.at(x, y) == whitened((old scan).at(x, y), paper)
    }
  }

  // All its ink is listed, so no band skips any.
  claim if result is some(ready) and ready.factor == 1 {
    ready.source.is_inked_only_in(ready.inked, difference.least_ink)
  }

  area = scan.area
  scale = full_width_scale(page.picture.area, area)
  if max(scale, 1.0 / scale) > most_resolution_ratio { return none }

  coarse_factor = scaled(page.coarse.factor, scale)
  fine_factor = scaled(page.fine.factor, scale)
  var copies = Copies.blank(area, coarse_factor, fine_factor)
  (width, height) = (area.width(), copies.band_height())
  (coarse_share, fine_share) = (share_of(copies.coarse, height), share_of(copies.fine, height))
  edit pixels = scan.pixels[..]
  edit coarse = copies.coarse.picture.pixels[..]
  edit fine = copies.fine.picture.pixels[..]
  var inked = List<Rect?>.filled(area.height().ceil_div(height), none)
  proof bands_cover(inked.size, height, area.height(), width)
  parallel.each_index(inked.size, k => {
    invariant picture.is_whitened_up_to(k * (height * width), pixels, (old scan).pixels, paper)

    edit rows = pixels.chunk_up_to(k, height * width)
    picture.whiten(edit rows, paper)
    inked[k] =
      ink_bounds(rows, Rect.sized(area.left, area.top + k * height, width, rows.size / width))
    proof band_is_listed(inked[k], rows, old scan, paper, k, height)
    plane.shrink_rows(rows, width, coarse_factor, edit coarse.chunk_up_to(k, coarse_share))
    plane.shrink_rows(rows, width, fine_factor, edit fine.chunk_up_to(k, fine_share))
  })

  proof all_ink_is_listed(inked, old scan, paper, height)
  prove every i, pixel in scan.pixels { pixel == whitened((old scan).pixels[i], paper) }

  factor = scaled(1, scale)
  if factor > 1 { scan = scan.shrunk(factor) }
  Scan {
    area,
    source: scan,
    factor,
    inked: inked.filter_map(band => (try band).divided(factor)),
    copies: copies.blurred(),
  }
}

// Returns the smallest rectangle that covers the ink in the rows of an area.
fn ink_bounds(rows: [u8], area: Rect) -> Rect? {
  claim has_ink_in(result, rows, area, area.bottom - area.top)

  var bounds: Rect? = none
  for y in 0..area.height() {
    (start, end) = sparse.extent(rows.chunk(y, area.width()), difference.least_ink)
    if start < end {
      bounds = Rect.sized(area.left + start, area.top + y, end - start, 1).joined(bounds)
    }
  }

  bounds
}

fn scaled(factor: Factor, scale: F64) -> Factor {
  claim if factor == 1 and 0.99 <= scale <= 1.01 { result == 1 }

  max(1, warp.whole(F64(factor) * scale))
}
