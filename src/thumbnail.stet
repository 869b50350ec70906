// A page or a sheet, shrunk until its words are blots. Lines and margins are alike on every page,
// so they're filtered out, which leaves a relief that differs wherever the words do.
import ./plane { Plane, Rect }
import ./prepare { Page, RawScan, Scan }
import ./view { View }
import ./warp { Affine }

// The short side of every thumbnail, in whose pixels the other distances are.
pub const width = 192

// A picture is drawn this many times larger first, and then averaged.
const oversampling = 4

// A height is measured from the mean of the pixels this near, in fractions of a shade.
pub const filter_radius = 3
pub const steps_per_shade = 64

// The relief has each height in whole shades, from 0 to twice this. So a pen's stroke counts for no
// more than a word does.
pub const flat = 3

// A cell is dark if about one part in `dark_divisor` is surely ink.
pub const cell_side = 6
pub const dark_divisor = 100
const sure_ink = 96

// `dark` has a pixel for each cell, which is 1 or 0.
pub data Thumbnail { shades: Plane, heights: List<Int>, relief: Plane, dark: Plane }

pub fn Thumbnail.of_page(page: Page) -> Thumbnail? {
  Thumbnail.of(page.fine.picture.crop(page.fine.picture.area))
}

pub fn Thumbnail.of_scan(raw: RawScan) -> Thumbnail? {
  scan = Scan.of(raw.picture, Page.blank(raw.picture.area), raw.paper)
    else panic("a scan fits a page of its own size")
  Thumbnail.of(take scan.copies.fine.picture)
}

// Takes a blurred copy of any size. Returns none for a small picture, which is quick to compare
// anyway, and for a long strip, whose thumbnail would be huge.
fn Thumbnail.of(take fine: Plane) -> Thumbnail? {
  // Redrawing reads only a few pixels for each one, so a large copy is averaged first.
  factor = prepare.usual_fine_factor(fine.area)
  if factor > 1 { fine = fine.shrunk(factor) }

  short_side = fine.area.short_side()
  if short_side < 3 * width or fine.area.long_side() > 4 * short_side { return none }

  scale = F64(short_side) / F64(oversampling * width)
  area = Rect.sized(
    0,
    0,
    fine.area.width() * oversampling * width / short_side,
    fine.area.height() * oversampling * width / short_side,
  )

  large = View { area, map: Affine.scaling(scale) }.cover(fine, area).crop(area)
  shades = large.shrunk(oversampling).blurred()
  across = less_local_mean(shades.pixels.map(shade => Int(shade) * steps_per_shade), 1)
  heights = less_local_mean(across, shades.area.width())
  relief = Plane { area: shades.area, pixels: heights.map(height => relief_of(height)) }
  Thumbnail { shades, heights, relief, dark: dark_cells(large) }
}

// Takes from each value the mean of those that are a few `step`s to either side.
fn less_local_mean(values: [Int], step: Int) -> List<Int> {
  List.filled_by(values.size, i => {
    var sum = 0
    for k in -filter_radius..=filter_radius { sum += values.get(i + k * step) else 0 }
    values[i] - sum / (2 * filter_radius + 1)
  })
}

fn relief_of(height: Int) -> u8 {
  u8(flat + (height + steps_per_shade / 2).floor_div(steps_per_shade).clamp(-flat, flat))
}

fn dark_cells(take large: Plane) -> Plane {
  for edit pixel in large.pixels {
    pixel = if pixel >= sure_ink { 255 } else { 0 }
  }

  var cells = large.shrunk(oversampling * cell_side)
  for edit share in cells.pixels {
    share = if share > 255 / dark_divisor { 1 } else { 0 }
  }

  cells
}

pub fn Thumbnail.height_at(self, x: Int, y: Int) -> Int {
  if @relief.area.has(x, y) { @heights[@relief.index(x, y)] } else { 0 }
}

pub fn Thumbnail.is_dark_at(self, x: Int, y: Int) -> Bool {
  @dark.at(x / cell_side, y / cell_side) > 0
}

pub fn Thumbnail.dark_count(self) -> Int { @dark.pixels.count(cell => cell > 0) }

// The same without the cells that come within `margin` of an edge.
pub fn Thumbnail.inner_dark_count(self, margin: Size) -> Int {
  start = margin.ceil_div(cell_side)
  (right, bottom) =
    ((@shades.area.right - margin) / cell_side, (@shades.area.bottom - margin) / cell_side)
  if min(right, bottom) <= start { return 0 }
  @dark.crop(Rect { left: start, top: start, right, bottom }).pixels.count(cell => cell > 0)
}
