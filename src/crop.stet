// Draws one place on a page three times, side by side: as approved, as scanned, and with its
// differences in color.
import parallel
import ./difference
import ./overlay { Differences, Overlay }
import ./plane { Plane, Rect }
import ./png

// A larger place is shrunk to fit this.
const max_panel_side = 900

const gutter = 8

// The palette has grays from white to black, and then these.
const gray_count = 64
const added_color: u8 = 64
const removed_color: u8 = 65
const frame_color: u8 = 66
const gutter_color: u8 = 67

const palette: List<u8> = List.filled_by(
  3 * gray_count,
  i => u8(255 - i / 3 * 255 / (gray_count - 1)),
) + [u8(0), 80, 255, 230, 0, 0, 255, 170, 0, 120, 130, 145]

fn gray(darkness: u8) -> u8 { darkness / (256 / gray_count) }

// Returns what a crop shows. Text runs across, so the margin is wider than it's tall.
fn surroundings(place: Rect, margin: Size) -> Rect {
  Rect { ..place.grown(margin), left: place.left - 3 * margin, right: place.right + 3 * margin }
}

// Returns a PNG file of each place, with a margin around it so that it can be read in its context.
pub fn draw_all(
  places: [Rect],
  laid: Overlay,
  differences: Differences,
  margin: Size,
) -> Map<Rect, List<u8>> {
  Map.of_pairs(parallel.map(places, place => {
    shown = surroundings(place, margin)
    (page, scan) = (laid.page.crop(shown), laid.view.cover(laid.scan.source, shown))
    (place, draw(page, scan, marked_in(shown, differences), place, margin))
  }))
}

// Each box shows all the differences that are inside it, and not just those that count.
fn marked_in(area: Rect, differences: Differences) -> Plane {
  var marked = differences.counted.crop(area)
  for inside in differences.insides {
    if inside.area.overlap(area) is some(both) { marked.paste(inside.crop(both)) }
  }

  marked
}

fn draw(page: Plane, scan: Plane, differences: Plane, place: Rect, margin: Size) -> List<u8> {
  png.encode_indexed(panels(page, scan, differences, place, margin), palette)
}

fn panels(page: Plane, scan: Plane, differences: Plane, place: Rect, margin: Size) -> Plane {
  require margin >= 2

  view = surroundings(place, margin)
  factor = view.long_side().ceil_div(max_panel_side)
  (approved, scanned) = (page.crop(view).shrunk(factor), scan.crop(view).shrunk(factor))
  (width, height) = (approved.area.width(), approved.area.height())
  step = width + gutter

  var drawn = Plane.blank(Rect.sized(0, 0, 2 * step + width, height))
  drawn.pixels.fill(gutter_color)
  for y in 0..height {
    for x in 0..width {
      drawn.set(x, y, gray(approved.at(x, y)))
      drawn.set(step + x, y, gray(scanned.at(x, y)))
      drawn.set(2 * step + x, y, gray(max(approved.at(x, y), scanned.at(x, y)) / 4))
    }
  }

  // These are drawn a pixel at a time from the full size, so that shrinking can't lose a small one.
  frame = place.grown(margin / 4 + 1)
  inside = place.grown(margin / 4)
  for y in frame.top..frame.bottom {
    for x in frame.left..frame.right {
      color = match differences.at(x, y) {
        _ if not inside.has(x, y) => frame_color
        0 => continue
        kind => if kind == difference.added { added_color } else { removed_color }
      }

      drawn.set(2 * step + (x - view.left) / factor, (y - view.top) / factor, color)
    }
  }

  drawn
}

const max_miniature_side = 480

// Returns a small PNG file of a whole picture.
pub fn miniature(picture: Plane) -> List<u8> {
  var small = picture.shrunk(picture.area.long_side().ceil_div(max_miniature_side))
  for edit pixel in small.pixels { pixel = gray(pixel) }
  png.encode_indexed(small, palette)
}
