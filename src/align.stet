// Lays a scan over its approved page.
//
// Squares of the page are looked for in the scan, first in very small copies of both, where a wide
// search is cheap, and then in larger ones. The matches give one map for the whole page. What
// that leaves, such as the waves of a sheet feeder, is then measured tile by tile.
part align_attempts, align_frames, align_rivals, align_search

import parallel
import ./fit
import ./frames { Frame }
import ./patch { Finding, Match, Tally }
import ./plane { Plane, Rect }
import ./prepare { Page, Scan, Small }
import ./repeats
import ./sparse { SparsePlane }
import ./view { View }
import ./warp { Affine, Point }
import ./wobble { Wobble }

// The wide search is for this many squares at most, and goes a tenth of the page each way.
const landmark_count = 48
const landmark_side = 32
const landmark_reach_divisor = 10

const tile_side = 64
const tile_reach = patch.near_reach

// No wave takes a tile farther than this from where a good map puts it.
const tile_slack = F64(tile_reach) / 2.0

// The waves are measured in quarters of tiles, of which at least nine go from one crest to the
// next.
const wave_tile_side = tile_side / 2

// How far shrinking and blurring spread ink, in a level's pixels.
const ink_spread = 2

// How different the proportions of a scan and its page may be. Legal and letter paper are 1.27.
const most_shape_ratio = 1.35

// Whether what was printed in the signature boxes helps to align the page. While it's ignored, the
// scan's boxes aren't looked at, so nothing that's written there can drag the rest of the page.
pub type BoxPrint = ignored | followed

// Both pictures, shrunk to about the same size, with the signature boxes in the small page's
// pixels.
type Level {
  page: read Small<SparsePlane>,
  scan: read Small<Plane>,
  boxes: List<Rect>,
  box_print: BoxPrint,
  framed: List<Rect> = [],  // the boxes whose frames are followed
}

// The boxes get a margin in this level's pixels.
fn Level.of(
  page: Small<SparsePlane>,
  scan: Small<Plane>,
  boxes: [Rect],
  margin: Size,
  box_print: BoxPrint,
) -> Level {
  shrink = Affine.scaling(1.0 / F64(page.factor))
  Level { page, scan, boxes: boxes.map(box => shrink.bounds(box).grown(margin)), box_print }
}

// While the boxes are ignored, no shift of a fine tile reaches into one.
fn Level.fine(page: Page, scan: Scan, boxes: [Rect], box_print: BoxPrint) -> Level {
  if box_print == :ignored {
    return Level.of(page.fine, scan.copies.fine, boxes, ink_spread + tile_reach, :ignored)
  }

  var level = Level.of(page.fine, scan.copies.fine, boxes, ink_spread, :followed)
  level.framed =
    frames_of(page, boxes).map(frame => frame.box.divided(page.fine.factor).grown(ink_spread))
  level
}

// A margin as wide as the search would hide too many landmarks. But it's no narrower on the page
// than the fine one, or a stroke could drag the map where the fine search can't correct it.
fn Level.coarse(page: Page, scan: Scan, boxes: [Rect], box_print: BoxPrint) -> Level {
  unseen = (ink_spread + tile_reach) * page.fine.factor / page.coarse.factor
  margin = if box_print == :ignored { max(ink_spread, unseen) } else { ink_spread }
  Level.of(page.coarse, scan.copies.coarse, boxes, margin, box_print)
}

fn Level.area(self) -> Rect { @page.picture.area }

fn Level.wide_reach(self) -> Int { @area().long_side().ceil_div(landmark_reach_divisor) }

// Returns a part of the small page, as the search is to see it.
fn Level.printed(self, part: Rect) -> Plane {
  // While the boxes are ignored, it has none of their print and all of the rest.
  claim every x: Int, y: Int {
    is_hidden = @box_print == :ignored and @boxes.any(box => box.has(x, y))
    result.at(x, y) == if part.has(x, y) and not is_hidden { @page.picture.at(x, y) } else { 0 }
  }

  var printed = @page.picture.crop(part)

  // The scan's ink counts in a box only where the page has ink, so this blinds the search there.
  if @box_print == :ignored {
    for box in @boxes {
      if box.overlap(part) is some(both) { printed.paste(Plane.blank(both)) }
    }
  }

  printed
}

// Draws what's within `reach` of a part of the small page, where the map puts that in the scan.
fn Level.seen(self, map: Affine, part: Rect, reach: Int) -> Plane {
  small_map =
    Affine.scaling(1.0 / F64(@scan.factor)).after(map).after(Affine.scaling(F64(@page.factor)))
  View { area: @area().grown(reach), map: small_map }.cover(@scan.picture, part.grown(reach))
}

fn Level.find(self, printed: Plane, seen: Plane, square: Rect, reach: Int) -> Finding {
  if @box_print == :followed and @boxes.any(box => box.overlap(square) is not none) {
    patch.find_signed(printed, seen, square, reach, @boxes)
  } else {
    patch.find(printed, seen, square, reach, @boxes)
  }
}

// Looks for each square of the small page, near where the map puts it.
fn Level.search(self, map: Affine, squares: [Rect], reach: Int) -> List<Finding> {
  part = @area().grown(landmark_side)
  (printed, seen) = (@printed(part.grown(reach)), @seen(map, part, reach))
  findings = parallel.map(squares.chunks(2).list(), two => {
    if two is [first, second]
        and two.all(square => patch.is_ordinary(printed, seen, square, reach, @boxes)) {
      patch.find_two(printed, seen, [first, second], reach).list()
    } else {
      two.map(square => @find(printed, seen, square, reach))
    }
  })

  findings.flatten()
}

// A square of the fine page, and what's in each of its quarters.
data Tile { square: Rect, tallies: [Tally; 4] }

// Covers the page with rows of tiles.
fn Level.tiles(self) -> List<List<Tile>> {
  squares = squares_over(@area(), tile_side, tile_side)
  parallel.map(squares.chunks(@area().width().ceil_div(tile_side)).list(), row => {
    printed = @printed(row[0].union(row[row.size - 1]))
    row.map(square => {
      Tile { square, tallies: patch.map_quarters(square, part => Tally.of(printed, part)) }
    })
  })
}

// What was found of a tile, and of its quarters if they were looked for.
data TileFinding { whole: Finding = :blank, quarters: [Finding; 4] = [Finding.blank; 4] }

// The scan is drawn a row of tiles at a time, and only as far as the page has print in that row.
fn Level.search_tiles(
  self,
  map: Affine,
  tiles: [List<Tile>],
  wants_quarters: Bool,
) -> List<TileFinding> {
  findings = parallel.map(tiles, row => {
    contrasting = row.filter(tile => patch.total(tile.tallies).has_contrast())
    if contrasting.is_empty() { return row.map(_ => TileFinding {}) }
    var part = contrasting[0].square.union(contrasting[contrasting.size - 1].square)
    if @framed.any(box => box.overlap(part.grown(wave_tile_side)) is not none) {
      part = part.grown(wave_tile_side)  // A quarter may be moved onto the frame.
    }

    (printed, seen) = (@printed(part.grown(tile_reach)), @seen(map, part, tile_reach))
    row.map(tile => @find_tile(printed, seen, tile, wants_quarters))
  })

  findings.flatten()
}

fn Level.find_tile(
  self,
  printed: Plane,
  seen: Plane,
  tile: Tile,
  wants_quarters: Bool,
) -> TileFinding {
  Tile { square, tallies } = tile
  if not patch.total(tallies).has_contrast() { return TileFinding {} }
  if patch.is_ordinary(printed, seen, square, tile_reach, @boxes) {
    (whole, quarters) =
      patch.find_with_quarters(printed, seen, square, tallies, tile_reach, wants_quarters)
    return TileFinding { whole, quarters }
  }

  var found = TileFinding { whole: @find(printed, seen, square, tile_reach) }
  if wants_quarters {
    found.quarters = patch.map_quarters(square, part => {
      @find_on_frame(printed, seen, part) else @find(printed, seen, part, tile_reach)
    })
  }

  found
}

// Applies a correction that was measured in this level's pixels.
fn Level.correct(self, map: Affine, correction: Affine) -> Affine {
  factor = F64(@page.factor)
  map.after(Affine.scaling(factor)).after(correction).after(Affine.scaling(1.0 / factor))
}

// Improves the map by what was found near it.
fn Level.refine(self, map: Affine, findings: [Finding]) -> Affine {
  matches = matches_in(findings)
  rough = fit.improve(warp.identity, matches, F64(tile_reach))
  @correct(map, fit.improve(rough, matches, tile_slack))
}

// Returns what a map leaves, going by the quarters of the tiles that were looked for near it.
fn Level.wobble(self, tiles: [TileFinding]) -> Wobble {
  (columns, rows) =
    (@area().width().ceil_div(wave_tile_side), @area().height().ceil_div(wave_tile_side))
  quarters = List.filled_by(columns * rows, i => {
    (x, y) = (i % columns, i / columns)
    tiles[y / 2 * columns.ceil_div(2) + x / 2].quarters[y % 2 * 2 + x % 2]
  })

  Wobble.of(quarters, columns, wave_tile_side, @page.factor, @on_frame_ends(quarters))
}

fn matches_in(findings: [Finding]) -> List<Match> {
  findings.filter_map(finding => finding.best_match())
}

// Covers the area with squares, row by row.
pub fn squares_over(area: Rect, side: Int, step: Int) -> List<Rect> {
  var squares = List<Rect>()
  for top in area.top..area.bottom by step {
    for left in area.left..area.right by step { squares.push(Rect.sized(left, top, side, side)) }
  }

  squares
}

// Picks squares from all over the page, among those with the most detail. They overlap, so that
// even one line of text has several.
fn Level.landmarks(self) -> List<Rect> {
  squares = squares_over(@area(), landmark_side, landmark_side / 2)
  printed = @printed(@area().grown(landmark_side))
  contrasting = squares.filter(square => Tally.of(printed, square).has_contrast())
  ranked = contrasting.map(square => (-detail(printed, square), square.top, square.left)).sorted()
  best = ranked.first_items(4 * landmark_count).map(((_, top, left)) => (top, left)).sorted()
  count = min(best.size, landmark_count)
  List.filled_by(count, i => {
    (top, left) = best[i * best.size / count]
    Rect.sized(left, top, landmark_side, landmark_side)
  })
}

// Adds up the corners in a landmark's square. Text has many, and a straight line has none. It reads
// one column beyond the square, to fill a vector, and leaves that out of the total.
simd fn detail(picture: Plane, square: Rect) -> Int {
  (pixels, stride) = (picture.from(square), picture.area.width())
  var totals = [u16(0); landmark_side]
  for y in 1..landmark_side {
    (above, row) =
      (pixels[(y - 1) * stride..][..=landmark_side], pixels[y * stride..][..=landmark_side])

    // A corner is at most 510, so a column of them can't wrap.
    for x in 0..landmark_side {
      corner = i16(row[x + 1]) - i16(row[x]) - i16(above[x + 1]) + i16(above[x])
      totals[x] = totals[x] +% corner.abs()
    }
  }

  var total = u32(0)
  for x in 0..landmark_side {
    total += if x < landmark_side - 1 { u32(totals[x]) } else { 0 }
  }

  total
}

// Returns the ways that the page could lie squarely in the scan: upright, upside down or sideways.
// If one is much longer than the other, the page may be at either end as well as in the middle.
// The page takes up this `share` of the scan's width.
pub fn placements(page: Rect, scan: Rect, share: F64 = 1.0) -> List<Affine> {
  var maps = List<Affine>()
  scale = prepare.full_width_scale(page, scan)
  for (x, y) in [(1.0, 0.0), (-1.0, 0.0), (0.0, 1.0), (0.0, -1.0)] {
    (width, height) = if y == 0.0 {
      (scan.width(), scan.height())
    } else {
      (scan.height(), scan.width())
    }

    shape_ratio = F64(width * page.height()) / F64(height * page.width())
    if max(shape_ratio, 1.0 / shape_ratio) > most_shape_ratio { continue }

    spare = Point {
      x: F64(width) / scale - F64(page.width()),
      y: F64(height) / scale - F64(page.height()),
    }

    is_loose = spare.length() > F64(page.long_side()) / F64(landmark_reach_divisor)
    for end in [0.0, 0.5, -0.5] {
      if end != 0.0 and not is_loose { break }
      anchor = warp.center_of(page).plus(spare.times(end))
      maps.push(
        Affine.similarity(Point { x, y }.times(scale * share), anchor, warp.center_of(scan))
      )
    }
  }

  maps
}

// Whether no tile has the contrast to be looked for, even in the boxes. Such a page may still have
// a faint tint or solid ink.
pub fn is_featureless(page: SparsePlane) -> Bool {
  squares_over(page.area, tile_side, tile_side)
    .all(square => not Tally.of(page.crop(square), square).has_contrast())
}

// Returns how to redraw the scan's source in the page's coordinates, or none if the page can't be
// found in it. The view covers the whole page and the whole scan, so that no ink is cut off.
pub fn align(page: Page, scan: Scan, boxes: [Rect] = [], box_print: BoxPrint = :ignored) -> View? {
  // No part of the page is left out of the comparison.
  claim if result is some(view) { view.area.covers(page.picture.area) }

  if placements(page.picture.area, scan.area).is_empty() { return none }

  coarse = Level.coarse(page, scan, boxes, box_print)
  fine = Level.fine(page, scan, boxes, box_print)
  chosen = try find_page(page.picture.area, scan.area, coarse, fine)
  most_wobble = tile_reach * fine.page.factor
  View {
    area: page.picture.area.union(chosen.map.inverse().bounds(scan.area)).grown(most_wobble),
    map: Affine.scaling(1.0 / F64(scan.factor)).after(chosen.map),
    wobble: fine.wobble(chosen.tiles),
  }
}
