import random
import /test/paper { Printer, Scanner }
import ./difference
import ./helpers { page_of }

// A slip of paper at 150 dpi.
fn slip(seed: Int) -> Plane {
  var page = Plane.blank(Rect.sized(0, 0, 480, 680))
  Printer.new().write_prose(edit page, Rect.sized(50, 60, 380, 560), seed)
  page.shrunk(2)
}

fn scanned(page: Plane, scanner: Scanner) -> Plane {
  var scan = scanner.scan(page)
  paper.whiten(edit scan)
  scan
}

fn redrawn(page: Plane, scan: Plane) -> Plane? {
  approved = page_of(page)
  ready = try Scan.of(scan, approved)
  view = try align(approved, ready)
  view.cover(ready.source, view.area).crop(view.area)
}

fn strays_in(area: Rect, page: Plane, aligned: Plane) -> Int {
  differences = difference.find(page.crop(area.grown(1)), aligned.crop(area.grown(1)), area, 1)
  differences.crop(area).pixels.count(pixel => pixel != 0)
}

// Returns how many pixels are more than one pixel out of place, or none if it isn't aligned.
fn strays(page: Plane, scan: Plane) -> Int? {
  aligned = try redrawn(page, scan)
  strays_in(aligned.area, page, aligned)
}

test "a scan that's moved, turned and scaled is laid back on its page" {
  page = slip(1)
  scanner = each(
    Scanner { shift: (14.3, -20.5) },
    Scanner { degrees: 4.0, zoom: 0.96, stretch: 1.01 },
    Scanner { degrees: -1.0, resolution: 1.33 },
    Scanner { degrees: 0.5, resolution: 3.0 },
    Scanner { degrees: 181.0 },
    Scanner { degrees: 269.0, is_sideways: true },
  )

  expect strays(page, scanned(page, scanner)) == 0
}

test "waves that no one map can follow are taken out tile by tile" {
  var page = Plane.blank(Rect.sized(0, 0, 300, 900))
  Printer.new().write_prose(edit page, Rect.sized(20, 30, 260, 840), 3)
  expect strays(page, scanned(page, Scanner { wobble: 4.0, seed: each(1, 2) })) == 0
}

test "another page, a blank, a black sheet and a strip can't be aligned" {
  set_time_limit(120s)
  page = slip(1)
  var black = Plane.blank(page.area)
  black.pixels.fill(255)
  scan = each(slip(2), Plane.blank(page.area), black, page.crop(Rect.sized(0, 0, 240, 200)))
  expect redrawn(page, scan) is none
}

test "wherever the boxes are, a sheet with none of the print can't be aligned" (seed: u32) {
  set_time_limit(120s)
  var rng = random.new(seed)
  var page = Plane.blank(Rect.sized(0, 0, 128, 64)), sheet = copy page
  Printer.new().write(edit page, 40, 8, "35")
  box = Rect { ..page.area, left: rng.below(60), right: rng.between(70, 128) }
  paper.paint(edit sheet, box, [u8(0), 255][rng.below(2)])

  approved = page_of(page)
  scan = Scan.of(sheet, approved) else panic("they're the same size")
  for box_print in BoxPrint.all { expect align(approved, scan, [box], box_print) is none }
}

test "ink beyond the edge of the page is kept" {
  page = slip(1)
  var scan = scanned(page, Scanner { shift: (15.0, 0.0) })
  paper.paint(edit scan, Rect.sized(2, 100, 4, 4), 255)
  aligned = redrawn(page, scan) else panic("not aligned")
  expect aligned.at(-11, 102) > 200
}

test "a blank page is aligned with anything of its shape" {
  blank = Plane.blank(slip(1).area)
  expect strays(blank, scanned(blank, Scanner {})) == 0
  expect strays(blank, slip(1)) is some(count) and count > 1000
}

test "a table that's nearly the same upside down is turned the right way" {
  var page = Plane.blank(Rect.sized(0, 0, 240, 340))
  for i in 0..5 {
    paper.paint(edit page, Rect.sized(20, 29 + 70 * i, 200, 2), 255)
  }

  for x in [20, 218] { paper.paint(edit page, Rect.sized(x, 29, 2, 282), 255) }
  Printer.new().write(edit page, 70, 40, "Sum")
  expect strays(page, scanned(page, Scanner { degrees: 180.5 })) == 0
}

test "a page that lost most of its text is still aligned" {
  page = slip(1)
  var sheet = copy page
  paper.paint(edit sheet, Rect.sized(0, 128, 240, 212), 0)
  expect strays(page, scanned(sheet, Scanner { degrees: 1.0 })) is some(count) and count > 1000
}

test "a page is found at either end of a longer scan" {
  page = slip(1)
  scan = scanned(page, Scanner { degrees: 1.0 }).crop(Rect.sized(0, each(0, -92), 240, 432))
  expect strays(page, Plane { ..scan, area: Rect.sized(0, 0, 240, 432) }) == 0
}

test "a dark border around the scan doesn't upset the alignment" {
  // As on a real page, the margins are wider than a tile. A tile that the border crosses is lost.
  page = Plane { ..slip(1).crop(Rect.sized(-64, -64, 368, 468)), area: Rect.sized(0, 0, 368, 468) }
  var scan = Plane.blank(page.area)
  scan.pixels.fill(255)
  scan.paste(scanned(page, Scanner { degrees: 1.0 }).crop(Rect.sized(6, 6, 356, 456)))
  aligned = redrawn(page, scan) else panic("not aligned")
  text = Rect.sized(15, 15, 338, 438)
  expect strays_in(text, page.crop(text), aligned.crop(text)) == 0
}

test "a thumbnail isn't aligned with a full page, in which it would lose every mark" {
  thumbnail = Plane.blank(Rect.sized(0, 0, 12, 17))
  expect redrawn(thumbnail, slip(1)) is none
}

test "a scan's resolution and proportions may differ as far as NOTES.md says, and no farther" {
  (width, height, is_aligned) = each(
    (180, 180, true),
    (181, 181, false),
    (9, 9, true),
    (8, 8, false),
    (40, 53, true),
    (40, 55, false),
    (53, 40, true),
    (55, 40, false),
  )

  (page, scan) = (Rect.sized(0, 0, 40, 40), Rect.sized(0, 0, width, height))
  expect (redrawn(Plane.blank(page), Plane.blank(scan)) is not none) == is_aligned
}

test "a scan may be turned by 7 degrees, and not by 9" {
  set_time_limit(120s)
  (page, degrees) = (slip(1), each(7.0, 9.0))
  expect (redrawn(page, scanned(page, Scanner { degrees })) is none) == (degrees > 8.0)
}

test "a shifted copy of a box's print, or solid ink, doesn't drag the page" {
  set_time_limit(120s)
  page = slip(1).crop(Rect.sized(0, 0, 230, 200))
  (approved, box) = (page_of(page), Rect.sized(90, 100, 110, 70))
  var signed = copy page
  if each(false, true) {
    signed.paste(Plane { area: box, pixels: page.crop(box.moved(3, -2)).pixels })
  } else {
    paper.paint(edit signed, box, 255)
  }

  [before, after] =
    [page, signed].filter_map(sheet => Scan.of(sheet, approved)) else panic("they're the same size")
  (clean, inked) =
    (Level.fine(approved, before, [box], :ignored), Level.fine(approved, after, [box], :ignored))
  expect inked.search_tiles(warp.identity, inked.tiles(), wants_quarters: true)
    == clean.search_tiles(warp.identity, clean.tiles(), wants_quarters: true)

  // The coarse search does see into the box, so the fine one starts from a slightly different map.
  [first, second] =
    [before, after].filter_map(scan => align(approved, scan, [box])) else panic("not aligned")
  for corner in [warp.origin, Point { x: 230.0, y: 0.0 }, Point { x: 0.0, y: 200.0 }] {
    expect first.map.apply(corner).minus(second.map.apply(corner)).length() < 0.01
  }
}

test "the right map is a rival of one that's two pixels off, and not of itself" {
  set_time_limit(120s)
  page = slip(1).crop(Rect.sized(0, 0, 230, 200))
  approved = page_of(page)
  scan = Scan.of(page, approved) else panic("they're the same size")
  (coarse, error) = (Level.coarse(approved, scan, [], :ignored), each(0.0, 2.0))
  [:found(landmark)] =
    coarse.search(warp.identity, coarse.landmarks()[..1], tile_reach) else panic("not found")
  known = coarse.moved(warp.identity, Point { x: 0.0, y: error })
  rivals = coarse.rivals([Seed { start: warp.identity, landmark }], known, coarse.wide_reach())
  expect rivals.any(rival => rival.map.offset.length() < 0.5) == (error > 0.0)
}

test "a search by rows of tiles finds what each square does in the whole pictures" {
  page = slip(1).crop(Rect.sized(0, 0, 230, 200))
  approved = page_of(page)
  scan = Scan.of(scanned(page, Scanner.any(3)), approved) else panic("they're the same size")
  box_print = each(BoxPrint.ignored, :followed)
  level = Level.of(approved.fine, scan.copies.fine, [Rect.sized(150, 140, 40, 30)], 7, box_print)
  everything = level.area().grown(2 * tile_side)
  (printed, seen) = (level.printed(everything), level.seen(warp.identity, everything, tile_reach))

  tiles = level.search_tiles(warp.identity, level.tiles(), wants_quarters: true)
  for i, square in squares_over(level.area(), tile_side, tile_side) {
    expect tiles[i].whole == level.find(printed, seen, square, tile_reach)
    expect tiles[i].quarters
      == patch.map_quarters(square, quarter => level.find(printed, seen, quarter, tile_reach))
  }

  squares = squares_over(level.area(), landmark_side, landmark_side)
  expect level.search(warp.identity, squares, tile_reach)
    == squares.map(square => level.find(printed, seen, square, tile_reach))
}

test "a square's detail matches a plain version" (seed: u32) {
  var rng = random.new(seed)
  noise = Plane { area: Rect.sized(0, 0, 40, 40), pixels: rng.bytes(40 * 40) }
  square = Rect.sized(rng.below(8), rng.below(8), landmark_side, landmark_side)
  var total = 0
  for y in square.top + 1..square.bottom {
    for x in square.left + 1..square.right {
      across = Int(noise.at(x, y)) - noise.at(x - 1, y)
      total += (across - noise.at(x, y - 1) + noise.at(x - 1, y - 1)).abs()
    }
  }

  expect detail(noise, square) == total
}
