import random
import /test/paper { Printer, Scanner }
import ./helpers { page_of }
import ./limits { Limits }
import ./plane { Plane }

// A slip of paper is too small to have the defaults of a whole page at 300 dpi.
const at_300_dpi = Settings { tolerance: 2, speck_size: 4 }

const amount_area = Rect.sized(50, 200, 300, 48)

fn slip(amount: Str) -> Plane {
  var page = Plane.blank(Rect.sized(0, 0, 400, 560))
  printer = Printer.new()
  printer.write_prose(edit page, Rect.sized(40, 40, 320, 160), 1)
  printer.write(edit page, amount_area.left, amount_area.top, amount)
  printer.write_prose(edit page, Rect.sized(40, 270, 320, 110), 2)
  page
}

fn compare_planes(page: Plane, scan: Plane, boxes: [Rect], settings: Settings) -> Comparison? {
  compare(page_of(page), RawScan { picture: scan }, boxes, settings)
}

// Compares two pictures just as they lie.
fn compare_aligned(
  page: Plane,
  scan: Plane,
  boxes: [Rect],
  limits: Limits,
  rim: Size,
) -> Comparison {
  approved = page_of(page)
  ready = Scan.of(scan, approved) else panic("they're the same size")
  view = View { area: page.area, map: warp.identity }
  compare_overlay(
    Overlay { page: approved.picture, scan: ready, view },
    Allowance { boxes, limits, rim },
  )
}

fn compared(page: Plane, sheet: Plane, scanner: Scanner, boxes: [Rect] = []) -> Comparison {
  var scan = scanner.scan(sheet)
  paper.whiten(edit scan)
  compare_planes(page, scan, boxes, at_300_dpi) else panic("not aligned")
}

test "wobble alone isn't a change" (seed: u16) {
  set_time_limit(120s)
  page = slip("USD 3,500")
  expect compared(page, page, Scanner.any(seed)).changes == []
}

test "small additions and removals are both found" {
  (approved, signed, kind) = each(
    ("USD 3,500", "USD 8,500", marks.Kind.added),
    ("USD 8,500", "USD 3,500", :removed),
    ("USD 6,500", "USD 8,500", :altered),
    ("USD 3 500", "USD 3.500", :added),
    ("USD 3.500", "USD 3 500", :removed),
    ("USD 3,100", "USD 3,700", :altered),
  )

  changes = compared(slip(approved), slip(signed), Scanner.any(7)).changes
  expect changes.map(mark => mark.kind()) == [kind]
  expect amount_area.overlap(changes[0].area) == changes[0].area
}

const band = Rect.sized(20, 80, 200, 64)

// The amount is white, on a band of this darkness.
fn banded(amount: Str, darkness: Int) -> Plane {
  var page = Plane.blank(Rect.sized(0, 0, 240, 170))
  printer = Printer.new()
  printer.write(edit page, 20, 20, "Amount")
  printer.write(edit page, 40, 88, amount)
  page.paste(Plane {
    area: band,
    pixels: page.crop(band).pixels.map(ink => u8(darkness * (255 - Int(ink)) / 255)),
  })

  page
}

test "on any band from 40% gray to black, edits of white print are found, and wobble isn't" (
  seed: u16,
) {
  set_time_limit(120s)
  var rng = random.new(seed)
  darkness = rng.between(102, [102, 140, 255][rng.below(3)])
  amount = ["$10,000", "$70,000", ""][rng.below(3)]
  changes =
    compared(banded("$10,000", darkness), banded(amount, darkness), Scanner.any(seed)).changes
  expect changes.is_empty() == (amount == "$10,000")
  expect changes.all(change => Rect.sized(40, 88, 170, 48).covers(change.area))
}

test "a tolerance of 1 tells an i from an l in a gray scan" {
  var scan = Scanner.any(7).scan(slip("the ball"))
  paper.whiten(edit scan)
  found = compare_planes(slip("the bali"), scan, [], Settings { ..at_300_dpi, tolerance: 1 })
  expect found?.changes.size == 1
}

test "dust is counted, and isn't a change" {
  page = slip("USD 3,500")
  var dusty = copy page
  paper.paint(edit dusty, Rect.sized(200, 500, 2, 1), 255)
  found = compare_planes(page, dusty, [], at_300_dpi) else panic("not aligned")
  expect found.changes == [] and found.speck_count == 1
  expect compare_planes(page, dusty, [], Settings { speck_size: 0 })?.changes.size == 1
}

test "no picture is too small or too odd to compare" (seed: u32) {
  var rng = random.new(seed)
  (width, height) = (1 + rng.below(1 << rng.below(7)), 1 + rng.below(1 << rng.below(7)))
  page = Plane { area: Rect.sized(0, 0, width, height), pixels: rng.bytes(width * height) }
  factor = 1 + rng.below(3)
  scan = page.crop(Rect.sized(0, 0, width + rng.below(4), height + rng.below(4))).shrunk(factor)
  _ = compare_planes(page, scan, [], Settings {})
  _ = compare_planes(scan, page, [], Settings {})
}

const first_box = Rect.sized(40, 400, 200, 100)
const second_box = Rect.sized(260, 400, 110, 100)

// It has a line to sign on, which runs through both boxes and beyond them.
fn form() -> Plane {
  var page = slip("USD 3,500")
  paper.paint(edit page, Rect.sized(30, 480, 350, 3), 255)
  page
}

test "a signature is new ink in its own box, and isn't a change" {
  var sheet = form()
  paper.sign(edit sheet, Rect.sized(46, 406, 188, 88))
  found = compared(form(), sheet, Scanner.any(each(1, 2)), [first_box, second_box])
  expect found.changes == []
  expect found.box_ink[0] > 1000 and found.box_ink[1] == 0
}

test "a page whose only print is in a box is aligned by that" {
  set_time_limit(120s)
  var sheet = form()
  paper.sign(edit sheet, Rect.sized(46, 406, 188, 88))
  found = compared(form(), sheet, Scanner.any(5), [Rect.sized(25, 35, 360, 480)])
  expect found.changes == [] and found.box_ink[0] > 1000
}

test "the part of a stroke that leaves its box is a change" {
  var sheet = form()
  paper.paint(edit sheet, Rect.sized(100, 385, 4, 60), 255)
  found = compared(form(), sheet, Scanner.any(3), [first_box])
  expect found.changes.map(mark => mark.kind()) == [:added]
  expect found.changes[0].area.bottom == first_box.top and found.box_ink[0] > 0
}

test "a stroke along the inside of a box's edge isn't a change, though it wobbles over" {
  set_time_limit(120s)
  var sheet = form()
  paper.paint(edit sheet, Rect.sized(100, first_box.bottom - 4, 80, 4), 255)
  found = compared(form(), sheet, Scanner.wavy(each(13, 23)), [first_box])
  expect found.changes == [] and found.box_ink[0] > 0
}

test "a signature that touches the next box doesn't make that one signed" {
  (upper, lower) = (Rect.sized(40, 400, 200, 50), Rect.sized(40, 450, 200, 50))
  var sheet = form()
  paper.paint(edit sheet, Rect.sized(100, upper.bottom - 4, 80, 4), 255)
  found = compared(form(), sheet, Scanner.wavy(0), [upper, lower])
  expect found.changes == [] and found.box_ink[0] > 0
  expect found.box_ink[1] == 0
}

test "where nothing has wobbled, a stroke may not leave its box at all" {
  set_time_limit(120s)
  var sheet = form()
  paper.paint(edit sheet, Rect.sized(100, first_box.top - 1, 80, 4), 255)
  sliver = Mark { area: Rect.sized(100, first_box.top - 1, 80, 1), added: 80, removed: 0 }
  expect compare_planes(form(), sheet, [first_box], at_300_dpi)?.changes == [sliver]

  // A pen that grays the print in the box doesn't pass for wobble.
  paper.paint(edit sheet, Rect.sized(100, 470, 4, 20), 220)
  expect compare_planes(form(), sheet, [first_box], at_300_dpi)?.changes == [sliver]
}

test "on each side of its box, a stroke may stray by the tolerance and no farther" {
  set_time_limit(120s)
  var page = Plane.blank(Rect.sized(0, 0, 160, 128))
  Printer.new().write(edit page, 8, 4, "Pay 35")
  (box, stray) = (Rect.sized(60, 70, 40, 40), each(2, 3))
  outside = [
    Rect.sized(box.left - stray, 80, stray, 9),
    Rect.sized(70, box.top - stray, 9, stray),
    Rect.sized(box.right, 80, stray, 9),
    Rect.sized(70, box.bottom, 9, stray),
  ][each(0..4)]

  var sheet = copy page
  paper.paint(edit sheet, outside, 255)
  shifted = Plane { area: page.area, pixels: sheet.crop(page.area.moved(3, 2)).pixels }
  found = compare_planes(page, shifted, [box], at_300_dpi) else panic("not aligned")
  if stray == 2 {
    expect found.changes == [] and found.speck_count == 1
  } else {
    expect found.changes == [Mark { area: outside, added: 27, removed: 0 }]
  }
}

test "ink that's removed from a box is a change" {
  set_time_limit(120s)
  var sheet = form()
  paper.paint(edit sheet, Rect.sized(100, 470, 40, 20), 0)
  found = compared(form(), sheet, Scanner.any(4), [first_box])
  expect found.changes.map(mark => mark.kind()) == [:removed] and found.box_ink == [0]
}

test "ink at the edge of a box doesn't stand in for a line that was erased beside it" {
  var page = Plane.blank(Rect.sized(0, 0, 40, 40)), scan = Plane.blank(Rect.sized(0, 0, 40, 40))
  box = Rect.sized(5, 20, 30, 15)
  paper.paint(edit page, Rect.sized(10, 18, 20, 2), 255)
  paper.paint(edit scan, box, 255)
  found = compare_aligned(page, scan, [box], limits_for(page.area, at_300_dpi), each(0, 2))
  expect found.changes == [Mark { area: Rect.sized(10, 18, 20, 2), added: 0, removed: 40 }]
}

// The stroke may wobble out of its box by the tolerance, and then explains print as far again.
test "a scanned stroke in a box doesn't stand in for a hairline twice the tolerance away" {
  set_time_limit(120s)
  var page = Plane.blank(Rect.sized(0, 0, 160, 128))
  Printer.new().write(edit page, 8, 4, "Pay 35")
  var sheet = copy page
  (box, hairline) = (Rect.sized(40, 70, 80, 40), Rect.sized(70, 65, 20, 1))
  paper.paint(edit page, hairline, 255)
  paper.paint(edit sheet, Rect.sized(60, box.top, 40, 6), 255)
  expect compared(page, sheet, Scanner.wavy(each(0..6)), [box]).changes
    .any(change => change.area.covers(hairline) and change.removed == 20)
}

test "a stroke in a box doesn't drag the page away from a lone line that was erased" {
  set_time_limit(120s)
  var page = Plane.blank(Rect.sized(0, 0, 200, 300))
  Printer.new().write(edit page, 8, 10, "Pay 3,500")
  var sheet = copy page
  box = Rect.sized(20, 210, 160, 50)
  line = Rect.sized(box.left, box.bottom + each(2, 3), 160, 2)
  paper.paint(edit page, line, 255)
  paper.paint(edit sheet, Rect { ..box, top: box.bottom - 2 }, 255)
  expect compare_planes(page, sheet, [box], Settings {})?.changes
    == [Mark { area: line, added: 0, removed: 320 }]
}

test "whatever is written in the boxes, the same changes are reported" (seed: u32) {
  set_time_limit(120s)
  var rng = random.new(seed)
  var page = Plane.blank(Rect.sized(0, 0, 224, 160))
  printer = Printer.new()
  printer.write(edit page, 8, 0, "Pay 3,500")
  width = rng.between(90, 130)
  boxes = [Rect.sized(70, 54, width, 44), Rect.sized(70, 106, width, 44)]
  for box in boxes {
    printer.write(edit page, 4, box.top, "By")
    paper.paint(edit page, Rect.sized(box.left, box.bottom - 12, width, 2), 255)
  }

  // Half of the sheets have a line that was lengthened, outside its box.
  var sheet = copy page, expected = List<Mark>()
  if rng.chance(0.5) {
    (box, extra) = (boxes[rng.below(2)], rng.between(5, 9))
    paper.paint(edit sheet, Rect.sized(box.right, box.bottom - 12, extra, 2), 255)
    beyond_tolerance = Rect.sized(box.right + 2, box.bottom - 12, extra - 2, 2)
    expected.push(Mark { area: beyond_tolerance, added: 2 * (extra - 2), removed: 0 })
  }

  expect compare_planes(page, sheet, boxes, at_300_dpi)?.changes == expected
  for box in boxes {
    paper.scribble(edit sheet, Rect { ..box, right: box.right - rng.below(40) }, edit rng)

    // A forger might trace the line a little to one side, to drag the page after it.
    traced = Rect.sized(box.left, box.bottom - 12 + rng.between(-4, 4), width - rng.below(8), 2)
    if rng.chance(0.5) { paper.paint(edit sheet, traced, 255) }
  }

  expect compare_planes(page, sheet, boxes, at_300_dpi)?.changes == expected
}

// Leaves out `depth` pixels along one side.
fn without_side(picture: Plane, side: Int, depth: Size) -> Plane {
  area = picture.area
  kept = [
    Rect { ..area, top: depth },
    Rect { ..area, bottom: area.bottom - depth },
    Rect { ..area, left: depth },
    Rect { ..area, right: area.right - depth },
  ][side]

  Plane { area: Rect.sized(0, 0, kept.width(), kept.height()), pixels: picture.crop(kept).pixels }
}

fn note() -> Plane {
  var page = Plane.blank(Rect.sized(0, 0, 320, 400))
  Printer.new().write_prose(edit page, Rect.sized(40, 50, 250, 300), 1)
  page.shrunk(2)
}

test "a twentieth of a page may be missing on any side, whichever way up, and no more" {
  set_time_limit(120s)
  (side, extra) = (each(0..4), each(0, 1))
  var scan = without_side(note(), side, extra + if side < 2 { 10 } else { 8 })
  if each(false, true) { scan.pixels.reverse() }
  found = compare_planes(note(), scan, [], Settings {}) else panic("not aligned")
  expect found.changes == [] and found.is_cut_short == (extra == 1)
}

test "all that a blank page's scan lacks may be at one end" {
  (blank, depth) = (Plane.blank(Rect.sized(0, 0, 80, 100)), each(5, 6))
  found = compare_planes(blank, without_side(blank, 1, depth), [], Settings {})
  expect found?.is_cut_short == (depth == 6)
}

test "what a finer, sideways scan lacks is measured in the page's pixels" {
  set_time_limit(120s)
  scanner = Scanner { degrees: 90.0, is_sideways: true, resolution: 2.0 }
  depth = each(9, 11)
  expect compared(note(), without_side(note(), 1, depth), scanner).is_cut_short == (depth == 11)
}

test "a box is cut if any of it is missing, but only on a page that's cut short" {
  set_time_limit(120s)
  depth = each(6, 20)
  (inside, across) = (Rect.sized(10, 190 - depth, 40, 10), Rect.sized(90, 191 - depth, 40, 10))
  found = compare_planes(note(), without_side(note(), 1, depth), [inside, across], Settings {})
  expect found?.cut_boxes == [across].filter(_ => depth == 20)
}

test "print in the part that a scan lacks is removed" {
  var page = note()
  foot = Rect.sized(60, 190, 30, 4)
  paper.paint(edit page, foot, 255)
  found = compare_planes(page, without_side(page, 1, 20), [], Settings {}) else panic("not aligned")
  expect found.is_cut_short and found.changes == [Mark { area: foot, added: 0, removed: 120 }]
}

fn blotted(edit rng: random.Rng) -> Plane {
  var picture = Plane.blank(Rect.sized(0, 0, 32, 32))
  for _ in 0..8 {
    paper.paint(edit picture, any_rect(edit rng, 5), u8(rng.below(256)))
  }

  picture
}

fn any_rect(edit rng: random.Rng, most_side: Int) -> Rect {
  Rect.sized(rng.below(16), rng.below(16), 1 + rng.below(most_side), 1 + rng.below(most_side))
}

test "no ink that's written in a box takes away a change outside it" (seed: u32) {
  var rng = random.new(seed)
  (page, scan) = (blotted(edit rng), blotted(edit rng))
  boxes = [any_rect(edit rng, 12), any_rect(edit rng, 12)]
  var clean = copy scan, signed = copy scan
  for box in boxes {
    clean.paste(page.crop(box))
    signed.paste(blotted(edit rng).crop(box))
  }

  limits = Limits { tolerance: rng.below(4), speck_size: rng.below(5), cell_side: 2 }
  rim = if rng.chance(0.5) { limits.tolerance } else { 0 }
  reported = compare_aligned(page, signed, boxes, limits, rim).changes
  for change in compare_aligned(page, clean, boxes, limits, rim).changes {
    expect reported.any(
      mark => mark.area.union(change.area) == mark.area
        and mark.added >= change.added
        and mark.removed >= change.removed
    )
  }
}

// A hole on this page is 12 to 24 pixels a side, and within 60 of an edge.
fn with_spots(spots: [Rect]) -> Plane {
  var page = Plane.blank(Rect.sized(0, 0, 600, 600))
  for spot in spots { paper.paint(edit page, spot, 255) }
  page
}

const hole = Rect.sized(20, 100, 16, 16)

// It's narrow enough that the middle of the two together is still within the hole.
const comma = Rect.sized(39, 106, 2, 5)

// Returns how many changes and holes there are.
fn count_with_holes(
  printed: [Rect],
  added: [Rect],
  boxes: [Rect] = [],
  rim: Size = 0,
) -> (Int, Int) {
  limits = Limits { tolerance: 1, speck_size: 4, cell_side: 8, ignores_holes: true }
  scan = with_spots(printed.list() + added.list())
  found = compare_aligned(with_spots(printed), scan, boxes, limits, rim)
  (found.changes.size, found.holes.size)
}

test "a hole doesn't hide a comma beside it, but takes in a speck" {
  expect count_with_holes([], [hole, comma]) == (1, 0)
  expect count_with_holes([], [hole, Rect.sized(39, 106, 2, 2)]) == (0, 1)
}

test "a mark that's joined to a hole is part of it, unless ink in a box joins them" {
  link = Rect.sized(36, 107, 3, 2)
  expect count_with_holes([], [hole, link, comma]) == (0, 1)
  expect count_with_holes([], [hole, link, comma], [link]) == (1, 0)
  expect count_with_holes([], [hole, link, Rect { ..comma, right: comma.right + 1 }]) == (1, 0)
}

test "a hole that's punched through a ruled line is a change" {
  expect count_with_holes([Rect.sized(36, 0, 1, 600)], [Rect.sized(20, 100, 24, 24)]) == (1, 0)
}

test "handwriting on the rim of a box doesn't make a change of the hole beside it" {
  (box, stroke) = (Rect.sized(40, 90, 50, 40), Rect.sized(39, 102, 20, 10))
  expect count_with_holes([], [hole, stroke], [box], rim: 1) == (0, 1)
}

// The claims go by the rectangle of what was added, and this goes by the spot itself.
test "a spot that covers any print is listed, as it is without the option" (seed: u32) {
  set_time_limit(120s)
  var rng = random.new(seed)
  spot = Rect.sized(10, 50, rng.between(4, 11), rng.between(4, 11))
  (x, y) = (rng.between(spot.left, spot.right - 1), rng.between(spot.top, spot.bottom - 1))
  print =
    Rect.sized(x, y, 1, 1).union(Rect.sized(x + rng.between(-6, 6), y + rng.between(-6, 6), 1, 1))
  var page = Plane.blank(Rect.sized(0, 0, 200, 200))
  paper.paint(edit page, print, u8(rng.between(16, 255)))
  var scan = copy page
  paper.paint(edit scan, spot, 255)
  limits = Limits { tolerance: rng.below(3), speck_size: 1, cell_side: 16 }
  expect compare_aligned(page, scan, [], Limits { ..limits, ignores_holes: true }, 0)
    == compare_aligned(page, scan, [], limits, 0)
}
