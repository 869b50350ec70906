// Runs the built program with --any-order on contracts whose pages are hard to tell apart, and
// checks it against a plain version that compares every sheet with every page.
import io
import random
import /src/plane { Plane, Rect }
import ./checks { Change }
import ./letters { Part, body, heading, print_page }
import ./paper { Printer, Scanner }

// How a page is drawn at random. All the copies are of one text.
type Draw =
  | prose
  | short
  | near_copy
  | half_copy
  | moved_copy
  | title
  | schedule
  | signatures
  | blank

fn Draw.parts(self, edit rng: random.Rng) -> List<Part> {
  (text, seed) = (body(2600), 1 + rng.below(1_000_000))
  match self {
    :prose => [:prose(text, seed), heading]
    :short => [:prose(Rect { ..text, bottom: rng.between(360, 1500) }, seed), heading]
    :near_copy => [:prose(text, 0), :words(300, 2950, "USD {rng.between(1, 4)},500")]
    :half_copy => [:prose(body(1300), 0), :prose(Rect { ..text, top: 1600 }, seed), heading]
    :moved_copy => [:prose(text.moved(rng.below(150), rng.below(150)), 0)]
    :title => [:words(1100, 1500, "Exhibit {rng.between(1, 4)}")]
    :schedule => [:schedule(rng.between(30, 32))]
    :signatures => [:prose(body(400), 1)]
    :blank => []
  }
}

fn Draw.boxes(self, edit rng: random.Rng) -> List<Rect> {
  if self == :signatures { return [Rect.sized(150 + 500 * rng.below(2), 500, 400, 300)] }
  if self == :blank and rng.chance(0.5) { [Rect.sized(150, 500, 900, 600)] } else { [] }
}

// The page and its boxes are at 150 dpi.
data Printed { page: Plane, boxes: List<Rect> }

// The sheet is never blank. It may be signed, marked, mostly erased, skewed or shrunk.
fn scan_sheet(printed: Printed, is_punched: Bool, edit rng: random.Rng) -> Plane {
  var sheet = copy printed.page
  for box in printed.boxes { paper.scribble(edit sheet, box, edit rng) }
  match rng.below(8) {
    0 => paper.scribble(edit sheet, Rect.sized(100, 100, 1000, rng.between(100, 1400)), edit rng)
    1 => paper.paint(edit sheet, Rect { ..sheet.area, top: rng.between(200, 900) }, 0)
    2 => paper.paint(edit sheet, Rect { ..sheet.area, right: 30 }, 255)
    else => {}
  }

  if sheet.pixels.all(ink => ink == 0) { paper.sign(edit sheet, Rect.sized(200, 200, 300, 90)) }
  if is_punched { paper.punch(edit sheet, rng.between(2, 19)) }
  var scanner = Scanner { ..Scanner.any(rng.below(1_000_000)), wobble: 0.0, blur: 0.3 }
  match rng.below(8) {
    0 => scanner.degrees *= 2.0
    1 => scanner.zoom = 0.94
    2 => scanner.degrees += 180.0
    3 => scanner = Scanner { ..scanner, degrees: scanner.degrees + 90.0, is_sideways: true }
    4 => scanner.resolution = 2.0
    else => {}
  }

  scanner.scan(sheet)
}

// Applies README.md's rule. A change's line doesn't show a spot's middle, but each that's punched
// here is solid.
fn is_hole(change: Change, printed: Plane) -> Bool {
  (page, area) = (printed.area, change.area)
  (side, width, height) = (F64(page.short_side()), F64(area.width()), F64(area.height()))
  reaches = [area.right, area.bottom, page.right - area.left, page.bottom - area.top]

  // The tolerance is 1 on these pages.
  change.kind == "added"
    and [width, height].all(length => side / 50.0 <= length <= side / 25.0)
    and F64(change.pixels) >= width * height * 3.0 / 5.0
    and reaches.any(reach => F64(reach) <= side / 10.0)
    and printed.crop(area.grown(2)).pixels.all(ink => ink < 24)
}

// Compares one sheet with one page alone. Returns none if that page can't take it.
fn changed_pixels(printed: Printed, page: Int, sheet: Int, is_punched: Bool) -> Int? {
  io.save("own-boxes", checks.box_lines(1, printed.boxes, "By"), durable: false)
  answer = checks.run("{checks.program()} approved/{page} scans/{sheet} --boxes own-boxes")
  answer.check(answer.output.starts_with("page 1: "), "a comparison")
  if answer.output.contains("can't be aligned") { return none }
  counted = answer.changes().filter(change => not (is_punched and is_hole(change, printed.page)))
  pixels = counted.sum(change => change.pixels)
  if pixels > 0 and printed.page.pixels.all(ink => ink == 0) { none } else { pixels }
}

// Returns the number of each sheet's page, or 0 if it has none.
fn plain_places(pages: [Printed], sheet_count: Size, is_punched: Bool) -> List<Int> {
  tied = List.filled_by(sheet_count, sheet => {
    totals = List.filled_by(pages.size, i => changed_pixels(pages[i], i + 1, sheet, is_punched))
    fewest = totals.filter_map(total => total).min() else -1
    List.filled_by(pages.size, i => i + 1).filter(page => totals[page - 1] == fewest)
  })

  var places = tied.map(best => if best.size == 1 { best[0] } else { 0 })
  for sheet, best in tied {
    if best.size < 2 { continue }
    loads = best.map(page => places.count(place => place == page))
    places[sheet] = best[loads.find(loads.min() else 0) else 0]
  }

  places
}

fn check_contract(printer: Printer, seed: Int, is_punched: Bool) {
  var rng = random.new(seed)
  draws =
    Draw.all.list() + List.filled(9, Draw.prose) + List.filled_by(8, _ => Draw.all[rng.below(9)])
  var printed = draws.map(draw => {
    page = print_page(printer, draw.parts(edit rng)).shrunk(2)
    Printed { page, boxes: draw.boxes(edit rng) }
  })

  rng.shuffle(edit printed)

  // The last few pages weren't approved.
  scans = printed[6..].map(page => scan_sheet(page, is_punched, edit rng))
  pages = printed[..printed.size - 3]
  checks.make_folders()
  var all_boxes = ""
  for i, Printed { page, boxes } in pages {
    checks.save_page("approved/{i + 1}", page)
    all_boxes.add(checks.box_lines(i + 1, boxes, "By"))
  }

  for i, scan in scans { checks.save_page("scans/{i}", scan) }
  io.save("boxes", all_boxes, durable: false)
  answer = if is_punched {
    checks.run("{checks.program()} approved scans --any-order --boxes boxes --holes", 5m)
  } else {
    checks.run("{checks.program()} approved scans --any-order --boxes boxes", 5m)
  }

  for i, page in plain_places(pages, scans.size, is_punched) {
    line: Text = if page == 0 { "sheet \"{i}\": matches no" } else { "page {page}, sheet \"{i}\":" }
    is_listed = answer.output.lines().any(printed_line => printed_line.starts_with(line))
    answer.check(is_listed, "{line} with the seed {seed}")
  }
}

fn main() {
  printer = Printer.new()
  for seed in 0..3 { check_contract(printer, seed, is_punched: seed == 2) }
}
