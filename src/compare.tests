import random
import /test/paper { Printer, Scanner }
import ./picture

// A slip of paper is too small to have the defaults of a whole page at 300 dpi.
const at_300_dpi = Settings { tolerance: 2, speck_size: 4 }

const amount_area = Rect.sized(50, 200, 300, 48)

fn slip(amount: Str) -> Plane {
  var page = Plane.blank(Rect.sized(0, 0, 400, 560))
  printer = Printer.new()
  printer.write_prose(edit page, Rect.sized(40, 40, 320, 160), 1)
  printer.write(edit page, amount_area.left, amount_area.top, amount)
  printer.write_prose(edit page, Rect.sized(40, 270, 320, 110), 2)
  page
}

fn compared(page: Plane, sheet: Plane, scanner: Scanner) -> Comparison {
  var scan = scanner.scan(sheet)
  picture.whiten_paper(edit scan)
  compare(page, scan, at_300_dpi) else panic("not aligned")
}

test "wobble alone isn't a change" (seed: u16) {
  set_time_limit(120s)
  page = slip("USD 3,500")
  expect compared(page, page, Scanner.any(seed)).changes == []
}

test "small additions and removals are both found" {
  (approved, signed, kind) = each(
    ("USD 3,500", "USD 8,500", marks.Kind.added),
    ("USD 8,500", "USD 3,500", :removed),
    ("USD 6,500", "USD 8,500", :altered),
    ("USD 3 500", "USD 3.500", :added),
    ("USD 3.500", "USD 3 500", :removed),
    ("USD 3,100", "USD 3,700", :altered),
  )

  changes = compared(slip(approved), slip(signed), Scanner.any(7)).changes
  expect changes.map(mark => mark.kind()) == [kind]
  expect amount_area.overlap(changes[0].area) == changes[0].area
}

test "dust is counted, and isn't a change" {
  page = slip("USD 3,500")
  var dusty = copy page
  paper.paint(edit dusty, Rect.sized(200, 500, 2, 1), 255)
  found = compare(page, dusty, at_300_dpi) else panic("not aligned")
  expect found.changes == [] and found.speck_count == 1
  expect compare(page, dusty, Settings { speck_size: 0 })?.changes.size == 1
}

test "no picture is too small or too odd to compare" (seed: u32) {
  var rng = random.new(seed)
  (width, height) = (1 + rng.below(1 << rng.below(7)), 1 + rng.below(1 << rng.below(7)))
  page = Plane { area: Rect.sized(0, 0, width, height), pixels: rng.bytes(width * height) }
  factor = 1 + rng.below(3)
  scan = page.crop(Rect.sized(0, 0, width + rng.below(4), height + rng.below(4))).shrunk(factor)
  _ = compare(page, scan, Settings {})
  _ = compare(scan, page, Settings {})
}
