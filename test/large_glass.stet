// Runs the built program on letter pages at 300 dpi that lie anywhere on a larger, white glass.
import random
import /src/plane { Plane, Rect }
import ./checks { expect_changes }
import ./paper { Printer, Scanner, Wave }

const letter = Rect.sized(0, 0, 2550, 3300)

// The page fills five sixths of this.
const largest_glass = Rect.sized(0, 0, 3060, 3960)

type Kind = prose | short | schedule | title | one_line

fn print_page(printer: Printer, kind: Kind, seed: Int) -> Plane {
  var page = Plane.blank(letter)
  match kind {
    :prose => printer.write_prose(edit page, Rect.sized(300, 300, 1950, 2700), seed)
    :short => printer.write_prose(edit page, Rect.sized(300, 300, 1950, 400), seed)
    :schedule => for row in 0..30 {
      printer.write(edit page, 300, 300 + 80 * row, "{row + 1} Monthly installment      $1,500.00")
      paper.paint(edit page, Rect.sized(300, 360 + 80 * row, 1950, 4), 255)
    }
    :title => _ = printer.write(edit page, 1150, 350, "EXHIBIT A")
    :one_line => _ = printer.write(edit page, 900, 1600, "This page is intentionally left blank.")
  }

  if kind != :one_line { printer.write(edit page, 1260, 3060, "{seed}") }
  page
}

// The sheet lies in the middle of the glass, or against its edges.
fn on_glass(sheet: Plane, glass: Rect, edit rng: random.Rng) -> Plane {
  left = (glass.width() - letter.width()) * rng.below(3) / 2
  top = (glass.height() - letter.height()) * rng.below(3) / 2
  Plane { area: glass, pixels: sheet.crop(glass.moved(-left, -top)).pixels }
}

// Half of the sheets have a comma that was added.
fn is_compared_as_usual(printer: Printer, seed: Int) {
  var rng = random.new(seed)
  page = print_page(printer, Kind.all[seed % Kind.all.size], seed)
  var sheet = copy page, places = List<Rect>()
  if seed % 2 == 1 {
    printer.write(edit sheet, 1700, 3060, ",")
    places.push(Rect.sized(1700, 3060, 20, 48))
  }

  glass = if rng.chance(0.4) {
    largest_glass
  } else {
    Rect.sized(0, 0, rng.between(2650, 3060), rng.between(3300, 3960))
  }

  turns = rng.below(4)
  var scanner = Scanner {
    ..Scanner.wavy(seed),
    degrees: 90.0 * F64(turns) + 2.0 * rng.float() - 1.0,
    is_sideways: turns % 2 == 1,
    zoom: 1.0,
    resolution: if rng.chance(0.6) { 1.0 } else { 4.0 / 3.0 },
  }

  // README.md allows waves in the rows of a page, and a sideways sheet would have them in its
  // columns.
  if scanner.is_sideways { (scanner.sway, scanner.surge) = (Wave {}, Wave {}) }
  expect_changes(page, scanner.scan(on_glass(sheet, glass, edit rng)), places)
}

// The pages come in pairs that are nearly alike, so each can be aligned with the other's sheet.
fn sheets_find_their_pages(printer: Printer) {
  var rng = random.new(1), expected = ""
  checks.make_folders()
  for number in 1..=12 {
    var page = print_page(printer, :prose, (number + 1) / 2)
    printer.write(edit page, 300, 3060, "Part {number}")
    checks.save_page("approved/{number}", page)
    checks.save_page("scans/{number}", on_glass(page, largest_glass, edit rng))
    expected.add("page {number}, sheet \"{number}\": unchanged\n")
  }

  expected.add("UNCHANGED: no changes were found\n")
  answer = checks.run("{checks.program()} approved scans --any-order", 5m)
  answer.check(answer.output == expected, expected)
}

fn main() {
  printer = Printer.new()
  for seed in 0..30 { is_compared_as_usual(printer, seed) }
  sheets_find_their_pages(printer)
}
