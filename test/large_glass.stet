// Runs the built program on letter pages at 300 dpi that lie anywhere on a larger, white glass.
import random
import /src/plane { Plane, Rect }
import ./checks { expect_changes }
import ./letters { Part, body, letter, print_page }
import ./paper { Printer, Scanner, Wave }

// The page fills five sixths of this.
const largest_glass = Rect.sized(0, 0, 3060, 3960)

// The seeds take turns at five kinds of page.
fn any_page(seed: Int) -> List<Part> {
  match seed % 5 {
    0 => [:prose(body(), seed), page_number(seed)]
    1 => [:prose(body(400), seed), page_number(seed)]
    2 => [:schedule(30), page_number(seed)]
    3 => [:words(1150, 350, "EXHIBIT A"), page_number(seed)]
    else => [letters.left_blank]
  }
}

fn page_number(number: Int) -> Part { :words(1260, 3060, "{number}") }

// The sheet lies in the middle of the glass, or against its edges.
fn on_glass(sheet: Plane, glass: Rect, edit rng: random.Rng) -> Plane {
  left = (glass.width() - letter.width()) * rng.below(3) / 2
  top = (glass.height() - letter.height()) * rng.below(3) / 2
  Plane { area: glass, pixels: sheet.crop(glass.moved(-left, -top)).pixels }
}

// Half of the sheets have a comma that was added.
fn is_compared_as_usual(printer: Printer, seed: Int) {
  var rng = random.new(seed)
  page = print_page(printer, any_page(seed))
  var sheet = copy page, places = List<Rect>()
  if seed % 2 == 1 {
    printer.write(edit sheet, 1700, 3060, ",")
    places.push(Rect.sized(1700, 3060, 20, 48))
  }

  glass = if rng.chance(0.4) {
    largest_glass
  } else {
    Rect.sized(0, 0, rng.between(2650, 3060), rng.between(3300, 3960))
  }

  turns = rng.below(4)
  var scanner = Scanner {
    ..Scanner.wavy(seed),
    degrees: 90.0 * F64(turns) + 2.0 * rng.float() - 1.0,
    is_sideways: turns % 2 == 1,
    zoom: 1.0,
    resolution: if rng.chance(0.6) { 1.0 } else { 4.0 / 3.0 },
  }

  // README.md allows waves in the rows of a page, and a sideways sheet would have them in its
  // columns.
  if scanner.is_sideways { (scanner.sway, scanner.surge) = (Wave {}, Wave {}) }
  expect_changes(page, scanner.scan(on_glass(sheet, glass, edit rng)), places)
}

// The pages come in pairs that are nearly alike, so each can be aligned with the other's sheet.
fn sheets_find_their_pages(printer: Printer) {
  var rng = random.new(1), expected = ""
  checks.make_folders()
  for number in 1..=12 {
    pair = (number + 1) / 2
    footer = Part.words(300, 3060, "Part {number}")
    page = print_page(printer, [:prose(body(), pair), page_number(pair), footer])
    checks.save_page("approved/{number}", page)
    checks.save_page("scans/{number}", on_glass(page, largest_glass, edit rng))
    expected.add("page {number}, sheet \"{number}\": unchanged\n")
  }

  expected.add("UNCHANGED: no changes were found\n")
  answer = checks.run("{checks.program()} approved scans --any-order", 5m)
  answer.check(answer.output == expected, expected)
}

fn main() {
  printer = Printer.new()
  for seed in 0..30 { is_compared_as_usual(printer, seed) }
  sheets_find_their_pages(printer)
}
