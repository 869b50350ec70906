// Runs the built program on sheets at 300 dpi that are larger or smaller than letter paper.
import /src/plane { Plane, Rect }
import ./checks { expect_changes }
import ./paper { Printer, Scanner, Wave }

// The second digit of the price.
const digit = Rect.sized(388, 1640, 28, 48)

fn form(printer: Printer, width: Size, height: Size, price: Str) -> Plane {
  var page = Plane.blank(Rect.sized(0, 0, width, height))
  printer.write_prose(edit page, Rect.sized(340, 340, width - 680, 400), 1)
  for row, label in ["By:", "Name:", "Date:"] {
    line = Rect.sized(540, 1100 + 220 * row, 900, 3)
    printer.write(edit page, 340, line.top - 39, label)
    paper.paint(edit page, line, 255)
  }

  printer.write(edit page, 340, digit.top, price)
  page
}

fn only_the_digit_is_found(printer: Printer, width: Size, height: Size, scanner: Scanner) {
  sheet = form(printer, width, height, "$18,000")
  expect_changes(form(printer, width, height, "$10,000"), scanner.scan(sheet), [digit])
}

fn main() {
  printer = Printer.new()
  only_the_digit_is_found(printer, 5400, 7200, Scanner {})

  // From A5 to 24 by 36 inches, with waves as high and as short as README.md allows.
  for (width, height, draws) in [
    (1748, 2480, 6),
    (2175, 3150, 6),
    (3300, 5100, 2),
    (5400, 7200, 2),
    (7200, 10_800, 2),
  ] {
    for seed in 0..draws {
      usual = Scanner.wavy(seed)
      (sway, surge) = (Wave { ..usual.sway, length: 600.0 }, Wave { ..usual.surge, length: 600.0 })
      only_the_digit_is_found(printer, width, height, Scanner { ..usual, sway, surge })
    }
  }
}
