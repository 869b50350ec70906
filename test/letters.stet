// Prints the scripts' letter pages at 300 dpi, each from a list of its parts.
import /src/plane { Plane, Rect }
import ./paper { Printer }

pub const letter = Rect.sized(0, 0, 2550, 3300)

pub type Part =
  | prose(Rect, seed: Int)
  | words(left: Int, top: Int, Text)
  | schedule(row_count: Int)  // like rows, with a rule under each
  | grid                      // a table with a shaded heading, which is nearly empty
  | signature_lines

pub const heading = Part.words(1000, 160, "SUPPLY AGREEMENT")
pub const left_blank = Part.words(900, 1600, "This page is intentionally left blank.")

// Returns the top of what's within the page's one-inch margins.
pub fn body(height: Size = 2700) -> Rect { Rect.sized(300, 300, 1950, height) }

pub fn print_page(printer: Printer, parts: [Part]) -> Plane {
  var page = Plane.blank(letter)
  for part in parts {
    match part {
      :prose(area, seed) => printer.write_prose(edit page, area, seed)
      :words(left, top, text) => _ = printer.write(edit page, left, top, text)
      :schedule(row_count) => print_schedule(printer, edit page, row_count)
      :grid => print_grid(printer, edit page)
      :signature_lines => for left in [300, 1300] {
        printer.write(edit page, left, 700, "By:")
        paper.paint(edit page, Rect.sized(left + 100, 740, 700, 2), 255)
      }
    }
  }

  page
}

fn print_schedule(printer: Printer, edit page: Plane, row_count: Int) {
  for row in 0..row_count {
    printer.write(edit page, 300, 300 + 80 * row, "{row + 1} Monthly installment      $1,500.00")
    paper.paint(edit page, Rect.sized(300, 360 + 80 * row, 1950, 4), 255)
  }
}

fn print_grid(printer: Printer, edit page: Plane) {
  paper.paint(edit page, body(90), 45)
  for i in 0..31 {
    paper.paint(edit page, Rect.sized(300, 300 + 90 * i, 1950, 2), 255)
  }

  for i in 0..7 {
    paper.paint(edit page, Rect.sized(300 + 325 * i, 300, 2, 2700), 255)
  }

  for i in 0..12 {
    printer.write(edit page, 320 + i % 6 * 325, 320 + i / 6 * 90, "Item {i * 37}")
  }
}
