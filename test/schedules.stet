// Runs the built program on pages of like rows, which nearly fit their scans in many places.
import random
import /src/plane { Plane, Rect }
import ./checks { expect_changes }
import ./paper { Printer, Scanner }

type Style = words | ruled | like_columns

data Schedule { area: Rect, top: Int, pitch: Int, row_count: Int, style: Style }

fn Schedule.any(area: Rect, edit rng: random.Rng) -> Schedule {
  (top, pitch) = (area.height() / 10 + rng.below(64), rng.between(44, 76))
  most_rows = (area.height() - 2 * top) / pitch
  row_count = rng.between(most_rows / 2, most_rows)
  Schedule { area, top, pitch, row_count, style: Style.all[rng.below(Style.all.size)] }
}

fn Schedule.amount_area(self, row: Int) -> Rect {
  Rect.sized(@area.right - 400, @top + row * @pitch, 220, 48)
}

fn Schedule.print(self, printer: Printer, altered_row: Int? = none) -> Plane {
  var page = Plane.blank(@area)
  for row in 0..@row_count {
    Rect { left, top, right, .. } = @amount_area(row)
    printer.write(edit page, 150, top, "{row + 1}")
    if @style == :like_columns {
      for x in 260..left - 220 by 240 { printer.write(edit page, x, top, "$1,500.00") }
    } else {
      printer.write(edit page, 240, top, "Monthly installment of principal")
    }

    printer.write(edit page, left, top, if row == altered_row { "$15000" } else { "$1500" })
    if @style == :ruled {
      paper.paint(edit page, Rect.sized(150, top, right - 150, 2), 255)
    }
  }

  page
}

// The page is printed at 300 dpi, and then shrunk by `factor`.
fn check_any(printer: Printer, area: Rect, factor: plane.Factor, scanner: Scanner) {
  var rng = random.new(scanner.seed)
  schedule = Schedule.any(area, edit rng)
  page = schedule.print(printer).shrunk(factor)
  expect_changes(page, scanner.scan(page), [])

  row = rng.below(schedule.row_count)
  sheet = schedule.print(printer, row).shrunk(factor)
  expect_changes(page, scanner.scan(sheet), [schedule.amount_area(row).divided(factor)])
}

fn main() {
  printer = Printer.new()
  for seed in 0..40 {
    var scanner = Scanner { ..Scanner.any(seed), wobble: 0.0, blur: 0.3 }
    if seed % 5 == 4 { scanner.degrees += 180.0 }
    check_any(printer, Rect.sized(0, 0, 1400, 1680), 4, scanner)
  }

  for seed in 0..3 {
    check_any(printer, Rect.sized(0, 0, 2550, 3300), 1, Scanner.wavy(seed))
  }
}
