// Runs the built program on last pages at 300 dpi. They have so little ink that much of the paper's
// movement can't be measured, and has to be inferred.
import exec
import io
import random
import /src/plane { Plane, Rect }
import ./paper { Printer, Scanner, Wave }

// Some text, and then two columns of four lines to sign on.
fn last_page(printer: Printer, seed: Int) -> Plane {
  var rng = random.new(seed)
  var page = Plane.blank(Rect.sized(0, 0, 2550, 3300))
  text_height = paper.line_height * rng.between(3, 14)
  printer.write_prose(edit page, Rect.sized(300, 380, 1900, text_height), seed)
  printer.write(edit page, 1200, 3140, "Page 9")

  (margin, top) = (rng.between(270, 334), rng.between(1500, 2000))
  for left in [margin, margin + 1050] {
    printer.write(edit page, left, top - 270, "For the Buyer")
    for row, label in ["By:", "Name:", "Title:", "Date:"] {
      line = Rect.sized(left + 170, top + 200 * row, 710, 3)
      paper.paint(edit page, line, 255)
      printer.write(edit page, left, line.top - 39, label)
    }
  }

  page
}

// Returns the lines that report a change.
fn changes_in(page: Plane, scan: Plane) -> List<Text> {
  io.save("page.pgm", paper.to_pgm(page), durable: false)
  io.save("scan.pgm", paper.to_pgm(scan), durable: false)
  program = Env.get("PROGRAM") else panic("PROGRAM isn't set")
  result = exec.run("{program} page.pgm scan.pgm", timeout: 2m)
  output = result.unchecked_output.utf8_lossy()
  Console.print(output)
  changes = output.lines().filter(line => line.starts_with("change ")).map(line => copy line)
  if result.status != :exited(Int(not changes.is_empty())) { panic("the page wasn't compared") }
  changes
}

fn main() {
  page = last_page(Printer.new(), 1)
  scanner = Scanner {
    sway: Wave { height: 2.0, length: 700.0, phase: 1.0 },
    surge: Wave { height: 2.0, length: 950.0 },
  }

  changes = changes_in(page, scanner.scan(page))
  if not changes.is_empty() { panic("a false alarm") }
}
