// Runs the built program on a whole contract of letter pages at 300 dpi, each from another scanner.
import exec
import io
import /src/plane { Plane, Rect }
import ./paper { Printer, Scanner }

// Each of these is one character on the altered page: as it was approved, and as it was signed.
const edits: List<(Text, Text)> = [
  ("3", "8"),
  ("6", "8"),
  ("5", "6"),
  ("0", "8"),
  ("9", "8"),
  ("1", "7"),
  ("0", "6"),
  ("8", "3"),
  ("8", "6"),
  ("c", "e"),
  ("n", "h"),
  ("F", "E"),
  (" ", "."),
  (".", " "),
  (" ", "-"),
]

fn edit_area(index: Int) -> Rect {
  Rect.sized(460 + index % 5 * 400, 1520 + index / 5 * 110, 32, 48)
}

const box_list = "6 400 600 700 200 Buyer\n6 1400 600 700 200 Seller\n"

type Kind = prose | figures | nearly_blank | page_number | grid | signatures

fn print_page(printer: Printer, kind: Kind, is_altered: Bool) -> Plane {
  var page = Plane.blank(Rect.sized(0, 0, 2550, 3300))
  match kind {
    :prose => printer.write_prose(edit page, Rect.sized(300, 300, 1950, 2700), 1)
    :figures => {
      printer.write_prose(edit page, Rect.sized(300, 300, 1950, 1200), 2)
      for index, (approved, altered) in edits {
        Rect { left, top, .. } = edit_area(index)
        printer.write(edit page, left - 160, top, "USD 12")
        printer.write(edit page, left, top, if is_altered { altered } else { approved })
        printer.write(edit page, left + 30, top, "45 net")
      }
    }
    :nearly_blank =>
      _ = printer.write(edit page, 900, 1600, "This page is intentionally left blank.")
    :page_number => _ = printer.write(edit page, 1250, 3100, "4")
    :grid => {
      paper.paint(edit page, Rect.sized(300, 300, 1950, 90), 45)
      for i in 0..31 {
        paper.paint(edit page, Rect.sized(300, 300 + 90 * i, 1950, 2), 255)
      }

      for i in 0..7 {
        paper.paint(edit page, Rect.sized(300 + 325 * i, 300, 2, 2700), 255)
      }

      for i in 0..12 {
        printer.write(edit page, 320 + i % 6 * 325, 320 + i / 6 * 90, "Item {i * 37}")
      }
    }
    :signatures => {
      printer.write_prose(edit page, Rect.sized(300, 300, 1950, 120), 3)
      for left in [300, 1300] {
        printer.write(edit page, left, 700, "By:")
        paper.paint(edit page, Rect.sized(left + 100, 740, 700, 2), 255)
      }
    }
  }

  page
}

fn scan_contract(printer: Printer, seed: Int, is_altered: Bool) {
  io.make_folders("scan", durable: false)
  for index, kind in Kind.all {
    var sheet = print_page(printer, kind, is_altered)
    if kind == :signatures { paper.sign(edit sheet, Rect.sized(410, 610, 680, 180)) }
    var scanner = Scanner.any(10 * seed + index)
    scanner.shift = (5.0 * scanner.shift.0, 5.0 * scanner.shift.1)
    if (seed + index) % 3 == 0 { scanner.degrees += 180.0 }
    if (seed + index) % 4 == 0 { scanner.threshold = 115 }
    io.save("scan/{index + 1}.pgm", paper.to_pgm(scanner.scan(sheet)), durable: false)
  }
}

// Returns the lines that the program printed.
fn check(expected_code: Int) -> List<Text> {
  program = Env.get("PROGRAM") else panic("PROGRAM isn't set")
  result = exec.run("{program} approved scan --boxes boxes --report report.html", timeout: 2m)
  output = result.unchecked_output.utf8_lossy()
  Console.print(output)
  if result.status != :exited(expected_code) { panic("expected exit code {expected_code}") }
  if not output.contains(`"Buyer" on page 6: new ink`) { panic("the signature wasn't seen") }
  if not output.contains(`"Seller" on page 6: no new ink`) { panic("an empty box has ink") }
  output.lines().map(line => copy line)
}

// Returns the index of the edit that a line such as "change 1: page 2, … at 460,1520" points to.
fn edit_at(line: Str) -> Int? {
  if not line.contains(": page 2, ") { return none }
  (left, top) = (try line.cut_last(' ').1).cut(',')
  (x, y) = (try left.to_int(), try (try top).to_int())
  List.filled_by(edits.size, index => edit_area(index)).find_where(area => area.has(x, y))
}

fn main() {
  printer = Printer.new()
  io.save("boxes", box_list)
  io.make_folders("approved")
  for index, kind in Kind.all {
    io.save(
      "approved/{index + 1}.pgm",
      paper.to_pgm(print_page(printer, kind, false)),
      durable: false,
    )
  }

  scan_contract(printer, 1, is_altered: false)
  _ = check(expected_code: 0)

  scan_contract(printer, 2, is_altered: true)
  changes = check(expected_code: 1).filter(line => line.starts_with("change "))
  found = Set.of(changes.map(line => edit_at(line) else panic("a false alarm: {line}")))
  if found.size != edits.size { panic("only {found.size} of {edits.size} edits were found") }
}
