// Runs the built program on a whole contract of letter pages at 300 dpi, each from another scanner.
import io
import /src/plane { Rect }
import ./checks { Answer, Change }
import ./letters { Part, body, print_page }
import ./paper { Printer, Scanner }

// Each of these is one character on the altered page: as it was approved, and as it was signed.
const edits: List<(Text, Text)> = [
  ("3", "8"),
  ("6", "8"),
  ("5", "6"),
  ("0", "8"),
  ("9", "8"),
  ("1", "7"),
  ("0", "6"),
  ("8", "3"),
  ("8", "6"),
  ("c", "e"),
  ("n", "h"),
  ("F", "E"),
  (" ", "."),
  (".", " "),
  (" ", "-"),
]

fn edit_area(index: Int) -> Rect {
  Rect.sized(460 + index % 5 * 400, 1520 + index / 5 * 110, 32, 48)
}

const box_list = "6 400 600 700 200 Buyer\n6 1400 600 700 200 Seller\n"

fn figures(is_altered: Bool) -> List<Part> {
  var parts: List<Part> = [:prose(body(1200), 2)]
  for index, (approved, altered) in edits {
    Rect { left, top, .. } = edit_area(index)
    parts.push(:words(left - 160, top, "USD 12"))
    parts.push(:words(left, top, if is_altered { altered } else { approved }))
    parts.push(:words(left + 30, top, "45 net"))
  }

  parts
}

fn contract(is_altered: Bool) -> List<List<Part>> {
  [
    [:prose(body(), 1)],
    figures(is_altered),
    [letters.left_blank],
    [:words(1250, 3100, "4")],
    [:grid],
    [:prose(body(120), 3), :signature_lines],
  ]
}

fn scan_contract(printer: Printer, seed: Int, is_altered: Bool) {
  for index, parts in contract(is_altered) {
    var sheet = print_page(printer, parts)
    if parts.has(:signature_lines) { paper.sign(edit sheet, Rect.sized(410, 610, 680, 180)) }
    var scanner = Scanner.any(10 * seed + index)
    scanner.shift = (5.0 * scanner.shift.0, 5.0 * scanner.shift.1)
    if (seed + index) % 3 == 0 { scanner.degrees += 180.0 }
    if (seed + index) % 4 == 0 { scanner.threshold = 115 }
    checks.save_page("scans/{index + 1}.pgm", scanner.scan(sheet))
  }
}

fn check_contract(expected_code: Int) -> Answer {
  answer = checks.run("{checks.program()} approved scans --boxes boxes --report report.html")
  answer.check(answer.code == expected_code, "the exit code {expected_code}")
  for line in [`"Buyer" on page 6: new ink`, `"Seller" on page 6: no new ink`] {
    answer.check(answer.output.contains(line), line)
  }

  answer
}

fn main() {
  printer = Printer.new()
  io.save("boxes", box_list)
  checks.make_folders()
  for index, parts in contract(is_altered: false) {
    checks.save_page("approved/{index + 1}.pgm", print_page(printer, parts))
  }

  scan_contract(printer, 1, is_altered: false)
  _ = check_contract(expected_code: 0)

  scan_contract(printer, 2, is_altered: true)
  answer = check_contract(expected_code: 1)
  (changes, places) = (answer.changes(), List.filled_by(edits.size, index => edit_area(index)))
  for Change { page, area, .. } in changes {
    is_edit = page == 2 and places.any(place => place.has(area.left, area.top))
    answer.check(is_edit, "no change at {area} on page {page}")
  }

  for place in places {
    is_found = changes.any(change => place.has(change.area.left, change.area.top))
    answer.check(is_found, "a change at {place}")
  }
}
