// Runs the built program with --holes on a punched contract of 20 letter pages at 300 dpi. Each
// party signed its own copy of the last page, and the backs were scanned too.
import io
import /src/plane { Plane, Rect }
import ./checks
import ./letters { body, letter, print_page }
import ./paper { Printer, Scanner }

const page_count = 20

// Every third sheet is fed upside down, and every fourth is scanned in black and white.
fn save_punched(name: Int, take sheet: Plane) {
  paper.punch(edit sheet, 3)
  var scanner = Scanner.wavy(name)
  if name % 3 == 0 { scanner.degrees += 180.0 }
  if name % 4 == 0 { scanner.threshold = 115 }
  checks.save_page("scans/{name}", scanner.scan(sheet))
}

fn main() {
  printer = Printer.new()
  checks.make_folders()
  io.save("boxes", "{page_count} 400 2700 700 200 Buyer\n{page_count} 1400 2700 700 200 Seller\n")
  var fronts = List<Text>(), backs = List<Text>()
  for index in 1..=page_count + 1 {
    number = min(index, page_count)
    var page = print_page(printer, [:prose(body(2300), number)])
    checks.save_page("approved/{number}", page)
    if number == page_count {
      paper.sign(edit page, Rect.sized(410 + 1000 * (index - number), 2710, 680, 180))
    }

    save_punched(2 * index, page)
    save_punched(2 * index + 1, Plane.blank(letter))
    fronts.push("page {number}, sheet \"{2 * index}\": unchanged (3 holes ")
    backs.push("sheet \"{2 * index + 1}\": blank")
  }

  var starts = fronts + backs
  for party in ["Buyer", "Seller"] { starts.push("box \"{party}\" on page {page_count}: new ink") }
  starts.push("UNCHANGED")

  answer = checks.run("{checks.program()} approved scans --any-order --holes --boxes boxes", 5m)
  lines = answer.output.lines()
  answer.check(answer.code == 0 and lines.size == starts.size, "a pass, in {starts.size} lines")
  for i, start in starts {
    answer.check(lines[i].starts_with(start), "a line that starts with {start}")
  }
}
