// Runs the built program with --holes on a punched contract of 20 letter pages at 300 dpi. Each
// party signed its own copy of the last page, and the backs were scanned too.
import exec
import io
import /src/plane { Plane, Rect }
import ./paper { Printer, Scanner }

const page_count = 20
const letter = Rect.sized(0, 0, 2550, 3300)

// Every third sheet is fed upside down, and every fourth is scanned in black and white.
fn save_punched(name: Int, take sheet: Plane) {
  paper.punch(edit sheet, 3)
  var scanner = Scanner.wavy(name)
  if name % 3 == 0 { scanner.degrees += 180.0 }
  if name % 4 == 0 { scanner.threshold = 115 }
  io.save("scans/{name}", paper.to_pgm(scanner.scan(sheet)), durable: false)
}

fn main() {
  printer = Printer.new()
  for folder in ["approved", "scans"] { io.make_folders("./{folder}", durable: false) }
  io.save("boxes", "{page_count} 400 2700 700 200 Buyer\n{page_count} 1400 2700 700 200 Seller\n")
  var fronts = List<Text>(), backs = List<Text>()
  for index in 1..=page_count + 1 {
    number = min(index, page_count)
    var page = Plane.blank(letter)
    printer.write_prose(edit page, Rect.sized(300, 300, 1950, 2300), number)
    io.save("approved/{number}", paper.to_pgm(page), durable: false)
    if number == page_count {
      paper.sign(edit page, Rect.sized(410 + 1000 * (index - number), 2710, 680, 180))
    }

    save_punched(2 * index, page)
    save_punched(2 * index + 1, Plane.blank(letter))
    fronts.push("page {number}, sheet \"{2 * index}\": unchanged (3 holes ")
    backs.push("sheet \"{2 * index + 1}\": blank")
  }

  var starts = fronts + backs
  for party in ["Buyer", "Seller"] { starts.push("box \"{party}\" on page {page_count}: new ink") }
  starts.push("UNCHANGED")

  program = Env.get("PROGRAM") else panic("PROGRAM isn't set")
  result = exec.run("{program} approved scans --any-order --holes --boxes boxes", timeout: 5m)
  output = result.unchecked_output.utf8_lossy()
  Console.print(output)
  lines = output.lines()
  if result.status != :exited(0) or lines.size != starts.size { panic("a wrong report") }
  for i, start in starts {
    if not lines[i].starts_with(start) { panic("expected a line that starts with {start}") }
  }
}
