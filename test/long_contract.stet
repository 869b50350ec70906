// Runs the built program on 300 shuffled letter pages at 300 dpi. One is missing, one is altered,
// and there's a sheet that wasn't approved. Comparing every pair would overrun the time limit.
import io
import parallel
import /src/plane { Plane, Rect }
import ./checks { Answer }
import ./letters { body, heading, print_page }
import ./paper { Printer }

const page_count = 300
const missing = 3
const altered = 150

// Black and white files take an eighth of the disk that gray ones do.
fn to_pbm(page: Plane) -> List<u8> {
  rows = parallel.filled_by(page.area.height(), y => {
    var bytes = List.filled(page.area.width().ceil_div(8), u8(0))
    for x, ink in page.row(page.area.top + y) { bytes[x / 8] |= (ink & 128) >> (x % 8) }
    bytes
  })

  concat(["P4 {page.area.width()} {page.area.height()}\n", rows.flatten()])
}

// The multiplier shares no factor with the modulus, so no two sheets get the same name.
fn sheet_name(page: Int) -> Int { page * 100 % (page_count + 1) }

fn main() {
  printer = Printer.new()
  checks.make_folders()
  var expected = ""
  for number in 1..=page_count + 1 {
    var page = print_page(printer, [heading, :prose(body(), number)])
    if number <= page_count { io.save("approved/{number}", to_pbm(page), durable: false) }
    if number == missing {
      expected.add("page {number}: not found in the scan\n")
      continue
    }

    if number == altered { paper.paint(edit page, Rect.sized(400, 3100, 10, 4), 255) }
    var scan = page.crop(page.area.moved(number % 41 - 20, number % 61 - 30))
    if number % 5 == 1 { scan.pixels.reverse() }
    io.save("scans/{sheet_name(number)}", to_pbm(scan), durable: false)
    sheet = "sheet \"{sheet_name(number)}\""
    expected.add(match number {
      _ if number > page_count => "{sheet}: matches no approved page\n"
      _ if number == altered => "page {number}, {sheet}: 1 change\n"
      else => "page {number}, {sheet}: unchanged\n"
    })
  }

  expected.add("""
    the sheets are out of order
    change 1: page {altered}, sheet "{sheet_name(altered)}", added, 40 pixels in 10x4 at 400,3100
    CHANGED: the scan differs from what was approved

    """)

  answer = checks.run("{checks.program()} approved scans --any-order --report report.html", 5m)
  answer.check(answer == Answer { code: 1, output: expected }, expected)
}
