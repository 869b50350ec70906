// Runs the built program for the scripts, and checks what it prints.
import exec
import io
import /src/plane { Plane, Rect }
import ./paper

pub fn program() -> Setting { Env.get("PROGRAM") else panic("PROGRAM isn't set") }

// The program's exit code, and what it printed.
pub data Answer { code: Int, output: Text }

pub fn run(command: exec.Command, timeout: Duration = 2m) -> Answer {
  result = exec.run(command, timeout: timeout)
  :exited(code) = result.status else panic("the program didn't exit")
  Answer { code, output: result.unchecked_output.utf8_lossy() }
}

// Unless the answer is right, this shows it beside what was `expected`, and ends the script.
pub fn Answer.check(self, is_right: Bool, expected: Str) {
  if is_right { return }
  Console.print("expected {expected}, but it exited with {@code} and printed:\n{@output}")
  panic("a wrong answer")
}

pub data Change { page: Int, kind: Text, pixels: Int, area: Rect }

pub fn Answer.changes(self) -> List<Change> {
  lines = @output.lines().filter(line => line.starts_with("change "))
  lines.map(line => parse_change(line) else panic("not a change: {line}"))
}

// Reads a line such as "change 1: page 2, added, 1,040 pixels in 52x20 at 460,1520".
fn parse_change(line: Str) -> Change? {
  [_, _, _, page, kind, count, _, _, size, _, place] = line.words().list() else return none
  numbers = (size.split('x').list() + place.split(',').list()).filter_map(word => word.to_int())
  [width, height, left, top] = numbers else return none
  Change {
    page: try page.trim_suffix(",").to_int(),
    kind: kind.trim_suffix(","),
    pixels: try count.replace(",", "").to_int(),
    area: Rect.sized(left, top, width, height),
  }
}

pub fn make_folders() {
  for folder in ["approved", "scans"] { io.make_folders("./{folder}", durable: false) }
}

pub fn save_page(path: Path, page: Plane) { io.save(path, paper.to_pgm(page), durable: false) }

// Returns the lines for these boxes in a boxes file.
pub fn box_lines(page: Int, boxes: [Rect], name: Str) -> Text {
  boxes.map(box => "{page} {box.left} {box.top} {box.width()} {box.height()} {name}\n").join("")
}

// Runs the program on one page and its scan.
pub fn compare(page: Plane, scan: Plane, boxes: [Rect] = [], empty_boxes: [Rect] = []) -> Answer {
  save_page("page.pgm", page)
  save_page("scan.pgm", scan)
  lines = box_lines(1, boxes, "Signed") + box_lines(1, empty_boxes, "Empty")
  io.save("boxes", lines, durable: false)
  run("{program()} page.pgm scan.pgm --boxes boxes")
}

// Checks that the program reports one change in each of the places and no other, and new ink in the
// signed `boxes` alone.
pub fn expect_changes(
  page: Plane,
  scan: Plane,
  places: [Rect],
  boxes: [Rect] = [],
  empty_boxes: [Rect] = [],
) {
  answer = compare(page, scan, boxes, empty_boxes)
  found = answer.changes().map(change => change.area)
  is_right = answer.code == Int(not places.is_empty())
    and answer.output.count(`"Signed" on page 1: new ink`) == boxes.size
    and answer.output.count(`"Empty" on page 1: no new ink`) == empty_boxes.size
    and found.size == places.size
    and places.all(place => found.any(area => place.grown(2).has(area.left, area.top)))
  answer.check(is_right, "changes at {places}, and new ink in {boxes}")
}
