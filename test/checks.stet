// Runs the built program on one page, for the scripts.
import exec
import io
import /src/plane { Plane, Rect }
import ./paper

// Panics unless the program reports one change in each of the places and no other, and new ink in
// the signed `boxes` alone.
pub fn expect_changes(
  page: Plane,
  scan: Plane,
  places: [Rect],
  boxes: [Rect] = [],
  empty_boxes: [Rect] = [],
) {
  (code, output) = run(page, scan, boxes, empty_boxes)
  corners = output.lines().filter_map(corner_of_change)
  if code != Int(not places.is_empty())
      or output.count(`"Signed" on page 1: new ink`) != boxes.size
      or output.count(`"Empty" on page 1: no new ink`) != empty_boxes.size
      or corners.size != places.size
      or not places.all(place => corners.any(((x, y)) => place.grown(2).has(x, y))) {
    Console.print("expected changes at {places}, but got:\n{output}")
    panic("a wrong report")
  }
}

// Returns the program's exit code, and what it printed.
pub fn run(page: Plane, scan: Plane, boxes: [Rect], empty_boxes: [Rect] = []) -> (Int, Text) {
  io.save("page.pgm", paper.to_pgm(page), durable: false)
  io.save("scan.pgm", paper.to_pgm(scan), durable: false)
  box_lines =
    boxes.map(box => line_for(box, "Signed")) + empty_boxes.map(box => line_for(box, "Empty"))
  io.save("boxes", box_lines.join(""), durable: false)
  program = Env.get("PROGRAM") else panic("PROGRAM isn't set")
  result = exec.run("{program} page.pgm scan.pgm --boxes boxes", timeout: 2m)
  :exited(code) = result.status else panic("the program didn't exit")
  (code, result.unchecked_output.utf8_lossy())
}

fn line_for(box: Rect, name: Str) -> Text {
  "1 {box.left} {box.top} {box.width()} {box.height()} {name}\n"
}

// Reads the place from a line such as "change 1: page 1, … at 460,1520".
fn corner_of_change(line: Str) -> (Int, Int)? {
  if not line.starts_with("change ") { return none }
  (left, top) = (try line.cut_last(' ').1).cut(',')
  (try left.to_int(), try (try top).to_int())
}
