// Runs the built program on one page, for the scripts.
import exec
import io
import /src/plane { Plane, Rect }
import ./paper

// Panics unless the program reports one change in each of the places and no other, and new ink in
// every box.
pub fn expect_changes(page: Plane, scan: Plane, places: [Rect], boxes: [Rect] = []) {
  io.save("page.pgm", paper.to_pgm(page), durable: false)
  io.save("scan.pgm", paper.to_pgm(scan), durable: false)
  box_lines = boxes.map(box => "1 {box.left} {box.top} {box.width()} {box.height()} Box\n")
  io.save("boxes", box_lines.join(""), durable: false)
  program = Env.get("PROGRAM") else panic("PROGRAM isn't set")
  result = exec.run("{program} page.pgm scan.pgm --boxes boxes", timeout: 2m)
  output = result.unchecked_output.utf8_lossy()
  corners = output.lines().filter_map(corner_of_change)
  if result.status != :exited(Int(not places.is_empty()))
      or output.count(": new ink") != boxes.size
      or corners.size != places.size
      or not places.all(place => corners.any(((x, y)) => place.grown(2).has(x, y))) {
    Console.print("expected changes at {places}, but got:\n{output}")
    panic("a wrong report")
  }
}

// Reads the place from a line such as "change 1: page 1, … at 460,1520".
fn corner_of_change(line: Str) -> (Int, Int)? {
  if not line.starts_with("change ") { return none }
  (left, top) = (try line.cut_last(' ').1).cut(',')
  (try left.to_int(), try (try top).to_int())
}
