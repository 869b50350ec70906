// Runs the built program on pages whose signature boxes are inside printed frames.
import random
import /src/plane { Plane, Rect }
import ./checks { expect_changes }
import ./paper { Printer, Scanner, Wave }

// A frame is `gap` pixels from its box.
data Form { page: Plane, boxes: List<Rect>, gap: Size, thickness: Size, tolerance: Size }

// Returns the top, the bottom, the left and the right of a frame that just fits in the area.
fn sides_in(area: Rect, thickness: Size) -> [Rect; 4] {
  [
    Rect { ..area, bottom: area.top + thickness },
    Rect { ..area, top: area.bottom - thickness },
    Rect { ..area, right: area.left + thickness },
    Rect { ..area, left: area.right - thickness },
  ]
}

fn Form.outline(self, box: Rect) -> Rect { box.grown(@gap + @thickness) }

fn Form.draw(self, edit sheet: Plane, outline: Rect, darkness: u8) {
  for side in sides_in(outline, @thickness) { paper.paint(edit sheet, side, darkness) }
}

// The text ends far above the boxes. One form in twenty is a letter page at 300 dpi, and the rest
// are slips, which are much quicker to scan. The `gaps` are in tolerances.
fn Form.any(printer: Printer, seed: Int, gaps: [Int], edit rng: random.Rng) -> Form {
  is_letter = seed % 20 == 0
  var page = Plane.blank(Rect.sized(0, 0, 360, 480)), boxes = List<Rect>()
  if is_letter {
    page = Plane.blank(Rect.sized(0, 0, 2550, 3300))
    printer.write_prose(edit page, Rect.sized(300, 300, 1950, rng.between(250, 900)), seed)
    printer.write(edit page, 1200, 3140, "Page 9")
    first = Rect.sized(rng.between(280, 344), rng.between(1500, 2700), 800, rng.between(120, 260))
    boxes = [first, first.moved(1150, 0)]
  } else {
    var text = Plane.blank(Rect.sized(0, 0, 720, 400))
    printer.write_prose(edit text, Rect.sized(60, 60, 600, rng.between(170, 300)), seed)
    page.paste(text.shrunk(2))
    boxes = [Rect.sized(rng.between(50, 70), rng.between(300, 364), 240, rng.between(50, 70))]
  }

  tolerance = if is_letter { 2 } else { 1 }
  gap = tolerance * gaps[rng.below(gaps.size)]
  var form = Form { page, boxes, gap, thickness: rng.between(1, 3), tolerance }
  for box in boxes { form.draw(edit page, form.outline(box), 255) }
  form.page = page
  form
}

// Its waves are as high as the tolerance.
fn Form.scan(self, sheet: Plane, seed: Int) -> Plane {
  (usual, height) = (Scanner.wavy(seed), F64(@tolerance))
  (sway, surge) = (Wave { ..usual.sway, height }, Wave { ..usual.surge, height })
  Scanner { ..usual, sway, surge, blur: usual.blur * height / 2.0 }.scan(sheet)
}

fn frames_are_not_a_change(printer: Printer, seed: Int) {
  var rng = random.new(seed)
  form = Form.any(printer, seed, [0, 0, 0, 1, 2, 3, 6], edit rng)
  var sheet = copy form.page, signed = List<Rect>(), empty = List<Rect>()
  for box in form.boxes {
    if rng.chance(0.4) {
      empty.push(box)
      continue
    }

    // The handwriting reaches the box's edges, and may run all along one.
    paper.scribble(edit sheet, box, edit rng)
    if rng.chance(0.3) { paper.paint(edit sheet, sides_in(box, 3)[rng.below(4)], 230) }
    signed.push(box)
  }

  expect_changes(form.page, form.scan(sheet, seed), [], signed, empty)
}

fn a_gap_in_a_frame_is_reported(printer: Printer, seed: Int) {
  var rng = random.new(seed)
  form = Form.any(printer, seed, [0, 1, 2, 4], edit rng)
  box = form.boxes[0]
  side = sides_in(form.outline(box), form.thickness)[rng.below(2)]
  erased = Rect.sized(box.left + rng.below(200), side.top, 30, form.thickness)
  var sheet = copy form.page
  paper.paint(edit sheet, erased, 0)
  paper.scribble(edit sheet, Rect { ..box, top: box.top + 4, bottom: box.bottom - 4 }, edit rng)
  expect_changes(form.page, form.scan(sheet, seed), [erased], [box], form.boxes[1..])
}

// A side that's beyond twice the tolerance is erased, and drawn again just inside the box.
fn a_stroke_is_not_taken_for_the_frame(printer: Printer, seed: Int) {
  var rng = random.new(seed)
  form = Form.any(printer, seed, [2, 3, 4, 6], edit rng)
  (box, side) = (form.boxes[0], rng.below(4))
  outline = form.outline(box)
  forged = [
    Rect { ..outline, top: box.top },
    Rect { ..outline, bottom: box.bottom },
    Rect { ..outline, left: box.left },
    Rect { ..outline, right: box.right },
  ][side]

  var sheet = copy form.page
  form.draw(edit sheet, outline, 0)
  form.draw(edit sheet, forged, 255)
  answer = checks.compare(form.page, form.scan(sheet, seed), form.boxes)
  answer.check(answer.code == 1, "the redrawn frame of seed {seed} to be a change")
}

// The hairline is four clear pixels above the box, and a thick stroke lies just under its gap.
fn a_stroke_does_not_bend_a_broken_hairline(printer: Printer, seed: Int) {
  var page = Plane.blank(Rect.sized(0, 0, 2550, 3300))
  printer.write_prose(edit page, Rect.sized(300, 300, 1950, 2400), seed)
  (box, erased) = (Rect.sized(300, 2820, 800, 200), Rect.sized(600, 2815, 100, 1))
  paper.paint(edit page, Rect.sized(box.left, erased.top, box.width(), 1), 255)
  var sheet = copy page
  paper.paint(edit sheet, erased, 0)
  paper.paint(edit sheet, Rect.sized(580, box.top + 1, 140, 6), 255)
  scanner = Scanner { ..Scanner.any(seed), wobble: 0.0, blur: 0.7, ink: 235.0 }
  answer = checks.compare(page, scanner.scan(sheet), [box])
  is_removed = answer.output.starts_with("page 1: 1 change\nchange 1: page 1, removed, ")
  answer.check(is_removed, "the erased hairline of seed {seed} to be removed")
}

fn main() {
  printer = Printer.new()
  for seed in 0..24 { frames_are_not_a_change(printer, seed) }
  for seed in 1..6 { a_gap_in_a_frame_is_reported(printer, seed) }
  for seed in 80..94 { a_stroke_is_not_taken_for_the_frame(printer, seed) }
  for seed in 27..30 { a_stroke_does_not_bend_a_broken_hairline(printer, seed) }
}
