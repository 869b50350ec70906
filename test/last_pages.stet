// Runs the built program on last pages and a table of contents at 300 dpi. They have so little text
// that much of the paper's movement can't be measured, and has to be inferred.
import random
import /src/plane { Plane, Rect }
import ./checks { expect_changes }
import ./paper { Printer, Scanner, Wave }

// How many pages each check draws.
const draws = 12

// A page whose text ends early, far above its number.
fn short_page(printer: Printer, line_count: Size, seed: Int) -> Plane {
  var page = Plane.blank(Rect.sized(0, 0, 2550, 3300))
  printer.write_prose(edit page, Rect.sized(300, 300, 1900, paper.line_height * line_count), seed)
  printer.write(edit page, 1200, 3140, "Page 9")
  page
}

data Form { page: Plane, lines: List<Rect> }

// Some text, and then two columns of four lines to sign on.
fn form(printer: Printer, seed: Int) -> Form {
  var rng = random.new(seed)
  var page = short_page(printer, rng.between(3, 14), seed), lines = List<Rect>()
  (margin, top) = (rng.between(270, 334), rng.between(1500, 2000))
  for left in [margin, margin + 1050] {
    printer.write(edit page, left, top - 270, "For the Buyer")
    for row, label in ["By:", "Name:", "Title:", "Date:"] {
      line = Rect.sized(left + 170, top + 200 * row, 710, 3)
      paper.paint(edit page, line, 255)
      printer.write(edit page, left, line.top - 39, label)
      lines.push(line)
    }
  }

  Form { page, lines }
}

fn waves_are_not_a_change(printer: Printer) {
  swaying = Scanner {
    sway: Wave { height: 2.0, length: 700.0, phase: 1.0 },
    surge: Wave { height: 2.0, length: 950.0 },
  }

  first = form(printer, 1).page
  expect_changes(first, swaying.scan(first), [])
  for seed in 0..draws {
    for page in [form(printer, seed).page, short_page(printer, 8 + seed % 12, seed)] {
      expect_changes(page, Scanner.wavy(seed).scan(page), [])
    }
  }
}

// These scanners put some of the rows half a pixel off in the copies that are searched.
fn rows_of_dots_are_not_a_change(printer: Printer) {
  var contents = Plane.blank(Rect.sized(0, 0, 2550, 3300))
  for i in 0..25 {
    printer.write(edit contents, 300, 300 + 90 * i, "Part {i} {".".repeat(150)} {i}")
  }

  for seed in [7, 15, 21] {
    expect_changes(contents, Scanner.wavy(seed).scan(contents), [])
  }
}

// The end of a line is easily mistaken for a wave.
fn waves_hide_no_change(printer: Printer) {
  for seed in draws..2 * draws {
    Form { page, lines } = form(printer, seed)
    (longer, shorter) = (lines[seed % 8], lines[(seed + 2) % 8])
    added = Rect.sized(longer.right, longer.top, 6, 3)
    erased = Rect.sized(shorter.right - 8, shorter.top, 8, 3)
    var sheet = copy page
    paper.paint(edit sheet, added, 255)
    paper.paint(edit sheet, erased, 0)
    end = printer.write(edit sheet, 300, 2900, ",")
    comma = Rect { left: 300, top: 2900, right: end, bottom: 2948 }
    expect_changes(page, Scanner.wavy(seed).scan(sheet), [added, erased, comma])
  }
}

fn signing_changes_nothing(printer: Printer) {
  for seed in 0..2 * draws {
    var rng = random.new(seed)
    Form { page, lines } = form(printer, seed)
    var sheet = copy page, boxes = List<Rect>(), places = List<Rect>()
    for line in lines {
      // On every third page the boxes take in the labels, so nothing outside shows how they moved.
      left = line.left - if seed % 3 == 0 { 190 } else { 15 }
      boxes.push(Rect { left, top: line.top - 139, right: line.right, bottom: line.top + 46 })
      (width, height) = (rng.between(300, 680), rng.between(50, 130))
      (x, y) = (line.left + rng.below(690 - width), line.top + rng.between(3, 30) - height)
      paper.scribble(edit sheet, Rect.sized(x, y, width, height), edit rng)
    }

    if seed >= draws {
      (longer, shorter) = (lines[seed % 8], lines[(seed + 2) % 8])
      places.push(Rect.sized(longer.right, longer.top, 6, 3))
      places.push(Rect.sized(shorter.right - 8, shorter.top, 8, 3))
      paper.paint(edit sheet, places[0], 255)
      paper.paint(edit sheet, places[1], 0)
    }

    scan = if seed % 4 == 1 { sheet } else { Scanner.wavy(seed).scan(sheet) }
    expect_changes(page, scan, places, boxes)
  }
}

// Ink at a box's edge wobbles like any other, and so lands on either side of it.
fn handwriting_may_fill_its_box(printer: Printer) {
  for seed in 0..draws {
    var rng = random.new(seed)
    Form { page, lines } = form(printer, seed)
    boxes = lines.map(line => Rect.sized(line.left, line.top - 139, line.width(), 185))
    var sheet = copy page, places = List<Rect>()
    for box in boxes { paper.scribble(edit sheet, box, edit rng) }

    // On every other page, one stroke does leave its box.
    if seed % 2 == 1 {
      box = boxes[rng.below(8)]
      stroke = Rect.sized(box.left + rng.below(700), box.top - 5, 4, 30)
      paper.paint(edit sheet, stroke, 255)
      places.push(Rect { ..box, top: stroke.top, bottom: box.top })
    }

    expect_changes(page, Scanner.wavy(seed).scan(sheet), places, boxes)
  }
}

// So little print fits its scan at a smaller scale too, where the whole page would seem to be
// there.
fn expect_cut_short(printer: Printer, number: Int, kept: Rect, scanner: Scanner) {
  var page = Plane.blank(Rect.sized(0, 0, 2550, 3300))
  printer.write(edit page, 1260, 3000, "{number}")
  sheet = Plane {
    area: Rect.sized(0, 0, kept.width(), kept.height()),
    pixels: page.crop(kept).pixels,
  }

  answer = checks.compare(page, scanner.scan(sheet))
  answer.check(answer.code == 3, "page {number} to be cut short at {kept}")
}

fn a_lone_number_hides_no_cut(printer: Printer) {
  expect_cut_short(printer, 7, Rect.sized(0, 0, 2400, 3300), Scanner {})
  for seed in 0..draws {
    var rng = random.new(seed)
    lost = rng.between(140, 260)
    kept = Rect.sized(lost * rng.below(2), 0, 2550 - lost, 3300)
    expect_cut_short(printer, 1 + seed, kept, Scanner { degrees: rng.float() - 0.5, seed })
  }
}

fn main() {
  printer = Printer.new()
  waves_are_not_a_change(printer)
  rows_of_dots_are_not_a_change(printer)
  waves_hide_no_change(printer)
  signing_changes_nothing(printer)
  handwriting_may_fill_its_box(printer)
  a_lone_number_hides_no_cut(printer)
}
