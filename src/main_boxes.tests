// Runs the command on pages with signature boxes.
import server/scenarios { CommandResult, run_command, write_file }
import /test/paper { Printer }
import ./main { changed, marked, on_machine, slip, unchanged, with_dot, write_contract, write_page }
import ./plane { Plane, Rect }

test "each signature box is reported" with scenarios {
  page = slip("Pay 3")
  on_machine(() => {
    write_page("page", page)
    write_page("signed", with_dot(page, 4))
    write_page("blank", slip(""))
    write_file("boxes", "1 70 60 50 30 Buyer\n1 10 60 50 30 Seller\n")
    expect run_command("page signed --boxes boxes") == CommandResult {
      stdout: """
        page 1: unchanged
        box "Buyer" on page 1: new ink (16 pixels)
        box "Seller" on page 1: no new ink
        {unchanged}
        """,
    }

    expect run_command("page blank --boxes boxes").stdout
      .contains("\"Buyer\" on page 1: not checked\n")
  })
}

// The box is most of the page, so ink that fills it would pass for the paper's tint.
test "ink that fills a box doesn't whiten away a pale mark outside it" with scenarios {
  var page = Plane.blank(Rect.sized(0, 0, 128, 400))
  page.paste(slip("Pay 3"))
  var sheet = copy page
  paper.paint(edit sheet, Rect.sized(60, 70, 30, 6), 115)
  paper.paint(edit sheet, Rect.sized(0, 90, 128, 310), each(u8(0), 200, 255))
  scanner = paper.Scanner { degrees: each(0.0, 180.0), resolution: each(1.0, 2.0), ink: 255.0 }
  on_machine(() => {
    write_page("page", page)
    write_page("scan", scanner.scan(sheet))
    write_file("boxes", "1 0 90 128 310 By\n")
    result = run_command("page scan --boxes boxes")
    expect result.exit_code == 1
    expect result.stdout.starts_with("page 1: 1 change\nchange 1: page 1, added, ")
    expect result.stdout.contains(" in 30x6 at 60,70\n")
  })
}

// Just over a quarter of the page is white, and the signature would make that just under.
test "a signature on a shaded form doesn't hide a pale mark" with scenarios {
  var page = Plane.blank(Rect.sized(0, 0, 128, 200))
  paper.paint(edit page, Rect.sized(0, 0, 128, 147), 50)
  Printer.new().write(edit page, 10, 4, "Pay 3")
  var scan = copy page
  paper.paint(edit scan, Rect.sized(90, 170, 30, 6), 95)
  paper.sign(edit scan, Rect.sized(10, 155, 60, 40))
  if each(false, true) { scan.pixels.reverse() }
  on_machine(() => {
    write_page("page", page)
    write_page("scan", scan)
    write_file("boxes", "1 10 155 60 40 By\n")
    expect run_command("page scan --boxes boxes").stdout
      .starts_with("page 1: 1 change\nchange 1: page 1, added, 176 pixels in 30x6 at 90,170\n")
  })
}

// Checks a scan of a form with two lines to sign on. A form is named for the width of its boxes.
fn check_form(box_width: Int, scan: Str) -> CommandResult {
  write_file("boxes", "1 64 54 {box_width} 54 By\n1 64 114 {box_width} 54 Name\n")
  run_command("form-{box_width}.png {scan}.png --boxes boxes")
}

test "an honestly signed form is unchanged" with scenarios {
  (box_width, scan) = each((153, "signed"), (150, "signed-skewed"))
  on_machine(() => {
    result = check_form(box_width, scan)
    expect result.exit_code == 0 and result.stdout.count(": new ink") == 2
  })
}

const lengthened = "page 1: 1 change\nchange 1: page 1, added, 10 pixels in 5x2 at 205,156\n"

test "a lengthened line is reported" with scenarios {
  on_machine(() => {
    result = check_form(140, "lengthened")
    boxes = "box \"By\" on page 1: no new ink\nbox \"Name\" on page 1: no new ink\n"
    expect result == CommandResult { exit_code: 1, stdout: "{lengthened}{boxes}{changed}" }
  })
}

test "signing doesn't hide a lengthened line" with scenarios {
  on_machine(() => {
    result = check_form(140, "lengthened-signed")
    expect result.exit_code == 1 and result.stdout.starts_with(lengthened)
  })
}

test "the erased end of a signed line is the only change" with scenarios {
  on_machine(() => {
    result = check_form(153, "erased-signed")
    expect result.exit_code == 1
    expect result.stdout.starts_with("page 1: 1 change\nchange 1: page 1, removed, ")
    expect result.stdout.contains("x2 at 204,96\n")
  })
}

test "signatures on a blank sheet can't be aligned" with scenarios {
  on_machine(() => {
    result = check_form(153, "signatures-only")
    expect result == CommandResult {
      exit_code: 3,
      stdout: """
        page 1: can't be aligned, so it wasn't compared
        box "By" on page 1: not checked
        box "Name" on page 1: not checked
        NOT VERIFIED: a page couldn't be aligned

        """,
    }
  })
}

test "a blot in the box that holds all of a page's print isn't taken for that page" with scenarios {
  var blot = slip("")
  paper.paint(edit blot, Rect.sized(0, 0, 128, 60), 255)
  on_machine(() => {
    write_page("page", slip("Pay 3"))
    write_page("blot", blot)
    write_file("boxes", "1 0 0 128 60 By\n")
    expect run_command("page blot --boxes boxes").exit_code == 3
  })
}

test "an untouched frame is no change, and isn't new ink in its box" with scenarios {
  set_time_limit(120s)
  (name, ink) = each(("frame-empty", "no new ink"), ("frame-signed", "new ink"))
  on_machine(() => {
    write_file("boxes", "1 60 370 240 60 Buyer\n")
    result = run_command("{name}.png {name}-scan.png --boxes boxes")
    expect result.exit_code == 0 and result.stdout.contains("on page 1: {ink}")
  })
}

test "where the text is exactly in place, a frame that was moved into its box is a change"
    with scenarios {
  set_time_limit(120s)
  var page = Plane.blank(Rect.sized(0, 0, 200, 300))
  Printer.new().write(edit page, 8, 10, "Pay 3,500")
  var sheet = copy page
  (box, gap) = (Rect.sized(20, 210, 160, 50), each(0, 3))
  paper.paint(edit page, box.grown(gap + 2), 255)
  paper.paint(edit page, box.grown(gap), 0)
  paper.paint(edit sheet, box.grown(gap + 2).moved(0, 4), 255)
  paper.paint(edit sheet, box.grown(gap).moved(0, 4), 0)
  on_machine(() => {
    write_page("page", page)
    write_page("scan", sheet)
    write_file("boxes", "1 20 210 160 50 Buyer\n")
    expect run_command("page scan --boxes boxes").exit_code == 1
  })
}

test "a signature in a yellow box is new ink" with scenarios {
  set_time_limit(120s)
  on_machine(() => {
    write_file("boxes", "1 50 300 120 50 Buyer\n")
    expect run_command("yellow-box.png yellow-box-signed.png --boxes boxes") == CommandResult {
      stdout: "page 1: unchanged\nbox \"Buyer\" on page 1: new ink (120 pixels)\n{unchanged}",
    }
  })
}

test "a box that isn't on an approved page is refused" with scenarios {
  (line, message) = each(
    ("1 70 60 50 Buyer", "boxes:1: expected PAGE LEFT TOP WIDTH HEIGHT NAME"),
    ("2 70 60 50 30 Buyer", `the box "Buyer" is on page 2, which wasn't approved`),
    ("1 70 60 59 30 Buyer", `the box "Buyer" goes beyond the edge of page 1`),
  )

  on_machine(() => {
    write_page("page", slip("Pay 3"))
    write_file("boxes", line)
    expect run_command("page page --boxes boxes")
      == CommandResult { exit_code: 2, stderr: "pagecheck: {message}\n" }
  })
}

test "a sheet gets the same changes and new ink as when it's compared with its page alone"
    with scenarios {
  set_time_limit(120s)
  (width, scan) = each((140, "lengthened-signed"), (153, "erased-signed"), (150, "signed-skewed"))
  on_machine(() => {
    alone = check_form(width, scan)
    found = run_command("form-{width}.png {scan}.png --boxes boxes --any-order")
    name = "sheet \"{scan}.png\""
    expect found.stdout.replace(", {name}", "").replace(" on {name}", "") == alone.stdout
    expect found.exit_code == alone.exit_code
  })
}

test "a box that's one pixel too far to the right is refused" with scenarios {
  on_machine(() => {
    write_file("boxes", "1 151 250 90 50 Buyer\n")
    expect run_command("part-1.png part-1.png --boxes boxes") == CommandResult {
      exit_code: 2,
      stderr: "pagecheck: the box \"Buyer\" goes beyond the edge of page 1\n",
    }
  })
}

test "boxes are listed in their file's order, after the changes of all pages" with scenarios {
  set_time_limit(120s)
  on_machine(() => {
    write_contract("part-1 part-2", "")
    write_page("signed/1", marked("part-1", [(150, 210, 10, 4)]))
    write_page("signed/2", marked("part-2", [(30, 210, 8, 5), (40, 270, 30, 4), (150, 210, 12, 6)]))
    write_page("signed/3", marked("part-3"))
    write_file(
      "boxes",
      """
        # last page first
        2 20 250 90 50 Buyer

        1 20 250 90 50 Initials
        2 130 250 90 50 The Seller

        """,
    )

    expect run_command("approved signed --boxes boxes") == CommandResult {
      exit_code: 1,
      stdout: """
        page 1: 1 change
        page 2: 2 changes
        page 3: in the scan, but not approved
        change 1: page 2, added, 72 pixels in 12x6 at 150,210
        change 2: page 1, added, 40 pixels in 10x4 at 150,210
        change 3: page 2, added, 40 pixels in 8x5 at 30,210
        box "Buyer" on page 2: new ink (120 pixels)
        box "Initials" on page 1: no new ink
        box "The Seller" on page 2: no new ink
        {changed}
        """,
    }
  })
}

test "ink where two boxes overlap counts for both, and what's erased in one is a change"
    with scenarios {
  set_time_limit(120s)
  on_machine(() => {
    write_page("page", marked("part-1", [(40, 280, 12, 6)]))
    write_page("scan", marked("part-1", [(105, 255, 20, 4), (170, 285, 10, 4)]))
    write_file("boxes", "1 20 240 120 60 Buyer\n1 100 240 120 60 Witness\n")
    expect run_command("page scan --boxes boxes") == CommandResult {
      exit_code: 1,
      stdout: """
        page 1: 1 change
        change 1: page 1, removed, 72 pixels in 12x6 at 40,280
        box "Buyer" on page 1: new ink (80 pixels)
        box "Witness" on page 1: new ink (120 pixels)
        {changed}
        """,
    }
  })
}
