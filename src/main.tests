// These tests run the real main on a simulated machine.
import codec
import file_details
import server/scenarios { CommandResult, read_file, read_file_bytes, run_command, write_file }
import /test/paper { Printer }
import ./plane { Plane }

fn slip(text: Str) -> Plane {
  var page = Plane.blank(Rect.sized(0, 0, 128, 96))
  Printer.new().write(edit page, 10, 4, text)
  page
}

fn with_dot(take page: Plane, side: Size) -> Plane {
  paper.paint(edit page, Rect.sized(90, 70, side, side), 255)
  page
}

// Most of these came with tickets and bug reports.
const pictures = embed "../test/pictures/"

fn picture_file(name: Str) -> [u8] {
  (pictures.first_where(file => file.0 == "{name}.png") else panic("no such picture")).1
}

// The machine's disk starts with each of the pictures, under its own name.
fn on_machine<E>(scene: fn() fails E) {
  scenarios.run(main, autostart: false, () => {
    for (name, file) in pictures { write_file(name, file) }
    scene()
  })
}

fn write_page(path: Str, page: Plane) { write_file(path, paper.to_pgm(page)) }

// Copies the named pictures to approved/, where they're numbered, and to signed/, where they're
// lettered.
fn write_contract(pages: Str, sheets: Str) {
  for i, name in pages.words().list() { write_file("approved/{i + 1}.png", picture_file(name)) }
  for i, name in sheets.words().list() {
    write_file("signed/{Char(u8('a' + i))}.png", picture_file(name))
  }
}

const unchanged = "UNCHANGED: no changes were found\n"
const changed = "CHANGED: the scan differs from what was approved\n"

test "each verdict has its words and its exit code" with scenarios {
  page = slip("Pay 3")
  on_machine(() => {
    write_page("page", page)
    write_page("dotted", with_dot(page, 4))
    write_page("blank", slip(""))
    expect run_command("page page") == CommandResult { stdout: "page 1: unchanged\n{unchanged}" }
    expect run_command("page dotted") == CommandResult {
      exit_code: 1,
      stdout: "page 1: 1 change\nchange 1: page 1, added, 16 pixels in 4x4 at 90,70\n{changed}",
    }

    expect run_command("dotted page").stdout
      .contains("change 1: page 1, removed, 16 pixels in 4x4 at 90,70\n")
    expect run_command("page blank") == CommandResult {
      exit_code: 3,
      stdout: "page 1: can't be aligned, so it wasn't compared\nNOT VERIFIED: a page couldn't be aligned\n",
    }
  })
}

// The patch is too faint to align by, so the page passes only if it's whitened just as its scan is.
test "a faint page of any tint is identical to itself" with scenarios {
  on_machine(() => {
    write_file("boxes", "1 0 0 30 30 By\n")
    for tint in [0, 1, 20, 40, 60, 79, 80, 81, 120, 245] {
      var page = Plane.blank(Rect.sized(0, 0, 70, 50))
      paper.paint(edit page, page.area, u8(tint))
      paper.paint(edit page, Rect.sized(20, 20, 20, 20), u8(tint + 10))
      write_page("page", page)
      expect run_command("page page") == CommandResult { stdout: "page 1: unchanged\n{unchanged}" }
      expect run_command("page page --boxes boxes --tolerance 0 --speck 0").stdout
        == "page 1: unchanged\nbox \"By\" on page 1: no new ink\n{unchanged}"
    }
  })
}

// The dot makes the program align and compare the pictures, where it could otherwise skip that.
test "where one dot is all that differs, nothing else is even a speck" with scenarios {
  tint = each(u8(0), 45, 80)
  var page = slip("Pay 3")
  for edit pixel in page.pixels { pixel = max(pixel, tint) }
  on_machine(() => {
    write_page("page", page)
    write_page("dotted", with_dot(page, 4))
    expect run_command("page dotted --tolerance 0 --speck 0").stdout
      == "page 1: 1 change\nchange 1: page 1, added, 16 pixels in 4x4 at 90,70\n{changed}"
  })
}

test "the options set what's ignored" with scenarios {
  page = slip("Pay 3")
  on_machine(() => {
    write_page("page", page)
    write_page("small", with_dot(page, 4))
    write_page("large", with_dot(page, 7))
    expect run_command("page small --speck 16")
      == CommandResult { stdout: "page 1: unchanged (1 speck ignored)\n{unchanged}" }
    expect run_command("small large").exit_code == 1
    expect run_command("small large --tolerance 5").exit_code == 0
    expect run_command("small large --tolerance 17").exit_code == 2
  })
}

test "a file that can't be read gives no verdict" with scenarios {
  on_machine(() => {
    write_page("page", slip("Pay 3"))
    write_file("scan.pdf", "%PDF-1.7")
    expect run_command("page scan.pdf") == CommandResult {
      exit_code: 2,
      stderr: "pagecheck: scan.pdf: it isn't a PNG file, or a binary PBM, PGM or PPM file\n",
    }

    expect run_command("page nothing")
      == CommandResult { exit_code: 2, stderr: "pagecheck: nothing: no such file or folder\n" }
  })
}

test "each signature box is reported" with scenarios {
  page = slip("Pay 3")
  on_machine(() => {
    write_page("page", page)
    write_page("signed", with_dot(page, 4))
    write_page("blank", slip(""))
    write_file("boxes", "1 70 60 50 30 Buyer\n1 10 60 50 30 Seller\n")
    expect run_command("page signed --boxes boxes") == CommandResult {
      stdout: """
        page 1: unchanged
        box "Buyer" on page 1: new ink (16 pixels)
        box "Seller" on page 1: no new ink
        {unchanged}
        """,
    }

    expect run_command("page blank --boxes boxes").stdout
      .contains("\"Buyer\" on page 1: not checked\n")
  })
}

// The box is most of the page, so ink that fills it would pass for the paper's tint.
test "ink that fills a box doesn't whiten away a pale mark outside it" with scenarios {
  var page = Plane.blank(Rect.sized(0, 0, 128, 400))
  page.paste(slip("Pay 3"))
  var sheet = copy page
  paper.paint(edit sheet, Rect.sized(60, 70, 30, 6), 115)
  paper.paint(edit sheet, Rect.sized(0, 90, 128, 310), each(u8(0), 200, 255))
  scanner = paper.Scanner { degrees: each(0.0, 180.0), resolution: each(1.0, 2.0), ink: 255.0 }
  on_machine(() => {
    write_page("page", page)
    write_page("scan", scanner.scan(sheet))
    write_file("boxes", "1 0 90 128 310 By\n")
    result = run_command("page scan --boxes boxes")
    expect result.exit_code == 1
    expect result.stdout.starts_with("page 1: 1 change\nchange 1: page 1, added, ")
    expect result.stdout.contains(" in 30x6 at 60,70\n")
  })
}

// Just over a quarter of the page is white, and the signature would make that just under.
test "a signature on a shaded form doesn't hide a pale mark" with scenarios {
  var page = Plane.blank(Rect.sized(0, 0, 128, 200))
  paper.paint(edit page, Rect.sized(0, 0, 128, 147), 50)
  Printer.new().write(edit page, 10, 4, "Pay 3")
  var scan = copy page
  paper.paint(edit scan, Rect.sized(90, 170, 30, 6), 95)
  paper.sign(edit scan, Rect.sized(10, 155, 60, 40))
  if each(false, true) { scan.pixels.reverse() }
  on_machine(() => {
    write_page("page", page)
    write_page("scan", scan)
    write_file("boxes", "1 10 155 60 40 By\n")
    expect run_command("page scan --boxes boxes").stdout
      .starts_with("page 1: 1 change\nchange 1: page 1, added, 176 pixels in 30x6 at 90,170\n")
  })
}

// Checks a scan of a form with two lines to sign on. A form is named for the width of its boxes.
fn check_form(box_width: Int, scan: Str) -> CommandResult {
  write_file("boxes", "1 64 54 {box_width} 54 By\n1 64 114 {box_width} 54 Name\n")
  run_command("form-{box_width}.png {scan}.png --boxes boxes")
}

test "an honestly signed form is unchanged" with scenarios {
  (box_width, scan) = each((153, "signed"), (150, "signed-skewed"))
  on_machine(() => {
    result = check_form(box_width, scan)
    expect result.exit_code == 0 and result.stdout.count(": new ink") == 2
  })
}

const lengthened = "page 1: 1 change\nchange 1: page 1, added, 10 pixels in 5x2 at 205,156\n"

test "a lengthened line is reported" with scenarios {
  on_machine(() => {
    result = check_form(140, "lengthened")
    boxes = "box \"By\" on page 1: no new ink\nbox \"Name\" on page 1: no new ink\n"
    expect result == CommandResult { exit_code: 1, stdout: "{lengthened}{boxes}{changed}" }
  })
}

test "signing doesn't hide a lengthened line" with scenarios {
  on_machine(() => {
    result = check_form(140, "lengthened-signed")
    expect result.exit_code == 1 and result.stdout.starts_with(lengthened)
  })
}

test "the erased end of a signed line is the only change" with scenarios {
  on_machine(() => {
    result = check_form(153, "erased-signed")
    expect result.exit_code == 1
    expect result.stdout.starts_with("page 1: 1 change\nchange 1: page 1, removed, ")
    expect result.stdout.contains("x2 at 204,96\n")
  })
}

test "signatures on a blank sheet can't be aligned" with scenarios {
  on_machine(() => {
    result = check_form(153, "signatures-only")
    expect result == CommandResult {
      exit_code: 3,
      stdout: """
        page 1: can't be aligned, so it wasn't compared
        box "By" on page 1: not checked
        box "Name" on page 1: not checked
        NOT VERIFIED: a page couldn't be aligned

        """,
    }
  })
}

test "a blot in the box that holds all of a page's print isn't taken for that page" with scenarios {
  var blot = slip("")
  paper.paint(edit blot, Rect.sized(0, 0, 128, 60), 255)
  on_machine(() => {
    write_page("page", slip("Pay 3"))
    write_page("blot", blot)
    write_file("boxes", "1 0 0 128 60 By\n")
    expect run_command("page blot --boxes boxes").exit_code == 3
  })
}

test "an untouched schedule of like rows is unchanged" with scenarios {
  set_time_limit(120s)
  on_machine(() => {
    expect run_command("schedule.png schedule-scan.png")
      == CommandResult { stdout: "page 1: unchanged\n{unchanged}" }
  })
}

test "an untouched frame is no change, and isn't new ink in its box" with scenarios {
  set_time_limit(120s)
  (name, ink) = each(("frame-empty", "no new ink"), ("frame-signed", "new ink"))
  on_machine(() => {
    write_file("boxes", "1 60 370 240 60 Buyer\n")
    result = run_command("{name}.png {name}-scan.png --boxes boxes")
    expect result.exit_code == 0 and result.stdout.contains("on page 1: {ink}")
  })
}

test "where the text is exactly in place, a frame that was moved into its box is a change"
    with scenarios {
  set_time_limit(120s)
  var page = Plane.blank(Rect.sized(0, 0, 200, 300))
  Printer.new().write(edit page, 8, 10, "Pay 3,500")
  var sheet = copy page
  (box, gap) = (Rect.sized(20, 210, 160, 50), each(0, 3))
  paper.paint(edit page, box.grown(gap + 2), 255)
  paper.paint(edit page, box.grown(gap), 0)
  paper.paint(edit sheet, box.grown(gap + 2).moved(0, 4), 255)
  paper.paint(edit sheet, box.grown(gap).moved(0, 4), 0)
  on_machine(() => {
    write_page("page", page)
    write_page("scan", sheet)
    write_file("boxes", "1 20 210 160 50 Buyer\n")
    expect run_command("page scan --boxes boxes").exit_code == 1
  })
}

test "print on a highlight can't be altered unseen" with scenarios {
  set_time_limit(120s)
  on_machine(() => {
    expect run_command("highlight.png highlight-altered.png") == CommandResult {
      exit_code: 1,
      stdout: """
        page 1: 2 changes
        change 1: page 1, removed, 72 pixels in 12x6 at 60,300
        change 2: page 1, added, 40 pixels in 10x4 at 160,303
        {changed}
        """,
    }
  })
}

test "a signature in a yellow box is new ink" with scenarios {
  set_time_limit(120s)
  on_machine(() => {
    write_file("boxes", "1 50 300 120 50 Buyer\n")
    expect run_command("yellow-box.png yellow-box-signed.png --boxes boxes") == CommandResult {
      stdout: "page 1: unchanged\nbox \"Buyer\" on page 1: new ink (120 pixels)\n{unchanged}",
    }
  })
}

test "a gray scan of a page with colors is unchanged" with scenarios {
  set_time_limit(120s)
  on_machine(() => {
    expect run_command("colors.png colors-gray.png")
      == CommandResult { stdout: "page 1: unchanged\n{unchanged}" }
  })
}

test "a white digit that's erased from a gray band is a change" with scenarios {
  set_time_limit(120s)
  on_machine(() => {
    expect run_command("band.png band-erased.png --tolerance 2 --speck 4").exit_code == 1
  })
}

test "on a page that's just over 1,700 pixels wide, 4 pixels are a speck" with scenarios {
  set_time_limit(120s)
  on_machine(() => {
    expect run_command("wide.png wide-dusty.png")
      == CommandResult { stdout: "page 1: unchanged (1 speck ignored)\n{unchanged}" }
  })
}

test "a page with white space around it is unchanged" with scenarios {
  set_time_limit(120s)
  on_machine(() => {
    expect run_command("prose.png prose-on-glass.png")
      == CommandResult { stdout: "page 1: unchanged\n{unchanged}" }
  })
}

const cut_page = "page 1: cut short, no changes in the rest"
const cut_short = "NOT VERIFIED: a scan was cut short\n"

// A scan of "clause" is named for its height.
test "a scan that's cut short isn't verified, unless little is missing" with scenarios {
  set_time_limit(120s)
  on_machine(() => {
    for scan in ["clause-296", "clause-280-turned"] {
      expect run_command("clause.png {scan}.png")
        == CommandResult { exit_code: 3, stdout: "{cut_page}\n{cut_short}" }
    }

    expect run_command("clause.png clause-310.png")
      == CommandResult { stdout: "page 1: unchanged\n{unchanged}" }
  })
}

test "a scan that's cut short is still compared, and a box that it cuts isn't checked"
    with scenarios {
  set_time_limit(120s)
  on_machine(() => {
    write_file("boxes", "1 20 220 90 30 Buyer\n1 130 255 90 40 Seller\n")
    expect run_command("clause.png clause-270-marked.png --boxes boxes") == CommandResult {
      exit_code: 1,
      stdout: """
        page 1: cut short, 1 change
        change 1: page 1, added, 40 pixels in 10x4 at 150,200
        box "Buyer" on page 1: no new ink
        box "Seller" on page 1: not checked
        {changed}
        """,
    }
  })
}

test "a box that's cut can have new ink, and the report says that the scan is short"
    with scenarios {
  set_time_limit(120s)
  on_machine(() => {
    write_file("boxes", "1 130 190 90 100 Buyer\n")
    command = "clause.png clause-270-marked.png --report out.html"
    expect run_command("{command} --boxes boxes").stdout
      == "{cut_page}\nbox \"Buyer\" on page 1: new ink (40 pixels)\n{cut_short}"
    expect run_command("{command} --speck 40").stdout == "{cut_page} (1 speck ignored)\n{cut_short}"
    html = read_file("out.html") else panic("no report")
    expect html.contains(">NOT VERIFIED: a scan was cut short</h1>")
    expect html.contains("<li>cut short, no changes in the rest (1 speck ignored)</li>")
  })
}

test "a page that can't be aligned outranks one that's cut short" with scenarios {
  set_time_limit(120s)
  on_machine(() => {
    write_contract("clause other", "clause-280 blank")
    expect run_command("approved signed") == CommandResult {
      exit_code: 3,
      stdout: """
        {cut_page}
        page 2: can't be aligned, so it wasn't compared
        NOT VERIFIED: a page couldn't be aligned

        """,
    }
  })
}

test "a box that isn't on an approved page is refused" with scenarios {
  (line, message) = each(
    ("1 70 60 50 Buyer", "boxes:1: expected PAGE LEFT TOP WIDTH HEIGHT NAME"),
    ("2 70 60 50 30 Buyer", `the box "Buyer" is on page 2, which wasn't approved`),
    ("1 70 60 59 30 Buyer", `the box "Buyer" goes beyond the edge of page 1`),
  )

  on_machine(() => {
    write_page("page", slip("Pay 3"))
    write_file("boxes", line)
    expect run_command("page page --boxes boxes")
      == CommandResult { exit_code: 2, stderr: "pagecheck: {message}\n" }
  })
}

test "folders are paired in order, and a page that has no partner is a change" with scenarios {
  (first, second) = (slip("Pay 3"), slip("By Al"))
  on_machine(() => {
    write_page("approved/a.pgm", first)
    write_page("approved/b.pgm", second)
    write_page("whole/9.pgm", first)
    write_page("whole/10.pgm", second)
    write_page("swapped/1.pgm", second)
    write_page("swapped/2.pgm", first)
    write_page("short/1.pgm", first)
    expect run_command("approved whole")
      == CommandResult { stdout: "page 1: unchanged\npage 2: unchanged\n{unchanged}" }
    expect run_command("approved swapped").exit_code == 3
    expect run_command("approved short") == CommandResult {
      exit_code: 1,
      stdout: "page 1: unchanged\npage 2: missing from the scan\n{changed}",
    }

    expect run_command("short whole") == CommandResult {
      exit_code: 1,
      stdout: "page 1: unchanged\npage 2: in the scan, but not approved\n{changed}",
    }
  })
}

// The pages go past 9, and no two have the same print, the same change or the same signature.
test "each page of a long contract gets its own change, box and crops" with scenarios {
  set_time_limit(120s)
  on_machine(() => {
    var box_list = "", page_lines = "", changes = List<Text>(), signatures = List<Text>()
    for number in 1..=12 {
      page = slip("Pay {number}")
      var scan = copy page
      paper.paint(edit scan, Rect.sized(90, 70, number + 1, 4), 255)
      paper.paint(edit scan, Rect.sized(4 * number, 70, 4, number + 1), 255)
      write_page("approved/{number}", page)
      write_page("scans/{number}", scan)
      box_list.add("{number} {4 * number} 65 4 25 By\n")
      page_lines.add("page {number}: 1 change\n")
      changes.insert(0, "page {number}, added, {4 * number + 4} pixels in {number + 1}x4 at 90,70")
      signatures.push("on page {number}: new ink ({4 * number + 4} pixels)")
    }

    var expected = page_lines
    for index, change in changes { expected.add("change {index + 1}: {change}\n") }
    for signature in signatures { expected.add("box \"By\" {signature}\n") }
    write_file("boxes", box_list)
    expect run_command("approved scans --boxes boxes --report out.html")
      == CommandResult { exit_code: 1, stdout: expected + changed }

    html = read_file("out.html") else panic("no report")
    crops = (changes + signatures).filter_map(line => html.cut_text("{line}<img").1?.cut('>').0)
    expect Set.of(crops.map(crop => copy crop)).size == 24
  })
}

test "folders with no pages aren't called unchanged" with scenarios {
  on_machine(() => {
    write_page("empty/.hidden", slip(""))
    expect run_command("empty empty")
      == CommandResult { exit_code: 2, stderr: "pagecheck: empty: the folder has no pages\n" }
  })
}

test "the report has a crop for each change, largest first, and for each box" with scenarios {
  page = slip("Pay 3")
  var scan = with_dot(page, 4)
  paper.paint(edit scan, Rect.sized(10, 70, 6, 6), 255)
  on_machine(() => {
    write_page("page", page)
    write_page("scan", scan)
    write_file("boxes", "1 40 60 30 30 <Buyer>\n")
    expect run_command("page scan --boxes boxes --report out.html").exit_code == 1
    html = read_file("out.html") else panic("no report")
    expect html.contains(`<h1 class="changed">CHANGED`)
    expect html.count(`<img src="data:image/png;base64,`) == 3
    (before, some(after)) = html.cut_text("added, 16 pixels") else panic("a change is missing")
    expect before.contains("added, 36 pixels") and after.contains("&lt;Buyer&gt;")
  })
}

test "the report never replaces an input, or becomes a page" with scenarios {
  page = slip("Pay 3")
  on_machine(() => {
    write_page("page", page)
    write_page("scans/1", page)
    write_file("boxes", "")
    target = each("page", "./boxes", "scans/1", "scans/out.html")
    before = read_file_bytes(target)
    result = run_command("page scans --boxes boxes --report {target}")
    expect result.exit_code == 2 and result.stderr.contains("the report can't replace")
    expect read_file_bytes(target) == before
  })
}

test "the report doesn't become a page through a link" with scenarios {
  page = slip("Pay 3")
  on_machine(() => {
    write_page("pages/1", page)
    write_page("scans/1", page)
    write_page("filed/1", page)
    folder = each("pages", "scans", "filed")
    file_details.make_symlink(system.any_path("{folder}/out.html"), "link")
    file_details.make_symlink("../link", "filed/chain")
    result = run_command("pages scans --report {each("link", "filed/chain")}")
    if folder == "filed" {
      expect result.exit_code == 0 and read_file("filed/out.html") is not none
    } else {
      expect result == run_command("pages scans --report {folder}/out.html")
      expect result.exit_code == 2 and read_file("{folder}/out.html") is none
    }
  })
}

test "a report that can't be saved is an error" with scenarios {
  on_machine(() => {
    write_page("page", slip("Pay 3"))
    result = run_command("page page --report nowhere/out.html")
    expect result.exit_code == 2 and result.stdout == ""
  })
}

const any_order = "approved signed --any-order"

// These boxes are on the picture "second".
const buyer_box = "2 20 250 90 50 Buyer\n"
const both_boxes = "2 20 250 90 50 Buyer\n2 130 250 90 50 Seller\n"

test "shuffled sheets with blank backs are unchanged" with scenarios {
  set_time_limit(120s)
  on_machine(() => {
    write_contract("first second third", "third blank first-turned blank-dusty second")
    expect run_command(any_order) == CommandResult {
      stdout: """
        page 1, sheet "c.png": unchanged
        page 2, sheet "e.png": unchanged
        page 3, sheet "a.png": unchanged
        sheet "b.png": blank
        sheet "d.png": blank
        the sheets are out of order
        UNCHANGED: no changes were found

        """,
    }
  })
}

test "pages after a missing one are still compared" with scenarios {
  set_time_limit(120s)
  on_machine(() => {
    write_contract("first second third-barred", "first third-altered")
    write_file("boxes", buyer_box)
    expect run_command("{any_order} --boxes boxes") == CommandResult {
      exit_code: 1,
      stdout: """
        page 1, sheet "a.png": unchanged
        page 2: not found in the scan
        page 3, sheet "b.png": 2 changes
        change 1: page 3, sheet "b.png", removed, 72 pixels in 12x6 at 30,210
        change 2: page 3, sheet "b.png", added, 40 pixels in 10x4 at 150,220
        box "Buyer" on page 2: not checked
        CHANGED: the scan differs from what was approved

        """,
    }
  })
}

test "each party may sign its own copy of a page" with scenarios {
  set_time_limit(120s)
  on_machine(() => {
    write_contract("first second", "first second-buyer-dotted second-seller")
    write_file("boxes", both_boxes)
    expect run_command("{any_order} --boxes boxes") == CommandResult {
      stdout: """
        page 1, sheet "a.png": unchanged
        page 2, sheet "b.png": unchanged
        page 2, sheet "c.png": unchanged
        box "Buyer" on page 2: new ink (120 pixels) on sheet "b.png"
        box "Seller" on page 2: new ink (160 pixels) on sheet "c.png"
        UNCHANGED: no changes were found

        """,
    }
  })
}

test "a clean copy of a page doesn't excuse an altered one" with scenarios {
  set_time_limit(120s)
  on_machine(() => {
    write_contract("first second", "first second-buyer second-buyer-altered")
    write_file("boxes", both_boxes)
    expect run_command("{any_order} --boxes boxes") == CommandResult {
      exit_code: 1,
      stdout: """
        page 1, sheet "a.png": unchanged
        page 2, sheet "b.png": unchanged
        page 2, sheet "c.png": 1 change
        change 1: page 2, sheet "c.png", added, 40 pixels in 10x4 at 150,220
        box "Buyer" on page 2: new ink (120 pixels) on sheet "b.png"
        box "Seller" on page 2: no new ink
        CHANGED: the scan differs from what was approved

        """,
    }
  })
}

test "a mark on a blank back is a change" with scenarios {
  set_time_limit(120s)
  on_machine(() => {
    write_contract("first second", "first marked second blank")
    expect run_command(any_order) == CommandResult {
      exit_code: 1,
      stdout: """
        page 1, sheet "a.png": unchanged
        page 2, sheet "c.png": unchanged
        sheet "b.png": matches no approved page
        sheet "d.png": blank
        CHANGED: the scan differs from what was approved

        """,
    }
  })
}

test "a sheet that matches nothing may be a poor scan of the page that wasn't found"
    with scenarios {
  set_time_limit(120s)
  on_machine(() => {
    write_contract("first second blank", "blank first foreign blank")
    expect run_command(any_order) == CommandResult {
      exit_code: 3,
      stdout: """
        page 1, sheet "b.png": unchanged
        page 2: not found in the scan
        page 3, sheet "a.png": unchanged
        sheet "c.png": matches no approved page
        sheet "d.png": blank
        NOT VERIFIED: a page couldn't be aligned

        """,
    }
  })
}

test "a sheet goes to the likest page, and like sheets fill like pages" with scenarios {
  set_time_limit(120s)
  on_machine(() => {
    write_contract("left right left", "right-altered left left")
    expect run_command(any_order) == CommandResult {
      exit_code: 1,
      stdout: """
        page 1, sheet "b.png": unchanged
        page 2, sheet "a.png": 1 change
        page 3, sheet "c.png": unchanged
        the sheets are out of order
        change 1: page 2, sheet "a.png", added, 40 pixels in 10x4 at 100,240
        CHANGED: the scan differs from what was approved

        """,
    }
  })
}

test "a copy that's cut short leaves its page unverified" with scenarios {
  set_time_limit(120s)
  on_machine(() => {
    write_contract("first second", "first second-buyer second-short")
    write_file("boxes", both_boxes)
    expect run_command("{any_order} --boxes boxes") == CommandResult {
      exit_code: 3,
      stdout: """
        page 1, sheet "a.png": unchanged
        page 2, sheet "b.png": unchanged
        page 2, sheet "c.png": cut short, no changes in the rest
        box "Buyer" on page 2: new ink (120 pixels) on sheet "b.png"
        box "Seller" on page 2: not checked
        NOT VERIFIED: a scan was cut short

        """,
    }
  })
}

test "a blank page takes a sheet that's only signed, and no other that's marked" with scenarios {
  set_time_limit(120s)
  on_machine(() => {
    write_contract("blank blank", "blank marked")
    expect run_command(any_order).stdout == """
      page 1, sheet "a.png": unchanged
      page 2: not found in the scan
      sheet "b.png": matches no approved page
      NOT VERIFIED: a page couldn't be aligned

      """

    write_file("boxes", "1 140 210 40 30 By\n")
    expect run_command("{any_order} --boxes boxes").stdout == """
      page 1, sheet "b.png": unchanged
      page 2, sheet "a.png": unchanged
      box "By" on page 1: new ink (40 pixels) on sheet "b.png"
      {unchanged}
      """
  })
}

test "a page with only a speck is blank, as its copy is" with scenarios {
  set_time_limit(120s)
  on_machine(() => {
    write_contract("blank-dusty", "blank-dusty")
    expect run_command("approved/1.png signed/a.png --any-order")
      == CommandResult { stdout: "page 1, sheet \"a.png\": unchanged\n{unchanged}" }
  })
}

test "any file that can't be read is an error, even if no page needs it" with scenarios {
  set_time_limit(120s)
  on_machine(() => {
    write_contract("first", "first")
    path = each("approved/2.png", "signed/b.png")
    write_file(path, picture_file("blank")[..100])
    expect run_command(any_order)
      == CommandResult { exit_code: 2, stderr: "pagecheck: {path}: it's cut short\n" }
  })
}

test "a box that's beyond its page is refused, even if the page isn't found" with scenarios {
  set_time_limit(120s)
  on_machine(() => {
    write_contract("first second", "first")
    write_file("boxes", "2 200 250 90 50 By\n")
    expect run_command("{any_order} --boxes boxes").exit_code == 2
  })
}

// Returns the first picture that comes after some words in a report.
fn picture_after(html: Str, words: Str) -> Plane {
  rest = html.cut_text("{words}<img src=\"data:image/png;base64,").1 else panic("no such picture")
  png.decode(codec.from_base64(rest.cut('"').0) else panic("not base 64"))
}

test "the report says the same of a pile, and shows what wasn't matched" with scenarios {
  set_time_limit(480s)
  on_machine(() => {
    write_contract("first second third", "second-buyer second-buyer-altered foreign blank first")
    write_file("boxes", both_boxes)
    result = run_command("{any_order} --boxes boxes --report out.html")
    html = (read_file("out.html") else panic("no report")).replace("&quot;", "\"")
    expect result.exit_code == 1 and result.stdout.lines().size == 11
    for line in result.stdout.lines() {
      expect html.contains(line.trim_prefix("change 1: ").trim_prefix("box "))
    }

    captions = html.split_text("<figcaption>sheet \"").map(rest => rest.cut('"').0)
    expect captions[1..] == ["b.png", "a.png", "a.png", "b.png"] and html.count("<img") == 6
    for (words, name) in [("not found in the scan", "third"), ("no approved page", "foreign")] {
      expect picture_after(html, words)
        == png.decode(crop.miniature(png.decode(picture_file(name))))
    }
  })
}

test "a sheet's name can't add a line to the output, or a tag to the report" with scenarios {
  on_machine(() => {
    write_page("page", slip(""))
    write_page("scans/<b>\nUNCHANGED", slip(""))
    expect run_command("page scans --any-order --report out.html").stdout
      == "page 1, sheet \"<b>\u{fffd}UNCHANGED\": unchanged\n{unchanged}"
    expect read_file("out.html")?.contains("<b>") == false
  })
}

test "a sheet gets the same changes and new ink as when it's compared with its page alone"
    with scenarios {
  set_time_limit(120s)
  (width, scan) = each((140, "lengthened-signed"), (153, "erased-signed"), (150, "signed-skewed"))
  on_machine(() => {
    alone = check_form(width, scan)
    found = run_command("form-{width}.png {scan}.png --boxes boxes --any-order")
    name = "sheet \"{scan}.png\""
    expect found.stdout.replace(", {name}", "").replace(" on {name}", "") == alone.stdout
    expect found.exit_code == alone.exit_code
  })
}

const with_holes = "approved signed --holes"

test "punched holes are changes, unless they're to be passed over" with scenarios {
  set_time_limit(120s)
  on_machine(() => {
    write_contract("terms", "terms-punched")
    expect run_command(with_holes)
      == CommandResult { stdout: "page 1: unchanged (3 holes ignored)\n{unchanged}" }
    expect run_command("approved signed") == CommandResult {
      exit_code: 1,
      stdout: """
        page 1: 3 changes
        change 1: page 1, added, 80 pixels in 10x10 at 10,60
        change 2: page 1, added, 69 pixels in 9x9 at 10,195
        change 3: page 1, added, 52 pixels in 8x8 at 10,330
        {changed}
        """,
    }
  })
}

test "a spot is a hole only by its size, its place and its fill" with scenarios {
  set_time_limit(120s)
  sizes = """
    page 1: 2 changes (2 holes ignored)
    change 1: page 1, added, 156 pixels in 12x13 at 10,280
    change 2: page 1, added, 30 pixels in 5x6 at 10,200
    """
  places = """
    page 1: 3 changes (3 holes ignored)
    change 1: page 1, added, 80 pixels in 10x10 at 21,200
    change 2: page 1, added, 69 pixels in 9x9 at 269,200
    change 3: page 1, added, 52 pixels in 8x8 at 200,369
    """
  fills = """
    page 1: 2 changes
    change 1: page 1, added, 60 pixels in 10x10 at 10,100
    change 2: page 1, added, 59 pixels in 10x10 at 10,200
    """
  (name, lines) = each(("sizes", sizes), ("places", places), ("fills", fills))
  on_machine(() => {
    write_contract("terms", "terms-spot-{name}")
    expect run_command(with_holes) == CommandResult { exit_code: 1, stdout: "{lines}\n{changed}" }
  })
}

test "a blot that covers print is a change, and isn't a hole" with scenarios {
  set_time_limit(120s)
  on_machine(() => {
    expect run_command("figure.png figure-blotted.png --holes") == CommandResult {
      exit_code: 1,
      stdout: """
        page 1: 1 change (1 hole ignored)
        change 1: page 1, added, 140 pixels in 12x12 at 10,200
        {changed}
        """,
    }
  })
}

test "a bold zero isn't a hole, and nor is a spot that's close to print" with scenarios {
  set_time_limit(120s)
  on_machine(() => {
    expect run_command("margin-print.png margin-print-spots.png --holes") == CommandResult {
      exit_code: 1,
      stdout: """
        page 1: 2 changes (1 hole ignored)
        change 1: page 1, added, 90 pixels in 9x12 at 140,12
        change 2: page 1, added, 80 pixels in 10x10 at 10,80
        {changed}
        """,
    }
  })
}

test "a staple is a change, and the report counts a hole and doesn't crop it" with scenarios {
  set_time_limit(120s)
  on_machine(() => {
    write_contract("terms", "terms-stapled")
    expect run_command("{with_holes} --report out.html") == CommandResult {
      exit_code: 1,
      stdout: """
        page 1: 1 change (1 hole and 1 speck ignored)
        change 1: page 1, added, 32 pixels in 16x2 at 8,200
        {changed}
        """,
    }

    html = read_file("out.html") else panic("no report")
    expect html.contains("<li>1 change (1 hole and 1 speck ignored)</li>")
    expect html.count("<img") == 1
  })
}

test "a hole in a box is new ink, and one that's within the speck size is a speck" with scenarios {
  set_time_limit(120s)
  on_machine(() => {
    write_contract("terms", "terms-punched")
    write_file("boxes", "1 5 50 20 30 Initials\n")
    expect run_command("{with_holes} --boxes boxes --speck 52").stdout == """
      page 1: unchanged (1 hole and 1 speck ignored)
      box "Initials" on page 1: new ink (80 pixels)
      {unchanged}
      """
  })
}

test "a punched scan that's cut short isn't verified, and its holes are counted" with scenarios {
  set_time_limit(120s)
  short = png.decode(picture_file("terms-punched")).crop(Rect.sized(0, 0, 300, 370))
  on_machine(() => {
    write_contract("terms", "")
    write_page("signed/a.pgm", short)
    expect run_command(with_holes)
      == CommandResult { exit_code: 3, stdout: "{cut_page} (3 holes ignored)\n{cut_short}" }
  })
}

test "punched backs are blank" with scenarios {
  set_time_limit(480s)
  on_machine(() => {
    write_contract("terms annex", "annex-punched back-punched terms-punched back-punched")
    expect run_command("{any_order} --holes") == CommandResult {
      stdout: """
        page 1, sheet "c.png": unchanged (3 holes ignored)
        page 2, sheet "a.png": unchanged (3 holes ignored)
        sheet "b.png": blank
        sheet "d.png": blank
        the sheets are out of order
        {unchanged}
        """,
    }

    expect run_command(any_order).stdout.count("matches no approved page") == 2
  })
}

test "a blank page counts the holes of the back that it takes, and takes no marked one"
    with scenarios {
  set_time_limit(120s)
  on_machine(() => {
    write_contract("terms back", "terms-punched back-punched-marked back-punched-left")
    expect run_command("{any_order} --holes --report out.html") == CommandResult {
      exit_code: 1,
      stdout: """
        page 1, sheet "a.png": unchanged (3 holes ignored)
        page 2, sheet "c.png": unchanged (3 holes ignored)
        sheet "b.png": matches no approved page
        {changed}
        """,
    }

    expect read_file("out.html")?.count(": unchanged (3 holes ignored)</li>") == 2
  })
}

// The first page has print where the holes are, and lacks only the sheet's small dot.
test "holes don't draw a sheet to a page that would explain them" with scenarios {
  set_time_limit(120s)
  var page = png.decode(picture_file("terms")), sheet = png.decode(picture_file("terms-punched"))
  paper.paint(edit page, Rect.sized(150, 380, 4, 4), 255)
  paper.paint(edit sheet, Rect.sized(150, 380, 4, 4), 255)
  on_machine(() => {
    write_contract("terms-punched", "")
    write_page("approved/2", page)
    write_page("signed/a", sheet)
    expect run_command(any_order).stdout.contains(`page 1, sheet "a": 1 change`)
    expect run_command("{any_order} --holes").stdout
      .contains(`page 2, sheet "a": unchanged (3 holes ignored)`)
  })
}

test "a page whose only print looks like holes gets its own sheet" with scenarios {
  set_time_limit(120s)
  on_machine(() => {
    write_contract("back back-punched", "back-punched back")
    expect run_command("{any_order} --holes").stdout == """
      page 1, sheet "b.png": unchanged
      page 2, sheet "a.png": unchanged
      {unchanged}
      """
  })
}
