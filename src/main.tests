// These tests run the real main on a simulated machine. So do those in main_*.tests, which share
// the helpers here.
import file_details
import server/scenarios { CommandResult, read_file, read_file_bytes, run_command, write_file }
import /test/paper { Printer }
import ./plane { Plane }

pub fn slip(text: Str) -> Plane {
  var page = Plane.blank(Rect.sized(0, 0, 128, 96))
  Printer.new().write(edit page, 10, 4, text)
  page
}

pub fn with_dot(take page: Plane, side: Size) -> Plane {
  paper.paint(edit page, Rect.sized(90, 70, side, side), 255)
  page
}

// Most of these came with tickets and bug reports.
const pictures = embed "../test/pictures/"

pub fn picture_file(name: Str) -> [u8] {
  (pictures.first_where(file => file.0 == "{name}.png") else panic("no such picture")).1
}

// The machine's disk starts with each of the pictures, under its own name.
pub fn on_machine<E>(scene: fn() fails E) {
  scenarios.run(main, autostart: false, () => {
    for (name, file) in pictures { write_file(name, file) }
    scene()
  })
}

// Returns one of the pictures, with black rectangles added. Each is (left, top, width, height).
pub fn marked(name: Str, marks: [(Int, Int, Size, Size)] = []) -> Plane {
  var page = png.decode(picture_file(name))
  for (left, top, width, height) in marks {
    paper.paint(edit page, Rect.sized(left, top, width, height), 255)
  }

  page
}

pub fn write_page(path: Str, page: Plane) { write_file(path, paper.to_pgm(page)) }

// Copies the named pictures to approved/, where they're numbered, and to signed/, where they're
// lettered.
pub fn write_contract(pages: Str, sheets: Str) {
  for i, name in pages.words().list() { write_file("approved/{i + 1}.png", picture_file(name)) }
  for i, name in sheets.words().list() {
    write_file("signed/{Char(u8('a' + i))}.png", picture_file(name))
  }
}

pub const any_order = "approved signed --any-order"

pub const unchanged = "UNCHANGED: no changes were found\n"
pub const changed = "CHANGED: the scan differs from what was approved\n"
pub const cut_page = "page 1: cut short, no changes in the rest"
pub const cut_short = "NOT VERIFIED: a scan was cut short\n"

test "each verdict has its words and its exit code" with scenarios {
  page = slip("Pay 3")
  on_machine(() => {
    write_page("page", page)
    write_page("dotted", with_dot(page, 4))
    write_page("blank", slip(""))
    expect run_command("page page") == CommandResult { stdout: "page 1: unchanged\n{unchanged}" }
    expect run_command("page dotted") == CommandResult {
      exit_code: 1,
      stdout: "page 1: 1 change\nchange 1: page 1, added, 16 pixels in 4x4 at 90,70\n{changed}",
    }

    expect run_command("dotted page").stdout
      .contains("change 1: page 1, removed, 16 pixels in 4x4 at 90,70\n")
    expect run_command("page blank") == CommandResult {
      exit_code: 3,
      stdout: "page 1: can't be aligned, so it wasn't compared\nNOT VERIFIED: a page couldn't be aligned\n",
    }
  })
}

// The patch is too faint to align by, so the page passes only if it's whitened just as its scan is.
test "a faint page of any tint is identical to itself" with scenarios {
  on_machine(() => {
    write_file("boxes", "1 0 0 30 30 By\n")
    for tint in [0, 1, 20, 40, 60, 79, 80, 81, 120, 245] {
      var page = Plane.blank(Rect.sized(0, 0, 70, 50))
      paper.paint(edit page, page.area, u8(tint))
      paper.paint(edit page, Rect.sized(20, 20, 20, 20), u8(tint + 10))
      write_page("page", page)
      expect run_command("page page") == CommandResult { stdout: "page 1: unchanged\n{unchanged}" }
      expect run_command("page page --boxes boxes --tolerance 0 --speck 0").stdout
        == "page 1: unchanged\nbox \"By\" on page 1: no new ink\n{unchanged}"
    }
  })
}

// The dot makes the program align and compare the pictures, where it could otherwise skip that.
test "where one dot is all that differs, nothing else is even a speck" with scenarios {
  tint = each(u8(0), 45, 80)
  var page = slip("Pay 3")
  for edit pixel in page.pixels { pixel = max(pixel, tint) }
  on_machine(() => {
    write_page("page", page)
    write_page("dotted", with_dot(page, 4))
    expect run_command("page dotted --tolerance 0 --speck 0").stdout
      == "page 1: 1 change\nchange 1: page 1, added, 16 pixels in 4x4 at 90,70\n{changed}"
  })
}

test "the options set what's ignored" with scenarios {
  page = slip("Pay 3")
  on_machine(() => {
    write_page("page", page)
    write_page("small", with_dot(page, 4))
    write_page("large", with_dot(page, 7))
    expect run_command("page small --speck 16")
      == CommandResult { stdout: "page 1: unchanged (1 speck ignored)\n{unchanged}" }
    expect run_command("small large").exit_code == 1
    expect run_command("small large --tolerance 5").exit_code == 0
    expect run_command("small large --tolerance 17").exit_code == 2
  })
}

test "a mark of just the speck's size is ignored, and a larger one isn't" with scenarios {
  set_time_limit(120s)
  on_machine(() => {
    write_page("scan", marked("blank", [(40, 60, 4, 4), (150, 230, 6, 3)]))
    expect run_command("blank.png scan --speck 16") == CommandResult {
      exit_code: 1,
      stdout: """
        page 1: 1 change (1 speck ignored)
        change 1: page 1, added, 18 pixels in 6x3 at 150,230
        {changed}
        """,
    }
  })
}

test "a file that can't be read gives no verdict" with scenarios {
  on_machine(() => {
    write_page("page", slip("Pay 3"))
    write_file("scan.pdf", "%PDF-1.7")
    expect run_command("page scan.pdf") == CommandResult {
      exit_code: 2,
      stderr: "pagecheck: scan.pdf: it isn't a PNG file, or a binary PBM, PGM or PPM file\n",
    }

    expect run_command("page nothing")
      == CommandResult { exit_code: 2, stderr: "pagecheck: nothing: no such file or folder\n" }
  })
}

test "folders are paired in order, and a page that has no partner is a change" with scenarios {
  (first, second) = (slip("Pay 3"), slip("By Al"))
  on_machine(() => {
    write_page("approved/a.pgm", first)
    write_page("approved/b.pgm", second)
    write_page("whole/9.pgm", first)
    write_page("whole/10.pgm", second)
    write_page("swapped/1.pgm", second)
    write_page("swapped/2.pgm", first)
    write_page("short/1.pgm", first)
    expect run_command("approved whole")
      == CommandResult { stdout: "page 1: unchanged\npage 2: unchanged\n{unchanged}" }
    expect run_command("approved swapped").exit_code == 3
    expect run_command("approved short") == CommandResult {
      exit_code: 1,
      stdout: "page 1: unchanged\npage 2: missing from the scan\n{changed}",
    }

    expect run_command("short whole") == CommandResult {
      exit_code: 1,
      stdout: "page 1: unchanged\npage 2: in the scan, but not approved\n{changed}",
    }
  })
}

test "names sort by number and without regard to case, and hidden files are skipped"
    with scenarios {
  set_time_limit(120s)
  on_machine(() => {
    write_page("approved/a.pgm", marked("part-1"))
    write_page("approved/B.pgm", marked("part-2"))
    write_page("approved/c.pgm", marked("part-3"))
    write_page("signed/scan-9.pgm", marked("part-1"))
    write_page("signed/Scan-10.pgm", marked("part-2"))
    write_file("signed/.hidden", "not a picture")
    expect run_command("approved signed") == CommandResult {
      exit_code: 1,
      stdout: "page 1: unchanged\npage 2: unchanged\npage 3: missing from the scan\n{changed}",
    }
  })
}

// The pages go past 9, and no two have the same print, the same change or the same signature.
test "each page of a long contract gets its own change, box and crops" with scenarios {
  set_time_limit(120s)
  on_machine(() => {
    var box_list = "", page_lines = "", changes = List<Text>(), signatures = List<Text>()
    for number in 1..=12 {
      page = slip("Pay {number}")
      var scan = copy page
      paper.paint(edit scan, Rect.sized(90, 70, number + 1, 4), 255)
      paper.paint(edit scan, Rect.sized(4 * number, 70, 4, number + 1), 255)
      write_page("approved/{number}", page)
      write_page("scans/{number}", scan)
      box_list.add("{number} {4 * number} 65 4 25 By\n")
      page_lines.add("page {number}: 1 change\n")
      changes.insert(0, "page {number}, added, {4 * number + 4} pixels in {number + 1}x4 at 90,70")
      signatures.push("on page {number}: new ink ({4 * number + 4} pixels)")
    }

    var expected = page_lines
    for index, change in changes { expected.add("change {index + 1}: {change}\n") }
    for signature in signatures { expected.add("box \"By\" {signature}\n") }
    write_file("boxes", box_list)
    expect run_command("approved scans --boxes boxes --report out.html")
      == CommandResult { exit_code: 1, stdout: expected + changed }

    html = read_file("out.html") else panic("no report")
    crops = (changes + signatures).filter_map(line => html.cut_text("{line}<img").1?.cut('>').0)
    expect Set.of(crops.map(crop => copy crop)).size == 24
  })
}

test "folders with no pages aren't called unchanged" with scenarios {
  on_machine(() => {
    write_page("empty/.hidden", slip(""))
    expect run_command("empty empty")
      == CommandResult { exit_code: 2, stderr: "pagecheck: empty: the folder has no pages\n" }
  })
}

test "the report has a crop for each change, largest first, and for each box" with scenarios {
  page = slip("Pay 3")
  var scan = with_dot(page, 4)
  paper.paint(edit scan, Rect.sized(10, 70, 6, 6), 255)
  on_machine(() => {
    write_page("page", page)
    write_page("scan", scan)
    write_file("boxes", "1 40 60 30 30 <Buyer>\n")
    expect run_command("page scan --boxes boxes --report out.html").exit_code == 1
    html = read_file("out.html") else panic("no report")
    expect html.contains(`<h1 class="changed">CHANGED`)
    expect html.count(`<img src="data:image/png;base64,`) == 3
    (before, some(after)) = html.cut_text("added, 16 pixels") else panic("a change is missing")
    expect before.contains("added, 36 pixels") and after.contains("&lt;Buyer&gt;")
  })
}

test "the report never replaces an input, or becomes a page" with scenarios {
  page = slip("Pay 3")
  on_machine(() => {
    write_page("page", page)
    write_page("scans/1", page)
    write_file("boxes", "")
    target = each("page", "./boxes", "scans/1", "scans/out.html")
    before = read_file_bytes(target)
    result = run_command("page scans --boxes boxes --report {target}")
    expect result.exit_code == 2 and result.stderr.contains("the report can't replace")
    expect read_file_bytes(target) == before
  })
}

test "no report is written in the folder of scans" with scenarios {
  on_machine(() => {
    write_contract("part-1", "part-1")
    expect run_command("approved signed --report signed/report.html") == CommandResult {
      exit_code: 2,
      stderr: "pagecheck: the report can't replace signed, or go inside it\n",
    }

    expect read_file("signed/report.html") is none
  })
}

test "the report doesn't become a page through a link" with scenarios {
  page = slip("Pay 3")
  on_machine(() => {
    write_page("pages/1", page)
    write_page("scans/1", page)
    write_page("filed/1", page)
    folder = each("pages", "scans", "filed")
    file_details.make_symlink(system.any_path("{folder}/out.html"), "link")
    file_details.make_symlink("../link", "filed/chain")
    result = run_command("pages scans --report {each("link", "filed/chain")}")
    if folder == "filed" {
      expect result.exit_code == 0 and read_file("filed/out.html") is not none
    } else {
      expect result == run_command("pages scans --report {folder}/out.html")
      expect result.exit_code == 2 and read_file("{folder}/out.html") is none
    }
  })
}

test "a report that can't be saved is an error" with scenarios {
  on_machine(() => {
    write_page("page", slip("Pay 3"))
    result = run_command("page page --report nowhere/out.html")
    expect result.exit_code == 2 and result.stdout == ""
  })
}
