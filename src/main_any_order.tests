// Runs the command with --any-order.
import codec
import server/scenarios { CommandResult, read_file, run_command, write_file }
import ./crop
import ./main {
  any_order, marked, on_machine, picture_file, slip, unchanged, write_contract, write_page,
}
import ./plane { Plane }
import ./png

// These boxes are below the text of a second page.
const buyer_box = "2 20 250 90 50 Buyer\n"
const both_boxes = "2 20 250 90 50 Buyer\n2 130 250 90 50 Seller\n"

test "shuffled sheets with blank backs are unchanged" with scenarios {
  set_time_limit(120s)
  on_machine(() => {
    write_contract("first second third", "third blank first-turned blank-dusty second")
    expect run_command(any_order) == CommandResult {
      stdout: """
        page 1, sheet "c.png": unchanged
        page 2, sheet "e.png": unchanged
        page 3, sheet "a.png": unchanged
        sheet "b.png": blank
        sheet "d.png": blank
        the sheets are out of order
        UNCHANGED: no changes were found

        """,
    }
  })
}

test "pages after a missing one are still compared" with scenarios {
  set_time_limit(120s)
  on_machine(() => {
    write_contract("first second third-barred", "first third-altered")
    write_file("boxes", buyer_box)
    expect run_command("{any_order} --boxes boxes") == CommandResult {
      exit_code: 1,
      stdout: """
        page 1, sheet "a.png": unchanged
        page 2: not found in the scan
        page 3, sheet "b.png": 2 changes
        change 1: page 3, sheet "b.png", removed, 72 pixels in 12x6 at 30,210
        change 2: page 3, sheet "b.png", added, 40 pixels in 10x4 at 150,220
        box "Buyer" on page 2: not checked
        CHANGED: the scan differs from what was approved

        """,
    }
  })
}

test "each party may sign its own copy of a page" with scenarios {
  set_time_limit(120s)
  on_machine(() => {
    write_contract("first second", "first second-buyer-dotted second-seller")
    write_file("boxes", both_boxes)
    expect run_command("{any_order} --boxes boxes") == CommandResult {
      stdout: """
        page 1, sheet "a.png": unchanged
        page 2, sheet "b.png": unchanged
        page 2, sheet "c.png": unchanged
        box "Buyer" on page 2: new ink (120 pixels) on sheet "b.png"
        box "Seller" on page 2: new ink (160 pixels) on sheet "c.png"
        UNCHANGED: no changes were found

        """,
    }
  })
}

test "a clean copy of a page doesn't excuse an altered one" with scenarios {
  set_time_limit(120s)
  on_machine(() => {
    write_contract("first second", "first second-buyer second-buyer-altered")
    write_file("boxes", both_boxes)
    expect run_command("{any_order} --boxes boxes") == CommandResult {
      exit_code: 1,
      stdout: """
        page 1, sheet "a.png": unchanged
        page 2, sheet "b.png": unchanged
        page 2, sheet "c.png": 1 change
        change 1: page 2, sheet "c.png", added, 40 pixels in 10x4 at 150,220
        box "Buyer" on page 2: new ink (120 pixels) on sheet "b.png"
        box "Seller" on page 2: no new ink
        CHANGED: the scan differs from what was approved

        """,
    }
  })
}

test "equal changes rank by page and then by sheet, and a box names the sheet with most ink"
    with scenarios {
  set_time_limit(120s)
  on_machine(() => {
    write_contract("part-1 part-2", "")
    write_page("signed/a.pgm", marked("part-2", [(40, 270, 20, 4), (150, 210, 10, 4)]))
    write_page("signed/b.pgm", marked("part-1", [(30, 210, 8, 5)]))
    write_page("signed/c.pgm", marked("part-2", [(40, 270, 30, 4), (90, 210, 5, 8)]))
    write_file("boxes", buyer_box)
    expect run_command("{any_order} --boxes boxes") == CommandResult {
      exit_code: 1,
      stdout: """
        page 1, sheet "b.pgm": 1 change
        page 2, sheet "a.pgm": 1 change
        page 2, sheet "c.pgm": 1 change
        the sheets are out of order
        change 1: page 1, sheet "b.pgm", added, 40 pixels in 8x5 at 30,210
        change 2: page 2, sheet "a.pgm", added, 40 pixels in 10x4 at 150,210
        change 3: page 2, sheet "c.pgm", added, 40 pixels in 5x8 at 90,210
        box "Buyer" on page 2: new ink (120 pixels) on sheet "c.pgm"
        CHANGED: the scan differs from what was approved

        """,
    }
  })
}

test "a mark on a blank back is a change" with scenarios {
  set_time_limit(120s)
  on_machine(() => {
    write_contract("first second", "first marked second blank")
    expect run_command(any_order) == CommandResult {
      exit_code: 1,
      stdout: """
        page 1, sheet "a.png": unchanged
        page 2, sheet "c.png": unchanged
        sheet "b.png": matches no approved page
        sheet "d.png": blank
        CHANGED: the scan differs from what was approved

        """,
    }
  })
}

test "a sheet that matches nothing may be a poor scan of the page that wasn't found"
    with scenarios {
  set_time_limit(120s)
  on_machine(() => {
    write_contract("first second blank", "blank first foreign blank")
    expect run_command(any_order) == CommandResult {
      exit_code: 3,
      stdout: """
        page 1, sheet "b.png": unchanged
        page 2: not found in the scan
        page 3, sheet "a.png": unchanged
        sheet "c.png": matches no approved page
        sheet "d.png": blank
        NOT VERIFIED: a page couldn't be aligned

        """,
    }
  })
}

test "a sheet goes to the likest page, and like sheets fill like pages" with scenarios {
  set_time_limit(120s)
  on_machine(() => {
    write_contract("left right left", "right-altered left left")
    expect run_command(any_order) == CommandResult {
      exit_code: 1,
      stdout: """
        page 1, sheet "b.png": unchanged
        page 2, sheet "a.png": 1 change
        page 3, sheet "c.png": unchanged
        the sheets are out of order
        change 1: page 2, sheet "a.png", added, 40 pixels in 10x4 at 100,240
        CHANGED: the scan differs from what was approved

        """,
    }
  })
}

test "a copy that's cut short leaves its page unverified" with scenarios {
  set_time_limit(120s)
  on_machine(() => {
    write_contract("first second", "first second-buyer second-short")
    write_file("boxes", both_boxes)
    expect run_command("{any_order} --boxes boxes") == CommandResult {
      exit_code: 3,
      stdout: """
        page 1, sheet "a.png": unchanged
        page 2, sheet "b.png": unchanged
        page 2, sheet "c.png": cut short, no changes in the rest
        box "Buyer" on page 2: new ink (120 pixels) on sheet "b.png"
        box "Seller" on page 2: not checked
        NOT VERIFIED: a scan was cut short

        """,
    }
  })
}

test "a blank page takes a sheet that's only signed, and no other that's marked" with scenarios {
  set_time_limit(120s)
  on_machine(() => {
    write_contract("blank blank", "blank marked")
    expect run_command(any_order).stdout == """
      page 1, sheet "a.png": unchanged
      page 2: not found in the scan
      sheet "b.png": matches no approved page
      NOT VERIFIED: a page couldn't be aligned

      """

    write_file("boxes", "1 140 210 40 30 By\n")
    expect run_command("{any_order} --boxes boxes").stdout == """
      page 1, sheet "b.png": unchanged
      page 2, sheet "a.png": unchanged
      box "By" on page 1: new ink (40 pixels) on sheet "b.png"
      {unchanged}
      """
  })
}

test "a page with only a speck is blank, as its copy is" with scenarios {
  set_time_limit(120s)
  on_machine(() => {
    write_contract("blank-dusty", "blank-dusty")
    expect run_command("approved/1.png signed/a.png --any-order")
      == CommandResult { stdout: "page 1, sheet \"a.png\": unchanged\n{unchanged}" }
  })
}

test "any file that can't be read is an error, even if no page needs it" with scenarios {
  set_time_limit(120s)
  on_machine(() => {
    write_contract("first", "first")
    path = each("approved/2.png", "signed/b.png")
    write_file(path, picture_file("blank")[..100])
    expect run_command(any_order)
      == CommandResult { exit_code: 2, stderr: "pagecheck: {path}: it's cut short\n" }
  })
}

test "a box that's beyond its page is refused, even if the page isn't found" with scenarios {
  set_time_limit(120s)
  on_machine(() => {
    write_contract("first second", "first")
    write_file("boxes", "2 200 250 90 50 By\n")
    expect run_command("{any_order} --boxes boxes").exit_code == 2
  })
}

// Returns the first picture that comes after some words in a report.
fn picture_after(html: Str, words: Str) -> Plane {
  rest = html.cut_text("{words}<img src=\"data:image/png;base64,").1 else panic("no such picture")
  png.decode(codec.from_base64(rest.cut('"').0) else panic("not base 64"))
}

test "the report says the same of a pile, and shows what wasn't matched" with scenarios {
  set_time_limit(480s)
  on_machine(() => {
    write_contract("first second third", "second-buyer second-buyer-altered foreign blank first")
    write_file("boxes", both_boxes)
    result = run_command("{any_order} --boxes boxes --report out.html")
    html = (read_file("out.html") else panic("no report")).replace("&quot;", "\"")
    expect result.exit_code == 1 and result.stdout.lines().size == 11
    for line in result.stdout.lines() {
      expect html.contains(line.trim_prefix("change 1: ").trim_prefix("box "))
    }

    captions = html.split_text("<figcaption>sheet \"").map(rest => rest.cut('"').0)
    expect captions[1..] == ["b.png", "a.png", "a.png", "b.png"] and html.count("<img") == 6
    for (words, name) in [("not found in the scan", "third"), ("no approved page", "foreign")] {
      expect picture_after(html, words) == png.decode(crop.miniature(marked(name)))
    }
  })
}

test "a sheet's name can't add a line to the output, or a tag to the report" with scenarios {
  on_machine(() => {
    write_page("page", slip(""))
    write_page("scans/<b>\nUNCHANGED", slip(""))
    expect run_command("page scans --any-order --report out.html").stdout
      == "page 1, sheet \"<b>\u{fffd}UNCHANGED\": unchanged\n{unchanged}"
    expect read_file("out.html")?.contains("<b>") == false
  })
}
