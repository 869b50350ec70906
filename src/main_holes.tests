// Runs the command on punched sheets.
import server/scenarios { CommandResult, read_file, run_command, write_file }
import ./main {
  any_order, changed, cut_page, cut_short, marked, on_machine, unchanged, write_contract,
  write_page,
}
import ./plane { Rect }

const with_holes = "approved signed --holes"

test "punched holes are changes, unless they're to be passed over" with scenarios {
  set_time_limit(120s)
  on_machine(() => {
    write_contract("terms", "terms-punched")
    expect run_command(with_holes)
      == CommandResult { stdout: "page 1: unchanged (3 holes ignored)\n{unchanged}" }
    expect run_command("approved signed") == CommandResult {
      exit_code: 1,
      stdout: """
        page 1: 3 changes
        change 1: page 1, added, 80 pixels in 10x10 at 10,60
        change 2: page 1, added, 69 pixels in 9x9 at 10,195
        change 3: page 1, added, 52 pixels in 8x8 at 10,330
        {changed}
        """,
    }
  })
}

test "a spot is a hole only by its size, its place and its fill" with scenarios {
  set_time_limit(120s)
  sizes = """
    page 1: 2 changes (2 holes ignored)
    change 1: page 1, added, 156 pixels in 12x13 at 10,280
    change 2: page 1, added, 30 pixels in 5x6 at 10,200
    """
  places = """
    page 1: 3 changes (3 holes ignored)
    change 1: page 1, added, 80 pixels in 10x10 at 21,200
    change 2: page 1, added, 69 pixels in 9x9 at 269,200
    change 3: page 1, added, 52 pixels in 8x8 at 200,369
    """
  fills = """
    page 1: 2 changes
    change 1: page 1, added, 60 pixels in 10x10 at 10,100
    change 2: page 1, added, 59 pixels in 10x10 at 10,200
    """
  (name, lines) = each(("sizes", sizes), ("places", places), ("fills", fills))
  on_machine(() => {
    write_contract("terms", "terms-spot-{name}")
    expect run_command(with_holes) == CommandResult { exit_code: 1, stdout: "{lines}\n{changed}" }
  })
}

test "a blot that covers print is a change, and isn't a hole" with scenarios {
  set_time_limit(120s)
  on_machine(() => {
    expect run_command("figure.png figure-blotted.png --holes") == CommandResult {
      exit_code: 1,
      stdout: """
        page 1: 1 change (1 hole ignored)
        change 1: page 1, added, 140 pixels in 12x12 at 10,200
        {changed}
        """,
    }
  })
}

test "a bold zero isn't a hole, and nor is a spot that's close to print" with scenarios {
  set_time_limit(120s)
  on_machine(() => {
    expect run_command("margin-print.png margin-print-spots.png --holes") == CommandResult {
      exit_code: 1,
      stdout: """
        page 1: 2 changes (1 hole ignored)
        change 1: page 1, added, 90 pixels in 9x12 at 140,12
        change 2: page 1, added, 80 pixels in 10x10 at 10,80
        {changed}
        """,
    }
  })
}

test "a staple is a change, and the report counts a hole and doesn't crop it" with scenarios {
  set_time_limit(120s)
  on_machine(() => {
    write_contract("terms", "terms-stapled")
    expect run_command("{with_holes} --report out.html") == CommandResult {
      exit_code: 1,
      stdout: """
        page 1: 1 change (1 hole and 1 speck ignored)
        change 1: page 1, added, 32 pixels in 16x2 at 8,200
        {changed}
        """,
    }

    html = read_file("out.html") else panic("no report")
    expect html.contains("<li>1 change (1 hole and 1 speck ignored)</li>")
    expect html.count("<img") == 1
  })
}

test "a hole in a box is new ink, and one that's within the speck size is a speck" with scenarios {
  set_time_limit(120s)
  on_machine(() => {
    write_contract("terms", "terms-punched")
    write_file("boxes", "1 5 50 20 30 Initials\n")
    expect run_command("{with_holes} --boxes boxes --speck 52").stdout == """
      page 1: unchanged (1 hole and 1 speck ignored)
      box "Initials" on page 1: new ink (80 pixels)
      {unchanged}
      """
  })
}

test "a punched scan that's cut short isn't verified, and its holes are counted" with scenarios {
  set_time_limit(120s)
  short = marked("terms-punched").crop(Rect.sized(0, 0, 300, 370))
  on_machine(() => {
    write_contract("terms", "")
    write_page("signed/a.pgm", short)
    expect run_command(with_holes)
      == CommandResult { exit_code: 3, stdout: "{cut_page} (3 holes ignored)\n{cut_short}" }
  })
}

test "punched backs are blank" with scenarios {
  set_time_limit(480s)
  on_machine(() => {
    write_contract("terms annex", "annex-punched back-punched terms-punched back-punched")
    expect run_command("{any_order} --holes") == CommandResult {
      stdout: """
        page 1, sheet "c.png": unchanged (3 holes ignored)
        page 2, sheet "a.png": unchanged (3 holes ignored)
        sheet "b.png": blank
        sheet "d.png": blank
        the sheets are out of order
        {unchanged}
        """,
    }

    expect run_command(any_order).stdout.count("matches no approved page") == 2
  })
}

test "a blank page counts the holes of the back that it takes, and takes no marked one"
    with scenarios {
  set_time_limit(120s)
  on_machine(() => {
    write_contract("terms back", "terms-punched back-punched-marked back-punched-left")
    expect run_command("{any_order} --holes --report out.html") == CommandResult {
      exit_code: 1,
      stdout: """
        page 1, sheet "a.png": unchanged (3 holes ignored)
        page 2, sheet "c.png": unchanged (3 holes ignored)
        sheet "b.png": matches no approved page
        {changed}
        """,
    }

    expect read_file("out.html")?.count(": unchanged (3 holes ignored)</li>") == 2
  })
}

// The first page has print where the holes are, and lacks only the sheet's small dot.
test "holes don't draw a sheet to a page that would explain them" with scenarios {
  set_time_limit(120s)
  dot: (Int, Int, Size, Size) = (150, 380, 4, 4)
  on_machine(() => {
    write_contract("terms-punched", "")
    write_page("approved/2", marked("terms", [dot]))
    write_page("signed/a", marked("terms-punched", [dot]))
    expect run_command(any_order).stdout.contains(`page 1, sheet "a": 1 change`)
    expect run_command("{any_order} --holes").stdout
      .contains(`page 2, sheet "a": unchanged (3 holes ignored)`)
  })
}

test "a page whose only print looks like holes gets its own sheet" with scenarios {
  set_time_limit(120s)
  on_machine(() => {
    write_contract("back back-punched", "back-punched back")
    expect run_command("{any_order} --holes").stdout == """
      page 1, sheet "b.png": unchanged
      page 2, sheet "a.png": unchanged
      {unchanged}
      """
  })
}
