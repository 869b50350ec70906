// Runs the command on scans that are colored, cut short or hard to align.
import server/scenarios { CommandResult, read_file, run_command, write_file }
import ./main {
  changed, cut_page, cut_short, marked, on_machine, unchanged, write_contract, write_page,
}
import ./plane { Plane, Rect }

test "an untouched schedule of like rows is unchanged" with scenarios {
  set_time_limit(120s)
  on_machine(() => {
    expect run_command("schedule.png schedule-scan.png")
      == CommandResult { stdout: "page 1: unchanged\n{unchanged}" }
  })
}

test "print on a highlight can't be altered unseen" with scenarios {
  set_time_limit(120s)
  on_machine(() => {
    expect run_command("highlight.png highlight-altered.png") == CommandResult {
      exit_code: 1,
      stdout: """
        page 1: 2 changes
        change 1: page 1, removed, 72 pixels in 12x6 at 60,300
        change 2: page 1, added, 40 pixels in 10x4 at 160,303
        {changed}
        """,
    }
  })
}

test "a gray scan of a page with colors is unchanged" with scenarios {
  set_time_limit(120s)
  on_machine(() => {
    expect run_command("colors.png colors-gray.png")
      == CommandResult { stdout: "page 1: unchanged\n{unchanged}" }
  })
}

test "a white digit that's erased from a gray band is a change" with scenarios {
  set_time_limit(120s)
  on_machine(() => {
    expect run_command("band.png band-erased.png --tolerance 2 --speck 4").exit_code == 1
  })
}

test "on a page that's just over 1,700 pixels wide, 4 pixels are a speck" with scenarios {
  set_time_limit(120s)
  on_machine(() => {
    expect run_command("wide.png wide-dusty.png")
      == CommandResult { stdout: "page 1: unchanged (1 speck ignored)\n{unchanged}" }
  })
}

test "a page with white space around it is unchanged" with scenarios {
  set_time_limit(120s)
  on_machine(() => {
    expect run_command("prose.png prose-on-glass.png")
      == CommandResult { stdout: "page 1: unchanged\n{unchanged}" }
  })
}

test "a change on a sideways scan is placed in the page's own pixels" with scenarios {
  set_time_limit(120s)
  sheet = marked("part-1", [(150, 230, 10, 4)])
  pixels = List.filled_by(320 * 240, i => sheet.at(i / 320, 319 - i % 320))
  on_machine(() => {
    write_page("scan", Plane { area: Rect.sized(0, 0, 320, 240), pixels })
    expect run_command("part-1.png scan") == CommandResult {
      exit_code: 1,
      stdout: "page 1: 1 change\nchange 1: page 1, added, 40 pixels in 10x4 at 150,230\n{changed}",
    }
  })
}

// A scan of "clause" is named for its height.
test "a scan that's cut short isn't verified, unless little is missing" with scenarios {
  set_time_limit(120s)
  on_machine(() => {
    for scan in ["clause-296", "clause-280-turned"] {
      expect run_command("clause.png {scan}.png")
        == CommandResult { exit_code: 3, stdout: "{cut_page}\n{cut_short}" }
    }

    expect run_command("clause.png clause-310.png")
      == CommandResult { stdout: "page 1: unchanged\n{unchanged}" }
  })
}

test "a scan that's cut short is still compared, and a box that it cuts isn't checked"
    with scenarios {
  set_time_limit(120s)
  on_machine(() => {
    write_file("boxes", "1 20 220 90 30 Buyer\n1 130 255 90 40 Seller\n")
    expect run_command("clause.png clause-270-marked.png --boxes boxes") == CommandResult {
      exit_code: 1,
      stdout: """
        page 1: cut short, 1 change
        change 1: page 1, added, 40 pixels in 10x4 at 150,200
        box "Buyer" on page 1: no new ink
        box "Seller" on page 1: not checked
        {changed}
        """,
    }
  })
}

test "a box that's cut can have new ink, and the report says that the scan is short"
    with scenarios {
  set_time_limit(120s)
  on_machine(() => {
    write_file("boxes", "1 130 190 90 100 Buyer\n")
    command = "clause.png clause-270-marked.png --report out.html"
    expect run_command("{command} --boxes boxes").stdout
      == "{cut_page}\nbox \"Buyer\" on page 1: new ink (40 pixels)\n{cut_short}"
    expect run_command("{command} --speck 40").stdout == "{cut_page} (1 speck ignored)\n{cut_short}"
    html = read_file("out.html") else panic("no report")
    expect html.contains(">NOT VERIFIED: a scan was cut short</h1>")
    expect html.contains("<li>cut short, no changes in the rest (1 speck ignored)</li>")
  })
}

test "a page that can't be aligned outranks one that's cut short" with scenarios {
  set_time_limit(120s)
  on_machine(() => {
    write_contract("clause other", "clause-280 blank")
    expect run_command("approved signed") == CommandResult {
      exit_code: 3,
      stdout: """
        {cut_page}
        page 2: can't be aligned, so it wasn't compared
        NOT VERIFIED: a page couldn't be aligned

        """,
    }
  })
}
