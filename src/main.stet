// pagecheck APPROVED SCAN [--boxes FILE]
//
// This is the only module that reads or writes files.
import cli
import io
import system
import ./boxes { SignatureBox }
import ./compare
import ./contract { Outcome }
import ./difference { Tolerance }
import ./picture
import ./plane { Plane, Rect }
import ./summary

// Compares a scanned, signed contract with the approved page images. Exits with 0 if it's
// unchanged, 1 if it changed, 2 for an error, and 3 if a page can't be aligned.
data Options {
  approved: cli.File,     // the approved page
  scan: cli.File,         // its scan
  boxes: cli.File?,       // the signature boxes, as lines of PAGE LEFT TOP WIDTH HEIGHT NAME
  tolerance: Tolerance?,  // how many pixels ink may stray (2 at 300 dpi)
  speck: Size?,           // ignore marks of up to N pixels (4 at 300 dpi)
}

Options is cli.Cli { approved as "APPROVED", scan as "SCAN" }

// A mistake in what the user gave the program.
data BadInput { message: Text }

const error_code: u8 = 2

fn read_picture(path: Path) -> Plane {
  file = io.read(path)
  picture.read(file) catch problem { fail BadInput { message: "{path}: {problem.message}" } }
}

fn read_boxes(path: Path, page_count: Int) -> List<SignatureBox> {
  text = io.read_text(path)
  listed = boxes.parse(text) catch bad {
    fail BadInput { message: "{path}:{bad.number}: expected PAGE LEFT TOP WIDTH HEIGHT NAME" }
  }

  if listed.first_where(box => box.page > page_count) is some(box) {
    fail BadInput { message: "the box \"{box.name}\" is on page {box.page}, which wasn't approved" }
  }

  listed
}

// Returns the areas of one page's boxes.
fn boxes_on(number: Int, page: Rect, all_boxes: [SignatureBox]) -> List<Rect> {
  all_boxes.filter(box => box.page == number).map(box => {
    if page.union(box.area) != page {
      fail BadInput { message: "the box \"{box.name}\" goes beyond the edge of page {number}" }
    }

    box.area
  })
}

fn check_pages(options: Options, all_boxes: [SignatureBox]) -> List<Outcome> {
  settings = compare.Settings { tolerance: options.tolerance, speck_size: options.speck }
  (page, scan) = (read_picture(options.approved.path()), read_picture(options.scan.path()))
  found = compare.compare(page, scan, boxes_on(1, page.area, all_boxes), settings)
    else return [:unaligned]
  [:compared(found)]
}

fn run(options: Options) -> u8 {
  all_boxes: List<SignatureBox> = if options.boxes is some(file) {
    read_boxes(file.path(), 1)
  } else {
    []
  }

  pages = check_pages(options, all_boxes)
  io.write_stdout(summary.text(pages, all_boxes))
  contract.verdict(pages).exit_code
}

fn main() -> u8 {
  options = cli.read<Options>("pagecheck") catch e { return cli.report(e) }
  run(options) catch e {
    message = match e {
      BadInput(bad) => bad.message
      io.Error(failure) => "{failure.unquoted()}"
    }

    io.report(error_code, "pagecheck: {system.unquoted_line(message)}")
  }
}
