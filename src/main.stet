// pagecheck APPROVED SCAN
//
// This is the only module that reads or writes files.
import cli
import io
import system
import ./compare
import ./contract { Outcome }
import ./difference { Tolerance }
import ./picture
import ./plane { Plane }
import ./summary

// Compares a scanned, signed contract with the approved page images. Exits with 0 if it's
// unchanged, 1 if it changed, 2 for an error, and 3 if a page can't be aligned.
data Options {
  approved: cli.File,     // the approved page
  scan: cli.File,         // its scan
  tolerance: Tolerance?,  // how many pixels ink may stray (2 at 300 dpi)
  speck: Size?,           // ignore marks of up to N pixels (4 at 300 dpi)
}

Options is cli.Cli { approved as "APPROVED", scan as "SCAN" }

// A mistake in what the user gave the program.
data BadInput { message: Text }

const error_code: u8 = 2

fn read_picture(path: Path) -> Plane {
  file = io.read(path)
  picture.read(file) catch problem { fail BadInput { message: "{path}: {problem.message}" } }
}

fn check_pages(options: Options) -> List<Outcome> {
  settings = compare.Settings { tolerance: options.tolerance, speck_size: options.speck }
  (page, scan) = (read_picture(options.approved.path()), read_picture(options.scan.path()))
  [if compare.compare(page, scan, settings) is some(found) { :compared(found) } else { :unaligned }]
}

fn run(options: Options) -> u8 {
  pages = check_pages(options)
  io.write_stdout(summary.text(pages))
  contract.verdict(pages).exit_code
}

fn main() -> u8 {
  options = cli.read<Options>("pagecheck") catch e { return cli.report(e) }
  run(options) catch e {
    message = match e {
      BadInput(bad) => bad.message
      io.Error(failure) => "{failure.unquoted()}"
    }

    io.report(error_code, "pagecheck: {system.unquoted_line(message)}")
  }
}
