// pagecheck APPROVED SCAN [--any-order] [--holes] [--boxes FILE] [--report FILE]
//
// This is the only module that reads or writes files.
part any_order, inputs

import cli
import cores
import file_details
import io
import system
import ./align
import ./blank
import ./boxes { SignatureBox }
import ./compare { Comparison }
import ./contract { Contract, Entry, Pairing, Sheet }
import ./crop
import ./difference { Tolerance }
import ./glance { Outline }
import ./limits { Settings }
import ./matching { Fit, Hint }
import ./page_order
import ./picture
import ./plane { Rect }
import ./png
import ./prepare { Page, RawScan }
import ./raster
import ./readers { PageReader, ScanReader }
import ./report
import ./summary
import ./thumbnail { Thumbnail }

// Compares a scanned, signed contract with the approved page images. Exits with 0 if it's
// unchanged, 1 if it changed, 2 for an error, and 3 if a page can't be aligned or is cut short.
data Options {
  approved: cli.File,  // an approved page, or a folder of them
  scan: cli.File,      // its scan, or a folder of scans
  any_order: Bool,     // pair scans with pages by what's on them, and not by name
  holes: Bool,         // pass over punched holes in the margins, and count them
  boxes: cli.File?,    // the signature boxes, as lines of PAGE LEFT TOP WIDTH HEIGHT NAME
  report: cli.File?,   // write an HTML report with side-by-side crops

  // how many pixels ink may stray (2 if the page's shorter side is over 1,700 pixels, or else 1)
  tolerance: Tolerance?,

  // ignore marks of up to N pixels (4 if the page's shorter side is over 1,700 pixels, or else 1)
  speck: Size?,
}

Options is cli.Cli { approved as "APPROVED", scan as "SCAN" }

// A mistake in what the user gave the program.
data BadInput { message: Text }

const error_code: u8 = 2

fn indexes_below(count: Size) -> List<Int> { List.filled_by(count, index => index) }

// In either order, this is where all that's reported of a sheet comes from.
fn compare_inputs(
  approved: Input,
  sheet: Input,
  page_boxes: [SignatureBox],
  settings: Settings,
) -> Comparison? {
  // The page is compared with this sheet, by its own boxes and the given settings.
  spec own_areas = page_boxes.map(box => box.area)
  claim before compare.compare(page, scan, given, used) {
    given == own_areas
      and used == settings
      and last PictureFile.read_page(page_file, page_areas, page_settings) returned read_page
      and page_file.path == approved.path
      and page_areas == own_areas
      and page_settings == settings
      and identical(page, read_page)
      and last PictureFile.read_scan(scan_file, scan_areas) returned read_scan
      and scan_file.path == sheet.path
      and scan_areas == own_areas
      and identical(scan, read_scan)
  }

  claim if succeeds {
    last compare.compare returned made and identical(made, result)
  }

  areas = page_boxes.map(box => box.area)
  (page_file, scan_file) = (approved.open(), sheet.open())
  (page, scan) = (page_file.read_page(areas, settings), scan_file.read_scan(areas))
  refuse_boxes_beyond(page.picture.area, page_boxes)
  compare.compare(page, scan, areas, settings)
}

fn check_in_name_order(
  approved: [Input],
  sheets: [Input],
  all_boxes: [SignatureBox],
  settings: Settings,
) -> Contract {
  // No approved page, and no sheet, is passed over.
  claim if succeeds {
    result.page_count == approved.size
      and result.sheets.size == sheets.size
      and every sheet in result.sheets { not sheet.is_blank }
  }

  comparisons = cores.map(indexes_below(sheets.size), index => {
    check_page(index, approved, sheets, all_boxes, settings)
  })

  Contract.in_name_order(approved.size, comparisons)
}

fn check_page(
  index: Int,
  approved: [Input],
  sheets: [Input],
  all_boxes: [SignatureBox],
  settings: Settings,
) -> Comparison? {
  require 0 <= index < sheets.size

  // A page is compared with its own scan, by its own boxes and the user's settings.
  claim before compare_inputs(page, sheet, given, used) {
    index < approved.size
      and identical(page, approved[index])
      and identical(sheet, sheets[index])
      and given == all_boxes.filter(box => box.page == index + 1)
      and used == settings
  }

  // It counts as compared only with the comparison that was made of it.
  claim if succeeds and result is not none {
    last compare_inputs returned made and identical(made, result)
  }

  if index >= approved.size { return none }
  page_boxes = all_boxes.filter(box => box.page == index + 1)
  compare_inputs(approved[index], sheets[index], page_boxes, settings)
}

fn refuse_to_overwrite(report_path: Path, input: cli.File) {
  // A save follows a link even to a file that doesn't exist yet, which `is_within` doesn't.
  for path in [report_path, file_details.resolve_link(report_path)] {
    if io.is_within(path, input.path()) or io.is_same_file(path, input.path()) {
      fail BadInput { message: "the report can't replace {input.text()}, or go inside it" }
    }
  }
}

fn Options.title(self) -> Text { "{@scan.text()}, compared with {@approved.text()}" }

fn Options.settings(self) -> Settings {
  Settings {
    tolerance: @tolerance,
    speck_size: @speck,
    ignores_holes: @holes,
    draws_crops: @report is not none,
  }
}

fn Options.inputs(self, given: cli.File) -> List<Input> {
  inputs = list_inputs(given)
  if @any_order { inputs.map(input => input.rereadable()) } else { inputs }
}

fn Options.read_boxes(self, page_count: Int) -> List<SignatureBox> {
  if @boxes is some(file) { read_boxes(file.path(), page_count) } else { [] }
}

fn run(options: Options) -> u8 {
  // It exits with 0 only if every page was compared, and none has a change or is cut short.
  claim if succeeds and result == 0 and not options.any_order {
    last check_in_name_order returned checked
      and checked.is_whole_and_clean()
      and every sheet in checked.sheets { sheet.pairing is not none }
  }

  // In any order, that goes for each of a page's sheets, and any that's left over has to be blank.
  claim if succeeds and result == 0 and options.any_order {
    last check_in_any_order returned checked and checked.is_whole_and_clean()
  }

  if options.report is some(file) {
    refuse_to_overwrite(file.path(), options.approved)
    refuse_to_overwrite(file.path(), options.scan)
    if options.boxes is some(input) { refuse_to_overwrite(file.path(), input) }
  }

  (approved, sheets) = (options.inputs(options.approved), options.inputs(options.scan))
  all_boxes = options.read_boxes(approved.size)
  checked = if options.any_order {
    check_in_any_order(approved, sheets, all_boxes, options.settings())
  } else {
    check_in_name_order(approved, sheets, all_boxes, options.settings())
  }

  if options.report is some(file) {
    miniatures = draw_miniatures(checked, approved, sheets)
    io.save(file.path(), report.html(options.title(), checked, all_boxes, miniatures).text())
  }

  io.write_stdout(summary.text(checked, all_boxes))
  checked.verdict().exit_code
}

fn main() -> u8 {
  options = cli.read<Options>("pagecheck") catch e { return cli.report(e) }
  run(options) catch e {
    message = match e {
      BadInput(bad) => bad.message
      io.Error(failure) => "{failure.unquoted()}"
    }

    io.report(error_code, "pagecheck: {system.unquoted_line(message)}")
  }
}
