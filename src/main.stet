// pagecheck APPROVED SCAN [--any-order] [--holes] [--boxes FILE] [--report FILE]
//
// This is the only module that reads or writes files.
part any_order

import cli
import cores
import file_details
import io
import system
import ./align
import ./blank
import ./boxes { SignatureBox }
import ./compare { Comparison }
import ./contract { Contract, Entry, Pairing, Sheet }
import ./crop
import ./difference { Tolerance }
import ./glance { Outline }
import ./limits { Settings }
import ./matching { Fit, Hint }
import ./page_order
import ./picture
import ./plane { Rect }
import ./png
import ./prepare { Page, RawScan }
import ./raster
import ./readers
import ./report
import ./summary
import ./thumbnail { Thumbnail }

// Compares a scanned, signed contract with the approved page images. Exits with 0 if it's
// unchanged, 1 if it changed, 2 for an error, and 3 if a page can't be aligned or is cut short.
data Options {
  approved: cli.File,  // an approved page, or a folder of them
  scan: cli.File,      // its scan, or a folder of scans
  any_order: Bool,     // pair scans with pages by what's on them, and not by name
  holes: Bool,         // pass over punched holes in the margins, and count them
  boxes: cli.File?,    // the signature boxes, as lines of PAGE LEFT TOP WIDTH HEIGHT NAME
  report: cli.File?,   // write an HTML report with side-by-side crops

  // how many pixels ink may stray (2 if the page's shorter side is over 1,700 pixels, or else 1)
  tolerance: Tolerance?,

  // ignore marks of up to N pixels (4 if the page's shorter side is over 1,700 pixels, or else 1)
  speck: Size?,
}

Options is cli.Cli { approved as "APPROVED", scan as "SCAN" }

// A mistake in what the user gave the program.
data BadInput { message: Text }

const error_code: u8 = 2

// Returns the name and the path of the file itself, or of each file in a folder.
fn list_files(given: cli.File) -> List<(Text, Path)> {
  path = given.path()
  if io.stat(path)?.kind != :folder {
    return [(given.text().cut_last('/').1 else given.text(), path)]
  }

  names = page_order.sorted(io.list_names(path))
  if names.is_empty() { fail BadInput { message: "{path}: the folder has no pages" } }
  var files = List<(Text, Path)>()
  for name in names { files.push((name, "{path}/{name}")) }
  files
}

fn list_pages(given: cli.File) -> List<Path> { list_files(given).map(((_, path)) => path) }

fn indexes_below(count: Size) -> List<Int> { List.filled_by(count, index => index) }

// A PNG file is decoded as it's read. Any other file, or a pipe, is read whole.
type PictureFile = open_png(io.File) | whole(List<u8>)

fn open_picture(path: Path) -> PictureFile {
  file = io.open(path)
  is_png = file.stat().kind == :file
    and file.read_exact(0, png.signature.size) is some(start)
    and png.is_png(start)
  if is_png { :open_png(file) } else { :whole(file.read_all()) }
}

// Passes each row of darkness to `use`.
fn read_rows(path: Path, take source: PictureFile, use: fn(Rect, Int, [u8])) {
  decode(path, source, use) catch raster.Problem(problem) {
    fail BadInput { message: "{path}: {problem.message}" }
  }
}

fn decode(path: Path, take source: PictureFile, use: fn(Rect, Int, [u8])) {
  match source {
    :whole(bytes) => picture.each_row(bytes, use)
    :open_png(file) => stream_rows(file, use) catch io.Error { reason: :changed, .. } {
      // Another program is rewriting the file, and `io.read` tries again until that's over.
      picture.each_row(io.read(path), use)
    }
  }
}

fn stream_rows(file: io.File, use: fn(Rect, Int, [u8])) {
  file.fail_if_changed(
    () => png.stream_rows(file.size(), (at, edit into) => {
      if file.read_at(at, edit into) < into.size { fail file.error(:changed) }
    }, use)
  )
}

fn read_pictures(
  page_path: Path,
  scan_path: Path,
  areas: [Rect],
  settings: Settings,
) -> (Page, RawScan) {
  claim before readers.pair(given) { given == areas }
  claim if succeeds {
    open_picture(page_path) returned _ and open_picture(scan_path) returned _
  }

  (page_file, scan_file) = (open_picture(page_path), open_picture(scan_path))
  var (page_reader, scan_reader) = readers.pair(areas)
  read_rows(page_path, page_file, (area, y, row) => page_reader.add_row(area, y, row))
  page = page_reader.finish(settings)
  read_rows(scan_path, scan_file, (area, y, row) => scan_reader.add_row(area, y, row))
  (page, scan_reader.finish())
}

fn read_boxes(path: Path, page_count: Int) -> List<SignatureBox> {
  text = io.read_text(path)
  listed = boxes.parse(text) catch bad {
    fail BadInput { message: "{path}:{bad.number}: expected PAGE LEFT TOP WIDTH HEIGHT NAME" }
  }

  if listed.first_where(box => box.page > page_count) is some(box) {
    fail BadInput { message: "the box \"{box.name}\" is on page {box.page}, which wasn't approved" }
  }

  listed
}

fn refuse_boxes_beyond(page: Rect, page_boxes: [SignatureBox]) {
  if page_boxes.first_where(box => not page.covers(box.area)) is some(box) {
    fail BadInput { message: "the box \"{box.name}\" goes beyond the edge of page {box.page}" }
  }
}

// Pairs the approved pages with the scans, in order.
fn check_in_name_order(
  approved: [Path],
  scans: [Path],
  all_boxes: [SignatureBox],
  settings: Settings,
) -> Contract {
  // No approved page, and no scan, is passed over.
  claim if succeeds {
    result.page_count == approved.size
      and result.sheets.size == scans.size
      and every sheet in result.sheets { not sheet.is_blank }
  }

  comparisons = cores.map(
    indexes_below(scans.size),
    index => check_page(index, approved, scans, all_boxes, settings),
  )
  Contract.in_name_order(approved.size, comparisons)
}

fn check_page(
  index: Int,
  approved: [Path],
  scans: [Path],
  all_boxes: [SignatureBox],
  settings: Settings,
) -> Comparison? {
  require index >= 0

  // A page is read with its own scan, and is compared with its own boxes and the user's settings.
  spec own_boxes = all_boxes.filter(box => box.page == index + 1).map(box => box.area)
  claim before read_pictures(page_path, scan_path, given, _) {
    index < approved.size
      and index < scans.size
      and page_path == approved[index]
      and scan_path == scans[index]
      and given == own_boxes
  }

  claim before compare.compare(_, _, given, used) { given == own_boxes and used == settings }

  // It counts as compared only with the comparison that was made of it.
  claim if succeeds and result is some(found) {
    last compare.compare returned made and identical(made, some(found))
  }

  if index >= approved.size { return none }

  page_boxes = all_boxes.filter(box => box.page == index + 1)
  areas = page_boxes.map(box => box.area)
  (page, scan) = read_pictures(approved[index], scans[index], areas, settings)
  refuse_boxes_beyond(page.picture.area, page_boxes)
  compare.compare(page, scan, areas, settings)
}

fn refuse_to_overwrite(report_path: Path, input: cli.File) {
  // A save follows a link even to a file that doesn't exist yet, which `is_within` doesn't.
  for path in [report_path, file_details.resolve_link(report_path)] {
    if io.is_within(path, input.path()) or io.is_same_file(path, input.path()) {
      fail BadInput { message: "the report can't replace {input.text()}, or go inside it" }
    }
  }
}

fn Options.title(self) -> Text { "{@scan.text()}, compared with {@approved.text()}" }

fn Options.settings(self) -> Settings {
  Settings {
    tolerance: @tolerance,
    speck_size: @speck,
    ignores_holes: @holes,
    draws_crops: @report is not none,
  }
}

fn Options.read_boxes(self, page_count: Int) -> List<SignatureBox> {
  if @boxes is some(file) { read_boxes(file.path(), page_count) } else { [] }
}

fn run_in_order(options: Options) -> u8 {
  (approved, scans) = (list_pages(options.approved), list_pages(options.scan))
  all_boxes = options.read_boxes(approved.size)
  pages = check_in_name_order(approved, scans, all_boxes, options.settings())
  if options.report is some(file) {
    io.save(file.path(), report.html(options.title(), pages, all_boxes, Map()).text())
  }

  io.write_stdout(summary.text(pages, all_boxes))
  pages.verdict().exit_code
}

fn run_in_any_order(options: Options) -> u8 {
  (approved, sheets) = (list_inputs(options.approved), list_inputs(options.scan))
  all_boxes = options.read_boxes(approved.size)
  checked = check_in_any_order(approved, sheets, all_boxes, options.settings())
  if options.report is some(file) {
    miniatures = draw_miniatures(checked, approved, sheets)
    io.save(file.path(), report.html(options.title(), checked, all_boxes, miniatures).text())
  }

  io.write_stdout(summary.text(checked, all_boxes))
  checked.verdict().exit_code
}

fn run(options: Options) -> u8 {
  // It exits with 0 only if every page was compared, and none has a change or is cut short.
  claim if succeeds and result == 0 and not options.any_order {
    last check_in_name_order returned checked
      and checked.is_whole_and_clean()
      and every sheet in checked.sheets { sheet.pairing is not none }
  }

  // In any order, that goes for each of a page's sheets, and any that's left over has to be blank.
  claim if succeeds and result == 0 and options.any_order {
    last check_in_any_order returned checked and checked.is_whole_and_clean()
  }

  if options.report is some(file) {
    refuse_to_overwrite(file.path(), options.approved)
    refuse_to_overwrite(file.path(), options.scan)
    if options.boxes is some(input) { refuse_to_overwrite(file.path(), input) }
  }

  if options.any_order { run_in_any_order(options) } else { run_in_order(options) }
}

fn main() -> u8 {
  options = cli.read<Options>("pagecheck") catch e { return cli.report(e) }
  run(options) catch e {
    message = match e {
      BadInput(bad) => bad.message
      io.Error(failure) => "{failure.unquoted()}"
    }

    io.report(error_code, "pagecheck: {system.unquoted_line(message)}")
  }
}
