// Reads the pictures and the boxes that the command line names.
part of main

// A picture's file. If that's a pipe and is needed more than once, its bytes are `held`.
data Input { path: Path, name: Text, held: List<u8>? = none }

// Returns the file itself, or each file in a folder.
fn list_inputs(given: cli.File) -> List<Input> {
  path = given.path()
  if io.stat(path)?.kind != :folder {
    return [Input { path, name: given.text().cut_last('/').1 else given.text() }]
  }

  names = page_order.sorted(io.list_names(path))
  if names.is_empty() { fail BadInput { message: "{path}: the folder has no pages" } }
  names.map(name => Input { path: "{path}/{name}", name })
}

fn Input.rereadable(self) -> Input {
  if io.stat(@path)?.kind == :file {
    self
  } else {
    Input { ..self, held: io.open(@path).read_all() }
  }
}

// A PNG file is decoded as it's read. Any other file, or a pipe, is read whole.
type Source = open_png(io.File) | whole(List<u8>)

fn open_source(path: Path) -> Source {
  file = io.open(path)
  is_png = file.stat().kind == :file
    and file.read_exact(0, png.signature.size) is some(start)
    and png.is_png(start)
  if is_png { :open_png(file) } else { :whole(file.read_all()) }
}

data PictureFile { path: Path, source: Source }

fn Input.open(self) -> PictureFile {
  claim if succeeds { result.path == @path }
  claim if succeeds and @held is none { open_source(@path) returned _ }

  source: Source = if @held is some(bytes) { :whole(bytes) } else { open_source(@path) }
  PictureFile { path: @path, source }
}

fn PictureFile.read_page(take self, areas: [Rect], settings: Settings) -> Page {
  claim before PageReader.new(given) { given == areas }

  var reader = PageReader.new(areas)
  @read_rows((area, y, row) => reader.add_row(area, y, row))
  reader.finish(settings)
}

fn PictureFile.read_scan(take self, areas: [Rect]) -> RawScan {
  claim before ScanReader.new(given) { given == areas }

  var reader = ScanReader.new(areas)
  @read_rows((area, y, row) => reader.add_row(area, y, row))
  reader.finish()
}

// Passes each row of darkness to `use`.
fn PictureFile.read_rows(take self, use: fn(Rect, Int, [u8])) {
  @decode(use) catch raster.Problem(problem) {
    fail BadInput { message: "{@path}: {problem.message}" }
  }
}

fn PictureFile.decode(self, use: fn(Rect, Int, [u8])) {
  match @source {
    :whole(bytes) => picture.each_row(bytes, use)
    :open_png(file) => stream_rows(file, use) catch io.Error { reason: :changed, .. } {
      // Another program is rewriting the file, and `io.read` tries again until that's over.
      picture.each_row(io.read(@path), use)
    }
  }
}

fn stream_rows(file: io.File, use: fn(Rect, Int, [u8])) {
  file.fail_if_changed(
    () => png.stream_rows(file.size(), (at, edit into) => {
      if file.read_at(at, edit into) < into.size { fail file.error(:changed) }
    }, use)
  )
}

fn read_boxes(path: Path, page_count: Int) -> List<SignatureBox> {
  text = io.read_text(path)
  listed = boxes.parse(text) catch bad {
    fail BadInput { message: "{path}:{bad.number}: expected PAGE LEFT TOP WIDTH HEIGHT NAME" }
  }

  if listed.first_where(box => box.page > page_count) is some(box) {
    fail BadInput { message: "the box \"{box.name}\" is on page {box.page}, which wasn't approved" }
  }

  listed
}

fn refuse_boxes_beyond(page: Rect, page_boxes: [SignatureBox]) {
  if page_boxes.first_where(box => not page.covers(box.area)) is some(box) {
    fail BadInput { message: "the box \"{box.name}\" goes beyond the edge of page {box.page}" }
  }
}
