// Puts what was found into words.
import printf
import ./boxes { SignatureBox }
import ./compare { Comparison }
import ./contract { BoxState, Change, Contract, Entry }

pub const out_of_order = "the sheets are out of order"

pub fn text(checked: Contract, all_boxes: [SignatureBox]) -> Text {
  var lines = checked.entries().map(entry => describe_entry(checked, entry))
  if checked.is_out_of_order() { lines.push(out_of_order) }
  for index, change in checked.ranked_changes() {
    lines.push("change {index + 1}: {describe_change(checked, change)}")
  }

  for index, state in checked.box_states(all_boxes) {
    lines.push("box {describe_box(checked, all_boxes[index], state)}")
  }

  lines.push(checked.verdict().sentence)
  lines.join("\n") + "\n"
}

// Returns none in name order, where a sheet goes by its page's number.
pub fn name_sheet(checked: Contract, index: Int) -> Text? {
  if checked.order == :by_name { return none }
  "sheet \"{printf.replace_control_chars(checked.sheets[index].name)}\""
}

fn name_page_and_sheet(checked: Contract, index: Int) -> Text {
  name = name_sheet(checked, index) else return "page {index + 1}"
  if checked.sheets[index].pairing is some(pairing) { "page {pairing.page}, {name}" } else { name }
}

pub fn describe_entry(checked: Contract, entry: Entry) -> Text {
  subject: Text = match entry {
    :sheet(index) => name_page_and_sheet(checked, index)
    :not_found(page) => "page {page}"
  }

  "{subject}: {describe_outcome(checked, entry)}"
}

pub fn describe_outcome(checked: Contract, entry: Entry) -> Text {
  is_by_name = checked.order == :by_name
  :sheet(index) = entry else {
    return if is_by_name { "missing from the scan" } else { "not found in the scan" }
  }

  sheet = checked.sheets[index]
  match sheet.pairing {
    some(pairing) => describe_comparison(pairing.found)
    none if sheet.is_blank => "blank"
    none if not is_by_name => "matches no approved page"
    none if index < checked.page_count => "can't be aligned, so it wasn't compared"
    none => "in the scan, but not approved"
  }
}

fn describe_comparison(found: Comparison) -> Text {
  changes: Text = match (found.changes.size, found.is_cut_short) {
    (0, false) => "unchanged"
    (0, true) => "cut short, no changes in the rest"
    (count, false) => count.with_noun("change", "changes")
    (count, true) => "cut short, {count.with_noun("change", "changes")}"
  }

  var ignored = List<Text>()
  if found.holes.size > 0 { ignored.push(found.holes.size.with_noun("hole", "holes")) }
  if found.speck_count > 0 { ignored.push(found.speck_count.with_noun("speck", "specks")) }
  if ignored.is_empty() { changes } else { "{changes} ({ignored.join(" and ")} ignored)" }
}

pub fn describe_change(checked: Contract, change: Change) -> Text {
  (mark, area) = (change.mark, change.mark.area)
  pixels = mark.pixel_count().with_noun("pixel", "pixels")
  place = "{area.width()}x{area.height()} at {area.left},{area.top}"
  "{name_page_and_sheet(checked, change.sheet)}, {mark.kind().name}, {pixels} in {place}"
}

pub fn describe_box(checked: Contract, box: SignatureBox, state: BoxState) -> Text {
  ink: Text = match state {
    :new_ink(pixels, sheet) => {
      amount = "new ink ({pixels.with_noun("pixel", "pixels")})"
      if name_sheet(checked, sheet) is some(name) { "{amount} on {name}" } else { amount }
    }
    :empty => "no new ink"
    :not_checked => "not checked"
  }

  "\"{printf.replace_control_chars(box.name)}\" on page {box.page}: {ink}"
}
