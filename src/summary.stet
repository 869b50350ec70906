// Puts what was found into words.
import printf
import ./boxes { SignatureBox }
import ./compare { Comparison }
import ./contract { BoxState, Change, Outcome }
import ./marks { Mark }
import ./pile { BoxFinding, Entry, Pile }

pub fn text(pages: [Outcome], all_boxes: [SignatureBox]) -> Text {
  var lines = List<Text>()
  for index, outcome in pages { lines.push("page {index + 1}: {describe_page(outcome)}") }
  for index, change in contract.ranked_changes(pages) {
    lines.push("change {index + 1}: {describe_change(change)}")
  }

  for index, state in contract.box_states(pages, all_boxes) {
    lines.push("box {describe_box(all_boxes[index], state)}")
  }

  lines.push(contract.verdict(pages).sentence)
  lines.join("\n") + "\n"
}

pub fn describe_page(outcome: Outcome) -> Text {
  match outcome {
    :compared(found) => describe_comparison(found)
    :unaligned => "can't be aligned, so it wasn't compared"
    :missing => "missing from the scan"
    :extra => "in the scan, but not approved"
  }
}

fn describe_comparison(found: Comparison) -> Text {
  changes: Text = match (found.changes.size, found.is_cut_short) {
    (0, false) => "unchanged"
    (0, true) => "cut short, no changes in the rest"
    (count, false) => count.with_noun("change", "changes")
    (count, true) => "cut short, {count.with_noun("change", "changes")}"
  }

  var ignored = List<Text>()
  if found.holes.size > 0 { ignored.push(found.holes.size.with_noun("hole", "holes")) }
  if found.speck_count > 0 { ignored.push(found.speck_count.with_noun("speck", "specks")) }
  if ignored.is_empty() { changes } else { "{changes} ({ignored.join(" and ")} ignored)" }
}

pub fn describe_change(change: Change) -> Text {
  "page {change.page}, {describe_mark(change.mark)}"
}

fn describe_mark(mark: Mark) -> Text {
  place = "{mark.area.width()}x{mark.area.height()} at {mark.area.left},{mark.area.top}"
  "{mark.kind().name}, {mark.pixel_count().with_noun("pixel", "pixels")} in {place}"
}

pub fn describe_box(box: SignatureBox, state: BoxState) -> Text {
  ink: Text = match state {
    :new_ink(pixels) => "new ink ({pixels.with_noun("pixel", "pixels")})"
    :empty => "no new ink"
    :not_checked => "not checked"
  }

  "\"{printf.replace_control_chars(box.name)}\" on page {box.page}: {ink}"
}

pub const out_of_order = "the sheets are out of order"

// The same for sheets in any order.
pub fn pile_text(checked: Pile, all_boxes: [SignatureBox]) -> Text {
  var lines = checked.entries().map(entry => describe_entry(checked, entry))
  if checked.is_out_of_order() { lines.push(out_of_order) }
  for index, change in checked.ranked_changes() {
    lines.push("change {index + 1}: {describe_sheet_change(checked, change)}")
  }

  for index, box in all_boxes {
    lines.push("box {describe_box_finding(checked, box, checked.box_finding(all_boxes, index))}")
  }

  lines.push(checked.verdict().sentence)
  lines.join("\n") + "\n"
}

pub fn name_sheet(checked: Pile, index: Int) -> Text {
  "sheet \"{printf.replace_control_chars(checked.sheets[index].name)}\""
}

pub fn describe_entry(checked: Pile, entry: Entry) -> Text {
  match entry {
    :not_found(page) => "page {page}: not found in the scan"
    :sheet(index) => {
      (sheet, name) = (checked.sheets[index], name_sheet(checked, index))
      match sheet.pairing {
        some(pairing) => "page {pairing.page}, {name}: {describe_comparison(pairing.found)}"
        none if sheet.is_blank => "{name}: blank"
        none => "{name}: matches no approved page"
      }
    }
  }
}

pub fn describe_sheet_change(checked: Pile, change: pile.Change) -> Text {
  "page {change.page}, {name_sheet(checked, change.sheet)}, {describe_mark(change.mark)}"
}

pub fn describe_box_finding(checked: Pile, box: SignatureBox, finding: BoxFinding) -> Text {
  sheet = finding.sheet else return describe_box(box, finding.state)
  "{describe_box(box, finding.state)} on {name_sheet(checked, sheet)}"
}
