// Puts what was found into words.
import printf
import ./boxes { SignatureBox }
import ./contract { BoxState, Change, Outcome }

pub fn text(pages: [Outcome], all_boxes: [SignatureBox]) -> Text {
  var lines = List<Text>()
  for index, outcome in pages { lines.push("page {index + 1}: {describe_page(outcome)}") }
  for index, change in contract.ranked_changes(pages) {
    lines.push("change {index + 1}: {describe_change(change)}")
  }

  for index, state in contract.box_states(pages, all_boxes) {
    lines.push("box {describe_box(all_boxes[index], state)}")
  }

  lines.push(contract.verdict(pages).sentence)
  lines.join("\n") + "\n"
}

pub fn describe_page(outcome: Outcome) -> Text {
  match outcome {
    :compared(found) => {
      changes: Text = match (found.changes.size, found.is_cut_short) {
        (0, false) => "unchanged"
        (0, true) => "cut short, no changes in the rest"
        (count, false) => count.with_noun("change", "changes")
        (count, true) => "cut short, {count.with_noun("change", "changes")}"
      }

      if found.speck_count == 0 { return changes }
      "{changes} ({found.speck_count.with_noun("speck", "specks")} ignored)"
    }
    :unaligned => "can't be aligned, so it wasn't compared"
    :missing => "missing from the scan"
    :extra => "in the scan, but not approved"
  }
}

pub fn describe_change(change: Change) -> Text {
  Change { page, mark } = change
  place = "{mark.area.width()}x{mark.area.height()} at {mark.area.left},{mark.area.top}"
  "page {page}, {mark.kind().name}, {mark.pixel_count().with_noun("pixel", "pixels")} in {place}"
}

pub fn describe_box(box: SignatureBox, state: BoxState) -> Text {
  ink: Text = match state {
    :new_ink(pixels) => "new ink ({pixels.with_noun("pixel", "pixels")})"
    :empty => "no new ink"
    :not_checked => "not checked"
  }

  "\"{printf.replace_control_chars(box.name)}\" on page {box.page}: {ink}"
}
