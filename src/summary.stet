// Puts what was found into words.
import ./contract { Change, Outcome }

pub fn text(pages: [Outcome]) -> Text {
  var lines = List<Text>()
  for index, outcome in pages { lines.push("page {index + 1}: {describe_page(outcome)}") }
  for index, change in contract.ranked_changes(pages) {
    lines.push("change {index + 1}: {describe_change(change)}")
  }

  lines.push(contract.verdict(pages).sentence)
  lines.join("\n") + "\n"
}

pub fn describe_page(outcome: Outcome) -> Text {
  match outcome {
    :compared(found) => {
      count = found.changes.size
      changes: Text = if count == 0 { "unchanged" } else { count.with_noun("change", "changes") }
      if found.speck_count == 0 { return changes }
      "{changes} ({found.speck_count.with_noun("speck", "specks")} ignored)"
    }
    :unaligned => "can't be aligned, so it wasn't compared"
  }
}

pub fn describe_change(change: Change) -> Text {
  Change { page, mark } = change
  place = "{mark.area.width()}x{mark.area.height()} at {mark.area.left},{mark.area.top}"
  "page {page}, {mark.kind().name}, {mark.pixel_count().with_noun("pixel", "pixels")} in {place}"
}
