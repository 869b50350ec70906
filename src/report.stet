// Makes one HTML file that holds the verdict and all the crops, to be filed with the contract.
import codec
import markup
import ./boxes { SignatureBox }
import ./contract { Outcome, Verdict }
import ./pile { Entry, Pile }
import ./plane { Rect }
import ./summary

const style: Html = embed "report_style.html"

fn heading(title: Str, verdict: Verdict) -> Html {
  """
    <!doctype html>
    <html lang="en">
    <meta charset="utf-8">
    <title>{title}</title>
    {style}
    <h1 class="{verdict.name}">{verdict.sentence}</h1>
    <p>{title}</p>

    """
}

const legend: Html = """
  <p>Each crop shows the approved page, then the scan, and then what was
  <b class="added">added</b> and <b class="removed">removed</b>.</p>

  """

// The crops are most of the report, so it's built in place, and none is copied twice.
pub fn html(title: Str, pages: [Outcome], all_boxes: [SignatureBox]) -> Html {
  var report = heading(title, contract.verdict(pages))
  add_section(edit report, "Pages", pages.size, i => "{summary.describe_page(pages[i])}")
  report.add(legend)

  changes = contract.ranked_changes(pages)
  add_section(edit report, "Changes, largest first", changes.size, i => {
    change = changes[i]
    "{summary.describe_change(change)}{crop_of(pages[change.page - 1], change.mark.area)}"
  })

  states = contract.box_states(pages, all_boxes)
  add_section(edit report, "Signature boxes", states.size, i => {
    box = all_boxes[i]
    "{summary.describe_box(box, states[i])}{crop_of(pages[box.page - 1], box.area)}"
  })

  report.add("</html>")
  report
}

// The same for sheets in any order. `miniatures` has a PNG file for some of the entries.
pub fn pile_html(
  title: Str,
  checked: Pile,
  all_boxes: [SignatureBox],
  miniatures: Map<Entry, List<u8>>,
) -> Html {
  var report = heading(title, checked.verdict())
  report.add("<h2>Pages and sheets</h2>\n<ul>\n")
  for entry in checked.entries() {
    line = summary.describe_entry(checked, entry)
    shown: Html = if miniatures.get(entry) is some(file) { image(file, line) } else { "" }
    report.add("<li>{line}{shown}</li>\n")
  }

  report.add("</ul>\n")
  if checked.is_out_of_order() { report.add("<p>{summary.out_of_order}</p>\n") }
  report.add(legend)

  changes = checked.ranked_changes()
  add_section(edit report, "Changes, largest first", changes.size, i => {
    change = changes[i]
    crop = sheet_crop(checked, change.sheet, change.mark.area)
    "{summary.describe_sheet_change(checked, change)}{crop}"
  })

  // A box that has no new ink is shown on each of its page's sheets.
  add_section(edit report, "Signature boxes", all_boxes.size, i => {
    (box, finding) = (all_boxes[i], checked.box_finding(all_boxes, i))
    var item: Html = "{summary.describe_box_finding(checked, box, finding)}"
    for sheet in checked.sheets_of(box.page) {
      if finding.sheet is none or finding.sheet == sheet {
        item.add(sheet_crop(checked, sheet, box.area))
      }
    }

    item
  })

  report.add("</html>")
  report
}

fn add_section(edit report: Html, name: Str, count: Size, item: fn(Int) -> Html) {
  if count > 0 {
    report.add("<h2>{name}</h2>\n<ol>\n")
    for i in 0..count { report.add("<li>{item(i)}</li>\n") }
    report.add("</ol>")
  }

  report.add("\n")
}

// A page that wasn't compared, or is identical to its scan, has no crops.
fn crop_of(outcome: Outcome, place: Rect) -> Html {
  :compared(found) = outcome else return ""
  file = found.crops.get(place) else return ""
  image(file, crop_description)
}

fn sheet_crop(checked: Pile, sheet: Int, place: Rect) -> Html {
  pairing = checked.sheets[sheet].pairing else return ""
  file = pairing.found.crops.get(place) else return ""
  caption: Html = "<figcaption>{summary.name_sheet(checked, sheet)}</figcaption>"
  "<figure>{caption}{image(file, crop_description)}</figure>"
}

const crop_description = "The approved page, the scan and their differences"

fn image(file: [u8], description: Str) -> Html {
  source = Url.picture("data:image/png;base64,{codec.base64(file)}") else panic("it's a PNG file")
  "<img src=\"{source}\" alt=\"{description}\">"
}
