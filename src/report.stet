// Makes one HTML file that holds the verdict and all the crops, to be filed with the contract.
import codec
import markup
import ./boxes { SignatureBox }
import ./contract { Outcome }
import ./plane { Rect }
import ./summary

const style: Html = embed "report_style.html"

// The crops are most of the report, so it's built in place, and none is copied twice.
pub fn html(title: Str, pages: [Outcome], all_boxes: [SignatureBox]) -> Html {
  verdict = contract.verdict(pages)
  var report: Html = """
    <!doctype html>
    <html lang="en">
    <meta charset="utf-8">
    <title>{title}</title>
    {style}
    <h1 class="{verdict.name}">{verdict.sentence}</h1>
    <p>{title}</p>

    """

  add_section(edit report, "Pages", pages.size, i => "{summary.describe_page(pages[i])}")
  report.add("""
    <p>Each crop shows the approved page, then the scan, and then what was
    <b class="added">added</b> and <b class="removed">removed</b>.</p>

    """)

  changes = contract.ranked_changes(pages)
  add_section(edit report, "Changes, largest first", changes.size, i => {
    change = changes[i]
    "{summary.describe_change(change)}{crop_of(pages[change.page - 1], change.mark.area)}"
  })

  states = contract.box_states(pages, all_boxes)
  add_section(edit report, "Signature boxes", states.size, i => {
    box = all_boxes[i]
    "{summary.describe_box(box, states[i])}{crop_of(pages[box.page - 1], box.area)}"
  })

  report.add("</html>")
  report
}

fn add_section(edit report: Html, heading: Str, count: Size, item: fn(Int) -> Html) {
  if count > 0 {
    report.add("<h2>{heading}</h2>\n<ol>\n")
    for i in 0..count { report.add("<li>{item(i)}</li>\n") }
    report.add("</ol>")
  }

  report.add("\n")
}

// A page that wasn't compared, or is identical to its scan, has no crops.
fn crop_of(outcome: Outcome, place: Rect) -> Html {
  :compared(found) = outcome else return ""
  file = found.crops.get(place) else return ""
  source = Url.picture("data:image/png;base64,{codec.base64(file)}") else panic("a crop is a PNG")
  "<img src=\"{source}\" alt=\"The approved page, the scan and their differences\">"
}
