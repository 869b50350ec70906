// Makes one HTML file that holds the verdict and all the crops, to be filed with the contract.
import codec
import markup
import ./boxes { SignatureBox }
import ./contract { Outcome }
import ./plane { Rect }
import ./summary

const style: Html = embed "report_style.html"

pub fn html(title: Str, pages: [Outcome], all_boxes: [SignatureBox]) -> Html {
  var page_items = List<Html>(), change_items = List<Html>(), box_items = List<Html>()
  for outcome in pages {
    page_items.push("<li>{summary.describe_page(outcome)}</li>\n")
  }

  for change in contract.ranked_changes(pages) {
    picture = crop_of(pages[change.page - 1], change.mark.area)
    change_items.push("<li>{summary.describe_change(change)}{picture}</li>\n")
  }

  for index, state in contract.box_states(pages, all_boxes) {
    box = all_boxes[index]
    box_items.push(
      "<li>{summary.describe_box(box, state)}{crop_of(pages[box.page - 1], box.area)}</li>\n"
    )
  }

  verdict = contract.verdict(pages)
  """
    <!doctype html>
    <html lang="en">
    <meta charset="utf-8">
    <title>{title}</title>
    {style}
    <h1 class="{verdict.name}">{verdict.sentence}</h1>
    <p>{title}</p>
    {section("Pages", page_items)}
    <p>Each crop shows the approved page, then the scan, and then what was
    <b class="added">added</b> and <b class="removed">removed</b>.</p>
    {section("Changes, largest first", change_items)}
    {section("Signature boxes", box_items)}
    </html>
    """
}

fn section(heading: Str, items: [Html]) -> Html {
  if items.is_empty() { return "" }
  "<h2>{heading}</h2>\n<ol>\n{items}</ol>"
}

// A page that wasn't compared, or is identical to its scan, has no crops.
fn crop_of(outcome: Outcome, place: Rect) -> Html {
  :compared(found) = outcome else return ""
  file = found.crops.get(place) else return ""
  source = Url.picture("data:image/png;base64,{codec.base64(file)}") else panic("a crop is a PNG")
  "<img src=\"{source}\" alt=\"The approved page, the scan and their differences\">"
}
