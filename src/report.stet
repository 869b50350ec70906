// Makes one HTML file that holds the verdict and all the crops, to be filed with the contract.
import codec
import markup
import ./boxes { SignatureBox }
import ./contract { Contract, Entry, Verdict }
import ./plane { Rect }
import ./summary

const style: Html = embed "report_style.html"

fn heading(title: Str, verdict: Verdict) -> Html {
  """
    <!doctype html>
    <html lang="en">
    <meta charset="utf-8">
    <title>{title}</title>
    {style}
    <h1 class="{verdict.name}">{verdict.sentence}</h1>
    <p>{title}</p>

    """
}

const legend: Html = """
  <p>Each crop shows the approved page, then the scan, and then what was
  <b class="added">added</b> and <b class="removed">removed</b>.</p>

  """

// `miniatures` has a PNG file for some of the entries. The crops are most of the report, so it's
// built in place, and none is copied twice.
pub fn html(
  title: Str,
  checked: Contract,
  all_boxes: [SignatureBox],
  miniatures: Map<Entry, List<u8>>,
) -> Html {
  var report = heading(title, checked.verdict())
  add_entries(edit report, checked, miniatures)
  report.add(legend)

  changes = checked.ranked_changes()
  add_section(edit report, "Changes, largest first", changes.size, i => {
    change = changes[i]
    "{summary.describe_change(checked, change)}{crop_of(checked, change.sheet, change.mark.area)}"
  })

  // A box that has no new ink is shown on each of its page's sheets.
  states = checked.box_states(all_boxes)
  add_section(edit report, "Signature boxes", states.size, i => {
    (box, state) = (all_boxes[i], states[i])
    shown: List<Int> = if state is :new_ink(_, sheet) {
      [sheet]
    } else {
      checked.sheets_of(box.page)
    }

    var item: Html = "{summary.describe_box(checked, box, state)}"
    for sheet in shown { item.add(crop_of(checked, sheet, box.area)) }
    item
  })

  report.add("</html>")
  report
}

fn add_entries(edit report: Html, checked: Contract, miniatures: Map<Entry, List<u8>>) {
  entries = checked.entries()

  // In name order, the list's own numbers are the pages'.
  if checked.order == :by_name {
    return add_section(edit report, "Pages", entries.size, i => {
      "{summary.describe_outcome(checked, entries[i])}"
    })
  }

  report.add("<h2>Pages and sheets</h2>\n<ul>\n")
  for entry in entries {
    line = summary.describe_entry(checked, entry)
    shown: Html = if miniatures.get(entry) is some(file) { image(file, line) } else { "" }
    report.add("<li>{line}{shown}</li>\n")
  }

  report.add("</ul>\n")
  if checked.is_out_of_order() { report.add("<p>{summary.out_of_order}</p>\n") }
}

fn add_section(edit report: Html, name: Str, count: Size, item: fn(Int) -> Html) {
  if count > 0 {
    report.add("<h2>{name}</h2>\n<ol>\n")
    for i in 0..count { report.add("<li>{item(i)}</li>\n") }
    report.add("</ol>")
  }

  report.add("\n")
}

// A sheet that wasn't compared, or is identical to its page, has no crops.
fn crop_of(checked: Contract, sheet: Int, place: Rect) -> Html {
  pairing = checked.sheets[sheet].pairing else return ""
  file = pairing.found.crops.get(place) else return ""
  crop = image(file, "The approved page, the scan and their differences")
  name = summary.name_sheet(checked, sheet) else return crop
  "<figure><figcaption>{name}</figcaption>{crop}</figure>"
}

fn image(file: [u8], description: Str) -> Html {
  source = Url.picture("data:image/png;base64,{codec.base64(file)}") else panic("it's a PNG file")
  "<img src=\"{source}\" alt=\"{description}\">"
}
