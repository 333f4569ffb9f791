// Shows each test page beside its twin. They're in frames, so it's the tester's own browser that
// draws them. The gallery is laid out with tables, since flexible layout is what may be broken.
import markup
import ./drops { Dropped }
import ./pages { tests_folder }
import ./rows { Row }
import ./suite { Group, Test }
import ./viewports { Viewport, viewport }

// Browsers stop loading frames at about a thousand on a page, and slow down well before that.
const pairs_per_page = 50

const style: Html = embed "gallery_style.html"

pub fn page_count(groups: [Group]) -> Int {
  max(groups.sum(group => group.tests.size).ceil_div(pairs_per_page), 1)
}

// Pages are counted from 0 here, and from 1 where a tester sees them.
pub fn file_name(index: Int) -> Text {
  if index == 0 { "index.html" } else { "page-{index + 1}.html" }
}

pub fn page(groups: [Group], index: Int) -> Html {
  var sections = List<Html>(), first = index * pairs_per_page
  for group in groups {
    for at in max(first, 0)..min(first + pairs_per_page, group.tests.size) {
      sections.push(section(group.tests[at]))
    }

    first -= group.tests.size
  }

  overview: Html = if index == 0 { summary(groups) } else { "" }
  links = navigation(index, page_count(groups))
  """
    <!DOCTYPE html>
    <html lang="en">
    <meta charset="utf-8">
    <title>Paired layout tests, page {index + 1}</title>
    {style}<h1>Paired layout tests</h1>
    <p>At 100% zoom, the two pictures in each pair should look identical.</p>
    {overview}
    {links}
    {sections}{links}

    """
}

fn summary(groups: [Group]) -> Html {
  var lines: Html = "", earlier_tests = 0
  for group in groups {
    name: Html = if group.tests.first() is some(first) {
      "<a href=\"./{file_name(earlier_tests / pairs_per_page)}#{first.name}\">{group.name}</a>"
    } else {
      "{group.name}"
    }

    lines.add("<tr><td>{name}</td><td>{group.target.word}</td><td>{group.tests.size}</td>")
    for at, reason in Dropped.all {
      lines.add("{line_break(at, 3)}<td>{group.dropped.count(reason)}</td>")
    }

    lines.add("</tr>\n")
    earlier_tests += group.tests.size
  }

  var headings: Html = "<th>Scenario</th><th>Target</th><th>Kept</th>"
  for at, reason in Dropped.all {
    headings.add("{line_break(at, 2)}<th>Dropped: {reason.label}</th>")
  }

  """
    <table class="summary">
    <tr>{headings}</tr>
    {lines}</table>
    """
}

// What goes before a cell, to give the page's source this many of them on a line.
fn line_break(at: Int, per_line: Int) -> Str {
  if at % per_line == 0 { "\n" } else { "" }
}

fn navigation(index: Int, count: Int) -> Html {
  var links = List<Html>()
  if index > 0 {
    links.push("<a href=\"./{file_name(index - 1)}\">Previous</a>")
  }

  if index + 1 < count { links.push("<a href=\"./{file_name(index + 1)}\">Next</a>") }
  "<nav>Page {index + 1} of {count}{links}</nav>"
}

fn section(kept: Test) -> Html {
  row = kept.pair.row
  widths = kept.pair.twin.boxes.map(box => "{box.rect.right - box.rect.left}").join(", ")
  window = viewport(kept.pair.twin)
  """
    <section id="{kept.name}">
    <h2>{kept.name}</h2>
    <p>Width {row.width}px, gap {row.gap}px, {row.direction.css}, {row.wrap.css},
    {row.text_direction.name}{height_and_alignment_caption(row)}. Expected box widths: {widths}.</p>
    <table><tr>
    {cell("Flexible layout", kept.page_file(), window)}
    {cell("Fixed positions", kept.twin_file(), window)}
    </tr></table>
    </section>

    """
}

// Continues the sentence about the row, and adds one for each box with a height or an alignment of
// its own.
fn height_and_alignment_caption(row: Row) -> Text {
  var caption = ""
  for item in row.height_and_alignment() { caption.add(", {item.property} {item.value}") }
  for at, box in row.boxes {
    own = box.height_and_alignment().map(item => "{item.property} {item.value}")
    if not own.is_empty() { caption.add(". Box {at + 1}: {own.join(", ")}") }
  }

  caption
}

fn cell(label: Str, file: Str, window: Viewport) -> Html {
  address: Url = "./{tests_folder}/{file}"
  """
    <td><a href="{address}">{label}</a>
    <iframe src="{address}" title="{label}" loading="lazy"
    width="{window.width}" height="{window.height}"></iframe></td>
    """
}
