// The two pages of a test, in the form of a Web Platform Tests reftest. They show no text, so fonts
// can't make them differ.
import markup
import ./colors { frame_color }
import ./pictures { PaintedBox }
import ./rows { BoxStyle, Declaration, default_box_height }
import ./suite { Test }
import ./viewports { Viewport, viewport }

pub const tests_folder = "tests"

pub fn test_page(kept: Test) -> Text {
  row = kept.pair.row
  head: Html = """
    <title>CSS flexible layout, {kept.pair.target.property}: {kept.name}</title>
    <link rel="help" href="https://www.w3.org/TR/css-flexbox-1/#layout-algorithm">
    <link rel="match" href="./{kept.twin_file()}">
    """

  var style = "display: flex; flex-flow: {row.direction.css} {row.wrap.css}; "
    + "direction: {row.text_direction.name}; gap: {row.gap}px; width: {row.width}px"
  declare(edit style, row.height_and_alignment())

  page(head, viewport(kept.pair.twin), style, row.boxes.map(box => flexible_style(box)))
}

fn flexible_style(box: BoxStyle) -> Text {
  max_width = if box.max_width is some(width) { "{width}px" } else { "none" }
  var style = "flex: {box.grow} {box.shrink} {box.width}px; min-width: {box.min_width}px"
  style.add("; max-width: {max_width}")

  // This default is ours and not CSS's, so the browser has to be told it.
  if box.height == default_box_height { style.add("; height: {default_box_height}px") }
  declare(edit style, box.height_and_alignment())
  style.add("; background: {box.color.css()}")
  style
}

fn declare(edit style: Text, declarations: [Declaration]) {
  for item in declarations { style.add("; {item.property}: {item.value}") }
}

pub fn twin_page(kept: Test) -> Text {
  twin = kept.pair.twin
  head: Html = "<title>Reference for {kept.name}</title>"
  style = "position: relative; width: {twin.frame_width}px; height: {twin.frame_height}px"
  page(head, viewport(twin), style, twin.boxes.map(box => fixed_style(box)))
}

fn fixed_style(box: PaintedBox) -> Text {
  rect = box.rect
  "position: absolute; left: {rect.left}px; top: {rect.top}px; width: {rect.right - rect.left}px; "
    + "height: {rect.bottom - rect.top}px; background: {box.color.css()}"
}

// This is Text, because Html allows no keywords to be put in a style. The styles hold only numbers,
// colors' digits and our own constants. Scrollbars are off, since the two pages needn't scroll
// equally far.
fn page(head: Html, window: Viewport, frame_style: Str, box_styles: [Text]) -> Text {
  offset = "{window.frame_top}px 0 0 {window.frame_left}px"
  """
    <!DOCTYPE html>
    <meta charset="utf-8">
    {head.text()}
    <style>html \{ overflow: hidden; background: white } body \{ margin: 0 }</style>
    <div style="{frame_style}; margin: {offset}; background: {frame_color.css()}">
    {box_styles.map(style => `  <div style="` + style + `"></div>`).join("\n")}
    </div>

    """
}
