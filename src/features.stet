// The features that a test can target, and what it means to turn each one off.
import ./rows { BoxStyle, Row }

// `word` names the feature in scenario files and in the manifest.
pub table Feature | word: Str        | property: Str {
  grow            | "grow"           | "flex-grow"
  shrink          | "shrink"         | "flex-shrink"
  min_width       | "min-width"      | "min-width"
  max_width       | "max-width"      | "max-width"
  gap             | "gap"            | "gap"
  wrap            | "wrap"           | "flex-wrap"
  direction       | "direction"      | "flex-direction"
  text_direction  | "text-direction" | "direction"
}

pub fn without(row: Row, feature: Feature) -> Row {
  // The feature is off everywhere, and nothing else changes. If something else did, a test could be
  // kept for a difference that its target didn't make.
  claim result.width == row.width and result.boxes.size == row.boxes.size
  claim result.gap == if feature == :gap { 0 } else { row.gap }
  claim result.wrap == if feature == :wrap { :nowrap } else { row.wrap }
  claim result.direction == if feature == :direction { :row } else { row.direction }
  claim result.text_direction == if feature == :text_direction { :ltr } else { row.text_direction }
  claim every at, box in result.boxes { is_box_without(box, row.boxes[at], feature) }

  match feature {
    :grow => Row { ..row, boxes: row.boxes.map(box => BoxStyle { ..box, grow: 0 }) }
    :shrink => Row { ..row, boxes: row.boxes.map(box => BoxStyle { ..box, shrink: 0 }) }
    :min_width => Row { ..row, boxes: row.boxes.map(box => BoxStyle { ..box, min_width: 0 }) }
    :max_width => Row { ..row, boxes: row.boxes.map(box => BoxStyle { ..box, max_width: none }) }
    :gap => Row { ..row, gap: 0 }
    :wrap => Row { ..row, wrap: :nowrap }
    :direction => Row { ..row, direction: :row }
    :text_direction => Row { ..row, text_direction: :ltr }
  }
}

pub spec fn is_box_without(box: BoxStyle, original: BoxStyle, feature: Feature) -> Bool {
  box.color == original.color
    and box.width == original.width
    and box.grow == (if feature == :grow { 0 } else { original.grow })
    and box.shrink == (if feature == :shrink { 0 } else { original.shrink })
    and box.min_width == (if feature == :min_width { 0 } else { original.min_width })
    and box.max_width == (if feature == :max_width { none } else { original.max_width })
}
