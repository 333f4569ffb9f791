// The features that a test can target, and what it means to turn each one off.
import ./rows { BoxStyle, Row }

// `word` names the feature in scenario files and in the manifest.
pub table Feature | word: Str        | property: Str {
  grow            | "grow"           | "flex-grow"
  shrink          | "shrink"         | "flex-shrink"
  min_width       | "min-width"      | "min-width"
  max_width       | "max-width"      | "max-width"
  gap             | "gap"            | "gap"
  wrap            | "wrap"           | "flex-wrap"
  direction       | "direction"      | "flex-direction"
  text_direction  | "text-direction" | "direction"
}

pub fn without(row: Row, feature: Feature) -> Row {
  match feature {
    :grow => Row { ..row, boxes: row.boxes.map(box => BoxStyle { ..box, grow: 0 }) }
    :shrink => Row { ..row, boxes: row.boxes.map(box => BoxStyle { ..box, shrink: 0 }) }
    :min_width => Row { ..row, boxes: row.boxes.map(box => BoxStyle { ..box, min_width: 0 }) }
    :max_width => Row { ..row, boxes: row.boxes.map(box => BoxStyle { ..box, max_width: none }) }
    :gap => Row { ..row, gap: 0 }
    :wrap => Row { ..row, wrap: :nowrap }
    :direction => Row { ..row, direction: :row }
    :text_direction => Row { ..row, text_direction: :ltr }
  }
}
