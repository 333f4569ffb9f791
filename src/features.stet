// The features that a test can target, and what it means to turn each one off.
import ./rows { BoxStyle, Row }

// `word` names the feature in scenario files and in the manifest.
pub table Feature | word: Str         | property: Str {
  grow            | "grow"            | "flex-grow"
  shrink          | "shrink"          | "flex-shrink"
  min_width       | "min-width"       | "min-width"
  max_width       | "max-width"       | "max-width"
  gap             | "gap"             | "gap"
  wrap            | "wrap"            | "flex-wrap"
  direction       | "direction"       | "flex-direction"
  text_direction  | "text-direction"  | "direction"
  justify_content | "justify-content" | "justify-content"
  align_content   | "align-content"   | "align-content"
  align_items     | "align-items"     | "align-items"
  align_self      | "align-self"      | "align-self"
  stretch         | "stretch"         | "stretch"
}

pub fn without(row: Row, feature: Feature) -> Row {
  // The feature is off everywhere, and nothing else changes. If something else did, a test could be
  // kept for a difference that its target didn't make.
  claim result.width == row.width and result.boxes.size == row.boxes.size
  claim result.gap == if feature == :gap { 0 } else { row.gap }
  claim result.wrap == if feature == :wrap { :nowrap } else { row.wrap }
  claim result.direction == if feature == :direction { :row } else { row.direction }
  claim result.text_direction == if feature == :text_direction { :ltr } else { row.text_direction }
  claim result.height == row.height
  claim result.justify_content
    == if feature == :justify_content { :flex_start } else { row.justify_content }
  claim result.align_content == match (feature, row.align_content) {
    (:align_content, _) => :stretch
    (:stretch, :stretch) => :flex_start
    else => row.align_content
  }

  claim result.align_items == match (feature, row.align_items) {
    (:align_items, _) => :stretch
    (:stretch, :stretch) => :flex_start
    else => row.align_items
  }

  claim every at, box in result.boxes { is_box_without(box, row.boxes[at], feature) }

  match feature {
    :grow => Row { ..row, boxes: row.boxes.map(box => BoxStyle { ..box, grow: 0 }) }
    :shrink => Row { ..row, boxes: row.boxes.map(box => BoxStyle { ..box, shrink: 0 }) }
    :min_width => Row { ..row, boxes: row.boxes.map(box => BoxStyle { ..box, min_width: 0 }) }
    :max_width => Row { ..row, boxes: row.boxes.map(box => BoxStyle { ..box, max_width: none }) }
    :gap => Row { ..row, gap: 0 }
    :wrap => Row { ..row, wrap: :nowrap }
    :direction => Row { ..row, direction: :row }
    :text_direction => Row { ..row, text_direction: :ltr }
    :justify_content => Row { ..row, justify_content: :flex_start }
    :align_content => Row { ..row, align_content: :stretch }
    :align_items => Row { ..row, align_items: :stretch }
    :align_self => Row { ..row, boxes: row.boxes.map(box => BoxStyle { ..box, align_self: none }) }
    :stretch => without_stretch(row)
  }
}

fn without_stretch(row: Row) -> Row {
  Row {
    ..row,
    align_content: if row.align_content == :stretch { :flex_start } else { row.align_content },
    align_items: if row.align_items == :stretch { :flex_start } else { row.align_items },
    boxes: row.boxes.map(box => BoxStyle {
      ..box,
      align_self: if box.align_self is some(:stretch) { :flex_start } else { box.align_self },
    }),
  }
}

pub spec fn is_box_without(box: BoxStyle, original: BoxStyle, feature: Feature) -> Bool {
  box.color == original.color
    and box.width == original.width
    and box.grow == (if feature == :grow { 0 } else { original.grow })
    and box.shrink == (if feature == :shrink { 0 } else { original.shrink })
    and box.min_width == (if feature == :min_width { 0 } else { original.min_width })
    and box.max_width == (if feature == :max_width { none } else { original.max_width })
    and box.height == original.height
    and box.align_self == match (feature, original.align_self) {
      (:align_self, _) => none
      (:stretch, some(:stretch)) => :flex_start
      else => original.align_self
    }
}
