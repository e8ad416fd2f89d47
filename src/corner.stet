// The four corners of a border or of the field.
import ./geometry { Extent, Point, Rect }
import ./rotation { Degrees }

// A corner motif is drawn for the top left, and turned for the others.
pub table Corner | turn: Degrees | is_left: Bool | is_top: Bool {
  top_left       | 0             | true          | true
  top_right      | 90            | false         | true
  bottom_right   | 180           | false         | false
  bottom_left    | 270           | true          | false
}

// Returns a box of this size that's tucked into this corner of `outer`.
pub fn Corner.of(self, outer: Rect, size: Extent) -> Rect {
  x = if @is_left { outer.left } else { outer.right - size.width }
  y = if @is_top { outer.top } else { outer.bottom - size.height }
  Rect.at(Point { x, y }, size)
}
