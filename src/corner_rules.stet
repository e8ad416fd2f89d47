// What it means for the field's corners to be mirrored. Only claims use this, and it calls none of
// the code that it judges.
import ./cloth { Cloth }
import ./design { Design }
import ./geometry { Rect }
import ./motif { have_same_outline }

// If the corners are mirrored, the first is as it's drawn, in the field's top left corner, and the
// others are its images. They come just before `end`.
pub spec fn corners_face_each_other(cloth: Cloth, design: Design, end: Int, field: Rect) -> Bool {
  if design.corners?.is_mirrored != true { return true }
  first = end - 4
  top_left = cloth.pieces.get(first) else return false
  figure = cloth.figures[top_left.figure]
  figure.turn == 0
    and not figure.is_mirrored
    and top_left.at.x == field.left
    and top_left.at.y == field.top
    and every corner in 1..4 { is_image(cloth, first, corner, field) }
}

// Corners are numbered clockwise from the top left. The right two are flipped left to right across
// the field, and the bottom two top to bottom, though an upright motif is just moved down to the
// field's edge. This speaks only of where the lines are on the quilt.
pub spec fn is_image(cloth: Cloth, first: Int, corner: Int, field: Rect) -> Bool {
  one = cloth.pieces.get(first) else return false
  other = cloth.pieces.get(first + corner) else return false
  (these, those) = (cloth.figures[one.figure].strokes, cloth.figures[other.figure].strokes)
  have_same_outline(these, those) and every i in 0..these.size {
    every j in 0..these[i].points.size {
      (x, y) = (one.at.x + these[i].points[j].x, one.at.y + these[i].points[j].y)
      image_x = if corner is 1 | 2 { field.left + field.right - x } else { x }
      image_y = if corner < 2 {
        y
      } else if cloth.figures[one.figure].motif.is_upright {
        y + field.bottom - one.footprint.y.high
      } else {
        field.top + field.bottom - y
      }

      other.at.x + those[i].points[j].x == image_x and other.at.y + those[i].points[j].y == image_y
    }
  }
}
