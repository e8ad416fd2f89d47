// What it means for a point to be too near a motif, or inside it. Only claims use these.
import ./geometry { Point }

pub spec fn squared(x: Int, y: Int) -> Int { x * x + y * y }

// Some point of the straight line from a to b is nearer than the gap to (x, y).
pub spec fn is_near_line(x: Int, y: Int, a: Point, b: Point, gap: Int) -> Bool {
  opaque
  any part: Int, whole: Int { is_near_part(x, y, a, b, gap, part, whole) }
}

// The point that's `part / whole` of the way is. Each length is times `whole`, so none is rounded.
pub spec fn is_near_part(
  x: Int,
  y: Int,
  a: Point,
  b: Point,
  gap: Int,
  part: Int,
  whole: Int,
) -> Bool {
  gap > 0
    and 0 <= part <= whole
    and squared(whole * (x - a.x) - part * (b.x - a.x), whole * (y - a.y) - part * (b.y - a.y))
      < whole * whole * gap * gap
}
