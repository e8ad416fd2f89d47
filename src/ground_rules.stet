// What it means for a point to be too near a motif, or inside it. Only claims use these.
import ./cloth { Piece }
import ./design { Ground }
import ./geometry { Point, Rect }
import ./motif { Figure, Stroke }

// It's in the ground's thread and direction, at least a stitch long, and the gap inside the field.
pub spec fn is_run(run: Stroke, ground: Ground, field: Rect) -> Bool {
  (gap, stitch) = (ground.gap, ground.stitching.stitch.units)
  run.points is [start, end]
    and run.thread == ground.thread
    and field.left + gap <= start.x
    and end.x <= field.right - gap
    and field.top + gap <= start.y
    and end.y <= field.bottom - gap
    and match ground.direction {
      :across => start.y == end.y and end.x - start.x >= stitch
      :down => start.x == end.x and end.y - start.y >= stitch
    }
}

// No point of the run is too near the piece, or inside it.
pub spec fn keeps_off(run: Stroke, piece: Piece, figure: Figure, gap: Int) -> Bool {
  every x: Int, y: Int {
    if is_on(piece.at.x + x, piece.at.y + y, run) {
      not is_near(x, y, figure.strokes, gap) and not is_inside(x, y, figure.strokes, gap)
    }
  }
}

pub spec fn keeps_off_rails(run: Stroke, rails: [Stroke], gap: Int) -> Bool {
  every x: Int, y: Int {
    if is_on(x, y, run) { not is_near(x, y, rails, gap) }
  }
}

// Each straight part of the rail is on one of the field's edges, or beyond it.
pub spec fn stays_outside(rail: Stroke, field: Rect) -> Bool {
  every i in 0..rail.points.size {
    (a, b) = (rail.points[max(0, i - 1)], rail.points[i])
    max(a.x, b.x) <= field.left
      or min(a.x, b.x) >= field.right
      or max(a.y, b.y) <= field.top
      or min(a.y, b.y) >= field.bottom
  }
}

// A run goes straight across or straight down, from its first point to its second.
pub spec fn is_on(x: Int, y: Int, run: Stroke) -> Bool {
  run.points is [start, end] and start.x <= x <= end.x and start.y <= y <= end.y
}

// Straight paths up, down, left and right would all come nearer than the gap to these lines.
pub spec fn is_inside(x: Int, y: Int, strokes: [Stroke], gap: Int) -> Bool {
  any up: Int { up <= y and is_near(x, up, strokes, gap) }
    and any down: Int { down >= y and is_near(x, down, strokes, gap) }
    and any left: Int { left <= x and is_near(left, y, strokes, gap) }
    and any right: Int { right >= x and is_near(right, y, strokes, gap) }
}

// A line's first point counts by itself, so that a dot does too.
pub spec fn is_near(x: Int, y: Int, strokes: [Stroke], gap: Int) -> Bool {
  any stroke in strokes {
    any i in 0..stroke.points.size {
      is_near_line(x, y, stroke.points[max(0, i - 1)], stroke.points[i], gap)
    }
  }
}

pub spec fn squared(x: Int, y: Int) -> Int { x * x + y * y }

// Some point of the straight line from a to b is nearer than the gap to (x, y).
pub spec fn is_near_line(x: Int, y: Int, a: Point, b: Point, gap: Int) -> Bool {
  opaque
  any part: Int, whole: Int { is_near_part(x, y, a, b, gap, part, whole) }
}

// The point that's `part / whole` of the way is. Each length is times `whole`, so none is rounded.
pub spec fn is_near_part(
  x: Int,
  y: Int,
  a: Point,
  b: Point,
  gap: Int,
  part: Int,
  whole: Int,
) -> Bool {
  gap > 0
    and 0 <= part <= whole
    and squared(whole * (x - a.x) - part * (b.x - a.x), whole * (y - a.y) - part * (b.y - a.y))
      < whole * whole * gap * gap
}
