// Ties the rows, which are worked out as if they went across, to the rules on the quilt itself.
part of quilting

spec fn along(x: Int, y: Int, direction: Direction) -> Int {
  if direction is :across { x } else { y }
}

spec fn row_of(x: Int, y: Int, direction: Direction) -> Int {
  if direction is :across { y } else { x }
}

proof fn near_when_oriented(x: Int, y: Int, a: Point, b: Point, gap: Int, direction: Direction) {
  require is_near_line(x, y, a, b, gap)
  claim is_near_line(
    along(x, y, direction),
    row_of(x, y, direction),
    oriented(a, direction),
    oriented(b, direction),
    gap,
  )

  prove every part: Int, whole: Int {
    if is_near_part(x, y, a, b, gap, part, whole) {
      is_near_part(
        along(x, y, direction),
        row_of(x, y, direction),
        oriented(a, direction),
        oriented(b, direction),
        gap,
        part,
        whole,
      )
    }
  }
}

// Whatever is near the strokes is near the segments, once it's oriented.
spec fn is_outline(segments: [Segment], strokes: [Stroke], direction: Direction) -> Bool {
  every x: Int, y: Int, gap: Int {
    if is_near(x, y, strokes, gap) {
      is_near_any(along(x, y, direction), row_of(x, y, direction), segments, gap)
    }
  }
}

spec fn is_blocked(
  blocked: [Span],
  y: Int,
  obstacle: Obstacle,
  outlines: [List<Segment>],
  gap: Int,
) -> Bool {
  obstacle.figure < outlines.size and every x: Int {
    if is_hemmed_in(x - obstacle.at.x, y - obstacle.at.y, outlines[obstacle.figure], gap) {
      is_buried(blocked, x)
    }
  }
}

// The spans have every point of this row that's inside the piece.
spec fn blocks(blocked: [Span], row: Int, piece: Piece, figure: Figure, ground: Ground) -> Bool {
  every x: Int, y: Int {
    if row_of(x, y, ground.direction) == row
        and is_inside(x - piece.at.x, y - piece.at.y, figure.strokes, ground.gap) {
      is_buried(blocked, along(x, y, ground.direction))
    }
  }
}

spec fn is_in_row(run: Stroke, ends: Span, row: Int, ground: Ground) -> Bool {
  direction = ground.direction
  run.points is [start, end]
    and run.thread == ground.thread
    and row_of(start.x, start.y, direction) == row
    and row_of(end.x, end.y, direction) == row
    and ends.low <= along(start.x, start.y, direction)
    and along(end.x, end.y, direction) <= ends.high
    and along(end.x, end.y, direction) - along(start.x, start.y, direction)
      >= ground.stitching.stitch.units
}

spec fn avoids(run: Stroke, blocked: [Span], row: Int, direction: Direction) -> Bool {
  every x: Int, y: Int {
    if is_on(x, y, run) {
      row_of(x, y, direction) == row and not is_buried(blocked, along(x, y, direction))
    }
  }
}

proof fn piece_is_blocked(
  blocked: [Span],
  sweep: Sweep,
  outlines: [List<Segment>],
  piece: Piece,
  figure: Figure,
  ground: Ground,
) {
  spec obstacle = obstacle_of(piece, ground.direction)

  require piece.figure < outlines.size,
    is_outline(outlines[piece.figure], figure.strokes, ground.direction)
  require piece.footprint.x.high == figure.footprint.x.high + piece.at.x
  require piece.footprint.y.high == figure.footprint.y.high + piece.at.y
  require if obstacle.at.y - ground.gap < sweep.y < obstacle.bottom + ground.gap {
    is_blocked(blocked, sweep.y, obstacle, outlines, ground.gap)
  }

  claim blocks(blocked, sweep.y, piece, figure, ground)

  prove every x: Int, y: Int {
    if row_of(x, y, ground.direction) == sweep.y
        and is_inside(x - piece.at.x, y - piece.at.y, figure.strokes, ground.gap) {
      is_buried(blocked, along(x, y, ground.direction))
    }
  } by {
    inside_is_by_the_box(x - piece.at.x, y - piece.at.y, figure, ground.gap)
  }
}

proof fn inside_is_by_the_box(x: Int, y: Int, figure: Figure, gap: Int) {
  require is_inside(x, y, figure.strokes, gap)
  claim -gap < x < figure.footprint.x.high + gap and -gap < y < figure.footprint.y.high + gap

  prove every u: Int, v: Int, a: Point, b: Point {
    if is_near_line(u, v, a, b, gap) {
      min(a.x, b.x) - gap < u < max(a.x, b.x) + gap
        and min(a.y, b.y) - gap < v < max(a.y, b.y) + gap
    }
  } by {
    near_is_by_the_box(u, v, a, b, gap)
  }
}

pub proof fn runs_keep_off_rails(run: Stroke, rails: [Stroke], ground: Ground, field: Rect) {
  require is_run(run, ground, field), every rail in rails { stays_outside(rail, field) }
  claim keeps_off_rails(run, rails, ground.gap)

  prove every x: Int, y: Int, a: Point, b: Point {
    if is_near_line(x, y, a, b, ground.gap) {
      min(a.x, b.x) - ground.gap < x < max(a.x, b.x) + ground.gap
        and min(a.y, b.y) - ground.gap < y < max(a.y, b.y) + ground.gap
    }
  } by {
    near_is_by_the_box(x, y, a, b, ground.gap)
  }
}
