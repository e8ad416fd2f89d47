// Fills the ground with straight rows of running stitch, which skip the motifs.
part proofs/quilting

import ./cloth { Cloth, Piece }
import ./design { Direction, Ground }
import ./footprint { Span }
import ./geometry { Length, Point, Rect, in_mm }
import ./ground_rules {
  is_inside, is_near, is_near_line, is_near_part, is_on, is_run, keeps_off, keeps_off_rails,
  stays_outside,
}
import ./misfit { Misfit }
import ./motif { Figure, Stroke }
import ./obstacle {
  Segment, blocked_spans, is_buried, is_covered, is_hemmed_in, is_near_any, near_is_by_the_box,
  uncovered,
}

const max_runs = 1_000_000

// The first row is at one end of the span, and the last is at the other.
pub data Rows { span: Span, count: Int } where count >= 2

fn Rows.new(span: Span, spacing: Length) -> Rows {
  require 0 < spacing <= span.length()

  // They're the fewest that are no more than the spacing apart.
  claim result.span == span
  claim (result.count - 2) * spacing < span.high - span.low <= (result.count - 1) * spacing

  Rows { span, count: span.length().ceil_div(spacing) + 1 }
}

fn Rows.position(self, row: Int) -> Int {
  claim if 0 <= row < @count { @span.low <= result <= @span.high }

  // It's within half a micrometer of its place.
  claim if row >= 0 {
    2 * ((result - @span.low) * (@count - 1) - row * (@span.high - @span.low)).abs() <= @count - 1
  }

  steps = @count - 1
  @span.low + (2 * row * @span.length() + steps) / (2 * steps)
}

pub fn Rows.apart(self) -> F64 { F64(@span.length()) / F64(@count - 1) }

// Rows are worked out as if they went across, so for those that go down, x and y trade places.
fn oriented(point: Point, direction: Direction) -> Point {
  if direction is :across { point } else { Point { x: point.y, y: point.x } }
}

// A piece, once it's oriented. Its lines are from `at.y` to `bottom`.
data Obstacle { figure: Size, at: Point, bottom: Int }

// Returns the rows and their runs. `field` is what's inside the last border, or the margin.
pub fn quilt_ground(cloth: Cloth, ground: Ground, field: Rect) -> (Rows, List<Stroke>) {
  claim if succeeds {
    every run in result.1 {
      every piece in cloth.pieces {
        keeps_off(run, piece, cloth.figures[piece.figure], ground.gap)
      }
    }
  }

  claim if succeeds {
    result.1.size <= max_runs and every run in result.1 { is_run(run, ground, field) }
  }

  Ground { spacing, direction, gap, .. } = ground
  area = field.inset(gap)
  if min(area.extent().width, area.extent().height) < spacing {
    fail Misfit { message: "the ground has no room for rows that are {in_mm(spacing)} mm apart" }
  }

  (first, last) = (oriented(area.top_left(), direction), oriented(area.bottom_right(), direction))
  rows = Rows(Span { low: first.y, high: last.y }, spacing)
  outlines = cloth.figures.map(figure => segments_of(figure.strokes, direction))
  var sweep = Sweep(cloth.pieces.map(piece => obstacle_of(piece, direction)), gap, first.y)
  var runs = List<Stroke>()
  for row in 0..rows.count {
    y = rows.position(row)
    sweep.advance(y)
    blocked = blocked_by(sweep.nearby, outlines, y, gap)
    prove every piece in cloth.pieces {
      is_outline(outlines[piece.figure], cloth.figures[piece.figure].strokes, direction)
    }

    prove every each in sweep.obstacles {
      if each.at.y - gap < y < each.bottom + gap { is_blocked(blocked, y, each, outlines, gap) }
    }

    prove every piece in cloth.pieces {
      blocks(blocked, y, piece, cloth.figures[piece.figure], ground)
    } by {
      piece_is_blocked(blocked, sweep, outlines, piece, cloth.figures[piece.figure], ground)
    }

    runs.append(runs_between(blocked, Span { low: first.x, high: last.x }, y, ground))
    if runs.size > max_runs {
      fail Misfit { message: "the ground would have over a million runs. Widen its spacing" }
    }
  }

  (rows, runs)
}

fn runs_between(take blocked: List<Span>, ends: Span, y: Int, ground: Ground) -> List<Stroke> {
  claim every run in result {
    avoids(run, old blocked, y, ground.direction) and is_in_row(run, ends, y, ground)
  }

  uncovered(blocked, ends).filter_map(stretch => run_along(stretch, y, ground))
}

fn run_along(stretch: Span, y: Int, ground: Ground) -> Stroke? {
  claim if result is some(run) { is_in_row(run, stretch, y, ground) }

  if stretch.length() < ground.stitching.stitch.units { return none }
  start = oriented(Point { x: stretch.low, y }, ground.direction)
  end = oriented(Point { x: stretch.high, y }, ground.direction)
  Stroke { thread: ground.thread, points: [start, end] }
}

fn blocked_by(obstacles: [Obstacle], outlines: [List<Segment>], y: Int, gap: Length) -> List<Span> {
  claim every each in obstacles { is_blocked(result, y, each, outlines, gap) }

  var blocked = List<Span>()
  for each in obstacles {
    add_moved(edit blocked, blocked_spans(outlines[each.figure], y - each.at.y, gap), each.at.x)
  }

  blocked
}

fn add_moved(edit spans: List<Span>, more: [Span], by: Int) {
  claim every x: Int {
    if is_buried(old spans, x) or is_buried(more, x - by) { is_buried(spans, x) }
  }

  spans.append(more.map(span => span.moved(by)))
}

// Goes down the quilt, so that each row looks only at the obstacles that come within the gap of it.
type Sweep {
  obstacles: List<Obstacle>,  // from the top down
  gap: Length,
  y: Int,
  reached: Size = 0,
  nearby: List<Obstacle> = [],
}
  claim @reached <= @obstacles.size
  claim every i in 0..@obstacles.size, j in 0..i { @obstacles[j].at.y <= @obstacles[i].at.y }
  claim every i in 0..@reached {
    @nearby.has(@obstacles[i]) or @obstacles[i].bottom + @gap <= @y
  }

fn Sweep.new(take obstacles: List<Obstacle>, gap: Length, y: Int) -> Sweep {
  claim result.gap == gap
    and result.y == y
    and every each in old obstacles { result.obstacles.has(each) }

  obstacles.sort_by_int(each => each.at.y)
  Sweep { obstacles, gap, y }
}

fn Sweep.advance(edit self, y: Int) {
  require y >= @y
  claim @y == y and @gap == old @gap and @obstacles == old @obstacles
  claim every each in @obstacles {
    if each.at.y - @gap < y < each.bottom + @gap { @nearby.has(each) }
  }

  @y = y
  while @reached < @obstacles.size and @obstacles[@reached].at.y - @gap < y {
    @nearby.push(@obstacles[@reached])
    @reached += 1
  }

  gap = @gap
  @nearby.retain(each => y < each.bottom + gap)
}

fn obstacle_of(piece: Piece, direction: Direction) -> Obstacle {
  Obstacle {
    figure: piece.figure,
    at: oriented(piece.at, direction),
    bottom: oriented(piece.footprint.box().bottom_right(), direction).y,
  }
}

fn segments_of(strokes: [Stroke], direction: Direction) -> List<Segment> {
  claim is_outline(result, strokes, direction)

  var segments = List<Segment>()
  for stroke in strokes {
    segments.append(
      List.filled_by(stroke.points.size, i => segment_to(stroke.points, i, direction))
    )
  }

  segments
}

// Each point is joined to the one before. The first is joined to itself, which is all of a dot.
fn segment_to(points: [Point], at: Size, direction: Direction) -> Segment {
  claim every x: Int, y: Int, gap: Int {
    if is_near_line(x, y, points[max(0, at - 1)], points[at], gap) {
      is_near_line(along(x, y, direction), row_of(x, y, direction), result.top, result.bottom, gap)
    }
  } by {
    near_when_oriented(x, y, points[max(0, at - 1)], points[at], gap, direction)
  }

  Segment.between(oriented(points[max(0, at - 1)], direction), oriented(points[at], direction))
}
