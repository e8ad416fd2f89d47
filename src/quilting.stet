// Fills the ground with straight rows of running stitch, which skip the motifs.
import ./borders { Misfit }
import ./cloth { Cloth, Piece }
import ./design { Direction, Ground }
import ./footprint { Span }
import ./geometry { Length, Point, Rect, in_mm }
import ./motif { Stroke }
import ./obstacle { Segment, blocked_spans, uncovered }

const max_runs = 1_000_000

// The first row is at one end of the span, and the last is at the other.
pub data Rows { span: Span, count: Int } where count >= 2

fn Rows.new(span: Span, spacing: Length) -> Rows {
  require 0 < spacing <= span.length()

  Rows { span, count: span.length().ceil_div(spacing) + 1 }
}

fn Rows.position(self, row: Int) -> Int {
  steps = @count - 1
  @span.low + (2 * row * @span.length() + steps) / (2 * steps)
}

pub fn Rows.apart(self) -> F64 { F64(@span.length()) / F64(@count - 1) }

// Rows are worked out as if they went across, so for those that go down, x and y trade places.
fn oriented(point: Point, direction: Direction) -> Point {
  if direction is :across { point } else { Point { x: point.y, y: point.x } }
}

// A piece, once it's oriented. Its lines are from `at.y` to `bottom`.
data Obstacle { figure: Size, at: Point, bottom: Int }

// Returns the rows and their runs. `field` is what's inside the last border, or the margin.
pub fn quilt_ground(cloth: Cloth, ground: Ground, field: Rect) -> (Rows, List<Stroke>) {
  Ground { thread, spacing, direction, gap, stitching } = ground
  area = field.inset(gap)
  if min(area.extent().width, area.extent().height) < spacing {
    fail Misfit { message: "the ground has no room for rows that are {in_mm(spacing)} mm apart" }
  }

  (first, last) = (oriented(area.top_left(), direction), oriented(area.bottom_right(), direction))
  rows = Rows(Span { low: first.y, high: last.y }, spacing)
  outlines = cloth.figures.map(figure => segments_of(figure.strokes, direction))
  obstacles = cloth.pieces.map(piece => obstacle_of(piece, direction)).sorted_by(each => each.at.y)

  // Each row looks only at the obstacles that come within the gap of it.
  var runs = List<Stroke>(), nearby = List<Obstacle>(), next = 0
  for row in 0..rows.count {
    y = rows.position(row)
    while next < obstacles.size and obstacles[next].at.y - gap < y {
      nearby.push(obstacles[next])
      next += 1
    }

    nearby.retain(each => y < each.bottom + gap)
    blocked = nearby.flat_map(each => {
      blocked_spans(outlines[each.figure], y - each.at.y, gap).map(span => span.moved(each.at.x))
    })

    for stretch in uncovered(blocked, Span { low: first.x, high: last.x }) {
      if stretch.length() < stitching.stitch.units { continue }
      (start, end) = (Point { x: stretch.low, y }, Point { x: stretch.high, y })
      runs.push(Stroke { thread, points: [oriented(start, direction), oriented(end, direction)] })
    }

    if runs.size > max_runs {
      fail Misfit { message: "the ground would have over a million runs. Widen its spacing" }
    }
  }

  (rows, runs)
}

fn obstacle_of(piece: Piece, direction: Direction) -> Obstacle {
  Obstacle {
    figure: piece.figure,
    at: oriented(piece.at, direction),
    bottom: oriented(piece.footprint.box().bottom_right(), direction).y,
  }
}

// Each point is joined to the one before. The first is joined to itself, which is all of a dot.
fn segments_of(strokes: [Stroke], direction: Direction) -> List<Segment> {
  strokes.flat_map(stroke => {
    points = stroke.points.map(point => oriented(point, direction))
    List.filled_by(points.size, i => Segment.between(points[max(0, i - 1)], points[i]))
  })
}
