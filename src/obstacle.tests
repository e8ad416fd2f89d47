import ./geometry { max_length }

fn outline(corners: [(Int, Int)]) -> List<Segment> {
  points = corners.map(((x, y)) => Point { x, y })
  List.filled_by(points.size, i => Segment.between(points[max(0, i - 1)], points[i]))
}

// Returns what's left of a row that goes from -100 to 100.
fn left_open(segments: [Segment], y: Int, gap: Length) -> List<(Int, Int)> {
  uncovered(blocked_spans(segments, y, gap), Span { low: -100, high: 100 })
    .map(span => (span.low, span.high))
}

test "a row may be exactly the gap from a dot or a line" {
  dot = outline([(0, 0)])
  expect left_open(dot, 3, 5) == [(-100, -4), (4, 100)]
  expect left_open(dot, 1, 5) == [(-100, -5), (5, 100)]
  expect left_open(dot, each(-5, 5), 5) == [(-100, 100)]
  expect left_open(outline([(0, 0), (50, 0)]), each(-5, 5), 5) == [(-100, 100)]
  expect left_open(outline([(-30, -40), (30, 40)]), 0, 4) == [(-100, -5), (5, 100)]
}

test "a row enters a cup, but not a jar whose mouth is under twice the gap" {
  cup = outline([(0, 0), (0, 40), (40, 40), (40, 0)])
  expect left_open(cup, 20, 4) == [(-100, -4), (4, 36), (44, 100)]

  mouth = each(0, 7, 8, 9)
  jar = outline([(16, 0), (0, 0), (0, 40), (40, 40), (40, 0), (16 + mouth, 0)])
  expect left_open(jar, 20, 4).filter(((low, _)) => 0 < low < 40)
    == if mouth == 9 { [(20, 21)] } else { List<(Int, Int)>() }
}

test "the longest and shallowest line is measured exactly" {
  line = outline([(0, 0), (max_length, 2)])
  gap = each(1, 4000, max_length / 2)

  // Halfway along, the row is a hair under the gap away, since the line slopes.
  row = Span { low: 0, high: max_length }
  expect uncovered(blocked_spans(line, gap + 1, gap), row).map(span => span.low) == [0]
  expect uncovered(blocked_spans(line, gap + 1, gap), row)[0].high == max_length / 2 - 1
}

// The rest is a slow model, from README.md's "Quilting the ground". A point that's too near is
// hemmed in too.
type Place = Int where -12 <= it <= 12
type Gap = Int where 1 <= it <= 5
type Corners = List<(Place, Place)> where 1 <= it.size <= 6

fn distance_squared(x: F64, y: F64, segment: Segment) -> F64 {
  (u, v) = (x - F64(segment.top.x), y - F64(segment.top.y))
  (dx, dy) = (F64(segment.bottom.x - segment.top.x), F64(segment.bottom.y - segment.top.y))
  part = ((u * dx + v * dy) / max(1.0, dx * dx + dy * dy)).clamp(0.0, 1.0)
  (u - part * dx).powi(2) + (v - part * dy).powi(2)
}

fn is_too_near(x: F64, y: F64, segments: [Segment], gap: Gap) -> Bool {
  segments.any(segment => distance_squared(x, y, segment) < F64(gap * gap) - 1e-9)
}

fn is_hemmed_in(x: F64, y: F64, segments: [Segment], gap: Gap) -> Bool {
  [(0.0, -0.5), (0.0, 0.5), (-0.5, 0.0), (0.5, 0.0)].all(((dx, dy)) => {
    List
      .filled_by(80, step => F64(step))
      .any(step => { is_too_near(x + step * dx, y + step * dy, segments, gap) })
  })
}

test "a micrometer is blocked just if some of it is too near or inside" (
  one: Corners,
  other: Corners,
  y: Place,
  gap: Gap,
) {
  segments = [one, other].flat_map(corners => outline(corners.map(((a, b)) => (Int(a), Int(b)))))
  open = left_open(segments, y, gap)
  for i in 1..open.size { expect open[i - 1].1 < open[i].0 }
  for x in -20..20 {
    is_skipped = [0.0, 0.5, 1.0].any(part => is_hemmed_in(F64(x) + part, F64(y), segments, gap))
    expect open.any(((low, high)) => low <= x < high) == not is_skipped
  }
}
