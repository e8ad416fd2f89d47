// What follows from the claims on a Figure, said of its lines alone.
part of motif

// Names one of the points in a list of strokes.
pub data PointAt { stroke: Size, point: Size }

pub spec fn is_in(at: PointAt, strokes: [Stroke]) -> Bool {
  at.stroke < strokes.size and at.point < strokes[at.stroke].points.size
}

pub spec fn point_at(strokes: [Stroke], at: PointAt) -> Point {
  strokes[at.stroke].points[at.point]
}

// In an upright motif, nothing that's drawn above or left of something else ends up below or right
// of it.
pub proof fn upright_lines_stay_upright(figure: Figure, a: PointAt, b: PointAt) {
  require figure.motif.is_upright, is_in(a, figure.strokes), is_in(b, figure.strokes)

  spec drawn_a = point_at(figure.motif.strokes, a)
  spec drawn_b = point_at(figure.motif.strokes, b)
  claim if drawn_a.x <= drawn_b.x {
    point_at(figure.strokes, a).x <= point_at(figure.strokes, b).x
  }

  claim if drawn_a.y <= drawn_b.y {
    point_at(figure.strokes, a).y <= point_at(figure.strokes, b).y
  }

  resizing_keeps_order(drawn_a.x, drawn_b.x, figure.size.width, figure.motif.width_step)
  resizing_keeps_order(drawn_a.y, drawn_b.y, figure.size.height, figure.motif.height_step)
}

proof fn resizing_keeps_order(a: Int, b: Int, length: Int, step: Hundredth) {
  require length >= 0
  claim if a <= b { resized(a, length, step) <= resized(b, length, step) }
}

// Resizing takes no distance across or down the drawing beyond what the limits on scale and stretch
// allow together, to within a micrometer.
pub proof fn distances_keep_the_limits(motif: Motif, size: Extent, from: Size, to: Size) {
  require allows(motif, size), from <= to

  spec least = motif.scale.min * motif.stretch.min
  spec most = motif.scale.max * motif.stretch.max
  claim is_resized_within(from, to, size.width, motif.width_step, least, most)
  claim is_resized_within(from, to, size.height, motif.height_step, least, most)

  resized_distance(from, to, size.width, motif.width_step, least, most)
  resized_distance(from, to, size.height, motif.height_step, least, most)
}

// `least` and `most` are in hundredths of a percent.
pub spec fn is_resized_within(
  from: Int,
  to: Int,
  length: Int,
  step: Hundredth,
  least: Int,
  most: Int,
) -> Bool {
  distance = resized(to, length, step) - resized(from, length, step)
  (to - from) * least < 10_000 * (distance + 1) and 10_000 * (distance - 1) < (to - from) * most
}

proof fn resized_distance(
  from: Size,
  to: Size,
  length: Int,
  step: Hundredth,
  least: Int,
  most: Int,
) {
  require from <= to, 0 <= least, least * step <= 100 * length <= most * step
  claim is_resized_within(from, to, length, step, least, most)

  distance = resized(to, length, step) - resized(from, length, step)
  prove 100 * step * (distance - 1) < (to - from) * length < 100 * step * (distance + 1)
  prove (to - from) * least * step <= 100 * (to - from) * length <= (to - from) * most * step
  prove (to - from) * least * step < 10_000 * (distance + 1) * step
  prove 10_000 * (distance - 1) * step < (to - from) * most * step
}
