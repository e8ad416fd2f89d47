// What follows from the claims on a Figure, said of its lines alone.
part of motif

// Names one of the points in a list of strokes.
pub data PointAt { stroke: Size, point: Size }

pub spec fn is_in(at: PointAt, strokes: [Stroke]) -> Bool {
  at.stroke < strokes.size and at.point < strokes[at.stroke].points.size
}

pub spec fn point_at(strokes: [Stroke], at: PointAt) -> Point {
  strokes[at.stroke].points[at.point]
}

// So a page that shows just the edge of a dot's spot is given that dot's figure.
pub proof fn spots_stay_in_the_overhang(figure: Figure, dot: PointAt) {
  require is_in(dot, figure.strokes), figure.strokes[dot.stroke].points.size == 1

  spec at = point_at(figure.strokes, dot)
  claim -figure.overhang() <= min(at.x, at.y) - spot_radius
  claim at.x + spot_radius <= figure.footprint.x.high + figure.overhang()
  claim at.y + spot_radius <= figure.footprint.y.high + figure.overhang()
}

// In an upright motif, nothing that's drawn above something else ends up below it. Left and right
// stay as they're drawn too, or trade places if it's mirrored.
pub proof fn upright_lines_stay_upright(figure: Figure, a: PointAt, b: PointAt) {
  require figure.motif.is_upright, is_in(a, figure.strokes), is_in(b, figure.strokes)

  spec drawn_a = point_at(figure.motif.strokes, a)
  spec drawn_b = point_at(figure.motif.strokes, b)
  claim if drawn_a.x <= drawn_b.x {
    (left, right) = if figure.is_mirrored { (b, a) } else { (a, b) }
    point_at(figure.strokes, left).x <= point_at(figure.strokes, right).x
  }

  claim if drawn_a.y <= drawn_b.y {
    point_at(figure.strokes, a).y <= point_at(figure.strokes, b).y
  }

  resizing_keeps_order(drawn_a.x, drawn_b.x, figure.size.width, figure.motif.width)
  resizing_keeps_order(drawn_a.y, drawn_b.y, figure.size.height, figure.motif.height)
}

proof fn resizing_keeps_order(a: Int, b: Int, length: Int, drawn: Size) {
  require length >= 0
  claim if a <= b { resized(a, length, drawn) <= resized(b, length, drawn) }
}

// Resizing takes no distance across or down the drawing beyond what the limits on scale and stretch
// allow together, to within 2 micrometers.
pub proof fn distances_keep_the_limits(motif: Motif, size: Extent, from: Size, to: Size) {
  require allows(motif, size), from <= to

  spec least = motif.scale.min * motif.stretch.min
  spec most = motif.scale.max * motif.stretch.max
  claim if to <= motif.width {
    is_resized_within(from, to, size.width, motif.width, least, most)
  }

  claim if to <= motif.height {
    is_resized_within(from, to, size.height, motif.height, least, most)
  }

  if to <= motif.width {
    resized_distance(from, to, size.width, motif.width, least, most)
  }

  if to <= motif.height {
    resized_distance(from, to, size.height, motif.height, least, most)
  }
}

// `least` and `most` are in hundredths of a percent.
pub spec fn is_resized_within(
  from: Int,
  to: Int,
  length: Int,
  drawn: Size,
  least: Int,
  most: Int,
) -> Bool {
  distance = resized(to, length, drawn) - resized(from, length, drawn)
  (to - from) * least < 10_000 * (distance + 1) and 10_000 * (distance - 2) < (to - from) * most
}

proof fn resized_distance(from: Size, to: Size, length: Int, drawn: Size, least: Int, most: Int) {
  require from <= to <= drawn, 0 <= least, drawn * least <= 10_000 * length < drawn * most + 10_000
  claim is_resized_within(from, to, length, drawn, least, most)

  prove (to - from) * least * drawn
    <= 10_000 * (to - from) * length
    <= (to - from) * most * drawn + 10_000 * drawn
}

// A figure that's level or on its side takes up exactly its size.
pub spec fn has_its_size(figure: Figure) -> Bool {
  (width, height) = (figure.footprint.x.high, figure.footprint.y.high)
  match figure.turn {
    0 | 180 => width == figure.size.width and height == figure.size.height
    90 | 270 => width == figure.size.height and height == figure.size.width
    else => true
  }
}

pub proof fn lines_fill_the_size(figure: Figure) {
  claim has_its_size(figure)

  (motif, size) = (figure.motif, figure.size)
  prove size.width >= 0 and size.height >= 0
  prove resized(motif.width, size.width, motif.width) == size.width
  prove resized(motif.height, size.height, motif.height) == size.height
  prove every i in 0..motif.strokes.size {
    every j in 0..motif.strokes[i].points.size {
      0 <= resized(motif.strokes[i].points[j].x, size.width, motif.width) <= size.width
        and 0 <= resized(motif.strokes[i].points[j].y, size.height, motif.height) <= size.height
    }
  }
}

// One figure is the other turned half around in the same box, or else is just the same.
pub spec fn are_twins(a: Figure, b: Figure, is_turned: Bool) -> Bool {
  (width, height) = (a.footprint.x.high, a.footprint.y.high)
  b.footprint.x.high == width
    and b.footprint.y.high == height
    and have_same_outline(a.strokes, b.strokes)
    and every i in 0..a.strokes.size {
      every j in 0..a.strokes[i].points.size {
        (p, q) = (a.strokes[i].points[j], b.strokes[i].points[j])
        if is_turned { p.x + q.x == width and p.y + q.y == height } else { p == q }
      }
    }
}

pub proof fn opposite_figures_are_twins(a: Figure, b: Figure) {
  require a.motif == b.motif, a.size == b.size, not a.is_mirrored, not b.is_mirrored
  require a.motif.is_upright or (a.turn == 0 and b.turn == 180) or (a.turn == 270 and b.turn == 90)
  claim are_twins(a, b, not a.motif.is_upright)

  if a.motif.is_upright {
    prove every i in 0..a.strokes.size {
      every j in 0..a.strokes[i].points.size {
        a.strokes[i].points[j].x + a.shift.x == b.strokes[i].points[j].x + b.shift.x
          and a.strokes[i].points[j].y + a.shift.y == b.strokes[i].points[j].y + b.shift.y
      }
    }

    prove a.shift == b.shift
  } else {
    prove every i in 0..a.strokes.size {
      every j in 0..a.strokes[i].points.size {
        a.strokes[i].points[j].x + a.shift.x + b.strokes[i].points[j].x + b.shift.x == 0
          and a.strokes[i].points[j].y + a.shift.y + b.strokes[i].points[j].y + b.shift.y == 0
      }
    }

    prove a.shift.x + b.shift.x + a.footprint.x.high == 0
    prove a.shift.y + b.shift.y + a.footprint.y.high == 0
  }
}

// `b` has all of `a`'s lines in a box of the same size, flipped in just these ways.
pub spec fn is_flipped(a: Figure, b: Figure, left_to_right: Bool, top_to_bottom: Bool) -> Bool {
  (width, height) = (a.footprint.x.high, a.footprint.y.high)
  b.footprint.x.high == width
    and b.footprint.y.high == height
    and have_same_outline(a.strokes, b.strokes)
    and every i in 0..a.strokes.size {
      every j in 0..a.strokes[i].points.size {
        (p, q) = (a.strokes[i].points[j], b.strokes[i].points[j])
        q.x == (if left_to_right { width - p.x } else { p.x })
          and q.y == if top_to_bottom { height - p.y } else { p.y }
      }
    }
}

pub proof fn mirroring_and_turning_flip(a: Figure, b: Figure) {
  require a.motif == b.motif, a.size == b.size, a.turn == 0, not a.is_mirrored, b.turn is 0 | 180

  spec left_to_right = b.is_mirrored != (b.turn == 180)
  spec top_to_bottom = b.turn == 180
  claim is_flipped(a, b, left_to_right, top_to_bottom)

  lines_fill_the_size(a)
  lines_fill_the_size(b)
  prove every i in 0..a.strokes.size {
    every j in 0..a.strokes[i].points.size {
      (p, q) = (a.strokes[i].points[j], b.strokes[i].points[j])
      q.x + b.shift.x == (if left_to_right { -p.x - a.shift.x } else { p.x + a.shift.x })
        and q.y + b.shift.y == if top_to_bottom { -p.y - a.shift.y } else { p.y + a.shift.y }
    }
  }

  prove b.shift.x == if left_to_right { -a.shift.x - a.footprint.x.high } else { a.shift.x }
  prove b.shift.y == if top_to_bottom { -a.shift.y - a.footprint.y.high } else { a.shift.y }
}
