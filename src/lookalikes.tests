import ./design
import ./geometry { Extent, mm }
import ./layout { lay_out }
import ./outline
import ./samples { lotus, river }

fn look(path: Str) -> Look {
  Look(outline.parse(path).map(points => Stroke { thread: 0, points }))
}

test "a shape is the same at any size, however its lines are written" {
  other = each(
    "M0 0 H2 V1 H0 Z",
    "M900 500 H100 V100 H900 Z",
    "M0 0 V20 M40 20 V0 M40 0 H25 H0 M0 20 H40 M10 20 H30",
  )

  expect look("M0 0 H40 V20 H0 Z").matches(look(other))
}

test "a missing line, an extra dot or a dot for a line makes another shape" {
  (one, other) = each(
    ("M0 0 H40 V20 H0 Z", "M0 0 H40 V20 H0"),
    ("M0 0 H40", "M0 0 H40 M20 0 z"),
    ("M0 0 z", "M0 0 h0.001"),
  )

  expect not look(one).matches(look(other)) and not look(other).matches(look(one))
}

type Place = Int where 2000 <= it <= 38_000
type Nudge = Int where -280 <= it <= 280

// The frame makes the paths' millimeters the picture's.
fn framed(points: [(Int, Int)]) -> Look {
  path = points.map(((x, y)) => "{geometry.in_mm(x)} {geometry.in_mm(y)}").join(" ")
  look("M0 0 z M40 40 z M{path} h0.001")
}

test "lines that are within 0.4 mm of each other are the same" (
  start: (Place, Place, Nudge, Nudge),
  end: (Place, Place, Nudge, Nudge),
) {
  expect framed([start, end].map(((x, y, _, _)) => (x, y)))
    .matches(framed([start, end].map(((x, y, dx, dy)) => (x + dx, y + dy))))
}

test "lines that are 1.5 mm apart aren't" (x: Place, y: Place) {
  (dx, dy) = each((1500, 0), (0, -1500), (1061, 1061), (-1061, 1061))
  expect not framed([(x, y)]).matches(framed([(x + dx, y + dy)]))
}

test "the examples have no look-alikes" {
  chosen = design.parse(each(lotus, river))
  expect letters(lay_out(chosen, Extent { width: 1500 * mm, height: 2000 * mm }).cloth).is_empty()
}
