// Designs and measurements that several tests share. But for the examples, the designs' lines are
// straight, so that they can be measured by hand.
import ./cloth { Cloth }
import ./design { Design }
import ./footprint { Footprint }
import ./geometry { Extent, Point, mm }
import ./layout { Layout, lay_out }
import ./motif { Stroke }

const shared_members = `
  "name": "Sampler", "margin": 10, "clearance": 5,
  "threads": {"red": {"color": "#b22222"}, "blue": {"color": "#1f3a93"}},
  "motifs": {
    "tile": {"lines": {"red": "M0 0 h20 v20 h-20 z"}},
    "flag": {"lines": {"red": "M0 20 v-20", "blue": "M0 0 h30 v10"},
      "scale": {"min": 50, "max": 400}, "stretch": {"min": 80, "max": 125}},
    "tree": {"lines": {"blue": "M10 40 v-40 l10 10 h-20"}, "upright": true,
      "scale": {"min": 50, "max": 150}, "stretch": {"min": 90, "max": 110}},
    "gem": {"lines": {"blue": "M0 20 l20 -20 l20 20 l-20 20 z"}, "scale": {"min": 25, "max": 1000}}
  }
  `

// Returns a design file that has these members as well as the shared ones.
pub fn design_file(members: Str) -> Text { "\{{shared_members}, {members}}" }

pub fn sample(members: Str) -> Design { design.parse(design_file(members)) }

pub fn laid_out(members: Str, width: Int, height: Int) -> Layout {
  lay_out(sample(members), Extent { width: width * mm, height: height * mm })
}

// Returns the sample design, with this path in place of its tile.
pub fn with_tile(path: Str, members: Str) -> Design {
  design.parse(design_file(members).replace("M0 0 h20 v20 h-20 z", path))
}

pub fn with_dashes(members: Str) -> Design { with_tile("M0 0 h0.4", members) }

pub const features =
  `"center": {"motif": "gem", "share": 50}, "corners": {"motif": "flag", "share": 15}`

// It has one border, with corners and rails.
pub fn bordered(more: Str = "") -> Text {
  members = `
    "borders": [
      {"width": 30, "motif": "flag", "gap": {"min": 0, "max": 0}, "corner": "tile", "rail": "red"}
    ]
    `

  design_file(members + more)
}

pub const pale_tile = `
  {
    "name": "পদ্ম",
    "threads": {"white": {"color": "#ffffff"}, "cream": {"color": "#fffdf0"}},
    "motifs": {"tile": {"lines": {"white": "M0 0 H40 V40 H0 Z", "cream": "M10 10 H30 V30 H10 Z"}}},
    "center": {"motif": "tile", "share": 50}
  }
  `

pub const waves = `
  {
    "name": "Waves",
    "threads": {"red": {"color": "#b3261e"}, "blue": {"color": "#24357a", "strands": 2}},
    "motifs": {
      "wave": {"lines": {"blue": "M0 12 L16 0 L32 12"}, "stretch": {"min": 85, "max": 115}}
    },
    "borders": [{"width": 20, "motif": "wave", "gap": {"min": 0, "max": 0}}]
  }
  `

pub const lotus: Str = embed "../examples/lotus-pond.json"
pub const river: Str = embed "../examples/quilted-river.json"

// Returns each piece's lines and dots, where they're traced on the quilt.
pub fn strokes_by_piece(cloth: Cloth) -> List<List<Stroke>> {
  cloth.pieces.map(piece => {
    cloth.figures[piece.figure].strokes.map(stroke => {
      Stroke { thread: stroke.thread, points: stroke.points.map(point => point.plus(piece.at)) }
    })
  })
}

pub fn points_by_piece(cloth: Cloth) -> List<List<Point>> {
  strokes_by_piece(cloth).map(strokes => strokes.flat_map(stroke => stroke.points))
}

// Measures from each corner of one octagon to each side of the other, as with a ruler.
pub fn distance_between(a: Footprint, b: Footprint) -> F64 {
  if a.overlaps(b) { return 0.0 }
  var least = F64.infinity()
  for (from, to) in [(corners(a), corners(b)), (corners(b), corners(a))] {
    for point in from {
      for i in 0..8 {
        least = min(least, distance_to_side(point, to[i], to[(i + 1) % 8]))
      }
    }
  }

  least
}

fn corners(octagon: Footprint) -> [Point; 8] {
  Footprint { x, y, sum, difference } = octagon
  [
    Point { x: x.high, y: x.high - difference.high },
    Point { x: x.high, y: sum.high - x.high },
    Point { x: sum.high - y.high, y: y.high },
    Point { x: difference.low + y.high, y: y.high },
    Point { x: x.low, y: x.low - difference.low },
    Point { x: x.low, y: sum.low - x.low },
    Point { x: sum.low - y.low, y: y.low },
    Point { x: difference.high + y.low, y: y.low },
  ]
}

fn distance_to_side(point: Point, start: Point, end: Point) -> F64 {
  (x, y) = (F64(point.x - start.x), F64(point.y - start.y))
  (dx, dy) = (F64(end.x - start.x), F64(end.y - start.y))
  along = ((x * dx + y * dy) / max(1.0, dx * dx + dy * dy)).clamp(0.0, 1.0)
  (x - along * dx).hypot(y - along * dy)
}
