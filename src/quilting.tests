import ./design { Design }
import ./geometry { Extent, mm }
import ./layout { Layout, lay_out }
import ./samples { design_file, sample, strokes_by_piece }

fn ground_json(spacing: Int, more: Str = "") -> Text {
  "\"ground\": \{\"thread\": \"blue\", \"spacing\": {in_mm(spacing)}{more}}"
}

// The samples' margin and clearance leave the area 30 mm smaller than the quilt.
fn quilted(members: Str, width: Int, height: Int) -> Layout {
  lay_out(sample(members), Extent { width: width + 30 * mm, height: height + 30 * mm })
}

fn ends(layout: Layout) -> List<Text> {
  layout.runs.map(run => run.points.map(point => "{in_mm(point.x)},{in_mm(point.y)}").join(" "))
}

test "the fewest rows go from edge to edge, to the nearest micrometer" {
  expect ends(quilted(ground_json(10 * mm), 10 * mm, 20 * mm))
    == ["15,15 25,15", "15,25 25,25", "15,35 25,35"]
  expect ends(quilted(ground_json(10 * mm, `, "direction": "down"`), 20_002, 10 * mm))
    == ["15,15 15,25", "21.667,15 21.667,25", "28.335,15 28.335,25", "35.002,15 35.002,25"]
}

test "an area that's under the spacing either way is refused" {
  (width, height) = each((9999, 50 * mm), (50 * mm, 9999), (-5 * mm, -5 * mm))
  direction = ", \"direction\": \"{each(Direction.all).name}\""
  expect quilted(ground_json(10 * mm, direction), width, height) fails Misfit {
    message: "the ground has no room for rows that are 10 mm apart",
  }
}

test "a run may be just one stitch long, and a row may have none" {
  members = ground_json(20 * mm, `, "stitch": 8`) + `, "center": {"motif": "tile", "share": 50}`
  expect ends(quilted(members, 46 * mm, 40 * mm))
    == ["15,15 61,15", "15,35 23,35", "53,35 61,35", "15,55 61,55"]

  narrower = quilted(members, 45_998, 40 * mm)
  expect narrower.runs.size == 2 and narrower.rows?.count == 3
}

test "a point that it takes several motifs to hem in is quilted" {
  // Four brackets, one in each corner, make a frame with narrow openings.
  members = `"corners": {"motif": "tile", "share": 50}, ` + ground_json(23 * mm)
  brackets = design.parse(design_file(members).replace("M0 0 h20 v20 h-20 z", "M0 20 V0 H20"))
  expect ends(lay_out(brackets, Extent { width: 76 * mm, height: 76 * mm })) == ["19,38 57,38"]
}

const everything = `
  "borders": [
    {"width": 30, "motif": "flag", "gap": {"min": 0, "max": 9}, "corner": "tree", "rail": "red"}
  ],
  "center": {"motif": "gem", "share": 40},
  "corners": {"motif": "flag", "share": 15},
  "scatter": {"motifs": ["tree", "tile"], "spacing": 8}
  `

type Side = Int where 200_000 <= it <= 260_000
type Spacing = Int where 9000 <= it <= 30_000
type Gap = Int where 1 <= it <= 12_000
type Place = Int where 0 <= it <= 25_000
type Scribble = List<(Place, Place)> where 1 <= it.size <= 7

data Quilt {
  width: Side,
  height: Side,
  spacing: Spacing,
  gap: Gap,
  is_down: Bool,
  tile: Scribble,
  mirror: Bool = false,
}

// The tile is the scribble and a dot.
fn Quilt.design(self) -> Design {
  more = ", \"gap\": {in_mm(@gap)}, \"direction\": \"{if @is_down { "down" } else { "across" }}\""
  path = "M" + @tile.map(((x, y)) => "{in_mm(x)} {in_mm(y)}").join(" ") + " h0 M9 9 z"
  members = everything.replace(`"share": 15`, "\"share\": 15, \"mirror\": {@mirror}")
  source = design_file("{members}, {ground_json(@spacing, more)}")
  design.parse(source.replace("M0 0 h20 v20 h-20 z", path))
}

fn Quilt.size(self) -> Extent { Extent { width: @width, height: @height } }

test "adding a ground moves no motif or rail" (quilt: Quilt) {
  with_ground = lay_out(quilt.design(), quilt.size())
  without = lay_out(Design { ..quilt.design(), ground: none }, quilt.size())
  expect with_ground.rows is not none
  expect without == Layout { ..with_ground, rows: none, runs: [] }
}

// The rest is a slow model, from README.md's "Quilting the ground". It measures from one segment to
// another.
data Spot { x: F64, y: F64 }
data Line { a: Spot, b: Spot }

fn spot(point: Point) -> Spot { Spot { x: F64(point.x), y: F64(point.y) } }

fn lines_of(strokes: [Stroke]) -> List<Line> {
  strokes.flat_map(stroke => {
    spots = stroke.points.map(spot)
    List.filled_by(spots.size, i => Line { a: spots[i], b: spots[min(i + 1, spots.size - 1)] })
  })
}

fn Line.distance_to(self, p: Spot) -> F64 {
  (u, v, dx, dy) = (p.x - @a.x, p.y - @a.y, @b.x - @a.x, @b.y - @a.y)
  part = ((u * dx + v * dy) / max(1.0, dx * dx + dy * dy)).clamp(0.0, 1.0)
  (u - part * dx).hypot(v - part * dy)
}

fn Line.parts(self, other: Line) -> Bool {
  sides = [other.a, other.b].map(p => (@b.x - @a.x) * (p.y - @a.y) - (@b.y - @a.y) * (p.x - @a.x))
  sides[0] * sides[1] < 0.0
}

fn comes_near(path: Line, lines: [Line], gap: Gap) -> Bool {
  lines.any(line => {
    (line.parts(path) and path.parts(line))
      or min(line.distance_to(path.a), line.distance_to(path.b)) < F64(gap) - 1e-6
      or min(path.distance_to(line.a), path.distance_to(line.b)) < F64(gap) - 1e-6
  })
}

// A point that's too near a motif counts as inside it, since all four paths start there.
fn is_skipped(p: Spot, motifs: [List<Line>], gap: Gap) -> Bool {
  motifs.any(lines => {
    [(1e6, 0.0), (-1e6, 0.0), (0.0, 1e6), (0.0, -1e6)].all(((dx, dy)) => {
      comes_near(Line { a: p, b: Spot { x: p.x + dx, y: p.y + dy } }, lines, gap)
    })
  })
}

fn Quilt.point(self, along: Int, row: Int) -> Point {
  if @is_down { Point { x: row, y: along } } else { Point { x: along, y: row } }
}

fn expect_runs_as_described(quilt: Quilt) {
  layout = lay_out(quilt.design(), quilt.size())
  (cloth, gap, low) = (layout.cloth, quilt.gap, 40 * mm + quilt.gap)
  motifs = strokes_by_piece(cloth).map(strokes => lines_of(strokes))
  all_lines = motifs.flat_map(lines => lines) + lines_of(layout.rails)
  high = quilt.point(quilt.width - low, quilt.height - low)
  steps = geometry.rounded((F64(high.y - low) / F64(quilt.spacing)).ceil())
  var found = 0
  for step in 0..=steps {
    row = low + geometry.rounded(F64(step * (high.y - low)) / F64(steps))
    runs = layout.runs
      .map(run => run.points.map(point => quilt.point(point.x, point.y)))
      .filter(points => points.all(point => point.y == row))
      .map(points => (points[0].x, points[1].x))
    found += runs.size

    // Each run is clear, and couldn't be any longer.
    for at, (start, end) in runs {
      expect low <= start and start + 5 * mm <= end <= high.x
      expect at == 0 or runs[at - 1].1 < start
      path = Line { a: spot(quilt.point(start, row)), b: spot(quilt.point(end, row)) }
      expect not comes_near(path, all_lines, gap)
      expect start == low or is_skipped(spot(quilt.point(start - 1, row)), motifs, gap)
      expect end == high.x or is_skipped(spot(quilt.point(end + 1, row)), motifs, gap)
    }

    // No run is inside a motif, and no stretch of 6 mm is left bare.
    var bare = 0
    for along in low..=high.x by mm {
      is_stitched = runs.any(((start, end)) => start <= along <= end)
      is_open = not is_skipped(spot(quilt.point(along, row)), motifs, gap)
      expect is_open or not is_stitched
      bare = if is_open and not is_stitched { bare + 1 } else { 0 }
      if bare >= 7 {
        // Something has to break it between the points that were tried.
        spots = List.filled_by(6 * mm + 1, back => spot(quilt.point(along - back, row)))
        expect comes_near(Line { a: spots[0], b: spots[6 * mm] }, all_lines, gap)
          or spots.any(p => is_skipped(p, motifs, gap))
      }
    }
  }

  expect found == layout.runs.size and layout.rows?.count == steps + 1
  expect layout.runs.all(run => run.thread == 1 and run.points.size == 2)
}

test "the runs are just the stretches that README.md describes" (quilt: Quilt) {
  expect_runs_as_described(quilt)
}

test "a wide gap among close motifs may leave no run" {
  quilt = Quilt {
    width: 255_751,
    height: 200_501,
    spacing: 9000,
    gap: 11_503,
    is_down: false,
    tile: [(0, 0)],
  }

  expect lay_out(quilt.design(), quilt.size()).runs.is_empty()
  expect_runs_as_described(quilt)
}

test "a sliver that's inside a motif breaks a run" {
  // One tile is turned into a V with its dot just over the point, which hems in 2 micrometers.
  expect_runs_as_described(Quilt {
    width: 213_751,
    height: 244_155,
    spacing: 9000,
    gap: 1,
    is_down: false,
    tile: [(0, 19_345), (0, 0), (24_997, 0)],
  })
}
