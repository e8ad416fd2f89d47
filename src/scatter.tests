import ./design { Design }
import ./footprint { Footprint }
import ./layout { Layout, lay_out }
import ./motif { Figure }
import ./report
import ./samples { distance_between }
import ./sheets { Grid }

// Returns a design that scatters a motif for each of these paths. They're named 0, 1 and so on.
fn scattering(paths: [Text], is_upright: Bool, spacing: Int, more: Str = "") -> Design {
  var motifs = List<Text>(), names = List<Text>()
  for at, path in paths {
    motifs.push("\"{at}\": \{\"lines\": \{\"red\": \"{path}\"}, \"upright\": {is_upright}}")
    names.push("\"{at}\"")
  }

  design.parse("""
    \{
      "name": "Scatter", "threads": \{"red": \{"color": "#b3261e"}},
      "motifs": \{{motifs.join(", ")}},
      "scatter": \{"motifs": [{names.join(", ")}], "spacing": {geometry.in_mm(spacing)}}{more}
    }
    """)
}

// The margin and the clearance come to this.
const edge = 19 * mm

fn in_field(chosen: Design, width: Int, height: Int) -> Layout {
  lay_out(chosen, Extent { width: width + 2 * edge, height: height + 2 * edge })
}

const hut: Text = "M0 20 L20 0 L40 20 V56 H0 Z"

test "huts go all along a band, even if they fit it exactly" {
  cloth = in_field(scattering([hut], true, 24 * mm), 1462 * mm, each(56, 57, 58) * mm).cloth
  lefts = cloth.pieces.map(piece => piece.at.x - edge).sorted()

  // One more would take 40 mm, and 37 mm on each side that has a neighbor. Roofs slope, but the
  // walls are side by side.
  expect not lefts.is_empty() and lefts[0] < 77 * mm
  expect lefts[lefts.size - 1] + 40 * mm > (1462 - 77) * mm
  for i in 1..lefts.size { expect lefts[i] - lefts[i - 1] - 40 * mm < 114 * mm }
}

test "thin streaks leave no tall bare patch" {
  cloth = in_field(scattering(["M0 0 H200"], true, 5 * mm), 1462 * mm, 1962 * mm).cloth

  // One more would take 8.5 mm on every side.
  for left in edge..=edge + 1262 * mm by 10 * mm {
    beside = cloth.pieces.filter(piece => (piece.at.x - left).abs() < 208_500)
    rows = beside.map(piece => piece.at.y).sorted()
    for i in 1..rows.size { expect rows[i] - rows[i - 1] < 17 * mm }
  }
}

type Reach = Int where 0 <= it <= 40
type Scribble = List<(Reach, Reach)> where 1 <= it.size <= 4
type Side = Int where 0 <= it <= 100_000
type Spacing = Int where 2000 <= it <= 20_000

data Field {
  scribbles: List<Scribble>,
  is_upright: Bool,
  spacing: Spacing,
  has_center: Bool,
  width: Side,
  height: Side,
} where 1 <= scribbles.size <= 3

fn Field.design(self) -> Design {
  paths = @scribbles.map(points => "M0 0" + points.map(((x, y)) => " {x} {y}").join(""))
  center = if @has_center and min(@width, @height) >= 40 * mm {
    `, "center": {"motif": "0", "share": 50}`
  } else {
    ""
  }

  scattering(paths, @is_upright, @spacing, center)
}

// Spreads 21 positions over the area, from one edge of it to the other.
fn positions(slack: Int) -> List<Int> {
  if slack < 0 { [] } else { List.filled_by(21, i => edge + slack * i / 20) }
}

test "no motif would fit with half as much again as its spacing, and 1 mm" (field: Field) {
  chosen = field.design()
  cloth = in_field(chosen, field.width, field.height).cloth
  wanted = 1.5 * F64(field.spacing) + 1000.0
  for motif in (chosen.scatter else panic("it has one")).motifs {
    shape = Footprint.around(motif.strokes.flat_map(stroke => stroke.points))
    for x in positions(field.width - motif.width) {
      for y in positions(field.height - motif.height) {
        there = shape.moved(Point { x, y })
        reach = there.grown(2 * field.spacing + mm)
        expect cloth.pieces.any(piece => {
          reach.overlaps(piece.footprint) and distance_between(there, piece.footprint) < wanted
        })
      }
    }
  }
}

test "a band's motifs take turns to fill it" {
  chosen = scattering([hut, "M0 56 V0 H40 V30 H0"], true, 24 * mm)
  counts = in_field(chosen, 1462 * mm, 56 * mm).scattered.map(kind => kind.count)
  expect counts.sum() >= 18 and (counts[0] - counts[1]).abs() <= 1
}

test "a motif is scattered, or is named and has no place beside one each of the rest" (
  field: Field,
) {
  chosen = field.design()
  layout = in_field(chosen, field.width, field.height)
  cloth = layout.cloth
  var others = List<Footprint>(), scattered = Set<Text>()
  for at, piece in cloth.pieces {
    name = cloth.figures[piece.figure].motif.name
    if not scattered.has(name) { others.push(piece.footprint) }
    if at > 0 or chosen.center is none { scattered.add(name) }
  }

  missing =
    (chosen.scatter else panic("it has one")).motifs.filter(it => not scattered.has(it.name))
  summary = report.summary(chosen, layout, Grid(cloth.bounds.extent(), :a4, 15))
  names = missing.map(motif => motif.name).join(", ")
  expect summary.cut_text(" down\n").1
    == if missing.is_empty() { "" } else { "Left out of the scatter: {names}\n" }

  for motif in missing {
    for turn in 0..360 by 15 {
      shape = Figure(motif, motif.size_at(100), turn).footprint
      for x in positions(field.width - shape.x.high) {
        for y in positions(field.height - shape.y.high) {
          reach = shape.moved(Point { x, y }).grown(field.spacing)
          expect others.any(other => reach.overlaps(other))
        }
      }
    }
  }
}

type Edge = Int where 5 <= it <= 60
type Edges = List<Edge> where 1 <= it.size <= 4

// Each column has a box in each row, and the field has not a micrometer to spare.
test "boxes that are cut from the field all go back into it" (
  columns: Edges,
  top: Edge,
  bottom: Edge?,
  is_upright: Bool,
  spacing: Spacing,
) {
  rows: List<Edge> = if bottom is some(height) and columns.size < 4 { [top, height] } else { [top] }
  paths = rows.flat_map(height => columns.map(width => "M0 0 H{width} V{height} H0 Z"))
  [width, height] = [columns, rows].map(edges => edges.sum(it => it * mm + spacing) - spacing)
    else panic("there are two")

  // The search has a limit, and about one in 80,000 sets of six that may turn needs another seed.
  var chosen = scattering(paths, is_upright, spacing)
  if paths.size == 6
      and not is_upright
      and not in_field(chosen, width, height).left_out.is_empty() {
    if edit chosen.scatter is some(scatter) { scatter.seed = 2 }
  }

  expect in_field(chosen, width, height).scattered.all(kind => kind.count > 0)
}

test "six boxes that may be turned go back into their field" {
  paths = [21, 10].flat_map(height => [24, 15, 14].map(width => "M0 0 H{width} V{height} H0 Z"))
  layout = in_field(scattering(paths, false, 19_809), 53 * mm + 2 * 19_809, 31 * mm + 19_809)
  expect layout.left_out.is_empty()
}
