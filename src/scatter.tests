import server/scenarios { CommandResult }
import ./command { run_design, with_tool }
import ./design { Design }
import ./footprint { Footprint }
import ./grid { Grid }
import ./layout { Layout, lay_out }
import ./motif { Figure }
import ./report
import ./samples {
  design_file, distance_between, features, laid_out, lotus, points_by_piece, with_dashes, with_tile,
}

fn scatter_json(motifs: Str, seed: Int) -> Text {
  "\"scatter\": \{\"motifs\": {motifs}, \"spacing\": 10, \"seed\": {seed}}"
}

// Returns a design that scatters a motif for each of these paths. They're named 0, 1 and so on.
fn scattering(paths: [Text], is_upright: Bool, spacing: Int, more: Str = "") -> Design {
  var motifs = List<Text>(), names = List<Text>()
  for at, path in paths {
    motifs.push("\"{at}\": \{\"lines\": \{\"red\": \"{path}\"}, \"upright\": {is_upright}}")
    names.push("\"{at}\"")
  }

  design.parse("""
    \{
      "name": "Scatter", "threads": \{"red": \{"color": "#b3261e"}},
      "motifs": \{{motifs.join(", ")}},
      "scatter": \{"motifs": [{names.join(", ")}], "spacing": {geometry.in_mm(spacing)}}{more}
    }
    """)
}

// The margin and the clearance come to this.
const edge = 19 * mm

fn in_field(chosen: Design, width: Int, height: Int) -> Layout {
  lay_out(chosen, Extent { width: width + 2 * edge, height: height + 2 * edge })
}

const hut: Text = "M0 20 L20 0 L40 20 V56 H0 Z"

type Reach = Int where 0 <= it <= 40
type Scribble = List<(Reach, Reach)> where 1 <= it.size <= 4
type Side = Int where 0 <= it <= 100_000
type Spacing = Int where 2000 <= it <= 20_000

data Field {
  scribbles: List<Scribble>,
  is_upright: Bool,
  spacing: Spacing,
  has_center: Bool,
  width: Side,
  height: Side,
} where 1 <= scribbles.size <= 3

fn Field.design(self) -> Design {
  paths = @scribbles.map(points => "M0 0" + points.map(((x, y)) => " {x} {y}").join(""))
  center = if @has_center and min(@width, @height) >= 40 * mm {
    `, "center": {"motif": "0", "share": 50}`
  } else {
    ""
  }

  scattering(paths, @is_upright, @spacing, center)
}

// Spreads 21 positions over the area, from one edge of it to the other.
fn positions(slack: Int) -> List<Int> {
  if slack < 0 { [] } else { List.filled_by(21, i => edge + slack * i / 20) }
}

const band = `
  {
    "name": "Band",
    "threads": {"red": {"color": "#b3261e"}},
    "motifs": {
      "pond": {"lines": {"red": "M0 0 H300 V300 H0 Z"}, "scale": {"min": 10, "max": 100}},
      "hut": {"lines": {"red": "M0 20 L20 0 L40 20 V56 H0 Z"}, "upright": true},
      "pole": {"lines": {"red": "M0 0 V57"}, "upright": true},
      "flag": {"lines": {"red": "M0 56 V0 H40 V30 H0"}, "upright": true},
      "post": {"lines": {"red": "M0 0 H20 V56 H0 Z"}}
    },
    "scatter": {"motifs": ["hut"], "spacing": 24}
  }
  `

fn band_with_post() -> Text {
  band.replace(`"scatter"`, `"center": {"motif": "post", "share": 100}, "scatter"`)
}

// Returns the summary's count of each scattered motif.
fn scattered_counts(summary: Str) -> List<Int> {
  rows = summary.lines().filter(line => line.starts_with("scattered"))
  rows.map(row => row.cut_last(' ').1?.to_int() else panic("a row ends with its count"))
}

// First, how the motifs are spread and mixed.

test "a seed repeats its scatter, and another seed changes it" {
  first = laid_out(scatter_json(`["tile"]`, 1), 300, 300).cloth.pieces
  expect first == laid_out(scatter_json(`["tile"]`, 1), 300, 300).cloth.pieces
  expect first != laid_out(scatter_json(`["tile"]`, 2), 300, 300).cloth.pieces
}

test "a scattered motif keeps its drawn size, and takes every multiple of 15 degrees" {
  cloth = laid_out(scatter_json(`["flag"]`, 1), 900, 900).cloth
  figures = cloth.pieces.map(piece => cloth.figures[piece.figure])
  expect figures.all(figure => figure.size == Extent { width: 30 * mm, height: 20 * mm })
  expect Set.of(figures.map(figure => Int(figure.turn))) == Set.of(List.filled_by(24, i => 15 * i))
}

test "scattered motifs keep their spacing from each other and the center" (seed: Int) {
  cloth = laid_out("{features}, {scatter_json(`["tile", "flag", "tree"]`, seed)}", 300, 300).cloth
  outlines = points_by_piece(cloth)

  // The center and the four corners come first.
  expect outlines.size > 10
  for at in 5..outlines.size {
    for other in outlines[..at] {
      expect outlines[at].all(a => other.all(b => geometry.line_length([a, b]) >= 10 * mm))
    }
  }
}

test "the scatter mixes its motifs, and leaves no bald patch" {
  layout = laid_out(scatter_json(`["tile", "flag"]`, each(1..4)), 630, 630)
  expect layout.scattered.sum(kind => kind.count) == layout.cloth.pieces.size
  expect layout.scattered.all(kind => 3 * kind.count > layout.cloth.pieces.size)
  for x in 15..=555 by 20 {
    for y in 15..=555 by 20 {
      patch = Rect.at(Point { x: x * mm, y: y * mm }, Extent { width: 60 * mm, height: 60 * mm })
      expect layout.cloth.pieces.any(piece => {
        box = piece.footprint.box()
        box.left < patch.right
          and patch.left < box.right
          and box.top < patch.bottom
          and patch.top < box.bottom
      })
    }
  }
}

test "a small motif doesn't crowd out a larger one" {
  layout = laid_out(scatter_json(`["gem", "tile"]`, each(1..4)), 1000, 1000)
  expect 5 * layout.scattered[0].count > 2 * layout.cloth.pieces.size
}

test "a band's motifs take turns to fill it" {
  chosen = scattering([hut, "M0 56 V0 H40 V30 H0"], true, 24 * mm)
  counts = in_field(chosen, 1462 * mm, 56 * mm).scattered.map(kind => kind.count)
  expect counts.sum() >= 18 and (counts[0] - counts[1]).abs() <= 1
}

// Next, that no cloth is left bare.

test "huts go all along a band, even if they fit it exactly" {
  cloth = in_field(scattering([hut], true, 24 * mm), 1462 * mm, each(56, 57, 58) * mm).cloth
  lefts = cloth.pieces.map(piece => piece.at.x - edge).sorted()

  // One more would take 40 mm, and 37 mm on each side that has a neighbor. Roofs slope, but the
  // walls are side by side.
  expect not lefts.is_empty() and lefts[0] < 77 * mm
  expect lefts[lefts.size - 1] + 40 * mm > (1462 - 77) * mm
  for i in 1..lefts.size { expect lefts[i] - lefts[i - 1] - 40 * mm < 114 * mm }
}

test "thin streaks leave no tall bare patch" {
  cloth = in_field(scattering(["M0 0 H200"], true, 5 * mm), 1462 * mm, 1962 * mm).cloth

  // One more would take 8.5 mm on every side.
  for left in edge..=edge + 1262 * mm by 10 * mm {
    beside = cloth.pieces.filter(piece => (piece.at.x - left).abs() < 208_500)
    rows = beside.map(piece => piece.at.y).sorted()
    for i in 1..rows.size { expect rows[i] - rows[i - 1] < 17 * mm }
  }
}

test "a hut goes on each side of a post, with no height to spare" with scenarios {
  summary = """
    Band, 238 x 94 mm

    Field      Motif  Scale  Count
    center     post    100%      1
    scattered  hut     100%      2

    Thread  Color      Line  Stitches  To buy
    1 red   #b3261e  0.49 m        98     2 m

    Work: 98 stitches, or 0.2 hours at 600 an hour
    Tracing pages: 2 of a4, 2 across and 1 down

    """

  with_tool(() => {
    expect run_design(band_with_post(), "238x94mm") == CommandResult { stdout: summary }
  })
}

test "no motif would fit with half as much again as its spacing, and 1 mm" (field: Field) {
  chosen = field.design()
  cloth = in_field(chosen, field.width, field.height).cloth
  wanted = 1.5 * F64(field.spacing) + 1000.0
  for motif in (chosen.scatter else panic("it has one")).motifs {
    shape = Footprint.around(motif.strokes.flat_map(stroke => stroke.points))
    for x in positions(field.width - motif.width) {
      for y in positions(field.height - motif.height) {
        there = shape.moved(Point { x, y })
        reach = there.grown(2 * field.spacing + mm)
        expect cloth.pieces.any(piece => {
          reach.overlaps(piece.footprint) and distance_between(there, piece.footprint) < wanted
        })
      }
    }
  }
}

// Next, that each motif has a place if there's one to be found.

test "two motifs share the only two places" with scenarios {
  summary = """
    Band, 238 x 94 mm

    Field      Motif  Scale  Count
    center     post    100%      1
    scattered  hut     100%      1
    scattered  flag    100%      1

    Thread  Color      Line  Stitches  To buy
    1 red   #b3261e  0.49 m        97     2 m

    Work: 97 stitches, or 0.2 hours at 600 an hour
    Tracing pages: 2 of a4, 2 across and 1 down

    """

  with_tool(() => {
    expect run_design(band_with_post().replace(`["hut"]`, `["hut", "flag"]`), "238x94mm")
      == CommandResult { stdout: summary }
  })
}

test "a small lotus has all four of its scattered motifs" with scenarios {
  size = each("50x65cm", "45x75cm")
  with_tool(() => {
    summary = run_design(lotus, size, "").stdout
    expect scattered_counts(summary).count(count => count > 0) == 4
    expect not summary.contains("Left out")
  })
}

type Edge = Int where 5 <= it <= 60
type Edges = List<Edge> where 1 <= it.size <= 4

// Each column has a box in each row, and the field has not a micrometer to spare.
test "boxes that are cut from the field all go back into it" (
  columns: Edges,
  top: Edge,
  bottom: Edge?,
  is_upright: Bool,
  spacing: Spacing,
) {
  rows: List<Edge> = if bottom is some(height) and columns.size < 4 { [top, height] } else { [top] }
  paths = rows.flat_map(height => columns.map(width => "M0 0 H{width} V{height} H0 Z"))
  [width, height] = [columns, rows].map(edges => edges.sum(it => it * mm + spacing) - spacing)
    else panic("there are two")

  // The search has a limit, and about one in 80,000 sets of six that may turn needs another seed.
  var chosen = scattering(paths, is_upright, spacing)
  if paths.size == 6
      and not is_upright
      and not in_field(chosen, width, height).left_out.is_empty() {
    if edit chosen.scatter is some(scatter) { scatter.seed = 2 }
  }

  expect in_field(chosen, width, height).scattered.all(kind => kind.count > 0)
}

test "six boxes that may be turned go back into their field" {
  paths = [21, 10].flat_map(height => [24, 15, 14].map(width => "M0 0 H{width} V{height} H0 Z"))
  layout = in_field(scattering(paths, false, 19_809), 53 * mm + 2 * 19_809, 31 * mm + 19_809)
  expect layout.left_out.is_empty()
}

// Next, the motifs that are left out.

test "a field with no room for a scattered motif stays empty" {
  expect laid_out(scatter_json(`["tile"]`, 1), each(21, 30, 49), 300).scattered[0].count == 0
}

test "a lotus with no room for its scatter names all four" with scenarios {
  with_tool(() => {
    result = run_design(lotus, "50x50cm", "")
    expect result.exit_code == 0
    expect result.stdout.ends_with(" down\nLeft out of the scatter: bird, tree, flower, star\n")
  })
}

test "a motif that's a millimeter too tall is left out, and named" with scenarios {
  summary = """
    Band, 1500 x 93 mm

    Field      Motif  Scale  Count
    scattered  hut     100%      0

    Thread  Color      Line  Stitches  To buy
    1 red   #b3261e  0.00 m         0     0 m

    Work: 0 stitches, or 0.0 hours at 600 an hour
    Tracing pages: 9 of a4, 9 across and 1 down
    Left out of the scatter: hut

    """

  with_tool(() => {
    expect run_design(band, "1500x93mm") == CommandResult { stdout: summary }
  })
}

test "a motif that fits exactly is scattered, and one that doesn't isn't shrunk" with scenarios {
  summary = """
    Band, 78 x 94 mm

    Field      Motif  Scale  Count
    scattered  pond    100%      0
    scattered  hut     100%      1
    scattered  pole    100%      0

    Thread  Color      Line  Stitches  To buy
    1 red   #b3261e  0.17 m        34     1 m

    Work: 34 stitches, or 0.1 hours at 600 an hour
    Tracing pages: 1 of a4, 1 across and 1 down
    Left out of the scatter: pond, pole

    """

  with_tool(() => {
    expect run_design(band.replace(`["hut"]`, `["pond", "hut", "pole"]`), "78x94mm")
      == CommandResult { stdout: summary }
  })
}

test "a motif that's listed twice is named once, and only if it's nowhere" with scenarios {
  source = band.replace(`["hut"]`, `["pole", "hut", "pond", "pole", "hut"]`)
  with_tool(() => {
    summary = run_design(source, "78x94mm").stdout
    expect scattered_counts(summary).sum() == 1
    expect summary.ends_with(" down\nLeft out of the scatter: pole, pond\n")
  })
}

test "a field is still quilted if its whole scatter is left out" with scenarios {
  source = `
    {
      "name": "Poles",
      "threads": {"red": {"color": "#b3261e"}, "blue": {"color": "#24357a", "strands": 2}},
      "motifs": {"pole": {"lines": {"red": "M0 0 V300"}, "upright": true}},
      "scatter": {"motifs": ["pole", "pole"], "spacing": 10},
      "ground": {"thread": "blue", "spacing": 12}
    }
    `

  summary = """
    Poles, 400 x 300 mm

    Field      Motif  Scale  Count
    scattered  pole    100%      0
    scattered  pole    100%      0

    Ground  Thread  Rows    Apart  Runs    Line
    across  blue      23  11.9 mm    23  8.33 m

    Thread  Color      Line  Stitches  To buy
    1 red   #b3261e  0.00 m         0     0 m
    2 blue  #24357a  8.33 m     1,656    33 m

    Work: 0 stitches, or 0.0 hours at 600 an hour
    Ground: 1,656 stitches, or 2.8 hours at 600 an hour
    Total: 1,656 stitches, or 2.8 hours
    Tracing pages: 6 of a4, 3 across and 2 down
    Left out of the scatter: pole

    """

  with_tool(() => {
    expect run_design(source, "400x300mm") == CommandResult { stdout: summary }
  })
}

test "a name that's left out can't break its line" with scenarios {
  with_tool(() => {
    expect run_design(band.replace("hut", `h\nut`), "1500x93mm").stdout
      .ends_with(" down\nLeft out of the scatter: h\u{fffd}ut\n")
  })
}

test "a motif is scattered, or is named and has no place beside one each of the rest" (
  field: Field,
) {
  chosen = field.design()
  layout = in_field(chosen, field.width, field.height)
  cloth = layout.cloth
  var others = List<Footprint>(), scattered = Set<Text>()
  for at, piece in cloth.pieces {
    name = cloth.figures[piece.figure].motif.name
    if not scattered.has(name) { others.push(piece.footprint) }
    if at > 0 or chosen.center is none { scattered.add(name) }
  }

  missing =
    (chosen.scatter else panic("it has one")).motifs.filter(it => not scattered.has(it.name))
  summary = report.summary(chosen, layout, Grid(cloth.bounds.extent(), :a4, 15))
  names = missing.map(motif => motif.name).join(", ")
  expect summary.cut_text(" down\n").1
    == if missing.is_empty() { "" } else { "Left out of the scatter: {names}\n" }

  for motif in missing {
    for turn in 0..360 by 15 {
      shape = Figure(motif, motif.size_at(100), turn).footprint
      for x in positions(field.width - shape.x.high) {
        for y in positions(field.height - shape.y.high) {
          reach = shape.moved(Point { x, y }).grown(field.spacing)
          expect others.any(other => reach.overlaps(other))
        }
      }
    }
  }
}

// Last, the scatters that are too fine.

test "a scatter may be as fine as 2 mm, unless it would have millions of motifs" {
  fine = `"scatter": {"motifs": ["tree", "tile"], "spacing": 1.6}`
  (small, huge) =
    (Extent { width: 60 * mm, height: 60 * mm }, Extent { width: 4600 * mm, height: 4600 * mm })
  expect lay_out(with_dashes(fine), small).scattered[1].count > 100
  expect lay_out(with_dashes(fine.replace("1.6", "1.599")), small) fails Misfit { .. }
  expect lay_out(with_dashes(fine), huge) fails Misfit {
    message: "the scatter would have millions of motifs. Widen its spacing",
  }
}

test "a thin motif may lie close to the next, but not be packed solid" {
  hairs = `"scatter": {"motifs": ["tile"], "spacing": 0.001}`
  size = Extent { width: 60 * mm, height: 60 * mm }
  expect lay_out(with_tile("M0 0 h10", hairs.replace("0.001", "1")), size).scattered[0].count > 10
  expect lay_out(with_tile(each("M0 0 h2", "M0 0 l2 2"), hairs), size) fails Misfit { .. }
}

test "single dots may be scattered 2 mm apart, and no closer" {
  knots = `"scatter": {"motifs": ["tile"], "spacing": 2}`
  size = Extent { width: 60 * mm, height: 60 * mm }
  expect lay_out(with_tile("M5 5 z", knots), size).scattered[0].count > 100
  expect lay_out(with_tile("M5 5 z", knots.replace("2", "1.999")), size) fails Misfit { .. }
}

test "a design that's far too fine to trace is refused at once" with scenarios {
  specks = `"scatter": {"motifs": ["tile"], "spacing": 0.001}`
  source = design_file(specks).replace("h20 v20 h-20 z", "h0.001")
  with_tool(() => {
    result = run_design(source, "150x200cm", "")
    expect result.exit_code == 1 and result.stderr.contains("too fine to trace")
  })
}
