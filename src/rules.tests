// Checks the rules in NOTES.md on generated designs and sizes. It measures the lines that would be
// traced, and doesn't rely on the footprints, sizes or turns that the layout records.
import ./cloth { Cloth }
import ./design { Design }
import ./estimate { Tally, tally_threads }
import ./geometry { Extent, Point, Rect, in_mm, mm }
import ./layout { lay_out }
import ./misfit { Misfit }
import ./samples { points_by_piece, sample }

// What samples.tests says of each motif, in millimeters and percent.
table Shape | width: F64 | height: F64 | least: F64 | most: F64 | stretch: (F64, F64) {
  tile      | 20.0       | 20.0        | 100.0      | 100.0     | (100.0, 100.0)
  flag      | 30.0       | 20.0        | 50.0       | 400.0     | (80.0, 125.0)
  tree      | 20.0       | 40.0        | 50.0       | 150.0     | (90.0, 110.0)
  gem       | 40.0       | 40.0        | 25.0       | 1000.0    | (100.0, 100.0)
}

type Small = Int where 0 <= it <= 30
type Side = Int where 0 <= it <= 400_000

data Band { motif: Shape, corner: Shape?, extra_width: Small, least_gap: Small, gap_range: Small }

// A motif's name, and its points on the quilt.
data Drawn { shape: Shape, points: List<Point> }

fn band_json(band: Band) -> Text {
  corner = if band.corner is some(shape) { ", \"corner\": \"{shape.name}\"" } else { "" }
  gap = "\{\"min\": {band.least_gap}, \"max\": {band.least_gap + band.gap_range}}"
  "\{\"width\": {30 + band.extra_width}, \"motif\": \"{band.motif.name}\", \"gap\": {gap}{corner}}"
}

fn drawn(cloth: Cloth) -> List<Drawn> {
  var motifs = List<Drawn>()
  for at, points in points_by_piece(cloth) {
    name = cloth.figures[cloth.pieces[at].figure].motif.name
    motifs.push(Drawn { shape: Shape.from_name(name) else panic("it's a sample"), points })
  }

  motifs
}

fn distance(a: Point, b: Point) -> F64 { F64(a.x - b.x).hypot(F64(a.y - b.y)) / 1000.0 }

fn keeps_limits(motif: Drawn) -> Bool {
  (shape, p) = (motif.shape, motif.points)
  (width, height) = match shape {
    :tile => (distance(p[0], p[1]), distance(p[1], p[2]))
    :flag => (distance(p[2], p[3]), distance(p[0], p[1]))
    :tree => (distance(p[2], p[3]), distance(p[0], p[1]))
    :gem => (distance(p[0], p[2]), distance(p[1], p[3]))
  }

  // The points are rounded to micrometers, which is up to 0.02% of these motifs.
  (x, y) = (100.0 * width / shape.width, 100.0 * height / shape.height)
  [(x, y), (y, x)].any(((along, across)) => {
    shape.least - 0.02 <= across <= shape.most + 0.02
      and shape.stretch.0 - 0.04 <= 100.0 * along / across <= shape.stretch.1 + 0.04
  })
}

// The tree's first line is its trunk, which is drawn straight up. Its crown's last line goes left,
// or right if it's mirrored.
fn stands_upright(p: [Point], is_mirrored: Bool) -> Bool {
  p[0].x == p[1].x
    and p[0].y > p[1].y
    and if is_mirrored { p[2].x < p[3].x } else { p[2].x > p[3].x }
}

// As they're drawn, all of the shapes bend clockwise at their second point.
fn is_mirror_image(motif: Drawn) -> Bool {
  (p, next) = (motif.points, motif.points[if motif.shape is :flag { 3 } else { 2 }])
  (p[1].x - p[0].x) * (next.y - p[1].y) < (p[1].y - p[0].y) * (next.x - p[1].x)
}

// Looks for a direction in which all of one motif comes before all of the other.
fn are_separated(a: [Point], b: [Point]) -> Bool {
  [(1, 0), (0, 1), (1, 1), (1, -1), (-1, 0), (0, -1), (-1, -1), (-1, 1)].any(((dx, dy)) => {
    a.all(p => b.all(q => p.x * dx + p.y * dy <= q.x * dx + q.y * dy))
  })
}

// The start and end of each motif that lies wholly within the strip, along its length.
fn spans(boxes: [Rect], strip: Rect, is_level: Bool) -> List<(Int, Int)> {
  inside = boxes.filter(box => strip.encloses(box))
  inside.map(box => if is_level { (box.left, box.right) } else { (box.top, box.bottom) }).sorted()
}

// The two ends together make one more gap, which also takes what's left over from rounding.
fn expect_whole_and_matching(
  band: Band,
  one: [(Int, Int)],
  other: [(Int, Int)],
  from: Int,
  to: Int,
) {
  expect not one.is_empty() and one == other
  ends = one[0].0 - from + to - one[one.size - 1].1
  (least, most) = (band.least_gap * mm, (band.least_gap + band.gap_range) * mm)
  expect least <= ends < most + one.size
  for i in 1..one.size { expect least <= one[i].0 - one[i - 1].1 <= most }
}

fn check(bands: [Band], center: Shape, corners: Shape, mirror: Bool, size: Extent) -> Bool {
  design = sample("""
    "borders": [{bands.map(band_json).join(", ")}],
    "center": \{"motif": "{center.name}", "share": 60},
    "corners": \{"motif": "{corners.name}", "share": 25, "mirror": {mirror}},
    "scatter": \{"motifs": ["tree", "flag", "tile"], "spacing": 8}
    """)

  layout = lay_out(design, size) catch Misfit(_) { return false }
  motifs = drawn(layout.cloth)
  boxes = motifs.map(motif => Rect.around(motif.points))
  var outer = Rect.at(Point { x: 0, y: 0 }, size).inset(10 * mm)

  // The corners follow the borders and the center, clockwise from the top left. Two flips undo each
  // other, and a tree is only flipped once.
  top_left = 1 + layout.bands.sum(band => {
    2 * (band.fit.horizontal.count + band.fit.vertical.count)
      + if band.border.corner is none { 0 } else { 4 }
  })

  flipped = [top_left + 1, top_left + if corners is :tree { 2 } else { 3 }]
  for at, motif in motifs {
    is_mirrored = mirror and flipped.has(at)
    expect is_mirror_image(motif) == is_mirrored
    expect outer.encloses(boxes[at]) and keeps_limits(motif)
    expect motif.shape != :tree or stands_upright(motif.points, is_mirrored)
    expect motifs[..at].all(other => are_separated(motif.points, other.points))
  }

  for band in bands {
    inner = outer.inset((30 + band.extra_width) * mm)
    top = spans(boxes, Rect { ..inner, top: outer.top, bottom: inner.top }, true)
    bottom = spans(boxes, Rect { ..inner, top: inner.bottom, bottom: outer.bottom }, true)
    left = spans(boxes, Rect { ..inner, left: outer.left, right: inner.left }, false)
    right = spans(boxes, Rect { ..inner, left: inner.right, right: outer.right }, false)
    expect_whole_and_matching(band, top, bottom, inner.left, inner.right)
    expect_whole_and_matching(band, left, right, inner.top, inner.bottom)

    // Nothing straddles the border's inner edge.
    expect boxes.all(
      box => inner.encloses(box)
        or box.right <= inner.left
        or box.left >= inner.right
        or box.bottom <= inner.top
        or box.top >= inner.bottom
    )
    outer = inner
  }

  true
}

test "whatever is laid out keeps the rules" (
  outer: Band,
  inner: Band?,
  center: Shape,
  corners: Shape,
  mirror: Bool,
  width: Side,
  height: Side,
) {
  var bands: List<Band> = [outer]
  if inner is some(band) { bands.push(band) }
  _ = check(bands, center, corners, mirror, Extent {
    width: 200 * mm + width,
    height: 200 * mm + height,
  })
}

test "a design with some leeway fits every size, and keeps the rules" (width: Side, height: Side) {
  vine = Band { motif: :flag, corner: :gem, extra_width: 5, least_gap: 0, gap_range: 0 }
  grove = Band { motif: :tree, corner: :tree, extra_width: 10, least_gap: 4, gap_range: 8 }
  expect check([vine, grove], :gem, :flag, each(false, true), Extent {
    width: 300 * mm + width,
    height: 300 * mm + height,
  })
}

// Any number of micrometers, so that a motif may be a dot, a speck, a straight line or an odd size.
type Reach = Int where 0 <= it <= 20_000

data Scribble { x: Reach, y: Reach, more: List<(Reach, Reach)>, is_upright: Bool }
  where more.size <= 4

fn scribble_json(scribble: Scribble) -> Text {
  more = scribble.more.map(((x, y)) => " {in_mm(x)} {in_mm(y)}").join("")
  """
    \{
      "lines": \{"red": "M0 0 {in_mm(scribble.x)} {in_mm(scribble.y)}{more}"},
      "scale": \{"min": 40, "max": 1000}, "stretch": \{"min": 80, "max": 125},
      "upright": {scribble.is_upright}
    }
    """
}

// Repeats have to be half a millimeter apart, so a motif that may be thinner than that needs a gap.
fn gap_json(scribble: Scribble, most: Int) -> Text {
  points =
    [(0, 0), (Int(scribble.x), Int(scribble.y))] + scribble.more.map(((x, y)) => (Int(x), Int(y)))
  drawn = Rect.around(points.map(((x, y)) => Point { x, y })).extent()
  is_thin = drawn.width < 1600 or (scribble.is_upright and drawn.height < 1600)
  if is_thin { `{"min": 0.5, "max": 1}` } else { "\{\"min\": 0, \"max\": {most}}" }
}

// The proofs say nothing of a command that stops, as one does if a space that was set aside is
// taken.
test "motifs of any shape get their spaces, with no room to spare" (
  repeat: Scribble,
  corner: Scribble,
  mirror: Bool,
  width: Reach,
  height: Reach,
) {
  chosen = design.parse("""
    \{
      "name": "Scribbles", "margin": 0, "clearance": 0.001,
      "threads": \{"red": \{"color": "#b22222"}},
      "motifs": \{"repeat": {scribble_json(repeat)}, "corner": {scribble_json(corner)}},
      "borders": [
        \{"width": 10.001, "motif": "repeat", "gap": {gap_json(repeat, 0)}, "corner": "corner"},
        \{"width": 10, "motif": "corner", "gap": {gap_json(corner, 1)}, "corner": "repeat"}
      ],
      "center": \{"motif": "repeat", "share": 100},
      "corners": \{"motif": "corner", "share": 100, "mirror": {mirror}}
    }
    """)

  size = Extent { width: 100 * mm + width, height: 100 * mm + height }
  layout = lay_out(chosen, size)
  repeats = layout.bands.sum(band => band.fit.horizontal.count + band.fit.vertical.count)
  expect layout.cloth.pieces.size == 2 * repeats + 4 + 4 + 1 + 4
}

// The scale is odd, so that most points are rounded.
fn scribbled_corners(corner: Scribble, member: Str) -> Design {
  motif = scribble_json(corner).replace(`"min": 40, "max": 1000`, `"min": 137, "max": 137`)
  design.parse("""
    \{
      "name": "Scribbles", "threads": \{"red": \{"color": "#b22222"}}, "motifs": \{"it": {motif}},
      {member}
    }
    """)
}

test "a mirrored corner is the top left one to the micrometer, and costs the same" (
  corner: Scribble,
  width: Reach,
  height: Reach,
) {
  size = Extent { width: 100 * mm + width, height: 100 * mm + height }
  chasing = scribbled_corners(corner, `"corners": {"motif": "it", "share": 20}`)
  facing = scribbled_corners(corner, `"corners": {"motif": "it", "share": 20, "mirror": true}`)
  top_left = points_by_piece(lay_out(chasing, size).cloth)[0]
  top_right = top_left.map(p => Point { ..p, x: size.width - p.x })
  box = Rect.around(top_left)
  below = [top_right, top_left].map(points => points.map(p => {
    Point {
      ..p,
      y: if corner.is_upright {
        p.y + size.height - box.top - box.bottom
      } else {
        size.height - p.y
      },
    }
  }))

  layout = lay_out(facing, size)
  expect points_by_piece(layout.cloth) == [top_left, top_right, below[0], below[1]]

  single = scribbled_corners(corner, `"center": {"motif": "it", "share": 20}`)
  one = tally_threads(single, lay_out(single, size))[0]
  expect tally_threads(facing, layout)
    == [Tally { lines: 4 * one.lines, length: 4 * one.length, stitches: 4 * one.stitches }]
}

type Half = Int where 250 <= it <= 20_000
type Count = Int where 1 <= it <= 12
type Outline = box | ellipse | lens | wave | tick

// Each is twice `x` wide and twice `y` high, but for a tick, which has no width. No command ends at
// the top or the bottom of a curved one.
fn Outline.path(self, x: Half, y: Half) -> Text {
  (width, height) = (in_mm(2 * x), in_mm(2 * y))
  arc = "a{in_mm(x)} {in_mm(y)} 0 0 1"
  match self {
    :box => "M0 0 h{width} v{height} H0 z"
    :ellipse => "M0 0 {arc} {width} 0 {arc} -{width} 0"
    :lens => "M0 0 Q{in_mm(x)} {height} {width} 0 Q{in_mm(x)} -{height} 0 0"
    :wave => "M0 0 C0 {F64(2 * y) / 750.0} {width} {F64(2 * y) / 750.0} {width} 0"
    :tick => "M0 0 v{height}"
  }
}

test "a border that fits exactly is laid out, with just its gap between the lines" (
  outline: Outline,
  x: Half,
  y: Half,
  is_upright: Bool,
  wanted_gap: Reach,
  across: Count,
  down: Count,
) {
  (width, height) = (if outline is :tick { 0 } else { 2 * x }, 2 * y)
  gap = max(wanted_gap, 500 - width)
  band = 2 * mm + if is_upright { max(width, height) } else { height }
  chosen = design.parse("""
    \{
      "name": "Exact", "margin": 0, "clearance": 1, "threads": \{"red": \{"color": "#b22222"}},
      "motifs": \{"it": \{"lines": \{"red": "{outline.path(x, y)}"}, "upright": {is_upright}}},
      "borders": [
        \{"width": {in_mm(band)}, "motif": "it", "gap": \{"min": {in_mm(gap)}, "max": {in_mm(gap)}}}
      ]
    }
    """)

  length_down = if is_upright { height } else { width }
  (right, bottom) = (band + across * (width + gap), band + down * (length_down + gap))
  cloth = lay_out(chosen, Extent { width: right + band, height: bottom + band }).cloth
  boxes = points_by_piece(cloth).map(points => Rect.around(points))
  top = spans(boxes, Rect { left: band, top: 0, right, bottom: band }, true)
  left = spans(boxes, Rect { left: 0, top: band, right: band, bottom }, false)
  expect top == evenly(band, across, width, gap) and left == evenly(band, down, length_down, gap)
}

fn evenly(from: Int, count: Size, length: Int, gap: Int) -> List<(Int, Int)> {
  List.filled_by(count, i => from + gap / 2 + i * (length + gap)).map(at => (at, at + length))
}
