import server/scenarios
import ./command { read_output, run_design, with_tool }
import ./geometry { Extent, Millimeters, Point, mm }
import ./layout { lay_out }
import ./samples { bordered, sample, strokes_by_piece }

// A line as a viewer would show it, on the quilt.
data Seen { color: Text, points: List<Point> }

fn attribute(tag: Str, name: Str) -> Str {
  rest = tag.cut_text(" {name}='").1 else panic("the tag has this attribute")
  rest.cut('\'').0
}

fn length(text: Str) -> Int { (Millimeters.read(text) else panic("it's a number")).units }

fn polyline_of(tag: Str, origin: Point) -> Seen {
  points = attribute(tag, "points").words().map(pair => {
    (x, some(y)) = pair.cut(',') else panic("a point has two numbers")
    origin.plus(Point { x: length(x), y: length(y) })
  })

  Seen { color: attribute(tag, "stroke"), points }
}

// Follows each `use` to its group. The test of the whole file pins down the tags around them.
fn lines_seen(picture: Str) -> List<Seen> {
  (definitions, some(body)) = picture.cut_text("</defs>") else panic("it has definitions")
  var seen = List<Seen>()
  for tag in body.lines() {
    if tag.starts_with("<polyline ") { seen.push(polyline_of(tag, Point { x: 0, y: 0 })) }
    if not tag.starts_with("<use ") { continue }
    origin = Point { x: length(attribute(tag, "x")), y: length(attribute(tag, "y")) }
    group = definitions.cut_text("<g id='{attribute(tag, "href").trim_prefix("#")}'>\n").1
      else panic("it's defined")
    for line in group.cut_text("</g>").0.lines() { seen.push(polyline_of(line, origin)) }
  }

  seen
}

test "a small quilt's whole picture" {
  chosen = sample(`"center": {"motif": "flag", "share": 60}, "cloth": "#102030"`)
  picture = """
    <svg xmlns='http://www.w3.org/2000/svg' viewBox='0 0 130 200.5'>
    <title>Sampler</title>
    <defs>
    <g id='f0'>
    <polyline stroke='#b22222' points='0,40 0,0'/>
    <polyline stroke='#1f3a93' points='0,0 60,0 60,20'/>
    </g>
    </defs>
    <rect width='130' height='200.5' fill='#102030'/>
    <g fill='none' stroke-width='1.2' stroke-linecap='round' stroke-linejoin='round'>
    <use href='#f0' x='35' y='80.25'/>
    </g>
    </svg>

    """

  expect svg(chosen, lay_out(chosen, Extent { width: 130 * mm, height: 200_500 })) == picture
}

test "runs are half as wide as a motif's lines, and under them" {
  members = `"center": {"motif": "tile", "share": 50}, "ground": {"thread": "blue", "spacing": 40}`
  body = """
    <g fill='none' stroke-width='1.2' stroke-linecap='round' stroke-linejoin='round'>
    <polyline stroke='#1f3a93' stroke-width='0.6' points='15,15 55,15'/>
    <polyline stroke='#1f3a93' stroke-width='0.6' points='15,55 55,55'/>
    <use href='#f0' x='25' y='25'/>
    </g>
    """

  chosen = sample(members)
  expect svg(chosen, lay_out(chosen, Extent { width: 70 * mm, height: 70 * mm })).contains(body)
}

const everything = `
  "borders": [
    {"width": 30, "motif": "flag", "gap": {"min": 0, "max": 9}, "corner": "tree", "rail": "blue"}
  ],
  "center": {"motif": "gem", "share": 30},
  "corners": {"motif": "flag", "share": 15},
  "scatter": {"motifs": ["tree", "flag"], "spacing": 8},
  "ground": {"thread": "red", "spacing": 20, "gap": 2}
  `

type Side = Int where 250_000 <= it <= 400_000

test "the picture has each line where the layout put it, in its color" (width: Side, height: Side) {
  chosen = sample(everything)
  layout = lay_out(chosen, Extent { width, height })
  colors: List<Text> = ["#b22222", "#1f3a93"]
  lines = layout.runs + layout.rails + strokes_by_piece(layout.cloth).flat_map(strokes => strokes)
  placed = lines.map(line => Seen { color: colors[line.thread], points: line.points })
  expect lines_seen(svg(chosen, layout)) == placed
}

test "the preview shows every motif and rail, in its thread's color" with scenarios {
  with_tool(() => {
    expect run_design(bordered(), "40x60cm", "--preview out.svg").exit_code == 0
    picture = read_output("out.svg")
    expect picture.count("<use ") == 2 * 11 + 2 * 17 + 4
    expect picture.contains("stroke='#b22222' points='40,40 360,40 360,560 40,560 40,40'")
  })
}
