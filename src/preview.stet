// Draws the whole quilt in its colors as an SVG picture, to show to a buyer.
import markup
import ./cloth { Piece }
import ./design { Design }
import ./geometry { Rect, in_mm }
import ./layout { Layout }
import ./motif { Stroke, spot_radius }

pub fn svg(design: Design, layout: Layout) -> Text {
  cloth = layout.cloth
  var figures = List<Html>()
  for number, figure in cloth.figures {
    lines = figure.strokes.filter(each => not each.is_dot()).map(line => polyline(design, line))
    dots = figure.strokes.filter(each => each.is_dot()).map(dot => circle(design, dot))
    figures.push("<g id='f{number}'>\n{lines}</g>\n")
    if not dots.is_empty() { figures.push("<g id='d{number}'>\n{dots}</g>\n") }
  }

  var pieces = List<Html>()
  for piece in cloth.pieces {
    pieces.push("<use href='#f{piece.figure}' x='{in_mm(piece.at.x)}' y='{in_mm(piece.at.y)}'/>\n")
  }

  // The dots come last, so that no line hides one.
  overhangs = cloth.figures.map(figure => figure.overhang())
  dotted = cloth.pieces.filter(piece => overhangs[piece.figure] > 0)
  for piece in dotted {
    pieces.push("<use href='#d{piece.figure}' x='{in_mm(piece.at.x)}' y='{in_mm(piece.at.y)}'/>\n")
  }

  // The picture is a little larger than the quilt if a spot might stick out past its edge.
  inner = cloth.bounds.inset(spot_radius)
  is_inside = dotted.all(piece => inner.encloses(piece.footprint.box()))
  view = if is_inside { cloth.bounds } else { cloth.bounds.inset(-spot_radius) }

  runs = layout.runs.map(run => thin_polyline(design, run))
  rails = layout.rails.map(rail => polyline(design, rail))
  (width, height) = (in_mm(cloth.bounds.right), in_mm(cloth.bounds.bottom))
  picture: Html = """
    <svg xmlns='http://www.w3.org/2000/svg' viewBox='{view_box(view)}'>
    <title>{design.name}</title>
    <defs>
    {figures}</defs>
    <rect width='{width}' height='{height}' fill='{design.cloth}'/>
    <g fill='none' stroke-width='1.2' stroke-linecap='round' stroke-linejoin='round'>
    {runs}{rails}{pieces}</g>
    </svg>

    """

  picture.xml()
}

fn polyline(design: Design, stroke: Stroke) -> Html {
  "<polyline stroke='{design.threads[stroke.thread].color}' points='{points_of(stroke)}'/>\n"
}

fn thin_polyline(design: Design, stroke: Stroke) -> Html {
  color = design.threads[stroke.thread].color
  "<polyline stroke='{color}' stroke-width='0.6' points='{points_of(stroke)}'/>\n"
}

fn points_of(stroke: Stroke) -> Text {
  stroke.points.map(point => "{in_mm(point.x)},{in_mm(point.y)}").join(" ")
}

fn circle(design: Design, dot: Stroke) -> Html {
  (at, color) = (dot.points[0], design.threads[dot.thread].color)
  "<circle fill='{color}' cx='{in_mm(at.x)}' cy='{in_mm(at.y)}' r='{in_mm(spot_radius)}'/>\n"
}

fn view_box(view: Rect) -> Text {
  [view.left, view.top, view.extent().width, view.extent().height].map(in_mm).join(" ")
}
