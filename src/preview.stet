// Draws the whole quilt in its colors as an SVG picture, to show to a buyer.
import markup
import ./design { Design }
import ./geometry { in_mm }
import ./layout { Layout }
import ./motif { Stroke }

pub fn svg(design: Design, layout: Layout) -> Text {
  var figures = List<Html>()
  for number, figure in layout.cloth.figures {
    lines = figure.strokes.map(stroke => polyline(design, stroke))
    figures.push("<g id='f{number}'>\n{lines}</g>\n")
  }

  var pieces = List<Html>()
  for piece in layout.cloth.pieces {
    pieces.push("<use href='#f{piece.figure}' x='{in_mm(piece.at.x)}' y='{in_mm(piece.at.y)}'/>\n")
  }

  rails = layout.rails.map(rail => polyline(design, rail))
  (width, height) = (in_mm(layout.cloth.bounds.right), in_mm(layout.cloth.bounds.bottom))
  picture: Html = """
    <svg xmlns='http://www.w3.org/2000/svg' viewBox='0 0 {width} {height}'>
    <title>{design.name}</title>
    <defs>
    {figures}</defs>
    <rect width='{width}' height='{height}' fill='{design.cloth}'/>
    <g fill='none' stroke-width='1.2' stroke-linecap='round' stroke-linejoin='round'>
    {rails}{pieces}</g>
    </svg>

    """

  picture.xml()
}

fn polyline(design: Design, stroke: Stroke) -> Html {
  points = stroke.points.map(point => "{in_mm(point.x)},{in_mm(point.y)}").join(" ")
  "<polyline stroke='{design.threads[stroke.thread].color}' points='{points}'/>\n"
}
