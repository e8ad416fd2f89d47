// Makes the PDF: a map, a key to the threads, and then the tracing pages. Each kind of sheet is
// drawn in a part of its own, and what they share is here.
part map_page, key, tracing_page, letters

import ./design { Design }
import ./geometry { Extent, Point, Rect, mm }
import ./grid { Grid, Paper }
import ./inks { black, gray, ink, light_gray }
import ./layout { Layout }
import ./lookalikes
import ./motif { Figure, Stroke, spot_radius }
import ./page_contents { boxes_by_page, pieces_by_page, runs_by_page }
import ./pattern_code
import ./pdf { Document, Drawing, Stamp }

const pen_width = 350
const run_width = pen_width / 2
const guide_width = 150
const text_size = 3 * mm
const line_height = 6 * mm

// Dots are kept apart from lines, since they take a wider pen and go on top of everything else.
data Layers { lines: Drawing, dots: Drawing }
data Stamps { lines: Stamp, dots: Stamp? }

fn Layers.stamp(edit self, stamps: Stamps, at: Point) {
  @lines.stamp(stamps.lines, at)
  if stamps.dots is some(dots) { @dots.stamp(dots, at) }
}

fn add_stamps(edit document: Document, design: Design, figure: Figure, grid: Grid) -> Stamps {
  var lines = Drawing(), dots = Drawing()
  draw_strokes(edit lines, design, figure.strokes.filter(stroke => not stroke.is_dot()))
  draw_strokes(edit dots, design, figure.strokes.filter(stroke => stroke.is_dot()))
  box = figure.footprint.box()
  Stamps {
    lines: document.add_stamp(lines, box.inset(-pen_width)),
    dots: if dots.is_empty() {
      none
    } else {
      document.add_stamp(dots, box.inset(-map_spot_width(grid)))
    },
  }
}

pub fn tracing_pdf(design: Design, layout: Layout, grid: Grid) -> Text {
  var document = Document(Extent { width: grid.paper.width, height: grid.paper.height })
  var stamps = List<Stamps>()
  for figure in layout.cloth.figures {
    stamps.push(add_stamps(edit document, design, figure, grid))
  }

  var whole = Layers { lines: backdrop(design, layout, []), dots: Drawing() }
  for piece in layout.cloth.pieces { whole.stamp(stamps[piece.figure], piece.at) }
  var front: List<Drawing> = [map_page(title(design, layout), whole, grid)]
  letters = lookalikes.letters(layout.cloth)
  front.append(key_pages(design, layout, letters, grid.paper))
  code = "Pattern {pattern_code.of(design, layout, grid)}"
  for edit page in front {
    draw_footer(edit page, grid.paper, code)
    document.add_page(page)
  }

  // The design's name comes last, since a long one runs off the paper.
  heading = "{code}     {title(design, layout)}"
  runs = runs_by_page(layout, grid)
  tags = tag_pieces(layout, letters)
  tagged = tags_by_page(tags, layout, grid)
  for row, pages in pieces_by_page(layout, grid) {
    for column, pieces in pages {
      var quilt = Layers { lines: backdrop(design, layout, runs[row][column]), dots: Drawing() }
      for at in pieces {
        piece = layout.cloth.pieces[at]
        quilt.stamp(stamps[piece.figure], piece.at)
      }

      own_tags = tagged[row][column].map(at => tags[at])
      document.add_page(tracing_page(heading, quilt, own_tags, grid, row, column))
    }
  }

  document.finish()
}

// Draws what goes under the motifs, with these of the runs. The quilt's outline comes first, so
// that it can't hide a run or a rail.
fn backdrop(design: Design, layout: Layout, runs: [Size]) -> Drawing {
  var drawing = Drawing()
  drawing.set_color(gray)
  drawing.frame(layout.cloth.bounds)
  if design.ground is some(ground) and not runs.is_empty() {
    drawing.set_color(ink(design.threads[ground.thread].color))
    drawing.set_pen(run_width)
    for at in runs { drawing.line(layout.runs[at].points) }
    drawing.set_pen(pen_width)
  }

  draw_strokes(edit drawing, design, layout.rails)
  drawing
}

// A page is labeled at its foot, since the head is cut off when the pages are joined.
fn draw_footer(edit page: Drawing, paper: Paper, text: Str) {
  window = paper.window()
  page.label(Point { x: window.left, y: window.bottom + 6 * mm }, text_size, text)
}

fn level(y: Int, from: Int, to: Int) -> [Point; 2] { [Point { x: from, y }, Point { x: to, y }] }

fn plumb(x: Int, from: Int, to: Int) -> [Point; 2] { [Point { x, y: from }, Point { x, y: to }] }

fn title(design: Design, layout: Layout) -> Text {
  size = layout.cloth.bounds.extent().text()
  if pdf.can_print(design.name) { "{size}, {design.name}" } else { size }
}

fn draw_strokes(edit drawing: Drawing, design: Design, strokes: [Stroke]) {
  for stroke in strokes {
    drawing.set_color(ink(design.threads[stroke.thread].color))
    drawing.line(stroke.points)
  }
}
