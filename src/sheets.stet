// Draws the full-size tracing pages, after a map of how they join and a key to the threads.
part key, letters

import ./design { Color, Design }
import ./geometry { Extent, Point, Rect, mm, rounded }
import ./grid { Grid, Paper }
import ./layout { Layout }
import ./lookalikes
import ./motif { Figure, Stroke, spot_radius }
import ./page_contents { boxes_by_page, pieces_by_page, runs_by_page }
import ./pages { Tiling }
import ./pattern_code
import ./pdf { Document, Drawing, Rgb, Stamp }

const pen_width = 350
const run_width = pen_width / 2
const guide_width = 150
const text_size = 3 * mm
const line_height = 6 * mm
const gray = Rgb { red: 0.5, green: 0.5, blue: 0.5 }

// Dots are kept apart from lines, since they take a wider pen and go on top of everything else.
data Layers { lines: Drawing, dots: Drawing }
data Stamps { lines: Stamp, dots: Stamp? }

fn Layers.stamp(edit self, stamps: Stamps, at: Point) {
  @lines.stamp(stamps.lines, at)
  if stamps.dots is some(dots) { @dots.stamp(dots, at) }
}

fn add_stamps(edit document: Document, design: Design, figure: Figure, grid: Grid) -> Stamps {
  var lines = Drawing(), dots = Drawing()
  draw_strokes(edit lines, design, figure.strokes.filter(stroke => not stroke.is_dot()))
  draw_strokes(edit dots, design, figure.strokes.filter(stroke => stroke.is_dot()))
  box = figure.footprint.box()
  Stamps {
    lines: document.add_stamp(lines, box.inset(-pen_width)),
    dots: if dots.is_empty() {
      none
    } else {
      document.add_stamp(dots, box.inset(-map_spot_width(grid)))
    },
  }
}

pub fn tracing_pdf(design: Design, layout: Layout, grid: Grid) -> Text {
  var document = Document(Extent { width: grid.paper.width, height: grid.paper.height })
  var stamps = List<Stamps>()
  for figure in layout.cloth.figures {
    stamps.push(add_stamps(edit document, design, figure, grid))
  }

  var whole = Layers { lines: backdrop(design, layout, []), dots: Drawing() }
  for piece in layout.cloth.pieces { whole.stamp(stamps[piece.figure], piece.at) }
  var front: List<Drawing> = [map_page(title(design, layout), whole, grid)]
  letters = lookalikes.letters(layout.cloth)
  front.append(key_pages(design, layout, letters, grid.paper))
  code = "Pattern {pattern_code.of(design, layout, grid)}"
  for edit page in front {
    draw_footer(edit page, grid.paper, code)
    document.add_page(page)
  }

  // The design's name comes last, since a long one runs off the paper.
  heading = "{code}     {title(design, layout)}"
  runs = runs_by_page(layout, grid)
  tags = tag_pieces(layout, letters)
  tagged = tags_by_page(tags, layout, grid)
  for row, pages in pieces_by_page(layout, grid) {
    for column, pieces in pages {
      var quilt = Layers { lines: backdrop(design, layout, runs[row][column]), dots: Drawing() }
      for at in pieces {
        piece = layout.cloth.pieces[at]
        quilt.stamp(stamps[piece.figure], piece.at)
      }

      own_tags = tagged[row][column].map(at => tags[at])
      document.add_page(tracing_page(heading, quilt, own_tags, grid, row, column))
    }
  }

  document.finish()
}

// Draws what goes under the motifs, with these of the runs. The quilt's outline comes first, so
// that it can't hide a run or a rail.
fn backdrop(design: Design, layout: Layout, runs: [Size]) -> Drawing {
  var drawing = Drawing()
  drawing.set_color(gray)
  drawing.frame(layout.cloth.bounds)
  if design.ground is some(ground) and not runs.is_empty() {
    drawing.set_color(ink(design.threads[ground.thread].color))
    drawing.set_pen(run_width)
    for at in runs { drawing.line(layout.runs[at].points) }
    drawing.set_pen(pen_width)
  }

  draw_strokes(edit drawing, design, layout.rails)
  drawing
}

const instructions = [
  "Print at actual size, and measure the ruler at the head of a page to be sure.",
  "Cut each page along the top and the left of its frame.",
  "Lay the cut edges on the dashed lines of the pages before, so that the crosses match.",
  "The map gives each page's row and column. Its gray outline is the edge of the quilt.",
]

fn map_page(heading: Str, quilt: Layers, grid: Grid) -> Drawing {
  var page = Drawing(), room = grid.paper.window()
  page.label(room.top_left(), 5 * mm, heading)
  for sentence in instructions {
    room.top += line_height
    page.label(room.top_left(), text_size, sentence)
  }

  room.top += line_height
  (rows, columns) = (grid.rows.count(), grid.columns.count())
  scale = min(
    F64(room.extent().width) / F64(grid.columns.start(columns - 1) + grid.columns.window),
    F64(room.extent().height) / F64(grid.rows.start(rows - 1) + grid.rows.window),
  )

  page.set_pen(rounded(F64(guide_width) / scale))
  page.show(quilt.lines, room.inset(-mm), room.top_left(), scale)
  if not quilt.dots.is_empty() {
    page.set_pen(map_spot_width(grid))
    page.show(quilt.dots, room.inset(-mm), room.top_left(), scale)
  }

  page.set_pen(guide_width, is_dashed: true)
  page.set_color(gray)
  for row in 0..rows {
    for column in 0..columns {
      (left, right) = shrunk_span(grid.columns, column, scale)
      (top, bottom) = shrunk_span(grid.rows, row, scale)
      corner = room.top_left().plus(Point { x: left, y: top })
      page.frame(Rect.at(corner, Extent { width: right - left, height: bottom - top }))
      size = min(text_size, rounded(F64(grid.columns.step()) * scale) / 5)
      page.label(corner.plus(Point { x: size / 3, y: size }), size, "{row + 1}-{column + 1}")
    }
  }

  page
}

// On a large quilt's map, spots that were to scale would be too small to see.
fn map_spot_width(grid: Grid) -> Int {
  max(2 * spot_radius, max(grid.rows.length, grid.columns.length) / 500)
}

// Where a page starts and ends on the map, which leaves out what the next page covers.
fn shrunk_span(tiling: Tiling, page: Int, scale: F64) -> (Int, Int) {
  start = tiling.start(page)
  end = start + if page + 1 == tiling.count() { tiling.window } else { tiling.step() }
  (rounded(F64(start) * scale), rounded(F64(end) * scale))
}

fn tracing_page(
  heading: Str,
  quilt: Layers,
  tags: [Tag],
  grid: Grid,
  row: Int,
  column: Int,
) -> Drawing {
  window = grid.paper.window()
  shift = Point {
    x: window.left - grid.columns.start(column),
    y: window.top - grid.rows.start(row),
  }

  // A letter may stick out of the frame, so that it's whole. It goes under the lines.
  var page = Drawing()
  draw_tags(edit page, tags.map(tag => tag.moved(shift)))
  page.set_pen(pen_width)
  page.show(quilt.lines, window, shift)
  draw_guides(edit page, grid, row, column)
  draw_ruler(edit page, Point { x: window.left, y: window.top - 4 * mm })
  if not quilt.dots.is_empty() {
    // A spot may stick out of the frame, so that it's whole even in a narrow overlap.
    page.set_pen(2 * spot_radius)
    page.show(quilt.dots, window.inset(-spot_radius), shift)
  }

  place = "Row {row + 1} of {grid.rows.count()}, column {column + 1} of {grid.columns.count()}"
  draw_footer(edit page, grid.paper, "{place}     {heading}")
  page
}

// A page is labeled at its foot, since the head is cut off when the pages are joined.
fn draw_footer(edit page: Drawing, paper: Paper, text: Str) {
  window = paper.window()
  page.label(Point { x: window.left, y: window.bottom + 6 * mm }, text_size, text)
}

// A dashed line shows where each neighbor's frame goes, and the crosses in the overlap are on both.
fn draw_guides(edit page: Drawing, grid: Grid, row: Int, column: Int) {
  window = grid.paper.window()
  overlap = grid.rows.overlap
  page.set_color(gray)
  page.set_pen(guide_width)
  page.frame(window)
  marks = window.inset(overlap / 2)
  arm = min(3 * mm, overlap / 2)
  for x in [marks.left, marks.right] {
    for y in [marks.top, marks.bottom] {
      page.line(level(y, x - arm, x + arm))
      page.line(plumb(x, y - arm, y + arm))
    }
  }

  own = window.inset(overlap)
  page.set_pen(guide_width, is_dashed: true)
  if row > 0 { page.line(level(own.top, window.left, window.right)) }
  if row + 1 < grid.rows.count() { page.line(level(own.bottom, window.left, window.right)) }
  if column > 0 { page.line(plumb(own.left, window.top, window.bottom)) }
  if column + 1 < grid.columns.count() { page.line(plumb(own.right, window.top, window.bottom)) }
}

fn draw_ruler(edit page: Drawing, start: Point) {
  page.set_pen(pen_width)
  page.line(level(start.y, start.x, start.x + 100 * mm))
  for x in start.x..=start.x + 100 * mm by 10 * mm {
    page.line(plumb(x, start.y - 2 * mm, start.y))
  }

  page.label(
    Point { ..start, x: start.x + 103 * mm },
    text_size,
    "At full size, this is 100 mm long.",
  )
}

fn level(y: Int, from: Int, to: Int) -> [Point; 2] { [Point { x: from, y }, Point { x: to, y }] }

fn plumb(x: Int, from: Int, to: Int) -> [Point; 2] { [Point { x, y: from }, Point { x, y: to }] }

fn title(design: Design, layout: Layout) -> Text {
  size = layout.cloth.bounds.extent().text()
  if pdf.can_print(design.name) { "{size}, {design.name}" } else { size }
}

fn draw_strokes(edit drawing: Drawing, design: Design, strokes: [Stroke]) {
  for stroke in strokes {
    drawing.set_color(ink(design.threads[stroke.thread].color))
    drawing.line(stroke.points)
  }
}

// A pale thread is printed darker, or its lines couldn't be seen on the paper.
fn ink(color: Color) -> Rgb {
  (red, green, blue) = (channel(color, 1), channel(color, 3), channel(color, 5))
  dimming = 0.6 / max(0.6, 0.3 * red + 0.59 * green + 0.11 * blue)
  Rgb { red: red * dimming, green: green * dimming, blue: blue * dimming }
}

fn channel(color: Color, at: Int) -> F64 {
  F64(color[at..at + 2].parse_digits(16) else panic("a color has hex digits")) / 255.0
}

expect ink("#ff0000") == Rgb { red: 1.0, green: 0.0, blue: 0.0 }
expect 0.59 < ink("#ffffff").green < 0.61
expect ink("#3366cc") == Rgb { red: 0.2, green: 0.4, blue: 0.8 }
