// A full-size page, with its ruler and the guides for joining it to its neighbors.
part of sheets

fn tracing_page(
  heading: Str,
  quilt: Layers,
  tags: [Tag],
  grid: Grid,
  row: Int,
  column: Int,
) -> Drawing {
  window = grid.paper.window()
  shift = Point {
    x: window.left - grid.columns.start(column),
    y: window.top - grid.rows.start(row),
  }

  // A letter may stick out of the frame, so that it's whole. It goes under the lines.
  var page = Drawing()
  draw_tags(edit page, tags.map(tag => tag.moved(shift)))
  page.set_pen(pen_width)
  page.show(quilt.lines, window, shift)
  draw_guides(edit page, grid, row, column)
  draw_ruler(edit page, Point { x: window.left, y: window.top - 4 * mm })
  if not quilt.dots.is_empty() {
    // A spot may stick out of the frame, so that it's whole even in a narrow overlap.
    page.set_pen(2 * spot_radius)
    page.show(quilt.dots, window.inset(-spot_radius), shift)
  }

  place = "Row {row + 1} of {grid.rows.count()}, column {column + 1} of {grid.columns.count()}"
  draw_footer(edit page, grid.paper, "{place}     {heading}")
  page
}

// A dashed line shows where each neighbor's frame goes, and the crosses in the overlap are on both.
fn draw_guides(edit page: Drawing, grid: Grid, row: Int, column: Int) {
  window = grid.paper.window()
  overlap = grid.rows.overlap
  page.set_color(gray)
  page.set_pen(guide_width)
  page.frame(window)
  marks = window.inset(overlap / 2)
  arm = min(3 * mm, overlap / 2)
  for x in [marks.left, marks.right] {
    for y in [marks.top, marks.bottom] {
      page.line(level(y, x - arm, x + arm))
      page.line(plumb(x, y - arm, y + arm))
    }
  }

  own = window.inset(overlap)
  page.set_pen(guide_width, is_dashed: true)
  if row > 0 { page.line(level(own.top, window.left, window.right)) }
  if row + 1 < grid.rows.count() { page.line(level(own.bottom, window.left, window.right)) }
  if column > 0 { page.line(plumb(own.left, window.top, window.bottom)) }
  if column + 1 < grid.columns.count() { page.line(plumb(own.right, window.top, window.bottom)) }
}

fn draw_ruler(edit page: Drawing, start: Point) {
  page.set_pen(pen_width)
  page.line(level(start.y, start.x, start.x + 100 * mm))
  for x in start.x..=start.x + 100 * mm by 10 * mm {
    page.line(plumb(x, start.y - 2 * mm, start.y))
  }

  page.label(
    Point { ..start, x: start.x + 103 * mm },
    text_size,
    "At full size, this is 100 mm long.",
  )
}
