// The first sheet, which shows the whole quilt in miniature, and how the tracing pages join.
part of sheets

import ./geometry { rounded }
import ./pages { Tiling }

const instructions = [
  "Print at actual size, and measure the ruler at the head of a page to be sure.",
  "Cut each page along the top and the left of its frame.",
  "Lay the cut edges on the dashed lines of the pages before, so that the crosses match.",
  "The map gives each page's row and column. Its gray outline is the edge of the quilt.",
]

fn map_page(heading: Str, quilt: Layers, grid: Grid) -> Drawing {
  var page = Drawing(), room = grid.paper.window()
  page.label(room.top_left(), 5 * mm, heading)
  for sentence in instructions {
    room.top += line_height
    page.label(room.top_left(), text_size, sentence)
  }

  room.top += line_height
  (rows, columns) = (grid.rows.count(), grid.columns.count())
  scale = min(
    F64(room.extent().width) / F64(grid.columns.start(columns - 1) + grid.columns.window),
    F64(room.extent().height) / F64(grid.rows.start(rows - 1) + grid.rows.window),
  )

  page.set_pen(rounded(F64(guide_width) / scale))
  page.show(quilt.lines, room.inset(-mm), room.top_left(), scale)
  if not quilt.dots.is_empty() {
    page.set_pen(map_spot_width(grid))
    page.show(quilt.dots, room.inset(-mm), room.top_left(), scale)
  }

  page.set_pen(guide_width, is_dashed: true)
  page.set_color(gray)
  for row in 0..rows {
    for column in 0..columns {
      (left, right) = shrunk_span(grid.columns, column, scale)
      (top, bottom) = shrunk_span(grid.rows, row, scale)
      corner = room.top_left().plus(Point { x: left, y: top })
      page.frame(Rect.at(corner, Extent { width: right - left, height: bottom - top }))
      size = min(text_size, rounded(F64(grid.columns.step()) * scale) / 5)
      page.label(corner.plus(Point { x: size / 3, y: size }), size, "{row + 1}-{column + 1}")
    }
  }

  page
}

// On a large quilt's map, spots that were to scale would be too small to see.
fn map_spot_width(grid: Grid) -> Int {
  max(2 * spot_radius, max(grid.rows.length, grid.columns.length) / 500)
}

// Where a page starts and ends on the map, which leaves out what the next page covers.
fn shrunk_span(tiling: Tiling, page: Int, scale: F64) -> (Int, Int) {
  start = tiling.start(page)
  end = start + if page + 1 == tiling.count() { tiling.window } else { tiling.step() }
  (rounded(F64(start) * scale), rounded(F64(end) * scale))
}
