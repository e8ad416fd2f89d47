// Sorts what's on the quilt onto the pages that show it, and is proved to leave nothing off.
import ./cloth { Piece }
import ./geometry { Rect }
import ./grid { Grid }
import ./layout { Layout }
import ./pages { shows }

// The page in this row and column shows some of the piece's box, or of the overhang around it.
spec fn is_on_page(piece: Piece, overhang: Size, grid: Grid, row: Int, column: Int) -> Bool {
  (across, down) = (piece.footprint.x, piece.footprint.y)
  any x in across.low - overhang..=across.high + overhang { shows(grid.columns, column, x) }
    and any y in down.low - overhang..=down.high + overhang { shows(grid.rows, row, y) }
}

// Returns the pieces for each page, by its row and then its column.
pub fn pieces_by_page(layout: Layout, grid: Grid) -> List<List<List<Size>>> {
  claim result.size == grid.rows.count()
    and every row in result { row.size == grid.columns.count() }

  // No motif is missing from a page that shows any of it.
  claim every at, piece in layout.cloth.pieces {
    every row in 0..result.size, column in 0..result[row].size {
      overhang = layout.cloth.figures[piece.figure].overhang()
      if is_on_page(piece, overhang, grid, row, column) { result[row][column].has(at) }
    }
  }

  overhangs = layout.cloth.figures.map(figure => figure.overhang())
  boxes = layout.cloth.pieces.map(piece => piece.footprint.box().inset(-overhangs[piece.figure]))
  boxes_by_page(boxes, grid)
}

pub fn runs_by_page(layout: Layout, grid: Grid) -> List<List<List<Size>>> {
  claim result.size == grid.rows.count()
    and every row in result { row.size == grid.columns.count() }

  // No run is missing from a page that shows any of it.
  claim every at, run in layout.runs {
    every row in 0..result.size, column in 0..result[row].size {
      if is_box_on_page(Rect.around(run.points), grid, row, column) { result[row][column].has(at) }
    }
  }

  boxes_by_page(layout.runs.map(run => Rect.around(run.points)), grid)
}

spec fn is_box_on_page(box: Rect, grid: Grid, row: Int, column: Int) -> Bool {
  any x in box.left..=box.right { shows(grid.columns, column, x) }
    and any y in box.top..=box.bottom { shows(grid.rows, row, y) }
}

pub fn boxes_by_page(boxes: [Rect], grid: Grid) -> List<List<List<Size>>> {
  claim result.size == grid.rows.count()
    and every row in result { row.size == grid.columns.count() }

  claim every at, box in boxes {
    every row in 0..result.size, column in 0..result[row].size {
      if is_box_on_page(box, grid, row, column) { result[row][column].has(at) }
    }
  }

  var pages = List.filled(grid.rows.count(), List.filled(grid.columns.count(), List<Size>()))
  for at, box in boxes {
    (first_row, last_row) = grid.rows.pages_showing(box.top, box.bottom)
    (first_column, last_column) = grid.columns.pages_showing(box.left, box.right)
    for row in first_row..last_row + 1 {
      for column in first_column..last_column + 1 { pages[row][column].push(at) }
    }
  }

  pages
}
