// The papers, and the grid of overlapping pages that covers a quilt.
import ./geometry { Extent, Rect, mm }
import ./pages { Tiling }

pub table Paper | width: Int | height: Int {
  a4            | 210_000    | 297_000
  a3            | 297_000    | 420_000
  a2            | 420_000    | 594_000
  a1            | 594_000    | 841_000
  a0            | 841_000    | 1_189_000
  letter        | 215_900    | 279_400
  tabloid       | 279_400    | 431_800
}

// In millimeters. The most is about half of what the smallest paper shows.
pub type Overlap = Int where 1 <= it <= 100

pub data Grid { paper: Paper, rows: Tiling, columns: Tiling }

// The part of a page that shows the quilt. The rest is for labels, and the printer's margins.
pub fn Paper.window(self) -> Rect {
  Rect { left: 10 * mm, top: 16 * mm, right: @width - 10 * mm, bottom: @height - 16 * mm }
}

pub fn Grid.new(quilt: Extent, paper: Paper, overlap: Overlap) -> Grid {
  // The pages divide this quilt, and share the overlap that was asked for.
  claim result.rows.length == quilt.height and result.columns.length == quilt.width
  claim result.rows.overlap == overlap * mm and result.columns.overlap == overlap * mm

  window = paper.window().extent()
  Grid {
    paper,
    rows: Tiling { length: quilt.height, window: window.height, overlap: overlap * mm },
    columns: Tiling { length: quilt.width, window: window.width, overlap: overlap * mm },
  }
}
