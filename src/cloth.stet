// The quilt's surface, and the motifs that have been placed on it. It refuses any motif that would
// overlap another or leave the quilt, so the code that chooses positions can't cause either.
import ./footprint { Footprint, Span, apart, apart_by, covers }
import ./geometry { Extent, Point, Rect, is_centered, mm }
import ./motif { Figure, Motif, PointAt, is_in, point_at }

// One copy of a figure. `figure` is a position in the cloth's list, and `at` is its box's top left.
pub data Piece { figure: Size, at: Point, footprint: Footprint }

// The side of the squares by which pieces are indexed, so that only neighbors are compared.
const cell_size = 40 * mm

// The pieces that reach each square, by its column and row.
type Cells = Map<(Int, Int), List<Size>>

pub type Cloth {
  pub readonly bounds: Rect,
  pub readonly figures: List<Figure> = [],
  pub readonly pieces: List<Piece> = [],
  cells: Cells = Map(),
}
  claim every i in 0..@pieces.size {
    every j in 0..i { apart(@pieces[i].footprint, @pieces[j].footprint) }
  }
  claim every piece in @pieces { @bounds.encloses(piece.footprint.box()) }
  claim every piece in @pieces {
    piece.figure < @figures.size
      and piece.footprint == @figures[piece.figure].footprint.moved(piece.at)
  }
  claim every i, piece in @pieces { is_indexed(@cells, i, piece.footprint) }

// What the claims on a Cloth are for. Each point of a piece, at the spot where it's traced, is on
// the quilt and in the footprint that's kept apart from the others.
pub proof fn lines_stay_in_footprints(cloth: Cloth, piece: Piece, at: PointAt, spot: Point) {
  require cloth.pieces.has(piece),
    piece.figure < cloth.figures.size,
    is_in(at, cloth.figures[piece.figure].strokes)
  require spot.x == piece.at.x + point_at(cloth.figures[piece.figure].strokes, at).x
  require spot.y == piece.at.y + point_at(cloth.figures[piece.figure].strokes, at).y
  claim covers(piece.footprint, spot)
  claim cloth.bounds.left <= spot.x <= cloth.bounds.right
  claim cloth.bounds.top <= spot.y <= cloth.bounds.bottom
}

spec fn is_indexed(cells: Cells, piece: Int, footprint: Footprint) -> Bool {
  every column in cell(footprint.x.low)..=cell(footprint.x.high) {
    every row in cell(footprint.y.low)..=cell(footprint.y.high) { lists(cells, column, row, piece) }
  }
}

spec fn lists(cells: Cells, column: Int, row: Int, piece: Int) -> Bool {
  cells.get((column, row)) is some(listed) and any each in listed { each == piece }
}

fn cell(position: Int) -> Int { position / cell_size }

pub fn Cloth.new(size: Extent) -> Cloth { Cloth { bounds: Rect.at(Point { x: 0, y: 0 }, size) } }

// Nothing that was on the cloth has been moved, changed or taken off.
pub spec fn keeps(before: Cloth, after: Cloth) -> Bool {
  before.bounds == after.bounds
    and before.figures.is_prefix_of(after.figures)
    and before.pieces.is_prefix_of(after.pieces)
}

// The pieces from `first` on are all within the area.
pub spec fn are_within(cloth: Cloth, first: Size, area: Rect) -> Bool {
  every i in first..cloth.pieces.size { area.encloses(cloth.pieces[i].footprint.box()) }
}

pub spec fn figure_at(cloth: Cloth, piece: Size) -> Figure {
  cloth.figures[cloth.pieces[piece].figure]
}

pub spec fn motif_at(cloth: Cloth, piece: Size) -> Motif { figure_at(cloth, piece).motif }

// Returns the number by which the figure can be placed.
pub fn Cloth.add_figure(edit self, take figure: Figure) -> Size {
  claim result == (old @figures).size and @figures == old @figures + [old figure]
  claim @pieces == old @pieces and @bounds == old @bounds

  @figures.push(figure)
  @figures.size - 1
}

// Places a figure if it would be on the quilt, and at least `distance` from every other.
pub fn Cloth.try_place(edit self, figure: Size, at: Point, distance: Size) -> Bool {
  spec wanted = (old @figures)[figure].footprint.moved(at)
  claim result
    == (@bounds.encloses(wanted.box())
      and every piece in old @pieces { apart_by(wanted, piece.footprint, distance) })
  claim @pieces
    == if result { old @pieces + [Piece { figure, at, footprint: wanted }] } else { old @pieces }
  claim @figures == old @figures and @bounds == old @bounds

  footprint = @figures[figure].footprint.moved(at)
  if not @bounds.encloses(footprint.box()) or not @is_free(footprint.grown(distance)) {
    return false
  }

  index(edit @cells, @pieces.size, footprint)
  @pieces.push(Piece { figure, at, footprint })
  true
}

// Places a figure in the middle of a space that the caller has set aside for it.
pub fn Cloth.place_centered(edit self, figure: Size, space: Rect) {
  spec first = (old @pieces).size
  claim keeps(old self, self) and @figures == old @figures
  claim @pieces.size == first + 1 and @pieces[first].figure == figure
  claim if @figures[figure].footprint.x.high <= space.right - space.left
      and @figures[figure].footprint.y.high <= space.bottom - space.top {
    is_centered(@pieces[first].footprint.box(), space)
  }

  box = space.centered(@figures[figure].extent())
  if not @try_place(figure, box.top_left(), 0) { panic("a space that was set aside is free") }
}

// A scattered motif that found no room has figures, but no pieces.
pub fn Cloth.placed_figures(self) -> List<Figure> {
  var is_placed = List.filled(@figures.size, false), placed = List<Figure>()
  for piece in @pieces { is_placed[piece.figure] = true }
  for number, figure in @figures {
    if is_placed[number] { placed.push(figure) }
  }

  placed
}

pub fn Cloth.placed_motifs(self) -> List<Motif> {
  var motifs = List<Motif>()
  for figure in @placed_figures() { motifs.push_unique(figure.motif) }
  motifs
}

fn Cloth.is_free(self, footprint: Footprint) -> Bool {
  claim result == every piece in @pieces { apart(footprint, piece.footprint) }

  for column in cell(footprint.x.low)..cell(footprint.x.high) + 1 {
    invariant every piece in @pieces {
      apart(footprint, piece.footprint) or meeting_cell(footprint.x, piece.footprint.x) >= column
    }

    for row in cell(footprint.y.low)..cell(footprint.y.high) + 1 {
      invariant every piece in @pieces {
        apart(footprint, piece.footprint)
          or meeting_cell(footprint.x, piece.footprint.x) != column
          or meeting_cell(footprint.y, piece.footprint.y) >= row
      }

      prove every i, piece in @pieces {
        apart(footprint, piece.footprint)
          or meeting_cell(footprint.x, piece.footprint.x) != column
          or meeting_cell(footprint.y, piece.footprint.y) != row
          or lists(@cells, column, row, i)
      }

      listed = @cells.get((column, row)) else continue
      if listed.any(piece => footprint.overlaps(@pieces[piece].footprint)) { return false }
    }
  }

  true
}

// Two spans that overlap both reach this cell.
spec fn meeting_cell(a: Span, b: Span) -> Int { cell(max(a.low, b.low)) }

fn index(edit cells: Cells, piece: Size, footprint: Footprint) {
  claim is_indexed(cells, piece, footprint), keeps_entries(old cells, cells)

  for column in cell(footprint.x.low)..cell(footprint.x.high) + 1 {
    for row in cell(footprint.y.low)..cell(footprint.y.high) + 1 {
      add_entry(edit cells, column, row, piece)
    }
  }
}

fn add_entry(edit cells: Cells, column: Int, row: Int, piece: Size) {
  claim lists(cells, column, row, piece), keeps_entries(old cells, cells)

  cells.get_or_insert((column, row), []).push(piece)
}

spec fn keeps_entries(before: Cells, after: Cells) -> Bool {
  every column: Int, row: Int, piece: Int {
    if lists(before, column, row, piece) { lists(after, column, row, piece) }
  }
}
