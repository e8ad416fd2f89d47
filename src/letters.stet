// The letters that tell look-alike motifs apart, on the key and the tracing pages.
part of sheets

import ./geometry { line_length, walk_line }

const letter_size = 2500

// The spots that are tried for a letter are this far apart.
const letter_step = 250

// A letter, and the box that it takes up.
data Tag { letter: Text, box: Rect }

// Helvetica's capitals are about 0.7 of their size, both ways.
fn Tag.new(letter: Str, middle: Point) -> Tag {
  side = letter_size * 7 / 10
  Tag { letter, box: middle.box().centered(Extent { width: letter.size * side, height: side }) }
}

fn Tag.moved(self, by: Point) -> Tag {
  Tag { letter: @letter, box: Rect.at(@box.top_left().plus(by), @box.extent()) }
}

fn draw_tags(edit page: Drawing, tags: [Tag]) {
  if tags.is_empty() { return }
  page.set_text_color(gray)
  for tag in tags {
    page.label(Point { x: tag.box.left, y: tag.box.bottom }, letter_size, tag.letter)
  }

  page.set_text_color(black)
}

// Returns a tag for each copy of a lettered motif, in the quilt's coordinates.
fn tag_pieces(layout: Layout, letters: Map<Text, Text>) -> List<Tag> {
  tags = layout.cloth.figures.map(figure => {
    letters.get(figure.motif.name).map(letter => tag_figure(figure, letter))
  })

  layout.cloth.pieces.filter_map(piece => tags[piece.figure].map(tag => tag.moved(piece.at)))
}

// Returns the motif's middle, or if that's far from its lines, a point just inside the nearest. A
// letter in the middle of a large, open motif could be taken for a neighbor's.
fn heart_of(figure: Figure) -> Point {
  middle = figure.footprint.box().middle()
  var nearest = middle, distance = Int.max_value()
  for stroke in figure.strokes {
    walk_line(stroke.points, letter_step, point => {
      length = line_length([point, middle])
      if length < distance { (nearest, distance) = (point, length) }
    })
  }

  if distance <= letter_size { return middle }
  nearest.plus(Point {
    x: (middle.x - nearest.x) * letter_size / distance,
    y: (middle.y - nearest.y) * letter_size / distance,
  })
}

// A letter goes as near to the heart of its motif as it can, without touching a line or a spot.
fn tag_figure(figure: Figure, letter: Str) -> Tag {
  heart = heart_of(figure)
  var lines = Set<(Int, Int)>(), dots = Set<(Int, Int)>(), ring = 0
  for stroke in figure.strokes {
    edit cells = if stroke.is_dot() { dots } else { lines }
    walk_line(stroke.points, letter_step, point => { cells.add(cell_at(point)) })
  }

  loop {
    for (column, row) in cells_around(ring) {
      tag = Tag(letter, heart.plus(Point { x: column * letter_step, y: row * letter_step }))
      if is_blank(tag.box.inset(-pen_width), lines)
          and is_blank(tag.box.inset(-spot_radius), dots) {
        return tag
      }
    }

    ring += 1
  }
}

// Returns the edge of a square around the origin, with the middles of its sides first.
fn cells_around(ring: Size) -> List<(Int, Int)> {
  alongs = List.filled_by(2 * ring + 1, i => i - ring).sorted_by(along => along.abs())
  alongs.flat_map(along => [(along, -ring), (along, ring), (ring, along), (-ring, along)])
}

fn cell_at(point: Point) -> (Int, Int) {
  (point.x.floor_div(letter_step), point.y.floor_div(letter_step))
}

fn is_blank(box: Rect, inked: Set<(Int, Int)>) -> Bool {
  ((left, top), (right, bottom)) = (cell_at(box.top_left()), cell_at(box.bottom_right()))
  for column in left..=right {
    for row in top..=bottom {
      if inked.has((column, row)) { return false }
    }
  }

  true
}

// A letter is on each page that shows any of it. One that's past the quilt's edge goes with that
// edge.
fn tags_by_page(tags: [Tag], layout: Layout, grid: Grid) -> List<List<List<Size>>> {
  quilt = layout.cloth.bounds
  boxes = tags.map(tag => {
    Rect { left, top, right, bottom } = tag.box.inset(-pen_width)
    Rect {
      left: min(left, quilt.right),
      top: min(top, quilt.bottom),
      right: max(right, quilt.left),
      bottom: max(bottom, quilt.top),
    }
  })

  boxes_by_page(boxes, grid)
}
