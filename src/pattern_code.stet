// The code that's printed on every sheet, so that two patterns' sheets can't be mixed up. It's a
// hash of what's on the quilt, and not of the design's file, whose spelling and name don't matter.
import codec
import sha256 { Sha256 }
import ./design { Design }
import ./grid { Grid }
import ./layout { Layout }
import ./motif { Stroke }

// Returns eight capital letters and digits, with no 0 or 1 to be mistaken for a letter.
pub fn of(design: Design, layout: Layout, grid: Grid) -> Text {
  cloth = layout.cloth
  var hash = Sha256()
  add_text(edit hash, design.name)
  add_text(edit hash, grid.paper.name)
  add_numbers(edit hash, [cloth.bounds.right, cloth.bounds.bottom, grid.rows.overlap])
  add_numbers(edit hash, [design.threads.size])
  for thread in design.threads {
    add_text(edit hash, thread.name)
    add_text(edit hash, thread.color.lower_ascii())
    add_numbers(edit hash, [thread.strands])
  }

  hash.add(digest_strokes(layout.rails))
  figures = cloth.figures.map(figure => digest_strokes(figure.strokes))
  for piece in cloth.pieces {
    hash.add(figures[piece.figure])
    add_numbers(edit hash, [piece.at.x, piece.at.y])
  }

  // A quilt with no runs keeps the code that its sheets have always had.
  if not layout.runs.is_empty() { hash.add(digest_strokes(layout.runs)) }
  codec.base32(hash.digest()[..5])
}

fn digest_strokes(strokes: [Stroke]) -> [u8; 32] {
  var hash = Sha256()
  for stroke in strokes.sorted_by(each => each.thread) {
    add_numbers(edit hash, [stroke.thread, stroke.points.size])
    for point in stroke.points { add_numbers(edit hash, [point.x, point.y]) }
  }

  hash.digest()
}

fn add_text(edit hash: Sha256, text: Str) {
  add_numbers(edit hash, [text.size])
  hash.add(text)
}

fn add_numbers(edit hash: Sha256, numbers: [Int]) {
  for number in numbers { hash.add(u64(number).be_bytes()) }
}
