// The key to the threads. It shows which lines and dots each one takes in black and gray, since
// many colors print alike.
part of sheets

import ./design { Thread }
import ./motif { Motif }
import ./rails { rail_thread }

const picture_side = 40 * mm  // the longer side of a motif's picture
const cell_side = 47 * mm     // the square that's set aside for it
const key_spot_width = 1200
const words_indent = 25 * mm

const legend = "A thread takes what's black in its pictures (not full size)."
const rails_legend = "Borders are numbered from the outside."
const letters_legend = "Match look-alikes by their gray letters. Letters aren't traced."

// Each page begins with the `notes`. The last page is filled down to `y`.
type ThreadKey { window: Rect, notes: List<Text>, y: Int, pages: List<Drawing> = [] }

fn key_pages(
  design: Design,
  layout: Layout,
  letters: Map<Text, Text>,
  paper: Paper,
) -> List<Drawing> {
  window = paper.window()
  row_length = pdf.characters_within(window.extent().width - words_indent, text_size)
  motifs = layout.cloth.placed_motifs()
  var key = ThreadKey { window, notes: [legend], y: window.bottom }
  if not layout.rails.is_empty() { key.notes.push(rails_legend) }
  if not letters.is_empty() { key.notes.push(letters_legend) }

  // A letter goes under its picture.
  row_height = cell_side + if letters.is_empty() { 0 } else { line_height }
  for at, thread in design.threads {
    words = describe_thread(design, layout, at).flat_map(text => wrapped(text, row_length))
    own = motifs.filter(motif => motif.strokes.any(stroke => stroke.thread == at))

    // A thread's heading stays with its first pictures.
    opening = words.size * line_height + if own.is_empty() { 0 } else { row_height }
    if not key.has_room(opening) { key.start_page() }
    key.add_heading(thread, words[0])
    for row in words[1..] {
      if not key.has_room(line_height) { key.continue_thread(thread, at) }
      key.add_words(row)
    }

    for row in own.chunks(window.extent().width / cell_side) {
      if not key.has_room(row_height) { key.continue_thread(thread, at) }
      key.add_pictures(row, at, letters)
      key.y += row_height
    }
  }

  take key.pages
}

// Threads are numbered as in the summary, which also has the names that can't be printed here.
fn describe_thread(design: Design, layout: Layout, thread: Size) -> List<Text> {
  Thread { name, color, .. } = design.threads[thread]
  var words: List<Text> = ["{thread + 1} {if pdf.can_print(name) { name[..] } else { "" }} {color}"]
  var both = List<Text>(), inner = List<Text>()
  for at, border in design.borders {
    if border.rail != thread { continue }

    // A border's inner rail is always its own, but its outer one may be its neighbor's.
    has_both = rail_thread(design.borders, at) == thread
    if has_both { both.push("{at + 1}") } else { inner.push("{at + 1}") }
  }

  if not both.is_empty() {
    words.push("Rails of border{plural(both)} {both.join(", ")}")
  }

  if not inner.is_empty() {
    words.push("Inner rail{plural(inner)} of border{plural(inner)} {inner.join(", ")}")
  }

  if layout.runs.first()?.thread == thread { words.push("Ground quilting") }
  words
}

fn plural(items: [Text]) -> Str {
  if items.size == 1 { "" } else { "s" }
}

// Breaks ASCII text into rows, at a space where there is one.
fn wrapped(text: Str, row_length: Size) -> List<Text> {
  var rows = List<Text>(), rest = text
  while rest.size > row_length {
    end = rest[..row_length].find_last(' ') else row_length
    rows.push(rest[..end])
    rest = rest[end..].trim_start()
  }

  rows.push(rest)
  rows
}

fn ThreadKey.has_room(self, height: Int) -> Bool { @y + height <= @window.bottom }

fn ThreadKey.start_page(edit self) {
  var page = Drawing()
  page.label(@window.top_left(), 5 * mm, "Threads")
  @y = @window.top + line_height
  for note in @notes {
    page.label(Point { x: @window.left, y: @y }, text_size, note)
    @y += line_height
  }

  @pages.push(page)
}

fn ThreadKey.continue_thread(edit self, thread: Thread, at: Size) {
  @start_page()
  @add_heading(thread, "{at + 1} {thread.color}, continued")
}

fn ThreadKey.add_heading(edit self, thread: Thread, text: Str) {
  @add_words(text)
  edit page = @pages[@pages.size - 1]
  page.set_pen(mm)
  page.set_color(ink(thread.color))
  page.line(level(@y - mm, @window.left, @window.left + 20 * mm))
}

fn ThreadKey.add_words(edit self, text: Str) {
  @y += line_height
  @pages[@pages.size - 1].label(Point { x: @window.left + words_indent, y: @y }, text_size, text)
}

fn ThreadKey.add_pictures(edit self, motifs: [Motif], thread: Size, letters: Map<Text, Text>) {
  edit page = @pages[@pages.size - 1]
  for column, motif in motifs {
    corner = Point { x: @window.left + column * cell_side, y: @y }
    cell = Rect.at(corner, Extent { width: cell_side, height: cell_side })
    strokes = pictured(motif, cell)
    draw_picture(edit page, strokes, thread)
    if letters.get(motif.name) is some(letter) {
      box = Rect.around(strokes.flat_map(stroke => stroke.points))
      draw_tags(edit page, [Tag(letter, Point { x: box.middle().x, y: box.bottom + 3 * mm })])
    }
  }
}

// Returns the motif's strokes in the middle of the cell. A picture isn't traced, so the designer's
// limits on scale don't apply.
fn pictured(motif: Motif, cell: Rect) -> List<Stroke> {
  longer = max(1, max(motif.width, motif.height))
  box = cell.centered(Extent {
    width: motif.width * picture_side / longer,
    height: motif.height * picture_side / longer,
  })

  motif.strokes.map(stroke => {
    points = stroke.points.map(point => Point {
      x: box.left + point.x * picture_side / longer,
      y: box.top + point.y * picture_side / longer,
    })

    Stroke { thread: stroke.thread, points }
  })
}

// The black comes last, so that no gray hides it.
fn draw_picture(edit page: Drawing, strokes: [Stroke], thread: Size) {
  for stroke in strokes.sorted_by(each => each.thread == thread) {
    page.set_color(if stroke.thread == thread { black } else { light_gray })
    page.set_pen(if stroke.is_dot() { key_spot_width } else { pen_width })
    page.line(stroke.points)
  }
}

expect wrapped("ab cd efghijklm n", 6) == ["ab cd", "efghij", "klm n"]
