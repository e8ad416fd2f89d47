// Finds the motifs that a tracer could take for each other, going by their shapes alone. It
// compares their ink, so it doesn't matter how a shape's lines are ordered, directed or divided.
import ./cloth { Cloth }
import ./geometry { Point, Rect, walk_line }
import ./motif { Figure, Motif, Stroke }
import ./rotation { turn_step, turned }

// A shape is laid on a grid with this many cells along its longer side, which makes them 0.5 mm
// each on its picture in the key.
const cells = 80

// There's a spare cell at each end, and the shape's edges run through the middles of the next.
const grid_side = cells + 3

// Each row of the grid is a set of bits. The rows for lines come first, and then those for dots.
// `near` also has each cell's eight neighbors.
type Look { ink: List<i128>, near: List<i128> }

// The ways in which a tracer meets one motif: as its picture, and as each size of copy.
type Guise { strokes: List<Stroke>, look: Look, is_turned: Bool }

// Returns a letter for the name of each motif on the quilt that has a look-alike.
pub fn letters(cloth: Cloth) -> Map<Text, Text> {
  figures = cloth.placed_figures()
  motifs = cloth.placed_motifs()
  guises = motifs.map(motif => guises_of(motif, figures))
  var is_alike = List.filled(motifs.size, false)
  for one, motif in motifs {
    for look in guises[one].flat_map(looks_of) {
      for other, its_guises in guises {
        if its_guises.any(guise => look.matches(guise.look))
            and not have_same_threads(motif, motifs[other]) {
          is_alike[one] = true
          is_alike[other] = true
        }
      }
    }
  }

  var lettered = Map<Text, Text>()
  for at, motif in motifs {
    if is_alike[at] { lettered[motif.name] = letter(lettered.size) }
  }

  lettered
}

// Taking one of these for the other would put no line in the wrong thread.
fn have_same_threads(one: Motif, other: Motif) -> Bool {
  thread = one.strokes[0].thread
  one.strokes == other.strokes
    or (one.strokes.all(it => it.thread == thread) and other.strokes.all(it => it.thread == thread))
}

// A border may stretch a motif, and the corners may mirror it.
fn guises_of(motif: Motif, figures: [Figure]) -> List<Guise> {
  var guises: List<Guise> = [Guise(motif.strokes, false)], seen = Set<(Int, Int, Bool, Bool)>()
  for figure in figures {
    pose = (figure.size.width, figure.size.height, figure.is_mirrored, figure.turn != 0)
    if figure.motif.name == motif.name and not seen.has(pose) {
      seen.add(pose)
      guises.push(Guise(figure.strokes, figure.turn != 0))
    }
  }

  guises
}

fn Guise.new(strokes: [Stroke], is_turned: Bool) -> Guise {
  Guise { strokes, look: Look(strokes), is_turned }
}

// A tracer has to turn a turned copy to match it to a picture, and can't know how far.
fn looks_of(guise: Guise) -> List<Look> {
  var looks: List<Look> = [guise.look]
  if not guise.is_turned { return looks }
  for turn in turn_step..360 by turn_step {
    looks.push(Look(guise.strokes.map(stroke => {
      Stroke { thread: stroke.thread, points: stroke.points.map(point => turned(point, turn)) }
    })))
  }

  looks
}

fn Look.new(strokes: [Stroke]) -> Look {
  box = Rect.around(strokes.flat_map(stroke => stroke.points))
  longer = max(1, max(box.extent().width, box.extent().height))

  // Points are put on a finer grid first, and the lines are walked a quarter of a cell at a time.
  fine = 1000
  var ink = List.filled(2 * grid_side, i128(0))
  for stroke in strokes {
    points = stroke.points.map(point => Point {
      x: ((2 * point.x - box.left - box.right) * cells * fine / longer + grid_side * fine) / 2,
      y: ((2 * point.y - box.top - box.bottom) * cells * fine / longer + grid_side * fine) / 2,
    })

    first_row = if stroke.is_dot() { grid_side } else { 0 }
    walk_line(points, fine / 4, point => {
      ink[first_row + point.y / fine] |= i128(1) << (point.x / fine)
    })
  }

  var near = List.filled(ink.size, i128(0))
  for row in 1..ink.size - 1 {
    column = ink[row - 1] | ink[row] | ink[row + 1]
    near[row] = (column << 1) | column | (column >> 1)
  }

  Look { ink, near }
}

// Neither has any ink that isn't in or beside a cell of the other's.
fn Look.matches(self, other: Look) -> Bool {
  for row in 0..@ink.size {
    if (@ink[row] & ~other.near[row]) != 0 or (other.ink[row] & ~@near[row]) != 0 { return false }
  }

  true
}

// After Z come AA, AB and so on.
fn letter(number: Size) -> Text {
  last = "{Char(u8(Int('A') + number % 26))}"
  if number < 26 { last } else { letter(number / 26 - 1) + last }
}

expect [0, 25, 26, 27, 701, 702].map(it => letter(it)) == ["A", "Z", "AA", "AB", "ZZ", "AAA"]
