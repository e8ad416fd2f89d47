// Estimates the thread and the work. It measures the layout and knows nothing of pages, so a line
// counts once however many pages show it.
import big { Integer }
import ./cloth { Cloth, Piece }
import ./design { Design, Stitching }
import ./geometry { line_length, mm }
import ./layout { Layout }
import ./motif { Figure, Stroke }

// The work that's done in one thread.
pub data Tally { lines: Int = 0, length: Int = 0, stitches: Int = 0 }

// Names one of the numbers in a list of tallies.
data Entry { thread: Size, measure: Measure }
type Measure = lines | length | stitches

spec fn amount(tallies: [Tally], entry: Entry) -> Int {
  tally = tallies.get(entry.thread) else return 0
  match entry.measure {
    :lines => tally.lines
    :length => tally.length
    :stitches => tally.stitches
  }
}

// What stitching these lines once adds to an entry.
spec fn work(strokes: [Stroke], entry: Entry, stitching: Stitching) -> Int {
  strokes.sum(stroke => line_work(stroke, entry, stitching))
}

spec fn line_work(stroke: Stroke, entry: Entry, stitching: Stitching) -> Int {
  if stroke.thread != entry.thread { return 0 }
  if not (line_length(stroke.points) returns _) { return 0 }  // Such a line stops the program.
  match entry.measure {
    :lines => 1
    :length => line_length(stroke.points)
    :stitches => stitches_in(line_length(stroke.points), stitching.stitch.units)
  }
}

pub proof fn a_dot_takes_one_stitch(dot: Stroke, stitching: Stitching) {
  require dot.points.size == 1, line_length(dot.points) returns _
  claim line_work(dot, Entry { thread: dot.thread, measure: :lines }, stitching) == 1
  claim line_work(dot, Entry { thread: dot.thread, measure: :length }, stitching) == 0
  claim line_work(dot, Entry { thread: dot.thread, measure: :stitches }, stitching) == 1
}

// Returns a tally for each of the design's threads.
pub fn tally_threads(design: Design, layout: Layout) -> List<Tally> {
  // Each rail, each run, and each line of each motif on the quilt counts exactly once, in its own
  // thread.
  claim every entry: Entry {
    amount(result, entry)
      == ground_work(design, layout, entry)
        + work(layout.rails, entry, design.stitching)
        + layout.cloth.pieces.sum(piece => {
          work(layout.cloth.figures[piece.figure].strokes, entry, design.stitching)
        })
  }

  (cloth, stitching) = (layout.cloth, design.stitching)
  copies = count_copies(cloth)
  var tallies = tally_ground(design, layout)
  add_strokes(edit tallies, layout.rails, 1, stitching)
  for number, figure in cloth.figures {
    invariant every entry: Entry {
      amount(tallies, entry)
        == ground_work(design, layout, entry)
          + work(layout.rails, entry, stitching)
          + work_before(cloth.pieces, cloth.figures, number, entry, stitching)
    }

    add_strokes(edit tallies, figure.strokes, copies[number], stitching)
    prove every entry: Entry {
      work_before(cloth.pieces, cloth.figures, number + 1, entry, stitching)
        == work_before(cloth.pieces, cloth.figures, number, entry, stitching)
          + copies[number] * work(figure.strokes, entry, stitching)
    } by {
      one_more_figure(cloth.pieces, cloth.figures, number, entry, stitching)
    }
  }

  tallies
}

// Runs have the ground's stitch, and not the design's.
spec fn ground_work(design: Design, layout: Layout, entry: Entry) -> Int {
  if design.ground is some(ground) { work(layout.runs, entry, ground.stitching) } else { 0 }
}

// Returns the part of each thread's tally that's in the ground.
pub fn tally_ground(design: Design, layout: Layout) -> List<Tally> {
  claim every entry: Entry { amount(result, entry) == ground_work(design, layout, entry) }

  var tallies = List.filled(design.threads.size, Tally {})
  if design.ground is some(ground) { add_strokes(edit tallies, layout.runs, 1, ground.stitching) }
  tallies
}

// The work in the pieces whose figures are numbered below `end`.
spec fn work_before(
  pieces: [Piece],
  figures: [Figure],
  end: Int,
  entry: Entry,
  stitching: Stitching,
) -> Int {
  pieces.sum(piece => {
    if piece.figure < min(end, figures.size) {
      work(figures[piece.figure].strokes, entry, stitching)
    } else {
      0
    }
  })
}

proof fn one_more_figure(
  pieces: [Piece],
  figures: [Figure],
  number: Int,
  entry: Entry,
  stitching: Stitching,
) {
  require 0 <= number < figures.size
  claim work_before(pieces, figures, number + 1, entry, stitching)
    == work_before(pieces, figures, number, entry, stitching)
      + pieces.count(piece => piece.figure == number) * work(
        figures[number].strokes,
        entry,
        stitching,
      )
}

// Returns how many times each figure is on the quilt.
fn count_copies(cloth: Cloth) -> List<Int> {
  claim result.size == cloth.figures.size
  claim every number, copies in result {
    copies == cloth.pieces.count(piece => piece.figure == number)
  }

  var copies = List.filled(cloth.figures.size, 0)
  for piece in cloth.pieces { copies[piece.figure] += 1 }
  copies
}

fn add_strokes(edit tallies: [Tally], strokes: [Stroke], copies: Int, stitching: Stitching) {
  claim every entry: Entry {
    amount(tallies, entry) == amount(old tallies, entry) + copies * work(strokes, entry, stitching)
  }

  for at, stroke in strokes {
    edit tally = tallies[stroke.thread]
    length = line_length(stroke.points)
    tally.lines += copies
    tally.length += copies * length
    tally.stitches += copies * stitches_in(length, stitching.stitch.units)

    prove every entry: Entry {
      work(strokes[..at + 1], entry, stitching)
        == work(strokes[..at], entry, stitching) + line_work(stroke, entry, stitching)
    }
  }
}

// An embroiderer evens out the stitches along a line, and even the shortest line takes one.
fn stitches_in(length: Size, stitch: Size) -> Int {
  require stitch > 0
  claim result >= 1
  claim result == 1 or 2 * (result * stitch - length).abs() <= stitch
  claim if result == 1 { 2 * length < 3 * stitch }

  max(1, (2 * length + stitch) / (2 * stitch))
}

// A meter, in the hundredths of a micrometer in which a length with its waste is exact.
const meter = 100 * 1000 * mm

// Running stitch follows the line on one face or the other, and crosses the layers twice a stitch.
pub spec fn thread_needed(tally: Tally, stitching: Stitching, strands: Int) -> Int {
  (
    tally.length + 2 * tally.stitches * stitching.thickness.units
      + tally.lines * stitching.tail.units
  ) * strands * (100 + stitching.waste)
}

// A design sets no limit on strands or waste, so this may not fit in an Int.
pub fn Tally.meters_to_buy(self, stitching: Stitching, strands: Int) -> Integer {
  // Nobody runs out, and nobody buys a whole meter too much.
  claim 0 <= result.value() * meter - thread_needed(self, stitching, strands) < meter

  crossings = Integer.from_int(@stitches).mul_int(2 * stitching.thickness.units)
  tails = Integer.from_int(@lines).mul_int(stitching.tail.units)
  needed = crossings.add(tails).add_int(@length).mul_int(strands).mul_int(100 + stitching.waste)
  needed.div_rounded(Integer.from_int(meter), :ceiling) else panic("a meter isn't zero")
}

pub fn Tally.line_meters(self) -> F64 { F64(@length) / F64(1000 * mm) }

pub fn hours(stitches: Int, stitching: Stitching) -> F64 {
  F64(stitches) / F64(stitching.stitches_per_hour)
}
