// Estimates the thread and the work. It measures the layout and knows nothing of pages, so a line
// counts once however many pages show it.
import big { Integer }
import ./design { Design, Stitching }
import ./geometry { line_length, mm }
import ./layout { Layout }
import ./motif { Stroke }

// The work that's done in one thread.
pub data Tally { lines: Int = 0, length: Int = 0, stitches: Int = 0 }

// Returns a tally for each of the design's threads.
pub fn tally_threads(design: Design, layout: Layout) -> List<Tally> {
  var copies = List.filled(layout.cloth.figures.size, 0)
  for piece in layout.cloth.pieces { copies[piece.figure] += 1 }

  var tallies = List.filled(design.threads.size, Tally {})
  for rail in layout.rails { tallies[rail.thread].add(rail, 1, design.stitching) }
  for number, figure in layout.cloth.figures {
    for stroke in figure.strokes {
      tallies[stroke.thread].add(stroke, copies[number], design.stitching)
    }
  }

  tallies
}

fn Tally.add(edit self, stroke: Stroke, copies: Int, stitching: Stitching) {
  length = line_length(stroke.points)
  @lines += copies
  @length += copies * length
  @stitches += copies * stitches_in(length, stitching.stitch.units)
}

// An embroiderer evens out the stitches along a line, and even the shortest line takes one.
fn stitches_in(length: Size, stitch: Size) -> Int {
  require stitch > 0
  claim result >= 1
  claim result == 1 or 2 * (result * stitch - length).abs() <= stitch
  claim if result == 1 { 2 * length < 3 * stitch }

  max(1, (2 * length + stitch) / (2 * stitch))
}

// A meter, in the hundredths of a micrometer in which a length with its waste is exact.
const meter = 100 * 1000 * mm

// Running stitch follows the line on one face or the other, and crosses the layers twice a stitch.
pub spec fn thread_needed(tally: Tally, stitching: Stitching, strands: Int) -> Int {
  (
    tally.length + 2 * tally.stitches * stitching.thickness.units
      + tally.lines * stitching.tail.units
  ) * strands * (100 + stitching.waste)
}

// A design sets no limit on strands or waste, so this may not fit in an Int.
pub fn Tally.meters_to_buy(self, stitching: Stitching, strands: Int) -> Integer {
  // Nobody runs out, and nobody buys a whole meter too much.
  claim 0 <= result.value() * meter - thread_needed(self, stitching, strands) < meter

  crossings = Integer.from_int(@stitches).mul_int(2 * stitching.thickness.units)
  tails = Integer.from_int(@lines).mul_int(stitching.tail.units)
  needed = crossings.add(tails).add_int(@length).mul_int(strands).mul_int(100 + stitching.waste)
  needed.div_rounded(Integer.from_int(meter), :ceiling) else panic("a meter isn't zero")
}

pub fn Tally.line_meters(self) -> F64 { F64(@length) / F64(1000 * mm) }

pub fn hours(stitches: Int, stitching: Stitching) -> F64 {
  F64(stitches) / F64(stitching.stitches_per_hour)
}
