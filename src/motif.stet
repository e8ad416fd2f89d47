// A designer's motif, and the figures that are made from it by resizing and turning it.
part proofs/motif

import ./footprint { Footprint, covers }
import ./geometry { Extent, Point, Rect }
import ./outline { Polyline }
import ./rotation { Degrees, turned, turns_to }

pub type Percent = Int where 1 <= it <= 1000

pub data Limits { min: Percent = 100, max: Percent = 100 }
  where min <= max, "has a min that's above its max"

pub type Stretch = Limits where it.min <= 100 <= it.max, "has to include 100"

// `thread` is a position in the design's list of threads.
pub data Stroke { thread: Size, points: Polyline }

pub type Strokes = List<Stroke> where not it.is_empty()

// 1% of a motif's drawn width or height. The drawing's box is rounded up to a tenth of a
// millimeter, so that every whole percentage of it is an exact length.
type Hundredth = Int where it >= 1

pub type Motif {
  pub readonly name: Text,
  pub readonly scale: Limits,     // its size, as a percentage of the drawing
  pub readonly stretch: Stretch,  // its length along a border, as a percentage of that size
  pub readonly is_upright: Bool,
  pub readonly width_step: Hundredth,
  pub readonly height_step: Hundredth,
  pub readonly strokes: Strokes,
}
  claim every stroke in @strokes {
    every point in stroke.points {
      0 <= point.x <= 100 * @width_step and 0 <= point.y <= 100 * @height_step
    }
  }

pub fn Motif.new(
  name: Str,
  take strokes: Strokes,
  scale: Limits,
  stretch: Stretch,
  is_upright: Bool,
) -> Motif {
  // The motif has the designer's lines, limits and marking.
  claim result.scale == scale and result.stretch == stretch and result.is_upright == is_upright
  claim is_moved(old strokes, result.strokes, box_of(old strokes).top_left())

  // Its box is no more than a tenth of a millimeter larger than its lines, so that a vine joins up.
  claim 100 * (result.width_step - 1) <= box_of(old strokes).extent().width
  claim 100 * (result.height_step - 1) <= box_of(old strokes).extent().height

  drawn = move_to_origin(edit strokes).extent()
  width_step = max(1, drawn.width.ceil_div(100))
  height_step = max(1, drawn.height.ceil_div(100))
  Motif { name, scale, stretch, is_upright, width_step, height_step, strokes }
}

// One dimension is within the limits of scale, and the other is in proportion to it, or within the
// limits of stretch.
pub spec fn allows(motif: Motif, size: Extent) -> Bool {
  within_limits(motif, size.width, motif.width_step, size.height, motif.height_step)
    or within_limits(motif, size.height, motif.height_step, size.width, motif.width_step)
}

pub spec fn within_limits(
  motif: Motif,
  along: Int,
  along_step: Int,
  across: Int,
  across_step: Int,
) -> Bool {
  motif.scale.min * across_step <= across <= motif.scale.max * across_step
    and motif.stretch.min * along_step * across <= 100 * along * across_step
    and 100 * along * across_step <= motif.stretch.max * along_step * across
}

pub proof fn stretch_is_allowed(
  motif: Motif,
  scale: Int,
  along: Int,
  along_step: Int,
  across_step: Int,
) {
  require motif.scale.min <= scale <= motif.scale.max, across_step >= 1
  require along_step * scale * motif.stretch.min
    <= 100 * along
    <= along_step * scale * motif.stretch.max
  claim within_limits(motif, along, along_step, across_step * scale, across_step)
}

pub fn Motif.size_at(self, scale: Percent) -> Extent {
  claim if @scale.min <= scale <= @scale.max { allows(self, result) }

  Extent { width: @width_step * scale, height: @height_step * scale }
}

// Returns the allowed scale that's nearest to the one that's wanted.
pub fn Motif.nearest_scale(self, wanted: Int) -> Percent { wanted.clamp(@scale.min, @scale.max) }

// Returns the largest scale at which the motif fits in the room, whatever its limits are.
pub fn Motif.scale_to_fit(self, room: Extent) -> Int {
  min(room.width / @width_step, room.height / @height_step)
}

// A motif at one size and angle, with the top left of its box at the origin. Only a figure can be
// put on the quilt.
pub type Figure {
  pub readonly motif: Motif,
  pub readonly size: Extent,   // before it's turned
  pub readonly turn: Degrees,  // clockwise
  pub readonly shift: Point,   // what's taken off each turned point, to bring the box to the origin
  pub readonly strokes: Strokes,
  pub readonly footprint: Footprint,
}
  claim allows(@motif, @size)
  claim if @motif.is_upright { @turn == 0 }
  claim is_drawn(@motif, @size, @turn, @shift, @strokes)
  claim every stroke in @strokes {
    every point in stroke.points { covers(@footprint, point) }
  }
  claim @footprint.x.low == 0 and @footprint.y.low == 0 and is_box_of(@footprint.box(), @strokes)

// The box holds all of the lines, and they reach each of its sides.
pub spec fn is_box_of(box: Rect, strokes: [Stroke]) -> Bool {
  every stroke in strokes {
    every point in stroke.points {
      box.left <= point.x <= box.right and box.top <= point.y <= box.bottom
    }
  }
    and any stroke in strokes {
      any point in stroke.points { point.x == box.left }
    }
    and any stroke in strokes {
      any point in stroke.points { point.x == box.right }
    }
    and any stroke in strokes {
      any point in stroke.points { point.y == box.top }
    }
    and any stroke in strokes {
      any point in stroke.points { point.y == box.bottom }
    }
}

// These are the motif's lines, point for point, resized to this size and then turned.
pub spec fn is_drawn(
  motif: Motif,
  size: Extent,
  turn: Degrees,
  shift: Point,
  strokes: [Stroke],
) -> Bool {
  have_same_outline(motif.strokes, strokes) and every i in 0..strokes.size {
    every j in 0..strokes[i].points.size {
      turns_to(
        resized(motif.strokes[i].points[j].x, size.width, motif.width_step),
        resized(motif.strokes[i].points[j].y, size.height, motif.height_step),
        turn,
        strokes[i].points[j].x + shift.x,
        strokes[i].points[j].y + shift.y,
      )
    }
  }
}

pub spec fn resized(position: Int, length: Int, step: Hundredth) -> Int {
  position * length / (100 * step)
}

// Each line has a partner, in the same thread and with as many points.
pub spec fn have_same_outline(a: [Stroke], b: [Stroke]) -> Bool {
  a.size == b.size and every i in 0..a.size {
    a[i].thread == b[i].thread and a[i].points.size == b[i].points.size
  }
}

spec fn is_moved(from: [Stroke], to: [Stroke], shift: Point) -> Bool {
  have_same_outline(from, to) and every i in 0..to.size {
    every j in 0..to[i].points.size {
      to[i].points[j].x == from[i].points[j].x - shift.x
        and to[i].points[j].y == from[i].points[j].y - shift.y
    }
  }
}

// An upright motif ignores `wanted_turn`.
pub fn Figure.new(motif: Motif, size: Extent, wanted_turn: Degrees) -> Figure {
  proved require allows(motif, size)
  claim result.motif == motif and result.size == size
  claim result.turn == if motif.is_upright { 0 } else { wanted_turn }

  turn = if motif.is_upright { 0 } else { wanted_turn }
  var strokes = motif.strokes
  change_points(edit strokes, point => {
    x = point.x * size.width / (100 * motif.width_step)
    y = point.y * size.height / (100 * motif.height_step)
    turned(Point { x, y }, turn)
  })

  prove is_drawn(motif, size, turn, Point { x: 0, y: 0 }, strokes)
  shift = move_to_origin(edit strokes).top_left()
  footprint = Footprint.around(all_points(strokes))
  prove is_box_of(footprint.box(), strokes)
  Figure { motif, size, turn, shift, strokes, footprint }
}

pub fn Figure.extent(self) -> Extent { @footprint.box().extent() }

fn all_points(strokes: [Stroke]) -> List<Point> { strokes.flat_map(stroke => stroke.points) }

fn box_of(strokes: [Stroke]) -> Rect {
  claim is_box_of(result, strokes)

  Rect.around(all_points(strokes))
}

fn change_points(edit strokes: [Stroke], change: fn(Point) -> Point) {
  claim have_same_outline(old strokes, strokes)
  claim every i in 0..strokes.size {
    every j in 0..strokes[i].points.size {
      strokes[i].points[j] == change((old strokes)[i].points[j])
    }
  }

  for edit stroke in strokes { stroke.points = stroke.points.map(change) }
}

// Returns the box that the strokes had.
fn move_to_origin(edit strokes: [Stroke]) -> Rect {
  claim result == box_of(old strokes) and is_moved(old strokes, strokes, result.top_left())
  claim is_box_of(Rect.at(Point { x: 0, y: 0 }, result.extent()), strokes)

  box = box_of(strokes)
  change_points(edit strokes, point => Point { x: point.x - box.left, y: point.y - box.top })
  box
}
