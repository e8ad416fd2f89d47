// A designer's motif, and the figures that are made from it by resizing, mirroring and turning it.
part proofs/motif

import ./footprint { Footprint, covers }
import ./geometry { Extent, Point, Rect }
import ./outline { Polyline }
import ./rotation { Degrees, turned, turns_to }

const max_percent = 1000

pub type Percent = Int where 1 <= it <= max_percent

pub data Limits { min: Percent = 100, max: Percent = 100 }
  where min <= max, "has a min that's above its max"

pub type Stretch = Limits where it.min <= 100 <= it.max, "has to include 100"

// `thread` is a position in the design's list of threads.
pub data Stroke { thread: Size, points: Polyline }

// Resizing keeps every point, so a line that shrinks to nothing doesn't become a dot.
pub fn Stroke.is_dot(self) -> Bool { @points.size == 1 }

// A dot is shown as a spot of this radius, whatever its motif's scale.
pub const spot_radius = 900

pub type Strokes = List<Stroke> where not it.is_empty()

pub type Motif {
  pub readonly name: Text,
  pub readonly scale: Limits,     // its size, as a percentage of the drawing
  pub readonly stretch: Stretch,  // its length along a border, as a percentage of that size
  pub readonly is_upright: Bool,
  pub readonly width: Size,  // as it's drawn, which is 0 for a plumb line
  pub readonly height: Size,
  pub readonly strokes: Strokes,
}
  claim is_box_of(Rect { left: 0, top: 0, right: @width, bottom: @height }, @strokes)

pub fn Motif.new(
  name: Str,
  take strokes: Strokes,
  scale: Limits,
  stretch: Stretch,
  is_upright: Bool,
) -> Motif {
  // The motif has the designer's lines, limits and marking.
  claim result.scale == scale and result.stretch == stretch and result.is_upright == is_upright
  claim is_moved(old strokes, result.strokes, box_of(old strokes).top_left())

  Extent { width, height } = move_to_origin(edit strokes).extent()
  Motif { name, scale, stretch, is_upright, width, height, strokes }
}

// At some scale within the limits, one dimension has just that scale, and the other may also be
// stretched.
pub spec fn allows(motif: Motif, size: Extent) -> Bool {
  any scale in motif.scale.min..=motif.scale.max { allows_at(motif, scale, size) }
}

pub spec fn allows_at(motif: Motif, scale: Int, size: Extent) -> Bool {
  (is_stretched(size.width, motif.width, scale, motif.stretch)
      and is_scaled(size.height, motif.height, scale))
    or (is_stretched(size.height, motif.height, scale, motif.stretch)
      and is_scaled(size.width, motif.width, scale))
}

// Both of these let a length be rounded up to a whole micrometer.
pub spec fn is_scaled(length: Int, drawn: Int, scale: Int) -> Bool {
  drawn * scale <= 100 * length < drawn * scale + 100
}

pub spec fn is_stretched(length: Int, drawn: Int, scale: Int, stretch: Limits) -> Bool {
  drawn * scale * stretch.min <= 10_000 * length < drawn * scale * stretch.max + 10_000
}

pub fn scaled(drawn: Size, scale: Percent) -> Size { (drawn * scale).ceil_div(100) }

// Returns the largest scale at which a drawn length fits in the room, or 0 if there's none.
pub fn scale_within(drawn: Size, room: Int) -> Int {
  claim every scale: Percent { (scale <= result) == (drawn * scale <= 100 * room) }

  if room < 0 { return 0 }
  if drawn == 0 { max_percent } else { 100 * room / drawn }
}

pub fn Motif.size_at(self, scale: Percent) -> Extent {
  claim if @scale.min <= scale <= @scale.max { allows(self, result) }

  size = Extent { width: scaled(@width, scale), height: scaled(@height, scale) }
  prove allows_at(self, scale, size)
  size
}

// Returns the allowed scale that's nearest to the one that's wanted.
pub fn Motif.nearest_scale(self, wanted: Int) -> Percent { wanted.clamp(@scale.min, @scale.max) }

// Returns the largest scale at which the motif fits in the room, whatever its limits are.
pub fn Motif.scale_to_fit(self, room: Extent) -> Int {
  min(scale_within(@width, room.width), scale_within(@height, room.height))
}

// A motif at one size and angle, with the top left of its box at the origin. Only a figure can be
// put on the quilt.
pub type Figure {
  pub readonly motif: Motif,
  pub readonly size: Extent,  // before it's turned
  pub readonly is_mirrored: Bool,  // left to right, before it's turned
  pub readonly turn: Degrees,  // clockwise
  pub readonly shift: Point,  // what's taken off each turned point, to bring the box to the origin
  pub readonly strokes: Strokes,
  pub readonly footprint: Footprint,
}
  claim allows(@motif, @size)
  claim if @motif.is_upright { @turn == 0 }
  claim is_drawn(@motif, @size, @is_mirrored, @turn, @shift, @strokes)
  claim every stroke in @strokes {
    every point in stroke.points { covers(@footprint, point) }
  }
  claim @footprint.x.low == 0 and @footprint.y.low == 0 and is_box_of(@footprint.box(), @strokes)

// The box holds all of the lines, and they reach each of its sides.
pub spec fn is_box_of(box: Rect, strokes: [Stroke]) -> Bool {
  every stroke in strokes {
    every point in stroke.points {
      box.left <= point.x <= box.right and box.top <= point.y <= box.bottom
    }
  }
    and any stroke in strokes {
      any point in stroke.points { point.x == box.left }
    }
    and any stroke in strokes {
      any point in stroke.points { point.x == box.right }
    }
    and any stroke in strokes {
      any point in stroke.points { point.y == box.top }
    }
    and any stroke in strokes {
      any point in stroke.points { point.y == box.bottom }
    }
}

// These are the motif's lines, point for point, resized to this size, perhaps mirrored, and then
// turned.
pub spec fn is_drawn(
  motif: Motif,
  size: Extent,
  is_mirrored: Bool,
  turn: Degrees,
  shift: Point,
  strokes: [Stroke],
) -> Bool {
  have_same_outline(motif.strokes, strokes) and every i in 0..strokes.size {
    every j in 0..strokes[i].points.size {
      x = resized(motif.strokes[i].points[j].x, size.width, motif.width)
      turns_to(
        if is_mirrored { -x } else { x },
        resized(motif.strokes[i].points[j].y, size.height, motif.height),
        turn,
        strokes[i].points[j].x + shift.x,
        strokes[i].points[j].y + shift.y,
      )
    }
  }
}

pub spec fn resized(position: Int, length: Int, drawn: Size) -> Int {
  position * length / max(1, drawn)
}

// Each line has a partner, in the same thread and with as many points.
pub spec fn have_same_outline(a: [Stroke], b: [Stroke]) -> Bool {
  a.size == b.size and every i in 0..a.size {
    a[i].thread == b[i].thread and a[i].points.size == b[i].points.size
  }
}

spec fn is_moved(from: [Stroke], to: [Stroke], shift: Point) -> Bool {
  have_same_outline(from, to) and every i in 0..to.size {
    every j in 0..to[i].points.size {
      to[i].points[j].x == from[i].points[j].x - shift.x
        and to[i].points[j].y == from[i].points[j].y - shift.y
    }
  }
}

// An upright motif ignores `wanted_turn`. Mirroring comes after resizing, so that a figure and its
// mirror image are rounded alike.
pub fn Figure.new(
  motif: Motif,
  size: Extent,
  wanted_turn: Degrees,
  is_mirrored: Bool = false,
) -> Figure {
  proved require allows(motif, size)
  claim result.motif == motif and result.size == size and result.is_mirrored == is_mirrored
  claim result.turn == if motif.is_upright { 0 } else { wanted_turn }

  turn = if motif.is_upright { 0 } else { wanted_turn }
  var strokes = motif.strokes
  change_points(edit strokes, point => {
    x = point.x * size.width / max(1, motif.width)
    y = point.y * size.height / max(1, motif.height)
    turned(Point { x: if is_mirrored { -x } else { x }, y }, turn)
  })

  // So far the lines are as they should be, but for the move to the origin.
  prove is_drawn(motif, size, is_mirrored, turn, Point { x: 0, y: 0 }, strokes)
  (shift, footprint) = settle(edit strokes)
  Figure { motif, size, is_mirrored, turn, shift, strokes, footprint }
}

// Moves the strokes to the origin. Returns where their top left was, and their new footprint.
fn settle(edit strokes: [Stroke]) -> (Point, Footprint) {
  claim is_moved(old strokes, strokes, result.0)
  claim result.1.x.low == 0 and result.1.y.low == 0 and is_box_of(result.1.box(), strokes)
  claim every stroke in strokes {
    every point in stroke.points { covers(result.1, point) }
  }

  shift = move_to_origin(edit strokes).top_left()
  footprint = Footprint.around(all_points(strokes))
  prove is_box_of(footprint.box(), strokes)
  (shift, footprint)
}

pub fn Figure.extent(self) -> Extent { @footprint.box().extent() }

// Returns how far outside its box the figure's spots might reach.
pub fn Figure.overhang(self) -> Size {
  if @strokes.any(stroke => stroke.is_dot()) { spot_radius } else { 0 }
}

fn all_points(strokes: [Stroke]) -> List<Point> { strokes.flat_map(stroke => stroke.points) }

fn box_of(strokes: [Stroke]) -> Rect {
  claim is_box_of(result, strokes)

  Rect.around(all_points(strokes))
}

fn change_points(edit strokes: [Stroke], change: fn(Point) -> Point) {
  claim have_same_outline(old strokes, strokes)
  claim every i in 0..strokes.size {
    every j in 0..strokes[i].points.size {
      strokes[i].points[j] == change((old strokes)[i].points[j])
    }
  }

  for edit stroke in strokes { stroke.points = stroke.points.map(change) }
}

// Returns the box that the strokes had.
fn move_to_origin(edit strokes: [Stroke]) -> Rect {
  claim result == box_of(old strokes) and is_moved(old strokes, strokes, result.top_left())
  claim is_box_of(Rect.at(Point { x: 0, y: 0 }, result.extent()), strokes)

  box = box_of(strokes)
  change_points(edit strokes, point => Point { x: point.x - box.left, y: point.y - box.top })
  box
}
