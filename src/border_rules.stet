// What it means for a border to be on the cloth. Only claims use this, and it calls none of the
// code that it judges.
import ./borders { Band, Edge, suits }
import ./cloth { Cloth, are_within, keeps }
import ./footprint { Span }
import ./geometry { Extent }
import ./motif { Figure, Motif, are_twins, have_same_outline, opposite_figures_are_twins }
import ./spacing { Repeats }

// The repeats that were chosen are the ones that are placed, and so are the corners.
pub spec fn holds_band(cloth: Cloth, band: Band) -> Bool {
  is_suited(band)
    and every edge: Edge { holds_side(cloth, band, edge) }
    and every corner in 0..corner_count(band) { holds_corner(cloth, band, corner) }
}

pub spec fn is_suited(band: Band) -> Bool {
  (level, plumb) = (side_of(band, :top), side_of(band, :left))
  room = band.border.width - 2 * band.clearance
  suits(band.fit, band.border, level.end - level.start, plumb.end - plumb.start, room)
}

// A side goes from `start` to `end` between two corner squares, and is bounded by `near` and `far`.
pub spec data Side {
  repeats: Repeats,
  size: Extent,
  is_level: Bool,
  start: Int,
  end: Int,
  near: Int,
  far: Int,
}

pub spec fn side_of(band: Band, edge: Edge) -> Side {
  (outer, width, fit) = (band.outer, band.border.width, band.fit)
  near = match edge {
    :top => outer.top
    :bottom => outer.bottom - width
    :left => outer.left
    :right => outer.right - width
  }

  if edge is :top | :bottom {
    (start, end) = (outer.left + width, outer.right - width)
    Side {
      repeats: fit.horizontal,
      size: fit.horizontal_size,
      is_level: true,
      start,
      end,
      near,
      far: near + width,
    }
  } else {
    (start, end) = (outer.top + width, outer.bottom - width)
    Side {
      repeats: fit.vertical,
      size: fit.vertical_size,
      is_level: false,
      start,
      end,
      near,
      far: near + width,
    }
  }
}

// A band's pieces are the top's, the bottom's, the left's and the right's, and then any corners.
pub spec fn first_of(band: Band, edge: Edge) -> Int {
  (across, down) = (band.fit.horizontal.count, band.fit.vertical.count)
  band.first + match edge {
    :top => 0
    :bottom => across
    :left => 2 * across
    :right => 2 * across + down
  }
}

pub spec fn first_corner(band: Band) -> Int { first_of(band, :right) + band.fit.vertical.count }

pub spec fn corner_count(band: Band) -> Int {
  if band.border.corner is none { 0 } else { 4 }
}

pub spec fn end_of(band: Band) -> Int { first_corner(band) + corner_count(band) }

pub spec fn holds_side(cloth: Cloth, band: Band, edge: Edge) -> Bool {
  every slot in 0..side_of(band, edge).repeats.count { holds_repeat(cloth, band, edge, slot) }
}

// A whole motif is in the middle of this slot, with its top facing outward. Its lines take up all
// of the slot but the gap.
pub spec fn holds_repeat(cloth: Cloth, band: Band, edge: Edge, slot: Int) -> Bool {
  piece = cloth.pieces.get(first_of(band, edge) + slot) else return false
  (side, figure, footprint) = (side_of(band, edge), cloth.figures[piece.figure], piece.footprint)
  (along, across) = if side.is_level {
    (footprint.x, footprint.y)
  } else {
    (footprint.y, footprint.x)
  }

  turn = match edge {
    :top => 0
    :right => 90
    :bottom => 180
    :left => 270
  }

  is_turned(figure, band.border.motif, turn)
    and figure.size == side.size
    and along.high - along.low == side.repeats.length
    and is_midway(along, slot_start(side, slot), slot_start(side, slot + 1), side.repeats.gap)
    and is_midway(across, side.near, side.far, 2 * band.clearance)
}

// The slots are equal, and are centered between the corner squares.
pub spec fn slot_start(side: Side, slot: Int) -> Int {
  pitch = side.repeats.length + side.repeats.gap
  side.start + (side.end - side.start - side.repeats.count * pitch) / 2 + slot * pitch
}

// Corners are numbered clockwise from the top left, and each is turned a quarter more than the
// last.
pub spec fn holds_corner(cloth: Cloth, band: Band, corner: Int) -> Bool {
  motif = band.border.corner else return false
  piece = cloth.pieces.get(first_corner(band) + corner) else return false
  (outer, width) = (band.outer, band.border.width)
  left = if corner is 0 | 3 { outer.left } else { outer.right - width }
  top = if corner is 0 | 1 { outer.top } else { outer.bottom - width }
  is_turned(cloth.figures[piece.figure], motif, 90 * corner)
    and is_midway(piece.footprint.x, left, left + width, 2 * band.clearance)
    and is_midway(piece.footprint.y, top, top + width, 2 * band.clearance)
}

pub spec fn is_turned(figure: Figure, motif: Motif, turn: Int) -> Bool {
  figure.motif == motif
    and not figure.is_mirrored
    and figure.turn == if motif.is_upright { 0 } else { turn }
}

// At least `spare` is left over, and is shared between the two ends but for an odd micrometer.
pub spec fn is_midway(span: Span, from: Int, to: Int, spare: Int) -> Bool {
  (before, after) = (span.low - from, to - span.high)
  0 <= before <= after <= before + 1 and before + after >= spare
}

// The bottom has the top's lines, and the right has the left's. This speaks only of where the lines
// are on the quilt, and not of any size, turn or slot that was chosen for them.
pub spec fn sides_match(cloth: Cloth, band: Band) -> Bool {
  every slot in 0..band.fit.horizontal.count { has_opposite(cloth, band, :top, :bottom, slot) }
    and every slot in 0..band.fit.vertical.count { has_opposite(cloth, band, :left, :right, slot) }
}

// An upright motif is repeated straight across the quilt. Any other is turned half around the
// band's center, to within 2 micrometers.
pub spec fn has_opposite(cloth: Cloth, band: Band, edge: Edge, opposite: Edge, slot: Int) -> Bool {
  one = cloth.pieces.get(first_of(band, edge) + slot) else return false
  other =
    cloth.pieces.get(first_of(band, opposite) + opposite_slot(band, edge, slot)) else return false
  (these, those) = (cloth.figures[one.figure].strokes, cloth.figures[other.figure].strokes)
  (outer, width) = (band.outer, band.border.width)
  have_same_outline(these, those) and every i in 0..these.size {
    every j in 0..these[i].points.size {
      (x, y) = (one.at.x + these[i].points[j].x, one.at.y + these[i].points[j].y)
      (other_x, other_y) = (other.at.x + those[i].points[j].x, other.at.y + those[i].points[j].y)
      if not band.border.motif.is_upright {
        (x + other_x - outer.left - outer.right).abs() <= 2
          and (y + other_y - outer.top - outer.bottom).abs() <= 2
      } else if edge is :top {
        other_x == x and other_y - (outer.bottom - width) == y - outer.top
      } else {
        other_y == y and other_x - (outer.right - width) == x - outer.left
      }
    }
  }
}

pub spec fn opposite_slot(band: Band, edge: Edge, slot: Int) -> Int {
  if band.border.motif.is_upright { slot } else { side_of(band, edge).repeats.count - 1 - slot }
}

pub proof fn opposite_sides_match(cloth: Cloth, band: Band) {
  require holds_band(cloth, band)
  claim sides_match(cloth, band)

  prove every slot in 0..band.fit.horizontal.count {
    has_opposite(cloth, band, :top, :bottom, slot)
  } by {
    repeat_has_opposite(cloth, band, :top, :bottom, slot)
  }

  prove every slot in 0..band.fit.vertical.count {
    has_opposite(cloth, band, :left, :right, slot)
  } by {
    // The left and right match for the same reason.
    repeat_has_opposite(cloth, band, :left, :right, slot)
  }
}

proof fn repeat_has_opposite(cloth: Cloth, band: Band, edge: Edge, opposite: Edge, slot: Int) {
  require (edge, opposite) is (:top, :bottom) | (:left, :right)
  require is_suited(band), holds_repeat(cloth, band, edge, slot)
  require holds_repeat(cloth, band, opposite, opposite_slot(band, edge, slot))
  claim has_opposite(cloth, band, edge, opposite, slot)

  one = cloth.pieces[first_of(band, edge) + slot]
  other = cloth.pieces[first_of(band, opposite) + opposite_slot(band, edge, slot)]
  opposite_figures_are_twins(cloth.figures[one.figure], cloth.figures[other.figure])
}

// Whatever was placed after the band is inside it, so that it holds no motifs but its own.
pub spec fn is_left_clear(cloth: Cloth, band: Band) -> Bool {
  (level, plumb) = (side_of(band, :top), side_of(band, :left))
  every at, piece in cloth.pieces {
    if at >= end_of(band) {
      level.start <= piece.footprint.x.low
        and piece.footprint.x.high <= level.end
        and plumb.start <= piece.footprint.y.low
        and piece.footprint.y.high <= plumb.end
    }
  }
}

pub proof fn band_stays_within(cloth: Cloth, band: Band) {
  require holds_band(cloth, band), cloth.pieces.size == end_of(band)
  claim are_within(cloth, band.first, band.outer)

  prove every at in band.first..end_of(band) {
    band.outer.encloses(cloth.pieces[at].footprint.box())
  } by {
    if at < first_corner(band) {
      edge = if at >= first_of(band, :right) {
        Edge.right
      } else if at >= first_of(band, :left) {
        Edge.left
      } else if at >= first_of(band, :bottom) {
        Edge.bottom
      } else {
        Edge.top
      }

      repeat_stays_within(cloth, band, edge, at - first_of(band, edge))
    }
  }
}

proof fn repeat_stays_within(cloth: Cloth, band: Band, edge: Edge, slot: Int) {
  require holds_band(cloth, band), 0 <= slot < side_of(band, edge).repeats.count
  claim cloth.pieces.get(first_of(band, edge) + slot) is some(piece)
    and band.outer.encloses(piece.footprint.box())

  side = side_of(band, edge)
  prove holds_repeat(cloth, band, edge, slot)
  prove side.start <= slot_start(side, slot) and slot_start(side, slot + 1) <= side.end
}

// Placing more motifs doesn't disturb a border.
pub proof fn band_is_kept(before: Cloth, after: Cloth, band: Band) {
  require keeps(before, after)
  claim every edge: Edge, slot: Int {
    if holds_repeat(before, band, edge, slot) { holds_repeat(after, band, edge, slot) }
  }

  claim every corner: Int {
    if holds_corner(before, band, corner) { holds_corner(after, band, corner) }
  }
}
