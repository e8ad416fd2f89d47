// What it means for a border to be on the cloth. Only claims use this, and it calls none of the
// code that it judges.
import ./borders { Band, Edge, suits }
import ./cloth { Cloth, keeps }
import ./footprint { Span }
import ./geometry { Extent }
import ./motif { Figure, Motif }
import ./spacing { Run }

// The repeats that were chosen are the ones that are placed, and so are the corners.
pub spec fn holds_band(cloth: Cloth, band: Band) -> Bool {
  is_suited(band)
    and every edge: Edge { holds_side(cloth, band, edge) }
    and every corner in 0..corner_count(band) { holds_corner(cloth, band, corner) }
}

pub spec fn is_suited(band: Band) -> Bool {
  (level, plumb) = (side_of(band, :top), side_of(band, :left))
  room = band.border.width - 2 * band.clearance
  suits(band.fit, band.border, level.end - level.start, plumb.end - plumb.start, room)
}

// A side runs from `start` to `end` between two corner squares, and is bounded by `near` and `far`.
pub spec data Side {
  run: Run,
  size: Extent,
  is_level: Bool,
  start: Int,
  end: Int,
  near: Int,
  far: Int,
}

pub spec fn side_of(band: Band, edge: Edge) -> Side {
  (outer, width, fit) = (band.outer, band.border.width, band.fit)
  near = match edge {
    :top => outer.top
    :bottom => outer.bottom - width
    :left => outer.left
    :right => outer.right - width
  }

  if edge is :top | :bottom {
    (start, end) = (outer.left + width, outer.right - width)
    Side {
      run: fit.horizontal,
      size: fit.horizontal_size,
      is_level: true,
      start,
      end,
      near,
      far: near + width,
    }
  } else {
    (start, end) = (outer.top + width, outer.bottom - width)
    Side {
      run: fit.vertical,
      size: fit.vertical_size,
      is_level: false,
      start,
      end,
      near,
      far: near + width,
    }
  }
}

// A band's pieces are the top's, the bottom's, the left's and the right's, and then any corners.
pub spec fn first_of(band: Band, edge: Edge) -> Int {
  (across, down) = (band.fit.horizontal.count, band.fit.vertical.count)
  band.first + match edge {
    :top => 0
    :bottom => across
    :left => 2 * across
    :right => 2 * across + down
  }
}

pub spec fn first_corner(band: Band) -> Int { first_of(band, :right) + band.fit.vertical.count }

pub spec fn corner_count(band: Band) -> Int {
  if band.border.corner is none { 0 } else { 4 }
}

pub spec fn end_of(band: Band) -> Int { first_corner(band) + corner_count(band) }

pub spec fn holds_side(cloth: Cloth, band: Band, edge: Edge) -> Bool {
  every slot in 0..side_of(band, edge).run.count { holds_repeat(cloth, band, edge, slot) }
}

// A whole motif is in the middle of this slot, with its top facing outward.
pub spec fn holds_repeat(cloth: Cloth, band: Band, edge: Edge, slot: Int) -> Bool {
  piece = cloth.pieces.get(first_of(band, edge) + slot) else return false
  (side, figure, footprint) = (side_of(band, edge), cloth.figures[piece.figure], piece.footprint)
  (along, across) = if side.is_level {
    (footprint.x, footprint.y)
  } else {
    (footprint.y, footprint.x)
  }

  turn = match edge {
    :top => 0
    :right => 90
    :bottom => 180
    :left => 270
  }

  is_turned(figure, band.border.motif, turn)
    and figure.size == side.size
    and is_midway(along, slot_start(side, slot), slot_start(side, slot + 1), side.run.gap)
    and is_midway(across, side.near, side.far, 2 * band.clearance)
}

// The slots are equal, and are centered between the corner squares.
pub spec fn slot_start(side: Side, slot: Int) -> Int {
  pitch = side.run.length + side.run.gap
  side.start + (side.end - side.start - side.run.count * pitch) / 2 + slot * pitch
}

// Corners are numbered clockwise from the top left, and each is turned a quarter more than the
// last.
pub spec fn holds_corner(cloth: Cloth, band: Band, corner: Int) -> Bool {
  motif = band.border.corner else return false
  piece = cloth.pieces.get(first_corner(band) + corner) else return false
  (outer, width) = (band.outer, band.border.width)
  left = if corner is 0 | 3 { outer.left } else { outer.right - width }
  top = if corner is 0 | 1 { outer.top } else { outer.bottom - width }
  is_turned(cloth.figures[piece.figure], motif, 90 * corner)
    and is_midway(piece.footprint.x, left, left + width, 2 * band.clearance)
    and is_midway(piece.footprint.y, top, top + width, 2 * band.clearance)
}

pub spec fn is_turned(figure: Figure, motif: Motif, turn: Int) -> Bool {
  figure.motif == motif and figure.turn == if motif.is_upright { 0 } else { turn }
}

// At least `spare` is left over, and is shared between the two ends but for an odd micrometer.
pub spec fn is_midway(span: Span, from: Int, to: Int, spare: Int) -> Bool {
  (before, after) = (span.low - from, to - span.high)
  0 <= before <= after <= before + 1 and before + after >= spare
}

// Placing more motifs doesn't disturb a border.
pub proof fn band_is_kept(before: Cloth, after: Cloth, band: Band) {
  require keeps(before, after)
  claim every edge: Edge, slot: Int {
    if holds_repeat(before, band, edge, slot) { holds_repeat(after, band, edge, slot) }
  }

  claim every corner: Int {
    if holds_corner(before, band, corner) { holds_corner(after, band, corner) }
  }
}
