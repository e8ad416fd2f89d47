// Lays out one border: a square at each corner, and whole repeats of its motif along each side
// between them. Motifs turn with the border, so that their tops face outward.
import ./border_rules {
  band_is_kept, end_of, first_corner, first_of, holds_band, holds_corner, holds_repeat, holds_side,
  is_suited, side_of, slot_start,
}
import ./cloth { Cloth, keeps }
import ./corner { Corner }
import ./design { Border }
import ./geometry { Extent, Length, Rect, in_mm }
import ./misfit { Misfit, too_fine }
import ./motif {
  Figure, Motif, Percent, allows, allows_at, is_scaled, is_stretched, lines_fill_the_size,
  scale_within, scaled,
}
import ./rotation { Degrees }
import ./spacing { Leeway, Repeats, fills, fit_repeats }

// Opposite sides share their repeats, and all four share one scale. The sizes are the motif's own,
// before it's turned.
pub data Fit {
  scale: Percent,
  horizontal: Repeats,
  vertical: Repeats,
  horizontal_size: Extent,
  vertical_size: Extent,
}

// A border on the quilt, just inside `outer`. Its pieces are together on the cloth, from `first`
// on.
pub data Band { border: Border, outer: Rect, clearance: Length, fit: Fit, first: Size }

// The lines of repeats that were any closer would run together on the page.
const least_pitch = 500

pub fn place_border(edit cloth: Cloth, border: Border, outer: Rect, clearance: Length) -> Band {
  claim keeps(old cloth, cloth)
  claim if succeeds {
    result == Band { border, outer, clearance, fit: result.fit, first: (old cloth).pieces.size }
      and holds_band(cloth, result)
      and cloth.pieces.size == end_of(result)
  }

  // No larger scale would suit this band.
  claim if succeeds {
    every fit: Fit {
      if is_suited(Band { ..result, fit }) { fit.scale <= result.fit.scale }
    }
  }

  // However a design is drawn, no side has more repeats than could be traced.
  claim if succeeds {
    every edge: Edge {
      side = side_of(result, edge)
      side.repeats.count * least_pitch <= side.end - side.start
    }
  }

  sides = outer.inset(border.width).extent()
  if min(sides.width, sides.height) <= 0 {
    fail Misfit { message: "the quilt is too small to hold it" }
  }

  fit = fit_sides(border, sides.width, sides.height, border.width - 2 * clearance)
  if min(fit.horizontal.pitch(), fit.vertical.pitch()) < least_pitch {
    fail too_fine("\"{border.motif.name}\" and its gap", least_pitch)
  }

  proof repeats_are_few(fit.horizontal, sides.width)
  proof repeats_are_few(fit.vertical, sides.height)
  band = Band { border, outer, clearance, fit, first: cloth.pieces.size }
  place_side(edit cloth, band, :top)
  place_side(edit cloth, band, :bottom)
  place_side(edit cloth, band, :left)
  place_side(edit cloth, band, :right)
  if border.corner is some(corner) { place_corners(edit cloth, band, corner) }
  band
}

proof fn repeats_are_few(repeats: Repeats, side: Int) {
  require repeats.count >= 1, repeats.length + repeats.gap >= least_pitch
  require repeats.count * (repeats.length + repeats.gap) <= side
  claim repeats.count * least_pitch <= side
}

// Whole repeats at this scale fill all four sides, and fit across the band. An upright motif is
// stacked up the left and right sides, and any other lies along them.
pub spec fn suits(fit: Fit, border: Border, width: Int, height: Int, room: Int) -> Bool {
  motif = border.motif
  (across, down) = (fit.horizontal_size, fit.vertical_size)
  motif.scale.min <= fit.scale <= motif.scale.max
    and fills_side(fit.horizontal, border, motif.width, fit.scale, width)
    and across.width == fit.horizontal.length
    and is_scaled(across.height, motif.height, fit.scale)
    and across.height <= room
    and if motif.is_upright {
      fills_side(fit.vertical, border, motif.height, fit.scale, height)
        and down.height == fit.vertical.length
        and is_scaled(down.width, motif.width, fit.scale)
        and down.width <= room
    } else {
      fills_side(fit.vertical, border, motif.width, fit.scale, height)
        and down.width == fit.vertical.length
        and down.height == across.height
    }
}

// `drawn` is the motif's length along the side, before it's resized.
pub spec fn fills_side(
  repeats: Repeats,
  border: Border,
  drawn: Int,
  scale: Int,
  side: Int,
) -> Bool {
  repeats.count >= 1
    and is_stretched(repeats.length, drawn, scale, border.motif.stretch)
    and border.gap.least <= repeats.gap <= border.gap.most
    and 0 <= side - repeats.count * (repeats.length + repeats.gap) < repeats.count
}

fn fit_sides(border: Border, width: Length, height: Length, room: Int) -> Fit {
  claim if succeeds { suits(result, border, width, height, room) }

  // A border is refused only if nothing suits it, and otherwise takes the largest scale that does.
  claim every other: Fit {
    if suits(other, border, width, height, room) { succeeds and other.scale <= result.scale }
  }

  motif = border.motif
  (along, across) = vertical_lengths(motif)
  thickest = max(motif.height, across)
  largest = min(scale_within(thickest, room), motif.scale.max)
  if largest < motif.scale.min { fail too_wide(motif, thickest, room) }

  for scale in reverse motif.scale.min..largest + 1 {
    horizontal = fit_side(border, motif.width, scale, width) else continue
    vertical = fit_side(border, along, scale, height) else continue
    size = motif.size_at(scale)
    horizontal_size = Extent { ..size, width: horizontal.length }
    vertical_size = if motif.is_upright {
      Extent { ..size, height: vertical.length }
    } else {
      Extent { ..size, width: vertical.length }
    }

    fit = Fit { scale, horizontal, vertical, horizontal_size, vertical_size }
    prove motif.height * scale <= 100 * room
    prove across * scale <= 100 * room
    return fit
  }

  sides = "{in_mm(width)} and {in_mm(height)} mm"
  fail Misfit {
    message: "whole repeats of \"{motif.name}\" can't fill sides of {sides}. "
      + "Change the size, or widen the limits on its gap, stretch or scale",
  }
}

fn fit_side(border: Border, drawn: Size, scale: Percent, side: Length) -> Repeats? {
  claim if result is some(repeats) { fills_side(repeats, border, drawn, scale, side) }
  claim if result is none {
    every repeats: Repeats { not fills_side(repeats, border, drawn, scale, side) }
  }

  stretch = border.motif.stretch
  length = Leeway {
    least: (drawn * scale * stretch.min).ceil_div(10_000),
    ideal: scaled(drawn, scale),
    most: (drawn * scale * stretch.max).ceil_div(10_000),
  }

  fit_repeats(side, length, border.gap)
}

fn too_wide(motif: Motif, drawn: Size, room: Int) -> Misfit {
  needed = in_mm(scaled(drawn, motif.scale.min) - room)
  Misfit { message: "it has to be {needed} mm wider to hold \"{motif.name}\"" }
}

// Returns the motif's drawn lengths along and across the left and right sides, where an upright one
// is stacked.
fn vertical_lengths(motif: Motif) -> (Size, Size) {
  if motif.is_upright { (motif.height, motif.width) } else { (motif.width, motif.height) }
}

fn place_side(edit cloth: Cloth, band: Band, edge: Edge) {
  proved require is_suited(band) and cloth.pieces.size == first_of(band, edge)
  claim keeps(old cloth, cloth) and holds_side(cloth, band, edge)
  claim cloth.pieces.size == first_of(band, edge) + side_of(band, edge).repeats.count
  claim every other: Edge {
    if holds_side(old cloth, band, other) { holds_side(cloth, band, other) }
  } by {
    band_is_kept(old cloth, cloth, band)
  }

  (repeats, size) = if edge.is_level {
    (band.fit.horizontal, band.fit.horizontal_size)
  } else {
    (band.fit.vertical, band.fit.vertical_size)
  }

  proof suited_sizes_are_allowed(band)
  figure = Figure(band.border.motif, size, edge.turn)
  proof lines_fill_the_size(figure)
  number = cloth.add_figure(figure)
  spec figures = cloth.figures
  strip = edge.strip(band.outer, band.border.width)
  (from, to) = if edge.is_level { (strip.left, strip.right) } else { (strip.top, strip.bottom) }

  // The few micrometers that the repeats leave over are shared between the side's ends.
  first_start = from + (to - from - repeats.count * repeats.pitch()) / 2
  for i in 0..repeats.count {
    invariant keeps(old cloth, cloth) and cloth.figures == figures
    invariant cloth.pieces.size == first_of(band, edge) + i
    invariant every slot in 0..i { holds_repeat(cloth, band, edge, slot) }

    start = first_start + i * repeats.pitch()
    end = start + repeats.pitch()
    prove start == slot_start(side_of(band, edge), i)
      and end == slot_start(side_of(band, edge), i + 1)
    slot = if edge.is_level {
      Rect { ..strip, left: start, right: end }
    } else {
      Rect { ..strip, top: start, bottom: end }
    }

    spec before = cloth
    cloth.place_centered(number, slot)
    proof band_is_kept(before, cloth, band)
    prove holds_repeat(cloth, band, edge, i)
  }
}

proof fn suited_sizes_are_allowed(band: Band) {
  require is_suited(band)
  claim allows(band.border.motif, band.fit.horizontal_size)
  claim allows(band.border.motif, band.fit.vertical_size)
}

fn place_corners(edit cloth: Cloth, band: Band, motif: Motif) {
  proved require band.border.corner == motif and cloth.pieces.size == first_corner(band)
  claim keeps(old cloth, cloth)
  claim if succeeds {
    cloth.pieces.size == end_of(band) and every corner in 0..4 { holds_corner(cloth, band, corner) }
  }

  claim every edge: Edge {
    if holds_side(old cloth, band, edge) { holds_side(cloth, band, edge) }
  }

  width = band.border.width
  room = width - 2 * band.clearance
  largest = motif.scale_to_fit(Extent { width: room, height: room })
  if largest < motif.scale.min { fail too_wide(motif, max(motif.width, motif.height), room) }

  size = motif.size_at(motif.nearest_scale(largest))
  prove size.width <= room and size.height <= room
  for at, corner in Corner.all {
    invariant keeps(old cloth, cloth) and cloth.pieces.size == first_corner(band) + at
    invariant every done in 0..at { holds_corner(cloth, band, done) }

    figure = Figure(motif, size, corner.turn)
    proof lines_fill_the_size(figure)
    cloth.place_centered(
      cloth.add_figure(figure),
      corner.of(band.outer, Extent { width, height: width }),
    )
  }
}

// A border's motif is drawn for the top, and turned for the others.
pub table Edge | turn: Degrees | is_level: Bool {
  top          | 0             | true
  bottom       | 180           | true
  left         | 270           | false
  right        | 90            | false
}

// Returns the part of a band that runs along this edge, between two corner squares.
fn Edge.strip(self, outer: Rect, width: Length) -> Rect {
  inner = outer.inset(width)
  match self {
    :top => Rect { ..inner, top: outer.top, bottom: inner.top }
    :bottom => Rect { ..inner, top: inner.bottom, bottom: outer.bottom }
    :left => Rect { ..inner, left: outer.left, right: inner.left }
    :right => Rect { ..inner, left: inner.right, right: outer.right }
  }
}
