// Lays out one border: a square at each corner, and a run of whole motifs along each side between
// them. Motifs turn with the border, so that their tops face outward.
import ./cloth { Cloth }
import ./design { Border }
import ./geometry { Extent, Length, Point, Rect, in_mm }
import ./motif { Figure, Motif, Percent, allows, stretch_is_allowed }
import ./rotation { Degrees }
import ./spacing { Leeway, Run, fills, fit_run }

// Opposite sides share one run, and all four share one scale. The sizes are the motif's own, before
// it's turned.
pub data Fit {
  scale: Percent,
  horizontal: Run,
  vertical: Run,
  horizontal_size: Extent,
  vertical_size: Extent,
}

// Why a design can't be made at this size.
pub data Misfit { message: Text }

// Places the border's motifs in the band that's just inside `outer`.
pub fn place_border(edit cloth: Cloth, border: Border, outer: Rect, clearance: Length) -> Fit {
  sides = outer.inset(border.width).extent()
  if min(sides.width, sides.height) <= 0 {
    fail Misfit { message: "the quilt is too small to hold it" }
  }

  room = border.width - 2 * clearance
  fit = fit_sides(border, sides.width, sides.height, room)
  place_horizontal(edit cloth, border, outer, fit)
  place_vertical(edit cloth, border, outer, fit)
  if border.corner is some(corner) { place_corners(edit cloth, corner, outer, border.width, room) }
  fit
}

// Whole repeats at this scale fill all four sides, and fit across the band. An upright motif is
// stacked up the left and right sides, and any other lies along them.
pub spec fn suits(fit: Fit, border: Border, width: Int, height: Int, room: Int) -> Bool {
  motif = border.motif
  (wide, tall) = (motif.width_step * fit.scale, motif.height_step * fit.scale)
  (across, down) = (fit.horizontal_size, fit.vertical_size)
  motif.scale.min <= fit.scale <= motif.scale.max
    and fills_side(fit.horizontal, border, wide, width)
    and across.width == fit.horizontal.length
    and across.height == tall
    and tall <= room
    and if motif.is_upright {
      fills_side(fit.vertical, border, tall, height)
        and down.height == fit.vertical.length
        and down.width == wide
        and wide <= room
    } else {
      fills_side(fit.vertical, border, wide, height)
        and down.width == fit.vertical.length
        and down.height == tall
    }
}

// `unstretched` is the motif's length along the side, at the border's scale.
pub spec fn fills_side(run: Run, border: Border, unstretched: Int, side: Int) -> Bool {
  stretch = border.motif.stretch
  run.count >= 1
    and unstretched * stretch.min <= 100 * run.length <= unstretched * stretch.max
    and border.gap.least <= run.gap <= border.gap.most
    and 0 <= side - run.count * (run.length + run.gap) < run.count
}

fn fit_sides(border: Border, width: Length, height: Length, room: Int) -> Fit {
  claim if succeeds {
    suits(result, border, width, height, room)
      and allows(border.motif, result.horizontal_size)
      and allows(border.motif, result.vertical_size)
  }

  // A border is refused only if nothing suits it, and otherwise takes the largest scale that does.
  claim every other: Fit {
    if suits(other, border, width, height, room) { succeeds and other.scale <= result.scale }
  }

  motif = border.motif
  (along_step, across_step) = vertical_steps(motif)
  thickest_step = max(motif.height_step, across_step)
  largest = min(room / thickest_step, motif.scale.max)
  if largest < motif.scale.min { fail too_wide(motif, thickest_step, room) }

  for scale in reverse motif.scale.min..largest + 1 {
    invariant every other: Fit {
      if suits(other, border, width, height, room) { other.scale < scale }
    }

    horizontal = fit_side(border, motif.width_step * scale, width) else continue
    vertical = fit_side(border, along_step * scale, height) else continue
    proof stretch_is_allowed(motif, scale, horizontal.length, motif.width_step, motif.height_step)
    proof stretch_is_allowed(motif, scale, vertical.length, along_step, across_step)
    size = motif.size_at(scale)
    horizontal_size = Extent { ..size, width: horizontal.length }
    vertical_size = if motif.is_upright {
      Extent { ..size, height: vertical.length }
    } else {
      Extent { ..size, width: vertical.length }
    }

    fit = Fit { scale, horizontal, vertical, horizontal_size, vertical_size }
    prove scale * thickest_step <= room
    prove motif.height_step * scale <= room
    prove across_step * scale <= room
    prove suits(fit, border, width, height, room)
    prove allows(motif, horizontal_size)
    prove allows(motif, vertical_size)
    return fit
  }

  sides = "{in_mm(width)} and {in_mm(height)} mm"
  fail Misfit {
    message: "whole repeats of \"{motif.name}\" can't fill sides of {sides}. "
      + "Change the size, or widen the limits on its gap, stretch or scale",
  }
}

fn fit_side(border: Border, unstretched: Size, side: Length) -> Run? {
  claim if result is some(run) { fills_side(run, border, unstretched, side) }
  claim if result is none {
    every run: Run { not fills_side(run, border, unstretched, side) }
  }

  // Both ends are rounded inward.
  stretch = border.motif.stretch
  length = Leeway {
    least: (unstretched * stretch.min).ceil_div(100),
    ideal: unstretched,
    most: unstretched * stretch.max / 100,
  }

  prove every run: Run {
    fills_side(run, border, unstretched, side) == fills(run, side, length, border.gap)
  }

  fit_run(side, length, border.gap)
}

fn too_wide(motif: Motif, across_step: Int, room: Int) -> Misfit {
  needed = in_mm(across_step * motif.scale.min - room)
  Misfit { message: "it has to be {needed} mm wider to hold \"{motif.name}\"" }
}

// Returns the motif's steps along and across the left and right sides, where an upright one is
// stacked.
fn vertical_steps(motif: Motif) -> (Int, Int) {
  if motif.is_upright {
    (motif.height_step, motif.width_step)
  } else {
    (motif.width_step, motif.height_step)
  }
}

fn place_horizontal(edit cloth: Cloth, border: Border, outer: Rect, fit: Fit) {
  proved require allows(border.motif, fit.horizontal_size)

  inner = outer.inset(border.width)
  for (turn, top) in [(0, outer.top), (180, inner.bottom)] {
    figure = cloth.add_figure(Figure(border.motif, fit.horizontal_size, turn))
    slot = Extent { width: fit.horizontal.pitch(), height: border.width }
    for x in slot_starts(fit.horizontal, inner.left, inner.right) {
      cloth.place_centered(figure, Rect.at(Point { x, y: top }, slot))
    }
  }
}

fn place_vertical(edit cloth: Cloth, border: Border, outer: Rect, fit: Fit) {
  proved require allows(border.motif, fit.vertical_size)

  inner = outer.inset(border.width)
  for (turn, left) in [(270, outer.left), (90, inner.right)] {
    figure = cloth.add_figure(Figure(border.motif, fit.vertical_size, turn))
    slot = Extent { width: border.width, height: fit.vertical.pitch() }
    for y in slot_starts(fit.vertical, inner.top, inner.bottom) {
      cloth.place_centered(figure, Rect.at(Point { x: left, y }, slot))
    }
  }
}

// The few micrometers that the run leaves over are shared between its ends.
fn slot_starts(run: Run, from: Int, to: Int) -> List<Int> {
  first = from + (to - from - run.count * run.pitch()) / 2
  List.filled_by(run.count, i => first + i * run.pitch())
}

fn place_corners(edit cloth: Cloth, motif: Motif, outer: Rect, width: Length, room: Int) {
  largest = motif.scale_to_fit(Extent { width: room, height: room })
  if largest < motif.scale.min {
    fail too_wide(motif, max(motif.width_step, motif.height_step), room)
  }

  for corner in Corner.all {
    figure =
      cloth.add_figure(Figure(motif, motif.size_at(motif.nearest_scale(largest)), corner.turn))
    cloth.place_centered(figure, corner.of(outer, Extent { width, height: width }))
  }
}

// A corner motif is drawn for the top left, and turned for the others.
pub table Corner | turn: Degrees | is_left: Bool | is_top: Bool {
  top_left       | 0             | true          | true
  top_right      | 90            | false         | true
  bottom_right   | 180           | false         | false
  bottom_left    | 270           | true          | false
}

// Returns a box of this size that's tucked into this corner of `outer`.
pub fn Corner.of(self, outer: Rect, size: Extent) -> Rect {
  x = if @is_left { outer.left } else { outer.right - size.width }
  y = if @is_top { outer.top } else { outer.bottom - size.height }
  Rect.at(Point { x, y }, size)
}
