// Fits a whole design to a quilt, from the outside in.
import ./border_rules {
  band_is_kept, band_stays_within, end_of, holds_band, is_left_clear, opposite_sides_match,
  sides_match,
}
import ./borders { Band, place_border }
import ./cloth { Cloth }
import ./corner_rules { corners_face_each_other }
import ./design { Design }
import ./field { FieldFit, feature_count, holds_features, place_features }
import ./geometry { Extent, Rect }
import ./ground_rules { is_run, keeps_off, keeps_off_rails }
import ./misfit { Misfit }
import ./motif { Stroke }
import ./quilting { Rows, quilt_ground, runs_keep_off_rails }
import ./rails { rails_along }
import ./scatter {
  Scattered, are_among, are_spaced, is_filled, missing_names, names_the_missing, scatter_motifs,
}

pub data Layout {
  cloth: Cloth,
  rails: List<Stroke>,  // the lines along the borders' edges, in the quilt's coordinates
  bands: List<Band>,    // one for each border
  field: FieldFit,
  scattered: List<Scattered>,
  left_out: List<Text>,  // the scatter's motifs that have no place
  rows: Rows?,           // of the ground
  runs: List<Stroke>,    // the stretches of those rows that are stitched
}

// These are the design's borders. The first is just inside the margin, and each of the others is
// just inside the one before it. No piece comes between two bands' pieces.
spec fn are_nested(bands: [Band], design: Design, bounds: Rect) -> Bool {
  bands.size <= design.borders.size and every at, band in bands {
    band.border == design.borders[at]
      and band.clearance == design.clearance
      and if at == 0 {
        band.first == 0 and is_inset(band.outer, bounds, design.margin)
      } else {
        band.first == end_of(bands[at - 1])
          and is_inset(band.outer, bands[at - 1].outer, bands[at - 1].border.width)
      }
  }
}

spec fn is_inset(inner: Rect, outer: Rect, by: Int) -> Bool {
  inner.left == outer.left + by
    and inner.top == outer.top + by
    and inner.right == outer.right - by
    and inner.bottom == outer.bottom - by
}

spec fn surrounds(band: Band, area: Rect) -> Bool {
  (outer, width) = (band.outer, band.border.width)
  outer.left + width <= area.left
    and outer.top + width <= area.top
    and area.right <= outer.right - width
    and area.bottom <= outer.bottom - width
}

spec fn end_of_all(bands: [Band]) -> Size {
  if bands.is_empty() { 0 } else { end_of(bands[bands.size - 1]) }
}

// The pieces from `first` on are the design's center and corners, and then just its scatter.
spec fn holds_field(cloth: Cloth, design: Design, first: Size) -> Bool {
  rest = first + feature_count(design)
  holds_features(cloth, design, first)
    and if design.scatter is some(scatter) {
      are_among(cloth, rest, scatter.motifs) and are_spaced(cloth, rest, scatter.spacing)
    } else {
      cloth.pieces.size == rest
    }
}

// It's what the last border surrounds, or else the margin.
spec fn is_field(field: Rect, layout: Layout, design: Design) -> Bool {
  if layout.bands.last() is some(band) {
    is_inset(field, band.outer, band.border.width)
  } else {
    is_inset(field, layout.cloth.bounds, design.margin)
  }
}

spec fn holds_ground(layout: Layout, design: Design) -> Bool {
  ground = design.ground else return layout.runs.is_empty()
  cloth = layout.cloth
  every run in layout.runs {
    keeps_off_rails(run, layout.rails, ground.gap)
      and every piece in cloth.pieces {
        keeps_off(run, piece, cloth.figures[piece.figure], ground.gap)
      }
      and every field: Rect {
        if is_field(field, layout, design) { is_run(run, ground, field) }
      }
  }
}

pub fn lay_out(design: Design, size: Extent) -> Layout {
  claim if succeeds {
    result.cloth.bounds == Rect { left: 0, top: 0, right: size.width, bottom: size.height }
      and result.bands.size == design.borders.size
      and are_nested(result.bands, design, result.cloth.bounds)
  }

  // Every border holds a whole number of motifs and nothing else, and its opposite sides match.
  claim if succeeds {
    every band in result.bands {
      holds_band(result.cloth, band)
        and is_left_clear(result.cloth, band)
        and sides_match(result.cloth, band)
    }
  }

  // Nothing else is on the quilt but the design's field, whose scatter keeps its spacing.
  claim if succeeds { holds_field(result.cloth, design, end_of_all(result.bands)) }

  // Mirrored corners face each other across the field, at the clearance from its edges.
  claim if succeeds {
    end = end_of_all(result.bands) + feature_count(design)
    every field: Rect, open: Rect {
      if is_field(field, result, design) and is_inset(open, field, design.clearance) {
        corners_face_each_other(result.cloth, design, end, open)
      }
    }
  }

  // Each of the scatter's motifs is scattered, or else is listed as left out.
  claim if succeeds and design.scatter is some(scatter) {
    first = end_of_all(result.bands) + feature_count(design)
    names_the_missing(result.left_out, result.cloth, first, scatter.motifs)
  }

  // The scatter leaves no cloth bare.
  claim if succeeds and design.scatter is some(scatter) {
    every field: Rect, open: Rect {
      if is_field(field, result, design) and is_inset(open, field, design.clearance) {
        is_filled(result.cloth, scatter, open)
      }
    }
  }

  // The runs are in the field. None is inside a motif, or nearer than the gap to a motif or a rail.
  claim if succeeds { holds_ground(result, design) }

  var cloth = Cloth(size), bands = List<Band>()
  var outer = cloth.bounds.inset(design.margin)
  if min(size.width, size.height) <= 2 * design.margin {
    fail Misfit { message: "the margin takes up the whole quilt" }
  }

  for at, border in design.borders {
    invariant bands.size == at and are_nested(bands, design, cloth.bounds)
    invariant if at == 0 {
      cloth.pieces.size == 0 and is_inset(outer, cloth.bounds, design.margin)
    } else {
      cloth.pieces.size == end_of(bands[at - 1])
        and is_inset(outer, bands[at - 1].outer, bands[at - 1].border.width)
    }

    invariant every band in bands { holds_band(cloth, band) and is_left_clear(cloth, band) }
    invariant every band in bands { surrounds(band, outer) }

    spec before = cloth
    band = place_border(edit cloth, border, outer, design.clearance) catch e {
      fail Misfit { message: "border {at + 1}: {e.message}" }
    }

    prove every earlier in bands { holds_band(cloth, earlier) } by {
      band_is_kept(before, cloth, earlier)
    }

    proof band_stays_within(cloth, band)
    bands.push(band)
    outer = outer.inset(border.width)
  }

  spec bordered = cloth
  open = outer.inset(design.clearance)
  field = place_features(edit cloth, design, open)
  var scattered = List<Scattered>(), left_out = List<Text>()
  if design.scatter is some(scatter) {
    first = cloth.pieces.size
    scattered = scatter_motifs(edit cloth, scatter, open)
    left_out = missing_names(cloth, first, scatter.motifs)
  }

  // Filling the field disturbs no border.
  prove every band in bands { holds_band(cloth, band) } by { band_is_kept(bordered, cloth, band) }
  prove every band in bands { sides_match(cloth, band) } by { opposite_sides_match(cloth, band) }

  rails = rails_along(bands.map(band => band.outer) + [outer], design.borders)

  // The ground comes last, and goes around what's there.
  var rows: Rows? = none, runs = List<Stroke>()
  if design.ground is some(ground) {
    (rows, runs) = quilt_ground(cloth, ground, outer)
    prove every run in runs { keeps_off_rails(run, rails, ground.gap) } by {
      runs_keep_off_rails(run, rails, ground, outer)
    }
  }

  layout = Layout { cloth, rails, bands, field, scattered, left_out, rows, runs }

  // The area that the claims speak of is the one that was filled.
  prove every inside: Rect, area: Rect {
    if is_field(inside, layout, design) and is_inset(area, inside, design.clearance) {
      area == open
    }
  }

  layout
}
