// Fits a whole design to a quilt, from the outside in.
import ./borders { Band, Misfit, place_border }
import ./cloth { Cloth }
import ./design { Design }
import ./field { FieldFit, place_features }
import ./geometry { Extent, Point, Rect }
import ./motif { Stroke }
import ./scatter { Scattered, scatter_motifs }

pub data Layout {
  cloth: Cloth,
  rails: List<Stroke>,  // the lines along the borders' edges, in the quilt's coordinates
  bands: List<Band>,    // one for each border
  field: FieldFit,
  scattered: List<Scattered>,
}

pub fn lay_out(design: Design, size: Extent) -> Layout {
  var cloth = Cloth(size), rails = List<Stroke>(), bands = List<Band>()
  var outer = cloth.bounds.inset(design.margin)
  if min(size.width, size.height) <= 2 * design.margin {
    fail Misfit { message: "the margin takes up the whole quilt" }
  }

  for at, border in design.borders {
    band = place_border(edit cloth, border, outer, design.clearance) catch e {
      fail Misfit { message: "border {at + 1}: {e.message}" }
    }

    bands.push(band)
    inner = outer.inset(border.width)
    if border.rail is some(thread) {
      // Where two railed borders meet, the line between them is stitched only once.
      if at == 0 or design.borders[at - 1].rail is none { rails.push(rail(outer, thread)) }
      rails.push(rail(inner, thread))
    }

    outer = inner
  }

  ground = outer.inset(design.clearance)
  field = place_features(edit cloth, design, ground)
  var scattered = List<Scattered>()
  if design.scatter is some(scatter) { scattered = scatter_motifs(edit cloth, scatter, ground) }
  Layout { cloth, rails, bands, field, scattered }
}

fn rail(edge: Rect, thread: Size) -> Stroke {
  Rect { left, top, right, bottom } = edge
  corners = [(left, top), (right, top), (right, bottom), (left, bottom), (left, top)]
  Stroke { thread, points: corners.map(((x, y)) => Point { x, y }) }
}
