// Places the center motif and the four corner motifs in the field that the borders enclose.
part proofs/field

import ./cloth { Cloth, are_within, figure_at, keeps, motif_at }
import ./corner { Corner }
import ./corner_rules { corners_face_each_other, is_image }
import ./design { Corners, Design, Feature }
import ./footprint { Footprint }
import ./geometry { Extent, Point, Rect }
import ./misfit { Misfit }
import ./motif { Figure, Percent, allows, mirroring_and_turning_flip }

// The scales that were chosen.
pub data FieldFit { center: Percent?, corners: Percent? }

data Proposal { figure: Figure, box: Rect }

pub spec fn feature_count(design: Design) -> Size {
  (if design.center is none { 0 } else { 1 }) + (if design.corners is none { 0 } else { 4 })
}

// The design's center comes at `first`, and then its four corners. None is mirrored unless the
// design says so.
pub spec fn holds_features(cloth: Cloth, design: Design, first: Size) -> Bool {
  end = first + feature_count(design)
  end <= cloth.pieces.size
    and (if design.center is some(center) {
      motif_at(cloth, first) == center.motif and not figure_at(cloth, first).is_mirrored
    })
    and if design.corners is some(corners) {
      every i in end - 4..end {
        motif_at(cloth, i) == corners.feature.motif
          and (corners.is_mirrored or not figure_at(cloth, i).is_mirrored)
      }
    }
}

// Starts with the shares that the designer asked for. If the motifs then crowd each other or the
// field, they shrink together, each as far as its own limit.
pub fn place_features(edit cloth: Cloth, design: Design, field: Rect) -> FieldFit {
  spec first = (old cloth).pieces.size
  claim keeps(old cloth, cloth) and are_within(cloth, first, field)
  claim if succeeds {
    cloth.pieces.size == first + feature_count(design) and holds_features(cloth, design, first)
  }

  claim if succeeds {
    corners_face_each_other(cloth, design, cloth.pieces.size, field)
  }

  for percent in reverse 0..=100 {
    var proposals = List<Proposal>()
    if design.center is some(center) {
      figure = Figure(center.motif, shrunk_size(center, field, percent), 0)
      proposals.push(Proposal { box: field.centered(figure.extent()), figure })
    }

    if design.corners is some(corners) {
      proposals.append(
        propose_corners(corners, shrunk_size(corners.feature, field, percent), field)
      )
    }

    if not have_room(proposals, field, design.clearance) { continue }
    prove every proposal in proposals { proposal.box.extent() == proposal.figure.extent() }
    for at, proposal in proposals {
      invariant cloth.pieces.size == first + at
      invariant every i in 0..at {
        figure_at(cloth, first + i) == proposals[i].figure
          and cloth.pieces[first + i].at == proposals[i].box.top_left()
      }

      cloth.place_centered(cloth.add_figure(proposal.figure), proposal.box)
    }

    if design.corners is some(corners) and corners.is_mirrored {
      proof placed_corners_face_each_other(
        cloth,
        design,
        corners,
        shrunk_size(corners.feature, field, percent),
        field,
      )
    }

    return FieldFit {
      center: design.center.map(center => shrunk_scale(center, field, percent)),
      corners: design.corners.map(corners => shrunk_scale(corners.feature, field, percent)),
    }
  }

  fail Misfit { message: "the field is too small for the center and corners at their least scale" }
}

fn shrunk_scale(feature: Feature, field: Rect, percent: Int) -> Percent {
  side = min(field.extent().width, field.extent().height) * feature.share / 100
  motif = feature.motif
  wanted = motif.nearest_scale(motif.scale_to_fit(Extent { width: side, height: side }))
  motif.nearest_scale(wanted * percent / 100)
}

fn shrunk_size(feature: Feature, field: Rect, percent: Int) -> Extent {
  claim allows(feature.motif, result)

  feature.motif.size_at(shrunk_scale(feature, field, percent))
}

fn propose_corners(corners: Corners, size: Extent, field: Rect) -> List<Proposal> {
  proved require allows(corners.feature.motif, size)
  claim result.size == 4 and every corner, proposal in result {
    proposal.box.extent() == proposal.figure.extent()
      and is_corner(proposal.figure, proposal.box.top_left(), corners, size, corner, field)
  }

  Corner.all.map(corner => {
    figure = corner_figure(corners, size, corner)
    Proposal { box: corner.of(field, figure.extent()), figure }
  })
}

fn corner_figure(corners: Corners, size: Extent, corner: Corner) -> Figure {
  proved require allows(corners.feature.motif, size)

  motif = corners.feature.motif
  if not corners.is_mirrored { return Figure(motif, size, corner.turn) }

  // An upright motif is only flipped left to right, so that it never stands on its head.
  if corner.is_top or motif.is_upright {
    Figure(motif, size, 0, is_mirrored: not corner.is_left)
  } else {
    // To mirror a motif and turn it half around is to flip it top to bottom.
    Figure(motif, size, 180, is_mirrored: corner.is_left)
  }
}

fn have_room(proposals: [Proposal], field: Rect, clearance: Size) -> Bool {
  claim if result {
    every proposal in proposals { field.encloses(proposal.box) }
  }

  for at, proposal in proposals {
    if not field.encloses(proposal.box) { return false }
    reach = proposal.footprint().grown(clearance)
    if proposals[..at].any(other => reach.overlaps(other.footprint())) { return false }
  }

  true
}

fn Proposal.footprint(self) -> Footprint { @figure.footprint.moved(@box.top_left()) }
