// Why mirrored corners are each other's images, once they're tucked into the field's corners.
part of field

// This is the figure and the place for that corner, counting clockwise from the top left.
spec fn is_corner(
  figure: Figure,
  at: Point,
  corners: Corners,
  size: Extent,
  corner: Int,
  field: Rect,
) -> Bool {
  is_inverted = corner >= 2 and not figure.motif.is_upright
  figure.motif == corners.feature.motif
    and figure.size == size
    and at.x == (if corner is 1 | 2 { field.right - figure.footprint.x.high } else { field.left })
    and at.y == (if corner >= 2 { field.bottom - figure.footprint.y.high } else { field.top })
    and if corners.is_mirrored {
      figure.turn == (if is_inverted { 180 } else { 0 })
        and figure.is_mirrored == ((corner is 1 | 2) != is_inverted)
    } else {
      not figure.is_mirrored
    }
}

proof fn placed_corners_face_each_other(
  cloth: Cloth,
  design: Design,
  corners: Corners,
  size: Extent,
  field: Rect,
) {
  spec first = cloth.pieces.size - 4

  require design.corners == corners, corners.is_mirrored, first >= 0
  require every corner in 0..4 {
    is_corner(
      figure_at(cloth, first + corner),
      cloth.pieces[first + corner].at,
      corners,
      size,
      corner,
      field,
    )
  }

  claim corners_face_each_other(cloth, design, cloth.pieces.size, field)

  prove every corner in 1..4 { is_image(cloth, first, corner, field) } by {
    mirroring_and_turning_flip(figure_at(cloth, first), figure_at(cloth, first + corner))
  }
}
