// The terms in which each step of a sowing says what it has done.
part of scatter

// Pieces have only been added, and not past the ground's capacity.
spec fn goes_on(before: Sowing, after: Sowing) -> Bool {
  after.bare == before.bare
    and after.scatter == before.scatter
    and after.ground == before.ground
    and after.kinds == before.kinds
    and keeps(before.cloth, after.cloth)
    and (after.cloth.pieces.size == before.cloth.pieces.size
      or after.cloth.pieces.size - after.bare.pieces.size <= capacity(after.ground))
}

spec fn are_on(footprints: [Footprint], cloth: Cloth) -> Bool {
  every footprint in footprints {
    any piece in cloth.pieces { piece.footprint == footprint }
  }
}

// Some piece is too near to each of the places.
spec fn is_shut_out(newcomer: Newcomer, places: Rect, cloth: Cloth) -> Bool {
  every x in places.left..=places.right, y in places.top..=places.bottom {
    any piece in cloth.pieces {
      room.is_too_near(newcomer.shape.moved(Point { x, y }), piece.footprint, newcomer.gap)
    }
  }
}

spec fn is_filled_with(sowing: Sowing, kind: Size) -> Bool {
  figure = sowing.bare.figures[sowing.kinds[kind].figures[0]]
  has_no_room(sowing.cloth, figure, sowing.ground, sowing.scatter.spacing * 3 / 2 + mm)
}
