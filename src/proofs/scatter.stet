// The terms in which each step of a sowing says what it has done.
part of scatter

// Pieces have only been added, and not past the area's capacity.
spec fn goes_on(before: Sowing, after: Sowing) -> Bool {
  after.start == before.start
    and after.spacing == before.spacing
    and after.area == before.area
    and are_same_but_for_counts(before.kinds, after.kinds)
    and keeps(before.cloth, after.cloth)
    and (after.cloth.pieces.size == before.cloth.pieces.size
      or after.cloth.pieces.size - after.start.pieces.size <= capacity(after.area))
}

spec fn are_same_but_for_counts(before: [Kind], after: [Kind]) -> Bool {
  after.size == before.size and every at in 0..after.size {
    after[at].motif == before[at].motif and after[at].figures == before[at].figures
  }
}

// There's a kind for each of the motifs, in their order.
spec fn are_kinds_of(kinds: [Kind], motifs: [Motif]) -> Bool {
  kinds.size == motifs.size and every at in 0..kinds.size { kinds[at].motif == motifs[at] }
}

// Each piece from `first` on is one of these kinds, and isn't mirrored.
spec fn are_of_kinds(cloth: Cloth, first: Size, kinds: [Kind]) -> Bool {
  every i in first..cloth.pieces.size {
    not figure_at(cloth, i).is_mirrored
      and any at in 0..kinds.size { kinds[at].motif == motif_at(cloth, i) }
  }
}

spec fn are_on(footprints: [Footprint], cloth: Cloth) -> Bool {
  every footprint in footprints {
    any piece in cloth.pieces { piece.footprint == footprint }
  }
}

// Some piece is too near to each of the places.
spec fn is_shut_out(newcomer: Newcomer, places: Rect, cloth: Cloth) -> Bool {
  every x in places.left..=places.right, y in places.top..=places.bottom {
    any piece in cloth.pieces {
      room.is_too_near(newcomer.shape.moved(Point { x, y }), piece.footprint, newcomer.gap)
    }
  }
}

spec fn has_no_room_for(sowing: Sowing, kind: Size) -> Bool {
  figure = sowing.start.figures[sowing.kinds[kind].figures[0]]
  has_no_room(sowing.cloth, figure, sowing.area, sowing.spacing * 3 / 2 + mm)
}
