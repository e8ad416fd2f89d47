// Why a search that finds no place has missed none.
part of room

proof fn step_crosses(straight: Int, slanting: Int, distance: Int, long: Int, short: Int) {
  require long >= 2 * straight, long + short >= 2 * slanting
  claim if long * long + short * short < 4 * distance * distance {
    can_cross(straight, slanting, distance)
  }
}

proof fn parts_have_no_place(
  newcomer: Newcomer,
  first: Rect,
  second: Rect,
  places: Rect,
  near: [Footprint],
  others: [Footprint],
) {
  require are_parts(first, second, places), every other in near { others.has(other) }
  claim if has_no_place(newcomer, first, near) and has_no_place(newcomer, second, near) {
    has_no_place(newcomer, places, others)
  }
}
