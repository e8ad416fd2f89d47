// Finds a place for a motif among others. It divides the places until each part is too near to a
// single one of them, so it misses none, even one that fits to the micrometer.
part proofs/room

import ./footprint { Footprint, Span, apart_by, can_cross, nearer_than }
import ./geometry { Point, Rect }

// How far a motif has to be from each of the others.
pub type Gap =
  | strip(Size)   // a level, upright or slanting strip of this width has to run between them
  | direct(Size)  // the shortest way between them has to be this long

// The motif that needs a place, as it lies at the origin.
pub data Newcomer { shape: Footprint, gap: Gap }

pub spec fn is_too_near(a: Footprint, b: Footprint, gap: Gap) -> Bool {
  match gap {
    :strip(width) => not apart_by(a, b, width)
    :direct(distance) => nearer_than(a, b, distance)
  }
}

pub spec fn has_no_place(newcomer: Newcomer, places: Rect, others: [Footprint]) -> Bool {
  every x in places.left..=places.right, y in places.top..=places.bottom {
    any other in others {
      is_too_near(newcomer.shape.moved(Point { x, y }), other, newcomer.gap)
    }
  }
}

// Returns the places for the top left of the motif's box that keep it in the area. Such a Rect
// includes its edges, and is inside out if there's no place.
pub fn Newcomer.places_in(self, area: Rect) -> Rect {
  Rect { ..area, right: area.right - @shape.x.high, bottom: area.bottom - @shape.y.high }
}

// Returns one of the places that's clear of all the others, and is toward `wish`.
pub fn Newcomer.find_place(self, places: Rect, others: [Footprint], wish: Point) -> Point? {
  // No place is missed.
  claim if result is none { has_no_place(self, places, others) }

  if places.left > places.right or places.top > places.bottom { return none }
  if others.any(other => @is_blocked(places, other)) { return none }

  near = @near(places, others)
  nearest = Point {
    x: wish.x.clamp(places.left, places.right),
    y: wish.y.clamp(places.top, places.bottom),
  }

  if not near.any(other => @is_blocked(nearest.box(), other)) { return nearest }

  (first, second) = @divide(places, near)
  proof parts_have_no_place(self, first, second, places, near, others)
  if first.encloses(nearest.box()) {
    @find_place(first, near, wish) else @find_place(second, near, wish)
  } else {
    @find_place(second, near, wish) else @find_place(first, near, wish)
  }
}

// Leaves out those that are far from all of the places.
pub fn Newcomer.near(self, places: Rect, others: [Footprint]) -> List<Footprint> {
  claim every other in result { others.has(other) }

  // A gap is narrowest at the opposite edge from where it's widest.
  inside_out = Rect {
    left: places.right,
    top: places.bottom,
    right: places.left,
    bottom: places.top,
  }

  others.filter(other => @is_blocked(inside_out, other))
}

// The other motif is too near to every one of the places, since even the widest gaps are too
// narrow.
fn Newcomer.is_blocked(self, places: Rect, other: Footprint) -> Bool {
  claim if result {
    every x in places.left..=places.right, y in places.top..=places.bottom {
      is_too_near(@shape.moved(Point { x, y }), other, @gap)
    }
  }

  Rect { left, top, right, bottom } = places
  straight = max(widest(@shape.x, left, right, other.x), widest(@shape.y, top, bottom, other.y))
  if straight >= @gap.length() { return false }
  slanting = max(
    widest(@shape.sum, left + top, right + bottom, other.sum),
    widest(@shape.difference, left - bottom, right - top, other.difference),
  )

  match @gap {
    :strip(width) => 1000 * slanting < 1415 * width
    :direct(distance) => has_shorter_step(straight, slanting, distance)
  }
}

// Returns the widest gap between two spans, as the first is moved by anything from `low` to `high`.
fn widest(span: Span, low: Int, high: Int, other: Span) -> Int {
  max(other.low - span.high - low, span.low + high - other.high)
}

// The shortest step is as near to 45 degrees as the straight strip allows.
fn has_shorter_step(straight: Int, slanting: Int, distance: Size) -> Bool {
  claim if result { can_cross(straight, slanting, distance) }

  long = max(0, max(2 * straight, slanting))
  short = max(0, 2 * slanting - long)
  proof step_crosses(straight, slanting, distance, long, short)
  long * long + short * short < 4 * distance * distance
}

fn Gap.length(self) -> Size {
  match self {
    :strip(length) | :direct(length) => length
  }
}

// Cuts where the motif in the middle stops being in the way, if it can. Halving alone would take a
// step for each micrometer of a channel that's just too narrow.
fn Newcomer.divide(self, places: Rect, others: [Footprint]) -> (Rect, Rect) {
  claim are_parts(result.0, result.1, places)

  Rect { left, top, right, bottom } = places
  middle = places.middle()
  other = others.first_where(each => @is_blocked(middle.box(), each)) else return halves(places)
  reach = Rect {
    left: other.x.low - @shape.x.high,
    top: other.y.low - @shape.y.high,
    right: other.x.high - @shape.x.low,
    bottom: other.y.high - @shape.y.low,
  }.inset(1 - @gap.length())

  (before, above) = (reach.left - left, reach.top - top)
  (after, below) = (right - reach.right, bottom - reach.bottom)
  most = max(max(before, after), max(above, below))
  if most <= 0 { return halves(places) }
  if most == before { return cut_down(places, reach.left - 1) }
  if most == after { return cut_down(places, reach.right) }
  cut_across(places, if most == above { reach.top - 1 } else { reach.bottom })
}

// Each place is in one of the two.
pub spec fn are_parts(first: Rect, second: Rect, places: Rect) -> Bool {
  first.top_left() == places.top_left()
    and second.bottom_right() == places.bottom_right()
    and ((first.bottom == places.bottom
        and second.top == places.top
        and second.left == first.right + 1)
      or (first.right == places.right
        and second.left == places.left
        and second.top == first.bottom + 1))
}

pub fn halves(places: Rect) -> (Rect, Rect) {
  claim are_parts(result.0, result.1, places)

  size = places.extent()
  if size.width > size.height {
    cut_down(places, places.left + size.width / 2)
  } else {
    cut_across(places, places.top + size.height / 2)
  }
}

fn cut_down(places: Rect, x: Int) -> (Rect, Rect) {
  (Rect { ..places, right: x }, Rect { ..places, left: x + 1 })
}

fn cut_across(places: Rect, y: Int) -> (Rect, Rect) {
  (Rect { ..places, bottom: y }, Rect { ..places, top: y + 1 })
}
