// The ground that a motif takes up: the smallest octagon around it whose sides are level, upright
// or at 45 degrees. It hugs a round or a slanting motif much more closely than a box does.
import ./geometry { Point, Rect, is_around }

pub data Span { low: Int, high: Int } where low <= high

// The ranges of x, y, x + y and x - y.
pub data Footprint { x: Span, y: Span, sum: Span, difference: Span }

pub spec fn covers(footprint: Footprint, point: Point) -> Bool {
  footprint.x.low <= point.x <= footprint.x.high
    and footprint.y.low <= point.y <= footprint.y.high
    and footprint.sum.low <= point.x + point.y <= footprint.sum.high
    and footprint.difference.low <= point.x - point.y <= footprint.difference.high
}

// A straight line runs between the two, though both may touch it.
pub spec fn apart(a: Footprint, b: Footprint) -> Bool {
  a.x.high <= b.x.low
    or b.x.high <= a.x.low
    or a.y.high <= b.y.low
    or b.y.high <= a.y.low
    or a.sum.high <= b.sum.low
    or b.sum.high <= a.sum.low
    or a.difference.high <= b.difference.low
    or b.difference.high <= a.difference.low
}

// What `apart` is for: no point of one footprint is in the other, except on its very edge.
pub proof fn apart_never_intrudes(a: Footprint, b: Footprint, point: Point) {
  require apart(a, b), covers(a, point), covers(b, point)
  claim point.x == b.x.low
    or point.x == b.x.high
    or point.y == b.y.low
    or point.y == b.y.high
    or point.x + point.y == b.sum.low
    or point.x + point.y == b.sum.high
    or point.x - point.y == b.difference.low
    or point.x - point.y == b.difference.high
}

// A strip that's at least `distance` wide runs between the two. 1.415 is just over the square root
// of 2.
pub spec fn apart_by(a: Footprint, b: Footprint, distance: Int) -> Bool {
  gap(a.x, b.x) >= distance
    or gap(a.y, b.y) >= distance
    or 1000 * gap(a.sum, b.sum) >= 1415 * distance
    or 1000 * gap(a.difference, b.difference) >= 1415 * distance
}

// The shortest way from one to the other, in any direction, is under `distance`. It has to cross
// the widest level or upright strip between them, and the widest slanting one.
pub spec fn nearer_than(a: Footprint, b: Footprint, distance: Int) -> Bool {
  can_cross(
    max(gap(a.x, b.x), gap(a.y, b.y)),
    max(gap(a.sum, b.sum), gap(a.difference, b.difference)),
    distance,
  )
}

// Some step that's shorter than `distance` crosses both strips. Its two legs are in half
// micrometers.
pub spec fn can_cross(straight: Int, slanting: Int, distance: Int) -> Bool {
  any long: Int, short: Int {
    long >= 2 * straight
      and long + short >= 2 * slanting
      and long * long + short * short < 4 * distance * distance
  }
}

spec fn gap(a: Span, b: Span) -> Int { max(b.low - a.high, a.low - b.high) }

// What `apart_by` is for: no point of one footprint is nearer than that to a point of the other.
pub proof fn apart_by_keeps_distance(
  a: Footprint,
  b: Footprint,
  distance: Size,
  p: Point,
  q: Point,
) {
  require apart_by(a, b, distance), covers(a, p), covers(b, q)
  claim (p.x - q.x) * (p.x - q.x) + (p.y - q.y) * (p.y - q.y) >= distance * distance

  far_enough(p.x - q.x, p.y - q.y, distance)
}

proof fn far_enough(x: Int, y: Int, distance: Size) {
  require max(x.abs(), y.abs()) >= distance or 1000 * (x.abs() + y.abs()) >= 1415 * distance
  claim x * x + y * y >= distance * distance

  prove 2 * (x * x + y * y)
    == (x.abs() + y.abs()) * (x.abs() + y.abs()) + (x.abs() - y.abs()) * (x.abs() - y.abs())
}

pub fn Footprint.around(points: [Point]) -> Footprint {
  require not points.is_empty()
  claim every point in points { covers(result, point) }
  claim is_around(result.box(), points)

  var footprint = Footprint.of_point(points[0])
  for point in points {
    footprint.x.include(point.x)
    footprint.y.include(point.y)
    footprint.sum.include(point.x + point.y)
    footprint.difference.include(point.x - point.y)
  }

  footprint
}

fn Footprint.of_point(point: Point) -> Footprint {
  zero = Span { low: 0, high: 0 }
  Footprint { x: zero, y: zero, sum: zero, difference: zero }.moved(point)
}

pub fn Footprint.box(self) -> Rect {
  Rect { left: @x.low, top: @y.low, right: @x.high, bottom: @y.high }
}

pub fn Footprint.moved(self, by: Point) -> Footprint {
  Footprint {
    x: @x.moved(by.x),
    y: @y.moved(by.y),
    sum: @sum.moved(by.x + by.y),
    difference: @difference.moved(by.x - by.y),
  }
}

// Whatever is apart from the result is at least `distance` from this footprint.
pub fn Footprint.grown(self, distance: Size) -> Footprint {
  diagonal = (distance * 1415).ceil_div(1000)  // A little over the square root of 2.
  Footprint {
    x: @x.grown(distance),
    y: @y.grown(distance),
    sum: @sum.grown(diagonal),
    difference: @difference.grown(diagonal),
  }
}

pub fn Footprint.overlaps(self, other: Footprint) -> Bool {
  claim result == not apart(self, other)

  @x.overlaps(other.x)
    and @y.overlaps(other.y)
    and @sum.overlaps(other.sum)
    and @difference.overlaps(other.difference)
}

fn Span.include(edit self, value: Int) {
  self = Span { low: min(@low, value), high: max(@high, value) }
}

pub fn Span.length(self) -> Int { @high - @low }

pub fn Span.moved(self, by: Int) -> Span { Span { low: @low + by, high: @high + by } }

fn Span.grown(self, by: Int) -> Span { Span { low: @low - by, high: @high + by } }

fn Span.overlaps(self, other: Span) -> Bool { @low < other.high and other.low < @high }

test "two diamonds can nestle, though their boxes overlap" {
  points = [(0, -100), (100, 0), (0, 100), (-100, 0)].map(((x, y)) => Point { x, y })
  diamond = Footprint.around(points)
  expect not diamond.overlaps(diamond.moved(Point { x: 100, y: 100 }))
  expect diamond.overlaps(diamond.moved(Point { x: 100, y: 99 }))

  // These two are 14.1 apart.
  expect not diamond.grown(14).overlaps(diamond.moved(Point { x: 110, y: 110 }))
  expect diamond.grown(15).overlaps(diamond.moved(Point { x: 110, y: 110 }))
}
