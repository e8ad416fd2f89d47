// Works out what one motif takes out of a level row of the ground. The arithmetic is exact, since a
// row that's exactly the gap from a line has to pass it unbroken.
import ./footprint { Span }
import ./geometry { Length, Point, rounded }

// A straight part of a line, or a dot if its ends are the same.
pub data Segment { top: Point, bottom: Point } where top.y <= bottom.y

pub fn Segment.between(a: Point, b: Point) -> Segment {
  if a.y <= b.y { Segment { top: a, bottom: b } } else { Segment { top: b, bottom: a } }
}

// Returns the parts of the row at `y` that are too near a motif with these segments, or inside it.
// They may overlap. Their ends are rounded outward to micrometers, and aren't themselves blocked.
pub fn blocked_spans(segments: [Segment], y: Int, gap: Length) -> List<Span> {
  near = segments.filter_map(segment => segment.span_near(y, gap))

  // Outside this, a path to the left or the right would get away.
  between = span_around(near) else return near
  above = segments.filter_map(segment => segment.shadow(y, gap))
  below = segments.filter_map(segment => segment.upside_down().shadow(-y, gap))
  open = uncovered(above, between) + uncovered(below, between)
  near + uncovered(open, between)
}

// Returns the unbroken stretches of `within` that none of the spans covers, in order.
pub fn uncovered(take spans: List<Span>, within: Span) -> List<Span> {
  spans.sort_by_int(span => span.low)
  var stretches = List<Span>(), start = within.low
  for span in spans {
    if span.low == span.high { continue }
    end = min(span.low, within.high)
    if start < end { stretches.push(Span { low: start, high: end }) }
    start = max(start, span.high)
  }

  if start < within.high { stretches.push(Span { low: start, high: within.high }) }
  stretches
}

fn span_around(spans: [Span]) -> Span? {
  var around: Span? = none
  for span in spans { around = joined(around, span) }
  around
}

fn joined(one: Span?, other: Span?) -> Span? {
  a = one else return other
  b = other else return one
  Span { low: min(a.low, b.low), high: max(a.high, b.high) }
}

// Returns the part of the row that's nearer than the gap to the segment, which is all in one piece.
fn Segment.span_near(self, y: Int, gap: Length) -> Span? {
  if y <= @top.y - gap or y >= @bottom.y + gap { return none }
  joined(joined(span_near_end(@top, y, gap), span_near_end(@bottom, y, gap)), @span_beside(y, gap))
}

fn span_near_end(end: Point, y: Int, gap: Length) -> Span? {
  rise = y - end.y
  if rise.abs() >= gap { return none }
  reach = (gap * gap - rise * rise - 1).isqrt() + 1
  Span { low: end.x - reach, high: end.x + reach }
}

// The same, for the points whose nearest part of the segment is between its ends.
fn Segment.span_beside(self, y: Int, gap: Length) -> Span? {
  (across, down, rise) = (@bottom.x - @top.x, @bottom.y - @top.y, y - @top.y)
  square = across * across + down * down
  if square == 0 or gap == 0 { return none }

  // A point's distances along the segment and aside from it are both times the segment's length.
  aside = root_under(i128(gap * gap) * square)
  all = Span { low: min(0, across) - gap, high: max(0, across) + gap }
  along = try solutions(all, across, -rise * down, square - rise * down)
  beside = try solutions(along, down, rise * across - aside, rise * across + aside)
  Span { low: @top.x + beside.low - 1, high: @top.x + beside.high + 1 }
}

// Returns the first and the last x in the span for which `x * factor` is from `least` to `most`.
fn solutions(span: Span, factor: Int, least: Int, most: Int) -> Span? {
  if factor == 0 {
    return if least <= 0 <= most { span } else { none }
  }

  (from, to) = if factor > 0 { (least, most) } else { (-most, -least) }
  low = max(span.low, from.ceil_div(factor.abs()))
  high = min(span.high, to.floor_div(factor.abs()))
  if low <= high { Span { low, high } } else { none }
}

// Returns the largest number whose square is less than this.
fn root_under(square: i128) -> Int {
  require square > 0

  var root = rounded(F64(square).sqrt())
  while i128(root) * root >= square { root -= 1 }
  while i128(root + 1) * (root + 1) < square { root += 1 }
  root
}

// Returns where a path straight up from the row would pass within the gap of the part of the
// segment that's above the row, or on it.
fn Segment.shadow(self, y: Int, gap: Length) -> Span? {
  if y < @top.y { return none }
  (across, down) = (@bottom.x - @top.x, @bottom.y - @top.y)
  shift = if y >= @bottom.y { across.abs() } else { (across.abs() * (y - @top.y)).ceil_div(down) }
  (left, right) = if across < 0 { (@top.x - shift, @top.x) } else { (@top.x, @top.x + shift) }
  Span { low: left - gap, high: right + gap }
}

fn Segment.upside_down(self) -> Segment {
  Segment { top: Point { ..@bottom, y: -@bottom.y }, bottom: Point { ..@top, y: -@top.y } }
}
