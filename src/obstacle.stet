// Works out what one motif takes out of a level row of the ground. The arithmetic is exact, since a
// row that's exactly the gap from a line has to pass it unbroken.
part proofs/obstacle

import ./footprint { Span }
import ./geometry { Length, Point, rounded }
import ./ground_rules { is_near_line, is_near_part, squared }

// A straight part of a line, or a dot if its ends are the same.
pub data Segment { top: Point, bottom: Point } where top.y <= bottom.y

pub fn Segment.between(a: Point, b: Point) -> Segment {
  claim every x: Int, y: Int, gap: Int {
    if is_near_line(x, y, a, b, gap) { is_near_line(x, y, result.top, result.bottom, gap) }
  } by {
    near_either_way(x, y, a, b, gap)
  }

  if a.y <= b.y { Segment { top: a, bottom: b } } else { Segment { top: b, bottom: a } }
}

spec fn holds(span: Span?, x: Int) -> Bool { span is some(found) and found.low < x < found.high }

// One of the spans has the micrometer that begins at x.
pub spec fn is_covered(spans: [Span], x: Int) -> Bool {
  any span in spans { span.low <= x < span.high }
}

// So a stretch that's uncovered can't even end at x.
pub spec fn is_buried(spans: [Span], x: Int) -> Bool {
  is_covered(spans, x - 1) and is_covered(spans, x)
}

pub spec fn is_near_any(x: Int, y: Int, segments: [Segment], gap: Int) -> Bool {
  any segment in segments { is_near_line(x, y, segment.top, segment.bottom, gap) }
}

// Paths up, down, left and right all come too near a segment, as they do if they start too near.
pub spec fn is_hemmed_in(x: Int, y: Int, segments: [Segment], gap: Int) -> Bool {
  any up: Int { up <= y and is_near_any(x, up, segments, gap) }
    and any down: Int { down >= y and is_near_any(x, down, segments, gap) }
    and any left: Int { left <= x and is_near_any(left, y, segments, gap) }
    and any right: Int { right >= x and is_near_any(right, y, segments, gap) }
}

// Returns the parts of the row at `y` that are too near a motif with these segments, or inside it.
// They may overlap. Their ends are rounded outward to micrometers, and aren't themselves blocked.
pub fn blocked_spans(segments: [Segment], y: Int, gap: Length) -> List<Span> {
  claim every x: Int {
    if is_hemmed_in(x, y, segments, gap) { is_buried(result, x) }
  }

  near = segments.filter_map(segment => segment.span_near(y, gap))
  prove every x: Int {
    if is_near_any(x, y, segments, gap) { is_buried(near, x) }
  }

  // Outside this, a path to the left or the right would get away.
  between = span_around(near) else return near
  above = segments.filter_map(segment => segment.shadow_from_above(y, gap))
  below = segments.filter_map(segment => segment.shadow_from_below(y, gap))
  prove every x: Int {
    if is_hemmed_in(x, y, segments, gap) { between.low < x < between.high }
  }

  prove every x: Int, up: Int {
    if up <= y and is_near_any(x, up, segments, gap) {
      is_near_any(x, y, segments, gap) or is_buried(above, x)
    }
  }

  prove every x: Int, down: Int {
    if down >= y and is_near_any(x, down, segments, gap) {
      is_near_any(x, y, segments, gap) or is_buried(below, x)
    }
  }

  inside = covered_by_both(above, below, between)
  prove every x: Int {
    if is_hemmed_in(x, y, segments, gap) { is_buried(near, x) or is_buried(inside, x) }
  }

  near + inside
}

fn covered_by_both(take one: List<Span>, take other: List<Span>, within: Span) -> List<Span> {
  claim every x: Int {
    is_covered(result, x)
      == (within.low <= x < within.high and is_covered(old one, x) and is_covered(old other, x))
  }

  uncovered(uncovered(one, within) + uncovered(other, within), within)
}

// Returns the unbroken stretches of `within` that none of the spans covers, in order.
pub fn uncovered(take spans: List<Span>, within: Span) -> List<Span> {
  claim every x: Int {
    is_covered(result, x) == (within.low <= x < within.high and not is_covered(old spans, x))
  }

  claim every stretch in result { within.low <= stretch.low < stretch.high <= within.high }

  spans.sort_by_int(span => span.low)
  var stretches = List<Span>(), start = within.low
  for at, span in spans {
    invariant within.low <= start
      and every done in spans[..at] { done.low == done.high or done.high <= start }
    invariant every x: Int {
      is_covered(stretches, x)
        == (within.low <= x < min(start, within.high) and not is_covered(spans, x))
    }

    if span.low == span.high { continue }
    end = min(span.low, within.high)
    if start < end { stretches.push(Span { low: start, high: end }) }
    start = max(start, span.high)
  }

  if start < within.high { stretches.push(Span { low: start, high: within.high }) }
  stretches
}

fn span_around(spans: [Span]) -> Span? {
  claim every span in spans {
    result is some(around) and around.low <= span.low and span.high <= around.high
  }

  var around: Span? = none
  for span in spans { around = joined(around, span) }
  around
}

fn joined(one: Span?, other: Span?) -> Span? {
  a = one else return other
  b = other else return one
  Span { low: min(a.low, b.low), high: max(a.high, b.high) }
}

// Returns the part of the row that's nearer than the gap to the segment, which is all in one piece.
fn Segment.span_near(self, y: Int, gap: Length) -> Span? {
  claim every x: Int {
    if is_near_line(x, y, @top, @bottom, gap) { holds(result, x) }
  } by {
    near_is_by_the_box(x, y, @top, @bottom, gap)
    near_is_by_an_end_or_beside(x, y, self, gap)
  }

  if y <= @top.y - gap or y >= @bottom.y + gap { return none }
  joined(joined(span_near_end(@top, y, gap), span_near_end(@bottom, y, gap)), @span_beside(y, gap))
}

fn span_near_end(end: Point, y: Int, gap: Length) -> Span? {
  claim every x: Int {
    if squared(x - end.x, y - end.y) < gap * gap { holds(result, x) }
  }

  rise = y - end.y
  if rise.abs() >= gap { return none }
  reach = (gap * gap - rise * rise - 1).isqrt() + 1
  Span { low: end.x - reach, high: end.x + reach }
}

// The same, for the points whose nearest part of the segment is between its ends.
fn Segment.span_beside(self, y: Int, gap: Length) -> Span? {
  claim every x: Int {
    if is_beside(x, y, self, gap)
        and min(@top.x, @bottom.x) - gap < x < max(@top.x, @bottom.x) + gap {
      holds(result, x)
    }
  }

  (across, down, rise) = (@bottom.x - @top.x, @bottom.y - @top.y, y - @top.y)
  square = across * across + down * down
  if square == 0 or gap == 0 { return none }

  // A point's distances along the segment and aside from it are both times the segment's length.
  aside = root_under(i128(gap * gap) * square)
  prove every x: Int {
    if is_beside(x, y, self, gap) {
      solves(x - @top.x, down, rise * across - aside, rise * across + aside)
        and solves(x - @top.x, across, -rise * down, square - rise * down)
    }
  } by {
    under_the_root((x - @top.x) * down - rise * across, aside)
  }

  all = Span { low: min(0, across) - gap, high: max(0, across) + gap }
  along = try solutions(all, across, -rise * down, square - rise * down)
  beside = try solutions(along, down, rise * across - aside, rise * across + aside)
  Span { low: @top.x + beside.low - 1, high: @top.x + beside.high + 1 }
}

spec fn solves(x: Int, factor: Int, least: Int, most: Int) -> Bool {
  opaque
  least <= x * factor <= most
}

// Returns the first and the last x in the span for which `x * factor` is from `least` to `most`.
fn solutions(span: Span, factor: Int, least: Int, most: Int) -> Span? {
  claim every x in span.low..=span.high {
    solves(x, factor, least, most) == (result is some(found) and found.low <= x <= found.high)
  }

  if factor == 0 {
    return if least <= 0 <= most { span } else { none }
  }

  (from, to) = if factor > 0 { (least, most) } else { (-most, -least) }
  low = max(span.low, from.ceil_div(factor.abs()))
  high = min(span.high, to.floor_div(factor.abs()))
  prove every x: Int {
    (least <= x * factor <= most)
      == (from.ceil_div(factor.abs()) <= x <= to.floor_div(factor.abs()))
  }

  if low <= high { Span { low, high } } else { none }
}

// Returns the largest number whose square is less than this.
fn root_under(square: i128) -> Int {
  require square > 0
  claim result >= 0 and result * result < square <= (result + 1) * (result + 1)

  var root = rounded(F64(square).sqrt())
  while i128(root) * root >= square { root -= 1 }
  while i128(root + 1) * (root + 1) < square { root += 1 }
  root
}

// Returns where a path straight up from the row would pass within the gap of the part of the
// segment that's above the row, or on it.
fn Segment.shadow_from_above(self, y: Int, gap: Length) -> Span? {
  claim every x: Int, up: Int {
    if up <= y and is_near_line(x, up, @top, @bottom, gap) {
      is_near_line(x, y, @top, @bottom, gap) or holds(result, x)
    }
  } by {
    near_the_start_or_above(
      x,
      up,
      y,
      self,
      gap,
      if result is some(span) { span.high - span.low - 2 * gap } else { 0 },
    )
  }

  if y < @top.y { return none }
  (across, down) = (@bottom.x - @top.x, @bottom.y - @top.y)
  shift = if y >= @bottom.y { across.abs() } else { (across.abs() * (y - @top.y)).ceil_div(down) }
  (left, right) = if across < 0 { (@top.x - shift, @top.x) } else { (@top.x, @top.x + shift) }
  Span { low: left - gap, high: right + gap }
}

fn Segment.shadow_from_below(self, y: Int, gap: Length) -> Span? {
  claim every x: Int, down: Int {
    if down >= y and is_near_line(x, down, @top, @bottom, gap) {
      is_near_line(x, y, @top, @bottom, gap) or holds(result, x)
    }
  }

  flipped = Segment {
    top: Point { ..@bottom, y: -@bottom.y },
    bottom: Point { ..@top, y: -@top.y },
  }

  prove every x: Int, down: Int {
    is_near_line(x, down, @top, @bottom, gap)
      == is_near_line(x, -down, flipped.top, flipped.bottom, gap)
  } by {
    near_upside_down(x, down, self, flipped, gap)
  }

  flipped.shadow_from_above(-y, gap)
}
