// The geometry behind the spans that a segment blocks.
part of obstacle

// The nearest part of the segment is between its ends, and is nearer than the gap.
spec fn is_beside(x: Int, y: Int, segment: Segment, gap: Int) -> Bool {
  (a, b) = (segment.top, segment.bottom)
  (u, v, across, down) = (x - a.x, y - a.y, b.x - a.x, b.y - a.y)
  aside = u * down - v * across
  gap > 0
    and 0 < u * across + v * down < squared(across, down)
    and aside * aside < gap * gap * squared(across, down)
}

pub proof fn near_is_by_the_box(x: Int, y: Int, a: Point, b: Point, gap: Int) {
  require is_near_line(x, y, a, b, gap)
  claim min(a.x, b.x) - gap < x < max(a.x, b.x) + gap
  claim min(a.y, b.y) - gap < y < max(a.y, b.y) + gap

  prove every part: Int, whole: Int {
    if is_near_part(x, y, a, b, gap, part, whole) {
      min(a.x, b.x) - gap < x < max(a.x, b.x) + gap
        and min(a.y, b.y) - gap < y < max(a.y, b.y) + gap
    }
  } by {
    within_gap(
      whole * (x - a.x) - part * (b.x - a.x),
      whole * (y - a.y) - part * (b.y - a.y),
      whole,
      gap,
    )

    // Each axis is bounded by itself.
    within_range(x - a.x, b.x - a.x, gap, part, whole)
    within_range(y - a.y, b.y - a.y, gap, part, whole)
  }
}

proof fn within_gap(x: Int, y: Int, whole: Int, gap: Int) {
  require whole >= 0, gap > 0, squared(x, y) < whole * whole * gap * gap
  claim whole > 0 and x.abs() < whole * gap and y.abs() < whole * gap
}

proof fn within_range(offset: Int, step: Int, gap: Int, part: Int, whole: Int) {
  require 0 <= part <= whole, (whole * offset - part * step).abs() < whole * gap
  claim min(0, step) - gap < offset < max(0, step) + gap
}

proof fn near_is_by_an_end_or_beside(x: Int, y: Int, segment: Segment, gap: Int) {
  spec a = segment.top
  spec b = segment.bottom
  spec is_so = squared(x - a.x, y - a.y) < gap * gap
    or squared(x - b.x, y - b.y) < gap * gap
    or is_beside(x, y, segment, gap)

  require is_near_line(x, y, segment.top, segment.bottom, gap)

  claim is_so

  prove every part: Int, whole: Int {
    if is_near_part(x, y, a, b, gap, part, whole) { is_so }
  } by {
    behind_the_start(x - a.x, y - a.y, b.x - a.x, b.y - a.y, gap, part, whole)
    behind_the_start(x - b.x, y - b.y, a.x - b.x, a.y - b.y, gap, whole - part, whole)
    no_nearer_than_aside(x - a.x, y - a.y, b.x - a.x, b.y - a.y, gap, part, whole)
  }
}

// A segment that leads away from (u, v) is nearest to it at its start.
proof fn behind_the_start(u: Int, v: Int, across: Int, down: Int, gap: Int, part: Int, whole: Int) {
  require 0 <= part <= whole
  require squared(whole * u - part * across, whole * v - part * down) < whole * whole * gap * gap
  claim if u * across + v * down <= 0 { squared(u, v) < gap * gap }

  prove squared(whole * u - part * across, whole * v - part * down)
    == whole * whole * squared(u, v)
      - 2 * whole * part * (u * across + v * down)
      + part * part * squared(across, down)
}

// No point of a line is nearer to (u, v) than the foot of the perpendicular.
proof fn no_nearer_than_aside(
  u: Int,
  v: Int,
  across: Int,
  down: Int,
  gap: Int,
  part: Int,
  whole: Int,
) {
  require squared(whole * u - part * across, whole * v - part * down) < whole * whole * gap * gap

  spec aside = u * down - v * across
  claim if squared(across, down) > 0 { aside * aside < gap * gap * squared(across, down) }

  spec x = whole * u - part * across
  spec y = whole * v - part * down

  // The distance has a part that's aside from the line, and a part that's along it.
  prove squared(x, y) * squared(across, down) == squared(whole * aside, x * across + y * down)
  if squared(across, down) > 0 {
    prove squared(x, y) * squared(across, down) < whole * whole * gap * gap * squared(across, down)
    prove (x * across + y * down) * (x * across + y * down) >= 0
  }
}

proof fn nearer_when_level(sideways: Int, far: Int, near: Int) {
  require far <= near <= 0
  claim squared(sideways, near) <= squared(sideways, far)
}

proof fn under_the_root(value: Int, root: Int) {
  require root >= 0, value * value < (root + 1) * (root + 1)
  claim -root <= value <= root
}

// What's too near a path up from the row is too near the path's start, or else is above the row.
// That part of the segment goes at most `shift` to one side.
proof fn near_the_start_or_above(x: Int, up: Int, y: Int, segment: Segment, gap: Int, shift: Int) {
  spec a = segment.top
  spec b = segment.bottom
  spec is_so = is_near_line(x, y, a, b, gap)
    or (a.y <= y
      and if b.x < a.x { -shift - gap < x - a.x < gap } else { -gap < x - a.x < shift + gap })

  require up <= y, is_near_line(x, up, a, b, gap)
  require y < a.y
    or (y >= b.y and shift == (b.x - a.x).abs())
    or (y < b.y and shift * (b.y - a.y) >= (b.x - a.x).abs() * (y - a.y))

  claim is_so

  near_is_by_the_box(x, up, a, b, gap)
  prove every part: Int, whole: Int {
    if is_near_part(x, up, a, b, gap, part, whole) { is_so }
  } by {
    spec sideways = whole * (x - a.x) - part * (b.x - a.x)
    spec from_path = whole * (up - a.y) - part * (b.y - a.y)
    spec from_row = whole * (y - a.y) - part * (b.y - a.y)
    within_gap(sideways, from_path, whole, gap)
    if from_row <= 0 {
      nearer_when_level(sideways, from_path, from_row)
    } else if y < b.y {
      prove a.y < y
      within_shift((b.x - a.x).abs(), b.y - a.y, y - a.y, shift, part, whole)
      prove whole * (x - a.x) < whole * (shift + gap) and whole * (-shift - gap) < whole * (x - a.x)
    }
  }
}

proof fn within_shift(across: Int, down: Int, rise: Int, shift: Int, part: Int, whole: Int) {
  require across >= 0,
    down > 0,
    whole >= 0,
    part * down <= whole * rise,
    shift * down >= across * rise
  claim part * across <= whole * shift
}

// A line is the same from either end.
proof fn near_either_way(x: Int, y: Int, a: Point, b: Point, gap: Int) {
  require is_near_line(x, y, a, b, gap)
  claim is_near_line(x, y, b, a, gap)

  prove every part: Int, whole: Int {
    if is_near_part(x, y, a, b, gap, part, whole) {
      is_near_part(x, y, b, a, gap, whole - part, whole)
    }
  }
}

proof fn near_upside_down(x: Int, y: Int, segment: Segment, flipped: Segment, gap: Int) {
  require flipped.top.x == segment.bottom.x, flipped.top.y == -segment.bottom.y
  require flipped.bottom.x == segment.top.x, flipped.bottom.y == -segment.top.y
  claim is_near_line(x, y, segment.top, segment.bottom, gap)
    == is_near_line(x, -y, flipped.top, flipped.bottom, gap)

  prove every part: Int, whole: Int {
    is_near_part(x, y, segment.top, segment.bottom, gap, part, whole)
      == is_near_part(x, -y, flipped.top, flipped.bottom, gap, whole - part, whole)
  }

  prove every part: Int, whole: Int {
    is_near_part(x, y, segment.top, segment.bottom, gap, whole - part, whole)
      == is_near_part(x, -y, flipped.top, flipped.bottom, gap, part, whole)
  }
}
