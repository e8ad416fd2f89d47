import ./samples { distance_between }

// These are in micrometers, so that every place can be tried.
type Small = Int where 0 <= it <= 12
type Scribble = List<(Small, Small)> where 1 <= it.size <= 3

data Other { scribble: Scribble, x: Small, y: Small }

fn octagon(scribble: Scribble) -> Footprint {
  Footprint.around(scribble.map(((x, y)) => Point { x, y }))
}

test "a place is found just when trying every micrometer finds one" (
  scribble: Scribble,
  placed: List<Other>,
  length: Small,
  is_direct: Bool,
  corner: (Small, Small),
  wish: (Small, Small),
) {
  (shape, distance) = (octagon(scribble), length + 1)
  others = placed.map(other => octagon(other.scribble).moved(Point { x: other.x, y: other.y }))
  places = Rect { left: -3, top: -2, right: corner.0 * 2 - 4, bottom: corner.1 * 2 - 3 }
  var free = List<Point>()
  for x in places.left..=places.right {
    for y in places.top..=places.bottom {
      there = shape.moved(Point { x, y })
      is_free = others.all(other => {
        if is_direct {
          distance_between(there, other) > F64(distance) - 1e-9
        } else {
          not there.grown(distance).overlaps(other)
        }
      })

      if is_free { free.push(Point { x, y }) }
    }
  }

  newcomer = Newcomer { shape, gap: if is_direct { :direct(distance) } else { :strip(distance) } }
  wanted = Point { x: wish.0, y: wish.1 }
  found = newcomer.find_place(places, others, wanted)
  expect if found is some(place) { free.has(place) } else { free.is_empty() }
  expect found == wanted or not free.has(wanted)
}

test "a channel that's a micrometer too narrow is soon ruled out, however long it is" {
  (length, width) = (100_000_000, each(20_000, 19_999))
  walls = [0, width].map(y => Footprint.around([Point { x: 0, y }, Point { x: length, y }]))
  dot = Newcomer { shape: octagon([(0, 0)]), gap: each(Gap.strip(10_000), Gap.direct(10_000)) }
  found = dot.find_place(Rect { left: 0, top: 0, right: length, bottom: width }, walls, Point {
    x: 0,
    y: 0,
  })

  expect found == if width == 20_000 { Point { x: 0, y: 10_000 } } else { none }
}
