// The lines along the borders' edges. Edge 0 is the first border's outer one, and each of the
// others is just inside a border. So the border at position `at` lies between edges `at` and
// `at + 1`.
import ./design { Border }
import ./geometry { Point, Rect }
import ./ground_rules { stays_outside }
import ./motif { Stroke }

// Returns the thread of the rail along this edge, if it has one. Where two railed borders meet, the
// line between them is stitched only once, in the outer one's thread.
pub fn rail_thread(borders: [Border], edge: Size) -> Size? {
  borders.get(edge - 1)?.rail else borders.get(edge)?.rail
}

pub fn rails_along(edges: [Rect], borders: [Border]) -> List<Stroke> {
  // This is why the ground needn't look at the rails.
  claim every field: Rect {
    if every edge in edges { edge.encloses(field) } {
      every line in result { stays_outside(line, field) }
    }
  }

  var rails = List<Stroke>()
  for at, edge in edges {
    if rail_thread(borders, at) is some(thread) { rails.push(rail(edge, thread)) }
  }

  rails
}

fn rail(edge: Rect, thread: Size) -> Stroke {
  claim stays_outside(result, edge)

  Rect { left, top, right, bottom } = edge
  corners = [(left, top), (right, top), (right, bottom), (left, bottom), (left, top)]
  Stroke { thread, points: corners.map(((x, y)) => Point { x, y }) }
}
