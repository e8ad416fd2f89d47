import ./motif { Limits, Motif, Stroke }
import ./outline

// A cloth that's 200 mm square. Figure 0 is a 20 mm square, and figure 1 is a 100 mm one.
fn blank_cloth() -> Cloth {
  stroke = Stroke { thread: 0, points: outline.parse("M0 0 h20 v20 h-20 z")[0] }
  square = Motif("square", [stroke], Limits { max: 500 }, Limits {}, false)
  var cloth = Cloth(Extent { width: 200 * mm, height: 200 * mm })
  _ = cloth.add_figure(Figure(square, square.size_at(100), 0))
  _ = cloth.add_figure(Figure(square, square.size_at(500), 0))
  cloth
}

test "motifs may touch each other and the edge, but not cross by a micrometer" {
  var cloth = blank_cloth()
  expect not cloth.try_place(0, Point { x: -1, y: 0 }, 0)
  expect cloth.try_place(0, Point { x: 0, y: 0 }, 0)
  expect not cloth.try_place(0, Point { x: 19_999, y: 0 }, 0)
  expect not cloth.try_place(0, Point { x: 20_000, y: 0 }, 1)
  expect cloth.try_place(0, Point { x: 20_000, y: 0 }, 0)
}

test "a motif is accepted exactly when comparing it with all the others says so" (
  tries: List<(Bool, u8, u8)>,
) {
  var cloth = blank_cloth(), squares = List<(Int, Int, Int)>()
  for (is_large, column, row) in tries {
    (x, y, side) = (Int(column), Int(row), if is_large { 100 } else { 20 })
    is_free = max(x, y) + side <= 200 and squares.all(((left, top, other)) => {
      x + side <= left or left + other <= x or y + side <= top or top + other <= y
    })

    expect cloth.try_place(if is_large { 1 } else { 0 }, Point { x: x * mm, y: y * mm }, 0)
      == is_free
    if is_free { squares.push((x, y, side)) }
  }
}
