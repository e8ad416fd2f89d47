import ./outline

// An L that's 20 mm wide and 10 mm high, drawn away from the origin.
fn ell(is_upright: Bool) -> Motif {
  strokes: Strokes = [Stroke { thread: 0, points: outline.parse("M5 -7 v10 h20")[0] }]
  Motif("ell", strokes, Limits { min: 50, max: 200 }, Limits { min: 80, max: 120 }, is_upright)
}

fn shape(figure: Figure) -> Text {
  figure.strokes[0].points.map(point => "{point.x / 1000},{point.y / 1000}").join(" ")
}

test "a figure is resized, and then turned clockwise" {
  motif = ell(false)
  expect shape(Figure(motif, motif.size_at(100), 0)) == "0,0 0,10 20,10"
  expect shape(Figure(motif, motif.size_at(50), 180)) == "10,5 10,0 0,0"
  expect shape(Figure(motif, Extent { width: 24_000, height: 10_000 }, 90)) == "10,0 0,0 0,24"
}

test "an upright motif's lines are the same whatever turn is asked for" (turn: Degrees) {
  motif = ell(true)
  expect shape(Figure(motif, motif.size_at(200), turn)) == "0,0 0,20 40,20"
}

test "a figure is mirrored left to right before it's turned, even if it's upright" {
  size = ell(false).size_at(100)
  expect shape(Figure(ell(false), size, 0, is_mirrored: true)) == "20,0 20,10 0,10"
  expect shape(Figure(ell(false), size, 180, is_mirrored: true)) == "0,10 0,0 20,0"
  expect shape(Figure(ell(true), size, 180, is_mirrored: true)) == "20,0 20,10 0,10"
}

test "turning doesn't change a line's length" (turn: Degrees) {
  motif = ell(false)
  length = geometry.line_length(Figure(motif, motif.size_at(100), turn).strokes[0].points)
  expect (length - 30_000).abs() <= 2
}

test "a scale is chosen to fit a room, and then kept within the limits" {
  motif = ell(false)
  expect motif.scale_to_fit(Extent { width: 30_100, height: 90_000 }) == 150
  expect [10, 150, 5000].map(wanted => Int(motif.nearest_scale(wanted))) == [50, 150, 200]
}
