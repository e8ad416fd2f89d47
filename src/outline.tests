import ./geometry { Rect, line_length }

fn corners(path: Str) -> List<List<(Int, Int)>> {
  parse(path).map(line => line.map(point => (point.x, point.y)))
}

fn box(path: Str) -> Rect { Rect.around(parse(path)[0]) }

fn is_near(length: Int, expected: Int) -> Bool { (length - expected).abs() <= 30 }

fn mistake(path: Str) -> Text {
  _ = parse(path) catch e { return "{e.column}: {e.message}" }
  "none"
}

test "straight lines, absolute and relative" {
  square = [[(1000, 1000), (3000, 1000), (3000, 3000), (1000, 3000), (1000, 1000)]]
  expect "{corners("M1 1 H3 V3 L1,3 Z")}" == "{square}"
  expect corners("m1 1 h2 v2 l-2 0 z") == corners("M1 1 3 1 3 3 1 3 1 1")
  expect corners("M0 0l1.5.5-2-1e1") == corners("M0 0 L1.5 0.5 L-0.5 -9.5")
}

test "a move or a close starts a new line, and a lone move draws nothing" {
  expect parse("M0 0 h1 m1 0 h1 M9 9").size == 2
  expect corners("M5 5 h1 v1 z l-1 0")[1] == corners("M5 5 H4")[0]
}

test "a close ends a dot, as it does a line" {
  expect parse(each("M5 5 h0", "M5 5 z", "M5 5 L5 5")) == [[Point { x: 5000, y: 5000 }]]
  expect parse("M5 5 z h1") == parse("M5 5 z M5 5 h1")
}

test "curves have their true length and height" {
  // This cubic is exactly 20 mm long. The parabola is 14.789 mm long.
  expect is_near(line_length(parse("M0 0 C0 10 10 10 10 0")[0]), 20_000)
  expect is_near(line_length(parse("M0 0 Q5 10 10 0")[0]), 14_789)
  expect is_near(box("M0 0 Q5 10 10 0").bottom, 5000)
}

test "a smooth curve reflects only a handle of its own kind" {
  expect parse("M0 0 C0 5 5 5 5 0 S10 -5 10 0") == parse("M0 0 C0 5 5 5 5 0 C5 -5 10 -5 10 0")
  expect parse("M0 0 Q2 4 4 0 t4 0") == parse("M0 0 Q2 4 4 0 Q6 -4 8 0")
  expect parse("M0 0 Q2 4 4 0 S8 4 8 0") == parse("M0 0 Q2 4 4 0 C4 0 8 4 8 0")
}

test "an arc's flags choose its side and its size" {
  expect is_near(line_length(parse("M0 0 a10 10 0 0 1 20 0 a10 10 0 01-20 0")[0]), 62_832)
  expect is_near(box("M0 0 A5 5 0 0 1 6 0").top, -1000)
  expect is_near(box("M0 0 A5 5 0 1 1 6 0").top, -9000)
  expect is_near(box("M0 0 A5 5 0 0 0 6 0").bottom, 1000)
  expect is_near(box("M0 0 A5 5 0 1 0 6 0").bottom, 9000)
  expect is_near(box("M0 0 A10 5 90 0 1 10 0").top, -10_000)
  expect is_near(box("M0 0 A1 1 0 0 1 10 0").top, -5000)
  expect parse("M0 0 A0 5 0 0 1 10 0") == parse("M0 0 H10")
}

test "a circle that's drawn as one arc, which all but closes, is kept" {
  lines = parse("M0 0 h100 M50 0 a50 50 0 1 0 0.0001 0 z")
  expect lines.size == 2 and is_near(line_length(lines[1]), 314_159)
}

test "an arc that ends where it starts draws nothing, even after a float's rounding" {
  expect parse("M0.1 0 h0.2 A5 5 0 1 1 0.3 0") == parse("M0.1 0 h0.2")
}

type Radius = Int where 1 <= it <= 100
type Places = Int where 0 <= it <= 7

// A number that's far finer than the layout's micrometers can still decide an arc's whole shape.
test "an arc has its true length, however near its ends or short its radii" (
  radius: Radius,
  places: Places,
  is_level: Bool,
  is_clockwise: Bool,
) {
  (tiny, sweep) = ("1e-{places}", if is_clockwise { 1 } else { 0 })
  step = if is_level { "{tiny} 0" } else { "0 {tiny}" }
  circle = parse("M7 11 a{radius} {radius} 0 1 {sweep} {step}")[0]
  angle = tau - 2.0 * ((0.1).powi(places) / F64(2 * radius)).asin()
  expect is_near(line_length(circle), rounded(angle * F64(radius * mm)))

  half = parse("M7 11 a{tiny} {tiny} 0 0 {sweep} {2 * radius} 0")[0]
  expect is_near(line_length(half), rounded(tau / 2.0 * F64(radius * mm)))
}

type Offset = Int where -40 <= it <= 40

data Spread { x: Offset, y: Offset }

type Command =
  | move(Spread)
  | line(Spread)
  | horizontal(Offset)
  | vertical(Offset)
  | cubic(Spread, Spread, Spread)
  | smooth_cubic(Spread, Spread)
  | quadratic(Spread, Spread)
  | smooth_quadratic(Spread)
  | arc(Spread)
  | close

// Writes a path that starts at (7, 11), with each command's points measured from the pen.
fn path_of(commands: [Command], is_relative: Bool) -> Text {
  var path = "M7 11 l1 0", pen = (8, 11), start = (7, 11)
  for command in commands {
    (x, y) = if is_relative { (0, 0) } else { pen }
    (head, points): (Text, List<Spread>) = match command {
      :move(end) => ("M", [end])
      :line(end) => ("L", [end])
      :horizontal(by) => ("H{x + by}", [])
      :vertical(by) => ("V{y + by}", [])
      :cubic(first, second, end) => ("C", [first, second, end])
      :smooth_cubic(second, end) => ("S", [second, end])
      :quadratic(control, end) => ("Q", [control, end])
      :smooth_quadratic(end) => ("T", [end])
      :arc(end) => ("A90 70 30 0 1", [end])
      :close => ("Z", [])
    }

    path.add(" " + if is_relative { head.lower_ascii() } else { head })
    for point in points { path.add(" {x + point.x},{y + point.y}") }
    if points.last() is some(end) { pen = (pen.0 + end.x, pen.1 + end.y) }
    if command is :horizontal(by) { pen.0 += by }
    if command is :vertical(by) { pen.1 += by }
    if command is :move(_) { start = pen }
    if command is :close { pen = start }
  }

  path
}

test "every command draws the same whether it's relative or absolute" (commands: List<Command>) {
  expect parse(path_of(commands, is_relative: true)) == parse(path_of(commands, is_relative: false))
}

// The steps that stay where they are, to the nearest micrometer.
table Pause        | path: Str {
  line             | "l0 0"
  horizontal       | "h0"
  vertical         | "v0"
  tremor           | "l0.0004 -0.0004 -0.0004 0.0004"
  cubic            | "c0 0 0 0 0 0"
  smooth_cubic     | "s0 0 0 0"
  quadratic        | "q0 0 0 0"
  smooth_quadratic | "t0 0"
}

// What follows a move.
type Mark = nothing | empty_arc | closed_dot | dot(Pause) | dash | closed_dash

test "a path has just the dots and lines that were drawn" (
  marks: List<(Spread, Mark, List<Pause>)>,
) {
  var path = "M0 0 h1"
  var drawn: List<List<(Int, Int)>> = [[(0, 0), (mm, 0)]]
  for (start, mark, pauses) in marks {
    still = pauses.map(pause => pause.path).join(" ")
    (here, there): ((Int, Int), (Int, Int)) =
      ((start.x * mm, start.y * mm), (start.x * mm + 1, start.y * mm))
    (steps, points): (Text, List<(Int, Int)>) = match mark {
      :nothing => ("", [])
      :empty_arc => ("a2 2 0 1 1 0 0", [])
      :closed_dot => ("{still} z {still} z", [here])
      :dot(pause) => ("{pause.path} {still}", [here])
      :dash => ("{still} h0.001 {still}", [here, there])
      :closed_dash => ("h0.001 {still} z {still} z", [here, there, here])
    }

    path.add(" M{start.x} {start.y} {steps}")
    if not points.is_empty() { drawn.push(points) }
  }

  expect corners(path) == drawn
}

test "a flattened curve is as wide and as high as the true one" (
  a: Spread,
  b: Spread,
  end: Spread,
) {
  fine = List.filled_by(2001, i => F64(i) / 2000.0).map(t => {
    (first, second, last) = (3.0 * t * (1.0 - t).powi(2), 3.0 * t * t * (1.0 - t), t.powi(3))
    x = first * F64(a.x) + second * F64(b.x) + last * F64(end.x)
    to_point(vec2(x, first * F64(a.y) + second * F64(b.y) + last * F64(end.y)))
  })

  found = box("M0.001 0 H0 C{a.x} {a.y} {b.x} {b.y} {end.x} {end.y}")
  expect found.inset(-1).encloses(Rect.around(fine)) and Rect.around(fine).inset(-1).encloses(found)
}

test "a flattened ellipse is as wide and as high as the true one" {
  // It reaches the square roots of 1,825 and 1,300 from its center, which is at (50, 70).
  arc = "A50 25 36.869897646"
  (start, end) =
    each(("90 100", "35 90"), ("35 90", "10 40"), ("10 40", "65 50"), ("65 50", "90 100"))
  path =
    each("M{start} {arc} 1 0 {end} {arc} 0 0 {start}", "M{end} {arc} 1 1 {start} {arc} 0 1 {end}")
  expect box(path) == Rect { left: 7280, top: 33_944, right: 92_720, bottom: 106_056 }
}

test "a tilted arc keeps to its ellipse" {
  // It's centered at (50, 70), with radii of 50 and 25 along (0.8, 0.6) and (-0.6, 0.8).
  points = parse("M90 100 A50 25 36.869897646 1 0 35 90")[0]
  expect points.size > 50 and points.last() == Point { x: 35_000, y: 90_000 }
  for point in points {
    (x, y) = (F64(point.x - 50_000), F64(point.y - 70_000))
    radius = ((0.8 * x + 0.6 * y) / 50_000.0).hypot((0.8 * y - 0.6 * x) / 25_000.0)
    expect (radius - 1.0).abs() < 0.0001
  }
}

test "a mistake is reported with its place" {
  expect mistake("") == "1: a path has to start with M"
  expect mistake("M1 1 M1 1") == "10: the path draws nothing"
  expect mistake("M0 0 X1") == "6: X isn't a path command"
  expect mistake("M0 0 L1") == "8: expected a number"
  expect mistake("M0 0 h1 z 4") == "11: expected a command"
  expect mistake("M0 0 A1 1 0 2 0 1 1") == "13: expected an arc's flag, 0 or 1"
  expect mistake("M0 0 h1e9") == "7: this number is over 100 m"
  expect mistake("M0 0 a1e5 1e-8 0 0 1 0 1e5") == "27: this arc needs a radius of over 100 m"
  expect mistake("M0 0 h1e5 h1") == "13: the path goes more than 100 m from its origin"
}
