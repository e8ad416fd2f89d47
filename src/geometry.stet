// Lengths, points and boxes. Every length is a whole number of micrometers, so that the layout is
// exact. The origin is at the top left, and y grows downward.

pub const mm = 1000

// 100 m is far beyond any quilt, and lets two lengths be multiplied in an Int.
pub const max_length = 100_000 * mm

pub type Length = Int where 0 <= it <= max_length

pub data Point { x: Int, y: Int }
pub data Extent { width: Int, height: Int }
pub data Rect { left: Int, top: Int, right: Int, bottom: Int }

pub fn Point.plus(self, other: Point) -> Point { Point { x: @x + other.x, y: @y + other.y } }

pub fn Point.box(self) -> Rect { Rect { left: @x, top: @y, right: @x, bottom: @y } }

pub fn Rect.at(corner: Point, extent: Extent) -> Rect {
  Rect {
    left: corner.x,
    top: corner.y,
    right: corner.x + extent.width,
    bottom: corner.y + extent.height,
  }
}

// The box holds all of the points, and no smaller one would.
pub spec fn is_around(box: Rect, points: [Point]) -> Bool {
  every point in points {
    box.left <= point.x <= box.right and box.top <= point.y <= box.bottom
  }
    and any point in points { point.x == box.left }
    and any point in points { point.x == box.right }
    and any point in points { point.y == box.top }
    and any point in points { point.y == box.bottom }
}

pub fn Rect.around(points: [Point]) -> Rect {
  require not points.is_empty()
  claim is_around(result, points)

  var box = Rect.at(points[0], Extent { width: 0, height: 0 })
  for point in points {
    box.left = min(box.left, point.x)
    box.top = min(box.top, point.y)
    box.right = max(box.right, point.x)
    box.bottom = max(box.bottom, point.y)
  }

  box
}

pub fn Rect.extent(self) -> Extent { Extent { width: @right - @left, height: @bottom - @top } }

pub fn Rect.top_left(self) -> Point { Point { x: @left, y: @top } }

pub fn Rect.bottom_right(self) -> Point { Point { x: @right, y: @bottom } }

pub fn Rect.middle(self) -> Point { Point { x: (@left + @right) / 2, y: (@top + @bottom) / 2 } }

// The box is inside the space, with the same room on opposite sides, but for an odd micrometer.
pub spec fn is_centered(box: Rect, space: Rect) -> Bool {
  (left, right) = (box.left - space.left, space.right - box.right)
  (top, bottom) = (box.top - space.top, space.bottom - box.bottom)
  0 <= left <= right <= left + 1 and 0 <= top <= bottom <= top + 1
}

// Returns a box of this size in the middle of this one.
pub fn Rect.centered(self, size: Extent) -> Rect {
  x = @left + (@right - @left - size.width) / 2
  y = @top + (@bottom - @top - size.height) / 2
  Rect.at(Point { x, y }, size)
}

pub fn Rect.inset(self, by: Int) -> Rect {
  Rect { left: @left + by, top: @top + by, right: @right - by, bottom: @bottom - by }
}

pub fn Rect.encloses(self, other: Rect) -> Bool {
  @left <= other.left and other.right <= @right and @top <= other.top and other.bottom <= @bottom
}

// Returns the length of the line that joins the points in order.
pub fn line_length(points: [Point]) -> Size {
  claim if points.size == 1 { result == 0 }

  var length = 0.0
  for i in 1..points.size {
    length += F64(points[i].x - points[i - 1].x).hypot(F64(points[i].y - points[i - 1].y))
  }

  rounded(length)
}

// Visits points all along the line that joins these, which are at most about `step` apart.
pub fn walk_line(points: [Point], step: Size, visit: fn(Point)) {
  visit(points[0])
  for i in 1..points.size {
    (from, to) = (points[i - 1], points[i])
    count = line_length([from, to]).ceil_div(step)
    for done in 1..=count {
      visit(Point {
        x: from.x + (to.x - from.x) * done / count,
        y: from.y + (to.y - from.y) * done / count,
      })
    }
  }
}

pub fn rounded(length: F64) -> Int { length.round().to_int() else panic("a length is finite") }

// Returns a length in millimeters, with no unit and no trailing zeros.
pub fn in_mm(length: Int) -> Text { Millimeters.units(length).text().without_trailing_zeros() }

pub type Millimeters = Decimal(3)

pub fn Extent.text(self) -> Text { "{in_mm(@width)} x {in_mm(@height)} mm" }

expect in_mm(12_500) == "12.5" and in_mm(-1) == "-0.001" and in_mm(100_000) == "100"
expect line_length([Point { x: 0, y: 0 }, Point { x: 3, y: 4 }, Point { x: 3, y: 0 }]) == 9

expect Rect.around([Point { x: 5, y: -1 }, Point { x: 2, y: 7 }])
  == Rect { left: 2, top: -1, right: 5, bottom: 7 }
