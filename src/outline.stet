// Reads an outline that's written as SVG path data, in millimeters, and flattens its curves.
import math { pi, tau }
import scan { Scanner }
import vectors { Vec2, vec2 }
import ./geometry { Point, max_length, mm, rounded }

// The points of one unbroken line of stitching. A dot is a line with just one.
pub type Polyline = List<Point> where it.size >= 1

type Spot = Vec2<F64>

// How far a flattened curve may stray, in millimeters. A pencil hides ten times as much.
const tolerance = 0.01

// A length that's less than this is zero, but for a float's rounding. Even one that's far under a
// micrometer can decide an arc's whole shape.
const negligible = 1e-9

const reach = F64(max_length / mm)
const digits = ascii_set("0123456789")
const separators = ascii_set(" \t\r\n,")

// The last control point of the previous curve, which a smooth curve reflects.
type Handle = cubic(Spot) | quadratic(Spot)

type Pen {
  at: Spot = vec2(0.0, 0.0),
  start: Spot = vec2(0.0, 0.0),
  handle: Handle? = none,
  is_after_close: Bool = false,
  line: List<Point> = [],
  finished: List<Polyline> = [],
}

pub fn parse(path: Str) -> List<Polyline> fails scan.ParseError {
  var input = scan.new(path), pen = Pen {}, repeated: u8? = none
  input.skip_while(separators)
  if input.peek_byte() is not some('M' | 'm') { fail input.error("a path has to start with M") }

  while input.peek_byte() is some(next) {
    command = if next.is_letter() {
      _ = input.eat("{Char(next)}")
      next
    } else {
      repeated else fail input.error("expected a command")
    }

    pen.follow(command, edit input)
    repeated = match command {
      'M' => 'L'
      'm' => 'l'
      'Z' | 'z' => none
      else => command
    }

    input.skip_while(separators)
  }

  pen.lift()
  if pen.finished.is_empty() { fail input.error("the path draws nothing") }
  if pen.finished.any(line => line.any(point => max(point.x.abs(), point.y.abs()) > max_length)) {
    fail input.error("the path goes more than 100 m from its origin")
  }

  take pen.finished
}

fn Pen.follow(edit self, command: u8, edit input: Scanner) {
  origin = if command is 'a'..='z' { @at } else { vec2(0.0, 0.0) }
  handle = @handle.take()
  match command.lower_ascii() {
    'm' => {
      @lift()
      @at = spot(edit input, origin)
      @start = @at
      @is_after_close = false
    }
    'l' => @line_to(spot(edit input, origin))
    'h' => @line_to(vec2(origin.x + number(edit input), @at.y))
    'v' => @line_to(vec2(@at.x, origin.y + number(edit input)))
    'c' | 's' => {
      smooth = if handle is some(:cubic(last)) { @at + @at - last } else { @at }
      first = if command is 'C' | 'c' { spot(edit input, origin) } else { smooth }
      second = spot(edit input, origin)
      @curve_to(first, second, spot(edit input, origin))
      @handle = :cubic(second)
    }
    'q' | 't' => {
      smooth = if handle is some(:quadratic(last)) { @at + @at - last } else { @at }
      control = if command is 'Q' | 'q' { spot(edit input, origin) } else { smooth }
      end = spot(edit input, origin)
      @curve_to(@at.mix(control, 2.0 / 3.0), end.mix(control, 2.0 / 3.0), end)
      @handle = :quadratic(control)
    }
    'a' => {
      radii = spot(edit input, vec2(0.0, 0.0)).abs()
      tilt = number(edit input).to_radians()
      is_large = flag(edit input)
      is_clockwise = flag(edit input)
      end = spot(edit input, origin)
      @arc_to(radii, tilt, is_large, is_clockwise, end) catch HugeArc(_) {
        fail input.error("this arc needs a radius of over 100 m")
      }
    }
    'z' => {
      @line_to(@start)
      @lift()
      @is_after_close = true
    }
    else => fail input.error_at(input.offset() - 1, "{Char(command)} isn't a path command")
  }
}

// A line may follow a close, but only a move can start a dot.
fn Pen.lift(edit self) {
  line = Polyline.of(replace(edit @line, [])) else return
  if line.size > 1 or not @is_after_close { @finished.push(line) }
}

fn Pen.line_to(edit self, end: Spot) {
  if @line.is_empty() { @line.push(to_point(@at)) }
  if @line.last() != to_point(end) { @line.push(to_point(end)) }
  @at = end
}

fn Pen.curve_to(edit self, first: Spot, second: Spot, end: Spot) {
  start = @at

  // A chord strays by at most an eighth of the curve's second derivative.
  bend = max((start - first - first + second).length(), (first - second - second + end).length())
  steps = rounded((0.75 * bend / tolerance).sqrt()) + 1
  (leaving, crossing, arriving) = (first - start, second - first, end - second)
  extremes = turning_points(leaving.x, crossing.x, arriving.x)
    + turning_points(leaving.y, crossing.y, arriving.y)
  for t in stops(steps, extremes) {
    middle = first.mix(second, t)
    @line_to(start.mix(first, t).mix(middle, t).mix(middle.mix(second.mix(end, t), t), t))
  }

  @line_to(end)
}

// Returns where a cubic stops moving along one axis, given how far each of its control points is
// from the one before.
fn turning_points(leaving: F64, crossing: F64, arriving: F64) -> List<F64> {
  discriminant = crossing * crossing - leaving * arriving
  if discriminant < 0.0 { return [] }

  // This form of the quadratic formula stays exact as the curve nears a parabola.
  slope = leaving - crossing
  q = slope + if slope < 0.0 { -discriminant.sqrt() } else { discriminant.sqrt() }
  [q / (leaving - 2.0 * crossing + arriving), leaving / q]
}

// Returns the fractions of a curve at which its chords meet. They include any extremes that are on
// the curve, so that it keeps its true width and height.
fn stops(steps: Size, extremes: [F64]) -> List<F64> {
  even = List.filled_by(steps, step => F64(step) / F64(steps))
  (even + extremes).filter(t => 0.0 < t < 1.0).sorted_by(t => t)
}

type HugeArc {}

// Works in a frame where the ellipse is a unit circle.
fn Pen.arc_to(edit self, radii: Spot, tilt: F64, is_large: Bool, is_clockwise: Bool, end: Spot) {
  if (end - @at).length() < negligible { return }
  if min(radii.x, radii.y) < negligible { return @line_to(end) }

  // As in SVG, radii that are too short to reach the end are enlarged.
  middle = @at.mix(end, 0.5)
  half_chord = turned(@at - middle, -tilt)
  reaching = radii.scale(max(1.0, half_chord.over(radii).length()))
  if max(reaching.x, reaching.y) > reach { fail HugeArc {} }

  from = half_chord.over(reaching)
  side = if is_large == is_clockwise { -1.0 } else { 1.0 }
  center = vec2(from.y, -from.x).scale(side * max(0.0, 1.0 / from.length_squared() - 1.0).sqrt())

  first_angle = angle(from - center)
  var sweep = angle(-from - center) - first_angle
  if is_clockwise and sweep < 0.0 { sweep += tau }
  if not is_clockwise and sweep > 0.0 { sweep -= tau }

  steps = rounded(sweep.abs() * (max(reaching.x, reaching.y) / (8.0 * tolerance)).sqrt()) + 1
  rightmost = angle(turned(vec2(1.0, 0.0), -tilt).times(reaching))
  lowest = angle(turned(vec2(0.0, 1.0), -tilt).times(reaching))
  var extremes = List<F64>()
  for half_turns in -4..=4 {
    for extreme in [rightmost, lowest] {
      extremes.push((extreme + pi * F64(half_turns) - first_angle) / sweep)
    }
  }

  for t in stops(steps, extremes) {
    on_circle = center + turned(vec2(1.0, 0.0), first_angle + sweep * t)
    @line_to(middle + turned(on_circle.times(reaching), tilt))
  }

  @line_to(end)
}

fn angle(spot: Spot) -> F64 { spot.y.atan2(spot.x) }

fn turned(spot: Spot, by: F64) -> Spot {
  vec2(spot.x * by.cos() - spot.y * by.sin(), spot.x * by.sin() + spot.y * by.cos())
}

fn to_point(spot: Spot) -> Point {
  Point { x: rounded(spot.x * F64(mm)), y: rounded(spot.y * F64(mm)) }
}

fn spot(edit input: Scanner, origin: Spot) -> Spot {
  x = number(edit input)
  origin + vec2(x, number(edit input))
}

// Numbers need no separator where none could be mistaken, so "1.5.5-2" is three of them.
fn number(edit input: Scanner) -> F64 {
  input.skip_while(separators)
  start = input.offset()
  _ = input.eat("-") or input.eat("+")
  input.skip_while(digits)
  if input.eat(".") { input.skip_while(digits) }
  if input.eat("e") or input.eat("E") {
    _ = input.eat("-") or input.eat("+")
    input.skip_while(digits)
  }

  value = input.text_since(start).to_float() else fail input.error_at(start, "expected a number")
  if value.abs() > reach { fail input.error_at(start, "this number is over 100 m") }
  value
}

fn flag(edit input: Scanner) -> Bool {
  input.skip_while(separators)
  if input.eat("1") { return true }
  if input.eat("0") { return false }
  fail input.error("expected an arc's flag, 0 or 1")
}
