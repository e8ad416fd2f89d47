// Turns points about the origin. It works in whole numbers, so that proofs can follow a motif's
// lines through it.
import ./geometry { Point }

pub type Degrees = Int where 0 <= it < 360

// A motif on the quilt is only ever turned by a multiple of this many degrees.
pub const turn_step = 15

// Sines and cosines are multiples of 1 / unit, which is as fine as a float's.
const unit = 1 << 60

type Ratio = Int where -unit <= it <= unit

// The squares add up to 1, to 15 places. So turning changes no length, and mirrors nothing.
data Rotation { cosine: Ratio, sine: Ratio }
  where (i128(cosine) * cosine + i128(sine) * sine - i128(unit) * unit).abs() <= i128(unit) * 1024

const rotations: List<Rotation> = List.filled_by(360, turn => {
  angle = F64(turn).to_radians()
  Rotation { cosine: ratio(angle.cos()), sine: ratio(angle.sin()) }
})

fn ratio(value: F64) -> Ratio {
  (value * F64(unit)).round().to_int() else panic("it's at most 1")
}

table rotation(turn: Degrees) -> Rotation {
  0    => Rotation { cosine: unit, sine: 0 }
  90   => Rotation { cosine: 0, sine: unit }
  180  => Rotation { cosine: -unit, sine: 0 }
  270  => Rotation { cosine: 0, sine: -unit }
  else => rotations[turn]
}

// Turning (x, y) clockwise takes it to (to_x, to_y), to the nearest micrometer.
pub spec fn turns_to(x: Int, y: Int, turn: Degrees, to_x: Int, to_y: Int) -> Bool {
  match turn {
    0 => to_x == x and to_y == y
    90 => to_x == -y and to_y == x
    180 => to_x == -x and to_y == -y
    270 => to_x == y and to_y == -x
    else => {
      Rotation { cosine, sine } = rotations[turn]
      2 * (to_x * unit - (x * cosine - y * sine)).abs() <= unit
        and 2 * (to_y * unit - (x * sine + y * cosine)).abs() <= unit
    }
  }
}

pub fn turned(point: Point, turn: Degrees) -> Point {
  claim turns_to(point.x, point.y, turn, result.x, result.y)

  Rotation { cosine, sine } = rotation(turn)
  (x, y) = (i128(point.x), i128(point.y))
  Point { x: nearest(x * cosine - y * sine), y: nearest(x * sine + y * cosine) }
}

fn nearest(scaled: i128) -> Int { Int((scaled + unit / 2).floor_div(unit)) }

test "a point turns clockwise by that many degrees, and stays as far from the origin" {
  for turn in 0..360 {
    to = turned(Point { x: 30_000_000, y: 40_000_000 }, turn)
    angle = F64(turn).to_radians() + (4.0).atan2(3.0)
    expect (F64(to.x) - 5e7 * angle.cos()).abs() <= 0.501
    expect (F64(to.y) - 5e7 * angle.sin()).abs() <= 0.501
  }
}
