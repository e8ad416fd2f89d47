// The colors that the sheets are printed in.
import ./design { Color }
import ./pdf { Rgb }

pub const black = Rgb { red: 0.0, green: 0.0, blue: 0.0 }
pub const gray = Rgb { red: 0.5, green: 0.5, blue: 0.5 }
pub const light_gray = Rgb { red: 0.75, green: 0.75, blue: 0.75 }

// A pale thread is printed darker, or its lines couldn't be seen on the paper.
pub fn ink(color: Color) -> Rgb {
  (red, green, blue) = (channel(color, 1), channel(color, 3), channel(color, 5))
  dimming = 0.6 / max(0.6, 0.3 * red + 0.59 * green + 0.11 * blue)
  Rgb { red: red * dimming, green: green * dimming, blue: blue * dimming }
}

fn channel(color: Color, at: Int) -> F64 {
  F64(color[at..at + 2].parse_digits(16) else panic("a color has hex digits")) / 255.0
}

expect ink("#ff0000") == Rgb { red: 1.0, green: 0.0, blue: 0.0 }
expect 0.59 < ink("#ffffff").green < 0.61
expect ink("#3366cc") == Rgb { red: 0.2, green: 0.4, blue: 0.8 }
