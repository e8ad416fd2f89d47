// A quilt's size as a buyer gives it, such as 150x200cm or 60x80in.
import ./geometry { Extent, Length, mm }

table Unit    | micrometers: Int | suffix: Str {
  millimeters | mm               | "mm"
  centimeters | 10 * mm          | "cm"
  inches      | 25_400           | "in"
}

type Amount = Decimal(3)

// The unit is required, since a guess would cost a quilt.
pub fn parse(text: Str) -> Extent? {
  unit = try Unit.all.first_where(unit => text.ends_with(unit.suffix))
  (width, height) = text.trim_suffix(unit.suffix).cut('x')
  Extent { width: try parse_side(width, unit), height: try parse_side(try height, unit) }
}

fn parse_side(text: Str, unit: Unit) -> Length? {
  thousandths = (try Amount.read(text.trim())).units
  length = try Length.of((try thousandths.checked_mul(unit.micrometers)) / 1000)
  if length > 0 { length } else { none }
}

expect parse("150x200.5cm") == Extent { width: 1_500_000, height: 2_005_000 }
expect parse("60 x 80 in") == Extent { width: 1_524_000, height: 2_032_000 }
expect parse("100000x1mm") == Extent { width: 100_000_000, height: 1000 }
expect parse(each("150x200", "150cm", "0x5cm", "-1x5cm", "1x2x3cm", "100001x1mm", "xmm")) is none
