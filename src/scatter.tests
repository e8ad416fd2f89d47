import ./design { Design }
import ./layout { Layout, lay_out }

// Returns a design that scatters a motif for each of these paths. They're named 0, 1 and so on.
fn scattering(paths: [Text], is_upright: Bool, spacing: Int, more: Str = "") -> Design {
  var motifs = List<Text>(), names = List<Text>()
  for at, path in paths {
    motifs.push("\"{at}\": \{\"lines\": \{\"red\": \"{path}\"}, \"upright\": {is_upright}}")
    names.push("\"{at}\"")
  }

  design.parse("""
    \{
      "name": "Scatter", "threads": \{"red": \{"color": "#b3261e"}},
      "motifs": \{{motifs.join(", ")}},
      "scatter": \{"motifs": [{names.join(", ")}], "spacing": {geometry.in_mm(spacing)}}{more}
    }
    """)
}

// The margin and the clearance come to this.
const edge = 19 * mm

fn in_field(chosen: Design, width: Int, height: Int) -> Layout {
  lay_out(chosen, Extent { width: width + 2 * edge, height: height + 2 * edge })
}

const hut: Text = "M0 20 L20 0 L40 20 V56 H0 Z"

test "huts go all along a band, even if they fit it exactly" {
  cloth = in_field(scattering([hut], true, 24 * mm), 1462 * mm, each(56, 57, 58) * mm).cloth
  lefts = cloth.pieces.map(piece => piece.at.x - edge).sorted()

  // One more would take 40 mm, and 37 mm on each side that has a neighbor. Roofs slope, but the
  // walls are side by side.
  expect not lefts.is_empty() and lefts[0] < 77 * mm
  expect lefts[lefts.size - 1] + 40 * mm > (1462 - 77) * mm
  for i in 1..lefts.size { expect lefts[i] - lefts[i - 1] - 40 * mm < 114 * mm }
}

test "thin streaks leave no tall bare patch" {
  cloth = in_field(scattering(["M0 0 H200"], true, 5 * mm), 1462 * mm, 1962 * mm).cloth

  // One more would take 8.5 mm on every side.
  for left in edge..=edge + 1262 * mm by 10 * mm {
    beside = cloth.pieces.filter(piece => (piece.at.x - left).abs() < 208_500)
    rows = beside.map(piece => piece.at.y).sorted()
    for i in 1..rows.size { expect rows[i] - rows[i - 1] < 17 * mm }
  }
}
