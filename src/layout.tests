import ./geometry { mm }
import ./samples { design_file, features, laid_out, points_by_piece, with_dashes, with_tile }

fn misfit(members: Str, width: Int, height: Int) -> Text {
  _ = laid_out(members, width, height) catch Misfit(e) { return e.message }
  "none"
}

// Describes each piece as "left,top widthxheight turn", in millimeters and degrees.
fn pieces(layout: Layout) -> List<Text> {
  layout.cloth.pieces.map(piece => {
    figure = layout.cloth.figures[piece.figure]
    [x, y, width, height] = [
      piece.at.x,
      piece.at.y,
      figure.extent().width,
      figure.extent().height,
    ].map(length => geometry.in_mm(length)) else panic("there are four")
    "{x},{y} {width}x{height} {figure.turn}"
  })
}

fn border(width: Int, motif: Str, min_gap: Int, max_gap: Int, more: Str = "") -> Text {
  gap = `"gap": {"min": ` + "{min_gap}, \"max\": {max_gap}}"
  "\{\"width\": {width}, \"motif\": \"{motif}\", {gap}{more}}"
}

fn borders(entries: [Text]) -> Text { "\"borders\": [{entries.join(", ")}]" }

test "motifs face outward, and are stretched to meet the corner squares" {
  layout = laid_out(borders([border(30, "flag", 0, 0, `, "corner": "flag"`)]), 146, 107)
  expect pieces(layout) == [
    "40,15 33x20 0",
    "73,15 33x20 0",
    "40,72 33x20 180",
    "73,72 33x20 180",
    "15,40 20x27 270",
    "111,40 20x27 90",
    "15.1,18.4 19.8x13.2 0",
    "114.4,15.1 13.2x19.8 90",
    "111.1,75.4 19.8x13.2 180",
    "18.4,72.1 13.2x19.8 270",
  ]
}

test "an upright motif stands the same way on every side and corner" {
  layout = laid_out(borders([border(50, "tree", 10, 10, `, "corner": "tree"`)]), 150, 174)
  expect pieces(layout) == [
    "65,15 20x40 0", "65,119 20x40 0", "25,65 20x44 0", "105,65 20x44 0",
    "25,15 20x40 0", "105,15 20x40 0", "105,119 20x40 0", "25,119 20x40 0",
  ]
}

test "a motif shrinks within its limits if that's the only way to fill the sides" {
  layout = laid_out(borders([border(50, "gem", 0, 0)]), 210, 180)
  expect layout.bands[0].fit.scale == 75
  expect layout.bands[0].fit.horizontal.count == 3 and layout.bands[0].fit.vertical.count == 2
}

test "tiles of an inch and a quarter fill sides of 50 and 60 inches" {
  tiles = with_tile("M0 0 h31.75 v31.75 h-31.75 z", borders([border(50, "tile", 0, 0)]))
  fit = lay_out(tiles, Extent { width: 1390 * mm, height: 1644 * mm }).bands[0].fit
  expect fit.horizontal.count == 40 and fit.vertical.count == 48
}

test "an enlarged vine joins up, whatever length it's drawn" {
  source = design_file(borders([border(90, "flag", 0, 0)])).replace("h30 v10", "h30.001 v10")
  cloth = lay_out(design.parse(source), Extent { width: 800 * mm, height: 800 * mm }).cloth
  expect cloth.pieces[0].footprint.x.high == cloth.pieces[1].footprint.x.low
}

test "a rail that two borders share is drawn once" {
  railed = ["red", "blue"].map(thread => border(30, "tile", 0, 20, ", \"rail\": \"{thread}\""))
  layout = laid_out(borders([railed[0], railed[1], border(30, "tile", 0, 20), railed[1]]), 500, 500)
  expect layout.rails.map(rail => (rail.thread, rail.points[0].x / mm))
    == [(0, 10), (0, 40), (1, 70), (1, 100), (1, 130)]
}

test "a design that can't fit is refused with the reason" {
  tiles = border(30, "tile", 0, 0)
  expect misfit(borders([]), 20, 500) == "the margin takes up the whole quilt"
  expect misfit(borders([tiles, tiles]), 140, 500) == "border 2: the quilt is too small to hold it"
  expect misfit(borders([border(8, "tile", 0, 0)]), 500, 500)
    == `border 1: it has to be 22 mm wider to hold "tile"`
  expect misfit(borders([border(25, "flag", 0, 9, `, "corner": "tile"`)]), 500, 500)
    == `border 1: it has to be 5 mm wider to hold "tile"`
  expect misfit(borders([tiles]), 500, 510)
    .starts_with(`border 1: whole repeats of "tile" can't fill sides of 420 and 430 mm.`)
}

test "the center and corners take their shares of the field" {
  expect pieces(laid_out(features, 430, 630)) == [
    "115,215 200x200 0", "15,15 60x40 0", "375,15 40x60 90", "355,575 60x40 180",
    "15,555 40x60 270",
  ]
}

test "the center and corners stop growing at their limits" {
  expect laid_out(features, 3000, 3000).field == FieldFit { center: 1000, corners: 400 }
}

test "a center and corners that would collide shrink together" {
  crowded = `"center": {"motif": "gem", "share": 100}, "corners": {"motif": "gem", "share": 60}`

  // Along a diagonal, the center's half width and a corner's 1.5 widths have to fit in 192.9 mm.
  expect laid_out(crowded, 230, 230).field == FieldFit { center: 340, corners: 204 }
  expect misfit(features, 50, 50)
    == "the field is too small for the center and corners at their least scale"
}

// Gives each piece's points on the quilt, in millimeters.
fn traced(layout: Layout) -> List<Text> {
  points_by_piece(layout.cloth).map(points => {
    points.map(point => "{geometry.in_mm(point.x)},{geometry.in_mm(point.y)}").join(" ")
  })
}

fn mirrored(motif: Str, share: Int) -> Text {
  "\"corners\": \{\"motif\": \"{motif}\", \"share\": {share}, \"mirror\": true}"
}

test "mirrored corners are flipped left to right, and then top to bottom" {
  expect traced(laid_out(mirrored("flag", 15), 430, 630)) == [
    "15,55 15,15 15,15 75,15 75,35",
    "415,55 415,15 415,15 355,15 355,35",
    "415,575 415,615 415,615 355,615 355,595",
    "15,575 15,615 15,615 75,615 75,595",
  ]
}

test "upright corners face each other too, but none stands on its head" {
  expect traced(laid_out(mirrored("tree", 10), 430, 630)) == [
    "25,55 25,15 35,25 15,25",
    "405,55 405,15 395,25 415,25",
    "405,615 405,575 395,585 415,585",
    "25,615 25,575 35,585 15,585",
  ]
}

test "mirrored corners that would crowd each other shrink, and the center with them" {
  members = `"center": {"motif": "gem", "share": 20}, ` + mirrored("flag", 50)
  expect laid_out(members.replace("true", "false"), 230, 630).field
    == FieldFit { center: 100, corners: 333 }

  // Side by side, two flags and the clearance have to fit in 200 mm.
  expect laid_out(members, 230, 630).field == FieldFit { center: 97, corners: 323 }
}

test "a border's repeats may be half a millimeter apart, and no closer" {
  tight = `"borders": [{"width": 20, "motif": "tile", "gap": {"min": 0.1, "max": 0.1}}]`
  size = Extent { width: 100 * mm, height: 100 * mm }
  expect lay_out(with_dashes(tight), size).cloth.pieces.size == 4 * 80
  expect lay_out(with_dashes(tight.replace("0.1", "0")), size) fails Misfit {
    message: `border 1: "tile" and its gap come to under 0.5 mm, which is too fine to trace. `
      + "Are the design's lengths in millimeters?",
  }
}
