import ./geometry { Extent }
import ./layout { lay_out }
import ./samples { sample }

const members = `
  "borders": [
    {"width": 30, "motif": "flag", "gap": {"min": 0, "max": 0}, "corner": "tile", "rail": "red"}
  ],
  "stitching": {"stitch": 4, "thickness": 2, "tail": 50, "waste": 25, "stitches_per_hour": 500}
  `

test "each thread's lines are measured as they're placed, stretch and all" {
  chosen = sample(members)
  tallies = tally_threads(chosen, lay_out(chosen, Extent { width: 146 * mm, height: 107 * mm }))

  // Red has six poles of 20 mm, four tiles of 80 mm, and rails of 426 and 186 mm. Blue has four
  // flags of 43 mm and two of 37 mm.
  expect tallies == [
    Tally { lines: 12, length: 1052 * mm, stitches: 6 * 5 + 4 * 20 + 107 + 47 },
    Tally { lines: 6, length: 246 * mm, stitches: 4 * 11 + 2 * 9 },
  ]
}

test "thread is allowed for the layers, the tails, the strands and waste" {
  stitching = sample(members).stitching
  tally = Tally { lines: 1000, length: 100_000 * mm, stitches: 25_000 }
  expect tally.meters_to_buy(stitching, 2).to_int() == (100 + 100 + 50) * 2 * 125 / 100
  expect hours(250, stitching) == 0.5
}

test "thread is rounded up, but a whole number of meters isn't" {
  // In floating point, 50 times 1.1 is a little over 55.
  expect Tally { length: 50_000 * mm }.meters_to_buy(Stitching {}, 1).to_int() == 55
  expect Tally { length: 50_000 * mm + 1 }.meters_to_buy(Stitching {}, 1).to_int() == 56
  expect Tally {}.meters_to_buy(Stitching {}, 1).to_int() == 0
}
