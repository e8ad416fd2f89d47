import ./geometry { Extent }
import ./layout { lay_out }
import ./samples { sample }

const members = `
  "borders": [
    {"width": 30, "motif": "flag", "gap": {"min": 0, "max": 0}, "corner": "tile", "rail": "red"}
  ],
  "stitching": {"stitch": 4, "thickness": 2, "tail": 50, "waste": 25, "stitches_per_hour": 500}
  `

test "each thread's lines are measured as they're placed, stretch and all" {
  chosen = sample(members)
  tallies = tally_threads(chosen, lay_out(chosen, Extent { width: 146 * mm, height: 107 * mm }))

  // Red has six poles of 20 mm, four tiles of 80 mm, and rails of 426 and 186 mm. Blue has four
  // flags of 43 mm and two of 37 mm.
  expect tallies == [
    Tally { lines: 12, length: 1052 * mm, stitches: 6 * 5 + 4 * 20 + 107 + 47 },
    Tally { lines: 6, length: 246 * mm, stitches: 4 * 11 + 2 * 9 },
  ]
}

test "thread is allowed for the layers, the tails, the strands and waste" {
  stitching = sample(members).stitching
  tally = Tally { lines: 10, length: 1000 * mm, stitches: 250 }
  expect tally.thread_meters(stitching, 2) == (1.0 + 1.0 + 0.5) * 2.0 * 1.25
  expect hours(250, stitching) == 0.5
}
