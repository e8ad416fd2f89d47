// Runs designs that have dots, and checks their summaries. test/dots.py looks at the other outputs.
import server/scenarios { CommandResult }
import ./command { run_design, with_tool }

// Returns a design that has these members, and a red and a black thread.
fn dotted(more: Str, black_strands: Int = 1) -> Text {
  black = "\{\"color\": \"#000000\", \"strands\": {black_strands}}"
  threads = `{"red": {"color": "#b3261e"}, "black": ` + black + "}"
  "\{\"name\": \"Dots\", \"threads\": {threads}, {more}}"
}

test "a motif's eye takes a stitch" with scenarios {
  eye = `
    "motifs": {"eye": {"lines": {"red": "M0 0 H40 V40 H0 Z M20 20 h0"}}},
    "center": {"motif": "eye", "share": 50}
    `

  with_tool(() => {
    summary = run_design(dotted(eye), "300x300mm").stdout
    expect summary.contains("1 red    #b3261e  0.16 m        33     1 m\n")
    expect summary.contains("Work: 33 stitches")
  })
}

test "a thread may have only dots, each with its tail" with scenarios {
  seeds = `
    "motifs": {"pod": {"lines": {
      "red": "M0 0 h0 H40 v0 V40 H0 Z Z M5 5",
      "black": "M10 20 h0 M20 20 z M30 20 L30 20 v0 M35 35 a2 2 0 0 1 0 0"
    }}},
    "corners": {"motif": "pod", "share": 20},
    "stitching": {"tail": 500, "waste": 0}
    `

  summary = """
    Dots, 300 x 300 mm

    Field    Motif  Scale  Count
    corners  pod     100%      4

    Thread   Color      Line  Stitches  To buy
    1 red    #b3261e  0.64 m       128     4 m
    2 black  #000000  0.00 m        12    13 m

    Work: 140 stitches, or 0.2 hours at 600 an hour
    Tracing pages: 4 of a4, 2 across and 2 down

    """

  with_tool(() => {
    expect run_design(dotted(seeds, black_strands: 2), "300x300mm")
      == CommandResult { stdout: summary }
  })
}

test "a dot counts in its motif's length along a border" with scenarios {
  beads = `
    "motifs": {"bead": {"lines": {"red": "M0 0 h20 v10 h-20 z", "black": "M30 5 h0"}}},
    "borders": [{"width": 25, "motif": "bead", "gap": {"min": 10, "max": 10}}]
    `

  summary = """
    Dots, 400 x 480 mm

    Border  Motif  Scale  Sides        Repeats   Length      Gap
    1       bead    100%  top, bottom        8  30.0 mm  10.0 mm
                          left, right       10  30.0 mm  10.0 mm

    Thread   Color      Line  Stitches  To buy
    1 red    #b3261e  2.16 m       432     7 m
    2 black  #000000  0.00 m        36     3 m

    Work: 468 stitches, or 0.8 hours at 600 an hour
    Tracing pages: 6 of a4, 3 across and 2 down

    """

  with_tool(() => {
    expect run_design(dotted(beads), "400x480mm") == CommandResult { stdout: summary }
  })
}

test "a dot counts in the size of a center" with scenarios {
  moon = `
    "motifs": {"moon": {
      "lines": {"red": "M0 0 H40 V40 H0 Z", "black": "M50 20 h0"}, "scale": {"min": 50, "max": 500}
    }},
    "center": {"motif": "moon", "share": 50},
    "margin": 16
    `

  summary = """
    Dots, 440 x 440 mm

    Field   Motif  Scale  Count
    center  moon    400%      1

    Thread   Color      Line  Stitches  To buy
    1 red    #b3261e  0.64 m       128     2 m
    2 black  #000000  0.00 m         1     1 m

    Work: 129 stitches, or 0.2 hours at 600 an hour
    Tracing pages: 6 of a4, 3 across and 2 down

    """

  with_tool(() => {
    expect run_design(dotted(moon), "440x440mm") == CommandResult { stdout: summary }
  })
}

test "a border may be of single dots, unless it's too fine" with scenarios {
  knots = `
    "motifs": {"knot": {"lines": {"black": "M0 0 h0"}}},
    "borders": [
      {"width": 10, "motif": "knot", "gap": {"min": 10, "max": 10}, "corner": "knot", "rail": "red"}
    ]
    `

  summary = """
    Dots, 250 x 350 mm

    Border  Motif  Scale  Sides        Repeats  Length      Gap
    1       knot    100%  top, bottom       20  0.0 mm  10.0 mm
                          left, right       30  0.0 mm  10.0 mm

    Thread   Color      Line  Stitches  To buy
    1 red    #b3261e  2.08 m       416     4 m
    2 black  #000000  0.00 m       104     8 m

    Work: 520 stitches, or 0.9 hours at 600 an hour
    Tracing pages: 4 of a4, 2 across and 2 down

    """

  with_tool(() => {
    expect run_design(dotted(knots), "250x350mm") == CommandResult { stdout: summary }

    fine = knots.replace(`"min": 10, "max": 10`, `"min": 0.25, "max": 0.25`)
    refused = run_design(dotted(fine), "250x350mm")
    expect refused.exit_code == 1 and refused.stdout == "" and refused.stderr.contains("too fine")
  })
}

test "a thread that has only a move is refused" with scenarios {
  blind = `
    "motifs": {"eye": {"lines": {"red": "M0 0 H40 V40 H0 Z", "black": "M20 20"}}},
    "center": {"motif": "eye", "share": 50}
    `

  with_tool(() => {
    refused = run_design(dotted(blind), "300x300mm")
    expect refused.exit_code == 2 and refused.stdout == "" and refused.stderr.contains("nothing")
  })
}
