// Runs designs that have mirrored corners, and checks their summaries. test/mirror.py looks at the
// other outputs.
import server/scenarios { CommandResult }
import ./command { run_design, with_tool }

const hooks = `
  {
    "name": "Hooks",
    "threads": {"red": {"color": "#b3261e"}, "cream": {"color": "#fffdf0"}},
    "motifs": {"hook": {"lines": {"red": "M0 44 V0 H74 V21"}}},
    "ground": {"thread": "cream", "spacing": 10},
    "corners": {"motif": "hook", "share": 40, "mirror": true}
  }
  `

test "the ground goes around the corners, whether or not they're mirrored" with scenarios {
  facing = """
    Hooks, 238 x 338 mm

    Field    Motif  Scale  Count
    corners  hook    100%      4

    Ground  Thread  Rows    Apart  Runs    Line
    across  cream     31  10.0 mm    39  5.76 m

    Thread   Color      Line  Stitches  To buy
    1 red    #b3261e  0.56 m       112     2 m
    2 cream  #fffdf0  5.76 m     1,150    13 m

    Work: 112 stitches, or 0.2 hours at 600 an hour
    Ground: 1,150 stitches, or 1.9 hours at 600 an hour
    Total: 1,262 stitches, or 2.1 hours
    Tracing pages: 4 of a4, 2 across and 2 down

    """

  chasing = """
    Hooks, 238 x 338 mm

    Field    Motif  Scale  Count
    corners  hook    100%      4

    Ground  Thread  Rows    Apart  Runs    Line
    across  cream     31  10.0 mm    35  5.83 m

    Thread   Color      Line  Stitches  To buy
    1 red    #b3261e  0.56 m       112     2 m
    2 cream  #fffdf0  5.83 m     1,164    13 m

    Work: 112 stitches, or 0.2 hours at 600 an hour
    Ground: 1,164 stitches, or 1.9 hours at 600 an hour
    Total: 1,276 stitches, or 2.1 hours
    Tracing pages: 4 of a4, 2 across and 2 down

    """

  with_tool(() => {
    expect run_design(hooks, "238x338mm") == CommandResult { stdout: facing }
    expect run_design(hooks.replace("true", "false"), "238x338mm")
      == CommandResult { stdout: chasing }
  })
}

test "mirrored corners may have dots, and share the field with a center" with scenarios {
  source = `
    {
      "name": "Buds",
      "threads": {"red": {"color": "#b3261e"}, "cream": {"color": "#fffdf0"}},
      "motifs": {
        "bead": {"lines": {"red": "M0 0 h20 v10 h-20 z"}},
        "kite": {"lines": {"red": "M30 0 L60 40 L30 80 L0 40 Z"}},
        "bud": {
          "lines": {"red": "M0 0 L26 5 L30 21 L8 24 Z", "cream": "M40 9 h0"},
          "scale": {"min": 50, "max": 200}
        }
      },
      "borders": [{"width": 25, "motif": "bead", "gap": {"min": 0, "max": 4}, "rail": "red"}],
      "center": {"motif": "kite", "share": 40},
      "corners": {"motif": "bud", "share": 30, "mirror": true},
      "ground": {"thread": "cream", "spacing": 8, "direction": "down"}
    }
    `

  summary = """
    Buds, 300 x 400 mm

    Border  Motif  Scale  Sides        Repeats   Length     Gap
    1       bead    100%  top, bottom       10  20.0 mm  2.0 mm
                          left, right       15  20.0 mm  1.3 mm

    Field    Motif  Scale  Count
    center   kite    100%      1
    corners  bud     159%      4

    Ground  Thread  Rows   Apart  Runs    Line
    down    cream     28  7.9 mm    44  7.36 m

    Thread   Color      Line  Stitches  To buy
    1 red    #b3261e  6.14 m     1,228    15 m
    2 cream  #fffdf0  7.36 m     1,474    17 m

    Work: 1,232 stitches, or 2.1 hours at 600 an hour
    Ground: 1,470 stitches, or 2.5 hours at 600 an hour
    Total: 2,702 stitches, or 4.5 hours
    Tracing pages: 4 of a4, 2 across and 2 down

    """

  with_tool(() => {
    expect run_design(source, "300x400mm") == CommandResult { stdout: summary }
  })
}

const runner = `
  {
    "name": "Runner",
    "threads": {"red": {"color": "#b3261e"}},
    "motifs": {"flag": {"lines": {"red": "M0 30 V0 H80 V30 L40 15"}}},
    "corners": {"motif": "flag", "share": 60, "mirror": true}
  }
  `

test "a long, low motif suits a table runner only if it's mirrored" with scenarios {
  summary = """
    Runner, 338 x 108 mm

    Field    Motif  Scale  Count
    corners  flag    100%      4

    Thread  Color      Line  Stitches  To buy
    1 red   #b3261e  0.73 m       148     2 m

    Work: 148 stitches, or 0.2 hours at 600 an hour
    Tracing pages: 2 of a4, 2 across and 1 down

    """

  with_tool(() => {
    expect run_design(runner, "338x108mm") == CommandResult { stdout: summary }
    expect run_design(runner.replace("true", "false"), "338x108mm").exit_code == 1
  })
}

test "on a narrow quilt, mirrored corners shrink to their limit and no further" with scenarios {
  narrow =
    runner.replace("Runner", "Narrow").replace(`15"}`, `15"}, "scale": {"min": 50, "max": 100}`)
  summary = """
    Narrow, 188 x 338 mm

    Field    Motif  Scale  Count
    corners  flag     91%      4

    Thread  Color      Line  Stitches  To buy
    1 red   #b3261e  0.67 m       132     2 m

    Work: 132 stitches, or 0.2 hours at 600 an hour
    Tracing pages: 2 of a4, 1 across and 2 down

    """

  with_tool(() => {
    expect run_design(narrow, "188x338mm") == CommandResult { stdout: summary }

    refused = run_design(narrow.replace("50", "92"), "188x338mm")
    expect refused.exit_code == 1 and refused.stdout == "" and refused.stderr.contains("corners")
  })
}

test "a mirror that isn't true or false is a mistake, and so is a center's" with scenarios {
  (from, to, named) = each(("true", `"yes"`, "mirror"), ("corners", "center", "center"))
  with_tool(() => {
    refused = run_design(hooks.replace(from, to), "238x338mm")
    expect refused.exit_code == 2 and refused.stdout == "" and refused.stderr.contains(named)
  })
}
