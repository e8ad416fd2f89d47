// Runs designs that have a ground, and checks their summaries. quilting.tests checks where the runs
// are, and test/ground.py finds them on the pages.
import server/scenarios { CommandResult }
import ./command { run_design, with_tool }
import ./samples { design_file }

const plain = `
  {
    "name": "Plain",
    "threads": {"cream": {"color": "#fffdf0"}},
    "motifs": {},
    "ground": {"thread": "cream", "spacing": 10}
  }
  `

test "a plain quilt's ground is a run to each row" with scenarios {
  summary = """
    Plain, 200 x 300 mm

    Ground  Thread  Rows   Apart  Runs    Line
    across  cream     28  9.7 mm    28  4.54 m

    Thread   Color      Line  Stitches  To buy
    1 cream  #fffdf0  4.54 m       896    10 m

    Work: 0 stitches, or 0.0 hours at 600 an hour
    Ground: 896 stitches, or 1.5 hours at 600 an hour
    Total: 896 stitches, or 1.5 hours
    Tracing pages: 4 of a4, 2 across and 2 down

    """

  with_tool(() => {
    expect run_design(plain, "200x300mm") == CommandResult { stdout: summary }
  })
}

test "the ground goes around a motif, and a shared thread is rounded up once" with scenarios {
  source = `
    {
      "name": "Tile",
      "threads": {"red": {"color": "#b3261e"}},
      "motifs": {"tile": {"lines": {"red": "M0 0 H52 V52 H0 Z"}}},
      "center": {"motif": "tile", "share": 50},
      "stitching": {"waste": 20},
      "ground": {"thread": "red", "spacing": 10}
    }
    `

  summary = """
    Tile, 238 x 238 mm

    Field   Motif  Scale  Count
    center  tile    100%      1

    Ground  Thread  Rows    Apart  Runs    Line
    across  red       21  10.0 mm    26  3.90 m

    Thread  Color      Line  Stitches  To buy
    1 red   #b3261e  4.11 m       822    10 m

    Work: 42 stitches, or 0.1 hours at 600 an hour
    Ground: 780 stitches, or 1.3 hours at 600 an hour
    Total: 822 stitches, or 1.4 hours
    Tracing pages: 2 of a4, 2 across and 1 down

    """

  with_tool(() => {
    expect run_design(source, "238x238mm") == CommandResult { stdout: summary }
  })
}

test "the ground may go down inside a border, with its own gap, stitch and rate" with scenarios {
  source = `
    {
      "name": "Kite",
      "threads": {"red": {"color": "#b3261e"}, "cream": {"color": "#fffdf0", "strands": 2}},
      "motifs": {
        "bead": {"lines": {"red": "M0 0 h20 v10 h-20 z"}},
        "kite": {"lines": {"red": "M30 0 L60 40 L30 80 L0 40 Z"}, "scale": {"min": 50, "max": 150}}
      },
      "borders": [{"width": 25, "motif": "bead", "gap": {"min": 0, "max": 4}, "rail": "red"}],
      "center": {"motif": "kite", "share": 60},
      "ground": {
        "thread": "cream", "spacing": 9, "direction": "down", "gap": 5,
        "stitch": 8, "stitches_per_hour": 900
      }
    }
    `

  summary = """
    Kite, 300 x 400 mm

    Border  Motif  Scale  Sides        Repeats   Length     Gap
    1       bead    100%  top, bottom       10  20.0 mm  2.0 mm
                          left, right       15  20.0 mm  1.3 mm

    Field   Motif  Scale  Count
    center  kite    150%      1

    Ground  Thread  Rows   Apart  Runs    Line
    down    cream     25  8.8 mm    36  6.95 m

    Thread   Color      Line  Stitches  To buy
    1 red    #b3261e  5.66 m     1,132    14 m
    2 cream  #fffdf0  6.95 m       872    26 m

    Work: 1,132 stitches, or 1.9 hours at 600 an hour
    Ground: 872 stitches, or 1.0 hours at 900 an hour
    Total: 2,004 stitches, or 2.9 hours
    Tracing pages: 4 of a4, 2 across and 2 down

    """

  with_tool(() => {
    expect run_design(source, "300x400mm") == CommandResult { stdout: summary }
  })
}

test "the ground enters a cup, but not a jar" with scenarios {
  source = `
    {
      "name": "Cup and jars",
      "threads": {"red": {"color": "#b3261e"}, "cream": {"color": "#fffdf0"}},
      "motifs": {
        "cup": {"lines": {"red": "M0 0 V64 H80 V0 M69 0 V64"}},
        "jar": {"lines": {"red": "M17 0 H0 V41 H41 V0 H24"}}
      },
      "center": {"motif": "cup", "share": 50},
      "corners": {"motif": "jar", "share": 20},
      "ground": {"thread": "cream", "spacing": 10}
    }
    `

  summary = """
    Cup and jars, 238 x 238 mm

    Field    Motif  Scale  Count
    center   cup     100%      1
    corners  jar     100%      4

    Ground  Thread  Rows    Apart  Runs    Line
    across  cream     21  10.0 mm    34  3.05 m

    Thread   Color      Line  Stitches  To buy
    1 red    #b3261e  0.90 m       179     2 m
    2 cream  #fffdf0  3.05 m       606     8 m

    Work: 179 stitches, or 0.3 hours at 600 an hour
    Ground: 606 stitches, or 1.0 hours at 600 an hour
    Total: 785 stitches, or 1.3 hours
    Tracing pages: 2 of a4, 2 across and 1 down

    """

  with_tool(() => {
    expect run_design(source, "238x238mm") == CommandResult { stdout: summary }
  })
}

test "the ground passes dots, and may be exactly the gap from one" with scenarios {
  source = `
    {
      "name": "Knots",
      "threads": {"red": {"color": "#b3261e"}, "cream": {"color": "#fffdf0"}},
      "motifs": {"knots": {"lines": {"red": "M0 0 h0 M60 6 h0"}}},
      "margin": 18,
      "clearance": 5,
      "center": {"motif": "knots", "share": 50},
      "stitching": {"stitch": 3, "tail": 100, "stitches_per_hour": 500},
      "ground": {"thread": "cream", "spacing": 8}
    }
    `

  summary = """
    Knots, 206 x 206 mm

    Field   Motif  Scale  Count
    center  knots   100%      1

    Ground  Thread  Rows   Apart  Runs    Line
    across  cream     21  8.0 mm    23  3.34 m

    Thread   Color      Line  Stitches  To buy
    1 red    #b3261e  0.00 m         2     1 m
    2 cream  #fffdf0  3.34 m     1,107    10 m

    Work: 2 stitches, or 0.0 hours at 500 an hour
    Ground: 1,107 stitches, or 2.2 hours at 500 an hour
    Total: 1,109 stitches, or 2.2 hours
    Tracing pages: 2 of a4, 2 across and 1 down

    """

  with_tool(() => {
    expect run_design(source, "206x206mm") == CommandResult { stdout: summary }
  })
}

test "a ground with no room is a misfit, and one with a bad value is a mistake" with scenarios {
  (source, size, exit_code, named) = each(
    (copy plain, "47x300mm", 1, "ground"),
    (plain.replace("10", "1.9"), "200x300mm", 2, "spacing"),
    (plain.replace(`"cream", "spacing"`, `"ivory", "spacing"`), "200x300mm", 2, "ivory"),
  )

  with_tool(() => {
    refused = run_design(source, size)
    expect refused.exit_code == exit_code
      and refused.stdout == ""
      and refused.stderr.contains(named)
  })
}

test "the ground's counts have commas, and it's listed even with no runs" with scenarios {
  with_tool(() => {
    expect run_design(plain.replace("10", "2"), "48x2038mm").stdout
      .contains("across  cream   1,001  2.0 mm  1,001  10.01 m\n")

    bare = run_design(plain.replace("10", `10, "stitch": 163`), "200x300mm").stdout
    expect bare.contains("across  cream     28  9.7 mm     0  0.00 m\n")
    expect bare.contains("Ground: 0 stitches, or 0.0 hours at 600 an hour\nTotal: 0 stitches")
  })
}

test "the total adds the hours before they're rounded" with scenarios {
  // Each part takes 0.04 hours.
  quick = `
    "center": {"motif": "tile", "share": 50}, "stitching": {"stitches_per_hour": 400},
    "ground": {"thread": "red", "spacing": 40, "stitches_per_hour": 400}
    `

  work = """
    Work: 16 stitches, or 0.0 hours at 400 an hour
    Ground: 16 stitches, or 0.0 hours at 400 an hour
    Total: 32 stitches, or 0.1 hours
    """

  with_tool(() => {
    expect run_design(design_file(quick), "70x70mm").stdout.contains(work)
  })
}
