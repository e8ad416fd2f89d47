// The summary's borders, field and threads. Dots, the ground and the scatter have their own tests.
import server/scenarios { CommandResult }
import ./command { run_design, with_tool }
import ./samples { bordered, design_file, pale_tile, waves }

test "the summary gives each border's repeats, the thread and the work" with scenarios {
  summary = """
    Sampler, 400 x 600 mm

    Border  Motif  Scale  Sides        Repeats   Length     Gap
    1       flag    100%  top, bottom       11  29.1 mm  0.0 mm
                          left, right       17  30.6 mm  0.0 mm

    Thread  Color      Line  Stitches  To buy
    1 red   #b22222  5.04 m     1,008    13 m
    2 blue  #1f3a93  2.24 m       448     8 m

    Work: 1,456 stitches, or 2.4 hours at 600 an hour
    Tracing pages: 9 of a4, 3 across and 3 down

    """

  with_tool(() => {
    expect run_design(bordered(), "40x60cm", "") == CommandResult { stdout: summary }
  })
}

test "the summary has each border, and each motif's own scale" with scenarios {
  nested = `
    "borders": [
      {"width": 25, "motif": "flag", "gap": {"min": 0, "max": 0}},
      {"width": 40, "motif": "tree", "gap": {"min": 5, "max": 5}}
    ],
    "scatter": {"motifs": ["gem"], "spacing": 900}
    `

  // A gem can't have its drawn size here, and has nowhere to go that's 900 mm from the borders.
  source = design_file(nested).replace(`"min": 25`, `"min": 120`)
  tables = """
    Border  Motif  Scale  Sides        Repeats   Length     Gap
    1       flag     75%  top, bottom       12  23.3 mm  0.0 mm
                          left, right       16  22.5 mm  0.0 mm
    2       tree     75%  top, bottom       10  15.0 mm  5.0 mm
                          left, right        8  30.0 mm  5.0 mm

    Field      Motif  Scale  Count
    scattered  gem     120%      0
    """

  with_tool(() => {
    expect run_design(source, "35x43cm", "").stdout.contains(tables)
  })
}

test "an upright motif is stacked up the sides, at the scale that it has on top" with scenarios {
  source = `
    {
      "name": "Huts",
      "threads": {"red": {"color": "#b3261e"}, "blue": {"color": "#24357a", "strands": 2}},
      "motifs": {
        "hut": {
          "lines": {"red": "M0 12 L9 0 L18 12 V30 H0 Z"}, "upright": true,
          "scale": {"min": 50, "max": 150}, "stretch": {"min": 90, "max": 110}
        },
        "tile": {"lines": {"blue": "M0 0 H42 V42 H0 Z"}, "scale": {"min": 50, "max": 600}}
      },
      "borders": [{"width": 44, "motif": "hut", "gap": {"min": 6, "max": 6}, "corner": "tile"}]
    }
    `

  summary = """
    Huts, 400 x 520 mm

    Border  Motif  Scale  Sides        Repeats   Length     Gap
    1       hut     120%  top, bottom       10  22.2 mm  6.0 mm
                          left, right       10  34.2 mm  6.0 mm

    Thread  Color      Line  Stitches  To buy
    1 red   #b3261e  3.99 m       780    10 m
    2 blue  #24357a  0.57 m       116     3 m

    Work: 896 stitches, or 1.5 hours at 600 an hour
    Tracing pages: 9 of a4, 3 across and 3 down

    """

  with_tool(() => {
    expect run_design(source, "400x520mm") == CommandResult { stdout: summary }
  })
}

test "the line between two railed borders is priced once, in the outer one's thread"
    with scenarios {
  source = `
    {
      "name": "Rails",
      "threads": {"red": {"color": "#b3261e"}, "blue": {"color": "#24357a", "strands": 2}},
      "motifs": {
        "bead": {"lines": {"red": "M0 0 h20 v10 h-20 z"}},
        "wave": {"lines": {"blue": "M0 12 L16 0 L32 12"}, "stretch": {"min": 85, "max": 115}}
      },
      "borders": [
        {"width": 20, "motif": "bead", "gap": {"min": 2, "max": 8}, "rail": "red"},
        {"width": 22, "motif": "wave", "gap": {"min": 0, "max": 0}, "rail": "blue"},
        {"width": 18, "motif": "bead", "gap": {"min": 0, "max": 9}}
      ]
    }
    `

  summary = """
    Rails, 450 x 600 mm

    Border  Motif  Scale  Sides        Repeats   Length     Gap
    1       bead    100%  top, bottom       15  20.0 mm  5.3 mm
                          left, right       21  20.0 mm  5.2 mm
    2       wave    100%  top, bottom       11  30.5 mm  0.0 mm
                          left, right       15  32.4 mm  0.0 mm
    3       bead    100%  top, bottom       12  20.0 mm  5.0 mm
                          left, right       18  20.0 mm  5.0 mm

    Thread  Color       Line  Stitches  To buy
    1 red   #b3261e  11.72 m     2,344    30 m
    2 blue  #24357a   3.71 m       745    21 m

    Work: 3,089 stitches, or 5.1 hours at 600 an hour
    Tracing pages: 9 of a4, 3 across and 3 down

    """

  with_tool(() => {
    expect run_design(source, "45x60cm") == CommandResult { stdout: summary }
  })
}

test "the summary has the scales that a crowded center and corners shrank to" with scenarios {
  source = `
    {
      "name": "Tiles",
      "threads": {"red": {"color": "#b3261e"}, "blue": {"color": "#24357a", "strands": 2}},
      "motifs": {
        "tile": {"lines": {"blue": "M0 0 H42 V42 H0 Z"}, "scale": {"min": 50, "max": 600}}
      },
      "center": {"motif": "tile", "share": 80},
      "corners": {"motif": "tile", "share": 35}
    }
    `

  summary = """
    Tiles, 338 x 338 mm

    Field    Motif  Scale  Count
    center   tile    371%      1
    corners  tile    162%      4

    Thread  Color      Line  Stitches  To buy
    1 red   #b3261e  0.00 m         0     0 m
    2 blue  #24357a  1.71 m       341     7 m

    Work: 341 stitches, or 0.6 hours at 600 an hour
    Tracing pages: 4 of a4, 2 across and 2 down

    """

  with_tool(() => {
    expect run_design(source, "338x338mm") == CommandResult { stdout: summary }
  })
}

test "the summary follows each thread's strands, and the workshop's stitching" with scenarios {
  workshop = `
    "center": {"motif": "gem", "share": 50},
    "corners": {"motif": "flag", "share": 15},
    "stitching": {"stitch": 4, "thickness": 2, "tail": 100, "waste": 50, "stitches_per_hour": 100}
    `

  // Red has four poles of 40 mm, so it takes (160 + 40 * 4 + 4 * 100) * 6 * 1.5 = 6,480 mm. Blue
  // has four flags of 80 mm and a gem of 566, and takes (886 + 221 * 4 + 5 * 100) * 3 * 1.5 =
  // 10,215 mm.
  summary = """
    Sampler, 430 x 630 mm

    Field    Motif  Scale  Count
    center   gem     500%      1
    corners  flag    200%      4

    Thread  Color      Line  Stitches  To buy
    1 red   #b22222  0.16 m        40     7 m
    2 blue  #1f3a93  0.89 m       221    11 m

    Work: 261 stitches, or 2.6 hours at 100 an hour
    Tracing pages: 4 of a3, 2 across and 2 down

    """

  source = design_file(workshop)
    .replace(`"#b22222"`, `"#b22222", "strands": 6`)
    .replace(`"#1f3a93"`, `"#1f3a93", "strands": 3`)
  with_tool(() => {
    expect run_design(source, "43x63cm", "--paper a3") == CommandResult { stdout: summary }
  })
}

test "a quilt may be sized in inches, and traced on letter paper" with scenarios {
  summary = """
    Waves, 508 x 762 mm

    Border  Motif  Scale  Sides        Repeats   Length     Gap
    1       wave    100%  top, bottom       14  31.3 mm  0.0 mm
                          left, right       22  31.5 mm  0.0 mm

    Thread  Color      Line  Stitches  To buy
    1 red   #b3261e  0.00 m         0     0 m
    2 blue  #24357a  2.84 m       576    20 m

    Work: 576 stitches, or 1.0 hours at 600 an hour
    Tracing pages: 12 of letter, 3 across and 4 down

    """

  options = "--paper letter --overlap 25 --pages out.pdf --preview out.svg"
  with_tool(() => {
    expect run_design(waves, "20x30in", options) == CommandResult { stdout: summary }
  })
}

test "the summary doesn't show the pattern code" with scenarios {
  summary = """
    পদ্ম, 300 x 300 mm

    Field   Motif  Scale  Count
    center  tile    100%      1

    Thread   Color      Line  Stitches  To buy
    1 white  #ffffff  0.16 m        32     1 m
    2 cream  #fffdf0  0.08 m        16     1 m

    Work: 48 stitches, or 0.1 hours at 600 an hour
    Tracing pages: 4 of a4, 2 across and 2 down

    """

  with_tool(() => {
    expect run_design(pale_tile, "300x300mm", "--pages out.pdf")
      == CommandResult { stdout: summary }
  })
}
