// These tests run the real main on a simulated machine.
import server/scenarios { CommandResult, read_file, run_command, write_file }
import ./command { read_output, run_design, with_tool }
import ./samples { design_file }

const members = `
  "borders": [
    {"width": 30, "motif": "flag", "gap": {"min": 0, "max": 0}, "corner": "tile", "rail": "red"}
  ]
  `

fn bordered() -> Text { design_file(members) }

test "the summary gives each border's repeats, the thread and the work" with scenarios {
  summary = """
    Sampler, 400 x 600 mm

    Border  Motif  Scale  Sides        Repeats   Length     Gap
    1       flag    100%  top, bottom       11  29.1 mm  0.0 mm
                          left, right       17  30.6 mm  0.0 mm

    Thread  Color      Line  Stitches  To buy
    1 red   #b22222  5.04 m     1,008    13 m
    2 blue  #1f3a93  2.24 m       448     8 m

    Work: 1,456 stitches, or 2.4 hours at 600 an hour
    Tracing pages: 9 of a4, 3 across and 3 down

    """

  with_tool(() => {
    expect run_design(bordered(), "40x60cm", "") == CommandResult { stdout: summary }
  })
}

test "the summary follows each thread's strands, and the workshop's stitching" with scenarios {
  workshop = `
    "center": {"motif": "gem", "share": 50},
    "corners": {"motif": "flag", "share": 15},
    "stitching": {"stitch": 4, "thickness": 2, "tail": 100, "waste": 50, "stitches_per_hour": 100}
    `

  // Red has four poles of 40 mm, so it takes (160 + 40 * 4 + 4 * 100) * 6 * 1.5 = 6,480 mm. Blue
  // has four flags of 80 mm and a gem of 566, and takes (886 + 221 * 4 + 5 * 100) * 3 * 1.5 =
  // 10,215 mm.
  summary = """
    Sampler, 430 x 630 mm

    Field    Motif  Scale  Count
    center   gem     500%      1
    corners  flag    200%      4

    Thread  Color      Line  Stitches  To buy
    1 red   #b22222  0.16 m        40     7 m
    2 blue  #1f3a93  0.89 m       221    11 m

    Work: 261 stitches, or 2.6 hours at 100 an hour
    Tracing pages: 4 of a3, 2 across and 2 down

    """

  source = design_file(workshop)
    .replace(`"#b22222"`, `"#b22222", "strands": 6`)
    .replace(`"#1f3a93"`, `"#1f3a93", "strands": 3`)
  with_tool(() => {
    expect run_design(source, "43x63cm", "--paper a3") == CommandResult { stdout: summary }
  })
}

test "the summary has each border, and each motif's own scale" with scenarios {
  nested = `
    "borders": [
      {"width": 25, "motif": "flag", "gap": {"min": 0, "max": 0}},
      {"width": 40, "motif": "tree", "gap": {"min": 5, "max": 5}}
    ],
    "scatter": {"motifs": ["gem"], "spacing": 900}
    `

  // A gem can't have its drawn size here, and has nowhere to go that's 900 mm from the borders.
  source = design_file(nested).replace(`"min": 25`, `"min": 120`)
  tables = """
    Border  Motif  Scale  Sides        Repeats   Length     Gap
    1       flag     75%  top, bottom       12  23.3 mm  0.0 mm
                          left, right       16  22.5 mm  0.0 mm
    2       tree     75%  top, bottom       10  15.0 mm  5.0 mm
                          left, right        8  30.0 mm  5.0 mm

    Field      Motif  Scale  Count
    scattered  gem     120%      0
    """

  with_tool(() => {
    expect run_design(source, "35x43cm", "").stdout.contains(tables)
  })
}

test "each kind of failure has its own exit code" with scenarios {
  with_tool(() => {
    expect run_design(bordered(), "8x60cm", "") == CommandResult {
      exit_code: 1,
      stderr: "kantha: the design doesn't fit 80 x 600 mm: border 1: the quilt is too small to hold it\n",
    }

    broken = run_design("[]", "40x60cm", "")
    expect broken.exit_code == 2 and broken.stderr.starts_with("kantha: design.json: ")
    no_unit = run_design(bordered(), "40x60", "")
    expect no_unit.exit_code == 2 and no_unit.stderr.contains("--size has to be like")
    expect run_command("x -s 40x60cm")
      == CommandResult { exit_code: 3, stderr: "kantha: \"x\": no such file or folder\n" }
  })
}

test "the preview shows every motif and rail, in its thread's color" with scenarios {
  with_tool(() => {
    expect run_design(bordered(), "40x60cm", "--preview out.svg").exit_code == 0
    picture = read_output("out.svg")
    expect picture.count("<use ") == 2 * 11 + 2 * 17 + 4
    expect picture.contains("stroke='#b22222' points='40,40 360,40 360,560 40,560 40,40'")
  })
}

test "an output never replaces the design" with scenarios {
  options = each("--preview ./design.json", "--pages design.json", "--pages out --preview out")
  with_tool(() => {
    expect run_design(bordered(), "40x60cm", options).exit_code == 2
    expect read_file("design.json") == bordered()
  })
}

test "naming one file for both outputs leaves that file alone" with scenarios {
  with_tool(() => {
    write_file("quilt.svg", "approved")
    expect run_design(bordered(), "40x60cm", "--pages quilt.svg --preview quilt.svg").exit_code == 2
    expect read_file("quilt.svg") == "approved"
  })
}

test "a run that's refused changes no file that was there" with scenarios {
  pages = each("design.json", "./old", "other", "new")
  preview = each("./design.json", "old", "new")
  size = each("40x60cm", "8x60cm", "40x60")
  is_sound =
    size == "40x60cm" and (pages, preview) is ("./old" | "other", "new") | ("other" | "new", "old")
  with_tool(() => {
    write_file("old", "kept")
    write_file("other", "kept")
    result = run_design(bordered(), size, "--pages {pages} --preview {preview}")
    expect (result.exit_code == 0) == is_sound
    expect is_sound or (read_file("old") == "kept" and read_file("other") == "kept")
    expect read_file("design.json") == bordered()
  })
}

test "the paper and the overlap change the pages, and never the estimate" with scenarios {
  options = "--paper {each(Paper.all).name} --overlap {each(1, 100)} --pages out.pdf"
  ground = each("", `, "ground": {"thread": "blue", "spacing": 25}`)
  source = design_file(members + ground)
  with_tool(() => {
    usual = run_design(source, "40x60cm", "").stdout
    expect run_design(source, "40x60cm", options).stdout
      .starts_with(usual.cut_text("Tracing pages").0)
  })
}

test "a map and a key come before the tracing pages" with scenarios {
  with_tool(() => {
    expect run_design(bordered(), "40x60cm", "--pages out.pdf").exit_code == 0
    file = read_output("out.pdf")
    expect file.contains("/Count 11 ")
    expect file.contains("(3-3)")
      and not file.contains("(3-4)")
      and file.contains("(2 blue #1f3a93)")
  })
}

test "Bengali names are in the summary, and the key gives their numbers" with scenarios {
  source = bordered().replace("blue", "নীল").replace("Sampler", "পদ্ম")
  with_tool(() => {
    summary = run_design(source, "40x60cm", "--pages out.pdf").stdout
    expect summary.starts_with("পদ্ম, 400 x 600 mm") and summary.contains("2 নীল")
    file = read_output("out.pdf")
    expect file.is_ascii() and file.contains("(2  #1f3a93)")
  })
}

const pale_tile = `
  {
    "name": "পদ্ম",
    "threads": {"white": {"color": "#ffffff"}, "cream": {"color": "#fffdf0"}},
    "motifs": {"tile": {"lines": {"white": "M0 0 H40 V40 H0 Z", "cream": "M10 10 H30 V30 H10 Z"}}},
    "center": {"motif": "tile", "share": 50}
  }
  `

test "two Bengali designs of one size label their pages differently" with scenarios {
  with_tool(() => {
    labels: List<Text> = [pale_tile.replace("V30", "V29"), pale_tile].map(source => {
      expect run_design(source, "300x300mm", "--pages out.pdf").exit_code == 0
      file = read_output("out.pdf")
      copy (file.lines().first_where(line => line.contains("(Row 1")) else panic("it has a page"))
    })

    expect labels[0] != labels[1]
  })
}

test "the key shows which square is white, and which is cream" with scenarios {
  with_tool(() => {
    expect run_design(pale_tile, "300x300mm", "--pages out.pdf").exit_code == 0
    file = read_output("out.pdf")
    (white, some(cream)) = file.cut_text("(2 cream #fffdf0)") else panic("it has a key")
    black = "0.000 0.000 0.000 RG"
    expect white.count(black) == 1 and cream.count(black) == 1
  })
}

test "the summary doesn't show the pattern code" with scenarios {
  summary = """
    পদ্ম, 300 x 300 mm

    Field   Motif  Scale  Count
    center  tile    100%      1

    Thread   Color      Line  Stitches  To buy
    1 white  #ffffff  0.16 m        32     1 m
    2 cream  #fffdf0  0.08 m        16     1 m

    Work: 48 stitches, or 0.1 hours at 600 an hour
    Tracing pages: 4 of a4, 2 across and 2 down

    """

  with_tool(() => {
    expect run_design(pale_tile, "300x300mm", "--pages out.pdf")
      == CommandResult { stdout: summary }
  })
}

test "a design that's far too fine to trace is refused at once" with scenarios {
  specks = `"scatter": {"motifs": ["tile"], "spacing": 0.001}`
  source = design_file(specks).replace("h20 v20 h-20 z", "h0.001")
  with_tool(() => {
    result = run_design(source, "150x200cm", "")
    expect result.exit_code == 1 and result.stderr.contains("too fine to trace")
  })
}

const example: Str = embed "../examples/lotus-pond.json"

test "the example fits quilts from a baby's to a double bed's" with scenarios {
  size = each("60x80cm", "45x60in", "230x250cm")
  with_tool(() => { expect run_design(example, size, "").exit_code == 0 })
}

const quilted_example: Str = embed "../examples/quilted-river.json"

test "so does the example with a ground" with scenarios {
  size = each("60x80cm", "45x60in", "230x250cm")
  with_tool(() => {
    result = run_design(quilted_example, size, "")
    expect result.exit_code == 0 and result.stdout.contains("\ndown    cream ")
  })
}

// Lost sheets are printed again, and have to join the old ones.
test "the examples keep their codes" with scenarios {
  (source, code) = each((example, "XIM37ODZ"), (quilted_example, "725VOQYP"))
  with_tool(() => {
    expect run_design(source, "150x200cm", "--pages out.pdf").exit_code == 0
    expect read_output("out.pdf").contains("(Pattern {code})")
  })
}

const band = `
  {
    "name": "Band",
    "threads": {"red": {"color": "#b3261e"}},
    "motifs": {
      "pond": {"lines": {"red": "M0 0 H300 V300 H0 Z"}, "scale": {"min": 10, "max": 100}},
      "hut": {"lines": {"red": "M0 20 L20 0 L40 20 V56 H0 Z"}, "upright": true},
      "pole": {"lines": {"red": "M0 0 V57"}, "upright": true},
      "flag": {"lines": {"red": "M0 56 V0 H40 V30 H0"}, "upright": true},
      "post": {"lines": {"red": "M0 0 H20 V56 H0 Z"}}
    },
    "scatter": {"motifs": ["hut"], "spacing": 24}
  }
  `

fn band_with_post() -> Text {
  band.replace(`"scatter"`, `"center": {"motif": "post", "share": 100}, "scatter"`)
}

test "a hut goes on each side of a post, with no height to spare" with scenarios {
  summary = """
    Band, 238 x 94 mm

    Field      Motif  Scale  Count
    center     post    100%      1
    scattered  hut     100%      2

    Thread  Color      Line  Stitches  To buy
    1 red   #b3261e  0.49 m        98     2 m

    Work: 98 stitches, or 0.2 hours at 600 an hour
    Tracing pages: 2 of a4, 2 across and 1 down

    """

  with_tool(() => {
    expect run_design(band_with_post(), "238x94mm") == CommandResult { stdout: summary }
  })
}

// Returns the summary's count of each scattered motif.
fn scattered_counts(summary: Str) -> List<Int> {
  rows = summary.lines().filter(line => line.starts_with("scattered"))
  rows.map(row => row.cut_last(' ').1?.to_int() else panic("a row ends with its count"))
}

test "a small lotus has all four of its scattered motifs" with scenarios {
  size = each("50x65cm", "45x75cm")
  with_tool(() => {
    summary = run_design(example, size, "").stdout
    expect scattered_counts(summary).count(count => count > 0) == 4
    expect not summary.contains("Left out")
  })
}

test "a lotus with no room for its scatter names all four" with scenarios {
  with_tool(() => {
    result = run_design(example, "50x50cm", "")
    expect result.exit_code == 0
    expect result.stdout.ends_with(" down\nLeft out of the scatter: bird, tree, flower, star\n")
  })
}

test "a motif that's a millimeter too tall is left out, and named" with scenarios {
  summary = """
    Band, 1500 x 93 mm

    Field      Motif  Scale  Count
    scattered  hut     100%      0

    Thread  Color      Line  Stitches  To buy
    1 red   #b3261e  0.00 m         0     0 m

    Work: 0 stitches, or 0.0 hours at 600 an hour
    Tracing pages: 9 of a4, 9 across and 1 down
    Left out of the scatter: hut

    """

  with_tool(() => {
    expect run_design(band, "1500x93mm") == CommandResult { stdout: summary }
  })
}

test "a motif that fits exactly is scattered, and one that doesn't isn't shrunk" with scenarios {
  summary = """
    Band, 78 x 94 mm

    Field      Motif  Scale  Count
    scattered  pond    100%      0
    scattered  hut     100%      1
    scattered  pole    100%      0

    Thread  Color      Line  Stitches  To buy
    1 red   #b3261e  0.17 m        34     1 m

    Work: 34 stitches, or 0.1 hours at 600 an hour
    Tracing pages: 1 of a4, 1 across and 1 down
    Left out of the scatter: pond, pole

    """

  with_tool(() => {
    expect run_design(band.replace(`["hut"]`, `["pond", "hut", "pole"]`), "78x94mm")
      == CommandResult { stdout: summary }
  })
}

test "two motifs share the only two places" with scenarios {
  summary = """
    Band, 238 x 94 mm

    Field      Motif  Scale  Count
    center     post    100%      1
    scattered  hut     100%      1
    scattered  flag    100%      1

    Thread  Color      Line  Stitches  To buy
    1 red   #b3261e  0.49 m        97     2 m

    Work: 97 stitches, or 0.2 hours at 600 an hour
    Tracing pages: 2 of a4, 2 across and 1 down

    """

  with_tool(() => {
    expect run_design(band_with_post().replace(`["hut"]`, `["hut", "flag"]`), "238x94mm")
      == CommandResult { stdout: summary }
  })
}

test "a motif that's listed twice is named once, and only if it's nowhere" with scenarios {
  source = band.replace(`["hut"]`, `["pole", "hut", "pond", "pole", "hut"]`)
  with_tool(() => {
    summary = run_design(source, "78x94mm").stdout
    expect scattered_counts(summary).sum() == 1
    expect summary.ends_with(" down\nLeft out of the scatter: pole, pond\n")
  })
}

test "a name that's left out can't break its line" with scenarios {
  with_tool(() => {
    expect run_design(band.replace("hut", `h\nut`), "1500x93mm").stdout
      .ends_with(" down\nLeft out of the scatter: h\u{fffd}ut\n")
  })
}

const diamonds = `
  {
    "name": "Diamonds",
    "threads": {"white": {"color": "#ffffff"}, "silver": {"color": "#c0c0c0"}},
    "motifs": {
      "big": {"lines": {"white": "M0 20 L20 0 40 20 20 40 Z"}},
      "small": {"lines": {"silver": "M0 10 L10 0 20 10 10 20 Z"}}
    },
    "scatter": {"motifs": ["big", "small"], "spacing": 20}
  }
  `

test "swapping two diamonds' threads changes more than the sheets' code" with scenarios {
  swapped = diamonds
    .replace(`"white": "M0 20`, `"silver": "M0 20`)
    .replace(`"silver": "M0 10`, `"white": "M0 10`)
  with_tool(() => {
    sheets = [copy diamonds, swapped].map(source => {
      expect run_design(source, "60x80cm").exit_code == 0
      file = read_output("out.pdf")
      file.lines().filter(line => not line.contains("Pattern ")).join("\n")
    })

    expect sheets[0] != sheets[1]
  })
}

test "the key gives the lotus's line between two borders just to indigo" with scenarios {
  with_tool(() => {
    expect run_design(example, "150x200cm", "--pages out.pdf").exit_code == 0
    file = read_output("out.pdf")
    (madder, some(indigo)) = file.cut_text("(2 indigo #24357a)") else panic("it has a key")
    expect madder.contains("(Inner rail of border 3)") and not madder.contains("(Rails of")
    expect indigo.contains("(Rails of borders 1, 2)")
    expect madder.contains("(Borders are numbered from the outside.)")
  })
}

test "the old pages stay if the preview's folder is missing" with scenarios {
  with_tool(() => {
    write_file("old.pdf", "kept")
    refused = run_design(bordered(), "40x60cm", "--pages old.pdf --preview missing/q.svg")
    expect refused.exit_code == 3 and refused.stdout == "" and refused.stderr.contains("missing")
    expect read_file("old.pdf") == "kept"
  })
}

test "naming one new file for both outputs doesn't make it" with scenarios {
  with_tool(() => {
    refused = run_design(bordered(), "40x60cm", "--pages q.svg --preview {each("", "./")}q.svg")
    expect refused.exit_code == 2 and refused.stdout == "" and refused.stderr.contains("different")
    expect read_file("q.svg") is none
  })
}

test "a disk that fills up changes neither output, however much room it had" with scenarios {
  room = each(0..40) * 1000
  with_tool(() => {
    write_file("old.pdf", "kept")
    scenarios.main_host().edit_disk(disk => { disk.free_bytes = room })
    code = run_design(bordered(), "40x60cm", "--pages old.pdf --preview new.svg").exit_code
    expect code == if read_file("new.svg") is none { 3 } else { 0 }
    expect (read_file("old.pdf") == "kept") == (code == 3)
    expect (room > 0 or code == 3) and (room < 39_000 or code == 0)
  })
}

test "on a disk that ignores case, one output still doesn't replace the other" with scenarios {
  with_tool(() => {
    scenarios.main_host().edit_disk(disk => { disk.ignores_case = true })
    expect run_design(bordered(), "40x60cm", "--pages q.svg --preview Q.svg").exit_code == 2
  })
}

const waves = `
  {
    "name": "Waves",
    "threads": {"red": {"color": "#b3261e"}, "blue": {"color": "#24357a", "strands": 2}},
    "motifs": {
      "wave": {"lines": {"blue": "M0 12 L16 0 L32 12"}, "stretch": {"min": 85, "max": 115}}
    },
    "borders": [{"width": 20, "motif": "wave", "gap": {"min": 0, "max": 0}}]
  }
  `

test "a quilt may be sized in inches, and traced on letter paper" with scenarios {
  summary = """
    Waves, 508 x 762 mm

    Border  Motif  Scale  Sides        Repeats   Length     Gap
    1       wave    100%  top, bottom       14  31.3 mm  0.0 mm
                          left, right       22  31.5 mm  0.0 mm

    Thread  Color      Line  Stitches  To buy
    1 red   #b3261e  0.00 m         0     0 m
    2 blue  #24357a  2.84 m       576    20 m

    Work: 576 stitches, or 1.0 hours at 600 an hour
    Tracing pages: 12 of letter, 3 across and 4 down

    """

  options = "--paper letter --overlap 25 --pages out.pdf --preview out.svg"
  with_tool(() => {
    expect run_design(waves, "20x30in", options) == CommandResult { stdout: summary }
  })
}

test "the line between two railed borders is priced once, in the outer one's thread"
    with scenarios {
  source = `
    {
      "name": "Rails",
      "threads": {"red": {"color": "#b3261e"}, "blue": {"color": "#24357a", "strands": 2}},
      "motifs": {
        "bead": {"lines": {"red": "M0 0 h20 v10 h-20 z"}},
        "wave": {"lines": {"blue": "M0 12 L16 0 L32 12"}, "stretch": {"min": 85, "max": 115}}
      },
      "borders": [
        {"width": 20, "motif": "bead", "gap": {"min": 2, "max": 8}, "rail": "red"},
        {"width": 22, "motif": "wave", "gap": {"min": 0, "max": 0}, "rail": "blue"},
        {"width": 18, "motif": "bead", "gap": {"min": 0, "max": 9}}
      ]
    }
    `

  summary = """
    Rails, 450 x 600 mm

    Border  Motif  Scale  Sides        Repeats   Length     Gap
    1       bead    100%  top, bottom       15  20.0 mm  5.3 mm
                          left, right       21  20.0 mm  5.2 mm
    2       wave    100%  top, bottom       11  30.5 mm  0.0 mm
                          left, right       15  32.4 mm  0.0 mm
    3       bead    100%  top, bottom       12  20.0 mm  5.0 mm
                          left, right       18  20.0 mm  5.0 mm

    Thread  Color       Line  Stitches  To buy
    1 red   #b3261e  11.72 m     2,344    30 m
    2 blue  #24357a   3.71 m       745    21 m

    Work: 3,089 stitches, or 5.1 hours at 600 an hour
    Tracing pages: 9 of a4, 3 across and 3 down

    """

  with_tool(() => {
    expect run_design(source, "45x60cm") == CommandResult { stdout: summary }
  })
}

test "an upright motif is stacked up the sides, at the scale that it has on top" with scenarios {
  source = `
    {
      "name": "Huts",
      "threads": {"red": {"color": "#b3261e"}, "blue": {"color": "#24357a", "strands": 2}},
      "motifs": {
        "hut": {
          "lines": {"red": "M0 12 L9 0 L18 12 V30 H0 Z"}, "upright": true,
          "scale": {"min": 50, "max": 150}, "stretch": {"min": 90, "max": 110}
        },
        "tile": {"lines": {"blue": "M0 0 H42 V42 H0 Z"}, "scale": {"min": 50, "max": 600}}
      },
      "borders": [{"width": 44, "motif": "hut", "gap": {"min": 6, "max": 6}, "corner": "tile"}]
    }
    `

  summary = """
    Huts, 400 x 520 mm

    Border  Motif  Scale  Sides        Repeats   Length     Gap
    1       hut     120%  top, bottom       10  22.2 mm  6.0 mm
                          left, right       10  34.2 mm  6.0 mm

    Thread  Color      Line  Stitches  To buy
    1 red   #b3261e  3.99 m       780    10 m
    2 blue  #24357a  0.57 m       116     3 m

    Work: 896 stitches, or 1.5 hours at 600 an hour
    Tracing pages: 9 of a4, 3 across and 3 down

    """

  with_tool(() => {
    expect run_design(source, "400x520mm") == CommandResult { stdout: summary }
  })
}

test "the summary has the scales that a crowded center and corners shrank to" with scenarios {
  source = `
    {
      "name": "Tiles",
      "threads": {"red": {"color": "#b3261e"}, "blue": {"color": "#24357a", "strands": 2}},
      "motifs": {
        "tile": {"lines": {"blue": "M0 0 H42 V42 H0 Z"}, "scale": {"min": 50, "max": 600}}
      },
      "center": {"motif": "tile", "share": 80},
      "corners": {"motif": "tile", "share": 35}
    }
    `

  summary = """
    Tiles, 338 x 338 mm

    Field    Motif  Scale  Count
    center   tile    371%      1
    corners  tile    162%      4

    Thread  Color      Line  Stitches  To buy
    1 red   #b3261e  0.00 m         0     0 m
    2 blue  #24357a  1.71 m       341     7 m

    Work: 341 stitches, or 0.6 hours at 600 an hour
    Tracing pages: 4 of a4, 2 across and 2 down

    """

  with_tool(() => {
    expect run_design(source, "338x338mm") == CommandResult { stdout: summary }
  })
}

test "a field is still quilted if its whole scatter is left out" with scenarios {
  source = `
    {
      "name": "Poles",
      "threads": {"red": {"color": "#b3261e"}, "blue": {"color": "#24357a", "strands": 2}},
      "motifs": {"pole": {"lines": {"red": "M0 0 V300"}, "upright": true}},
      "scatter": {"motifs": ["pole", "pole"], "spacing": 10},
      "ground": {"thread": "blue", "spacing": 12}
    }
    `

  summary = """
    Poles, 400 x 300 mm

    Field      Motif  Scale  Count
    scattered  pole    100%      0
    scattered  pole    100%      0

    Ground  Thread  Rows    Apart  Runs    Line
    across  blue      23  11.9 mm    23  8.33 m

    Thread  Color      Line  Stitches  To buy
    1 red   #b3261e  0.00 m         0     0 m
    2 blue  #24357a  8.33 m     1,656    33 m

    Work: 0 stitches, or 0.0 hours at 600 an hour
    Ground: 1,656 stitches, or 2.8 hours at 600 an hour
    Total: 1,656 stitches, or 2.8 hours
    Tracing pages: 6 of a4, 3 across and 2 down
    Left out of the scatter: pole

    """

  with_tool(() => {
    expect run_design(source, "400x300mm") == CommandResult { stdout: summary }
  })
}

test "a border that's too narrow for its motif is refused, and makes no file" with scenarios {
  source = `
    {
      "name": "Narrow",
      "threads": {"red": {"color": "#b3261e"}, "blue": {"color": "#24357a", "strands": 2}},
      "motifs": {"bead": {"lines": {"red": "M0 0 h20 v10 h-20 z"}}},
      "borders": [{"width": 15, "motif": "bead", "gap": {"min": 0, "max": 9}}]
    }
    `

  with_tool(() => {
    refused = run_design(source, "45x60cm")
    expect refused.exit_code == 1 and refused.stdout == "" and refused.stderr.contains("wider")
    expect read_file("out.pdf") is none and read_file("out.svg") is none
  })
}

test "a design still runs after it was named as the preview" with scenarios {
  summary = """
    Waves, 450 x 600 mm

    Border  Motif  Scale  Sides        Repeats   Length     Gap
    1       wave    100%  top, bottom       12  31.7 mm  0.0 mm
                          left, right       17  31.2 mm  0.0 mm

    Thread  Color      Line  Stitches  To buy
    1 red   #b3261e  0.00 m         0     0 m
    2 blue  #24357a  2.29 m       464    16 m

    Work: 464 stitches, or 0.8 hours at 600 an hour
    Tracing pages: 9 of a4, 3 across and 3 down

    """

  with_tool(() => {
    refused = run_design(waves, "45x60cm", "--pages pages.pdf --preview ./design.json")
    expect refused.exit_code == 2 and refused.stdout == "" and refused.stderr.contains("different")
    expect read_file("pages.pdf") is none
    expect run_command("design.json -s 45x60cm") == CommandResult { stdout: summary }
  })
}
