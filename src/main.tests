// The command's exit codes and files. These tests run the real main on a simulated machine.
import server/scenarios { CommandResult, read_file, run_command, write_file }
import ./command { run_design, with_tool }
import ./samples { bordered, design_file, lotus, river, waves }

test "the example fits quilts from a baby's to a double bed's" with scenarios {
  size = each("60x80cm", "45x60in", "230x250cm")
  with_tool(() => { expect run_design(lotus, size, "").exit_code == 0 })
}

test "so does the example with a ground" with scenarios {
  size = each("60x80cm", "45x60in", "230x250cm")
  with_tool(() => {
    result = run_design(river, size, "")
    expect result.exit_code == 0 and result.stdout.contains("\ndown    cream ")
  })
}

test "each kind of failure has its own exit code" with scenarios {
  with_tool(() => {
    expect run_design(bordered(), "8x60cm", "") == CommandResult {
      exit_code: 1,
      stderr: "kantha: the design doesn't fit 80 x 600 mm: border 1: the quilt is too small to hold it\n",
    }

    broken = run_design("[]", "40x60cm", "")
    expect broken.exit_code == 2 and broken.stderr.starts_with("kantha: design.json: ")
    no_unit = run_design(bordered(), "40x60", "")
    expect no_unit.exit_code == 2 and no_unit.stderr.contains("--size has to be like")
    expect run_command("x -s 40x60cm")
      == CommandResult { exit_code: 3, stderr: "kantha: \"x\": no such file or folder\n" }
  })
}

test "a border that's too narrow for its motif is refused, and makes no file" with scenarios {
  source = `
    {
      "name": "Narrow",
      "threads": {"red": {"color": "#b3261e"}, "blue": {"color": "#24357a", "strands": 2}},
      "motifs": {"bead": {"lines": {"red": "M0 0 h20 v10 h-20 z"}}},
      "borders": [{"width": 15, "motif": "bead", "gap": {"min": 0, "max": 9}}]
    }
    `

  with_tool(() => {
    refused = run_design(source, "45x60cm")
    expect refused.exit_code == 1 and refused.stdout == "" and refused.stderr.contains("wider")
    expect read_file("out.pdf") is none and read_file("out.svg") is none
  })
}

test "an output never replaces the design" with scenarios {
  options = each("--preview ./design.json", "--pages design.json", "--pages out --preview out")
  with_tool(() => {
    expect run_design(bordered(), "40x60cm", options).exit_code == 2
    expect read_file("design.json") == bordered()
  })
}

test "a design still runs after it was named as the preview" with scenarios {
  summary = """
    Waves, 450 x 600 mm

    Border  Motif  Scale  Sides        Repeats   Length     Gap
    1       wave    100%  top, bottom       12  31.7 mm  0.0 mm
                          left, right       17  31.2 mm  0.0 mm

    Thread  Color      Line  Stitches  To buy
    1 red   #b3261e  0.00 m         0     0 m
    2 blue  #24357a  2.29 m       464    16 m

    Work: 464 stitches, or 0.8 hours at 600 an hour
    Tracing pages: 9 of a4, 3 across and 3 down

    """

  with_tool(() => {
    refused = run_design(waves, "45x60cm", "--pages pages.pdf --preview ./design.json")
    expect refused.exit_code == 2 and refused.stdout == "" and refused.stderr.contains("different")
    expect read_file("pages.pdf") is none
    expect run_command("design.json -s 45x60cm") == CommandResult { stdout: summary }
  })
}

test "naming one file for both outputs leaves that file alone" with scenarios {
  with_tool(() => {
    write_file("quilt.svg", "approved")
    expect run_design(bordered(), "40x60cm", "--pages quilt.svg --preview quilt.svg").exit_code == 2
    expect read_file("quilt.svg") == "approved"
  })
}

test "naming one new file for both outputs doesn't make it" with scenarios {
  with_tool(() => {
    refused = run_design(bordered(), "40x60cm", "--pages q.svg --preview {each("", "./")}q.svg")
    expect refused.exit_code == 2 and refused.stdout == "" and refused.stderr.contains("different")
    expect read_file("q.svg") is none
  })
}

test "on a disk that ignores case, one output still doesn't replace the other" with scenarios {
  with_tool(() => {
    scenarios.main_host().edit_disk(disk => { disk.ignores_case = true })
    expect run_design(bordered(), "40x60cm", "--pages q.svg --preview Q.svg").exit_code == 2
  })
}

test "a run that's refused changes no file that was there" with scenarios {
  pages = each("design.json", "./old", "other", "new")
  preview = each("./design.json", "old", "new")
  size = each("40x60cm", "8x60cm", "40x60")
  is_sound =
    size == "40x60cm" and (pages, preview) is ("./old" | "other", "new") | ("other" | "new", "old")
  with_tool(() => {
    write_file("old", "kept")
    write_file("other", "kept")
    result = run_design(bordered(), size, "--pages {pages} --preview {preview}")
    expect (result.exit_code == 0) == is_sound
    expect is_sound or (read_file("old") == "kept" and read_file("other") == "kept")
    expect read_file("design.json") == bordered()
  })
}

test "the old pages stay if the preview's folder is missing" with scenarios {
  with_tool(() => {
    write_file("old.pdf", "kept")
    refused = run_design(bordered(), "40x60cm", "--pages old.pdf --preview missing/q.svg")
    expect refused.exit_code == 3 and refused.stdout == "" and refused.stderr.contains("missing")
    expect read_file("old.pdf") == "kept"
  })
}

test "a disk that fills up changes neither output, however much room it had" with scenarios {
  room = each(0..40) * 1000
  with_tool(() => {
    write_file("old.pdf", "kept")
    scenarios.main_host().edit_disk(disk => { disk.free_bytes = room })
    code = run_design(bordered(), "40x60cm", "--pages old.pdf --preview new.svg").exit_code
    expect code == if read_file("new.svg") is none { 3 } else { 0 }
    expect (read_file("old.pdf") == "kept") == (code == 3)
    expect (room > 0 or code == 3) and (room < 39_000 or code == 0)
  })
}

test "a design that's far too fine to trace is refused at once" with scenarios {
  specks = `"scatter": {"motifs": ["tile"], "spacing": 0.001}`
  source = design_file(specks).replace("h20 v20 h-20 z", "h0.001")
  with_tool(() => {
    result = run_design(source, "150x200cm", "")
    expect result.exit_code == 1 and result.stderr.contains("too fine to trace")
  })
}

const band = `
  {
    "name": "Band",
    "threads": {"red": {"color": "#b3261e"}},
    "motifs": {
      "pond": {"lines": {"red": "M0 0 H300 V300 H0 Z"}, "scale": {"min": 10, "max": 100}},
      "hut": {"lines": {"red": "M0 20 L20 0 L40 20 V56 H0 Z"}, "upright": true},
      "pole": {"lines": {"red": "M0 0 V57"}, "upright": true},
      "flag": {"lines": {"red": "M0 56 V0 H40 V30 H0"}, "upright": true},
      "post": {"lines": {"red": "M0 0 H20 V56 H0 Z"}}
    },
    "scatter": {"motifs": ["hut"], "spacing": 24}
  }
  `

fn band_with_post() -> Text {
  band.replace(`"scatter"`, `"center": {"motif": "post", "share": 100}, "scatter"`)
}

test "a hut goes on each side of a post, with no height to spare" with scenarios {
  summary = """
    Band, 238 x 94 mm

    Field      Motif  Scale  Count
    center     post    100%      1
    scattered  hut     100%      2

    Thread  Color      Line  Stitches  To buy
    1 red   #b3261e  0.49 m        98     2 m

    Work: 98 stitches, or 0.2 hours at 600 an hour
    Tracing pages: 2 of a4, 2 across and 1 down

    """

  with_tool(() => {
    expect run_design(band_with_post(), "238x94mm") == CommandResult { stdout: summary }
  })
}

// Returns the summary's count of each scattered motif.
fn scattered_counts(summary: Str) -> List<Int> {
  rows = summary.lines().filter(line => line.starts_with("scattered"))
  rows.map(row => row.cut_last(' ').1?.to_int() else panic("a row ends with its count"))
}

test "a small lotus has all four of its scattered motifs" with scenarios {
  size = each("50x65cm", "45x75cm")
  with_tool(() => {
    summary = run_design(lotus, size, "").stdout
    expect scattered_counts(summary).count(count => count > 0) == 4
    expect not summary.contains("Left out")
  })
}

test "a lotus with no room for its scatter names all four" with scenarios {
  with_tool(() => {
    result = run_design(lotus, "50x50cm", "")
    expect result.exit_code == 0
    expect result.stdout.ends_with(" down\nLeft out of the scatter: bird, tree, flower, star\n")
  })
}

test "a motif that's a millimeter too tall is left out, and named" with scenarios {
  summary = """
    Band, 1500 x 93 mm

    Field      Motif  Scale  Count
    scattered  hut     100%      0

    Thread  Color      Line  Stitches  To buy
    1 red   #b3261e  0.00 m         0     0 m

    Work: 0 stitches, or 0.0 hours at 600 an hour
    Tracing pages: 9 of a4, 9 across and 1 down
    Left out of the scatter: hut

    """

  with_tool(() => {
    expect run_design(band, "1500x93mm") == CommandResult { stdout: summary }
  })
}

test "a motif that fits exactly is scattered, and one that doesn't isn't shrunk" with scenarios {
  summary = """
    Band, 78 x 94 mm

    Field      Motif  Scale  Count
    scattered  pond    100%      0
    scattered  hut     100%      1
    scattered  pole    100%      0

    Thread  Color      Line  Stitches  To buy
    1 red   #b3261e  0.17 m        34     1 m

    Work: 34 stitches, or 0.1 hours at 600 an hour
    Tracing pages: 1 of a4, 1 across and 1 down
    Left out of the scatter: pond, pole

    """

  with_tool(() => {
    expect run_design(band.replace(`["hut"]`, `["pond", "hut", "pole"]`), "78x94mm")
      == CommandResult { stdout: summary }
  })
}

test "two motifs share the only two places" with scenarios {
  summary = """
    Band, 238 x 94 mm

    Field      Motif  Scale  Count
    center     post    100%      1
    scattered  hut     100%      1
    scattered  flag    100%      1

    Thread  Color      Line  Stitches  To buy
    1 red   #b3261e  0.49 m        97     2 m

    Work: 97 stitches, or 0.2 hours at 600 an hour
    Tracing pages: 2 of a4, 2 across and 1 down

    """

  with_tool(() => {
    expect run_design(band_with_post().replace(`["hut"]`, `["hut", "flag"]`), "238x94mm")
      == CommandResult { stdout: summary }
  })
}

test "a motif that's listed twice is named once, and only if it's nowhere" with scenarios {
  source = band.replace(`["hut"]`, `["pole", "hut", "pond", "pole", "hut"]`)
  with_tool(() => {
    summary = run_design(source, "78x94mm").stdout
    expect scattered_counts(summary).sum() == 1
    expect summary.ends_with(" down\nLeft out of the scatter: pole, pond\n")
  })
}

test "a name that's left out can't break its line" with scenarios {
  with_tool(() => {
    expect run_design(band.replace("hut", `h\nut`), "1500x93mm").stdout
      .ends_with(" down\nLeft out of the scatter: h\u{fffd}ut\n")
  })
}

test "a field is still quilted if its whole scatter is left out" with scenarios {
  source = `
    {
      "name": "Poles",
      "threads": {"red": {"color": "#b3261e"}, "blue": {"color": "#24357a", "strands": 2}},
      "motifs": {"pole": {"lines": {"red": "M0 0 V300"}, "upright": true}},
      "scatter": {"motifs": ["pole", "pole"], "spacing": 10},
      "ground": {"thread": "blue", "spacing": 12}
    }
    `

  summary = """
    Poles, 400 x 300 mm

    Field      Motif  Scale  Count
    scattered  pole    100%      0
    scattered  pole    100%      0

    Ground  Thread  Rows    Apart  Runs    Line
    across  blue      23  11.9 mm    23  8.33 m

    Thread  Color      Line  Stitches  To buy
    1 red   #b3261e  0.00 m         0     0 m
    2 blue  #24357a  8.33 m     1,656    33 m

    Work: 0 stitches, or 0.0 hours at 600 an hour
    Ground: 1,656 stitches, or 2.8 hours at 600 an hour
    Total: 1,656 stitches, or 2.8 hours
    Tracing pages: 6 of a4, 3 across and 2 down
    Left out of the scatter: pole

    """

  with_tool(() => {
    expect run_design(source, "400x300mm") == CommandResult { stdout: summary }
  })
}
