// The command's exit codes and files. These tests run the real main on a simulated machine.
import server/scenarios { CommandResult, read_file, run_command, write_file }
import ./command { run_design, with_tool }
import ./samples { bordered, lotus, river, waves }

test "the example fits quilts from a baby's to a double bed's" with scenarios {
  size = each("60x80cm", "45x60in", "230x250cm")
  with_tool(() => { expect run_design(lotus, size, "").exit_code == 0 })
}

test "so does the example with a ground" with scenarios {
  size = each("60x80cm", "45x60in", "230x250cm")
  with_tool(() => {
    result = run_design(river, size, "")
    expect result.exit_code == 0 and result.stdout.contains("\ndown    cream ")
  })
}

test "each kind of failure has its own exit code" with scenarios {
  with_tool(() => {
    expect run_design(bordered(), "8x60cm", "") == CommandResult {
      exit_code: 1,
      stderr: "kantha: the design doesn't fit 80 x 600 mm: border 1: the quilt is too small to hold it\n",
    }

    broken = run_design("[]", "40x60cm", "")
    expect broken.exit_code == 2 and broken.stderr.starts_with("kantha: design.json: ")
    no_unit = run_design(bordered(), "40x60", "")
    expect no_unit.exit_code == 2 and no_unit.stderr.contains("--size has to be like")
    expect run_command("x -s 40x60cm")
      == CommandResult { exit_code: 3, stderr: "kantha: \"x\": no such file or folder\n" }
  })
}

test "a border that's too narrow for its motif is refused, and makes no file" with scenarios {
  source = `
    {
      "name": "Narrow",
      "threads": {"red": {"color": "#b3261e"}, "blue": {"color": "#24357a", "strands": 2}},
      "motifs": {"bead": {"lines": {"red": "M0 0 h20 v10 h-20 z"}}},
      "borders": [{"width": 15, "motif": "bead", "gap": {"min": 0, "max": 9}}]
    }
    `

  with_tool(() => {
    refused = run_design(source, "45x60cm")
    expect refused.exit_code == 1 and refused.stdout == "" and refused.stderr.contains("wider")
    expect read_file("out.pdf") is none and read_file("out.svg") is none
  })
}

test "an output never replaces the design" with scenarios {
  options = each("--preview ./design.json", "--pages design.json", "--pages out --preview out")
  with_tool(() => {
    expect run_design(bordered(), "40x60cm", options).exit_code == 2
    expect read_file("design.json") == bordered()
  })
}

test "a design still runs after it was named as the preview" with scenarios {
  summary = """
    Waves, 450 x 600 mm

    Border  Motif  Scale  Sides        Repeats   Length     Gap
    1       wave    100%  top, bottom       12  31.7 mm  0.0 mm
                          left, right       17  31.2 mm  0.0 mm

    Thread  Color      Line  Stitches  To buy
    1 red   #b3261e  0.00 m         0     0 m
    2 blue  #24357a  2.29 m       464    16 m

    Work: 464 stitches, or 0.8 hours at 600 an hour
    Tracing pages: 9 of a4, 3 across and 3 down

    """

  with_tool(() => {
    refused = run_design(waves, "45x60cm", "--pages pages.pdf --preview ./design.json")
    expect refused.exit_code == 2 and refused.stdout == "" and refused.stderr.contains("different")
    expect read_file("pages.pdf") is none
    expect run_command("design.json -s 45x60cm") == CommandResult { stdout: summary }
  })
}

test "naming one file for both outputs leaves that file alone" with scenarios {
  with_tool(() => {
    write_file("quilt.svg", "approved")
    expect run_design(bordered(), "40x60cm", "--pages quilt.svg --preview quilt.svg").exit_code == 2
    expect read_file("quilt.svg") == "approved"
  })
}

test "naming one new file for both outputs doesn't make it" with scenarios {
  with_tool(() => {
    refused = run_design(bordered(), "40x60cm", "--pages q.svg --preview {each("", "./")}q.svg")
    expect refused.exit_code == 2 and refused.stdout == "" and refused.stderr.contains("different")
    expect read_file("q.svg") is none
  })
}

test "on a disk that ignores case, one output still doesn't replace the other" with scenarios {
  with_tool(() => {
    scenarios.main_host().edit_disk(disk => { disk.ignores_case = true })
    expect run_design(bordered(), "40x60cm", "--pages q.svg --preview Q.svg").exit_code == 2
  })
}

test "a run that's refused changes no file that was there" with scenarios {
  pages = each("design.json", "./old", "other", "new")
  preview = each("./design.json", "old", "new")
  size = each("40x60cm", "8x60cm", "40x60")
  is_sound =
    size == "40x60cm" and (pages, preview) is ("./old" | "other", "new") | ("other" | "new", "old")
  with_tool(() => {
    write_file("old", "kept")
    write_file("other", "kept")
    result = run_design(bordered(), size, "--pages {pages} --preview {preview}")
    expect (result.exit_code == 0) == is_sound
    expect is_sound or (read_file("old") == "kept" and read_file("other") == "kept")
    expect read_file("design.json") == bordered()
  })
}

test "the old pages stay if the preview's folder is missing" with scenarios {
  with_tool(() => {
    write_file("old.pdf", "kept")
    refused = run_design(bordered(), "40x60cm", "--pages old.pdf --preview missing/q.svg")
    expect refused.exit_code == 3 and refused.stdout == "" and refused.stderr.contains("missing")
    expect read_file("old.pdf") == "kept"
  })
}

test "a disk that fills up changes neither output, however much room it had" with scenarios {
  room = each(0..40) * 1000
  with_tool(() => {
    write_file("old.pdf", "kept")
    scenarios.main_host().edit_disk(disk => { disk.free_bytes = room })
    code = run_design(bordered(), "40x60cm", "--pages old.pdf --preview new.svg").exit_code
    expect code == if read_file("new.svg") is none { 3 } else { 0 }
    expect (read_file("old.pdf") == "kept") == (code == 3)
    expect (room > 0 or code == 3) and (room < 39_000 or code == 0)
  })
}
