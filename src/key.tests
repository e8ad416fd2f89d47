// test/key.py and test/letters.py read the keys of many more designs.
import server/scenarios
import ./command { read_output, run_design, with_tool }
import ./samples { bordered, lotus, pale_tile }

test "the key shows which square is white, and which is cream" with scenarios {
  with_tool(() => {
    expect run_design(pale_tile, "300x300mm", "--pages out.pdf").exit_code == 0
    file = read_output("out.pdf")
    (white, some(cream)) = file.cut_text("(2 cream #fffdf0)") else panic("it has a key")
    black_pen = "0.000 0.000 0.000 RG"
    expect white.count(black_pen) == 1 and cream.count(black_pen) == 1
  })
}

test "Bengali names are in the summary, and the key gives their numbers" with scenarios {
  source = bordered().replace("blue", "নীল").replace("Sampler", "পদ্ম")
  with_tool(() => {
    summary = run_design(source, "40x60cm", "--pages out.pdf").stdout
    expect summary.starts_with("পদ্ম, 400 x 600 mm") and summary.contains("2 নীল")
    file = read_output("out.pdf")
    expect file.is_ascii() and file.contains("(2  #1f3a93)")
  })
}

test "the key gives the lotus's line between two borders just to indigo" with scenarios {
  with_tool(() => {
    expect run_design(lotus, "150x200cm", "--pages out.pdf").exit_code == 0
    file = read_output("out.pdf")
    (madder, some(indigo)) = file.cut_text("(2 indigo #24357a)") else panic("it has a key")
    expect madder.contains("(Inner rail of border 3)") and not madder.contains("(Rails of")
    expect indigo.contains("(Rails of borders 1, 2)")
    expect madder.contains("(Borders are numbered from the outside.)")
  })
}

const diamonds = `
  {
    "name": "Diamonds",
    "threads": {"white": {"color": "#ffffff"}, "silver": {"color": "#c0c0c0"}},
    "motifs": {
      "big": {"lines": {"white": "M0 20 L20 0 40 20 20 40 Z"}},
      "small": {"lines": {"silver": "M0 10 L10 0 20 10 10 20 Z"}}
    },
    "scatter": {"motifs": ["big", "small"], "spacing": 20}
  }
  `

test "swapping two diamonds' threads changes more than the sheets' code" with scenarios {
  swapped = diamonds
    .replace(`"white": "M0 20`, `"silver": "M0 20`)
    .replace(`"silver": "M0 10`, `"white": "M0 10`)
  with_tool(() => {
    sheets = [copy diamonds, swapped].map(source => {
      expect run_design(source, "60x80cm").exit_code == 0
      file = read_output("out.pdf")
      file.lines().filter(line => not line.contains("Pattern ")).join("\n")
    })

    expect sheets[0] != sheets[1]
  })
}
