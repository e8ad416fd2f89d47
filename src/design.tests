import ./samples { design_file }

const one_border = `
  "borders": [
    {"width": 30.5, "motif": "flag", "gap": {"min": 2, "max": 7}, "corner": "tile", "rail": "blue"}
  ]
  `

// Returns the message for the sample after one edit.
fn mistake(from: Str, to: Str) -> Text {
  _ = parse(design_file(one_border).replace(from, to)) catch e { return e.message }
  "none"
}

test "names are resolved, and millimeters become micrometers" {
  design = parse(design_file(one_border))
  expect design.threads.map(thread => thread.name) == ["red", "blue"]
  expect design.margin == 10_000 and design.clearance == 5000

  border = design.borders[0]
  expect border.width == 30_500 and border.rail == 1
  expect border.gap == Leeway { least: 2000, ideal: 4500, most: 7000 }
  expect border.motif.name == "flag" and border.motif.stretch == Limits { min: 80, max: 125 }
  expect border.corner?.scale == Limits { min: 100, max: 100 }
}

test "what a design leaves out has the value that README.md gives" {
  source = `
    {
      "name": "Bare",
      "threads": {"red": {"color": "#b22222"}},
      "motifs": {"dash": {"lines": {"red": "M0 0 h9"}}},
      "scatter": {"motifs": ["dash"], "spacing": 2.5}
    }
    `

  design = parse(source)
  expect design.margin == 15_000 and design.clearance == 4000 and design.threads[0].strands == 1
  expect design.cloth == "#f7f0e1"
  expect design.stitching
    == Stitching { stitch: 5, thickness: 1.5, tail: 60, waste: 10, stitches_per_hour: 600 }

  // Another default seed would change every pattern that has been printed with this one.
  scatter = design.scatter else panic("it has one")
  expect scatter.seed == 1 and scatter.spacing == 2500

  (motif, fixed) = (scatter.motifs[0], Limits { min: 100, max: 100 })
  expect motif.scale == fixed and motif.stretch == fixed and not motif.is_upright
}

test "a name that isn't defined is refused" {
  expect mistake(`"motif": "flag"`, `"motif": "fig"`) == `border 1: there's no motif named "fig"`
  expect mistake(`"rail": "blue"`, `"rail": "tan"`) == `border 1: there's no thread named "tan"`
  expect mistake(`"red": "M0 0`, `"tan": "M0 0`) == `motif "tile": there's no thread named "tan"`
}

test "a bad outline is refused" {
  expect mistake("h20 v20", "h20 v") == `motif "tile", thread "red", column 12: expected a number`
  expect mistake(`"red": "M0 0 h20 v20 h-20 z"`, "") == `motif "tile" has no lines`
}

test "a misspelled limit is refused, and so is one that makes no sense" {
  expect mistake("upright", "upwright")
    == `"motifs.*": line 7: upwright isn't allowed here. Did you mean upright?`
  expect mistake(`"min": 50`, `"min": 500`)
    == `"motifs.*.scale, line 6": has a min that's above its max`
  expect mistake(`"min": 80`, `"min": 101`) == `"motifs.*.stretch, line 6": has to include 100`
  expect mistake(`"min": 2,`, `"min": 8,`) == `"borders[0].gap": has a min that's above its max`
  expect mistake("30.5", "0") == `"borders[0].width": has to be over 0, up to 100000 mm`
  expect mistake("#b22222", "red") == `"threads.*.color, line 2": has to be a color such as #b22222`
}

const own_ground = `
  "ground": {
    "thread": "blue", "spacing": 6, "direction": "down", "gap": 3, "stitch": 8,
    "stitches_per_hour": 900
  }
  `

test "a ground may have its own gap, stitch and rate" {
  design = parse(design_file(own_ground + `, "stitching": {"tail": 70}`))
  stitching = Stitching { stitch: 8, tail: 70, stitches_per_hour: 900 }
  expect design.ground
    == Ground { thread: 1, spacing: 6000, direction: :down, gap: 3000, stitching }
  expect design.stitching == Stitching { tail: 70 }
}

test "a ground otherwise goes across, with the design's clearance and stitching" {
  members = `
    "ground": {"thread": "red", "spacing": 2}, "stitching": {"stitch": 3, "stitches_per_hour": 500}
    `

  stitching = Stitching { stitch: 3, stitches_per_hour: 500 }
  expect parse(design_file(members)).ground
    == Ground { thread: 0, spacing: 2000, direction: :across, gap: 5000, stitching }
}

test "a ground's bad value is a mistake that names it" {
  (from, to, named) = each(
    (`"blue"`, `"tan"`, `ground: there's no thread named "tan"`),
    (`"thread": "blue",`, "", "thread"),
    (`"spacing": 6,`, "", "spacing"),
    (": 6", ": 1.999", "ground.spacing"),
    (": 6", ": 100000.001", "ground.spacing"),
    ("down", "up", "ground.direction"),
    (": 3", ": 0", "ground.gap"),
    (": 3", ": null", "ground.gap"),
    (": 8", ": 0", "ground.stitch"),
    (": 900", ": 0", "ground.stitches_per_hour"),
    (": 900", ": 1.5", "ground.stitches_per_hour"),
    ("gap", "gab", "line 11: the name at column 56 isn't allowed here"),
  )

  _ = parse(design_file(own_ground.replace(from, to))) catch e {
    expect e.message.contains("ground") and e.message.contains(named)
    return
  }

  panic("it's refused")
}

fn with_mirror(place: Str, value: Str) -> Text {
  design_file("\"{place}\": \{\"motif\": \"flag\", \"share\": 20, \"mirror\": {value}}")
}

test "the corners are mirrored only if the design says so" {
  unsaid = parse(design_file(`"corners": {"motif": "flag", "share": 20}`))
  expect unsaid.corners?.is_mirrored == false and unsaid == parse(with_mirror("corners", "false"))
  expect parse(with_mirror("corners", "true")).corners?.is_mirrored == true
}

test "any other mirror is a mistake that names it, and so is one in the center" {
  (source, named) = each(
    (
      with_mirror("corners", each(`"yes"`, `"true"`, "1", "0", "null", "[]", "\{}")),
      "corners.mirror",
    ),
    (with_mirror("center", each("true", "false")), "center"),
  )

  _ = parse(source) catch e {
    expect e.message.contains(named)
    return
  }

  panic("it's refused")
}
