// The summary that's printed for the workshop.
import unicode
import ./design { Design, Stitching }
import ./estimate { Tally, hours, tally_ground, tally_threads }
import ./geometry { mm }
import ./grid { Grid }
import ./layout { Layout }
import ./spacing { Repeats }

pub fn summary(design: Design, layout: Layout, grid: Grid) -> Text {
  var sections: List<Text> = [
    unicode.format_table([[design.name + ", " + layout.cloth.bounds.extent().text()]], []),
  ]
  if not design.borders.is_empty() { sections.push(border_table(layout)) }
  sections.push(field_table(design, layout))
  (tallies, in_ground) = (tally_threads(design, layout), tally_ground(design, layout))
  sections.push(ground_table(design, layout, in_ground))
  sections.push(thread_table(design, tallies))
  sections.push(work(design, tallies, in_ground) + page_count(grid) + left_out_line(layout))
  sections.filter(section => not section.is_empty()).join("\n")
}

fn border_table(layout: Layout) -> Text {
  var rows: List<List<Text>> = [["Border", "Motif", "Scale", "Sides", "Repeats", "Length", "Gap"]]
  for at, band in layout.bands {
    fit = band.fit
    heading: List<Text> = ["{at + 1}", band.border.motif.name, "{fit.scale}%"]
    blank: List<Text> = ["", "", ""]
    rows.push(heading + repeat_cells("top, bottom", fit.horizontal))
    rows.push(blank + repeat_cells("left, right", fit.vertical))
  }

  unicode.format_table(rows, [:left, :left, :right, :left, :right, :right, :right])
}

fn field_table(design: Design, layout: Layout) -> Text {
  var rows: List<List<Text>> = [["Field", "Motif", "Scale", "Count"]]
  if design.center is some(center) and layout.field.center is some(scale) {
    rows.push(["center", center.motif.name, "{scale}%", "1"])
  }

  if design.corners is some(corners) and layout.field.corners is some(scale) {
    rows.push(["corners", corners.feature.motif.name, "{scale}%", "4"])
  }

  for kind in layout.scattered {
    rows.push(["scattered", kind.motif, "{kind.scale}%", kind.count.with_commas()])
  }

  if rows.size == 1 { "" } else { unicode.format_table(rows, [:left, :left, :right, :right]) }
}

fn ground_table(design: Design, layout: Layout, in_ground: [Tally]) -> Text {
  (some(ground), some(rows)) = (design.ground, layout.rows) else return ""
  tally = in_ground[ground.thread]
  cells: List<List<Text>> = [
    ["Ground", "Thread", "Rows", "Apart", "Runs", "Line"],
    [
      ground.direction.name,
      design.threads[ground.thread].name,
      rows.count.with_commas(),
      to_tenths(rows.apart()),
      tally.lines.with_commas(),
      "{tally.line_meters().to_fixed(2)} m",
    ],
  ]

  unicode.format_table(cells, [:left, :left, :right, :right, :right, :right])
}

fn thread_table(design: Design, tallies: [Tally]) -> Text {
  var rows: List<List<Text>> = [["Thread", "Color", "Line", "Stitches", "To buy"]]
  for at, thread in design.threads {
    tally = tallies[at]
    to_buy = tally.meters_to_buy(design.stitching, thread.strands)
    line = tally.line_meters().to_fixed(2)
    rows.push([
      "{at + 1} {thread.name}",
      thread.color,
      "{line} m",
      tally.stitches.with_commas(),
      "{to_buy} m",
    ])
  }

  unicode.format_table(rows, [:left, :left, :right, :right, :right])
}

// The ground is paid for at its own rate, so it's left out of the work.
fn work(design: Design, tallies: [Tally], in_ground: [Tally]) -> Text {
  total = tallies.sum(tally => tally.stitches)
  quilted = in_ground.sum(tally => tally.stitches)
  outlines = work_line("Work", total - quilted, design.stitching)
  ground = design.ground else return outlines
  time = hours(total - quilted, design.stitching) + hours(quilted, ground.stitching)
  outlines
    + work_line("Ground", quilted, ground.stitching)
    + "Total: {total.with_commas()} stitches, or {time.to_fixed(1)} hours\n"
}

fn work_line(label: Str, stitches: Int, stitching: Stitching) -> Text {
  time = hours(stitches, stitching).to_fixed(1)
  "{label}: {stitches.with_commas()} stitches, or {time} hours at {stitching.stitches_per_hour} an hour\n"
}

fn page_count(grid: Grid) -> Text {
  (rows, columns) = (grid.rows.count(), grid.columns.count())
  "Tracing pages: {rows * columns} of {grid.paper.name}, {columns} across and {rows} down\n"
}

// It's printed as a table, so that no name can break the line.
fn left_out_line(layout: Layout) -> Text {
  if layout.left_out.is_empty() { return "" }
  unicode.format_table([["Left out of the scatter: " + layout.left_out.join(", ")]], [])
}

fn repeat_cells(sides: Str, repeats: Repeats) -> List<Text> {
  [sides, "{repeats.count}", to_tenths(F64(repeats.length)), to_tenths(F64(repeats.gap))]
}

fn to_tenths(length: F64) -> Text { "{(length / F64(mm)).to_fixed(1)} mm" }
