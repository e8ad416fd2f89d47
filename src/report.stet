// The summary that's printed for the workshop.
import unicode
import ./design { Design }
import ./estimate { Tally, hours, tally_threads }
import ./geometry { mm }
import ./layout { Layout }
import ./sheets { Grid }
import ./spacing { Run }

pub fn summary(design: Design, layout: Layout, grid: Grid) -> Text {
  var sections: List<Text> = [
    unicode.format_table([[design.name + ", " + layout.cloth.bounds.extent().text()]], []),
  ]
  if not design.borders.is_empty() { sections.push(border_table(layout)) }
  sections.push(field_table(design, layout))
  tallies = tally_threads(design, layout)
  sections.push(thread_table(design, tallies))
  sections.push(work(design, tallies) + page_count(grid))
  sections.filter(section => not section.is_empty()).join("\n")
}

fn border_table(layout: Layout) -> Text {
  var rows: List<List<Text>> = [["Border", "Motif", "Scale", "Sides", "Repeats", "Length", "Gap"]]
  for at, band in layout.bands {
    fit = band.fit
    heading: List<Text> = ["{at + 1}", band.border.motif.name, "{fit.scale}%"]
    blank: List<Text> = ["", "", ""]
    rows.push(heading + run_cells("top, bottom", fit.horizontal))
    rows.push(blank + run_cells("left, right", fit.vertical))
  }

  unicode.format_table(rows, [:left, :left, :right, :left, :right, :right, :right])
}

fn field_table(design: Design, layout: Layout) -> Text {
  var rows: List<List<Text>> = [["Field", "Motif", "Scale", "Count"]]
  if design.center is some(center) and layout.field.center is some(scale) {
    rows.push(["center", center.motif.name, "{scale}%", "1"])
  }

  if design.corners is some(corners) and layout.field.corners is some(scale) {
    rows.push(["corners", corners.motif.name, "{scale}%", "4"])
  }

  for kind in layout.scattered {
    rows.push(["scattered", kind.motif, "{kind.scale}%", kind.count.with_commas()])
  }

  if rows.size == 1 { "" } else { unicode.format_table(rows, [:left, :left, :right, :right]) }
}

fn thread_table(design: Design, tallies: [Tally]) -> Text {
  var rows: List<List<Text>> = [["Thread", "Color", "Line", "Stitches", "To buy"]]
  for at, thread in design.threads {
    tally = tallies[at]
    to_buy = tally.meters_to_buy(design.stitching, thread.strands)
    line = tally.line_meters().to_fixed(2)
    rows.push([
      "{at + 1} {thread.name}",
      thread.color,
      "{line} m",
      tally.stitches.with_commas(),
      "{to_buy} m",
    ])
  }

  unicode.format_table(rows, [:left, :left, :right, :right, :right])
}

fn work(design: Design, tallies: [Tally]) -> Text {
  stitches = tallies.sum(tally => tally.stitches)
  time = hours(stitches, design.stitching).to_fixed(1)
  "Work: {stitches.with_commas()} stitches, or {time} hours at {design.stitching.stitches_per_hour} an hour\n"
}

fn page_count(grid: Grid) -> Text {
  (rows, columns) = (grid.rows.count(), grid.columns.count())
  "Tracing pages: {rows * columns} of {grid.paper.name}, {columns} across and {rows} down\n"
}

fn run_cells(sides: Str, run: Run) -> List<Text> {
  [sides, "{run.count}", to_tenths(run.length), to_tenths(run.gap)]
}

fn to_tenths(length: Int) -> Text { "{(F64(length) / F64(mm)).to_fixed(1)} mm" }
