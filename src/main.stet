// The command. It does all of the reading and writing, and the other modules only compute.
import cli
import file_changes
import file_details
import io
import system
import ./design { Mistake }
import ./geometry { Extent }
import ./grid { Grid, Overlap, Paper }
import ./layout
import ./misfit { Misfit }
import ./preview
import ./quilt_size
import ./report
import ./sheets

// Fits an embroidery design to a quilt.
data Options {
  design: cli.File,
  size: Text,             // the finished quilt, as in 150x200cm, 1500x2000mm or 60x80in
  pages: cli.File?,       // write the full-size tracing pages, as PDF
  paper: Paper = :a4,     // the paper for the tracing pages
  overlap: Overlap = 15,  // how many millimeters neighboring pages share
  preview: cli.File?,     // write a picture of the whole quilt, as SVG
}

Options is cli.Cli {
  design as "DESIGN",
  size as "-s --size WIDTHxHEIGHT",
  paper as "--paper",
  overlap as "--overlap MM"
}

fn run(options: Options, size: Extent) {
  // Each output is first checked not to be the design.
  claim before io.save(path, _, _) { io.is_same_file(options.design.path(), path) returned false }
  claim before file_changes.save_by_writer(path, _, _) {
    io.is_same_file(options.design.path(), path) returned false
  }

  claim never uses files except [
    io.read,
    io.is_same_file,
    io.is_within,
    file_details.resolve_link,
    io.save,
    file_changes.save_by_writer,
    file_changes.Writer.add,
    file_changes.Writer.sync,
  ]

  chosen = design.parse(io.read(options.design.path()))
  fitted = layout.lay_out(chosen, size)
  grid = Grid(size, options.paper, options.overlap)
  refuse_clashes(options)
  match (options.pages, options.preview) {
    (some(pages), some(picture)) => save_both(
      pages.path(),
      sheets.tracing_pdf(chosen, fitted, grid),
      picture.path(),
      preview.svg(chosen, fitted),
    )
    (some(pages), none) => io.save(pages.path(), sheets.tracing_pdf(chosen, fitted, grid))
    (none, some(picture)) => io.save(picture.path(), preview.svg(chosen, fitted))
    (none, none) => {}
  }

  io.write_stdout(report.summary(chosen, fitted, grid))
}

// The pages wait in a hidden file, and take their name only once the preview has been saved.
fn save_both(pages: Path, pdf: Str, picture: Path, svg: Str) {
  var has_begun = false
  file_changes.save_by_writer(pages, hidden => {
    has_begun = true
    hidden.add(pdf)
    hidden.sync()
    if lead_to_one_place(pages, picture) { fail SameFile {} }
    io.save(picture, svg)

    // On a disk that ignores case, some names can't be told apart until the file exists.
    refuse_to_replace(picture, pages)
  }) catch io.Error(error) {
    if has_begun or error.reason is not :invalid { fail error }

    // A device such as /dev/stdout can only be written directly.
    io.save(pages, pdf)
    io.save(picture, svg)
  }
}

// Unlike `io.is_same_file`, this knows two names for a file that doesn't exist yet.
fn lead_to_one_place(one: Path, other: Path) -> Bool {
  (first, second) = (file_details.resolve_link(one), file_details.resolve_link(other))
  io.is_within(first, second) and io.is_within(second, first)
}

type SameFile {}

fn refuse_clashes(options: Options) {
  if options.pages is some(pages) { refuse_to_replace(options.design.path(), pages.path()) }
  if options.preview is some(picture) {
    refuse_to_replace(options.design.path(), picture.path())
    if options.pages is some(pages) { refuse_to_replace(pages.path(), picture.path()) }
  }
}

fn refuse_to_replace(kept: Path, output: Path) {
  if io.is_same_file(kept, output) { fail SameFile {} }
}

fn refuse(message: LogLine) -> u8 { cli.report(cli.invalid("kantha", message)) }

fn report_error(exit_code: u8, message: Str) -> u8 {
  io.report(exit_code, "kantha: {system.unquoted_line(message)}")
}

fn main() -> u8 {
  options = cli.read<Options>("kantha") catch e { return cli.report(e) }
  size = quilt_size.parse(options.size)
    else return refuse("--size has to be like 150x200cm, in mm, cm or in, and at most 100 m a side")

  run(options, size) catch e {
    return match e {
      Misfit(misfit) => report_error(1, "the design doesn't fit {size.text()}: {misfit.message}")
      Mistake(mistake) => report_error(2, "{options.design}: {mistake.message}")
      SameFile(_) => refuse("the design and each output have to be different files")
      io.Error(error) => report_error(3, "{error}")
    }
  }

  0
}
