// The command. It does all of the reading and writing, and the other modules only compute.
import cli
import file_changes
import file_details
import io
import system
import ./design { Design, Mistake }
import ./geometry { Extent }
import ./grid { Grid, Overlap, Paper }
import ./layout { Layout }
import ./misfit { Misfit }
import ./preview
import ./quilt_size
import ./report
import ./sheets

// Fits an embroidery design to a quilt.
data Options {
  design: cli.File,
  size: Text,             // the finished quilt, as in 150x200cm, 1500x2000mm or 60x80in
  pages: cli.File?,       // write the full-size tracing pages, as PDF
  paper: Paper = :a4,     // the paper for the tracing pages
  overlap: Overlap = 15,  // how many millimeters neighboring pages share
  preview: cli.File?,     // write a picture of the whole quilt, as SVG
}

Options is cli.Cli {
  design as "DESIGN",
  size as "-s --size WIDTHxHEIGHT",
  paper as "--paper",
  overlap as "--overlap MM"
}

fn run(options: Options, size: Extent) {
  // Each output is first checked not to be the design.
  claim before io.save(path, _, _) { io.is_same_file(options.design.path(), path) returned false }
  claim before file_changes.save_by_writer(path, _, _) {
    io.is_same_file(options.design.path(), path) returned false
  }

  claim never uses files except [
    io.read,
    io.is_same_file,
    io.is_within,
    file_details.resolve_link,
    io.save,
    file_changes.save_by_writer,
    file_changes.Writer.add,
    file_changes.Writer.sync,
  ]

  chosen = design.parse(io.read(options.design.path()))
  fitted = layout.lay_out(chosen, size)
  grid = Grid(size, options.paper, options.overlap)
  if options.pages is some(pages) { refuse_same_file(options.design.path(), pages.path()) }
  if options.preview is some(picture) { refuse_same_file(options.design.path(), picture.path()) }
  match (options.pages, options.preview) {
    (some(pages), some(picture)) => save_both(pages.path(), picture.path(), chosen, fitted, grid)
    (some(pages), none) => io.save(pages.path(), sheets.tracing_pdf(chosen, fitted, grid))
    (none, some(picture)) => io.save(picture.path(), preview.svg(chosen, fitted))
    (none, none) => {}
  }

  io.write_stdout(report.summary(chosen, fitted, grid))
}

// Saves both outputs or neither. Their names can lead to one file in three ways, and each is caught
// by its own check.
fn save_both(pages: Path, picture: Path, chosen: Design, fitted: Layout, grid: Grid) {
  // 1. The file is already there, so it's known by any name.
  refuse_same_file(pages, picture)

  (pdf, svg) = (sheets.tracing_pdf(chosen, fitted, grid), preview.svg(chosen, fitted))
  is_saved = try_save_after(pages, pdf, () => {
    // 2. The file is new, so only the names can be compared. By now the pages have been written, so
    // if they can't be, that's what is reported.
    refuse_same_place(pages, picture)
    io.save(picture, svg)

    // 3. The names differ only in case, on a disk that ignores it. That can't be seen until the
    // preview has made the file.
    refuse_same_file(picture, pages)
  })

  // What goes to a device can't be held back. The device is already there, so check 1 was enough.
  // If the pages' name is just a bad one, their save fails before the preview is touched.
  if not is_saved {
    io.save(pages, pdf)
    io.save(picture, svg)
  }
}

// Keeps the contents in a hidden file, which takes its name only once `step` has succeeded. Returns
// false, having done nothing, if no file can take that name, as with a device such as /dev/stdout.
fn try_save_after(path: Path, contents: Str, step: fn() fails SameFile | io.Error) -> Bool {
  var has_begun = false
  file_changes.save_by_writer(path, hidden => {
    has_begun = true
    hidden.add(contents)
    hidden.sync()
    step()
  }) catch io.Error(error) {
    // A device is refused as :invalid before the closure is called. After that, :invalid is a real
    // failure, which may be the step's.
    if error.reason is :invalid and not has_begun { return false }
    fail error
  }

  true
}

// An output would replace the design or the other output.
type SameFile {}

// This knows a file by any name or link, but only if it exists.
fn refuse_same_file(one: Path, other: Path) {
  if io.is_same_file(one, other) { fail SameFile {} }
}

// This needs no file, since it compares the full paths, with their links followed.
fn refuse_same_place(one: Path, other: Path) {
  (first, second) = (file_details.resolve_link(one), file_details.resolve_link(other))
  if io.is_within(first, second) and io.is_within(second, first) { fail SameFile {} }
}

fn refuse(message: LogLine) -> u8 { cli.report(cli.invalid("kantha", message)) }

fn report_error(exit_code: u8, message: Str) -> u8 {
  io.report(exit_code, "kantha: {system.unquoted_line(message)}")
}

fn main() -> u8 {
  options = cli.read<Options>("kantha") catch e { return cli.report(e) }
  size = quilt_size.parse(options.size)
    else return refuse("--size has to be like 150x200cm, in mm, cm or in, and at most 100 m a side")

  run(options, size) catch e {
    return match e {
      Misfit(misfit) => report_error(1, "the design doesn't fit {size.text()}: {misfit.message}")
      Mistake(mistake) => report_error(2, "{options.design}: {mistake.message}")
      SameFile(_) => refuse("the design and each output have to be different files")
      io.Error(error) => report_error(3, "{error}")
    }
  }

  0
}
