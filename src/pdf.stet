// Writes the little of PDF that tracing pages need. Drawings are measured from the top left of the
// page, like the quilt, and are written in millimeters.
import ./geometry { Extent, Point, Rect, in_mm, mm }

const points_per_mm = 72.0 / 25.4

// The objects that every document has. The others are numbered as they're written.
const catalog = 1
const page_tree = 2
const font = 3

pub data Rgb { red: F64, green: F64, blue: F64 }

// A drawing that's stored once, and may be stamped on any page.
pub type Stamp = distinct Int

pub type Drawing { commands: Text = "", stamps: Set<Stamp> = Set() }

pub fn Drawing.new() -> Drawing { Drawing {} }

pub fn Drawing.is_empty(self) -> Bool { @commands.is_empty() }

pub fn Drawing.set_color(edit self, color: Rgb) { @commands.add("{channels(color)} RG\n") }

pub fn Drawing.set_text_color(edit self, color: Rgb) { @commands.add("{channels(color)} rg\n") }

pub fn Drawing.set_pen(edit self, width: Int, is_dashed: Bool = false) {
  @commands.add("{in_mm(width)} w [{if is_dashed { "2 2" } else { "" }}] 0 d\n")
}

// The pen is round, so a single point makes a solid spot.
pub fn Drawing.line(edit self, points: [Point]) {
  for at, point in points {
    @commands.add("{pair(point)} {if at == 0 { "m" } else { "l" }}\n")
  }

  if points is [point] { @commands.add("{pair(point)} l\n") }
  @commands.add("S\n")
}

pub fn Drawing.frame(edit self, box: Rect) { @commands.add("{rectangle(box)} S\n") }

// The built-in font has no Bengali, so anything but ASCII has to be left out.
pub fn can_print(text: Str) -> Bool { text.bytes.all(byte => byte is ' '..='~') }

// Returns how many characters are sure to fit. The font's widest, @, is 1.015 times its size.
pub fn characters_within(width: Int, size: Int) -> Size { 1000 * width / (1015 * size) }

// `at` is the left end of the baseline. Text that fails `can_print` comes out garbled.
pub fn Drawing.label(edit self, at: Point, size: Int, text: Str) {
  escaped = text.replace("\\", "\\\\").replace("(", "\\(").replace(")", "\\)")
  @commands.add("BT /F {in_mm(size)} Tf 1 0 0 -1 {pair(at)} Tm ({escaped}) Tj ET\n")
}

pub fn Drawing.stamp(edit self, stamp: Stamp, at: Point) {
  @stamps.add(stamp)
  @commands.add("q 1 0 0 1 {pair(at)} cm /S{Int(stamp)} Do Q\n")
}

// Shows another drawing through a window, with its origin at `origin`.
pub fn Drawing.show(edit self, other: Drawing, window: Rect, origin: Point, scale: F64 = 1.0) {
  @stamps.add_all(other.stamps)
  factor = scale.to_fixed(8).without_trailing_zeros()
  @commands.add("q {rectangle(window)} W n {factor} 0 0 {factor} {pair(origin)} cm\n")
  @commands.add("{other.commands}Q\n")
}

pub type Document { paper: Extent, body: Text, offsets: List<Int>, pages: List<Int> = [] }

pub fn Document.new(paper: Extent) -> Document {
  Document { paper, body: "%PDF-1.6\n", offsets: List.filled(font, 0) }
}

// Whatever the drawing has outside `box` is cut off.
pub fn Document.add_stamp(edit self, drawing: Drawing, box: Rect) -> Stamp {
  corners = "{pair(box.top_left())} {pair(Point { x: box.right, y: box.bottom })}"
  form = "/Type /XObject /Subtype /Form /BBox [{corners}] {resources(drawing)} "
  Stamp(@add_stream(form, drawing.commands))
}

pub fn Document.add_page(edit self, drawing: Drawing) {
  (width, height) = (in_points(@paper.width), in_points(@paper.height))
  scale = points_per_mm.to_fixed(6)
  contents = @add_stream("", "{scale} 0 0 -{scale} 0 {height} cm 1 J 1 j\n{drawing.commands}")
  page = "/Type /Page /Parent {page_tree} 0 R /MediaBox [0 0 {width} {height}]"
  @pages.push(@add_object("<< {page} {resources(drawing)} /Contents {contents} 0 R >>"))
}

pub fn Document.finish(take self) -> Text {
  // Without this, many viewers shrink a page to fit the printer's margins.
  full_size = "/ViewerPreferences << /PrintScaling /None >>"
  kids = @pages.map(page => "{page} 0 R").join("\n")
  @write_object(catalog, "<< /Type /Catalog /Pages {page_tree} 0 R {full_size} >>")
  @write_object(page_tree, "<< /Type /Pages /Count {@pages.size} /Kids [{kids}] >>")
  @write_object(
    font,
    "<< /Type /Font /Subtype /Type1 /BaseFont /Helvetica /Encoding /WinAnsiEncoding >>",
  )

  (start, count) = (@body.size, @offsets.size + 1)
  @body.add("xref\n0 {count}\n0000000000 65535 f \n")
  for offset in @offsets { @body.add("{offset.zero_pad(10)} 00000 n \n") }
  @body.add("trailer\n<< /Size {count} /Root {catalog} 0 R >>\nstartxref\n{start}\n%%EOF\n")
  take @body
}

fn Document.add_stream(edit self, entries: Str, contents: Str) -> Int {
  @add_object("<< {entries}/Length {contents.size} >>\nstream\n{contents}\nendstream")
}

fn Document.add_object(edit self, object: Str) -> Int {
  @offsets.push(0)
  @write_object(@offsets.size, object)
  @offsets.size
}

fn Document.write_object(edit self, number: Int, object: Str) {
  @offsets[number - 1] = @body.size
  @body.add("{number} 0 obj\n{object}\nendobj\n")
}

fn resources(drawing: Drawing) -> Text {
  stamps = drawing.stamps.map(stamp => "/S{Int(stamp)} {Int(stamp)} 0 R ").join("")
  "/Resources << /Font << /F {font} 0 R >> /XObject << {stamps}>> >>"
}

fn channels(color: Rgb) -> Text {
  "{color.red.to_fixed(3)} {color.green.to_fixed(3)} {color.blue.to_fixed(3)}"
}

fn pair(point: Point) -> Text { "{in_mm(point.x)} {in_mm(point.y)}" }

fn rectangle(box: Rect) -> Text {
  "{pair(box.top_left())} {in_mm(box.extent().width)} {in_mm(box.extent().height)} re"
}

fn in_points(length: Int) -> Text { (F64(length) / F64(mm) * points_per_mm).to_fixed(3) }
