// Reads a design from its JSON file, and resolves the names in it. README.md describes the format.
import json { Json }
import ./geometry { Length, Millimeters, max_length, mm }
import ./motif { Limits, Motif, Stretch, Stroke, Strokes }
import ./outline
import ./spacing { Leeway }

pub data Design {
  name: Text,
  cloth: Color,
  threads: List<Thread>,
  margin: Length,         // the plain edge, for the hem
  clearance: Length,      // the least room between a motif and the edges of its band or field
  borders: List<Border>,  // from the outside in
  center: Feature?,
  corners: Corners?,
  scatter: Scatter?,
  ground: Ground?,
  stitching: Stitching,
}

pub data Thread { name: Text, color: Color, strands: Positive }

pub data Border { width: Length, motif: Motif, gap: Leeway, corner: Motif?, rail: Size? }

// `share` is the size that's wanted, as a percentage of the field's shorter side.
pub data Feature { motif: Motif, share: Share }

// Mirrored corners face each other in pairs, and others are each turned a quarter from the last.
pub data Corners { feature: Feature, is_mirrored: Bool }

type Share = Int where 1 <= it <= 100

// `spacing` is the least distance from a scattered motif to any other.
pub data Scatter { motifs: List<Motif>, spacing: Length, seed: Int } where not motifs.is_empty()

// Rows of running stitch between the motifs.
pub data Ground {
  thread: Size,
  spacing: Length,  // the most that the rows may be apart
  direction: Direction,
  gap: Length,           // how far they stay from motifs and rails
  stitching: Stitching,  // the design's, with the ground's own stitch and rate
} where spacing > 0 and gap > 0

pub type Direction = across | down

// How the workshop sews. README.md explains each figure.
pub data Stitching {
  stitch: PositiveDistance = 5,
  thickness: Distance = 1.5,
  tail: Distance = 60,
  waste: Size = 10,
  stitches_per_hour: Positive = 600,
}

type Positive = Int where it >= 1

pub type Color = Text where is_color(it), "has to be a color such as #b22222"

fn is_color(text: Str) -> Bool {
  text.size == 7 and text.starts_with("#") and text.bytes[1..].all(b => b.to_digit(16) is not none)
}

pub data Mistake { message: Text }

type Distance = Millimeters where 0 <= it.units <= max_length, "has to be from 0 to 100000 mm"

type PositiveDistance = Millimeters
  where 0 < it.units <= max_length, "has to be over 0, up to 100000 mm"

data DesignFile is Json {
  name: Text,
  cloth: Color = "#f7f0e1",
  threads: Map<Text, ThreadEntry>,
  motifs: Map<Text, MotifEntry>,
  margin: Distance = 15,
  clearance: PositiveDistance = 4,
  borders: List<BorderEntry> = [],
  center: CenterEntry?,
  corners: CornersEntry?,
  scatter: ScatterEntry?,
  ground: GroundEntry?,
  stitching: Stitching = Stitching {},
}

data ThreadEntry { color: Color, strands: Positive = 1 }

data MotifEntry {
  lines: Map<Text, Text>,  // path data for each thread
  scale: Limits = Limits {},
  stretch: Stretch = Limits {},
  upright: Bool = false,
}

data BorderEntry { width: PositiveDistance, motif: Text, gap: GapEntry, corner: Text?, rail: Text? }

data CenterEntry { motif: Text, share: Share }

data CornersEntry { motif: Text, share: Share, mirror: Bool = false }

data ScatterEntry { motifs: Names, spacing: PositiveDistance, seed: Int = 1 }

type Names = List<Text> where not it.is_empty(), "has to name a motif"

data GroundEntry {
  thread: Text,
  spacing: RowSpacing,
  direction: Direction = :across,
  gap: PositiveDistance?,
  stitch: PositiveDistance?,
  stitches_per_hour: Positive?,
}

// A null is a mistake here, as it is in the members that these default to.
GroundEntry is Json { null_is_none = false }

type RowSpacing = Millimeters
  where 2 * mm <= it.units <= max_length, "has to be from 2 to 100000 mm"

data GapEntry { min: Distance, max: Distance } where min <= max, "has a min that's above its max"

pub fn parse(source: [u8]) -> Design fails Mistake {
  file = json.decode_strict<DesignFile>(source) catch e { fail Mistake { message: "{e}" } }
  threads =
    file.threads.map((name, entry) => Thread { name, color: entry.color, strands: entry.strands })
  var motifs = Map<Text, Motif>()
  for name, entry in file.motifs { motifs[name] = read_motif(name, entry, threads) }

  var borders = List<Border>()
  for at, entry in file.borders {
    borders.push(read_border("border {at + 1}", entry, motifs, threads))
  }

  Design {
    name: file.name,
    cloth: file.cloth,
    threads,
    margin: file.margin.units,
    clearance: file.clearance.units,
    borders,
    center: read_center(file.center, motifs),
    corners: read_corners(file.corners, motifs),
    scatter: read_scatter(file.scatter, motifs),
    ground: read_ground(file, threads),
    stitching: file.stitching,
  }
}

fn read_motif(name: Str, entry: MotifEntry, threads: [Thread]) -> Motif {
  place = "motif \"{name}\""
  var strokes = List<Stroke>()
  for thread_name, path in entry.lines {
    thread = find_thread(place, thread_name, threads)
    lines = outline.parse(path) catch e {
      fail Mistake { message: "{place}, thread \"{thread_name}\", column {e.column}: {e.message}" }
    }

    for points in take lines { strokes.push(Stroke { thread, points }) }
  }

  drawn = Strokes.of(strokes) else fail Mistake { message: "{place} has no lines" }
  Motif(name, drawn, entry.scale, entry.stretch, entry.upright)
}

fn read_border(
  place: Str,
  entry: BorderEntry,
  motifs: Map<Text, Motif>,
  threads: [Thread],
) -> Border {
  (least, most) = (entry.gap.min.units, entry.gap.max.units)
  Border {
    width: entry.width.units,
    motif: find_motif(place, entry.motif, motifs),
    gap: Leeway { least, ideal: (least + most) / 2, most },
    corner: if entry.corner is some(name) { find_motif(place, name, motifs) } else { none },
    rail: if entry.rail is some(name) { find_thread(place, name, threads) } else { none },
  }
}

fn read_center(entry: CenterEntry?, motifs: Map<Text, Motif>) -> Feature? {
  given = try entry
  Feature { motif: find_motif("center", given.motif, motifs), share: given.share }
}

fn read_corners(entry: CornersEntry?, motifs: Map<Text, Motif>) -> Corners? {
  given = try entry
  feature = Feature { motif: find_motif("corners", given.motif, motifs), share: given.share }
  Corners { feature, is_mirrored: given.mirror }
}

fn read_scatter(entry: ScatterEntry?, motifs: Map<Text, Motif>) -> Scatter? {
  given = try entry
  var chosen = List<Motif>()
  for name in given.motifs { chosen.push(find_motif("scatter", name, motifs)) }
  Scatter { motifs: chosen, spacing: given.spacing.units, seed: given.seed }
}

fn read_ground(file: DesignFile, threads: [Thread]) -> Ground? {
  given = try file.ground
  Ground {
    thread: find_thread("ground", given.thread, threads),
    spacing: given.spacing.units,
    direction: given.direction,
    gap: (given.gap else file.clearance).units,
    stitching: Stitching {
      ..file.stitching,
      stitch: given.stitch else file.stitching.stitch,
      stitches_per_hour: given.stitches_per_hour else file.stitching.stitches_per_hour,
    },
  }
}

fn find_thread(place: Str, name: Str, threads: [Thread]) -> Size {
  threads.find_where(thread => thread.name == name)
    else fail Mistake { message: "{place}: there's no thread named \"{name}\"" }
}

fn find_motif(place: Str, name: Str, motifs: Map<Text, Motif>) -> Motif {
  motifs.get(name) else fail Mistake { message: "{place}: there's no motif named \"{name}\"" }
}
