// Scatters small motifs around the center and corners. Their `area` is the field, less its
// clearance.
part proofs/scatter

import random
import ./cloth { Cloth, are_within, figure_at, keeps, motif_at }
import ./design { Scatter }
import ./footprint { Footprint, apart_by, nearer_than }
import ./geometry { Extent, Length, Point, Rect, mm }
import ./kinds { Kind, add_kind, has_its_figures, is_unturned, longest_side, scatter_scale }
import ./misfit { Misfit, too_fine }
import ./motif { Figure, Motif, Percent }
import ./room { Newcomer, are_parts, has_no_place }
import ./seating { Seat, Seating }

pub data Scattered { motif: Text, scale: Percent, count: Int }

// The area is divided into squares, and each pass tries a spot in each. This many squares span a
// motif and its spacing, which leaves few bare places.
const squares_per_motif = 4

// Nothing finer than this could be stitched, and the time to place it grows with the fourth power
// of its fineness.
const least_pitch = 2 * mm

// This is enough for the example design on the largest quilt.
const max_squares = 80_000_000

data Squares { side: Int, columns: Int, rows: Int }

// Each piece from `first` on is at least this far from every piece before it.
pub spec fn are_spaced(cloth: Cloth, first: Size, spacing: Int) -> Bool {
  every i in first..cloth.pieces.size {
    every j in 0..i {
      apart_by(cloth.pieces[i].footprint, cloth.pieces[j].footprint, spacing)
    }
  }
}

// Each piece from `first` on is one of these motifs, and isn't mirrored.
pub spec fn are_among(cloth: Cloth, first: Size, motifs: [Motif]) -> Bool {
  every i in first..cloth.pieces.size {
    motifs.has(motif_at(cloth, i)) and not figure_at(cloth, i).is_mirrored
  }
}

// No place is left in the area where one of the scatter's motifs would fit unturned, with one and
// a half times the spacing and 1 mm to spare.
pub spec fn is_filled(cloth: Cloth, scatter: Scatter, area: Rect) -> Bool {
  every motif in scatter.motifs {
    any figure in cloth.figures {
      is_unturned(figure, motif) and has_no_room(cloth, figure, area, scatter.spacing * 3 / 2 + mm)
    }
  }
}

spec fn has_no_room(cloth: Cloth, figure: Figure, area: Rect, distance: Int) -> Bool {
  every x in area.left..=area.right - figure.footprint.x.high {
    every y in area.top..=area.bottom - figure.footprint.y.high {
      any piece in cloth.pieces {
        nearer_than(figure.footprint.moved(Point { x, y }), piece.footprint, distance)
      }
    }
  }
}

// The same seed always gives the same pattern, so that a lost page can be printed again.
pub fn scatter_motifs(edit cloth: Cloth, scatter: Scatter, area: Rect) -> List<Scattered> {
  spec first = (old cloth).pieces.size
  claim keeps(old cloth, cloth) and are_within(cloth, first, area)
  claim are_among(cloth, first, scatter.motifs)
  claim are_spaced(cloth, first, scatter.spacing)
  claim if succeeds { is_filled(cloth, scatter, area) }

  // Whatever their shapes, the motifs are never packed more closely than could be stitched.
  claim if succeeds { cloth.pieces.size - first <= capacity(area) }

  var sowing = Sowing(cloth, scatter, area)
  sowing.sprinkle()

  // If a motif was crowded out, start again with one of each already in place.
  if sowing.better_seats(scatter.seed) is some(seats) {
    sowing = Sowing(cloth, scatter, area)
    spec unseated = sowing
    for seat in seats {
      invariant goes_on(unseated, sowing)

      // allow(slow-guard): it looks through just one motif's angles.
      sowing.place(seat)
    }

    sowing.sprinkle()
  }

  sowing.fill_bare_cloth()
  cloth = take sowing.cloth
  sowing.kinds.map(kind => {
    Scattered { motif: kind.motif.name, scale: scatter_scale(kind.motif), count: kind.count }
  })
}

// Each motif is named just if no piece from `first` on is a copy of it.
pub spec fn names_the_missing(names: [Text], cloth: Cloth, first: Size, motifs: [Motif]) -> Bool {
  every motif in motifs {
    names.has(motif.name)
      == every i in first..cloth.pieces.size { motif_at(cloth, i).name != motif.name }
  }
}

// Returns the names of the motifs that weren't scattered, in the scatter's order.
pub fn missing_names(cloth: Cloth, first: Size, motifs: [Motif]) -> List<Text> {
  proved require first <= cloth.pieces.size
  claim names_the_missing(result, cloth, first, motifs)

  var placed = Set<Text>(), names = List<Text>()
  for i in first..cloth.pieces.size {
    invariant every name: Text {
      placed.has(name) == any j in first..i { motif_at(cloth, j).name == name }
    }

    placed.add(cloth.figures[cloth.pieces[i].figure].motif.name)
  }

  for at, motif in motifs {
    invariant every name in names { not placed.has(name) }
    invariant every done in motifs[..at] { placed.has(done.name) or names.has(done.name) }

    if not placed.has(motif.name) { names.push_unique(motif.name) }
  }

  names
}

// A scatter in the making. `start` is the cloth that it began with, which has the borders, the
// center and the corners.
type Sowing {
  start: Cloth,
  cloth: Cloth,
  area: Rect,
  spacing: Length,
  kinds: List<Kind>,
  rarest_first: List<Size>,  // positions in `kinds`
  rng: random.Rng,
}
  claim keeps(@start, @cloth) and are_within(@cloth, @start.pieces.size, @area)
  claim are_of_kinds(@cloth, @start.pieces.size, @kinds)
  claim are_spaced(@cloth, @start.pieces.size, @spacing)
  claim every kind in @kinds { has_its_figures(kind, @start.figures) }

fn Sowing.new(take cloth: Cloth, scatter: Scatter, area: Rect) -> Sowing {
  claim keeps(old cloth, result.start) and result.start.pieces == (old cloth).pieces
  claim result.cloth == result.start and result.spacing == scatter.spacing and result.area == area
  claim are_kinds_of(result.kinds, scatter.motifs)

  var kinds = List<Kind>()
  for motif in scatter.motifs { kinds.push(add_kind(edit cloth, motif)) }

  Sowing {
    start: cloth,
    cloth,
    area,
    spacing: scatter.spacing,
    rarest_first: List.filled_by(kinds.size, i => Size(i)),
    kinds,
    rng: random.new(scatter.seed),
  }
}

// The first pass offers only the rarest motif, or the smallest would crowd out the rest. The second
// fills what's left with any that fits.
fn Sowing.sprinkle(edit self) {
  claim if succeeds { goes_on(old self, self) }

  Squares { side, columns, rows } = divide(@area, @kinds, @spacing)
  var squares = List.filled_by(columns * rows, i => i)
  @rng.shuffle(edit squares)
  for choices in [1, @kinds.size] {
    for number in squares {
      x = @area.left + number % columns * side + @rng.below(side)
      y = @area.top + number / columns * side + @rng.below(side)
      _ = @offer(Point { x, y }, choices)
    }
  }
}

// Returns a seat for each motif that's been scattered and for some that haven't, or none if there's
// no more to be seated.
fn Sowing.better_seats(self, seed: Int) -> List<Seat>? {
  if @kinds.all(kind => kind.count > 0) { return none }

  // A motif that's listed twice needs only one seat, and is missing only if neither kind has one.
  var seats = List<Seat>(), missing = List<Size>(), seen = Set<Text>()
  for number, kind in @kinds {
    if kind.count > 0 and seen.add(kind.motif.name) { seats.push(@first_seat(number)) }
  }

  for number, kind in @kinds {
    if seen.add(kind.motif.name) { missing.push(number) }
  }

  seating = Seating {
    kinds: @kinds,
    shapes: @start.figures.map(figure => figure.footprint),
    fixed: @start.pieces.map(piece => piece.footprint),
    area: @area,
    spacing: @spacing,
  }

  more = seating.add_missing(seats, missing, seed)
  if more.size > seats.size { more } else { none }
}

fn Sowing.first_seat(self, kind: Size) -> Seat {
  piece = @cloth.pieces.first_where(each => @kinds[kind].figures.has(each.figure))
    else panic("it has been scattered")
  Seat { kind, figure: piece.figure, at: piece.at }
}

// Random spots seldom hit a narrow place, so this looks at every place, for each kind in turn. It
// draws no random number unless it finds one, so that old patterns with no bare cloth stay the
// same.
fn Sowing.fill_bare_cloth(edit self) {
  claim if succeeds { goes_on(old self, self) }
  claim if succeeds {
    every kind in 0..@kinds.size { has_no_room_for(self, kind) }
  }

  for kind in 0..@kinds.size {
    invariant goes_on(old self, self) and every done in 0..kind { has_no_room_for(self, done) }

    @leave_no_room_for(kind)
  }
}

// Adds motifs of any kind, until the whole area has no place left for this one.
fn Sowing.leave_no_room_for(edit self, kind: Size) {
  claim if succeeds { goes_on(old self, self) }
  claim if succeeds { has_no_room_for(self, kind) }

  shape = @cloth.figures[@kinds[kind].figures[0]].footprint
  newcomer = Newcomer { shape, gap: :direct(@spacing * 3 / 2 + mm) }
  @fill_places(kind, newcomer, newcomer.places_in(@area), @footprints_from(0))
}

// Does that for just these places, by filling one of them and then each half of the rest. `others`
// has to include every piece that's near them.
fn Sowing.fill_places(
  edit self,
  kind: Size,
  newcomer: Newcomer,
  places: Rect,
  others: [Footprint],
) {
  proved require are_on(others, @cloth)
  claim if succeeds { goes_on(old self, self) }
  claim if succeeds { is_shut_out(newcomer, places, @cloth) }

  near = newcomer.near(places, others)
  at = newcomer.find_place(places, near, places.top_left()) else return
  known = @cloth.pieces.size

  // The rarest motifs are offered the place first, or one kind would fill a whole band.
  middle = newcomer.shape.moved(at).box().middle()
  if not @offer(middle, @kinds.size) { @place(Seat { kind, figure: @kinds[kind].figures[0], at }) }

  (first, second) = room.halves(places)
  @fill_places(kind, newcomer, first, near + @footprints_from(known))
  @fill_places(kind, newcomer, second, near + @footprints_from(known))
}

fn Sowing.footprints_from(self, first: Size) -> List<Footprint> {
  claim are_on(result, @cloth)

  @cloth.pieces[first..].map(piece => piece.footprint)
}

// Offers a spot to this many of the rarest motifs, each at a random angle, until one takes it.
fn Sowing.offer(edit self, spot: Point, choices: Size) -> Bool {
  claim if succeeds { goes_on(old self, self) }

  for rank in 0..choices {
    kind = @rarest_first[rank]
    figure = @rng.choice(@kinds[kind].figures) else panic("a motif has an unturned figure")
    box = spot.box().centered(@cloth.figures[figure].extent())
    if @try_place(Seat { kind, figure, at: box.top_left() }) { return true }
  }

  false
}

fn Sowing.place(edit self, seat: Seat) {
  require @kinds[seat.kind].figures.has(seat.figure)
  claim if succeeds { goes_on(old self, self) }

  if not @try_place(seat) { panic("a place that was found is free") }
}

fn Sowing.try_place(edit self, seat: Seat) -> Bool {
  proved require seat.kind < @kinds.size and @kinds[seat.kind].figures.has(seat.figure)
  claim if succeeds { goes_on(old self, self) }

  Seat { kind, figure, at } = seat
  box = Rect.at(at, @cloth.figures[figure].extent())
  if not @area.encloses(box) or not @cloth.try_place(figure, at, @spacing) { return false }

  if @cloth.pieces.size - @start.pieces.size > capacity(@area) {
    fail Misfit { message: "the scatter would be too dense to trace. Widen its spacing" }
  }

  @kinds[kind].count += 1
  @rarest_first.sort_by(each => @kinds[each].count)
  true
}

fn divide(area: Rect, kinds: [Kind], spacing: Length) -> Squares {
  // However a design is drawn, the spots to try are neither too many nor too close together.
  claim if succeeds {
    result.columns * result.rows <= max_squares and result.side * squares_per_motif >= least_pitch
  }

  smallest = kinds.map(kind => longest_side(kind.motif)).min() else panic("a scatter has a motif")
  pitch = smallest + spacing
  if pitch < least_pitch {
    fail too_fine("the scatter's smallest motif and its spacing", least_pitch)
  }

  side = pitch.ceil_div(squares_per_motif)
  columns = max(0, area.extent().width).ceil_div(side)
  rows = max(0, area.extent().height).ceil_div(side)
  if columns * rows > max_squares {
    fail Misfit { message: "the scatter would have millions of motifs. Widen its spacing" }
  }

  Squares { side, columns, rows }
}

// Returns how many specks the area would hold, in rows that are the least pitch apart.
fn capacity(area: Rect) -> Int {
  Extent { width, height } = area.extent()
  (max(0, width) / least_pitch + 1) * (max(0, height) / least_pitch + 1)
}
