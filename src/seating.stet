// Looks for a place for one each of the scatter's motifs, in a field that's too tight to leave it
// to chance. README.md gives the limits of this search.
import random
import ./footprint { Footprint }
import ./geometry { Point, Rect }
import ./room { Newcomer }

// `kind` is a position in the list of motifs, and `turn` is one in that motif's list of shapes.
pub data Seat { kind: Size, turn: Size, at: Point }

pub data Seating {
  shapes: List<List<Footprint>>,  // each motif at each of its angles, with the unturned one first
  fixed: List<Footprint>,         // the center, the corners and the borders
  ground: Rect,
  spacing: Size,
}

// The arrangements that are tried hold this many motifs in all.
const max_seats_tried = 10_000

// Returns seats for all of the motifs that have one, though perhaps in other places, and for as
// many of the `missing` as it can.
pub fn Seating.add_missing(self, take seats: List<Seat>, missing: [Size], seed: Int) -> List<Seat> {
  var rng = random.new(seed), tried = 0
  var waiting = missing.filter(kind => @fits_alone(kind))
  @add_in_gaps(edit seats, edit waiting, edit rng)
  while tried < max_seats_tried {
    newcomer = rng.choice(waiting) else break
    kinds = seats.map(seat => seat.kind) + [newcomer]
    tried += kinds.size
    seats = @arrange(kinds, edit rng) else continue
    waiting.retain(kind => kind != newcomer)
    @add_in_gaps(edit seats, edit waiting, edit rng)
  }

  seats
}

fn Seating.fits_alone(self, kind: Size) -> Bool {
  @find_seat(kind, @turns(kind), [], @ground.top_left()) is not none
}

// Seats each waiting motif that has a place without moving any other.
fn Seating.add_in_gaps(
  self,
  edit seats: List<Seat>,
  edit waiting: List<Size>,
  edit rng: random.Rng,
) {
  for kind in waiting {
    if @find_seat(kind, @turns(kind), seats, @random_wish(edit rng)) is some(seat) {
      seats.push(seat)
    }
  }

  waiting.retain(kind => seats.all(seat => seat.kind != kind))
}

// Seats the motifs one by one, in a random order. Each try tosses coins for its habits, since round
// motifs do best in scattered pockets at any angle, and square ones packed squarely together.
fn Seating.arrange(self, take kinds: List<Size>, edit rng: random.Rng) -> List<Seat>? {
  (is_huddled, is_shuffled, is_square) = (rng.below(2) == 0, rng.below(2) == 0, rng.below(2) == 0)
  var seats = List<Seat>(), wish = @random_wish(edit rng)
  rng.shuffle(edit kinds)
  for kind in kinds {
    var turns = @turns(kind)
    if is_shuffled { rng.shuffle(edit turns) }
    if is_square { turns.sort_by(turn => box_area(@shapes[kind][turn])) }
    seats.push(try @find_seat(kind, turns, seats, wish))
    if not is_huddled { wish = @random_wish(edit rng) }
  }

  seats
}

// Takes the first of the turns at which the motif has any place.
fn Seating.find_seat(self, kind: Size, turns: [Size], seats: [Seat], wish: Point) -> Seat? {
  others = seats.map(seat => @shapes[seat.kind][seat.turn].moved(seat.at)) + @fixed
  for turn in turns {
    newcomer = Newcomer { shape: @shapes[kind][turn], gap: :strip(@spacing) }
    if newcomer.find_place(newcomer.places_in(@ground), others, wish) is some(at) {
      return Seat { kind, turn, at }
    }
  }

  none
}

fn Seating.turns(self, kind: Size) -> List<Size> { List.filled_by(@shapes[kind].size, i => i) }

// Most of these are outside the ground, so that motifs are pushed to its edges and leave more room.
fn Seating.random_wish(self, edit rng: random.Rng) -> Point {
  size = @ground.extent()
  Point {
    x: rng.between(@ground.left - size.width, @ground.right + size.width),
    y: rng.between(@ground.top - size.height, @ground.bottom + size.height),
  }
}

fn box_area(shape: Footprint) -> i128 { i128(shape.x.length()) * shape.y.length() }
