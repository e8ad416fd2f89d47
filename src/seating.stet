// Looks for a place for one each of the scatter's motifs, in a field that's too tight to leave it
// to chance. README.md gives the limits of this search.
import random
import ./footprint { Footprint }
import ./geometry { Point, Rect }
import ./kinds { Kind }
import ./room { Newcomer }

// A place for one copy of a motif. `kind` is a position in the scatter's list, `figure` is one in
// the cloth's, and `at` is the figure's top left.
pub data Seat { kind: Size, figure: Size, at: Point }

pub data Seating {
  kinds: [Kind],
  shapes: List<Footprint>,  // of each of the cloth's figures
  fixed: List<Footprint>,   // the center, the corners and the borders
  area: Rect,
  spacing: Size,
}

// How many times in all a motif may be moved to make room for another.
const max_moves = 10_000

// Returns seats for all of the motifs that have one, though perhaps in other places, and for as
// many of the `missing` as it can.
pub fn Seating.add_missing(self, take seats: List<Seat>, missing: [Size], seed: Int) -> List<Seat> {
  var rng = random.new(seed)
  hopeful = missing.filter(kind => @fits_alone(kind))
  var waiting = @seat_each(edit seats, hopeful, edit rng)
  moves = max_moves / max(1, waiting.size)
  for newcomer in copy waiting {
    if waiting.has(newcomer) and @make_room(edit seats, newcomer, moves, edit rng) {
      waiting = @seat_each(edit seats, waiting.filter(kind => kind != newcomer), edit rng)
    }
  }

  seats
}

fn Seating.fits_alone(self, kind: Size) -> Bool {
  @find_seat(kind, @kinds[kind].figures, [], @area.top_left()) is not none
}

// Lifts some motifs at random, and seats them again with the one that has no seat. If just one is
// left over, it goes on from there, even if that's now another one. `seats` changes only if all
// are seated.
fn Seating.make_room(
  self,
  edit seats: List<Seat>,
  newcomer: Size,
  moves: Size,
  edit rng: random.Rng,
) -> Bool {
  var trial = copy seats, unseated = newcomer, moved = 0
  while moved < moves {
    var kept = copy trial
    rng.shuffle(edit kept)
    var kinds = kept.split_off(rng.below(kept.size)).map(seat => seat.kind) + [unseated]
    rng.shuffle(edit kinds)
    moved += kinds.size
    match @seat_each(edit kept, kinds, edit rng) {
      [] => {
        seats = kept
        return true
      }
      [kind] => (trial, unseated) = (kept, kind)
      else => {}
    }
  }

  false
}

// Seats the motifs one by one without moving any other, and returns those that have no place. It
// tosses coins for its habits, since round motifs do best in scattered pockets at any angle, and
// square ones packed squarely together.
fn Seating.seat_each(
  self,
  edit seats: List<Seat>,
  kinds: [Size],
  edit rng: random.Rng,
) -> List<Size> {
  (is_huddled, is_shuffled, is_square) = (rng.below(2) == 0, rng.below(2) == 0, rng.below(2) == 0)
  var left_over = List<Size>(), wish = @area.top_left()
  for at, kind in kinds {
    if at == 0 or not is_huddled { wish = @random_wish(edit rng) }
    var figures = copy @kinds[kind].figures
    if is_shuffled { rng.shuffle(edit figures) }
    if is_square { figures.sort_by(figure => box_area(@shapes[figure])) }
    if @find_seat(kind, figures, seats, wish) is some(seat) {
      seats.push(seat)
    } else {
      left_over.push(kind)
    }
  }

  left_over
}

// Takes the first of the motif's figures that has any place.
fn Seating.find_seat(self, kind: Size, figures: [Size], seats: [Seat], wish: Point) -> Seat? {
  others = seats.map(seat => @shapes[seat.figure].moved(seat.at)) + @fixed
  for figure in figures {
    newcomer = Newcomer { shape: @shapes[figure], gap: :strip(@spacing) }
    if newcomer.find_place(newcomer.places_in(@area), others, wish) is some(at) {
      return Seat { kind, figure, at }
    }
  }

  none
}

// Most of these are beyond a corner of the area, since a motif that's pushed there leaves the
// most room.
fn Seating.random_wish(self, edit rng: random.Rng) -> Point {
  (across, down) = (4 * @area.extent().width, 4 * @area.extent().height)
  Point {
    x: rng.between(@area.left - across, @area.right + across),
    y: rng.between(@area.top - down, @area.bottom + down),
  }
}

fn box_area(shape: Footprint) -> i128 { i128(shape.x.length()) * shape.y.length() }
