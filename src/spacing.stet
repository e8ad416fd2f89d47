// Chooses how many times a motif repeats along one side of a border, and how far apart.
import ./geometry { Length }

// The least, the preferred and the most that a length may be.
pub data Leeway { least: Size, ideal: Size, most: Size } where least <= ideal <= most

// The motifs along one side. Each is `length` long, with half of `gap` at each of its ends.
pub data Repeats { count: Int, length: Int, gap: Int }

pub fn Repeats.pitch(self) -> Int { @length + @gap }

// Whole motifs fill the side within the limits, but for less than a micrometer each.
pub spec fn fills(repeats: Repeats, side: Int, length: Leeway, gap: Leeway) -> Bool {
  repeats.count >= 1
    and length.least <= repeats.length <= length.most
    and gap.least <= repeats.gap <= gap.most
    and 0 <= side - repeats.count * (repeats.length + repeats.gap) < repeats.count
}

// Returns the repeats that are closest to the ideal, or none if no whole number of motifs fills the
// side.
pub fn fit_repeats(side: Length, length: Leeway, gap: Leeway) -> Repeats? {
  claim if result is some(repeats) { fills(repeats, side, length, gap) }
  claim if result is none {
    every repeats: Repeats { not fills(repeats, side, length, gap) }
  }

  // If any count works, then so does one of the two on either side of the ideal. A plumb line with
  // no gap has no length at all.
  ideal = max(1, length.ideal + gap.ideal)
  fewer = repeats_of(side / ideal, side, length, gap)
  more = repeats_of(side / ideal + 1, side, length, gap)
  loose = fewer else return more
  tight = more else return loose
  if strain(tight, length, gap) < strain(loose, length, gap) { tight } else { loose }
}

// The gaps take up the slack first, so that a motif is stretched only when it has to be.
fn repeats_of(count: Int, side: Length, length: Leeway, gap: Leeway) -> Repeats? {
  if count < 1 { return none }
  pitch = side / count
  if pitch < length.least + gap.least or pitch > length.most + gap.most { return none }
  chosen_gap = (pitch - length.ideal).clamp(gap.least, gap.most)
  Repeats { count, length: pitch - chosen_gap, gap: chosen_gap }
}

// How far the repeats are from the ideal. A change of shape shows more than a change of spacing.
fn strain(repeats: Repeats, length: Leeway, gap: Leeway) -> (Int, Int) {
  ((repeats.length - length.ideal).abs(), (repeats.gap - gap.ideal).abs())
}
