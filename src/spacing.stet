// Chooses how many times a motif repeats along one side of a border, and how far apart.
import ./geometry { Length }

// The least, the preferred and the most that a length may be.
pub data Leeway { least: Size, ideal: Size, most: Size } where least <= ideal <= most

// Each of the `count` motifs is `length` long, with half of `gap` at each of its ends.
pub data Run { count: Int, length: Int, gap: Int }

pub fn Run.pitch(self) -> Int { @length + @gap }

// Whole motifs fill the side within the limits, but for less than a micrometer each.
pub spec fn fills(run: Run, side: Int, length: Leeway, gap: Leeway) -> Bool {
  run.count >= 1
    and length.least <= run.length <= length.most
    and gap.least <= run.gap <= gap.most
    and 0 <= side - run.count * (run.length + run.gap) < run.count
}

// Returns the run that's closest to the ideal, or none if no whole number of motifs fills the side.
pub fn fit_run(side: Length, length: Leeway, gap: Leeway) -> Run? {
  claim if result is some(run) { fills(run, side, length, gap) }
  claim if result is none {
    every run: Run { not fills(run, side, length, gap) }
  }

  // If any count works, then so does one of the two on either side of the ideal. A plumb line with
  // no gap has no length at all.
  ideal = max(1, length.ideal + gap.ideal)
  fewer = run_of(side / ideal, side, length, gap)
  more = run_of(side / ideal + 1, side, length, gap)
  loose = fewer else return more
  tight = more else return loose
  if strain(tight, length, gap) < strain(loose, length, gap) { tight } else { loose }
}

// The gaps take up the slack first, so that a motif is stretched only when it has to be.
fn run_of(count: Int, side: Length, length: Leeway, gap: Leeway) -> Run? {
  if count < 1 { return none }
  pitch = side / count
  if pitch < length.least + gap.least or pitch > length.most + gap.most { return none }
  chosen_gap = (pitch - length.ideal).clamp(gap.least, gap.most)
  Run { count, length: pitch - chosen_gap, gap: chosen_gap }
}

// How far a run is from the ideal. A change of shape shows more than a change of spacing.
fn strain(run: Run, length: Leeway, gap: Leeway) -> (Int, Int) {
  ((run.length - length.ideal).abs(), (run.gap - gap.ideal).abs())
}
