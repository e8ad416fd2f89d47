// Divides a quilt among overlapping pages. Rows and columns are divided alike, each by a Tiling.
import ./geometry { Length }

// Each page shows `window` of the quilt's `length`, and repeats `overlap` of the page before it.
pub data Tiling { length: Length, window: Length, overlap: Length } where 0 < overlap < window

pub fn Tiling.step(self) -> Int { @window - @overlap }

pub fn Tiling.start(self, page: Int) -> Int { page * @step() }

pub spec fn shows(tiling: Tiling, page: Int, position: Int) -> Bool {
  page * (tiling.window - tiling.overlap)
    <= position
    <= page * (tiling.window - tiling.overlap) + tiling.window
}

pub fn Tiling.count(self) -> Int {
  // The last page reaches the quilt's far edge, and the one before it doesn't.
  claim result >= 1 and shows(self, result - 1, @length)
  claim result == 1 or not shows(self, result - 2, @length)

  max(0, @length - @window).ceil_div(@step()) + 1
}

// Returns the first and the last of the pages that show something from `low` to `high`.
pub fn Tiling.pages_showing(self, low: Int, high: Size) -> (Int, Int) {
  require low <= high and low <= @length
  claim 0 <= result.0 <= result.1 < @count()
  claim every page in 0..@count(), position in low..=high {
    if shows(self, page, position) { result.0 <= page <= result.1 }
  }

  (max(0, low - @window).ceil_div(@step()), min(high / @step(), @count() - 1))
}

pub proof fn nothing_falls_between_pages(tiling: Tiling, position: Length) {
  require position <= tiling.length
  claim any page in 0..tiling.count() { shows(tiling, page, position) }

  prove shows(tiling, min(position / tiling.step(), tiling.count() - 1), position)
}

pub proof fn neighbors_share_the_overlap(tiling: Tiling, page: Length, position: Int) {
  claim (shows(tiling, page, position) and shows(tiling, page + 1, position))
    == (tiling.start(page + 1) <= position <= tiling.start(page + 1) + tiling.overlap)
}

test "a page is added only when the quilt outgrows the last" {
  counts =
    [1, 100, 101, 190, 191].map(length => Tiling { length, window: 100, overlap: 10 }.count())
  expect counts == [1, 1, 2, 2, 3]
}

test "what lies in an overlap is on both pages" {
  tiling = Tiling { length: 280, window: 100, overlap: 10 }
  expect tiling.pages_showing(0, 89) == (0, 0)
  expect tiling.pages_showing(95, 96) == (0, 1)
  expect tiling.pages_showing(101, 280) == (1, 2)
  expect tiling.pages_showing(-1, 281) == (0, 2)
}
