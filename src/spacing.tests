fn exactly(length: Size) -> Leeway { Leeway { least: length, ideal: length, most: length } }

const loose_gap = Leeway { least: 10, ideal: 20, most: 30 }
const elastic = Leeway { least: 80, ideal: 100, most: 120 }

test "the gaps take up the slack before a motif is stretched" {
  expect fit_repeats(1200, elastic, loose_gap) == Repeats { count: 10, length: 100, gap: 20 }
  expect fit_repeats(1250, elastic, loose_gap) == Repeats { count: 10, length: 100, gap: 25 }
  expect fit_repeats(1290, elastic, loose_gap) == Repeats { count: 11, length: 100, gap: 17 }
  expect fit_repeats(280, elastic, loose_gap) == Repeats { count: 2, length: 110, gap: 30 }
}

test "a vine with no gaps is stretched or squeezed to meet the corners" {
  expect fit_repeats(520, elastic, exactly(0)) == Repeats { count: 5, length: 104, gap: 0 }
  expect fit_repeats(582, elastic, exactly(0)) == Repeats { count: 6, length: 97, gap: 0 }
}

test "a side that no whole number fills is refused" {
  expect fit_repeats(150, exactly(100), exactly(0)) is none
  expect fit_repeats(79, elastic, exactly(0)) is none
  expect fit_repeats(0, elastic, loose_gap) is none
}

test "no other count needs less stretching" (side: u16) {
  repeats = fit_repeats(side, elastic, loose_gap) else return
  for count in 1..=Int(side) / 90 {
    pitch = Int(side) / count
    expect (repeats.length - 100).abs() <= max(0, max(110 - pitch, pitch - 130))
  }
}
