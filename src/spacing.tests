fn exactly(length: Size) -> Leeway { Leeway { least: length, ideal: length, most: length } }

const loose_gap = Leeway { least: 10, ideal: 20, most: 30 }
const elastic = Leeway { least: 80, ideal: 100, most: 120 }

test "the gaps take up the slack before a motif is stretched" {
  expect fit_run(1200, elastic, loose_gap) == Run { count: 10, length: 100, gap: 20 }
  expect fit_run(1250, elastic, loose_gap) == Run { count: 10, length: 100, gap: 25 }
  expect fit_run(1290, elastic, loose_gap) == Run { count: 11, length: 100, gap: 17 }
  expect fit_run(280, elastic, loose_gap) == Run { count: 2, length: 110, gap: 30 }
}

test "a vine with no gaps is stretched or squeezed to meet the corners" {
  expect fit_run(520, elastic, exactly(0)) == Run { count: 5, length: 104, gap: 0 }
  expect fit_run(582, elastic, exactly(0)) == Run { count: 6, length: 97, gap: 0 }
}

test "a side that no whole number fills is refused" {
  expect fit_run(150, exactly(100), exactly(0)) is none
  expect fit_run(79, elastic, exactly(0)) is none
  expect fit_run(0, elastic, loose_gap) is none
}

test "no other count needs less stretching" (side: u16) {
  run = fit_run(side, elastic, loose_gap) else return
  for count in 1..=Int(side) / 90 {
    pitch = Int(side) / count
    expect (run.length - 100).abs() <= max(0, max(110 - pitch, pitch - 130))
  }
}
