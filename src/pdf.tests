fn one_page() -> Text {
  var document = Document(Extent { width: 210 * mm, height: 297 * mm })
  var tick = Drawing(), page = Drawing()
  tick.line([Point { x: 0, y: 0 }, Point { x: 1500, y: 2000 }])
  stamp = document.add_stamp(tick, Rect { left: 0, top: 0, right: 2000, bottom: 2000 })
  page.stamp(stamp, Point { x: 10 * mm, y: 20 * mm })
  page.label(Point { x: 0, y: 0 }, 3 * mm, `a) \ (b`)
  document.add_page(page)
  document.finish()
}

test "the table at the end leads to every object" {
  file = one_page()
  lines = file.lines()
  start = lines[lines.size - 2].to_int() else panic("it ends with the table's offset")
  entries = file[start..].lines()
  expect entries[0] == "xref" and entries[1] == "0 7"
  for number in 1..7 {
    offset = entries[2 + number][..10].to_int() else panic("an entry starts with an offset")
    expect file[offset..].starts_with("{number} 0 obj\n")
  }
}

test "a page is its paper's size, and lists the stamps that it uses" {
  file = one_page()
  expect file.contains("/MediaBox [0 0 595.276 841.890]")
  expect file.contains("/Length 16 >>\nstream\n0 0 m\n1.5 2 l\nS\n\nendstream")
  expect file.contains("q 1 0 0 1 10 20 cm /S4 Do Q") and file.contains("/S4 4 0 R")
}

test "a label can't break out of its string" { expect one_page().contains(`(a\) \\ \(b) Tj`) }
