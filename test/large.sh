#!/bin/sh
# Runs a quilt of 10 m a side, far larger than any bed, through every output.
set -eu

cat > design.json <<'END'
{
  "name": "Dots",
  "threads": {"red": {"color": "#b22222"}},
  "motifs": {"dot": {"lines": {"red": "M0 8 a8 8 0 0 1 16 0 a8 8 0 0 1 -16 0"}}},
  "borders": [{"width": 35, "motif": "dot", "gap": {"min": 2, "max": 6}, "corner": "dot"}],
  "scatter": {"motifs": ["dot"], "spacing": 20}
}
END

"$PROGRAM" design.json --size 1000x1000cm --pages pages.pdf --preview preview.svg > out
grep -q 'top, bottom  *495  16.0 mm  4.0 mm' out
grep -q 'Tracing pages: 2320 of a4' out
test "$(grep -c '(Row ' pages.pdf)" = 2320

scattered=$(awk '$1 == "scattered" { gsub(",", "", $4); print $4 }' out)
test "$scattered" -gt 30000
test "$(grep -c '<use ' preview.svg)" = $((scattered + 4 * 495 + 4))

# The finest border of knots has 19,900 to a side, and each takes one stitch.
cat > design.json <<'END'
{
  "name": "Knots",
  "threads": {"red": {"color": "#b22222"}},
  "motifs": {"knot": {"lines": {"red": "M0 0 z"}}},
  "borders": [{"width": 10, "motif": "knot", "gap": {"min": 0.5, "max": 0.5}}]
}
END

"$PROGRAM" design.json --size 1000x1000cm --pages pages.pdf --preview preview.svg > out
grep -q 'Work: 79,600 stitches' out
test "$(grep -c "<use href='#d" preview.svg)" = 79600
